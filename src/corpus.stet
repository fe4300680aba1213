// Lists the documents of a corpus, and copies some of them to make a sample or a part.
import file_changes { Writer }
import file_trees { TreeWriter }
import io
import system
import tasks
import ./destination { Destination }
import ./documents { Format, lie_within }
import ./parts { Part }

const chunk_size = 1 << 16

pub type Corpus {
  path: Path,
  pub readonly lengths: List<Size>,  // of each document, in bytes
  pub readonly skipped: Size = 0,    // how many links and special files a folder has
  layout: Layout,
}
  claim match @layout {
    :one_file(index) => index.offsets.size == @lengths.size + 1
      and index.offsets[0] == index.header_size
      and every i, length in @lengths { length == index.offsets[i + 1] - index.offsets[i] }
    :folder(names) => names.size == @lengths.size
  }

type Layout = one_file(Index) | folder(names: List<Text>)

// Where things are in a single file.
pub data Index {
  stat: io.Stat,        // when it was listed
  header_size: Size,    // The file begins with the header, which is empty unless it's a CSV file.
  offsets: List<Size>,  // where each document begins, and then where the last one ends
}

pub table Problem   | message: LogLine {
  empty             | "the corpus has no documents"
  not_text          | "the corpus isn't plain text. Unpack it first, or convert it from UTF-16"
  not_regular       | "the corpus has to be a regular file or a folder, since it's read many times"
  format_for_folder | "in a folder each file is one document, so it can't be split another way"
  changed           | "the corpus changed while it was being sampled"
}

pub fn Corpus.open(path: Path, format: Format?) -> Corpus {
  claim never uses files except [files.read]
  claim if succeeds { result.lengths.size >= 1 and result.path == path }

  // A single file is divided at the boundaries of its documents, and nowhere else. A CSV file's
  // first row is its header.
  claim every text: List<u8> {
    if succeeds and io.holds(path.display(), text) and result.layout is :one_file(index) {
      if format is some(:rows) {
        documents.are_offsets([0] + index.offsets, :rows, text)
      } else {
        documents.are_offsets(index.offsets, format else :lines, text)
      }
    }
  }

  stat = io.stat(path) else fail io.error(path, :missing)
  corpus = match stat.kind {
    :file => open_file(path, format else :lines)
    :folder => if format is none { open_folder(path) } else { fail Problem.format_for_folder }
    else => fail Problem.not_regular
  }

  if corpus.lengths.is_empty() { fail Problem.empty }
  corpus
}

fn open_file(path: Path, format: Format) -> Corpus {
  file = io.open(path)
  stat = file.stat()

  // Dividing a compressed or UTF-16 file at its newline bytes would cut its documents.
  file.read_with(max_bytes: 4096, start => {
    if start.has(0) { fail Problem.not_text }
  })

  var offsets = documents.find_offsets(file, format)
  header_size = if format is :rows { take_header(edit offsets) } else { 0 }
  lengths =
    List.filled_by(offsets.size - 1, position => Size(offsets[position + 1] - offsets[position]))
  Corpus { path, lengths, layout: :one_file(Index { stat, header_size, offsets }) }
}

// The first row of a CSV file is its header, and no document. Returns its size.
fn take_header(edit row_offsets: List<Size>) -> Size {
  if row_offsets.size > 1 { row_offsets.remove(0) }
  row_offsets[0]
}

fn open_folder(path: Path) -> Corpus {
  var names = List<Text>(), lengths = List<Size>(), skipped = 0
  file_trees.walk_in(io.Folder.open_to_read(path), entry => {
    stop_if_canceled(path)
    if entry.name.starts_with(".") { return :skip }

    if entry.event is :failed(reason) { fail file_trees.error_at(entry, reason) }
    if entry.event is :found(:file) {
      metadata = file_trees.metadata_of(entry) else fail Problem.changed
      names.push(system.decode_file_name(entry.relative_path))
      lengths.push(metadata.size)
    } else if entry.event is :found(kind) and kind is not :folder {
      skipped += 1
    }

    :enter
  })

  Corpus { path, lengths, skipped, layout: :folder(names) }
}

pub fn Corpus.is_folder(self) -> Bool { @layout is :folder(_) }

pub fn Corpus.header_bytes(self) -> Size {
  if @layout is :one_file(index) { index.header_size } else { 0 }
}

// Creates `to`, with any header and copies of the documents at the positions `members`. They're
// copies and not links, so that a command that edits its input can't harm the corpus.
pub fn Corpus.write_sample(self, members: [Int], to: Path) {
  // Only the file's last document may lack its newline, so it mustn't come before another.
  require members.is_sorted()

  // It writes only to `to`, or in it.
  claim never uses files except [
    copy_ranges,
    copy_file,
    io.Folder.open_or_create,
    io.Folder.make_folders,
    files.read,
  ]
  claim before io.create_new(created, _) { created == to }
  claim before io.Folder.make_folders(folder, _, _) {
    any io.Folder.open_or_create(_) returned opened { identical(folder, opened) }
  }

  claim before io.Folder.create_new(folder, _, _) {
    any io.Folder.open_or_create(_) returned opened { identical(folder, opened) }
  }

  claim before io.Folder.open_or_create(created) { created == to }

  // Each chunk that's read is added once, before the next, and nothing else is.
  claim before Writer.add(_, bytes) {
    last read_chunk returned chunk
      and bytes == chunk
      and read_chunk.calls.size == Writer.add.calls.size + 1
  }

  claim if succeeds {
    Writer.add.calls.size == read_chunk.calls.size and Writer.add never failed
  }

  claim if succeeds {
    match @layout {
      :one_file(index) => copy_ranges(@path, index, members, to) returned _
      :folder(names) => copy_files(@path, names, @lengths, members, to) returned _
    }
  }

  match @layout {
    :one_file(index) => _ = copy_ranges(@path, index, members, to)
    :folder(names) => copy_files(@path, names, @lengths, members, to)
  }
}

// Saves just what `write_sample` would write.
pub fn Corpus.save_sample(self, members: [Int], to: Destination) {
  require members.is_sorted()

  claim before read_documents(from, index, selection, _) {
    from == @path and @layout == :one_file(index) and selection == :sample(members)
  }

  claim before add_files(from, listed, _, chosen, prefix, _) {
    from == @path
      and chosen == members
      and @layout is :folder(names)
      and listed == names
      and prefix == ""
  }

  match @layout {
    :one_file(index) =>
      to.save_file(output => { _ = read_documents(@path, index, :sample(members), output) })
    :folder(names) =>
      to.save_folder((edit tree) => { add_files(@path, names, @lengths, members, "", edit tree) })
  }
}

// Saves a folder that holds the parts.
pub fn Corpus.save_parts(self, division: [Part], extension: Str, to: Destination) {
  // Each part is added once, in order, under its own number.
  claim before Corpus.add_part(source, part, name, _) {
    identical(source, self)
      and division.get(Corpus.add_part.calls.size) == part
      and name == parts.name(Corpus.add_part.calls.size, division.size, extension)
  }

  claim if succeeds {
    Corpus.add_part.calls.size == division.size and Corpus.add_part never failed
  }

  to.save_folder((edit tree) => {
    for index, part in division {
      @add_part(part, parts.name(index, division.size, extension), edit tree)
    }

    // A file that has joined the folder would be in no part.
    if @is_folder() {
      listed = open_folder(@path)
      if listed.layout != @layout or listed.lengths != @lengths { fail Problem.changed }
    }
  })
}

fn Corpus.add_part(self, part: Part, name: Str, edit tree: TreeWriter) {
  claim before read_documents(from, index, selection, _) {
    from == @path and @layout == :one_file(index) and selection == :part(part)
  }

  claim before add_files(from, listed, _, members, prefix, _) {
    from == @path
      and @layout is :folder(names)
      and listed == names
      and members == range_list(part.start, part.end)
      and prefix == "{name}/"
  }

  claim if succeeds {
    if @is_folder() { add_files returned _ } else { TreeWriter.add_file(name: name) returned _ }
  }

  match @layout {
    :one_file(index) =>
      tree.add_file(name, output => { _ = read_documents(@path, index, :part(part), output) })
    :folder(names) => {
      members = List.filled_by(part.documents(), n => part.start + n)
      add_files(@path, names, @lengths, members, "{name}/", edit tree)
    }
  }
}

// All that has been added to a file of the sample. Only proofs can read it.
type Written = ProofOnly<List<u8>>

// Which of a single file's documents to read.
type Selection = sample(members: [Int]) | part(Part)

spec fn Index.header(self, text: [u8]) -> [u8] { text.first_items(@header_size) }

// From the start of the document at `first` to the end of the one before `end`.
spec fn Index.documents(self, first: Int, end: Int, text: [u8]) -> [u8] {
  from = @offsets.get(first) else 0
  to = @offsets.get(end) else 0
  if from <= to <= text.size { text[from..to] } else { [] }
}

// The header, the selected documents, each of them whole, and nothing else.
spec fn Index.excerpt(self, selection: Selection, text: [u8]) -> [u8] {
  @header(text) + match selection {
    :sample(members) => members.flat_map(position => @documents(position, position + 1, text))
    :part(part) => @documents(part.start, part.end, text)
  }
}

spec fn Index.lies_within(self, text: [u8]) -> Bool {
  @header_size <= text.size and lie_within(@offsets, text)
}

fn copy_ranges(from: Path, index: Index, members: [Int], to: Path) -> Written {
  // The sample is the header, the chosen documents, each of them whole, and nothing else.
  claim never uses files except [files.read, io.create_new, file_changes.write_from, Writer.add]
  claim every text: List<u8> {
    if succeeds and io.holds(from.display(), text) and index.lies_within(text) {
      result == index.excerpt(:sample(members), text)
    }
  }

  var written: Written = proof_only([])
  file_changes.write_from(io.create_new(to, replacing: none), 0, (edit sample) => {
    written = read_documents(from, index, :sample(members), chunk => sample.add(chunk))
  })

  written
}

// Gives `output` the header and the selected documents of a single file.
fn read_documents<E>(
  from: Path,
  index: Index,
  selection: Selection,
  output: fn([u8]) fails E,
) -> Written {
  claim never uses files except [files.read, output]
  claim every text: List<u8> {
    if succeeds and io.holds(from.display(), text) and index.lies_within(text) {
      result == index.excerpt(selection, text)
    }
  }

  source = io.open(from)
  offsets = index.offsets
  var written: Written = proof_only([])
  read_range(source, 0, index.header_size, edit written, output)
  match selection {
    :sample(members) => for done, position in members {
      invariant every text: List<u8> {
        if io.holds(from.display(), text) and index.lies_within(text) {
          written == index.excerpt(:sample(members[..done]), text)
        }
      }

      read_range(source, offsets[position], offsets[position + 1], edit written, output)
    }
    // A part's documents are consecutive, and it's much quicker to read them together.
    :part(part) => read_range(source, offsets[part.start], offsets[part.end], edit written, output)
  }

  // The offsets of a file that has been edited would cut its documents.
  if source.stat() != index.stat { fail Problem.changed }
  written
}

// With the header once, parts that cover the documents are, one after another, the text up to where
// the last one ends.
pub proof fn parts_add_up(division: [Part], index: Index, text: [u8], end: Int) {
  require parts.cover(division, end), 0 <= end < index.offsets.size
  require index.offsets.is_sorted(), index.offsets[end] <= text.size
  require index.offsets[0] == index.header_size
  decreases division.size

  claim index.header(text) + division.flat_map(part => index.documents(part.start, part.end, text))
    == text[..index.offsets[end]]

  if division.last() is some(last) {
    parts_add_up(division[..division.size - 1], index, text, last.start)
  }
}

fn copy_files(from: Path, names: [Text], lengths: [Size], members: [Int], to: Path) {
  // Each of the chosen files is copied once, and no other is.
  claim if succeeds {
    copy_file.calls.size == members.size and copy_file never failed
  }

  claim before copy_file(_, document, _) {
    members.get(copy_file.calls.size) is some(position)
      and names.get(position) == document.name
      and lengths.get(position) == document.length
  }

  sample = io.Folder.open_or_create(to)
  var last_parent = ""
  each_file(from, names, lengths, members, (source, document) => {
    if document.name.cut_last('/') is (parent, some(_)) and parent != last_parent {
      sample.make_folders(parent, durable: false)
      last_parent = parent
    }

    _ = copy_file(source, document, sample)
  })
}

fn copy_file(source: io.Folder, document: Listed, sample: io.Folder) -> Written {
  // The copy is the whole file, under the same name, and has the size that it was listed with.
  claim never uses files except [
    files.read,
    io.Folder.create_new,
    file_changes.write_from,
    Writer.add,
  ]
  claim before io.Folder.create_new(folder, created, _) {
    identical(folder, sample) and created == document.name
  }

  claim every text: List<u8> {
    if succeeds and io.holds(source.name_of(document.name), text) {
      result == text and text.size == document.length
    }
  }

  var written: Written = proof_only([])
  file_changes.write_from(sample.create_new(document.name, replacing: none), 0, (edit target) => {
    written = read_file(source, document, chunk => target.add(chunk))
  })

  written
}

// Adds the chosen files to `tree`, with `prefix` before their names.
fn add_files(
  from: Path,
  names: [Text],
  lengths: [Size],
  members: [Int],
  prefix: Str,
  edit tree: TreeWriter,
) {
  // Each of them is added once, and no other is.
  claim if succeeds { TreeWriter.add_file.calls.size == members.size }
  claim before TreeWriter.add_file(_, added, _, _) {
    members.get(TreeWriter.add_file.calls.size) is some(position)
      and names.get(position) is some(name)
      and added == "{prefix}{name}"
  }

  claim before read_file(_, document, _) {
    members.get(TreeWriter.add_file.calls.size) is some(position)
      and names.get(position) == document.name
  }

  each_file(from, names, lengths, members, (source, document) => {
    tree.add_file("{prefix}{document.name}", output => { _ = read_file(source, document, output) })
  })
}

// A folder's document, as it was listed.
data Listed { name: Str, length: Size }

// Gives `handle` the open folder, and each of its chosen documents in turn.
fn each_file<E>(
  from: Path,
  names: [Text],
  lengths: [Size],
  members: [Int],
  handle: fn(io.Folder, Listed) fails E,
) {
  source = io.Folder.open_to_read(from)
  for position in members {
    stop_if_canceled(from)
    handle(source, Listed { name: names[position], length: lengths[position] })
  }
}

// Gives `output` one document of a folder.
fn read_file<E>(source: io.Folder, document: Listed, output: fn([u8]) fails E) -> Written {
  claim never uses files except [files.read, output]
  claim every text: List<u8> {
    if succeeds and io.holds(source.name_of(document.name), text) {
      result == text and text.size == document.length
    }
  }

  file = source.open(document.name)
  var written: Written = proof_only([])
  read_range(file, 0, document.length, edit written, output)
  if file.size() != document.length { fail Problem.changed }
  written
}

// Gives `output` the bytes from `start` up to `end`.
fn read_range<E>(
  source: io.File,
  start: Size,
  end: Size,
  edit written: Written,
  output: fn([u8]) fails E,
) {
  require start <= end

  claim never uses files except [files.read, output]
  claim every text: List<u8> {
    if succeeds and io.holds(source.name, text) and end <= text.size {
      written == old written + text[start..end]
    }
  }

  var at = start
  while at < end {
    chunk = read_chunk(source, at, min(end - at, chunk_size), edit written)
    output(chunk)
    at += chunk.size
  }
}

fn read_chunk(source: io.File, at: Size, size: Size, edit written: Written) -> List<u8> {
  claim if succeeds { written == old written + result }

  if not tasks.yield_now() { fail source.error(:canceled) }
  chunk = source.read_exact(at, size) else fail Problem.changed
  written = proof_only(written + chunk)
  chunk
}

// Reading files never waits, so a long loop has to ask whether there's been a signal.
fn stop_if_canceled(path: Path) {
  if not tasks.yield_now() { fail io.error(path, :canceled) }
}
