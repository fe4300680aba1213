// Lists the documents of a corpus.
import file_trees
import io
import system
import tasks
import ./documents { Format }

pub type Corpus {
  pub readonly path: Path,
  pub readonly lengths: List<Size>,  // of each document, in bytes
  pub readonly skipped: Size = 0,    // how many links and special files a folder has
  pub readonly layout: Layout,
}
  claim match @layout {
    :one_file(index) => index.offsets.size == @lengths.size + 1
      and index.offsets[0] == index.header_size
      and every i, length in @lengths { length == index.offsets[i + 1] - index.offsets[i] }
    :folder(names) => names.size == @lengths.size
  }

pub type Layout = one_file(Index) | folder(names: List<Text>)

// Where things are in a single file.
pub data Index {
  stat: io.Stat,        // when it was listed
  header_size: Size,    // The file begins with the header, which is empty unless it's a CSV file.
  offsets: List<Size>,  // where each document begins, and then where the last one ends
}

pub table Problem   | message: LogLine {
  empty             | "the corpus has no documents"
  not_text          | "the corpus isn't plain text. Unpack it first, or convert it from UTF-16"
  not_regular       | "the corpus has to be a regular file or a folder, since it's read many times"
  format_for_folder | "in a folder each file is one document, so it can't be split another way"
  changed           | "the corpus changed while it was being sampled"
}

pub fn Corpus.open(path: Path, format: Format?) -> Corpus {
  claim never uses files except [files.read]
  claim if succeeds { result.lengths.size >= 1 and result.path == path }

  // A single file is divided at the boundaries of its documents, and nowhere else. A CSV file's
  // first row is its header.
  claim every text: List<u8> {
    if succeeds and io.holds(path.display(), text) and result.layout is :one_file(index) {
      if format is some(:rows) {
        documents.are_offsets([0] + index.offsets, :rows, text)
      } else {
        documents.are_offsets(index.offsets, format else :lines, text)
      }
    }
  }

  stat = io.stat(path) else fail io.error(path, :missing)
  corpus = match stat.kind {
    :file => open_file(path, format else :lines)
    :folder => if format is none { open_folder(path) } else { fail Problem.format_for_folder }
    else => fail Problem.not_regular
  }

  if corpus.lengths.is_empty() { fail Problem.empty }
  corpus
}

fn open_file(path: Path, format: Format) -> Corpus {
  file = io.open(path)
  stat = file.stat()

  // Dividing a compressed or UTF-16 file at its newline bytes would cut its documents.
  file.read_with(max_bytes: 4096, start => {
    if start.has(0) { fail Problem.not_text }
  })

  var offsets = documents.find_offsets(file, format)
  header_size = if format is :rows { take_header(edit offsets) } else { 0 }
  lengths =
    List.filled_by(offsets.size - 1, position => Size(offsets[position + 1] - offsets[position]))
  Corpus { path, lengths, layout: :one_file(Index { stat, header_size, offsets }) }
}

// The first row of a CSV file is its header, and no document. Returns its size.
fn take_header(edit row_offsets: List<Size>) -> Size {
  if row_offsets.size > 1 { row_offsets.remove(0) }
  row_offsets[0]
}

fn open_folder(path: Path) -> Corpus {
  var names = List<Text>(), lengths = List<Size>(), skipped = 0
  file_trees.walk_in(io.Folder.open_to_read(path), entry => {
    stop_if_canceled(path)
    if entry.name.starts_with(".") { return :skip }

    if entry.event is :failed(reason) { fail file_trees.error_at(entry, reason) }
    if entry.event is :found(:file) {
      metadata = file_trees.metadata_of(entry) else fail Problem.changed
      names.push(system.decode_file_name(entry.relative_path))
      lengths.push(metadata.size)
    } else if entry.event is :found(kind) and kind is not :folder {
      skipped += 1
    }

    :enter
  })

  Corpus { path, lengths, skipped, layout: :folder(names) }
}

// Lists a folder again, and fails if its documents don't have the same names and sizes.
pub fn Corpus.check_listing(self) {
  listed = open_folder(@path)
  if listed.layout != @layout or listed.lengths != @lengths { fail Problem.changed }
}

pub fn Corpus.is_folder(self) -> Bool { @layout is :folder(_) }

pub fn Corpus.header_bytes(self) -> Size {
  if @layout is :one_file(index) { index.header_size } else { 0 }
}

// Reading files never waits, so a long loop has to ask whether there's been a signal.
pub fn stop_if_canceled(path: Path) {
  if not tasks.yield_now() { fail io.error(path, :canceled) }
}
