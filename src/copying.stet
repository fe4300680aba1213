// Copies a sample for the command to run on. It's soon removed, so it isn't synced to the disk.
import file_changes { Writer }
import io
import ./corpus { Corpus, Index }
import ./reading { Listed, Written, each_file, excerpt, lies_within, read_documents, read_file }

// Creates `to`, with any header and copies of the documents at the positions `members`. They're
// copies and not links, so that a command that edits its input can't harm the corpus.
pub fn write_sample(corpus: Corpus, members: [Int], to: Path) {
  // Only the file's last document may lack its newline, so it mustn't come before another.
  require members.is_sorted()

  // It writes only to `to`, or in it.
  claim never uses files except [
    copy_ranges,
    copy_file,
    io.Folder.open_or_create,
    io.Folder.make_folders,
    files.read,
  ]
  claim before io.create_new(created, _) { created == to }
  claim before io.Folder.make_folders(folder, _, _) {
    any io.Folder.open_or_create(_) returned opened { identical(folder, opened) }
  }

  claim before io.Folder.create_new(folder, _, _) {
    any io.Folder.open_or_create(_) returned opened { identical(folder, opened) }
  }

  claim before io.Folder.open_or_create(created) { created == to }

  // Each chunk that's read is added once, before the next, and nothing else is.
  claim before Writer.add(_, bytes) {
    last reading.read_chunk returned chunk
      and bytes == chunk
      and reading.read_chunk.calls.size == Writer.add.calls.size + 1
  }

  claim if succeeds {
    Writer.add.calls.size == reading.read_chunk.calls.size and Writer.add never failed
  }

  claim if succeeds {
    match corpus.layout {
      :one_file(index) => copy_ranges(corpus.path, index, members, to) returned _
      :folder(names) => copy_files(corpus.path, names, corpus.lengths, members, to) returned _
    }
  }

  match corpus.layout {
    :one_file(index) => _ = copy_ranges(corpus.path, index, members, to)
    :folder(names) => copy_files(corpus.path, names, corpus.lengths, members, to)
  }
}

fn copy_ranges(from: Path, index: Index, members: [Int], to: Path) -> Written {
  // The sample is the header, the chosen documents, each of them whole, and nothing else.
  claim never uses files except [files.read, io.create_new, file_changes.write_from, Writer.add]
  claim every text: List<u8> {
    if succeeds and io.holds(from.display(), text) and lies_within(index, text) {
      result == excerpt(index, :sample(members), text)
    }
  }

  var written: Written = proof_only([])
  file_changes.write_from(io.create_new(to, replacing: none), 0, (edit sample) => {
    written = read_documents(from, index, :sample(members), chunk => sample.add(chunk))
  })

  written
}

fn copy_files(from: Path, names: [Text], lengths: [Size], members: [Int], to: Path) {
  // Each of the chosen files is copied once, and no other is.
  claim if succeeds {
    copy_file.calls.size == members.size and copy_file never failed
  }

  claim before copy_file(_, document, _) {
    members.get(copy_file.calls.size) is some(position)
      and names.get(position) == document.name
      and lengths.get(position) == document.length
  }

  sample = io.Folder.open_or_create(to)
  var last_parent = ""
  each_file(from, names, lengths, members, (source, document) => {
    if document.name.cut_last('/') is (parent, some(_)) and parent != last_parent {
      sample.make_folders(parent, durable: false)
      last_parent = parent
    }

    _ = copy_file(source, document, sample)
  })
}

fn copy_file(source: io.Folder, document: Listed, sample: io.Folder) -> Written {
  // The copy is the whole file, under the same name, and has the size that it was listed with.
  claim never uses files except [
    files.read,
    io.Folder.create_new,
    file_changes.write_from,
    Writer.add,
  ]
  claim before io.Folder.create_new(folder, created, _) {
    identical(folder, sample) and created == document.name
  }

  claim every text: List<u8> {
    if succeeds and io.holds(source.name_of(document.name), text) {
      result == text and text.size == document.length
    }
  }

  var written: Written = proof_only([])
  file_changes.write_from(sample.create_new(document.name, replacing: none), 0, (edit target) => {
    written = read_file(source, document, chunk => target.add(chunk))
  })

  written
}
