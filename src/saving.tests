import io
import system { FakeDisk }
import unix
import ./copying
import ./corpora {
  Piece, Style, documents_in_piece, documents_of, make_folder_corpus, open_text, sample_text,
  sampled_files,
}
import ./corpus { Problem }
import ./samples { Sample }

with Process = unix.FakeProcess.new(), Fs, Disk, FileInfo, FileControl = FakeDisk.new()

test "a folder's saved sample is the one that a command is given" (chosen: u8) {
  make_folder_corpus()
  io.save("texts/odd\n\\name", "fifth")
  corpus = Corpus.open("texts", none)
  members = List.filled_by(5, i => i).filter(i => ((chosen >> i) & 1) == 1)
  copying.write_sample(corpus, members, "sample")
  save_sample(corpus, members, Destination.new("kept", :folder, "texts"))
  expect sampled_files("kept") == sampled_files() and sampled_files().size == members.size
}

test "no sample is saved from a corpus that has changed" {
  make_folder_corpus()
  io.save("corpus", "one\ntwo\n")
  (path, kind, edited): (Path, destination.Kind, Path) =
    each(("corpus", :file, "corpus"), ("texts", :folder, "texts/b/deep/x.txt"))
  corpus = Corpus.open(path, none)
  io.append_lines(edited, "more\n")
  expect save_sample(corpus, [0, 1], Destination.new("kept", kind, path)) fails Problem.changed
  expect io.list_names(".") == ["corpus", "texts"]
}

fn split_up(corpus: Corpus, documents: Size, bytes: Size) {
  division = parts.divide(corpus.lengths, Sample { documents, bytes })
  save_parts(corpus, division, ".txt", Destination.new("parts", :folder, corpus.path))
}

type Few = Int where 1 <= it <= 12

test "a file's parts are its documents, and add up to it in name order" (
  pieces: List<Piece>,
  style: Style,
  documents: Few,
  bytes: Few,
) {
  text = pieces.map(piece => piece.text).join("")
  if text.is_blank() or style.is_missing_from(text) { return }

  split_up(open_text(text, style.format), documents, bytes)
  written = sampled_files("parts").map(file => file.1)
  expect written.join("") == text

  held = written.map(part => documents_in_piece(part, style))
  expect held.join([]) == documents_of(text, style.format)
  for some_documents in held {
    expect some_documents.size <= documents
    expect some_documents.size == 1 or some_documents.join("").size <= bytes
  }
}

test "a folder's parts keep their files' names, and enter a subfolder where its name comes" {
  make_folder_corpus()
  io.save("texts/b.txt", "after b/")
  split_up(Corpus.open("texts", none), 3, 100)
  expect sampled_files("parts") == [
    ("part-1.txt/a.txt", "first"),
    ("part-1.txt/b/deep/x.txt", "second\n\nstill second"),
    ("part-1.txt/b/empty.txt", ""),
    ("part-2.txt/b.txt", "after b/"),
    ("part-2.txt/c/y.txt", "fourth"),
  ]
}

test "a corpus that has changed isn't format, even if it has only gained a file" {
  make_folder_corpus()
  io.save("corpus", "one\ntwo\n")
  (path, edited): (Path, Path) =
    each(("corpus", "corpus"), ("texts", "texts/c/y.txt"), ("texts", "texts/c/z.txt"))
  corpus = Corpus.open(path, none)
  io.append_lines(edited, "more\n")
  expect split_up(corpus, 1, 100) fails Problem.changed
  expect io.list_names(".") == ["corpus", "texts"]
}

test "a CSV file's header is no document, and begins every sample" {
  header = each("id,text\n", "\n \nid,text\r\n\r\n", "\u{feff}\nid,text\n", "id,\"the\ntext\"\n")
  rows = ["1,\"a\nb\"\n\n", "id,text\n", "3,c"]
  corpus = open_text(header + rows.join(""), :rows)
  expect corpus.lengths == [9, 8, 3] and corpus.header_bytes() == header.size

  members: List<Int> = each([0], [1], [2], [0, 2], [0, 1, 2])
  expected = header + members.map(i => rows[i]).join("")
  expect sample_text(corpus, members) == expected

  save_sample(corpus, members, Destination.new("kept", :file, "corpus"))
  expect io.read_text("kept") == expected
}

table Row  | text: Str {
  plain    | "1,a\n"
  spaced   | "2,b\r\n\r\n"
  broken   | "3,\"c\n\nd\"\n"
  repeated | "id,text\n"
}

test "each part of a CSV file is the header and its rows, and only the rows count" (
  others: List<Row>,
  documents: Few,
  bytes: Few,
) {
  header = "\u{feff}id,text\n\n"
  rows = others.map(row => "{row.text}") + ["4,e"]
  split_up(open_text(header + rows.join(""), :rows), documents, 3 * bytes)

  division = parts.divide(rows.map(row => Size(row.size)), Sample { documents, bytes: 3 * bytes })
  expect sampled_files("parts").map(file => file.1)
    == division.map(part => header + rows[part.start..part.end].join(""))
}
