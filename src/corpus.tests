import file_details
import system { FakeDisk }
import unix
import ./copying
import ./csv_rows
import ./destination { Destination }
import ./markers
import ./parts
import ./samples { Sample }
import ./saving

with Process = unix.FakeProcess.new(), Fs, Disk, FileInfo, FileControl = FakeDisk.new()

fn open_text(text: Str, format: Format?) -> Corpus {
  io.save("corpus", text)
  Corpus.open("corpus", format)
}

fn sample_text(corpus: Corpus, members: [Int]) -> Text {
  io.remove("sample")
  copying.write_sample(corpus, members, "sample")
  io.read_text("sample")
}

fn documents_of(text: Str, format: Format?) -> List<Text> {
  corpus = open_text(text, format)
  List.filled_by(corpus.lengths.size, position => sample_text(corpus, [position]))
}

test "a document is a line, unless the user says otherwise" {
  expect documents_of("a\nb c\nd", none) == ["a\n", "b c\n", "d"]
  expect documents_of("\n\na\r\n\r\n \nb\n", :lines) == ["\n\na\r\n\r\n \n", "b\n"]
  expect documents_of("\u{feff}a\nb\n", :lines) == ["\u{feff}a\n", "b\n"]
}

test "paragraphs end at blank lines" {
  expect documents_of("a\nb\n\n\nc\r\n\r\nd", :paragraphs) == ["a\nb\n\n\n", "c\r\n\r\n", "d"]
}

test "a marker at the start of a line begins a document" {
  expect documents_of("top\n<doc 1>\na <doc\n\nb\n<doc 2>\n", :marker(copy "<doc".bytes))
    == ["top\n", "<doc 1>\na <doc\n\nb\n", "<doc 2>\n"]
}

test "a marker has to start a line, even if that's only the first" {
  expect documents_of("#a\nb\n", :marker(['#'])) == ["#a\nb\n"]
  expect open_text(each("a #\n #\n", "\u{feff}#a\n"), :marker(['#'])) fails markers.MissingMarker {
    ..,
  }
}

test "a document may be longer than any buffer" {
  long = "x".repeat(300_000) + "\n"
  expect documents_of("a\n{long}b\n", none) == ["a\n", long, "b\n"]
}

table Body | text: Str {
  word     | "word"
  spaced   | "  two words\r"
  accented | "naïve"
}

table Style  | format: Format | opening: Str | closing: Str {
  lines      | :lines         | ""           | "\n"
  paragraphs | :paragraphs    | "title\n"    | "\n\n"
  marked     | :marker(['#']) | "# new\n\n"  | "\n"
}

test "a sample is exactly the chosen documents" (
  first: (Body, Bool),
  others: List<(Body, Bool)>,
  style: Style,
  ends_abruptly: Bool,
) {
  var whole = "", expected = "", members = List<Int>()
  for position, (body, is_chosen) in [first] + others {
    closing = if ends_abruptly and position == others.size { "" } else { style.closing }
    document = "{style.opening}{body.text} {position}{closing}"
    whole += document
    if is_chosen {
      expected += document
      members.push(position)
    }
  }

  corpus = open_text(whole, style.format)
  expect corpus.lengths.size == others.size + 1
  expect sample_text(corpus, members) == expected
}

table Piece | text: Str {
  word      | "a"
  mark      | "#"
  space     | " \r"
  newline   | "\n"
  gap       | "\n\n"
}

fn Style.is_missing_from(self, text: Str) -> Bool {
  self is :marked and not "\n{text}".contains("\n#")
}

// The text before the first marker is one document, but a file of just that is refused.
fn documents_in_piece(text: Str, style: Style) -> List<Text> {
  if not style.is_missing_from(text) { return documents_of(text, style.format) }
  expect open_text(text, style.format) fails markers.MissingMarker { .. }
  [text]
}

test "the documents of any text add up to it, and each is one document in any sample" (
  pieces: List<Piece>,
  style: Style,
  chosen: u32,
) {
  text = pieces.map(piece => piece.text).join("")
  if text.is_blank() {
    expect open_text(text, style.format) fails Problem.empty
    return
  }

  all = documents_in_piece(text, style)
  expect all.join("") == text
  if style.is_missing_from(text) { return }

  members = List.filled_by(all.size, i => i).filter(i => ((chosen >> (i % 32)) & 1) == 1)
  if members.is_empty() { return }
  sample = sample_text(open_text(text, style.format), members)
  expect documents_in_piece(sample, style) == members.map(i => all[i])
}

test "a file that can't be sampled is refused" {
  expect open_text(each("", "\n \n"), none) fails Problem.empty
  expect open_text("a\u{0}\n\u{0}", none) fails Problem.not_text
  expect Corpus.open("nowhere", none) fails io.Error { reason: :missing, .. }
}

test "a file that was edited isn't sampled at its old offsets" {
  corpus = open_text("one\ntwo\n", none)
  io.save("corpus", each("zero\none\ntwo\n", "one\nt"))
  expect sample_text(corpus, [1]) fails Problem.changed
}

fn make_folder_corpus() {
  io.make_folders("texts/b/deep")
  io.make_folders("texts/c")
  io.make_folders("texts/.git")
  io.save("texts/a.txt", "first")
  io.save("texts/b/deep/x.txt", "second\n\nstill second")
  io.save("texts/b/empty.txt", "")
  io.save("texts/c/y.txt", "fourth")
  io.save("texts/.git/config", "hidden")
  io.save("texts/.DS_Store", "hidden")
}

fn sampled_files(path: Path = "sample") -> List<(Text, Text)> {
  sample = io.Folder.open_to_read(path)
  files = sample.walk(enter: _ => true).filter(entry => entry.stat.kind is :file)
  files.map(entry => (entry.name, sample.read_text(entry.name)))
}

test "each file in a folder is a document, and keeps its place in a sample" {
  make_folder_corpus()
  corpus = Corpus.open("texts", none)
  expect corpus.lengths == [5, 20, 0, 6] and corpus.skipped == 0

  copying.write_sample(corpus, [0, 1, 2], "sample")
  expect sampled_files()
    == [("a.txt", "first"), ("b/deep/x.txt", "second\n\nstill second"), ("b/empty.txt", "")]
}

test "a file in a folder may be longer than any buffer" {
  long = List.filled_by(40_000, n => "{n}").join(" ")
  io.make_folders("texts")
  io.save("texts/long.txt", long)
  copying.write_sample(Corpus.open("texts", none), [0], "sample")
  expect sampled_files() == [("long.txt", long)]
}

test "a folder's saved sample is the one that a command is given" (chosen: u8) {
  make_folder_corpus()
  io.save("texts/odd\n\\name", "fifth")
  corpus = Corpus.open("texts", none)
  members = List.filled_by(5, i => i).filter(i => ((chosen >> i) & 1) == 1)
  copying.write_sample(corpus, members, "sample")
  saving.save_sample(corpus, members, Destination.new("kept", :folder, "texts"))
  expect sampled_files("kept") == sampled_files() and sampled_files().size == members.size
}

test "no sample is saved from a corpus that has changed" {
  make_folder_corpus()
  io.save("corpus", "one\ntwo\n")
  (path, kind, edited): (Path, destination.Kind, Path) =
    each(("corpus", :file, "corpus"), ("texts", :folder, "texts/b/deep/x.txt"))
  corpus = Corpus.open(path, none)
  io.append_lines(edited, "more\n")
  expect saving.save_sample(
    corpus,
    [0, 1],
    Destination.new("kept", kind, path),
  ) fails Problem.changed
  expect io.list_names(".") == ["corpus", "texts"]
}

fn split_up(corpus: Corpus, documents: Size, bytes: Size) {
  division = parts.divide(corpus.lengths, Sample { documents, bytes })
  saving.save_parts(corpus, division, ".txt", Destination.new("parts", :folder, corpus.path))
}

type Few = Int where 1 <= it <= 12

test "a file's parts are its documents, and add up to it in name order" (
  pieces: List<Piece>,
  style: Style,
  documents: Few,
  bytes: Few,
) {
  text = pieces.map(piece => piece.text).join("")
  if text.is_blank() or style.is_missing_from(text) { return }

  split_up(open_text(text, style.format), documents, bytes)
  written = sampled_files("parts").map(file => file.1)
  expect written.join("") == text

  held = written.map(part => documents_in_piece(part, style))
  expect held.join([]) == documents_of(text, style.format)
  for some_documents in held {
    expect some_documents.size <= documents
    expect some_documents.size == 1 or some_documents.join("").size <= bytes
  }
}

test "a folder's parts keep their files' names, and enter a subfolder where its name comes" {
  make_folder_corpus()
  io.save("texts/b.txt", "after b/")
  split_up(Corpus.open("texts", none), 3, 100)
  expect sampled_files("parts") == [
    ("part-1.txt/a.txt", "first"),
    ("part-1.txt/b/deep/x.txt", "second\n\nstill second"),
    ("part-1.txt/b/empty.txt", ""),
    ("part-2.txt/b.txt", "after b/"),
    ("part-2.txt/c/y.txt", "fourth"),
  ]
}

test "a corpus that has changed isn't format, even if it has only gained a file" {
  make_folder_corpus()
  io.save("corpus", "one\ntwo\n")
  (path, edited): (Path, Path) =
    each(("corpus", "corpus"), ("texts", "texts/c/y.txt"), ("texts", "texts/c/z.txt"))
  corpus = Corpus.open(path, none)
  io.append_lines(edited, "more\n")
  expect split_up(corpus, 1, 100) fails Problem.changed
  expect io.list_names(".") == ["corpus", "texts"]
}

test "a CSV file's header is no document, and begins every sample" {
  header = each("id,text\n", "\n \nid,text\r\n\r\n", "\u{feff}\nid,text\n", "id,\"the\ntext\"\n")
  rows = ["1,\"a\nb\"\n\n", "id,text\n", "3,c"]
  corpus = open_text(header + rows.join(""), :rows)
  expect corpus.lengths == [9, 8, 3] and corpus.header_bytes() == header.size

  members: List<Int> = each([0], [1], [2], [0, 2], [0, 1, 2])
  expected = header + members.map(i => rows[i]).join("")
  expect sample_text(corpus, members) == expected

  saving.save_sample(corpus, members, Destination.new("kept", :file, "corpus"))
  expect io.read_text("kept") == expected
}

test "a header may be longer than any buffer" {
  long = "x".repeat(300_000) + "\n"
  expect documents_of("{long}a\nb\n", :rows) == ["{long}a\n", "{long}b\n"]
}

test "a CSV file needs a row after its header" {
  text = each("", "\n", "\u{feff}", "id,text", "\nid,text\n\n \n")
  expect open_text(text, :rows) fails Problem.empty
  expect open_text("id,\"text\n1,a\n", :rows) fails csv_rows.UnclosedQuote { line: 1 }
}

table Row  | text: Str {
  plain    | "1,a\n"
  spaced   | "2,b\r\n\r\n"
  broken   | "3,\"c\n\nd\"\n"
  repeated | "id,text\n"
}

test "each part of a CSV file is the header and its rows, and only the rows count" (
  others: List<Row>,
  documents: Few,
  bytes: Few,
) {
  header = "\u{feff}id,text\n\n"
  rows = others.map(row => "{row.text}") + ["4,e"]
  split_up(open_text(header + rows.join(""), :rows), documents, 3 * bytes)

  division = parts.divide(rows.map(row => Size(row.size)), Sample { documents, bytes: 3 * bytes })
  expect sampled_files("parts").map(file => file.1)
    == division.map(part => header + rows[part.start..part.end].join(""))
}

test "links are left out, and counted" {
  make_folder_corpus()
  file_details.make_symlink("a.txt", "texts/link.txt")
  corpus = Corpus.open("texts", none)
  expect corpus.lengths.size == 4 and corpus.skipped == 1
}

test "a folder that can't be sampled is refused" {
  io.make_folders("bare")
  expect Corpus.open("bare", none) fails Problem.empty

  make_folder_corpus()
  expect Corpus.open("texts", :paragraphs) fails Problem.format_for_folder

  corpus = Corpus.open("texts", none)
  io.save("texts/a.txt", "fir")
  expect copying.write_sample(corpus, [0], "sample") fails Problem.changed

  io.save("texts/c/y.txt", "fourth, and more")
  expect copying.write_sample(corpus, [3], "other sample") fails Problem.changed

  Fs.denied = ["texts/c"]
  expect Corpus.open("texts", none) fails io.Error { reason: :denied, .. }
}

test "listing the documents stops when its task is canceled" {
  make_folder_corpus()
  io.save("corpus", "one\ntwo\n")
  tasks.limit_waits(1s, () => {
    _ = tasks.sleep(2s)
    expect Corpus.open("texts", none) fails io.Error { reason: :canceled, .. }
    expect Corpus.open("corpus", none) fails io.Error { reason: :canceled, .. }
  })
}
