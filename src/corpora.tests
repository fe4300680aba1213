// Corpora on a fake disk, and ways to read back their documents, for tests.
import io
import ./copying
import ./corpus { Corpus }
import ./documents { Format }
import ./markers

pub fn open_text(text: Str, format: Format?) -> Corpus {
  io.save("corpus", text)
  Corpus.open("corpus", format)
}

pub fn sample_text(corpus: Corpus, members: [Int]) -> Text {
  io.remove("sample")
  copying.write_sample(corpus, members, "sample")
  io.read_text("sample")
}

pub fn documents_of(text: Str, format: Format?) -> List<Text> {
  corpus = open_text(text, format)
  List.filled_by(corpus.lengths.size, position => sample_text(corpus, [position]))
}

pub table Style | format: Format | opening: Str | closing: Str {
  lines         | :lines         | ""           | "\n"
  paragraphs    | :paragraphs    | "title\n"    | "\n\n"
  marked        | :marker(['#']) | "# new\n\n"  | "\n"
}

pub table Piece | text: Str {
  word          | "a"
  mark          | "#"
  space         | " \r"
  newline       | "\n"
  gap           | "\n\n"
}

pub fn Style.is_missing_from(self, text: Str) -> Bool {
  self is :marked and not "\n{text}".contains("\n#")
}

// The text before the first marker is one document, but a file of just that is refused.
pub fn documents_in_piece(text: Str, style: Style) -> List<Text> {
  if not style.is_missing_from(text) { return documents_of(text, style.format) }
  expect open_text(text, style.format) fails markers.MissingMarker { .. }
  [text]
}

pub fn make_folder_corpus() {
  io.make_folders("texts/b/deep")
  io.make_folders("texts/c")
  io.make_folders("texts/.git")
  io.save("texts/a.txt", "first")
  io.save("texts/b/deep/x.txt", "second\n\nstill second")
  io.save("texts/b/empty.txt", "")
  io.save("texts/c/y.txt", "fourth")
  io.save("texts/.git/config", "hidden")
  io.save("texts/.DS_Store", "hidden")
}

pub fn sampled_files(path: Path = "sample") -> List<(Text, Text)> {
  sample = io.Folder.open_to_read(path)
  files = sample.walk(enter: _ => true).filter(entry => entry.stat.kind is :file)
  files.map(entry => (entry.name, sample.read_text(entry.name)))
}
