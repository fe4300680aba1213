import file_details
import system { FakeDisk }
import ./copying
import ./corpora {
  Piece, Style, documents_in_piece, documents_of, make_folder_corpus, open_text, sample_text,
  sampled_files,
}
import ./csv_rows
import ./markers

with Fs, Disk, FileInfo, FileControl = FakeDisk.new()

test "a document is a line, unless the user says otherwise" {
  expect documents_of("a\nb c\nd", none) == ["a\n", "b c\n", "d"]
  expect documents_of("\n\na\r\n\r\n \nb\n", :lines) == ["\n\na\r\n\r\n \n", "b\n"]
  expect documents_of("\u{feff}a\nb\n", :lines) == ["\u{feff}a\n", "b\n"]
}

test "paragraphs end at blank lines" {
  expect documents_of("a\nb\n\n\nc\r\n\r\nd", :paragraphs) == ["a\nb\n\n\n", "c\r\n\r\n", "d"]
}

test "a marker at the start of a line begins a document" {
  expect documents_of("top\n<doc 1>\na <doc\n\nb\n<doc 2>\n", :marker(copy "<doc".bytes))
    == ["top\n", "<doc 1>\na <doc\n\nb\n", "<doc 2>\n"]
}

test "a marker has to start a line, even if that's only the first" {
  expect documents_of("#a\nb\n", :marker(['#'])) == ["#a\nb\n"]
  expect open_text(each("a #\n #\n", "\u{feff}#a\n"), :marker(['#'])) fails markers.MissingMarker {
    ..,
  }
}

test "a document may be longer than any buffer" {
  long = "x".repeat(300_000) + "\n"
  expect documents_of("a\n{long}b\n", none) == ["a\n", long, "b\n"]
}

table Body | text: Str {
  word     | "word"
  spaced   | "  two words\r"
  accented | "naïve"
}

test "a sample is exactly the chosen documents" (
  first: (Body, Bool),
  others: List<(Body, Bool)>,
  style: Style,
  ends_abruptly: Bool,
) {
  var whole = "", expected = "", members = List<Int>()
  for position, (body, is_chosen) in [first] + others {
    closing = if ends_abruptly and position == others.size { "" } else { style.closing }
    document = "{style.opening}{body.text} {position}{closing}"
    whole += document
    if is_chosen {
      expected += document
      members.push(position)
    }
  }

  corpus = open_text(whole, style.format)
  expect corpus.lengths.size == others.size + 1
  expect sample_text(corpus, members) == expected
}

test "the documents of any text add up to it, and each is one document in any sample" (
  pieces: List<Piece>,
  style: Style,
  chosen: u32,
) {
  text = pieces.map(piece => piece.text).join("")
  if text.is_blank() {
    expect open_text(text, style.format) fails Problem.empty
    return
  }

  all = documents_in_piece(text, style)
  expect all.join("") == text
  if style.is_missing_from(text) { return }

  members = List.filled_by(all.size, i => i).filter(i => ((chosen >> (i % 32)) & 1) == 1)
  if members.is_empty() { return }
  sample = sample_text(open_text(text, style.format), members)
  expect documents_in_piece(sample, style) == members.map(i => all[i])
}

test "a file that can't be sampled is refused" {
  expect open_text(each("", "\n \n"), none) fails Problem.empty
  expect open_text("a\u{0}\n\u{0}", none) fails Problem.not_text
  expect Corpus.open("nowhere", none) fails io.Error { reason: :missing, .. }
}

test "a file that was edited isn't sampled at its old offsets" {
  corpus = open_text("one\ntwo\n", none)
  io.save("corpus", each("zero\none\ntwo\n", "one\nt"))
  expect sample_text(corpus, [1]) fails Problem.changed
}

test "each file in a folder is a document, and keeps its place in a sample" {
  make_folder_corpus()
  corpus = Corpus.open("texts", none)
  expect corpus.lengths == [5, 20, 0, 6] and corpus.skipped == 0

  copying.write_sample(corpus, [0, 1, 2], "sample")
  expect sampled_files()
    == [("a.txt", "first"), ("b/deep/x.txt", "second\n\nstill second"), ("b/empty.txt", "")]
}

test "a file in a folder may be longer than any buffer" {
  long = List.filled_by(40_000, n => "{n}").join(" ")
  io.make_folders("texts")
  io.save("texts/long.txt", long)
  copying.write_sample(Corpus.open("texts", none), [0], "sample")
  expect sampled_files() == [("long.txt", long)]
}

test "a header may be longer than any buffer" {
  long = "x".repeat(300_000) + "\n"
  expect documents_of("{long}a\nb\n", :rows) == ["{long}a\n", "{long}b\n"]
}

test "a CSV file needs a row after its header" {
  text = each("", "\n", "\u{feff}", "id,text", "\nid,text\n\n \n")
  expect open_text(text, :rows) fails Problem.empty
  expect open_text("id,\"text\n1,a\n", :rows) fails csv_rows.UnclosedQuote { line: 1 }
}

test "links are left out, and counted" {
  make_folder_corpus()
  file_details.make_symlink("a.txt", "texts/link.txt")
  corpus = Corpus.open("texts", none)
  expect corpus.lengths.size == 4 and corpus.skipped == 1
}

test "a folder that can't be sampled is refused" {
  io.make_folders("bare")
  expect Corpus.open("bare", none) fails Problem.empty

  make_folder_corpus()
  expect Corpus.open("texts", :paragraphs) fails Problem.format_for_folder

  corpus = Corpus.open("texts", none)
  io.save("texts/a.txt", "fir")
  expect copying.write_sample(corpus, [0], "sample") fails Problem.changed

  io.save("texts/c/y.txt", "fourth, and more")
  expect copying.write_sample(corpus, [3], "other sample") fails Problem.changed

  Fs.denied = ["texts/c"]
  expect Corpus.open("texts", none) fails io.Error { reason: :denied, .. }
}

test "listing the documents stops when its task is canceled" {
  make_folder_corpus()
  io.save("corpus", "one\ntwo\n")
  tasks.limit_waits(1s, () => {
    _ = tasks.sleep(2s)
    expect Corpus.open("texts", none) fails io.Error { reason: :canceled, .. }
    expect Corpus.open("corpus", none) fails io.Error { reason: :canceled, .. }
  })
}
