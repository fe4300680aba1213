import csv
import system { FakeDisk }

with Fs, Disk, FileInfo, FileControl = FakeDisk.new()

fn rows_of(text: Str) -> List<Text> {
  io.save("table.csv", text)
  offsets = find_offsets(io.open("table.csv"), :rows)
  List.filled_by(offsets.size - 1, i => text[offsets[i]..offsets[i + 1]])
}

test "a row is a line, with the blank lines after it" {
  expect rows_of("\n \na,b\r\n\r\n,\n\"\"\nc") == ["\n \na,b\r\n\r\n", ",\n", "\"\"\n", "c"]
}

test "a line break inside quotes doesn't end a row" {
  row = each(
    "\"a\nb\",c\n",
    "1,\"a\r\n\r\nb\"\r\n",
    "1;\"a\nb\";\"c\nd\"\n",
    "1\t\"\n\"\n",
    "1,\"a \"\"b\"\"\n\"\"c\"\",\n\"\"\"\n",
  )

  expect rows_of("{row}{row}z") == [row, row, "z"]
}

test "a quote in the middle of a cell opens nothing" {
  row = each("1,a 5\" nail\n", "1,5\"\"\"\n", "1,\"a\" 5\" nail\n", "1, \"a\n", "\u{feff}\"a\n")
  expect rows_of("top\n{row}{row}z") == ["top\n", row, row, "z"]
}

test "a quote opens nothing after a separator that the file doesn't use" {
  rows: List<Text> = each(
    ["id\ttext\n", "1\tShe said \"hello,\" and left.\n", "2\t\"one\ntwo\"\n", "3\tend\n"],
    ["id;text\n", "1;She said \"hello,\" and left.\n", "2;\"one\ntwo\"\n", "3;end\n"],
    ["\"id;no\",text;notes\n", "1,a wink ;\" and more\n", "2,\"one\ntwo\"\n", "3,end\n"],
  )

  expect rows_of(rows.join("")) == rows
}

test "the separator is the first outside quotes in the row of names, or else a comma" {
  (header, separator) = each(
    ("a;b,c\td\n", ";"),
    ("\"a,\"\";\n\"\tb,c\n", "\t"),
    ("5\" nail;\"a,b\"\n", ";"),
    ("\u{feff}\"a,b\";c\n", ";"),
    ("\t\n \t\r\na;b\n", ";"),
    ("\n\ta,b\n", "\t"),
    ("text\n", ","),
    ("\"a;b\"\n\t\n", ","),
  )

  used = each(",", ";", "\t")
  expect rows_of("{header}1{used}\"a\nb\"\n").size == if used == separator { 2 } else { 3 }
}

test "a file that ends inside quotes is refused, with the line on which that cell opens" {
  (text, expected) = each(
    ("a\n1,\"b\n2,c\n", 2),
    ("\u{feff}\"", 1),
    ("\r\n\r\na\r\n\r\n\"b", 5),
    ("a,b\n\"one\ntwo\",\"three\nfour", 3),
    ("a,b\n1,\"one\n\"\"two\"\"\n", 2),
  )

  expect rows_of(text) fails UnclosedQuote { line } and line == expected
}

test "a byte order mark hides neither a quote nor a blank line" {
  first = each("\u{feff}\"a\nb\",c\n", "\u{feff}\r\na\r\n")
  expect rows_of("{first}z") == [first, "z"]
  expect rows_of(each("\u{feff}", "\u{feff}\n")) == []
}

table Piece | text: Str {
  word      | "a"
  quote     | "\""
  comma     | ","
  semicolon | ";"
  tab       | "\t"
  newline   | "\n"
  gap       | "\r\n\r\n"
}

// As a spreadsheet writes it.
fn exported(cell: [Piece]) -> Text {
  text = cell.map(piece => piece.text).join("")
  if not cell.is_empty() and cell.all(piece => piece is :word) { return text }
  "\"{text.replace("\"", "\"\"")}\""
}

test "the rows of an export are found, whatever its cells hold" (
  cells: List<(List<Piece>, List<Piece>)>,
) {
  separator: csv.Separator = each(',', ';', '\t')
  ending = each("\n", "\r\n")
  rows = cells.map(((left, right)) => "{exported(left)}{Char(separator)}{exported(right)}{ending}")
  expect rows_of(rows.join("")) == rows
  expect csv.rows(rows.join(""), separator).size == rows.size
}

// Quotes the cell only if it couldn't be read otherwise, given the bytes that would end it.
fn sparingly_quoted(cell: [Piece], enders: Str) -> Text {
  text = cell.map(piece => piece.text).join("")
  is_plain = not text.starts_with("\"") and not text.bytes.any(byte => enders.bytes.has(byte))
  if is_plain and (text.is_empty() or not text.is_blank()) { text } else { exported(cell) }
}

test "no row is cut or run together with another, whatever its cells say" (
  names: (List<Piece>, List<Piece>),
  cells: List<(List<Piece>, List<Piece>)>,
) {
  separator: csv.Separator = each(',', ';', '\t')
  between = "{Char(separator)}"
  enders = "{between}\n"
  header = [sparingly_quoted(names.0, ",;\t\n"), sparingly_quoted(names.1, enders), "z\n"]
  rows = [header.join(between)] + cells.map(((left, right)) => {
    [sparingly_quoted(left, enders), "z", sparingly_quoted(right, enders)].join(between) + "\n"
  })

  expect rows_of(rows.join("")) == rows
}
