// Finds where the documents begin in a corpus that's a single file.
import io
import system
import tasks
import ./quotes

// What a document is. `rows` are those of a CSV file, of which the header is the first.
pub type Format = lines | paragraphs | marker(List<u8>) | rows

const byte_order_mark = "\u{feff}"

// A CSV file ends inside the quoted cell that opens on this line.
pub data UnclosedQuote { line: Int }

UnclosedQuote is Shown {
  fn text(self) -> LogLine { "the quoted cell that opens on line {@line} is never closed" }
}

// No line starts with the marker, so it would leave the whole file as one document.
pub data MissingMarker { marker: List<u8> }

MissingMarker is Shown {
  fn text(self) -> LogLine {
    // A marker such as \section or <doc id=" is shown as it was typed, with no escapes added.
    system.unquoted_line("no line of the corpus starts with \"{system.decode_file_name(@marker)}\"")
  }
}

pub spec fn is_whitespace(text: [u8]) -> Bool {
  every byte in text { byte is ' ' | '\t' | '\r' | '\n' | 0x0c }
}

// A CSV file's byte order mark is no part of its first line, which may be blank or open a quote.
spec fn content(format: Format, text: [u8]) -> [u8] {
  if format is :rows and appears_at(text, [0xef, 0xbb, 0xbf], 0) { text[3..] } else { text }
}

// The line that begins at `at`, with its newline if it has one.
spec fn line_from(text: [u8], at: Int) -> [u8] {
  rest = text[at.clamp(0, text.size)..]
  if rest.find('\n') is some(end) { rest[..end + 1] } else { rest }
}

// Whether the line that ends just before `at` is blank.
spec fn follows_blank_line(text: [u8], at: Int) -> Bool {
  every i in 0..min(at, text.size) {
    if not text[i..min(at, text.size) - 1].has('\n') { is_whitespace([text[i]]) }
  }
}

// Whether a line that begins before `end` starts with the marker.
spec fn has_marked_line(marker: [u8], text: [u8], end: Int) -> Bool {
  any at in 0..min(end, text.size) {
    (at == 0 or text[at - 1] == '\n') and appears_at(line_from(text, at), marker, 0)
  }
}

// Whether one document ends at `at`, and another begins.
pub spec fn is_boundary(format: Format, text: [u8], at: Int) -> Bool {
  if not (0 < at < text.size and text[at - 1] == '\n') { return false }
  if is_whitespace(content(format, text[..at])) { return false }
  match format {
    :lines => not is_whitespace(line_from(text, at))
    :paragraphs => not is_whitespace(line_from(text, at)) and follows_blank_line(text, at)
    :marker(prefix) => appears_at(line_from(text, at), prefix, 0)
    :rows => not is_whitespace(line_from(text, at))
      and not quotes.is_left_open(content(format, text[..at]))
  }
}

// Whether `offsets` are 0, every boundary in order, and the end of the text.
pub spec fn are_offsets(offsets: [Size], format: Format, text: [u8]) -> Bool {
  if is_whitespace(content(format, text)) { return offsets == [0] }
  offsets == [0] + boundaries(format, text, text.size) + [text.size]
}

spec fn boundaries(format: Format, text: [u8], end: Int) -> [Int] {
  range_list(0, end).filter(at => is_boundary(format, text, at))
}

pub spec fn lie_within(offsets: [Size], text: [u8]) -> Bool {
  (offsets.first() else 0) <= text.size
    and every i in 1..offsets.size { offsets[i - 1] < offsets[i] <= text.size }
}

// Whatever the format, the documents hold each byte once, and no line is cut or left unended.
pub proof fn nothing_is_lost_or_cut(offsets: [Size], format: Format, text: [u8]) {
  require are_offsets(offsets, format, text), not is_whitespace(content(format, text))

  claim offsets.first() == 0 and offsets.last() is some(end) and end == text.size
  claim lie_within(offsets, text)
  claim every i in 1..offsets.size - 1 { text.get(offsets[i] - 1) == '\n' }
}

// Takes a file a line at a time. Each byte ends up in exactly one document, and blank lines go with
// the document before them, so whole documents written in order divide the same way again.
type Scanner {
  format: Format,
  offsets: List<Size> = [0],  // where the documents so far begin
  bytes_taken: Size = 0,
  has_text: Bool = false,
  follows_blank: Bool = true,
  has_marker: Bool = false,
  quotes: quotes.Tracker = quotes.Tracker.new(),
}

// Whether the scanner has taken the first lines of `text`.
spec fn Scanner.has_read(self, text: [u8]) -> Bool {
  @bytes_taken <= text.size
    and (@bytes_taken == 0 or @bytes_taken == text.size or text[@bytes_taken - 1] == '\n')
    and @offsets == [0] + boundaries(@format, text, @bytes_taken)
    and @has_text == not is_whitespace(content(@format, text[..@bytes_taken]))
    and @follows_blank == follows_blank_line(text, @bytes_taken)
    and (if @format is :marker(marker) {
      @has_marker == has_marked_line(marker, text, @bytes_taken)
    })
    and if @format is :rows { @quotes.has_read(content(@format, text[..@bytes_taken])) }
}

fn Scanner.starts_document(self, line: [u8]) -> Bool {
  match @format {
    :lines => not is_blank(line)
    :paragraphs => @follows_blank and not is_blank(line)
    :marker(prefix) => line.starts_with(prefix)
    :rows => not @quotes.is_open() and not is_blank(line)
  }
}

fn is_blank(line: [u8]) -> Bool {
  claim result == is_whitespace(line)

  line.trim().is_empty()
}

fn Scanner.add_line(edit self, line: [u8]) {
  claim @bytes_taken == old @bytes_taken + line.size and @format == old @format
  claim every text: List<u8> {
    if (old self).has_read(text) and line.size > 0 and line == line_from(text, old @bytes_taken) {
      @has_read(text)
    }
  }

  spec start = @bytes_taken
  prove every text: List<u8> {
    if @has_read(text) and line.size > 0 and line == line_from(text, start) {
      boundaries(@format, text, start + line.size)
        == boundaries(@format, text, start)
          + if is_boundary(@format, text, start) { [start] } else { [] }
    }
  } by {
    no_boundary_inside_a_line(@format, text, start, line.size)
  }

  // Blank lines at the top of the file have no document before them, so they join the first.
  if @has_text and @starts_document(line) { @offsets.push(@bytes_taken) }

  if @format is :marker(marker) and not @has_marker { @has_marker = line.starts_with(marker) }

  may_have_mark = @format is :rows and @bytes_taken == 0
  unmarked = if may_have_mark { line.strip_prefix(byte_order_mark) else line } else { line }
  if @format is :rows { @quotes.add(unmarked) }

  @bytes_taken += line.size
  @follows_blank = is_blank(line)
  @has_text = @has_text or not is_blank(unmarked)
}

// Reads on until a whole line is buffered, and returns its size, which is 0 at the end of the file.
fn buffer_line(edit reader: io.Reader) -> Size {
  claim reader.position() == (old reader).position()
    and reader.name == old reader.name
    and reader.end == old reader.end
  claim if succeeds { result <= reader.buffered().size }
  claim every text: List<u8> {
    if succeeds
        and reader.end == system.no_limit
        and io.holds(reader.name, text)
        and reader.position() <= text.size {
      reader.buffered()[..result] == line_from(text, reader.position())
    }
  }

  var searched: Size = 0
  while reader.fill(searched + 1) > searched {
    invariant searched <= reader.buffered().size and not reader.buffered()[..searched].has('\n')

    if reader.buffered()[searched..].find('\n') is some(at) { return searched + at + 1 }
    searched = reader.buffered().size
  }

  searched
}

// Returns where each document begins, and then where the last one ends.
pub fn find_offsets(file: io.File, format: Format) -> List<Size> {
  claim never uses files except [files.read]
  claim every text: List<u8> {
    if succeeds and io.holds(file.name, text) { are_offsets(result, format, text) }
  }

  // A CSV file is refused for its quotes just when it ends inside them.
  claim every text: List<u8> {
    if io.holds(file.name, text) {
      is_unclosed = format is :rows and quotes.is_left_open(content(format, text))
      (if succeeds { not is_unclosed })
        and if fails UnclosedQuote { line } {
          is_unclosed and line == quotes.opening_line(content(format, text))
        }
    }
  }

  // A file that isn't blank is refused for its marker just when no line starts with that.
  claim every text: List<u8> {
    if io.holds(file.name, text) and not is_whitespace(text) and format is :marker(marker) {
      is_marked = has_marked_line(marker, text, text.size)
      (if succeeds { is_marked }) and if fails MissingMarker { .. } { not is_marked }
    }
  }

  var reader = file.reader(), scanner = Scanner { format }
  loop {
    invariant reader.name == file.name and reader.end == system.no_limit
    invariant scanner.format == format and scanner.bytes_taken == reader.position()
    invariant every text: List<u8> {
      if io.holds(file.name, text) { scanner.has_read(text) }
    }

    size = buffer_line(edit reader)
    if size == 0 { break }

    // Reading a file never waits, so the loop has to ask whether there's been a signal.
    if not tasks.yield_now() { fail file.error(:canceled) }
    scanner.add_line(reader.buffered()[..size])
    reader.skip(size)
  }

  if format is :rows and scanner.quotes.is_open() {
    fail UnclosedQuote { line: scanner.quotes.opened_on }
  }

  if format is :marker(marker) and scanner.has_text and not scanner.has_marker {
    fail MissingMarker { marker }
  }

  if scanner.has_text { scanner.offsets.push(scanner.bytes_taken) }
  scanner.offsets
}

// A line adds at most one boundary, at its start.
proof fn no_boundary_inside_a_line(format: Format, text: [u8], start: Int, size: Int) {
  require 0 <= start, 1 <= size <= line_from(text, start).size
  decreases size

  claim boundaries(format, text, start + size)
    == boundaries(format, text, start) + if is_boundary(format, text, start) { [start] } else { [] }

  if size > 1 { no_boundary_inside_a_line(format, text, start, size - 1) }
}
