// Finds where the documents begin in a corpus that's a single file. A paragraph, a marked document
// and a CSV row each have a module that says how they're read.
import io
import system
import tasks
import ./csv_rows { UnclosedQuote }
import ./lines { Role, buffer_line, is_blank, is_next_line, is_whitespace, line_from }
import ./markers { MissingMarker, has_marked_line }
import ./paragraphs
import ./quotes

// What a document is. `rows` are those of a CSV file, of which the header is the first.
pub type Format = lines | paragraphs | marker(List<u8>) | rows

// The text that a format looks for documents in.
spec fn content(format: Format, text: [u8]) -> [u8] {
  if format is :rows { csv_rows.content(text) } else { text }
}

// Whether one document ends at `at`, and another begins.
pub spec fn is_boundary(format: Format, text: [u8], at: Int) -> Bool {
  if not (0 < at < text.size and text[at - 1] == '\n') { return false }
  if is_whitespace(content(format, text[..at])) { return false }
  starts_at(format, text, at)
}

// Whether the line at `at` starts a document, if there's text before it.
spec fn starts_at(format: Format, text: [u8], at: Int) -> Bool {
  match format {
    :lines => not is_whitespace(line_from(text, at))
    :paragraphs => paragraphs.starts_at(text, at)
    :marker(marker) => markers.starts_at(marker, text, at)
    :rows => csv_rows.starts_at(text, at)
  }
}

// Whether `offsets` are 0, every boundary in order, and the end of the text.
pub spec fn are_offsets(offsets: [Size], format: Format, text: [u8]) -> Bool {
  if is_whitespace(content(format, text)) { return offsets == [0] }
  offsets == [0] + boundaries(format, text, text.size) + [text.size]
}

spec fn boundaries(format: Format, text: [u8], end: Int) -> [Int] {
  range_list(0, end).filter(at => is_boundary(format, text, at))
}

pub spec fn lie_within(offsets: [Size], text: [u8]) -> Bool {
  (offsets.first() else 0) <= text.size
    and every i in 1..offsets.size { offsets[i - 1] < offsets[i] <= text.size }
}

// Whatever the format, the documents hold each byte once, and no line is cut or left unended.
pub proof fn nothing_is_lost_or_cut(offsets: [Size], format: Format, text: [u8]) {
  require are_offsets(offsets, format, text), not is_whitespace(content(format, text))

  claim offsets.first() == 0 and offsets.last() is some(end) and end == text.size
  claim lie_within(offsets, text)
  claim every i in 1..offsets.size - 1 { text.get(offsets[i] - 1) == '\n' }
}

// All that one format has to remember of the lines so far.
type Reader = lines | paragraphs(paragraphs.Reader) | marker(markers.Reader) | rows(csv_rows.Reader)

spec fn Reader.has_read(self, format: Format, text: [u8], end: Int) -> Bool {
  match self {
    :lines => format is :lines
    :paragraphs(reader) => format is :paragraphs and reader.has_read(text, end)
    :marker(reader) => format == :marker(reader.marker) and reader.has_read(text, end)
    :rows(reader) => format is :rows and reader.has_read(text, end)
  }
}

fn Reader.new(format: Format) -> Reader {
  match format {
    :lines => :lines
    :paragraphs => :paragraphs(paragraphs.Reader.new())
    :marker(marker) => :marker(markers.Reader.new(marker))
    :rows => :rows(csv_rows.Reader.new())
  }
}

fn Reader.add_line(edit self, line: [u8]) -> Role {
  match edit self {
    :lines => {
      has_text = not is_blank(line)
      Role { has_text, starts_document: has_text }
    }
    :paragraphs(reader) => reader.add_line(line)
    :marker(reader) => reader.add_line(line)
    :rows(reader) => reader.add_line(line)
  }
}

// Fails if the file, now that it has ended, isn't in the format.
fn Reader.check_end(self) {
  match self {
    :lines | :paragraphs(_) => {}
    :marker(reader) => reader.check_end()
    :rows(reader) => reader.check_end()
  }
}

// Takes a file a line at a time. Each byte ends up in exactly one document, and blank lines go with
// the document before them, so whole documents written in order divide the same way again.
type Scanner {
  reader: Reader,
  offsets: List<Size> = [0],  // where the documents so far begin
  bytes_taken: Size = 0,
  has_text: Bool = false,
}

// Whether the scanner has taken the first lines of `text`.
spec fn Scanner.has_read(self, format: Format, text: [u8]) -> Bool {
  @bytes_taken <= text.size
    and (@bytes_taken == 0 or @bytes_taken == text.size or text[@bytes_taken - 1] == '\n')
    and @offsets == [0] + boundaries(format, text, @bytes_taken)
    and @has_text == not is_whitespace(content(format, text[..@bytes_taken]))
    and @reader.has_read(format, text, @bytes_taken)
}

fn Scanner.add_line(edit self, line: [u8]) {
  claim @bytes_taken == old @bytes_taken + line.size
  claim every format: Format, text: List<u8> {
    if (old self).has_read(format, text) and is_next_line(line, text, old @bytes_taken) {
      @has_read(format, text)
    }
  }

  spec start = @bytes_taken
  prove every format: Format, text: List<u8> {
    if is_next_line(line, text, start) {
      boundaries(format, text, start + line.size)
        == boundaries(format, text, start)
          + if is_boundary(format, text, start) { [start] } else { [] }
    }
  } by {
    no_boundary_inside_a_line(format, text, start, line.size)
  }

  role = @reader.add_line(line)

  // Blank lines at the top of the file have no document before them, so they join the first.
  if @has_text and role.starts_document { @offsets.push(@bytes_taken) }
  @has_text = @has_text or role.has_text
  @bytes_taken += line.size
}

// Returns where each document begins, and then where the last one ends.
pub fn find_offsets(file: io.File, format: Format) -> List<Size> {
  claim never uses files except [files.read]
  claim every text: List<u8> {
    if succeeds and io.holds(file.name, text) { are_offsets(result, format, text) }
  }

  // A CSV file is refused for its quotes just when it ends inside them.
  claim every text: List<u8> {
    if io.holds(file.name, text) {
      is_unclosed = format is :rows and quotes.is_left_open(content(format, text))
      (if succeeds { not is_unclosed })
        and if fails UnclosedQuote { line } {
          is_unclosed and line == quotes.opening_line(content(format, text))
        }
    }
  }

  // A file that isn't blank is refused for its marker just when no line starts with that.
  claim every text: List<u8> {
    if io.holds(file.name, text) and not is_whitespace(text) and format is :marker(marker) {
      is_marked = has_marked_line(marker, text, text.size)
      (if succeeds { is_marked }) and if fails MissingMarker { .. } { not is_marked }
    }
  }

  var input = file.reader(), scanner = Scanner { reader: Reader.new(format) }
  loop {
    invariant input.name == file.name and input.end == system.no_limit
    invariant scanner.bytes_taken == input.position()
    invariant every text: List<u8> {
      if io.holds(file.name, text) { scanner.has_read(format, text) }
    }

    size = buffer_line(edit input)
    if size == 0 { break }

    // Reading a file never waits, so the loop has to ask whether there's been a signal.
    if not tasks.yield_now() { fail file.error(:canceled) }
    scanner.add_line(input.buffered()[..size])
    input.skip(size)
  }

  // A blank file has no documents, whatever its format.
  if scanner.has_text {
    scanner.reader.check_end()
    scanner.offsets.push(scanner.bytes_taken)
  }

  scanner.offsets
}

// A line adds at most one boundary, at its start.
proof fn no_boundary_inside_a_line(format: Format, text: [u8], start: Int, size: Int) {
  require 0 <= start, 1 <= size <= line_from(text, start).size
  decreases size

  claim boundaries(format, text, start + size)
    == boundaries(format, text, start) + if is_boundary(format, text, start) { [start] } else { [] }

  if size > 1 { no_boundary_inside_a_line(format, text, start, size - 1) }
}
