// Reads a CSV file, in which a row begins at each line that isn't blank or inside quotes.
import ./lines { Role, is_blank, is_next_line, is_whitespace, line_from }
import ./quotes { Tracker }

const byte_order_mark = "\u{feff}"

// The file ends inside the quoted cell that opens on this line.
pub data UnclosedQuote { line: Int }

UnclosedQuote is Shown {
  fn text(self) -> LogLine { "the quoted cell that opens on line {@line} is never closed" }
}

// A byte order mark is no part of the first line, which may be blank or open a quote.
pub spec fn content(text: [u8]) -> [u8] {
  if appears_at(text, [0xef, 0xbb, 0xbf], 0) { text[3..] } else { text }
}

pub spec fn starts_at(text: [u8], at: Int) -> Bool {
  not is_whitespace(line_from(text, at)) and not quotes.is_left_open(content(text.first_items(at)))
}

pub type Reader { is_at_start: Bool, quotes: Tracker }

pub spec fn Reader.has_read(self, text: [u8], end: Int) -> Bool {
  0 <= end <= text.size and @is_at_start == (end == 0) and @quotes.has_read(content(text[..end]))
}

pub fn Reader.new() -> Reader { Reader { is_at_start: true, quotes: Tracker.new() } }

pub fn Reader.add_line(edit self, line: [u8]) -> Role {
  claim every text: List<u8>, at: Int {
    if (old self).has_read(text, at) and is_next_line(line, text, at) {
      @has_read(text, at + line.size)
        and result.has_text == not is_whitespace(if at == 0 { content(line) } else { line })
        and (at == 0 or result.starts_document == starts_at(text, at))
    }
  }

  cells = if @is_at_start { line.strip_prefix(byte_order_mark) else line } else { line }
  has_text = not is_blank(cells)
  starts_document = has_text and not @quotes.is_open()
  @is_at_start = false
  @quotes.add(cells)
  Role { has_text, starts_document }
}

pub fn Reader.check_end(self) {
  if @quotes.is_open() { fail UnclosedQuote { line: @quotes.opened_on } }
}
