// Follows the quotes of a CSV file, inside which a newline doesn't end a row.
import ./lines { is_whitespace }

// `closed` is just after a closing quote, where another goes on with the cell, since `""` stands
// for a quote.
type Place = cell_start | bare | quoted | closed

// The separator, if the start of a CSV file has settled it. It's the first comma, semicolon or tab
// outside quotes in the row of column names, or a comma if that row ends without one.
spec fn separator_of(text: [u8]) -> u8? {
  claim result is none | some(',' | ';' | '\t')

  last = try text.last()
  before = text[..text.size - 1]
  if last == '\n' and is_whitespace(text) { return none }  // A blank line names no columns.
  if separator_of(before) is some(separator) { return separator }
  if is_left_open(before) { return none }
  match last {
    ',' | ';' | '\t' => last
    '\n' => ','
    else => none
  }
}

// Whether the start of a CSV file, up to any point, has left a quote open.
pub spec fn is_left_open(text: [u8]) -> Bool {
  last = text.last() else return false
  before = text[..text.size - 1]
  if last != '"' { return is_left_open(before) }
  if is_left_open(before) { return false }

  // A quote opens at the start of a cell, or straight after one that has closed.
  follows_cell(before, separator_of(before))
    or (before.last() == '"' and is_left_open(before[..before.size - 1]))
}

// Whether `text` is empty or ends as a cell does, given that no quote is open.
spec fn follows_cell(text: [u8], separator: u8?) -> Bool {
  last = text.last() else return true
  last == '\n' or separator == last
}

// Whether a cell begins after `text`.
spec fn starts_cell(text: [u8]) -> Bool {
  not is_left_open(text) and follows_cell(text, separator_of(text))
}

// The line on which the last quoted cell opens, counting from 1, or 0 if there's no such cell.
pub spec fn opening_line(text: [u8]) -> Int {
  last = text.last() else return 0
  before = text[..text.size - 1]
  if last == '"' and starts_cell(before) { line_after(before) } else { opening_line(before) }
}

spec fn line_after(text: [u8]) -> Int { 1 + text.count(byte => byte == '\n') }

// However a cell's text begins, the quote that a spreadsheet puts before it is still open, so none
// of its line breaks can end a row. The quote that's put after it closes.
pub proof fn no_exported_cell_is_cut(before: [u8], cell: [u8]) {
  require starts_cell(before)
  decreases cell.size

  claim is_left_open(before + ['"'] + with_quotes_doubled(cell))
  claim not is_left_open(before + ['"'] + with_quotes_doubled(cell) + ['"'])

  if cell.size > 0 { no_exported_cell_is_cut(before, cell[..cell.size - 1]) }
}

spec fn with_quotes_doubled(cell: [u8]) -> [u8] {
  cell.flat_map(byte => if byte == '"' { ['"', '"'] } else { [byte] })
}

// A cell that doesn't begin with a quote leaves none open, whatever else it says, so it can't run
// its row into the next.
pub proof fn no_plain_cell_opens_a_quote(before: [u8], separator: u8, cell: [u8]) {
  require starts_cell(before), separator_of(before) == separator
  require cell.first() != '"', not cell.has(separator), not cell.has('\n')
  decreases cell.size

  claim not is_left_open(before + cell) and separator_of(before + cell) == separator

  if cell.size > 0 {
    no_plain_cell_opens_a_quote(before, separator, cell[..cell.size - 1])
  }
}

spec fn place_after(text: [u8]) -> Place {
  if is_left_open(text) { return :quoted }
  if starts_cell(text) { return :cell_start }
  if is_left_open(text + ['"']) { :closed } else { :bare }
}

table next(place: Place, byte: u8, ends_cell: Bool) -> Place {
  :quoted                | '"' | _    => :closed
  :quoted                | _   | _    => :quoted
  :cell_start or :closed | '"' | _    => :quoted
  _                      | _   | true => :cell_start
  _                      | _   | _    => :bare
}

// Takes a CSV file from its start, after any byte order mark.
pub type Tracker {
  place: Place = :cell_start,
  separator: u8? = none,
  is_blank: Bool = true,
  line: Int = 1,
  pub readonly opened_on: Int = 0,  // the line on which the last quoted cell opens
}

pub spec fn Tracker.has_read(self, text: [u8]) -> Bool {
  @place == place_after(text)
    and @separator == separator_of(text)
    and @is_blank == is_whitespace(text)
    and @line == line_after(text)
    and @opened_on == opening_line(text)
}

pub fn Tracker.new() -> Tracker { Tracker {} }

pub fn Tracker.is_open(self) -> Bool { @place is :quoted }

pub fn Tracker.add(edit self, bytes: [u8]) {
  claim every before: List<u8> {
    if (old self).has_read(before) { @has_read(before + bytes) }
  }

  for at, byte in bytes {
    invariant every before: List<u8> {
      if (old self).has_read(before) { @has_read(before + bytes[..at]) }
    }

    @add_byte(byte)
  }
}

fn Tracker.add_byte(edit self, byte: u8) {
  claim every before: List<u8> {
    if (old self).has_read(before) { @has_read(before + [byte]) }
  }

  // Most bytes change nothing, and a large file is listed much sooner for skipping them.
  if byte is not '"' | ',' | ';' | '\t' | '\n' and not @is_blank and @place is :bare | :quoted {
    return
  }

  @is_blank = @is_blank and byte.is_space()
  if @is_blank and byte == '\n' {
    @separator = none
  } else if @separator is none and not @is_open() {
    if byte is ',' | ';' | '\t' { @separator = byte }
    if byte == '\n' { @separator = ',' }
  }

  if byte == '"' and @place is :cell_start { @opened_on = @line }
  if byte == '\n' { @line += 1 }
  @place = next(@place, byte, ends_cell: byte == '\n' or @separator == byte)
}
