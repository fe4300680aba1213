// Follows the quotes of a CSV file, inside which a newline doesn't end a row.

// `may_open` is the start of a cell, or just after a closing quote, since `""` stands for a quote.
type Place = may_open | bare | quoted

// Whether the start of a CSV file, up to any point, has left a quote open.
pub spec fn is_left_open(text: [u8]) -> Bool {
  last = text.last() else return false
  before = text[..text.size - 1]
  if last != '"' { return is_left_open(before) }
  if is_left_open(before) { return false }

  // A quote opens at the start of a cell, or straight after one that has closed.
  starts_cell(before) or (before.last() == '"' and is_left_open(before[..before.size - 1]))
}

// Whether a cell begins after `text`, given that no quote is open.
spec fn starts_cell(text: [u8]) -> Bool { (text.last() else '\n') is ',' | ';' | '\t' | '\n' }

// However a cell's text begins, the quote that a spreadsheet puts before it is still open, so none
// of its line breaks can end a row. The quote that's put after it closes.
pub proof fn no_exported_cell_is_cut(before: [u8], cell: [u8]) {
  require starts_cell(before), not is_left_open(before)
  decreases cell.size

  claim is_left_open(before + ['"'] + with_quotes_doubled(cell))
  claim not is_left_open(before + ['"'] + with_quotes_doubled(cell) + ['"'])

  if cell.size > 0 { no_exported_cell_is_cut(before, cell[..cell.size - 1]) }
}

spec fn with_quotes_doubled(cell: [u8]) -> [u8] {
  cell.flat_map(byte => if byte == '"' { ['"', '"'] } else { [byte] })
}

spec fn ends_line(text: [u8]) -> Bool { text.is_empty() or text.last() == '\n' }

spec fn place_after(text: [u8]) -> Place {
  if is_left_open(text) { return :quoted }
  if is_left_open(text + ['"']) { :may_open } else { :bare }
}

table next(place: Place, byte: u8) -> Place {
  :quoted   | '"'                        => :may_open
  :quoted   | _                          => :quoted
  :may_open | '"'                        => :quoted
  _         | ',' or ';' or '\t' or '\n' => :may_open
  _         | _                          => :bare
}

// Whether a quote is open after `line`, given whether one was before it.
pub fn is_open_after(line: [u8], was_open: Bool) -> Bool {
  claim every before: List<u8> {
    if ends_line(before) and was_open == is_left_open(before) {
      result == is_left_open(before + line)
    }
  }

  var place: Place = if was_open { :quoted } else { :may_open }
  for at, byte in line {
    invariant every before: List<u8> {
      if ends_line(before) and was_open == is_left_open(before) {
        place == place_after(before + line[..at])
      }
    }

    place = next(place, byte)
  }

  place is :quoted
}
