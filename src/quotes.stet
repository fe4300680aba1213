// Follows the quotes of a CSV file, inside which a newline doesn't end a row.

// `may_open` is the start of a cell, or just after a closing quote, since `""` stands for a quote.
type Place = may_open | bare | quoted

// Whether the start of a CSV file, up to any point, has left a quote open.
pub spec fn is_left_open(text: [u8]) -> Bool {
  last = text.last() else return false
  before = text[..text.size - 1]
  if last != '"' { return is_left_open(before) }
  if is_left_open(before) { return false }

  // A quote opens at the start of a cell, or straight after one that has closed.
  starts_cell(before) or (before.last() == '"' and is_left_open(before[..before.size - 1]))
}

// Whether a cell begins after `text`, given that no quote is open.
spec fn starts_cell(text: [u8]) -> Bool { (text.last() else '\n') is ',' | ';' | '\t' | '\n' }

table next(place: Place, byte: u8) -> Place {
  :quoted   | '"'                        => :may_open
  :quoted   | _                          => :quoted
  :may_open | '"'                        => :quoted
  _         | ',' or ';' or '\t' or '\n' => :may_open
  _         | _                          => :bare
}

// Whether a quote is open after `line`, given whether one was before it.
pub fn is_open_after(line: [u8], was_open: Bool) -> Bool {
  var place: Place = if was_open { :quoted } else { :may_open }
  for byte in line { place = next(place, byte) }

  place is :quoted
}
