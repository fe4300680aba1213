// Reads a file in which blank lines separate the documents.
import ./lines { Role, is_blank, is_next_line, is_whitespace, line_from }

// Whether the line that ends just before `at` is blank.
spec fn follows_blank_line(text: [u8], at: Int) -> Bool {
  every i in 0..min(at, text.size) {
    if not text[i..min(at, text.size) - 1].has('\n') { is_whitespace([text[i]]) }
  }
}

pub spec fn starts_at(text: [u8], at: Int) -> Bool {
  not is_whitespace(line_from(text, at)) and follows_blank_line(text, at)
}

pub type Reader { follows_blank: Bool }

pub spec fn Reader.has_read(self, text: [u8], end: Int) -> Bool {
  @follows_blank == follows_blank_line(text, end)
}

pub fn Reader.new() -> Reader { Reader { follows_blank: true } }

pub fn Reader.add_line(edit self, line: [u8]) -> Role {
  claim result.has_text == not is_whitespace(line)
  claim every text: List<u8>, at: Int {
    if (old self).has_read(text, at) and is_next_line(line, text, at) {
      @has_read(text, at + line.size) and result.starts_document == starts_at(text, at)
    }
  }

  has_text = not is_blank(line)
  starts_document = has_text and @follows_blank
  @follows_blank = not has_text
  Role { has_text, starts_document }
}
