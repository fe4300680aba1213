// The lines of a file, which every format builds its documents from.
import io
import system

// What a line is to the format that reads it.
pub data Role { has_text: Bool, starts_document: Bool }

pub spec fn is_whitespace(text: [u8]) -> Bool {
  every byte in text { byte is ' ' | '\t' | '\r' | '\n' | 0x0c }
}

pub fn is_blank(line: [u8]) -> Bool {
  claim result == is_whitespace(line)

  line.trim().is_empty()
}

// The line that begins at `at`, with its newline if it has one.
pub spec fn line_from(text: [u8], at: Int) -> [u8] {
  rest = text[at.clamp(0, text.size)..]
  if rest.find('\n') is some(end) { rest[..end + 1] } else { rest }
}

// Whether `line` is the one that comes after the whole lines that end at `at`.
pub spec fn is_next_line(line: [u8], text: [u8], at: Int) -> Bool {
  0 <= at < text.size and (at == 0 or text[at - 1] == '\n') and line == line_from(text, at)
}

// Reads on until a whole line is buffered, and returns its size, which is 0 at the end of the file.
pub fn buffer_line(edit reader: io.Reader) -> Size {
  claim reader.position() == (old reader).position()
    and reader.name == old reader.name
    and reader.end == old reader.end
  claim if succeeds { result <= reader.buffered().size }
  claim every text: List<u8> {
    if succeeds
        and reader.end == system.no_limit
        and io.holds(reader.name, text)
        and reader.position() <= text.size {
      reader.buffered()[..result] == line_from(text, reader.position())
    }
  }

  var searched: Size = 0
  while reader.fill(searched + 1) > searched {
    invariant searched <= reader.buffered().size and not reader.buffered()[..searched].has('\n')

    if reader.buffered()[searched..].find('\n') is some(at) { return searched + at + 1 }
    searched = reader.buffered().size
  }

  searched
}
