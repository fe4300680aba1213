// Reads a file in which a document begins at each line that starts with a marker.
import system
import ./lines { Role, is_blank, is_next_line, is_whitespace, line_from }

// No line starts with the marker, so it would leave the whole file as one document.
pub data MissingMarker { marker: List<u8> }

MissingMarker is Shown {
  fn text(self) -> LogLine {
    // A marker such as \section or <doc id=" is shown as it was typed, with no escapes added.
    system.unquoted_line("no line of the corpus starts with \"{system.decode_file_name(@marker)}\"")
  }
}

pub spec fn starts_at(marker: [u8], text: [u8], at: Int) -> Bool {
  appears_at(line_from(text, at), marker, 0)
}

// Whether a line that begins before `end` starts with the marker.
pub spec fn has_marked_line(marker: [u8], text: [u8], end: Int) -> Bool {
  any at in 0..min(end, text.size) {
    (at == 0 or text[at - 1] == '\n') and starts_at(marker, text, at)
  }
}

pub type Reader { pub readonly marker: List<u8>, has_marker: Bool }

pub spec fn Reader.has_read(self, text: [u8], end: Int) -> Bool {
  @has_marker == has_marked_line(@marker, text, end)
}

pub fn Reader.new(marker: [u8]) -> Reader { Reader { marker, has_marker: false } }

pub fn Reader.add_line(edit self, line: [u8]) -> Role {
  claim @marker == old @marker and result.has_text == not is_whitespace(line)
  claim every text: List<u8>, at: Int {
    if (old self).has_read(text, at) and is_next_line(line, text, at) {
      @has_read(text, at + line.size) and result.starts_document == starts_at(@marker, text, at)
    }
  }

  is_marked = line.starts_with(@marker)
  @has_marker = @has_marker or is_marked
  Role { has_text: not is_blank(line), starts_document: is_marked }
}

pub fn Reader.check_end(self) {
  if not @has_marker { fail MissingMarker { marker: @marker } }
}
