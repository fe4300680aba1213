// Finds where the documents begin in a corpus that's a single file.

pub type Split = lines | paragraphs | marker(Text)

// Takes a file a line at a time. Each byte ends up in exactly one document, and blank lines go with
// the document before them, so whole documents written in order split the same way again.
pub type Splitter {
  split: Split,
  pub readonly lengths: List<Size> = [],  // of the documents so far, the last of which may grow
  pub readonly bytes_taken: Size = 0,
  follows_blank: Bool = false,
}
  claim @lengths.is_empty() or @lengths.sum() == @bytes_taken

pub fn Splitter.new(split: Split) -> Splitter { Splitter { split } }

fn starts_document(split: Split, line: [u8], follows_blank: Bool) -> Bool {
  match split {
    :lines => not is_blank(line)
    :paragraphs => follows_blank and not is_blank(line)
    :marker(prefix) => line.starts_with(prefix)
  }
}

fn is_blank(line: [u8]) -> Bool { line.trim().is_empty() }

// `length` is what the line takes up in the file, which includes its newline.
pub fn Splitter.add_line(edit self, line: [u8], length: Size) {
  claim @bytes_taken == old @bytes_taken + length

  if @lengths.is_empty() {
    // Blank lines at the top of the file have no document before them, so they join the first.
    if not is_blank(line) { @lengths.push(@bytes_taken + length) }
  } else if starts_document(@split, line, @follows_blank) {
    @lengths.push(length)
  } else {
    @lengths[@lengths.size - 1] += length
  }

  @bytes_taken += length
  @follows_blank = is_blank(line)
}
