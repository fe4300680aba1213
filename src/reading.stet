// Reads chosen documents out of a corpus, whether they're to be copied for a run or saved.
import io
import tasks
import ./corpus { Index, Problem, stop_if_canceled }
import ./documents
import ./parts { Part }

const chunk_size = 1 << 16

// All that has been read for one file of a sample or a part. Only proofs can read it.
pub type Written = ProofOnly<List<u8>>

// Which of a single file's documents to read.
pub type Selection = sample(members: [Int]) | part(Part)

spec fn header_of(index: Index, text: [u8]) -> [u8] { text.first_items(index.header_size) }

// From the start of the document at `first` to the end of the one before `end`.
spec fn text_of(index: Index, first: Int, end: Int, text: [u8]) -> [u8] {
  from = index.offsets.get(first) else 0
  to = index.offsets.get(end) else 0
  if from <= to <= text.size { text[from..to] } else { [] }
}

// The header, the selected documents, each of them whole, and nothing else.
pub spec fn excerpt(index: Index, selection: Selection, text: [u8]) -> [u8] {
  header_of(index, text) + match selection {
    :sample(members) => members.flat_map(position => text_of(index, position, position + 1, text))
    :part(part) => text_of(index, part.start, part.end, text)
  }
}

pub spec fn lies_within(index: Index, text: [u8]) -> Bool {
  index.header_size <= text.size and documents.lie_within(index.offsets, text)
}

// Gives `output` the header and the selected documents of a single file.
pub fn read_documents<E>(
  from: Path,
  index: Index,
  selection: Selection,
  output: fn([u8]) fails E,
) -> Written {
  claim never uses files except [files.read, output]
  claim every text: List<u8> {
    if succeeds and io.holds(from.display(), text) and lies_within(index, text) {
      result == excerpt(index, selection, text)
    }
  }

  source = io.open(from)
  offsets = index.offsets
  var written: Written = proof_only([])
  read_range(source, 0, index.header_size, edit written, output)
  match selection {
    :sample(members) => for done, position in members {
      invariant every text: List<u8> {
        if io.holds(from.display(), text) and lies_within(index, text) {
          written == excerpt(index, :sample(members[..done]), text)
        }
      }

      read_range(source, offsets[position], offsets[position + 1], edit written, output)
    }
    // A part's documents are consecutive, and it's much quicker to read them together.
    :part(part) => read_range(source, offsets[part.start], offsets[part.end], edit written, output)
  }

  // The offsets of a file that has been edited would cut its documents.
  if source.stat() != index.stat { fail Problem.changed }
  written
}

// With the header once, parts that cover the documents are, one after another, the text up to where
// the last one ends.
pub proof fn parts_add_up(division: [Part], index: Index, text: [u8], end: Int) {
  require parts.cover(division, end), 0 <= end < index.offsets.size
  require index.offsets.is_sorted(), index.offsets[end] <= text.size
  require index.offsets[0] == index.header_size
  decreases division.size

  claim header_of(index, text)
      + division.flat_map(part => text_of(index, part.start, part.end, text))
    == text[..index.offsets[end]]

  if division.last() is some(last) {
    parts_add_up(division[..division.size - 1], index, text, last.start)
  }
}

// A folder's document, as it was listed.
pub data Listed { name: Str, length: Size }

// Gives `handle` the open folder, and each of its chosen documents in turn.
pub fn each_file<E>(
  from: Path,
  names: [Text],
  lengths: [Size],
  members: [Int],
  handle: fn(io.Folder, Listed) fails E,
) {
  source = io.Folder.open_to_read(from)
  for position in members {
    stop_if_canceled(from)
    handle(source, Listed { name: names[position], length: lengths[position] })
  }
}

// Gives `output` one document of a folder.
pub fn read_file<E>(source: io.Folder, document: Listed, output: fn([u8]) fails E) -> Written {
  claim never uses files except [files.read, output]
  claim every text: List<u8> {
    if succeeds and io.holds(source.name_of(document.name), text) {
      result == text and text.size == document.length
    }
  }

  file = source.open(document.name)
  var written: Written = proof_only([])
  read_range(file, 0, document.length, edit written, output)
  if file.size() != document.length { fail Problem.changed }
  written
}

// Gives `output` the bytes from `start` up to `end`.
fn read_range<E>(
  source: io.File,
  start: Size,
  end: Size,
  edit written: Written,
  output: fn([u8]) fails E,
) {
  require start <= end

  claim never uses files except [files.read, output]
  claim every text: List<u8> {
    if succeeds and io.holds(source.name, text) and end <= text.size {
      written == old written + text[start..end]
    }
  }

  var at = start
  while at < end {
    chunk = read_chunk(source, at, min(end - at, chunk_size), edit written)
    output(chunk)
    at += chunk.size
  }
}

fn read_chunk(source: io.File, at: Size, size: Size, edit written: Written) -> List<u8> {
  claim if succeeds { written == old written + result }

  if not tasks.yield_now() { fail source.error(:canceled) }
  chunk = source.read_exact(at, size) else fail Problem.changed
  written = proof_only(written + chunk)
  chunk
}
