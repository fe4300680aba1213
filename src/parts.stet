// Divides a corpus into parts that are no bigger than a given sample.
import ./curves { Amount }
import ./forecast { Forecast }
import ./samples { Draw, Sample }

// The documents at the positions from `start` up to `end`.
pub data Part { start: Size, end: Size, bytes: Size } where start < end

pub fn Part.documents(self) -> Size { @end - @start }

// Whether the parts follow one another, from the first document up to `end`.
pub spec fn cover(parts: [Part], end: Int) -> Bool {
  (parts.first()?.start else 0) == 0
    and (parts.last()?.end else 0) == end
    and every i in 1..parts.size { parts[i - 1].end == parts[i].start }
}

// Whether the part has its true size, and has taken as many documents as it can.
pub spec fn is_filled(part: Part, lengths: [Size], biggest: Sample) -> Bool {
  documents = part.end - part.start
  part.end <= lengths.size
    and part.bytes == lengths[part.start..part.end].sum()
    and documents <= biggest.documents
    and (part.bytes <= biggest.bytes or documents == 1)
    and (part.end == lengths.size
      or documents == biggest.documents
      or part.bytes + lengths[part.end] > biggest.bytes)
}

pub fn divide(lengths: [Size], biggest: Sample) -> List<Part> {
  require biggest.documents >= 1

  claim cover(result, lengths.size)
  claim every part in result { is_filled(part, lengths, biggest) }

  var parts = List<Part>(), start: Size = 0
  while start < lengths.size {
    part = part_from(start, lengths, biggest)
    parts.push(part)
    start = part.end
  }

  parts
}

pub proof fn each_document_is_in_one_part(parts: [Part], end: Int, position: Int) {
  require cover(parts, end)
  decreases parts.size

  claim parts.count(part => part.start <= position < part.end)
    == if 0 <= position < end { 1 } else { 0 }

  if parts.last() is some(last) {
    each_document_is_in_one_part(parts[..parts.size - 1], last.start, position)
  }
}

// The first document is taken whatever its size, so one that's too big gets a part to itself.
fn part_from(start: Size, lengths: [Size], biggest: Sample) -> Part {
  require start < lengths.size, biggest.documents >= 1

  claim result.start == start and is_filled(result, lengths, biggest)

  var end = start + 1, bytes = lengths[start]
  while end < lengths.size
      and end - start < biggest.documents
      and bytes + lengths[end] <= biggest.bytes {
    bytes += lengths[end]
    end += 1
  }

  Part { start, end, bytes }
}

// The most that the parts are likely to take, one after another. It's infinite if a range has no
// top.
pub fn total_time(parts: [Part], time: Forecast, draw: Draw) -> Amount {
  parts.sum(part => time.range(draw.smallest_with(part.documents(), part.bytes)).high)
}

// The leading zeros make the names sort as the parts do. `extension` has its dot, or is empty.
pub fn name(index: Size, count: Size, extension: Str) -> Text {
  "part-{(index + 1).zero_pad("{count}".size)}{extension}"
}
