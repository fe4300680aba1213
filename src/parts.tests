import ./made_up { forecast_of, ladder, sample_of }

fn counts(lengths: [Size], documents: Size, bytes: Size) -> List<Size> {
  divide(lengths, Sample { documents, bytes }).map(part => part.documents())
}

test "a part ends at the sample's documents or its bytes, whichever comes first" {
  expect counts([1, 1, 1, 1, 1, 1, 1], 3, 100) == [3, 3, 1]
  expect counts([1, 1, 1, 5, 5, 6, 5], 3, 10) == [3, 2, 1, 1]
}

test "a document that's too big doesn't share its part, even with an empty one" {
  expect counts([0, 11, 0, 10, 0, 11, 11], 5, 10) == [1, 1, 3, 1, 1]
  expect counts([0, 0, 1, 0], 5, 0) == [2, 1, 1]
}

// Tries each length of part, from the longest down.
fn slow_counts(lengths: [Size], documents: Size, bytes: Size) -> List<Size> {
  if lengths.is_empty() { return [] }

  var taken = min(documents, lengths.size)
  while taken > 1 and lengths[..taken].sum() > bytes { taken -= 1 }
  first: List<Size> = [taken]
  first + slow_counts(lengths[taken..], documents, bytes)
}

type Length = Int where 0 <= it <= 12
type Documents = Int where 1 <= it <= 6

test "the parts agree with a slow search" (
  drawn: List<Length>,
  documents: Documents,
  bytes: Length,
) {
  lengths = drawn.map(length => Size(length))
  expect counts(lengths, documents, bytes) == slow_counts(lengths, documents, bytes)
}

test "names have the width of the last number, and so sort in order" {
  expect [name(0, 1, ""), name(8, 9, ".txt"), name(6, 12, ".txt"), name(99, 100, "")]
    == ["part-1", "part-9.txt", "part-07.txt", "part-100"]

  count = each(9, 10, 11, 99, 100, 1001)
  names = List.filled_by(count, index => name(index, count, ".txt"))
  for index in 1..count { expect names[index - 1] < names[index] }
}

// A millisecond for each document of 99 bytes.
fn linear_time() -> Forecast { forecast_of(ladder(n => n / 1000.0, _ => 1e6), :time) }

test "a part is timed as the smallest sample with its documents and its bytes" {
  draw = Draw.new(List.filled(100_000, Size(99)), 1)
  of_short_documents = Part { start: 0, end: 30_000, bytes: 99 }
  of_long_documents = Part { start: 30_000, end: 30_001, bytes: 99 * 20_000 + 1 }
  tops = [30_000, 20_001].map(documents => linear_time().range(sample_of(documents)).high)
  expect total_time([of_short_documents, of_long_documents], linear_time(), draw) == tops.sum()
  expect 50.0 < tops.sum() < 60.0
}

test "without a forecast, the parts' time has no top" {
  time = forecast_of(linear_time().trial.runs[..3], :time)
  draw = Draw.new([99], 1)
  expect total_time([Part { start: 0, end: 1, bytes: 99 }], time, draw) == F64.infinity()
}
