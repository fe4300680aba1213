fn counts(lengths: [Size], documents: Size, bytes: Size) -> List<Size> {
  divide(lengths, Sample { documents, bytes }).map(part => part.documents())
}

test "a part ends at the sample's documents or its bytes, whichever comes first" {
  expect counts([1, 1, 1, 1, 1, 1, 1], 3, 100) == [3, 3, 1]
  expect counts([1, 1, 1, 5, 5, 6, 5], 3, 10) == [3, 2, 1, 1]
}

test "a document that's too big doesn't share its part, even with an empty one" {
  expect counts([0, 11, 0, 10, 0, 11, 11], 5, 10) == [1, 1, 3, 1, 1]
  expect counts([0, 0, 1, 0], 5, 0) == [2, 1, 1]
}

// Tries each length of part, from the longest down.
fn slow_counts(lengths: [Size], documents: Size, bytes: Size) -> List<Size> {
  if lengths.is_empty() { return [] }

  var taken = min(documents, lengths.size)
  while taken > 1 and lengths[..taken].sum() > bytes { taken -= 1 }
  first: List<Size> = [taken]
  first + slow_counts(lengths[taken..], documents, bytes)
}

type Length = Int where 0 <= it <= 12
type Documents = Int where 1 <= it <= 6

test "the parts agree with a slow search" (
  drawn: List<Length>,
  documents: Documents,
  bytes: Length,
) {
  lengths = drawn.map(length => Size(length))
  expect counts(lengths, documents, bytes) == slow_counts(lengths, documents, bytes)
}

test "names have the width of the last number, and so sort in order" {
  expect [name(0, 1, ""), name(8, 9, ".txt"), name(6, 12, ".txt"), name(99, 100, "")]
    == ["part-1", "part-9.txt", "part-07.txt", "part-100"]

  count = each(9, 10, 11, 99, 100, 1001)
  names = List.filled_by(count, index => name(index, count, ".txt"))
  for index in 1..count { expect names[index - 1] < names[index] }
}
