expect sizes(10, 160) == [10, 20, 40, 80, 160]
expect sizes(10, 100) == [10, 20, 40, 100]
expect sizes(10, 120) == [10, 20, 40, 80, 120]
expect sizes(5, 5) == [5]
expect sizes(9, 5) == [5]

fn default_sizes(total: Count) -> List<Size> {
  largest = default_largest(total)
  sizes(default_smallest(largest), largest)
}

expect default_sizes(1) == [1]
expect default_sizes(6) == [1, 2, 4, 6]
expect default_sizes(100) == [6, 12, 24, 48, 100]
expect default_sizes(2_000_000).first() == 10 and default_sizes(2_000_000).last() == 500_000

test "a sample's bytes are those of its documents" (lengths: List<u16>, seed: Int) {
  draw = Draw.new(lengths.map(length => Size(length)), seed)
  for documents in 0..=lengths.size {
    expect draw.sample(documents).bytes
      == draw.members(documents).sum(position => Int(lengths[position]))
  }
}

test "the seed decides the sample" {
  lengths = List.filled(1000, Size(1))
  expect Draw.new(lengths, 1).members(10) == Draw.new(lengths, 1).members(10)
  expect Draw.new(lengths, 1).members(10) != Draw.new(lengths, 2).members(10)
}

test "a sample comes from all over the corpus" {
  members = Draw.new(List.filled(10_000, Size(1)), each(0..5)).members(1000)
  for tenth in 0..10 {
    expect 60 <= members.count(position => position / 1000 == tenth) <= 140
  }
}

test "the smallest sample that holds a part is the first that a search finds" (
  drawn: List<u8>,
  seed: u8,
  cuts: (u8, u8),
) {
  lengths = drawn.map(length => Size(length % 8))
  part = lengths[min(Int(cuts.0), lengths.size)..].first_items(Int(cuts.1))
  draw = Draw.new(lengths, seed)
  all = List.filled_by(lengths.size + 1, documents => draw.sample(documents))
  expect draw.smallest_with(part.size, part.sum())
    == all.first_where(sample => sample.documents >= part.size and sample.bytes >= part.sum())
}
