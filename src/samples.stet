// Chooses the sizes of the samples, and the documents in each. A document is known here only by its
// position in the corpus.
import random

pub type Count = Size where it >= 1

// How much text a sample has.
pub data Sample { documents: Size, bytes: Size }

// The size of the documents at these positions.
pub spec fn bytes_of(positions: [Int], lengths: [Size]) -> Int {
  positions.sum(position => lengths.get(position) else 0)
}

// A random order of all the documents. Every sample is a start of this one order, which is what
// makes the samples nested.
pub type Draw {
  order: List<Int>,
  bytes_before: List<Size>,  // for each n, the size of the first n documents in `order`
  pub readonly is_uneven: Bool,  // whether any two documents differ in length
  pub readonly lengths: ProofOnly<List<Size>>,  // of each document, in the corpus's order
}
  claim is_permutation(@order, range_list(0, @order.size))
  claim @bytes_before.size == @order.size + 1 and @lengths.size == @order.size
  claim @is_uneven == any length in @lengths { length != @lengths[0] }
  claim every n, bytes in @bytes_before { bytes == bytes_of(@order[..n], @lengths) }

pub fn Draw.new(document_bytes: [Size], seed: Int) -> Draw {
  claim result.total() == document_bytes.size and result.lengths == document_bytes

  var order = List.filled_by(document_bytes.size, position => position)
  var rng = random.new(seed)
  rng.shuffle(edit order)

  var bytes_before: List<Size> = [0]
  for drawn, position in order {
    bytes_before.push(bytes_before[drawn] + document_bytes[position])
  }

  is_uneven = document_bytes.any(length => length != document_bytes[0])
  Draw { order, bytes_before, is_uneven, lengths: proof_only(document_bytes) }
}

// The number of documents in the whole corpus.
pub fn Draw.total(self) -> Size { @order.size }

pub fn Draw.sample(self, documents: Size) -> Sample {
  require documents <= @total()

  claim result.documents == documents and result.bytes == bytes_of(@members(documents), @lengths)

  proof permutation_sum(
    @members(documents),
    @order[..documents],
    position => @lengths.get(position) else 0,
  )
  Sample { documents, bytes: @bytes_before[documents] }
}

pub fn Draw.whole(self) -> Sample {
  claim result.documents == @lengths.size and result.bytes == @lengths.sum()

  @sample(@total())
}

// The smallest sample that has at least these documents and these bytes.
pub fn Draw.smallest_with(self, documents: Size, bytes: Size) -> Sample {
  require documents <= @total(), bytes <= @whole().bytes

  claim documents <= result.documents <= @total() and result == @sample(result.documents)
  claim result.bytes >= bytes
  claim result.documents == documents or @sample(result.documents - 1).bytes < bytes

  var low = documents, high = @total()
  while low < high {
    middle = (low + high) / 2
    if @bytes_before[middle] >= bytes { high = middle } else { low = middle + 1 }
  }

  @sample(high)
}

// Returns the positions of a sample's documents, in the corpus's own order.
pub fn Draw.members(self, documents: Size) -> List<Int> {
  require documents <= @total()

  claim result.size == documents and result.is_sorted()
  claim every position in result { 0 <= position < @total() and result.count_of(position) == 1 }

  @order[..documents].sorted()
}

pub proof fn samples_are_nested(draw: Draw, smaller: Size, larger: Size) {
  require smaller <= larger <= draw.total()

  claim every position in draw.members(smaller) { draw.members(larger).has(position) }
}

// Returns sizes that double, and end at `largest`. The last step is stretched if it would be a
// short one, since predicting a sample from one of nearly its size tests nothing.
pub fn sizes(smallest: Count, largest: Count) -> List<Size> {
  claim result.last() == largest
  claim every size in result { min(smallest, largest) <= size <= largest }
  claim every i in 1..result.size { 3 * result[i - 1] <= 2 * result[i] }

  var sizes = List<Size>(), size: Int = smallest
  while 3 * size <= 2 * largest {
    sizes.push(size)
    size *= 2
  }

  sizes.push(largest)
  sizes
}

// A quarter of the corpus, so that a forecast costs less than the full run. A small corpus needs
// more of itself to give enough samples.
pub fn default_largest(total: Count) -> Count { max(total.ceil_div(4), min(total, 100)) }

// Ten documents, or fewer if that leaves too little room to grow.
pub fn default_smallest(largest: Count) -> Count { (largest / 16).clamp(1, 10) }
