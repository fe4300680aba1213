// Fits growth curves to measurements, by least squares.

// Seconds, or bytes of memory. The rule also keeps out NaN.
pub type Amount = F64 where it >= 0.0

pub data Range { low: Amount, high: Amount }

// How big a sample is, counted in two ways.
pub data Extent { text: F64, documents: F64 }

// What a sample of some size was measured to cost.
pub data Point { size: Extent, cost: Amount } where size.text >= 1.0, size.documents >= 1.0

// What a cost follows. In `both`, a curve follows either, and may add a steady cost for the other.
pub type Basis = text | documents | both

// A basis that counts a sample in just one way.
type Measure = Basis where it is not :both

fn Extent.in_terms_of(self, measure: Measure) -> F64 {
  if measure is :text { @text } else { @documents }
}

// How many times as large this is as `other`. In both, it's the greater of the two ratios.
pub fn Extent.times(self, other: Extent, basis: Basis) -> F64 {
  if basis is :both { return max(@text / other.text, @documents / other.documents) }
  @in_terms_of(basis) / other.in_terms_of(basis)
}

// Every curve is a fixed cost plus terms that grow, and none of them is ever negative.
pub table Curve | title: Str {
  constant      | "constant"
  square_root   | "square root"
  linear        | "linear"
  n_log_n       | "n log n"
  quadratic     | "quadratic"
  cubic         | "cubic"
  power_law     | "power law"
}

type Growth = power(F64) | n_log_n

data Term { growth: Growth, measure: Measure }

const fixed_cost = Term { growth: :power(0.0), measure: :text }

fn Term.at(self, extent: Extent) -> F64 {
  size = extent.in_terms_of(@measure)
  match @growth {
    :power(exponent) => size.pow(exponent)
    :n_log_n => size * size.ln()
  }
}

fn Term.is_steep(self) -> Bool { @growth is :power(exponent) and exponent > 1.0 }

// The combinations of growing terms that a curve may use. Quadratic may have a linear term as well,
// since a script that compares all pairs still has to read each document.
fn Curve.growths(self) -> List<List<Growth>> {
  match self {
    :constant => []
    :square_root => [[:power(0.5)]]
    :linear => [[:power(1.0)]]
    :n_log_n => [[:n_log_n]]
    :quadratic => [[:power(1.0)], [:power(2.0)], [:power(1.0), :power(2.0)]]
    :cubic => [[:power(3.0)]]
    :power_law => List.filled_by(146, step => [Growth.power(F64(step + 5) / 50.0)])  // 0.1 to 3
  }
}

fn Curve.shapes(self, basis: Basis) -> List<List<Term>> {
  if basis is not :both { return @shapes_in(basis) }
  with_steady_cost(@shapes_in(:documents), :text) + with_steady_cost(@shapes_in(:text), :documents)
}

fn Curve.shapes_in(self, measure: Measure) -> List<List<Term>> {
  @growths().map(growths => growths.map(growth => Term { growth, measure }))
}

// Each of the shapes, without and with a linear term in `measure`.
fn with_steady_cost(shapes: [List<Term>], measure: Measure) -> List<List<Term>> {
  shapes + shapes.map(shape => shape + [Term { growth: :power(1.0), measure }])
}

// A curve with its coefficients.
pub type Fit { terms: List<(Term, Amount)> }

pub fn Fit.at(self, size: Extent) -> Amount {
  var cost = 0.0
  for (term, coefficient) in @terms { cost += coefficient * term.at(size) }
  cost
}

// Returns the form of `curve` that comes closest to the points, which are in order of size.
// `resolution` is the smallest difference in cost that means anything.
pub fn fit(curve: Curve, basis: Basis, points: [Point], resolution: F64) -> Fit {
  require points.size >= 1, resolution > 0.0

  evidence = Evidence { points, resolution, measure: weighed_by(basis) }

  // The fixed cost can't come out negative on its own, since it's an average of the costs.
  var best = solve([fixed_cost], evidence) else panic("a fixed cost always fits")
  for shape in curve.shapes(basis) {
    for terms in [[fixed_cost] + shape, shape] {
      candidate = solve(terms, evidence) else continue
      is_closer = candidate.scatter(evidence) < best.scatter(evidence)
      if is_closer and not candidate.bends_to_noise(evidence) { best = candidate }
    }
  }

  best
}

// A curve in both goes by documents, which double steadily. One long document can make the text
// leap, and the samples before it, which show what a document costs, would then hardly count.
fn weighed_by(basis: Basis) -> Measure {
  if basis is :both { :documents } else { basis }
}

// The points that a curve is fitted to. `measure` says how much larger one is than another.
data Evidence { points: [Point], resolution: F64, measure: Measure }

// A larger sample counts for more, because it's more like the full run.
fn Evidence.importance(self, point: Point) -> F64 { point.size.in_terms_of(@measure).sqrt() }

// Errors are relative, because the costs span orders of magnitude.
fn Evidence.weight(self, point: Point) -> F64 {
  @importance(point) / (point.cost + @resolution).powi(2)
}

// The typical relative error at the points.
fn Fit.scatter(self, evidence: Evidence) -> F64 {
  var squares = 0.0, total = 0.0
  for point in evidence.points {
    squares += evidence.weight(point) * (@at(point.size) - point.cost).powi(2)
    total += evidence.importance(point)
  }

  (squares / total).sqrt()
}

// Whether a steeper than linear term is too small to tell from noise, even at the largest point.
// Extrapolating such a term would turn a millisecond of jitter into years.
fn Fit.bends_to_noise(self, evidence: Evidence) -> Bool {
  largest = evidence.points[evidence.points.size - 1]
  noise = evidence.resolution + largest.cost * min(3.0 * @scatter(evidence), 0.1)
  @terms.any(
    ((term, coefficient)) => term.is_steep() and coefficient * term.at(largest.size) < noise
  )
}

// Returns none if the points don't settle the coefficients, or if one comes out negative.
fn solve(terms: [Term], evidence: Evidence) -> Fit? {
  if terms.size > evidence.points.size { return none }

  var equations = List.filled(terms.size, List.filled(terms.size + 1, 0.0))
  for point in evidence.points {
    values = terms.map(term => term.at(point.size)) + [F64(point.cost)]
    for row, edit equation in equations {
      for column, value in values {
        equation[column] += evidence.weight(point) * values[row] * value
      }
    }
  }

  var fitted = List<(Term, Amount)>()
  for row, coefficient in try eliminate(equations) {
    fitted.push((terms[row], try Amount.of(coefficient)))
  }

  Fit { terms: fitted }
}

// Solves normal equations, each of which ends with its right side, by Gauss-Jordan elimination.
// They're positive definite unless they're singular, so no rows need to be swapped.
fn eliminate(original: [List<F64>]) -> List<F64>? {
  var equations = copy original
  for pivot in 0..equations.size {
    leading = copy equations[pivot]
    if leading[pivot] <= 1e-12 * original[pivot][pivot] { return none }

    for row, edit equation in equations {
      if row == pivot { continue }
      factor = equation[pivot] / leading[pivot]
      for column, value in leading { equation[column] -= factor * value }
    }
  }

  List.filled_by(equations.size, row => equations[row][equations.size] / equations[row][row])
}
