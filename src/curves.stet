// Fits growth curves to measurements, by least squares.

// Seconds, or bytes of memory. The rule also keeps out NaN.
pub type Amount = F64 where it >= 0.0

// What a sample of some size was measured to cost.
pub data Point { size: F64, cost: Amount } where size >= 1.0

// Every curve is a fixed cost plus terms that grow, and none of them is ever negative.
pub table Curve | title: Str {
  constant      | "constant"
  square_root   | "square root"
  linear        | "linear"
  n_log_n       | "n log n"
  quadratic     | "quadratic"
  cubic         | "cubic"
  power_law     | "power law"
}

type Term = power(F64) | n_log_n

fn Term.at(self, size: F64) -> F64 {
  match self {
    :power(exponent) => size.pow(exponent)
    :n_log_n => size * size.ln()
  }
}

fn Term.is_steep(self) -> Bool { self is :power(exponent) and exponent > 1.0 }

// The combinations of growing terms that a curve may use. Quadratic may have a linear term as well,
// since a script that compares all pairs still has to read each document.
fn Curve.shapes(self) -> List<List<Term>> {
  match self {
    :constant => []
    :square_root => [[:power(0.5)]]
    :linear => [[:power(1.0)]]
    :n_log_n => [[:n_log_n]]
    :quadratic => [[:power(1.0)], [:power(2.0)], [:power(1.0), :power(2.0)]]
    :cubic => [[:power(3.0)]]
    :power_law => List.filled_by(146, step => [Term.power(F64(step + 5) / 50.0)])  // 0.1 to 3
  }
}

// A curve with its coefficients.
pub type Fit { terms: List<(Term, Amount)> }

pub fn Fit.at(self, size: F64) -> Amount {
  var cost = 0.0
  for (term, coefficient) in @terms { cost += coefficient * term.at(size) }
  cost
}

// Returns the form of `curve` that comes closest to the points, which are in order of size.
// `resolution` is the smallest difference in cost that means anything.
pub fn fit(curve: Curve, points: [Point], resolution: F64) -> Fit {
  require points.size >= 1, resolution > 0.0

  // The fixed cost can't come out negative on its own, since it's an average of the costs.
  var best = solve([:power(0.0)], points, resolution) else panic("a fixed cost always fits")
  for shape in curve.shapes() {
    for terms in [[Term.power(0.0)] + shape, shape] {
      candidate = solve(terms, points, resolution) else continue
      is_closer = candidate.scatter(points, resolution) < best.scatter(points, resolution)
      if is_closer and not candidate.bends_to_noise(points, resolution) { best = candidate }
    }
  }

  best
}

// Errors are relative, because the costs span orders of magnitude. A larger sample also counts for
// more, because it's more like the full run.
fn weight(point: Point, resolution: F64) -> F64 {
  point.size.sqrt() / (point.cost + resolution).powi(2)
}

// The typical relative error at the points.
fn Fit.scatter(self, points: [Point], resolution: F64) -> F64 {
  var squares = 0.0, total = 0.0
  for point in points {
    squares += weight(point, resolution) * (@at(point.size) - point.cost).powi(2)
    total += point.size.sqrt()
  }

  (squares / total).sqrt()
}

// Whether a steeper than linear term is too small to tell from noise, even at the largest point.
// Extrapolating such a term would turn a millisecond of jitter into years.
fn Fit.bends_to_noise(self, points: [Point], resolution: F64) -> Bool {
  largest = points[points.size - 1]
  noise = resolution + largest.cost * min(3.0 * @scatter(points, resolution), 0.1)
  @terms.any(
    ((term, coefficient)) => term.is_steep() and coefficient * term.at(largest.size) < noise
  )
}

// Returns none if the points don't settle the coefficients, or if one comes out negative.
fn solve(terms: [Term], points: [Point], resolution: F64) -> Fit? {
  if terms.size > points.size { return none }

  var equations = List.filled(terms.size, List.filled(terms.size + 1, 0.0))
  for point in points {
    values = terms.map(term => term.at(point.size)) + [F64(point.cost)]
    for row, edit equation in equations {
      for column, value in values {
        equation[column] += weight(point, resolution) * values[row] * value
      }
    }
  }

  var fitted = List<(Term, Amount)>()
  for row, coefficient in try eliminate(equations) {
    fitted.push((terms[row], try Amount.of(coefficient)))
  }

  Fit { terms: fitted }
}

// Solves normal equations, each of which ends with its right side, by Gauss-Jordan elimination.
// They're positive definite unless they're singular, so no rows need to be swapped.
fn eliminate(original: [List<F64>]) -> List<F64>? {
  var equations = copy original
  for pivot in 0..equations.size {
    leading = copy equations[pivot]
    if leading[pivot] <= 1e-12 * original[pivot][pivot] { return none }

    for row, edit equation in equations {
      if row == pivot { continue }
      factor = equation[pivot] / leading[pivot]
      for column, value in leading { equation[column] -= factor * value }
    }
  }

  List.filled_by(equations.size, row => equations[row][equations.size] / equations[row][row])
}
