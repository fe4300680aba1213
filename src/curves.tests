fn even(size: F64) -> Extent { Extent { text: size, documents: size } }

// Eight sizes that double, up to 128,000.
fn points_of(cost: fn(F64) -> F64) -> List<Point> {
  List.filled_by(8, step => {
    size = F64(1000 << step)
    Point { size: even(size), cost: cost(size) }
  })
}

fn recovers(curve: Curve, cost: fn(F64) -> F64) -> Bool {
  (fit(curve, :text, points_of(cost), 0.01).at(even(1e8)) / cost(1e8)).is_near(1.0, 1e-6)
}

test "each curve recovers its own formula, far beyond the points" {
  fixed = each(0.0, 0.3, 20.0)
  expect recovers(:constant, _ => fixed + 1.0)
  expect recovers(:square_root, n => fixed + 0.01 * n.sqrt())
  expect recovers(:linear, n => fixed + 1e-4 * n)
  expect recovers(:n_log_n, n => fixed + 1e-5 * n * n.ln())
  expect recovers(:quadratic, n => fixed + 1e-9 * n * n)
  expect recovers(:quadratic, n => fixed + 1e-4 * n + 1e-10 * n * n)
  expect recovers(:cubic, n => fixed + 1e-14 * n * n * n)
  expect recovers(:power_law, n => fixed + 1e-3 * n.pow(0.7))
}

test "jitter isn't taken for steep growth" {
  points = points_of(n => if n > 100_000.0 { 0.026 } else { 0.02 })
  expect fit(:cubic, :text, points, 0.01).at(even(1e8)) < 0.03
}

test "costs that fall are fitted as flat" {
  fitted = fit(each(Curve.all), :text, points_of(n => 5.0 - n / 1e5), 0.01)
  expect fitted.at(even(1e8)) == fitted.at(even(1.0))
}

test "in both, a leap in text doesn't drown out the samples before it" {
  points: List<Point> = [
    Point { size: even(100.0), cost: 1.0 },
    Point { size: Extent { text: 1e8, documents: 200.0 }, cost: 2.0 },
  ]

  expect fit(:constant, :both, points, 0.01).at(even(1.0)) < 1.5
  expect fit(:constant, :text, points, 0.01).at(even(1.0)) > 1.9
}

test "whatever was measured, a fit is finite and never falls" (
  curve: Curve,
  first: u32,
  steps: List<(u32, u32)>,
) {
  var points: List<Point> = [Point { size: even(1.0), cost: F64(first) }]
  for (growth, cost) in steps.first_items(6) {
    points.push(Point {
      size: even(points[points.size - 1].size.text + F64(growth) + 1.0),
      cost: F64(cost),
    })
  }

  fitted = fit(curve, :text, points, 0.01)
  expect fitted.at(even(1.0)) <= fitted.at(even(1e6)) <= fitted.at(even(1e17)) < F64.infinity()
}
