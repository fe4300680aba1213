import ./made_up { curves_that_are, run_of, timed, trial_of, uneven_trial_of }

test "the largest sample has no say in its own prediction" {
  trial = trial_of(timed(n => if n > 10_000.0 { 99.0 } else { n / 1000.0 }), :time)
  linear = trial.candidates[Int(Curve.linear)]
  expect linear.predicted.low == linear.predicted.high
  expect linear.predicted.low.is_near(12.8, 1e-6) and linear.miss.is_near(0.87, 0.01)
}

test "a stopped run changes no curve" (seconds: u16, limit: Resource) {
  completed = timed(n => n / 1000.0)
  with_stop = completed + [run_of(25_600, :stopped(limit), F64(seconds), 1e7)]
  expect trial_of(with_stop, :time).candidates == trial_of(completed, :time).candidates
}

test "a stopped run rules out the curves that it has outgrown" {
  completed = timed(n => 10.0 + n / 12_800.0)
  expect curves_that_are(:covered, trial_of(completed, :time)).has(:constant)

  trial = trial_of(completed + [run_of(25_600, :stopped(:memory), 13.0, 1e9)], :time)
  expect curves_that_are(:outgrown, trial).has(:constant)
  expect curves_that_are(:covered, trial).has(:linear)
}

// The line predicts 25.6 s. With 10% for error and 10 ms for noise, that allows 28.17 s.
test "a stopped run rules a curve out only beyond its room for error" {
  completed = timed(n => n / 1000.0)
  (seconds, standing) = each((25.6, Standing.covered), (28.1, :covered), (28.2, :outgrown))
  trial = trial_of(completed + [run_of(25_600, :stopped(:time), seconds, 1e7)], :time)
  expect curves_that_are(standing, trial).has(:linear)
}

test "documents have curves of their own only if they differ in length" {
  even = trial_of(timed(n => n / 1000.0), :time).candidates
  expect even.map(each => (each.curve, each.basis)) == Curve.all.map(curve => (curve, Basis.text))
  expect uneven_trial_of(timed(n => n / 1000.0)).candidates[..even.size] == even
}
