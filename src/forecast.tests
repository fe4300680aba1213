import random
import ./made_up { curves_that_are, forecast_of, ladder, run_of, sample_of, timed, uneven_trial_of }
import ./runs { Resource }

const whole = sample_of(2_000_000)

// The top comes from n log n, which misses by 9% and so is covered too.
test "linear growth gets a range around the truth, at 156 times the largest sample" {
  forecast = forecast_of(timed(n => 0.05 + n / 1000.0), :time)
  expect curves_that_are(:covered, forecast.trial) == [:linear, :n_log_n, :quadratic, :power_law]
  range = forecast.range(whole)
  expect range.low.is_near(1357.0, 1.0) and range.high.is_near(6003.0, 1.0)
}

test "quadratic growth is found while the linear part is still the larger" {
  forecast = forecast_of(timed(n => n / 1000.0 + n * n / 2e7), :time)
  expect not curves_that_are(:covered, forecast.trial).has(:linear)
  expect forecast.range(whole).low <= 202_000.0 <= forecast.range(whole).high
}

// A wobble of 0.4 MB could be linear growth, which would come to 60 MB. As a cubic it'd be 1.5 TB.
test "memory that only wobbles isn't forecast to explode" {
  range = forecast_of(ladder(n => n / 1000.0, n => 1e7 + 2e5 * n.sin()), :memory).range(whole)
  expect 1e7 < range.low and range.high < 1.7e8

  // Quick samples add 12.1 GB for an unseen square, and no more.
  quick = forecast_of(ladder(_ => 1.0, n => 1e7 + 2e5 * n.sin()), :memory).range(whole)
  expect quick.low == range.low and quick.high < 1.23e10
}

// At 30 bytes a document, the largest sample adds 0.4 MB and the whole corpus 60 MB.
test "the range allows for growth that was too slight to measure" {
  expect forecast_of(ladder(n => n / 1000.0, _ => 3e6), :memory).range(whole).high > 6.3e7
}

// The range of a steady 3 MB at 16 times the largest sample, given the times in microseconds.
fn steady_memory(smallest: Int, others: Int) -> Range {
  all_runs = ladder(n => F64(if n == 100.0 { smallest } else { others }) / 1e6, _ => 3e6)
  forecast_of(all_runs, :memory).range(sample_of(204_800))
}

// The top allows for 0.5 MB 255 times if the samples are quick, and otherwise 15 times.
test "samples are quick until they differ by 0.1 s, which changes only the top" (start: u32) {
  quick = steady_memory(start, Int(start) + 99_999)
  slower = steady_memory(start, Int(start) + 100_000)
  expect quick.low == slower.low and (quick.high - slower.high).is_near(240.0 * 5e5, 1.0)
}

test "only the smallest and the largest completed sample say whether samples are quick" {
  all_runs = each(
    ladder(n => if n == 800.0 { 9.0 } else { 1.0 }, _ => 3e6),
    ladder(n => if n == 100.0 { 9.0 } else { 1.0 }, _ => 3e6),
    ladder(_ => 1.0, _ => 3e6) + [run_of(25_600, :stopped(:time), 60.0, 3e6)],
  )

  expect forecast_of(all_runs, :memory).range(sample_of(204_800)).high > 255.0 * 5e5
}

test "a run that's stopped early doesn't pull the forecast down" {
  completed = timed(n => n / 1000.0)
  with_stop = completed + [run_of(25_600, :stopped(:time), 13.0, 1e7)]
  expect forecast_of(with_stop, :time).range(whole) == forecast_of(completed, :time).range(whole)
}

test "there's no top if a stopped run has outgrown every good curve" {
  all_runs = timed(n => n / 1000.0) + [run_of(25_600, :stopped(:time), 60.0, 1e7)]
  expect forecast_of(all_runs, :time).range(whole) == Range { low: 60.0, high: F64.infinity() }
}

test "whatever was measured, a run that's stopped at once leaves the range as it was" (
  costs: [u32; 5],
  limit: Resource,
) {
  completed = List.filled_by(5, step => run_of(1 << step, :completed, F64(costs[step]), 1e7))
  forecast = forecast_of(completed + [run_of(32, :stopped(limit), 0.0, 0.0)], :time)
  expect forecast.range(whole) == forecast_of(completed, :time).range(whole)
}

test "too few completed samples give only a lower bound" {
  all_runs = timed(n => n / 100.0)[..3] + [run_of(800, :stopped(:time), 5.0, 1e7)]
  expect forecast_of(all_runs, :time).range(whole) == Range { low: 5.0, high: F64.infinity() }
  expect forecast_of([], :time).range(whole) == Range { low: 0.0, high: F64.infinity() }
}

table Growth | exponent: F64 | linear_share: F64 {
  vocabulary | 0.6           | 0.0
  linear     | 1.0           | 0.0
  index      | 1.3           | 0.0
  pairs      | 2.0           | 0.0
  some_pairs | 2.0           | 0.7
  triples    | 3.0           | 0.0
}

fn Growth.seconds(self, documents: F64) -> F64 {
  size = documents / 12_800.0
  0.2 + 20.0 * (@linear_share * size + (1.0 - @linear_share) * size.pow(@exponent))
}

test "with 3% noise, 9 ranges in 10 hold the truth at 16 times the largest sample" {
  growth = each(Growth.all)
  var rng = random.new(1), hits = 0
  for _ in 0..40 {
    noisy = timed(n => growth.seconds(n) * (1.0 + 0.03 * rng.normal()))
    range = forecast_of(noisy, :time).range(sample_of(204_800))
    if range.low <= growth.seconds(204_800.0) <= range.high { hits += 1 }
  }

  expect hits >= 36
}

test "whatever was measured, costs that stay within a factor of two have a top" (costs: [u8; 5]) {
  completed =
    List.filled_by(5, step => run_of(1 << step, :completed, 256.0 + F64(costs[step]), 1e7))
  expect forecast_of(completed, :time).range(whole).high.is_finite()
}

test "a leap that a curve can follow leaves the forecast its top" {
  factor = each(1.5, 3.0, 5.0)
  leaping = timed(n => if n > 10_000.0 { factor } else { 1.0 })
  expect forecast_of(leaping, :time).range(whole).high.is_finite()
}

type Rung = Int where 1 <= it <= 7
type Doublings = Int where 1 <= it <= 12

// A script may change its method at some size, and cost many times as much from there on. The test
// asks only for 80% of the truth, or of growth in proportion, since no curve has such a step.
test "after a leap in cost, the top of the range still grows with the corpus" (
  growth: Growth,
  leap_at: Rung,
  leap: Doublings,
  reach: Doublings,
) {
  factor = F64(1 << leap)
  leaping = timed(n => growth.seconds(n) * if n >= F64(100 << leap_at) { factor } else { 1.0 })
  truth = factor * growth.seconds(F64(12_800 << reach))
  in_proportion = leaping[7].seconds * F64(1 << reach)
  top = forecast_of(leaping, :time).range(sample_of(12_800 << reach)).high
  expect top >= 0.8 * min(truth, in_proportion)
}

type Tenths = Int where 0 <= it <= 45

// What a script costs, in tenths of some unit. The parts that grow are for the largest sample.
data Cost { fixed: u8, linear: Tenths, square: Tenths }

fn Cost.at(self, documents: F64) -> F64 {
  size = documents / 12_800.0
  (F64(@fixed) + F64(@linear) * size + F64(@square) * size * size) / 10.0
}

// The cost with no more of its square than the one unit that a top allows for.
fn Cost.allowed_for(self) -> Cost { Cost { ..self, square: min(@square, 10) } }

// The units are 10 ms and 0.5 MB, so the time grows by 90 ms at most.
fn costed_run(documents: Size, time: Cost, memory: Cost) -> Run {
  run_of(documents, :completed, 0.01 * time.at(F64(documents)), 5e5 * memory.at(F64(documents)))
}

fn holds_what_is_allowed_for(
  time: Cost,
  memory: Cost,
  resource: Resource,
  reach: Doublings,
) -> Bool {
  quick = List.filled_by(8, step => costed_run(100 << step, time, memory))
  full = costed_run(12_800 << reach, time.allowed_for(), memory.allowed_for())
  forecast_of(quick, resource).range(full.sample).high >= full.used(resource)
}

test "from quick samples, the top holds a fixed cost, a linear one and an unseen square" (
  time: Cost,
  memory: Cost,
  resource: Resource,
  reach: Doublings,
) {
  expect holds_what_is_allowed_for(time, memory, resource, reach)
}

// This square is within the noise of the smaller samples, so the quadratic curve fails its test,
// and the top is 355 MB where the whole cost is 359 MB. README.md gives this as a limit.
expect holds_what_is_allowed_for(
  Cost { fixed: 0, linear: 0, square: 0 },
  Cost { fixed: 0, linear: 17, square: 27 },
  :memory,
  4,
)

fn uneven(all_runs: [Run]) -> Forecast { Forecast { trial: uneven_trial_of(all_runs) } }

// The runs, with a document of 100 MB in those that have at least `from` documents.
fn with_long_document(from: Size, seconds: fn(F64, F64) -> F64) -> List<Run> {
  timed(_ => 0.0).map(run => {
    Sample { documents, bytes } = run.sample
    sample = Sample {
      documents,
      bytes: if documents >= from { bytes + 100_000_000 } else { bytes },
    }

    Run { ..run, sample, seconds: seconds(F64(documents), F64(sample.bytes)) }
  })
}

// The whole corpus has 4 times the documents, and another long one.
test "wherever a long document joins the samples, the range holds the truth and its top is near" {
  (for_document, for_pair, for_byte) =
    each((1e-3, 0.0, 0.0), (0.0, 0.0, 1e-7), (1e-3, 0.0, 1e-7), (0.0, 1e-7, 0.0), (0.0, 1e-7, 1e-8))
  all_runs = with_long_document(
    each(200, 3200, 12_800),
    (n, bytes) => 0.05 + for_document * n + for_pair * n * n + for_byte * bytes,
  )

  full = Sample { documents: 51_200, bytes: 51_200 * 99 + 200_000_000 }
  truth =
    0.05 + for_document * 51_200.0 + for_pair * 51_200.0 * 51_200.0 + for_byte * F64(full.bytes)
  range = uneven(all_runs).range(full)
  expect range.low <= truth <= range.high < 6.0 * truth
}

test "the range covers documents and bytes while the samples can't tell them apart" {
  full = Sample { documents: 51_200, bytes: 12_800 * 100 * 40 - 51_200 }
  range = uneven(timed(n => n / 1000.0)).range(full)
  expect range.low < 4.0 * 12.8 and 40.0 * 12.8 < range.high
}

// The 12.8 s may be nearly all for documents, and the 60 s nearly all for bytes.
test "a stopped run on longer documents doesn't rule out a cost for each document" {
  stopped = run_of(25_600, :stopped(:time), 60.0, 1e7)
  longer = Run { ..stopped, sample: Sample { documents: 25_600, bytes: 200_000_000 } }
  full = Sample { documents: 51_200, bytes: 210_000_000 }
  range = uneven(timed(n => n / 1000.0) + [longer]).range(full)
  expect range.low == 60.0 and 2100.0 < range.high < F64.infinity()
  expect uneven(timed(n => n / 1000.0) + [stopped]).range(full).high == F64.infinity()
}

// A quarter of the documents have nearly all of the text.
test "growth that was too slight to measure is allowed for in documents too" {
  all_runs = with_long_document(100, (_, _) => 1.0)
  full = Sample { documents: 51_200, bytes: 51_200 * 99 + 100_000_000 }
  expect uneven(all_runs).range(full).high > 1.0 + 15.0 * 0.01
}
