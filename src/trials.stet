// Tests each curve on the largest completed sample, and says which of them still stand.
import ./curves { Amount, Basis, Curve, Extent, Fit, Point, Range }
import ./runs { Resource, Run, completed_points, size_of }
import ./samples { Draw, Sample }

// Three samples to fit a curve to, and one to test it on. Three settle every form but a quadratic
// in both with four coefficients, which `curves.fit` passes over until it has four.
pub const samples_needed = 4

// Curves fit about equally well if their misses are no further apart than this.
pub const tie = 0.1

// The error that every curve is allowed, since its one test can go well by luck.
const slack = 0.05

// A factor by which a curve may be wrong.
pub type Leeway = F64 where it >= 1.0

pub data Candidate {
  curve: Curve,
  basis: Basis,
  tested_at: Extent,  // the size of the largest completed sample
  measured: Amount,   // what that sample used
  predicted: Range,   // for that sample, from the smaller ones alone
  miss: Amount,       // how far off that was, as a fraction
  fit: Fit,           // to all of the completed samples
}

// `worse` means that another curve missed by much less. `outgrown` means that an unfinished run had
// already used more than the curve allows for it. But a curve in documents stays `covered` after
// that, while the same curve in text stands.
pub type Standing = covered | worse | outgrown

// How each curve did on the runs, for one resource.
pub type Trial {
  pub readonly resource: Resource,
  pub readonly runs: List<Run>,
  pub readonly candidates: List<Candidate>,  // empty if too few samples were completed
}

// The runs are in order of size.
pub fn Trial.new(runs: [Run], resource: Resource, to_try: [(Curve, Basis)]) -> Trial {
  claim result.resource == resource and identical(result.runs, runs)
  claim identical(
    result.candidates,
    test_curves(completed_points(runs, resource), resource, to_try),
  )

  candidates = test_curves(completed_points(runs, resource), resource, to_try)
  Trial { resource, runs, candidates }
}

// Documents of one length are just a measure of the text, so they need no curves of their own. Only
// the two curves that already have a linear term are tried in both, since the others would then
// follow the noise.
pub fn curves_to_try(draw: Draw) -> List<(Curve, Basis)> {
  claim every curve: Curve, basis: Basis {
    result.has((curve, basis)) == match basis {
      :text => true
      :documents => draw.is_uneven and curve is not :constant
      :both => draw.is_uneven and curve is :linear | :quadratic
    }
  }

  in_text = Curve.all.map(curve => (curve, Basis.text))
  if not draw.is_uneven { return in_text }

  in_documents =
    Curve.all.filter(curve => curve is not :constant).map(curve => (curve, Basis.documents))
  in_text + in_documents + [(Curve.linear, Basis.both), (Curve.quadratic, Basis.both)]
}

// What a curve that's fitted to the points expects at `size`. If the points have documents of about
// one length, they can't tell how a cost in both divides, so it may be anywhere from all of it
// following the text to all of it following the documents.
fn predict(curve: Curve, basis: Basis, points: [Point], resolution: F64, size: Extent) -> Range {
  require points.size >= 1, resolution > 0.0

  claim result.low <= curves.fit(curve, basis, points, resolution).at(size) <= result.high
  claim basis is :both or result.low == result.high

  own = curves.fit(curve, basis, points, resolution).at(size)
  if basis is not :both { return Range { low: own, high: own } }

  in_text = curves.fit(curve, :text, points, resolution).at(size)
  in_documents = curves.fit(curve, :documents, points, resolution).at(size)
  Range { low: min(own, min(in_text, in_documents)), high: max(own, max(in_text, in_documents)) }
}

// Whether the candidate was fitted to all the points but the last, and judged by that one alone.
spec fn was_tested(candidate: Candidate, points: [Point], resolution: F64) -> Bool {
  last = points.last() else return false
  others = points[..points.size - 1]
  Range { low, high } = candidate.predicted
  candidate.tested_at == last.size
    and candidate.measured == last.cost
    and others.size >= 3
    and resolution > 0.0
    and candidate.predicted
      == predict(candidate.curve, candidate.basis, others, resolution, last.size)
    and candidate.miss
      == max(max(low - last.cost, last.cost - high), 0.0) / (last.cost + resolution)
}

fn test_curves(points: [Point], resource: Resource, to_try: [(Curve, Basis)]) -> List<Candidate> {
  // Every curve is tried, as soon as there are four points.
  claim result.size == if points.size >= 4 { to_try.size } else { 0 }
  claim every i, candidate in result { (candidate.curve, candidate.basis) == to_try[i] }

  claim every candidate in result { was_tested(candidate, points, resource.resolution) }
  claim every candidate in result {
    identical(
      candidate.fit,
      curves.fit(candidate.curve, candidate.basis, points, resource.resolution),
    )
  }

  if points.size < samples_needed { return [] }

  smaller = points[..points.size - 1]
  Point { size, cost } = points[points.size - 1]
  to_try.map(((curve, basis)) => {
    predicted = predict(curve, basis, smaller, resource.resolution, size)
    error = max(max(predicted.low - cost, cost - predicted.high), 0.0)
    miss = error / (cost + resource.resolution)
    fit = curves.fit(curve, basis, points, resource.resolution)
    Candidate { curve, basis, tested_at: size, measured: cost, predicted, miss, fit }
  })
}

// What the largest sample cost has no say in what's predicted for it.
pub proof fn prediction_is_blind(
  one: [Point],
  other: [Point],
  resource: Resource,
  to_try: [(Curve, Basis)],
) {
  require one.size == other.size >= 1
  require identical(one[..one.size - 1], other[..other.size - 1])
  require identical(one[one.size - 1].size, other[other.size - 1].size)

  claim if test_curves(one, resource, to_try) returns first
      and test_curves(other, resource, to_try) returns second {
    every i, candidate in first { candidate.predicted == second[i].predicted }
  }
}

// An unfinished run changes no curve, prediction or miss, whatever it had used.
pub proof fn unfinished_run_changes_no_curve(
  all: [Run],
  resource: Resource,
  to_try: [(Curve, Basis)],
) {
  require all.last() is some(last) and last.ending is not :completed

  claim if Trial.new(all, resource, to_try) returns with_it
      and Trial.new(all[..all.size - 1], resource, to_try) returns without_it {
    identical(with_it.candidates, without_it.candidates)
  }
}

// How many times as large a sample is as the one that the curve was tested on, or 1 if it's
// smaller.
fn Candidate.reach(self, sample: Sample) -> F64 {
  max(size_of(sample).times(@tested_at, @basis), 1.0)
}

// The factor by which the curve may be wrong for a sample. Its miss came from looking one doubling
// ahead, so it's counted again for each doubling from there to the sample.
pub fn Candidate.leeway(self, sample: Sample) -> Leeway {
  claim identical(result, allowed_error(self, sample))

  1.0 + slack + (@miss + slack) * @reach(sample).log2()
}

// 5%, and then the miss and another 5% for each doubling beyond the tested sample.
pub spec fn allowed_error(candidate: Candidate, sample: Sample) -> F64 {
  in_text = size_of(sample).text / candidate.tested_at.text
  in_documents = size_of(sample).documents / candidate.tested_at.documents
  times = match candidate.basis {
    :text => in_text
    :documents => in_documents
    :both => max(in_text, in_documents)
  }

  doublings = max(times, 1.0).log2()
  1.05 + (candidate.miss + 0.05) * doublings
}

// Whether the run didn't finish, and yet had used more than the curve predicts for all of it.
pub spec fn exceeds_prediction(run: Run, candidate: Candidate, resource: Resource) -> Bool {
  run.ending is not :completed and run.used(resource) > candidate.fit.at(size_of(run.sample))
}

pub fn Trial.has_outgrown(self, candidate: Candidate) -> Bool {
  claim result == any run in @runs {
    predicted = candidate.fit.at(size_of(run.sample))
    run.ending is not :completed
      and run.used(@resource)
        > predicted * allowed_error(candidate, run.sample) + @resource.resolution
  }

  // A curve is never ruled out by a run that agrees with it.
  claim if result {
    any run in @runs { exceeds_prediction(run, candidate, @resource) }
  }

  @runs.any(run => {
    predicted = candidate.fit.at(size_of(run.sample))
    leeway = candidate.leeway(run.sample)
    run.ending is not :completed
      and is_beyond(run.used(@resource), predicted, leeway, @resource.resolution)
  })
}

fn is_beyond(used: Amount, predicted: Amount, leeway: Leeway, resolution: Amount) -> Bool {
  claim if result { used > predicted }

  used > predicted * leeway + resolution
}

pub spec fn Trial.fits_well(self, candidate: Candidate) -> Bool {
  every other in @candidates { candidate.miss <= other.miss + 0.1 }
}

fn Trial.is_worse(self, candidate: Candidate) -> Bool {
  claim result == not @fits_well(candidate)

  @candidates.any(other => candidate.miss > other.miss + tie)
}

pub fn Trial.standing(self, candidate: Candidate) -> Standing {
  claim (result == :worse) == not @fits_well(candidate)
  claim (result == :covered)
    == (@fits_well(candidate) and (not @has_outgrown(candidate) or @is_excused(candidate)))

  if @is_worse(candidate) { return :worse }
  if @has_outgrown(candidate) and not @is_excused(candidate) { :outgrown } else { :covered }
}

// A run that outgrew a curve in documents may have spent the rest on its longer documents, if the
// same curve in text still stands. The true cost is then somewhere between the two.
fn Trial.is_excused(self, candidate: Candidate) -> Bool {
  candidate.basis is :documents and @candidates.any(other => {
    other.basis is :text
      and other.curve == candidate.curve
      and not @is_worse(other)
      and not @has_outgrown(other)
      and @comes_near(other)
  })
}

// Whether the curve gives at least half of what the largest completed sample used, now that it has
// been fitted to it. One that's further off has treated a leap in cost as an outlier.
pub fn Trial.comes_near(self, candidate: Candidate) -> Bool {
  candidate.measured <= 2.0 * candidate.fit.at(candidate.tested_at) + @resource.resolution
}
