// Builds a range for any sample from the curves that stood their trial.
import ./curves { Amount, Range }
import ./runs { Run, are_quick, lower_bound, size_of }
import ./samples { Sample }
import ./trials { Candidate, Leeway, Trial, allowed_error, exceeds_prediction }

// The growth of one resource.
pub data Forecast { trial: Trial }

// Whether the forecast has an upper end.
fn Forecast.has_top(self) -> Bool {
  @trial.candidates.any(
    candidate => @trial.standing(candidate) is :covered and @trial.comes_near(candidate)
  )
}

// What one curve expects a sample to need.
pub fn Forecast.estimate(self, candidate: Candidate, sample: Sample) -> Amount {
  claim result >= candidate.fit.at(size_of(sample))
  claim result == candidate.fit.at(size_of(sample))
    or result == lower_bound(@trial.runs, @trial.resource, sample)

  max(candidate.fit.at(size_of(sample)), lower_bound(@trial.runs, @trial.resource, sample))
}

// Whether the largest completed sample took less than 0.1 s longer than the smallest, to the
// microsecond.
spec fn were_quick(runs: [Run]) -> Bool {
  completed = runs.filter(run => run.ending is :completed)
  completed.size >= 1 and completed[completed.size - 1].seconds - completed[0].seconds < 0.0999995
}

// 10 ms or 0.5 MB, times R - 1, where the sample has R times the text or the documents of the
// largest completed one, whichever is more. From quick samples, it's R² - 1.
spec fn Forecast.allowance(self, sample: Sample) -> F64 {
  largest = @trial.runs.filter(run => run.ending is :completed).last() else return 0.0
  (size, tested) = (size_of(sample), size_of(largest.sample))
  times = max(max(size.text / tested.text, size.documents / tested.documents), 1.0)
  unit = if @trial.resource is :time { 0.01 } else { 500_000.0 }
  unit * if were_quick(@trial.runs) { times * times - 1.0 } else { times - 1.0 }
}

// The top is infinite if no curve can be trusted.
pub fn Forecast.range(self, sample: Sample) -> Range {
  claim result.low <= result.high

  // It covers every curve that fits about as well as the best.
  claim every candidate in @trial.candidates {
    if @trial.fits_well(candidate) and not @trial.has_outgrown(candidate) {
      result.low <= @estimate(candidate, sample) <= result.high
    }
  }

  // So it leaves such a curve out only if a run has been seen to use more than that predicts.
  claim every candidate in @trial.candidates {
    if @trial.fits_well(candidate) {
      result.low <= @estimate(candidate, sample) <= result.high
        or any run in @trial.runs { exceeds_prediction(run, candidate, @trial.resource) }
    }
  }

  // Whatever the curves say, a top leaves room for growth that the samples couldn't show.
  claim result.high == F64.infinity() or result.high >= result.low + @allowance(sample)

  // It's no wider than that and those curves make it, if one of them comes near the largest sample.
  claim if any candidate in @trial.candidates {
    @trial.standing(candidate) == :covered and @trial.comes_near(candidate)
  } {
    (any candidate in @trial.candidates {
      @trial.standing(candidate) == :covered and result.low == @range_of(candidate, sample).low
    })
      and (any candidate in @trial.candidates {
        @trial.standing(candidate) == :covered
          and result.high == @range_of(candidate, sample).high + @allowance(sample)
      })
  }

  // It's never below what has been seen on this sample or a smaller one, even by a stopped run.
  claim every run in @trial.runs {
    if run.sample.documents <= sample.documents { run.used(@trial.resource) <= result.low }
  }

  // It has a top only if there's a good curve that no run has left far behind.
  claim result.high == F64.infinity() or any candidate in @trial.candidates {
    @trial.fits_well(candidate)
      and not @trial.has_outgrown(candidate)
      and @trial.comes_near(candidate)
  }

  if @hull(sample) is some(hull) and @has_top() {
    unseen = @unseen_growth(sample)
    proof adding_keeps_order(hull.low, hull.high, unseen)
    prove any candidate in @trial.candidates {
      @trial.standing(candidate) == :covered
        and hull.high + unseen == @range_of(candidate, sample).high + unseen
    }

    prove hull.high + unseen >= hull.low + @allowance(sample)
    return Range { ..hull, high: hull.high + unseen }
  }

  Range { low: lower_bound(@trial.runs, @trial.resource, sample), high: F64.infinity() }
}

// The narrowest range that holds that of each covered curve, or none if there's no such curve.
fn Forecast.hull(self, sample: Sample) -> Range? {
  claim if result is some(hull) {
    lower_bound(@trial.runs, @trial.resource, sample) <= hull.low <= hull.high
  }

  claim every candidate in @trial.candidates {
    if @trial.standing(candidate) == :covered {
      result is some(hull) and hull.low <= @estimate(candidate, sample) <= hull.high
    }
  }

  claim if result is some(hull) {
    (any candidate in @trial.candidates {
      @trial.standing(candidate) == :covered and hull.low == @range_of(candidate, sample).low
    })
      and (any candidate in @trial.candidates {
        @trial.standing(candidate) == :covered and hull.high == @range_of(candidate, sample).high
      })
  }

  var hull: Range? = none
  for candidate in @trial.candidates {
    if @trial.standing(candidate) is not :covered { continue }
    own = @range_of(candidate, sample)
    wider = hull else own
    hull = Range { low: min(wider.low, own.low), high: max(wider.high, own.high) }
  }

  hull
}

// One curve's estimate, with room for error on both sides.
fn Forecast.range_of(self, candidate: Candidate, sample: Sample) -> Range {
  claim lower_bound(@trial.runs, @trial.resource, sample) <= result.low
  claim result.low <= @estimate(candidate, sample) <= result.high
  claim result.low >= @estimate(candidate, sample) / allowed_error(candidate, sample)
  claim result.high == @estimate(candidate, sample) * allowed_error(candidate, sample)

  least = lower_bound(@trial.runs, @trial.resource, sample)
  widen(@estimate(candidate, sample), candidate.leeway(sample), least)
}

fn widen(estimate: Amount, leeway: Leeway, least: Amount) -> Range {
  require least <= estimate

  claim least <= result.low <= estimate <= result.high

  Range { low: max(estimate / leeway, least), high: estimate * leeway }
}

// Growth that was too slight to measure in the samples still adds up over a large corpus. Quick
// samples can't tell which growth it is, so it may be quadratic.
fn Forecast.unseen_growth(self, sample: Sample) -> Amount {
  claim identical(result, @allowance(sample))

  reach = runs.reach(@trial.runs, sample)
  growth = if are_quick(@trial.runs) { reach * reach } else { reach }
  @trial.resource.resolution * (growth - 1.0)
}

proof fn adding_keeps_order(low: F64, high: F64, added: F64) {
  require 0.0 <= low <= high, added >= 0.0

  claim low + added <= high + added
}
