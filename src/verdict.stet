// Decides how much of the corpus is likely to fit the machine.
import ./curves { Amount }
import ./forecast { Forecast }
import ./runs { Run, lower_bound }
import ./samples { Draw, Sample }
import ./trials { Trial, curves_to_try }

// What the full run may use. `seconds` is none if it may take as long as it needs.
pub data Capacity { memory: Amount, seconds: Amount? }

pub type Verdict = fits | unsure | too_big

// All that the runs say about a corpus on one machine.
pub type Outlook {
  pub readonly runs: List<Run>,
  pub readonly capacity: Capacity,
  pub readonly time: Forecast,
  pub readonly memory: Forecast,
}
  claim identical(@time.trial.runs, @runs) and @time.trial.resource == :time
  claim identical(@memory.trial.runs, @runs) and @memory.trial.resource == :memory

pub fn Outlook.new(runs: [Run], capacity: Capacity, draw: Draw) -> Outlook {
  claim identical(result.runs, runs) and identical(result.capacity, capacity)
  claim identical(result.time.trial, Trial.new(runs, :time, curves_to_try(draw)))
  claim identical(result.memory.trial, Trial.new(runs, :memory, curves_to_try(draw)))

  to_try = curves_to_try(draw)
  time = Forecast { trial: Trial.new(runs, :time, to_try) }
  memory = Forecast { trial: Trial.new(runs, :memory, to_try) }
  Outlook { runs, capacity, time, memory }
}

pub fn Outlook.has_curves(self) -> Bool { not @time.trial.candidates.is_empty() }

// The run of the whole corpus, if the samples grew that far and it completed.
pub fn Outlook.full_run(self, whole: Sample) -> Run? {
  @runs.last_where(run => run.ending is :completed and run.sample == whole)
}

// Whether the run was seen to fail, or to use up the machine's memory or the user's time.
spec fn did_not_fit(run: Run, capacity: Capacity) -> Bool {
  run.ending is :failed(_)
    or run.memory >= capacity.memory
    or (capacity.seconds is some(deadline) and run.seconds >= deadline)
}

// Whether a completed run that contained the sample fitted, and none that it contains didn't.
spec fn was_only_seen_to_fit(sample: Sample, runs: [Run], capacity: Capacity) -> Bool {
  containing = runs.filter(run => run.sample.documents >= sample.documents)
  contained = runs.filter(run => run.sample.documents <= sample.documents)
  containing.any(run => run.ending is :completed and not did_not_fit(run, capacity))
    and not contained.any(run => did_not_fit(run, capacity))
}

// Whether the top of the range is under what's available, or a completed run that contained the
// sample was.
spec fn has_room(forecast: Forecast, sample: Sample, available: Amount) -> Bool {
  forecast.range(sample).high < available or any run in forecast.trial.runs {
    run.ending is :completed
      and run.sample.documents >= sample.documents
      and run.used(forecast.trial.resource) < available
  }
}

// Whether the command has never failed, or has completed on a sample at least as big as this one.
spec fn is_clear_of_failure(sample: Sample, runs: [Run]) -> Bool {
  (every run in runs { run.ending is not :failed(_) }) or any run in runs {
    run.ending is :completed and run.sample.documents >= sample.documents
  }
}

pub fn Outlook.verdict(self, sample: Sample) -> Verdict {
  // A sample is said to fit only on evidence.
  claim if result == :fits {
    has_room(@memory, sample, @capacity.memory)
      and (if @capacity.seconds is some(deadline) { has_room(@time, sample, deadline) })
  }

  // No curve can say where a failure begins.
  claim if result == :fits { is_clear_of_failure(sample, @runs) }

  // It is said to fit if the tops of its ranges do, and no failure stands in the way.
  claim if @memory.range(sample).high < @capacity.memory
      and (if @capacity.seconds is some(deadline) { @time.range(sample).high < deadline })
      and is_clear_of_failure(sample, @runs)
      and every run in @runs {
        if run.ending is :failed(_) { run.sample.documents > sample.documents }
      } {
    result == :fits
  }

  // What has been seen counts for more than any curve, either way.
  claim every run in @runs {
    if run.sample.documents <= sample.documents and did_not_fit(run, @capacity) { result != :fits }
  }

  claim if was_only_seen_to_fit(sample, @runs, @capacity) { result == :fits }

  time = judge(@time, sample, @capacity.seconds)
  memory = judge(@memory, sample, @capacity.memory)
  if time is :too_big or memory is :too_big { return :too_big }
  if time is :fits and memory is :fits and not @may_fail_on(sample) { :fits } else { :unsure }
}

// A failure may begin at any size beyond the largest sample that completed.
fn Outlook.may_fail_on(self, sample: Sample) -> Bool {
  has_completed =
    @runs.any(run => run.ending is :completed and run.sample.documents >= sample.documents)
  @runs.any(
    run => run.ending is :failed(_)
      and (run.sample.documents <= sample.documents or not has_completed)
  )
}

fn judge(forecast: Forecast, sample: Sample, capacity: Amount?) -> Verdict {
  available = capacity else return :fits

  // A completed run that contained the sample settles it, wherever the range is, unless the sample
  // or a smaller one has been seen not to fit.
  was_seen_to_fit = forecast.trial.runs.any(run => {
    run.ending is :completed
      and run.sample.documents >= sample.documents
      and run.used(forecast.trial.resource) < available
  })

  least = lower_bound(forecast.trial.runs, forecast.trial.resource, sample)
  if was_seen_to_fit and least < available { return :fits }

  range = forecast.range(sample)
  if range.low >= available { return :too_big }
  if range.high < available { :fits } else { :unsure }
}

// Returns none if not even one document is likely to fit.
pub fn Outlook.biggest_sample(self, draw: Draw) -> Sample? {
  // The answer fits, and one more document would put that in doubt.
  claim if result is some(sample) { @verdict(sample) == :fits }
  claim if result is some(sample) and sample.documents < draw.total() {
    @verdict(draw.sample(sample.documents + 1)) != :fits
  }

  claim if result is none and draw.total() >= 1 { @verdict(draw.sample(1)) != :fits }

  // Neither it nor a smaller sample has been seen not to fit.
  claim if result is some(sample) {
    every run in @runs {
      if did_not_fit(run, @capacity) { sample.documents < run.sample.documents }
    }
  }

  var fitting = 0, doubtful = draw.total() + 1
  while doubtful - fitting > 1 {
    // The answer lies between a size that fits and one that doesn't.
    invariant fitting == 0 or @verdict(draw.sample(fitting)) == :fits
    invariant doubtful > draw.total() or @verdict(draw.sample(doubtful)) != :fits

    middle = (fitting + doubtful) / 2
    if @verdict(draw.sample(middle)) is :fits { fitting = middle } else { doubtful = middle }
  }

  if fitting == 0 { none } else { draw.sample(fitting) }
}
