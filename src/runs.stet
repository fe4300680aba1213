// What's known about a run of the command on one sample.
import ./curves { Amount, Extent, Point }
import ./samples { Sample }

// `resolution` is the smallest difference that means anything, in seconds or bytes.
pub table Resource | resolution: F64 {
  time             | 0.01
  memory           | 500_000.0
}

pub type Ending = completed | stopped(Resource) | failed(reason: Text)

// Unless the run completed, `seconds` and `memory` are only what it had used by then.
pub data Run { sample: Sample, ending: Ending, seconds: Amount, memory: Amount }

pub fn Run.used(self, resource: Resource) -> Amount {
  claim result == if resource is :time { @seconds } else { @memory }

  match resource {
    :time => @seconds
    :memory => @memory
  }
}

// Each document adds one to the text, so that a sample grows even by an empty file.
pub fn size_of(sample: Sample) -> Extent {
  Extent { text: F64(sample.bytes + sample.documents), documents: F64(sample.documents) }
}

// The measurements that a curve may be fitted to.
pub fn completed_points(runs: [Run], resource: Resource) -> List<Point> {
  claim result.size == runs.count(run => run.ending is :completed)
  claim every i, run in runs.filter(run => run.ending is :completed) {
    result[i].size == size_of(run.sample) and result[i].cost == run.used(resource)
  }

  claim every point in result {
    any run in runs {
      run.ending is :completed
        and point.size == size_of(run.sample)
        and point.cost == run.used(resource)
    }
  }

  completed = runs.filter(run => run.ending is :completed)
  completed.map(run => Point { size: size_of(run.sample), cost: run.used(resource) })
}

// The runs are in order of size, and one has to have completed.
pub fn largest_completed(runs: [Run]) -> read Run {
  runs.last_where(run => run.ending is :completed) else panic("no run has completed")
}

// How many times the text or the documents of the largest completed sample this one has, whichever
// is more. It's 1 for a smaller sample.
pub fn reach(runs: [Run], sample: Sample) -> F64 {
  max(size_of(sample).times(size_of(largest_completed(runs).sample), :both), 1.0)
}

// Samples are quick if their times differ by less than 0.1 s. Times are whole microseconds, and
// half of one is taken off so that 0.15 - 0.05, which rounds down, isn't less.
const quick_spread = 0.0999995

// Whether the largest completed sample took so little longer than the smallest that steep growth
// wouldn't show.
pub fn are_quick(runs: [Run]) -> Bool {
  completed = runs.filter(run => run.ending is :completed)
  smallest = completed.first() else return false
  largest = completed[completed.size - 1]
  largest.seconds - smallest.seconds < quick_spread
}

// The least that a sample can need, since it contains every smaller one. This is all that an
// unfinished run has to say.
pub fn lower_bound(runs: [Run], resource: Resource, sample: Sample) -> Amount {
  claim every run in runs {
    if run.sample.documents <= sample.documents { run.used(resource) <= result }
  }

  claim result == 0.0 or any run in runs {
    run.sample.documents <= sample.documents and run.used(resource) == result
  }

  contained = runs.filter(run => run.sample.documents <= sample.documents)
  contained.map(run => run.used(resource)).max() else 0.0
}
