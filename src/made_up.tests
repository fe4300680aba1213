// Runs for tests, of a corpus whose documents have 99 bytes each.
import ./curves { Curve }
import ./forecast { Forecast }
import ./runs { Ending, Resource, Run }
import ./samples { Draw, Sample }
import ./trials { Standing, Trial, curves_to_try }

pub fn sample_of(documents: Size) -> Sample { Sample { documents, bytes: documents * 99 } }

pub fn run_of(documents: Size, ending: Ending, seconds: F64, memory: F64) -> Run {
  Run { sample: sample_of(documents), ending, seconds, memory }
}

// Completed runs on 100 to 12,800 documents.
pub fn ladder(seconds: fn(F64) -> F64, memory: fn(F64) -> F64) -> List<Run> {
  List.filled_by(8, step => {
    documents = 100 << step
    run_of(documents, :completed, seconds(F64(documents)), memory(F64(documents)))
  })
}

pub fn timed(seconds: fn(F64) -> F64) -> List<Run> { ladder(seconds, _ => 1e7) }

pub fn trial_of(runs: [Run], resource: Resource) -> Trial {
  Trial.new(runs, resource, curves_to_try(Draw.new([99, 99], 1)))
}

pub fn forecast_of(runs: [Run], resource: Resource) -> Forecast {
  Forecast { trial: trial_of(runs, resource) }
}

// As if the corpus's documents differed in length.
pub fn uneven_trial_of(runs: [Run]) -> Trial {
  Trial.new(runs, :time, curves_to_try(Draw.new([99, 100], 1)))
}

pub fn curves_that_are(standing: Standing, trial: Trial) -> List<Curve> {
  trial.candidates.filter(each => trial.standing(each) == standing).map(each => each.curve)
}
