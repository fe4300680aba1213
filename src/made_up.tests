// Runs for tests, of a corpus whose documents have 99 bytes each.
import ./forecast { Forecast, curves_to_try }
import ./runs { Ending, Resource, Run }
import ./samples { Draw, Sample }

pub fn sample_of(documents: Size) -> Sample { Sample { documents, bytes: documents * 99 } }

pub fn run_of(documents: Size, ending: Ending, seconds: F64, memory: F64) -> Run {
  Run { sample: sample_of(documents), ending, seconds, memory }
}

// Completed runs on 100 to 12,800 documents.
pub fn ladder(seconds: fn(F64) -> F64, memory: fn(F64) -> F64) -> List<Run> {
  List.filled_by(8, step => {
    documents = 100 << step
    run_of(documents, :completed, seconds(F64(documents)), memory(F64(documents)))
  })
}

pub fn forecast_of(runs: [Run], resource: Resource) -> Forecast {
  Forecast.new(runs, resource, curves_to_try(Draw.new([99, 99], 1)))
}
