// Runs the command on one sample after another, until one doesn't complete.
import file_details
import file_trees
import io
import system
import tasks
import unix
import ./copying
import ./corpus { Corpus }
import ./meter { Limits, Measurement }
import ./runs { Run }
import ./samples { Draw, Sample }

// Stands for the sample's path in the command. It isn't `{}`, which scripts often contain.
pub const placeholder = `{sample}`

// Quick runs are the noisiest and cost the least, so a sample is run again within these bounds.
const max_repeats = 3
const repeat_budget = 2s

// How long removing a sample of very many files may take.
pub const removal_time = 10m

pub data Plan {
  command: List<Text>,
  sample_name: Text,  // of the file or folder that the command is given
  sizes: List<Size>,
  limits: Limits,
}

pub data Survey {
  runs: List<Run> = [],
  errors: Text = "",            // the end of the last run's standard error
  no_room_for: Sample? = none,  // the sample that wasn't tried, for lack of disk space
}

pub fn names_sample(command: [Text]) -> Bool { command.any(word => word.contains(placeholder)) }

pub spec fn records(run: Run, measurement: Measurement) -> Bool {
  run.ending == measurement.ending
    and run.seconds == F64(measurement.microseconds) / 1e6
    and run.memory == F64(measurement.memory)
}

// Calls `on_run` as soon as each sample has been measured.
pub fn conduct(corpus: Corpus, draw: Draw, plan: Plan, on_run: fn(Run)) -> Survey {
  // The runs follow the plan, and each has the figures that were measured on its own documents.
  claim if succeeds {
    result.runs.size <= plan.sizes.size and every i, run in result.runs {
      run.sample.documents == plan.sizes[i] and run.sample == draw.sample(plan.sizes[i])
    }
  }

  claim if succeeds {
    every run in result.runs {
      any measure_repeatedly(_, members, _) returned measurement {
        members == draw.members(run.sample.documents) and records(run, measurement)
      }
    }
  }

  // They go on until one doesn't complete, or there's no room.
  claim if succeeds {
    every i in 1..result.runs.size { result.runs[i - 1].ending is :completed }
  }

  claim if succeeds {
    result.runs.size == plan.sizes.size
      or result.no_room_for is not none
      or (result.runs.last() is some(last) and last.ending is not :completed)
  }

  var survey = Survey {}
  for size in plan.sizes {
    sample = draw.sample(size)
    if not has_room(sample, corpus) { return Survey { ..survey, no_room_for: sample } }

    measurement = measure_repeatedly(corpus, draw.members(size), plan)
    run = Run {
      sample,
      ending: measurement.ending,
      seconds: F64(measurement.microseconds) / 1e6,
      memory: F64(measurement.memory),
    }

    on_run(run)
    survey.runs.push(run)
    survey.errors = measurement.errors
    if run.ending is not :completed { break }
  }

  survey
}

// A sample may take half of what's free, so that the command and other programs can still write.
fn has_room(sample: Sample, corpus: Corpus) -> Bool {
  place = io.temp_folder()
  space = match FileInfo.disk_space(place) {
    :ok(space) => space
    :failed(reason) => fail io.error(place, reason)
  }

  // A file system that doesn't count its bytes or its files gives a total of 0.
  files = if corpus.is_folder() { sample.documents } else { 1 }
  bytes = corpus.header_bytes() + sample.bytes
  (space.total == 0 or bytes + files * 4096 <= space.available / 2)
    and (space.files == 0 or files <= space.files_free / 2)
}

fn measure_repeatedly(corpus: Corpus, members: [Int], plan: Plan) -> Measurement {
  claim before copying.write_sample(source, copied, _) {
    identical(source, corpus) and copied == members
  }

  // It counts as completed only if every repeat did, and its memory is the highest of them all.
  claim if succeeds and result.ending is :completed {
    every meter.measure(_, _, _) returned measurement { measurement.ending is :completed }
  }

  claim if succeeds {
    last meter.measure returned measurement and result.ending == measurement.ending
  }

  claim if succeeds {
    every meter.measure(_, _, _) returned measurement { measurement.memory <= result.memory }
  }

  claim if succeeds {
    any meter.measure(_, _, _) returned measurement {
      measurement.ending == result.ending and measurement.microseconds == result.microseconds
    }
  }

  started = Clock.monotonic()
  var combined = measure_once(corpus, members, plan)
  for _ in 1..max_repeats {
    if combined.ending is not :completed or Clock.monotonic() - started >= repeat_budget { break }
    combined = combine(combined, measure_once(corpus, members, plan))
  }

  combined
}

// Other programs only ever slow a run down, and polling only ever misses a peak. So the shortest
// time and the highest peak are the nearest to the truth.
fn combine(earlier: Measurement, later: Measurement) -> Measurement {
  // An unfinished run never lends its figures to a completed one.
  claim result.ending == later.ending and result.errors == later.errors
  claim result.microseconds
    == if later.ending is :completed {
      min(earlier.microseconds, later.microseconds)
    } else {
      later.microseconds
    }

  // A peak that has been seen is never forgotten, however the repeat ends.
  claim result.memory == max(earlier.memory, later.memory)

  memory = max(earlier.memory, later.memory)
  if later.ending is not :completed { return Measurement { ..later, memory } }
  Measurement { ..later, microseconds: min(earlier.microseconds, later.microseconds), memory }
}

// Each run gets a new copy, since the last one may have edited its sample or cached results there.
fn measure_once(corpus: Corpus, members: [Int], plan: Plan) -> Measurement {
  // The copy is made in a new folder, whose removal is attempted however the run ends.
  claim before copying.write_sample(_, _, copy_path) {
    last file_details.make_folder(folder, _, _) returned _
      and copy_path == sample_path(folder, plan)
  }

  claim after file_details.make_folder(made, _, _) returned _ { io.remove_tree(made) called }

  // The command is given the copy that has just been made, and the user's limits.
  claim if succeeds {
    copying.write_sample returned _
      and last meter.measure returned measurement
      and result == measurement
  }

  claim meter.measure.calls.size <= 1 and copying.write_sample.calls.size <= 1
  claim before meter.measure(command, input, limits) {
    limits == plan.limits
      and last copying.write_sample(_, _, copy_path) returned _
      and if names_sample(plan.command) {
        last io.real_path(named) returned full_path
          and named == copy_path
          and command == plan.command.map(word => word.replace(placeholder, full_path))
      } else {
        command == plan.command and input == copy_path
      }
  }

  with_scratch_folder(folder => {
    path = sample_path(folder, plan)
    copying.write_sample(corpus, members, path)
    if not names_sample(plan.command) { return meter.measure(plan.command, path, plan.limits) }

    full_path = io.real_path(path)
    meter.measure(plan.command.map(word => word.replace(placeholder, full_path)), none, plan.limits)
  })
}

fn sample_path(folder: Path, plan: Plan) -> Path { "{folder}/{plan.sample_name}" }

// Like `io.with_temp_folder`, which gives up 5 s after a signal, too soon to remove a large sample.
fn with_scratch_folder<T: Owned, E>(work: fn(Path) -> T fails E | io.Error) -> T {
  folder: Path = "{io.temp_folder()}/willitfit-{Random.below(1 << 62)}"
  file_details.make_folder(folder, 0o700, durable: false)
  outcome = work(folder) catch e {
    remove_scratch_folder(folder)
    fail e
  }

  remove_scratch_folder(folder)
  outcome
}

fn remove_scratch_folder(folder: Path) {
  tasks.uncanceled(removal_time, () => {
    io.remove_tree(folder, durable: false) catch io.Error { reason: :denied, .. } {
      unlock_folders(folder)
      io.remove_tree(folder, durable: false)
    }
  }) catch e {
    Log.line("willitfit: a sample couldn't be removed: {e}")
  }
}

// The command may have made its folders read-only. Files are left as they are, since their modes
// don't hinder a removal, and one may be a hard link to a file of the user's.
pub fn unlock_folders(path: Path) {
  // It only sets modes, of `path` and below it. Neither call follows a link.
  claim never uses files except [
    files.read,
    file_details.chmod,
    io.Folder.open_to_edit,
    file_details.set_metadata,
  ]
  claim before file_details.chmod(changed, _) { changed == path }
  claim before io.Folder.open_to_edit(opened) { opened == path }
  claim before file_details.set_metadata<io.Folder>(folder, _) {
    any io.Folder.open_to_edit(_) returned opened { identical(folder, opened) }
  }

  file_details.chmod(path, 0o700)
  top = io.Folder.open_to_edit(path)
  file_trees.walk_in(top, entry => {
    if entry.event is :found(:folder) {
      file_details.set_metadata(top, system.decode_file_name(entry.relative_path), mode: 0o700)
    }

    :enter
  })
}
