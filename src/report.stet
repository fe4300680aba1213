// Words the results for the user.
import printf
import ./curves { Amount }
import ./meter { Limits }
import ./runs { Run }
import ./samples { Sample }
import ./survey { Survey }

// The lines that are printed before the first run.
pub fn heading(whole: Sample, skipped: Size, limits: Limits) -> Text {
  var text = "The corpus has {sample_text(whole)}.\n"
  if skipped > 0 {
    text += "That leaves out {skipped.with_noun("link or special file", "links or special files")}.\n"
  }

  time = time_text(F64(limits.microseconds) / 1e6)
  text += "A run is stopped after {time}, or above {bytes_text(F64(limits.memory))} of memory.\n\n"
  text + columns("documents", "text", "time", "memory")
}

pub fn run_row(run: Run) -> Text {
  (bound, remark) = match run.ending {
    :completed => ("", "")
    :stopped(resource) => (">", "  stopped by the {resource} limit")
    :failed(_) => (">", "  failed")
  }

  time = "{bound}{time_text(run.seconds)}"
  memory = "{bound}{bytes_text(run.memory)}"
  columns(run.sample.documents.with_commas(), bytes_text(F64(run.sample.bytes)), time, memory)
    + remark
}

// The widths are fixed, since each row is printed as soon as its run ends.
fn columns(documents: Str, text: Str, time: Str, memory: Str) -> Text {
  "{documents.pad_start(11)}{text.pad_start(12)}{time.pad_start(12)}{memory.pad_start(12)}"
}

// Says why the samples ended early, if the table doesn't.
pub fn interruption(survey: Survey) -> Text {
  if survey.no_room_for is some(sample) {
    return "\nThe temporary folder has no room for {sample_text(sample)}. TMPDIR can name another.\n"
  }

  last = survey.runs.last() else return ""
  :failed(reason) = last.ending else return ""
  var text = "\nOn {sample_text(last.sample)}, the command {reason}.\n"
  for line in survey.errors.trim_end().lines().last_items(10) {
    text += "  | {printf.replace_control_chars(line)}\n"
  }

  text
}

fn sample_text(sample: Sample) -> Text {
  noun = if sample.documents == 1 { "document" } else { "documents" }
  "{sample.documents.with_commas()} {noun} ({bytes_text(F64(sample.bytes))})"
}

fn time_text(seconds: Amount) -> Text {
  if seconds < 0.9995 { return "{(seconds * 1000.0).to_fixed(0)} ms" }
  if seconds < 100.0 { return "{number_text(seconds)} s" }
  if seconds < 6000.0 { return "{number_text(seconds / 60.0)} min" }
  if seconds < 172_800.0 { return "{number_text(seconds / 3600.0)} h" }

  days = seconds / 86_400.0
  if days < 730.0 { "{number_text(days)} days" } else { "{number_text(days / 365.25)} years" }
}

fn bytes_text(bytes: Amount) -> Text {
  if bytes < 1024.0 { return "{bytes.to_fixed(0)} B" }

  var scaled = bytes / 1024.0
  for unit in ["KiB", "MiB", "GiB", "TiB"] {
    if scaled < 1024.0 { return "{number_text(scaled)} {unit}" }
    scaled /= 1024.0
  }

  "{number_text(scaled)} PiB"
}

fn number_text(number: F64) -> Text {
  if number < 99.95 { number.to_fixed(1) } else { number.to_fixed(0).with_commas() }
}
