// Words the results for the user.
import printf
import unicode
import ./curves { Amount, Basis, Range }
import ./forecast { Forecast }
import ./meter { Limits }
import ./parts { Part }
import ./runs { Resource, Run }
import ./samples { Draw, Sample }
import ./survey { Survey }
import ./trials { Standing }
import ./verdict { Capacity, Outlook, Verdict }

// The lines that are printed before the first run.
pub fn heading(whole: Sample, skipped: Size, limits: Limits) -> Text {
  var text = "The corpus has {sample_text(whole)}.\n"
  if skipped > 0 {
    text += "That leaves out {skipped.with_noun("link or special file", "links or special files")}.\n"
  }

  time = time_text(F64(limits.microseconds) / 1e6)
  text += "A run is stopped after {time}, or above {bytes_text(F64(limits.memory))} of memory.\n\n"
  text + columns("documents", "text", "time", "memory")
}

pub fn run_row(run: Run) -> Text {
  (bound, remark) = match run.ending {
    :completed => ("", "")
    :stopped(resource) => (">", "  stopped by the {resource} limit")
    :failed(_) => (">", "  failed")
  }

  time = "{bound}{time_text(run.seconds)}"
  memory = "{bound}{bytes_text(run.memory)}"
  columns(run.sample.documents.with_commas(), bytes_text(F64(run.sample.bytes)), time, memory)
    + remark
}

// The widths are fixed, since each row is printed as soon as its run ends.
fn columns(documents: Str, text: Str, time: Str, memory: Str) -> Text {
  "{documents.pad_start(11)}{text.pad_start(12)}{time.pad_start(12)}{memory.pad_start(12)}"
}

// Says why the samples ended early, if the table doesn't.
pub fn interruption(survey: Survey) -> Text {
  if survey.no_room_for is some(sample) {
    return "\nThe temporary folder has no room for {sample_text(sample)}. TMPDIR can name another.\n"
  }

  last = survey.runs.last() else return ""
  :failed(reason) = last.ending else return ""
  var text = "\nOn {sample_text(last.sample)}, the command {reason}.\n"
  for line in survey.errors.trim_end().lines().last_items(10) {
    text += "  | {printf.replace_control_chars(line.replace("\t", "    "))}\n"
  }

  text
}

// What the whole corpus needs, and how much of it fits.
pub fn conclusion(outlook: Outlook, draw: Draw) -> Text {
  whole = draw.whole()
  biggest = if outlook.biggest_sample(draw) is some(sample) { sample_text(sample) } else { "none" }
  needs(outlook, whole)
    + "\nThe whole corpus {verdict_text(outlook.verdict(whole))} {capacity_text(outlook.capacity)}.\n"
    + "Biggest sample likely to fit: {biggest}.\n"
}

pub const nothing_written = "Nothing was written, since no sample is likely to fit.\n"

pub fn saved_sample(path: Str) -> Text { "Saved the sample to {path}.\n" }

pub fn wrote_parts(count: Size, folder: Str) -> Text {
  "Wrote {count.with_noun("part")} to {folder}.\n"
}

pub fn oversized_part(name: Str, part: Part) -> Text {
  "Too big to be likely to fit: {name} ({bytes_text(F64(part.bytes))}).\n"
}

pub fn time_for_parts(seconds: Amount) -> Text {
  if not seconds.is_finite() { return "" }
  "Running the parts one after another is likely to take at most {time_text(seconds)}.\n"
}

fn needs(outlook: Outlook, whole: Sample) -> Text {
  if outlook.full_run(whole) is some(run) {
    title = "The whole corpus was run, so it needs no forecast:"
    return summary(title, time_text(run.seconds), bytes_text(run.memory))
  }

  time = range_text(outlook.time, whole)
  memory = range_text(outlook.memory, whole)
  if not outlook.has_curves() {
    title = "A forecast needs {trials.samples_needed} completed samples. For the whole corpus:"
    return summary(title, time, memory)
  }

  largest = runs.largest_completed(outlook.runs)
  reach = runs.reach(outlook.runs, whole)
  title = "Forecast for the whole corpus, {number_text(reach)} times that sample:"
  remark = if runs.are_quick(outlook.runs) and reach > 10.0 { quick_remark } else { "" }
  curve_table(outlook.time, largest, whole)
    + curve_table(outlook.memory, largest, whole)
    + summary(title, time, memory)
    + remark
}

const quick_remark =
  "The samples ran too quickly to show steep growth, so the ranges allow for it. "
    + "Larger samples would narrow them.\n"

fn summary(title: Str, time: Str, memory: Str) -> Text {
  "\n{title}\n  time    {time}\n  memory  {memory}\n"
}

fn curve_table(growth: Forecast, largest: Run, whole: Sample) -> Text {
  trial = growth.trial
  resource = trial.resource
  var rows: List<List<Text>> = [["", "curve", "predicted", "miss", "whole corpus"]]
  for candidate in trial.candidates {
    if candidate.basis is not :text and trial.standing(candidate) is :worse { continue }
    rows.push([
      "",
      "{candidate.curve.title}{basis_text(candidate.basis)}",
      prediction_text(candidate.predicted, resource),
      "{(candidate.miss * 100.0).to_fixed(0)}%",
      amount_text(growth.estimate(candidate, whole), resource),
      standing_text(trial.standing(candidate)),
    ])
  }

  measured = amount_text(largest.used(resource), resource)
  "\nPredicting the {resource} for {sample_text(largest.sample)}, which was {measured}:\n"
    + unicode.format_table(rows, [:left, :left, :right, :right, :right])
}

table basis_text(basis: Basis) -> Str {
  :text      => ""
  :documents => " in documents"
  :both      => " in both"
}

fn prediction_text(predicted: Range, resource: Resource) -> Text {
  (low, high) = (amount_text(predicted.low, resource), amount_text(predicted.high, resource))
  if low == high { low } else { "{low} to {high}" }
}

table standing_text(standing: Standing) -> Str {
  :covered  => "in the forecast"
  :worse    => ""
  :outgrown => "ruled out by the unfinished run"
}

table verdict_text(verdict: Verdict) -> Str {
  :fits    => "is likely to fit in"
  :unsure  => "may or may not fit in"
  :too_big => "is unlikely to fit in"
}

fn range_text(growth: Forecast, whole: Sample) -> Text {
  trial = growth.trial
  range = growth.range(whole)
  low = amount_text(range.low, trial.resource)
  if range.high.is_finite() { return "{low} to {amount_text(range.high, trial.resource)}" }
  if trial.candidates.is_empty() { return "at least {low}" }

  cause = if trial.candidates.any(candidate => trial.standing(candidate) is :covered) {
    "The best curves fall far short of that sample"
  } else {
    "The unfinished run outgrew the best curves"
  }

  "at least {low}. {cause}, so there's no upper end"
}

fn capacity_text(capacity: Capacity) -> Text {
  memory = "{bytes_text(capacity.memory)} of memory"
  if capacity.seconds is some(seconds) { "{memory} and {time_text(seconds)}" } else { memory }
}

fn amount_text(amount: Amount, resource: Resource) -> Text {
  match resource {
    :time => time_text(amount)
    :memory => bytes_text(amount)
  }
}

fn sample_text(sample: Sample) -> Text {
  noun = if sample.documents == 1 { "document" } else { "documents" }
  "{sample.documents.with_commas()} {noun} ({bytes_text(F64(sample.bytes))})"
}

fn time_text(seconds: Amount) -> Text {
  if seconds < 0.9995 { return "{(seconds * 1000.0).to_fixed(0)} ms" }
  if seconds < 100.0 { return "{number_text(seconds)} s" }
  if seconds < 6000.0 { return "{number_text(seconds / 60.0)} min" }
  if seconds < 172_800.0 { return "{number_text(seconds / 3600.0)} h" }

  days = seconds / 86_400.0
  if days < 730.0 { "{number_text(days)} days" } else { "{number_text(days / 365.25)} years" }
}

fn bytes_text(bytes: Amount) -> Text {
  if bytes < 1024.0 { return "{bytes.to_fixed(0)} B" }

  var scaled = bytes / 1024.0
  for unit in ["KiB", "MiB", "GiB", "TiB"] {
    if scaled < 1024.0 { return "{number_text(scaled)} {unit}" }
    scaled /= 1024.0
  }

  "{number_text(scaled)} PiB"
}

fn number_text(number: F64) -> Text {
  if number < 99.95 { number.to_fixed(1) } else { number.to_fixed(0).with_commas() }
}

expect [0.0, 0.9996, 99.96, 600.0, 7200.0, 864_000.0, 1e12].map(seconds => time_text(seconds))
  == ["0 ms", "1.0 s", "100 s", "10.0 min", "2.0 h", "10.0 days", "31,688 years"]

expect [1023.0, 1536.0, 5e9, 1e20].map(bytes => bytes_text(bytes))
  == ["1023 B", "1.5 KiB", "4.7 GiB", "88,818 PiB"]
