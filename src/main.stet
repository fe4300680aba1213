// willitfit [OPTIONS] CORPUS COMMAND...
import cli
import exec
import file_details
import file_trees
import io
import system
import tasks
import unix
import ./copying
import ./corpus { Corpus }
import ./csv_rows
import ./destination { Destination }
import ./keep
import ./markers
import ./meter
import ./options { Options }
import ./report
import ./samples { Draw }
import ./saving
import ./signals
import ./survey
import ./verdict { Outlook }

// Every sample that's copied is a start of the one draw, so the copies are nested as it is.
claim before Draw.new(_, _) { not Draw.new called }

claim before copying.write_sample(source, members, _) {
  any Draw.new(lengths, _) returned draw {
    lengths == source.lengths
      and members.size <= draw.total()
      and members == draw.members(members.size)
  }
}

// Nothing else runs the command. The meter is this program too.
claim never uses programs except [survey.measure_once, meter.serve]

// Nothing is written but samples and what the user asks to keep, and nothing is unlocked or removed
// but a folder that this program made.
claim never uses files except [
  files.read,
  file_details.make_folder,
  copying.write_sample,
  Destination.save_file,
  Destination.save_folder,
  file_trees.TreeWriter.add_file,
  survey.unlock_folders,
  io.remove_tree,
  exec.run,
  exec.start,
]

claim before survey.unlock_folders(unlocked) { file_details.make_folder(unlocked) returned _ }
claim before io.remove_tree(removed, _) { file_details.make_folder(removed) returned _ }
claim never uses copying.write_sample except [survey.measure_once]

// A destination gets only the sample or the parts, and they go by the report that was printed.
claim never uses Destination.save_file except [Destination.new, saving.save_sample]

claim never uses Destination.save_folder except [
  Destination.new,
  saving.save_sample,
  saving.save_parts,
]

claim never uses saving.save_sample except [keep.carry_out]
claim never uses saving.save_parts except [keep.carry_out]

claim before keep.carry_out(_, source, draw, outlook) {
  last report.conclusion(reported, sampled) returned _
    and identical(outlook, reported)
    and identical(draw, sampled)
    and draw.lengths == source.lengths
}

// A row is about the documents that have just been measured.
claim before report.run_row(row) {
  last survey.measure_repeatedly(source, members, _) returned measurement
    and row.sample.documents == members.size
    and row.sample.bytes == samples.bytes_of(members, source.lengths)
    and survey.records(row, measurement)
}

// The report concludes from all of the runs, for the corpus that they were drawn from.
claim before report.conclusion(outlook, draw) {
  last survey.conduct(_, sampled, _, _) returned results
    and identical(draw, sampled)
    and identical(outlook, Outlook.new(results.runs, outlook.capacity, draw))
}

// The runs are in order of size, so the last that completed is the largest.
claim before Outlook.new(measured, _, _) {
  every i in 1..measured.size {
    measured[i - 1].sample.documents < measured[i].sample.documents
  }
}

fn available_memory() -> Int {
  match Machine.memory() {
    :ok(memory) => memory.available
    :failed(reason) => fail io.error("/proc/meminfo", reason)
  }
}

fn run(given: Options) -> u8 {
  // This comes before the index of the corpus takes its share, which the full run won't lose.
  available = available_memory()
  command = given.command_words(Env.get("PWD") else "")
  texts = Corpus.open(given.corpus.path(), given.format())
  plan = given.plan(command, texts, available)
  request = given.request(texts)
  draw = Draw.new(texts.lengths, given.seed)

  Console.print(report.heading(draw.whole(), texts.skipped, plan.limits))
  results = survey.conduct(texts, draw, plan, run => Console.print(report.run_row(run)))
  outlook = Outlook.new(results.runs, given.capacity(available), draw)
  io.write_stdout(report.interruption(results) + report.conclusion(outlook, draw))
  if not keep.carry_out(request, texts, draw, outlook) { return 1 }

  has_failed = results.runs.any(run => run.ending is :failed(_))
  has_answer = outlook.has_curves() or outlook.full_run(draw.whole()) is not none
  if has_answer and not has_failed { 0 } else { 1 }
}

fn run_and_report_failure(given: Options) -> u8 {
  run(given) catch e {
    // A signal makes the work fail, and needs no message.
    if tasks.is_canceled() { return 2 }

    match e {
      options.Mistake(mistake) => io.report(2, "willitfit: {mistake.message}")
      corpus.Problem(problem) => io.report(2, "willitfit: {problem.message}")
      markers.MissingMarker(missing) => io.report(2, "willitfit: {missing}")
      csv_rows.UnclosedQuote(quote) => io.report(2, "willitfit: {quote}")
      destination.Refused(refusal) => io.report(2, "willitfit: {refusal}")
      meter.MeterFailed(failure) => io.report(2, "willitfit: {failure}")
      io.Error(failure) => io.report(2, "willitfit: {failure}")
    }
  }
}

fn main() -> u8 {
  if meter.job_to_serve() is some(job) { return meter.serve(job) }

  given = cli.read<Options>("willitfit") catch e { return cli.report(e) }

  signals.cancel_on_signal(survey.removal_time, () => run_and_report_failure(given))
}
