import ./made_up { ladder, run_of }
import ./parts
import ./runs { Ending, Resource }

fn corpus_of(documents: Int) -> Draw { Draw.new(List.filled(documents, Size(99)), 1) }

// A millisecond and 10 kB for each document.
fn linear_runs() -> List<Run> { ladder(n => n / 1000.0, n => 1e4 * n) }

fn answer(all_runs: [Run], memory: F64, seconds: Amount? = none) -> (Verdict, Int?) {
  draw = corpus_of(100_000)
  outlook = Outlook.new(all_runs, Capacity { memory, seconds }, draw)
  (outlook.verdict(draw.whole()), outlook.biggest_sample(draw)?.documents)
}

test "the whole corpus fits only if the top of its range does" {
  expect answer(linear_runs(), 2e9) == (:fits, 100_000)
  expect answer(linear_runs(), 1.01e9) is (:unsure, some(n)) and 50_000 < n < 100_000
  expect answer(linear_runs(), 5e8) is (:too_big, some(n)) and 25_000 < n < 50_000
}

test "time counts only if there's a deadline" {
  expect answer(linear_runs(), 2e9, 50.0) is (:too_big, some(n)) and 25_000 < n < 50_000
  expect answer(linear_runs(), 2e9, 200.0) == (:fits, 100_000)
}

test "without a curve, the biggest sample is the biggest that was seen to fit" {
  expect answer(linear_runs()[..3], 2e9) == (:unsure, 400)
  expect answer(linear_runs()[..3], 3e6) == (:too_big, 200)
  expect answer([run_of(100, :stopped(:time), 60.0, 1e6)], 2e9) == (:unsure, none)
  expect answer([run_of(100, :stopped(:memory), 1.0, 2e9)], 2e9) == (:too_big, none)
}

test "nothing that contains a failed sample is said to fit" {
  failure = run_of(25_600, :failed("exited with code 1"), 1.0, 1e6)
  expect answer(linear_runs() + [failure], 2e9) is (:unsure, some(n)) and n < 25_600
}

type Breaking = Int where 1 <= it <= 12_800

test "wherever a script starts to fail, what's said to fit is just what completed" (
  fails_from: Breaking,
  has_deadline: Bool,
) {
  completed = linear_runs().filter(run => run.sample.documents < fails_from)
  failure = run_of(100 << completed.size, :failed("exited with code 1"), 0.0, 0.0)
  deadline: Amount? = if has_deadline { 200.0 } else { none }
  expect answer(completed + [failure], 2e9, deadline)
    == (:unsure, completed.last()?.sample.documents)
}

test "a run that a limit stopped isn't a failure" (limit: Resource) {
  expect answer(linear_runs() + [run_of(25_600, :stopped(limit), 13.0, 1e6)], 2e9)
    == (:fits, 100_000)
}

test "the search agrees with trying every size" (
  costs: List<(u8, u8)>,
  last: Ending,
  memory: u8,
  deadline: u8?,
) {
  measured = costs.first_items(7)
  var all_runs = List<Run>()
  for step, (seconds, megabytes) in measured {
    ending = if step == measured.size - 1 { last } else { :completed }
    all_runs.push(run_of(1 << step, ending, F64(seconds), F64(megabytes) * 1e6))
  }

  draw = corpus_of(100)
  capacity = Capacity { memory: F64(memory) * 1e6, seconds: deadline.map(n => Amount(F64(n))) }
  outlook = Outlook.new(all_runs, capacity, draw)
  biggest = outlook.biggest_sample(draw)?.documents else 0
  for documents in 1..=100 {
    expect (outlook.verdict(draw.sample(documents)) is :fits) == (documents <= biggest)
  }
}

type Position = Int where 0 <= it < 400
type Halvings = Int where 0 <= it <= 20

// 400 short documents, which may differ a little, of which a few are made up to 1 MiB long.
data Lengths { are_ragged: Bool, first: (Position, Halvings), others: List<(Position, Halvings)> }

fn Lengths.all(self) -> List<Size> {
  var lengths = List.filled_by(400, n => Size(if @are_ragged { 10 + n % 7 } else { 10 }))
  for (position, halvings) in [@first] + @others.first_items(4) {
    lengths[position] = (1 << 20) >> halvings
  }

  lengths
}

// A script that keeps 10 MB, and a steady amount for each document and for each byte.
data Script { for_document: Int, for_byte: Int }

fn Script.memory(self, documents: Size, bytes: Size) -> Amount {
  1e7 + F64(@for_document * documents + @for_byte * bytes)
}

// It takes a second for each 100 MB.
fn Script.run_on(self, sample: Sample) -> Run {
  memory = @memory(sample.documents, sample.bytes)
  Run { sample, ending: :completed, seconds: memory / 1e8, memory }
}

test "steady costs for documents and bytes are in every forecast, however uneven the lengths" (
  lengths: Lengths,
  seed: u8,
  is_last_stopped: Bool,
) {
  script = Script { for_document: each(0, 2000, 500_000), for_byte: each(0, 2, 2000) }
  draw = Draw.new(lengths.all(), seed)
  full_run = script.run_on(draw.whole())
  capacity = Capacity { memory: 0.8 * full_run.memory, seconds: none }
  var all_runs = samples.sizes(6, 100).map(documents => script.run_on(draw.sample(documents)))
  if is_last_stopped { all_runs[4].ending = :stopped(:memory) }

  outlook = Outlook.new(all_runs, capacity, draw)
  for growth in [outlook.time, outlook.memory] {
    range = growth.range(draw.whole())
    expect range.low <= full_run.used(growth.trial.resource) <= range.high < F64.infinity()
  }

  biggest = outlook.biggest_sample(draw) else return
  expect script.run_on(biggest).memory < capacity.memory

  division = parts.divide(lengths.all(), biggest)
  seconds = division.sum(part => script.memory(part.documents(), part.bytes) / 1e8)
  expect parts.total_time(division, outlook.time, draw) >= seconds
}
