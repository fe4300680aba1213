// These tests run the real main on a simulated machine with 8 GiB available. The meter is played by
// `pretend_meter`, and test/ has the scripts that try the real one.
import json
import server/scenarios { CommandResult, run_command, write_file }
import ./meter { Job, Limits, Measurement }

// Each costs what `tally` does, unless it says otherwise. They take a line for a document.
type Command =
  | tally    // takes 1 ms and keeps 1 KiB for each document
  | keep     // also adds each sample that it's given to /tmp/kept
  | pairs    // takes 10 µs for each pair of documents
  | hoard    // keeps 2 MiB for each document
  | leap     // above 2,000 documents, keeps 1 MiB for each of them
  | cache    // loads a model, and keeps 1 MiB for each document in a cache that holds 3,750
  | grid     // keeps 16 bytes for each pair of documents, and takes 0.5 µs over it
  | each     // keeps 100 kB for each document, and takes 0.5 ms over it
  | fragile  // fails above 200 documents
  | moody    // on 320 documents, takes 3 GiB the first time, and hangs after that

// How the command would run with no limits.
fn Command.run_on(self, sample: Str) -> Measurement {
  lines = sample.count("\n")
  var run = Measurement {
    ending: :completed,
    microseconds: 50_000 + 1000 * lines,
    memory: (10 << 20) + 1024 * lines,
  }

  match self {
    :tally => {}
    :keep => io.append_lines("/tmp/kept", "{sample}=\n")
    :pairs => run.microseconds = 50_000 + 10 * lines * lines
    :hoard => run.memory = (10 << 20) + lines * (2 << 20)
    :leap => if lines > 2000 { run.memory = lines << 20 }
    :cache => run.memory = (550 + min(lines, 3750)) << 20
    :grid => {
      run.microseconds = lines * lines / 2
      run.memory += 16 * lines * lines
    }
    :each => {
      run.microseconds = 50_000 + 500 * lines
      run.memory = (10 << 20) + 100_000 * lines
    }
    :fragile => if lines > 200 {
      run.ending = :failed("exited with code 1")
      run.microseconds = 1000
      run.errors = "Traceback:\n\tat parse\n\u{1b}[31mKeyError\n"
    }
    :moody => if lines == 320 {
      if io.exists("/tmp/tried") { run.microseconds = Size.largest() } else { run.memory = 3 << 30 }
      io.save("/tmp/tried", "")
    }
  }

  run
}

fn held_to(limits: Limits, run: Measurement) -> Measurement {
  if run.microseconds > limits.microseconds {
    return Measurement { ending: :stopped(:time), microseconds: limits.microseconds, memory: 0 }
  }

  if run.memory > limits.memory {
    return Measurement { ending: :stopped(:memory), microseconds: 0, memory: limits.memory }
  }

  run
}

fn pretend_run(job: Job) -> Measurement {
  command = Command.from_name(job.command[0]) else panic("there's no such pretend command")
  held_to(job.limits, command.run_on(io.read_text(system.any_path(job.command[1]))))
}

fn pretend_meter(_program: Str) -> u8 {
  _ = tasks.sleep(100ms)
  job = meter.job_to_serve() else return 2
  io.write_stdout(json.encode(pretend_run(job))) catch _ { return 2 }
  0
}

fn with_tool(scene: fn()) {
  news = "a short piece of news\n".repeat(10_000)
  files: List<(Str, [u8])> = [("news.txt", news), ("texts/a.txt", "a"), ("/tmp/other", "")]
  scenarios.run(
    main,
    autostart: false,
    settings: ["PWD=/here"],
    files: files,
    other_programs: pretend_meter,
    scene,
  )
}

fn forecast_of(command: Str, flags: Str = "") -> CommandResult {
  run_command("{flags} news.txt {command} \{sample}".trim())
}

// Each sample that `keep` was given, with the count and the size in its row of the report. There
// have to be five sizes, each of which is run three times.
fn kept_samples(report: Str) -> List<(Text, Text)> {
  rows = report.lines()[4..9].map(row => row.words().list()[..3].join(" "))
  saved = scenarios.read_file("/tmp/kept") else ""
  kept = saved.trim_suffix("=\n").split_text("=\n").list()
  expect kept.size == 15
  List.filled_by(kept.size, run => ("{kept[run]}", rows[run / 3]))
}

test "samples grow until a limit stops one" with scenarios {
  with_tool(() => {
    result = forecast_of("pairs", "--time-limit 1s")
    expect result.exit_code == 0
    expect result.stdout.starts_with("""
      The corpus has 10,000 documents (215 KiB).
      A run is stopped after 1.0 s, or above 4.0 GiB of memory.

        documents        text        time      memory
               10       220 B       51 ms    10.0 MiB
               20       440 B       54 ms    10.0 MiB
               40       880 B       66 ms    10.0 MiB
               80     1.7 KiB      114 ms    10.1 MiB
              160     3.4 KiB      306 ms    10.2 MiB
              320     6.9 KiB      >1.0 s        >0 B  stopped by the time limit
      """)
    expect not result.stdout.contains(" 640 ")
  })
}

test "the command is given nested samples, of the sizes in their rows" (seed: u16) with scenarios {
  documents = List.filled_by(40, n => "{n}{"x".repeat(n % 9)}\nmore\n\n")
  with_tool(() => {
    write_file("uneven.txt", documents.join(""))
    report = run_command("--paragraphs --seed {seed} uneven.txt keep \{sample}").stdout
    var smaller = List<Text>()
    for (sample, row) in kept_samples(report) {
      members = documents.filter(document => "\n{sample}".contains("\n{document}"))
      expect sample == members.join("") and smaller.all(document => members.has(document))
      expect row == "{members.size} {sample.size} B"
      smaller = members
    }
  })
}

test "the options say what a document is" with scenarios {
  (flags, count) = each(("", 4), ("--paragraphs", 3), ("--starts-with =", 2))
  with_tool(() => {
    write_file("mixed.txt", "=a\nb\n\nc\n\n=d\n")
    report = run_command("{flags} mixed.txt tally \{sample}".trim()).stdout
    expect report.starts_with("The corpus has {count} documents (12 B).\n")
  })
}

// The true costs are 1,000 s and 19.8 MiB, and 600 s would be enough for 7,745 documents.
test "a quadratic script's report" with scenarios {
  with_tool(() => {
    expect forecast_of("pairs", "--time-limit 20s --deadline 10m").stdout.ends_with("""
      Predicting the time for 1,280 documents (27.5 KiB), which was 16.4 s:
        curve        predicted  miss  whole corpus
        constant         80 ms   99%        20.0 s
        square root     582 ms   96%        20.0 s
        linear           2.8 s   83%        24.0 s
        n log n          3.8 s   77%        39.3 s
        quadratic       16.4 s    0%      16.7 min  in the forecast
        cubic           38.7 s  136%         2.7 h
        power law       16.4 s    0%      16.7 min  in the forecast

      Predicting the memory for 1,280 documents (27.5 KiB), which was 11.3 MiB:
        curve        predicted  miss  whole corpus
        constant      10.3 MiB    8%      11.3 MiB  in the forecast
        square root   10.9 MiB    3%      13.8 MiB  in the forecast
        linear        11.2 MiB    0%      19.8 MiB  in the forecast
        n log n       11.3 MiB    1%      21.5 MiB  in the forecast
        quadratic     11.2 MiB    0%      19.8 MiB  in the forecast
        cubic         10.3 MiB    8%       500 MiB  in the forecast
        power law     11.2 MiB    0%      19.8 MiB  in the forecast

      Forecast for the whole corpus, 7.8 times that sample:
        time    13.9 min to 20.0 min
        memory  11.3 MiB to 723 MiB

      The whole corpus is unlikely to fit in 8.0 GiB of memory and 10.0 min.
      Biggest sample likely to fit: 7,148 documents (154 KiB).

      """)
  })
}

// Each document takes 2 MiB, so 8 GiB holds 4,091 of them, and 64 GiB holds them all.
test "memory decides the biggest sample" with scenarios {
  with_tool(() => {
    expect forecast_of("hoard").stdout.ends_with("""
      The whole corpus is unlikely to fit in 8.0 GiB of memory.
      Biggest sample likely to fit: 3,634 documents (78.1 KiB).

      """)
    expect forecast_of("hoard", "--machine-memory 64G").stdout.ends_with("""
      The whole corpus is likely to fit in 64.0 GiB of memory.
      Biggest sample likely to fit: 10,000 documents (215 KiB).

      """)
  })
}

// The samples take about 10 MiB, until the last takes 2.4 GiB. The whole corpus would take 9.8 GiB.
test "a cost that leaps on the largest sample isn't forecast to stay there" with scenarios {
  with_tool(() => {
    expect forecast_of("leap").stdout.ends_with("""
        memory  at least 2.4 GiB. The best curves fall far short of that sample, so there's no upper end

      The whole corpus may or may not fit in 8.0 GiB of memory.
      Biggest sample likely to fit: 2,500 documents (53.7 KiB).

      """)
  })
}

// The true costs are 2.05 s and 391 MiB, and 1.5 s would be enough for 2,900 documents.
test "one long document doesn't hide a cost for each document" with scenarios {
  var notes = List.filled(4000, "a short note\n")
  notes[9] = "word ".repeat(400_000) + "\n"
  with_tool(() => {
    write_file("notes.txt", notes.join(""))
    flags = "--machine-memory 300M --deadline 1.5s"
    report = run_command("{flags} notes.txt each \{sample}").stdout
    expect report.contains(
      "\n  linear in documents               550 ms    0%         2.0 s  in the"
    )
    expect report.contains(
      "\n  linear in both          371 ms to 550 ms    0%         2.0 s  in the"
    )
    expect report.ends_with("""
      Forecast for the whole corpus, 4.0 times that sample:
        time    1.8 s to 3.4 s
        memory  340 MiB to 643 MiB

      The whole corpus is unlikely to fit in 300 MiB of memory and 1.5 s.
      Biggest sample likely to fit: 2,088 documents (1.9 MiB).

      """)
  })
}

// The whole corpus would take 50 s and 1.5 GiB, but 100 documents take just 5 ms and 10.3 MiB.
test "samples that are too quick to show steep growth don't promise a fit" with scenarios {
  capacity = each("--deadline 10s", "--machine-memory 1G")
  with_tool(() => {
    report = forecast_of("grid", "--largest 100 {capacity}").stdout
    expect report.contains("The whole corpus may or may not fit")
  })
}

// 10 s would be enough for 4,472 documents.
test "the report says why quick samples have wide ranges" with scenarios {
  with_tool(() => {
    expect forecast_of("grid", "--largest 100 --deadline 10s").stdout.ends_with("""
      Forecast for the whole corpus, 100 times that sample:
        time    10 ms to 1.7 min
        memory  10.3 MiB to 4.7 GiB
      The samples ran too quickly to show steep growth, so the ranges allow for it. Larger samples would narrow them.

      The whole corpus may or may not fit in 8.0 GiB of memory and 10.0 s.
      Biggest sample likely to fit: 3,096 documents (66.5 KiB).

      """)
  })
}

// `tally` takes 1 ms for each document.
test "that's said only of a forecast from quick samples, at over 10 times their text"
    with scenarios {
  (documents, flags, is_said) = each(
    (1001, "--largest 100", true),
    (1000, "--largest 100", false),
    (10_000, "--smallest 10 --largest 109", true),
    (10_000, "--smallest 10 --largest 110", false),
    (10_000, "--smallest 10 --largest 40", false),  // Three samples give no forecast.
    (50, "--largest 50", false),
  )

  with_tool(() => {
    write_file("news.txt", "a short piece of news\n".repeat(documents))
    report = forecast_of("tally", flags).stdout
    expect report.contains("Biggest sample") and report.contains("ran too quickly") == is_said
  })
}

test "too few completed samples give lower bounds, and no forecast" with scenarios {
  with_tool(() => {
    result = forecast_of("pairs", "--time-limit 100ms")
    expect result.exit_code == 1
    expect result.stdout.ends_with("""
      A forecast needs 4 completed samples. For the whole corpus:
        time    at least 100 ms
        memory  at least 10.0 MiB

      The whole corpus may or may not fit in 8.0 GiB of memory.
      Biggest sample likely to fit: 40 documents (880 B).

      """)
  })
}

test "a corpus that was run whole is measured, not forecast" with scenarios {
  with_tool(() => {
    result = forecast_of("tally", "--smallest 99999")
    expect result.exit_code == 0
    expect result.stdout.contains("needs no forecast:\n  time    10.1 s\n  memory  19.8 MiB\n")
  })
}

test "a corpus that was seen to fit is said to, even if the curves overshoot" with scenarios {
  with_tool(() => {
    flags = "--smallest 625 --largest 10000 --machine-memory 4400M --memory-limit 6G"
    expect forecast_of("cache", flags).stdout.ends_with("""
        memory  4.2 GiB

      The whole corpus is likely to fit in 4.3 GiB of memory.
      Biggest sample likely to fit: 10,000 documents (215 KiB).

      """)
  })
}

test "a command that fails has its errors shown" with scenarios {
  with_tool(() => {
    result = forecast_of("fragile")
    expect result.exit_code == 1
    expect result.stdout.contains("On 320 documents (6.9 KiB), the command exited with code 1.\n")
    expect result.stdout.contains("KeyError") and not result.stdout.contains("\u{1b}")
    expect result.stdout.contains("\n  |     at parse\n")
  })
}

// The command fails from 201 documents on, so it completes on 160 and fails on 320.
test "after a failure, the biggest sample is the largest that completed" with scenarios {
  with_tool(() => {
    expect forecast_of("fragile").stdout.ends_with("""
      The whole corpus may or may not fit in 8.0 GiB of memory.
      Biggest sample likely to fit: 160 documents (3.4 KiB).

      """)
  })
}

test "a sample that was seen not to fit doesn't fit because its repeat was stopped" with scenarios {
  with_tool(() => {
    report = forecast_of("moody", "--machine-memory 1G").stdout
    expect report.contains(">3.0 GiB  stopped by the time limit")
    expect report.ends_with("""
      The whole corpus is unlikely to fit in 1.0 GiB of memory.
      Biggest sample likely to fit: 160 documents (3.4 KiB).

      """)
  })
}

test "a sample that would crowd the disk isn't written" with scenarios {
  with_tool(() => {
    scenarios.main_host().edit_disk((edit disk) => { disk.free_bytes = 40_000 })
    expect forecast_of("tally").stdout.contains("no room for 1,280 documents (27.5 KiB)")
  })
}

fn samples_left() -> List<Text> {
  var left = List<Text>()
  scenarios.main_host().edit_disk((edit disk) => {
    left = (disk.folders.keys() + disk.files.keys()).filter(path => path.contains("willitfit-"))
  })

  left
}

test "no sample is left, however the runs end" with scenarios {
  with_tool(() => {
    _ = forecast_of(each("tally", "fragile", "hoard"))
    expect samples_left() == []
  })
}

test "no sample is left if it can't be written" with scenarios {
  with_tool(() => {
    scenarios.main_host().edit_disk((edit disk) => { disk.max_file_size = 1000 })
    result = forecast_of("tally")
    expect result.exit_code == 2 and not result.stdout.contains("likely to fit")
    expect samples_left() == []
  })
}

test "two forecasts at once don't disturb each other" with scenarios {
  with_tool(() => {
    alone = forecast_of("tally").stdout
    both = [1, 2].map(_ => scenarios.start_command("news.txt tally \{sample}"))
    expect scenarios.becomes_true(
      1m,
      () => samples_left().count(path => path.ends_with(".txt")) == 2,
    )
    for tool in both {
      expect tool.wait_for_exit(10m) == 0 and tool.stdout() == alone
    }

    expect samples_left() == []
  })
}

fn numbered_lines(count: Int) -> List<Text> {
  List.filled_by(count, n => "{(n + 1).zero_pad(4)}\n")
}

// The names that a test has added to the working folder, with the hidden ones.
fn new_names() -> List<Text> {
  names = scenarios.main_host().run_function(() => io.list_names("."))
  names.filter(name => name is not "data" | "news.txt" | "texts")
}

test "the saved sample is the biggest, just as the command was given it" with scenarios {
  with_tool(() => {
    write_file("n.txt", numbered_lines(1000).join(""))
    flags = "--smallest 40 --largest 160"
    plain = run_command("{flags} n.txt keep \{sample}")
    expect plain.stdout.ends_with("likely to fit: 160 documents (800 B).\n")
    runs = scenarios.read_file("/tmp/kept") else ""
    scenarios.remove_file("/tmp/kept")

    expect run_command("--save-sample keep.txt {flags} n.txt keep \{sample}")
      == CommandResult { ..plain, stdout: plain.stdout + "Saved the sample to keep.txt.\n" }
    expect scenarios.read_file("/tmp/kept") == runs
    expect runs.ends_with("=\n{scenarios.read_file("keep.txt") else ""}=\n")
  })
}

test "a sample is saved after a failure, and beyond the sizes that were run" with scenarios {
  (command, exit_code, documents) = each(("fragile", 1, 160), ("hoard", 0, 3634))
  with_tool(() => {
    expect forecast_of(command, "--save-sample keep.txt").exit_code == exit_code
    expect scenarios.read_file("keep.txt") == "a short piece of news\n".repeat(documents)
  })
}

fn part_names(folder: Path) -> List<Text> {
  scenarios.main_host().run_function(() => io.list_names(folder))
}

test "a document that's too big gets a part to itself, and is named" with scenarios {
  var lines = numbered_lines(100)
  lines[54] = "x".repeat(499) + "\n"
  with_tool(() => {
    write_file("m.txt", lines.join(""))
    result = run_command("--split out --smallest 10 --largest 10 m.txt tally \{sample}")
    expect result.exit_code == 1
    expect result.stdout.ends_with("""
      Biggest sample likely to fit: 10 documents (50 B).
      Wrote 12 parts to out.
      Too big to be likely to fit: part-07.txt (500 B).

      """)
    expect part_names("out").size == 12
    expect scenarios.read_file("out/part-06.txt") == lines[50..54].join("")
    expect scenarios.read_file("out/part-07.txt") == lines[54]
    expect scenarios.read_file("out/part-12.txt") == lines[95..].join("")
  })
}

// The biggest sample has 800 B, and there's a forecast for every part.
test "the parts' time is left out just when one is too big" with scenarios {
  (length, last_line) = each(
    (800, "Running the parts one after another is likely to take at most "),
    (801, "Too big to be likely to fit: part-5.txt (801 B)."),
  )

  var lines = numbered_lines(1000)
  lines[554] = "x".repeat(length - 1) + "\n"
  with_tool(() => {
    write_file("o.txt", lines.join(""))
    report = run_command("--split out o.txt fragile \{sample}").stdout.lines()
    expect report[report.size - 2] == "Wrote 8 parts to out."
    expect report[report.size - 1].starts_with(last_line)
  })
}

// The seven runs would take 1.35 s.
test "both options write after a failure, and the parts' times are added up" with scenarios {
  lines = numbered_lines(1000)
  with_tool(() => {
    write_file("n.txt", lines.join(""))
    result = run_command("--save-sample keep.txt --split parts n.txt fragile \{sample}")
    expect result.exit_code == 1
    expect result.stdout.ends_with("""
      Biggest sample likely to fit: 160 documents (800 B).
      Saved the sample to keep.txt.
      Wrote 7 parts to parts.
      Running the parts one after another is likely to take at most 1.4 s.

      """)
    expect part_names("parts").size == 7
    for index, part in lines.chunks(160).list() {
      expect scenarios.read_file("parts/part-{index + 1}.txt") == part.join("")
    }
  })
}

// The two runs would take 9.9 min. The whole corpus would take 16.7.
test "the deadline applies to each part" with scenarios {
  with_tool(() => {
    expect forecast_of("pairs", "--time-limit 20s --deadline 10m --split parts").stdout
      .ends_with("""
        Biggest sample likely to fit: 7,148 documents (154 KiB).
        Wrote 2 parts to parts.
        Running the parts one after another is likely to take at most 11.5 min.

        """)
  })
}

test "a corpus that fits is one part" with scenarios {
  with_tool(() => {
    result = forecast_of("tally", "--smallest 10000 --split one")
    expect result.exit_code == 0 and result.stdout.ends_with("\nWrote 1 part to one.\n")
    expect scenarios.read_file("one/part-1.txt") == scenarios.read_file("news.txt")
  })
}

test "a sample that was saved stays, though the disk has no room for the parts" with scenarios {
  with_tool(() => {
    scenarios.main_host().edit_disk((edit disk) => { disk.free_bytes = 100_000 })
    result = forecast_of("fragile", "--save-sample keep.txt --split parts")
    expect result.exit_code == 2 and result.stdout.ends_with("Saved the sample to keep.txt.\n")
    expect result.stderr == "willitfit: \"parts\": the disk is full\n"
    expect new_names() == ["keep.txt"]
  })
}

test "of two runs that split into one folder, just one does" with scenarios {
  with_tool(() => {
    first = scenarios.start_command("--split out --smallest 2500 news.txt tally \{sample}")
    scenarios.wait(50ms)
    second =
      scenarios.start_command("--split out --largest 5000 --smallest 5000 news.txt tally \{sample}")
    expect [first.wait_for_exit(10m), second.wait_for_exit(10m)] == [1, 2]
    expect second.stdout().contains("Biggest sample") and not second.stdout().contains("Wrote")
    expect new_names() == ["out"] and part_names("out").size == 4
  })
}

test "nothing is written if no sample is likely to fit" with scenarios {
  flags = each("--save-sample tiny.txt", "--split tiny", "--save-sample tiny.txt --split tiny")
  with_tool(() => {
    result = forecast_of("tally", "{flags} --machine-memory 1K")
    expect result.exit_code == 1 and new_names() == []
    expect result.stdout.ends_with(
      "likely to fit: none.\nNothing was written, since no sample is likely to fit.\n"
    )
  })
}

test "with --csv, every run is given the header once, and its row doesn't count it" with scenarios {
  rows = List.filled_by(40, n => "{n},\"{"x".repeat(n % 9)}\nmore\"\n")
  with_tool(() => {
    write_file("t.csv", "id,text\n" + rows.join(""))
    report = run_command("--csv t.csv keep \{sample}").stdout
    expect report.starts_with("The corpus has 40 documents ({rows.join("").size} B).\n")
    for (sample, printed) in kept_samples(report) {
      members = rows.filter(row => sample.contains("\n{row}"))
      expect sample == "id,text\n" + members.join("")
      expect printed == "{members.size} {members.join("").size} B"
    }
  })
}

test "a header that's bigger than the sample makes no part smaller, or too big" with scenarios {
  header = "name,".repeat(100) + "\n"
  var rows = numbered_lines(21)
  rows[10] = "x".repeat(50) + "\n"
  expect not Draw.new(List.filled(21, Size(1)), 1).members(5).has(10)  // It isn't in the sample.

  with_tool(() => {
    write_file("t.csv", header + rows.join(""))
    result = run_command("--csv --split out --smallest 5 --largest 5 t.csv tally \{sample}")
    expect result.stdout.ends_with("""
      Biggest sample likely to fit: 5 documents (25 B).
      Wrote 5 parts to out.
      Too big to be likely to fit: part-3.csv (51 B).

      """)
    for index, part in [rows[..5], rows[5..10], rows[10..11], rows[11..16], rows[16..]] {
      expect scenarios.read_file("out/part-{index + 1}.csv") == header + part.join("")
    }
  })
}

test "a header takes room in the temporary folder" with scenarios {
  with_tool(() => {
    write_file("t.csv", "name,".repeat(6000) + "\n1\n")
    scenarios.main_host().edit_disk((edit disk) => { disk.free_bytes = 40_000 })
    expect run_command("--csv t.csv tally \{sample}").stdout
      .contains("no room for 1 document (2 B)")
  })
}

fn refusal(arguments: Str) -> Text {
  result = run_command(arguments)
  expect result.exit_code == 2 and result.stdout == ""
  result.stderr
}

// C2 A7 is § in UTF-8, and A7 is § in Latin-1.
table Byte | value: u8 {
  letter   | 'a'
  lead     | 0xc2
  section  | 0xa7
}

test "a marker divides a file at the lines that start with its bytes, or else is refused" (
  first: Byte,
  second: Byte?,
  starts: List<(Byte, Byte)>,
) with scenarios {
  marker = [some(first), second].filter_map(byte => byte?.value)
  lines = starts.map(((one, other)) => concat([[one.value, other.value], "\n"]))
  marked = lines.count(line => line.starts_with(marker))
  with_tool(() => {
    write_file("law.txt", concat(["top\n", lines.join([])]))
    arguments =
      "--largest 1 --starts-with {system.decode_file_name(marker)} law.txt tally /tmp/other"
    if marked == 0 {
      expect refusal(arguments).contains("no line of the corpus starts with")
    } else {
      expect run_command(arguments).stdout.starts_with("The corpus has {marked + 1} documents")
    }
  })
}

test "a command that names the corpus is refused, however it's spelled" with scenarios {
  word = each("./news.txt", "/here/news.txt", "texts/../news.txt", "--input=news.txt")
  with_tool(() => {
    expect refusal("news.txt sed -i 1d {word}").contains("would read the whole corpus")
  })
}

table Detour | text: Str {
  here       | "./"
  slashes    | ".//"
  below      | "texts/../"
  above      | "../here/"
}

data Spelling { is_absolute: Bool, detours: List<Detour> }

fn Spelling.of(self, name: Str) -> Text {
  start = if @is_absolute { "/here/" } else { "" }
  start + @detours.first_items(4).map(detour => detour.text).join("") + name
}

test "a command is refused just when one of its paths is the corpus's" (
  of_corpus: Spelling,
  in_command: Spelling,
  is_in_option: Bool,
  is_corpus: Bool,
) with scenarios {
  path = in_command.of(if is_corpus { "news.txt" } else { "texts/news.txt" })
  word = if is_in_option { "--input={path}" } else { path }
  with_tool(() => {
    result = run_command("--largest 1 {of_corpus.of("news.txt")} tally /tmp/other {word}")
    expect result.stderr.contains("would read the whole corpus") == is_corpus
    expect result.stdout.contains("Biggest sample") != is_corpus
  })
}

test "mistakes are explained before anything runs" with scenarios {
  with_tool(() => {
    write_file("empty.txt", "")
    expect refusal("news.txt").contains("a command to run is needed")
    expect refusal("news.txt --seed 2 wc").contains("options go before the corpus")
    expect refusal("news.txt wc news.txt").contains("would read the whole corpus")
    expect refusal("texts wc").contains("a folder can't be the standard input")
    expect refusal("--smallest 9 --largest 8 news.txt wc").contains("--smallest is above")
    expect refusal("--paragraphs --starts-with x news.txt wc").contains("not both")
    expect refusal("--memory-limit 0 news.txt wc").contains("a size above zero")
    expect refusal("--time-limit 0s news.txt wc").contains("above zero")
    expect refusal("empty.txt wc") == "willitfit: the corpus has no documents\n"
    expect refusal("nowhere wc") == "willitfit: \"nowhere\": no such file or folder\n"
  })
}

test "--csv is refused with another way to divide the corpus, or with no rows" with scenarios {
  with_tool(() => {
    write_file("h.csv", "id,text\n\n")
    expect refusal("--csv h.csv wc") == "willitfit: the corpus has no documents\n"
    expect refusal("--csv texts ls \{sample}").contains("in a folder each file is one document")
    expect refusal("--csv {each("--paragraphs", "--starts-with a")} news.txt wc")
      .contains("--csv can't be given with --paragraphs or --starts-with")
  })
}

test "a destination is refused before anything runs" with scenarios {
  option = each("--save-sample", "--split")
  with_tool(() => {
    expect refusal("{option} texts news.txt wc") == "willitfit: \"texts\" already exists\n"
    expect refusal("{option} no/out news.txt wc").contains("is in a folder that doesn't exist")
    expect refusal("{option} texts/out texts ls \{sample}").contains("is inside the corpus")
    expect refusal("--save-sample out --split ./out/ news.txt wc").contains("can't hold both")
    expect new_names() == []
  })
}
