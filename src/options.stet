// The command line, and the plan that follows from it.
import cli
import settings
import system
import ./corpus { Corpus }
import ./destination { Destination, Kind }
import ./documents { Format }
import ./keep { Request }
import ./meter { Limits }
import ./samples
import ./survey { Plan, names_sample }
import ./verdict { Capacity }

// Runs COMMAND on growing samples of CORPUS, and forecasts the time and memory of the full run.
//
// CORPUS is a folder with a document in each file, or one file of many documents. In COMMAND,
// {sample} stands for a sample's path. Without it, the sample is the standard input.
// Options go before CORPUS.
pub data Options {
  corpus: cli.File,
  command: cli.Rest,
  paragraphs: Bool,      // in a single file, a document is a paragraph and not a line
  starts_with: Marker?,  // in a single file, a document begins at each line that starts with this
  // in a single file, a document is a CSV row, and every sample and part begins with the header
  csv: Bool,
  time_limit: TimeSpan = 60s,  // stop a run after this long
  // stop a run that uses more, such as 2G (half of what's free by default)
  memory_limit: ByteCount?,
  smallest: Documents?,  // documents in the first sample (up to 10 by default)
  largest: Documents?,  // documents in the last sample (a quarter of the corpus by default)
  machine_memory: ByteCount?,  // the memory that the full run may use (what's free by default)
  deadline: TimeSpan?,  // the time that the full run may take, such as 8h (no limit by default)
  seed: Int = 1,  // chooses the samples
  save_sample: cli.File?,  // afterward, write the biggest sample that's likely to fit here
  parts_folder: cli.File?,  // afterward, write the corpus here, in parts no bigger than that sample
}
  where not (paragraphs and starts_with is not none),
    "give --paragraphs or --starts-with, not both",
    not (csv and (paragraphs or starts_with is not none)),
    "--csv can't be given with --paragraphs or --starts-with"

pub Options is cli.Cli {
  corpus as "CORPUS"
  command as "COMMAND"
  starts_with as "--starts-with TEXT"
  machine_memory as "--machine-memory SIZE"
  memory_limit as "--memory-limit SIZE"
  save_sample as "--save-sample PATH"
  parts_folder as "--split FOLDER"
}

type Documents = Int where it >= 1
type Marker = Text where not it.is_empty(), "can't be empty"
type TimeSpan = Duration where it > 0s, "has to be above zero"

pub data ByteCount { bytes: Int }

ByteCount is Shown, FromText {
  misfit = "must be a size above zero, such as 500M or 2G"

  fn text(self) -> Text { "{@bytes}" }

  fn read(text: Str) -> ByteCount? {
    bytes = try settings.SizeBase.binary.parse_size(text)
    if bytes > 0 { ByteCount { bytes } } else { none }
  }
}

pub table Mistake | message: LogLine {
  no_command      | "a command to run is needed after the corpus"
  late_option     | "options go before the corpus"
  folder_as_input | "a folder can't be the standard input, so write \{sample} in the command"
  names_corpus    | "the command would read the whole corpus. Write \{sample} in its place"
  reversed_sizes  | "--smallest is above --largest"
}

pub fn Options.format(self) -> Format? {
  if @csv { return :rows }
  if @starts_with is some(marker) { return :marker(system.raw_name_bytes(marker)) }
  if @paragraphs { :paragraphs } else { none }
}

pub fn Options.command_words(self, working_folder: Str) -> List<Text> {
  var words = @command.texts()
  if words.first() == "--" { words.remove(0) }

  program = words.first() else fail Mistake.no_command
  if program.starts_with("-") { fail Mistake.late_option }

  names_corpus = words[1..].any(word => names_path(word, @corpus.text(), working_folder))
  if names_corpus and not names_sample(words) { fail Mistake.names_corpus }
  words
}

// Whether the word is the path, or gives it as a value, as `--input=PATH` does.
fn names_path(word: Str, path: Str, working_folder: Str) -> Bool {
  wanted = resolve(path, working_folder)
  resolve(word, working_folder) == wanted
    or (word.cut('=') is (_, some(value)) and resolve(value, working_folder) == wanted)
}

// Returns the names that lead to `path` from the root. It follows no link, since this program may
// not look at the command's other files.
fn resolve(path: Str, working_folder: Str) -> List<Text> {
  absolute: Text = if path.starts_with("/") { path } else { "{working_folder}/{path}" }
  var names = List<Text>()
  for name in absolute.split('/') {
    match name {
      "" | "." => {}
      ".." => _ = names.pop()
      else => names.push(name)
    }
  }

  names
}

pub fn Options.plan(self, command: [Text], corpus: Corpus, available_memory: Int) -> Plan {
  claim if succeeds {
    every i in 1..result.sizes.size { result.sizes[i - 1] < result.sizes[i] }
  }

  if corpus.is_folder() and not names_sample(command) { fail Mistake.folder_as_input }
  if @smallest is some(low) and @largest is some(high) and low > high {
    fail Mistake.reversed_sizes
  }

  total = corpus.lengths.size
  largest = min(@largest else max(samples.default_largest(total), @smallest else 1), total)
  smallest = min(@smallest else samples.default_smallest(largest), largest)
  Plan {
    command,
    sample_name: sample_name(@corpus.text()),
    sizes: samples.sizes(smallest, largest),
    limits: Limits {
      microseconds: @time_limit.micros(),
      memory: @memory_limit?.bytes else available_memory / 2,
    },
  }
}

pub fn Options.capacity(self, available_memory: Int) -> Capacity {
  Capacity {
    memory: F64(@machine_memory?.bytes else available_memory),
    seconds: if @deadline is some(deadline) { deadline.float_seconds() } else { none },
  }
}

// Fails if what the user asks to keep couldn't be written there.
pub fn Options.request(self, corpus: Corpus) -> Request {
  kind: Kind = if corpus.is_folder() { :folder } else { :file }
  sample = @destination(@save_sample, kind)
  parts = @destination(@parts_folder, :folder)
  if sample is some(one) and parts is some(other) { one.check_apart_from(other) }
  Request { sample, parts, extension: extension_of(@corpus.text()) }
}

fn Options.destination(self, place: cli.File?, kind: Kind) -> Destination? {
  Destination.new((try place).setting(), kind, @corpus.path())
}

fn sample_name(corpus_path: Str) -> Text { "sample{extension_of(corpus_path)}" }

// Keeps the corpus's extension, which a script may go by, but nothing that a shell would interpret.
fn extension_of(corpus_path: Str) -> Text {
  (_, some(extension)) = corpus_path.cut_last('.') else return ""
  is_plain = extension.bytes.all(c => c.is_letter() or c.is_digit() or c is '_' | '-')
  if is_plain and not extension.is_empty() { ".{extension}" } else { "" }
}

expect sample_name("my texts/news.2020.jsonl") == "sample.jsonl"
expect sample_name("train.de-en") == "sample.de-en"
expect sample_name(each("news", ".", "../texts", "v1.2/texts/", "a.b c")) == "sample"

test "an extension is kept just when it has only ASCII letters, digits, _ and -" {
  allowed = "abcdefghijklmnopqrstuvwxyzABCDEFGHIJKLMNOPQRSTUVWXYZ0123456789_-"
  byte = u8(each(1..256))
  if byte == '.' { return }

  extension = each(".{Char(byte)}", ".a{Char(byte)}z")
  expect extension_of("train{extension}") == if allowed.bytes.has(byte) { extension } else { "" }
}
