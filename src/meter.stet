// Runs the command once under limits, and measures it.
//
// Linux starts a child's peak memory at its parent's, and this program's index of a large corpus
// would hide most scripts' peaks. So each run is started by a fresh, small copy of this program,
// the *meter*, which is given a Job as its arguments and prints a Measurement.
import exec
import io
import json { Json }
import net
import tasks
import unix
import ./processes { Gauge }
import ./runs { Ending }

const flag = "--internal-meter"

const poll_interval = 10ms
const error_bytes_kept = 2000

pub data Limits is Json { microseconds: Int, memory: Int }
pub data Job { command: List<Text>, limits: Limits }

// The command's words stay apart, since Linux limits any one argument to 128 KiB.
fn Job.arguments(self) -> List<Text> {
  start: List<Text> = [flag, json.encode(@limits)]
  start + @command
}

// Returns none unless this program was started as a meter.
pub fn job_to_serve() -> Job? {
  arguments = Env.args().map(argument => "{argument}")
  [first, encoded_limits, _, ..] = arguments else return none
  if first != flag { return none }

  limits = json.decode<Limits>(encoded_limits) catch _ { return none }
  Job { command: arguments[2..], limits }
}

// `errors` is the end of the command's standard error.
pub data Measurement is Json { ending: Ending, microseconds: Size, memory: Size, errors: Text = "" }

pub type MeterFailed { reason: Text }

MeterFailed is Shown {
  fn text(self) -> LogLine { "a run couldn't be measured: {@reason}" }
}

// Runs `command` with the file `input` as its standard input, and discards its output.
pub fn measure(command: [Text], input: Path?, limits: Limits) -> Measurement {
  claim before exec.run(_, start) { start.group is :tree(_) }

  options = exec.Start {
    input: if input is some(file) { :file(file, :read) } else { :discard },
    group: :tree(0s),
  }

  arguments = Job { command, limits }.arguments()
  meter = exec.run(exec.any_program("/proc/self/exe", arguments), options) catch e {
    fail MeterFailed { reason: "{e}" }
  }

  output = meter.output_if_ok()
    else fail MeterFailed { reason: "code {meter.code()}: {meter.error.utf8_lossy().trim()}" }

  json.decode<Measurement>(output) catch e { fail MeterFailed { reason: "{e}" } }
}

// The meter's main.
pub fn serve(job: Job) -> u8 {
  io.write_stdout(json.encode(run_job(job))) catch e { return io.report(2, "{e}") }
  0
}

fn run_job(job: Job) -> Measurement {
  claim before exec.start(_, start) { start.group == :tree(0s) }
  claim before exceeded(limits, _, _) { limits == job.limits }

  // As a tree, the command takes every process that it started with it when it ends or is killed.
  options = exec.Start { input: :inherit, output: :discard, error: :pipe, group: :tree(0s) }
  var gauge = Gauge.new(Process.pid())
  started = Clock.monotonic()
  child = match exec.start(exec.any_program(job.command[0], job.command[1..]), options) {
    :started(child) => child
    :not_runnable => return not_started("it isn't a program, or a script with a #! line")
    :failed(reason) => return not_started("{reason.error()}")
  }

  error_stream = Exec.stream(child, :error) else panic("standard error is a pipe")
  (measurement, errors) =
    tasks.all(() => watch(child, edit gauge, started, job.limits), () => read_tail(error_stream))

  Measurement { ..measurement, errors }
}

fn not_started(reason: Str) -> Measurement {
  Measurement { ending: :failed("couldn't be started: {reason}"), microseconds: 0, memory: 0 }
}

// The memory limit is enforced by polling, since a limit on address space would break the many
// runtimes that reserve far more than they use, and would look like any other failure.
fn watch(
  child: exec.Child,
  edit gauge: Gauge,
  started: MonotonicTime,
  limits: Limits,
) -> Measurement {
  // Each reading is held against the limits, and the first that's over one ends the command.
  claim before Gauge.take_reading(_) {
    exceeded.calls.size == Gauge.take_reading.calls.size and not exceeded returned some(_)
  }

  claim if succeeds {
    after exceeded(_, _, _) returned some(_) {
      result.ending is :stopped(_) and exec.stop(_, :kill) called
    }
  }

  // Only a command that exited with 0 by itself gives a curve a point.
  claim if succeeds and result.ending is :completed {
    exec.wait_for_end returned :exited(0) and exec.stop never called
  }

  var pause = poll_interval
  while tasks.limit_waits(pause, () => Exec.wait_without_reaping(child)) is :timed_out {
    now = Clock.monotonic()
    gauge.take_reading()
    microseconds = (now - started).micros()
    if exceeded(limits, microseconds, gauge.peak) is some(resource) {
      _ = exec.stop(child, :kill, 0s)
      return Measurement { ending: :stopped(resource), microseconds, memory: gauge.peak }
    }

    // Readings of a huge command are slow, and mustn't take much of a core away from it.
    pause = max(poll_interval, (Clock.monotonic() - now) * 4)
  }

  microseconds = (Clock.monotonic() - started).micros()
  memory = max(gauge.peak, kernel_peak(child))
  Measurement { ending: ending_of(exec.wait_for_end(child)), microseconds, memory }
}

fn exceeded(limits: Limits, microseconds: Int, memory: Int) -> runs.Resource? {
  claim (result is none) == (microseconds <= limits.microseconds and memory <= limits.memory)

  if memory > limits.memory { return :memory }
  if microseconds > limits.microseconds { :time } else { none }
}

// The kernel's exact peak for the largest single process, which polling could miss. It's hidden if
// it's below the meter's own, of about 2 MB, so that's the least that a run can measure.
fn kernel_peak(child: exec.Child) -> Int {
  if Exec.resource_usage(child) is :ok(_, _, some(peak)) { return peak }
  :ok(_, _, own_peak) = Process.resource_usage() else panic("getrusage can't fail")
  own_peak
}

fn ending_of(result: exec.StopResult) -> Ending {
  match result {
    :exited(0) => :completed
    :exited(code) => :failed("exited with code {code}")
    :killed(9) => :failed("was killed, perhaps because the machine ran out of memory")
    :killed(signal) => :failed("was ended by signal {signal}")
    :gone | :timed_out => panic("the child has exited, and only this task waits for it")
  }
}

fn read_tail(stream: net.ConnId) -> Text {
  var tail = List<u8>()
  while Net.read(stream, edit tail, 1 << 16) is :ok(_) {
    if tail.size > error_bytes_kept { tail.remove_range(0, tail.size - error_bytes_kept) }
  }

  tail.into_text_lossy()
}
