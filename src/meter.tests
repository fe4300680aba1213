import exec { FakeExec, FakeStreams, Script, Scripts }
import sim
import system { FakeDisk }
import unix { FakeProcess }

with Process = FakeProcess.new(),
  Exec, Scripts = FakeExec.new(),
  Net = FakeStreams.new(),
  Fs, Disk, FileInfo, FileControl = FakeDisk.new()

fn measure_script(script: Script) -> Measurement {
  sim.set_max_delay(0ms)  // The tests expect exact times.
  io.make_folders("/proc")
  Exec.register("script", script)
  run_job(Job { command: ["script"], limits: Limits { microseconds: 2_000_000, memory: 1 << 30 } })
}

test "a run that ends by itself has its time and the kernel's peak" {
  expect measure_script(Script { steps: [:sleep(1234ms)], resource_usage: (0, 0, 5_000_000) })
    == Measurement { ending: :completed, microseconds: 1_234_000, memory: 5_000_000 }
}

test "a run is killed at the time limit, even if it ignores signals" {
  expect measure_script(Script { steps: [:sleep(1h)], ignores_signals: true })
    == Measurement { ending: :stopped(:time), microseconds: 2_010_000, memory: 0 }
}

test "a failed run keeps the end of its errors" {
  steps: List<exec.ScriptStep> = [:stderr("noise\n".repeat(1000)), :stderr("KeyError\n")]
  measurement = measure_script(Script { code: 3, steps, resource_usage: (0, 0, 1) })
  expect measurement.ending == :failed("exited with code 3")
  expect measurement.errors.size == 2000 and measurement.errors.ends_with("noise\nKeyError\n")
}

test "a command that can't be started is a failed run" {
  expect measure_script(Script { runnable: false }).ending
    == :failed("couldn't be started: it isn't a program, or a script with a #! line")
}

const limits = Limits { microseconds: 10, memory: 100 }

expect exceeded(limits, 10, 100) is none
expect exceeded(limits, 11, 100) == :time
expect exceeded(limits, 11, 101) == :memory
