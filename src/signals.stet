// Turns a signal that would end the program into a cancel, so that the work can remove its sample.
import sockets
import tasks
import unix { SignalKind }
import ./processes

// The signals for `sockets.until_signal`. The others are read from a queue. That includes Ctrl-C,
// since `until_signal` lets a second one end the program in the middle of a removal.
const stop_requests: List<SignalKind> = [:term, :hup, :quit, :xcpu]

// These don't end a program.
const harmless: List<SignalKind> = [:winch, :chld, :cont, :tstp]

// Returns the exit code of `work`. After a signal, the program ends by that signal instead.
pub fn cancel_on_signal(grace: Duration, work: fn() -> u8) -> u8 {
  // Unlike `until_signal`, a queue would catch a signal that the user had chosen to ignore.
  ignored = processes.ignored_signals(Process.pid())
  others = SignalKind.all.filter(kind => {
    kind.can_be_received
      and not (stop_requests.has(kind) or harmless.has(kind) or ignored.has(kind))
  })

  ((exit_code, other), request) = sockets.until_signal(stop_requests, grace, () => {
    sockets.receive_signals(others, queue => tasks.race(work, () => queue.next()))
  })

  if (request else other) is some(signal) { Signals.exit_with_signal(signal) }
  exit_code
}
