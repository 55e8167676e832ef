// Turns each signal that would end the process into a cancel, so that the work can still report.
import sockets
import tasks
import unix { SignalKind }

const time_to_report = 10m

// `until_signal` takes only these. The others have to be read from a queue.
const requests: List<SignalKind> = [:int, :term, :hup, :quit, :xcpu]

const others: List<SignalKind> = SignalKind.all.filter(
  signal => signal.can_be_received and ends_process(signal) and not requests.has(signal)
)

fn ends_process(signal: SignalKind) -> Bool {
  signal is not (:chld | :cont | :tstp | :ttin | :ttou | :urg | :winch)
}

// Returns the work's exit code, and the signal that canceled it, if any.
pub fn until_signal(work: fn() -> u8) -> (u8, SignalKind?) {
  ((exit_code, other), request) =
    sockets.until_signal(requests, time_to_report, () => until_other(work))
  (exit_code, request else other)
}

fn until_other(work: fn() -> u8) -> (u8, SignalKind?) {
  sockets.receive_signals(others, queue => {
    var received: SignalKind? = none
    exit_code =
      tasks.cancel_when_with(edit received, work, (edit signal) => { signal = queue.next() })
    (exit_code, received)
  })
}
