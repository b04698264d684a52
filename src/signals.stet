// The signals that end a hunt early, just as its time limit would.
import sockets { SignalQueue }
import tasks
import unix { SignalKind }
import ./saving { time_to_stop }

// SIGHUP comes when the terminal is closed. Under nohup, it stays ignored.
const stop_signals: List<SignalKind> = [:int, :term, :hup]

// `until_signal` ends work that's stuck in a wait or a print. The queue is for a script's `&`,
// which starts a program with SIGINT ignored, so that `until_signal` wouldn't hear it.
pub fn with_stop_signals<E>(work: fn(SignalQueue) -> u8 fails E) -> u8 {
  (exit_code, _) = sockets.until_signal(
    stop_signals,
    time_to_stop,
    () => sockets.receive_signals(stop_signals, work),
  )

  exit_code
}

pub fn is_signaled(queue: SignalQueue) -> Bool {
  queue.next(wait: 0s) is not none or tasks.is_canceled()
}
