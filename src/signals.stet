// Ends a run at SIGINT, SIGTERM or SIGHUP, as soon as it has cleaned up.
//
// `sockets.until_signal` would wait for all of the work, but a search or a blocked write doesn't
// notice a cancel.
import sockets { Signals }
import tasks
import unix { SignalKind }

// A signal cancels `work`, and ends the program once either function has returned. Main's own core
// has to be free to notice it. A signal that was ignored at the start, as under nohup, stays
// ignored.
pub fn end_at_signal<E>(work: fn() fails E, wait_for_cleanup: concurrent fn()) {
  :held(level, _) = Signals.catch([:int, :term, :hup], false, forever.ms()) else return work()
  tasks.cancel_when(
    () => tasks.cancel_when(work, () => { _ = Signals.received(level, forever.ms()) }),
    () => {
      :ok(signal) = Signals.received(level, forever.ms()) else return
      wait_for_cleanup()
      end_by(signal)
    },
  ) catch failure {
    release(level)
    fail failure
  }

  release(level)
}

fn release(level: Int) {
  if Signals.release(level, false) is some(signal) { end_by(signal) }
}

fn end_by(signal: SignalKind) {
  Signals.exit_with_signal(signal)
  tasks.quit(signal.exit_code())
}
