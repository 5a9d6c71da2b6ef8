// Lets Ctrl-C, SIGTERM or SIGHUP stop a job that has something to clean up.
import sockets
import tasks
import unix

pub data Stopped {}

const time_to_clean_up = 5s

// Cancels `work` at a signal, and returns the signal if one came at any time before `work` ended.
pub fn watch<E>(work: fn() fails E) -> unix.SignalKind? fails E {
  (_, received) = sockets.until_signal([:int, :term, :hup], time_to_clean_up, work)
  received
}

// Work only learns of a signal when it waits, so a long computation has to ask.
pub fn check() fails Stopped {
  if not tasks.yield_now() { fail Stopped {} }
}
