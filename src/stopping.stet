// Lets Ctrl-C, SIGTERM or SIGHUP stop a job that has something to clean up.
import sockets
import tasks
import unix

pub data Stopped {}

const time_to_clean_up = 5s

// Cancels `work` at a signal, and returns the signal if one came at any time before `work` ended.
pub fn watch<E>(work: fn() fails E) -> unix.SignalKind? fails E {
  (_, received) = sockets.until_signal([:int, :term, :hup], time_to_clean_up, work)
  received
}

// Work only learns of a signal when it waits, so a long computation has to ask.
pub fn check() fails Stopped {
  if not tasks.yield_now() { fail Stopped {} }
}

// Asking can take far longer than a row does, so a loop over rows only asks this often.
const rows_between_checks = 1024

// Call this for each row of a loop, or for each run of `count` rows.
pub inline fn check_at(row: Size, count: Size = 1) fails Stopped {
  if row % rows_between_checks + count >= rows_between_checks { check() }
}
