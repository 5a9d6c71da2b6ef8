// Lets Ctrl-C, SIGTERM or SIGHUP stop a job that has something to clean up.
//
// A job that saves a picture has two watches, one inside the other, and a signal reaches both:
// - The outer one, in ./main, lasts for the whole job. It decides what's said and how the program
//   ends. But it only tells of a signal once the job is over, too late to keep the old file.
// - The inner one, in ./saving, ends just before the swap, and decides whether the swap is made.
import sockets
import tasks
import unix

pub data Stopped {}

const time_to_clean_up = 5s

// Cancels `work` at a signal. It returns the work's result, and the signal if one came at any time
// before `work` ended.
pub fn watch<R, E>(work: fn() -> R fails E) -> (R, unix.SignalKind?) fails E {
  sockets.until_signal([:int, :term, :hup], time_to_clean_up, work)
}

// Work only learns of a signal when it waits, so a long computation has to ask.
pub fn check() fails Stopped {
  if not tasks.yield_now() { fail Stopped {} }
}

// Asking can take far longer than a row does, so a loop over rows only asks this often.
const rows_between_checks = 1024

// Call this for each row of a loop, or for each run of `count` rows.
pub inline fn check_at(row: Size, count: Size = 1) fails Stopped {
  if row % rows_between_checks + count >= rows_between_checks { check() }
}
