// Prints from a task of its own, so that a reader who has stopped doesn't stop the work.
import io
import queue { Queue, Request, Response }
import tasks

// Keeps the memory bounded if the reader never comes back.
const max_backlog = 1000

// The reports that haven't been written yet.
pub shared port Backlog = Queue<Text> { handle }

pub fn new_backlog() -> Queue<Text> { Queue.new(max_backlog) }

fn backlog(take request: Request<Text>) -> Response<Text> { Backlog.handle(request) }

// The backlog is full.
pub data Unread {}

// It never waits, and is for the work of `in_background`.
pub fn print(take report: Text) {
  if not queue.try_put(backlog, report) { fail Unread {} }
}

// The work still prints after a signal, and the reader then gets a few seconds to take that.
fn write_backlog() {
  while tasks.uncanceled(forever, () => queue.pop(backlog)) is :ok(report) {
    as_cleanup(() => io.write_stdout(report))
  }
}

// Returns once all that the work printed has been written. A write that fails cancels the work, and
// this then fails when the work has ended.
pub fn in_background(work: fn() -> u8) -> u8 {
  (exit_code, _) = tasks.all(
    () => {
      exit_code = work()
      queue.close(backlog)
      exit_code
    },
    () => write_backlog(),
  )

  exit_code
}
