// Prints from a task of its own, so that a reader who has stopped doesn't stop the work.
import exec { Exec }
import io
import net { Net }
import queue { Queue, Request, Response }
import tasks

// Keeps the memory bounded if the reader never comes back.
const max_backlog = 1000

pub type Report = news(Text) | warning(Text)

// The reports that haven't been written yet.
pub shared port Backlog = Queue<Report> { handle }

pub fn new_backlog() -> Queue<Report> { Queue.new(max_backlog) }

fn backlog(take request: Request<Report>) -> Response<Report> { Backlog.handle(request) }

// The backlog is full.
pub data Unread {}

// These never wait, and are for the work of `in_background`.
pub fn print(take text: Text) {
  if not queue.try_put(backlog, :news(text)) { fail Unread {} }
}

pub fn warn(take text: Text) {
  if not queue.try_put(backlog, :warning(text)) { fail Unread {} }
}

// An ordinary print would stop every task while the reader is blocked, so it's only a last resort.
// This opens a descriptor each time, so it's for rare use. There's nowhere to report its failure.
fn write_stderr(text: Str) {
  match Exec.standard_stream(:error) {
    :ok(stream) => _ = Net.write(stream, text)
    :failed(_) => io.print_error(text.trim_end())
  }
}

// The work still prints after a signal, and the reader then gets a few seconds to take that.
fn write_backlog() {
  while tasks.uncanceled(forever, () => queue.pop(backlog)) is :ok(report) {
    as_cleanup(() => match report {
      :news(text) => io.write_stdout(text)
      :warning(text) => write_stderr(text)
    })
  }
}

// Returns once all that the work printed has been written. A write that fails cancels the work, and
// this then fails when the work has ended.
pub fn in_background(work: fn() -> u8) -> u8 {
  (exit_code, _) = tasks.all(
    () => {
      exit_code = work()
      queue.close(backlog)
      exit_code
    },
    () => write_backlog(),
  )

  exit_code
}
