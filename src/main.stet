import cli
import io
import system
import tasks
import ./linux
import ./report
import ./roster { Roster }
import ./scheduler { Scheduler, Tid }

// Linux updates a running thread's counters as seldom as every 10 ms.
type Window = Duration where it >= 100ms, "must be at least 100ms"

// Measures a process's threads.
data Options {
  pid: Tid,
  window: Window = 1s,  // how long each measurement takes
}

Options is cli.Cli { pid as "PID" }

fn run(options: Options) {
  with Scheduler = linux.Process.find(options.pid) {
    var roster = Roster.new(0s)
    _ = tasks.sleep(options.window)
    roster.scan()
    Console.print(report.thread_table(roster.threads).trim_end())
  }
}

fn main() -> u8 {
  options = cli.read<Options>("corefit") catch e { return cli.report(e) }
  run(options) catch e {
    return io.report(1, "corefit: {system.unquoted_line(e.message)}")
  }

  0
}
