import cli
import io
import system
import unicode
import ./linux
import ./scheduler { Scheduler, Tid }

// Lists a process's threads.
data Options { pid: Tid }

Options is cli.Cli { pid as "PID" }

fn run(options: Options) {
  with Scheduler = linux.Process.find(options.pid) {
    rows: List<List<Text>> =
      scheduler.scan([]).map(thread => ["{thread.id.tid}", thread.name, "{thread.mask}"])
    Console.print(unicode.format_table(rows, []).trim_end())
  }
}

fn main() -> u8 {
  options = cli.read<Options>("corefit") catch e { return cli.report(e) }
  run(options) catch e {
    return io.report(1, "corefit: {system.unquoted_line(e.message)}")
  }

  0
}
