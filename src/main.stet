import cli
import io
import net { Net }
import sockets
import system
import tasks
import ./cpus { CpuSet }
import ./groups { Obstacle }
import ./linux
import ./output { Backlog, Unread }
import ./packing
import ./report
import ./roster { BadPlan, Roster }
import ./rules { Rule, Rules }
import ./scheduler { Scheduler, SystemError, Tid }
import ./syscalls { Syscalls }
import ./tuner { Settings, Tuner }
import ./usage
import ./verdict

// Every move comes down this one path, so the claims along it cover them all.
claim never uses Roster.restore_known except [Roster.restore]

claim never uses roster.move except [
  Roster.place,
  Roster.release,
  Roster.withdraw_ignored,
  Roster.restore_known,
]

claim never uses Scheduler.set_mask except [roster.move]
claim never uses linux.Process.move_thread except [Scheduler.set_mask]
claim never uses Syscalls.set_affinity except [linux.Process.move_thread]

type Percent = Int where 0 <= it < 100, "must be from 0 to 99"
type Span = Duration where it >= 0s, "can't be negative"

// Linux updates a running thread's counters as seldom as every 10 ms.
type Window = Duration where it >= 100ms, "must be at least 100ms"

// Assigns a running process's threads to processors, so that they spend less time queued.
// THREADS lists thread ids, names and prefixes, as in 412,imu,track-*
data Options {
  pid: Tid,
  cpus: CpuSet,            // the processors that it may use, as in 2-5,8
  apart: List<Rule>,       // no two of these threads share a processor
  together: List<Rule>,    // all of these threads share one processor
  protect: List<Rule>,     // keep other work away from these threads
  ignore: List<Rule>,      // leave these threads alone, unless another option matches them
  headroom: Percent = 20,  // how much of each processor to leave free
  tolerate: Percent = 1,   // do nothing while the total queueing is below this
  window: Window = 1s,     // how long each measurement takes
  settle: Span = 10s,      // how long a thread stays put after a move
  duration: Span?,         // exit after this long
  dry_run: Bool,           // measure once, print a placement and change nothing
}

Options is cli.Cli {
  pid as "PID",
  cpus as "--cpus LIST",
  apart as "--apart THREADS",
  together as "--together THREADS",
  protect as "--protect THREADS",
  ignore as "--ignore THREADS",
  headroom as "--headroom PERCENT",
  tolerate as "--tolerate PERCENT",
  duration as "--for TIME"
}

fn Options.settings(self) -> Settings {
  claim result.rules.ignore == @ignore

  Settings {
    rules: Rules {
      allowed: @cpus,
      apart: @apart,
      together: @together,
      protect: @protect,
      ignore: @ignore,
    },
    capacity: (100 - @headroom) * usage.one_percent,
    tolerance: @tolerate * usage.one_percent,
    window: @window,
  }
}

fn complain(message: Str) -> u8 { io.report(1, "corefit: {system.unquoted_line(message)}") }

// Refuses rules that can't be met by the threads that there are now.
fn first_scan(options: Options) -> Roster {
  linux.require_online(options.cpus)
  rules = options.settings().rules
  roster = Roster.new(options.settle, rules.exclusion())
  for selector in rules.unmatched_selectors(roster.everyone()) {
    _ = complain("warning: no thread matches {selector} yet")
  }

  _ = packing.pack(rules, roster.threads, roster.outside.on(rules.allowed), _ => false)
  roster
}

fn dry_run(options: Options) {
  claim Scheduler.set_mask never called

  var roster = first_scan(options)
  if not tuner.measure(edit roster, options.window) {
    fail SystemError { message: "the process ended before it was measured" }
  }

  if roster.outside.warning(options.cpus) is some(warning) { _ = complain("warning: {warning}") }
  settings = options.settings()
  if roster.exited.excess(settings.rules) is some(running) {
    _ = complain("warning: {report.exits(running)}")
  }

  placement = tuner.propose(settings, roster)
  for at in tuner.without_headroom(settings, roster, placement) {
    _ = complain("warning: {report.no_headroom(roster.threads[at], placement[at])}")
  }

  plan = report.proposal(settings.rules, roster, placement)
  io.write_stdout(plan + report.outside_loads(roster.outside, options.cpus))
}

const unread_output = "can't write the output: nobody is reading it"

// Returns what went wrong, if anything. It doesn't fail, so its caller always restores the threads.
fn tune(options: Options, edit roster: Roster) -> Text? {
  proved require roster.has_no_trial()
  claim never uses Scheduler.set_mask except [Tuner.run]
  claim never uses Roster.restore

  // A write can block for good, and would leave a trial unjudged or a broken rule unrepaired.
  claim never uses Stdout
  claim never uses Stderr
  claim never uses Console
  claim never uses Log
  claim never uses Net

  started_at = Clock.monotonic()
  settings = options.settings()
  var tuner = Tuner.new(settings)
  tasks.limit_waits(options.duration else forever, () => {
    output.print(report.opening(options.pid, roster.everyone()))
    tuner.run(edit roster, event => {
      text = report.event(settings.rules, event, Clock.monotonic() - started_at)
      if event is :warning(_) { output.warn(text) } else { output.print(text) }
    })
  }) catch e {
    return match e {
      Unread(_) => unread_output
      SystemError(error) => error.message
      Obstacle(obstacle) => "{obstacle}"
      BadPlan(fault) => "internal error: a placement was refused ({fault})"
    }
  }

  none
}

fn tune_and_restore(options: Options, edit roster: Roster) -> u8 {
  proved require roster.has_no_trial()

  // However the tuning ends, the threads are restored, and an error there isn't hidden.
  claim tune returned _
  claim after tune returned _ { Roster.restore returned _ }
  claim if result == 0 {
    every Roster.restore returned restored { restored.errors.is_empty() }
  }

  // The restore doesn't wait for threads to settle, so nothing is placed after it.
  claim before tune(_, _) { not Roster.restore called }
  claim never uses Scheduler.set_mask except [tune, Roster.restore]

  with Backlog = output.new_backlog() {
    output.in_background(() => {
      problem = tune(options, edit roster)
      restored = roster.restore()
      if problem is some(message) { _ = complain(message) }
      for error in restored.errors { _ = complain("while restoring: {error.message}") }
      if problem is not none or not restored.errors.is_empty() { return 1 }

      closing = report.closing(restored.moves, has_ended: roster.has_ended())
      output.print(closing) catch _ { return complain(unread_output) }
      0
    }) catch e {
      complain("can't write the output: {e.unquoted()}")
    }
  }
}

// Cancels the work when a signal asks corefit to stop. Ctrl-C is read from a queue, because under
// `until_signal` a second one would kill the program before it had restored the threads. So are
// SIGUSR1 and SIGUSR2, which `until_signal` can't catch.
fn until_stopped<E>(work: fn() -> u8 fails E) -> u8 {
  // This is never read or closed, so a repeat that comes after the work can't change the exit code.
  // The runtime already drops a repeat of the other three.
  _ = sockets.Signals.open_queue([:quit, :xcpu, :usr1, :usr2])

  (exit_code, _) = sockets.until_signal([:term, :hup, :quit, :xcpu], 30s, () => {
    sockets.receive_signals([:int, :usr1, :usr2], interrupts => {
      tasks.cancel_when(work, () => { _ = interrupts.next() })
    })
  })

  exit_code
}

fn run(options: Options) -> u8 {
  // The threads are those of the process that was asked for.
  claim before linux.Process.find(pid) { pid == options.pid }

  // The rules and the settling time that moves are checked against are the command line's.
  claim before Roster.place(roster, rules, _, _) {
    rules.allowed == options.cpus
      and rules.apart == options.apart
      and rules.together == options.together
      and rules.protect == options.protect
      and roster.settling_time == options.settle
  }

  claim before Roster.release(roster) { roster.settling_time == options.settle }

  // So are the threads that each step leaves out of its totals, its verdict and its placements.
  claim before Tuner.step(_, roster) { roster.exclusion == options.settings().rules.exclusion() }

  // So are the headroom that the planner is asked to leave, and the queueing that's tolerated.
  claim before packing.Packing.move_for_headroom(_, capacity) {
    capacity * 100 == (100 - options.headroom) * usage.whole_cpu
  }

  claim before packing.Packing.steer_forced_moves(_, capacity) {
    capacity * 100 == (100 - options.headroom) * usage.whole_cpu
  }

  claim before packing.Packing.move_for_protection(_, capacity) {
    capacity * 100 == (100 - options.headroom) * usage.whole_cpu
  }

  claim before Roster.place(roster, _, _, is_trial) {
    if is_trial {
      verdict.total_queued(roster.threads) * 100 >= options.tolerate * usage.whole_cpu
    }
  }

  // Unless * is ignored, no trial starts on a window in which threads that exited did much.
  claim before Roster.place(roster, _, _, is_trial) {
    if is_trial { roster.exited.allows_trials(options.settings().rules) }
  }

  // There's one roster, so its records aren't lost by starting afresh.
  claim Roster.new.calls.size <= 1

  // A dry run moves nothing, and any other only moves threads on its way to restoring them.
  claim if options.dry_run { tune_and_restore never called }
  claim never uses Scheduler.set_mask except [tune_and_restore]
  claim tune_and_restore.calls.size <= 1
  claim if succeeds and not options.dry_run { tune_and_restore returned result }

  with Scheduler = linux.Process.find(options.pid) {
    if options.dry_run {
      dry_run(options)
      return 0
    }

    linux.lock_process(options.pid)
    until_stopped(() => {
      var roster = first_scan(options)
      tune_and_restore(options, edit roster)
    })
  }
}

fn main() -> u8 {
  claim before run(options) {
    any cli.read<Options>(_, _, _, _, _) returned given { given == options }
  }

  claim if result == 0 { run never called or run returned 0 }

  options = cli.read<Options>("corefit") catch e { return cli.report(e) }
  run(options) catch e {
    match e {
      io.Error(error) => complain("can't write the output: {error.unquoted()}")
      SystemError(error) => complain(error.message)
      Obstacle(obstacle) => complain("{obstacle}")
    }
  }
}
