// Runs the real main on the simulated machine of machine.tests. The tests here are of the command
// line and of what's refused at the start, and the main_*.tests files have the rest.
import server/scenarios { CommandResult, run_command, write_file }
import ./machine {
  FakeSyscalls, affinity_calls, start_colliding_trackers, start_tuning, write_idle_times,
  write_status, write_thread,
}
import ./scheduler { Scheduler }
import ./simulated { FakeProcess }

with Syscalls = FakeSyscalls {}, Scheduler = FakeProcess.new()

pub fn on_machine(scene: fn()) {
  scenarios.run(main, autostart: false, () => {
    write_file("/sys/devices/system/cpu/online", "0-3\n")
    scene()
  })
}

// The main thread has exited, and two trackers carry on. Other work keeps every processor busy.
pub fn with_starved_trackers(scene: fn()) {
  on_machine(() => {
    write_idle_times([0, 0, 0, 0])
    write_thread(70, "main", state: "Z")
    write_thread(71, "track-left")
    write_thread(100, "track-right")
    scene()
  })
}

fn refusal(message: Str) -> CommandResult {
  CommandResult { exit_code: 1, stderr: "corefit: {message}\n" }
}

test "--help shows --ignore" with scenarios {
  with_starved_trackers(() => {
    expect run_command("--help").stdout.contains("--ignore THREADS")
  })
}

test "refuses options that are out of range" with scenarios {
  options = each("", "--cpus 3-1", "--cpus 0 --headroom 100", "--cpus 0 --window 0s")
  with_starved_trackers(() => { expect run_command("70 {options}").exit_code == 2 })
}

test "says what range --tolerate and --window have" with scenarios {
  (option, message) = each(
    ("--tolerate 100", "--tolerate: must be from 0 to 99"),
    ("--window 99ms", "--window: must be at least 100ms"),
  )

  with_starved_trackers(() => {
    expect run_command("70 --cpus 1-2 {option}")
      == CommandResult { exit_code: 2, stderr: "corefit: {message} (see --help)\n" }
  })
}

test "accepts options at the ends of their ranges" with scenarios {
  on_machine(() => {
    start_colliding_trackers()
    process = start_tuning("--cpus 1-2 --tolerate 99 --headroom 99 --window 100ms --for 0s")
    expect process.wait_for_exit(1s) == 0
    expect process.stdout() == "watching 3 threads of process 70\nrestored 0 threads\n"
  })
}

test "--protect and --ignore are read, refused and warned about as --apart is" with scenarios {
  name = each("--protect", "--ignore")
  with_starved_trackers(() => {
    for option in ["{name}=", "{name} abcdefghijklmnop"] {
      result = run_command("70 --cpus 2-3 {option}")
      expect result.exit_code == 2 and result.stderr.contains("must list thread ids")
    }

    result = run_command("70 --cpus 2-3 {name} trak-* {name} 9 --dry-run")
    expect result.exit_code == 0
    expect result.stderr == """
      corefit: warning: no thread matches trak-* yet
      corefit: warning: no thread matches 9 yet

      """
  })
}

test "refuses what it can't do, before it changes anything" with scenarios {
  with_starved_trackers(() => {
    expect run_command("9 --cpus 0") == refusal("there's no process 9")
    expect run_command("70 --cpus 3-4")
      == refusal("processor 4 isn't online (this machine has 0-3)")
    expect run_command("70 --cpus 0 --apart track-*")
      == refusal("--apart track-* needs 2 processors")
    expect run_command("70 --cpus 0-1 --apart track-* --together 71,100")
      == refusal("--apart track-* covers two threads that have to be together")
    Syscalls.lock_process.answer_next(false)
    expect run_command("70 --cpus 0") == refusal("another corefit is tuning process 70")
    write_status(70, "0-3", process: 60)
    expect run_command("70 --cpus 0") == refusal("70 is a thread of process 60")
    expect affinity_calls() == ""
  })
}

test "refuses rules that can each be met, but not all at once" with scenarios {
  on_machine(() => {
    for at, name in ["a", "b", "c"] { write_thread(70 + at, name, state: "S") }
    expect run_command("70 --cpus 1-2 --apart a,b --apart b,c --apart a,c")
      == refusal("the allowed processors are too few to meet all the rules at once")
    expect affinity_calls() == ""
  })
}
