// Runs the whole program with --dry-run, and checks its table and its warnings.
import server/scenarios { run_command, wait, write_file }
import ./machine {
  FakeSyscalls, affinity_calls, jobs_ran, masks_after, remove_from_proc, start_colliding_trackers,
  start_headset, start_headset_with_audio, start_job_runner, start_tuning,
}
import ./main { on_machine, with_starved_trackers }
import ./scheduler { Scheduler }
import ./simulated { FakeProcess }
import ./syscalls { Syscalls }

with Syscalls = FakeSyscalls {}, Scheduler = FakeProcess.new()

fn dry_run_with_audio(options: Str, audio_cpu: Str = "0") -> Text {
  start_headset_with_audio(audio_cpu)
  process = start_tuning("{options} --dry-run")
  _ = masks_after(1s)
  expect process.wait_for_exit(1s) == 0
  process.stdout()
}

test "a dry run lists the living threads and a plan, and changes nothing" with scenarios {
  with_starved_trackers(() => {
    result = run_command("70 --cpus 2-3 --apart track-*,imu --dry-run")
    expect result.stderr == "corefit: warning: no thread matches imu yet\n"
    expect result.stdout == """
      TID  NAME         RUNNING  QUEUED  CPUS  PLAN
       71  track-left      0.0%  100.0%  0-3   2
      100  track-right     0.0%  100.0%  0-3   3
      cpu 2: 100.0% outside load
      cpu 3: 100.0% outside load

      """
    expect affinity_calls() == ""
  })
}

test "a dry run fails if the process ends before it's measured" with scenarios {
  on_machine(() => {
    start_colliding_trackers()
    process = start_tuning("--cpus 1-2 --dry-run")
    wait(500ms)
    remove_from_proc("/proc/70")
    expect process.wait_for_exit(1s) == 1
    expect process.stdout() == ""
    expect process.stderr() == "corefit: the process ended before it was measured\n"
  })
}

test "a dry run's table and warnings don't pass on an escape in a name" with scenarios {
  on_machine(() => {
    start_colliding_trackers(second: "cam\u{1b}[2J")
    process = start_tuning("--cpus 1 --protect cam* --dry-run")
    _ = masks_after(1s)
    expect process.stderr() == "corefit: warning: 72 cam\u{fffd}[2J has no headroom on cpu 1\n"
    expect process.stdout() == """
      TID  NAME        RUNNING  QUEUED  CPUS  PLAN  PROTECTED
       70  main           0.0%    0.0%  1     1     no
       71  track-left    50.0%   13.0%  1     1     no
       72  cam\u{fffd}[2J       50.0%   13.0%  1     1     yes
      cpu 1: 0.0% outside load

      """
  })
}

// Outside load.

test "the process's own work isn't outside load" with scenarios {
  on_machine(() => {
    Scheduler.start(70, "track-left", 63, mask: "1")
    Scheduler.start(71, "track-right", 63, mask: "2")
    process = start_tuning("--cpus 1-3 --dry-run")
    expect masks_after(1s) == "1 2"
    expect process.stdout() == """
      TID  NAME         RUNNING  QUEUED  CPUS  PLAN
       70  track-left     62.9%    0.0%  1     1
       71  track-right    62.9%    0.0%  2     2
      cpu 1: 0.0% outside load
      cpu 2: 0.0% outside load
      cpu 3: 0.0% outside load

      """
  })
}

test "a dry run plans around a renderer" with scenarios {
  on_machine(() => {
    Scheduler.start(70, "track-left", 63, mask: "0")
    Scheduler.start(71, "track-right", 63, mask: "0")
    Scheduler.set_outside_load(1, 100)
    process = start_tuning("--cpus 1-3 --apart track-* --dry-run")
    expect masks_after(1s) == "0 0"
    expect process.stdout() == """
      TID  NAME         RUNNING  QUEUED  CPUS  PLAN
       70  track-left     50.0%   13.0%  0     2
       71  track-right    50.0%   13.0%  0     3
      cpu 1: 100.0% outside load
      cpu 2: 0.0% outside load
      cpu 3: 0.0% outside load

      """
  })
}

test "a dry run warns once if the load can't be read, and counts it as 0" with scenarios {
  with_starved_trackers(() => {
    write_file("/proc/stat", "cpu2 what\n")
    result = run_command("70 --cpus 3,2 --dry-run")
    expect result.exit_code == 0
    expect result.stderr
      == "corefit: warning: outside load counts as 0: can't make sense of /proc/stat\n"
    expect result.stdout.ends_with("cpu 2: 0.0% outside load\ncpu 3: 0.0% outside load\n")
  })
}

// Protected threads.

test "a dry run marks the protected threads, and warns of each that has no headroom"
    with scenarios {
  on_machine(() => {
    start_headset(["3", "3", "3", "3"])
    process = start_tuning("--cpus 1 --protect track-* --dry-run")
    expect masks_after(1s) == "3 1 2 3 3 3 3"
    expect process.wait_for_exit(1s) == 0
    expect process.stderr() == """
      corefit: warning: 71 track-left has no headroom on cpu 1
      corefit: warning: 72 track-right has no headroom on cpu 1

      """
    expect process.stdout() == """
      TID  NAME         RUNNING  QUEUED  CPUS  PLAN  PROTECTED
       70  main            0.0%    0.0%  3     1     no
       71  track-left     62.9%    0.0%  1     1     yes
       72  track-right    62.9%    0.0%  2     1     yes
       73  mapping        25.0%   35.0%  3     1     no
       74  mapping        25.0%   35.0%  3     1     no
       75  mapping        25.0%   35.0%  3     1     no
       76  mapping        25.0%   35.0%  3     1     no
      cpu 1: 0.0% outside load

      """
  })
}

test "a dry run leaves protected threads their own processors, with no warning" with scenarios {
  on_machine(() => {
    start_headset(["3", "3", "3", "3"])
    process = start_tuning("--cpus 1-3 --apart track-* --protect track-* --dry-run")
    expect masks_after(1s) == "3 1 2 3 3 3 3"
    expect process.stderr() == ""
    expect process.stdout() == """
      TID  NAME         RUNNING  QUEUED  CPUS  PLAN  PROTECTED
       70  main            0.0%    0.0%  3     3     no
       71  track-left     62.9%    0.0%  1     1     yes
       72  track-right    62.9%    0.0%  2     2     yes
       73  mapping        25.0%   35.0%  3     3     no
       74  mapping        25.0%   35.0%  3     3     no
       75  mapping        25.0%   35.0%  3     3     no
       76  mapping        25.0%   35.0%  3     3     no
      cpu 1: 0.0% outside load
      cpu 2: 0.0% outside load
      cpu 3: 0.0% outside load

      """
  })
}

// Ignored and short-lived threads.

// Idle time comes in steps of 10 ms, so the outside load is a point high.
test "a dry run measures an ignored thread, and plans around it" with scenarios {
  on_machine(() => {
    expect dry_run_with_audio("--cpus 1-3 --apart track-* --ignore audio", audio_cpu: "2") == """
      TID  NAME         RUNNING  QUEUED  CPUS  PLAN
       70  main            0.0%    0.0%  1     1
       71  track-left     50.0%   13.0%  1     1
       72  audio          40.0%    0.0%  2     -
       73  track-right    50.0%   13.0%  1     3
      cpu 1: 0.0% outside load
      cpu 2: 41.0% outside load
      cpu 3: 0.0% outside load

      """
  })
}

test "a dry run has no plan for a thread just if it's ignored" with scenarios {
  (options, endings) = each(
    ("--ignore audio", ["1", "1", "-", "2"]),
    ("--ignore audio --protect track-*", ["1 no", "1 yes", "- no", "2 yes"]),
    ("--ignore audio --protect audio", ["1 no", "1 no", "2 yes", "2 no"]),
    ("--ignore *", ["-", "1", "-", "2"]),
  )

  on_machine(() => {
    lines = dry_run_with_audio("--cpus 1-2 --apart track-* {options}").lines()
    rows = lines[1..lines.size - 2].map(line => line.words().list())
    expect rows.map(row => row[5..].join(" ")) == endings.map(ending => "{ending}")
    expect rows[2][..5].join(" ") == "72 audio 40.0% 0.0% 0"
  })
}

test "a dry run warns of busy short-lived threads, and still gives its table" with scenarios {
  (options, warning) = each(("", "corefit: warning: {jobs_ran("109.1%")}\n"), ("--ignore *", ""))
  on_machine(() => {
    start_job_runner(110)
    process = start_tuning("--cpus 0-3 --dry-run {options}")
    _ = masks_after(1s)
    expect process.wait_for_exit(1s) == 0
    expect process.stderr() == warning
    expect process.stdout().lines().size == 8
  })
}
