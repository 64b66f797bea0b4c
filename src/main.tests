// These tests run the real main on a simulated machine, whose /proc holds ordinary files.
import sim
import unix { SignalKind }
import server/scenarios {
  CommandResult, HostProcess, main_host, run_command, start_command, wait, write_file,
}
import ./machine {
  FakeSyscalls, affinity_calls, masks_after, remove_from_proc, start_tuning, tick, write_idle_times,
  write_status, write_thread,
}
import ./scheduler { Scheduler }
import ./simulated { FakeProcess }

with Syscalls = FakeSyscalls {}, Scheduler = FakeProcess.new()

pub fn on_machine(scene: fn()) {
  scenarios.run(main, autostart: false, () => {
    write_file("/sys/devices/system/cpu/online", "0-3\n")
    scene()
  })
}

// The main thread has exited, and two trackers carry on. Other work keeps every processor busy.
fn with_process(scene: fn()) {
  on_machine(() => {
    write_idle_times([0, 0, 0, 0])
    write_thread(70, "main", state: "Z")
    write_thread(71, "track-left")
    write_thread(100, "track-right")
    scene()
  })
}

fn refusal(message: Str) -> CommandResult {
  CommandResult { exit_code: 1, stderr: "corefit: {message}\n" }
}

test "a dry run lists the living threads and a plan, and changes nothing" with scenarios {
  with_process(() => {
    result = run_command("70 --cpus 2-3 --apart track-*,imu --dry-run")
    expect result.stderr == "corefit: warning: no thread matches imu yet\n"
    expect result.stdout == """
      TID  NAME         RUNNING  QUEUED  CPUS  PLAN
       71  track-left      0.0%  100.0%  0-3   2
      100  track-right     0.0%  100.0%  0-3   3
      cpu 2: 100.0% outside load
      cpu 3: 100.0% outside load

      """
    expect affinity_calls() == ""
  })
}

test "a dry run warns once if the load can't be read, and counts it as 0" with scenarios {
  with_process(() => {
    write_file("/proc/stat", "cpu2 what\n")
    result = run_command("70 --cpus 3,2 --dry-run")
    expect result.exit_code == 0
    expect result.stderr
      == "corefit: warning: outside load counts as 0: can't make sense of /proc/stat\n"
    expect result.stdout.ends_with("cpu 2: 0.0% outside load\ncpu 3: 0.0% outside load\n")
  })
}

test "the tuning warns once if the load can't be read, and carries on" with scenarios {
  readable_for = each(0s, 2.5s)
  with_process(() => {
    process = start_command("70 --cpus 2-3 --for 10s")
    wait(readable_for)
    remove_from_proc("/proc/stat")
    wait(1.5s)
    warning =
      "corefit: warning: outside load counts as 0: can't read /proc/stat: no such file or folder\n"
    expect process.stderr() == warning
    expect process.wait_for_exit(10s) == 0
    expect process.stderr() == warning and process.stdout().contains("] trial")
  })
}

test "refuses what it can't do, before it changes anything" with scenarios {
  with_process(() => {
    expect run_command("9 --cpus 0") == refusal("there's no process 9")
    expect run_command("70 --cpus 3-4")
      == refusal("processor 4 isn't online (this machine has 0-3)")
    expect run_command("70 --cpus 0 --apart track-*")
      == refusal("--apart track-* needs 2 processors")
    expect run_command("70 --cpus 0-1 --apart track-* --together 71,100")
      == refusal("--apart track-* covers two threads that have to be together")
    Syscalls.lock_process.answer_next(false)
    expect run_command("70 --cpus 0") == refusal("another corefit is tuning process 70")
    write_status(70, "0-3", process: 60)
    expect run_command("70 --cpus 0") == refusal("70 is a thread of process 60")
    expect affinity_calls() == ""
  })
}

test "refuses options that are out of range" with scenarios {
  options = each("", "--cpus 3-1", "--cpus 0 --headroom 100", "--cpus 0 --window 0s")
  with_process(() => { expect run_command("70 {options}").exit_code == 2 })
}

test "a signal in the middle of a trial restores the threads" with scenarios {
  with_process(() => {
    process = start_command("70 --cpus 2-3")
    wait(1.05s)
    write_status(71, "2")
    write_status(100, "3")
    process.signal(each(:int, :term, :hup, :usr1, :usr2, :xcpu))
    expect process.wait_for_exit(1s) == 0
    expect affinity_calls() == "71 [2]; 100 [3]; 71 [0, 1, 2, 3]; 100 [0, 1, 2, 3]"
  })
}

// Each new thread has a pin of corefit's, and so keeps the restore going for another pass.
fn start_pinned_threads(first: Int, count: Int) {
  for tid in first..first + count {
    write_thread(tid, "helper")
    write_status(tid, "2")
    wait(10ms)
  }
}

test "a restore only fails to catch up with new threads if one keeps its pin" with scenarios {
  is_stuck = each(false, true)
  stuck = """
    corefit: while restoring: can't move thread 71 to 0-3: Operation not permitted
    corefit: while restoring: new threads keep starting with corefit's pins

    """
  with_process(() => {
    process = start_command("70 --cpus 2-3")
    wait(1.05s)
    write_status(71, "2")
    if is_stuck { Syscalls.refused = 71 }
    process.signal(:term)
    for started in 1000..1400 {
      write_thread(200, "helper", started: started)
      write_status(200, "2")
      wait(10ms)
    }

    expect (process.wait_for_exit(1s), process.stderr())
      == if is_stuck { (1, stuck) } else { (0, "") }
  })
}

test "a second Ctrl-C doesn't cut the restore short" with scenarios {
  with_process(() => {
    process = start_command("70 --cpus 2-3")
    wait(1.05s)
    process.signal(:int)
    start_pinned_threads(200, 30)
    process.signal(:int)
    start_pinned_threads(230, 10)
    expect process.wait_for_exit(1s) == 0
    expect affinity_calls().contains("239 [0, 1, 2, 3]")
  })
}

const normal_exits: List<SignalKind> = [:int, :term, :hup, :quit, :usr1, :usr2, :xcpu]

test "any normal exit restores and reports every thread, whichever signal follows" with scenarios {
  (first, second) = (each(normal_exits), each(normal_exits))
  is_kept = each(false, true)
  with_process(() => {
    process = start_command("70 --cpus 2-3")
    wait(1.05s)
    write_thread(71, "track-left", state: "S")
    write_status(71, "2")
    write_status(100, "3")
    if is_kept { wait(1.5s) }
    expect process.stdout().contains("] kept") == is_kept

    process.signal(first)
    start_pinned_threads(200, 25)
    process.signal(second)
    start_pinned_threads(225, 5)
    expect process.wait_for_exit(1s) == 0
    expect process.stdout().contains("restored 32 threads\n")
    for tid in [71, 100, 229] { expect affinity_calls().contains("{tid} [0, 1, 2, 3]") }
  })
}

test "a new process with the same id is left alone" with scenarios {
  with_process(() => {
    process = start_command("70 --cpus 2-3")
    wait(500ms)
    write_thread(70, "stranger", started: 900)
    expect process.wait_for_exit(1s) == 0
    expect process.stdout() == "watching 2 threads of process 70\nthe process has ended\n"
    expect affinity_calls() == ""
  })
}

// When scans fail, the restore has to go by the last good one, which is out of date.
test "an id that has changed hands since the last scan is left alone" with scenarios {
  is_ours = each(false, true)
  with_process(() => {
    process = start_command("70 --cpus 2-3")
    wait(1.05s)
    write_file("/proc/70/task/71/schedstat", "")
    if is_ours {
      write_thread(100, "newcomer", started: 900)
    } else {
      // An id that another process has taken is missing from this one's folder.
      remove_from_proc("/proc/70/task/100")
    }

    expect process.wait_for_exit(2s) == 1
    expect affinity_calls() == "71 [2]; 100 [3]; 71 [0, 1, 2, 3]"
  })
}

test "a thread that can't be moved ends the run, and the others are restored" with scenarios {
  with_process(() => {
    write_status(100, "3")
    process = start_command("70 --cpus 2-3 --apart track-*")
    wait(1.05s)
    write_thread(71, "track-left", state: "S")
    write_status(71, "2")
    wait(1.5s)  // The trial is kept.
    write_status(100, "0")
    Syscalls.refused = 100
    expect process.wait_for_exit(2s) == 1
    expect process.stderr() == "corefit: can't move thread 100 to 3: Operation not permitted\n"
    expect affinity_calls() == "71 [2]; 100 [3]; 71 [0, 1, 2, 3]"
  })
}

test "a thread that can't be restored is reported" with scenarios {
  with_process(() => {
    process = start_command("70 --cpus 2-3 --for 1.5s")
    wait(1.05s)
    write_status(71, "2")
    write_status(100, "3")
    Syscalls.refused = 71
    expect process.wait_for_exit(2s) == 1
    expect process.stderr()
      == "corefit: while restoring: can't move thread 71 to 0-3: Operation not permitted\n"
  })
}

test "a thread stays put for the time that --settle gives, and no longer" with scenarios {
  (option, settle) = each(("", 10s), ("--settle 5s", 5s), ("--settle 14s", 14s))
  on_machine(() => {
    Scheduler.start(70, "track-left", 60)
    Scheduler.start(71, "track-right", 60)
    Scheduler.start(72, "log", 5)
    _ = start_tuning("--cpus 1-2 --apart track-* {option}")
    expect masks_after(1s) == "1 2 1"
    expect masks_after(2s) == "1 2 1"

    Scheduler.set_demand(71, 10)
    Scheduler.set_demand(72, 55)

    // It moved at 1s, and windows now end at 3.2s, 4.2s and so on.
    expect masks_after(settle - 1.9s) == "1 2 1"
    expect masks_after(tick) == "1 2 2"
  })
}

test "a thread only moves off a processor that's past its --headroom" with scenarios {
  (option, percent, masks) = each(
    ("", 39, "1 1 2 2"),
    ("", 41, "3 1 2 2"),
    ("--headroom 50", 24, "1 1 2 2"),
    ("--headroom 50", 26, "3 1 2 2"),
    ("--headroom 0", 49, "1 1 2 2"),
  )

  on_machine(() => {
    Scheduler.start(70, "left", percent, mask: "1")
    Scheduler.start(71, "right", percent, mask: "1")

    // These queue, so a trial is worth making, but they can't be parted.
    Scheduler.start(72, "cam", 60, mask: "2")
    Scheduler.start(73, "imu", 60, mask: "2")
    _ = start_tuning("--cpus 1-3 --together cam,imu {option}")
    expect masks_after(1s) == masks
  })
}

test "no trial starts while queueing is below --tolerate" with scenarios {
  // The queueing is 0%, 2%, 20% and 20%.
  (option, percent, masks) = each(
    ("--tolerate 0", 50, "1 1"),
    ("", 51, "2 1"),
    ("--tolerate 21", 60, "1 1"),
    ("--tolerate 17", 60, "2 1"),
  )

  on_machine(() => {
    Scheduler.start(70, "left", percent, mask: "1")
    Scheduler.start(71, "right", percent, mask: "1")
    _ = start_tuning("--cpus 1-2 {option}")
    expect masks_after(1s) == masks
  })
}

test "--window times a trial, and --for ends the run" with scenarios {
  on_machine(() => {
    Scheduler.start(70, "left", 60, mask: "0-1")
    Scheduler.start(71, "right", 60, mask: "0,3")
    Scheduler.set_outside_load(2, 200)
    _ = start_tuning("--cpus 2 --window 3s --settle 0s --for 11s")
    expect masks_after(2.9s) == "0-1 0,3"
    expect masks_after(tick) == "2 2"
    expect masks_after(3.2s) == "2 2"
    expect masks_after(tick) == "0-1 0,3"
    expect masks_after(4.6s) == "2 2"
    expect masks_after(tick) == "0-1 0,3"
  })
}

test "a worse placement is undone, though demand fell during its trial" with scenarios {
  on_machine(() => {
    Scheduler.start(70, "track-left", 63, mask: "1")
    Scheduler.start(71, "track-right", 63, mask: "2")
    for tid in 72..=74 { Scheduler.start(tid, "mapping", 50, mask: "3") }
    process = start_tuning("--cpus 1")
    expect masks_after(1s) == "1 1 1 1 1"
    for tid in 72..=74 { Scheduler.set_demand(tid, 0) }
    expect masks_after(1.1s) == "1 2 3 3 3"
    expect process.stdout().contains("undone: queueing went from 49.9% to 26.0%, but demand fell\n")
  })
}

test "the process's own work isn't outside load" with scenarios {
  on_machine(() => {
    Scheduler.start(70, "track-left", 63, mask: "1")
    Scheduler.start(71, "track-right", 63, mask: "2")
    process = start_tuning("--cpus 1-3 --dry-run")
    expect masks_after(1s) == "1 2"
    expect process.stdout() == """
      TID  NAME         RUNNING  QUEUED  CPUS  PLAN
       70  track-left     62.9%    0.0%  1     1
       71  track-right    62.9%    0.0%  2     2
      cpu 1: 0.0% outside load
      cpu 2: 0.0% outside load
      cpu 3: 0.0% outside load

      """
  })
}

test "a dry run plans around a renderer" with scenarios {
  on_machine(() => {
    Scheduler.start(70, "track-left", 63, mask: "0")
    Scheduler.start(71, "track-right", 63, mask: "0")
    Scheduler.set_outside_load(1, 100)
    process = start_tuning("--cpus 1-3 --apart track-* --dry-run")
    expect masks_after(1s) == "0 0"
    expect process.stdout() == """
      TID  NAME         RUNNING  QUEUED  CPUS  PLAN
       70  track-left     50.0%   13.0%  0     2
       71  track-right    50.0%   13.0%  0     3
      cpu 1: 100.0% outside load
      cpu 2: 0.0% outside load
      cpu 3: 0.0% outside load

      """
  })
}

test "--protect and --ignore are read, refused and warned about as --apart is" with scenarios {
  name = each("--protect", "--ignore")
  with_process(() => {
    for option in ["{name}=", "{name} abcdefghijklmnop"] {
      result = run_command("70 --cpus 2-3 {option}")
      expect result.exit_code == 2 and result.stderr.contains("must list thread ids")
    }

    result = run_command("70 --cpus 2-3 {name} trak-* {name} 9 --dry-run")
    expect result.exit_code == 0
    expect result.stderr == """
      corefit: warning: no thread matches trak-* yet
      corefit: warning: no thread matches 9 yet

      """
  })
}

// The trackers have a processor each, and the mapping threads are on the ones that are given.
fn start_headset(mapping_cpus: [Str]) {
  Scheduler.start(70, "main", 0, mask: "3")
  Scheduler.start(71, "track-left", 63, mask: "1")
  Scheduler.start(72, "track-right", 63, mask: "2")
  for at, mask in mapping_cpus { Scheduler.start(73 + at, "mapping", 60, mask) }
}

test "a dry run marks the protected threads, and warns of each that has no headroom"
    with scenarios {
  on_machine(() => {
    start_headset(["3", "3", "3", "3"])
    process = start_tuning("--cpus 1 --protect track-* --dry-run")
    expect masks_after(1s) == "3 1 2 3 3 3 3"
    expect process.wait_for_exit(1s) == 0
    expect process.stderr() == """
      corefit: warning: 71 track-left has no headroom on cpu 1
      corefit: warning: 72 track-right has no headroom on cpu 1

      """
    expect process.stdout() == """
      TID  NAME         RUNNING  QUEUED  CPUS  PLAN  PROTECTED
       70  main            0.0%    0.0%  3     1     no
       71  track-left     62.9%    0.0%  1     1     yes
       72  track-right    62.9%    0.0%  2     1     yes
       73  mapping        25.0%   35.0%  3     1     no
       74  mapping        25.0%   35.0%  3     1     no
       75  mapping        25.0%   35.0%  3     1     no
       76  mapping        25.0%   35.0%  3     1     no
      cpu 1: 0.0% outside load

      """
  })
}

test "with --protect, the reports give the protected threads' queueing too" with scenarios {
  (protect, queued) = each(("left", "10.0%"), ("trak-*", "0.0%"))
  on_machine(() => {
    Scheduler.start(70, "left", 60, mask: "1")
    Scheduler.start(71, "right", 60, mask: "1")
    process = start_tuning("--cpus 1-2 --protect {protect}")
    expect masks_after(3s) == "2 1"
    expect process.stdout() == """
      watching 2 threads of process 70
      [1.0s] trial: queueing is 20.0%, protected {queued}
        70 left: 1 -> 2
      [2.1s] kept: queueing went from 20.0% to 0.0%, protected from {queued} to 0.0%

      """
  })
}

test "mapping threads are only moved onto the trackers' processors if those aren't protected"
    with scenarios {
  (option, masks) = each(("", "3 1 2 1 2 3 3"), ("--protect track-*", "3 1 2 3 3 3 3"))
  on_machine(() => {
    start_headset(["3", "3", "3", "3"])
    process = start_tuning("--cpus 1-3 --apart track-* {option}")
    expect masks_after(10s) == masks
    expect process.stdout().contains("] trial") == option.is_empty()
    expect not process.stdout().contains("protected")
  })
}

test "a dry run leaves protected threads their own processors, with no warning" with scenarios {
  on_machine(() => {
    start_headset(["3", "3", "3", "3"])
    process = start_tuning("--cpus 1-3 --apart track-* --protect track-* --dry-run")
    expect masks_after(1s) == "3 1 2 3 3 3 3"
    expect process.stderr() == ""
    expect process.stdout() == """
      TID  NAME         RUNNING  QUEUED  CPUS  PLAN  PROTECTED
       70  main            0.0%    0.0%  3     3     no
       71  track-left     62.9%    0.0%  1     1     yes
       72  track-right    62.9%    0.0%  2     2     yes
       73  mapping        25.0%   35.0%  3     3     no
       74  mapping        25.0%   35.0%  3     3     no
       75  mapping        25.0%   35.0%  3     3     no
       76  mapping        25.0%   35.0%  3     3     no
      cpu 1: 0.0% outside load
      cpu 2: 0.0% outside load
      cpu 3: 0.0% outside load

      """
  })
}

test "mapping threads leave the trackers, though the total rises, and so does a new one"
    with scenarios {
  on_machine(() => {
    start_headset(["1", "2", "3", "3"])
    process = start_tuning("--cpus 1-3 --apart track-* --protect track-* --for 30s")
    expect masks_after(4.2s) == "3 1 2 3 3 3 3"
    Scheduler.spawn(71, 77, "mapping", 60)
    expect masks_after(25.7s) == "3 1 2 3 3 3 3 3"
    expect masks_after(tick) == "3 1 2 1 2 3 3 1"
    expect process.stdout().starts_with("""
      watching 7 threads of process 70
      [1.0s] trial: queueing is 65.9%, protected 23.5%
        73 mapping: 1 -> 3
        74 mapping: 2 -> 3
      [2.1s] kept: queueing went from 65.9% to 140.0%, protected from 23.5% to 0.0%
      [5.2s] trial: queueing is 162.9%, protected 11.8%
        77 mapping: 1 -> 3
      [6.3s] kept: queueing went from 162.9% to 200.0%, protected from 11.8% to 0.0%
      """)
    expect process.stdout().count("] ") == 4
  })
}

// The trackers collide on processor 1, and the audio thread has pinned itself elsewhere.
fn start_headset_with_audio(audio_cpu: Str = "0") {
  Scheduler.start(70, "main", 0, mask: "1")
  Scheduler.start(71, "track-left", 63, mask: "1")
  Scheduler.start(72, "audio", 40, mask: audio_cpu)
  Scheduler.start(73, "track-right", 63, mask: "1")
}

const ignoring_audio = "--cpus 1-2 --apart track-* --ignore audio"

test "an ignored thread is watched, but no trial moves it" with scenarios {
  on_machine(() => {
    start_headset_with_audio()
    process = start_tuning("{ignoring_audio} --for 30s")
    expect masks_after(29.9s) == "1 1 0 2"
    expect masks_after(tick) == "1 1 0 1"
    expect process.wait_for_exit(1s) == 0
    expect process.stderr() == ""
    expect process.stdout() == """
      watching 4 threads of process 70
      [1.0s] trial: queueing is 26.0%
        73 track-right: 1 -> 2
      [2.1s] kept: queueing went from 26.0% to 0.0%
      restored 1 thread
        73 track-right: 2 -> 1

      """
  })
}

test "a thread is placed if no --ignore matches it, or another option does" with scenarios {
  (options, warning) = each(
    ("", ""),
    ("--ignore audoi", "corefit: warning: no thread matches audoi yet\n"),
    ("--ignore audio --protect audio", ""),
    ("--ignore audio --apart 72", ""),
    ("--ignore audio --together aud*", ""),
  )

  on_machine(() => {
    start_headset_with_audio()
    process = start_tuning("--cpus 1-2 --apart track-* {options}")
    expect masks_after(1s) is "1 1 1 2" | "1 1 2 2"
    expect process.stderr() == warning
  })
}

fn dry_run_with_audio(options: Str, audio_cpu: Str = "0") -> Text {
  start_headset_with_audio(audio_cpu)
  process = start_tuning("{options} --dry-run")
  _ = masks_after(1s)
  expect process.wait_for_exit(1s) == 0
  process.stdout()
}

// Idle time comes in steps of 10 ms, so the outside load is a point high.
test "a dry run measures an ignored thread, and plans around it" with scenarios {
  on_machine(() => {
    expect dry_run_with_audio("--cpus 1-3 --apart track-* --ignore audio", audio_cpu: "2") == """
      TID  NAME         RUNNING  QUEUED  CPUS  PLAN
       70  main            0.0%    0.0%  1     1
       71  track-left     50.0%   13.0%  1     1
       72  audio          40.0%    0.0%  2     -
       73  track-right    50.0%   13.0%  1     3
      cpu 1: 0.0% outside load
      cpu 2: 41.0% outside load
      cpu 3: 0.0% outside load

      """
  })
}

test "a dry run has no plan for a thread just if it's ignored" with scenarios {
  (options, endings) = each(
    ("--ignore audio", ["1", "1", "-", "2"]),
    ("--ignore audio --protect track-*", ["1 no", "1 yes", "- no", "2 yes"]),
    ("--ignore audio --protect audio", ["1 no", "1 no", "2 yes", "2 no"]),
    ("--ignore *", ["-", "1", "-", "2"]),
  )

  on_machine(() => {
    lines = dry_run_with_audio("--cpus 1-2 --apart track-* {options}").lines()
    rows = lines[1..lines.size - 2].map(line => line.words().list())
    expect rows.map(row => row[5..].join(" ")) == endings.map(ending => "{ending}")
    expect rows[2][..5].join(" ") == "72 audio 40.0% 0.0% 0"
  })
}

test "it's no error to ignore every thread" with scenarios {
  options = each("", "--tolerate 0")
  on_machine(() => {
    start_headset_with_audio()
    process = start_tuning("--cpus 1-2 --ignore * --for 3s {options}")
    _ = masks_after(2.9s)
    expect process.stdout() == "watching 4 threads of process 70\n"
    expect process.wait_for_exit(tick) == 0
    expect process.stdout() == "watching 4 threads of process 70\nrestored 0 threads\n"
    expect affinity_calls() == ""
  })
}

test "an ignored thread may change its own setting, and keeps it" with scenarios {
  on_machine(() => {
    start_headset_with_audio()
    process = start_tuning("{ignoring_audio} --for 20s")
    expect masks_after(3s) == "1 1 0 2"
    Scheduler.pin(72, "0,3")
    expect masks_after(17s) == "1 1 0,3 1"
    expect process.wait_for_exit(1s) == 0
    expect not process.stdout().contains("repaired")
  })
}

test "a thread that's no longer ignored is placed by a repair, and restored" with scenarios {
  on_machine(() => {
    start_headset_with_audio()
    process = start_tuning("{ignoring_audio} --for 6s")
    expect masks_after(3s) == "1 1 0 2"
    Scheduler.rename(72, "mixer")
    expect masks_after(1s) is "1 1 1 2" | "1 1 2 2"
    expect process.stdout().contains("no longer obeyed the rules\n  72 mixer: 0 -> ")
    expect masks_after(2s) == "1 1 0 1"
  })
}

test "the exit leaves a new thread on a processor where only the program has pinned one"
    with scenarios {
  name = each("audio", "track-helper", "other")
  on_machine(() => {
    Scheduler.start(70, "main", 0, mask: "1")
    Scheduler.start(71, "track-left", 63, mask: "1")
    Scheduler.start(72, "track-right", 63, mask: "1")
    process = start_tuning("{ignoring_audio} --for 9s")
    expect masks_after(3s) == "1 1 2"
    Scheduler.pin(72, "0")
    expect masks_after(2s) == "1 1 0"
    Scheduler.start(73, name, 5, mask: "0")
    expect masks_after(4s) == "1 1 1 0"
    expect process.wait_for_exit(1s) == 0
    expect process.stdout().ends_with("restored 1 thread\n  72 track-right: 0 -> 1\n")
  })
}

test "--help shows --ignore" with scenarios {
  with_process(() => {
    expect run_command("--help").stdout.contains("--ignore THREADS")
  })
}

// Two threads collide on processor 1, and track is free to start jobs anywhere.
fn start_job_runner(job_percent: Int) {
  Scheduler.start(70, "track", 1)
  Scheduler.start(71, "left", 60, mask: "1")
  Scheduler.start(72, "right", 60, mask: "1")
  Scheduler.set_jobs(job_percent)
}

// The process's time comes in steps of 10 ms, so the figure can be a point out.
fn jobs_ran(figure: Str) -> Text {
  "threads that exited ran for {figure} of a processor, and their queueing can't be measured"
}

test "no trial starts while short-lived threads are busy, and one line says why" with scenarios {
  options = each("", "--protect job", "--ignore job", "--ignore j*")
  on_machine(() => {
    start_job_runner(110)
    process = start_tuning("--cpus 0-3 --for 8s {options}")
    expect masks_after(8s) == "0-3 1 1"
    expect process.wait_for_exit(1s) == 0
    expect affinity_calls() == ""
    expect process.stdout() == """
      watching 3 threads of process 70
      [1.0s] blocked: {jobs_ran("109.1%")}
      restored 0 threads

      """
  })
}

test "a dry run warns of busy short-lived threads, and still gives its table" with scenarios {
  (options, warning) = each(("", "corefit: warning: {jobs_ran("109.1%")}\n"), ("--ignore *", ""))
  on_machine(() => {
    start_job_runner(110)
    process = start_tuning("--cpus 0-3 --dry-run {options}")
    _ = masks_after(1s)
    expect process.wait_for_exit(1s) == 0
    expect process.stderr() == warning
    expect process.stdout().lines().size == 8
  })
}

test "a trial fails like any other if short-lived threads get busy during it" with scenarios {
  on_machine(() => {
    start_job_runner(0)
    process = start_tuning("--cpus 0-3 --settle 2s")
    expect masks_after(1s) == "0 2 1"
    Scheduler.set_jobs(110)
    expect masks_after(1.1s) == "0-3 1 1"
    expect process.stdout()
      .contains("undone: queueing went from 20.0% to 0.0%, but {jobs_ran("110.0%")}\n")

    Scheduler.set_jobs(0)
    expect masks_after(2s) == "0-3 1 1"
    expect masks_after(tick) == "0 2 1"
  })
}

test "short-lived threads stop no trial if they do little, or * is ignored" with scenarios {
  (job_percent, options, masks) = each(
    (10, "", "0 2 1"),
    (110, "--ignore * --apart left,right", "0-3 1 0"),
    (110, "--ignore audio,* --apart left,right", "0-3 1 0"),
  )

  on_machine(() => {
    start_job_runner(job_percent)
    process = start_tuning("--cpus 0-3 {options}")
    expect masks_after(3s) == masks
    expect process.stdout().contains("] kept") and not process.stdout().contains("blocked")
  })
}
