// Runs the whole program on a simulated process, and checks where its threads go and when.
import server/scenarios { start_command, wait }
import ./machine {
  FakeSyscalls, affinity_calls, jobs_ran, masks_after, remove_from_proc, start_colliding_pair,
  start_colliding_trackers, start_headset, start_headset_with_audio, start_job_runner, start_tuning,
  tick,
}
import ./main { on_machine, with_starved_trackers }
import ./scheduler { Scheduler }
import ./simulated { FakeProcess }
import ./syscalls { Syscalls }

with Syscalls = FakeSyscalls {}, Scheduler = FakeProcess.new()

// The options that time and limit trials.

test "a thread stays put for the time that --settle gives, and no longer" with scenarios {
  (option, settle) = each(("", 10s), ("--settle 5s", 5s), ("--settle 14s", 14s))
  on_machine(() => {
    Scheduler.start(70, "track-left", 60)
    Scheduler.start(71, "track-right", 60)
    Scheduler.start(72, "log", 5)
    _ = start_tuning("--cpus 1-2 --apart track-* {option}")
    expect masks_after(1s) == "1 2 1"
    expect masks_after(2s) == "1 2 1"

    Scheduler.set_demand(71, 10)
    Scheduler.set_demand(72, 55)

    // It moved at 1s, and windows now end at 3.2s, 4.2s and so on.
    expect masks_after(settle - 1.9s) == "1 2 1"
    expect masks_after(tick) == "1 2 2"
  })
}

test "a thread only moves off a processor that's past its --headroom" with scenarios {
  (option, percent, masks) = each(
    ("", 39, "1 1 2 2"),
    ("", 41, "3 1 2 2"),
    ("--headroom 50", 24, "1 1 2 2"),
    ("--headroom 50", 26, "3 1 2 2"),
    ("--headroom 0", 49, "1 1 2 2"),
  )

  on_machine(() => {
    start_colliding_pair(percent)

    // These queue, so a trial is worth making, but they can't be parted.
    Scheduler.start(72, "cam", 60, mask: "2")
    Scheduler.start(73, "imu", 60, mask: "2")
    _ = start_tuning("--cpus 1-3 --together cam,imu {option}")
    expect masks_after(1s) == masks
  })
}

test "no trial starts while queueing is below --tolerate" with scenarios {
  // The queueing is 0%, 2%, 20% and 20%.
  (option, percent, masks) = each(
    ("--tolerate 0", 50, "1 1"),
    ("", 51, "2 1"),
    ("--tolerate 21", 60, "1 1"),
    ("--tolerate 17", 60, "2 1"),
  )

  on_machine(() => {
    start_colliding_pair(percent)
    _ = start_tuning("--cpus 1-2 {option}")
    expect masks_after(1s) == masks
  })
}

test "--window times a trial, and --for ends the run" with scenarios {
  on_machine(() => {
    Scheduler.start(70, "left", 60, mask: "0-1")
    Scheduler.start(71, "right", 60, mask: "0,3")
    Scheduler.set_outside_load(2, 200)
    _ = start_tuning("--cpus 2 --window 3s --settle 0s --for 11s")
    expect masks_after(2.9s) == "0-1 0,3"
    expect masks_after(tick) == "2 2"
    expect masks_after(3.2s) == "2 2"
    expect masks_after(tick) == "0-1 0,3"
    expect masks_after(4.6s) == "2 2"
    expect masks_after(tick) == "0-1 0,3"
  })
}

// Reports, repairs and releases.

test "the reports don't pass on an escape in a name" with scenarios {
  on_machine(() => {
    start_colliding_trackers(second: "cam\u{1b}[2J")
    process = start_tuning("--cpus 1-2 --apart track-left,cam* --for 3s")
    _ = masks_after(3s)
    expect process.wait_for_exit(1s) == 0
    expect process.stdout() == """
      watching 3 threads of process 70
      [1.0s] trial: queueing is 26.0%
        72 cam\u{fffd}[2J: 1 -> 2
      [2.1s] kept: queueing went from 26.0% to 0.0%
      restored 1 thread
        72 cam\u{fffd}[2J: 2 -> 1

      """
  })
}

test "a placement is released if a new thread makes the rules impossible" with scenarios {
  on_machine(() => {
    start_colliding_trackers()
    process = start_tuning("--cpus 1-2 --apart track-* --settle 2s --for 9s")
    expect masks_after(2.5s) == "1 1 2"
    Scheduler.spawn(70, 73, "track-extra", 0)
    expect masks_after(6.5s) == "1 1 1 1"
    expect process.wait_for_exit(1s) == 0
    expect process.stdout() == """
      watching 3 threads of process 70
      [1.0s] trial: queueing is 26.0%
        72 track-right: 1 -> 2
      [2.1s] kept: queueing went from 26.0% to 0.0%
      [3.2s] blocked: --apart track-* needs 3 processors
      [3.2s] released: no placement is in force
        72 track-right: 2 -> 1
      restored 0 threads

      """
  })
}

test "a repair waits for a thread to settle, and one line says so" with scenarios {
  on_machine(() => {
    start_colliding_trackers()
    process = start_tuning("--cpus 1-2 --apart track-* --settle 6s --for 10s")
    expect masks_after(2.5s) == "1 1 2"
    Scheduler.pin(72, "0")
    expect masks_after(7.5s) == "1 1 1"
    expect process.wait_for_exit(1s) == 0
    expect process.stdout() == """
      watching 3 threads of process 70
      [1.0s] trial: queueing is 26.0%
        72 track-right: 1 -> 2
      [2.1s] kept: queueing went from 26.0% to 0.0%
      [3.2s] blocked: a thread that has to move is still settling
      [7.3s] repaired: the placement no longer obeyed the rules
        72 track-right: 0 -> 2
      restored 1 thread
        72 track-right: 2 -> 1

      """
  })
}

// Changes in demand and in outside load.

test "a worse placement is undone, though demand fell during its trial" with scenarios {
  on_machine(() => {
    Scheduler.start(70, "track-left", 63, mask: "1")
    Scheduler.start(71, "track-right", 63, mask: "2")
    for tid in 72..=74 { Scheduler.start(tid, "mapping", 50, mask: "3") }
    process = start_tuning("--cpus 1")
    expect masks_after(1s) == "1 1 1 1 1"
    for tid in 72..=74 { Scheduler.set_demand(tid, 0) }
    expect masks_after(1.1s) == "1 2 3 3 3"
    expect process.stdout().contains("undone: queueing went from 49.9% to 26.0%, but demand fell\n")
  })
}

test "the tuning warns once if the load can't be read, and carries on" with scenarios {
  readable_for = each(0s, 2.5s)
  with_starved_trackers(() => {
    process = start_command("70 --cpus 2-3 --for 10s")
    wait(readable_for)
    remove_from_proc("/proc/stat")
    wait(1.5s)
    warning =
      "corefit: warning: outside load counts as 0: can't read /proc/stat: no such file or folder\n"
    expect process.stderr() == warning
    expect process.wait_for_exit(10s) == 0
    expect process.stderr() == warning and process.stdout().contains("] trial")
  })
}

// Protected threads.

test "with --protect, the reports give the protected threads' queueing too" with scenarios {
  (protect, queued) = each(("left", "10.0%"), ("trak-*", "0.0%"))
  on_machine(() => {
    start_colliding_pair(60)
    process = start_tuning("--cpus 1-2 --protect {protect}")
    expect masks_after(3s) == "2 1"
    expect process.stdout() == """
      watching 2 threads of process 70
      [1.0s] trial: queueing is 20.0%, protected {queued}
        70 left: 1 -> 2
      [2.1s] kept: queueing went from 20.0% to 0.0%, protected from {queued} to 0.0%

      """
  })
}

test "mapping threads are only moved onto the trackers' processors if those aren't protected"
    with scenarios {
  (option, masks) = each(("", "3 1 2 1 2 3 3"), ("--protect track-*", "3 1 2 3 3 3 3"))
  on_machine(() => {
    start_headset(["3", "3", "3", "3"])
    process = start_tuning("--cpus 1-3 --apart track-* {option}")
    expect masks_after(10s) == masks
    expect process.stdout().contains("] trial") == option.is_empty()
    expect not process.stdout().contains("protected")
  })
}

test "mapping threads leave the trackers, though the total rises, and so does a new one"
    with scenarios {
  on_machine(() => {
    start_headset(["1", "2", "3", "3"])
    process = start_tuning("--cpus 1-3 --apart track-* --protect track-* --for 30s")
    expect masks_after(4.2s) == "3 1 2 3 3 3 3"
    Scheduler.spawn(71, 77, "mapping", 60)
    expect masks_after(25.7s) == "3 1 2 3 3 3 3 3"
    expect masks_after(tick) == "3 1 2 1 2 3 3 1"
    expect process.stdout().starts_with("""
      watching 7 threads of process 70
      [1.0s] trial: queueing is 65.9%, protected 23.5%
        73 mapping: 1 -> 3
        74 mapping: 2 -> 3
      [2.1s] kept: queueing went from 65.9% to 140.0%, protected from 23.5% to 0.0%
      [5.2s] trial: queueing is 162.9%, protected 11.8%
        77 mapping: 1 -> 3
      [6.3s] kept: queueing went from 162.9% to 200.0%, protected from 11.8% to 0.0%
      """)
    expect process.stdout().count("] ") == 4
  })
}

// Ignored threads.

test "an ignored thread is watched, but no trial moves it" with scenarios {
  on_machine(() => {
    start_headset_with_audio()
    process = start_tuning("--cpus 1-2 --apart track-* --ignore audio --for 30s")
    expect masks_after(29.9s) == "1 1 0 2"
    expect masks_after(tick) == "1 1 0 1"
    expect process.wait_for_exit(1s) == 0
    expect process.stderr() == ""
    expect process.stdout() == """
      watching 4 threads of process 70
      [1.0s] trial: queueing is 26.0%
        73 track-right: 1 -> 2
      [2.1s] kept: queueing went from 26.0% to 0.0%
      restored 1 thread
        73 track-right: 2 -> 1

      """
  })
}

test "a thread is placed if no --ignore matches it, or another option does" with scenarios {
  (options, warning) = each(
    ("", ""),
    ("--ignore audoi", "corefit: warning: no thread matches audoi yet\n"),
    ("--ignore audio --protect audio", ""),
    ("--ignore audio --apart 72", ""),
    ("--ignore audio --together aud*", ""),
  )

  on_machine(() => {
    start_headset_with_audio()
    process = start_tuning("--cpus 1-2 --apart track-* {options}")
    expect masks_after(1s) is "1 1 1 2" | "1 1 2 2"
    expect process.stderr() == warning
  })
}

test "it's no error to ignore every thread" with scenarios {
  options = each("", "--tolerate 0")
  on_machine(() => {
    start_headset_with_audio()
    process = start_tuning("--cpus 1-2 --ignore * --for 3s {options}")
    _ = masks_after(2.9s)
    expect process.stdout() == "watching 4 threads of process 70\n"
    expect process.wait_for_exit(tick) == 0
    expect process.stdout() == "watching 4 threads of process 70\nrestored 0 threads\n"
    expect affinity_calls() == ""
  })
}

test "a thread that's no longer ignored is placed by a repair, and restored" with scenarios {
  on_machine(() => {
    start_headset_with_audio()
    process = start_tuning("--cpus 1-2 --apart track-* --ignore audio --for 6s")
    expect masks_after(3s) == "1 1 0 2"
    Scheduler.rename(72, "mixer")
    expect masks_after(1s) is "1 1 1 2" | "1 1 2 2"
    expect process.stdout().contains("no longer obeyed the rules\n  72 mixer: 0 -> ")
    expect masks_after(2s) == "1 1 0 1"
  })
}

test "an undo takes back a newly ignored thread's pin first, and the two seconds start then"
    with scenarios {
  on_machine(() => {
    Scheduler.start(70, "main", 0, mask: "1-3")
    for tid in 71..=74 { Scheduler.start(tid, "track", 60, mask: "1-3") }
    Scheduler.start(75, "mixer", 0, mask: "1-3")
    process = start_tuning("--cpus 1 --ignore audio --for 8s")
    expect masks_after(1.5s) == "1 1 1 1 1 1"
    Scheduler.rename(75, "audio")
    expect masks_after(600ms) == "1-3 1-3 1-3 1-3 1-3 1-3"
    (_, some(undo)) = process.stdout().cut_text("[2.1s] undone") else panic("it wasn't undone")
    expect undo.lines()[1] == "  75 audio: 1 -> 1-3"

    _ = masks_after(2.3s)
    Scheduler.start(76, "job", 0, mask: "1")
    expect masks_after(4s) == "1-3 1-3 1-3 1-3 1-3 1-3 1"
    expect process.wait_for_exit(1s) == 0
  })
}

// Short-lived threads.

test "no trial starts while short-lived threads are busy, and one line says why" with scenarios {
  options = each("", "--protect job", "--ignore job", "--ignore j*")
  on_machine(() => {
    start_job_runner(110)
    process = start_tuning("--cpus 0-3 --for 8s {options}")
    expect masks_after(8s) == "0-3 1 1"
    expect process.wait_for_exit(1s) == 0
    expect affinity_calls() == ""
    expect process.stdout() == """
      watching 3 threads of process 70
      [1.0s] blocked: {jobs_ran("109.1%")}
      restored 0 threads

      """
  })
}

test "a trial fails like any other if short-lived threads get busy during it" with scenarios {
  on_machine(() => {
    start_job_runner(0)
    process = start_tuning("--cpus 0-3 --settle 2s")
    expect masks_after(1s) == "0 2 1"
    Scheduler.set_jobs(110)
    expect masks_after(1.1s) == "0-3 1 1"
    expect process.stdout()
      .contains("undone: queueing went from 20.0% to 0.0%, but {jobs_ran("110.0%")}\n")

    Scheduler.set_jobs(0)
    expect masks_after(2s) == "0-3 1 1"
    expect masks_after(tick) == "0 2 1"
  })
}

test "short-lived threads stop no trial if they do little, or * is ignored" with scenarios {
  (job_percent, options, masks) = each(
    (10, "", "0 2 1"),
    (110, "--ignore * --apart left,right", "0-3 1 0"),
    (110, "--ignore audio,* --apart left,right", "0-3 1 0"),
  )

  on_machine(() => {
    start_job_runner(job_percent)
    process = start_tuning("--cpus 0-3 {options}")
    expect masks_after(3s) == masks
    expect process.stdout().contains("] kept") and not process.stdout().contains("blocked")
  })
}
