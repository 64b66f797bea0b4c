// Runs the whole program on scripted measurements, to see which trials it starts and keeps.
import sim
import server/scenarios { start_command, wait }
import ./machine { FakeSyscalls, affinity_calls, write_counters, write_status, write_thread }
import ./main { on_machine }
import ./scheduler { Counters }
import ./syscalls { Syscalls }

with Syscalls = FakeSyscalls {}

// A thread's id and name, and how much of one window it ran and queued, in percent.
type Row = (Int, Str, F64, F64)

// Each report is followed by a pause of a tenth of a window.
const window_ends: List<Str> = ["[1.0s] ", "[2.1s] ", "[3.2s] ", "[4.3s] "]

fn micros(percent: F64) -> Int {
  (percent * 10_000).round().to_int() else panic("not a share")
}

// Writes /proc as it is after these windows. A thread has exited if the last one doesn't list it.
fn write_windows(windows: [List<Row>], mask: Str) {
  var totals = Map<Int, Counters>()
  for at, rows in windows {
    for (tid, name, running, queued) in rows {
      edit total = totals.get_or_insert(tid, Counters { running: 0, queued: 0 })
      total.running += micros(running)
      total.queued += micros(queued)
      write_thread(tid, name, state: if at == windows.size - 1 { "S" } else { "Z" })
      write_counters(tid, total)
      write_status(tid, mask)
    }
  }
}

// Returns the reports' first lines, and expects one at the end of each window until they stop.
fn headlines(options: Str, windows: [List<Row>], mask: Str = "0-3") -> List<Text> {
  sim.set_max_delay(0ms)
  write_windows([windows[0].map(((tid, name, _, _)) => (tid, name, 0.0, 0.0))], mask)
  process = start_command("70 {options}")
  wait(500ms)
  for count in 1..=windows.size {
    write_windows(windows[..count], mask)
    wait(1.1s)
  }

  var lines = List<Text>()
  for line in process.stdout().lines().filter(line => line.starts_with("[")) {
    expect line.starts_with(window_ends[lines.size])
    lines.push(line.trim_prefix(window_ends[lines.size]))
  }

  lines
}

// The windows come in pairs, before a trial and during it. Returns the last trial's verdict.
fn verdict_on(windows: [List<Row>], options: Str = "") -> Text {
  lines = headlines("--cpus 2-3 {options}", windows)
  expect lines.size == windows.size
  lines[lines.size - 1]
}

// Threads that go quiet.

test "a trial gets no credit for a thread that exits" with scenarios {
  (queued, verdict) = each(
    (36.0, "kept: queueing went from 90.0% to 36.0%"),
    (37.0, "undone: queueing went from 90.0% to 37.0%, but demand fell"),
  )

  on_machine(() => {
    expect verdict_on([[(70, "a", 40, 40), (71, "b", 40, 50)], [(70, "a", 40, queued)]]) == verdict
  })
}

test "a quiet thread's rise in queueing still counts against a trial" with scenarios {
  on_machine(() => {
    expect verdict_on([
      [(70, "a", 40, 40), (71, "b", 40, 50)],
      [(70, "a", 40, 0), (71, "b", 0, 100)],
    ]) == "undone: queueing went from 90.0% to 100.0%"
  })
}

test "a thread has gone quiet if it runs less than half as much" with scenarios {
  (running, verdict) = each(
    (20.0, "kept: queueing went from 50.0% to 10.0%"),
    (19.0, "undone: queueing went from 50.0% to 10.0%, but demand fell"),
  )

  on_machine(() => {
    expect verdict_on([[(70, "a", 40, 50)], [(70, "a", running, 10)]]) == verdict
  })
}

test "only threads that a lull was blamed on aren't quiet in the next trial" with scenarios {
  lull = "undone: queueing went from 60.0% to 30.0%, but demand fell"
  (b_queued_in_first, second, verdict) = each<(F64, List<Row>, Str)>(
    (30, [(70, "a", 10, 0), (71, "b", 10, 30)], "kept: queueing went from 60.0% to 30.0%"),
    (30, [(70, "a", 10, 30), (71, "b", 10, 0)], lull),
    (30, [(71, "b", 50, 30)], lull),
    (50, [(70, "a", 10, 0), (71, "b", 10, 30)], lull),  // The first would have failed anyway.
  )

  usual: List<Row> = [(70, "a", 50, 30), (71, "b", 50, 30)]
  first: List<Row> = [(70, "a", 10, 10), (71, "b", 50, b_queued_in_first)]
  on_machine(() => {
    expect verdict_on([usual, first, usual, second], "--settle 0s") == verdict
  })
}

// Protected threads.

test "a protected thread that queues within the headroom gets a trial, if --tolerate allows"
    with scenarios {
  (option, calls) = each(
    ("", ""),
    ("--protect track-left", "71 [2]"),
    ("--protect track-left --tolerate 8", "71 [2]"),
    ("--protect track-left --tolerate 9", ""),
  )

  rows: List<Row> = [(70, "main", 0, 0), (71, "track-left", 54, 5), (72, "log", 10, 3)]
  on_machine(() => {
    _ = headlines("--cpus 1-2 {option}", [rows], mask: "1")
    expect affinity_calls() == calls
  })
}

test "a trial is kept if it helps the protected threads, or helps in all and hurts none"
    with scenarios {
  (tracker, imu, map, outcome, figures) = each<(F64, F64, F64, Str, Str)>(
    (9, 0, 75, "kept", "159.0%, protected from 10.0% to 9.0%"),
    (9.1, 0, 75, "undone", "159.1%, protected from 10.0% to 9.1%"),
    (10, 2, 10, "kept", "32.0%, protected from 10.0% to 12.0%"),
    (10, 2.1, 10, "undone", "32.1%, protected from 10.0% to 12.1%, and 412 imu queued more"),
    (0, 5, 45, "kept", "95.0%, protected from 10.0% to 5.0%"),
  )

  windows: List<List<Row>> = [
    [(70, "map", 0, 45), (71, "map", 0, 45), (411, "track", 0, 10), (412, "imu", 0, 0)],
    [(70, "map", 0, map), (71, "map", 0, map), (411, "track", 0, tracker), (412, "imu", 0, imu)],
  ]

  on_machine(() => {
    expect verdict_on(windows, "--protect track,imu")
      == "{outcome}: queueing went from 100.0% to {figures}"
  })
}

test "a fall in protected queueing of less than 1 point doesn't keep a trial" with scenarios {
  windows: List<List<Row>> = [
    [(70, "map", 0, 70), (411, "track-left", 0, 0.9)],
    [(70, "map", 0, 70), (411, "track-left", 0, 0)],
  ]

  on_machine(() => {
    expect verdict_on(windows, "--protect track-*")
      == "undone: queueing went from 70.9% to 70.0%, protected from 0.9% to 0.0%"
  })
}

test "a trial gets no credit for a protected thread that exits" with scenarios {
  (map, total) = each((70.0, "70.0%"), (99.0, "99.0%"))
  before: List<Row> = [(70, "map", 0, 70), (411, "track-left", 0, 30)]
  on_machine(() => {
    expect verdict_on([before, [(70, "map", 0, map)]], "--protect track-*")
      == "undone: queueing went from 100.0% to {total}, protected from 30.0% to 0.0%, but demand fell"
  })
}

test "a protected thread that starts during a trial queued 0 before it" with scenarios {
  windows: List<List<Row>> = [
    [(70, "map", 0, 70), (411, "track-left", 0, 0)],
    [(70, "map", 0, 20), (411, "track-left", 0, 0), (420, "track-new", 0, 3)],
  ]

  on_machine(() => {
    expect verdict_on(windows, "--protect track-*")
      == "undone: queueing went from 70.0% to 23.0%, protected from 0.0% to 3.0%"
        + ", and 420 track-new queued more"
  })
}

// Ignored threads.

test "an ignored thread's queueing starts no trial" with scenarios {
  rows: List<Row> = [(70, "track", 0, 0.9), (71, "audio", 0, 90)]
  on_machine(() => {
    expect headlines("--cpus 2-3 --ignore audio", [rows, rows]).is_empty()
  })
}

test "an ignored thread's queueing counts neither for a trial nor against it" with scenarios {
  (audio_before, audio_during, track, verdict) = each<(F64, F64, F64, Str)>(
    (0, 90, 50, "kept: queueing went from 60.0% to 50.0%"),
    (90, 0, 60, "undone: queueing went from 60.0% to 60.0%"),
  )

  windows: List<List<Row>> = [
    [(70, "track", 0, 60), (71, "audio", 0, audio_before)],
    [(70, "track", 0, track), (71, "audio", 0, audio_during)],
  ]

  on_machine(() => {
    expect headlines("--cpus 2-3 --ignore audio", windows) == ["trial: queueing is 60.0%", verdict]
  })
}

test "in a verdict, a thread that has become ignored counts as one that exited" with scenarios {
  (track, verdict) = each(
    (36.0, "kept: queueing went from 90.0% to 36.0%"),
    (37.0, "undone: queueing went from 90.0% to 37.0%, but demand fell"),
  )

  windows: List<List<Row>> = [
    [(70, "track", 0, 40), (71, "mixer", 0, 50)],
    [(70, "track", 0, track), (71, "audio", 0, 90)],
  ]

  on_machine(() => {
    expect headlines("--cpus 2-3 --ignore audio", windows) == ["trial: queueing is 90.0%", verdict]
  })
}

test "in a verdict, a thread that's no longer ignored counts as one that started" with scenarios {
  (option, verdict) = each(
    ("", "kept: queueing went from 60.0% to 23.0%"),
    (
      "--protect mixer",
      "undone: queueing went from 60.0% to 23.0%, protected from 0.0% to 3.0%, and 71 mixer queued more",
    ),
  )

  windows: List<List<Row>> = [
    [(70, "track", 0, 60), (71, "audio", 0, 90)],
    [(70, "track", 0, 20), (71, "mixer", 0, 3)],
  ]

  on_machine(() => {
    expect verdict_on(windows, "--ignore audio {option}") == verdict
  })
}
