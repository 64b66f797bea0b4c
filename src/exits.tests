import sim
import tasks
import ./roster { Roster }
import ./rules { make_rules }
import ./scheduler { Scheduler }
import ./simulated { FakeProcess }
import ./cpus

with Scheduler = FakeProcess.new()

fn next_window(edit roster: Roster) -> Int {
  _ = tasks.sleep(1s)
  roster.scan()
  roster.exited.running
}

test "living threads don't count as exited, even if they're new or ignored" {
  sim.set_max_delay(0ms)
  Scheduler.start(1, "track", 90, mask: "1")
  Scheduler.start(2, "audio", 90, mask: "2")
  var roster = Roster.new(10s, make_rules("0", ignore: ["audio"]).exclusion())
  Scheduler.start(3, "new", 90, mask: "3")
  expect next_window(edit roster) == 0

  Scheduler.set_jobs(110)
  expect next_window(edit roster) == 11_000
}

test "a thread that exits only counts for what it ran in that window" {
  sim.set_max_delay(0ms)
  Scheduler.start(1, "main", 0)
  Scheduler.start(2, "map", 60)
  var roster = Roster.new(10s)
  expect next_window(edit roster) == 0
  _ = tasks.sleep(1s)
  Scheduler.exit(2)
  expect next_window(edit roster) == 3000
  expect next_window(edit roster) == 0
}

test "what living threads run during a slow scan isn't put down to exited ones" {
  sim.set_max_delay(0ms)
  Scheduler.start(1, "track", 90)
  var roster = Roster.new(10s)
  for scan_time in [1s, 0s] {
    Scheduler.scan_time = scan_time
    expect next_window(edit roster) == 0
  }
}

test "thousands of threads that each run very little don't add up to exited work" {
  start = Clock.monotonic()
  (mask, end) = (cpus.cpu_set("0"), start + 1s)
  counters = scheduler.Counters { running: 60, queued: 0 }
  threads = List.filled_by(10_000, at => Thread {
    id: scheduler.ThreadId { tid: at + 1, started: 0 },
    name: "",
    mask,
    original: mask,
    reading: usage.Reading { counters, is_runnable: false },
    read_at: end,
  })

  before = ProcessTime { running: 0, read_at: start }
  expect running_between(before, ProcessTime { running: 650_000, read_at: end }, [], threads) == 500
}
