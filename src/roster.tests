import sim
import tasks
import ./scheduler { Scheduler }
import ./simulated { FakeProcess }

with Scheduler = FakeProcess.new()

fn scan_after(edit roster: Roster, time: Duration) {
  _ = tasks.sleep(time)
  roster.scan()
}

test "each thread is measured over the last window" {
  sim.set_max_delay(0ms)
  Scheduler.start(1, "left", 100)
  Scheduler.start(2, "right", 100)
  var roster = Roster.new()
  scan_after(edit roster, 1s)
  expect roster.threads.all(thread => thread.usage == Usage { running: 5000, queued: 5000 })

  Scheduler.exit(1)
  scan_after(edit roster, 1s)
  expect roster.threads.map(thread => thread.usage) == [Usage { running: 10_000 }]
}

test "a thread that reuses an id is measured from its own start" {
  sim.set_max_delay(0ms)
  Scheduler.start(1, "old", 100)
  var roster = Roster.new()
  scan_after(edit roster, 5s)
  Scheduler.exit(1)
  Scheduler.start(1, "new", 30)
  scan_after(edit roster, 1s)
  expect roster.threads[0].usage == Usage { running: 3000 }
}

test "a thread that a listing skips isn't forgotten" {
  Scheduler.start(1, "left", 10)
  var roster = Roster.new()
  Scheduler.unlisted = [1]
  scan_after(edit roster, 1s)
  expect roster.threads.size == 1
}
