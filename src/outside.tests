import sim
import tasks
import ./cpus { cpu_set }
import ./roster { Roster }
import ./scheduler { Scheduler }
import ./simulated { FakeProcess }

with Scheduler = FakeProcess.new()

fn first_scan() -> Roster {
  sim.set_max_delay(0ms)
  Roster.new(10s)
}

// Returns the load on each of the four processors in the next second.
fn next_loads(edit roster: Roster) -> List<Share> {
  _ = tasks.sleep(1s)
  roster.scan()
  roster.outside.on(cpu_set("0-3"))
}

test "outside load is the time that a processor spent on anything but this process" {
  Scheduler.start(1, "left", 100, mask: "1")
  Scheduler.start(2, "right", 60, mask: "2-3")
  Scheduler.start(3, "log", 10, mask: "2")
  Scheduler.set_outside_load(0, 300)
  Scheduler.set_outside_load(1, 100)
  var roster = first_scan()
  expect next_loads(edit roster) == [10_000, 5000, 0, 0]
  expect roster.outside.warning(cpu_set("0-3")) is none

  Scheduler.set_outside_load(0, 0)
  Scheduler.set_outside_load(2, 3)
  expect next_loads(edit roster) == [0, 5000, 300, 0]
}

test "a load that may just be Linux's rounding counts as none" {
  Scheduler.set_outside_load(1, 2)
  var roster = first_scan()
  expect next_loads(edit roster) == [0, 0, 0, 0]
}

test "a load counts as 0 unless both ends of its window were read" {
  Scheduler.set_outside_load(1, 100)
  var roster = first_scan()
  expect next_loads(edit roster) == [0, 10_000, 0, 0]

  Scheduler.idle_times.answer_next(:failed(SystemError { message: "it's gone" }))
  for _ in 0..2 {
    expect next_loads(edit roster) == [0, 0, 0, 0]
    expect roster.outside.warning(cpu_set("1")) == "outside load counts as 0: it's gone"
  }

  expect next_loads(edit roster) == [0, 10_000, 0, 0]
}

test "a processor that Linux leaves out is worth a warning" {
  var roster = first_scan()
  _ = next_loads(edit roster)
  expect roster.outside.warning(cpu_set("3-4"))
    == "outside load counts as 0: Linux gives no times for processor 4"
}

test "no readings make a load that's out of range" (
  before: IdleTimes,
  after: IdleTimes,
  threads: List<Thread>,
) {
  expect loads_between(before, after, threads).all((_, load) => 0 <= load <= whole_cpu)
}
