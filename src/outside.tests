import sim
import tasks
import ./cpus { cpu_set }
import ./roster { Roster }
import ./scheduler { Scheduler, ThreadId }
import ./simulated { FakeProcess }
import ./usage { Usage }

with Scheduler = FakeProcess.new()

fn first_scan() -> Roster {
  sim.set_max_delay(0ms)
  Roster.new(10s)
}

// Returns the load on each of the four processors in the next second.
fn next_loads(edit roster: Roster) -> List<Share> {
  _ = tasks.sleep(1s)
  roster.scan()
  roster.outside.on(cpu_set("0-3"))
}

test "outside load is the time that a processor spent on anything but this process" {
  Scheduler.start(1, "left", 100, mask: "1")
  Scheduler.start(2, "right", 60, mask: "2-3")
  Scheduler.start(3, "log", 10, mask: "2")
  Scheduler.set_outside_load(0, 300)
  Scheduler.set_outside_load(1, 100)
  var roster = first_scan()
  expect next_loads(edit roster) == [10_000, 5000, 0, 0]
  expect roster.outside.warning(cpu_set("0-3")) is none

  Scheduler.set_outside_load(0, 0)
  Scheduler.set_outside_load(2, 3)
  expect next_loads(edit roster) == [0, 5000, 300, 0]
}

test "a load that may just be Linux's rounding counts as none" {
  Scheduler.set_outside_load(1, 2)
  var roster = first_scan()
  expect next_loads(edit roster) == [0, 0, 0, 0]
}

test "a load counts as 0 unless both ends of its window were read" {
  Scheduler.set_outside_load(1, 100)
  var roster = first_scan()
  expect next_loads(edit roster) == [0, 10_000, 0, 0]

  Scheduler.idle_times.answer_next(:failed(SystemError { message: "it's gone" }))
  for _ in 0..2 {
    expect next_loads(edit roster) == [0, 0, 0, 0]
    expect roster.outside.warning(cpu_set("1")) == "outside load counts as 0: it's gone"
  }

  expect next_loads(edit roster) == [0, 10_000, 0, 0]
}

test "a processor that Linux leaves out is worth a warning" {
  var roster = first_scan()
  _ = next_loads(edit roster)
  expect roster.outside.warning(cpu_set("3-4"))
    == "outside load counts as 0: Linux gives no times for processor 4"
}

type TestCpu = Int where 0 <= it <= 3
type Stint = Int where 0 <= it <= 5

// An unpinned thread, with the twentieths of a second that it ran on each of four processors.
data Roamer { twentieths: [Stint; 4], last_cpu: TestCpu }

// A renderer has had a fifth processor to itself, for this percentage of the second.
fn loads_among(roamers: [Roamer], renderer: Int) -> List<Share> {
  busy = List.filled_by(4, cpu => 5 * roamers.sum(roamer => Int(roamer.twentieths[cpu])))
  var before = IdleTimes { by_cpu: Map(), read_at: Clock.monotonic() }
  var after = IdleTimes { by_cpu: Map(), read_at: before.read_at + 1s }
  for cpu, percent in busy + [renderer] {
    before.by_cpu[cpu] = 0
    after.by_cpu[cpu] = (100 - percent) * 10_000
  }

  threads = roamers.map(roamer => Thread {
    id: ThreadId { tid: 1, started: 0 },
    name: "",
    mask: cpu_set("0-3"),
    original: cpu_set("0-3"),
    usage: Usage { running: 500 * roamer.twentieths.sum(each => Int(each)) },
    last_cpu: roamer.last_cpu,
  })

  loads_between(before, after, threads).values()
}

test "wherever its threads have run, a process that's alone has no outside load" (
  roamers: [Roamer; 4],
) {
  expect loads_among(roamers, renderer: 0) == [0, 0, 0, 0, 0]
}

test "a thread that changes processors smears the outside load, but doesn't add to it" {
  stayer = Roamer { twentieths: [5, 0, 0, 0], last_cpu: 0 }
  expect loads_among([stayer], renderer: 100) == [0, 0, 0, 0, 10_000]
  expect loads_among([Roamer { ..stayer, last_cpu: 1 }], renderer: 100) == [2000, 0, 0, 0, 8000]
}

test "no readings make a load that's out of range" (
  before: IdleTimes,
  after: IdleTimes,
  threads: List<Thread>,
) {
  expect loads_between(before, after, threads).all((_, load) => 0 <= load <= whole_cpu)
}
