import sim
import ./rules { make_rules }
import ./simulated { FakeProcess }

with Scheduler = FakeProcess.new()

data Session { tuner: Tuner, roster: Roster }

fn start_session(rules: Rules, settle: Duration = 10s) -> Session {
  settings = Settings { rules, capacity: 8000, tolerance: 100, window: 1s }
  Session { tuner: Tuner.new(settings), roster: Roster.new(settle, rules.exclusion()) }
}

// Returns what happened, with how many threads each change moved.
fn Session.run_for(edit self, time: Duration) -> Text {
  var story = List<Text>()
  tasks.limit_waits(time, () => @tuner.run(edit @roster, event => {
    story.push(match event {
      :tried(_, moves) => "tried {moves.size}"
      :kept(_, _) => "kept"
      :undone(_, _, _, moves) => "undone {moves.size}"
      :repaired(moves) => "repaired {moves.size}"
      :released(moves) => "released {moves.size}"
      :blocked(:obstacle(obstacle)) => "{obstacle}"
      :blocked(:exits(_)) => "blocked by exits"
      :warning(_) => return
    })
  }))

  story.join(", ")
}

// The trackers are pulled apart, and the light thread shares the first processor.
fn placed_session() -> Session {
  Scheduler.start(1, "track-left", 60)
  Scheduler.start(2, "track-right", 60)
  Scheduler.start(3, "log", 5)
  var session = start_session(make_rules("1-2", apart: ["track-*"]))
  expect session.run_for(3s) == "tried 3, kept"
  expect Scheduler.masks() == "1 2 1"
  session
}

// The planner can't allow for this, so a trial that runs into it fails.
fn add_unseen_load(cpu: Cpu, percent: Int) {
  Scheduler.hides_load = true
  Scheduler.set_outside_load(cpu, percent)
}

test "a placement that helps is kept, and then nothing moves" {
  var session = placed_session()
  expect session.run_for(5m) == ""
}

test "a process that doesn't queue is left alone" {
  Scheduler.start(1, "track-left", 40)
  Scheduler.start(2, "track-right", 40)
  var session = start_session(make_rules("1-2", apart: ["track-*"]))
  expect session.run_for(1m) == ""
}

test "when demand shifts, one thread moves, and only once it has settled" {
  var session = placed_session()
  Scheduler.set_demand(2, 10)
  Scheduler.set_demand(3, 55)
  expect session.run_for(7.5s) == ""
  expect session.run_for(4s) == "tried 1, kept"
  expect Scheduler.masks() == "1 2 2"
}

test "a tracker moves away from another process's work, once it has settled" {
  sim.set_max_delay(0ms)
  (settle, before_move) = each((1s, 0.5s), (10s, 7.5s))
  Scheduler.start(1, "main", 0, mask: "0")
  Scheduler.start(2, "track-left", 63, mask: "0")
  Scheduler.start(3, "track-right", 63, mask: "0")
  var session = start_session(make_rules("1-3", apart: ["track-*"]), settle)
  expect session.run_for(3s) == "tried 3, kept"
  expect Scheduler.masks() == "3 1 2"

  Scheduler.set_outside_load(1, 100)
  expect session.run_for(before_move) == ""
  expect session.run_for(3s) == "tried 1, kept"
  expect Scheduler.masks() == "3 3 2"
  expect session.run_for(5m) == ""
}

test "a first placement keeps the trackers away from another process's work" {
  Scheduler.start(1, "track-left", 63, mask: "0")
  Scheduler.start(2, "track-right", 63, mask: "0")
  Scheduler.set_outside_load(1, 100)
  var session = start_session(make_rules("1-3", apart: ["track-*"]))
  expect session.run_for(3s) == "tried 2, kept"
  expect Scheduler.masks() == "2 3"
}

test "a first placement that doesn't help is undone" {
  Scheduler.start(1, "track-left", 60)
  Scheduler.start(2, "track-right", 60, mask: "0,3")
  add_unseen_load(1, 200)
  var session = start_session(make_rules("1-2"))
  expect session.run_for(3s) == "tried 2, undone 2"
  expect Scheduler.masks() == "0-3 0,3"
}

// The trackers queue for 20% in all until their trial, whose window runs from 1.1s to 2.1s. Then a
// real-time thread keeps one of them waiting for a while.
fn trial_with_wait(from: Duration, length: Duration) -> Text {
  sim.set_max_delay(0ms)
  Scheduler.start(1, "track-left", 60)
  Scheduler.start(2, "track-right", 60)
  var session = start_session(make_rules("1-2"))
  tasks.cancel_when(
    () => session.run_for(5s),
    () => {
      _ = tasks.sleep(from)
      Scheduler.set_starved(2, true)
      _ = tasks.sleep(length)
      Scheduler.set_starved(2, false)
      _ = tasks.sleep(forever)
    },
  )
}

test "a trial that leaves a thread starved is undone, though Linux hasn't counted the wait yet" {
  expect trial_with_wait(from: 1.3s, length: forever) == "tried 2, undone 2"
}

test "a trial is judged by how long its threads really waited, wherever the wait falls" {
  from = 1005ms + 50ms * each(0..22)
  length = each(10ms, 150ms, 250ms, 950ms, 3s)
  in_window = min(from + length, 2.1s) - max(from, 1.1s)
  story = trial_with_wait(from, length)
  if in_window > 180ms { expect story == "tried 2, undone 2" }
  if length <= 180ms { expect story == "tried 2, kept" }
}

test "a trial is undone if a protected thread's wait only shows in a second window" {
  sim.set_max_delay(0ms)
  (protect, story) = each(("track", "tried 3, undone 3"), ("nothing", "tried 3, kept"))
  Scheduler.start(1, "left", 100)
  Scheduler.start(2, "right", 100)
  Scheduler.start(3, "track", 1)
  var session = start_session(make_rules("1-3", protect: [protect]))
  expect story == tasks.cancel_when(
    () => session.run_for(5s),
    () => {
      _ = tasks.sleep(2s)  // The first window of the trial ends at 2.1s.
      Scheduler.set_starved(3, true)
      _ = tasks.sleep(200ms)
      Scheduler.set_starved(3, false)
      _ = tasks.sleep(forever)
    },
  )
}

test "a failed trial goes back to the kept placement, and is retried less and less often" {
  var session = placed_session()
  Scheduler.set_demand(2, 10)
  Scheduler.set_demand(3, 55)
  add_unseen_load(2, 90)
  expect session.run_for(15s) == "tried 1, undone 1"
  expect Scheduler.masks() == "1 2 1"

  // The waits are 10, 20, 40, 80 and 160 seconds, and then 320.
  expect session.run_for(10m).count("undone") == 5

  // Much worse queueing isn't made to wait.
  Scheduler.set_outside_load(2, 0)
  Scheduler.set_demand(3, 100)
  expect session.run_for(3s) == "tried 1, kept"
}

test "the wait after a failed trial doubles up to 32 times the first, and no further" {
  sim.set_max_delay(0ms)
  (settle, first_wait) = each((1s, 1s), (0s, 1s), (3s, 3s))

  // They queue just as much on the one processor that's allowed.
  Scheduler.start(1, "track-left", 60)
  Scheduler.start(2, "track-right", 60)
  var session = start_session(make_rules("1"), settle)
  var undone_at: MonotonicTime? = none, pauses = List<Duration>()
  tasks.limit_waits(first_wait * 150, () => session.tuner.run(edit session.roster, event => {
    now = Clock.monotonic()
    if event is :undone(_, _, _, _) { undone_at = now }
    if event is :tried(_, _) and undone_at is some(since) { pauses.push(now - since) }
  }))

  // Windows start again a tenth of one after an undo, so that's when the first ends after a wait.
  expect pauses == [1, 2, 4, 8, 16, 32, 32, 32].map(times => first_wait * times + 100ms)
}

test "the wait after a failed trial ends if protected queueing doubles, and rises by over 2 points" {
  (was, now, is_over) =
    each((100, 300, false), (100, 301, true), (500, 999, false), (500, 1000, true))
  var session = start_session(make_rules("1"))
  session.tuner.back_off(Queueing { total: 20_000, protected: was }, session.roster)
  later = Queueing { total: 20_000, protected: now }
  expect session.tuner.is_worth_trying(later, session.roster.scanned_at) == is_over

  // What's tolerated goes by the total.
  session.tuner.settings.tolerance = 5000
  expect not session.tuner.is_worth_trying(
    Queueing { ..later, total: 4999 },
    session.roster.scanned_at,
  )
}

test "a wait that ends early for a protected thread doesn't cut its settling time short" {
  sim.set_max_delay(0ms)
  Scheduler.start(1, "track", 60, mask: "0")
  for tid in 2..=3 { Scheduler.start(tid, "map", 100, mask: "3") }
  var session = start_session(make_rules("1", protect: ["track"]))
  expect session.run_for(3s) == "tried 3, undone 3"

  // This undo comes at 14.1s, so the threads settle at 24.1s, and the wait would end at 34.1s.
  expect session.run_for(12s) == "tried 3, undone 3"
  Scheduler.set_outside_load(0, 50)
  expect session.run_for(9s) == ""
  expect session.run_for(1.5s) == "tried 3"
}

test "it stops when the process ends" {
  var session = placed_session()
  for tid in 1..=3 { Scheduler.exit(tid) }
  expect session.run_for(forever) == ""
}

test "a new thread that inherits its rival's processor is moved at once" {
  var session = placed_session()
  Scheduler.exit(2)
  Scheduler.spawn(1, 4, "track-new", 0)
  expect session.run_for(2s) == "repaired 1"
  expect Scheduler.masks() == "1 1 2"
}

test "a repair keeps away from another process's work" {
  Scheduler.start(1, "track-left", 60)
  Scheduler.start(2, "track-right", 60)
  var session = start_session(make_rules("0-3", apart: ["track-*"]))
  expect session.run_for(3s) == "tried 2, kept"
  Scheduler.set_outside_load(2, 100)
  Scheduler.spawn(1, 3, "track-new", 0)
  expect session.run_for(2s) == "repaired 1"
  expect Scheduler.masks() == "0 1 3"
}

test "a thread that someone else moves is put back once it has settled" {
  var session = placed_session()
  Scheduler.pin(2, "0")
  expect session.run_for(7.5s) == "a thread that has to move is still settling"
  expect session.run_for(3s) == "repaired 1"
  expect Scheduler.masks() == "1 2 1"
}

test "while the rules can't be met, the threads have their own settings" {
  var session = placed_session()
  Scheduler.rename(3, "track-log")
  expect session.run_for(1m) == "--apart track-* needs 3 processors, released 3"
  expect Scheduler.masks() == "0-3 0-3 0-3"

  Scheduler.rename(3, "log")
  expect session.run_for(3s) == "tried 3, kept"
}

test "a trial isn't undone into a placement that now breaks the rules" {
  var session = placed_session()
  expect session.run_for(10s) == ""
  Scheduler.set_demand(2, 10)
  Scheduler.set_demand(3, 55)
  add_unseen_load(2, 90)
  expect session.run_for(2s) == "tried 1"

  // There are now three trackers for two processors.
  Scheduler.rename(3, "track-log")
  expect session.run_for(1.5s) == "undone 3"
  expect Scheduler.masks() == "0-3 0-3 0-3"
}

test "an undo also places the threads that started during the trial" {
  var session = placed_session()
  expect session.run_for(10s) == ""
  Scheduler.set_demand(2, 10)
  Scheduler.set_demand(3, 55)
  add_unseen_load(2, 90)
  expect session.run_for(2s) == "tried 1"

  Scheduler.start(4, "stray", 0)
  expect session.run_for(1.5s) == "undone 2"
  expect Scheduler.masks() == "1 2 1 2"
}

test "a trial's thread goes back even if it has settled, and another has to make way" {
  Scheduler.start(1, "left", 60)
  Scheduler.start(2, "right", 60)
  Scheduler.start(3, "log", 5)
  var session = start_session(make_rules("1-2", apart: ["left,rival"]), settle: 0s)
  expect session.run_for(3s) == "tried 3, kept"
  Scheduler.set_demand(2, 30)
  Scheduler.set_demand(3, 45)
  add_unseen_load(2, 200)
  expect session.run_for(1.5s) == "tried 1"
  expect Scheduler.masks() == "1 2 2"

  Scheduler.rename(3, "rival")
  Scheduler.set_outside_load(2, 400)
  Scheduler.set_demand(2, 100)
  expect session.run_for(1.05s) == "undone 2"
  expect Scheduler.masks() == "2 2 1"
}

test "a process that needs a repair in every window still gets its trial" {
  var session = placed_session()
  expect session.run_for(10s) == ""
  Scheduler.set_demand(2, 10)
  Scheduler.set_demand(3, 55)
  Scheduler.start(4, "stray", 0)
  expect session.run_for(1.5s) == "repaired 1"
  Scheduler.start(5, "stray", 0)
  expect session.run_for(1.5s) == "repaired 1, tried 1"
}

type Tenths = Int where 0 <= it <= 10
type TestCpu = Int where 0 <= it <= 3
type Arrival = Int where 0 <= it <= 8  // in half windows from the start

test "wherever and whenever other work arrives, the trackers stop queueing if there's room" (
  demands: [Tenths; 2],
  arrivals: [(TestCpu, Tenths, Arrival); 2],
) {
  for at, demand in demands { Scheduler.start(at + 1, "track", demand * 10) }
  var session = start_session(make_rules("0-3", apart: ["track"]), settle: 2s)
  for (cpu, load, arrival) in arrivals {
    _ = session.run_for(500ms * arrival)
    Scheduler.set_outside_load(cpu, load * 20)
  }

  _ = session.run_for(20s)
  settings = session.tuner.settings
  expect queueing(settings.rules, session.roster.threads).total < settings.tolerance
}

test "outside load takes up a protected thread's headroom, and idle threads don't" {
  sim.set_max_delay(0ms)
  (outside, is_short) = each((20, false), (21, true))
  Scheduler.start(1, "idle", 0, mask: "1")
  Scheduler.start(2, "track", 60, mask: "1")
  Scheduler.set_outside_load(1, outside)
  var session = start_session(make_rules("1", protect: ["track"]))
  expect measure(edit session.roster, 1s)
  expect without_headroom(session.tuner.settings, session.roster, [1, 1])
    == if is_short { [1] } else { [] }
}

// The tracker has processor 1 to itself, and the mapping threads share 2.
fn protected_session() -> Session {
  sim.set_max_delay(0ms)
  Scheduler.start(1, "track", 40)
  for tid in 2..=3 { Scheduler.start(tid, "map", 60) }
  var session = start_session(make_rules("1-2", protect: ["track"]))
  expect session.run_for(3s) == "tried 3, kept"
  expect Scheduler.masks() == "1 2 2"
  session
}

test "a repair keeps a new thread away from a protected one" {
  var session = protected_session()
  Scheduler.start(4, "stray", 10)
  expect session.run_for(1m) == "repaired 1"
  expect Scheduler.masks() == "1 2 2 2"
}

test "an undo keeps a thread that started during the trial away from a protected one" {
  var session = protected_session()
  expect session.run_for(10s) == ""
  Scheduler.spawn(1, 4, "helper", 70)
  expect session.run_for(1.5s) == "tried 1"
  add_unseen_load(1, 400)
  Scheduler.start(5, "stray", 10)
  Scheduler.set_demand(2, 100)
  expect session.run_for(1.05s) == "undone 2"
  expect Scheduler.masks() == "1 2 2 1 2"
}

test "an ignored thread's queueing doesn't end the wait after a failed trial" {
  sim.set_max_delay(0ms)
  for tid in 1..=2 { Scheduler.start(tid, "track", 60) }
  for tid in 3..=4 { Scheduler.start(tid, "audio", 0, mask: "3") }
  var session = start_session(make_rules("1", ignore: ["audio"]))
  expect session.run_for(3s) == "tried 2, undone 2"

  // This undo comes at 14.1s, so the threads settle at 24.1s, and the wait ends at 34.1s.
  expect session.run_for(12s) == "tried 2, undone 2"
  for tid in 3..=4 { Scheduler.set_demand(tid, 100) }
  expect session.run_for(18.5s) == ""
  expect session.run_for(1.5s) == "tried 2"
}

test "a tracker moves away from an ignored thread that joins it" {
  Scheduler.start(1, "track-left", 63, mask: "1")
  Scheduler.start(2, "track-right", 63, mask: "1")
  Scheduler.start(3, "audio", 60, mask: "0")
  var session = start_session(make_rules("1-3", apart: ["track-*"], ignore: ["audio"]))
  expect session.run_for(15s) == "tried 1, kept"
  Scheduler.pin(3, "2")
  expect session.run_for(1m) == "tried 1, kept"
  expect Scheduler.masks() == "1 3 2"
}

// The trial moves the last thread from 1 to 2, where it runs into other work. It then becomes
// ignored.
fn failing_trial_of_audio() -> Session {
  Scheduler.start(1, "track-left", 60)
  Scheduler.start(2, "track-right", 60)
  Scheduler.start(3, "log", 5, mask: "0,3")
  var session = start_session(make_rules("1-2", apart: ["track-*"], ignore: ["audio"]))
  expect session.run_for(13s) == "tried 3, kept"
  Scheduler.set_demand(2, 20)
  Scheduler.set_demand(3, 55)
  add_unseen_load(2, 200)
  expect session.run_for(1.5s) == "tried 1"
  expect Scheduler.masks() == "1 2 2"
  Scheduler.rename(3, "audio")
  session
}

test "a failed trial gives its original setting to a thread that has since become ignored" {
  var session = failing_trial_of_audio()
  expect session.run_for(1.5s) == "undone 1"
  expect Scheduler.masks() == "1 2 0,3"
}

test "a failed trial leaves an ignored thread that has pinned itself, but the exit restores it" {
  var session = failing_trial_of_audio()
  Scheduler.pin(3, "0")
  expect session.run_for(1.5s) == "undone 0"
  expect Scheduler.masks() == "1 2 0"
  expect session.roster.restore().errors.is_empty()
  expect Scheduler.masks() == "0-3 0-3 0,3"
}

test "a failed trial doesn't move an ignored thread that an earlier trial moved" {
  Scheduler.start(1, "track-left", 60)
  Scheduler.start(2, "track-right", 60)
  Scheduler.start(3, "log", 5)
  Scheduler.start(4, "mixer", 0)
  var session = start_session(make_rules("1-2", apart: ["track-*"], ignore: ["audio"]))
  expect session.run_for(1.5s) == "tried 4"
  Scheduler.rename(4, "audio")
  expect session.run_for(12s) == "kept"
  Scheduler.set_demand(2, 10)
  Scheduler.set_demand(3, 55)
  add_unseen_load(2, 90)
  expect session.run_for(5s) == "tried 1, undone 1"
  expect Scheduler.masks() == "1 2 1 2"
}

test "threads that exited may run for 20% of a processor, before a trial or during it" {
  sim.set_max_delay(0ms)
  (before, during, story) =
    each((20, 20, "tried 2, kept"), (21, 21, "blocked by exits"), (20, 21, "tried 2, undone 2"))
  for tid in 1..=2 { Scheduler.start(tid, "track", 60) }
  Scheduler.set_jobs(before)
  var session = start_session(make_rules("1-2"))
  expect story == tasks.cancel_when(
    () => session.run_for(5s),
    () => {
      _ = tasks.sleep(1.05s)
      Scheduler.set_jobs(during)
      _ = tasks.sleep(forever)
    },
  )
}

test "short-lived threads hold up no repair, and are blamed once for each trial that they block" {
  sim.set_max_delay(0ms)
  var session = placed_session()
  Scheduler.set_jobs(50)
  expect session.run_for(10s) == ""
  Scheduler.start(4, "stray", 0)
  expect session.run_for(3s) == "repaired 1"

  for (light, heavy) in [(2, 1), (1, 2)] {
    Scheduler.set_jobs(50)
    Scheduler.set_demand(light, 10)
    Scheduler.set_demand(heavy, 60)
    Scheduler.set_demand(3, 55)
    expect session.run_for(1m) == "blocked by exits"
    Scheduler.set_jobs(0)
    expect session.run_for(5s) == "tried 1, kept"
  }
}

test "a trial that cures spin-waiting is kept the second time" {
  Scheduler.start(1, "main", 0, mask: "1")
  for tid in 2..=3 {
    Scheduler.start(tid, "track", 10, mask: "1")
    Scheduler.start_spinning(tid)
  }

  var session = start_session(make_rules("1-2", apart: ["track"]), settle: 2s)
  expect session.run_for(1m) == "tried 1, undone 1, tried 1, kept"
  expect Scheduler.masks() == "1 1 2"
}

// The harm, said without the rule. Nothing changes here but the placement, so there's no lull.
test "whatever steady threads spin or work, they stop queueing by the second trial" (
  threads: [(Tenths, Bool); 4],
  settle: Tenths,
  is_protecting: Bool,
) {
  for at, (demand, spins) in threads {
    Scheduler.start(at + 1, "track", demand * if spins { 2 } else { 5 }, mask: "1")
    if spins { Scheduler.start_spinning(at + 1) }
  }

  rules = make_rules("0-3", apart: ["track"], protect: if is_protecting { ["1"] } else { [] })
  var session = start_session(rules, 1s * settle)
  expect session.run_for(1m).count("tried") <= 2
  expect queueing(rules, session.roster.threads).total < session.tuner.settings.tolerance
}

test "threads that pin themselves are left alone soon after an undo, and another trial comes" {
  sim.set_max_delay(0ms)
  for tid in 1..=4 { Scheduler.start(tid, "track", 60, mask: "1-3") }
  var session = start_session(make_rules("1"))
  expect session.run_for(2.15s) == "tried 4, undone 4"

  story = tasks.cancel_when(
    () => session.run_for(forever),
    () => for tid in 10..20 {
      Scheduler.start(tid, "job{tid}", 0, mask: "1")
      _ = tasks.sleep(1s)
    },
  )

  // The first scan finds two jobs, and the third starts 2.05s after the undo.
  expect Scheduler.masks() == "1-3 ".repeat(6) + "1 ".repeat(8).trim_end()
  expect story == "released 2"
  expect session.run_for(3s).starts_with("tried")
}

test "threads that keep pinning themselves don't make the restore fail" {
  sim.set_max_delay(0ms)
  for tid in 1..=2 { Scheduler.start(tid, "track", 63, mask: "1") }
  var session = start_session(make_rules("1-2", apart: ["track"], ignore: [each("job", "nothing")]))
  expect session.run_for(3s) == "tried 1, kept"

  start = Clock.monotonic()
  restored = tasks.cancel_when(
    () => session.roster.restore(),
    () => for tid in 10..1000 {
      Scheduler.start(tid, "job", 0, mask: "2")
      if tid >= 15 { Scheduler.exit(tid - 5) }
      _ = tasks.sleep(10ms)
    },
  )

  expect restored.errors.is_empty() and Clock.monotonic() - start < 2.1s
  expect Scheduler.masks().starts_with("1 1 ")
}

test "an ignored heir has a failed trial's pin until the exit, and its late heir keeps it" {
  sim.set_max_delay(0ms)
  for tid in 1..=2 { Scheduler.start(tid, "track", 60) }
  var session = start_session(make_rules("1", ignore: ["audio"]))
  expect session.run_for(1.5s) == "tried 2"
  Scheduler.spawn(1, 3, "audio", 0)
  expect session.run_for(4s) == "undone 2"
  Scheduler.spawn(3, 4, "helper", 0)
  expect session.run_for(2s) == ""
  expect Scheduler.masks() == "0-3 0-3 1 1"
  expect session.roster.restore().errors.is_empty()
  expect Scheduler.masks() == "0-3 0-3 0-3 1"
}
