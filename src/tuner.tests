import ./rules { make_rules }
import ./scheduler { Scheduler, ThreadId }
import ./simulated { FakeProcess }

with Scheduler = FakeProcess.new()

data Session { tuner: Tuner, roster: Roster }

fn start_session(rules: Rules) -> Session {
  settings = Settings { rules, capacity: 8000, tolerance: 100, window: 1s }
  Session { tuner: Tuner.new(settings), roster: Roster.new(10s) }
}

// Returns what happened, with how many threads each change moved.
fn Session.run_for(edit self, time: Duration) -> Text {
  var story = List<Text>()
  tasks.limit_waits(time, () => @tuner.run(edit @roster, event => {
    story.push(match event {
      :tried(_, moves) => "tried {moves.size}"
      :kept(_, _) => "kept"
      :undone(_, _, moves) => "undone {moves.size}"
      :repaired(moves) => "repaired {moves.size}"
      :released(moves) => "released {moves.size}"
      :blocked(obstacle) => "{obstacle}"
    })
  }))

  story.join(", ")
}

// The trackers are pulled apart, and the light thread shares the first processor.
fn placed_session() -> Session {
  Scheduler.start(1, "track-left", 60)
  Scheduler.start(2, "track-right", 60)
  Scheduler.start(3, "log", 5)
  var session = start_session(make_rules("1-2", apart: ["track-*"]))
  expect session.run_for(3s) == "tried 3, kept"
  expect Scheduler.masks() == "1 2 1"
  session
}

test "a placement that helps is kept, and then nothing moves" {
  var session = placed_session()
  expect session.run_for(5m) == ""
}

test "a process that doesn't queue is left alone" {
  Scheduler.start(1, "track-left", 40)
  Scheduler.start(2, "track-right", 40)
  var session = start_session(make_rules("1-2", apart: ["track-*"]))
  expect session.run_for(1m) == ""
}

test "when demand shifts, one thread moves, and only once it has settled" {
  var session = placed_session()
  Scheduler.set_demand(2, 10)
  Scheduler.set_demand(3, 55)
  expect session.run_for(7.5s) == ""
  expect session.run_for(4s) == "tried 1, kept"
  expect Scheduler.masks() == "1 2 2"
}

test "a first placement that doesn't help is undone" {
  Scheduler.start(1, "track-left", 60)
  Scheduler.start(2, "track-right", 60, mask: "0,3")
  Scheduler.set_outside_load(1, 200)
  var session = start_session(make_rules("1-2"))
  expect session.run_for(3s) == "tried 2, undone 2"
  expect Scheduler.masks() == "0-3 0,3"
}

test "a failed trial goes back to the kept placement, and is retried less and less often" {
  var session = placed_session()
  Scheduler.set_demand(2, 10)
  Scheduler.set_demand(3, 55)
  Scheduler.set_outside_load(2, 90)
  expect session.run_for(15s) == "tried 1, undone 1"
  expect Scheduler.masks() == "1 2 1"

  // The waits are 10, 20, 40, 80 and 160 seconds, and then 320.
  expect session.run_for(10m).count("undone") == 5

  // Much worse queueing isn't made to wait.
  Scheduler.set_outside_load(2, 0)
  Scheduler.set_demand(3, 100)
  expect session.run_for(3s) == "tried 1, kept"
}

test is_improvement {
  1000, 900  => true
  1000, 901  => false
  1000, 1000 => false
  0, 0       => false
}

test "it stops when the process ends" {
  var session = placed_session()
  for tid in 1..=3 { Scheduler.exit(tid) }
  expect session.run_for(forever) == ""
}

test "a new thread that inherits its rival's processor is moved at once" {
  var session = placed_session()
  Scheduler.exit(2)
  Scheduler.spawn(1, 4, "track-new", 0)
  expect session.run_for(2s) == "repaired 1"
  expect Scheduler.masks() == "1 1 2"
}

test "a thread that someone else moves is put back once it has settled" {
  var session = placed_session()
  Scheduler.pin(2, "0")
  expect session.run_for(7.5s) == "a thread that has to move is still settling"
  expect session.run_for(3s) == "repaired 1"
  expect Scheduler.masks() == "1 2 1"
}

test "while the rules can't be met, the threads have their own settings" {
  var session = placed_session()
  Scheduler.rename(3, "track-log")
  expect session.run_for(1m) == "--apart track-* needs 3 processors, released 3"
  expect Scheduler.masks() == "0-3 0-3 0-3"

  Scheduler.rename(3, "log")
  expect session.run_for(3s) == "tried 3, kept"
}

test "a trial isn't undone into a placement that now breaks the rules" {
  var session = placed_session()
  expect session.run_for(10s) == ""
  Scheduler.set_demand(2, 10)
  Scheduler.set_demand(3, 55)
  Scheduler.set_outside_load(2, 90)
  expect session.run_for(2s) == "tried 1"

  // There are now three trackers for two processors.
  Scheduler.rename(3, "track-log")
  expect session.run_for(1.5s) == "undone 3"
  expect Scheduler.masks() == "0-3 0-3 0-3"
}

test "an undo also places the threads that started during the trial" {
  var session = placed_session()
  expect session.run_for(10s) == ""
  Scheduler.set_demand(2, 10)
  Scheduler.set_demand(3, 55)
  Scheduler.set_outside_load(2, 90)
  expect session.run_for(2s) == "tried 1"

  Scheduler.start(4, "stray", 0)
  expect session.run_for(1.5s) == "undone 2"
  expect Scheduler.masks() == "1 2 1 2"
}

test "a process that needs a repair in every window still gets its trial" {
  var session = placed_session()
  expect session.run_for(10s) == ""
  Scheduler.set_demand(2, 10)
  Scheduler.set_demand(3, 55)
  Scheduler.start(4, "stray", 0)
  expect session.run_for(1.5s) == "repaired 1"
  Scheduler.start(5, "stray", 0)
  expect session.run_for(1.5s) == "repaired 1, tried 1"
}

// What follows checks the spec's promises over random histories, from the simulated kernel's side.

type Pick = Int where 0 <= it < 4
type Percent = Int where 0 <= it <= 100

table Name | text: Str {
  tracker  | "track"
  camera   | "cam"
  imu      | "imu"
  other    | "other"
}

type Happening =
  | spawn(Pick, Name, Percent)
  | exit(Pick)
  | rename(Pick, Name)
  | shift(Pick, Percent)
  | drift(Pick)
  | outside_load(Pick, Percent)
  | quiet_spell

type History = List<Happening> where it.size <= 24

fn picked(pick: Pick) -> scheduler.Tid { Scheduler.living[pick % Scheduler.living.size].id.tid }

fn play(happening: Happening, new_tid: Int) {
  match happening {
    :spawn(pick, name, percent) => Scheduler.spawn(picked(pick), new_tid, name.text, percent)
    :exit(pick) => if Scheduler.living.size > 1 { Scheduler.exit(picked(pick)) }
    :rename(pick, name) => Scheduler.rename(picked(pick), name.text)
    :shift(pick, percent) => Scheduler.set_demand(picked(pick), percent)
    :drift(pick) => Scheduler.pin(picked(pick), "0-3")
    :outside_load(cpu, percent) => Scheduler.set_outside_load(cpu, 2 * percent)
    :quiet_spell => {}
  }
}

fn expect_lawful_masks() {
  living = Scheduler.living
  expect living.all(thread => thread.mask.members is [1..=3])
  trackers = living.filter(thread => thread.name == "track").map(thread => thread.mask)
  expect Set.of(trackers).size == trackers.size
  sensors = living.filter(thread => thread.name is "cam" | "imu").map(thread => thread.mask)
  expect Set.of(sensors).size <= 1
}

// Checks the changes that one event made, which are those from `first` on.
fn expect_promises_kept(event: Event, first: Size) {
  changes = Scheduler.changes
  for at in first..changes.size {
    change = changes[at]
    previous = changes[..at].last_where(earlier => earlier.thread == change.thread) else continue
    goes_back = change.to == previous.from or "{change.to}" == "0-3"
    expect change.at - previous.at >= 10s or (event is :undone(_, _, _) and goes_back)
  }

  if changes[first..].any(change => "{change.to}" != "0-3") { expect_lawful_masks() }
  if event is :kept(before, after) { expect after < before }
}

test "whatever the process does, the promises hold" (history: History) {
  for at, name in ["track", "track", "cam", "imu"] { Scheduler.start(at + 1, name, 45) }
  var session = start_session(make_rules("1-3", apart: ["track"], together: ["cam,imu"]))
  var checked = 0
  for at, happening in history {
    play(happening, new_tid: at + 10)
    time = if happening is :quiet_spell { 11.5s } else { 1.5s }
    tasks.limit_waits(time, () => session.tuner.run(edit session.roster, event => {
      expect_promises_kept(event, checked)
      checked = Scheduler.changes.size
    }))
  }

  expect checked == Scheduler.changes.size
  expect session.roster.restore().errors.is_empty()
  expect Scheduler.living.all(thread => "{thread.mask}" == "0-3")
}
