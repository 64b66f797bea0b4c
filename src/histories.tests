// Tunes a simulated process while random things happen to it, and has a Referee check the run.
import sim
import tasks
import ./bystanders { Bystanders }
import ./cpus { cpu_set }
import ./referee { Referee, Terms }
import ./roster { Roster }
import ./rules { make_rules }
import ./scheduler { Scheduler, ThreadId, Tid }
import ./simulated { FakeProcess }
import ./tuner { Event, Settings, Tuner }

with Scheduler = FakeProcess.new()

type Pick = Int where 0 <= it < 4
type Percent = Int where 0 <= it <= 100

table Name | text: Str {
  tracker  | "track"
  camera   | "cam"
  imu      | "imu"
  other    | "other"
}

table Mask | text: Str {
  whole    | "0-3"
  upper    | "1-3"
  even     | "0,2"
  middle   | "1-2"
  first    | "0"
  second   | "1"
  third    | "2"
}

table Settle  | time: Duration {
  usual       | 10s
  short       | 3s
  brief       | 500ms
  none_at_all | 0s
  endless     | 100_000h
}

table Window | time: Duration {
  usual      | 1s
  quick      | 400ms
  long       | 5s
}

// How many half windows pass before the next happening.
table Pause | halves: Int {
  window    | 3
  no_time   | 0
  moment    | 1
  quiet     | 23
}

type Happening =
  | spawn(Pick, Name, Percent)
  | spawn_pinned(Mask, Name)
  | exit(Pick)
  | exec(Pick)
  | rename(Pick, Name)
  | shift(Pick, Percent)
  | drift(Pick, Mask)
  | outside_load(Pick, Percent)
  | hide_load(Bool)
  | starve(Pick, Bool)
  | jobs(Percent)
  | spin(Pick, Pick)
  | nothing

type History = List<(Happening, Pause)> where it.size <= 24

type Names = List<Name> where it.size <= 2

fn picked(pick: Pick) -> Tid { Scheduler.living[pick % Scheduler.living.size].id.tid }

// A new thread takes the lowest free id, so ids are reused.
fn free_tid() -> Tid {
  var tid = 1
  while Scheduler.living.any(thread => thread.id.tid == tid) { tid += 1 }
  tid
}

fn play(happening: Happening) {
  match happening {
    :spawn(pick, name, percent) => Scheduler.spawn(picked(pick), free_tid(), name.text, percent)
    :spawn_pinned(mask, name) => Scheduler.start(free_tid(), name.text, 0, mask.text)
    :exit(pick) => if Scheduler.living.size > 1 { Scheduler.exit(picked(pick)) }
    :exec(pick) => Scheduler.exec(picked(pick))
    :rename(pick, name) => Scheduler.rename(picked(pick), name.text)
    :shift(pick, percent) => Scheduler.set_demand(picked(pick), percent)
    :drift(pick, mask) => Scheduler.pin(picked(pick), mask.text)
    :outside_load(cpu, percent) => Scheduler.set_outside_load(cpu, 2 * percent)
    :hide_load(is_hidden) => Scheduler.hides_load = is_hidden
    :starve(cpu, is_starved) => Scheduler.set_starved(cpu, is_starved)
    :jobs(percent) => Scheduler.set_jobs(percent)
    :spin(pick, other) => for each_one in [pick, other] {
      Scheduler.start_spinning(picked(each_one))
    }
    :nothing => {}
  }
}

// Ends with the restore, and expects every promise to have been kept. Returns the threads that kept
// an inherited pin, by starting too long after corefit had taken its own back.
fn tune_through(terms: Terms, history: History) -> List<ThreadId> {
  sim.set_max_delay(0ms)
  rules = make_rules(
    "{terms.allowed}",
    apart: terms.apart.map(names => names.join(",")).map(text => text[..]),
    together: terms.together.map(names => names.join(",")).map(text => text[..]),
    protect: terms.protect.map(name => name[..]),
    ignore: terms.ignore.map(name => name[..]),
  )

  var tuner = Tuner.new(Settings { rules, capacity: 8000, tolerance: 100, window: terms.window })
  var roster = Roster.new(terms.settle, rules.exclusion())
  var events = Map<Int, List<Event>>()  // by the scan that led to them
  tasks.cancel_when(
    () => tuner.run(edit roster, event => {
      events.get_or_insert(Scheduler.scans.size - 1, []).push(event)
    }),
    () => {
      _ = tasks.sleep(5ms)  // So nothing happens at the very moment of a scan.
      for (happening, pause) in history {
        play(happening)
        _ = tasks.sleep(terms.window / 2 * pause.halves)
        Scheduler.set_jobs(0)  // Or they'd block the trials in the rest of the history.
      }
    },
  )

  rounds = Scheduler.scans.size
  expect roster.restore().errors.is_empty()
  scans = Scheduler.scans
  var bystanders = Bystanders.new(Scheduler.start_times)
  for at, scan in scans { bystanders.check(scan, events.get(at) else []) }

  var referee = Referee.new(terms, scans[0].at)
  for at, scan in scans[..rounds] { referee.check_round(scan, events.get(at) else []) }
  expect Scheduler.living.map(thread => thread.mask) == referee.originals(scans[rounds])
  referee.late_heirs
}

// Here nothing has to be inferred, so the answer doesn't depend on the referee's records.
test "if the process only ever uses one setting, every thread ends with it" (
  setting: Mask,
  protect: Names,
  ignore: Names,
  history: History,
) {
  for at, name in ["track", "track", "cam", "imu"] {
    Scheduler.start(at + 1, name, 45, setting.text)
  }

  terms = Terms {
    allowed: cpu_set("1-3"),
    apart: [["track"]],
    together: [["cam", "imu"]],
    protect: protect.map(name => name.text),
    ignore: ignore.map(name => name.text),
    settle: 10s,
    window: 1s,
  }

  late_heirs = tune_through(terms, history.map(((happening, pause)) => {
    match happening {
      :drift(pick, _) => (:drift(pick, setting), pause)
      :spawn_pinned(_, name) => (:spawn_pinned(setting, name), pause)
      else => (happening, pause)
    }
  }))

  // A late heir can pass its pin to any later thread, or by an exec to an earlier one.
  has_exec = history.any(((happening, _)) => happening is :exec(_))
  for thread in Scheduler.living {
    expect "{thread.mask}" == setting.text
      or late_heirs.any(heir => heir.started <= thread.id.started or has_exec)
  }
}

type RuleSet = List<(Name, Name)> where it.size <= 2

fn names_in(rules: RuleSet) -> List<List<Text>> { rules.map(((a, b)) => [a.text, b.text]) }

test "whatever the rules and the process's own settings, the promises hold" (
  allowed: Mask,
  apart: RuleSet,
  together: RuleSet,
  protect: Names,
  ignore: Names,
  settle: Settle,
  window: Window,
  originals: [Mask; 4],
  history: History,
) {
  for at, name in ["track", "track", "cam", "imu"] {
    Scheduler.start(at + 1, name, [60, 55, 45, 30][at], originals[at].text)
  }

  first = Scheduler.living
  terms = Terms {
    allowed: cpu_set(allowed.text),
    apart: names_in(apart),
    together: names_in(together),
    protect: protect.map(name => name.text),
    ignore: ignore.map(name => name.text),
    settle: settle.time,
    window: window.time,
  }

  _ = tune_through(terms, history)

  // The harm, said without the referee: a thread that nobody else moved is left as it was found.
  // After an exec, its id may be another thread's.
  if history.all(((happening, _)) => happening is not :drift(_, _) | :exec(_)) {
    for thread in Scheduler.living {
      if first.first_where(each => each.id == thread.id) is some(was) {
        expect thread.mask == was.mask
      }
    }
  }
}

// Two of the four names are ignored here, so threads often cross that line.
test "the promises hold as threads become ignored, and stop being" (
  settle: Settle,
  protect: Names,
  originals: [Mask; 4],
  changes: [(Pick, Name, Happening); 12],
) {
  for at, name in ["track", "track", "cam", "imu"] {
    Scheduler.start(at + 1, name, [60, 55, 45, 30][at], originals[at].text)
  }

  terms = Terms {
    allowed: cpu_set("1-2"),
    apart: [["track"]],
    together: [],
    protect: protect.map(name => name.text),
    ignore: ["imu", "other"],
    settle: settle.time,
    window: 1s,
  }

  var history = List<(Happening, Pause)>()
  for (pick, name, happening) in changes {
    history.append([(happening, :window), (:rename(pick, name), :no_time)])
  }

  _ = tune_through(terms, history)
}

// The first trial fails, since all that it can do is crowd the threads onto one processor.
test "the promises hold as threads keep starting where a failed trial had its pins" (
  settle: Settle,
  window: Window,
  ignore: Names,
  starts: [(Name, Pick?, Pick); 12],
) {
  for tid in 1..=4 { Scheduler.start(tid, "track", 60, "0-3") }
  terms = Terms {
    allowed: cpu_set("1"),
    apart: [],
    together: [],
    protect: [],
    ignore: ignore.map(name => name.text),
    settle: settle.time,
    window: window.time,
  }

  var history = List<(Happening, Pause)>()
  for (name, creator, pause) in starts {
    start: Happening = if creator is some(pick) {
      :spawn(pick, name, 0)
    } else {
      :spawn_pinned(:second, name)
    }

    history.push((start, if pause == 0 { :window } else { :moment }))
  }

  _ = tune_through(terms, history)
}
