// What's known about each living thread of the process. Only this module moves threads, so the
// promises about moves are kept here, whatever a planner proposes.
import tasks
import ./cpus { Cpu, CpuSet }
import ./lineage { Lineage }
import ./rules { Rules }
import ./scheduler { Sample, SystemError, ThreadId }
import ./usage { Reading, Usage }

pub data Thread {
  id: ThreadId,
  name: Text,
  mask: CpuSet,
  original: CpuSet,  // the mask that it would have without corefit
  moved_at: MonotonicTime? = none,
  before_trial: CpuSet? = none,  // its earlier mask, if a trial that's still open has moved it
  reading: Reading = usage.unborn,
  read_at: MonotonicTime = MonotonicTime.distant_past(),
  usage: Usage = Usage {},  // between the last two scans
}

// Whether corefit owes the thread its original setting.
pub fn Thread.is_held(self) -> Bool { @mask != @original }

pub type Roster {
  pub readonly threads: List<Thread> = [],  // oldest first
  pub readonly scanned_at: MonotonicTime,
  pub readonly settling_time: Duration,
  lineage: Lineage = Lineage.new(),
}

pub fn Roster.new(settling_time: Duration) -> Roster {
  var roster = Roster { scanned_at: Clock.monotonic(), settling_time }
  roster.scan()
  roster
}

// A scan of many threads on a busy machine is slow, so each thread's window is timed by itself.
fn updated(thread: Thread, sample: Sample) -> Thread {
  reading = Reading { counters: sample.counters, is_runnable: sample.is_runnable }
  Thread {
    ..thread,
    name: sample.name,
    mask: sample.mask,
    original: if thread.is_held() { thread.original } else { sample.mask },
    reading,
    read_at: sample.read_at,
    usage: usage.between(thread.reading, reading, sample.read_at - thread.read_at),
  }
}

fn Roster.newcomer(self, sample: Sample) -> Thread {
  original = @lineage.original_of(sample)
  Thread { id: sample.id, name: sample.name, mask: sample.mask, original, read_at: @scanned_at }
}

// Ends one window of measurement, and starts the next.
pub fn Roster.scan(edit self) {
  now = Clock.monotonic()
  samples = scheduler.scan(@threads.map(thread => thread.id.tid))
  @lineage.note(@threads, now)  // These are the masks after any moves since the last scan.
  known = Map.of(@threads, thread => (thread.id, thread))
  @threads = samples.map(sample => updated(known.get(sample.id) else @newcomer(sample), sample))

  @lineage.forget_before(now)
  @lineage.note(@threads, now)
  @scanned_at = now
}

// This goes by the time of the last scan, so it gives a planner and `place` the same answer.
pub fn Roster.has_settled(self, thread: Thread) -> Bool {
  moved_at = thread.moved_at else return true
  @scanned_at - moved_at >= @settling_time
}

fn Roster.may_move(self, thread: Thread, to: CpuSet) -> Bool {
  undoes_trial = thread.before_trial is some(earlier) and (to == earlier or to == thread.original)
  undoes_trial or @has_settled(thread)
}

pub data Move { thread: ThreadId, name: Text, from: CpuSet, to: CpuSet }

fn move(edit thread: Thread, to: CpuSet, is_trial: Bool) -> Move {
  scheduler.set_mask(thread.id, to)
  from = replace(edit thread.mask, to)
  thread.moved_at = Clock.monotonic()
  thread.before_trial = if is_trial { from } else { none }
  Move { thread: thread.id, name: thread.name, from, to }
}

// A planner proposed something that it shouldn't have. This is a failure and not a panic, so that
// the threads still get their settings back.
pub type BadPlan = breaks_rules | moves_too_soon

// Pins each thread to its processor in the placement. A trial stays open until `close_trial`.
pub fn Roster.place(edit self, rules: Rules, placement: [Cpu], is_trial: Bool) -> List<Move> {
  if not rules.permit(@threads, placement) { fail BadPlan.breaks_rules }
  for at, thread in @threads {
    to = CpuSet.only(placement[at])
    if to != thread.mask and not @may_move(thread, to) { fail BadPlan.moves_too_soon }
  }

  var moves = List<Move>()
  for at, cpu in placement {
    to = CpuSet.only(cpu)
    if to != @threads[at].mask { moves.push(move(edit @threads[at], to, is_trial)) }
  }

  moves
}

// From now on, the trial's threads have to settle like any others.
pub fn Roster.close_trial(edit self) {
  for edit thread in @threads { thread.before_trial = none }
}

// Gives back the original setting of each thread that has settled or is in the open trial.
pub fn Roster.release(edit self) -> List<Move> {
  var moves = List<Move>()
  for at in 0..@threads.size {
    original = @threads[at].original
    if @threads[at].is_held() and @may_move(@threads[at], original) {
      moves.push(move(edit @threads[at], original, is_trial: false))
    }
  }

  moves
}

pub data Restored { moves: List<Move> = [], errors: List<SystemError> = [] }

// Carries on past a thread that can't be moved.
fn Roster.restore_known(edit self, edit restored: Restored) {
  for edit thread in @threads {
    if not thread.is_held() { continue }
    restored.moves.push(move(edit thread, thread.original, is_trial: false) catch e {
      restored.errors.push_unique(e)
      continue
    })
  }
}

// Only a process that keeps pinning its new threads where corefit did would need this many.
const max_restore_passes = 50

// Gives every thread its original setting before corefit exits. A thread can pass its pin to a new
// one until it's restored, so this goes on until a scan finds nothing more to do.
pub fn Roster.restore(edit self) -> Restored {
  var restored = Restored {}
  for _ in 0..max_restore_passes {
    @scan() catch e { restored.errors.push_unique(e) }
    earlier_moves = restored.moves.size
    @restore_known(edit restored)
    if restored.moves.size == earlier_moves { return restored }
    _ = tasks.uncanceled(forever, () => tasks.sleep(20ms))  // Let threads finish being created.
  }

  restored.errors.push(SystemError { message: "new threads keep starting with corefit's pins" })
  restored
}
