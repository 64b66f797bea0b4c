// What's known about each living thread of the process. Only this module moves threads, so the
// promises about moves are kept here, whatever a planner proposes.
import tasks
import ./cpus { Cpu, CpuSet }
import ./exits { ExitedWork }
import ./lineage { Lineage }
import ./outside { OutsideLoad }
import ./records { are_carried_over, carry_over, is_as_sampled }
import ./rules { Exclusion, Rules, obeys }
import ./scheduler { Scheduler, SystemError, ThreadId }
import ./thread { Thread }

// Each scan sets the ignored threads aside, so to the planner and the verdict they're as good as
// another process's. Their records are kept, since they may be owed a setting or be renamed again.
pub type Roster {
  pub readonly threads: List<Thread> = [],  // those that aren't ignored, oldest first
  pub readonly ignored: List<Thread> = [],
  pub readonly exclusion: Exclusion,
  pub readonly scanned_at: MonotonicTime,
  pub readonly settling_time: Duration,
  pub readonly outside: OutsideLoad = OutsideLoad.new(),  // between the last two scans
  pub readonly exited: ExitedWork = ExitedWork.new(),     // between the last two scans
  lineage: Lineage = Lineage.new(),
}
  // A thread has one record, so it can't be moved under one while it's settling under another.
  claim @threads.all_distinct(thread => thread.id)
  claim @ignored.all_distinct(thread => thread.id)
  claim every thread in @threads {
    every other in @ignored { thread.id != other.id }
  }

  // The threads that are set aside are just the ignored ones.
  claim every thread in @threads { not @exclusion.covers(thread) }
  claim every thread in @ignored { @exclusion.covers(thread) }

  // Apart from scans, which the restore makes too, nothing drops a record, changes an original or
  // shortens a settling time. That includes any method that's added later.
  claim every method except [scan, restore] {
    @scanned_at == old @scanned_at
      and @settling_time == old @settling_time
      and @exclusion == old @exclusion
      and @exited.running == old @exited.running
      and @threads.size == old @threads.size
      and @ignored.size == old @ignored.size
      and (every at, thread in @threads { is_remembered((old @threads)[at], thread) })
      and every at, thread in @ignored { is_remembered((old @ignored)[at], thread) }
  }

spec fn Roster.records(self) -> [Thread] { @threads + @ignored }

spec fn is_remembered(was: Thread, now: Thread) -> Bool {
  now.id == was.id
    and now.original == was.original
    and if now.mask == was.mask {
      now.moved_at == was.moved_at
    } else {
      Scheduler.set_mask(now.id, now.mask) returned :done
        and any Clock.monotonic() returned time { now.moved_at == time }
    }
}

pub fn Roster.everyone(self) -> List<Thread> { @threads + @ignored }

pub fn Roster.has_ended(self) -> Bool { @threads.is_empty() and @ignored.is_empty() }

pub fn Roster.new(settling_time: Duration, exclusion: Exclusion = Exclusion {}) -> Roster {
  // The settings that are found at the start are the originals.
  claim if succeeds {
    every thread in result.records() {
      thread.original == thread.mask and thread.before_trial is none
    }
  }

  claim if succeeds { result.has_no_trial() and result.exclusion == exclusion }

  var roster = Roster { exclusion, scanned_at: Clock.monotonic(), settling_time }
  roster.scan()
  roster
}

// Returns the threads that aren't ignored, and those that are.
fn sort_out(found: [Thread], exclusion: Exclusion) -> (List<Thread>, List<Thread>) {
  proved require found.all_distinct(thread => thread.id)
  claim result.0.all_distinct(thread => thread.id) and result.1.all_distinct(thread => thread.id)
  claim every thread in result.0 {
    every other in result.1 { thread.id != other.id }
  }

  claim result.0.size + result.1.size == found.size
  claim every thread in found {
    any kept in result.0 + result.1 { identical(kept, thread) }
  }

  claim every kept in result.0 + result.1 {
    any thread in found { identical(kept, thread) }
  }

  (
    found.filter(thread => not exclusion.covers(thread)),
    found.filter(thread => exclusion.covers(thread)),
  )
}

// Ends one window of measurement, and starts the next.
pub fn Roster.scan(edit self) {
  // Every known thread is asked for, and the roster is then just what the system reported.
  claim before Scheduler.threads(known) {
    every thread in (old self).records() { known.has(thread.id.tid) }
  }

  claim if fails { identical(self, old self) }
  claim if succeeds {
    last Scheduler.threads returned :ok(samples)
      and samples.size == @records().size
      and (every sample in samples {
        any thread in @records() { is_as_sampled(thread, sample) }
      })
      and every thread in @records() {
        any sample in samples { is_as_sampled(thread, sample) }
      }
  }

  // A thread that was known keeps its record, and one that's new isn't in a trial.
  claim if succeeds {
    are_carried_over((old self).records(), @records(), @exclusion)
  }

  claim every now in @records() {
    now.before_trial is none or any was in (old self).records() { was.id == now.id }
  }

  // The first scan has no pins to trace.
  claim if succeeds and (old self).records().size == 0 and identical(old @lineage, Lineage.new()) {
    every now in @records() { now.original == now.mask }
  }

  // Settling is judged by a time that has really come.
  claim if succeeds {
    any Clock.monotonic() returned time { @scanned_at == time }
  }

  now = Clock.monotonic()
  earlier = @everyone()
  process_time = scheduler.process_time()
  samples = scheduler.scan(earlier.map(thread => thread.id.tid))
  @lineage.note(earlier, now)  // These are the masks after any moves since the last scan.
  prove if earlier.is_empty() and identical(old @lineage, Lineage.new()) {
    identical(@lineage, Lineage.new())
  }

  found = carry_over(earlier, samples, @exclusion, @lineage, last_scan: @scanned_at)
  (@threads, @ignored) = sort_out(found, @exclusion)
  @outside.measure(@threads)
  @exited.measure(process_time, earlier, found)
  @lineage.forget_before(now)
  @lineage.note(found, now)
  @scanned_at = now
}

// This goes by the time of the last scan, so it gives a planner and `place` the same answer.
pub fn Roster.has_settled(self, thread: Thread) -> Bool {
  moved_at = thread.moved_at else return true
  @scanned_at - moved_at >= @settling_time
}

// The spec's rule: no thread moves again before its settling time, except to undo a trial.
spec fn respects_settling(roster: Roster, thread: Thread, to: CpuSet) -> Bool {
  moved_at = thread.moved_at else return true
  roster.scanned_at - moved_at >= roster.settling_time
    or (thread.before_trial is some(earlier) and (to == earlier or to == thread.original))
}

fn Roster.may_move(self, thread: Thread, to: CpuSet) -> Bool {
  claim result == respects_settling(self, thread, to)

  undoes_trial = thread.before_trial is some(earlier) and (to == earlier or to == thread.original)
  undoes_trial or @has_settled(thread)
}

pub data Move { thread: ThreadId, name: Text, from: CpuSet, to: CpuSet }

fn move(edit thread: Thread, to: CpuSet, is_trial: Bool) -> Move {
  // The record changes only if the thread was moved, and its settling time starts after the move.
  claim thread.id == old thread.id and thread.original == old thread.original
  claim if fails { identical(thread, old thread) }
  claim if succeeds {
    thread.mask == to
      and Scheduler.set_mask(thread.id, to) returned :done
      and last Clock.monotonic() returned now
      and thread.moved_at == now
      and thread.before_trial == if is_trial { some(old thread.mask) } else { none }
  }

  claim before Clock.monotonic() { Scheduler.set_mask called }

  scheduler.set_mask(thread.id, to)
  from = replace(edit thread.mask, to)
  thread.given = to
  thread.moved_at = Clock.monotonic()
  thread.before_trial = if is_trial { from } else { none }
  Move { thread: thread.id, name: thread.name, from, to }
}

// A record is untouched, or else its thread was really moved, and it says when and from where.
spec fn is_recorded(was: Thread, now: Thread, is_trial: Bool) -> Bool {
  before_trial = if is_trial { some(was.mask) } else { none }
  identical(now, was)
    or (now.mask != was.mask
      and identical(now, Thread {
        ..was,
        mask: now.mask,
        given: now.mask,
        moved_at: now.moved_at,
        before_trial,
      })
      and Scheduler.set_mask(now.id, now.mask) returned :done
      and any Clock.monotonic() returned time { now.moved_at == time })
}

// A planner proposed something that it shouldn't have. This is a failure and not a panic, so that
// the threads still get their settings back.
pub type BadPlan = breaks_rules | moves_too_soon | keeps_trial

// Pins each thread to its processor in the placement. A trial stays open until `close_trial`.
pub fn Roster.place(edit self, rules: Rules, placement: [Cpu], is_trial: Bool) -> List<Move> {
  // Nothing moves unless the whole placement obeys the rules, and then only where that says.
  claim before Scheduler.set_mask(id, mask) {
    obeys(rules, old @threads, placement) and any at in 0..placement.size {
      (old @threads)[at].id == id
        and mask.members == [placement[at]]
        and respects_settling(old self, (old @threads)[at], mask)
    }
  }

  // The harm, said without the rules' own terms: nobody lands on a processor that's off limits.
  claim before Scheduler.set_mask(_, mask) {
    every cpu in mask.members { rules.allowed.members.has(cpu) }
  }

  // No thread is left out, and none loses its original setting.
  claim @threads.size == old @threads.size
  claim every at in 0..@threads.size { @threads[at].original == (old @threads)[at].original }
  claim if succeeds {
    obeys(rules, old @threads, placement)
      and every at in 0..@threads.size { @threads[at].mask.members == [placement[at]] }
  }

  // Each move is recorded, and nothing else is.
  claim every at in 0..@threads.size { is_recorded((old @threads)[at], @threads[at], is_trial) }
  claim if succeeds and result.is_empty() { identical(@threads, old @threads) }

  if not rules.permit(@threads, placement) { fail BadPlan.breaks_rules }
  for at, thread in @threads {
    to = CpuSet.only(placement[at])
    if to != thread.mask and not @may_move(thread, to) { fail BadPlan.moves_too_soon }
  }

  var moves = List<Move>()
  for at, cpu in placement {
    to = CpuSet.only(cpu)
    if to != @threads[at].mask { moves.push(move(edit @threads[at], to, is_trial)) }
  }

  moves
}

pub spec fn Roster.has_no_trial(self) -> Bool {
  (every thread in @threads { thread.before_trial is none })
    and every thread in @ignored { thread.before_trial is none }
}

// From now on, the trial's threads have to settle like any others.
pub fn Roster.close_trial(edit self) {
  claim @threads == (old @threads).map(thread => Thread { ..thread, before_trial: none })
  claim @ignored == (old @ignored).map(thread => Thread { ..thread, before_trial: none })

  for edit thread in @threads { thread.before_trial = none }
  for edit thread in @ignored { thread.before_trial = none }
}

// Gives back the original setting of each thread that has settled or is in the open trial.
pub fn Roster.release(edit self) -> List<Move> {
  claim before Scheduler.set_mask(id, mask) {
    any thread in old @threads {
      thread.id == id and mask == thread.original and respects_settling(old self, thread, mask)
    }
  }

  // Every thread that has settled or is in the open trial is among them.
  claim @threads.size == old @threads.size
  claim if succeeds {
    every at in 0..@threads.size {
      if respects_settling(old self, (old @threads)[at], (old @threads)[at].original) {
        @threads[at].mask == (old @threads)[at].original
      }
    }
  }

  // Each move is recorded, and nothing else is.
  claim every at in 0..@threads.size { is_recorded((old @threads)[at], @threads[at], false) }

  var moves = List<Move>()
  for at in 0..@threads.size {
    original = @threads[at].original
    if @threads[at].is_owed_original() and @may_move(@threads[at], original) {
      moves.push(move(edit @threads[at], original, is_trial: false))
    }
  }

  @lineage.note_release(@everyone())
  moves
}

pub spec fn is_withdrawn(tried: [Thread], undone: [Thread]) -> Bool {
  undone.size == tried.size and every at, thread in tried {
    undone[at].mask == if thread.before_trial is none { thread.mask } else { thread.original }
  }
}

// Undoes the open trial for those of its threads that have since become ignored. No placement has
// them, so they get their original settings.
pub fn Roster.withdraw_ignored(edit self) -> List<Move> {
  claim before Scheduler.set_mask(id, mask) {
    any thread in old @ignored {
      thread.id == id and mask == thread.original and thread.before_trial is not none
    }
  }

  claim @ignored.size == old @ignored.size
  claim if succeeds { is_withdrawn(old @ignored, @ignored) }
  claim every at in 0..@ignored.size { is_recorded((old @ignored)[at], @ignored[at], false) }

  var moves = List<Move>()
  for edit thread in @ignored {
    if thread.before_trial is not none and thread.is_owed_original() {
      moves.push(move(edit thread, thread.original, is_trial: false))
    }
  }

  moves
}

pub data Restored { moves: List<Move> = [], errors: List<SystemError> = [] }

// Carries on past a thread that can't be moved.
fn restore_each(edit threads: [Thread], edit restored: Restored) {
  for edit thread in threads {
    if not thread.is_owed_original() { continue }
    restored.moves.push(move(edit thread, thread.original, is_trial: false) catch e {
      restored.errors.push_unique(e)
      continue
    })
  }
}

fn Roster.restore_known(edit self, edit restored: Restored) {
  claim before Scheduler.set_mask(id, mask) {
    any thread in (old self).records() { thread.id == id and mask == thread.original }
  }

  // Each thread has its original setting, or else an error is reported.
  claim @threads.size == old @threads.size and @ignored.size == old @ignored.size
  claim if restored.errors.is_empty() {
    (every at in 0..@threads.size { @threads[at].mask == (old @threads)[at].original })
      and every at in 0..@ignored.size { @ignored[at].mask == (old @ignored)[at].original }
  }

  claim every at in 0..@threads.size { is_recorded((old @threads)[at], @threads[at], false) }
  claim every at in 0..@ignored.size { is_recorded((old @ignored)[at], @ignored[at], false) }

  // A pass that reports neither a move nor an error found nothing to do.
  claim restored.moves.size >= old restored.moves.size
  claim if restored.errors.is_empty() and restored.moves.size == old restored.moves.size {
    (old restored.errors).is_empty()
      and @threads == old @threads
      and @ignored == old @ignored
      and Scheduler.set_mask never called
  }

  restore_each(edit @threads, edit restored)
  restore_each(edit @ignored, edit restored)  // These may have been pinned, or inherited a pin.
  @lineage.note_release(@everyone())
}

// These take over 3 seconds, by when new threads are no longer traced, unless one that can't be
// restored is still passing on its pin.
const max_restore_passes = 150

// Gives every thread its original setting before corefit exits. A thread can pass its pin to a new
// one until it's restored, so this goes on until a scan finds nothing more to do.
pub fn Roster.restore(edit self) -> Restored {
  // Unless an error is reported, the system's last word is that every thread has its original.
  claim if result.errors.is_empty() {
    last Scheduler.threads returned :ok(samples)
      and samples.size == @records().size
      and every sample in samples {
        any thread in @records() { sample.id == thread.id and sample.mask == thread.original }
      }
  }

  // Nothing is moved after that.
  claim if result.errors.is_empty() {
    after Scheduler.set_mask returned _ { Scheduler.threads called }
  }

  var restored = Restored {}
  for _ in 0..max_restore_passes {
    @scan() catch e { restored.errors.push_unique(e) }
    earlier_moves = restored.moves.size
    @restore_known(edit restored)
    if restored.moves.size == earlier_moves { return restored }
    _ = tasks.uncanceled(forever, () => tasks.sleep(20ms))  // Let threads finish being created.
  }

  restored.errors.push(SystemError { message: "new threads keep starting with corefit's pins" })
  restored
}
