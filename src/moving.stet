// Moves threads while corefit is tuning, and only as the rules and their settling times allow.
part of roster

// This goes by the time of the last scan, so it gives a planner and `place` the same answer.
pub fn Roster.has_settled(self, thread: Thread) -> Bool {
  moved_at = thread.moved_at else return true
  @scanned_at - moved_at >= @settling_time
}

// The spec's rule: no thread moves again before its settling time, except to undo a trial.
spec fn respects_settling(roster: Roster, thread: Thread, to: CpuSet) -> Bool {
  moved_at = thread.moved_at else return true
  roster.scanned_at - moved_at >= roster.settling_time
    or (thread.before_trial is some(earlier) and (to == earlier or to == thread.original))
}

fn Roster.may_move(self, thread: Thread, to: CpuSet) -> Bool {
  claim result == respects_settling(self, thread, to)

  undoes_trial = thread.before_trial is some(earlier) and (to == earlier or to == thread.original)
  undoes_trial or @has_settled(thread)
}

pub data Move { thread: ThreadId, name: Text, from: CpuSet, to: CpuSet }

fn move(edit thread: Thread, to: CpuSet, is_trial: Bool) -> Move {
  // The record changes only if the thread was moved, and its settling time starts after the move.
  claim thread.id == old thread.id and thread.original == old thread.original
  claim if fails { identical(thread, old thread) }
  claim if succeeds {
    thread.mask == to
      and Scheduler.set_mask(thread.id, to) returned :done
      and last Clock.monotonic() returned now
      and thread.moved_at == now
      and thread.before_trial == if is_trial { some(old thread.mask) } else { none }
  }

  claim before Clock.monotonic() { Scheduler.set_mask called }

  scheduler.set_mask(thread.id, to)
  from = replace(edit thread.mask, to)
  thread.given = to
  thread.moved_at = Clock.monotonic()
  thread.before_trial = if is_trial { from } else { none }
  Move { thread: thread.id, name: thread.name, from, to }
}

// A record is untouched, or else its thread was really moved, and it says when and from where.
spec fn is_recorded(was: Thread, now: Thread, is_trial: Bool) -> Bool {
  before_trial = if is_trial { some(was.mask) } else { none }
  identical(now, was)
    or (now.mask != was.mask
      and identical(now, Thread {
        ..was,
        mask: now.mask,
        given: now.mask,
        moved_at: now.moved_at,
        before_trial,
      })
      and Scheduler.set_mask(now.id, now.mask) returned :done
      and any Clock.monotonic() returned time { now.moved_at == time })
}

// A planner proposed something that it shouldn't have. This is a failure and not a panic, so that
// the threads still get their settings back.
pub type BadPlan = breaks_rules | moves_too_soon | keeps_trial

// Pins each thread to its processor in the placement. A trial stays open until `close_trial`.
pub fn Roster.place(edit self, rules: Rules, placement: [Cpu], is_trial: Bool) -> List<Move> {
  // Nothing moves unless the whole placement obeys the rules, and then only where that says.
  claim before Scheduler.set_mask(id, mask) {
    obeys(rules, old @threads, placement) and any at in 0..placement.size {
      (old @threads)[at].id == id
        and mask.members == [placement[at]]
        and respects_settling(old self, (old @threads)[at], mask)
    }
  }

  // The harm, said without the rules' own terms: nobody lands on a processor that's off limits.
  claim before Scheduler.set_mask(_, mask) {
    every cpu in mask.members { rules.allowed.members.has(cpu) }
  }

  // No thread is left out, and none loses its original setting.
  claim @threads.size == old @threads.size
  claim every at in 0..@threads.size { @threads[at].original == (old @threads)[at].original }
  claim if succeeds {
    obeys(rules, old @threads, placement)
      and every at in 0..@threads.size { @threads[at].mask.members == [placement[at]] }
  }

  // Each move is recorded, and nothing else is.
  claim every at in 0..@threads.size { is_recorded((old @threads)[at], @threads[at], is_trial) }
  claim if succeeds and result.is_empty() { identical(@threads, old @threads) }

  if not rules.permit(@threads, placement) { fail BadPlan.breaks_rules }
  for at, thread in @threads {
    to = CpuSet.only(placement[at])
    if to != thread.mask and not @may_move(thread, to) { fail BadPlan.moves_too_soon }
  }

  var moves = List<Move>()
  for at, cpu in placement {
    to = CpuSet.only(cpu)
    if to != @threads[at].mask { moves.push(move(edit @threads[at], to, is_trial)) }
  }

  moves
}

// Gives back the original setting of each thread that has settled or is in the open trial.
pub fn Roster.release(edit self) -> List<Move> {
  claim before Scheduler.set_mask(id, mask) {
    any thread in old @threads {
      thread.id == id and mask == thread.original and respects_settling(old self, thread, mask)
    }
  }

  // Every thread that has settled or is in the open trial is among them.
  claim @threads.size == old @threads.size
  claim if succeeds {
    every at in 0..@threads.size {
      if respects_settling(old self, (old @threads)[at], (old @threads)[at].original) {
        @threads[at].mask == (old @threads)[at].original
      }
    }
  }

  // Each move is recorded, and nothing else is.
  claim every at in 0..@threads.size { is_recorded((old @threads)[at], @threads[at], false) }

  var moves = List<Move>()
  for at in 0..@threads.size {
    original = @threads[at].original
    if @threads[at].is_owed_original() and @may_move(@threads[at], original) {
      moves.push(move(edit @threads[at], original, is_trial: false))
    }
  }

  @lineage.note_release(@everyone())
  moves
}

pub spec fn is_withdrawn(tried: [Thread], undone: [Thread]) -> Bool {
  undone.size == tried.size and every at, thread in tried {
    undone[at].mask == if thread.before_trial is none { thread.mask } else { thread.original }
  }
}

// Undoes the open trial for those of its threads that have since become ignored. No placement has
// them, so they get their original settings.
pub fn Roster.withdraw_ignored(edit self) -> List<Move> {
  claim before Scheduler.set_mask(id, mask) {
    any thread in old @ignored {
      thread.id == id and mask == thread.original and thread.before_trial is not none
    }
  }

  claim @ignored.size == old @ignored.size
  claim if succeeds { is_withdrawn(old @ignored, @ignored) }
  claim every at in 0..@ignored.size { is_recorded((old @ignored)[at], @ignored[at], false) }

  var moves = List<Move>()
  for edit thread in @ignored {
    if thread.before_trial is not none and thread.is_owed_original() {
      moves.push(move(edit thread, thread.original, is_trial: false))
    }
  }

  moves
}
