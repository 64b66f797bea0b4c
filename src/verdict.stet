// Judges a trial by what the threads did before it and during it.
import ./roster { Thread }
import ./rules { Rules }
import ./scheduler { ThreadId }
import ./usage { Usage }

// Why a trial failed. In a lull, queueing fell by enough, but only as threads went quiet.
pub type Shortfall = too_little_gain | lull

// Summed over all of the process's threads, and over the protected ones.
pub data Queueing { total: Int, protected: Int }

// A thread counts as protected in a verdict if it matched just before the trial, or matches now.
fn protected_ids(rules: Rules, before: [Thread], after: [Thread]) -> Set<ThreadId> {
  var ids = Set<ThreadId>()
  for thread in before {
    if rules.protects(thread) { ids.add(thread.id) }
  }

  for thread in after {
    if rules.protects(thread) { ids.add(thread.id) }
  }

  ids
}

fn add_up(threads: [Thread], protected: Set<ThreadId>) -> Queueing {
  Queueing {
    total: threads.sum(thread => Int(thread.usage.queued)),
    protected: threads.sum(thread => if protected.has(thread.id) {
      Int(thread.usage.queued)
    } else {
      0
    }),
  }
}

pub fn queueing(rules: Rules, threads: [Thread]) -> Queueing {
  add_up(threads, protected_ids(rules, [], threads))
}

// The queueing that was measured before a trial, and during it.
pub fn measurements(rules: Rules, before: [Thread], after: [Thread]) -> (Queueing, Queueing) {
  protected = protected_ids(rules, before, after)
  (add_up(before, protected), add_up(after, protected))
}

// Queueing varies from one window to the next, so it has to fall by a tenth to count.
pub fn is_improvement(before: Int, after: Int) -> Bool {
  after < before and after * 10 <= before * 9
}

// A thread that has gone quiet would have queued less anywhere, so a trial gets no credit for that.
// It has no later usage if it exited.
fn queueing_to_beat(earlier: Usage, later: Usage?) -> Int {
  now = later else return 0
  is_quiet = now.running * 2 < earlier.running
  if is_quiet { min(earlier.queued, now.queued) } else { earlier.queued }
}

pub fn is_success(before: [Thread], after: [Thread]) -> Bool {
  proved require after.all_distinct(thread => thread.id)
  claim result == has_helped(before, after)

  later = Map.of(after, thread => (thread.id, thread.usage))
  to_beat = before.sum(thread => queueing_to_beat(thread.usage, later.get(thread.id)))
  prove to_beat == before.sum(was => was.usage.queued - fall_while_quiet(was, after))
  is_improvement(to_beat, add_up(after, Set()).total)
}

pub spec fn total_queued(threads: [Thread]) -> Int {
  threads.sum(thread => Int(thread.usage.queued))
}

// How far a thread's queueing fell, if it has exited or now runs less than half as much.
spec fn fall_while_quiet(was: Thread, threads: [Thread]) -> Int {
  now = threads.first_where(thread => thread.id == was.id) else return was.usage.queued
  if 2 * now.usage.running >= was.usage.running { return 0 }
  max(was.usage.queued - now.usage.queued, 0)
}

pub spec fn has_helped(before: [Thread], threads: [Thread]) -> Bool {
  earlier = before.sum(was => was.usage.queued - fall_while_quiet(was, threads))
  saved = earlier - total_queued(threads)
  saved > 0 and saved * 10 >= earlier
}
