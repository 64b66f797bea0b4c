// Judges a trial. `before` and `after` are the threads that aren't ignored, as they were measured
// in the windows before its moves and after them.
import ./exits { ExitedWork }
import ./rules { Rules }
import ./scheduler { ThreadId, Tid }
import ./thread { Thread }
import ./usage { Usage, one_percent }

// A trial has to take this much off the protected queueing to be kept for that alone.
const min_protected_fall = one_percent

// Protected queueing has only got worse if it has risen by more than this.
pub const tolerated_rise = 2 * one_percent

// Why a trial failed. In a lull, queueing fell by enough, but only as threads went quiet.
pub type Shortfall = too_little_gain | lull | queued_more(Tid, name: Text) | exits(running: Int)

// Summed over the threads that aren't ignored, and over the protected ones.
pub data Queueing { total: Int, protected: Int }

// A thread that no longer has to spin for another runs less, just as in a lull. So if only a lull
// undoes a trial, the threads that slowed in it are taken for spinners, and slowing down doesn't
// make them count as quiet in the next.
pub type Spinners = Set<ThreadId>

// The queueing is as it was measured. The trial is kept if it has no shortfall.
pub data Verdict {
  before: Queueing,
  after: Queueing,
  shortfall: Shortfall?,
  next_spinners: Spinners,
}

// A thread counts as protected in a verdict if it matched just before the trial, or matches now.
fn protected_ids(rules: Rules, before: [Thread], after: [Thread]) -> Set<ThreadId> {
  claim every id: ThreadId { result.has(id) == is_protected(rules, before, after, id) }

  var ids = Set<ThreadId>()
  for thread in before {
    if rules.protects(thread) { ids.add(thread.id) }
  }

  for thread in after {
    if rules.protects(thread) { ids.add(thread.id) }
  }

  ids
}

fn add_up(threads: [Thread], protected: Set<ThreadId>) -> Queueing {
  Queueing {
    total: threads.sum(thread => Int(thread.usage.queued)),
    protected: threads.sum(thread => if protected.has(thread.id) {
      Int(thread.usage.queued)
    } else {
      0
    }),
  }
}

pub fn queueing(rules: Rules, threads: [Thread]) -> Queueing {
  add_up(threads, protected_ids(rules, [], threads))
}

// Queueing varies from one window to the next, so it has to fall by a tenth to count.
fn is_improvement(before: Int, after: Int) -> Bool { after < before and after * 10 <= before * 9 }

fn has_slowed(earlier: Usage, later: Usage) -> Bool { later.running * 2 < earlier.running }

// The threads that are still there, and ran less than half as much in the trial.
pub fn slowed_ids(before: [Thread], after: [Thread]) -> Set<ThreadId> {
  proved require after.all_distinct(thread => thread.id)
  claim every id: ThreadId { result.has(id) == ran_under_half(before, after, id) }

  later = Map.of(after, thread => (thread.id, thread.usage))
  var ids = Set<ThreadId>()
  for thread in before {
    if later.get(thread.id) is some(now) and has_slowed(thread.usage, now) { ids.add(thread.id) }
  }

  ids
}

// A thread that has gone quiet would have queued less anywhere, so a trial gets no credit for that.
// It has no later usage if it exited.
fn queueing_to_beat(earlier: Usage, later: Usage?, is_spinner: Bool) -> Int {
  now = later else return 0
  is_quiet = has_slowed(earlier, now) and not is_spinner
  if is_quiet { min(earlier.queued, now.queued) } else { earlier.queued }
}

// The protected thread whose queueing rose most, if any rose by more than is tolerated.
fn worst_hit(before: [Thread], after: [Thread], protected: Set<ThreadId>) -> read Thread? {
  earlier = Map.of(before, thread => (thread.id, thread.usage.queued))
  worst = try after.max_by(thread => {
    rise = thread.usage.queued - (earlier.get(thread.id) else 0)
    (protected.has(thread.id), rise, -thread.id.tid)
  })

  rise = worst.usage.queued - (earlier.get(worst.id) else 0)
  if protected.has(worst.id) and rise > tolerated_rise { worst } else { none }
}

fn is_worth_keeping(before: Queueing, after: Queueing, is_any_hit: Bool) -> Bool {
  helps_protected = is_improvement(before.protected, after.protected)
    and before.protected - after.protected >= min_protected_fall
  helps_protected or (is_improvement(before.total, after.total) and not is_any_hit)
}

// Whether queueing fell by enough. The spinners only count as quiet if they've exited.
fn is_success(rules: Rules, before: [Thread], after: [Thread], spinners: Spinners = Set()) -> Bool {
  proved require before.all_distinct(thread => thread.id)
  proved require after.all_distinct(thread => thread.id)
  claim result == has_helped(rules, before, after, spinners)

  protected = protected_ids(rules, before, after)
  later = Map.of(after, thread => (thread.id, thread.usage))
  to_beat = Queueing {
    total: before.sum(
      thread => queueing_to_beat(thread.usage, later.get(thread.id), spinners.has(thread.id))
    ),
    protected: before.sum(thread => {
      if protected.has(thread.id) {
        queueing_to_beat(thread.usage, later.get(thread.id), spinners.has(thread.id))
      } else {
        0
      }
    }),
  }

  now = add_up(after, protected)
  is_any_hit = worst_hit(before, after, protected) is not none
  prove to_beat.total
    == before.sum(was => was.usage.queued - fall_while_quiet(was, after, spinners))
  prove to_beat.protected == before.sum(was => {
    if is_protected(rules, before, after, was.id) {
      was.usage.queued - fall_while_quiet(was, after, spinners)
    } else {
      0
    }
  })

  prove now.protected == after.sum(thread => {
    if is_protected(rules, before, after, thread.id) { thread.usage.queued } else { 0 }
  })

  prove is_any_hit == has_hurt_protected(rules, before, after)
  is_worth_keeping(to_beat, now, is_any_hit)
}

// Returns why the trial has failed, if it has.
fn shortfall_of(
  rules: Rules,
  before: [Thread],
  after: [Thread],
  exited: ExitedWork,
  spinners: Spinners,
) -> Shortfall? {
  proved require before.all_distinct(thread => thread.id)
  proved require after.all_distinct(thread => thread.id)
  claim (result is none) == should_keep(rules, before, after, exited, spinners)

  if exited.excess(rules) is some(running) { return :exits(running) }
  if is_success(rules, before, after, spinners) { return none }
  protected = protected_ids(rules, before, after)
  if worst_hit(before, after, protected) is some(thread) {
    return :queued_more(thread.id.tid, thread.name)
  }

  is_lull = is_worth_keeping(add_up(before, protected), add_up(after, protected), is_any_hit: false)
  if is_lull { :lull } else { :too_little_gain }
}

pub fn judge(
  rules: Rules,
  before: [Thread],
  after: [Thread],
  exited: ExitedWork,
  spinners: Spinners,
) -> Verdict {
  proved require before.all_distinct(thread => thread.id)
  proved require after.all_distinct(thread => thread.id)
  claim (result.shortfall is none) == should_keep(rules, before, after, exited, spinners)
  claim every id: ThreadId {
    result.next_spinners.has(id)
      == (result.shortfall is some(:lull) and ran_under_half(before, after, id))
  }

  protected = protected_ids(rules, before, after)
  shortfall = shortfall_of(rules, before, after, exited, spinners)
  Verdict {
    before: add_up(before, protected),
    after: add_up(after, protected),
    shortfall,
    next_spinners: if shortfall is some(:lull) { slowed_ids(before, after) } else { Set() },
  }
}

// Linux only counts a wait when it ends, so a thread that's runnable at the end of a window may
// have been queued whenever it wasn't running.
fn at_worst(thread: Thread) -> Thread {
  if not thread.reading.is_runnable { return thread }
  running = thread.usage.running
  Thread { ..thread, usage: Usage { running, queued: usage.whole_cpu - running } }
}

// Whether the trial would be kept, but its gain may be no more than waits that haven't been
// counted.
pub fn is_in_doubt(
  rules: Rules,
  before: [Thread],
  after: [Thread],
  exited: ExitedWork,
  spinners: Spinners,
) -> Bool {
  proved require before.all_distinct(thread => thread.id)
  proved require after.all_distinct(thread => thread.id)
  claim if result { should_keep(rules, before, after, exited, spinners) }

  shortfall_of(rules, before, after, exited, spinners) is none
    and not is_success(rules, before, after.map(at_worst), spinners)
}

// The rest says what a verdict has to be, apart from the code above.

pub spec fn should_keep(
  rules: Rules,
  before: [Thread],
  after: [Thread],
  exited: ExitedWork,
  spinners: Spinners,
) -> Bool {
  exited.allows_trials(rules) and has_helped(rules, before, after, spinners)
}

pub spec fn total_queued(threads: [Thread]) -> Int {
  threads.sum(thread => Int(thread.usage.queued))
}

pub spec fn ran_under_half(before: [Thread], after: [Thread], id: ThreadId) -> Bool {
  any was in before {
    was.id == id and any now in after { now.id == id and 2 * now.usage.running < was.usage.running }
  }
}

// How far a thread's queueing fell, if it has exited, or isn't a spinner and now runs less than
// half as much.
spec fn fall_while_quiet(was: Thread, after: [Thread], spinners: Spinners) -> Int {
  now = after.first_where(thread => thread.id == was.id) else return was.usage.queued
  if 2 * now.usage.running >= was.usage.running or spinners.has(was.id) { return 0 }
  max(was.usage.queued - now.usage.queued, 0)
}

spec fn has_helped_all(before: [Thread], after: [Thread], spinners: Spinners) -> Bool {
  earlier = before.sum(was => was.usage.queued - fall_while_quiet(was, after, spinners))
  saved = earlier - total_queued(after)
  saved > 0 and saved * 10 >= earlier
}

spec fn is_protected(rules: Rules, before: [Thread], after: [Thread], id: ThreadId) -> Bool {
  (any was in before { was.id == id and rules.protects(was) })
    or any now in after { now.id == id and rules.protects(now) }
}

// Protected queueing fell by a tenth and by 1 point, with no credit for threads that went quiet.
spec fn has_helped_protected(
  rules: Rules,
  before: [Thread],
  after: [Thread],
  spinners: Spinners,
) -> Bool {
  earlier = before.sum(was => {
    if is_protected(rules, before, after, was.id) {
      was.usage.queued - fall_while_quiet(was, after, spinners)
    } else {
      0
    }
  })

  later = after.sum(now => {
    if is_protected(rules, before, after, now.id) { now.usage.queued } else { 0 }
  })

  (earlier - later) * 10 >= earlier and (earlier - later) * 100 >= usage.whole_cpu
}

// Some protected thread's queueing rose by more than 2 points. A new thread's rose from 0.
pub spec fn has_hurt_protected(rules: Rules, before: [Thread], after: [Thread]) -> Bool {
  any now in after {
    earlier = before.first_where(was => was.id == now.id)?.usage.queued else 0
    is_protected(rules, before, after, now.id)
      and (now.usage.queued - earlier) * 100 > 2 * usage.whole_cpu
  }
}

spec fn has_helped(rules: Rules, before: [Thread], after: [Thread], spinners: Spinners) -> Bool {
  has_helped_protected(rules, before, after, spinners)
    or (has_helped_all(before, after, spinners) and not has_hurt_protected(rules, before, after))
}

// The protected threads' queueing as it was measured, with nothing taken off for quiet ones.
pub spec fn has_protected_fallen(rules: Rules, before: [Thread], after: [Thread]) -> Bool {
  earlier =
    before.sum(was => if is_protected(rules, before, after, was.id) { was.usage.queued } else { 0 })

  later =
    after.sum(now => if is_protected(rules, before, after, now.id) { now.usage.queued } else { 0 })

  later * 10 <= earlier * 9 and later <= earlier - 100
}
