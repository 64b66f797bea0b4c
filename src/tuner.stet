// Decides, after each window of measurement, whether to try a placement, keep it or undo it.
import tasks
import ./blockers { Blocker, Blockers }
import ./cpus { Cpu, CpuSet }
import ./groups
import ./packing { Packing }
import ./roster { BadPlan, Move, Roster, is_withdrawn }
import ./rules { Rules, obeys }
import ./scheduler { Scheduler, ThreadId }
import ./thread { Thread }
import ./usage { Share }
import ./verdict { Queueing, Shortfall, Spinners, queueing, total_queued }

pub data Settings {
  rules: Rules,
  capacity: Share,   // how full a processor may be packed
  tolerance: Share,  // less queueing than this, in all, is left alone
  window: Duration,
}

// The queueing is as it was measured.
pub type Event =
  | tried(before: Queueing, List<Move>)
  | kept(before: Queueing, after: Queueing)
  | undone(before: Queueing, after: Queueing, Shortfall, List<Move>)
  | repaired(List<Move>)
  | released(List<Move>)
  | blocked(Blocker)
  | warning(Text)

// The same demand would lead to the same failed trial, so each failure doubles the wait for the
// next, up to this many times the first wait.
const max_backoff = 32

data Setback { queueing: Queueing, backoff: Int, retry_at: MonotonicTime }

pub type Tuner {
  settings: Settings,
  is_placed: Bool = false,           // whether a placement has been kept
  open_trial: List<Thread>? = none,  // the threads, as they were measured just before it
  setback: Setback? = none,          // from the last trial, if that failed
  blockers: Blockers = Blockers.new(),
  is_trial_overdue: Bool = false,  // whether a repair took the place of the last chance for one
  has_warned: Bool = false,        // whether it has said that outside load couldn't be read
  spinners: Spinners = Set(),      // the threads that won't count as quiet in the next verdict
}
  claim if @open_trial is some(before) { before.all_distinct(thread => thread.id) }

pub fn Tuner.new(settings: Settings) -> Tuner { Tuner { settings } }

fn pack(rules: Rules, roster: Roster) -> Packing {
  outside = roster.outside.on(rules.allowed)
  packing.pack(rules, roster.threads, outside, thread => not roster.has_settled(thread))
}

// The placement that a trial would apply now.
pub fn propose(settings: Settings, roster: Roster) -> List<Cpu> {
  var plan = pack(settings.rules, roster)
  plan.steer_forced_moves(settings.capacity)
  plan.move_for_protection(settings.capacity)
  plan.move_for_headroom(settings.capacity)
  plan.placement()
}

// The positions of the protected threads whose processors the placement fills past the headroom.
pub fn without_headroom(settings: Settings, roster: Roster, placement: [Cpu]) -> List<Size> {
  allowed = settings.rules.allowed
  var loads = Map<Cpu, Int>()
  for slot, load in roster.outside.on(allowed) { loads[allowed.members[slot]] = load }
  for at, demand in groups.demands(roster.threads) {
    loads.get_or_insert(placement[at], 0) += demand
  }

  List.filled_by(placement.size, at => Size(at)).filter(at => {
    load = loads.get(placement[at]) else panic("every planned processor has a load")
    load > settings.capacity and settings.rules.protects(roster.threads[at])
  })
}

fn is_much_worse(was: Queueing, now: Queueing) -> Bool {
  now.total >= 2 * was.total
    or (now.protected >= 2 * was.protected
      and now.protected - was.protected > verdict.tolerated_rise)
}

fn Tuner.is_worth_trying(self, before: Queueing, now: MonotonicTime) -> Bool {
  if before.total == 0 or before.total < @settings.tolerance { return false }
  setback = @setback else return true
  now >= setback.retry_at or is_much_worse(setback.queueing, before)
}

// Returns its report, unless it was in the way already.
fn Tuner.note_blocker(edit self, blocker: Blocker) -> Event? {
  if @blockers.add(blocker) { :blocked(blocker) } else { none }
}

fn Tuner.start_trial(edit self, edit roster: Roster) -> Event? {
  // Whatever it moves is in a trial that's open, and that remembers where the thread was.
  claim if succeeds {
    every at, thread in roster.threads {
      was = (old roster.threads)[at]
      thread.mask == was.mask or (thread.before_trial == was.mask and @open_trial is not none)
    }
  }

  // It moves no ignored thread.
  claim before Scheduler.set_mask(id, _) {
    every thread in old roster.ignored { thread.id != id }
  }

  before = queueing(@settings.rules, roster.threads)
  if not @is_worth_trying(before, roster.scanned_at) { return none }
  if roster.exited.excess(@settings.rules) is some(running) {
    return @note_blocker(:exits(running))
  }

  placement = propose(@settings, roster)
  moves = roster.place(@settings.rules, placement, is_trial: true)

  // Without this step, the claim takes a long search.
  prove every at, thread in roster.threads {
    was = (old roster.threads)[at]
    thread.mask == was.mask or thread.before_trial == was.mask
  }

  if moves.is_empty() { return none }
  @blockers = Blockers.new()
  @open_trial = roster.threads
  :tried(before, moves)
}

fn earlier_mask(thread: Thread) -> CpuSet { thread.before_trial else thread.mask }

// Threads may have started or been renamed during the trial. If the earlier placement no longer
// obeys the rules, it's completed for the threads that there are now.
fn earlier_placement(settings: Settings, roster: Roster) -> List<Cpu> {
  rules = settings.rules
  threads = roster.threads.map(thread => Thread { ..thread, mask: earlier_mask(thread) })
  pins = threads.map(thread => thread.mask.members[0])
  if threads.all(thread => thread.mask.members.size == 1) and rules.permit(roster.threads, pins) {
    return pins
  }

  var plan = packing.pack(rules, threads, roster.outside.on(rules.allowed), thread => {
    thread.before_trial is not none or not roster.has_settled(thread)
  })

  plan.steer_forced_moves(settings.capacity)
  plan.placement()
}

// Whether the masks from before the trial are still a whole placement that obeys the rules.
spec fn can_go_back(rules: Rules, threads: [Thread]) -> Bool {
  masks = threads.map(thread => thread.before_trial else thread.mask)
  (every mask in masks { mask.members.size == 1 })
    and obeys(rules, threads, masks.map(mask => mask.members[0]))
}

// Each thread of the trial is back where it was, or has its own setting if no placement is in
// force. If the kept placement is still lawful, it's in force again, and every thread is just where
// it was.
spec fn is_undone(was: Tuner, now: Tuner, tried: [Thread], undone: [Thread]) -> Bool {
  is_exact = was.is_placed and can_go_back(was.settings.rules, tried)
  undone.size == tried.size and (now.is_placed or not is_exact) and every at, thread in tried {
    if thread.before_trial is some(earlier) {
      undone[at].mask == if now.is_placed { earlier } else { thread.original }
    } else {
      not is_exact or undone[at].mask == thread.mask
    }
  }
}

fn Tuner.undo_trial(edit self, edit roster: Roster) -> List<Move> {
  claim if succeeds {
    is_undone(old self, self, old roster.threads, roster.threads)
  }

  if not @is_placed { return roster.release() }
  placement = earlier_placement(@settings, roster) catch _ {
    @is_placed = false
    return roster.release()
  }

  for at, thread in roster.threads {
    earlier = thread.before_trial else continue
    if earlier.members != [placement[at]] { fail BadPlan.keeps_trial }
  }

  roster.place(@settings.rules, placement, is_trial: false)
}

fn Tuner.back_off(edit self, before: Queueing, roster: Roster) {
  // However many trials fail, the wait is at most 32 times the first.
  spec first_wait = max(roster.settling_time, old @settings.window)
  claim if first_wait >= 0s {
    @setback is some(setback) and setback.retry_at <= roster.scanned_at + first_wait * 32
  }

  backoff = if @setback is some(last) { min(last.backoff * 2, max_backoff) } else { 1 }
  pause = max(roster.settling_time, @settings.window) * backoff
  @setback = Setback { queueing: before, backoff, retry_at: roster.scanned_at + pause }
}

spec fn Tuner.should_keep(self, before: [Thread], roster: Roster) -> Bool {
  verdict.should_keep(@settings.rules, before, roster.threads, roster.exited, @spinners)
}

fn Tuner.judge_trial(edit self, edit roster: Roster, before: [Thread]) -> Event {
  proved require before.all_distinct(thread => thread.id)

  // Without --protect, a trial is undone unless the threads now queue less than they did.
  claim if succeeds
      and (old @settings.rules.protect).is_empty()
      and total_queued(old roster.threads) >= total_queued(before) {
    result is :undone(_, _, _, _)
      and Tuner.undo_trial returned _
      and is_undone(old self, self, old roster.threads, roster.threads)
  }

  // The harm: a protected thread is only left worse off if the protected ones gained as a whole.
  spec rules = old @settings.rules
  claim if succeeds
      and verdict.has_hurt_protected(rules, before, old roster.threads)
      and not verdict.has_protected_fallen(rules, before, old roster.threads) {
    result is :undone(_, _, _, _) and is_undone(old self, self, old roster.threads, roster.threads)
  }

  // A thread is only a spinner for one trial, after one that it slowed in and that a lull undid.
  claim if succeeds {
    every id: ThreadId {
      @spinners.has(id)
        == (result is :undone(_, _, :lull, _)
          and verdict.ran_under_half(before, old roster.threads, id))
    }
  }

  outcome = verdict.judge(@settings.rules, before, roster.threads, roster.exited, @spinners)
  @spinners = outcome.next_spinners
  shortfall = outcome.shortfall else {
    roster.close_trial()
    @is_placed = true
    @setback = none
    return :kept(outcome.before, outcome.after)
  }

  // A release comes last, so that it can tell whether all the pins have been taken back.
  moves = roster.withdraw_ignored() + @undo_trial(edit roster)
  roster.close_trial()
  @back_off(queueing(@settings.rules, before), roster)
  :undone(outcome.before, outcome.after, shortfall, moves)
}

// Keeps a kept placement within the rules as threads start, are renamed or are moved by others. If
// that's impossible, the threads go back to their own settings as they settle.
fn Tuner.maintain(edit self, edit roster: Roster) -> Event? {
  claim if (old roster).has_no_trial() { roster.has_no_trial() }

  var plan = pack(@settings.rules, roster) catch obstacle {
    event = @note_blocker(:obstacle(obstacle))

    // Threads always have to settle after an undo or a release. That's only worth a report if it
    // holds up the repair of a placement.
    if obstacle is :fixed_threads {
      return if @is_placed { event } else { none }
    }

    @is_placed = false
    return event
  }

  @blockers.clear_obstacle()
  if not @is_placed { return none }
  plan.steer_forced_moves(@settings.capacity)
  moves = roster.place(@settings.rules, plan.placement(), is_trial: false)
  if moves.is_empty() { none } else { :repaired(moves) }
}

// A thread is only excused from settling while its trial is waiting to be judged.
pub spec fn Tuner.knows_of_trials(self, roster: Roster) -> Bool {
  @open_trial is not none or roster.has_no_trial()
}

fn Tuner.step(edit self, edit roster: Roster) -> List<Event> {
  proved require @knows_of_trials(roster)
  claim if succeeds { @knows_of_trials(roster) }

  // An open trial is closed. It's kept if it has helped, and is otherwise undone.
  claim if succeeds and old @open_trial is some(before) {
    @open_trial is none
      and if (old self).should_keep(before, old roster) {
        @is_placed and Scheduler.set_mask never called
      } else {
        is_undone(old self, self, old roster.threads, roster.threads)
          and is_withdrawn(old roster.ignored, roster.ignored)
      }
  }

  // Only a verdict changes which threads are spinners.
  claim if (old @open_trial) is none { identical(@spinners, old @spinners) }

  // A new trial is judged against what was measured just before it.
  claim if succeeds and @open_trial is some(before) {
    before.size == old roster.threads.size and every at, was in old roster.threads {
      before[at].id == was.id and before[at].usage == was.usage
    }
  }

  // The roster only excuses a thread from settling while a trial that has failed is being undone.
  spec is_undo =
    (old @open_trial) is some(before) and not (old self).should_keep(before, old roster)
  claim before Roster.place(now, _, _, _) { is_undo or now.has_no_trial() }
  claim before Roster.release(now) { is_undo or now.has_no_trial() }

  // The harm: an ignored thread is never moved, except out of a failed trial to its own setting.
  claim before Scheduler.set_mask(id, mask) {
    every thread in old roster.ignored {
      thread.id != id or (is_undo and thread.before_trial is not none and mask == thread.original)
    }
  }

  // It goes by the settings that it was given, and keeps them.
  claim @settings == old @settings and roster.settling_time == old roster.settling_time
  claim roster.exclusion == old roster.exclusion
  claim before Roster.release(now) { now.settling_time == old roster.settling_time }
  claim before Packing.move_for_headroom(_, capacity) { capacity == old @settings.capacity }
  claim before Packing.steer_forced_moves(_, capacity) { capacity == old @settings.capacity }
  claim before Packing.move_for_protection(_, capacity) { capacity == old @settings.capacity }
  claim before Roster.place(now, rules, _, is_trial) {
    rules == old @settings.rules
      and now.settling_time == old roster.settling_time
      and (not is_trial or total_queued(now.threads) >= old @settings.tolerance)
      and (not is_trial or now.exited.allows_trials(rules))
  }

  if @open_trial.take() is some(before) { return [@judge_trial(edit roster, before)] }

  var events = List<Event>()
  upkeep = @maintain(edit roster)
  if upkeep is some(event) { events.push(event) }
  if not @is_placed {
    moves = roster.release()
    if not moves.is_empty() { return events + [:released(moves)] }
  }

  if @blockers.has_obstacle() { return events }

  // Without this step, the claim about ignored threads takes a long search.
  prove identical(roster.ignored, old roster.ignored)

  // A trial would get the credit for a repair, so it waits for a fresh measurement. But it only
  // waits once, or a process that always needs repairs would never get one.
  @is_trial_overdue = upkeep is some(:repaired(_)) and not @is_trial_overdue
  if not @is_trial_overdue and @start_trial(edit roster) is some(event) { events.push(event) }
  events
}

// Returns false if the task was canceled or the process has ended.
pub fn measure(edit roster: Roster, time: Duration) -> Bool {
  claim if (old roster).has_no_trial() { roster.has_no_trial() }

  if tasks.sleep(time) is not :woke { return false }
  roster.scan()
  not roster.has_ended()
}

// If a trial's gain may be no more than waits that haven't been counted yet, it gets a second
// window, which they'll fall in.
fn Tuner.measure_window(self, edit roster: Roster) -> Bool {
  claim if (old roster).has_no_trial() { roster.has_no_trial() }
  claim if succeeds {
    last measure(_, time) returned result and time == @settings.window
  }

  // A verdict is only put off once, and never for a trial that has failed.
  claim measure.calls.size <= 2
  claim before measure(now, _) {
    measure never called or (@open_trial is some(before) and @should_keep(before, now))
  }

  if not measure(edit roster, @settings.window) { return false }
  before = @open_trial else return true
  is_in_doubt =
    verdict.is_in_doubt(@settings.rules, before, roster.threads, roster.exited, @spinners)
  not is_in_doubt or measure(edit roster, @settings.window)
}

// Runs until the task is canceled or the process ends. It leaves the threads where they are.
pub fn Tuner.run<E>(edit self, edit roster: Roster, show: fn(Event) fails E) {
  proved require @knows_of_trials(roster)

  // Each step follows a whole window's measurement, and each such measurement is followed by a
  // step.
  claim before Tuner.step(_, _) {
    last measure(_, time) returned true and time == old @settings.window
  }

  claim before Tuner.measure_window(_, _) {
    after measure(_, time) returned _ { time <= old @settings.window / 10 or Tuner.step called }
  }

  // It goes by the settings that it was given.
  claim before Tuner.step(_, now) { now.exclusion == old roster.exclusion }
  claim before Roster.release(now) { now.settling_time == old roster.settling_time }
  claim before Packing.move_for_headroom(_, capacity) { capacity == old @settings.capacity }
  claim before Packing.steer_forced_moves(_, capacity) { capacity == old @settings.capacity }
  claim before Packing.move_for_protection(_, capacity) { capacity == old @settings.capacity }
  claim before Roster.place(now, rules, _, is_trial) {
    rules == old @settings.rules
      and now.settling_time == old roster.settling_time
      and (not is_trial or total_queued(now.threads) >= old @settings.tolerance)
      and (not is_trial or now.exited.allows_trials(rules))
  }

  claim if succeeds { last measure returned false }
  claim never uses Scheduler.set_mask except [Tuner.step, show]

  while @measure_window(edit roster) {
    // Neither a step nor a scan leaves a thread in a trial that won't be judged.
    invariant @knows_of_trials(roster)

    if not @has_warned and roster.outside.warning(@settings.rules.allowed) is some(warning) {
      @has_warned = true
      show(:warning(warning))
    }

    events = @step(edit roster)
    for event in events { show(event) }

    // Waits that began before a move are counted just after it, so skip that stretch.
    if not events.is_empty() and not measure(edit roster, @settings.window / 10) { return }
  }
}
