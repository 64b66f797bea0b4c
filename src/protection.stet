// The planner's two passes for the protected threads. They share the search in drafts.stet.
part of packing

// Chooses the slots of the threads that have to move anyway, and moves no more threads than that.
// Every round lessens the packing's drawbacks, taken in order, so this ends.
pub fn Packing.steer_forced_moves(edit self, capacity: Int) {
  var search = @new_search(capacity) else return
  if search.movable.all(group => @groups[group].moves_to(@slot_of(group)) == 0) { return }
  while @redirect(search) or @reshuffle(edit search) {}
}

// Within the headroom, a placed thread is only moved to take this much off a protected thread's
// company.
const min_company_fall = 5 * usage.one_percent

// The packing as it was before a draft.
data Baseline {
  loads: List<Load>,
  held_up: List<(Size, Slot)>,  // the groups that have a protected thread that's queueing
}

fn Packing.baseline(self) -> Baseline {
  var held_up = List<(Size, Slot)>()
  for index, group in @groups {
    if group.is_held_up { held_up.push((index, @slot_of(index))) }
  }

  Baseline { loads: @loads, held_up }
}

// A protected thread can't tell how much of its processor's demand is work, or which threads it's
// from.
fn feels_the_same(was: Load, now: Load) -> Bool {
  was.demand == now.demand
    and was.thread_count == now.thread_count
    and was.protected_count == now.protected_count
}

// How far the highest demand has fallen, among the slots that changed and have a protected thread.
fn Packing.relief_since(self, baseline: Baseline) -> Int {
  var peak_before = 0, peak = 0
  for slot, now in @loads {
    was = baseline.loads[slot]
    if feels_the_same(was, now) { continue }
    if was.protected_count > 0 { peak_before = max(peak_before, was.demand) }
    if now.protected_count > 0 { peak = max(peak, now.demand) }
  }

  peak_before - peak
}

// Whether a draft that has just been made is worth moving placed threads for. It has to take
// enough off either the overload or the company of protected threads.
fn Packing.justifies(self, draft: Draft, baseline: Baseline) -> Bool {
  if draft.strain.overload < 0 and @relief_since(baseline) >= min_relief { return true }
  draft.strain.company < 0
    and draft.origins.all(
      ((group, _)) => @groups[group].load.demand > 0 or @groups[group].homes.is_empty()
    )
    and baseline.held_up.any(((group, was)) => {
      baseline.loads[was].demand - @loads[@slot_of(group)].demand >= min_company_fall
    })
}

// The best move of one group out of the slot, or else of several that are too light to count alone.
fn Packing.best_departure(edit self, from: Slot, search: Search) -> Draft? {
  if @loads[from].protected_count == 0 { return none }
  var best: Draft? = none
  for group in search.movable {
    if @slots[group] != from { continue }
    var draft = Draft {}
    @send_on(group, search, edit draft)
    @weigh(draft, search, edit best)
  }

  if best is none {
    var draft = Draft {}
    @shed(from, search, edit draft)
    @weigh(draft, search, edit best)
  }

  best
}

// Returns whether it moved anything.
fn Packing.thin_out(edit self, edit search: Search) -> Bool {
  var has_changed = false
  for from in @busiest_first() {
    while @best_departure(from, search) is some(draft) {
      @adopt(draft, edit search)
      has_changed = true
    }
  }

  has_changed
}

// Moves placed threads for the protected threads' sake, as only a trial may. It only reshuffles if
// no simpler change helps. This ends for the same reason as `steer_forced_moves`.
pub fn Packing.move_for_protection(edit self, capacity: Int) {
  var search = @new_search(capacity) else return
  loop {
    search.baseline = @baseline()
    if not (@thin_out(edit search) or @redirect(search) or @reshuffle(edit search)) { return }
  }
}
