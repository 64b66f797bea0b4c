// Moves load off the processors that are over capacity, a step at a time. Each step is the one that
// does the most good for each thread that it moves, and none is at the protected threads' expense.
part of packing

// A step that helps less than this isn't worth a cold cache. It also keeps idle threads in place.
// A group with less demand may still leave, if it's running or queued for this much.
const min_relief = usage.one_percent

data Limits {
  capacity: Int,
  had_room: List<Bool>,  // whether each slot's work was within capacity, before any step
}

// Steps are compared by these fields, in order.
data Merit { gain_per_move: i128, moves_saved: Int, relief: Int }

Merit is Ordered

// The excess is squared, so that an overload that can't be avoided is shared out.
fn overload(load: Int, capacity: Int) -> i128 {
  excess = i128(max(load - capacity, 0))
  excess * excess
}

fn Change.fall_in_overload(self, capacity: Int) -> i128 {
  overload(@before, capacity) - overload(@after, capacity)
}

// Whether the step adds to some slot's work, and leaves that over capacity.
fn Packing.overworks(self, step: Step, capacity: Int) -> Bool {
  @changes(step, load => load.work).any(work => work.after > max(work.before, capacity))
}

// A slot whose work fits is only over capacity by its threads' waiting. That's worth relieving, but
// not by giving a slot more work than fits.
fn Packing.is_harmless(self, step: Step, limits: Limits) -> Bool {
  @strain_added_by(step, limits.capacity) <= Strain {}
    and not (limits.had_room[@slot_of(step.group)] and @overworks(step, limits.capacity))
}

// Returns none if the step isn't worth taking. This is the planner's innermost loop.
inline fn Packing.merit(self, step: Step, limits: Limits) -> Merit? {
  capacity = limits.capacity
  [from, to, third] = @changes(step, load => load.weight)
  relief = from.before - max(from.after, max(to.after, third.after))
  if relief < min(min_relief, @groups[step.group].load.weight) { return none }
  gain = from.fall_in_overload(capacity)
    + to.fall_in_overload(capacity)
    + third.fall_in_overload(capacity)
  if gain <= 0 or not @is_harmless(step, limits) { return none }

  var moves = @extra_moves(step.group, step.to)
  if step.displaced is some((other, onward)) { moves += @extra_moves(other, onward) }
  Merit { gain_per_move: gain / max(moves, 1), moves_saved: -moves, relief }
}

inline fn Packing.consider(self, step: Step, limits: Limits, edit best: (Merit, Step)?) {
  merit = @merit(step, limits) else return
  if best is some((best_merit, _)) and merit <= best_merit { return }
  best = (merit, step)
}

// Only displaces a group if no simple move helps.
fn Packing.best_step(self, from: Slot, movable: [Size], limits: Limits) -> Step? {
  lightest_first = @all_slots().filter(slot => slot != from).sorted_by(slot => @loads[slot].weight)
  leavers = movable.filter(group => {
    @slots[group] == from and @groups[group].runnable >= min_relief
  })

  var best: (Merit, Step)? = none
  for group in leavers {
    to = lightest_first.first_where(slot => {
      @fits(group, slot) and @is_harmless(Step { group, to: slot }, limits)
    }) else continue

    @consider(Step { group, to }, limits, edit best)
  }

  if best is some((_, step)) { return step }
  for other in movable {
    to = @slot_of(other)
    if to == from { continue }
    third = lightest_first.first_where(slot => {
      slot != to and @loads[slot].protected_count == 0 and @fits(other, slot)
    })

    for group in leavers {
      if not @fits(group, to, leaving: other) { continue }
      if @fits(other, from, leaving: group) {
        @consider(Step { group, to, displaced: (other, from) }, limits, edit best)
      }

      if third is some(onward) {
        @consider(Step { group, to, displaced: (other, onward) }, limits, edit best)
      }
    }
  }

  (try best).1
}

// Works on the busiest processor until each one is within capacity or can't be helped. Every step
// lowers the total overload, so this ends.
pub fn Packing.move_for_headroom(edit self, capacity: Int) {
  movable = @movable()
  limits = Limits { capacity, had_room: @loads.map(load => load.work <= capacity) }
  var hopeful = @all_slots()
  while hopeful.max_by(slot => @loads[slot].weight) is some(busiest)
      and @loads[busiest].weight > capacity {
    if @best_step(busiest, movable, limits) is some(step) {
      @take_step(step)
    } else {
      hopeless = copy busiest
      hopeful.retain(slot => slot != hopeless)
    }
  }
}
