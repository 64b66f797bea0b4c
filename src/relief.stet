// Moves load off the processors that are over capacity, a step at a time. Each step is the one that
// does the most good for each thread that it moves, and none is at the protected threads' expense.
part of packing

// A step that helps less than this isn't worth a cold cache. It also keeps idle threads in place.
// A group with less demand may still leave, if it's running or queued for this much.
const min_relief = usage.one_percent

data Limits {
  capacity: Int,
  had_room: List<Bool>,  // whether each slot's work was within capacity, before any step
}

// Sends a group to another slot, and perhaps sends on a group that was there.
data Step { group: Size, to: Slot, displaced: (Size, Slot)? = none }

// Steps are compared by these fields, in order.
data Merit { gain_per_move: i128, moves_saved: Int, relief: Int }

Merit is Ordered

// The excess is squared, so that an overload that can't be avoided is shared out.
fn overload(load: Int, capacity: Int) -> i128 {
  excess = i128(max(load - capacity, 0))
  excess * excess
}

fn Packing.extra_moves(self, group: Size, to: Slot) -> Int {
  @groups[group].moves_to(to) - @groups[group].moves_to(@slot_of(group))
}

// Whether the step adds to some slot's work, and leaves that over capacity.
fn Packing.overworks(self, step: Step, capacity: Int) -> Bool {
  var to_added = @groups[step.group].running
  if step.displaced is some((other, onward)) {
    to_added -= @groups[other].running
    onward_added = if onward == @slot_of(step.group) { -to_added } else { @groups[other].running }
    if onward_added > 0 and @work[onward] + onward_added > capacity { return true }
  }

  to_added > 0 and @work[step.to] + to_added > capacity
}

// A slot whose work fits is only over capacity by its threads' waiting. That's worth relieving, but
// not by giving a slot more work than fits.
fn Packing.is_harmless(self, step: Step, limits: Limits) -> Bool {
  @spares_protected(step, limits.capacity)
    and not (limits.had_room[@slot_of(step.group)] and @overworks(step, limits.capacity))
}

// Returns none if the step isn't worth taking.
fn Packing.merit(self, step: Step, limits: Limits) -> Merit? {
  capacity = limits.capacity
  from = @slot_of(step.group)
  var from_load = @loads[from] - @groups[step.group].demand
  var to_load = @loads[step.to] + @groups[step.group].demand
  var third_before = 0, third_load = 0
  if step.displaced is some((other, onward)) {
    demand = @groups[other].demand
    to_load -= demand
    if onward == from {
      from_load += demand
    } else {
      third_before = @loads[onward]
      third_load = third_before + demand
    }
  }

  relief = @loads[from] - max(from_load, max(to_load, third_load))
  if relief < min(min_relief, @groups[step.group].demand) { return none }
  gain = overload(@loads[from], capacity)
    - overload(from_load, capacity)
    + overload(@loads[step.to], capacity)
    - overload(to_load, capacity)
    + overload(third_before, capacity)
    - overload(third_load, capacity)
  if gain <= 0 or not @is_harmless(step, limits) { return none }

  var moves = @extra_moves(step.group, step.to)
  if step.displaced is some((other, onward)) { moves += @extra_moves(other, onward) }
  Merit { gain_per_move: gain / max(moves, 1), moves_saved: -moves, relief }
}

fn Packing.consider(self, step: Step, limits: Limits, edit best: (Merit, Step)?) {
  merit = @merit(step, limits) else return
  if best is some((best_merit, _)) and merit <= best_merit { return }
  best = (merit, step)
}

// Only displaces a group if no simple move helps.
fn Packing.best_step(self, from: Slot, movable: [Size], limits: Limits) -> Step? {
  lightest_first = @all_slots().filter(slot => slot != from).sorted_by(slot => @loads[slot])
  leavers = movable.filter(group => {
    @slots[group] == from and @groups[group].runnable >= min_relief
  })

  var best: (Merit, Step)? = none
  for group in leavers {
    to = lightest_first.first_where(slot => {
      @fits(group, slot) and @is_harmless(Step { group, to: slot }, limits)
    }) else continue

    @consider(Step { group, to }, limits, edit best)
  }

  if best is some((_, step)) { return step }
  for other in movable {
    to = @slot_of(other)
    if to == from { continue }
    third = lightest_first.first_where(slot => {
      slot != to and @exposures[slot].protected_count == 0 and @fits(other, slot)
    })

    for group in leavers {
      if not @fits(group, to, leaving: other) { continue }
      if @fits(other, from, leaving: group) {
        @consider(Step { group, to, displaced: (other, from) }, limits, edit best)
      }

      if third is some(onward) {
        @consider(Step { group, to, displaced: (other, onward) }, limits, edit best)
      }
    }
  }

  (try best).1
}

fn Packing.take_step(edit self, step: Step) {
  @lift(step.group)
  if step.displaced is some((other, onward)) {
    @lift(other)
    @put(other, onward)
  }

  @put(step.group, step.to)
}

// Works on the busiest processor until each one is within capacity or can't be helped. Every step
// lowers the total overload, so this ends.
pub fn Packing.relieve(edit self, capacity: Int) {
  movable = @movable()
  limits = Limits { capacity, had_room: @work.map(work => work <= capacity) }
  var hopeful = @all_slots()
  while hopeful.max_by(slot => @loads[slot]) is some(busiest) and @loads[busiest] > capacity {
    if @best_step(busiest, movable, limits) is some(step) {
      @take_step(step)
    } else {
      hopeless = copy busiest
      hopeful.retain(slot => slot != hopeless)
    }
  }
}
