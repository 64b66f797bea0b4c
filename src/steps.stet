// Says what a step of one or two groups does to the processors that it touches.
part of packing

// Sends a group to another slot, and perhaps sends on a group that was there.
data Step { group: Size, to: Slot, displaced: (Size, Slot)? = none }

data Change { before: Int, after: Int }

// How the step changes one figure of the load, in the slot that its group leaves, the one that it
// joins and any third, whose figures are otherwise 0. Adding up whole loads here would make the
// planner over twice as slow.
inline fn Packing.changes(self, step: Step, figure: fn(Load) -> Int) -> [Change; 3] {
  (home, moving) = (@slot_of(step.group), figure(@groups[step.group].load))
  (from, to) = (figure(@loads[home]), figure(@loads[step.to]))
  var from_after = from - moving, to_after = to + moving, third = 0, third_after = 0
  if step.displaced is some((other, onward)) {
    displaced = figure(@groups[other].load)
    to_after -= displaced
    if onward == home {
      from_after += displaced
    } else {
      third = figure(@loads[onward])
      third_after = third + displaced
    }
  }

  [
    Change { before: from, after: from_after },
    Change { before: to, after: to_after },
    Change { before: third, after: third_after },
  ]
}

fn Packing.extra_moves(self, group: Size, to: Slot) -> Int {
  @groups[group].moves_to(to) - @groups[group].moves_to(@slot_of(group))
}

fn Packing.take_step(edit self, step: Step) {
  @lift(step.group)
  if step.displaced is some((other, onward)) {
    @lift(other)
    @put(other, onward)
  }

  @put(step.group, step.to)
}
