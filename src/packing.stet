// The planner. It has four passes, of which a repair makes the first two, and a trial makes all.
//
// 1. `pack` finds a placement that obeys the rules, and leaves threads where they are if it can.
// 2. `steer_forced_moves` sends the threads that have to move where they suit the protected ones.
// 3. `move_for_protection` moves more threads, to give protected ones headroom and less company.
// 4. `move_for_headroom` moves more again, off any processor that's past its headroom.
part drafts, headroom, protection, steps, strain

import ./cpus { Cpu }
import ./groups { Group, Obstacle, Slot }
import ./load { Load }
import ./rules { Rules }
import ./thread { Thread }
import ./usage { Share }

// Overlapping rules make this graph coloring, so the search needs a limit. It counts the slots that
// were looked at on the way to dead ends, and this many take about a second.
const max_search_effort = 50_000_000

pub type Packing {
  cpus: List<Cpu>,
  groups: List<Group>,
  slots: List<Slot?>,          // where each group is
  loads: List<Load>,           // of each slot
  holders: List<List<Size?>>,  // for each --apart rule, which of its groups is in each slot
}

fn Packing.slot_of(self, group: Size) -> Slot { @slots[group] else panic("the group is placed") }

// Whether the group may go in the slot, once the group `leaving` has left it.
fn Packing.fits(self, group: Size, slot: Slot, leaving: Size? = none) -> Bool {
  @groups[group].apart_rules.all(rule => {
    @holders[rule][slot] is none or @holders[rule][slot] == leaving
  })
}

fn Packing.put(edit self, group: Size, slot: Slot) {
  @slots[group] = slot
  @loads[slot] = @loads[slot].plus(@groups[group].load)
  for rule in @groups[group].apart_rules { @holders[rule][slot] = group }
}

fn Packing.lift(edit self, group: Size) {
  slot = @slots[group].take() else return
  @loads[slot] = @loads[slot].minus(@groups[group].load)
  for rule in @groups[group].apart_rules { @holders[rule][slot] = none }
}

fn Packing.all_slots(self) -> List<Slot> { List.filled_by(@cpus.size, slot => slot) }

fn Packing.movable(self) -> List<Size> {
  List
    .filled_by(@groups.size, group => Size(group))
    .filter(group => @groups[group].fixed_at is none)
}

fn Packing.open_slots(self, group: Size) -> List<Slot> {
  @all_slots().filter(slot => @fits(group, slot))
}

// Places the waiting groups by backtracking, starting with the one that has the fewest choices.
fn Packing.search(edit self, waiting: [Size], edit effort: Int) -> Bool {
  group = waiting.min_by(group => @open_slots(group).size) else return true
  rest = waiting.filter(other => other != group)
  choices =
    @open_slots(group).sorted_by(slot => (@groups[group].moves_to(slot), @loads[slot].weight))

  var has_tried_unruled = false
  for slot in choices {
    // The rules can't tell apart slots that hold none of their groups, so one stands for them all.
    if @holders.all(holder => holder[slot] is none) {
      if has_tried_unruled { continue }
      has_tried_unruled = true
    }

    @put(group, slot)
    if @search(rest, edit effort) { return true }
    @lift(group)
    effort += waiting.size * @cpus.size
    if effort > max_search_effort { fail Obstacle.too_hard }
  }

  false
}

// Of two groups that may not share their home, the larger one stays, or else the older.
fn Packing.keep_at_home(edit self, movable: [Size], outside: [Share]) {
  for group in movable.sorted_by(group => -@groups[group].members.size) {
    if @groups[group].home(outside) is some(home) and @fits(group, home) { @put(group, home) }
  }
}

fn Packing.place_ruled(edit self, ruled: [Size]) {
  var effort = 0
  if @search(ruled.filter(group => @slots[group] is none), edit effort) { return }

  // Some of those that stayed at home have to make way.
  for group in ruled { @lift(group) }
  if not @search(ruled, edit effort) { fail Obstacle.unsolvable }
}

fn pack_around(
  rules: Rules,
  threads: [Thread],
  outside: [Share],
  is_fixed: fn(Thread) -> Bool,
) -> Packing {
  all = groups.form(rules, threads, is_fixed)
  cpus = rules.allowed.members
  var packing = Packing {
    cpus,
    groups: all,
    slots: List.filled(all.size, none),
    loads: outside.map(Load.of_outside),
    holders: List.filled_by(rules.apart.size, _ => List.filled(cpus.size, none)),
  }

  var movable = List<Size>()
  for index, group in all {
    if group.fixed_at is some(slot) {
      if not packing.fits(index, slot) { fail Obstacle.fixed_threads }
      packing.put(index, slot)
    } else {
      movable.push(index)
    }
  }

  packing.keep_at_home(movable, outside)
  heaviest_first = movable.sorted_by(group => -all[group].load.weight)
  packing.place_ruled(heaviest_first.filter(group => not all[group].apart_rules.is_empty()))
  for group in heaviest_first {
    if packing.slots[group] is not none { continue }
    lightest = packing.loads.find_min_by(load => load.weight) else panic("a set isn't empty")
    packing.put(group, lightest)
  }

  packing
}

// Only moves the threads that the rules force to move, or that aren't yet on an allowed processor.
// Fails with :fixed_threads if it's only those that stand in the way. There's an outside load for
// each allowed processor.
pub fn pack(
  rules: Rules,
  threads: [Thread],
  outside: [Share],
  is_fixed: fn(Thread) -> Bool,
) -> Packing {
  require outside.size == rules.allowed.members.size

  pack_around(rules, threads, outside, is_fixed) catch obstacle {
    if not threads.any(is_fixed) { fail obstacle }
    _ = pack_around(rules, threads, outside, _ => false)
    fail Obstacle.fixed_threads
  }
}

pub fn Packing.placement(self) -> List<Cpu> {
  var placement = List.filled(@groups.sum(group => group.members.size), Cpu(0))
  for index, group in @groups {
    for member in group.members { placement[member] = @cpus[@slot_of(index)] }
  }

  placement
}
