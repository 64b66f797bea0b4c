// Joins threads that belong together into groups, which are what the planner places.
import graph
import ./cpus { Cpu }
import ./load { Load }
import ./rules { Rule, Rules }
import ./thread { Thread }
import ./usage { Share }

// A protected thread that queues less than this needs no help with its company.
const min_protected_queueing = usage.one_percent

// A position in the list of allowed processors.
pub type Slot = Size

pub data Group {
  members: List<Size> = [],      // positions in the list of threads
  homes: List<Slot> = [],        // one for each member that's pinned to an allowed processor
  apart_rules: List<Size> = [],  // the positions of those that cover a member
  load: Load = Load {},
  runnable: Int = 0,         // how long its members ran or queued, which says if it's worth moving
  is_held_up: Bool = false,  // whether a protected member queues enough to need help
  fixed_at: Slot? = none,    // where it has to stay, because a member may not move
}

// Why there's no placement.
pub type Obstacle =
  | contradiction(Rule)
  | crowded(Rule, Size)
  | unsolvable
  | too_hard
  | fixed_threads

pub Obstacle is Shown {
  fn text(self) -> Text {
    match self {
      :contradiction(rule) => "--apart {rule} covers two threads that have to be together"
      :crowded(rule, count) => "--apart {rule} needs {count} processors"
      :unsolvable => "the allowed processors are too few to meet all the rules at once"
      :too_hard => "the search for a placement that meets all the rules took too long"
      :fixed_threads => "a thread that has to move is still settling"
    }
  }
}

// How many threads have to move if the group is placed in this slot.
pub fn Group.moves_to(self, slot: Slot) -> Int {
  @members.size - @homes.count(home => home == slot)
}

// The slot that most of its members are in. Of several, it's the one with the least outside load.
pub fn Group.home(self, outside: [Share]) -> Slot? {
  Set.of(@homes).keys().min_by(home => (@moves_to(home), outside[home]))
}

// Each thread's demand, given the light threads that last ran on the same processor.
pub fn demands(threads: [Thread]) -> List<Share> {
  var light_running = Map<Cpu, Size>()
  for thread in threads {
    if thread.usage.is_light() {
      light_running.get_or_insert(thread.last_cpu, 0) += thread.usage.running
    }
  }

  threads.map(thread => thread.usage.demand(light_running.get(thread.last_cpu) else 0))
}

fn covered_by(rule: Rule, threads: [Thread]) -> List<Size> {
  var covered = List<Size>()
  for at, thread in threads {
    if rule.covers(thread) { covered.push(at) }
  }

  covered
}

fn slot_of(thread: Thread, rules: Rules) -> Slot? {
  [cpu] = thread.mask.members else return none
  rules.allowed.members.find(cpu)
}

// The groups are in the order of their first threads.
pub fn form(rules: Rules, threads: [Thread], is_fixed: fn(Thread) -> Bool) -> List<Group> {
  var sets = graph.UnionFind.new()
  for rule in rules.together {
    covered = covered_by(rule, threads)
    for at in covered { _ = sets.union(covered[0], at) }
  }

  needs = demands(threads)
  var groups = Map<Size, Group>()
  for at, thread in threads {
    edit group = groups.get_or_insert(sets.find(at), Group {})
    group.members.push(at)
    is_protected = rules.protects(thread)
    group.load = group.load.plus(Load.of_thread(thread.usage, needs[at], is_protected))
    group.runnable += thread.usage.runnable()
    if is_protected and thread.usage.queued >= min_protected_queueing { group.is_held_up = true }

    home = slot_of(thread, rules)
    if home is some(slot) { group.homes.push(slot) }
    if is_fixed(thread) {
      slot = home else fail Obstacle.fixed_threads
      if (group.fixed_at else slot) != slot { fail Obstacle.fixed_threads }
      group.fixed_at = slot
    }
  }

  for index, rule in rules.apart {
    covered = covered_by(rule, threads)
    if covered.size > rules.allowed.members.size { fail Obstacle.crowded(rule, covered.size) }
    for at in covered {
      edit group = groups.get(sets.find(at)) else panic("every thread is in a group")
      if group.apart_rules.has(index) { fail Obstacle.contradiction(rule) }
      group.apart_rules.push(index)
    }
  }

  groups.values()
}
