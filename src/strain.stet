// Measures how hard a placement is on the protected threads.
part of packing

// What protection lessens, or a change in it. Keeping the protected threads' slots within the
// headroom comes first, and then keeping down their company, which is the other demand there.
data Strain {
  overload: i128 = 0,  // of the slots that have a protected thread
  company: Int = 0,    // it includes the protected threads' own demand, which no move changes
}

Strain is Ordered

fn Strain.plus(self, other: Strain) -> Strain {
  Strain { overload: @overload + other.overload, company: @company + other.company }
}

fn Strain.minus(self, other: Strain) -> Strain {
  Strain { overload: @overload - other.overload, company: @company - other.company }
}

fn Strain.of_slot(demand: Int, protected_count: Int, capacity: Int) -> Strain {
  if protected_count == 0 { return Strain {} }
  Strain { overload: overload(demand, capacity), company: protected_count * demand }
}

fn added_strain(before: Load, after: Load, capacity: Int) -> Strain {
  was = Strain.of_slot(before.demand, before.protected_count, capacity)
  Strain.of_slot(after.demand, after.protected_count, capacity).minus(was)
}

fn Packing.strain_added_by(self, step: Step, capacity: Int) -> Strain {
  demands = @changes(step, load => load.demand)
  counts = @changes(step, load => load.protected_count)
  var added = Strain {}
  for at in 0..3 {
    was = Strain.of_slot(demands[at].before, counts[at].before, capacity)
    added = added.plus(Strain.of_slot(demands[at].after, counts[at].after, capacity).minus(was))
  }

  added
}
