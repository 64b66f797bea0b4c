// Measures how hard a placement is on the protected threads.
part of packing

// A slot as its protected threads feel it. Idle threads add nothing to this load.
data Exposure { load: Int, thread_count: Int = 0, protected_count: Int = 0 }

fn Exposure.with_group(self, group: Group) -> Exposure {
  Exposure {
    load: @load + group.measured_demand(),
    thread_count: @thread_count + group.members.size,
    protected_count: @protected_count + group.protected_count,
  }
}

fn Exposure.without_group(self, group: Group) -> Exposure {
  Exposure {
    load: @load - group.measured_demand(),
    thread_count: @thread_count - group.members.size,
    protected_count: @protected_count - group.protected_count,
  }
}

// The first two aims, in order, or a change in them.
data Strain {
  overload: i128 = 0,  // of the slots that have a protected thread
  company: Int = 0,    // it includes the protected threads' own demand, which no move changes
}

Strain is Ordered

fn Strain.plus(self, other: Strain) -> Strain {
  Strain { overload: @overload + other.overload, company: @company + other.company }
}

fn Exposure.strain(self, capacity: Int) -> Strain {
  if @protected_count == 0 { return Strain {} }
  Strain { overload: overload(@load, capacity), company: @protected_count * @load }
}

fn added_strain(before: Exposure, after: Exposure, capacity: Int) -> Strain {
  (was, now) = (before.strain(capacity), after.strain(capacity))
  Strain { overload: now.overload - was.overload, company: now.company - was.company }
}

// What the step would add to the strain.
fn Packing.strain_of(self, step: Step, capacity: Int) -> Strain {
  from = @slot_of(step.group)
  var at_from = @exposures[from].without_group(@groups[step.group])
  var at_to = @exposures[step.to].with_group(@groups[step.group])
  var at_third = Strain {}
  if step.displaced is some((other, onward)) {
    at_to = at_to.without_group(@groups[other])
    if onward == from {
      at_from = at_from.with_group(@groups[other])
    } else {
      third = @exposures[onward]
      at_third = added_strain(third, third.with_group(@groups[other]), capacity)
    }
  }

  added_strain(@exposures[from], at_from, capacity)
    .plus(added_strain(@exposures[step.to], at_to, capacity))
    .plus(at_third)
}

fn Packing.spares_protected(self, step: Step, capacity: Int) -> Bool {
  @strain_of(step, capacity) <= Strain {}
}
