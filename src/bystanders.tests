// The harm, said without any guess at an original: giving settings back mustn't touch a thread that
// corefit never moved, unless it could have inherited a pin. This goes by a FakeProcess's log.
import ./cpus { CpuSet }
import ./scheduler { ThreadId }
import ./simulated { Scan }
import ./tuner { Event }

pub type Bystanders {
  masks: Map<ThreadId, CpuSet> = Map(),
  pins: Set<CpuSet> = Set(),    // every one that corefit has set
  owed: Set<ThreadId> = Set(),  // the threads that it has moved, or that may have inherited one
  may_be_placed: Bool = false,
}

pub fn Bystanders.new() -> Bystanders { Bystanders {} }

// A scan of the restore has no events.
pub fn Bystanders.check(edit self, scan: Scan, events: [Event]) {
  survivors = scan.seen.count(sample => @masks.has(sample.id))
  for sample in scan.seen {
    may_be_exec = survivors == 1 and @masks.get(sample.id) != sample.mask
    if (may_be_exec or not @masks.has(sample.id)) and @pins.has(sample.mask) {
      @owed.add(sample.id)
    }
  }

  @masks = Map.of(scan.seen, sample => (sample.id, sample.mask))
  var is_placing = false
  for event in events {
    match event {
      :tried(_, _) | :repaired(_) => is_placing = true
      :undone(_, _, _, _) => is_placing = @may_be_placed
      :kept(_, _) => @may_be_placed = true
      :released(_) => @may_be_placed = false
      :blocked(_) | :blocked_by_exits(_) | :warning(_) => {}
    }
  }

  for change in scan.changes {
    expect is_placing or @owed.has(change.thread)
    @masks[change.thread] = change.to
    if is_placing {
      @owed.add(change.thread)
      @pins.add(change.to)
    }
  }
}
