// The harm, said without any guess at an original: giving settings back mustn't touch a thread that
// corefit never moved, unless it could have inherited a pin. This goes by a FakeProcess's log.
import ./cpus { CpuSet }
import ./scheduler { ThreadId }
import ./simulated { Scan }
import ./tuner { Event }

pub type Bystanders {
  start_times: List<MonotonicTime>,
  masks: Map<ThreadId, CpuSet> = Map(),
  pins: Set<CpuSet> = Set(),      // every one that corefit has set
  owed: Set<ThreadId> = Set(),    // the threads that it has moved, or that may have inherited one
  pinned: Set<ThreadId> = Set(),  // those that it has moved, and not given their settings back
  taken_back_at: MonotonicTime? = none,
  may_be_placed: Bool = false,
}

pub fn Bystanders.new(take start_times: List<MonotonicTime>) -> Bystanders {
  Bystanders { start_times }
}

fn Bystanders.note_pin(edit self, thread: ThreadId) {
  @owed.add(thread)
  @pinned.add(thread)
  @taken_back_at = none
}

// A scan of the restore has no events.
pub fn Bystanders.check(edit self, scan: Scan, events: [Event]) {
  survivors = scan.seen.count(sample => @masks.has(sample.id))
  for sample in scan.seen {
    if not @pins.has(sample.mask) { continue }
    if @masks.get(sample.id) is some(earlier) {
      if survivors == 1 and earlier != sample.mask { @note_pin(sample.id) }  // It may be an exec.
    } else if @taken_back_at is not some(at) or @start_times[sample.id.started] - at <= 2s {
      @owed.add(sample.id)
    }
  }

  @masks = Map.of(scan.seen, sample => (sample.id, sample.mask))
  var is_placing = false
  for event in events {
    match event {
      :tried(_, _) | :repaired(_) => is_placing = true
      :undone(_, _, _, _) => is_placing = @may_be_placed
      :kept(_, _) => @may_be_placed = true
      :released(_) => @may_be_placed = false
      :blocked(_) | :warning(_) => {}
    }
  }

  for change in scan.changes {
    expect is_placing or @owed.has(change.thread)
    @masks[change.thread] = change.to
    if is_placing {
      @note_pin(change.thread)
      @pins.add(change.to)
    } else {
      @pinned.retain(thread => thread != change.thread and @masks.has(thread))
      if @pinned.is_empty() and @taken_back_at is none { @taken_back_at = change.at }
    }
  }
}
