// A new thread inherits its creator's mask, which may be a pin that corefit set. Linux doesn't say
// who the creator was, so this infers it from the masks that threads have had lately.
import ./cpus { CpuSet }
import ./scheduler { Sample }
import ./thread { Thread }

// A thread can be missed by the first scan after it took its mask, if it was still being created or
// the listing skipped it.
const grace = 1s

// A thread that pins itself can be taken for an heir, and would then make the next one look like an
// heir too, for ever. So none is traced if it starts this long after corefit took back its pins.
pub const max_heir_delay = 2s

data Creator { name: Text, mask: CpuSet, original: CpuSet }

pub type Lineage {
  last_seen: Map<Creator, MonotonicTime> = Map(),
  taken_back_at: MonotonicTime? = none,  // unless corefit has pinned a thread since
}

pub fn Lineage.new() -> Lineage { Lineage {} }

pub fn Lineage.forget_before(edit self, scanned_at: MonotonicTime) {
  @last_seen.retain((_, seen_at) => scanned_at - seen_at <= grace)
}

// Records that corefit has just given back the settings that it could. These are all the threads.
pub fn Lineage.note_release(edit self, threads: [Thread]) {
  if @taken_back_at is none and not threads.any(thread => thread.mask_source() is :pinned) {
    @taken_back_at = Clock.monotonic()
  }
}

// Records that these threads had their masks at `now`, and so might have passed them on. Any mask
// but a pin would have been passed on without corefit too.
pub fn Lineage.note(edit self, threads: [Thread], now: MonotonicTime) {
  for thread in threads {
    source = thread.mask_source()
    if source is :pinned { @taken_back_at = none }
    original = match source {
      :pinned | :inherited => thread.original
      :own | :overwritten => thread.mask
    }

    @last_seen[Creator { name: thread.name, mask: thread.mask, original }] = now
  }
}

// Returns the mask that a new thread would have had without corefit. A thread also inherits its
// creator's name, so that narrows the choice. If it's still open, no processor is taken away.
pub fn Lineage.original_of(self, sample: Sample, last_scan: MonotonicTime) -> CpuSet {
  started_at = sample.started_at else last_scan
  if @taken_back_at is some(time) and started_at - time > max_heir_delay { return sample.mask }

  var creators = @last_seen.filter_map((creator, _) => {
    if creator.mask == sample.mask { creator } else { none }
  })

  if creators.any(creator => creator.name == sample.name) {
    creators.retain(creator => creator.name == sample.name)
  }

  originals = Set.of(creators.map(creator => creator.original)).keys()
  CpuSet.from_list(originals.flat_map(original => original.members)) else sample.mask
}
