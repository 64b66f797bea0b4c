// Brings the threads' records up to date with a scan, and decides which original each is owed.
import ./cpus { CpuSet }
import ./lineage { Lineage }
import ./rules { Exclusion }
import ./scheduler { Sample }
import ./thread { Thread }
import ./usage { Reading }

// Copies in what the scan read. A scan of many threads on a busy machine is slow, so each thread's
// window is timed by itself.
fn with_sample(take thread: Thread, sample: Sample) -> Thread {
  claim result.id == thread.id
  claim if sample.mask == thread.mask { is_carried_over(thread, result, is_sole_survivor: false) }

  reading = Reading { counters: sample.counters, is_runnable: sample.is_runnable }
  Thread {
    ..thread,
    name: sample.name,
    mask: sample.mask,
    reading,
    read_at: sample.read_at,
    usage: usage.between(thread.reading, reading, sample.read_at - thread.read_at),
    last_cpu: sample.last_cpu,
  }
}

fn first_record(sample: Sample, lineage: Lineage, last_scan: MonotonicTime) -> Thread {
  unborn = Thread {
    id: sample.id,
    name: sample.name,
    mask: sample.mask,
    original: lineage.original_of(sample, last_scan),
    given: sample.mask,
    read_at: last_scan,
  }

  with_sample(unborn, sample)
}

// The record of a thread whose mask something other than corefit has changed. `without_corefit` is
// that new mask, unless an exec seems to have brought it a pin, and then it's that pin's original.
fn after_mask_change(
  was: Thread,
  sample: Sample,
  without_corefit: CpuSet,
  exclusion: Exclusion,
) -> Thread {
  proved require sample.mask != was.mask
  claim result.id == was.id
  claim is_carried_over(
    as_owed(was, result, exclusion),
    result,
    is_sole_survivor: without_corefit != sample.mask,
  )

  var now = with_sample(was, sample)
  if without_corefit != sample.mask { now.given = sample.mask }

  // An ignored thread that changes its setting has shed any pin of corefit's, so no trial has that
  // to undo. It's only still owed its original if corefit itself moved it.
  is_ignored = exclusion.covers(now)
  if is_ignored { now.before_trial = none }
  is_still_owed = was.is_owed_original() and (not is_ignored or was.moved_at is not none)
  if not is_still_owed { now.original = without_corefit }
  now
}

// Returns a record for each sample, which continues the thread's earlier one if there is any.
pub fn carry_over(
  earlier: [Thread],
  samples: [Sample],
  exclusion: Exclusion,
  lineage: Lineage,
  last_scan: MonotonicTime,
) -> List<Thread> {
  proved require earlier.all_distinct(thread => thread.id)
  claim result.size == samples.size
  claim every at, thread in result { is_as_sampled(thread, samples[at]) }
  claim are_carried_over(earlier, result, exclusion)
  claim if earlier.is_empty() and identical(lineage, Lineage.new()) {
    every now in result { now.original == now.mask }
  }

  claim every now in result {
    now.before_trial is none or any was in earlier { was.id == now.id }
  }

  known = Map.of(earlier, thread => (thread.id, thread))
  samples.map(sample => {
    was = known.get(sample.id) else return first_record(sample, lineage, last_scan)
    if sample.mask == was.mask { return with_sample(was, sample) }

    // A thread that calls exec ends all the others, and takes the main thread's id and start time.
    // So a sole survivor's new mask may be the caller's pin, and is traced as a new thread's is.
    may_be_exec = samples.all(other => other.id == sample.id or not known.has(other.id))
    without_corefit = if may_be_exec { lineage.original_of(sample, last_scan) } else { sample.mask }
    after_mask_change(was, sample, without_corefit, exclusion)
  })
}

pub spec fn is_as_sampled(thread: Thread, sample: Sample) -> Bool {
  thread.id == sample.id and thread.name == sample.name and thread.mask == sample.mask
}

// A scan loses neither the setting that's owed to a thread nor its last move. If nothing is owed,
// whatever setting the thread has now is its own, unless an exec may have brought it a pin.
spec fn is_carried_over(was: Thread, now: Thread, is_sole_survivor: Bool) -> Bool {
  has_right_original = if was.mask != was.original {
    now.original == was.original
  } else {
    now.original == now.mask or (is_sole_survivor and now.mask != was.mask)
  }

  has_right_original and now.moved_at == was.moved_at and now.before_trial == was.before_trial
}

// An ignored thread that has changed its own setting leaves any trial. If corefit has never moved
// it, it's owed nothing, since its pin was only inherited.
spec fn as_owed(was: Thread, now: Thread, exclusion: Exclusion) -> Thread {
  if now.mask == was.mask or not exclusion.covers(now) { return was }
  if was.moved_at is none {
    return Thread { ..was, before_trial: none, original: was.mask }
  }

  Thread { ..was, before_trial: none }
}

pub spec fn are_carried_over(earlier: [Thread], later: [Thread], exclusion: Exclusion) -> Bool {
  every now in later {
    is_sole_survivor = every other in later {
      other.id == now.id or not any was in earlier { was.id == other.id }
    }

    every was in earlier {
      if was.id == now.id {
        is_carried_over(as_owed(was, now, exclusion), now, is_sole_survivor)
      }
    }
  }
}
