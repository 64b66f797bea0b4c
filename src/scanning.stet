// Finds the process's threads, and measures them and the work around them.
part of roster

// Returns the threads that aren't ignored, and those that are.
fn sort_out(found: [Thread], exclusion: Exclusion) -> (List<Thread>, List<Thread>) {
  proved require found.all_distinct(thread => thread.id)
  claim result.0.all_distinct(thread => thread.id) and result.1.all_distinct(thread => thread.id)
  claim every thread in result.0 {
    every other in result.1 { thread.id != other.id }
  }

  claim result.0.size + result.1.size == found.size
  claim every thread in found {
    any kept in result.0 + result.1 { identical(kept, thread) }
  }

  claim every kept in result.0 + result.1 {
    any thread in found { identical(kept, thread) }
  }

  (
    found.filter(thread => not exclusion.covers(thread)),
    found.filter(thread => exclusion.covers(thread)),
  )
}

// Ends one window of measurement, and starts the next.
pub fn Roster.scan(edit self) {
  // Every known thread is asked for, and the roster is then just what the system reported.
  claim before Scheduler.threads(known) {
    every thread in (old self).records() { known.has(thread.id.tid) }
  }

  claim if fails { identical(self, old self) }
  claim if succeeds {
    last Scheduler.threads returned :ok(samples)
      and samples.size == @records().size
      and (every sample in samples {
        any thread in @records() { is_as_sampled(thread, sample) }
      })
      and every thread in @records() {
        any sample in samples { is_as_sampled(thread, sample) }
      }
  }

  // A thread that was known keeps its record, and one that's new isn't in a trial.
  claim if succeeds {
    are_carried_over((old self).records(), @records(), @exclusion)
  }

  claim every now in @records() {
    now.before_trial is none or any was in (old self).records() { was.id == now.id }
  }

  // The first scan has no pins to trace.
  claim if succeeds and (old self).records().size == 0 and identical(old @lineage, Lineage.new()) {
    every now in @records() { now.original == now.mask }
  }

  // Settling is judged by a time that has really come.
  claim if succeeds {
    any Clock.monotonic() returned time { @scanned_at == time }
  }

  now = Clock.monotonic()
  earlier = @everyone()
  process_time = scheduler.process_time()
  samples = scheduler.scan(earlier.map(thread => thread.id.tid))
  @lineage.note(earlier, now)  // These are the masks after any moves since the last scan.
  prove if earlier.is_empty() and identical(old @lineage, Lineage.new()) {
    identical(@lineage, Lineage.new())
  }

  found = carry_over(earlier, samples, @exclusion, @lineage, last_scan: @scanned_at)
  (@threads, @ignored) = sort_out(found, @exclusion)
  @outside.measure(@threads)
  @exited.measure(process_time, earlier, found)
  @lineage.forget_before(now)
  @lineage.note(found, now)
  @scanned_at = now
}
