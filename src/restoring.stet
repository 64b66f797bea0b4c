// Gives the threads their original settings at exit, whether or not they have settled.
part of roster

pub data Restored { moves: List<Move> = [], errors: List<SystemError> = [] }

// Carries on past a thread that can't be moved.
fn restore_each(edit threads: [Thread], edit restored: Restored) {
  for edit thread in threads {
    if not thread.is_owed_original() { continue }
    restored.moves.push(move(edit thread, thread.original, is_trial: false) catch e {
      restored.errors.push_unique(e)
      continue
    })
  }
}

fn Roster.restore_known(edit self, edit restored: Restored) {
  claim before Scheduler.set_mask(id, mask) {
    any thread in (old self).records() { thread.id == id and mask == thread.original }
  }

  // Each thread has its original setting, or else an error is reported.
  claim @threads.size == old @threads.size and @ignored.size == old @ignored.size
  claim if restored.errors.is_empty() {
    (every at in 0..@threads.size { @threads[at].mask == (old @threads)[at].original })
      and every at in 0..@ignored.size { @ignored[at].mask == (old @ignored)[at].original }
  }

  claim every at in 0..@threads.size { is_recorded((old @threads)[at], @threads[at], false) }
  claim every at in 0..@ignored.size { is_recorded((old @ignored)[at], @ignored[at], false) }

  // A pass that reports neither a move nor an error found nothing to do.
  claim restored.moves.size >= old restored.moves.size
  claim if restored.errors.is_empty() and restored.moves.size == old restored.moves.size {
    (old restored.errors).is_empty()
      and @threads == old @threads
      and @ignored == old @ignored
      and Scheduler.set_mask never called
  }

  restore_each(edit @threads, edit restored)
  restore_each(edit @ignored, edit restored)  // These may have been pinned, or inherited a pin.
  @lineage.note_release(@everyone())
}

// This lets threads finish being created.
const restore_pause = 20ms

// The passes outlast the tracing of new threads. So they only run out if a thread that can't be
// restored is still passing on its pin.
const max_restore_passes = (lineage.max_heir_delay + 1s).ms() / restore_pause.ms()

// Gives every thread its original setting before corefit exits. A thread can pass its pin to a new
// one until it's restored, so this goes on until a scan finds nothing more to do.
pub fn Roster.restore(edit self) -> Restored {
  // Unless an error is reported, the system's last word is that every thread has its original.
  claim if result.errors.is_empty() {
    last Scheduler.threads returned :ok(samples)
      and samples.size == @records().size
      and every sample in samples {
        any thread in @records() { sample.id == thread.id and sample.mask == thread.original }
      }
  }

  // Nothing is moved after that.
  claim if result.errors.is_empty() {
    after Scheduler.set_mask returned _ { Scheduler.threads called }
  }

  var restored = Restored {}
  for _ in 0..max_restore_passes {
    @scan() catch e { restored.errors.push_unique(e) }
    earlier_moves = restored.moves.size
    @restore_known(edit restored)
    if restored.moves.size == earlier_moves { return restored }
    _ = tasks.uncanceled(forever, () => tasks.sleep(restore_pause))
  }

  restored.errors.push(SystemError { message: "new threads keep starting with corefit's pins" })
  restored
}
