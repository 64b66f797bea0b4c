// What's known about each living thread of the process. Only this module moves threads, so the
// promises about moves are kept here, whatever a planner proposes.
part moving, restoring, scanning

import tasks
import ./cpus { Cpu, CpuSet }
import ./exits { ExitedWork }
import ./lineage { Lineage }
import ./outside { OutsideLoad }
import ./records { are_carried_over, carry_over, is_as_sampled }
import ./rules { Exclusion, Rules, obeys }
import ./scheduler { Scheduler, SystemError, ThreadId }
import ./thread { Thread }

// Each scan sets the ignored threads aside, so to the planner and the verdict they're as good as
// another process's. Their records are kept, since they may be owed a setting or be renamed again.
pub type Roster {
  pub readonly threads: List<Thread> = [],  // those that aren't ignored, oldest first
  pub readonly ignored: List<Thread> = [],
  pub readonly exclusion: Exclusion,
  pub readonly scanned_at: MonotonicTime,
  pub readonly settling_time: Duration,
  pub readonly outside: OutsideLoad = OutsideLoad.new(),  // between the last two scans
  pub readonly exited: ExitedWork = ExitedWork.new(),     // between the last two scans
  lineage: Lineage = Lineage.new(),
}
  // A thread has one record, so it can't be moved under one while it's settling under another.
  claim @threads.all_distinct(thread => thread.id)
  claim @ignored.all_distinct(thread => thread.id)
  claim every thread in @threads {
    every other in @ignored { thread.id != other.id }
  }

  // The threads that are set aside are just the ignored ones.
  claim every thread in @threads { not @exclusion.covers(thread) }
  claim every thread in @ignored { @exclusion.covers(thread) }

  // Apart from scans, which the restore makes too, nothing drops a record, changes an original or
  // shortens a settling time. That includes any method that's added later.
  claim every method except [scan, restore] {
    @scanned_at == old @scanned_at
      and @settling_time == old @settling_time
      and @exclusion == old @exclusion
      and @exited.running == old @exited.running
      and @threads.size == old @threads.size
      and @ignored.size == old @ignored.size
      and (every at, thread in @threads { is_remembered((old @threads)[at], thread) })
      and every at, thread in @ignored { is_remembered((old @ignored)[at], thread) }
  }

spec fn Roster.records(self) -> [Thread] { @threads + @ignored }

spec fn is_remembered(was: Thread, now: Thread) -> Bool {
  now.id == was.id
    and now.original == was.original
    and if now.mask == was.mask {
      now.moved_at == was.moved_at
    } else {
      Scheduler.set_mask(now.id, now.mask) returned :done
        and any Clock.monotonic() returned time { now.moved_at == time }
    }
}

pub fn Roster.everyone(self) -> List<Thread> { @threads + @ignored }

pub fn Roster.has_ended(self) -> Bool { @threads.is_empty() and @ignored.is_empty() }

pub spec fn Roster.has_no_trial(self) -> Bool {
  (every thread in @threads { thread.before_trial is none })
    and every thread in @ignored { thread.before_trial is none }
}

pub fn Roster.new(settling_time: Duration, exclusion: Exclusion = Exclusion {}) -> Roster {
  // The settings that are found at the start are the originals.
  claim if succeeds {
    every thread in result.records() {
      thread.original == thread.mask and thread.before_trial is none
    }
  }

  claim if succeeds { result.has_no_trial() and result.exclusion == exclusion }

  var roster = Roster { exclusion, scanned_at: Clock.monotonic(), settling_time }
  roster.scan()
  roster
}

// From now on, the trial's threads have to settle like any others.
pub fn Roster.close_trial(edit self) {
  claim @threads == (old @threads).map(thread => Thread { ..thread, before_trial: none })
  claim @ignored == (old @ignored).map(thread => Thread { ..thread, before_trial: none })

  for edit thread in @threads { thread.before_trial = none }
  for edit thread in @ignored { thread.before_trial = none }
}
