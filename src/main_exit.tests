// Ends a run of the whole program in each way, and checks what it restores.
import unix { SignalKind }
import server/scenarios { HostProcess, start_command, wait, write_file }
import ./machine {
  FakeSyscalls, affinity_calls, masks_after, remove_from_proc, start_colliding_trackers,
  start_headset_with_audio, start_tuning, write_status, write_thread,
}
import ./main { on_machine, with_starved_trackers }
import ./scheduler { Scheduler }
import ./simulated { FakeProcess }
import ./syscalls { Syscalls }

with Syscalls = FakeSyscalls {}, Scheduler = FakeProcess.new()

// Returns just after the trial's moves, which the test has to write to /proc itself.
fn start_first_trial(options: Str = "") -> HostProcess {
  process = start_command("70 --cpus 2-3 {options}")
  wait(1.05s)
  process
}

// Each new thread has a pin of corefit's, and so keeps the restore going for another pass.
fn start_pinned_threads(first: Int, count: Int) {
  for tid in first..first + count {
    write_thread(tid, "helper")
    write_status(tid, "2")
    wait(10ms)
  }
}

const normal_exits: List<SignalKind> = [:int, :term, :hup, :quit, :usr1, :usr2, :xcpu]

// Signals.

test "a signal in the middle of a trial restores the threads" with scenarios {
  with_starved_trackers(() => {
    process = start_first_trial()
    write_status(71, "2")
    write_status(100, "3")
    process.signal(each(:int, :term, :hup, :usr1, :usr2, :xcpu))
    expect process.wait_for_exit(1s) == 0
    expect affinity_calls() == "71 [2]; 100 [3]; 71 [0, 1, 2, 3]; 100 [0, 1, 2, 3]"
  })
}

test "a second Ctrl-C doesn't cut the restore short" with scenarios {
  with_starved_trackers(() => {
    process = start_first_trial()
    process.signal(:int)
    start_pinned_threads(200, 30)
    process.signal(:int)
    start_pinned_threads(230, 10)
    expect process.wait_for_exit(1s) == 0
    expect affinity_calls().contains("239 [0, 1, 2, 3]")
  })
}

test "any normal exit restores and reports every thread, whichever signal follows" with scenarios {
  (first, second) = (each(normal_exits), each(normal_exits))
  is_kept = each(false, true)
  with_starved_trackers(() => {
    process = start_first_trial()
    write_thread(71, "track-left", state: "S")
    write_status(71, "2")
    write_status(100, "3")
    if is_kept { wait(1.5s) }
    expect process.stdout().contains("] kept") == is_kept

    process.signal(first)
    start_pinned_threads(200, 25)
    process.signal(second)
    start_pinned_threads(225, 5)
    expect process.wait_for_exit(1s) == 0
    expect process.stdout().contains("restored 32 threads\n")
    for tid in [71, 100, 229] { expect affinity_calls().contains("{tid} [0, 1, 2, 3]") }
  })
}

// Errors.

test "a thread that can't be moved ends the run, and the others are restored" with scenarios {
  with_starved_trackers(() => {
    write_status(100, "3")
    process = start_first_trial("--apart track-*")
    write_thread(71, "track-left", state: "S")
    write_status(71, "2")
    wait(1.5s)  // The trial is kept.
    write_status(100, "0")
    Syscalls.refused = 100
    expect process.wait_for_exit(2s) == 1
    expect process.stderr() == "corefit: can't move thread 100 to 3: Operation not permitted\n"
    expect affinity_calls() == "71 [2]; 100 [3]; 71 [0, 1, 2, 3]"
  })
}

test "a thread that can't be restored is reported" with scenarios {
  with_starved_trackers(() => {
    process = start_first_trial("--for 1.5s")
    write_status(71, "2")
    write_status(100, "3")
    Syscalls.refused = 71
    expect process.wait_for_exit(2s) == 1
    expect process.stderr()
      == "corefit: while restoring: can't move thread 71 to 0-3: Operation not permitted\n"
  })
}

test "a restore only fails to catch up with new threads if one keeps its pin" with scenarios {
  is_stuck = each(false, true)
  stuck = """
    corefit: while restoring: can't move thread 71 to 0-3: Operation not permitted
    corefit: while restoring: new threads keep starting with corefit's pins

    """
  with_starved_trackers(() => {
    process = start_first_trial()
    write_status(71, "2")
    if is_stuck { Syscalls.refused = 71 }
    process.signal(:term)
    for started in 1000..1400 {
      write_thread(200, "helper", started: started)
      write_status(200, "2")
      wait(10ms)
    }

    expect (process.wait_for_exit(1s), process.stderr())
      == if is_stuck { (1, stuck) } else { (0, "") }
  })
}

// Threads that the exit has to leave alone.

test "a new process with the same id is left alone" with scenarios {
  with_starved_trackers(() => {
    process = start_command("70 --cpus 2-3")
    wait(500ms)
    write_thread(70, "stranger", started: 900)
    expect process.wait_for_exit(1s) == 0
    expect process.stdout() == "watching 2 threads of process 70\nthe process has ended\n"
    expect affinity_calls() == ""
  })
}

// When scans fail, the restore has to go by the last good one, which is out of date.
test "an id that has changed hands since the last scan is left alone" with scenarios {
  is_ours = each(false, true)
  with_starved_trackers(() => {
    process = start_first_trial()
    write_file("/proc/70/task/71/schedstat", "")
    if is_ours {
      write_thread(100, "newcomer", started: 900)
    } else {
      // An id that another process has taken is missing from this one's folder.
      remove_from_proc("/proc/70/task/100")
    }

    expect process.wait_for_exit(2s) == 1
    expect affinity_calls() == "71 [2]; 100 [3]; 71 [0, 1, 2, 3]"
  })
}

test "an ignored thread may change its own setting, and keeps it" with scenarios {
  on_machine(() => {
    start_headset_with_audio()
    process = start_tuning("--cpus 1-2 --apart track-* --ignore audio --for 20s")
    expect masks_after(3s) == "1 1 0 2"
    Scheduler.pin(72, "0,3")
    expect masks_after(17s) == "1 1 0,3 1"
    expect process.wait_for_exit(1s) == 0
    expect not process.stdout().contains("repaired")
  })
}

test "the exit leaves a new thread on a processor where only the program has pinned one"
    with scenarios {
  name = each("audio", "track-helper", "other")
  on_machine(() => {
    start_colliding_trackers()
    process = start_tuning("--cpus 1-2 --apart track-* --ignore audio --for 9s")
    expect masks_after(3s) == "1 1 2"
    Scheduler.pin(72, "0")
    expect masks_after(2s) == "1 1 0"
    Scheduler.start(73, name, 5, mask: "0")
    expect masks_after(4s) == "1 1 1 0"
    expect process.wait_for_exit(1s) == 0
    expect process.stdout().ends_with("restored 1 thread\n  72 track-right: 0 -> 1\n")
  })
}
