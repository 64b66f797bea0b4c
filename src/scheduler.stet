// What corefit needs from the operating system, for one process. linux.stet provides it.
import tasks
import ./cpus { Cpu, CpuSet }

// The id of a process or a thread. Linux never hands out a larger one.
pub type Tid = Int where 1 <= it <= 1 << 22

// Linux reuses thread ids, so it takes the start time too to identify a thread.
pub data ThreadId { tid: Tid, started: Size }

// A thread's totals since it started, in microseconds.
pub data Counters { running: Size, queued: Size }

pub data Sample {
  id: ThreadId,
  started_at: MonotonicTime?,  // if Linux says
  name: Text,
  mask: CpuSet,  // the processors that it may run on
  counters: Counters,
  is_runnable: Bool,  // whether it's running or queued right now
  last_cpu: Cpu,      // where it last ran
  read_at: MonotonicTime,
}

// How long each online processor has been idle in all, in microseconds.
pub data IdleTimes { by_cpu: Map<Cpu, Size>, read_at: MonotonicTime }

// How long all of the process's threads have run, including those that have exited, in
// microseconds.
pub data ProcessTime { running: Size, read_at: MonotonicTime }

pub data SystemError { message: Text }

pub port Scheduler {
  // Returns the living threads, oldest first, and so nothing once the process has ended. A listing
  // can skip a thread while others exit, so those in `known` are also looked up one by one.
  threads(known: [Tid]) within forever -> ok(List<Sample>) | failed(SystemError)
    claim if result is :ok(samples) { samples.all_distinct(sample => sample.id) }

  // Returns none once the process has gone.
  process_time() within forever -> ok(ProcessTime?) | failed(SystemError)

  idle_times() within forever -> ok(IdleTimes) | failed(SystemError)

  // Sets the processors that a thread may run on. It does nothing if the thread has exited.
  set_mask(thread: ThreadId, mask: CpuSet) within forever -> done | failed(SystemError)
}

// A scan always runs to its end, since settings are restored after a signal has canceled the work.
pub fn scan(known: [Tid]) -> List<Sample> {
  claim if succeeds { result.all_distinct(sample => sample.id) }

  match tasks.uncanceled(forever, () => Scheduler.threads(known)) {
    :ok(samples) => samples
    :failed(error) => fail error
    :timed_out | :canceled | :malformed => fail SystemError { message: "can't list the threads" }
  }
}

// These two are parts of a scan, so they run to their ends too.
pub fn process_time() -> ProcessTime? {
  match tasks.uncanceled(forever, () => Scheduler.process_time()) {
    :ok(time) => time
    :failed(error) => fail error
    :timed_out | :canceled | :malformed => {
      fail SystemError { message: "can't read the process's running time" }
    }
  }
}

pub fn idle_times() -> IdleTimes {
  match tasks.uncanceled(forever, () => Scheduler.idle_times()) {
    :ok(times) => times
    :failed(error) => fail error
    :timed_out | :canceled | :malformed => fail SystemError { message: "can't read the idle times" }
  }
}

// So does a move, so that it's always known where each thread is.
pub fn set_mask(thread: ThreadId, mask: CpuSet) {
  match tasks.uncanceled(forever, () => Scheduler.set_mask(thread, mask)) {
    :done => {}
    :failed(error) => fail error
    :timed_out | :canceled | :malformed => {
      fail SystemError { message: "can't move thread {thread.tid}" }
    }
  }
}
