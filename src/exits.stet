// Linux forgets a thread's queueing when it exits, but keeps its running time in the process's
// total. So that shows how much of the process's activity a window's measurements have missed.
import ./rules { Rules }
import ./scheduler { ProcessTime }
import ./thread { Thread }
import ./usage { one_percent, whole_cpu }

const max_running = 20 * one_percent

pub type ExitedWork {
  process_time: ProcessTime? = none,  // at the end of the last window
  pub readonly running: Int = 0,      // the share of that window of the threads that exited in it
}

pub fn ExitedWork.new() -> ExitedWork { ExitedWork {} }

// Ends one window and starts the next. `earlier` and `later` are all the living threads at the
// window's two ends. There's no process time once the process has gone.
pub fn ExitedWork.measure(edit self, now: ProcessTime?, earlier: [Thread], later: [Thread]) {
  @running = if (@process_time, now) is (some(before), some(after)) {
    running_between(before, after, earlier, later)
  } else {
    0
  }

  @process_time = now
}

// Whether a trial may be started or kept on the last window.
pub spec fn ExitedWork.allows_trials(self, rules: Rules) -> Bool {
  @running * 5 <= whole_cpu or any rule in rules.ignore { rule.selectors.has(:prefix("")) }
}

// Returns how long threads that exited ran in the last window, if that's too long for a trial.
pub fn ExitedWork.excess(self, rules: Rules) -> Int? {
  claim (result is none) == @allows_trials(rules)

  if @running <= max_running or rules.ignores_all() { return none }
  @running
}

// How long the threads that exited in a window ran in it, as a share of one processor.
fn running_between(
  before: ProcessTime,
  after: ProcessTime,
  earlier: [Thread],
  later: [Thread],
) -> Int {
  // The threads' own shares are too coarse, since thousands of them may each round down to 0.
  known = Map.of(earlier, thread => (thread.id, (thread.reading.counters.running, thread.read_at)))
  living = later.sum(thread => {
    (ran, since) = known.get(thread.id) else (0, before.read_at)
    billionths(thread.reading.counters.running - ran, thread.read_at - since)
  })

  all = billionths(after.running - before.running, after.read_at - before.read_at)
  Int(max(all - living, 0) * whole_cpu / billion)
}

const billion = 1_000_000_000

// A counter can fall at an exec.
fn billionths(micros: Int, window: Duration) -> i128 {
  if micros <= 0 or window.micros() <= 0 { return 0 }
  i128(micros) * billion / window.micros()
}
