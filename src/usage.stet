// Works out what a thread did in a window of time, from its counters at each end.
import ./scheduler { Counters }

// Time is measured in ten-thousandths of a processor.
pub const whole_cpu = 10_000
pub const one_percent = whole_cpu / 100

pub type Share = Int where 0 <= it <= whole_cpu

pub data Usage { running: Share = 0, queued: Share = 0 } where running + queued <= whole_cpu

pub fn Usage.runnable(self) -> Share { @running + @queued }

// A light thread runs for less than a tenth of the time that it isn't queued. So one that only runs
// little because it's crowded out isn't light.
pub fn Usage.is_light(self) -> Bool { @running * 10 < whole_cpu - @queued }

// Running time alone would understate the need of a thread that has to share its processor. But
// light threads that wake together all wait at once, which adds up to far more than they need. And
// the time that they run beside another thread is their demand, so it isn't that one's too.
pub fn Usage.demand(self, light_running: Size = 0) -> Share {
  if @is_light() { @running } else { @runnable() - min(@queued, light_running) }
}

pub data Reading { counters: Counters, is_runnable: Bool }

// Stands for a thread before it started.
pub const unborn = Reading { counters: Counters { running: 0, queued: 0 }, is_runnable: false }

// Linux adds a whole wait to the counter when it ends, so a window can be charged for more time
// than it had. A counter can also fall, when a thread calls exec and takes over the main thread's
// id.
pub fn share_of(before: Size, after: Size, window: Duration) -> Share {
  if after <= before { return 0 }
  if after - before >= window.micros() { return whole_cpu }
  Share(Int(i128(after - before) * whole_cpu / window.micros()))
}

pub fn between(before: Reading, after: Reading, window: Duration) -> Usage {
  // A thread that's starved, as by a real-time thread, shows no wait until it finally runs.
  if before.is_runnable and after.is_runnable and before.counters == after.counters {
    return Usage { queued: whole_cpu }
  }

  running = share_of(before.counters.running, after.counters.running, window)
  queued = share_of(before.counters.queued, after.counters.queued, window)
  Usage { running, queued: min(queued, whole_cpu - running) }
}

// Formats a share, or a sum of shares, as a percentage of one processor.
pub fn percent(amount: Int) -> Text { "{(F64(amount) / F64(one_percent)).to_fixed(1)}%" }
