// Measures outside load, which is the share of the last window that a processor spent working on
// anything but the threads that corefit tunes.
import ./cpus { Cpu, CpuSet }
import ./procfs
import ./scheduler { IdleTimes, SystemError }
import ./thread { Thread }
import ./usage { Share, share_of, whole_cpu }

// Linux gives idle time as two counters, each in whole ticks. A load that's no more than that
// counts as none, or rounding would decide between processors that are equally idle.
const rounding_micros = 2 * procfs.tick.micros()

pub type OutsideLoad {
  idle: IdleTimes? = none,  // at the end of the last window
  by_cpu: Map<Cpu, Share> = Map(),
  last_error: SystemError? = none,
}

pub fn OutsideLoad.new() -> OutsideLoad { OutsideLoad {} }

// Returns the load on each of these processors. One that couldn't be read counts as 0.
pub fn OutsideLoad.on(self, wanted: CpuSet) -> List<Share> {
  wanted.members.map(cpu => @by_cpu.get(cpu) else 0)
}

// Returns a warning if any of these processors' loads couldn't be read.
pub fn OutsideLoad.warning(self, wanted: CpuSet) -> Text? {
  cpu = try wanted.members.first_where(cpu => not @by_cpu.has(cpu))
  reason = @last_error?.message else "Linux gives no times for processor {cpu}"
  "outside load counts as 0: {reason}"
}

// Linux doesn't say where a thread did its running, so it's put down to where it last ran. If
// that's more than the processor did in all, the rest is taken off the others, in proportion to
// their loads.
fn loads_between(before: IdleTimes, after: IdleTimes, threads: [Thread]) -> Map<Cpu, Share> {
  var own = Map<Cpu, Int>()
  for thread in threads {
    own.get_or_insert(thread.last_cpu, 0) += thread.usage.running
  }

  window = after.read_at - before.read_at
  rounding = share_of(0, rounding_micros, window)
  var loads = Map<Cpu, Share>(), misplaced = 0
  for cpu, idle in after.by_cpu {
    earlier = before.by_cpu.get(cpu) else continue
    load = whole_cpu - share_of(earlier, idle, window) - (own.get(cpu) else 0)
    loads[cpu] = if load > rounding { Share(load) } else { 0 }
    if load < -rounding { misplaced -= load }
  }

  total = loads.values().sum(load => Int(load))
  for _, edit load in loads {
    rest = if misplaced < total { load * (total - misplaced) / total } else { 0 }
    load = if rest > rounding { Share(rest) } else { 0 }
  }

  loads
}

// Ends one window and starts the next. The threads have just been measured over the same window.
pub fn OutsideLoad.measure(edit self, threads: [Thread]) {
  earlier = @idle.take()
  @by_cpu = Map()
  now = scheduler.idle_times() catch e {
    @last_error = e
    return
  }

  if earlier is some(before) { @by_cpu = loads_between(before, now, threads) }
  @idle = now
}
