// What's known about each living thread of the process.
import ./cpus { CpuSet }
import ./scheduler { Sample, ThreadId }
import ./usage { Reading, Usage }

pub data Thread {
  id: ThreadId,
  name: Text,
  mask: CpuSet,
  reading: Reading = usage.unborn,
  usage: Usage = Usage {},  // between the last two scans
}

pub type Roster {
  pub readonly threads: List<Thread> = [],  // oldest first
  scanned_at: MonotonicTime,
}

pub fn Roster.new() -> Roster {
  var roster = Roster { scanned_at: Clock.monotonic() }
  roster.scan()
  roster
}

fn updated(thread: Thread, sample: Sample, window: Duration) -> Thread {
  reading = Reading { counters: sample.counters, is_runnable: sample.is_runnable }
  Thread {
    ..thread,
    name: sample.name,
    mask: sample.mask,
    reading,
    usage: usage.between(thread.reading, reading, window),
  }
}

fn newcomer(sample: Sample) -> Thread {
  Thread { id: sample.id, name: sample.name, mask: sample.mask }
}

// Ends one window of measurement, and starts the next.
pub fn Roster.scan(edit self) {
  now = Clock.monotonic()
  samples = scheduler.scan(@threads.map(thread => thread.id.tid))
  known = Map.of(@threads, thread => (thread.id, thread))
  @threads = samples.map(sample => {
    updated(known.get(sample.id) else newcomer(sample), sample, now - @scanned_at)
  })

  @scanned_at = now
}
