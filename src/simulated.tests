// A process on a simulated Linux machine, for the tests of the other modules.
import sim
import ./cpus { Cpu, CpuSet }
import ./scheduler {
  Counters, IdleTimes, ProcessTime, Sample, Scheduler, SystemError, ThreadId, Tid,
}

pub data FakeThread {
  id: ThreadId,
  name: Text,
  percent: Int,  // how much of a processor it wants
  mask: CpuSet,
  counters: Counters = Counters { running: 0, queued: 0 },
  waiting: Size = 0,  // a wait that hasn't ended, and so isn't in the counters yet
  ran_since_scan: Size = 0,
  spins: Bool = false,  // whether it never sleeps while it shares with another that spins
}

pub data MaskChange { thread: ThreadId, from: CpuSet, to: CpuSet, at: MonotonicTime }

// What a scan reported, and the changes that were made through the port before the next one.
pub data Scan {
  at: MonotonicTime,
  seen: List<Sample>,
  ran: Size,
  unseen: Unseen,
  changes: List<MaskChange> = [],
}

// What really happened since the scan before, and that Linux doesn't report.
pub data Unseen { ran_and_exited: Size = 0, has_exec: Bool = false }

// A thread always runs on the first processor of its mask, so threads that are left to themselves
// pile up. A processor with too much to do slows all of its threads alike.
pub shared type FakeProcess {
  pub living: List<FakeThread> = [],
  pub unlisted: List<Tid> = [],  // threads that a listing skips
  pub immovable: List<Tid> = [],
  outside_load: Map<Cpu, Int> = Map(),  // what other processes want, in percent
  starved: Set<Cpu> = Set(),            // where another process's real-time thread is running
  pub hides_load: Bool = false,         // whether the idle times can't be read
  idle: Map<Cpu, Size> = Map(),
  job_percent: Int = 0,  // the work of threads that are too short-lived for any scan to see
  pub ran: Size = 0,     // the running time of all its threads, living or not
  unseen: Unseen = Unseen {},
  pub scans: List<Scan> = [],
  pub scan_time: Duration = 0s,
  pub start_times: List<MonotonicTime> = [],  // indexed by a ThreadId's `started`
  counted_until: MonotonicTime? = none,
}

pub fn FakeProcess.new() -> FakeProcess { FakeProcess {} }

fn FakeProcess.wanted_by(self, thread: FakeThread) -> Int {
  is_spinning = thread.spins and @living.any(other => {
    other.spins and other.id != thread.id and other.mask.members[0] == thread.mask.members[0]
  })

  if is_spinning { 100 } else { thread.percent }
}

fn FakeProcess.catch_up(edit self) {
  now = Clock.monotonic()
  elapsed = (now - (@counted_until else now)).micros()
  @counted_until = now

  @ran += elapsed * @job_percent / 100
  @unseen.ran_and_exited += elapsed * @job_percent / 100
  var loads = copy @outside_load
  wanted = @living.map(thread => @wanted_by(thread))
  for at, thread in @living { loads.get_or_insert(thread.mask.members[0], 0) += wanted[at] }

  for cpu in 0..4 {
    busy = if @starved.has(cpu) { 100 } else { min(loads.get(cpu) else 0, 100) }
    @idle.get_or_insert(cpu, 0) += elapsed * (100 - busy) / 100
  }

  for at, edit thread in @living {
    if wanted[at] > 0 and @starved.has(thread.mask.members[0]) {
      thread.waiting += elapsed
      continue
    }

    thread.counters.queued += replace(edit thread.waiting, 0)
    load = max(loads.get(thread.mask.members[0]) else 0, 100)
    running = elapsed * wanted[at] / load
    thread.counters.running += running
    thread.ran_since_scan += running
    @ran += running
    thread.counters.queued += min(running * (load - 100) / 100, elapsed - running)
  }
}

pub fn FakeProcess.start(edit self, tid: Tid, name: Str, percent: Int, mask: Str = "0-3") {
  @catch_up()
  id = ThreadId { tid, started: @start_times.size }
  @start_times.push(Clock.monotonic())
  @living.push(FakeThread { id, name, percent, mask: cpus.cpu_set(mask) })
}

// Starts a thread that inherits its creator's mask.
pub fn FakeProcess.spawn(edit self, creator: Tid, tid: Tid, name: Str, percent: Int) {
  mask = @living.first_where(thread => thread.id.tid == creator)?.mask else panic("no creator")
  @start(tid, name, percent, "{mask}")
}

pub fn FakeProcess.exit(edit self, tid: Tid) {
  @catch_up()
  @unseen.ran_and_exited += @living.first_where(thread => thread.id.tid == tid)?.ran_since_scan
    else 0
  @living.retain(thread => thread.id.tid != tid)
}

// The thread replaces the program. All the others end, and it takes over the oldest one's id.
pub fn FakeProcess.exec(edit self, tid: Tid) {
  @catch_up()
  caller = @living.first_where(thread => thread.id.tid == tid) else panic("no such thread")
  @living = [FakeThread { ..caller, id: @living[0].id }]
  @unseen.has_exec = true
}

pub fn FakeProcess.set_demand(edit self, tid: Tid, percent: Int) {
  @catch_up()
  if edit @living.first_where(each => each.id.tid == tid) is some(thread) {
    thread.percent = percent
  }
}

pub fn FakeProcess.start_spinning(edit self, tid: Tid) {
  @catch_up()
  if edit @living.first_where(each => each.id.tid == tid) is some(thread) { thread.spins = true }
}

pub fn FakeProcess.set_jobs(edit self, percent: Int) {
  @catch_up()
  @job_percent = percent
}

pub fn FakeProcess.rename(edit self, tid: Tid, name: Str) {
  if edit @living.first_where(each => each.id.tid == tid) is some(thread) { thread.name = name }
}

pub fn FakeProcess.set_outside_load(edit self, cpu: Cpu, percent: Int) {
  @catch_up()
  @outside_load[cpu] = percent
}

pub fn FakeProcess.set_starved(edit self, cpu: Cpu, is_starved: Bool) {
  @catch_up()
  if is_starved { @starved.add(cpu) } else { @starved.swap_remove(cpu) }
}

// Changes a mask as the program itself might.
pub fn FakeProcess.pin(edit self, tid: Tid, mask: Str) {
  @catch_up()
  if edit @living.first_where(each => each.id.tid == tid) is some(thread) {
    thread.mask = cpus.cpu_set(mask)
  }
}

pub fn FakeProcess.masks(self) -> Text { @living.map(thread => "{thread.mask}").join(" ") }

pub FakeProcess is Scheduler {
  fn set_mask(edit self, id: ThreadId, mask: CpuSet) -> Scheduler.set_mask {
    @catch_up()
    if @immovable.has(id.tid) { return :failed(SystemError { message: "{id.tid} is stuck" }) }
    if edit @living.first_where(each => each.id == id) is some(thread) {
      change = MaskChange { thread: id, from: thread.mask, to: mask, at: Clock.monotonic() }
      if edit @scans.last() is some(scan) { scan.changes.push(change) }
      thread.mask = mask
    }

    :done
  }

  fn process_time(edit self) -> Scheduler.process_time {
    @catch_up()
    :ok(ProcessTime { running: @ran, read_at: Clock.monotonic() })
  }

  fn idle_times(edit self) -> Scheduler.idle_times {
    if @hides_load { return :failed(SystemError { message: "it's hidden" }) }
    @catch_up()
    :ok(IdleTimes { by_cpu: @idle, read_at: Clock.monotonic() })
  }

  fn threads(edit self, known: [Tid]) -> Scheduler.threads {
    if @scan_time > 0s { Sim.delay(@scan_time.ms()) }
    @catch_up()
    seen = @living.filter(thread => known.has(thread.id.tid) or not @unlisted.has(thread.id.tid))
    samples = seen.map(thread => Sample {
      id: thread.id,
      started_at: @start_times[thread.id.started],
      name: thread.name,
      mask: thread.mask,
      counters: thread.counters,
      is_runnable: thread.waiting > 0,
      last_cpu: thread.mask.members[0],
      read_at: Clock.monotonic(),
    })

    unseen = replace(edit @unseen, Unseen {})
    @scans.push(Scan { at: Clock.monotonic(), seen: samples, ran: @ran, unseen })
    for edit thread in @living { thread.ran_since_scan = 0 }
    :ok(samples)
  }
}
