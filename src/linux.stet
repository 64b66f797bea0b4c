// The real Scheduler, which reads /proc and calls sched_setaffinity.
import io
import system { Disk }
import ./cpus { CpuSet }
import ./procfs
import ./scheduler { IdleTimes, ProcessTime, Sample, Scheduler, SystemError, ThreadId, Tid }
import ./syscalls { Syscalls }

pub type Process { main_thread: ThreadId }

fn task_folder(pid: Tid, tid: Tid) -> Path { "/proc/{pid}/task/{tid}" }

// io.read would hand each file to a helper thread, which costs several times as much as the read,
// and adds to the queueing that's being measured.
fn read_blocking(path: Path) -> List<u8> {
  file = io.open(path)
  var contents = List.filled(2048, u8(0))
  loop {
    size = match Disk.read_at(file.handle, 0, edit contents) {
      :ok(size) => size
      :failed(reason) => fail file.error(reason)
    }

    if size < contents.size { return contents[..size] }
    contents.grow_by(contents.size, 0)
  }
}

fn unreadable(error: io.Error) -> SystemError {
  SystemError { message: "can't read {error.unquoted()}" }
}

// Returns none if the thread no longer exists. That can show as several different errors, depending
// on when it went, so this looks at its folder instead.
fn read_task_file(pid: Tid, tid: Tid, name: Str) -> List<u8>? {
  read_blocking("{task_folder(pid, tid)}/{name}") catch e {
    if is_missing(task_folder(pid, tid)) { return none }
    fail unreadable(e)
  }
}

// A lookup fails if the whole process goes partway through it, and then a second one finds nothing.
fn is_missing(path: Path) -> Bool {
  exists = io.exists(path) catch _ {
    io.exists(path) catch e { fail unreadable(e) }
  }

  not exists
}

fn malformed(tid: Tid, name: Str) -> SystemError {
  SystemError { message: "can't make sense of the {name} file of thread {tid}" }
}

fn read_stat(pid: Tid, tid: Tid) -> procfs.Stat? {
  procfs.parse_stat(try read_task_file(pid, tid, "stat")) else fail malformed(tid, "stat")
}

// A thread's start is counted from this. Some ways of mounting /proc hide it.
fn read_boot_time() -> MonotonicTime? {
  contents = read_blocking("/proc/uptime") catch _ { return none }
  Clock.monotonic() - try procfs.parse_uptime(contents)
}

// Linux rounds both figures down, so this is up to two ticks late, and never early. A container may
// give its own uptime, which would put the start in the future.
fn start_time(stat: procfs.Stat, booted_at: MonotonicTime?, now: MonotonicTime) -> MonotonicTime? {
  started_at = (try booted_at) + procfs.tick * (stat.started + 1)
  if started_at - now > procfs.tick * 2 { none } else { started_at }
}

fn read_thread(pid: Tid, tid: Tid, booted_at: MonotonicTime?) -> Sample? {
  claim if succeeds and result is some(sample) { sample.id.tid == tid }

  stat = try read_stat(pid, tid)
  if stat.has_exited() { return none }
  schedstat = try read_task_file(pid, tid, "schedstat")
  read_at = Clock.monotonic()
  status = try read_task_file(pid, tid, "status")
  Sample {
    id: ThreadId { tid, started: stat.started },
    started_at: start_time(stat, booted_at, read_at),
    name: stat.name,
    mask: procfs.parse_mask(status) else fail malformed(tid, "status"),
    counters: procfs.parse_schedstat(schedstat) else fail malformed(tid, "schedstat"),
    is_runnable: stat.state == 'R',
    last_cpu: stat.last_cpu,
    read_at,
  }
}

pub fn Process.find(pid: Tid) -> Process {
  claim if succeeds { result.main_thread.tid == pid }

  missing = SystemError { message: "there's no process {pid}" }
  stat = read_stat(pid, pid) else fail missing
  status = read_task_file(pid, pid, "status") else fail missing
  owner = procfs.parse_process_id(status) else fail malformed(pid, "status")
  if owner != pid {
    fail SystemError { message: "{pid} is a thread of process {owner}" }
  }

  Process { main_thread: ThreadId { tid: pid, started: stat.started } }
}

// The main thread counts until the whole process has gone, even if it exits before the others.
fn Process.has(self, thread: ThreadId) -> Bool {
  // The thread is in this process's folder, and isn't a later one with the same id.
  claim if succeeds {
    last read_stat(pid, tid) returned stat
      and pid == @main_thread.tid
      and tid == thread.tid
      and result == (stat is some(found) and found.started == thread.started)
  }

  read_stat(@main_thread.tid, thread.tid)?.started == thread.started
}

fn Process.list_threads(self) -> List<Tid> {
  names = io.list_names("/proc/{@main_thread.tid}/task") catch e {
    if not @has(@main_thread) { return [] }
    fail SystemError { message: "can't list {e.unquoted()}" }
  }

  names.filter_map(name => Tid.of(try name.to_int()))
}

// Only threads that come and go faster than they can be read would need this many.
const max_listings = 20

// A thread that exits before it's read may have started another, which has inherited its mask. So
// this lists the threads again until none gets away, and only reads those that are new.
fn Process.read_threads(self, known: [Tid]) -> List<Sample> {
  claim if succeeds { result.all_distinct(sample => sample.id) }

  booted_at = read_boot_time()
  var found = Map<Tid, Sample>(), missed = Set<Tid>()
  for _ in 0..max_listings {
    invariant every tid, sample in found { sample.id.tid == tid }

    listed = Set.of(@list_threads())
    found.retain((tid, _) => listed.has(tid))
    for tid in listed.union(Set.of(known)) {
      invariant every each, sample in found { sample.id.tid == each }

      if found.has(tid) { continue }
      if read_thread(@main_thread.tid, tid, booted_at) is some(sample) { found[tid] = sample }
    }

    // One that's missed twice is a zombie, and this listing came after it had exited.
    missed_before = replace(edit missed, listed.filter(tid => not found.has(tid)))
    if missed_before.has_all(missed) { break }
  }

  // This comes last, to show that nothing above came from a new process with the same id.
  if not @has(@main_thread) { return [] }
  found.values().sorted_by(sample => (sample.id.started, sample.id.tid))
}

fn Process.move_thread(self, thread: ThreadId, mask: CpuSet) {
  // Linux is only asked to move this thread to this mask, and only once it's been found here.
  claim before Syscalls.set_affinity(tid, cpus) {
    last Process.has(self, thread) returned true
      and tid == thread.tid
      and cpus == mask.members.map(cpu => Int(cpu))
  }

  // A thread that's still here is moved, or else this fails.
  claim if succeeds {
    Process.has(self, thread) returned false or Syscalls.set_affinity returned _
  }

  // The system call takes a bare id, which may have been reused since the last scan.
  if not @has(thread) { return }
  Syscalls.set_affinity(thread.tid, mask.members.map(cpu => Int(cpu))) catch e {
    fail SystemError { message: "can't move thread {thread.tid} to {mask}: {e.message}" }
  }
}

fn read_process_time(pid: Tid) -> ProcessTime? {
  path: Path = "/proc/{pid}/stat"
  contents = read_blocking(path) catch e {
    if is_missing(path) { return none }
    fail unreadable(e)
  }

  read_at = Clock.monotonic()
  running = procfs.parse_running_time(contents)
    else fail SystemError { message: "can't make sense of /proc/{pid}/stat" }
  ProcessTime { running, read_at }
}

fn read_idle_times() -> IdleTimes {
  contents = read_blocking("/proc/stat") catch e { fail unreadable(e) }
  read_at = Clock.monotonic()
  by_cpu = procfs.parse_idle_times(contents)
    else fail SystemError { message: "can't make sense of /proc/stat" }
  IdleTimes { by_cpu, read_at }
}

pub Process is Scheduler {
  fn threads(self, known: [Tid]) -> Scheduler.threads {
    :ok(@read_threads(known) catch e { return :failed(e) })
  }

  fn process_time(self) -> Scheduler.process_time {
    :ok(read_process_time(@main_thread.tid) catch e { return :failed(e) })
  }

  fn idle_times(self) -> Scheduler.idle_times {
    :ok(read_idle_times() catch e { return :failed(e) })
  }

  fn set_mask(self, thread: ThreadId, mask: CpuSet) -> Scheduler.set_mask {
    claim before Process.move_thread(process, moved, to) {
      process == self and moved == thread and to == mask
    }

    claim if result is :done { Process.move_thread returned _ }

    @move_thread(thread, mask) catch e { return :failed(e) }
    :done
  }
}

// A second corefit would take this one's pins for the threads' original settings.
pub fn lock_process(pid: Tid) {
  is_locked = Syscalls.lock_process(pid) catch e {
    fail SystemError { message: "can't lock process {pid}: {e.message}" }
  }

  if not is_locked {
    fail SystemError { message: "another corefit is tuning process {pid}" }
  }
}

pub fn require_online(wanted: CpuSet) {
  listed = io.read_text("/sys/devices/system/cpu/online") catch e { fail unreadable(e) }
  online = CpuSet.read(listed.trim())
    else fail SystemError { message: "can't make sense of the list of online processors" }
  if wanted.members.first_where(cpu => not online.members.has(cpu)) is some(cpu) {
    fail SystemError { message: "processor {cpu} isn't online (this machine has {online})" }
  }
}
