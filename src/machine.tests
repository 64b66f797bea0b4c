// A simulated machine for the tests of the whole program, whose /proc holds ordinary files. The
// process that they tune has the id 70.
import glue
import io
import sim
import server/scenarios { HostProcess, main_host, start_command, wait, write_file }
import ./scheduler { Counters, Scheduler }
import ./simulated { FakeProcess }
import ./syscalls { Syscalls }

// It can't write to the simulated /proc, so a test that goes on after a move does that itself.
pub shared type FakeSyscalls { pub refused: Int? = none }

pub FakeSyscalls is Syscalls {
  fn set_affinity(self, tid: Int, _cpus: [Int]) fails glue.LibraryError {
    if @refused == tid {
      fail glue.LibraryError { message: "Operation not permitted" }
    }
  }

  fn lock_process(self, _pid: Int) -> Bool fails glue.LibraryError { true }
}

with Syscalls = FakeSyscalls {}, Scheduler = FakeProcess.new()

pub fn affinity_calls() -> Text {
  Syscalls.set_affinity.calls.map(call => "{call.args.tid} {call.args.cpus}").join("; ")
}

// A thread in state R whose counters stand still is starved, and so is queued all of the time.
pub fn write_thread(tid: Int, name: Str, state: Str = "R", started: Int = 500, cpu: Int = 0) {
  folder = "/proc/70/task/{tid}"
  fields = "{state} {"0 ".repeat(18)}{started} {"0 ".repeat(16)}{cpu} 0"
  write_file("{folder}/stat", "{tid} ({name}) {fields}\n")
  write_file("{folder}/schedstat", "1000 1000 1\n")
  write_status(tid, "0-3")
}

pub fn write_status(tid: Int, mask: Str, process: Int = 70) {
  groups = "1000 ".repeat(900)  // This makes the file larger than the first buffer.
  write_file(
    "/proc/70/task/{tid}/status",
    "Tgid:\t{process}\nGroups:\t{groups}\nCpus_allowed_list:\t{mask}\n",
  )
}

pub fn write_counters(tid: Int, counters: Counters) {
  contents = "{counters.running * 1000} {counters.queued * 1000} 1\n"
  write_file("/proc/70/task/{tid}/schedstat", contents)
}

pub fn write_idle_times(micros: [Int]) {
  var contents = ""
  for cpu, idle in micros { contents.add("cpu{cpu} 0 0 0 {idle / 10_000} 0 0 0 0 0 0\n") }
  write_file("/proc/stat", contents)
}

// A third of the process's running time is in the kernel.
fn write_process_time(micros: Int) {
  ticks = micros / 10_000
  times = "{ticks - ticks / 3} {ticks / 3}"
  write_file(
    "/proc/70/stat",
    "70 (main) S {"0 ".repeat(10)}{times} {"0 ".repeat(6)}500 {"0 ".repeat(17)}\n",
  )
}

pub fn remove_from_proc(path: Path) {
  main_host().run_function(() => io.remove_tree(path) catch e { panic("{e}") })
}

// What follows runs main on a FakeProcess, whose queueing depends on where its threads are put.
// main can't see that fake, so these carry moves to it, and write its state to /proc.

pub const tick = 100ms

fn write_living_threads() {
  for sample in scheduler.scan([]) {
    tid = sample.id.tid
    write_thread(tid, sample.name, state: "S", cpu: sample.last_cpu)
    write_counters(tid, sample.counters)
    write_status(tid, "{sample.mask}")
  }

  write_process_time(Scheduler.ran)
  write_idle_times(scheduler.idle_times().by_cpu.values().map(idle => Int(idle)))
}

pub fn start_tuning(options: Str) -> HostProcess {
  sim.set_max_delay(0ms)
  write_living_threads()
  process = start_command("70 {options}")
  wait(1ms)
  process
}

// Returns the threads' masks at the end. corefit scans on a tick, so /proc is written a millisecond
// before each one, and any moves are made a millisecond after it.
pub fn masks_after(time: Duration) -> Text {
  for _ in 0..time.ms() / tick.ms() {
    done = Syscalls.set_affinity.calls.size
    wait(tick - 2ms)
    write_living_threads()
    wait(2ms)
    for call in Syscalls.set_affinity.calls[done..] {
      Scheduler.pin(call.args.tid, call.args.cpus.map(cpu => "{cpu}").join(","))
    }
  }

  Scheduler.masks()
}

// The processes that several tests start.

pub fn start_colliding_pair(percent: Int) {
  Scheduler.start(70, "left", percent, mask: "1")
  Scheduler.start(71, "right", percent, mask: "1")
}

pub fn start_colliding_trackers(second: Str = "track-right") {
  Scheduler.start(70, "main", 0, mask: "1")
  Scheduler.start(71, "track-left", 63, mask: "1")
  Scheduler.start(72, second, 63, mask: "1")
}

// The trackers have a processor each, and the mapping threads are on the ones that are given.
pub fn start_headset(mapping_cpus: [Str]) {
  Scheduler.start(70, "main", 0, mask: "3")
  Scheduler.start(71, "track-left", 63, mask: "1")
  Scheduler.start(72, "track-right", 63, mask: "2")
  for at, mask in mapping_cpus { Scheduler.start(73 + at, "mapping", 60, mask) }
}

// The trackers collide on processor 1, and the audio thread has pinned itself elsewhere.
pub fn start_headset_with_audio(audio_cpu: Str = "0") {
  Scheduler.start(70, "main", 0, mask: "1")
  Scheduler.start(71, "track-left", 63, mask: "1")
  Scheduler.start(72, "audio", 40, mask: audio_cpu)
  Scheduler.start(73, "track-right", 63, mask: "1")
}

// Two threads collide on processor 1, and track is free to start jobs anywhere.
pub fn start_job_runner(job_percent: Int) {
  Scheduler.start(70, "track", 1)
  Scheduler.start(71, "left", 60, mask: "1")
  Scheduler.start(72, "right", 60, mask: "1")
  Scheduler.set_jobs(job_percent)
}

// The process's time comes in steps of 10 ms, so the figure can be a point out.
pub fn jobs_ran(figure: Str) -> Text {
  "threads that exited ran for {figure} of a processor, and their queueing can't be measured"
}
