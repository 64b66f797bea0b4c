// Reads a /proc that changes while it's being read. A scripted answer stands for what Linux said
// a moment before the files on the fake disk became true.
import sim
import system { FakeDisk }
import ./cpus { cpu_set }

with Fs, Disk, FileInfo, FileControl = FakeDisk.new()

fn add_thread(tid: Tid, state: Str = "S") {
  folder = "/proc/70/task/{tid}"
  Fs.write_file("{folder}/stat", "{tid} (track) {state} {"0 ".repeat(18)}500 {"0 ".repeat(17)}\n")
  Fs.write_file("{folder}/schedstat", "1000 1000 1\n")
  Fs.write_file("{folder}/status", "Tgid:\t70\nCpus_allowed_list:\t0-3\n")
}

fn found_tids(process: Process, known: [Tid]) -> List<Tid> {
  process.read_threads(known).map(sample => sample.id.tid)
}

test "a process that ends in the middle of a scan has just ended" {
  add_thread(70)
  process = Process.find(70)
  io.remove_tree("/proc/70")

  // Linux answers ESRCH, and not ENOENT, if it was already inside the process's folder.
  Fs.stat_path.answer_next(:failed(:other))
  expect found_tids(process, known: [70]) == []
}

test "whichever call goes wrong, a process that has gone is never an error" {
  add_thread(70)
  add_thread(71)
  process = Process.find(70)
  io.remove_tree("/proc/70")
  Fs.failing_calls = [each(0..30)]
  expect found_tids(process, known: [70, 71]) == []
  expect read_process_time(70) is none
  expect process.move_thread(ThreadId { tid: 71, started: 500 }, cpu_set("1")) succeeds
  expect Syscalls.set_affinity never called
}

test "whichever call goes wrong, a living thread is never taken to have gone" {
  add_thread(70)
  add_thread(71)
  process = Process.find(70)
  Fs.failing_calls = [each(0..60), each(0..2)]
  tids = found_tids(process, known: []) catch _ { return }
  expect tids == [70, 71]
}

test "a thread that hands over to a new one during a scan doesn't hide it" {
  add_thread(70)
  add_thread(72)
  process = Process.find(70)
  Fs.list.answer_next(:ok(["70", "71"]))
  expect found_tids(process, known: []) == [70, 72]
}

// How a listing is out of date. The thread that it shows has since handed over to a new one.
data Handover { is_zombie: Bool, is_known: Bool, skips_older: Bool }

type Handovers = List<Handover> where it.size <= 10

test "however the threads change during a scan, it finds just those that are left" (
  handovers: Handovers,
  has_main_exited: Bool,
) {
  add_thread(70, state: if has_main_exited { "Z" } else { "S" })
  add_thread(71)
  add_thread(200)
  process = Process.find(70)
  var known: List<Tid> = [71]
  for at, handover in handovers {
    tid = 100 + at
    if handover.is_zombie { add_thread(tid, state: "Z") }
    if handover.is_known { known.push(tid) }
    older: List<Text> = if handover.skips_older { ["70"] } else { ["70", "71"] }
    Fs.list.answer_next(:ok(older + ["{tid}"]))
  }

  expect found_tids(process, known) == if has_main_exited { [71, 200] } else { [70, 71, 200] }
}

test "a known thread is found even if the listing skips it" {
  add_thread(70)
  add_thread(71)
  process = Process.find(70)
  Fs.list.answer_next(:ok(["70"]))
  expect found_tids(process, known: [71]) == [70, 71]
}

test "a thread's start is worked out from the uptime, unless that's missing or too short" {
  sim.set_max_delay(0ms)
  (uptime, age) = each<(Str?, Duration?)>(("7.50 9.00", 2490ms), ("4.00 9.00", none), (none, none))
  add_thread(70)
  if uptime is some(text) { Fs.write_file("/proc/uptime", text) }
  [sample] = Process.find(70).read_threads([]) else panic("one thread")
  expect sample.started_at.map(time => sample.read_at - time) == age
}
