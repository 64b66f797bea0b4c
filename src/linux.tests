// Reads a /proc that changes while it's being read. A scripted answer stands for what Linux said
// a moment before the files on the fake disk became true.
import system { FakeDisk }
import ./cpus { cpu_set }

with Fs, Disk, FileInfo, FileControl = FakeDisk.new()

fn add_thread(tid: Tid, state: Str = "S") {
  folder = "/proc/70/task/{tid}"
  Fs.write_file("{folder}/stat", "{tid} (track) {state} {"0 ".repeat(18)}500 0\n")
  Fs.write_file("{folder}/schedstat", "1000 1000 1\n")
  Fs.write_file("{folder}/status", "Tgid:\t70\nCpus_allowed_list:\t0-3\n")
}

fn found_tids(process: Process, known: [Tid]) -> List<Tid> {
  process.read_threads(known).map(sample => sample.id.tid)
}

test "a process that ends in the middle of a scan has just ended" {
  add_thread(70)
  process = Process.find(70)
  io.remove_tree("/proc/70")

  // Linux answers ESRCH, and not ENOENT, if it was already inside the process's folder.
  Fs.stat_path.answer_next(:failed(:other))
  expect found_tids(process, known: [70]) == []
}

test "whichever call goes wrong, a process that has gone is never an error" {
  add_thread(70)
  add_thread(71)
  process = Process.find(70)
  io.remove_tree("/proc/70")
  Fs.failing_calls = [each(0..30)]
  expect found_tids(process, known: [70, 71]) == []
  expect process.move_thread(ThreadId { tid: 71, started: 500 }, cpu_set("1")) succeeds
  expect Syscalls.set_affinity never called
}

test "whichever call goes wrong, a living thread is never taken to have gone" {
  add_thread(70)
  add_thread(71)
  process = Process.find(70)
  Fs.failing_calls = [each(0..60), each(0..2)]
  tids = found_tids(process, known: []) catch _ { return }
  expect tids == [70, 71]
}

test "a thread that hands over to a new one during a scan doesn't hide it" {
  add_thread(70)
  add_thread(72)
  process = Process.find(70)
  Fs.list.answer_next(:ok(["70", "71"]))
  expect found_tids(process, known: []) == [70, 72]
}
