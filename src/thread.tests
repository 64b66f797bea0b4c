// Builds threads for the tests of the other modules.
import ./cpus { cpu_set }
import ./usage { Share, one_percent }

// A thread's name, how much it ran and queued in percent, and its mask.
pub type Row = (Text, F64, F64, Text)

pub fn share(percent: F64) -> Share {
  (percent * F64(one_percent)).round().to_int() else panic("not a share")
}

// It last ran on the first processor of its mask.
pub fn make_thread(tid: Int, row: Row) -> Thread {
  (name, running, queued, mask) = row
  Thread {
    id: ThreadId { tid, started: 0 },
    name,
    mask: cpu_set(mask),
    original: cpu_set("0-7"),
    usage: Usage { running: share(running), queued: share(queued) },
    last_cpu: cpu_set(mask).members[0],
  }
}

// Their ids count from 1.
pub fn make_threads(rows: [Row]) -> List<Thread> {
  List.filled_by(rows.size, at => make_thread(at + 1, rows[at]))
}
