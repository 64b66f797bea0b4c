// Parses the files in /proc/PID/task/TID, which proc(5) describes.
import ./cpus { CpuSet }
import ./scheduler { Counters }

pub data Stat { name: Text, state: u8, started: Size }

pub fn Stat.has_exited(self) -> Bool { @state is 'Z' | 'X' }

// A thread's name may hold any bytes, including spaces and parentheses.
pub fn parse_stat(contents: [u8]) -> Stat? {
  (_, after_id) = contents.cut('(')
  (name, after_name) = (try after_id).cut_last(')')
  fields = (try after_name).words().list()
  [state] = try fields.first() else return none
  started = try (try fields.get(19)).parse_digits(10)
  Stat { name: name.utf8_lossy(), state, started: try Size.of(started) }
}

fn parse_nanoseconds(field: [u8]) -> Size? { Size.of((try field.to_u64()) / 1000) }

pub fn parse_schedstat(contents: [u8]) -> Counters? {
  [running, queued, ..] = contents.words().list() else return none
  Counters { running: try parse_nanoseconds(running), queued: try parse_nanoseconds(queued) }
}

fn status_field(contents: [u8], label: Str) -> Text? {
  for line in contents.split('\n') {
    if line.strip_prefix(label) is some(value) { return value.trim().utf8_lossy() }
  }

  none
}

// Unlike sched_getaffinity, this includes offline processors, so a setting can be restored whole.
pub fn parse_mask(status: [u8]) -> CpuSet? {
  CpuSet.read(try status_field(status, "Cpus_allowed_list:"))
}

pub fn parse_process_id(status: [u8]) -> Int? { (try status_field(status, "Tgid:")).to_int() }
