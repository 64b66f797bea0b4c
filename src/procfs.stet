// Parses /proc/stat, /proc/uptime, /proc/PID/stat and the files in /proc/PID/task/TID, which
// proc(5) describes.
import ./cpus { Cpu, CpuSet }
import ./scheduler { Counters }

pub data Stat { name: Text, state: u8, started: Size, last_cpu: Cpu }

pub fn Stat.has_exited(self) -> Bool { @state is 'Z' | 'X' }

// A thread's name may hold any bytes, including spaces and parentheses.
pub fn parse_stat(contents: [u8]) -> Stat? {
  (_, after_id) = contents.cut('(')
  (name, after_name) = (try after_id).cut_last(')')
  fields = (try after_name).words().list()
  [state] = try fields.first() else return none
  started = try (try fields.get(19)).parse_digits(10)
  last_cpu = try Cpu.of(try (try fields.get(36)).parse_digits(10))
  Stat { name: name.utf8_lossy(), state, started: try Size.of(started), last_cpu }
}

fn parse_nanoseconds(field: [u8]) -> Size? { Size.of((try field.to_u64()) / 1000) }

pub fn parse_schedstat(contents: [u8]) -> Counters? {
  [running, queued, ..] = contents.words().list() else return none
  Counters { running: try parse_nanoseconds(running), queued: try parse_nanoseconds(queued) }
}

fn status_field(contents: [u8], label: Str) -> Text? {
  for line in contents.split('\n') {
    if line.strip_prefix(label) is some(value) { return value.trim().utf8_lossy() }
  }

  none
}

// Unlike sched_getaffinity, this includes offline processors, so a setting can be restored whole.
pub fn parse_mask(status: [u8]) -> CpuSet? {
  CpuSet.read(try status_field(status, "Cpus_allowed_list:"))
}

pub fn parse_process_id(status: [u8]) -> Int? { (try status_field(status, "Tgid:")).to_int() }

// /proc counts in hundredths of a second, whatever the kernel's own tick is.
pub const tick = 10ms

pub fn parse_uptime(contents: [u8]) -> Duration? {
  (seconds, hundredths) = contents.cut(' ').0.cut('.')
  1s * (try seconds.parse_digits(10)) + tick * try (try hundredths).parse_digits(10)
}

fn parse_ticks(field: [u8]) -> Size? {
  Size.of(try (try field.parse_digits(10)).checked_mul(tick.micros()))
}

// The user and system times in a stat file. Linux only samples which is which, but their sum is
// exact, apart from the rounding.
pub fn parse_running_time(contents: [u8]) -> Size? {
  fields = (try contents.cut_last(')').1).words().list()
  Size.of((try parse_ticks(try fields.get(11))) + (try parse_ticks(try fields.get(12))))
}

// Linux times idleness exactly, but only samples the kinds of work at each tick, which can miss or
// double a thread that works in frames. A processor that's waiting for a disk is idle too.
pub fn parse_idle_times(contents: [u8]) -> Map<Cpu, Size>? {
  var times = Map<Cpu, Size>()
  for line in contents.split('\n') {
    rest = line.strip_prefix("cpu") else continue
    if rest.starts_with(" ") { continue }  // This is the total.
    [number, _, _, _, idle, iowait, ..] = rest.words().list() else return none
    cpu = try Cpu.of(try number.parse_digits(10))
    times[cpu] = try Size.of((try parse_ticks(idle)) + (try parse_ticks(iowait)))
  }

  times
}
