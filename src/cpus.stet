// Sets of processors, written as Linux and taskset write them, such as "0-2,5".

// Linux can't be built for more than 8,192 processors.
pub type Cpu = Int where 0 <= it < 8192

// The members are in rising order, so that equal sets compare equal.
pub type CpuSet { pub readonly members: List<Cpu> } where members.size > 0

pub fn CpuSet.only(cpu: Cpu) -> CpuSet { CpuSet { members: [cpu] } }

// Returns none if there are no processors.
pub fn CpuSet.from_list(cpus: [Cpu]) -> CpuSet? {
  var members = cpus.sorted()
  members.dedup()
  if members.is_empty() { return none }
  CpuSet { members }
}

fn read_cpu(text: Str) -> Cpu? { Cpu.of(try text.parse_digits(10)) }

pub CpuSet is FromText {
  misfit = "must be a list of processors, such as 0-2,5"

  fn read(text: Str) -> CpuSet? {
    var cpus = List<Cpu>()
    for range in text.split(',') {
      (from, to) = range.cut('-')
      first = try read_cpu(from)
      last = try read_cpu(to else from)
      if last < first { return none }
      for cpu in first..=last { cpus.push(cpu) }
    }

    CpuSet.from_list(cpus)
  }
}

pub CpuSet is Shown {
  fn text(self) -> Text {
    var ranges = List<Text>(), first = @members[0]
    for at, cpu in @members {
      next = @members.get(at + 1)
      if next is some(following) and following == cpu + 1 { continue }
      ranges.push(if first == cpu { "{cpu}" } else { "{first}-{cpu}" })
      if next is some(following) { first = following }
    }

    ranges.join(",")
  }
}
