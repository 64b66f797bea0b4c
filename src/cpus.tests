pub fn cpu_set(text: Str) -> CpuSet { CpuSet.read(text) else panic("not a list of processors") }

test "a list is read in any order, and printed in its shortest form" {
  expect cpu_set("5,0-2,1").members == [0, 1, 2, 5]
  expect "{cpu_set("5,0-2,1,7,8")}" == "0-2,5,7-8"
  expect cpu_set("0-8191").members.size == 8192
}

test "a malformed list is refused" {
  expect CpuSet.read(each("", "1,", "-1", "1-", "3-1", "1-2-3", "a", " 1", "8192")) is none
}

test "what's printed reads back" (cpus: List<Cpu>) {
  if CpuSet.from_list(cpus) is some(set) { expect CpuSet.read("{set}") == set }
}
