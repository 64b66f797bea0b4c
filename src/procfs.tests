const after_name = " R 1 1 1 0 -1 4194304 148 0 0 0 0 0 0 0 20 0 1 0 17742 2990080 424"
  + " 18446744073709551615 1 1 1 0 0 0 0 0 0 0 0 0 17 3 0 0 0 0 0\n"

test "a name can hold what separates the fields" {
  name = each("track", "a) Z (b", "", "two\nlines")
  expect parse_stat("95 ({name}){after_name}")
    == Stat { name, state: 'R', started: 17742, last_cpu: 3 }
}

test "a name that was cut in the middle of a character is still read" {
  expect parse_stat(concat(["95 (cam", [0xc3], ")", after_name]))?.started == 17742
}

test "times are read as microseconds" {
  expect parse_schedstat("478783996 18446744073709551615 122\n")
    == Counters { running: 478_783, queued: 18_446_744_073_709_551 }
}

test "a process's running time is its user and system times, without its children's" {
  expect parse_running_time("95 (a) 1 (b) R 1 1 1 0 -1 4194304 148 0 0 0 700 31 55 66 20")
    == 7_310_000
}

expect parse_uptime("526.08 1800.77\n") == 526_080ms

test "fields of the status file are found by their whole label" {
  status = "Name:\tTgid: 3\nTgid:\t95\nCpus_allowed:\tb\nCpus_allowed_list:\t0-1,3\n"
  expect parse_process_id(status) == 95
  expect parse_mask(status)?.members == [0, 1, 3]
}

test "each online processor's idle time includes its waits for a disk" {
  contents =
    "cpu  9 0 9 507 3 0 9 0 0 0\ncpu0 4 0 4 500 3 0 4 0 0 0\ncpu12 5 0 5 7 0 0 5 0 0 0\nintr 1\n"
  expect parse_idle_times(contents)?.keys() == [0, 12]
  expect parse_idle_times(contents)?.values() == [5_030_000, 70_000]
}

test "a file that's cut short is refused" {
  expect parse_stat(each("", "95 (track", "95 (track) R 1 1")) is none
  expect parse_schedstat("12") is none
  expect parse_running_time("95 (track) R 1 1") is none
  expect parse_idle_times("cpu0 4 0 4 500") is none
  expect parse_mask("Name:\ttrack\n") is none
}

test "no contents make a parser panic" (contents: List<u8>) {
  _ = (parse_stat(contents), parse_schedstat(contents), parse_mask(contents))
  _ = (
    parse_idle_times(concat(["cpu", contents])),
    parse_running_time(contents),
    parse_uptime(contents),
  )
}
