import ./thread { make_threads }

fn read_rule(text: Str) -> Rule { Rule.read(text) else panic("not a rule") }

pub fn make_rules(
  allowed: Str,
  apart: [Str] = [],
  together: [Str] = [],
  protect: [Str] = [],
  ignore: [Str] = [],
) -> Rules {
  Rules {
    allowed: cpus.cpu_set(allowed),
    apart: apart.map(read_rule),
    together: together.map(read_rule),
    protect: protect.map(read_rule),
    ignore: ignore.map(read_rule),
  }
}

fn named(names: [Str]) -> List<Thread> {
  make_threads(names.map(name => ("{name}", 0.0, 0.0, "0")))
}

test "a rule covers threads by id, whole name or prefix" {
  rule = read_rule("1,imu,track-*")
  threads = named(["main", "imu", "imu2", "track-", "track-left", "backtrack-1", "1"])
  expect threads.map(thread => rule.covers(thread)) == [true, true, false, true, true, false, false]
  expect "{rule}" == "1,imu,track-*"
}

test "a rule that could never match is refused" {
  expect Rule.read(each("", "a,", "0", "99999999", "*left", "a**", "sixteen-bytes-xx")) is none
  expect Rule.read("fifteen-bytes-x,fifteen-bytes-x*,*") is not none
}

test "a placement has to obey every rule" {
  rules = make_rules("1-3", apart: ["track-*"], together: ["cam,imu"])
  threads = named(["track-left", "cam", "track-right", "imu"])
  expect rules.permit(threads, [1, 1, 2, 1])
  expect not rules.permit(threads, [2, 1, 2, 1])
  expect not rules.permit(threads, [1, 1, 2, 3])
  expect not rules.permit(threads, [0, 1, 2, 1])
  expect not rules.permit(threads, [1, 1, 2])
}

test "a thread that a rule names twice isn't kept apart from itself" {
  expect make_rules("0", apart: ["imu,1"]).permit(named(["imu"]), [0])
}

test "selectors that match nothing are found" {
  rules = make_rules("0-1", apart: ["imu,trak*"], together: ["1,9"])
  expect rules.unmatched_selectors(named(["imu"])) == [:prefix("trak"), :id(9)]
}

test "a thread is ignored if it matches an --ignore, and no other rule" {
  rules = make_rules("0", apart: ["a1"], together: ["2"], protect: ["a3*"], ignore: ["a*", "5"])
  threads = named(["a1", "a2", "a3", "a4", "b5", "b6"])
  expect threads.map(thread => rules.exclusion().covers(thread))
    == [false, false, false, true, true, false]
}
