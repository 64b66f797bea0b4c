// Tests the planner on chosen threads and drawn ones. brute_force.tests has more.
import ./rules { Rule, make_rules }
import ./thread { Row, make_threads, share }

pub const capacity = 8000

// Which passes follow `pack`.
pub type Passes = rules_only | headroom_only | repair | trial

// The outside loads are in percent, and any that are left out are 0.
fn outside_loads(rules: Rules, outside: [F64]) -> List<Share> {
  List.filled_by(rules.allowed.members.size, slot => share(outside.get(slot) else 0))
}

// `fixed` names the threads that may not move.
pub fn planned(
  passes: Passes,
  rules: Rules,
  rows: [Row],
  fixed: [Text] = [],
  outside: [F64] = [],
) -> List<Cpu> {
  loads = outside_loads(rules, outside)
  var packing = pack(rules, make_threads(rows), loads, thread => fixed.has(thread.name))
  if passes is :repair | :trial { packing.steer_forced_moves(capacity) }
  if passes is :trial { packing.move_for_protection(capacity) }
  if passes is :headroom_only | :trial { packing.move_for_headroom(capacity) }
  packing.placement()
}

// The running time and the outside load on each allowed processor. They have to count from 0.
pub fn work_on(rules: Rules, rows: [Row], placement: [Cpu], outside: [F64] = []) -> List<Int> {
  var totals = outside_loads(rules, outside).map(load => Int(load))
  for at, (_, running, _, _) in rows { totals[placement[at]] += share(running) }
  totals
}

pub type Position = Int where 0 <= it < 5
pub type Positions = List<Position> where 2 <= it.size <= 3
pub type TestCpu = Int where 0 <= it <= 3
pub type Twentieths = Int where 1 <= it <= 20

// The last leaves a thread unplaced.
const drawn_masks: List<Text> = ["0", "1", "2", "0-3"]

pub fn listed(rule: Positions?) -> List<Positions> {
  if rule is some(only) { [only] } else { [] }
}

fn rule_for(positions: [Position]) -> Rule { Rule { selectors: positions.map(at => :id(at + 1)) } }

// Rules for processors 0 to 2, which name the first five threads by their positions.
pub fn drawn_rules(
  apart: [Positions] = [],
  together: Positions? = none,
  is_protected: [Bool] = [],
) -> Rules {
  protected = List.filled_by(is_protected.size, at => Position(at)).filter(at => is_protected[at])
  Rules {
    allowed: cpus.cpu_set("0-2"),
    apart: apart.map(positions => rule_for(positions)),
    together: listed(together).map(positions => rule_for(positions)),
    protect: protected.map(at => rule_for([at])),
  }
}

const headset: List<Row> = [
  ("track-left", 60, 0, "0"),
  ("track-right", 60, 0, "0"),
  ("cam", 5, 0, "0"),
  ("imu", 5, 0, "0"),
  ("map-a", 90, 0, "0"),
  ("map-b", 90, 0, "0"),
]

// Obeying the rules.

test "unplaced threads are spread over the allowed processors, heaviest first" {
  expect planned(:rules_only, make_rules("2,5"), [
    ("a", 30, 0, "0-7"),
    ("b", 70, 0, "0"),
    ("c", 30, 0, "2,5"),
  ]) == [5, 2, 5]
}

test "together rules that overlap make one group, which stays where most of it is" {
  rules = make_rules("0-3", together: ["a,b", "b,c"])
  expect planned(:rules_only, rules, [("a", 1, 0, "0"), ("b", 1, 0, "3"), ("c", 1, 0, "3")])
    == [3, 3, 3]
}

test "of two threads that have to part, the newer moves unless it's fixed" {
  rules = make_rules("0-2", apart: ["a,b,c"])
  rows: List<Row> = [("a", 9, 0, "0"), ("b", 9, 0, "1"), ("c", 9, 0, "0")]
  expect planned(:rules_only, rules, rows) == [0, 1, 2]
  expect planned(:rules_only, rules, rows, fixed: ["c"]) == [2, 1, 0]
  expect planned(:rules_only, rules, rows, fixed: ["a", "c"]) fails :fixed_threads
}

test "a thread makes way when nothing else meets the rules" {
  rules = make_rules("0-1", apart: ["a,c", "b,c"])
  rows: List<Row> = [("a", 9, 0, "0"), ("b", 9, 0, "1"), ("c", 9, 0, "0-1")]
  expect planned(:rules_only, rules, rows) == [0, 0, 1]
  expect planned(:rules_only, rules, rows, fixed: ["b"]) == [1, 1, 0]
}

test "a thread that the rules move goes where there's least outside load" {
  rows: List<Row> = [("a", 9, 0, "0"), ("b", 9, 0, "0"), ("c", 9, 0, "0-3")]
  expect planned(:rules_only, make_rules("0-3", apart: ["a,b"]), rows, outside: [90, 50, 30, 25])
    == [0, 3, 2]

  rules = make_rules("0-1", together: ["a,b"])
  expect planned(:rules_only, rules, [("a", 9, 0, "0"), ("b", 9, 0, "1")], outside: [90, 0])
    == [1, 1]
}

test "rules that can't be met are explained" {
  rows: List<Row> = [("a", 9, 0, "0"), ("b", 9, 0, "0"), ("c", 9, 0, "0")]
  all_apart = make_rules("0-1", apart: ["*"])
  expect planned(:rules_only, all_apart, rows, fixed: ["a", "b"]) fails :crowded(_, 3)
  at_odds = make_rules("0-2", apart: ["a,c"], together: ["a,b", "b,c"])
  expect planned(:rules_only, at_odds, rows) fails :contradiction(_)
  triangle = make_rules("0-1", apart: ["a,b", "b,c", "a,c"])
  expect planned(:rules_only, triangle, rows) fails :unsolvable
}

test "many rules that are easy to meet don't count as too hard" {
  set_time_limit(120s)
  names: [Str] = ["a", "b", "c"]
  rules = make_rules("0-255", apart: names)
  rows: List<Row> = List.filled_by(768, at => (names[at % 3], 10, 0, "0-255"))
  expect rules.permit(make_threads(rows), planned(:rules_only, rules, rows))
}

// Moving threads for the headroom.

test "an uneven placement that leaves its headroom isn't touched" {
  expect planned(:headroom_only, make_rules("0-1"), [("a", 40, 0, "0"), ("b", 40, 0, "0")])
    == [0, 0]
  expect planned(:headroom_only, make_rules("0-1"), [("a", 40, 0, "0"), ("b", 41, 0, "0")])
    == [1, 0]
}

test "one thread moves in place of several" {
  rows: List<Row> = [
    ("a", 10, 0, "0"),
    ("b", 10, 0, "0"),
    ("c", 30, 0, "0"),
    ("d", 50, 0, "0"),
    ("e", 40, 0, "1"),
  ]
  expect planned(:headroom_only, make_rules("0-1"), rows) == [0, 0, 1, 0, 1]
  expect planned(:headroom_only, make_rules("0-1"), rows, fixed: ["c"]) == [1, 1, 0, 0, 1]
  expect planned(:headroom_only, make_rules("0-1", apart: ["c,e"]), rows, fixed: ["e"])
    == [1, 1, 0, 0, 1]
}

test "idle threads aren't moved, even from a full processor" {
  rows: List<Row> = [("hog", 100, 0, "0"), ("idle", 0, 0, "0"), ("light", 5, 0, "0")]
  expect planned(:headroom_only, make_rules("0-1"), rows) == [1, 0, 0]
  expect planned(:headroom_only, make_rules("0-1"), rows, fixed: ["hog"]) == [0, 0, 1]
}

test "outside load counts against the headroom" {
  rows: List<Row> = [("a", 60, 0, "0")]
  expect planned(:headroom_only, make_rules("0-2"), rows, outside: [20, 10, 0]) == [0]
  expect planned(:headroom_only, make_rules("0-2"), rows, outside: [21, 10, 0]) == [2]
  expect planned(:headroom_only, make_rules("0-2"), rows, outside: [40, 40, 90]) == [0]
  expect planned(:headroom_only, make_rules("0-2"), rows, fixed: ["a"], outside: [100]) == [0]
}

test "idle threads aren't moved to escape outside load, however many are together" {
  rules = make_rules("0-1", together: ["idle"])
  count = each(1, 300)
  expect planned(:headroom_only, rules, List.filled(count, ("idle", 0, 0, "0")), outside: [100])
    .all(cpu => cpu == 0)
}

test "two threads trade places when neither can move alone" {
  rows: List<Row> = [("a", 50, 0, "0"), ("b", 50, 0, "0"), ("c", 30, 0, "1"), ("d", 25, 0, "1")]
  expect planned(:headroom_only, make_rules("0-1", apart: ["a,c", "b,d"]), rows) == [1, 0, 0, 1]
}

test "a thread is sent on to make room for another" {
  rows: List<Row> = [("a", 70, 0, "0"), ("b", 70, 0, "0"), ("c", 40, 0, "1"), ("d", 40, 0, "2")]
  expect planned(:headroom_only, make_rules("0-2"), rows) == [1, 0, 2, 2]
}

test "an overload that can't be avoided is shared out" {
  placement = planned(:headroom_only, make_rules("0-2"), List.filled(9, ("hog", 100, 0, "0")))
  expect [0, 1, 2].all(cpu => placement.count(each => each == cpu) == 3)
}

test "a protected thread gets no more company just to relieve others" {
  rows: List<Row> = [
    ("track", 10, 0, "0"),
    ("light", 20, 0, "1"),
    ("a", 50, 0, "2"),
    ("b", 50, 0, "2"),
  ]
  expect planned(:headroom_only, make_rules("0-2"), rows) == [0, 1, 0, 2]
  expect planned(:headroom_only, make_rules("0-2", protect: ["track"]), rows) == [0, 1, 1, 2]
  expect planned(:headroom_only, make_rules("0-2", protect: ["track,light"]), rows) == [0, 1, 2, 2]
}

test "a thread that makes room isn't sent on to a protected thread's processor" {
  rows: List<Row> = [
    ("a", 70, 0, "0"),
    ("b", 70, 0, "0"),
    ("c", 40, 0, "1"),
    ("d", 40, 0, "2"),
    ("track", 5, 0, "3"),
  ]
  expect planned(:headroom_only, make_rules("0-3", protect: ["track"]), rows) == [1, 0, 2, 2, 3]
}

test "a large machine's threads are spread from one processor, within their rules" {
  rules = make_rules("0-63", apart: ["track"], together: ["cam"])
  rows: List<Row> = List.filled_by(1000, at => {
    (if at < 64 { "track" } else if at < 70 { "cam" } else { "pool" }, F64(1 + at % 7), 0, "0")
  })

  placement = planned(:headroom_only, rules, rows)
  expect rules.permit(make_threads(rows), placement)
  expect work_on(rules, rows, placement).all(work => work <= capacity)
}

// Steering the threads that have to move anyway.

test "unplaced threads leave the protected ones their headroom, and then little company" {
  rules = make_rules("1-3", protect: ["track-*", "cam,imu"])
  [left, right, cam, imu, map_a, map_b] = planned(:repair, rules, headset) else panic("six threads")
  expect map_a == map_b and Set.of([left, right, map_a]).size == 3
  expect Set.of([cam, imu]) == Set.of([left, right])
}

test "--together outranks protection" {
  rules = make_rules("1-3", together: ["track-left,map-a"], protect: ["track-*", "cam,imu"])
  [left, right, cam, imu, map_a, map_b] = planned(:repair, rules, headset) else panic("six threads")
  expect left == map_a and right == cam == imu and Set.of([left, right, map_b]).size == 3
}

test "protected threads share a processor if that frees one for a crowd of light threads" {
  rows: List<Row> =
    List.filled_by(33, at => if at < 3 { ("track", 30, 0, "0-2") } else { ("pool", 6, 0, "0-2") })
  placement = planned(:repair, make_rules("0-2", protect: ["track"]), rows)
  expect Set.of(placement[..3]).size == 2
  expect placement[3..].all(cpu => not placement[..3].has(cpu))
}

test "outside load is company too" {
  rows: List<Row> = [("map", 90, 0, "0-1"), ("track", 10, 0, "0-1")]
  expect planned(:repair, make_rules("0-1", protect: ["track"]), rows, outside: [0, 10]) == [1, 0]
}

test "an idle thread that has to move keeps away from protected ones" {
  rows: List<Row> = [
    ("track", 10, 0, "0"),
    ("map", 90, 0, "1"),
    ("idle", 0, 0, "0-1"),
    ("idle", 0, 0, "0"),
  ]
  expect planned(:repair, make_rules("0-1", protect: ["track"]), rows) == [0, 1, 1, 0]
}

test "protection decides which of two rivals moves, and where a split group goes" {
  rows: List<Row> = [("helper", 9, 0, "0"), ("track", 50, 0, "0"), ("map", 90, 0, "1")]
  expect planned(:repair, make_rules("0-1", apart: ["helper,track"], protect: ["track"]), rows)
    == [1, 0, 1]
  expect planned(:repair, make_rules("0-1", together: ["helper,map"], protect: ["track"]), rows)
    == [1, 0, 1]
}

test "a rival that's settling isn't moved to make way, or forgotten" {
  rules = make_rules("0-2", apart: ["a,b"], protect: ["track"])
  rows: List<Row> = [("a", 5, 0, "0"), ("b", 5, 0, "0"), ("track", 5, 0, "0")]
  expect planned(:repair, rules, rows, fixed: ["b"]) == [1, 0, 0]
}

// Moving threads for protection.

test "within the headroom, it takes 1% of queueing and 5 points of company to move a thread" {
  (queued, other, placement) =
    each((1.0, 5.0, [1, 2, 1]), (0.99, 5.0, [1, 1, 1]), (1.0, 4.99, [1, 1, 1]))
  rows: List<Row> = [("main", 0, 0, "1"), ("track", 54, queued, "1"), ("other", other, 0, "1")]
  expect planned(:trial, make_rules("1-2", protect: ["track"]), rows) == placement
  expect planned(:trial, make_rules("1-2"), rows) == [1, 1, 1]
}

test "past the headroom, a protected thread is helped even if it doesn't queue" {
  (running, placement) = each((78.0, [0, 0, 1]), (79.0, [0, 1, 1]))
  rows: List<Row> = [("track", running, 0, "0"), ("a", 2, 0, "0"), ("b", 90, 0, "1")]
  expect planned(:trial, make_rules("0-1", protect: ["track"]), rows) == placement
}

test "light threads leave a protected one together, if that adds up to 5 points" {
  rules = make_rules("0-1", protect: ["track"])
  rows: List<Row> = [
    ("track", 49, 1, "0"),
    ("idle", 0, 0, "0"),
    ("a", 2, 1, "0"),
    ("b", 2, 1, "0"),
    ("c", 2, 1, "0"),
  ]
  expect planned(:trial, rules, rows) == [1, 0, 0, 0, 0]
  expect planned(:trial, rules, rows, fixed: ["track"]) == [0, 0, 1, 1, 1]
  expect planned(:trial, rules, rows, fixed: ["track", "a"]) == [0, 0, 0, 0, 0]

  with_heavier: List<Row> = [("track", 49, 1, "0"), ("a", 2, 1, "0"), ("b", 9, 1, "0")]
  expect planned(:trial, rules, with_heavier, fixed: ["track"]) == [0, 0, 1]
}

test "an idle thread doesn't make way to lessen a protected thread's company" {
  rules = make_rules("0-1", apart: ["track,rival"], protect: ["track"])
  (percent, placement) = each((0.0, [0, 1]), (1.0, [1, 0]))
  rows: List<Row> = [("track", 49, 1, "0"), ("rival", percent, percent, "1")]
  expect planned(:trial, rules, rows, outside: [20]) == placement
}

test "an idle protected thread leaves a full processor, so the work there isn't shared out" {
  rows: List<Row> = [
    ("track", 59, 1, "0"),
    ("imu", 0, 0, "1"),
    ("map", 89, 1, "1"),
    ("map", 89, 1, "1"),
  ]
  expect planned(:trial, make_rules("0-1", protect: ["track,imu"]), rows) == [0, 0, 1, 1]
}

test "a protected thread takes over a processor, whose work joins the rest" {
  rows: List<Row> = List.filled_by(8, at => {
    if at < 2 {
      ("track", 59, 1, "0")
    } else {
      ("map", 59, 1, if at < 5 { "1" } else { "2" })
    }
  })

  expect planned(:trial, make_rules("0-2", protect: ["track"]), rows) == [1, 0, 2, 2, 2, 2, 2, 2]
}

test "a little outside load doesn't make a tracker trade processors with several threads" {
  rows: List<Row> = [
    ("track", 62, 1, "0"),
    ("map", 99, 1, "0"),
    ("map", 99, 1, "1"),
    ("map", 99, 1, "1"),
  ]
  expect planned(:trial, make_rules("0-1", protect: ["track"]), rows, outside: [4]) == [0, 1, 1, 1]
}

test "protected threads that don't queue still gather, if another needs that for its headroom" {
  rows: List<Row> = [
    ("track", 27, 0, "0"),
    ("track", 54, 0, "0"),
    ("track", 10, 0, "1"),
    ("track", 10, 0, "2"),
    ("map", 55, 0, "1"),
    ("map", 55, 0, "2"),
  ]
  expect planned(:trial, make_rules("0-2", protect: ["track"]), rows) == [1, 0, 1, 1, 2, 2]
}

test "an unprotected thread that's tried in another slot isn't moved twice in one change" {
  rows: List<Row> = [
    ("a", 5, 1, "0"),
    ("track", 79, 1, "0"),
    ("track", 79, 1, "0"),
    ("b", 5, 1, "1"),
    ("track", 79, 1, "0"),
  ]
  placement = planned(:trial, make_rules("0-2", apart: ["a"], protect: ["track"]), rows)
  expect Set.of([placement[1], placement[2], placement[4]]).size == 3
}

test "a processor that swaps one thread for another of equal demand doesn't count as changed" {
  rules = make_rules("0-2", apart: ["a,b", "a,c"], protect: ["track"])
  rows: List<Row> = [
    ("track", 60.5, 0, "0"),
    ("a", 20, 0, "0"),
    ("track", 60, 0, "1"),
    ("b", 15, 5, "1"),
    ("c", 0, 0, "2"),
  ]
  expect planned(:trial, rules, rows, fixed: ["track", "c"]) == [0, 1, 1, 2, 2]
}

type Demands = List<Twentieths> where it.size <= 12

test "protected threads that fit on all but one processor always get their headroom" (
  heavy: [(Twentieths, TestCpu); 2],
  light: [TestCpu; 2],
  others: Demands,
  homes: [TestCpu; 12],
) {
  var rows = List<Row>()
  for (demand, cpu) in heavy { rows.push(("track", F64(demand * 3), 0, drawn_masks[cpu])) }
  for cpu in light { rows.push(("track", 10, 0, drawn_masks[cpu])) }
  for at, demand in others {
    rows.push(("map", F64(demand * 5), 0, drawn_masks[homes[at]]))
  }

  rules = make_rules("0-2", protect: ["track"])
  placement = planned(:trial, rules, rows)
  work = work_on(rules, rows, placement)
  expect placement[..4].all(cpu => work[cpu] <= capacity)
}

test "a large machine's many protected threads all get their headroom" {
  set_time_limit(120s)
  rules = make_rules("0-31", protect: ["track"])
  rows: List<Row> = List.filled_by(400, at => {
    if at % 2 == 0 {
      ("track", F64(1 + at % 7), 0, "0")
    } else {
      ("map", F64(10 + at % 11), 0, "0")
    }
  })

  placement = planned(:trial, rules, rows)
  work = work_on(rules, rows, placement)
  for at in 0..400 by 2 { expect work[placement[at]] <= capacity }
}

// Light threads. The figures in the next three tests were measured on real threads.

test "light threads that wake together don't get anything moved, if all the work fits" {
  (count, running, queued, held_up) = each((20, 0.1, 11.0, 0.5), (14, 1.0, 17.2, 14.3))
  var rows: List<Row> = [("track", 63.2, held_up, "1"), ("track", 63.4, 0, "2")]
  rows.grow_by(count, ("io", running, queued, "1"))
  rules = make_rules("1-2", protect: [each("track", "nothing")])
  expect planned(:trial, rules, rows, fixed: [each("nothing", "io")])
    == make_threads(rows).map(thread => thread.last_cpu)
}

test "light threads that wake together don't keep two trackers together" {
  var rows: List<Row> = List.filled(2, ("track", 50, 50, "1"))
  rows.grow_by(12, ("io", 2, 11.4, "2"))
  placement = planned(:trial, make_rules("1-2", protect: ["track"]), rows)
  expect placement[0] != placement[1]
}

test "two trackers that wait for each other are parted, even if their work fits" {
  (running, queued) = each((35.2, 28.2), (50.0, 50.0))
  tracker: Row = ("track", running, queued, "1")
  expect planned(:trial, make_rules("1-2"), [("main", 0, 0, "1"), tracker, tracker]) == [1, 2, 1]
}

test "light threads that wait still leave a processor that's full, however little each runs" {
  rules = make_rules("0-1")
  crowd = planned(:trial, rules, List.filled(200, ("io", 0.5, 45, "0")))
  expect crowd.count(cpu => cpu == 1) == 40

  (running, queued, cpu) = each((0.0, 30.0, 1), (0.5, 0.5, 1), (0.5, 0.4, 0))
  expect planned(:trial, rules, [("imu", running, queued, "0")], outside: [99]) == [cpu]
}

test "light threads leave a full processor before its tracker joins another" {
  var rows: List<Row> = [("track", 60, 40, "1"), ("track", 63.4, 0, "2")]
  rows.grow_by(20, ("io", 2, 30, "1"))
  expect planned(:trial, make_rules("1-2"), rows)[..2] == [1, 2]
}

test "a thread's queueing only counts beyond what light threads ran on its processor" {
  rows: List<Row> = [
    ("track", 60, 20, "1"),
    ("io", 5, 10, "1"),
    ("track", 60, 3, "2"),
    ("io", 7, 0, "2"),
  ]
  expect groups.demands(make_threads(rows)) == [share(75), share(5), share(60), share(7)]
}

test "threads that never sleep are shared out, though each runs little" {
  var rows: List<Row> = List.filled(25, ("hog", 4, 96, "0"))
  rows.push(("hog", 100, 0, "1"))
  expect planned(:trial, make_rules("0-1"), rows).count(cpu => cpu == 1) == 13
}

type Queueing = Int where 0 <= it <= 20
data Worker { cpu: Position, running: Twentieths, queued: Queueing, is_slight: Bool }
type Workers = List<Worker> where it.size <= 16

test "however threads queue, a trial keeps work that's within the headroom within it" (
  workers: Workers,
  others: [Position; 3],
  apart: Positions?,
  together: Positions?,
) {
  outside = others.map(tenths => F64(tenths * 10))
  var room = outside.map(percent => 80 - percent), rows = List<Row>()
  for worker in workers {
    cpu = worker.cpu % 3
    running = min(F64(worker.running) * if worker.is_slight { 0.2 } else { 4.0 }, room[cpu])
    room[cpu] -= running
    rows.push(("t", running, min(F64(worker.queued * 5), 100 - running), "{cpu}"))
  }

  (rules, threads) = (drawn_rules(listed(apart), together), make_threads(rows))
  if not rules.permit(threads, threads.map(thread => thread.mask.members[0])) { return }
  placement = planned(:trial, rules, rows, outside: outside)
  expect work_on(rules, rows, placement, outside).all(work => work <= capacity)
}

// A thread that runs for up to 4%, and two amounts of up to 40% that it might queue.
data Light { cpu: TestCpu, running: Twentieths, queued: [Twentieths; 2] }
type Lights = List<Light> where it.size <= 24

test "how long the light threads wait makes no difference to a plan" (
  heavy: [(Twentieths, TestCpu); 5],
  lights: Lights,
  is_protected: [Bool; 5],
) {
  plans = [0, 1].map(which => {
    var rows: List<Row> = heavy.map(((demand, cpu)) => ("t", F64(demand * 3), 2, drawn_masks[cpu]))
    for light in lights {
      (running, queued) = (F64(light.running) / 5, F64(light.queued[which] * 2))
      rows.push(("io", running, queued, drawn_masks[light.cpu]))
    }

    planned(:trial, drawn_rules(is_protected: is_protected), rows)
  })

  expect plans[0] == plans[1]
}
