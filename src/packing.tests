import ./rules { make_rules }
import ./scheduler { ThreadId }
import ./usage { Usage }

// Each thread is given as its name, its demand in percent and its mask.
fn make_threads(rows: [(Str, Int, Str)]) -> List<Thread> {
  List.filled_by(rows.size, at => {
    (name, percent, mask) = rows[at]
    Thread {
      id: ThreadId { tid: at + 1, started: at },
      name,
      mask: cpus.cpu_set(mask),
      original: cpus.cpu_set("0-7"),
      usage: Usage { running: percent * 100 },
      last_cpu: cpus.cpu_set(mask).members[0],
    }
  })
}

// The outside loads are in percent, and any that are left out are 0.
fn loads(rules: Rules, outside: [Int] = []) -> List<Share> {
  List.filled_by(rules.allowed.members.size, slot => (outside.get(slot) else 0) * 100)
}

fn packed(
  rules: Rules,
  rows: [(Str, Int, Str)],
  fixed: [Str] = [],
  outside: [Int] = [],
) -> List<Cpu> {
  pack(rules, make_threads(rows), loads(rules, outside), thread => fixed.has(thread.name))
    .placement()
}

test "unplaced threads are spread over the allowed processors, heaviest first" {
  expect packed(make_rules("2,5"), [("a", 30, "0-7"), ("b", 70, "0"), ("c", 30, "2,5")])
    == [5, 2, 5]
}

test "together rules that overlap make one group, which stays where most of it is" {
  rules = make_rules("0-3", together: ["a,b", "b,c"])
  expect packed(rules, [("a", 1, "0"), ("b", 1, "3"), ("c", 1, "3")]) == [3, 3, 3]
}

test "of two threads that have to part, the newer moves unless it's fixed" {
  rules = make_rules("0-2", apart: ["a,b,c"])
  rows = [("a", 9, "0"), ("b", 9, "1"), ("c", 9, "0")]
  expect packed(rules, rows) == [0, 1, 2]
  expect packed(rules, rows, fixed: ["c"]) == [2, 1, 0]
  expect packed(rules, rows, fixed: ["a", "c"]) fails :fixed_threads
}

test "a thread makes way when nothing else meets the rules" {
  rules = make_rules("0-1", apart: ["a,c", "b,c"])
  rows = [("a", 9, "0"), ("b", 9, "1"), ("c", 9, "0-1")]
  expect packed(rules, rows) == [0, 0, 1]
  expect packed(rules, rows, fixed: ["b"]) == [1, 1, 0]
}

test "a thread that the rules move goes where there's least outside load" {
  rows = [("a", 9, "0"), ("b", 9, "0"), ("c", 9, "0-3")]
  expect packed(make_rules("0-3", apart: ["a,b"]), rows, outside: [90, 50, 30, 25]) == [0, 3, 2]

  rules = make_rules("0-1", together: ["a,b"])
  expect packed(rules, [("a", 9, "0"), ("b", 9, "1")], outside: [90, 0]) == [1, 1]
}

test "rules that can't be met are explained" {
  rows = [("a", 9, "0"), ("b", 9, "0"), ("c", 9, "0")]
  expect packed(make_rules("0-1", apart: ["*"]), rows, fixed: ["a", "b"]) fails :crowded(_, 3)
  expect packed(
    make_rules("0-2", apart: ["a,c"], together: ["a,b", "b,c"]),
    rows,
  ) fails :contradiction(_)
  expect packed(make_rules("0-1", apart: ["a,b", "b,c", "a,c"]), rows) fails :unsolvable
}

type Position = Int where 0 <= it < 5
type Positions = List<Position> where 2 <= it.size <= 3
type RuleSet = List<Positions> where it.size <= 5
type TestCpu = Int where 0 <= it <= 3
type Twentieths = Int where 1 <= it <= 20
data Start { cpu: TestCpu, demand: Twentieths, is_fixed: Bool }

fn rules_from(apart: RuleSet, together: RuleSet) -> Rules {
  as_rule = [apart, together].map(set => {
    set.map(positions => rules.Rule { selectors: positions.map(at => :id(at + 1)) })
  })

  Rules { allowed: cpus.cpu_set("0-2"), apart: as_rule[0], together: as_rule[1] }
}

fn threads_from(starts: [Start]) -> List<Thread> {
  masks: [Str] = ["0", "1", "2", "3"]
  make_threads(starts.map(start => ("t", start.demand * 5, masks[start.cpu])))
}

// Tries every way to put five threads on three processors.
fn lawful_placements(rules: Rules, starts: [Start]) -> List<List<Cpu>> {
  threads = threads_from(starts)
  all = List.filled_by(243, code => List.filled_by(5, at => Cpu(code / 3.pow(at) % 3)))
  all.filter(placement => {
    rules.permit(threads, placement)
      and [0, 1, 2, 3, 4].all(at => not starts[at].is_fixed or placement[at] == starts[at].cpu)
  })
}

test "finds a placement whenever there is one, and leaves a lawful one alone" (
  starts: [Start; 5],
  apart: RuleSet,
  together: Positions?,
  any_fixed: Bool,
  outside: [Share; 3],
) {
  rules = rules_from(apart, if together is some(rule) { [rule] } else { [] })
  given = starts.map(start => Start { ..start, is_fixed: any_fixed and start.is_fixed })
  lawful = lawful_placements(rules, given)
  threads = threads_from(given)
  packing = pack(rules, threads, outside, thread => given[thread.id.tid - 1].is_fixed) catch _ {
    expect lawful.is_empty()
    return
  }

  expect lawful.has(packing.placement())
  current = given.map(start => Cpu(start.cpu))
  if lawful.has(current) { expect packing.placement() == current }
}

const capacity = 8000

fn relieved(
  rules: Rules,
  rows: [(Str, Int, Str)],
  fixed: [Str] = [],
  outside: [Int] = [],
) -> List<Cpu> {
  threads = make_threads(rows)
  var packing = pack(rules, threads, loads(rules, outside), thread => fixed.has(thread.name))
  packing.relieve(capacity)
  packing.placement()
}

test "an uneven placement that leaves its headroom isn't touched" {
  expect relieved(make_rules("0-1"), [("a", 40, "0"), ("b", 40, "0")]) == [0, 0]
  expect relieved(make_rules("0-1"), [("a", 40, "0"), ("b", 41, "0")]) == [1, 0]
}

test "one thread moves in place of several" {
  rows = [("a", 10, "0"), ("b", 10, "0"), ("c", 30, "0"), ("d", 50, "0"), ("e", 40, "1")]
  expect relieved(make_rules("0-1"), rows) == [0, 0, 1, 0, 1]
  expect relieved(make_rules("0-1"), rows, fixed: ["c"]) == [1, 1, 0, 0, 1]
  expect relieved(make_rules("0-1", apart: ["c,e"]), rows, fixed: ["e"]) == [1, 1, 0, 0, 1]
}

test "idle threads aren't moved, even from a full processor" {
  rows = [("hog", 100, "0"), ("idle", 0, "0"), ("light", 5, "0")]
  expect relieved(make_rules("0-1"), rows) == [1, 0, 0]
  expect relieved(make_rules("0-1"), rows, fixed: ["hog"]) == [0, 0, 1]
}

test "outside load counts against the headroom" {
  rows = [("a", 60, "0")]
  expect relieved(make_rules("0-2"), rows, outside: [20, 10, 0]) == [0]
  expect relieved(make_rules("0-2"), rows, outside: [21, 10, 0]) == [2]
  expect relieved(make_rules("0-2"), rows, outside: [40, 40, 90]) == [0]
  expect relieved(make_rules("0-2"), rows, fixed: ["a"], outside: [100]) == [0]
}

test "idle threads aren't moved to escape outside load, however many are together" {
  rules = make_rules("0-1", together: ["idle"])
  count = each(1, 300)
  expect relieved(rules, List.filled(count, ("idle", 0, "0")), outside: [100]).all(cpu => cpu == 0)
}

test "two threads trade places when neither can move alone" {
  rows = [("a", 50, "0"), ("b", 50, "0"), ("c", 30, "1"), ("d", 25, "1")]
  expect relieved(make_rules("0-1", apart: ["a,c", "b,d"]), rows) == [1, 0, 0, 1]
}

test "a thread is sent on to make room for another" {
  rows = [("a", 70, "0"), ("b", 70, "0"), ("c", 40, "1"), ("d", 40, "2")]
  expect relieved(make_rules("0-2"), rows) == [1, 0, 2, 2]
}

test "an overload that can't be avoided is shared out" {
  placement = relieved(make_rules("0-2"), List.filled(9, ("hog", 100, "0")))
  expect [0, 1, 2].all(cpu => placement.count(each => each == cpu) == 3)
}

test "a protected thread gets no more company just to relieve others" {
  rows = [("track", 10, "0"), ("light", 20, "1"), ("a", 50, "2"), ("b", 50, "2")]
  expect relieved(make_rules("0-2"), rows) == [0, 1, 0, 2]
  expect relieved(make_rules("0-2", protect: ["track"]), rows) == [0, 1, 1, 2]
  expect relieved(make_rules("0-2", protect: ["track,light"]), rows) == [0, 1, 2, 2]
}

test "a thread that makes room isn't sent on to a protected thread's processor" {
  rows = [("a", 70, "0"), ("b", 70, "0"), ("c", 40, "1"), ("d", 40, "2"), ("track", 5, "3")]
  expect relieved(make_rules("0-3", protect: ["track"]), rows) == [1, 0, 2, 2, 3]
}

fn peak_percent(starts: [Start], outside: [Int], placement: [Cpu]) -> Int {
  var totals = copy outside
  for at, cpu in placement { totals[cpu] += starts[at].demand * 5 }
  max(totals[0], max(totals[1], totals[2]))
}

fn moves_between(a: [Cpu], b: [Cpu]) -> Int { [0, 1, 2, 3, 4].count(at => a[at] != b[at]) }

test "relief obeys the rules, never raises the peak, and moves one thread if one is enough" (
  starts: [Start; 5],
  apart: Positions?,
  together: Positions?,
  others: [Twentieths?; 3],
) {
  outside = others.map(load => (load else 0) * 5)
  rules = rules_from(
    if apart is some(rule) { [rule] } else { [] },
    if together is some(rule) { [rule] } else { [] },
  )

  // Start from a lawful placement, so that every move is one of relief's.
  first = (pack(rules, threads_from(starts), loads(rules), _ => false).placement()) catch _ {
    return
  }

  given = List.filled_by(5, at => Start { ..starts[at], cpu: first[at] })
  var packing = pack(
    rules,
    threads_from(given),
    loads(rules, outside),
    thread => given[thread.id.tid - 1].is_fixed,
  )
  packing.relieve(capacity)
  after = packing.placement()

  lawful = lawful_placements(rules, given)
  expect lawful.has(after)
  expect peak_percent(given, outside, after) <= peak_percent(given, outside, first)
  fewest = lawful
    .filter(each => peak_percent(given, outside, each) <= 80)
    .map(each => moves_between(first, each))
    .min()
  if fewest is some(count) and count <= 1 {
    expect moves_between(first, after) == count and peak_percent(given, outside, after) <= 80
  }
}

test "a large machine's threads are spread from one processor, within their rules" {
  rules = make_rules("0-63", apart: ["track"], together: ["cam"])
  threads = make_threads(List.filled_by(1000, at => {
    (if at < 64 { "track" } else if at < 70 { "cam" } else { "pool" }, 1 + at % 7, "0")
  }))

  var packing = pack(rules, threads, loads(rules), _ => false)
  packing.relieve(capacity)
  expect rules.permit(threads, packing.placement())
  expect packing.loads.all(load => load <= capacity)
}

test "many rules that are easy to meet don't count as too hard" {
  set_time_limit(120s)
  names: [Str] = ["a", "b", "c"]
  rules = make_rules("0-255", apart: names)
  threads = make_threads(List.filled_by(768, at => (names[at % 3], 10, "0-255")))
  expect rules.permit(threads, pack(rules, threads, loads(rules), _ => false).placement())
}

fn sheltered(rules: Rules, rows: [(Str, Int, Str)], outside: [Int] = []) -> List<Cpu> {
  var packing = pack(rules, make_threads(rows), loads(rules, outside), _ => false)
  packing.shelter(capacity)
  packing.placement()
}

const headset: List<(Str, Int, Str)> = [
  ("track-left", 60, "0"),
  ("track-right", 60, "0"),
  ("cam", 5, "0"),
  ("imu", 5, "0"),
  ("map-a", 90, "0"),
  ("map-b", 90, "0"),
]

test "unplaced threads leave the protected ones their headroom, and then little company" {
  rules = make_rules("1-3", protect: ["track-*", "cam,imu"])
  [left, right, cam, imu, map_a, map_b] = sheltered(rules, headset) else panic("six threads")
  expect map_a == map_b and Set.of([left, right, map_a]).size == 3
  expect Set.of([cam, imu]) == Set.of([left, right])
}

test "--together outranks protection" {
  rules = make_rules("1-3", together: ["track-left,map-a"], protect: ["track-*", "cam,imu"])
  [left, right, cam, imu, map_a, map_b] = sheltered(rules, headset) else panic("six threads")
  expect left == map_a and right == cam == imu and Set.of([left, right, map_b]).size == 3
}

test "protected threads share a processor if that frees one for a crowd of light threads" {
  rows = List.filled_by(33, at => if at < 3 { ("track", 30, "0-2") } else { ("pool", 6, "0-2") })
  placement = sheltered(make_rules("0-2", protect: ["track"]), rows)
  expect Set.of(placement[..3]).size == 2
  expect placement[3..].all(cpu => not placement[..3].has(cpu))
}

test "outside load is company too" {
  rows = [("map", 90, "0-1"), ("track", 10, "0-1")]
  expect sheltered(make_rules("0-1", protect: ["track"]), rows, outside: [0, 10]) == [1, 0]
}

test "an idle thread that has to move keeps away from protected ones" {
  rows = [("track", 10, "0"), ("map", 90, "1"), ("idle", 0, "0-1"), ("idle", 0, "0")]
  expect sheltered(make_rules("0-1", protect: ["track"]), rows) == [0, 1, 1, 0]
}

test "protection decides which of two rivals moves, and where a split group goes" {
  rows = [("helper", 9, "0"), ("track", 50, "0"), ("map", 90, "1")]
  expect sheltered(make_rules("0-1", apart: ["helper,track"], protect: ["track"]), rows)
    == [1, 0, 1]
  expect sheltered(make_rules("0-1", together: ["helper,map"], protect: ["track"]), rows)
    == [1, 0, 1]
}

test "a rival that's settling isn't moved to make way, or forgotten" {
  rules = make_rules("0-2", apart: ["a,b"], protect: ["track"])
  threads = make_threads([("a", 5, "0"), ("b", 5, "0"), ("track", 5, "0")])
  var packing = pack(rules, threads, loads(rules), thread => thread.name == "b")
  packing.shelter(capacity)
  expect packing.placement() == [1, 0, 0]
}

fn protecting(take rules: Rules, is_protected: [Bool; 5]) -> Rules {
  tids = [1, 2, 3, 4, 5].filter(tid => is_protected[tid - 1])
  Rules {
    ..rules,
    protect: make_rules("0", protect: tids.map(tid => "{tid}").map(text => text[..])).protect,
  }
}

// The first two aims, in the ticket's words. The outside loads are in percent.
fn aims(rules: Rules, threads: [Thread], outside: [Int], placement: [Cpu]) -> (Int, Int) {
  demands = groups.demands(threads)
  var totals = outside.map(percent => percent * 100)
  for at, cpu in placement { totals[cpu] += demands[at] }
  protected = [0, 1, 2, 3, 4].filter(at => rules.protects(threads[at]))
  exposed = Set.of(protected.map(at => placement[at])).keys()
  (
    exposed.sum(cpu => max(totals[cpu] - capacity, 0).pow(2)),
    protected.sum(at => totals[placement[at]] - demands[at]),
  )
}

test "a repair obeys the rules, moves no extra threads, and has no better slot for those it moves" (
  starts: [Start; 5],
  apart: RuleSet,
  together: Positions?,
  is_protected: [Bool; 5],
  others: [Twentieths?; 3],
) {
  outside = others.map(load => (load else 0) * 5)
  rules =
    protecting(rules_from(apart, if together is some(rule) { [rule] } else { [] }), is_protected)
  given = starts.map(start => Start { ..start, is_fixed: start.is_fixed and start.cpu == 0 })
  threads = threads_from(given)
  var packing = pack(
    rules,
    threads,
    loads(rules, outside),
    thread => given[thread.id.tid - 1].is_fixed,
  ) catch _ {
    return
  }

  plain = packing.placement()
  packing.shelter(capacity)
  after = packing.placement()

  lawful = lawful_placements(rules, given)
  current = given.map(start => Cpu(start.cpu))
  expect lawful.has(after)
  expect moves_between(current, after) <= moves_between(current, plain)
  expect aims(rules, threads, outside, after) <= aims(rules, threads, outside, plain)
  for other in lawful {
    if moves_between(after, other) == 1
        and moves_between(current, other) <= moves_between(current, after) {
      expect aims(rules, threads, outside, after) <= aims(rules, threads, outside, other)
    }
  }
}

// What a trial would do.
fn planned(rules: Rules, threads: [Thread], fixed: [Int] = [], outside: [Int] = []) -> List<Cpu> {
  var packing = pack(rules, threads, loads(rules, outside), thread => fixed.has(thread.id.tid))
  packing.shelter(capacity)
  packing.rescue(capacity)
  packing.relieve(capacity)
  packing.placement()
}

// Each thread queues for 1 point, unless it's idle. That's part of its demand, unless it's light.
fn queueing_threads(rows: [(Str, Int, Str)]) -> List<Thread> {
  make_threads(rows).map(thread => {
    queued = min(thread.usage.running, 100)
    running = thread.usage.running - if thread.usage.running < 1000 { 0 } else { queued }
    Thread { ..thread, usage: Usage { running, queued } }
  })
}

test "within the headroom, it takes 1% of queueing and 5 points of company to move a thread" {
  (queued, other, placement) =
    each((100, 500, [1, 2, 1]), (99, 500, [1, 1, 1]), (100, 499, [1, 1, 1]))
  var threads = make_threads([("main", 0, "1"), ("track", 54, "1"), ("other", 0, "1")])
  threads[1].usage = Usage { running: 5400, queued }
  threads[2].usage = Usage { running: other }
  expect planned(make_rules("1-2", protect: ["track"]), threads) == placement
  expect planned(make_rules("1-2"), threads) == [1, 1, 1]
}

test "past the headroom, a protected thread is helped even if it doesn't queue" {
  rules = make_rules("0-1", protect: ["track"])
  expect planned(rules, make_threads([("track", 78, "0"), ("a", 2, "0"), ("b", 90, "1")]))
    == [0, 0, 1]
  expect planned(rules, make_threads([("track", 79, "0"), ("a", 2, "0"), ("b", 90, "1")]))
    == [0, 1, 1]
}

test "light threads leave a protected one together, if that adds up to 5 points" {
  rules = make_rules("0-1", protect: ["track"])
  rows = [("track", 50, "0"), ("idle", 0, "0"), ("a", 2, "0"), ("b", 2, "0"), ("c", 2, "0")]
  expect planned(rules, queueing_threads(rows)) == [1, 0, 0, 0, 0]
  expect planned(rules, queueing_threads(rows), fixed: [1]) == [0, 0, 1, 1, 1]
  expect planned(rules, queueing_threads(rows), fixed: [1, 3]) == [0, 0, 0, 0, 0]

  with_heavier = queueing_threads([("track", 50, "0"), ("a", 2, "0"), ("b", 10, "0")])
  expect planned(rules, with_heavier, fixed: [1]) == [0, 0, 1]
}

test "an idle thread doesn't make way for the second aim" {
  rules = make_rules("0-1", apart: ["track,rival"], protect: ["track"])
  (demand, placement) = each((0, [0, 1]), (1, [1, 0]))
  threads = queueing_threads([("track", 50, "0"), ("rival", demand, "1")])
  expect planned(rules, threads, outside: [20]) == placement
}

test "an idle protected thread leaves a full processor, so the work there isn't shared out" {
  rows = [("track", 60, "0"), ("imu", 0, "1"), ("map", 90, "1"), ("map", 90, "1")]
  expect planned(make_rules("0-1", protect: ["track,imu"]), queueing_threads(rows)) == [0, 0, 1, 1]
}

test "a protected thread takes over a processor, whose work joins the rest" {
  rows = List.filled_by(8, at => {
    if at < 2 {
      ("track", 60, "0")
    } else {
      ("map", 60, if at < 5 { "1" } else { "2" })
    }
  })

  expect planned(make_rules("0-2", protect: ["track"]), queueing_threads(rows))
    == [1, 0, 2, 2, 2, 2, 2, 2]
}

test "a little outside load doesn't make a tracker trade processors with several threads" {
  rows = [("track", 63, "0"), ("map", 100, "0"), ("map", 100, "1"), ("map", 100, "1")]
  rules = make_rules("0-1", protect: ["track"])
  expect planned(rules, queueing_threads(rows), outside: [4]) == [0, 1, 1, 1]
}

test "a trial obeys the rules, never adds strain, and takes any one move that restores the headroom" (
  starts: [Start; 5],
  apart: RuleSet,
  together: Positions?,
  is_protected: [Bool; 5],
  others: [Twentieths?; 3],
) {
  outside = others.map(load => (load else 0) * 5)
  rules =
    protecting(rules_from(apart, if together is some(rule) { [rule] } else { [] }), is_protected)

  // Start from a lawful placement, so that no move is forced.
  first = (pack(rules, threads_from(starts), loads(rules), _ => false).placement()) catch _ {
    return
  }

  given = List.filled_by(5, at => Start { ..starts[at], cpu: first[at] })
  threads =
    queueing_threads(given.map(start => ("t", start.demand * 5, ["0", "1", "2"][start.cpu])))
  after = planned(rules, threads, [1, 2, 3, 4, 5].filter(tid => given[tid - 1].is_fixed), outside)

  lawful = lawful_placements(rules, given)
  expect lawful.has(after)
  expect aims(rules, threads, outside, after) <= aims(rules, threads, outside, first)
  if lawful.any(
    other => moves_between(first, other) == 1 and aims(rules, threads, outside, other).0 == 0
  ) {
    expect aims(rules, threads, outside, after).0 == 0
  }
}

test "protected threads that don't queue still gather, if another needs that for its headroom" {
  rows = [
    ("track", 27, "0"),
    ("track", 54, "0"),
    ("track", 10, "1"),
    ("track", 10, "2"),
    ("map", 55, "1"),
    ("map", 55, "2"),
  ]
  expect planned(make_rules("0-2", protect: ["track"]), make_threads(rows)) == [1, 0, 1, 1, 2, 2]
}

test "an unprotected thread that's tried in another slot isn't moved twice in one change" {
  rows = [("a", 5, "0"), ("track", 80, "0"), ("track", 80, "0"), ("b", 5, "1"), ("track", 80, "0")]
  placement = planned(make_rules("0-2", apart: ["a"], protect: ["track"]), queueing_threads(rows))
  expect Set.of([placement[1], placement[2], placement[4]]).size == 3
}

type Demands = List<Twentieths> where it.size <= 12

test "protected threads that fit on all but one processor always get their headroom" (
  heavy: [(Twentieths, TestCpu); 2],
  light: [TestCpu; 2],
  others: Demands,
  homes: [TestCpu; 12],
) {
  masks: [Str] = ["0", "1", "2", "0-3"]
  var rows = List<(Str, Int, Str)>()
  for (demand, cpu) in heavy { rows.push(("track", demand * 3, masks[cpu])) }
  for cpu in light { rows.push(("track", 10, masks[cpu])) }
  for at, demand in others { rows.push(("map", demand * 5, masks[homes[at]])) }

  placement = planned(make_rules("0-2", protect: ["track"]), make_threads(rows))
  var totals = [0, 0, 0]
  for at, cpu in placement { totals[cpu] += rows[at].1 }
  expect placement[..4].all(cpu => totals[cpu] <= 80)
}

test "a large machine's many protected threads all get their headroom" {
  set_time_limit(120s)
  rules = make_rules("0-31", protect: ["track"])
  threads = make_threads(List.filled_by(400, at => {
    if at % 2 == 0 { ("track", 1 + at % 7, "0") } else { ("map", 10 + at % 11, "0") }
  }))

  placement = planned(rules, threads)
  var totals = List.filled(32, 0)
  for at, cpu in placement { totals[cpu] += threads[at].usage.demand() }
  for at, cpu in placement {
    expect totals[cpu] <= capacity or not rules.protects(threads[at])
  }
}

// Each thread is given as its name, its running and its queueing in tenths of a percent, and its
// mask.
fn measured_threads(rows: [(Str, Int, Int, Str)]) -> List<Thread> {
  var threads = make_threads(rows.map(((name, _, _, mask)) => (name, 0, mask)))
  for at, (_, running, queued, _) in rows {
    threads[at].usage = Usage { running: running * 10, queued: queued * 10 }
  }

  threads
}

// The figures in the next three tests were measured on real threads.
test "light threads that wake together don't get anything moved, if all the work fits" {
  (count, running, queued, held_up) = each((20, 1, 110, 5), (14, 10, 172, 143))
  trackers = [("track", 632, held_up, "1"), ("track", 634, 0, "2")]
  threads = measured_threads(trackers + List.filled(count, ("io", running, queued, "1")))
  rules = make_rules("1-2", protect: [each("track", "nothing")])
  settling: List<Int> = if each(false, true) { List.filled_by(count, at => at + 3) } else { [] }
  expect planned(rules, threads, settling) == threads.map(thread => thread.last_cpu)
}

test "light threads that wake together don't keep two trackers together" {
  rows = List.filled(2, ("track", 500, 500, "1")) + List.filled(12, ("io", 20, 114, "2"))
  placement = planned(make_rules("1-2", protect: ["track"]), measured_threads(rows))
  expect placement[0] != placement[1]
}

test "two trackers that wait for each other are parted, even if their work fits" {
  (running, queued) = each((352, 282), (500, 500))
  threads =
    measured_threads([("main", 0, 0, "1")] + List.filled(2, ("track", running, queued, "1")))
  expect planned(make_rules("1-2"), threads) == [1, 2, 1]
}

test "light threads that wait still leave a processor that's full, however little each runs" {
  rules = make_rules("0-1")
  crowd = planned(rules, measured_threads(List.filled(200, ("io", 5, 450, "0"))))
  expect crowd.count(cpu => cpu == 1) == 40

  (running, queued, cpu) = each((0, 300, 1), (5, 5, 1), (5, 4, 0))
  expect planned(rules, measured_threads([("imu", running, queued, "0")]), outside: [99]) == [cpu]
}

test "light threads leave a full processor before its tracker joins another" {
  trackers = [("track", 600, 400, "1"), ("track", 634, 0, "2")]
  threads = measured_threads(trackers + List.filled(20, ("io", 20, 300, "1")))
  expect planned(make_rules("1-2"), threads)[..2] == [1, 2]
}

test "a thread's queueing only counts beyond what light threads ran on its processor" {
  rows = [
    ("track", 600, 200, "1"),
    ("io", 50, 100, "1"),
    ("track", 600, 30, "2"),
    ("io", 70, 0, "2"),
  ]
  expect groups.demands(measured_threads(rows)) == [7500, 500, 6000, 700]
}

test "threads that never sleep are shared out, though each runs little" {
  rows = List.filled(25, ("hog", 40, 960, "0")) + [("hog", 1000, 0, "1")]
  expect planned(make_rules("0-1"), measured_threads(rows)).count(cpu => cpu == 1) == 13
}

type Queueing = Int where 0 <= it <= 20
data Worker { cpu: Position, running: Twentieths, queued: Queueing, is_slight: Bool }
type Workers = List<Worker> where it.size <= 16

// The running time and the outside load on each of three processors.
fn work_on(threads: [Thread], outside: [Int], placement: [Cpu]) -> List<Int> {
  var totals = outside.map(percent => percent * 100)
  for at, cpu in placement { totals[cpu] += threads[at].usage.running }
  totals
}

test "however threads queue, a trial keeps work that's within the headroom within it" (
  workers: Workers,
  others: [Position; 3],
  apart: Positions?,
  together: Positions?,
) {
  outside = others.map(tenths => tenths * 10)
  var room = outside.map(percent => 800 - percent * 10), rows = List<(Str, Int, Int, Str)>()
  for worker in workers {
    cpu = worker.cpu % 3
    running = min(worker.running * if worker.is_slight { 2 } else { 40 }, room[cpu])
    room[cpu] -= running
    rows.push(("t", running, min(worker.queued * 50, 1000 - running), ["0", "1", "2"][cpu]))
  }

  rules = rules_from(
    if apart is some(rule) { [rule] } else { [] },
    if together is some(rule) { [rule] } else { [] },
  )

  threads = measured_threads(rows)
  if not rules.permit(threads, threads.map(thread => thread.mask.members[0])) { return }
  placement = planned(rules, threads, outside: outside)
  expect work_on(threads, outside, placement).all(work => work <= capacity)
}

// A thread that runs for up to 4%, and two amounts of up to 40% that it might queue.
data Light { cpu: TestCpu, running: Twentieths, queued: [Twentieths; 2] }
type Lights = List<Light> where it.size <= 24

test "how long the light threads wait makes no difference to a plan" (
  starts: [Start; 5],
  lights: Lights,
  is_protected: [Bool; 5],
) {
  masks: [Str] = ["0", "1", "2", "0-3"]
  plans = [0, 1].map(which => {
    heavy = starts.map(start => ("t", start.demand * 30, 20, masks[start.cpu]))
    rest = lights.map(each => ("io", each.running * 2, each.queued[which] * 20, masks[each.cpu]))
    planned(protecting(make_rules("0-2"), is_protected), measured_threads(heavy + rest))
  })

  expect plans[0] == plans[1]
}
