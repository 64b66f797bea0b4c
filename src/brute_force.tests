// Compares the planner with every way to put five drawn threads on three processors.
import ./cpus { Cpu }
import ./groups
import ./packing {
  Passes, Positions, TestCpu, Twentieths, capacity, drawn_rules, listed, planned, work_on,
}
import ./rules { Rules }
import ./thread { Row, make_threads, share }
import ./usage { Share }

type RuleSet = List<Positions> where it.size <= 5
data Start { cpu: TestCpu, demand: Twentieths, is_fixed: Bool }

const positions = [0, 1, 2, 3, 4]

// What the planner is given, in the form that `planned` takes.
data Puzzle { rules: Rules, rows: List<Row>, fixed: List<Text>, outside: List<F64> }

fn Puzzle.new(take rules: Rules, starts: [Start], outside: [F64]) -> Puzzle {
  rows =
    List<Row>.filled_by(5, at => ("t{at}", F64(starts[at].demand * 5), 0.0, "{starts[at].cpu}"))
  fixed = positions.filter(at => starts[at].is_fixed).map(at => "t{at}")
  Puzzle { rules, rows, fixed, outside }
}

fn percents(loads: [Twentieths?]) -> List<F64> { loads.map(load => F64((load else 0) * 5)) }

fn Puzzle.plan(self, passes: Passes) -> List<Cpu> {
  planned(passes, @rules, @rows, @fixed, @outside)
}

fn Puzzle.current(self) -> List<Cpu> { make_threads(@rows).map(thread => thread.mask.members[0]) }

// The same threads in a lawful placement, if there is one, so that no move is forced.
fn Puzzle.placed(take self) -> Puzzle? {
  placement = planned(:rules_only, @rules, @rows) catch _ { return none }
  for at, cpu in placement { @rows[at].3 = "{cpu}" }
  self
}

fn Puzzle.lawful_placements(self) -> List<List<Cpu>> {
  (threads, current) = (make_threads(@rows), @current())
  all = List.filled_by(243, code => List.filled_by(5, at => Cpu(code / 3.pow(at) % 3)))
  all.filter(placement => {
    @rules.permit(threads, placement)
      and positions.all(at => not @fixed.has(threads[at].name) or placement[at] == current[at])
  })
}

fn Puzzle.peak(self, placement: [Cpu]) -> Int {
  work_on(@rules, @rows, placement, @outside).max() else panic("there are three processors")
}

// How far the protected threads' processors are past the headroom, squared so that an excess is
// better shared out, and then those threads' company.
fn Puzzle.strain(self, placement: [Cpu]) -> (Int, Int) {
  threads = make_threads(@rows)
  demands = groups.demands(threads)
  var totals = @outside.map(percent => Int(share(percent)))
  for at, cpu in placement { totals[cpu] += demands[at] }
  protected = positions.filter(at => @rules.protects(threads[at]))
  exposed = Set.of(protected.map(at => placement[at])).keys()
  (
    exposed.sum(cpu => max(totals[cpu] - capacity, 0).pow(2)),
    protected.sum(at => totals[placement[at]] - demands[at]),
  )
}

fn moves_between(a: [Cpu], b: [Cpu]) -> Int { positions.count(at => a[at] != b[at]) }

test "finds a placement whenever there is one, and leaves a lawful one alone" (
  starts: [Start; 5],
  apart: RuleSet,
  together: Positions?,
  any_fixed: Bool,
  outside: [Share; 3],
) {
  given = starts.map(start => Start { ..start, is_fixed: any_fixed and start.is_fixed })
  puzzle = Puzzle(drawn_rules(apart, together), given, outside.map(load => F64(load) / 100))
  lawful = puzzle.lawful_placements()
  placement = puzzle.plan(:rules_only) catch _ {
    expect lawful.is_empty()
    return
  }

  expect lawful.has(placement)
  if lawful.has(puzzle.current()) { expect placement == puzzle.current() }
}

test "relief obeys the rules, never raises the peak, and moves one thread if one is enough" (
  starts: [Start; 5],
  apart: Positions?,
  together: Positions?,
  others: [Twentieths?; 3],
) {
  puzzle =
    Puzzle(drawn_rules(listed(apart), together), starts, percents(others)).placed() else return
  (first, after) = (puzzle.current(), puzzle.plan(:headroom_only))

  lawful = puzzle.lawful_placements()
  expect lawful.has(after)
  expect puzzle.peak(after) <= puzzle.peak(first)
  fewest = lawful
    .filter(each => puzzle.peak(each) <= capacity)
    .map(each => moves_between(first, each))
    .min()
  if fewest is some(count) and count <= 1 {
    expect moves_between(first, after) == count and puzzle.peak(after) <= capacity
  }
}

test "a repair obeys the rules, moves no extra threads, and has no better slot for those it moves" (
  starts: [Start; 5],
  apart: RuleSet,
  together: Positions?,
  is_protected: [Bool; 5],
  others: [Twentieths?; 3],
) {
  given = starts.map(start => Start { ..start, is_fixed: start.is_fixed and start.cpu == 0 })
  puzzle = Puzzle(drawn_rules(apart, together, is_protected), given, percents(others))
  plain = puzzle.plan(:rules_only) catch _ { return }
  (current, after) = (puzzle.current(), puzzle.plan(:repair))

  lawful = puzzle.lawful_placements()
  expect lawful.has(after)
  expect moves_between(current, after) <= moves_between(current, plain)
  expect puzzle.strain(after) <= puzzle.strain(plain)
  for other in lawful {
    if moves_between(after, other) == 1
        and moves_between(current, other) <= moves_between(current, after) {
      expect puzzle.strain(after) <= puzzle.strain(other)
    }
  }
}

test "a trial obeys the rules, never adds strain, and takes any one move that restores the headroom" (
  starts: [Start; 5],
  apart: RuleSet,
  together: Positions?,
  is_protected: [Bool; 5],
  others: [Twentieths?; 3],
) {
  rules = drawn_rules(apart, together, is_protected)
  var puzzle = Puzzle(rules, starts, percents(others)).placed() else return

  // Each thread queues for 1 point. That's part of its demand, unless it's light.
  puzzle.rows = puzzle.rows.map(((name, demand, _, mask)) => {
    (name, if demand < 10 { demand } else { demand - 1 }, 1.0, mask)
  })

  (first, after) = (puzzle.current(), puzzle.plan(:trial))
  lawful = puzzle.lawful_placements()
  expect lawful.has(after)
  expect puzzle.strain(after) <= puzzle.strain(first)
  if lawful.any(other => moves_between(first, other) == 1 and puzzle.strain(other).0 == 0) {
    expect puzzle.strain(after).0 == 0
  }
}
