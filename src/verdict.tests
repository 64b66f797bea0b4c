import ./rules { make_rules }
import ./thread { make_thread }

// Each thread is given as its id, its name and its queueing in percent. None goes quiet.
fn queueing_at(rows: [(Int, Str, F64)]) -> List<Thread> {
  rows.map(((tid, name, queued)) => make_thread(tid, (name, 0, queued, "0")))
}

fn judged(rules: Rules, before: [Thread], after: [Thread]) -> Verdict {
  judge(rules, before, after, ExitedWork.new(), spinners: Set())
}

test is_improvement {
  1000, 900  => true
  1000, 901  => false
  1000, 1000 => false
  0, 0       => false
}

// The harm, said without the totals. A thread's later usage is none if it exited.
test "a trial only succeeds if it helped some thread that's still at work" (
  rows: [(Usage, Usage?); 3],
  is_protecting: Bool,
) {
  var before = List<Thread>(), after = List<Thread>()
  for at, (was, later) in rows {
    thread = make_thread(at + 1, ("", 0, 0, "0"))
    before.push(Thread { ..thread, usage: was })
    if later is some(now) { after.push(Thread { ..thread, usage: now }) }
  }

  rules = if is_protecting { make_rules("0", protect: ["1,2"]) } else { make_rules("0") }
  expect not is_success(rules, before, after) or rows.any(((was, later)) => {
    later is some(now) and now.queued < was.queued and now.running * 2 >= was.running
  })
}

test "a thread counts as protected if it matched just before the trial, or matches now" {
  (was, now) = each(("track", "other"), ("other", "track"))
  rules = make_rules("0", protect: ["track"])
  before = queueing_at([(1, was, 10), (2, "map", 90)])
  expect is_success(rules, before, queueing_at([(1, now, 9), (2, "map", 100)]))

  after = queueing_at([(1, now, 13), (2, "map", 0)])
  expect not is_success(rules, before, after)
  verdict = judged(rules, before, after)
  expect verdict.shortfall == :queued_more(1, now)
  expect verdict.before == Queueing { total: 10_000, protected: 1000 }
  expect verdict.after == Queueing { total: 1300, protected: 1300 }
}

test "the largest rise of a protected thread is named, and the lowest id on a tie" {
  rules = make_rules("0", protect: ["a,b,c"])
  before = queueing_at([(9, "a", 0), (7, "b", 10), (8, "c", 50), (1, "map", 0)])
  (queued, named) = each((5.0, Shortfall.queued_more(7, "b")), (6.0, Shortfall.queued_more(9, "a")))
  after = queueing_at([(9, "a", queued), (7, "b", 15), (8, "c", 53), (1, "map", 90)])
  expect judged(rules, before, after).shortfall == named
}
