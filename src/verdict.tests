import ./cpus { CpuSet }
import ./scheduler { ThreadId }

test is_improvement {
  1000, 900  => true
  1000, 901  => false
  1000, 1000 => false
  0, 0       => false
}

fn measured(tid: Int, usage: Usage) -> Thread {
  mask = CpuSet.only(0)
  Thread { id: ThreadId { tid, started: 0 }, name: "", mask, original: mask, usage }
}

// The harm, said without the totals. A thread's later usage is none if it exited.
test "a trial only succeeds if it helped some thread that's still at work" (
  rows: [(Usage, Usage?); 3],
) {
  var before = List<Thread>(), after = List<Thread>()
  for at, (was, later) in rows {
    before.push(measured(at + 1, was))
    if later is some(now) { after.push(measured(at + 1, now)) }
  }

  expect not is_success(before, after) or rows.any(((was, later)) => {
    later is some(now) and now.queued < was.queued and now.running * 2 >= was.running
  })
}
