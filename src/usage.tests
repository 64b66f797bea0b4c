fn reading(running_ms: Size, queued_ms: Size, is_runnable: Bool = false) -> Reading {
  Reading {
    counters: Counters { running: running_ms * 1000, queued: queued_ms * 1000 },
    is_runnable,
  }
}

test "usage is the counters' growth as a share of the window" {
  usage = between(reading(100, 50), reading(900, 250), 2s)
  expect usage == Usage { running: 4000, queued: 1000 }
  expect percent(usage.demand()) == "50.0%"
}

test "a thread's queueing is demand, unless it runs for less than a tenth of the other time" {
  (running, queued, demand) = each(
    (999, 0, 999),
    (499, 5000, 499),
    (500, 5000, 5500),
    (300, 9700, 10_000),
    (0, 10_000, 10_000),
  )
  expect Usage { running, queued }.demand() == demand
}

test "a starved thread was queued all along, and a sleeping one wasn't" {
  expect between(reading(5, 5, true), reading(5, 5, true), 1s) == Usage { queued: whole_cpu }
  expect between(reading(5, 5), reading(5, 5, true), 1s) == Usage {}
}

test "a wait that began in an earlier window only fills the rest of this one" {
  expect between(reading(0, 0), reading(300, 9000), 1s) == Usage { running: 3000, queued: 7000 }
}

test "counters that fall count as no use" {
  expect between(reading(500, 500), reading(1, 1), 1s) == Usage {}
}

test "any readings fit in one processor" (before: Reading, after: Reading, window: Duration) {
  expect between(before, after, window).runnable() <= whole_cpu
}
