import sim
import tasks
import ./scheduler { Scheduler }
import ./simulated { FakeProcess }
import ./usage { Usage }

with Scheduler = FakeProcess.new()

fn scan_after(edit roster: Roster, time: Duration) {
  _ = tasks.sleep(time)
  roster.scan()
}

test "each thread is measured over the last window" {
  sim.set_max_delay(0ms)
  Scheduler.start(1, "left", 100)
  Scheduler.start(2, "right", 100)
  var roster = Roster.new(10s)
  scan_after(edit roster, 1s)
  expect roster.threads.all(thread => thread.usage == Usage { running: 5000, queued: 5000 })

  Scheduler.exit(1)
  scan_after(edit roster, 1s)
  expect roster.threads.map(thread => thread.usage) == [Usage { running: 10_000 }]
}

test "a thread that a slow scan reaches late isn't charged for the delay" {
  sim.set_max_delay(0ms)
  Scheduler.start(1, "left", 30)
  var roster = Roster.new(10s)
  Scheduler.scan_time = 1s
  scan_after(edit roster, 1s)
  expect roster.threads[0].usage == Usage { running: 3000 }
}

test "a thread that reuses an id is measured from its own start" {
  sim.set_max_delay(0ms)
  Scheduler.start(1, "old", 100)
  var roster = Roster.new(10s)
  scan_after(edit roster, 5s)
  Scheduler.exit(1)
  Scheduler.start(1, "new", 30)
  scan_after(edit roster, 1s)
  expect roster.threads[0].usage == Usage { running: 3000 }
}

test "a thread that a listing skips isn't forgotten" {
  Scheduler.start(1, "left", 10)
  var roster = Roster.new(10s)
  Scheduler.unlisted = [1]
  scan_after(edit roster, 1s)
  expect roster.threads.size == 1
}

const trackers_apart = rules.make_rules("1-3", apart: ["left,right"])

fn two_trackers() -> Roster {
  Scheduler.start(1, "left", 60)
  Scheduler.start(2, "right", 60, mask: "0,2")
  Roster.new(10s)
}

test "a placement that breaks a rule moves nothing" {
  var roster = two_trackers()
  placement: List<Cpu> = each([1, 1], [1, 0])
  expect roster.place(trackers_apart, placement, is_trial: true) fails BadPlan.breaks_rules
  expect Scheduler.masks() == "0-3 0,2"
}

test "a thread can't move again until it has settled" {
  var roster = two_trackers()
  expect roster.place(trackers_apart, [1, 2], is_trial: true).size == 2
  roster.close_trial()
  scan_after(edit roster, 9.9s)
  expect roster.place(trackers_apart, [1, 3], is_trial: true) fails BadPlan.moves_too_soon
  expect roster.release().is_empty()

  scan_after(edit roster, 100ms)
  expect roster.place(trackers_apart, [1, 3], is_trial: true).size == 1
  expect Scheduler.masks() == "1 3"
}

test "an open trial can be undone at once, but can't be turned into another" {
  var roster = two_trackers()
  _ = roster.place(trackers_apart, [1, 2], is_trial: false)
  scan_after(edit roster, 10s)
  _ = roster.place(trackers_apart, [2, 1], is_trial: true)
  scan_after(edit roster, 1s)
  expect roster.place(trackers_apart, [3, 1], is_trial: false) fails BadPlan.moves_too_soon
  _ = roster.place(trackers_apart, [1, 2], is_trial: false)
  expect Scheduler.masks() == "1 2"
  expect roster.place(trackers_apart, [2, 1], is_trial: false) fails BadPlan.moves_too_soon
}

test "the original is the setting that a thread had just before it was moved" {
  var roster = two_trackers()
  Scheduler.pin(1, "0-1")
  scan_after(edit roster, 1s)
  _ = roster.place(trackers_apart, [1, 2], is_trial: false)
  Scheduler.pin(2, "3")
  scan_after(edit roster, 1s)
  expect roster.restore().errors.is_empty()
  expect Scheduler.masks() == "0-1 0,2"
}

test "a thread that can't be restored doesn't keep the others pinned" {
  var roster = two_trackers()
  _ = roster.place(trackers_apart, [1, 2], is_trial: false)
  Scheduler.immovable = [1]
  expect roster.restore().errors == [SystemError { message: "1 is stuck" }]
  expect Scheduler.masks() == "1 0,2"
}

test "a thread that inherits a pin gets its creator's original, even if it was never scanned" {
  var roster = two_trackers()
  _ = roster.place(trackers_apart, [1, 2], is_trial: false)
  scan_after(edit roster, 1s)
  Scheduler.spawn(2, 3, "helper", 0)
  Scheduler.start(4, "own-mind", 0, mask: "3")
  Scheduler.exit(2)
  expect roster.restore().errors.is_empty()
  expect Scheduler.masks() == "0-3 0,2 3"
}

test "a pin that was inherited just before its creator moved is still recognized" {
  var roster = two_trackers()
  _ = roster.place(trackers_apart, [1, 2], is_trial: false)
  scan_after(edit roster, 10s)
  Scheduler.spawn(2, 3, "helper", 0)
  _ = roster.place(trackers_apart, [1, 3], is_trial: false)
  scan_after(edit roster, 1m)
  _ = roster.restore()
  expect Scheduler.masks() == "0-3 0,2 0,2"
}

test "of several possible creators, the one with the same name counts, or else they all do" {
  Scheduler.start(1, "cam", 0, mask: "0,1")
  Scheduler.start(2, "imu", 0, mask: "1,2")
  var roster = Roster.new(10s)
  _ = roster.place(trackers_apart, [1, 1], is_trial: false)
  Scheduler.spawn(2, 3, "imu", 0)
  Scheduler.spawn(2, 4, "helper", 0)
  _ = roster.restore()
  expect Scheduler.masks() == "0-1 1-2 1-2 0-2"
}

test "a pinned thread that calls exec is restored, though it now has the main thread's id" {
  Scheduler.start(1, "left", 0, mask: "1")
  Scheduler.start(2, "right", 60, mask: "1")
  var roster = Roster.new(10s)
  _ = roster.place(trackers_apart, [1, 2], is_trial: false)
  Scheduler.exec(2)
  scan_after(edit roster, 1s)
  expect roster.restore().errors.is_empty()
  expect Scheduler.masks() == "1"
}

test "a pin that an exec brings to a pinned thread is still passed on as a pin" {
  for tid in 1..=2 { Scheduler.start(tid, "track", 60) }
  var roster = Roster.new(10s)
  _ = roster.place(trackers_apart, [1, 2], is_trial: false)
  Scheduler.exec(2)
  for _ in 0..3 { scan_after(edit roster, 1s) }
  Scheduler.spawn(1, 3, "helper", 0)
  _ = roster.restore()
  expect Scheduler.masks() == "0-3 0-3"
}

test "a thread that the program has moved passes on no pin, until it's moved back" {
  (masks, inherited) = each<(List<Str>, Str)>((["3"], "3"), (["1"], "1"), (["3", "2"], "0,2"))
  var roster = two_trackers()
  _ = roster.place(trackers_apart, [1, 2], is_trial: false)
  for mask in masks {
    Scheduler.pin(2, mask)
    for _ in 0..3 { scan_after(edit roster, 1s) }
  }

  Scheduler.spawn(2, 3, "right", 0)
  _ = roster.restore()
  expect Scheduler.masks() == "0-3 0,2 {inherited}"
}

test "a thread that pins itself where corefit once did keeps its own setting" {
  var roster = two_trackers()
  _ = roster.place(trackers_apart, [1, 2], is_trial: true)
  _ = roster.release()
  scan_after(edit roster, 2s)
  Scheduler.start(3, "own-mind", 0, mask: "1")
  _ = roster.restore()
  expect Scheduler.masks() == "0-3 0,2 1"
}

test "a thread that starts while the others are being restored is restored too" {
  var roster = two_trackers()
  _ = roster.place(trackers_apart, [1, 2], is_trial: false)
  _ = tasks.all(
    () => roster.restore(),
    () => {
      _ = tasks.sleep(15ms)
      Scheduler.start(3, "slow-to-start", 0, mask: "2")
    },
  )

  expect Scheduler.masks() == "0-3 0,2 0,2"
}

test "the known threads are restored even if the last scan fails" {
  var roster = two_trackers()
  _ = roster.place(trackers_apart, [1, 2], is_trial: false)
  Scheduler.threads.answer_next(:failed(SystemError { message: "too many files" }))
  expect roster.restore().errors == [SystemError { message: "too many files" }]
  expect Scheduler.masks() == "0-3 0,2"
}

const audio_ignored = rules.make_rules("1-3", ignore: ["audio"]).exclusion()

// The tracker has been pinned to 1, and the audio thread has pinned itself to 0.
fn tracker_and_audio() -> Roster {
  sim.set_max_delay(0ms)
  Scheduler.start(1, "left", 60)
  Scheduler.start(2, "audio", 40, mask: "0")
  var roster = Roster.new(10s, audio_ignored)
  _ = roster.place(trackers_apart, [1], is_trial: false)
  roster
}

test "an ignored thread is measured but not placed, and its running time is outside load" {
  var roster = tracker_and_audio()
  Scheduler.unlisted = [2]
  scan_after(edit roster, 1s)
  expect Scheduler.masks() == "1 0"
  expect roster.ignored.map(thread => thread.usage) == [Usage { running: 4000 }]
  expect roster.outside.on(cpus.cpu_set("0-1")) == [4000, 0]
}

test "a pinned thread that becomes ignored isn't released, but is restored" {
  var roster = tracker_and_audio()
  Scheduler.rename(1, "audio")
  scan_after(edit roster, 1m)
  expect roster.release().is_empty() and not roster.has_ended()
  expect roster.restore().errors.is_empty()
  expect Scheduler.masks() == "0-3 0"
}

test "an ignored thread that inherits a pin is restored, and so is one that it passes it to" {
  var roster = tracker_and_audio()
  Scheduler.spawn(1, 3, "audio", 0)
  scan_after(edit roster, 1s)
  Scheduler.exit(1)
  scan_after(edit roster, 1m)
  scan_after(edit roster, 1m)
  Scheduler.spawn(3, 4, "helper", 0)
  expect roster.restore().errors.is_empty()
  expect Scheduler.masks() == "0 0-3 0-3"
}

test "being ignored for a while doesn't cut a thread's settling time short" {
  var roster = tracker_and_audio()
  for name in ["audio", "left"] {
    Scheduler.rename(1, name)
    scan_after(edit roster, 1s)
  }

  expect roster.place(trackers_apart, [2], is_trial: true) fails BadPlan.moves_too_soon
}

test "an ignored thread that replaces an inherited pin keeps its own setting" {
  (first_name, is_scanned) = (each("audio", "left"), each(true, false))
  var roster = tracker_and_audio()
  Scheduler.spawn(1, 3, first_name, 0)
  scan_after(edit roster, 1s)
  Scheduler.rename(3, "audio")
  Scheduler.pin(3, "3")
  if is_scanned { scan_after(edit roster, 1s) }
  expect roster.restore().errors.is_empty()
  expect Scheduler.masks() == "0-3 0 3"
}

test "a pin that an exec brings to an ignored thread isn't taken for its own setting" {
  Scheduler.start(1, "audio", 0, mask: "0")
  Scheduler.start(2, "left", 60)
  var roster = Roster.new(10s, audio_ignored)
  _ = roster.place(trackers_apart, [1], is_trial: false)
  Scheduler.exec(2)
  Scheduler.rename(1, "audio")
  scan_after(edit roster, 1s)
  expect roster.restore().errors.is_empty()
  expect Scheduler.masks() == "0-3"
}

test "a new thread is only traced for two seconds after a release, however long the window is" {
  sim.set_max_delay(0ms)
  (delay, mask) = each((2000ms, "0-3"), (2001ms, "1"))
  var roster = two_trackers()
  _ = roster.place(trackers_apart, [1, 2], is_trial: true)
  scan_after(edit roster, 1s)
  _ = roster.release()
  _ = tasks.sleep(delay)
  Scheduler.start(3, "helper", 0, mask: "1")
  scan_after(edit roster, 30s)
  _ = roster.release()
  expect Scheduler.masks() == "0-3 0,2 {mask}"
}
