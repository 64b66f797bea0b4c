import system { FakeStdout }

with Backlog = new_backlog(), Stdout, Console = FakeStdout.new()

test "reports are written in order, even those that follow a cancel" {
  exit_code = tasks.limit_waits(1s, () => in_background(() => {
    print("tried\n") catch _ { return 1 }
    _ = tasks.sleep(forever)
    _ = tasks.uncanceled(forever, () => tasks.sleep(1s))
    print("restored\n") catch _ { return 1 }
    7
  }))

  expect exit_code == 7 and Stdout.out == "tried\nrestored\n".bytes
}

test "a write that fails cancels the work, and is reported" {
  Stdout.write_unbuffered.answer_next(:failed(:closed))
  expect in_background(() => {
    print("tried\n") catch _ { return 1 }
    _ = tasks.sleep(forever)
    0
  }) fails io.Error { reason: :closed, .. }
}

test "a backlog that nobody reads doesn't grow for ever" {
  for _ in 0..1000 { print("repaired\n") }
  expect print("repaired\n") fails Unread {}
}
