import system { FakeLog, FakeStdout }

test "the callback's arguments reach the handler" {
  var stdout = FakeStdout.new()
  code = with Console = edit stdout, Log = FakeLog.new() { main() }
  expect code == 0
  expect stdout.out.utf8_lossy().lines().last_items(5) == [
    "scratch: registers [4], 0 stack bytes",
    "r0: second.!",
    "r1: first..!",
    "stack: return.!xxxxyyyyzzzz",
    "with r2 to r4 protected: the plan needs more scratch space, such as more spare stack or "
      + "another free register",
  ]
}
