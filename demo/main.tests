import system { FakeLog, FakeStdout }

test "the demo prints what the README shows" {
  var stdout = FakeStdout.new()
  code = with Console = edit stdout, Log = FakeLog.new() { main() }
  expect code == 0
  expect stdout.out.utf8_lossy().lines() == [
    "before: 400001 objects",
    "round 1: 178 dirty pages",
    "round 2: 19 dirty pages",
    "pause (target_met): 4 dirty pages, 2048 words",
    "after: 200699 objects, in 129 steps that took 566289 words",
  ]
}
