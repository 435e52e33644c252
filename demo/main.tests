import system { FakeLog, FakeStdout }

test "the demo finds the spare brace, and stops the flag from swinging" {
  var stdout = FakeStdout.new()
  code = with Console = edit stdout, Log = FakeLog.new() { main() }
  expect code == 0
  expect stdout.out.utf8_lossy().lines() == [
    "bar 1-3 is redundant: it overbraces [0, 1, 2, 3]",
    "freedom: 1",
    "cluster 0: [0, 1, 2, 3, 4]",
    "cluster 1: [4, 5, 6]",
    "node 4 is a hinge between clusters [0, 1]",
    "adding bar 3-5 leaves freedom 0",
  ]
}
