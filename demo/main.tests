import system { FakeLog, FakeStdout }

test "the demo allows for a closure, equipment and a busy ambulance" {
  var stdout = FakeStdout.new()
  code = with Console = edit stdout, Log = FakeLog.new() { main() }
  expect code == 0
  expect stdout.out.utf8_lossy().lines() == [
    "A fall at junction 2:",
    "  ambulance 12 in 90 s, by [1, 2]",
    "  ambulance 11 in 120 s, by [3, 4, 5, 2]",
    "With the road from 1 to 2 closed:",
    "  ambulance 12 in 115 s, by [1, 4, 5, 2]",
    "  ambulance 11 in 120 s, by [3, 4, 5, 2]",
    "A birth at junction 5:",
    "  ambulance 13 in 145 s, by [0, 1, 4, 5]",
    "Another, while 13 is busy:",
    "  no ambulance can come",
  ]
}
