import system { FakeLog, FakeStdout }

test "the demo prints each step" {
  var stdout = FakeStdout.new()
  code = with Console = edit stdout, Log = FakeLog.new() { main() }
  expect code == 0
  expect stdout.out.utf8_lossy().lines() == [
    "At first:          Ada 40, Bo 75, Cy 40, Di 90, Ed 15, Flo 60",
    "First four, down:  Di 90, Bo 75, Ada 40, Cy 40, Ed 15, Flo 60",
    "Last four, up:     Di 90, Bo 75, Ed 15, Ada 40, Cy 40, Flo 60",
    "Gus replaces Ed:   Di 90, Bo 75, Gus 70, Ada 40, Cy 40, Flo 60",
    "The first three have 235 points.",
    "The first five are in order, best first.",
  ]
}
