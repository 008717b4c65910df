import system { FakeLog, FakeStdout }

test "the demo bounds the smaller van, and finds the larger one too much" {
  var stdout = FakeStdout.new()
  code = with Console = edit stdout, Log = FakeLog.new() { main() }
  expect code == 0
  expect stdout.out.utf8_lossy().lines() == [
    "The line keeps up with 3 per 5 ticks.",
    "A van of 30 parcels every minute",
    "  parcels on the line: at most 61",
    "  seconds on the line: at most 121",
    "A van of 40 parcels every minute",
    "  parcels on the line: unbounded (arrivals 2 per 3 ticks, service 3 per 5 ticks)",
    "  seconds on the line: unbounded (arrivals 2 per 3 ticks, service 3 per 5 ticks)",
  ]
}
