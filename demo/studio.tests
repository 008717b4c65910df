import system { FakeLog, FakeStdout }

test "the studio demo counts the feed once at the uplink" {
  var stdout = FakeStdout.new()
  code = with Console = edit stdout, Log = FakeLog.new() { main() }
  expect code == 0
  expect stdout.out.utf8_lossy().lines() == [
    "flow screen: backlog at most 60, delay at most 10",
    "flow tape: backlog at most 78, delay at most 13",
    "stage uplink: buffer at most 60",
    "stage east: buffer at most 60",
    "stage west: buffer at most 78",
  ]
}
