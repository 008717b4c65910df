import system { FakeLog, FakeStdout }

test "the sorter demo prints the report that README.md shows" {
  var stdout = FakeStdout.new()
  code = with Console = edit stdout, Log = FakeLog.new() { main() }
  expect code == 0
  expect stdout.out.utf8_lossy().lines() == [
    "flow express: backlog at most 43, delay at most 156",
    "flow vans: backlog at most 84, delay at most 160",
    "stage sorter: buffer at most 35",
    "stage scanner: buffer at most 66",
    "stage belt: buffer at most 70",
    "stage lift: buffer at most 84",
    "express can reach the scanner with 35 at once",
  ]
}
