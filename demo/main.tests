import system { FakeLog, FakeStdout }

test "the regulator keeps its response as the tank empties, where a fixed controller can't" {
  var stdout = FakeStdout.new()
  code = with Console = edit stdout, Log = FakeLog.new() { main() }
  expect code == 0

  printed = stdout.out.utf8_lossy()
  rows = printed.lines()[2..]
  expect rows.size == 14
  for row in rows {
    expect row.words().get(2)?.to_int() is some(time) and 33 <= time <= 45
  }

  expect rows.last_items(5).all(row => row.ends_with("never"))
}
