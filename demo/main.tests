import system { FakeLog, FakeStdout }

test "the hub delivers once to each subscriber, and forwards only the covering patterns" {
  var stdout = FakeStdout.new()
  code = with Console = edit stdout, Log = FakeLog.new() { main() }
  expect code == 0
  expect stdout.out.utf8_lossy() == """
    heating subscribes to hq/+/temperature
      upstream: start hq/+/temperature
    heating subscribes to hq/3/+
      upstream: start hq/3/+
    alarm subscribes to +/+/smoke
      upstream: start +/+/smoke
    archive subscribes to hq/#
      upstream: start hq/#
      upstream: stop hq/+/temperature
      upstream: stop hq/3/+
    a message arrives on hq/3/temperature
      to heating, by hq/3/+, with [temperature]
      to archive, by hq/#, with [3, temperature]
    a message arrives on depot/1/smoke
      to alarm, by +/+/smoke, with [depot, 1]
    archive disconnects
      upstream: start hq/+/temperature
      upstream: start hq/3/+
      upstream: stop hq/#

    """
}
