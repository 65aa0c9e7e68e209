import system { FakeLog, FakeStdout }

test "the hub delivers once to each subscriber, and forwards only the covering patterns" {
  var stdout = FakeStdout.new()
  code = with Console = edit stdout, Log = FakeLog.new() { main() }
  expect code == 0
  expect stdout.out.utf8_lossy() == """
    heating subscribes to hq/+/temperature at 1
      upstream: start hq/+/temperature at 1
    heating subscribes to hq/3/+ at 0
      upstream: start hq/3/+ at 0
    alarm subscribes to +/+/smoke at 2
      upstream: start +/+/smoke at 2
    archive subscribes to hq/# at 0
      upstream: start hq/# at 0
      upstream: stop hq/3/+
    a message arrives on hq/3/temperature
      to heating at 1, by hq/3/+, with [temperature]
      to archive at 0, by hq/#, with [3, temperature]
    a message arrives on depot/1/smoke
      to alarm at 2, by +/+/smoke, with [depot, 1]
    archive subscribes to hq/# at 1
      upstream: change hq/# to 1
      upstream: stop hq/+/temperature
    archive disconnects
      upstream: start hq/+/temperature at 1
      upstream: start hq/3/+ at 0
      upstream: stop hq/#

    """
}
