import system { FakeLog, FakeStdout }

test "the power cut loses only the survey that it interrupts" {
  var stdout = FakeStdout.new()
  code = with Console = edit stdout, Log = FakeLog.new() { main() }
  expect code == 0
  expect stdout.out.utf8_lossy() == """
    After a tool run and a dig: 12542 stretches
      thinnest: 301 mils at 200010..200013
      unsurveyed: 316800..343200
    The power is cut: the disk failed
    After the restart: 12542 stretches
      thinnest: 301 mils at 200010..200013
      unsurveyed: 316800..343200
    After 70 miles are replaced: 3961 stretches
      thinnest: 440 mils at 0..40
      pages freed afterward: 42

    """
}
