import system { FakeLog, FakeStdout }

test "the demo shares a tie, is refused one, seizes one and gives it back" {
  var stdout = FakeStdout.new()
  code = with Console = edit stdout, Log = FakeLog.new() { main() }
  expect code == 0
  expect stdout.out.utf8_lossy() == """
    CAM 1 to PROGRAM takes TIE 1
    CAM 4 to STREAM takes TIE 2
    CAM 1 to MON 1 shares TIE 1
    NEWS to ALERT is refused: every way between the two frames needs a tie that's in use or out of service
    OVERRIDE: NEWS to ALERT takes TIE 2
      STREAM lost its picture ON AIR
    ALERT lets go
    CAM 4 to STREAM takes TIE 2

    """
}
