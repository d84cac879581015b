import system { FakeLog, FakeStdout }

test "the demo maps a point and a road, and reports the farm and the typo" {
  var stdout = FakeStdout.new()
  code = with Console = edit stdout, Log = FakeLog.new() { main() }
  expect code == 0
  expect stdout.out.utf8_lossy() == """
    The bridge is at (6030, 2180).
    The oak is at (170263/30, 75017/30), which is (333, 250) on the scan.
    A road that's straight on the scan runs through:
      (20801/4, 2395)
      (10795/2, 4815/2)
      (5715, 2395)
      (6325, 2385)
      (6615, 4795/2)
      (27271/4, 2405)
    The farm is outside the frame: [(1200, 50)].
    With a typo, landmarks [1, 2, 4] would fold the sheet. Check these: mill, bridge, inn.

    """
}
