import system { FakeLog, FakeStdout }

test "the demo shows each kind of result" {
  var stdout = FakeStdout.new()
  code = with Console = edit stdout, Log = FakeLog.new() { main() }
  expect code == 0
  expect stdout.out.utf8_lossy() == """
    exact: o1 with d1, off by 0.00
    split delivery: o2 with d2 + d3, off by 0.00
    close enough: o3 with d4, off by -0.25
    close enough: can't tell whether o4 or o5 goes with d5
    not delivered: o6
    not ordered: d6

    """
}
