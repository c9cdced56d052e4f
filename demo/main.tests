import system { FakeLog, FakeStdout }

test "the demo publishes its totals, its lapsed questions and its set-aside record" {
  var stdout = FakeStdout.new()
  code = with Console = edit stdout, Log = FakeLog.new() { main() }
  expect code == 0
  expect stdout.out.utf8_lossy() == """
    Totals
      Amendment 1: ayes 2, noes 1, agreed
      Main question: ayes 1, noes 0, agreed
    Lapsed
      Amendment 2a, after Amendment 1
      Amendment 2, after Amendment 1
    Set aside
      Amendment 1: Diaz voted no, but the member was ineligible
      Amendment 2a: Clark voted no, but the question lapsed
      Amendment 2: Bose voted aye, but the question lapsed

    """
}
