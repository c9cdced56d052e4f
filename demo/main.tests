import system { FakeLog, FakeStdout }

test "the demo publishes an inquorate amendment, and finishes its paper at a second sitting" {
  var stdout = FakeStdout.new()
  code = with Console = edit stdout, Log = FakeLog.new() { main() }
  expect code == 0
  expect stdout.out.utf8_lossy() == """
    == Monday ==
    Totals
      Amendment 1: ayes 2, noes 0, inquorate
      Adjournment: ayes 2, noes 1, agreed
    Lapsed
    Held
      Amendment 2a, for Amendment 1
      Amendment 2, for Amendment 1 and Amendment 2a
      Main question, for Amendment 1 and Amendment 2
    Set aside
      Amendment 1: Diaz voted no, but the member was ineligible
      Amendment 1: Evans voted aye, but no casting vote was needed
      Main question: Clark voted no, but the question was held
    == Tuesday ==
    Totals
      Amendment 1: ayes 3, noes 2, agreed, with a casting vote
      Main question: ayes 2, noes 1, agreed
      Adjournment: ayes 2, noes 1, agreed
    Lapsed
      Amendment 2a, after Amendment 1
      Amendment 2, after Amendment 1
    Held
    Set aside
      Amendment 2: Diaz voted aye, but the question lapsed

    """
}
