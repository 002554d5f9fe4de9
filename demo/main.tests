import system { FakeLog, FakeStdout }

test "the pantry makes shortbread, and two eggs would open up two more recipes" {
  var stdout = FakeStdout.new()
  code = with Console = edit stdout, Log = FakeLog.new() { main() }
  expect code == 0
  expect stdout.out.utf8_lossy() == """
    shortbread: shortfall 0, penalty 120
      use 40 oil for butter
    pancakes: shortfall 50, penalty 300
      use 300 oat milk for milk
      short of 1 egg
    omelet: shortfall 100, penalty 0
      short of 2 egg
    brioche: shortfall 300, penalty 270
      use 90 oil for butter
      short of 100 flour
      short of 50 butter
      short of 3 egg
    Buy 2 egg to make omelet or pancakes.

    """
}
