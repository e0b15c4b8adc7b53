import system { FakeLog, FakeStdout }

// This also notices a change that would give users a different sample from the same seed.
test "the weights recover the fleet's share of cheap seals" {
  var stdout = FakeStdout.new()
  code = with Console = edit stdout, Log = FakeLog.new() { main() }
  expect code == 0
  expect stdout.out.utf8_lossy() == """
    Day 32: pump 7076 failed. Controls: [1001, 11967, 15192, 19272]
    Day 44: pump 3544 failed. Controls: [11892, 11967, 15110, 17009]
    Day 101: pump 18963 failed. Controls: [853, 6418, 7260, 15823]
    Day 102: pump 4862 failed. Controls: [9094, 10587, 11258, 13849]
    551 failures need 2550 of 20000 histories.
    Cheap seals are in 59.2% of the failed pumps, and 34.7% of the sample.
    The weights put them in 30.5% of the fleet. The true share is 29.9%.

    """
}
