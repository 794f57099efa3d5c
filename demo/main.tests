import system { FakeLog, FakeStdout }

test "the demo prints its plan, and then the clips in order" {
  var stdout = FakeStdout.new()
  code = with Console = edit stdout, Log = FakeLog.new() { main() }
  expect code == 0
  expect stdout.out.utf8_lossy() == """
    padded lengths: [5, 15, 30]
    padding: 14 s, or 9.7% of the work
    step 0: 4 x 15 s beside 2 x 30 s
    step 1: 3 x 5 s beside 2 x 5 s
    clip 0: done, padded to 5 s
    clip 1: done, padded to 15 s
    clip 2: done, padded to 5 s
    clip 3: done, padded to 30 s
    clip 4: too long
    clip 5: done, padded to 15 s
    clip 6: done, padded to 5 s
    clip 7: done, padded to 30 s
    clip 8: done, padded to 5 s
    clip 9: done, padded to 15 s
    clip 10: done, padded to 5 s
    clip 11: done, padded to 15 s

    """
}
