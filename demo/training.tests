import system { FakeLog, FakeStdout }

// This also pins the draws, which a saved checkpoint relies on.
test "the job carries on after a restart, and each epoch's results are in order" {
  var stdout = FakeStdout.new()
  code = with Console = edit stdout, Log = FakeLog.new() { main() }
  expect code == 0
  expect stdout.out.utf8_lossy() == """
    epoch 0: [[1, 7], [3, 5]]
    epoch 0: [[0, 2, 4, 8]]
    results: [3, 10, 2, 10, 3, 9, -1, 8, 1]
    epoch 1: [[1, 7]]
    epoch 1: [[0, 2, 4, 8]]
    epoch 1: [[3, 5]]
    results: [3, 10, 2, 10, 3, 9, -1, 8, 1]

    """
}

test "a restart that rebuilds another plan is refused before any step runs" {
  var saved = Checkpoint {}
  with Console = FakeStdout.new() {
    train(edit saved, workers: 2, step_limit: 1)
    train(edit saved, workers: 1, step_limit: 0)
    (at, wrong_workers) = each((0, 1), (0, 4), (1, 2))
    saved.runs[at].workers = wrong_workers
    before = saved
    expect train(edit saved, workers: 4, step_limit: 100) fails :wrong_fingerprint
    expect saved == before
  }
}
