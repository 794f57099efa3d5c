test "batches of like cost run together" {
  planned = plan([6, 10, 7, 9], Settings { budget: 10, max_classes: 4, workers: 2 })
  expect planned.steps().map(step => step.map(batch => batch.cost())) == [[10, 9], [7, 6]]
  expect planned.batch_indexes(0) == [0, 2] and planned.batch_indexes(1) == [1, 3]
}

test "a worker is idle if no batch can be split" {
  planned = plan([5, 5, 5], Settings { budget: 9, max_classes: 1, workers: 2 })
  expect planned.steps().map(step => step.size) == [2, 1]
}

test "there may be far more workers than items" {
  planned = plan([1, 2], Settings { budget: 10, max_classes: 2, workers: Int.max_value() })
  expect planned.steps().size == 1
  expect planned.batch_indexes(1) == [1] and planned.batch_indexes(Int.max_value() - 1) == []
}

test "the padding may be too large for an Int" {
  top = Int.max_value()
  planned = plan([0, top, 0, 0], Settings { budget: top, max_classes: 1 })
  expect planned.padding == 3 * i128(top) and planned.waste() == 0.75
}
