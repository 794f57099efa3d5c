import random

test "the unfinished items are batched again for more workers" {
  planned = plan_of_nine(1)
  resumed = planned.resume(1, 3)
  expect_plan_of_nine(resumed)
  expect positions_in(resumed.batches) == [[1, 3], [0, 2, 4, 8], [5], [7]] and resumed.finished == 1
  expect resumed.steps().map(step => positions_in(step)) == [[[0, 2, 4, 8], [5], [7]]]
  expect [0, 1, 2].map(worker => resumed.batch_indexes(worker)) == [[1], [2], [3]]
  expect resumed.restore(positions_in(resumed.batches[1..]), [6]) fails :batch_count(Counts {
    expected: 4,
    found: 3,
  })

  // The old plan is as it was.
  expect_plan_of_nine(planned)
  expect planned.steps().map(step => positions_in(step)) == [[[1, 3]], [[5, 7]], [[0, 2, 4, 8]]]
}

test "a padded length stays in the plan when all of its items have finished" {
  resumed = plan_of_nine(1).resume(2, 2)
  expect_plan_of_nine(resumed)
  expect resumed.finished == 2
  expect resumed.steps().map(step => positions_in(step)) == [[[0, 2], [4, 8]]]
  expect step_shapes(resumed) == [[(3, 2), (3, 2)]]
}

test "a shuffled plan can be resumed, and resumed again" {
  planned = plan(List.filled(24, 10), Settings {
    budget: 30,
    max_classes: 1,
    workers: 2,
    shuffle: Shuffle { seed: 5, epoch: 3 },
  })

  expect step_shapes(planned) == List.filled(4, List.filled(2, (10, 3)))
  expect planned.resume(1, 2).steps() == planned.steps()[1..]

  once = planned.resume(1, 3)
  expect once.finished == 2 and step_shapes(once) == List.filled(2, List.filled(3, (10, 3)))

  twice = once.resume(1, 4)
  expect twice.finished == 5 and twice.batches.size == 9
  expect step_shapes(twice) == [[(10, 2), (10, 2), (10, 2), (10, 3)]]
  expect twice.batches.flat_map(batch => batch.positions).sorted()
    == List.filled_by(24, position => Size(position))
}

test "resuming after the last step leaves none" {
  workers = each(1, 5, Int.max_value())
  resumed = plan_of_nine(1).resume(3, workers)
  expect_plan_of_nine(resumed)
  expect resumed.finished == 3 and resumed.batches.size == 3 and resumed.steps() == []
  for worker in 0..min(workers, 5) { expect resumed.batch_indexes(worker) == [] }
  expect resumed.batch_indexes(workers - 1) == []
}

test "a short last step finishes only the batches that it has" {
  planned =
    plan([9, 8, 7], Settings { budget: 9, max_classes: 3, workers: each(2, Int.max_value()) })

  expect planned.resume(planned.steps().size, each(1, 2)).finished == 3
}

test "a shuffled plan of no items can be resumed" (shuffle: Shuffle, workers: Positive) {
  planned = plan([], Settings { budget: 1, max_classes: 1, shuffle })
  expect planned.steps() == [] and planned.resume(0, workers).steps() == []
}

// Any one of the four items can finish first, and the other three can then run in any order.
test "a resumed plan is shuffled fairly, whichever items finished" {
  settings = Settings { budget: 5, max_classes: 4 }
  expect_uniform(many_epochs([5, 5, 5, 5], settings).map(planned => planned.resume(1, 2)), 4 * 6)

  // This one fails if resuming reuses the numbers that ordered the first plan's steps.
  expect_uniform(many_epochs([5, 4, 3, 2], settings).map(planned => planned.resume(1, 3)), 4 * 6)
}

test "a plan with a multiple is shuffled, resumed and restored at its lengths" {
  shuffle = Shuffle { seed: 7, epoch: each(0..200) }
  planned =
    plan(nine_lengths, Settings { budget: 24, max_classes: 2, workers: 2, shuffle, multiple: 4 })
  expect step_shapes(planned).sorted() == [[(4, 2), (4, 2)], [(12, 2), (12, 2)]]

  resumed = planned.resume(1, 3)
  expect resumed.finished == 2 and resumed.steps().map(step => step.size) == [3]
  expect resumed.padded_lengths == [4, 12] and resumed.padding == 18
  expect resumed.restore(positions_in(resumed.batches), [6]) == [0, 1, 2, 3, 4, 5, 6, 7, 8]
}

// A restart plans its epoch again, and has to get the batches that it saved its count of steps
// from. So if this checksum changes, checkpoints from earlier versions can't be resumed.
test "saved checkpoints still get the same plans, shuffled and resumed ones too" {
  set_time_limit(120s)
  var rng = random.new(1), checksum = 0
  for epoch in 0..100 {
    lengths = List.filled_by(rng.below(40), _ => rng.below(20))
    planned = plan(lengths, Settings {
      budget: rng.between(1, 60),
      max_classes: rng.between(1, 8),
      workers: rng.between(1, 4),
      shuffle: if epoch % 2 == 0 { Shuffle { seed: 7, epoch } } else { none },
    })

    resumed = planned.resume(planned.steps().size / 2, rng.between(1, 4))
    for batch in planned.batches + resumed.batches {
      for byte in "{batch.padded_length} {batch.positions}".bytes {
        checksum = (checksum * 257 + Int(byte)) % 1_000_000_007
      }
    }
  }

  expect checksum == 123_304_390
}

test "a plan's own fingerprint changes nothing in how it's resumed" {
  resumed = eight_fives().resume(1, 4, eight_fives().fingerprint())
  expect resumed == eight_fives().resume(1, 4) and resumed.finished == 2
  expect resumed.steps().map(step => positions_in(step)) == [[[4], [5], [6], [7]]]
}

// Refusals.

test "a bad count of steps is refused, and then a bad number of workers" {
  planned = plan_of_nine(1)
  count = each(-1, 4, Int.min_value(), Int.max_value())
  expect planned.resume(count, each(0, 1, 2)) fails :finished_steps_out_of_range(3)
  expect planned.resume(1, each(0, -1)) fails :workers_below_one
  expect planned.resume(1, 1).resume(3, 1) fails :finished_steps_out_of_range(2)
  expect "{ResumeProblem.finished_steps_out_of_range(3)}"
    == "the number of finished steps has to be from 0 to 3"
  expect "{ResumeProblem.workers_below_one}" == "there has to be at least 1 worker"
}

test "another plan's fingerprint is refused, before the count and the workers" {
  saved = eight_fives().fingerprint()
  rebuilt = each(
    eight_fives(Settings { ..fives_settings, workers: 4 }),
    eight_fives(Settings { ..fives_settings, workers: 1 }),
    eight_fives(Settings { ..fives_settings, multiple: 8 }),
    eight_fives().resume(1, 2),
  )

  expect rebuilt.resume(1, 4, saved) fails :wrong_fingerprint
  expect rebuilt.resume(99, 0, saved) fails :wrong_fingerprint
  expect eight_fives().resume(99, 2, saved) fails :finished_steps_out_of_range(2)
  expect eight_fives().resume(1, 0, saved) fails :workers_below_one
  expect "{ResumeProblem.wrong_fingerprint}"
    == "the saved fingerprint isn't this plan's, so it's from another plan"
}
