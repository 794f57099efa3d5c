// Plans the rest of an epoch that was stopped, on as many workers or on another number.

part of batching

// Says why a plan couldn't be resumed. The number is how many steps the plan has.
pub type ResumeProblem = wrong_fingerprint | finished_steps_out_of_range(Size) | workers_below_one

ResumeProblem is Shown {
  fn text(self) -> Text {
    match self {
      :wrong_fingerprint => "the saved fingerprint isn't this plan's, so it's from another plan"
      :finished_steps_out_of_range(most) =>
        "the number of finished steps has to be from 0 to {most}"
      :workers_below_one => "{Problem.workers_below_one}"
    }
  }
}

// Returns a plan for the rest of the epoch, once that many of this plan's own steps have finished.
// It lists all the finished batches first, so `restore` takes their saved results as they are.
// After a restart, give the `fingerprint` that was saved from the plan whose steps were counted.
pub fn Plan.resume(self, finished_steps: Int, workers: Int, fingerprint: Int? = none) -> Plan
    fails ResumeProblem {
  spec steps_before = (@batches.size - @finished).ceil_div(@workers)
  spec is_other_plan = fingerprint is some(saved) and saved != @fingerprint()

  claim never panics
  claim terminates
  claim fails
    == (is_other_plan or finished_steps < 0 or finished_steps > steps_before or workers < 1)
  claim (fails :wrong_fingerprint) == is_other_plan

  // It's a plan for the same items at the same padded lengths, so Plan's claims say that each of
  // them is still in exactly one batch, at its first padded length and within the budget.
  claim if succeeds {
    result.lengths == @lengths
      and result.padded_lengths == @padded_lengths
      and result.budget == @budget
      and result.shuffle == @shuffle
      and result.workers == workers
  }

  claim if succeeds {
    result.oversized == @oversized
      and result.padding == @padding
      and cost_in(result.batches) == cost_in(@batches)
  }

  // The batches that ran are the finished ones, unchanged, so none runs again and none is skipped.
  claim if succeeds {
    result.finished == min(@finished + finished_steps * @workers, @batches.size)
      and result.batches[..result.finished] == @batches[..result.finished]
  }

  claim if succeeds and workers == @workers { result.batches == @batches }

  if fingerprint is some(saved) and saved != @fingerprint() { fail :wrong_fingerprint }

  left = @batches.size - @finished
  step_count = left.ceil_div(@workers)
  if not 0 <= finished_steps <= step_count { fail :finished_steps_out_of_range(step_count) }
  if workers < 1 { fail :workers_below_one }

  // The last step may be short.
  newly_finished = min(finished_steps * @workers, left)
  finished = @finished + newly_finished
  limits = limits_of(@budget)
  if workers == @workers {
    spec rest = @batches[@finished..]
    proof dealing.rest_is_balanced(rest, workers, finished_steps, newly_finished)
    proof dealing.rest_is_filled(
      rest, @lengths, @padded_lengths, limits, workers, finished_steps, newly_finished,
    )
    return Plan { ..copy self, finished }
  }

  positions = dealing.positions_of(@batches[finished..])
  proof items_are_held(@batches[finished..], @lengths, positions, @padded_lengths, limits)
  rest = schedule(@lengths, positions, @padded_lengths, limits, workers, @shuffle, finished)
  var batches = copy @batches[..finished]
  batches.append(rest)
  prove is_batching(batches, @lengths, @padded_lengths, @budget)
  proof totals_are_equal(batches, @batches, @lengths, @padded_lengths)
  Plan { ..copy self, batches, finished, workers }
}
