// The README's training loop. A job starts on two workers, is stopped, and restarts on one.
import batching { Batch, Settings, Shuffle }

const lengths: List<Int> = [3, 10, 2, 10, 3, 9, 25, 8, 1]

// What the job saves after each step. It has a run for each start or restart within the epoch.
data Checkpoint { epoch: Int = 0, runs: List<Run> = [], results: List<List<Int>> = [] }
data Run { workers: Int, fingerprint: Int, steps: Int = 0 }

// Stands in for a model, which gives a result for each item.
fn learn_from(batch: Batch) -> List<Int> { batch.positions.map(position => lengths[position]) }

// Trains until two epochs are done, or the job has taken `step_limit` steps.
fn train(edit saved: Checkpoint, workers: Int, step_limit: Int) {
  var steps_taken = 0
  while saved.epoch < 2 {
    // Plan the epoch as it began, and then resume it once for each restart.
    var plan = batching.plan(lengths, Settings {
      budget: 20,
      max_classes: 2,
      workers: saved.runs.first()?.workers else workers,
      shuffle: Shuffle { seed: 7, epoch: saved.epoch },
    })

    // This fails if the plan isn't the one whose steps were counted.
    for at, run in saved.runs {
      next_workers = saved.runs.get(at + 1)?.workers else workers
      plan = plan.resume(run.steps, next_workers, run.fingerprint)
    }

    saved.runs.push(Run { workers, fingerprint: plan.fingerprint() })
    for step in plan.steps() {
      if steps_taken == step_limit { return }
      Console.print("epoch {saved.epoch}: {step.map(batch => batch.positions)}")
      for batch in step { saved.results.push(learn_from(batch)) }
      saved.runs[saved.runs.size - 1].steps += 1
      steps_taken += 1
    }

    results = plan.restore(copy saved.results, plan.oversized.map(_ => -1))
    Console.print("results: {results}")
    saved = Checkpoint { epoch: saved.epoch + 1 }
  }
}

fn main() {
  var saved = Checkpoint {}
  train(edit saved, workers: 2, step_limit: 1)
  train(edit saved, workers: 1, step_limit: 100)
}
