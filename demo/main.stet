// A program that uses the package. Two workers transcribe some audio clips, whose lengths are in
// seconds, and the transcripts come out in the clips' own order.
import batching { Batch, BatchResults, Settings }

data Clip { name: Text, seconds: Int }

// Stands in for a model, which takes clips that are padded to one length, and gives a result for
// each.
fn transcribe(batch: Batch, clips: [Clip]) -> List<Text> {
  batch.positions.map(position => "{clips[position].name}: done, padded to {batch.padded_length} s")
}

fn main() {
  seconds = [3, 14, 4, 28, 95, 12, 3, 30, 5, 15, 4, 13]
  clips = List.filled_by(seconds.size, at => Clip { name: "clip {at}", seconds: seconds[at] })

  plan = batching.plan(clips.map(clip => clip.seconds), Settings {
    budget: 60,
    max_classes: 3,
    workers: 2,
  })

  Console.print("padded lengths: {plan.padded_lengths}")
  Console.print("padding: {plan.padding} s, or {(plan.waste() * 100.0).to_fixed(1)}% of the work")
  for number, step in plan.steps() {
    shapes = step.map(batch => "{batch.positions.size} x {batch.padded_length} s")
    Console.print("step {number}: {shapes.join(" beside ")}")
  }

  var gathered = List<BatchResults<Text>>()
  for worker in 0..plan.workers {
    for index in plan.batch_indexes(worker) {
      gathered.push(BatchResults { index, results: transcribe(plan.batches[index], clips) })
    }
  }

  skipped = plan.oversized.map(position => "{clips[position].name}: too long")
  for line in plan.restore_indexed(gathered, skipped) { Console.print(line) }
}
