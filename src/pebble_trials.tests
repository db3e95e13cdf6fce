import ./helpers { pebble_bench }
import ./samples { Sample }

// Compares every `stride`th trial with one that's performed in full, on a disk of its own.
fn compare(bench: Bench, care: Care, first: Size, stride: Size) {
  var trials = List<Trial>(), finished = 0
  for turn in bench.schedule(_ => true).turns { bench.add_trials(turn, edit trials) }
  trials.retain(trial => trial.number % stride == first)
  run(care, bench, trials, (trial, outcome) => {
    plain = bench.run(trial, (script, edit device) => pebble.run(care, script, edit device))
    var spelled_out = copy outcome
    for index, reply in outcome.transcript.replies {
      if reply is :as_expected {
        spelled_out.transcript.replies[index] = bench.usual_reply(index)
      }
    }

    expect spelled_out == plain
    finished += 1
  })

  expect finished == trials.size and finished > 0
}

// These are all of a demo's trials on the samples. Those on a user's recipes aren't compared.
test "repeating operations gives the replies and steps that performing them does" {
  set_time_limit(120s)
  care = each(Care.all)
  compare(pebble_bench(each(Sample.all), care), care, each(0..4), 4)
}

test "it does so for any other trials, and with little to spare" (
  care: Care,
  first: u8,
  spare: u8,
) {
  clean_steps = pebble_bench(:small, care).allowance / 10
  compare(pebble_bench(:small, care, clean_steps + spare % 16), care, first % 97, 97)
}

test "a trial's outcome doesn't depend on the trials before it on the same disk" (
  care: Care,
  picks: List<u16>,
) {
  bench = pebble_bench(:small, care)
  count = bench.schedule(_ => true).trial_count
  trials = picks.first_items(12).map(pick => bench.trial(1 + pick % count))
  var together = List<Outcome>(), alone = List<Outcome>()
  run(care, bench, trials, (_, outcome) => together.push(outcome))
  for trial in trials {
    run(care, bench, [trial], (_, outcome) => alone.push(outcome))
  }

  expect together == alone and together.size == trials.size
}
