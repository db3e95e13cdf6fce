// Runs many trials of a sample driver on one disk. An operation that would meet nothing that
// differs from the clean run does what it did there, so it's repeated from a recording.
import ./bench { Bench, Trial }
import ./damage
import ./meter { Meter }
import ./operations { Operation, Reply }
import ./pebble { Care, Demo }
import ./pebble_disk { Disk, Effect }
import ./pebble_format
import ./verdict { Outcome }

// One operation of the clean run.
type Recording { before: Demo, after: Demo, effect: Effect }

pub fn run(care: Care, bench: Bench, trials: [Trial], finish: fn(Trial, Outcome)) {
  require bench.clean.geometry.block_size == pebble_format.block_size
  proved require every trial in trials { bench.is_real(trial) }

  // Each trial starts on its own damaged volume, whatever the ones before it did to the disk.
  claim before run_trial(_, _, _, given) {
    given.meter == Meter.new(bench.allowance)
      and last Bench.patches returned patches
      and every at, byte in given.bytes {
        byte == damage.patched(bench.clean.byte(at), at, patches, bench.clean.geometry.block_size)
      }
  }

  var disk = Disk.new(bench.clean, Meter.new(bench.allowance))
  recordings = record_clean_run(care, bench, edit disk)
  for trial in trials {
    disk.start_trial(bench.patches(trial), bench.allowance)
    finish(trial, run_trial(care, bench.script, recordings, edit disk))
  }
}

fn run_trial(care: Care, script: [Operation], recordings: [Recording], edit disk: Disk) -> Outcome {
  require not disk.meter.is_exceeded
  claim if disk.meter.is_exceeded { result.transcript.stop is some(:overrun) }

  var driver = Demo.new(care), next = 0
  transcript = operations.record(script, operation => {
    next += 1
    repeat_or_perform(edit driver, edit disk, operation, recordings[next - 1])
  })

  Outcome.of(transcript, disk.meter)
}

fn record_clean_run(care: Care, bench: Bench, edit disk: Disk) -> List<Recording> {
  var driver = Demo.new(care), recordings = List<Recording>()
  for index, operation in bench.script {
    (before, steps_before) = (copy driver, disk.meter.steps)
    disk.start_operation()
    reply = driver.perform(edit disk, operation) catch _ { panic("a bench's clean run finishes") }
    if reply != bench.usual_reply(index) { panic("a mark stands for the bench's usual reply") }
    effect = disk.effect(disk.meter.steps - steps_before)
    recordings.push(Recording { before, after: driver, effect })
  }

  recordings
}

fn repeat_or_perform(
  edit driver: Demo,
  edit disk: Disk,
  operation: Operation,
  clean: Recording,
) -> Reply {
  if driver == clean.before and disk.can_repeat(clean.effect) {
    disk.repeat(clean.effect)
    driver = clean.after
    return :as_expected
  }

  disk.start_operation()
  reply = driver.perform(edit disk, operation)
  disk.compare_with(clean.effect)
  reply
}
