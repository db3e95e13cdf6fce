// Runs many trials of a sample driver on one disk.
import ./bench { Bench, Trial }
import ./meter { Meter }
import ./operations
import ./pebble { Care }
import ./pebble_disk { Disk }
import ./verdict { Outcome }

pub fn run(care: Care, bench: Bench, trials: [Trial], finish: fn(Trial, Outcome)) {
  var disk = Disk.new(bench.clean, Meter.new(bench.allowance))
  clean = copy disk.bytes
  for trial in trials {
    disk.start_trial(clean, bench.patches(trial), bench.allowance)
    var driver = pebble.Driver.new(care)
    transcript = operations.record(bench.script, operation => driver.perform(edit disk, operation))
    finish(trial, Outcome.of(transcript, disk.meter))
  }
}
