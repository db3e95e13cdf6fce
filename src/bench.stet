// One sample volume, built by the driver, with the trials that can be run on it.
import ./damage { Damage }
import ./device { Device }
import ./faults { Fault }
import ./layout { Layout }
import ./mapping { Field, VolumeMap }
import ./operations { Operation, Transcript }
import ./samples { Sample }
import ./verdict { Outcome }
import ./volume { Volume }
import ./workload { Check }

// What's done with the checksums over a damaged field.
pub table Checksums | label: Str {
  uncovered         | "none"
  stale             | "stale"
  corrected         | "corrected"
}

// Trials are numbered from 1, before any are filtered out.
pub data Trial { number: Size, fault: Fault, checksums: Checksums }

// Names a trial to the user, as in small:12.
pub data TrialId { sample: Sample, number: Size }

TrialId is Shown {
  fn text(self) -> Text { "{@sample.name}:{@number}" }
}

pub TrialId is FromText {
  fn read(text: Str) -> TrialId? {
    (name, some(digits)) = text.cut(':') else return none
    TrialId { sample: try Sample.from_name(name), number: try Size.of(try digits.to_u64()) }
  }
}

pub type Bench {
  pub readonly sample: Sample,
  pub readonly clean: Volume,
  pub readonly map: VolumeMap,
  pub readonly checks: List<Check>,
  pub readonly allowance: Size,
  script: List<Operation>,  // The checks' operations.
}

// The driver went wrong with no damage, so its trials would say nothing.
pub data UnfitDriver { checks: List<Check>, outcome: Outcome }

// Unless the user sets an allowance, a trial gets this many times the steps of the clean run.
const default_headroom = 10

// The least that work on a clean volume gets. A format may visit every block a few times.
fn clean_allowance(layout: Layout) -> Size { 1_000_000 + 4 * layout.geometry.block_count }

// `drive` has to start a fresh driver each time.
pub fn Bench.new<E>(
  sample: Sample,
  layout: Layout,
  allowance: Size?,
  drive: fn([Operation], edit Device) -> Transcript fails E,
) -> Bench {
  recipe = sample.recipe(layout.geometry.block_size)
  ample = max(allowance else 0, clean_allowance(layout))
  clean = build_volume(Device.new(Volume.new(layout.geometry), ample), recipe.setup, drive)

  checks = workload.checks_for(recipe)
  script = checks.map(check => check.operation)
  var device = Device.new(clean, allowance else ample)
  baseline = observe(script, edit device, drive)
  expect_flawless(checks, baseline)

  map = VolumeMap.new(layout, clean)
  Bench {
    sample,
    clean,
    map,
    checks,
    script,
    allowance: allowance else (default_headroom * baseline.steps),
  }
}

fn build_volume<E>(
  take device: Device,
  setup: [Operation],
  drive: fn([Operation], edit Device) -> Transcript fails E,
) -> Volume {
  var script: List<Operation> = [:format, :mount]
  script.extend(setup)
  script.push(:unmount)
  outcome = observe(script, edit device, drive)
  expect_flawless(script.map(operation => Check { operation, expected: :done }), outcome)

  var clean = device.volume
  clean.share_blocks()
  clean
}

fn expect_flawless(checks: [Check], outcome: Outcome) {
  if verdict.symptoms(checks, outcome) != [:harmless] { fail UnfitDriver { checks, outcome } }
}

fn observe<E>(
  script: [Operation],
  edit device: Device,
  drive: fn([Operation], edit Device) -> Transcript fails E,
) -> Outcome {
  transcript = drive(script, edit device)
  Outcome { transcript, steps: device.steps, first_stray_block: device.first_stray_block }
}

// A fault that's under a checksum makes two trials, and any other makes one.
pub fn Bench.trials(self) -> List<Trial> {
  var trials = List<Trial>()
  for fault in faults.plausible_faults(@map, @clean) {
    is_covered = not @damage(fault, :corrected).corrected.is_empty()
    ways: List<Checksums> = if is_covered { [:stale, :corrected] } else { [:uncovered] }
    for checksums in ways {
      trials.push(Trial { number: trials.size + 1, fault, checksums })
    }
  }

  trials
}

pub fn Bench.id_of(self, trial: Trial) -> TrialId {
  TrialId { sample: @sample, number: trial.number }
}

pub fn Bench.field_of(self, fault: Fault) -> read Field { @map.fields[fault.field] }

pub fn Bench.damage(self, fault: Fault, checksums: Checksums) -> Damage {
  place = @field_of(fault).place()
  match checksums {
    :corrected => damage.plant_and_correct(@clean, @map, place, fault.value)
    :stale | :uncovered => Damage {
      volume: damage.plant(@clean, place, fault.value),
      corrected: [],
    }
  }
}

pub fn Bench.run<E>(
  self,
  trial: Trial,
  drive: fn([Operation], edit Device) -> Transcript fails E,
) -> Outcome {
  var device = Device.new(@damage(trial.fault, trial.checksums).volume, @allowance)
  observe(@script, edit device, drive)
}
