// One volume, built by the driver, with the trials that can be run on it.
import ./damage { Damage, Patch }
import ./device { Device }
import ./faults { Fault, Plan, Target }
import ./layout { Layout }
import ./mapping { Field, VolumeMap }
import ./operations { Operation, Reply, Transcript }
import ./source { Source }
import ./verdict { Outcome, Symptom }
import ./volume { Volume }
import ./workload { Check }

// What's done with the checksums over a damaged field. A trial is `unfixable` in place of
// `corrected` if they can't all be made right.
pub table Checksums | label: Str {
  uncovered         | "none"
  stale             | "stale"
  corrected         | "corrected"
  unfixable         | "unfixable"
}

// Trials are numbered from 1, before any are filtered out.
pub data Trial { number: Size, fault: Fault, checksums: Checksums }

// Tells a run's trials apart, and orders them. `rank` is that of the volume's source.
pub data TrialId { rank: Size, number: Size }

pub fn TrialId.order(self) -> (Size, Size) { (@rank, @number) }

// Names a trial to the user, as in small:12.
pub data TrialName { volume: Text, number: Size }

TrialName is Shown {
  fn text(self) -> Text { "{@volume}:{@number}" }
}

pub TrialName is FromText {
  fn read(text: Str) -> TrialName? {
    (volume, some(digits)) = text.cut(':') else return none
    TrialName { volume, number: try Size.of(try digits.to_u64()) }
  }
}

pub type Bench {
  pub readonly name: Text,
  rank: Size,
  pub readonly clean: Volume,
  pub readonly map: VolumeMap,
  pub readonly checks: List<Check>,
  pub readonly allowance: Size,
  plan: Plan,
  pub readonly script: List<Operation>,  // The checks' operations.
  listings: Map<Size, Reply> = Map(),    // The clean run's, whose order is the driver's own.
}
  claim @script.size == @checks.size
  claim every check in @checks { check.fails_only_to_find() }

  // The clean run's replies were all right.
  claim every index, listing in @listings {
    index < @checks.size and verdict.is_right(listing, @checks[index].expected)
  }

// The driver went wrong with no damage, so its trials would say nothing.
pub data UnfitDriver { checks: List<Check>, outcome: Outcome }

// Unless the user sets an allowance, a trial gets this many times the steps of the clean run.
const default_headroom = 10

// The least that work on a clean volume gets. A format may visit every block a few times.
fn clean_allowance(layout: Layout) -> Size { 1_000_000 + 4 * layout.geometry.block_count }

// `drive` has to start a fresh driver each time.
pub fn Bench.new<E>(
  source: Source,
  layout: Layout,
  allowance: Size?,
  drive: fn([Operation], edit Device) -> Transcript fails E,
) -> Bench {
  recipe = source.recipe(layout.geometry.block_size)
  ample = max(allowance else 0, clean_allowance(layout))
  checks = workload.checks_for(recipe)
  clean = build_volume(Device.new(Volume.new(layout.geometry), ample), take recipe.setup, drive)

  script = checks.map(check => check.operation)
  var device = Device.new(clean, allowance else ample)
  baseline = observe(script, edit device, drive)
  listings = clean_listings(checks, baseline)

  map = VolumeMap.new(layout, clean)
  Bench {
    name: source.name(),
    rank: source.rank(),
    plan: Plan.new(map, clean),
    clean,
    map,
    checks,
    script,
    listings,
    allowance: allowance else (default_headroom * baseline.steps),
  }
}

fn build_volume<E>(
  take device: Device,
  take setup: List<Operation>,
  drive: fn([Operation], edit Device) -> Transcript fails E,
) -> Volume {
  var script: List<Operation> = [:format, :mount]
  script.append(setup)
  script.push(:unmount)
  outcome = observe(script, edit device, drive)
  var checks = List<Check>()
  for operation in take script { checks.push(Check { operation, expected: :done }) }
  expect_flawless(checks, outcome)

  var clean = device.volume
  clean.share_blocks()
  clean
}

fn expect_flawless(checks: [Check], outcome: Outcome) {
  if not verdict.is_flawless(checks, outcome) { fail UnfitDriver { checks, outcome } }
}

// Keeps those replies of the clean run that the checks don't spell out.
fn clean_listings(checks: [Check], clean_run: Outcome) -> Map<Size, Reply> {
  claim if succeeds {
    every index, listing in result {
      index < checks.size and verdict.is_right(listing, checks[index].expected)
    }
  }

  // So `usual_reply` gives just what the driver did.
  claim if succeeds {
    clean_run.transcript.replies.size == checks.size
      and every index, reply in clean_run.transcript.replies {
        reply == (result.get(index) else checks[index].expected)
      }
  }

  expect_flawless(checks, clean_run)
  var listings = Map<Size, Reply>()
  for index, reply in clean_run.transcript.replies {
    if reply is :names(_) { listings[index] = reply }
  }

  listings
}

fn observe<E>(
  script: [Operation],
  edit device: Device,
  drive: fn([Operation], edit Device) -> Transcript fails E,
) -> Outcome {
  transcript = drive(script, edit device)
  Outcome.of(transcript, device.meter)
}

// One field's trials, by the number of the first.
pub data Turn { target: Target, first_number: Size }

// The turns are in the map's order, so that those in one block are close together.
pub data Schedule { turns: List<Turn>, trial_count: Size }

pub fn Bench.schedule(self, is_chosen: fn(Field) -> Bool) -> Schedule {
  var turns = List<Turn>(), faults = List<Fault>(), first_number = 1, trial_count = 0
  for target in @plan.targets {
    var count = 0
    @visit_faults(Turn { target, first_number }, edit faults, each => {
      count += each.trial_count()
    })

    if is_chosen(@map.fields[target.field]) {
      turns.push(Turn { target, first_number })
      trial_count += count
    }

    first_number += count
  }

  turns.sort_by_int(turn => turn.target.field)
  Schedule { turns, trial_count }
}

// Whether the trial plants a value that its field doesn't have already.
pub spec fn Bench.is_real(self, trial: Trial) -> Bool { trial.fault.is_wrong(@map, @clean) }

pub fn Bench.add_trials(self, turn: Turn, edit trials: List<Trial>) {
  claim every trial in trials { @is_real(trial) or (old trials).has(trial) }

  var faults = List<Fault>()
  @visit_faults(turn, edit faults, each => {
    for number in each.first_number..each.first_number + each.trial_count() {
      trials.push(@trial_of(each, number))
    }
  })
}

pub data NoSuchTrial { count: Size }

pub fn Bench.trial(self, number: Size) -> Trial {
  claim if succeeds { @is_real(result) }

  var faults = List<Fault>(), count = 0, found: Trial? = none
  for target in @plan.targets {
    @visit_faults(Turn { target, first_number: count + 1 }, edit faults, each => {
      count += each.trial_count()
      if each.first_number <= number <= count { found = @trial_of(each, number) }
    })

    if found is some(trial) { return trial }
  }

  fail NoSuchTrial { count }
}

// A fault that's under a checksum makes two trials, of which the first leaves that stale. Any other
// fault makes one.
type NumberedFault { fault: Fault, first_number: Size, is_covered: Bool }

fn NumberedFault.trial_count(self) -> Size {
  if @is_covered { 2 } else { 1 }
}

// `faults` is scratch.
fn Bench.visit_faults(self, turn: Turn, edit faults: List<Fault>, visit: fn(NumberedFault)) {
  place = @map.fields[turn.target.field].place()
  var is_inside_a_span = false, may_change_a_span = false, first_number = turn.first_number
  @map.find_checksums_watching(place, position => {
    checksum = @map.checksums[position]
    if checksum.place.overlaps(place) { return }
    if checksum.span.touches(place) { is_inside_a_span = true } else { may_change_a_span = true }
  })

  @plan.list_faults(turn.target, @map, @clean, edit faults)
  for fault in faults {
    is_covered = is_inside_a_span or (may_change_a_span and @needs_correcting_in_place(fault))
    numbered = NumberedFault { fault, first_number, is_covered }
    visit(numbered)
    first_number += numbered.trial_count()
  }
}

// A field that's in no checksum's range moves none, but may change what one of them covers.
fn Bench.needs_correcting_in_place(self, fault: Fault) -> Bool {
  (place, value) = (@field_of(fault).place(), fault.value(@map, @clean))
  not damage.plant_and_correct(@clean, @map, place, value).corrected.is_empty()
}

fn Bench.trial_of(self, numbered: NumberedFault, number: Size) -> Trial {
  claim result.fault == numbered.fault

  checksums: Checksums = if not numbered.is_covered {
    :uncovered
  } else if number == numbered.first_number {
    :stale
  } else if @is_fixable(numbered.fault) {
    :corrected
  } else {
    :unfixable
  }

  Trial { number, fault: numbered.fault, checksums }
}

// This can be slow, so it isn't asked of trials that are only being counted.
fn Bench.is_fixable(self, fault: Fault) -> Bool {
  place = @field_of(fault).place()
  @map.is_steady(place)
    or damage.plant_if_fixable(@clean, @map, place, fault.value(@map, @clean)) is not none
}

pub fn Bench.id_of(self, trial: Trial) -> TrialId { TrialId { rank: @rank, number: trial.number } }

pub fn Bench.name_of(self, trial: Trial) -> TrialName {
  TrialName { volume: @name, number: trial.number }
}

pub fn Bench.field_of(self, fault: Fault) -> read Field { @map.fields[fault.field] }

pub spec fn Bench.is_planted(self, fault: Fault, damage: Damage) -> Bool {
  field = @map.fields.get(fault.field) else return false
  place = field.place()
  place.differs(damage.volume, @clean)
    and damage.corrects_only_what_it_must(place, @map, @clean)
    and if fault.value(@map, @clean) returns value { damage.is_only(place, value, @clean) }
}

pub fn Bench.damage(self, fault: Fault, checksums: Checksums) -> Damage {
  proved require fault.is_wrong(@map, @clean)

  // The field really is different, and no other bit is, apart from the checksums that had to
  // change.
  claim @is_planted(fault, result)
  claim checksums is :corrected | :unfixable or result.corrected.is_empty()
  claim checksums is :corrected or result.moves_nothing(@map)
  claim result.is_corrected()

  // Wherever a checksum goes, it spoils no field that's something else.
  claim every other in @map.fields {
    every at: Size {
      if other.place().has(at) and result.volume.byte(at) != @clean.byte(at) {
        @field_of(fault).place().has(at) or @map.checksums.any(checksum => checksum.place.has(at))
      }
    }
  }

  place = @field_of(fault).place()
  value = fault.value(@map, @clean)
  match checksums {
    :corrected => damage.plant_if_fixable(@clean, @map, place, value)
      else panic("only a trial that's fixable is labeled corrected")
    :unfixable => damage.plant_and_correct(@clean, @map, place, value)
    :stale | :uncovered => Damage { volume: damage.plant(@clean, place, value), corrected: [] }
  }
}

pub fn Bench.patches(self, trial: Trial) -> List<Patch> {
  proved require @is_real(trial)

  // Applied to the clean volume, they give the damaged one.
  claim damage.fit(result, @clean.geometry)
  claim any Bench.damage(_, fault, checksums) returned planted {
    fault == trial.fault and checksums == trial.checksums and every at: Size {
      damage.patched(@clean.byte(at), at, result, @clean.geometry.block_size)
        == planted.volume.byte(at)
    }
  }

  @damage(trial.fault, trial.checksums).patches(@field_of(trial.fault).place())
}

// What the driver replied in the clean run.
pub fn Bench.usual_reply(self, index: Size) -> read Reply {
  require index < @checks.size
  claim verdict.is_right(result, @checks[index].expected)

  if @listings.get(index) is some(listing) { listing } else { @checks[index].expected }
}

// The replies as the driver gave them, with the clean run's in place of each mark.
pub spec fn Bench.spelled_out(self, replies: [Reply]) -> [Reply] {
  require replies.size <= @checks.size

  range_list(0, replies.size).map(index => {
    if replies[index] is :as_expected { @usual_reply(index) } else { replies[index] }
  })
}

pub spec fn Bench.has_wrong_data(self, replies: [Reply]) -> Bool {
  replies.size <= @checks.size
    and any i in 0..replies.size { verdict.is_plainly_wrong(@checks, @spelled_out(replies), i) }
}

pub fn Bench.symptoms(self, outcome: Outcome) -> List<Symptom> {
  require outcome.transcript.replies.size <= @checks.size

  // Wrong data is silent corruption, whichever replies are marked as the clean run's.
  claim if @has_wrong_data(outcome.transcript.replies) { result.has(:silent) }
  claim result.has(:overrun) == (outcome.transcript.stop is some(:overrun))
  claim if outcome.transcript.stop is some(:crash(_)) { result.has(:crash) }
  claim every symptom: Symptom { result.count_of(symptom) <= 1 }

  spec replies = outcome.transcript.replies
  proof verdict.same_failures(@checks, replies, @spelled_out(replies), replies.size)
  verdict.symptoms(@checks, outcome)
}

pub fn Bench.run<E>(
  self,
  trial: Trial,
  drive: fn([Operation], edit Device) -> Transcript fails E,
) -> Outcome {
  proved require @is_real(trial)

  // The driver gets the damaged volume, and a whole allowance.
  claim before observe(_, device, _) {
    last Bench.damage(_, fault, checksums) returned planted
      and identical(device.volume, planted.volume)
      and fault == trial.fault
      and checksums == trial.checksums
      and device.meter.steps == 0
      and device.meter.allowance == @allowance
  }

  var device = Device.new(@damage(trial.fault, trial.checksums).volume, @allowance)
  observe(@script, edit device, drive)
}
