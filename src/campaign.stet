// Runs the chosen trials against one file system.
import cores
import ./batch
import ./bench { Bench, Checksums, Schedule, Trial, TrialId, Turn, UnfitDriver }
import ./device { Device }
import ./layout { Layout }
import ./operations { Operation, Transcript }
import ./pebble { Care }
import ./pebble_trials
import ./program { Program }
import ./report
import ./source { Source }
import ./tally { Tally }
import ./verdict { Outcome, Symptom }
import ./volume { Geometry }
import ./wording

// Why the command can't do what it was asked.
pub data Refusal { message: Text }

pub type Driver =
  | demo(Care)
  | supplied(Program)  // It's run in batches if it offers them.
  | plain(Program)     // It's known not to.

// Trying a batch starts the driver, so one that doesn't offer them would print its messages twice.
pub fn Driver.probed(self, geometry: Geometry) -> Driver {
  if self is :supplied(supplied)
      and supplied.shows_errors
      and not batch.is_offered(supplied, geometry) {
    :plain(supplied)
  } else {
    self
  }
}

fn Driver.run(self, script: [Operation], edit device: Device) -> Transcript {
  match self {
    :demo(care) => pebble.run(care, script, edit device)
    :supplied(supplied) =>
      batch.run(supplied, script, edit device) else run_plainly(supplied, script, edit device)
    :plain(supplied) => run_plainly(supplied, script, edit device)
  }
}

// Calls `finish` once for each trial, in any order.
fn Driver.run_trials(self, bench: Bench, trials: [Trial], finish: fn(Trial, Outcome)) {
  proved require every trial in trials { bench.is_real(trial) }

  (supplied, left) = match self {
    :demo(care) => return pebble_trials.run(care, bench, trials, finish)
    :supplied(supplied) => (copy supplied, batch.run_trials(supplied, bench, trials, finish))
    :plain(supplied) => (copy supplied, copy trials)
  }

  for trial in left {
    finish(
      trial,
      bench.run(trial, (script, edit device) => run_plainly(supplied, script, edit device)),
    )
  }
}

fn run_plainly(supplied: Program, script: [Operation], edit device: Device) -> Transcript {
  program.run(supplied, script, edit device) catch e {
    fail Refusal { message: "can't start the driver: {e.reason}" }
  }
}

// The file system that's being tried.
pub data Subject { driver: Driver, layout: Layout, allowance: Size? }

pub fn Subject.bench(self, source: Source) -> Bench {
  Bench.new(source, @layout, @allowance, (script, edit device) => {
    @driver.run(script, edit device)
  }) catch e {
    problem = match e {
      Refusal(refusal) => fail refusal
      layout.Mistake(mistake) => "{mistake}"
      UnfitDriver(unfit) => {
        symptom = verdict.symptoms(unfit.checks, unfit.outcome)[0]
        wording.evidence(symptom, unfit.checks, unfit.outcome)
      }
    }

    fail Refusal { message: "on the undamaged volume {source.name()}: {problem}" }
  }
}

pub fn Subject.benches(self, sources: [Source]) -> List<Bench> {
  // What a driver prints has to come in order.
  if @driver is :supplied(supplied) | :plain(supplied) and supplied.shows_errors {
    return sources.map(source => @bench(source))
  }

  // A failure would cancel the other volumes, whose drivers would then seem to crash.
  results =
    cores.map(sources, source => BenchOrRefusal.built(@bench(source)) catch e { :refused(e) })
  var benches = List<Bench>()
  for each in take results {
    match take each {
      :built(bench) => benches.push(bench)
      :refused(refusal) => fail refusal
    }
  }

  benches
}

type BenchOrRefusal = built(Bench) | refused(Refusal)

// The names of the structures that none of the volumes has, in the layout's order.
pub fn Subject.unfound_structures(self, benches: [Bench]) -> List<Text> {
  @layout.structures.keys().filter(name => not benches.any(bench => bench.map.has_structure(name)))
}

// A name in `fields` may also be a whole structure's. With no names, every field is chosen.
pub data Selection { fields: List<Text>, checksums: List<Checksums> }

fn is_named(field: Str, name: Str) -> Bool { field == name or field.cut('.').0 == name }

fn Selection.has(self, field: Str) -> Bool {
  @fields.is_empty() or @fields.any(name => is_named(field, name))
}

// `lines` is empty unless the trials are to be listed.
pub data Findings { tally: Tally = Tally {}, lines: List<(TrialId, Text)> = [] }

fn Findings.add(edit self, bench: Bench, trial: Trial, outcome: Outcome, lists: Bool) {
  claim @tally.under(:trials) == (old @tally).under(:trials) + 1

  // Wrong data, an overrun and a crash each reach their own column, and count as harm.
  claim if bench.has_wrong_data(outcome.transcript.replies) {
    has_gained(old @tally, @tally, :silent)
  }

  claim if outcome.transcript.stop is some(:overrun) { has_gained(old @tally, @tally, :overrun) }
  claim if outcome.transcript.stop is some(:crash(_)) { has_gained(old @tally, @tally, :crash) }

  id = bench.id_of(trial)
  symptoms = bench.symptoms(outcome)
  @tally.count(
    id,
    bench.field_of(trial.fault).rule,
    trial.checksums,
    symptoms,
    symptom => report.example(bench, trial, outcome, symptom),
  )

  if lists { @lines.push((id, report.line(bench, trial, symptoms))) }
}

spec fn has_gained(before: Tally, after: Tally, harm: Symptom) -> Bool {
  after.under(:showing(harm)) == before.under(:showing(harm)) + 1
    and after.under(:harmful) == before.under(:harmful) + 1
}

pub fn Findings.listing(self) -> Text {
  var text = ""
  for position in @lines.sorted_indexes((a, b) => a.0.order() < b.0.order()) {
    text.add(@lines[position].1)
  }

  text
}

pub fn Subject.run_all(
  self,
  benches: [Bench],
  selection: Selection,
  lists: Bool = false,
) -> Findings {
  // A run that tried nothing mustn't pass for one that found no harm.
  if benches.all(bench => bench.map.fields.is_empty()) {
    fail Refusal { message: "the layout finds no fields" }
  }

  for name in selection.fields {
    if not benches.any(bench => bench.map.fields.any(field => is_named(field.rule.name, name))) {
      fail Refusal { message: "no field or structure named {name} was found" }
    }
  }

  schedules = cores.map(benches, bench => bench.schedule(field => selection.has(field.rule.name)))
  cores.fold(
    shares_of(schedules),
    :any_order,
    Findings {},
    share => {
      bench = benches[share.bench]
      var trials = List<Trial>()
      for turn in share.turns_in(schedules[share.bench]) { bench.add_trials(turn, edit trials) }
      trials.retain(trial => selection.checksums.has(trial.checksums))
      @run_share(bench, trials, lists)
    },
    (edit all, take part) => {
      all.tally.merge(part.tally)
      all.lines.append(take part.lines)
    },
  )
}

// One of the `count` parts that a bench's trials are dealt into, for one core to run.
type Share { bench: Size, position: Size, count: Size }

// Enough to repay what it costs to start a share.
const trials_per_share = 2048

fn shares_of(schedules: [Schedule]) -> List<Share> {
  var shares = List<Share>()
  for bench, schedule in schedules {
    rounds = schedule.trial_count.ceil_div(trials_per_share * cores.count())
    count = min(rounds * cores.count(), schedule.turns.size)
    for position in 0..count { shares.push(Share { bench, position, count }) }
  }

  shares
}

// The turns are dealt like cards, so that the slow ones are spread out. Each round starts with
// another share, or one might get the same field of every structure.
fn Share.turns_in(self, schedule: Schedule) -> List<Turn> {
  var turns = List<Turn>()
  for round in 0..schedule.turns.size.ceil_div(@count) {
    if schedule.turns.get(round * @count + (@position + round) % @count) is some(turn) {
      turns.push(turn)
    }
  }

  turns
}

fn Subject.run_share(self, bench: Bench, trials: [Trial], lists: Bool) -> Findings {
  proved require every trial in trials { bench.is_real(trial) }

  // What's counted is an outcome just as it came from a batch, or from a transcript and its meter.
  claim before Findings.add(_, _, _, outcome, _) {
    last batch.read_ending returned read and read == outcome
      or last Outcome.of returned made and made == outcome
  }

  var findings = Findings {}
  @driver.run_trials(bench, trials, (trial, outcome) => findings.add(bench, trial, outcome, lists))
  findings
}

pub fn Subject.run(self, bench: Bench, trial: Trial) -> Outcome {
  proved require bench.is_real(trial)

  bench.run(trial, (script, edit device) => @driver.run(script, edit device))
}
