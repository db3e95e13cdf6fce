// Runs the chosen trials against one file system.
import cores
import ./bench { Bench, Checksums, Trial, UnfitDriver }
import ./device { Device }
import ./layout { Layout }
import ./operations { Operation, Transcript }
import ./pebble { Care }
import ./program { Program }
import ./report
import ./samples { Sample }
import ./tally { Finding }
import ./verdict { Outcome }
import ./wording

// Why the command can't do what it was asked.
pub data Refusal { message: Text }

pub type Driver = demo(Care) | supplied(Program)

fn Driver.run(self, script: [Operation], edit device: Device) -> Transcript {
  match self {
    :demo(care) => pebble.run(care, script, edit device)
    :supplied(program) => program.run(script, edit device) catch e {
      fail Refusal { message: "can't start the driver: {e.reason}" }
    }
  }
}

// The file system that's being tried.
pub data Subject { driver: Driver, layout: Layout, allowance: Size? }

pub fn Subject.bench(self, sample: Sample) -> Bench {
  Bench.new(sample, @layout, @allowance, (script, edit device) => {
    @driver.run(script, edit device)
  }) catch e {
    problem = match e {
      Refusal(refusal) => fail refusal
      layout.Mistake(mistake) => "{mistake}"
      UnfitDriver(unfit) => {
        symptom = verdict.symptoms(unfit.checks, unfit.outcome)[0]
        wording.evidence(symptom, unfit.checks, unfit.outcome)
      }
    }

    fail Refusal { message: "on the undamaged volume {sample.name}: {problem}" }
  }
}

// With none chosen, it's all that the file system can hold.
pub fn Subject.benches(self, chosen: [Sample]) -> List<Bench> {
  samples = Sample.all.filter(sample => {
    if chosen.is_empty() { not (@layout.is_flat and sample is :nested) } else { chosen.has(sample) }
  })

  samples.map(sample => @bench(sample))
}

// A name in `fields` may also be a whole structure's. With no names, every field is chosen.
pub data Selection { fields: List<Text>, checksums: List<Checksums> }

fn is_named(field: Str, name: Str) -> Bool { field == name or field.cut('.').0 == name }

fn Selection.has(self, field: Str) -> Bool {
  @fields.is_empty() or @fields.any(name => is_named(field, name))
}

pub fn Subject.run_all(self, benches: [Bench], selection: Selection) -> List<Finding> {
  // A run that tried nothing mustn't pass for one that found no harm.
  if benches.all(bench => bench.map.fields.is_empty()) {
    fail Refusal { message: "the layout finds no fields" }
  }

  for name in selection.fields {
    if not benches.any(bench => bench.map.fields.any(field => is_named(field.rule.name, name))) {
      fail Refusal { message: "no field or structure named {name} was found" }
    }
  }

  var findings = List<Finding>()
  for bench in benches {
    var trials = List<Trial>()
    for turn in bench.schedule(field => selection.has(field.rule.name)).turns {
      bench.add_trials(turn, edit trials)
    }

    trials.retain(trial => selection.checksums.has(trial.checksums))
    trials.sort_by_int(trial => trial.number)
    findings.append(cores.map(trials, trial => report.finding(bench, trial, @run(bench, trial))))
  }

  findings
}

pub fn Subject.run(self, bench: Bench, trial: Trial) -> Outcome {
  bench.run(trial, (script, edit device) => @driver.run(script, edit device))
}
