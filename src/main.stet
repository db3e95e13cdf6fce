// The command line. It exits with 1 if it finds harm, 2 if it can't run and 3 if output is lost.
import cli
import io
import system
import ./bench { Checksums, TrialId }
import ./campaign { Driver, Refusal, Selection, Subject }
import ./layout
import ./pebble { Care }
import ./process { Program }
import ./report
import ./samples { Sample }
import ./verdict
import ./volume { Volume }

// Damages a file system one field at a time, and reports what its driver does.
data Options {
  driver: cli.Setting?,    // the driver to try, which is a program
  layout: cli.File?,       // the description of its structures
  demo: Care?,             // use a built-in driver and layout in place of those
  timeout: Duration = 5s,  // how long a driver may go without a step or a reply
  steps: Steps?,           // each trial's allowance (default: 10 times what a clean run takes)
  command: Action,
} where timeout > 0s, "--timeout has to be above zero"

type Steps = Int where 1 <= it <= 1 << 56

type Action =
  | run(Run)                        // run the trials, and group their outcomes by field and symptom
  | map(Volumes)                    // list every field of the sample volumes
  | replay(trial: TrialId, Replay)  // show one trial in full, such as small:12

data Run {
  volume: List<Sample>,  // use only this sample volume
  field: List<Text>,  // damage only this structure or field, such as inode or inode.size
  checksums: ChecksumChoice = :both,  // what to do with the checksums over a damaged field
  list: Bool,  // print a line for each trial, in place of the groups
}

type ChecksumChoice = stale | corrected | both

data Volumes {
  volume: List<Sample>,  // use only this sample volume
}

data Replay {
  save: cli.File?,  // save the damaged volume to a new file, before the driver runs
}

Options is cli.Cli {
  driver as "--driver PROGRAM", demo as "--demo", command as "COMMAND"
}

Run is cli.Cli {
  volume as "--volume", field as "--field NAME", checksums as "--checksums"
}

Volumes is cli.Cli { volume as "--volume" }

// `unfound` has the structures to warn of.
data Answer { text: Text, found_harm: Bool = false, unfound: List<Text> = [] }

fn run(subject: Subject, options: Run) -> Answer {
  claim if succeeds {
    any Subject.run_all returned findings {
      result.found_harm == (findings.tally.under(:harmful) > 0)
    }
  }

  checksums: List<Checksums> = match options.checksums {
    :stale => [:uncovered, :stale]
    :corrected => [:uncovered, :corrected, :unfixable]
    :both => [:uncovered, :stale, :corrected, :unfixable]
  }

  benches = subject.benches(options.volume)
  selection = Selection { fields: options.field, checksums }
  findings = subject.run_all(benches, selection, options.list)
  Answer {
    text: if options.list { findings.listing() } else { report.summary(benches, findings.tally) },
    found_harm: findings.tally.total().harmful > 0,
    unfound: if options.field.is_empty() { subject.unfound_structures(benches) } else { [] },
  }
}

fn replay(subject: Subject, id: TrialId, image: Path?) -> Answer {
  claim if succeeds {
    any Subject.run(_, bench, _) returned outcome {
      if outcome.transcript.stop is some(:overrun)
          or bench.has_wrong_data(outcome.transcript.replies) {
        result.found_harm
      }
    }
  }

  bench = subject.bench(id.sample)
  trial = bench.trial(id.number) catch missing {
    fail Refusal {
      message: "the trials of {id.sample.name} are numbered from 1 to {missing.count}",
    }
  }

  if image is some(path) {
    save_image(bench.damage(trial.fault, trial.checksums).volume, path)
  }

  outcome = subject.run(bench, trial)
  Answer {
    text: report.replay(bench, trial, outcome),
    found_harm: verdict.is_harmful(bench.symptoms(outcome)),
  }
}

// A slip of the hand mustn't replace the layout, the driver or a good image with a damaged one.
fn save_image(volume: Volume, path: Path) {
  {
    if io.exists(path) { fail io.error(path, :exists) }
    io.save_with(path, add => {
      for number in 0..volume.geometry.block_count { add(volume.block(number).bytes()) }
    })
  } catch e {
    fail Refusal { message: "{e}" }
  }
}

fn subject_of(options: Options) -> Subject {
  match (options.demo, options.driver, options.layout) {
    (some(care), none, none) => Subject {
      driver: :demo(care),
      layout: parse_layout(pebble.layout_text),
      allowance: options.steps,
    }
    (none, some(name), some(file)) => {
      parsed = parse_layout(io.read_text(file.path()) catch e { fail Refusal { message: "{e}" } })

      // Thousands of trials' messages would bury the report.
      shows_errors = options.command is not :run(_)
      supplied = Program { command: "{name.setting()}", patience: options.timeout, shows_errors }
      Subject {
        driver: Driver.of(supplied, parsed.geometry),
        layout: parsed,
        allowance: options.steps,
      }
    }
    else => fail Refusal { message: "give either --driver and --layout, or --demo" }
  }
}

fn parse_layout(text: Str) -> layout.Layout {
  layout.parse(text) catch mistake { fail Refusal { message: "{mistake}" } }
}

fn answer_to(options: Options) -> Answer {
  subject = subject_of(options)
  match options.command {
    :run(chosen) => run(subject, chosen)
    :replay(id, chosen) => replay(subject, id, chosen.save?.path())
    :map(volumes) => {
      benches = subject.benches(volumes.volume)
      Answer {
        text: benches.map(report.field_map).join("\n"),
        unfound: subject.unfound_structures(benches),
      }
    }
  }
}

fn main() -> u8 {
  options = cli.read<Options>("corrupt") catch e { return cli.report(e) }
  answer = answer_to(options) catch refusal {
    return io.report(2, "corrupt: {system.unquoted_line(refusal.message)}")
  }

  for name in answer.unfound {
    io.print_error("corrupt: warning: no volume that was used has a structure named {name}")
  }

  io.with_stdout(add => add(answer.text)) catch e {
    return io.report(3, "corrupt: output was lost: {e}")
  }

  if answer.found_harm { 1 } else { 0 }
}
