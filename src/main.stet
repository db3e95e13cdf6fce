// The command line. It exits with 1 if it finds harm, 2 if it can't run and 3 if output is lost.
import cli
import io
import system
import ./bench { Checksums, TrialName }
import ./campaign { Driver, Refusal, Selection, Subject }
import ./layout
import ./pebble { Care }
import ./program { Program, Status }
import ./recipes { Outline }
import ./report
import ./source { Source }
import ./verdict
import ./volume { Volume }

// Damages a file system one field at a time, and reports what its driver does.
data Options {
  driver: cli.Setting?,    // the driver to try, which is a program
  layout: cli.File?,       // the description of its structures
  demo: Care?,             // use a built-in driver and layout in place of those
  recipes: cli.File?,      // use your own volumes in place of the samples
  timeout: Duration = 5s,  // how long a driver may go without a step or a reply
  steps: Steps?,           // each trial's allowance (default: 10 times what a clean run takes)
  halt: Status?,           // how the driver ends on purpose: its exit code, or 128 plus a signal
  command: Action,
} where timeout > 0s, "--timeout has to be above zero"

type Steps = Int where 1 <= it <= 1 << 56

type Action =
  | run(Run)  // run the trials, and group their outcomes by field and symptom
  | map(Volumes)  // list every field of the volumes
  | replay(trial: TrialName, Replay)  // show one trial in full, such as small:12

data Run {
  volume: List<Text>,  // use only this volume: small, fragmented, crowded, nested or your own
  field: List<Text>,  // damage only this structure or field, such as inode or inode.size
  checksums: ChecksumChoice = :both,  // what to do with the checksums over a damaged field
  list: Bool,  // print a line for each trial, in place of the groups
}

type ChecksumChoice = stale | corrected | both

data Volumes {
  volume: List<Text>,  // use only this volume: small, fragmented, crowded, nested or your own
}

data Replay {
  save: cli.File?,  // save the damaged volume to a new file, before the driver runs
}

Options is cli.Cli {
  driver as "--driver PROGRAM", demo as "--demo", halt as "--halt STATUS", command as "COMMAND"
}

Run is cli.Cli {
  volume as "--volume NAME", field as "--field NAME", checksums as "--checksums"
}

Volumes is cli.Cli { volume as "--volume NAME" }

// `unfound` has the structures to warn of.
data Answer { text: Text, found_harm: Bool = false, unfound: List<Text> = [] }

fn run(subject: Subject, sources: [Source], options: Run) -> Answer {
  claim if succeeds {
    any Subject.run_all returned findings {
      result.found_harm == (findings.tally.under(:harmful) > 0)
    }
  }

  checksums: List<Checksums> = match options.checksums {
    :stale => [:uncovered, :stale]
    :corrected => [:uncovered, :corrected, :unfixable]
    :both => [:uncovered, :stale, :corrected, :unfixable]
  }

  benches = subject.benches(sources)
  selection = Selection { fields: options.field, checksums }
  findings = subject.run_all(benches, selection, options.list)
  Answer {
    text: if options.list { findings.listing() } else { report.summary(benches, findings.tally) },
    found_harm: findings.tally.total().harmful > 0,
    unfound: if options.field.is_empty() { subject.unfound_structures(benches) } else { [] },
  }
}

fn replay(subject: Subject, source: Source, number: Size, image: Path?) -> Answer {
  claim if succeeds {
    any Subject.run(_, bench, _) returned outcome {
      if outcome.transcript.stop is some(:overrun | :crash(_))
          or bench.has_wrong_data(outcome.transcript.replies) {
        result.found_harm
      }
    }
  }

  bench = subject.bench(source)
  trial = bench.trial(number) catch missing {
    fail Refusal { message: "the trials of {bench.name} are numbered from 1 to {missing.count}" }
  }

  if image is some(path) {
    save_image(bench.damage(trial.fault, trial.checksums).volume, path)
  }

  outcome = subject.run(bench, trial)
  Answer {
    text: report.replay(bench, trial, outcome),
    found_harm: verdict.is_harmful(bench.symptoms(outcome)),
  }
}

// A slip of the hand mustn't replace the layout, the driver or a good image with a damaged one.
fn save_image(volume: Volume, path: Path) {
  {
    if io.exists(path) { fail io.error(path, :exists) }
    io.save_with(path, add => {
      for number in 0..volume.geometry.block_count { add(volume.block(number).bytes()) }
    })
  } catch e {
    fail Refusal { message: "{e}" }
  }
}

// Reads the layout, and starts no driver.
fn described(options: Options) -> (Driver, layout.Layout) {
  match (options.demo, options.driver, options.layout) {
    (some(care), none, none) => (:demo(care), parse_layout(pebble.layout_text))
    (none, some(name), some(file)) => {
      parsed = parse_layout(io.read_text(file.path()) catch e { fail Refusal { message: "{e}" } })

      // Thousands of trials' messages would bury the report.
      shows_errors = options.command is not :run(_)
      supplied = Program {
        command: "{name.setting()}",
        patience: options.timeout,
        shows_errors,
        halt: options.halt,
      }

      (:supplied(supplied), parsed)
    }
    else => fail Refusal { message: "give either --driver and --layout, or --demo" }
  }
}

fn parse_layout(text: Str) -> layout.Layout {
  layout.parse(text) catch mistake { fail Refusal { message: "{mistake}" } }
}

fn read_recipes(path: Path, is_flat: Bool) -> List<Outline> {
  bytes = io.read(path) catch e { fail Refusal { message: "{e}" } }

  // Then a byte that isn't text is a mistake like any other, which has a line.
  recipes.parse(bytes.utf8_lossy(), is_flat) catch mistake { fail Refusal { message: "{mistake}" } }
}

fn sources_for(command: Action, outlines: [Outline], is_flat: Bool) -> List<Source> {
  names: List<Text> = match command {
    :run(chosen) => chosen.volume
    :map(chosen) => chosen.volume
    :replay(trial, _) => [trial.volume]
  }

  known = source.all(outlines).map(each => "{each.name()}")
  if not names.all(name => known.has(name)) {
    problem = if command is :replay(_, _) {
      "TRIAL isn't valid"
    } else {
      "--volume has to be one of {known.join(", ")}"
    }

    fail Refusal { message: "{problem} (see --help)" }
  }

  source.chosen(names, outlines, is_flat)
}

fn answer_to(options: Options) -> Answer {
  // A recipe with a mistake runs no driver.
  claim before carry_out(_, _, _, _) { options.recipes is none or recipes.parse returned _ }
  claim never uses programs except [carry_out]

  (driver, parsed) = described(options)
  outlines = if options.recipes is some(file) {
    read_recipes(file.path(), parsed.is_flat)
  } else {
    []
  }

  carry_out(options, driver, parsed, sources_for(options.command, outlines, parsed.is_flat))
}

fn carry_out(options: Options, driver: Driver, parsed: layout.Layout, sources: [Source]) -> Answer {
  subject = Subject {
    driver: driver.probed(parsed.geometry),
    layout: parsed,
    allowance: options.steps,
  }

  match options.command {
    :run(chosen) => run(subject, sources, chosen)
    :replay(trial, chosen) => replay(subject, sources[0], trial.number, chosen.save?.path())
    :map(_) => {
      benches = subject.benches(sources)
      Answer {
        text: benches.map(report.field_map).join("\n"),
        unfound: subject.unfound_structures(benches),
      }
    }
  }
}

fn main() -> u8 {
  options = cli.read<Options>("corrupt") catch e { return cli.report(e) }
  answer = answer_to(options) catch refusal {
    return io.report(2, "corrupt: {system.unquoted_line(refusal.message)}")
  }

  for name in answer.unfound {
    io.print_error("corrupt: warning: no volume that was used has a structure named {name}")
  }

  io.with_stdout(add => add(answer.text)) catch e {
    return io.report(3, "corrupt: output was lost: {e}")
  }

  if answer.found_harm { 1 } else { 0 }
}
