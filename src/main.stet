// The command line. It exits with 1 if it finds harm, 2 if it can't run and 3 if output is lost.
import cli
import io
import system
import ./bench { Bench, UnfitDriver }
import ./layout { Layout }
import ./pebble { Care }
import ./report
import ./samples { Sample }
import ./verdict
import ./wording

// Damages a file system one field at a time, and reports what its driver does.
data Options {
  demo: Care,     // use a built-in driver and layout
  steps: Steps?,  // each trial's allowance (default: 10 times what a clean run takes)
  command: Action,
}

type Steps = Int where 1 <= it <= 1 << 56

type Action =
  | map(Volumes)  // list every field of the sample volumes

data Volumes {
  volume: List<Sample>,  // use only this sample volume
}

Options is cli.Cli { demo as "--demo", command as "COMMAND" }
Volumes is cli.Cli { volume as "--volume" }

data Refusal { message: Text }
data Answer { text: Text, found_harm: Bool = false }

// The file system that's being tried.
data Subject { driver: Care, layout: Layout, allowance: Size? }

fn Subject.bench(self, sample: Sample) -> Bench {
  Bench.new(sample, @layout, @allowance, (script, edit device) => {
    pebble.run(@driver, script, edit device)
  }) catch e {
    problem = match e {
      layout.Mistake(mistake) => "line {mistake.line} of the layout: {mistake.message}"
      UnfitDriver(unfit) => {
        symptom = verdict.symptoms(unfit.checks, unfit.outcome)[0]
        wording.evidence(symptom, unfit.checks, unfit.outcome)
      }
    }

    fail Refusal { message: "on the undamaged volume {sample.name}: {problem}" }
  }
}

// With none chosen, it's all of them.
fn Subject.benches(self, chosen: [Sample]) -> List<Bench> {
  Sample.all.filter(sample => chosen.is_empty() or chosen.has(sample)).map(sample => @bench(sample))
}

fn answer_to(options: Options) -> Answer {
  pebble_layout = layout.parse(pebble.layout_text) catch _ { panic("the built-in layout is valid") }
  subject = Subject { driver: options.demo, layout: pebble_layout, allowance: options.steps }
  match options.command {
    :map(volumes) => Answer {
      text: subject.benches(volumes.volume).map(report.field_map).join("\n"),
    }
  }
}

fn main() -> u8 {
  options = cli.read<Options>("corrupt") catch e { return cli.report(e) }
  answer = answer_to(options) catch refusal {
    return io.report(2, "corrupt: {system.unquoted_line(refusal.message)}")
  }

  io.with_stdout(add => add(answer.text)) catch e {
    return io.report(3, "corrupt: output was lost: {e}")
  }

  if answer.found_harm { 1 } else { 0 }
}
