// What the commands print.
import unicode
import ./bench { Bench, Trial }
import ./tally { Counts, Example, Group, Tally }
import ./verdict { Outcome, Symptom }
import ./wording
import ./workload { Check }

pub fn field_map(bench: Bench) -> Text {
  block_size = bench.clean.geometry.block_size
  var rows: List<List<Text>> = [["block", "byte", "field", "kind", "value"]]
  for field in bench.map.fields {
    rows.push([
      "{field.at / block_size}",
      "{field.at % block_size}",
      wording.field_label(field),
      wording.kind_name(field.rule.kind),
      wording.value_text(field, field.place().read(bench.clean)),
    ])
  }

  "{volume_line(bench)}\n{unicode.format_table(rows, [:right, :right])}"
}

fn volume_line(bench: Bench) -> Text {
  structures = bench.map.instances.size.with_noun("structure", "structures")
  fields = bench.map.fields.size.with_noun("field", "fields")
  steps = bench.allowance.with_noun("step", "steps")
  "{bench.name}: {structures}, {fields}, {steps} allowed per trial"
}

pub fn example(bench: Bench, trial: Trial, outcome: Outcome, symptom: Symptom) -> Example {
  Example {
    id: bench.id_of(trial),
    name: "{bench.name_of(trial)}",
    reason: trial.fault.reason.words(bench.map),
    evidence: wording.evidence(symptom, bench.checks, outcome),
  }
}

pub fn summary(benches: [Bench], tally: Tally) -> Text {
  groups = tally.in_order()
  total = tally.total()
  var text = benches.map(volume_line).join("\n") + "\n\n" + count_table(groups, total)
  for symptom in Symptom.all {
    if symptom.is_harm and total.by_symptom[Int(symptom)] > 0 {
      text.add("\n{symptom.title}, with an example for each field:\n{examples(groups, symptom)}")
    }
  }

  text
    + "\n{total.harmful.with_commas()} of {total.trials.with_noun("trial", "trials")} did harm.\n"
}

fn count_table(groups: [Group], total: Counts) -> Text {
  var header: List<Text> = ["field", "checksum", "trials"]
  for symptom in Symptom.all { header.push(symptom.name) }

  var rows: List<List<Text>> = [header]
  for group in groups {
    rows.push(count_row(group.field, group.checksums.label, group.counts))
  }

  rows.push(count_row("total", "", total))
  unicode.format_table(rows, List.filled_by(header.size, column => if column < 2 {
    :left
  } else {
    :right
  }))
}

fn count_row(field: Str, checksums: Str, counts: Counts) -> List<Text> {
  // Each symptom's column has its count, or a dot for none.
  claim every symptom: Symptom {
    count = counts.by_symptom[Int(symptom)]
    result.get(3 + Int(symptom)) is some(cell) and cell == if count == 0 { "." } else { "{count}" }
  }

  var row: List<Text> = [field, checksums, "{counts.trials}"]
  for count in counts.by_symptom {
    row.push(if count == 0 { "." } else { "{count}" })
  }

  row
}

fn examples(groups: [Group], symptom: Symptom) -> Text {
  var rows = List<List<Text>>()
  for group in groups {
    first = group.examples.get(symptom) else continue
    rows.push(["  {group.field}", group.checksums.label, first.name, first.reason, first.evidence])
  }

  unicode.format_table(rows, [])
}

// A trial's line in a listing, with tabs between the columns.
pub fn line(bench: Bench, trial: Trial, symptoms: [Symptom]) -> Text {
  field = bench.field_of(trial.fault).rule.name
  reason = trial.fault.reason.words(bench.map)
  names = symptoms.map(symptom => symptom.name).join(",")
  "{bench.name_of(trial)}\t{field}\t{trial.checksums.label}\t{reason}\t{names}\n"
}

// One trial in full: what was planted, each reply and its grade, and the symptoms.
pub fn replay(bench: Bench, trial: Trial, outcome: Outcome) -> Text {
  var text = "{planted_error(bench, trial)}\n{dialogue(bench.checks, outcome)}\n"
  for symptom in bench.symptoms(outcome) {
    text.add("{symptom.title}: {wording.evidence(symptom, bench.checks, outcome)}\n")
  }

  text
}

fn planted_error(bench: Bench, trial: Trial) -> Text {
  field = bench.field_of(trial.fault)
  block_size = bench.clean.geometry.block_size
  wrong = trial.fault.value(bench.map, bench.clean)
  position = "block {field.at / block_size}, byte {field.at % block_size}"
  rows: List<List<Text>> = [
    ["trial", "{bench.name_of(trial)}"],
    ["field", "{wording.field_label(field)} at {position}"],
    ["was", wording.value_text(field, field.place().read(bench.clean))],
    ["is", "{wording.value_text(field, wrong)} ({trial.fault.reason.words(bench.map)})"],
    ["checksum", trial.checksums.label],
  ]

  unicode.format_table(rows, [])
}

fn dialogue(checks: [Check], outcome: Outcome) -> Text {
  replies = outcome.transcript.replies
  var rows = List<List<Text>>()
  for index, grade in verdict.grade_all(checks, replies) {
    reply = replies[index]
    remark = match grade {
      :right => "ok: {wording.reply_text(reply)}"
      :excused => "ok after a failed change: {wording.reply_text(reply)}"
      :wrong => "WRONG: {wording.difference(reply, checks[index].expected)}"
      :error(kind) => "ERROR: {kind.message}"
    }

    rows.push(["{checks[index].operation}", remark])
  }

  if wording.stop_text(outcome) is some(stop) {
    rows.push(["{checks[replies.size].operation}", stop])
  }

  unicode.format_table(rows, [])
}
