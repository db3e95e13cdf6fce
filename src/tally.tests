type Finding { rank: u8, is_size: Bool, checksums: Checksums, symptoms: Set<Symptom>, core: u8 }

fn Finding.field(self) -> Text {
  if @is_size { "inode.size" } else { "inode.kind" }
}

// Counts the trials backward, on three cores.
fn tally_of(trials: [(TrialId, Finding)]) -> Tally {
  var parts = List.filled(3, Tally {}), whole = Tally {}
  for (id, finding) in trials.reversed() {
    rule = Rule { line: Int(finding.is_size), name: finding.field(), kind: :data, shape: :bytes(1) }
    parts[finding.core % 3].count(id, rule, finding.checksums, finding.symptoms.keys(), symptom => {
      Example { id, name: "{id.number}", reason: "", evidence: symptom.name }
    })
  }

  for part in parts { whole.merge(part) }
  whole
}

test "each trial is in exactly one group, which is its own" (findings: List<Finding>) {
  in_order = findings.sorted_by(finding => finding.rank % 4)
  trials = List.filled_by(in_order.size, number => {
    (TrialId { rank: in_order[number].rank % 4, number }, copy in_order[number])
  })

  var expected = List<Group>()
  for field, of_field in trials.group_by(trial => trial.1.field()) {
    var rows = List<Checksums>()
    for (_, finding) in of_field {
      if finding.checksums is :unfixable { rows.push_unique(:corrected) }
      rows.push_unique(finding.checksums)
      if finding.checksums is :corrected { rows.push_unique(:unfixable) }
    }

    for checksums in rows {
      members = of_field.filter(trial => trial.1.checksums == checksums)
      if members.is_empty() { continue }
      var group = Group { field, checksums, first: members[0].0 }
      group.counts.trials = members.size
      group.counts.harmful = members.count(trial => trial.1.symptoms.any(each => each.is_harm))
      for symptom in Symptom.all {
        showing = members.filter(trial => trial.1.symptoms.has(symptom))
        group.counts.by_symptom[Int(symptom)] = showing.size
        if symptom.is_harm and showing.first() is some((id, _)) {
          group.examples[symptom] = Example {
            id,
            name: "{id.number}",
            reason: "",
            evidence: symptom.name,
          }
        }
      }

      expected.push(group)
    }
  }

  tally = tally_of(trials)
  expect tally.in_order() == expected
  expect tally.total().trials == findings.size
}
