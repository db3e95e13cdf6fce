// Groups finished trials by field and symptom.
import ./bench { Checksums, TrialId }
import ./verdict { Symptom }

// A finished trial. Each symptom comes with its evidence.
pub data Finding {
  id: TrialId,
  field: Text,
  checksums: Checksums,
  reason: Text,
  symptoms: Map<Symptom, Text>,
}

// The trials of one field that treated its checksums in one way.
pub data Group { field: Text, checksums: Checksums, findings: List<Finding> }

// The fields keep the order in which they first appear.
pub fn group(findings: [Finding]) -> List<Group> {
  var groups = List<Group>()
  for field, of_field in findings.group_by(finding => finding.field) {
    for checksums, members in of_field.group_by(finding => finding.checksums) {
      groups.push(Group { field, checksums, findings: members })
    }
  }

  groups
}

pub fn count(findings: [Finding], symptom: Symptom) -> Size {
  findings.count(finding => finding.symptoms.has(symptom))
}

pub fn Finding.is_harmful(self) -> Bool { @symptoms.any((symptom, _) => symptom.is_harm) }

test "each trial is in exactly one group, which is its own" (findings: List<Finding>) {
  groups = group(findings)
  expect groups.sum(each => each.findings.size) == findings.size
  for each in groups {
    expect each.findings == findings.filter(
      finding => (finding.field, finding.checksums) == (each.field, each.checksums)
    )
  }
}
