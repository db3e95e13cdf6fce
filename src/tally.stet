// Counts finished trials by field and symptom. Each core keeps a tally, and they're merged.
import ./bench { Checksums, TrialId }
import ./mapping { Rule }
import ./verdict { Symptom }

pub data Example { id: TrialId, reason: Text, evidence: Text }

// `by_symptom` is in the order of Symptom's cases.
pub data Counts { trials: Int = 0, harmful: Int = 0, by_symptom: [Int; 9] = [0; 9] }

pub fn Counts.add(edit self, other: Counts) {
  @trials += other.trials
  @harmful += other.harmful
  for position, count in other.by_symptom { @by_symptom[position] += count }
}

// The trials of one field that treated its checksums in one way. Each harm's example is its first.
pub data Group {
  field: Text,
  checksums: Checksums,
  first: TrialId,
  counts: Counts = Counts {},
  examples: Map<Symptom, Example> = Map(),
}

fn Group.lacks_example(self, symptom: Symptom, id: TrialId) -> Bool {
  @examples.get(symptom) is none or id.order() < @examples[symptom].id.order()
}

// A field is known by its line in the layout.
pub data Tally { groups: Map<(Int, Checksums), Group> = Map() }

// Trials may come in any order. `describe` is only called for one that's an example so far.
pub fn Tally.count(
  edit self,
  id: TrialId,
  field: Rule,
  checksums: Checksums,
  symptoms: [Symptom],
  describe: fn(Symptom) -> Example,
) {
  edit group = @groups.get_or_insert_by((field.line, checksums), () => {
    Group { field: field.name, checksums, first: id }
  })

  if id.order() < group.first.order() { group.first = id }
  group.counts.trials += 1
  group.counts.harmful += Int(verdict.is_harmful(symptoms))
  for symptom in symptoms {
    group.counts.by_symptom[Int(symptom)] += 1
    if symptom.is_harm and group.lacks_example(symptom, id) {
      group.examples[symptom] = describe(symptom)
    }
  }
}

pub fn Tally.merge(edit self, other: Tally) {
  for key, more in other.groups {
    edit group = @groups.get_or_insert_by(key, () => Group { ..more, counts: Counts {} })
    if more.first.order() < group.first.order() { group.first = more.first }
    group.counts.add(more.counts)
    for symptom, example in more.examples {
      if group.lacks_example(symptom, example.id) { group.examples[symptom] = example }
    }
  }
}

// The fields are in the order of their first trials, and so are each one's groups.
pub fn Tally.in_order(self) -> List<Group> {
  by_field = @groups.values().sorted_by(group => group.first.order()).group_by(group => group.field)
  by_field.values().flatten()
}

pub fn Tally.total(self) -> Counts {
  var total = Counts {}
  for _, group in @groups { total.add(group.counts) }
  total
}
