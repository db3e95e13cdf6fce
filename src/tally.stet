// Counts finished trials by field and symptom. Each core keeps a tally, and they're merged.
import ./bench { Checksums, TrialId }
import ./mapping { Rule }
import ./verdict { Symptom }

pub data Example { id: TrialId, name: Text, reason: Text, evidence: Text }

// `by_symptom` is in the order of Symptom's cases.
pub data Counts { trials: Int = 0, harmful: Int = 0, by_symptom: [Int; 9] = [0; 9] }

// What the report counts: all the trials, those that did harm, or those with one symptom.
pub type Column = trials | harmful | showing(Symptom)

pub spec fn Counts.under(self, column: Column) -> Int {
  match column {
    :trials => @trials
    :harmful => @harmful
    :showing(symptom) => @by_symptom[Int(symptom)]
  }
}

// What one trial adds to a column.
pub spec fn Column.share_of(self, symptoms: [Symptom]) -> Int {
  match self {
    :trials => 1
    :harmful => Int(symptoms.any(symptom => symptom.is_harm))
    :showing(symptom) => symptoms.count_of(symptom)
  }
}

fn Counts.add_trial(edit self, symptoms: [Symptom]) {
  claim every column: Column {
    @under(column) == (old self).under(column) + column.share_of(symptoms)
  }

  @trials += 1
  @harmful += Int(verdict.is_harmful(symptoms))
  for done, symptom in symptoms {
    invariant every each: Symptom {
      @by_symptom[Int(each)] == (old @by_symptom)[Int(each)] + symptoms[..done].count_of(each)
    }

    @by_symptom[Int(symptom)] += 1
  }
}

pub fn Counts.add(edit self, other: Counts) {
  claim every column: Column {
    @under(column) == (old self).under(column) + other.under(column)
  }

  @trials += other.trials
  @harmful += other.harmful
  for position, count in other.by_symptom { @by_symptom[position] += count }
}

// The trials of one field that treated its checksums in one way. Each harm's example is its first.
pub data Group {
  field: Text,
  checksums: Checksums,
  first: TrialId,
  counts: Counts = Counts {},
  examples: Map<Symptom, Example> = Map(),
}

fn Group.lacks_example(self, symptom: Symptom, id: TrialId) -> Bool {
  @examples.get(symptom) is none or id.order() < @examples[symptom].id.order()
}

fn Group.note_trial(edit self, id: TrialId, symptoms: [Symptom], describe: fn(Symptom) -> Example) {
  claim @counts == old @counts

  if id.order() < @first.order() { @first = id }
  for symptom in symptoms {
    if symptom.is_harm and @lacks_example(symptom, id) { @examples[symptom] = describe(symptom) }
  }
}

fn Group.merge(edit self, other: Group) {
  claim every column: Column {
    @counts.under(column) == (old @counts).under(column) + other.counts.under(column)
  }

  if other.first.order() < @first.order() { @first = other.first }
  for symptom, example in other.examples {
    if @lacks_example(symptom, example.id) { @examples[symptom] = example }
  }

  @counts.add(other.counts)
}

// A field is known by its line in the layout.
pub data Tally { groups: Map<(Int, Checksums), Group> = Map() }

pub spec fn Tally.under(self, column: Column) -> Int {
  @groups.values().sum(group => group.counts.under(column))
}

// Trials may come in any order. `describe` is only called for one that's an example so far.
pub fn Tally.count(
  edit self,
  id: TrialId,
  field: Rule,
  checksums: Checksums,
  symptoms: [Symptom],
  describe: fn(Symptom) -> Example,
) {
  // The trial is counted once, and under each symptom that it showed.
  claim every column: Column {
    @under(column) == (old self).under(column) + column.share_of(symptoms)
  }

  edit group = @groups.get_or_insert_by((field.line, checksums), () => {
    Group { field: field.name, checksums, first: id }
  })

  group.counts.add_trial(symptoms)
  group.note_trial(id, symptoms, describe)
}

pub fn Tally.merge(edit self, other: Tally) {
  claim every column: Column {
    @under(column) == (old self).under(column) + other.under(column)
  }

  for key, more in other.groups {
    invariant every column: Column {
      @under(column) + _rest.entry_list().sum(entry => entry.value.counts.under(column))
        == (old self).under(column) + other.under(column)
    }

    @groups.get_or_insert_by(key, () => Group { ..more, counts: Counts {} }).merge(more)
  }
}

// The fields are in the order of their first trials, and so are each one's groups, apart from its
// unfixable one.
pub fn Tally.in_order(self) -> List<Group> {
  by_field = @groups.values().sorted_by(group => group.first.order()).group_by(group => group.field)
  by_field.values().flat_map(with_unfixable_after_corrected)
}

// The two stand where the earlier one did.
fn with_unfixable_after_corrected(groups: [Group]) -> List<Group> {
  ways = groups.group_by(group => {
    if group.checksums is :unfixable { Checksums.corrected } else { group.checksums }
  })

  ways.values().flat_map(way => way.sorted_by(group => group.checksums is :unfixable))
}

pub fn Tally.total(self) -> Counts {
  claim every column: Column { result.under(column) == @under(column) }

  var total = Counts {}
  for _, group in @groups { total.add(group.counts) }
  total
}
