// Chooses the errors that are plausible in each field of a mapped volume. They're plain values that
// are quick to work out again, so nothing has to keep them.
import ./mapping { Field, VolumeMap }
import ./place { NumberShape }
import ./volume { Volume }

pub type Reason =
  | neighbor(field: Size)
  | zero
  | all_ones
  | one_more
  | one_less
  | own_block
  | past_the_end
  | landmark(structure: Size)
  | own_index
  | doubled
  | halved
  | block_more
  | block_less
  | flag_flipped(bit: Size)
  | other_choice
  | undefined_choice
  | bit_flipped
  | slash
  | no_terminator
  | bit_cleared(bit: Size)
  | bit_set(bit: Size)

pub fn Reason.words(self, map: VolumeMap) -> Text {
  match self {
    :neighbor(_) => "a neighbor's value"
    :zero => "zero"
    :all_ones => "all ones"
    :one_more => "one more"
    :one_less => "one less"
    :own_block => "its own block"
    :past_the_end => "just past the end"
    :landmark(structure) => "the first {map.structure_name(structure)}'s block"
    :own_index => "its own index"
    :doubled => "doubled"
    :halved => "halved"
    :block_more => "a block more"
    :block_less => "a block less"
    :flag_flipped(bit) => "bit {bit} flipped"
    :other_choice => "another choice"
    :undefined_choice => "an undefined choice"
    :bit_flipped => "a bit flipped"
    :slash => "a slash"
    :no_terminator => "no terminator"
    :bit_cleared(bit) => "bit {bit} cleared"
    :bit_set(bit) => "bit {bit} set"
  }
}

// An error in the field at this position in the map. A number's wrong value is `number`, and that
// of bytes follows from the reason.
pub data Fault { field: Size, reason: Reason, number: u64 = 0 }

// Whether its field in the clean volume has some other value than the one that it plants.
pub spec fn Fault.is_wrong(self, map: VolumeMap, clean: Volume) -> Bool {
  opaque
  field = map.fields.get(@field) else return false
  if @value(map, clean) returns value { not field.place().holds(clean, value) }
}

pub fn Fault.value(self, map: VolumeMap, clean: Volume) -> List<u8> {
  field = map.fields[@field]
  if field.rule.shape is :number(shape) { return shape.encode(@number) }

  right = field.place().read(clean)
  match @reason {
    :neighbor(other) => map.fields[other].place().read(clean)
    :zero => List.filled(right.size, u8(0))
    :all_ones => List.filled(right.size, u8(0xff))
    :bit_flipped => flipped(right, 0)
    :bit_cleared(bit) | :bit_set(bit) => flipped(right, bit)
    :slash => concat(["/", right[1..]])
    :no_terminator => right.replace([0], "X")
    else => panic("only a number gets this error")
  }
}

fn flipped(take bytes: List<u8>, bit: Size) -> List<u8> {
  bytes[bit / 8] ^= u8(1) << (bit % 8)
  bytes
}

// A field to damage. Its neighbors are the nearest on each side, of the same name, whose value is
// neither zero nor the same. Where there's no such field, it's its own neighbor.
pub data Target { field: Size, neighbors: [Size; 2] }

// One block of each sort of structure, for a pointer to mistake for its own sort.
type Landmark { structure: Size, block: Int }

// The targets of one name come together.
pub type Plan { pub readonly targets: List<Target>, landmarks: List<Landmark> }

pub fn Plan.new(map: VolumeMap, clean: Volume) -> Plan {
  var groups = Map<Int, List<Size>>(), targets = List<Target>(), blocks = Map<Size, Int>()
  for index, field in map.fields { groups.get_or_insert(field.rule.line, []).push(index) }
  targets.reserve_exact(map.fields.size)
  for _, group in groups { add_targets(group, map, clean, edit targets) }

  for instance in map.instances {
    _ = blocks.get_or_insert(instance.structure, instance.at / clean.geometry.block_size)
  }

  Plan { targets, landmarks: blocks.map((structure, block) => Landmark { structure, block }) }
}

fn add_targets(group: [Size], map: VolumeMap, clean: Volume, edit targets: List<Target>) {
  (keys, blank) = value_keys(group, map, clean)
  start = targets.size
  var nearest = Nearest {}
  for position, field in group {
    // Of a run of unused items in an array, the first stands for the rest.
    key = keys[position]
    is_repeat = map.fields[field].item is some(item) and item > 0 and key == keys[position - 1]
    if is_repeat and (key == 0 or key == blank) { continue }
    targets.push(Target { field, neighbors: [nearest.pass(field, key), field] })
  }

  var next = targets.size
  nearest = Nearest {}
  for position, field in reverse group {
    if next == start or targets[next - 1].field != field { continue }
    next -= 1
    targets[next].neighbors[1] = nearest.pass(field, keys[position])
  }
}

// Returns a number for each field's value, and for a blank field's. Equal values get the same
// number, and a value of zero gets 0.
fn value_keys(group: [Size], map: VolumeMap, clean: Volume) -> (List<u64>, u64) {
  shape = map.fields[group[0]].rule.shape
  blank = List.filled(shape.size(), clean.geometry.blank)
  if shape is :number(number) {
    return (group.map(field => number.read(map.fields[field].at, clean)), number.decode(blank))
  }

  var known = Map.of_pairs([(List.filled(shape.size(), u8(0)), u64(0))])
  keys: List<u64> = group.map(field => {
    unused_key = u64(known.size)
    known.get_or_insert(map.fields[field].place().read(clean), unused_key)
  })

  (keys, known.get(blank) else 0)
}

type Passed { field: Size, key: u64 }

// The last field that wasn't zero, and the last such field with another value than that one's.
type Nearest { last: Passed? = none, other: Size? = none }

// Returns the field's neighbor among those that were passed before it.
fn Nearest.pass(edit self, field: Size, key: u64) -> Size {
  neighbor = if @last is some(last) and last.key != key { some(last.field) } else { @other }
  if key != 0 {
    self = Nearest { last: Passed { field, key }, other: neighbor }
  }

  neighbor else field
}

// Replaces `faults` with the target's. They're all wrong, and no two have the same value.
pub fn Plan.list_faults(
  self,
  target: Target,
  map: VolumeMap,
  clean: Volume,
  edit faults: List<Fault>,
) {
  claim every fault in faults { fault.field == target.field and fault.is_wrong(map, clean) }

  faults.clear()
  field = map.fields[target.field]
  :number(shape) = field.rule.shape else return add_byte_faults(target, map, clean, edit faults)

  right = shape.read(field.at, clean)
  for other in target.neighbors {
    invariant every fault in faults { fault.field == target.field and fault.number != right }

    if other == target.field { continue }
    number = shape.read(map.fields[other].at, clean)
    add_if_new(Fault { field: target.field, reason: :neighbor(other), number }, right, edit faults)
  }

  @guess_numbers(field, shape, right, clean, (number, reason) => {
    invariant every fault in faults { fault.field == target.field and fault.number != right }

    if 0 <= number <= shape.largest() {
      add_if_new(Fault { field: target.field, reason, number: u64(number) }, right, edit faults)
    }
  })
}

fn add_if_new(fault: Fault, right: u64, edit faults: List<Fault>) {
  claim every each in faults {
    (each == fault and each.number != right) or (old faults).has(each)
  }

  if fault.number != right and not faults.any(other => other.number == fault.number) {
    faults.push(fault)
  }
}

// A guess may not fit its field.
fn Plan.guess_numbers(
  self,
  field: Field,
  shape: NumberShape,
  right: u64,
  clean: Volume,
  guess: fn(i128, Reason),
) {
  n = i128(right)
  block_size = clean.geometry.block_size
  kind = field.rule.kind
  if kind is not :flags | :choice(_) {
    guess(0, :zero)
    guess(shape.largest(), :all_ones)
  }

  if kind is :block | :index | :count | :size | :number {
    guess(n + 1, :one_more)
    guess(n - 1, :one_less)
  }

  match kind {
    :block => {
      guess(field.at / block_size, :own_block)
      guess(clean.geometry.block_count, :past_the_end)
      for landmark in @landmarks { guess(landmark.block, :landmark(landmark.structure)) }
    }
    // In a table of links, such as a FAT, this makes a loop.
    :index if field.item is some(item) => guess(item, :own_index)
    :index | :number => {}
    :count => {
      guess(2 * n, :doubled)
      guess(n / 2, :halved)
    }
    :size => {
      guess(n + block_size, :block_more)
      guess(n - block_size, :block_less)
    }
    :flags => for bit in 0..shape.width { guess(right ^ (u64(1) << bit), :flag_flipped(bit)) }
    :choice(choices) => {
      for choice in choices { guess(choice, :other_choice) }
      var undefined: u64 = 0
      while choices.has(undefined) { undefined += 1 }
      guess(undefined, :undefined_choice)
    }
    :checksum(_) | :magic => guess(right ^ 1, :bit_flipped)
    :bitmap | :name | :data => panic("a layout gives these kinds only to bytes")
  }
}

fn add_byte_faults(target: Target, map: VolumeMap, clean: Volume, edit faults: List<Fault>) {
  proved require map.fields.get(target.field) is some(field) and field.rule.shape is :bytes(_)
  proved require faults.is_empty()
  claim every fault in faults { fault.field == target.field and fault.is_wrong(map, clean) }

  field = map.fields[target.field]
  right = field.place().read(clean)
  var reasons = target.neighbors.map(other => Reason.neighbor(other))
  reasons.extend([:zero, :all_ones])
  match field.rule.kind {
    :bitmap => {
      reasons.append(spread_bits(right, 1).map(bit => Reason.bit_cleared(bit)))
      reasons.append(spread_bits(right, 0).map(bit => Reason.bit_set(bit)))
    }
    :name => reasons.extend([:bit_flipped, :slash, :no_terminator])
    else => reasons.push(:bit_flipped)
  }

  spec clean_value = right
  var values: List<List<u8>> = [right]
  for reason in reasons {
    invariant values.has(clean_value)

    fault = Fault { field: target.field, reason }
    value = fault.value(map, clean)
    if values.has(value) { continue }
    prove every i in 0..field.place().size { field.place().mask(i) == 0xff }
    prove if field.place().holds(clean, value) { value == clean_value }
    values.push(value)
    faults.push(fault)
  }
}

// The first, middle and last of the bits that have this state.
fn spread_bits(bitmap: [u8], state: u8) -> List<Size> {
  var bits = List<Size>()
  for bit in 0..8 * bitmap.size {
    if ((bitmap[bit / 8] >> (bit % 8)) & 1) == state { bits.push(bit) }
  }

  if bits.is_empty() { [] } else { [bits[0], bits[bits.size / 2], bits[bits.size - 1]] }
}
