// The plain way to choose errors, which spells out every one. faults.tests compares the two.
import ./mapping { Field, VolumeMap }
import ./place { NumberShape }
import ./volume { Volume }

// A wrong value for the field at this position in the map.
pub data Fault { field: Size, value: List<u8>, reason: Text }

type Guess { value: List<u8>, reason: Text }

// The number may not fit its field.
type NumberGuess = (i128, Text)

pub fn plausible_faults(map: VolumeMap, clean: Volume) -> List<Fault> {
  values = map.fields.map(field => field.place().read(clean))
  landmarks = landmarks_of(map, clean)
  var groups = Map<Text, List<Size>>(), faults = List<Fault>()
  for index, field in map.fields {
    // Of a run of unused items in an array, the first stands for the rest.
    is_repeat = field.item is some(item) and item > 0 and values[index] == values[index - 1]
    if is_repeat and is_unused(field, values[index], clean) { continue }
    groups.get_or_insert(field.rule.name, []).push(index)
  }

  for _, group in groups {
    for position, index in group {
      field = map.fields[index]
      neighbors = neighbors_of(group, position, values)
      guesses = guesses_for(field, values[index], neighbors, landmarks, clean)
      for guess in distinct_errors(guesses, values[index]) {
        faults.push(Fault { field: index, value: guess.value, reason: guess.reason })
      }
    }
  }

  faults
}

fn is_zero(value: [u8]) -> Bool { value.all(byte => byte == 0) }

fn is_unused(field: Field, value: [u8], clean: Volume) -> Bool {
  is_zero(value)
    or value == List.filled_by(value.size, i => field.place().mask(i) & clean.geometry.blank)
}

// The nearest value on each side, in fields of the same name, that's neither zero nor the same.
fn neighbors_of(group: [Size], position: Size, values: [List<u8>]) -> List<List<u8>> {
  own = values[group[position]]
  before =
    group[..position].last_where(other => values[other] != own and not is_zero(values[other]))
  after =
    group[position..].first_where(other => values[other] != own and not is_zero(values[other]))
  var neighbors = List<List<u8>>()
  if before is some(other) { neighbors.push(values[other]) }
  if after is some(other) { neighbors.push(values[other]) }
  neighbors
}

// One block of each sort of structure, for a pointer to mistake for its own sort.
fn landmarks_of(map: VolumeMap, clean: Volume) -> List<NumberGuess> {
  var blocks = Map<Size, Int>()
  for instance in map.instances {
    _ = blocks.get_or_insert(instance.structure, instance.at / clean.geometry.block_size)
  }

  blocks.map(
    (structure, block) => (i128(block), "the first {map.structure_name(structure)}'s block")
  )
}

fn distinct_errors(guesses: [Guess], right: [u8]) -> List<Guess> {
  var kept = List<Guess>()
  for guess in guesses {
    if guess.value != right and not kept.any(other => other.value == guess.value) {
      kept.push(guess)
    }
  }

  kept
}

fn guesses_for(
  field: Field,
  value: [u8],
  neighbors: [List<u8>],
  landmarks: [NumberGuess],
  clean: Volume,
) -> List<Guess> {
  var guesses = neighbors.map(other => Guess { value: other, reason: "a neighbor's value" })
  :number(shape) = field.rule.shape else return guesses + byte_guesses(field, value)
  for (number, reason) in number_guesses(field, shape, shape.decode(value), landmarks, clean) {
    if 0 <= number <= shape.largest() {
      guesses.push(Guess { value: shape.encode(u64(number)), reason })
    }
  }

  guesses
}

fn number_guesses(
  field: Field,
  shape: NumberShape,
  right: u64,
  landmarks: [NumberGuess],
  clean: Volume,
) -> List<NumberGuess> {
  n = i128(right)
  block_size = clean.geometry.block_size
  extremes: List<NumberGuess> = [(0, "zero"), (shape.largest(), "all ones")]
  usual: List<NumberGuess> = extremes + [(n + 1, "one more"), (n - 1, "one less")]
  match field.rule.kind {
    :block => usual
      + [
        (field.at / block_size, "its own block"),
        (clean.geometry.block_count, "just past the end"),
      ]
      + landmarks
    // In a table of links, such as a FAT, this makes a loop.
    :index if field.item is some(item) => usual + [(item, "its own index")]
    :index | :number => usual
    :count => usual + [(2 * n, "doubled"), (n / 2, "halved")]
    :size => usual + [(n + block_size, "a block more"), (n - block_size, "a block less")]
    :flags =>
      List.filled_by(shape.width, bit => (i128(right ^ (u64(1) << bit)), "bit {bit} flipped"))
    :choice(choices) => choice_guesses(choices)
    :checksum(_) | :magic => extremes + [(right ^ 1, "a bit flipped")]
    :bitmap | :name | :data => panic("a layout gives these kinds only to bytes")
  }
}

fn choice_guesses(choices: [u64]) -> List<NumberGuess> {
  var undefined: u64 = 0
  while choices.has(undefined) { undefined += 1 }
  var guesses: List<NumberGuess> = choices.map(choice => (i128(choice), "another choice"))
  guesses.push((undefined, "an undefined choice"))
  guesses
}

fn byte_guesses(field: Field, value: [u8]) -> List<Guess> {
  extremes: List<Guess> = [
    Guess { value: List.filled(value.size, u8(0)), reason: "zero" },
    Guess { value: List.filled(value.size, u8(0xff)), reason: "all ones" },
  ]

  if field.rule.kind is :bitmap { return extremes + bitmap_guesses(value) }

  var guesses = extremes + [Guess { value: flipped(value, 0), reason: "a bit flipped" }]
  if field.rule.kind is :name {
    guesses.push(Guess { value: concat(["/", value[1..]]), reason: "a slash" })
    guesses.push(Guess { value: value.replace([0], "X"), reason: "no terminator" })
  }

  guesses
}

// Flips the first, middle and last of the bits that are set, and then of those that are clear.
fn bitmap_guesses(bitmap: [u8]) -> List<Guess> {
  var guesses = List<Guess>()
  for (state, verb) in [(1, "cleared"), (0, "set")] {
    var bits = List<Size>()
    for bit in 0..8 * bitmap.size {
      if ((bitmap[bit / 8] >> (bit % 8)) & 1) == state { bits.push(bit) }
    }

    if bits.is_empty() { continue }
    for bit in [bits[0], bits[bits.size / 2], bits[bits.size - 1]] {
      guesses.push(Guess { value: flipped(bitmap, bit), reason: "bit {bit} {verb}" })
    }
  }

  guesses
}

fn flipped(take bytes: List<u8>, bit: Size) -> List<u8> {
  bytes[bit / 8] ^= u8(1) << (bit % 8)
  bytes
}
