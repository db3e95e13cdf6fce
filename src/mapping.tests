import sim
import ./helpers { tiny_volume }
import ./wording

fn map_of(bytes: [u8], structures: Str) -> VolumeMap { tiny_volume(bytes, structures).0 }

fn mistake_in(bytes: [u8], structures: Str) -> Text {
  _ = map_of(bytes, structures) catch mistake { return "{mistake.line}: {mistake.message}" }
  "none"
}

test "a table is found by a pointer and a count, and its unused slots are left out" {
  map = map_of([1, 3, 0, 0, 0, 0, 0, 0, 5, 6, 0, 0, 7, 8, 9, 9], """
    structure root
      0 u8 table block
      1 u8 slots count
      has slot at table * block_size + 2 * i for slots
    structure slot if pair[0] != 0 and root.slots == 3
      0 u8[2] pair number
    """)

  expect map.fields.map(field => (field.rule.name, field.item, field.at)) == [
    ("root.table", none, 0),
    ("root.slots", none, 1),
    ("slot.pair", 0, 8),
    ("slot.pair", 1, 9),
    ("slot.pair", 0, 12),
    ("slot.pair", 1, 13),
  ]
}

test "a structure's condition can look up its slot in a table of those in use" {
  map = map_of([0, 1, 0, 1], """
    structure root
      has slot at 8 + i for 4
    structure slot if u8[i] != 0
      0 u8 size size
    """)

  expect map.fields.map(field => field.at) == [9, 11]
}

test "wherever i is used, it's the nearest count of structures or of items" (used: [Bool; 4]) {
  // Each of these finds a field at 8 + i, or a checksum over it, for each i that's in use.
  structures = each(
    "has a at 8 + i for 4 if u8[i]\nstructure a\n0 u8 f count",
    "has a at 8 + i for 4\nstructure a if u8[i]\n0 u8 f count",
    "has a at 4 + i for 4\nstructure a\nhas b at 8 + i if u8[i]\nstructure b\n0 u8 f count",
    "has a at 8 + i for 4\nstructure a\nhas b at here\nstructure b if u8[i]\n0 u8 f count",
    "has a at 8 + i for 4\nstructure a\nhas b at here + i for u8[i]\nstructure b\n0 u8 f count",
    "has a at 4 + i for 4\nstructure a\n0 u8 f checksum sum8 from 8 + i to 8 + i + u8[i]",
    "has a at 4 for 1\nstructure a\n0 u8[4] f checksum sum8 from 8 + i to 8 + i + u8[i]",
  )

  map = map_of(used.map(is_used => u8(Int(is_used))), "structure root\n{structures}")
  found: List<Size> = if map.checksums.is_empty() {
    map.fields.map(field => field.at)
  } else {
    map.checksums.filter(each => each.span.to > each.span.from).map(each => each.span.from)
  }

  expect found == [8, 9, 10, 11].filter(at => used[at - 8])
}

test "i is refused where nothing is counted" {
  line = each(
    "has root at i",
    "has root at 0 if i",
    "has root at 0 for i",
    "0 u8 sum checksum sum8 from i to i",
  )

  expect mistake_in([], "structure root\n{line}") == "5: there's no i here"
  expect mistake_in([], "structure root if i == 0") == "4: there's no i here"
}

test "a circular chain is mapped once" {
  map = map_of([2, 0, 1], "structure root\nhas root at u8[here]")
  expect map.instances.map(instance => instance.at) == [0, 2, 1]
}

test "a checksum comes after the one that it covers" {
  map = map_of([10, 5, 5], """
    structure root
      0 u8 outer checksum sum8 from 0 to 3
      1 u8 inner checksum sum8 from 2 to 3
    """)

  expect map.checksums.map(checksum => checksum.place.at) == [1, 0]
}

test "fields may share a byte, but not a bit" {
  low = "structure root\n0 u8 bits 0 to 4 low flags\n"
  expect mistake_in([], "{low}0 u8 bits 4 to 8 high flags") == "none"
  expect mistake_in([], "{low}0 u8 bits 3 to 8 high flags")
    == "6: root.high overlaps another field at byte 0"
}

test "an array of bit fields has just the bits that its line names" (bytes: [u8; 16]) {
  (size, order) = (sim.one_of([1, 2, 3, 4, 8]), each("little", "big"))
  low_bit = Sim.below(8 * size)
  width = 1 + Sim.below(min(8 * size - low_bit, 62))
  (first, second) = (copy bytes[..size], copy bytes[size..2 * size])
  numbers = [first, second].map(stored => {
    word = (if order == "big" { stored.reversed() } else { copy stored }).load_le64_padded()
    (word >> low_bit) & ((u64(1) << width) - 1)
  })

  (map, volume) = tiny_volume(bytes, """
    byte_order {order}
    structure root if f[1] == {numbers[1]}
      0 u{8 * size} bits {low_bit} to {low_bit + width} [2] f number
    """)

  expect map.fields.map(field => wording.value_text(field, field.place().read(volume)))
    == numbers.map(number => "{number}")
}

test "a layout that doesn't describe the volume is refused" {
  (line, message) = each(
    ("1 u8 sum checksum sum8 from 0 to 1", "root.sum at byte 1 doesn't match what it covers"),
    ("1 u8 sum checksum sum8 from 0 to n", "bytes 0 to 40 aren't inside the volume"),
    (
      "1 u8 a checksum sum8 from 1 to 3\n2 u8 b checksum sum8 from 1 to 3",
      "checksums cover each other in a circle",
    ),
    ("31 u16 last count", "what's at byte 31 isn't inside the volume"),
    ("has root at n", "what's at byte 40 isn't inside the volume"),
    ("has root at 0 for n", "the volume can't hold 40 structures"),
    ("has root at u16[31]", "the number at byte 31 isn't inside the volume"),
    ("has root at other.n", "there's no other.n here"),
    ("has root at n[0]", "n has no item 0"),
    ("has root at n / 0", "can't compute 40 / 0"),
  )

  expect mistake_in([40], "structure root\n0 u8 n count\n{line}") == "6: {message}"
}

// Compares every pair in each round. Returns the lines in order, or else the first that's stuck.
fn plain_innermost_first(take waiting: List<Checksum>) -> List<Int> {
  var ordered = List<Int>()
  while not waiting.is_empty() {
    var blocked = List<Checksum>()
    for checksum in waiting {
      covers_another =
        waiting.any(other => checksum.span.touches(other.place) and other.place != checksum.place)
      if covers_another { blocked.push(checksum) } else { ordered.push(checksum.rule.line) }
    }

    if blocked.size == waiting.size { return [-blocked[0].rule.line] }
    waiting = blocked
  }

  ordered
}

test "the index orders checksums as comparing every pair does" (ends: [(u8, u8); 8]) {
  first = map_of([], "structure root\n0 u8 sum checksum sum8 from 0 to 0").checksums[0]
  checksums = List.filled_by(8, at => {
    from = Int(ends[at].0 % 8)
    span = Span { from, to: from + ends[at].1 % 3 }
    rule = Frozen.of(Rule { ..first.rule.value, line: at + 1 })
    Checksum { ..first, rule, place: Place { ..first.place, at }, span }
  })

  var sorted = copy checksums
  stuck = sort_innermost_first(edit sorted)
  lines: List<Int> = if stuck is some(line) { [-line] } else { sorted.map(each => each.rule.line) }
  expect lines == plain_innermost_first(checksums)
}
