import sim
import ./helpers { tiny_volume }
import ./plain_faults
import ./samples

fn plausible_faults(map: VolumeMap, clean: Volume) -> List<plain_faults.Fault> {
  plan = Plan.new(map, clean)
  plan.targets.flat_map(target => {
    var faults = List<Fault>()
    plan.list_faults(target, map, clean, edit faults)
    faults.map(fault => plain_faults.Fault {
      field: fault.field,
      value: fault.value(map, clean),
      reason: fault.reason.words(map),
    })
  })
}

// The wrong values that are tried in one field of the root structure.
fn tried(bytes: [u8], fields: Str, field: Size = 0) -> List<List<u8>> {
  (map, clean) = tiny_volume(bytes, "structure root\n{fields}")
  plausible_faults(map, clean).filter(fault => fault.field == field).map(fault => fault.value)
}

test "a pointer gets its neighbors' blocks, near misses and blocks out of range" {
  expect tried([9, 0, 2, 7], "0 u8[4] pointers block", 2).flatten() == [9, 7, 0, 255, 3, 1, 4]
}

test "a pointer gets its own block, and another structure's" {
  fields = "16 u8 pointer block\nhas other at 24\nstructure other"
  expect tried([], fields).flatten() == [255, 1, 2, 4, 3]
}

test "a link in a table is pointed at itself" {
  expect tried([0, 0, 0, 9], "0 u8[4] links index", 3).flatten() == [0, 255, 10, 8, 3]
}

test "each kind of number gets its own errors, if they fit" {
  expect tried([10], "0 u8 f count").flatten() == [0, 255, 11, 9, 20, 5]
  expect tried([255], "0 u8 f count").flatten() == [0, 254, 127]
  expect tried([10], "0 u8 f size").flatten() == [0, 255, 11, 9, 18, 2]
  expect tried([0], "0 u8 f index").flatten() == [255, 1]
  expect tried([0x1f], "0 u8 bits 4 to 6 f flags").flatten() == [0, 0x30]
  expect tried([1], "0 u8 f choice 0 1 5").flatten() == [0, 5, 2]
  expect tried([6], "0 u8 f magic").flatten() == [0, 255, 7]
  expect tried([255; 8], "0 u64 f count").size == 3
}

test "names and bitmaps get their own errors" {
  expect tried("A", "0 bytes 2 f name") == [[0, 0], [255, 255], ['@', 0], ['/', 0], ['A', 'X']]
  expect tried([0x07], "0 bytes 1 f bitmap").flatten() == [0, 255, 6, 5, 3, 0x0f, 0x27, 0x87]
}

test "only the first of a run of unused items is damaged" {
  (map, clean) = tiny_volume([5, 5, 0, 0, 0, 6], "structure root\n0 u8[6] items index")
  expect Set.of(plausible_faults(map, clean).map(fault => fault.field)).keys() == [0, 1, 2, 5]
}

test "a sample volume's errors are the plain version's" {
  bench = helpers.pebble_bench(each(samples.Sample.all))
  expect plausible_faults(bench.map, bench.clean)
    == plain_faults.plausible_faults(bench.map, bench.clean)
}

test "any volume's errors are the plain version's" (odd_byte: u8) {
  number = sim.one_of(["u8", "u16", "u16 bits 3 to 9", "u24"])
  kind = sim.one_of(["block", "index", "count", "size", "number", "flags", "choice 1 0 3", "magic"])
  bytes_kind = sim.one_of(["magic", "bitmap", "name", "data"])
  (map, clean) = tiny_volume(
    List.filled_by(32, _ => sim.one_of([0, 0, 0xff, 0xff, 1, odd_byte])),
    """
      blank {sim.one_of([0, 0xff])}
      byte_order {sim.one_of(["little", "big"])}
      structure root
        has part at 16 * i for 2
      structure part
        0 {number}[3] numbers {kind}
        9 bytes {sim.one_of([1, 2])}[3] texts {bytes_kind}
        15 u8 single {kind}
      """,
  )

  expect plausible_faults(map, clean) == plain_faults.plausible_faults(map, clean)
}
