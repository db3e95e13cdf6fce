import ./helpers { tiny_volume }

// The wrong values that are tried in one field of the root structure.
fn tried(bytes: [u8], fields: Str, field: Size = 0) -> List<List<u8>> {
  (map, clean) = tiny_volume(bytes, "structure root\n{fields}")
  plausible_faults(map, clean).filter(fault => fault.field == field).map(fault => fault.value)
}

test "a pointer gets its neighbors' blocks, near misses and blocks out of range" {
  expect tried([9, 0, 2, 7], "0 u8[4] pointers block", 2).flatten() == [9, 7, 0, 255, 3, 1, 4]
}

test "a pointer gets its own block, and another structure's" {
  fields = "16 u8 pointer block\nhas other at 24\nstructure other"
  expect tried([], fields).flatten() == [255, 1, 2, 4, 3]
}

test "a link in a table is pointed at itself" {
  expect tried([0, 0, 0, 9], "0 u8[4] links index", 3).flatten() == [0, 255, 10, 8, 3]
}

test "each kind of number gets its own errors, if they fit" {
  expect tried([10], "0 u8 f count").flatten() == [0, 255, 11, 9, 20, 5]
  expect tried([255], "0 u8 f count").flatten() == [0, 254, 127]
  expect tried([10], "0 u8 f size").flatten() == [0, 255, 11, 9, 18, 2]
  expect tried([0], "0 u8 f index").flatten() == [255, 1]
  expect tried([0x1f], "0 u8 bits 4 to 6 f flags").flatten() == [0, 0x30]
  expect tried([1], "0 u8 f choice 0 1 5").flatten() == [0, 5, 2]
  expect tried([6], "0 u8 f magic").flatten() == [0, 255, 7]
  expect tried([255; 8], "0 u64 f count").size == 3
}

test "names and bitmaps get their own errors" {
  expect tried("A", "0 bytes 2 f name") == [[0, 0], [255, 255], ['@', 0], ['/', 0], ['A', 'X']]
  expect tried([0x07], "0 bytes 1 f bitmap").flatten() == [0, 255, 6, 5, 3, 0x0f, 0x27, 0x87]
}

test "only the first of a run of unused items is damaged" {
  (map, clean) = tiny_volume([5, 5, 0, 0, 0, 6], "structure root\n0 u8[6] items index")
  expect Set.of(plausible_faults(map, clean).map(fault => fault.field)).keys() == [0, 1, 2, 5]
}
