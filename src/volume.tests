const tiny = Geometry { block_size: 4, block_count: 3, blank: 0xff }

type Address = Int where 0 <= it < 12
type Action = set_byte(Address, u8) | write_block(Address, [u8; 4]) | share

test "a volume acts as a flat array, and its earlier copies never change" (
  actions: List<Action>,
  a: Address,
  b: Address,
) {
  var volume = Volume.new(tiny), flat = List.filled(12, u8(0xff))
  var history = List<(Volume, List<u8>)>()
  for action in actions {
    match action {
      :set_byte(at, value) => {
        volume.set_byte(at, value)
        flat[at] = value
      }
      :write_block(at, contents) => {
        volume.write_block(at / 4, Block.of(copy contents[..]))
        for i in 0..4 { flat[at / 4 * 4 + i] = contents[i] }
      }
      :share => volume.share_blocks()
    }

    history.push((volume, flat))
  }

  for (snapshot, expected) in history {
    expect snapshot.bytes(0, 12) == expected
    expect snapshot.bytes(min(a, b), max(a, b)) == expected[min(a, b)..max(a, b)]
    expect snapshot.byte(a) == expected[a]
    expect snapshot.stretches(min(a, b), max(a, b)).flat_map(stretch => {
      List.filled(stretch.blank_count, stretch.blank) + stretch.bytes
    }) == expected[min(a, b)..max(a, b)]
  }
}

test "a copy of a huge volume holds only the blocks that it changed" {
  var clean = Volume.new(Geometry { block_size: 512, block_count: (1 << 32) - 1 })
  clean.set_byte(0, 1)
  clean.set_byte(1 << 40, 2)
  clean.share_blocks()

  var damaged = copy clean
  damaged.set_byte(1, 9)
  expect damaged.written_blocks() == [0]
  expect damaged.bytes(0, 2) == [1, 9]
  expect damaged.byte(1 << 40) == 2
  expect clean.bytes(0, 2) == [1, 0]
}
