import crc
import ./algorithm as checksum { Algorithm }
import ./helpers { any_checksummed_volume, tiny_volume }
import ./layout
import ./spans { Span }

// Sets a one-byte field and corrects the checksums. Returns the volume's first bytes.
fn corrected(bytes: [u8], fields: Str, field: Size, value: u8) -> List<u8> {
  (map, clean) = tiny_volume(bytes, "structure root\n{fields}")
  damage = plant_and_correct(clean, map, map.fields[field].place(), [value])
  expect clean.bytes(0, bytes.size) == bytes
  damage.volume.bytes(0, bytes.size)
}

const nested = """
  0 u8 outer checksum sum8 from 1 to 2
  1 u8 inner checksum sum8 from 2 to 4
  2 u8 covered count
  4 u8 loose count
  """

test "a correction reaches the checksums over checksums" {
  expect corrected([7, 7, 3, 4, 9], nested, 2, 10) == [14, 14, 10, 4, 9]
  expect corrected([7, 7, 3, 4, 9], nested, 3, 10) == [7, 7, 3, 4, 10]
}

test "a damaged checksum isn't corrected, though the one over it is" {
  expect corrected([7, 7, 3, 4, 9], nested, 1, 10) == [10, 10, 3, 4, 9]
}

test "a checksum follows the length that was damaged" {
  record = "0 u8 length size\n1 u8 sum checksum sum8 from 2 to 2 + length"
  expect corrected([2, 3, 1, 2, 4], record, 0, 3) == [3, 7, 1, 2, 4]
  expect corrected([2, 3, 1, 2, 4], record, 0, 255) == [255, 3, 1, 2, 4]
}

test "a checksum is right even if its damaged length takes in one that was outside it" {
  record = """
    0 u8 body_sum checksum sum8 from 2 to 2 + length
    1 u8 length size
    4 u8 head_sum checksum sum8 from 1 to 2
    5 u8 outer checksum sum8 from 0 to 1
    """
  expect corrected([3, 2, 1, 2, 2, 3], record, 1, 3) == [6, 3, 1, 2, 3, 6]
}

test "if a damaged length makes checksums cover each other, the outer one is right" {
  record = """
    0 u8 inner checksum sum8 from 2 to 2 + length
    1 u8 length size
    4 u8 outer checksum sum8 from 0 to 2
    """
  expect corrected([3, 2, 1, 2, 5], record, 1, 3) == [8, 3, 1, 2, 11]
}

test "planting copies only the block that has the field" {
  (map, clean) = tiny_volume([0xff; 32], "structure root\n17 u8 bits 2 to 4 f flags")
  damaged = plant(clean, map.fields[0].place(), [0])
  expect damaged.written_blocks() == [2]
  expect damaged.bytes(16, 19) == [0xff, 0xf3, 0xff]
}

// Looks at every checksum, with no index, and then again if one's range has changed.
fn plain_plant_and_correct(clean: Volume, map: VolumeMap, field: Place, value: [u8]) -> Damage {
  var damaged = plant(clean, field, value), waiting = List<Checksum>(), has_new_range = false
  for checksum in map.checksums {
    if checksum.place.overlaps(field) { continue }
    span = map.span_of(checksum.rule, checksum.owner, damaged) catch _ { checksum.span }

    has_new_range = has_new_range or span != checksum.span
    covers_one = waiting.any(inner => span.touches(inner.place))
    if span != checksum.span or span.touches(field) or covers_one {
      waiting.push(Checksum { ..checksum, span })
      damaged.set_byte(checksum.place.at, plain_sum(damaged, span, checksum.place))
    }
  }

  if not has_new_range { return Damage { volume: damaged, corrected: waiting } }

  var again = Damage { volume: plant(clean, field, value) }
  while not waiting.is_empty() {
    ready = waiting.filter(outer => not covers_any(outer, waiting))
    for checksum in if ready.is_empty() { copy waiting } else { ready } {
      again.volume.set_byte(
        checksum.place.at,
        plain_sum(again.volume, checksum.span, checksum.place),
      )
      again.corrected.push(checksum)
      waiting.retain(other => other.place != checksum.place)
    }
  }

  again
}

fn covers_any(outer: Checksum, others: [Checksum]) -> Bool {
  others.any(inner => inner.place != outer.place and outer.span.touches(inner.place))
}

fn plain_sum(volume: Volume, span: Span, own: Place) -> u8 {
  var sum: u8 = 0
  for at in span.from..span.to {
    if at != own.at { sum = sum +% volume.byte(at) }
  }

  sum
}

test "the index leads to the same corrections as a look at every checksum" (value: u8) {
  (map, clean) = any_checksummed_volume() else return
  for field in map.fields {
    for wrong in [value, value % 8] {
      fast = plant_and_correct(clean, map, field.place(), [wrong])
      plain = plain_plant_and_correct(clean, map, field.place(), [wrong])
      expect fast.corrected == plain.corrected
      expect fast.volume.bytes(0, 32) == plain.volume.bytes(0, 32)
    }
  }
}

// Whether some of them cover each other.
fn has_circle(take checksums: List<Checksum>) -> Bool {
  loop {
    left = checksums.filter(outer => covers_any(outer, checksums))
    if left.size == checksums.size { return not left.is_empty() }
    checksums = left
  }
}

test "a driver finds every checksum right after a correction, if that's possible" (value: u8) {
  (map, clean) = any_checksummed_volume(has_plain_lengths: true) else return
  for field in map.fields {
    damaged = plant_and_correct(clean, map, field.place(), [value % 16]).volume
    var others = map.checksums.filter(checksum => checksum.place != field.place())
    for edit checksum in others {
      checksum.span = map.span_of(checksum.rule, checksum.owner, damaged) catch _ { checksum.span }
    }

    expect has_circle(others) or others.all(checksum => {
      damaged.byte(checksum.place.at) == plain_sum(damaged, checksum.span, checksum.place)
    })
  }
}

test "the patches turn the clean volume into the damaged one, across blocks too" {
  (map, clean) = tiny_volume(
    [],
    "structure root\n6 bytes 12 text data\n23 u16 crc checksum crc16_xmodem from 0 to 20",
  )
  field = map.fields[0].place()
  damage = plant_and_correct(clean, map, field, "twelve bytes")
  var bytes = clean.bytes(0, 32)
  for patch in damage.patches(field) {
    bytes.chunk(patch.block, 8)[patch.offset..][..patch.bytes.size].copy_from(patch.bytes)
  }

  expect bytes == damage.volume.bytes(0, 32)
}

fn plain_checksum(algorithm: Algorithm, bytes: [u8]) -> u32 {
  match algorithm {
    :crc32 => crc.crc32(0, bytes)
    :crc32c => crc.crc32c(0, bytes)
    :crc32_jam => ~crc.crc32(0, bytes)
    :crc16_ccitt => crc.HighCrc.of(0x1021, 16).update_raw(0xffff, bytes)
    :crc16_xmodem => crc.HighCrc.of(0x1021, 16).update_raw(0, bytes)
    :sum8 => u8.wrap(bytes.sum(byte => Int(byte)))
  }
}

// A device of 256 TB that starts with a record. Its length is field 0, and its checksum is over
// that many bytes from 16 on.
fn huge_record(algorithm: Algorithm, blank: u8, written: [(Size, u8)]) -> (VolumeMap, Volume) {
  parsed = layout.parse("""
    block_size 65536
    blocks 4294967295
    blank {blank}
    has record at 0
    structure record
      0 u64 length size
      8 u{8 * algorithm.size} sum checksum {algorithm.name} from 16 to 16 + length
    """)

  var volume = Volume.new(parsed.geometry)
  for at, byte in concat([[0; 8], plain_checksum(algorithm, []).le_bytes()]) {
    volume.set_byte(at, byte)
  }

  for (at, byte) in written { volume.set_byte(at, byte) }
  volume.share_blocks()
  (VolumeMap.new(parsed, volume), volume)
}

fn sum_for_length(map: VolumeMap, clean: Volume, length: Size) -> u32 {
  damage = plant_and_correct(clean, map, map.fields[0].place(), u64(length).le_bytes())
  u32(map.fields[1].place().read(damage.volume).load_le64_padded())
}

test "a checksum follows a length that takes in most of a huge device" {
  (map, clean) = huge_record(:sum8, 1, [(16, 5), (1 << 40, 3)])
  expect sum_for_length(map, clean, 3 << 46) == 4 + 2
}

// After this many more equal bytes, a checksum is what it was. A CRC's follows from its polynomial.
table period_of(algorithm: Algorithm) -> Size {
  :crc32 or :crc32_jam          => (1 << 32) - 1
  :crc32c                       => (1 << 32) - 2
  :crc16_ccitt or :crc16_xmodem => (1 << 16) - 2
  :sum8                         => 1 << 8
}

type Nearby = Int where 16 <= it < 1 << 19

test "a checksum is right over any range, however much of it is blank" (
  algorithm: Algorithm,
  blank: u8,
  written: [(Nearby, u8); 3],
  end: Nearby,
) {
  (map, clean) = huge_record(algorithm, blank, written.map(((at, byte)) => (Size(at), byte)))
  expect sum_for_length(map, clean, end - 16) == plain_checksum(algorithm, clean.bytes(16, end))

  // This is far too much to hold or to visit.
  blanks = (3 << 46) / period_of(algorithm) * period_of(algorithm)
  expect sum_for_length(map, clean, (1 << 19) + end + blanks - 16)
    == plain_checksum(algorithm, clean.bytes(16, (1 << 19) + end))
}
