// The checksums that a layout can name.
import crc
import ./volume { Stretch }

// `start` is its checksum of no bytes.
pub table Algorithm | size: Size | start: u32 {
  crc32             | 4          | 0
  crc32c            | 4          | 0
  crc32_jam         | 4          | 0xffff_ffff  // CRC-32 without the last inversion.
  crc16_ccitt       | 2          | 0xffff
  crc16_xmodem      | 2          | 0
  sum8              | 1          | 0
}

pub fn Algorithm.compute(self, stretches: [Stretch]) -> u32 {
  var sum = @start
  for stretch in stretches {
    sum = @after_bytes(@after_run(sum, stretch.blank, stretch.blank_count), stretch.bytes)
  }

  sum
}

const ccitt = crc.HighCrc.of(0x1021, 16)

fn Algorithm.after_bytes(self, sum: u32, bytes: [u8]) -> u32 {
  match self {
    :crc32 => crc.crc32(sum, bytes)
    :crc32c => crc.crc32c(sum, bytes)
    :crc32_jam => ~crc.crc32(~sum, bytes)
    :crc16_ccitt | :crc16_xmodem => ccitt.update_raw(sum, bytes)
    :sum8 => u8.wrap(Int(sum) + bytes.sum(byte => Int(byte)))
  }
}

// A shorter run is quicker to spell out.
const least_long_run = 1 << 14

// A damaged length can take in a whole device, so a long run is worked out by doubling.
fn Algorithm.after_run(self, take sum: u32, byte: u8, count: Size) -> u32 {
  if count == 0 { return sum }
  if count < least_long_run { return @after_bytes(sum, List.filled(count, byte)) }
  if self is :sum8 { return u8.wrap(sum) +% byte *% u8.wrap(count) }

  var effect = Effect.of(8 * @size, before => @after_bytes(before, [byte]))
  for bit in 0..count.bit_width() {
    if ((count >> bit) & 1) == 1 { sum = effect.on(sum) }
    effect = Effect.of(8 * @size, before => effect.on(effect.on(before)))
  }

  sum
}

// What some bytes do to a CRC. Each bit that's set in it flips the same bits of the result,
// whatever the others are.
type Effect { on_zero: u32, flips: List<u32> }

fn Effect.of(width: Size, after: fn(u32) -> u32) -> Effect {
  on_zero = after(0)
  Effect { on_zero, flips: List.filled_by(width, bit => after(u32(1) << bit) ^ on_zero) }
}

fn Effect.on(self, sum: u32) -> u32 {
  var after = @on_zero
  for bit, flipped in @flips { after ^= flipped * ((sum >> bit) & 1) }
  after
}

test "each algorithm gives its published check value" {
  digits = [Stretch { from: 0, blank: '1', blank_count: 1, bytes: copy "23456789".bytes }]
  expect Algorithm.all.map(algorithm => algorithm.compute(digits))
    == [0xcbf43926, 0xe3069283, 0x340bc6d9, 0x29b1, 0x31c3, 0xdd]
}
