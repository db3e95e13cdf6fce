// The checksums that a layout can name.
import crc

pub table Algorithm | size: Size {
  crc32             | 4
  crc32c            | 4
  crc32_jam         | 4  // CRC-32 without the last inversion.
  crc16_ccitt       | 2
  crc16_xmodem      | 2
  sum8              | 1
}

const ccitt = crc.HighCrc.of(0x1021, 16)

pub fn Algorithm.compute(self, bytes: [u8]) -> u32 {
  match self {
    :crc32 => crc.crc32(0, bytes)
    :crc32c => crc.crc32c(0, bytes)
    :crc32_jam => ~crc.crc32(0, bytes)
    :crc16_ccitt => ccitt.update_raw(0xffff, bytes)
    :crc16_xmodem => ccitt.update_raw(0, bytes)
    :sum8 => u8.wrap(bytes.sum(byte => Int(byte)))
  }
}

test "each algorithm gives its published check value" {
  expect Algorithm.all.map(algorithm => algorithm.compute("123456789"))
    == [0xcbf43926, 0xe3069283, 0x340bc6d9, 0x29b1, 0x31c3, 0xdd]
}
