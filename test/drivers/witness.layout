# The box of witness.c. It crosses two blocks, and `outer` covers `inner`.
block_size 1024
blocks 256
flat

has box at 255 * block_size - 7

structure box
  0   u8 bits 0 to 3  length   size
  0   u8 bits 4 to 6  flags    flags
  1   u8              kind     number
  2   u8              inner    checksum sum8 from here + 4 to here + 4 + length
  4   u16             count    count
  6   u32             pointer  block
  10  u8              head     checksum sum8 from here to here + 2
  11  u16             outer    checksum crc16_xmodem from here + 2 to here + 3
  13  bytes 3         loose    name
