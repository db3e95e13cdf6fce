# The structures of flash.c, which takes up to 4,096 blocks.
block_size 4096
blocks 256
blank 0xff

has tag at i * block_size + 4084 for 256

structure tag
  0  u16              owner     index
  2  u16              position  number
  4  u16              used      size
  6  u16 bits 0 to 1  flags     flags
  8  u32              crc       checksum crc32 from here to here + 8
