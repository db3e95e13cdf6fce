# The structures of chain.c.
block_size 1024
blocks 256
flat

has header at 0

structure header
  0  u32  magic    magic
  4  u32  links    block
  8  u32  entries  block
  has table at links * block_size
  has entry at entries * block_size + 32 * i for 32

structure table
  0  u32[256]  link  block

structure entry if u8[here + 8] != 0
  0   u32       first  block
  4   u32       size   size
  8   bytes 23  name   name
  31  u8        sum    checksum sum8 from here to here + 31
