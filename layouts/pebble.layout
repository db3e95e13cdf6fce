# Pebble, the sample file system.
block_size 256
blocks 256

has superblock at 0

structure superblock
  0   u32       magic        magic
  4   u16       version      choice 1
  6   u16       block_count  count
  8   u16       inode_count  count
  10  u16       bitmap       block
  12  u16       inode_table  block
  14  u16       root         index
  16  bytes 12  serial       data
  28  u32       crc          checksum crc32 from here to here + 28
  has bitmap at bitmap * block_size
  has inode at inode_table * block_size + 32 * i for inode_count

structure bitmap
  0   bytes 32  used  bitmap
  32  u32       crc   checksum crc32 from here to here + 32

structure inode if kind != 0
  0   u16 bits 0 to 4  kind         choice 0 1 2
  0   u16 bits 4 to 6  flags        flags
  2   u16              block_count  count
  4   u32              size         size
  8   u16[6]           direct       block
  20  u16              indirect     block
  24  u32              revision     number
  28  u32              crc          checksum crc32 from here to here + 28
  has folder at direct[0] * block_size if kind == 2
  has data at direct[i] * block_size for 6 if kind == 1 and direct[i] != 0
  has indirect at indirect * block_size if indirect != 0

structure folder
  240  u16  next      block
  248  u16  owner     index
  250  u16  position  number
  252  u32  crc       checksum crc32 from here to here + 252
  has entry at here + 16 * i for 15
  has folder at next * block_size if next != 0

structure entry if inode != 0
  0  u16       inode      index
  2  u8        name_size  size
  3  bytes 13  name       name

structure indirect
  0    u16[124]  blocks    block
  248  u16       owner     index
  250  u16       position  magic
  252  u32       crc       checksum crc32 from here to here + 252
  has data at blocks[i] * block_size for 124 if blocks[i] != 0

structure data
  248  u16  owner     index
  250  u16  position  number
  252  u32  crc       checksum crc32 from here to here + 252
