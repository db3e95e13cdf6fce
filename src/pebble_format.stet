// The structures of Pebble, the sample file system, as they are on the device. Numbers are
// little-endian, and each structure ends with a CRC-32 of the rest of it.
import crc
import ./operations { ErrorKind }

pub const block_size = 256
pub const block_count = 256
pub const inode_count = 48

pub const superblock_size = 32
pub const bitmap_size = block_count / 8 + 4
pub const inode_size = 32
pub const inodes_per_block = block_size / inode_size
pub const direct_count = 6

// A block of a file or a folder holds a payload, a tag that says whose it is, and the checksum.
pub const payload_size = block_size - 8
pub const max_file_blocks = direct_count + payload_size / 2
pub const indirect_position = 0xffff

// A folder is a chain of blocks. Each has entries of an inode's number, a name's length and the
// name, and then the next block's number. An entry for inode 0 is free.
pub const entry_size = 16
pub const max_name_size = 13
pub const next_offset = 15 * entry_size
pub const max_slots = 15 * block_count

pub const file_kind = 1
pub const folder_kind = 2

const magic = 0x4c424550  // "PEBL"
const version = 1

pub fn seal(edit bytes: [u8]) {
  end = bytes.size - 4
  bytes.store_le32(end, crc.crc32(0, bytes[..end]))
}

pub fn is_sealed(bytes: [u8]) -> Bool {
  end = bytes.size - 4
  crc.crc32(0, bytes[..end]) == bytes.load_le32(end)
}

// The bytes before the first 0, which it looks for in two overlapping words.
pub fn name_size_in(padded: [u8]) -> Size {
  require padded.size == max_name_size

  head = zero_free_bytes(padded.load_le64(0))
  if head < 8 {
    head
  } else {
    max_name_size - 8 + zero_free_bytes(padded.load_le64(max_name_size - 8))
  }
}

fn zero_free_bytes(word: u64) -> Size {
  ((word -% 0x0101_0101_0101_0101) & ~word & 0x8080_8080_8080_8080).trailing_zeros() / 8
}

// Structures are encoded and decoded without their checksums.

// The defaults describe a new volume.
pub data Superblock {
  block_count: u16 = block_count,
  inode_count: u16 = inode_count,
  bitmap: u16 = 1,
  inode_table: u16 = 2,
  root: u16 = 1,
}

pub fn Superblock.first_free_block(self) -> Int {
  @inode_table + Int(@inode_count).ceil_div(inodes_per_block)
}

pub fn Superblock.encode(self) -> List<u8> {
  var bytes = List<u8>()
  bytes.put_le32(magic)
  for n in [version, @block_count, @inode_count, @bitmap, @inode_table, @root] { bytes.put_le16(n) }
  bytes.extend("SN-2027-0001")
  bytes
}

pub fn Superblock.decode(bytes: [u8]) -> Superblock {
  if bytes.load_le32(0) != magic or bytes.load_le16(4) != version { fail ErrorKind.damaged }
  Superblock {
    block_count: bytes.load_le16(6),
    inode_count: bytes.load_le16(8),
    bitmap: bytes.load_le16(10),
    inode_table: bytes.load_le16(12),
    root: bytes.load_le16(14),
  }
}

// The defaults describe a free inode.
pub data Inode {
  kind: u16 = 0,
  is_read_only: Bool = false,
  block_count: u16 = 0,
  size: u32 = 0,
  direct: [u16; direct_count] = [0; direct_count],  // A folder uses only the first.
  indirect: u16 = 0,
  revision: u32 = 0,
}

const kind_mask = 0xf
const read_only_flag = 0x10

pub fn Inode.encode(self) -> [u8; inode_size - 4] {
  var bytes = [u8(0); inode_size - 4]
  bytes.store_le16(0, if @is_read_only { @kind | read_only_flag } else { @kind })
  bytes.store_le16(2, @block_count)
  bytes.store_le32(4, @size)
  for i, block in @direct { bytes.store_le16(8 + 2 * i, block) }
  bytes.store_le16(20, @indirect)
  bytes.store_le32(24, @revision)
  bytes
}

pub fn Inode.decode(bytes: [u8]) -> Inode {
  var direct = [u16(0); direct_count]
  for i in 0..direct_count { direct[i] = bytes.load_le16(8 + 2 * i) }
  Inode {
    kind: bytes.load_le16(0) & kind_mask,
    is_read_only: (bytes.load_le16(0) & read_only_flag) != 0,
    block_count: bytes.load_le16(2),
    size: bytes.load_le32(4),
    direct,
    indirect: bytes.load_le16(20),
    revision: bytes.load_le32(24),
  }
}

test "a superblock reads back as it was written" (superblock: Superblock) {
  expect superblock.encode().size + 4 == superblock_size
  expect Superblock.decode(superblock.encode()) == superblock
}

test "an inode reads back as it was written, unless a byte has changed" (sample: Inode, at: u8) {
  inode = Inode { ..sample, kind: sample.kind & kind_mask }
  var bytes = concat([inode.encode(), [0; 4]])
  seal(edit bytes)
  expect is_sealed(bytes) and Inode.decode(bytes) == inode
  bytes[at % inode_size] ^= 1
  expect not is_sealed(bytes)
}

test "a name ends at its first 0" (bytes: [u8; max_name_size], zero_at: u8) {
  var padded = bytes
  if edit padded.get(zero_at % 16) is some(byte) { byte = 0 }
  expect name_size_in(padded) == padded.find_or_end(0)
}
