// Pebble's device, as one run of bytes that the sample drivers read and change in place.
import ./block { Block }
import ./damage { Patch }
import ./meter { Meter, Stop }
import ./operations { ErrorKind }
import ./pebble_format { block_count, block_size }
import ./volume { Volume }

const disk_size = block_size * block_count

// Every structure starts at a multiple of this, so no two share a unit.
pub const unit_size = 32
const units_per_word = 64
const word_count = disk_size / unit_size / units_per_word

// A set of the disk's units.
pub data Units { words: [u64; word_count] = [0; word_count] }

// The bytes have to be in one block, whose units are all in one word.
pub fn Units.add(edit self, at: Size, size: Size) {
  first = at / unit_size
  count = (at + size).ceil_div(unit_size) - first
  @words[first / units_per_word] |= ((u64(1) << count) - 1) << (first % units_per_word)
}

pub type Disk {
  pub readonly meter: Meter,
  pub readonly bytes: List<u8>,
  changed: Units = Units {},  // Where it may differ from the volume that it was made from.
} where bytes.size == disk_size

pub fn Disk.new(volume: Volume, meter: Meter) -> Disk {
  Disk { meter, bytes: volume.bytes(0, disk_size) }
}

// Reads a block, and returns part of it. That's not to be changed.
pub fn Disk.read(edit self, block: Int, offset: Size, size: Size) -> edit [u8]
    fails ErrorKind | Stop {
  at = @access(block) + offset
  @bytes[at..at + size]
}

// Reads a block and writes it back, with whatever the caller does to this part of it.
pub fn Disk.change(edit self, block: Int, offset: Size, size: Size) -> edit [u8]
    fails ErrorKind | Stop {
  _ = @access(block)
  at = @access(block) + offset
  @changed.add(at, size)
  @bytes[at..at + size]
}

// Returns the block's address.
fn Disk.access(edit self, block: Int) -> Size {
  claim if succeeds { @meter.steps == old @meter.steps + 1 }
  claim if old @meter.steps == old @meter.allowance { fails :overrun }

  if not @meter.access(block, block_count) { fail ErrorKind.other }
  block * block_size
}

pub fn Disk.write_back(self, edit volume: Volume) {
  for number in 0..block_count {
    contents = @bytes.chunk(number, block_size)
    if contents != volume.block(number).bytes() { volume.write_block(number, Block.of(contents)) }
  }
}

// Makes it the `clean` bytes that it started with, apart from the patches.
pub fn Disk.start_trial(edit self, clean: [u8], patches: [Patch], allowance: Size) {
  for position, word in @changed.words {
    span = units_per_word * unit_size
    if word != 0 {
      @bytes.chunk(position, span).copy_from(clean.chunk(position, span))
    }
  }

  @meter = Meter.new(allowance)
  @changed = Units {}
  for patch in patches {
    at = patch.block * block_size + patch.offset
    @bytes[at..at + patch.bytes.size].copy_from(patch.bytes)
    @changed.add(at, patch.bytes.size)
  }
}
