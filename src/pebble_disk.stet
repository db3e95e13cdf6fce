// Pebble's device, as one run of bytes that the sample drivers read and change in place.
import ./block { Block }
import ./damage { Patch }
import ./meter { Meter }
import ./operations { ErrorKind }
import ./pebble_format { block_count, block_size, is_sealed, seal }
import ./volume { Volume }

const disk_size = block_size * block_count

// Every structure starts at a multiple of this, so no two share a unit.
const unit_size = 32
const units_per_word = 64
const word_count = disk_size / unit_size / units_per_word

// A set of the disk's units.
data Units { words: [u64; word_count] = [0; word_count] }

// The units that hold these bytes, which have to be in one block and so in one word.
fn word_and_bits(at: Size, size: Size) -> (Size, u64) {
  claim every byte in at..at + size {
    unit = byte / unit_size
    unit / units_per_word == result.0 and has_bit(result.1, unit % units_per_word)
  }

  first = at / unit_size
  count = (at + size).ceil_div(unit_size) - first
  (first / units_per_word, ((u64(1) << count) - 1) << (first % units_per_word))
}

// Whether the byte at this address is in one of them.
spec fn Units.holds(self, at: Int) -> Bool {
  0 <= at < disk_size
    and has_bit(@words[at / unit_size / units_per_word], at / unit_size % units_per_word)
}

fn Units.add(edit self, at: Size, size: Size) {
  claim every byte in 0..disk_size {
    if (old self).holds(byte) or at <= byte < at + size { @holds(byte) }
  }

  (word, bits) = word_and_bits(at, size)
  @words[word] |= bits
}

fn Units.has(self, unit: Size) -> Bool {
  ((@words[unit / units_per_word] >> (unit % units_per_word)) & 1) == 1
}

fn Units.set(edit self, unit: Size, is_member: Bool) {
  bit = u64(1) << (unit % units_per_word)
  edit word = @words[unit / units_per_word]
  word = if is_member { word | bit } else { word & ~bit }
}

fn Units.add_all(edit self, other: Units) {
  claim every byte in 0..disk_size {
    @holds(byte) == ((old self).holds(byte) or other.holds(byte))
  }

  for i in 0..word_count { @words[i] |= other.words[i] }
}

simd fn Units.meets(self, other: Units) -> Bool {
  var common: u64 = 0
  for i in 0..word_count { common |= @words[i] & other.words[i] }
  common != 0
}

// The structures whose checksums are known to be right: those of one unit, and whole blocks. A
// block is only known while all of its units are.
data Sound { small: Units = Units {}, blocks: Units = Units {} }

fn Sound.has(self, at: Size, size: Size) -> Bool {
  (word, bits) = word_and_bits(at, size)
  match size {
    pebble_disk.unit_size => (@small.words[word] & bits) == bits
    pebble_format.block_size => (@blocks.words[word] & bits) == bits
    else => false
  }
}

fn Sound.add(edit self, at: Size, size: Size) {
  if size == unit_size { @small.add(at, size) }
  if size == block_size { @blocks.add(at, size) }
}

fn Sound.forget(edit self, at: Size, size: Size) {
  (word, bits) = word_and_bits(at, size)
  @small.words[word] &= ~bits
  @blocks.words[word] &= ~bits
}

fn Sound.forget_all(edit self, units: Units) {
  for i in 0..word_count {
    @small.words[i] &= ~units.words[i]
    @blocks.words[i] &= ~units.words[i]
  }
}

// Whole units, as an operation left them.
type Written { at: Size, bytes: List<u8> }

spec fn Written.is_within(self, units: Units) -> Bool {
  every byte in @at..@at + @bytes.size { units.holds(byte) }
}

// What an operation of the clean run did. It depended only on the `touched` units.
pub type Effect { steps: Size, touched: Units, written: Units, runs: List<Written> }
  claim every run in @runs { run.is_within(@written) }

pub type Disk {
  pub readonly meter: Meter,
  pub readonly clean: List<u8>,  // The volume that it was made from.
  pub readonly bytes: List<u8>,
  changed: Units = Units {},
  differing: Units = Units {},  // Where it may differ from the clean run's disk at this point.
  touched: Units = Units {},    // What this operation has read or written.
  written: Units = Units {},
  sound: Sound = Sound {},
} where bytes.size == disk_size and clean.size == disk_size
  // So a new trial only has to put back what has changed.
  claim every at in 0..disk_size { @changed.holds(at) or @bytes[at] == @clean[at] }
  claim every method { @clean == old @clean }

pub fn Disk.new(volume: Volume, meter: Meter) -> Disk {
  claim every at in 0..disk_size { result.clean[at] == volume.byte(at) }

  clean = volume.bytes(0, disk_size)
  Disk { meter, clean, bytes: clean }
}

// Reads a block, and decodes the structure at this place in it, without its checksum.
pub inline fn Disk.read<T: Owned, E>(
  edit self,
  block: Int,
  offset: Size,
  size: Size,
  decode: fn([u8]) -> T fails E,
) -> T {
  at = @verify(block, offset, size)
  decode(@bytes[at..at + size - 4])
}

// Returns the structure's address.
fn Disk.verify(edit self, block: Int, offset: Size, size: Size) -> Size {
  claim if succeeds { @meter.steps == old @meter.steps + 1 }

  at = @access(block) + offset
  @touched.add(at, size)
  if not @sound.has(at, size) {
    if not is_sealed(@bytes[at..at + size]) { fail ErrorKind.damaged }
    @sound.add(at, size)
  }

  at
}

// Reads a block and writes it back, with a change to the structure at this place, which is sealed.
pub fn Disk.change(edit self, block: Int, offset: Size, size: Size, change: fn(edit [u8])) {
  claim if succeeds { @meter.steps == old @meter.steps + 2 }

  _ = @access(block)
  at = @access(block) + offset
  change(edit @bytes[at..at + size - 4])
  seal(edit @bytes[at..at + size])

  @changed.add(at, size)
  @touched.add(at, size)
  @written.add(at, size)
  @sound.forget(at, size)
  @sound.add(at, size)
}

// Returns the block's address.
fn Disk.access(edit self, block: Int) -> Size {
  claim if succeeds { @meter.steps == old @meter.steps + 1 }
  claim if old @meter.steps == old @meter.allowance { fails :overrun }

  if not @meter.access(block, block_count) { fail ErrorKind.other }
  block * block_size
}

pub fn Disk.write_back(self, edit volume: Volume) {
  for number in 0..block_count {
    contents = @bytes.chunk(number, block_size)
    if contents != volume.block(number).bytes() { volume.write_block(number, Block.of(contents)) }
  }
}

pub fn Disk.start_trial(edit self, patches: [Patch], allowance: Size) {
  // Whatever the trials before did, it's the clean volume with these patches, and no step is taken.
  claim every at in 0..disk_size {
    @bytes[at] == damage.patched(@clean[at], at, patches, block_size)
  }

  claim @meter == Meter.new(allowance)

  for position, word in @changed.words {
    span = units_per_word * unit_size
    if word != 0 {
      @bytes.chunk(position, span).copy_from(@clean.chunk(position, span))
    }
  }

  @sound.forget_all(@changed)
  @meter = Meter.new(allowance)
  @changed = Units {}
  for patch in patches {
    at = patch.block * block_size + patch.offset
    @bytes[at..at + patch.bytes.size].copy_from(patch.bytes)
    @changed.add(at, patch.bytes.size)
  }

  @differing = @changed
  @sound.forget_all(@changed)
}

pub fn Disk.start_operation(edit self) {
  @touched = Units {}
  @written = Units {}
}

pub fn Disk.effect(self, steps: Size) -> Effect {
  var runs = List<Written>()
  for position, word in @written.words {
    if word == 0 { continue }
    for unit in position * units_per_word..(position + 1) * units_per_word {
      if not @written.has(unit) { continue }
      at = unit * unit_size
      prove every byte in at..at + unit_size { @written.holds(byte) }
      if not (runs.last() is some(run) and run.at + run.bytes.size == at) {
        runs.push(Written { at, bytes: [] })
      }

      runs[runs.size - 1].bytes.extend(@bytes[at..at + unit_size])
    }
  }

  Effect { steps, touched: @touched, written: @written, runs }
}

pub fn Disk.can_repeat(self, clean: Effect) -> Bool { not @differing.meets(clean.touched) }

pub fn Disk.repeat(edit self, clean: Effect) {
  claim if succeeds { @meter.steps == old @meter.steps + clean.steps }

  @meter.spend(clean.steps)
  if clean.runs.is_empty() { return }
  @changed.add_all(clean.written)
  for run in clean.runs {
    invariant every at in 0..disk_size { @changed.holds(at) or @bytes[at] == @clean[at] }

    @bytes[run.at..run.at + run.bytes.size].copy_from(run.bytes)
  }

  @sound.forget_all(clean.written)
}

// Notes where this operation, or the clean run's, has made the two disks differ or agree.
pub fn Disk.compare_with(edit self, clean: Effect) {
  @differing.add_all(@written)
  for run in clean.runs {
    for offset in 0..run.bytes.size by unit_size {
      unit = (run.at + offset) / unit_size
      @differing.set(unit, @bytes.chunk(unit, unit_size) != run.bytes[offset..offset + unit_size])
    }
  }
}
