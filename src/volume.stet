// A simulated block device whose copies share the blocks that they haven't changed.
import ./block { Block }

// Both travel as 32-bit numbers between the command and a driver.
pub type BlockSize = Int where 1 <= it <= 1 << 24
pub type BlockCount = Int where 1 <= it < 1 << 32

pub data Geometry {
  block_size: BlockSize,
  block_count: BlockCount,
  blank: u8 = 0,  // What a byte holds until it's written.
}

// The device's size in bytes.
pub fn Geometry.size(self) -> Int { @block_size * @block_count }

type Blocks = Map<Int, Block>

// A block that was never written takes no memory, so a large device costs no more than a small one.
pub type Volume {
  pub readonly geometry: Geometry,
  blank_block: Block,
  shared_blocks: Frozen<Blocks>,
  own_blocks: Blocks,
}
  claim @blank_block.size() == @geometry.block_size
  claim every at in 0..@geometry.block_size { @blank_block.byte(at) == @geometry.blank }
  claim every _, block in @shared_blocks.value { block.size() == @geometry.block_size }
  claim every _, block in @own_blocks { block.size() == @geometry.block_size }

pub fn Volume.new(geometry: Geometry) -> Volume {
  Volume {
    geometry,
    blank_block: Block.filled(geometry.block_size, geometry.blank),
    shared_blocks: Frozen.of(Map()),
    own_blocks: Map(),
  }
}

pub fn Volume.block(self, number: Int) -> read Block {
  claim result.size() == @geometry.block_size

  if @own_blocks.get(number) is some(own) { return own }
  if @shared_blocks.value.get(number) is some(shared) { return shared }
  @blank_block
}

pub fn Volume.write_block(edit self, number: Int, take contents: Block) {
  require 0 <= number < @geometry.block_count, contents.size() == @geometry.block_size
  claim @block(number) == old contents
  claim every other: Int { other == number or @block(other) == (old self).block(other) }

  @own_blocks[number] = contents
}

pub fn Volume.byte(self, at: Size) -> u8 {
  @block(at / @geometry.block_size).byte(at % @geometry.block_size)
}

pub fn Volume.set_byte(edit self, at: Size, value: u8) {
  require at < @geometry.size()
  claim every other: Size {
    @byte(other) == if other == at { value } else { (old self).byte(other) }
  }

  number = at / @geometry.block_size
  if not @own_blocks.has(number) { @own_blocks[number] = copy @block(number) }
  @own_blocks[number].set_byte(at % @geometry.block_size, value)
}

// Fills `bytes` with those from `from` on, which may cross blocks.
pub fn Volume.read(self, from: Size, edit bytes: [u8]) {
  require from + bytes.size <= @geometry.size()
  claim every i in 0..bytes.size { bytes[i] == @byte(from + i) }

  var done: Size = 0
  while done < bytes.size {
    invariant done <= bytes.size and every i in 0..done { bytes[i] == @byte(from + i) }

    offset = (from + done) % @geometry.block_size
    size = min(bytes.size - done, @geometry.block_size - offset)
    @block((from + done) / @geometry.block_size).read(offset, edit bytes[done..done + size])
    done += size
  }
}

pub fn Volume.bytes(self, from: Size, to: Size) -> List<u8> {
  require from <= to <= @geometry.size()
  claim result.size == to - from and every i, byte in result { byte == @byte(from + i) }

  var bytes = List.filled(to - from, u8(0))
  @read(from, edit bytes)
  bytes
}

// Part of a volume, from the address `from`: a run of blank bytes, and then some others.
pub data Stretch { from: Size, blank: u8, blank_count: Size, bytes: List<u8> }

pub spec fn Stretch.end(self) -> Int { @from + @blank_count + @bytes.size }

pub spec fn Stretch.byte(self, at: Int) -> u8 { @bytes.get(at - @from - @blank_count) else @blank }

spec fn Stretch.is_from(self, volume: Volume) -> Bool {
  every at: Size {
    if @from <= at < @end() { @byte(at) == volume.byte(at) }
  }
}

// Whether they lie end to end, and make up just this range.
pub spec fn make_up(stretches: [Stretch], from: Int, to: Int) -> Bool {
  to == (if stretches.is_empty() { from } else { stretches[stretches.size - 1].end() })
    and every i, stretch in stretches {
      stretch.from == (if i == 0 { from } else { stretches[i - 1].end() })
    }
}

// The same as `bytes`, but blocks that were never written take no time or memory.
pub fn Volume.stretches(self, from: Size, to: Size) -> List<Stretch> {
  require from <= to <= @geometry.size()
  claim make_up(result, from, to) and every stretch in result { stretch.is_from(self) }

  size = @geometry.block_size
  numbers = @written_between(from / size, to.ceil_div(size))
  var stretches = List<Stretch>(), done = from
  for i, number in numbers {
    invariant done == if i == 0 { from } else { min((numbers[i - 1] + 1) * size, to) }

    end = min((number + 1) * size, to)
    stretches.push(@stretch(done, max(number * size, from), end))
    done = end
  }

  if done < to { stretches.push(@stretch(done, to, to)) }
  stretches
}

fn Volume.stretch(self, from: Size, blank_end: Size, to: Size) -> Stretch {
  require from <= blank_end <= to <= @geometry.size()
  proved require every at in from..blank_end { not @is_written(at / @geometry.block_size) }
  claim result.from == from and result.end() == to and result.is_from(self)

  prove every at: Size {
    if from <= at < blank_end { @byte(at) == @geometry.blank }
  } by {
    prove @blank_block.byte(at % @geometry.block_size) == @geometry.blank
  }

  Stretch {
    from,
    blank: @geometry.blank,
    blank_count: blank_end - from,
    bytes: @bytes(blank_end, to),
  }
}

fn Volume.is_written(self, number: Int) -> Bool {
  @own_blocks.has(number) or @shared_blocks.value.has(number)
}

// Lists the blocks in this range that were ever written.
fn Volume.written_between(self, first: Size, end: Size) -> List<Int> {
  claim every number in result { first <= number < end }
  claim every number in first..end { result.has(number) or not @is_written(number) }
  claim every i in 1..result.size { result[i - 1] < result[i] }

  if end - first > @own_blocks.size + @shared_blocks.value.size {
    var numbers = @own_blocks.keys() + @shared_blocks.value.keys()
    numbers.retain(number => first <= number < end)
    numbers.sort()
    numbers.dedup()
    return numbers
  }

  var numbers = List<Int>()
  for number in first..end {
    if @is_written(number) { numbers.push(number) }
  }

  numbers
}

// Makes every block shared, so that copying the volume copies no block.
pub fn Volume.share_blocks(edit self) {
  var written = replace(edit @own_blocks, Map())
  for number, contents in @shared_blocks.value {
    if not written.has(number) { written[number] = contents }
  }

  @shared_blocks = Frozen.of(written)
}

// Visits each block that was ever written.
pub fn Volume.for_each_block<E>(self, visit: fn(Int, Block) fails E) {
  for number, block in @shared_blocks.value {
    if not @own_blocks.has(number) { visit(number, block) }
  }

  for number, block in @own_blocks { visit(number, block) }
}

// The numbers of the blocks that were written since they were last shared, in rising order.
pub fn Volume.written_blocks(self) -> List<Int> { @own_blocks.keys().sorted() }
