// A simulated block device whose copies share the blocks that they haven't changed.
import ./block { Block }

// Both travel as 32-bit numbers between the command and a driver.
pub type BlockSize = Int where 1 <= it <= 1 << 24
pub type BlockCount = Int where 1 <= it < 1 << 32

pub data Geometry {
  block_size: BlockSize,
  block_count: BlockCount,
  blank: u8 = 0,  // What a byte holds until it's written.
}

// The device's size in bytes.
pub fn Geometry.size(self) -> Int { @block_size * @block_count }

type Blocks = Map<Int, Block>

// A block that was never written takes no memory, so a large device costs no more than a small one.
pub type Volume {
  pub readonly geometry: Geometry,
  blank_block: Block,
  shared_blocks: Frozen<Blocks>,
  own_blocks: Blocks,
}
  claim @blank_block.size() == @geometry.block_size
  claim every _, block in @shared_blocks.value { block.size() == @geometry.block_size }
  claim every _, block in @own_blocks { block.size() == @geometry.block_size }

pub fn Volume.new(geometry: Geometry) -> Volume {
  Volume {
    geometry,
    blank_block: Block.filled(geometry.block_size, geometry.blank),
    shared_blocks: Frozen.of(Map()),
    own_blocks: Map(),
  }
}

pub fn Volume.block(self, number: Int) -> read Block {
  claim result.size() == @geometry.block_size

  if @own_blocks.get(number) is some(own) { return own }
  if @shared_blocks.value.get(number) is some(shared) { return shared }
  @blank_block
}

pub fn Volume.write_block(edit self, number: Int, take contents: Block) {
  require 0 <= number < @geometry.block_count, contents.size() == @geometry.block_size
  claim @block(number) == old contents
  claim every other: Int { other == number or @block(other) == (old self).block(other) }

  @own_blocks[number] = contents
}

pub fn Volume.byte(self, at: Size) -> u8 {
  @block(at / @geometry.block_size).byte(at % @geometry.block_size)
}

pub fn Volume.set_byte(edit self, at: Size, value: u8) {
  require at < @geometry.size()
  claim every other: Size {
    @byte(other) == if other == at { value } else { (old self).byte(other) }
  }

  number = at / @geometry.block_size
  if not @own_blocks.has(number) { @own_blocks[number] = copy @block(number) }
  @own_blocks[number].set_byte(at % @geometry.block_size, value)
}

// Fills `bytes` with those from `from` on, which may cross blocks.
pub fn Volume.read(self, from: Size, edit bytes: [u8]) {
  require from + bytes.size <= @geometry.size()
  claim every i in 0..bytes.size { bytes[i] == @byte(from + i) }

  var done: Size = 0
  while done < bytes.size {
    invariant done <= bytes.size and every i in 0..done { bytes[i] == @byte(from + i) }

    offset = (from + done) % @geometry.block_size
    size = min(bytes.size - done, @geometry.block_size - offset)
    @block((from + done) / @geometry.block_size).read(offset, edit bytes[done..done + size])
    done += size
  }
}

pub fn Volume.bytes(self, from: Size, to: Size) -> List<u8> {
  require from <= to <= @geometry.size()
  claim result.size == to - from and every i, byte in result { byte == @byte(from + i) }

  var bytes = List.filled(to - from, u8(0))
  @read(from, edit bytes)
  bytes
}

// Makes every block shared, so that copying the volume copies no block.
pub fn Volume.share_blocks(edit self) {
  var written = replace(edit @own_blocks, Map())
  for number, contents in @shared_blocks.value {
    if not written.has(number) { written[number] = contents }
  }

  @shared_blocks = Frozen.of(written)
}

// Visits each block that was ever written.
pub fn Volume.for_each_block<E>(self, visit: fn(Int, Block) fails E) {
  for number, block in @shared_blocks.value {
    if not @own_blocks.has(number) { visit(number, block) }
  }

  for number, block in @own_blocks { visit(number, block) }
}

// The numbers of the blocks that were written since they were last shared, in rising order.
pub fn Volume.written_blocks(self) -> List<Int> { @own_blocks.keys().sorted() }
