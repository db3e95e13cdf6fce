// A simulated block device whose copies share the blocks that they haven't changed.

// Both travel as 32-bit numbers between the command and a driver.
pub type BlockSize = Int where 1 <= it <= 1 << 24
pub type BlockCount = Int where 1 <= it < 1 << 32

pub data Geometry {
  block_size: BlockSize,
  block_count: BlockCount,
  blank: u8 = 0,  // What a byte holds until it's written.
}

// The device's size in bytes.
pub fn Geometry.size(self) -> Int { @block_size * @block_count }

type Blocks = Map<Int, List<u8>>

// A block that was never written takes no memory, so a large device costs no more than a small one.
pub type Volume {
  pub readonly geometry: Geometry,
  blank_block: Frozen<List<u8>>,
  shared_blocks: Frozen<Blocks>,
  own_blocks: Blocks,
}
  claim @blank_block.value.size == @geometry.block_size
  claim every _, block in @shared_blocks.value { block.size == @geometry.block_size }
  claim every _, block in @own_blocks { block.size == @geometry.block_size }

pub fn Volume.new(geometry: Geometry) -> Volume {
  Volume {
    geometry,
    blank_block: Frozen.of(List.filled(geometry.block_size, geometry.blank)),
    shared_blocks: Frozen.of(Map()),
    own_blocks: Map(),
  }
}

pub fn Volume.block(self, number: Int) -> [u8] {
  claim result.size == @geometry.block_size

  if @own_blocks.get(number) is some(own) { return own }
  if @shared_blocks.value.get(number) is some(shared) { return shared }
  @blank_block.value
}

pub fn Volume.write_block(edit self, number: Int, take contents: List<u8>) {
  require 0 <= number < @geometry.block_count, contents.size == @geometry.block_size
  claim @block(number) == old contents
  claim every other: Int { other == number or @block(other) == (old self).block(other) }

  @own_blocks[number] = contents
}

pub fn Volume.byte(self, at: Size) -> u8 {
  @block(at / @geometry.block_size)[at % @geometry.block_size]
}

pub fn Volume.set_byte(edit self, at: Size, value: u8) {
  require at < @geometry.size()
  claim every other: Size {
    @byte(other) == if other == at { value } else { (old self).byte(other) }
  }

  number = at / @geometry.block_size
  if not @own_blocks.has(number) { @own_blocks[number] = copy @block(number) }
  @own_blocks[number][at % @geometry.block_size] = value
}

// Returns the bytes from `from` up to `to`, which may cross blocks.
pub fn Volume.bytes(self, from: Size, to: Size) -> List<u8> {
  require from <= to <= @geometry.size()

  var bytes = List<u8>()
  while from + bytes.size < to {
    at = from + bytes.size
    rest_of_block = @block(at / @geometry.block_size)[at % @geometry.block_size..]
    bytes.extend(rest_of_block.first_items(to - at))
  }

  bytes
}

// Makes every block shared, so that copying the volume copies no block.
pub fn Volume.share_blocks(edit self) {
  written = replace(edit @own_blocks, Map())
  @shared_blocks.edit_value(shared => {
    for number, contents in written { shared[number] = contents }
  })
}

// The numbers of the blocks that were written since they were last shared, in rising order.
pub fn Volume.written_blocks(self) -> List<Int> { @own_blocks.keys().sorted() }
