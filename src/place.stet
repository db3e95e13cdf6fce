// Where a field is in a volume, down to the bit, and how to read and change it.
part proofs/place

import ./volume { Volume }

pub type ByteOrder = little | big

// How a field is stored. A number takes `width` bits of a word of `size` bytes.
pub type Shape = number(NumberShape) | bytes(size: Size)

// Every byte of the word has some of the number's bits. So a checksum or a range that has one of
// those bytes really meets the number.
pub data NumberShape { size: Size, low_bit: Size, width: Size, order: ByteOrder }
  where size <= 8 and width >= 1 and low_bit < 8 and 8 * size - 8 < low_bit + width <= 8 * size

// The shape of some bits of a word of `size` bytes, and how far into that word it starts.
pub fn bits_of(size: Size, low_bit: Size, end_bit: Size, order: ByteOrder) -> (Size, NumberShape) {
  require size <= 8, low_bit < end_bit <= 8 * size

  (low, end) = (low_bit / 8, end_bit.ceil_div(8))
  shape = NumberShape { size: end - low, low_bit: low_bit % 8, width: end_bit - low_bit, order }
  (if order is :big { size - end } else { low }, shape)
}

pub fn Shape.size(self) -> Size {
  match self {
    :number(number) => number.size
    :bytes(size) => size
  }
}

pub fn NumberShape.largest(self) -> u64 { u64.max_value() >> (64 - @width) }

// Puts a word's bytes in the order that they're stored in, with the first as the lowest.
fn NumberShape.in_stored_order(self, word: u64) -> u64 {
  match @order {
    :little => word
    :big => word.swap_bytes() >> (64 - 8 * @size)
  }
}

// The word's other bits are 0.
pub fn NumberShape.encode(self, number: u64) -> List<u8> {
  require number <= @largest()

  copy @in_stored_order(number << @low_bit).le_bytes()[..@size]
}

pub fn NumberShape.decode(self, bytes: [u8]) -> u64 {
  require bytes.size == @size

  @number_in(bytes.load_le64_padded())
}

pub fn NumberShape.read(self, at: Size, volume: Volume) -> u64 {
  // A field that holds a number's bytes reads as that number.
  claim every number: u64 {
    if @is_stored(number, at, volume) { result == number }
  }

  var bytes = [u8(0); 8]
  volume.read(at, edit bytes[..@size])
  word = bytes.load_le64(0)
  prove every number: u64 {
    if @is_stored(number, at, volume) { @number_in(word) == number }
  } by {
    reads_back(self, at, volume, word, number)
  }

  @number_in(word)
}

fn NumberShape.number_in(self, stored_word: u64) -> u64 {
  (@in_stored_order(stored_word) >> @low_bit) & @largest()
}

pub spec fn NumberShape.is_stored(self, number: u64, at: Size, volume: Volume) -> Bool {
  number <= @largest() and Shape.number(self).place(at).holds(volume, @encode(number))
}

// The field has `size` bytes from the address `at`, and of those, the bits that are set in
// `pattern`, which starts with its lowest byte and repeats.
pub data Place { at: Size, size: Size, pattern: u64 }

pub fn Place.mask(self, i: Size) -> u8 { u8.wrap(@pattern >> (8 * (i % 8))) }

pub fn Shape.place(self, at: Size) -> Place {
  claim every i in 0..result.size { result.mask(i) != 0 }

  pattern = match self {
    :number(number) => number.in_stored_order(number.largest() << number.low_bit)
    :bytes(_) => u64.max_value()
  }

  Place { at, size: @size(), pattern }
}

pub fn Place.end(self) -> Int { @at + @size }

pub spec fn Place.has(self, at: Int) -> Bool { @at <= at < @at + @size }

// Whether the two have a byte in common.
pub fn Place.overlaps(self, other: Place) -> Bool {
  claim if @size > 0 and other.size > 0 { result == (@has(other.at) or other.has(@at)) }

  @at < other.end() and other.at < @end()
}

// Returns the field's bytes, with the bits of other fields as 0.
pub fn Place.read(self, volume: Volume) -> List<u8> {
  claim result.size == @size
  claim every i, byte in result { byte == (volume.byte(@at + i) & @mask(i)) }

  var bytes = volume.bytes(@at, @end())
  for i in 0..@size { bytes[i] &= @mask(i) }
  bytes
}

// Whether the field's bits in this volume are those of `value`.
pub spec fn Place.holds(self, volume: Volume, value: [u8]) -> Bool {
  value.size == @size
    and @at + @size <= volume.geometry.size()
    and every i, byte in value { (volume.byte(@at + i) & @mask(i)) == (byte & @mask(i)) }
}

// Whether any bit of the field is different in the two volumes.
pub spec fn Place.differs(self, a: Volume, b: Volume) -> Bool {
  @at + @size <= a.geometry.size()
    and any i in 0..@size { (a.byte(@at + i) & @mask(i)) != (b.byte(@at + i) & @mask(i)) }
}

// What the byte at any address should become when the field is set to `value`.
pub spec fn Place.byte_after_write(self, at: Int, before: u8, value: [u8]) -> u8 {
  if @has(at) and value.size == @size {
    merge(before, value[at - @at], @mask(at - @at))
  } else {
    before
  }
}

pub fn Place.write(self, edit volume: Volume, value: [u8]) {
  require value.size == @size, @at + @size <= volume.geometry.size()
  claim @holds(volume, value) and volume.geometry == old volume.geometry
  claim every at: Size {
    volume.byte(at) == @byte_after_write(at, (old volume).byte(at), value)
  }

  for i in 0..@size {
    invariant every at: Size {
      before = (old volume).byte(at)
      volume.byte(at) == if at < @at + i { @byte_after_write(at, before, value) } else { before }
    }

    volume.set_byte(@at + i, merge(volume.byte(@at + i), value[i], @mask(i)))
  }
}

fn merge(kept: u8, new: u8, mask: u8) -> u8 {
  claim (result & mask) == (new & mask) and (result & ~mask) == (kept & ~mask)

  (kept & ~mask) | (new & mask)
}
