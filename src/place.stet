// Where a field is in a volume, down to the bit, and how to read and change it.
import ./volume { Volume }

pub type ByteOrder = little | big

// How a field is stored. A number takes `width` bits of a word of `size` bytes.
pub type Shape = number(NumberShape) | bytes(size: Size)

pub data NumberShape { size: Size, low_bit: Size, width: Size, order: ByteOrder }
  where size <= 8 and width >= 1 and low_bit + width <= 8 * size

pub fn Shape.size(self) -> Size {
  match self {
    :number(number) => number.size
    :bytes(size) => size
  }
}

pub fn NumberShape.largest(self) -> u64 { u64.max_value() >> (64 - @width) }

// Puts a word's bytes in the order that they're stored in, with the first as the lowest.
fn NumberShape.in_stored_order(self, word: u64) -> u64 {
  match @order {
    :little => word
    :big => word.swap_bytes() >> (64 - 8 * @size)
  }
}

// The word's other bits are 0.
pub fn NumberShape.encode(self, number: u64) -> List<u8> {
  require number <= @largest()

  copy @in_stored_order(number << @low_bit).le_bytes()[..@size]
}

pub fn NumberShape.decode(self, bytes: [u8]) -> u64 {
  require bytes.size == @size

  (@in_stored_order(bytes.load_le64_padded()) >> @low_bit) & @largest()
}

pub fn NumberShape.read(self, at: Size, volume: Volume) -> u64 {
  var word = [u8(0); 8]
  volume.read(at, edit word[..@size])
  (@in_stored_order(word.load_le64(0)) >> @low_bit) & @largest()
}

// The field has `size` bytes from the address `at`, and of those, the bits that are set in
// `pattern`, which starts with its lowest byte and repeats.
pub data Place { at: Size, size: Size, pattern: u64 }

pub fn Place.mask(self, i: Size) -> u8 { u8.wrap(@pattern >> (8 * (i % 8))) }

pub fn Shape.place(self, at: Size) -> Place {
  pattern = match self {
    :number(number) => number.in_stored_order(number.largest() << number.low_bit)
    :bytes(_) => u64.max_value()
  }

  Place { at, size: @size(), pattern }
}

pub fn Place.end(self) -> Int { @at + @size }

pub spec fn Place.has(self, at: Int) -> Bool { @at <= at < @at + @size }

// Whether the two have a byte in common.
pub fn Place.overlaps(self, other: Place) -> Bool { @at < other.end() and other.at < @end() }

// Returns the field's bytes, with the bits of other fields as 0.
pub fn Place.read(self, volume: Volume) -> List<u8> {
  var bytes = volume.bytes(@at, @end())
  for i in 0..@size { bytes[i] &= @mask(i) }
  bytes
}

// What the byte at any address should become when the field is set to `value`.
pub spec fn Place.byte_after_write(self, at: Int, before: u8, value: [u8]) -> u8 {
  if @has(at) and value.size == @size {
    merge(before, value[at - @at], @mask(at - @at))
  } else {
    before
  }
}

pub fn Place.write(self, edit volume: Volume, value: [u8]) {
  require value.size == @size
  claim every at: Size {
    volume.byte(at) == @byte_after_write(at, (old volume).byte(at), value)
  }

  for i in 0..@size {
    invariant every at: Size {
      before = (old volume).byte(at)
      volume.byte(at) == if at < @at + i { @byte_after_write(at, before, value) } else { before }
    }

    volume.set_byte(@at + i, merge(volume.byte(@at + i), value[i], @mask(i)))
  }
}

fn merge(kept: u8, new: u8, mask: u8) -> u8 {
  claim (result & mask) == (new & mask) and (result & ~mask) == (kept & ~mask)

  (kept & ~mask) | (new & mask)
}
