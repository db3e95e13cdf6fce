// Where a field is in a volume, down to the bit, and how to read and change it.
import ./volume { Volume }

pub type ByteOrder = little | big

// How a field is stored. A number takes `width` bits of a word of `size` bytes.
pub type Shape = number(NumberShape) | bytes(size: Size)

pub data NumberShape { size: Size, low_bit: Size, width: Size, order: ByteOrder }
  where size <= 8 and width >= 1 and low_bit + width <= 8 * size

pub fn Shape.size(self) -> Size {
  match self {
    :number(number) => number.size
    :bytes(size) => size
  }
}

pub fn NumberShape.largest(self) -> u64 { u64.max_value() >> (64 - @width) }

// The word's other bits are 0.
pub fn NumberShape.encode(self, number: u64) -> List<u8> {
  require number <= @largest()

  word = number << @low_bit
  match @order {
    :little => copy word.le_bytes()[..@size]
    :big => copy word.be_bytes()[8 - @size..]
  }
}

pub fn NumberShape.decode(self, bytes: [u8]) -> u64 {
  require bytes.size == @size

  word = match @order {
    :little => bytes.load_le64_padded()
    :big => bytes.load_le64_padded().swap_bytes() >> (64 - 8 * @size)
  }

  (word >> @low_bit) & @largest()
}

// The field has the bits that are set in `mask`, whose first byte is at the address `at`.
pub data Place { at: Size, mask: List<u8> }

pub fn Shape.place(self, at: Size) -> Place {
  match self {
    :number(number) => Place { at, mask: number.encode(number.largest()) }
    :bytes(size) => Place { at, mask: List.filled(size, u8(0xff)) }
  }
}

pub fn Place.end(self) -> Int { @at + @mask.size }

pub spec fn Place.has(self, at: Int) -> Bool { @at <= at < @at + @mask.size }

// Whether the two have a byte in common.
pub fn Place.overlaps(self, other: Place) -> Bool { @at < other.end() and other.at < @end() }

// Returns the field's bytes, with the bits of other fields as 0.
pub fn Place.read(self, volume: Volume) -> List<u8> {
  List.filled_by(@mask.size, i => volume.byte(@at + i) & @mask[i])
}

// What the byte at any address should become when the field is set to `value`.
pub spec fn Place.byte_after_write(self, at: Int, before: u8, value: [u8]) -> u8 {
  if @has(at) and value.size == @mask.size {
    merge(before, value[at - @at], @mask[at - @at])
  } else {
    before
  }
}

pub fn Place.write(self, edit volume: Volume, value: [u8]) {
  require value.size == @mask.size
  claim every at: Size {
    volume.byte(at) == @byte_after_write(at, (old volume).byte(at), value)
  }

  for i, mask in @mask {
    invariant every at: Size {
      before = (old volume).byte(at)
      volume.byte(at) == if at < @at + i { @byte_after_write(at, before, value) } else { before }
    }

    volume.set_byte(@at + i, merge(volume.byte(@at + i), value[i], mask))
  }
}

fn merge(kept: u8, new: u8, mask: u8) -> u8 {
  claim (result & mask) == (new & mask) and (result & ~mask) == (kept & ~mask)

  (kept & ~mask) | (new & mask)
}
