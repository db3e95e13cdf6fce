// Why a number that's stored in a field reads back, in either byte order and at any bits.
part of place

// `word` has the field's bytes, with the first as its lowest.
proof fn reads_back(shape: NumberShape, at: Size, volume: Volume, word: u64, number: u64) {
  require shape.is_stored(number, at, volume)
  require every k in 0..shape.size { byte_of(word, k) == volume.byte(at + k) }
  claim shape.number_in(word) == number

  (mask, meant) = (shape.largest() << shape.low_bit, number << shape.low_bit)
  fits_its_word(shape, number)
  prove every k in 0..shape.size {
    bits = byte_of(shape.in_stored_order(mask), k)
    (byte_of(word, k) & bits) == (byte_of(shape.in_stored_order(meant), k) & bits)
  } by {
    prove Shape.number(shape).place(at).mask(k) == byte_of(shape.in_stored_order(mask), k)
  }

  prove every k in 0..shape.size {
    bits = byte_of(mask, k)
    (byte_of(shape.in_stored_order(word), k) & bits) == (byte_of(meant, k) & bits)
  } by {
    moves_bytes(shape, meant, shape.position_of(k))
    moves_bytes(shape, mask, shape.position_of(k))
  }

  same_by_bytes(shape.in_stored_order(word), meant, mask, shape.size)
  shifts_back(shape.in_stored_order(word), number, shape.largest(), shape.low_bit)
}

// Where a word's byte is stored.
spec fn NumberShape.position_of(self, k: Int) -> Int {
  if @order is :big { @size - 1 - k } else { k }
}

proof fn moves_bytes(shape: NumberShape, word: u64, k: Int) {
  require 0 <= k < shape.size
  claim byte_of(shape.in_stored_order(word), k) == byte_of(word, shape.position_of(k))
}

proof fn same_by_bytes(a: u64, b: u64, mask: u64, size: Size) {
  require size == 8 or (size < 8 and mask >> (8 * size) == 0)
  require every k in 0..8 {
    k >= size or (byte_of(a, k) & byte_of(mask, k)) == (byte_of(b, k) & byte_of(mask, k))
  }

  claim (a & mask) == (b & mask) by { cases size }
}

proof fn fits_its_word(shape: NumberShape, number: u64) {
  require number <= shape.largest()
  claim (number & ~shape.largest()) == 0
  claim (shape.largest() <<% shape.low_bit) >> shape.low_bit == shape.largest()
  claim shape.size == 8 or (shape.largest() <<% shape.low_bit) >> (8 * shape.size) == 0
}

proof fn shifts_back(word: u64, number: u64, largest: u64, low_bit: Size) {
  require low_bit < 64, (number & ~largest) == 0, (largest <<% low_bit) >> low_bit == largest
  require (word & (largest <<% low_bit)) == ((number <<% low_bit) & (largest <<% low_bit))
  claim ((word >> low_bit) & largest) == number by { cases low_bit }
}
