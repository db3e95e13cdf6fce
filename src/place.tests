import ./volume { Geometry }

test "a number's bytes follow the byte order" {
  (little_start, little) = bits_of(3, 4, 16, :little)
  (big_start, big) = bits_of(3, 4, 16, :big)
  expect little_start == 0 and little.encode(0xabc) == [0xc0, 0xab]
  expect big_start == 1 and big.encode(0xabc) == [0xab, 0xc0]
  expect little.decode([0xcf, 0xab]) == 0xabc
}

test "a number reads back across blocks, and no other bit changes" (
  shape: NumberShape,
  number: u64,
  blank: u8,
) {
  var volume = Volume.new(Geometry { block_size: 3, block_count: 4, blank })
  place = Shape.number(shape).place(2)
  place.write(edit volume, shape.encode(number & shape.largest()))
  expect shape.decode(place.read(volume)) == (number & shape.largest())
  expect shape.read(2, volume) == (number & shape.largest())
  expect List.filled_by(place.size, i => place.mask(i)).sum(byte => byte.count_ones())
    == shape.width
  expect List.filled_by(place.size, i => place.mask(i)).all(byte => byte != 0)
  for at in 0..12 {
    own_bits = if 2 <= at < place.end() { place.mask(at - 2) } else { 0 }
    expect (volume.byte(at) | own_bits) == (blank | own_bits)
  }
}
