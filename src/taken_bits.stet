// Keeps track of which bits of a volume belong to a field.
import ./place { Place }

// The bits that are in some field, for each 8 bytes that have any.
pub type TakenBits = Map<Int, [u8; 8]>

// Returns the address of the first byte that has one of these bits taken already.
pub fn claim_bits(place: Place, edit taken_bits: TakenBits) -> Int? {
  claim adds_bytes(
    old taken_bits,
    taken_bits,
    place,
    if result is none { place.at + place.size } else { 0 },
  )

  for word in place.at / 8..place.end().ceil_div(8) {
    invariant adds_bytes(old taken_bits, taken_bits, place, 8 * word)

    edit taken = taken_bits.get_or_insert(word, [0; 8])
    for at in max(place.at, 8 * word)..min(place.end(), 8 * word + 8) {
      invariant adds_bytes(old taken_bits, taken_bits, place, at)

      mask = place.mask(at - place.at)
      if (taken[at % 8] & mask) != 0 { return at }
      taken[at % 8] |= mask
    }
  }

  none
}

// Whether no byte was given up, and each that has a bit of the place before `end` is taken.
spec fn adds_bytes(earlier: TakenBits, after: TakenBits, place: Place, end: Int) -> Bool {
  every at: Size {
    if is_taken(at, earlier) or (place.has(at) and at < end and place.mask(at - place.at) != 0) {
      is_taken(at, after)
    }
  }
}

pub fn is_taken(at: Size, taken_bits: TakenBits) -> Bool {
  taken_bits.get(at / 8) is some(bits) and bits[at % 8] != 0
}
