// Plants one error in a copy of a clean volume.
import ./mapping { VolumeMap }
import ./place { Place }
import ./volume { Volume }

// `corrected` has the checksums that were computed again.
pub data Damage { volume: Volume, corrected: List<Place> }

// Leaves the checksums as they were.
pub fn plant(clean: Volume, field: Place, value: [u8]) -> Volume {
  require value.size == field.size, field.at + field.size <= clean.geometry.size()

  // The field has the new value, and every other bit of the volume is the clean one's.
  claim every at: Size {
    result.byte(at) == field.byte_after_write(at, clean.byte(at), value)
  }

  claim field.holds(result, value) and result.geometry == clean.geometry

  var damaged = clean
  field.write(edit damaged, value)
  damaged
}

// Also corrects each checksum over the field, and each one over those. A checksum that is itself
// the damaged field stays wrong.
pub fn plant_and_correct(clean: Volume, map: VolumeMap, field: Place, value: [u8]) -> Damage {
  require value.size == field.size, field.at + field.size <= clean.geometry.size()

  // The same holds as for `plant`, apart from the bytes of checksums outside the field.
  claim every at: Size {
    if field.has(at) or not map.checksums.any(checksum => checksum.place.has(at)) {
      result.volume.byte(at) == field.byte_after_write(at, clean.byte(at), value)
    }
  }

  claim field.holds(result.volume, value) and result.volume.geometry == clean.geometry

  var damaged = plant(clean, field, value), corrected = List<Place>()

  // They're taken in the map's order, which has each after those that it covers.
  var suspects = Heap<Size>(), next = 0
  map.find_checksums_watching(field, position => suspects.push(position, is_earlier))
  while suspects.pop(is_earlier) is some(position) {
    if position < next { continue }
    next = position + 1
    checksum = map.checksums[position]
    if checksum.place.overlaps(field) { continue }

    // If a damaged length sends the span off the volume, no checksum could match, so any will do.
    span = map.span_of(checksum.rule, checksum.owner, damaged) catch _ { checksum.span }

    if span != checksum.span or span.touches(field) or corrected.any(inner => span.touches(inner)) {
      sum = checksum.compute(damaged, span)
      checksum.place.write(edit damaged, sum)
      corrected.push(checksum.place)
      map.find_checksums_watching(checksum.place, outer => suspects.push(outer, is_earlier))
    }
  }

  Damage { volume: damaged, corrected }
}

// New bytes for part of one block.
pub data Patch { block: Size, offset: Size, bytes: List<u8> }

// What turns a copy of the clean volume into this one, whose damaged field is given.
pub fn Damage.patches(self, field: Place) -> List<Patch> {
  var patches = List<Patch>()
  add_patches(@volume, field, edit patches)
  for place in @corrected { add_patches(@volume, place, edit patches) }
  patches
}

fn add_patches(volume: Volume, place: Place, edit patches: List<Patch>) {
  block_size = volume.geometry.block_size
  var at = place.at
  while at < place.end() {
    (block, offset) = (at / block_size, at % block_size)
    end = min(place.end(), at - offset + block_size)
    patches.push(Patch { block, offset, bytes: volume.bytes(at, end) })
    at = end
  }
}

fn is_earlier(a: Size, b: Size) -> Bool { a < b }
