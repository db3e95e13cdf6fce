// Plants one error in a copy of a clean volume.
import ./mapping { Checksum, Moves, VolumeMap }
import ./place { Place }
import ./volume { Geometry, Volume }

// `corrected` has the checksums that were computed again, in that order, with what each now covers.
pub data Damage { volume: Volume, corrected: List<Checksum> = [] }

// Whether the field has the value, and every other bit outside `corrected` is the clean volume's.
pub spec fn Damage.is_only(self, field: Place, value: [u8], clean: Volume) -> Bool {
  @volume.geometry == clean.geometry and every at: Size {
    if field.has(at) or not @corrected.any(checksum => checksum.place.has(at)) {
      @volume.byte(at) == field.byte_after_write(at, clean.byte(at), value)
    }
  }
}

// Whether each corrected checksum is right, unless a later correction changed what it depends on.
pub spec fn Damage.is_corrected(self) -> Bool {
  every i, checksum in @corrected {
    checksum.is_right(@volume) or any j in i + 1..@corrected.size {
      checksum.span.touches(@corrected[j].place) or checksum.place.overlaps(@corrected[j].place)
    }
  }
}

// Whether each corrected checksum is one of the map's, isn't the field, and has cause to change.
pub spec fn Damage.corrects_only_what_it_must(
  self,
  field: Place,
  map: VolumeMap,
  clean: Volume,
) -> Bool {
  every checksum in @corrected {
    is_due_in_place(checksum, field, map, @corrected) or is_fair_move(checksum, field, map, clean)
  }
}

spec fn is_due_in_place(
  checksum: Checksum,
  field: Place,
  map: VolumeMap,
  corrected: [Checksum],
) -> Bool {
  not checksum.place.overlaps(field) and any mapped in map.checksums {
    identical(checksum, Checksum { ..mapped, span: checksum.span })
      and (checksum.span != mapped.span or checksum.covers_a_change(field, corrected))
  }
}

// Whether it's one of the map's checksums over the field, in a place where there's room for it.
spec fn is_fair_move(checksum: Checksum, field: Place, map: VolumeMap, clean: Volume) -> Bool {
  is_apart = every at: Size { not (checksum.place.has(at) and field.has(at)) }
  is_apart and any mapped in map.checksums {
    checksum.is_version_of(mapped)
      and mapped.span.touches(field)
      and map.is_room(mapped, checksum.place, clean)
  }
}

// Whether each corrected checksum is where the clean volume has one.
pub spec fn Damage.moves_nothing(self, map: VolumeMap) -> Bool {
  every checksum in @corrected { map.checksums.any(mapped => mapped.place == checksum.place) }
}

// Leaves the checksums as they were.
pub fn plant(clean: Volume, field: Place, value: [u8]) -> Volume {
  require value.size == field.size, field.at + field.size <= clean.geometry.size()

  // The field has the new value, and every other bit of the volume is the clean one's.
  claim every at: Size {
    result.byte(at) == field.byte_after_write(at, clean.byte(at), value)
  }

  claim field.holds(result, value) and result.geometry == clean.geometry

  var damaged = clean
  field.write(edit damaged, value)
  damaged
}

// Corrects each checksum where the damaged volume puts it. Returns none unless they can all be
// written there, and come out right.
pub fn plant_if_fixable(clean: Volume, map: VolumeMap, field: Place, value: [u8]) -> Damage? {
  require value.size == field.size, field.at + field.size <= clean.geometry.size()
  proved require map.fields.any(each => each.place() == field)

  claim if result is some(damage) {
    damage.is_only(field, value, clean)
      and field.holds(damage.volume, value)
      and damage.corrects_only_what_it_must(field, map, clean)
      and damage.is_corrected()
  }

  if map.is_steady(field) { return plant_and_correct(clean, map, field, value) }

  moved = try find_moved(clean, map, field, plant(clean, field, value))
  damage = plant_and_correct(clean, map, field, value, moved)
  if damage.is_fixed(field, map) { damage } else { none }
}

// Checksums as a damaged volume has them, by their positions in the map.
type MovedChecksums = Map<Size, Checksum>

// Finds the checksums over the field that it now leads to by another way. Returns none if one of
// them can't be written where it has gone.
fn find_moved(clean: Volume, map: VolumeMap, field: Place, planted: Volume) -> MovedChecksums? {
  proved require map.fields.any(each => each.place() == field)
  claim if result is some(moved) {
    every _, checksum in moved { is_fair_move(checksum, field, map, clean) }
  }

  var moved = MovedChecksums()
  for position in watchers_of([field], map) {
    mapped = map.checksums[position]
    if mapped.place.overlaps(field) or not mapped.span.touches(field) { continue }
    moves = try map.moves_toward(mapped, planted, [field])
    if moves.is_empty() { continue }
    checksum = try map.after_moves(mapped, moves, planted)
    if not map.has_room(mapped, checksum.place, clean) { return none }
    moved[position] = checksum
  }

  moved
}

fn watchers_of(places: [Place], map: VolumeMap) -> Set<Size> {
  var positions = Set<Size>()
  for place in places {
    map.find_checksums_watching(place, position => positions.add(position))
  }

  positions
}

// Whether a driver would find nothing wrong with any checksum but the field itself.
fn Damage.is_fixed(self, field: Place, map: VolumeMap) -> Bool {
  changed = @corrected.map(checksum => checksum.place) + [field]
  watchers_of(changed, map).all(position => {
    mapped = map.checksums[position]
    if mapped.place.overlaps(field) { return true }

    // Only one that's over the field moves.
    var moves = Moves()
    if mapped.span.touches(field) {
      moves = map.moves_toward(mapped, @volume, changed) else return false
    }

    checksum = map.after_moves(mapped, moves, @volume) else return false
    checksum.matches(@volume)
      and (checksum.place == mapped.place or map.leads_to(mapped, moves, @volume, changed))
  })
}

// Plants the error, and corrects each checksum over the field, and each one over those. A checksum
// that is itself the damaged field stays wrong. All but the `moved` ones stay where they were.
pub fn plant_and_correct(
  clean: Volume,
  map: VolumeMap,
  field: Place,
  value: [u8],
  moved: MovedChecksums = MovedChecksums(),
) -> Damage {
  require value.size == field.size, field.at + field.size <= clean.geometry.size()
  proved require every _, checksum in moved { is_fair_move(checksum, field, map, clean) }

  claim result.is_only(field, value, clean) and field.holds(result.volume, value)
  claim result.corrects_only_what_it_must(field, map, clean)
  claim result.is_corrected()
  claim if moved.is_empty() { result.moves_nothing(map) }

  var damage = Damage { volume: plant(clean, field, value) }, has_new_range = false

  // They're taken in the map's order, which has each after those that it covers.
  var suspects = Heap<Size>(), next = 0
  map.find_checksums_watching(field, position => suspects.push(position, is_earlier))
  for _, checksum in moved {
    damage.correct(checksum)
    map.find_checksums_watching(checksum.place, outer => suspects.push(outer, is_earlier))
  }

  while suspects.pop(is_earlier) is some(position) {
    invariant damage.corrects_only_what_it_must(field, map, clean)

    if position < next { continue }
    next = position + 1
    mapped = map.checksums[position]
    if mapped.place.overlaps(field) or moved.has(position) { continue }

    // If a damaged length sends the span off the volume, no checksum could match, so any will do.
    span = map.span_of(mapped.rule, mapped.owner, damage.volume) catch _ { mapped.span }
    checksum = Checksum { ..mapped, span }
    if span == mapped.span and not checksum.covers_a_change(field, damage.corrected) { continue }

    has_new_range = has_new_range or span != mapped.span
    damage.correct(checksum)
    map.find_checksums_watching(mapped.place, outer => suspects.push(outer, is_earlier))
  }

  if moved.is_empty() and not has_new_range { return damage }

  // A new range or place can put a checksum over one that came after it.
  var in_order = damage.corrected, again = Damage { volume: plant(clean, field, value) }
  _ = mapping.sort_innermost_first(edit in_order)
  for done, checksum in in_order {
    invariant identical(again.corrected, in_order[..done])

    again.correct(checksum)
  }

  again
}

fn Damage.correct(edit self, checksum: Checksum) {
  claim identical(@corrected, old @corrected + [checksum])
  claim @volume.geometry == old @volume.geometry
  claim every at: Size {
    checksum.place.has(at) or @volume.byte(at) == (old @volume).byte(at)
  }

  claim if (old self).is_corrected() { @is_corrected() }

  covered = checksum.covered_stretches(@volume)
  sum = checksum.rule.sum_of(covered)
  checksum.place.write(edit @volume, sum)
  @corrected.push(checksum)
}

// New bytes for part of one block.
pub data Patch { block: Size, offset: Size, bytes: List<u8> }

pub spec fn Patch.start(self, block_size: Size) -> Int { @block * block_size + @offset }

pub spec fn Patch.has(self, at: Int, block_size: Size) -> Bool {
  @start(block_size) <= at < @start(block_size) + @bytes.size
}

// What the byte at this address becomes when the patches are applied in order.
pub spec fn patched(before: u8, at: Int, patches: [Patch], block_size: Size) -> u8 {
  last = patches.last() else return before
  if last.has(at, block_size) { return last.bytes[at - last.start(block_size)] }
  patched(before, at, patches[..patches.size - 1], block_size)
}

// Whether each patch is inside one block of the device.
pub spec fn fit(patches: [Patch], geometry: Geometry) -> Bool {
  every patch in patches {
    patch.block < geometry.block_count and patch.offset + patch.bytes.size <= geometry.block_size
  }
}

// What turns a copy of the clean volume into this one, whose damaged field is given.
pub fn Damage.patches(self, field: Place) -> List<Patch> {
  claim fit(result, @volume.geometry)
  claim every at: Size {
    every before: u8 {
      is_changed = field.has(at) or @corrected.any(checksum => checksum.place.has(at))
      patched(before, at, result, @volume.geometry.block_size)
        == if is_changed { @volume.byte(at) } else { before }
    }
  }

  var patches = List<Patch>()
  add_patches(@volume, field, edit patches)
  for checksum in @corrected { add_patches(@volume, checksum.place, edit patches) }

  patches
}

// Whether `after` is `earlier`, and then patches that copy these addresses from the volume.
spec fn adds_range(earlier: [Patch], after: [Patch], volume: Volume, from: Int, to: Int) -> Bool {
  block_size = volume.geometry.block_size
  (fit(after, volume.geometry) or not fit(earlier, volume.geometry)) and every at: Size {
    every before: u8 {
      patched(before, at, after, block_size)
        == if from <= at < to { volume.byte(at) } else { patched(before, at, earlier, block_size) }
    }
  }
}

fn add_patches(volume: Volume, place: Place, edit patches: List<Patch>) {
  claim adds_range(old patches, patches, volume, place.at, place.at + place.size)

  block_size = volume.geometry.block_size
  var at = place.at
  while at < place.end() {
    invariant place.at <= at <= place.at + place.size
    invariant adds_range(old patches, patches, volume, place.at, at)

    (block, offset) = (at / block_size, at % block_size)
    end = min(place.end(), at - offset + block_size)
    patches.push(Patch { block, offset, bytes: volume.bytes(at, end) })
    at = end
  }
}

fn is_earlier(a: Size, b: Size) -> Bool { a < b }
