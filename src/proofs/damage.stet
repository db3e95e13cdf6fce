// Why writing one checksum leaves it right, and doesn't spoil those that it's apart from.
part of damage

proof fn covers_one_list(checksum: Checksum, before: Volume, after: Volume, a: [u8], b: [u8]) {
  require every at: Size { checksum.place.has(at) or after.byte(at) == before.byte(at) }
  require checksum.covers(before, a), checksum.covers(after, b)
  claim a == b

  prove every i in 0..a.size { a[i] == b[i] } by {
    at = checksum.span.from + i
    prove a[at - checksum.span.from] == b[at - checksum.span.from]
  }
}

proof fn stays_right(checksum: Checksum, changed: Place, before: Volume, after: Volume) {
  require after.geometry == before.geometry
  require every at: Size { changed.has(at) or after.byte(at) == before.byte(at) }
  claim if checksum.is_right(before)
      and not checksum.span.touches(changed)
      and not checksum.place.overlaps(changed) {
    checksum.is_right(after)
  }

  if not checksum.span.touches(changed) {
    prove every bytes: List<u8> {
      if checksum.covers(after, bytes) { checksum.covers(before, bytes) }
    }
  }
}
