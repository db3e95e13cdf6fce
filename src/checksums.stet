// The checksums in a map: what each one covers, and the order in which to correct them.
part of mapping

// `owner` is the instance at that position in the map, but its `i` is the checksum's position if
// that's in an array. `span` is what it covers. In a map, that's in the clean volume.
pub data Checksum { rule: Frozen<Rule>, instance: Size, owner: Instance, place: Place, span: Span }

fn Rule.coverage(self) -> read Coverage {
  :checksum(coverage) = @kind else panic("it's a checksum's rule")
  coverage
}

pub fn Rule.sum_of(self, covered: [Stretch]) -> List<u8> {
  :number(shape) = @shape else panic("a checksum is a number")
  shape.encode(@coverage().algorithm.compute(covered))
}

// Whether these are the bytes that it's over. If it covers itself, its own count as zeros.
pub spec fn Checksum.covers(self, volume: Volume, covered: [Stretch]) -> Bool {
  make_up(covered, @span.from, @span.to) and every stretch in covered {
    every at in @span.from..@span.to {
      if stretch.from <= at < stretch.end() {
        stretch.byte(at) == if @place.has(at) { 0 } else { volume.byte(at) }
      }
    }
  }
}

pub spec fn Checksum.is_right(self, volume: Volume) -> Bool {
  any covered: List<Stretch> {
    @covers(volume, covered)
      and @rule.sum_of(covered) returns _
      and if @rule.sum_of(covered) returns sum { @place.holds(volume, sum) }
  }
}

pub fn Checksum.matches(self, volume: Volume) -> Bool {
  claim if result { @is_right(volume) }

  @rule.sum_of(@covered_stretches(volume)) == @place.read(volume)
}

pub fn Checksum.covered_stretches(self, volume: Volume) -> List<Stretch> {
  claim @covers(volume, result)

  if not @span.touches(@place) { return volume.stretches(@span.from, @span.to) }

  var zeroed = copy volume
  for at in @place.at..@place.end() {
    invariant zeroed.geometry == volume.geometry and every other: Size {
      zeroed.byte(other) == if @place.at <= other < at { 0 } else { volume.byte(other) }
    }

    zeroed.set_byte(at, 0)
  }

  zeroed.stretches(@span.from, @span.to)
}

// Whether it's over the damaged field, or over another of the checksums that were corrected.
pub fn Checksum.covers_a_change(self, field: Place, corrected: [Checksum]) -> Bool {
  claim if result {
    any at in @span.from..@span.to {
      field.has(at) or corrected.any(inner => inner.place != @place and inner.place.has(at))
    }
  }

  @span.touches(field)
    or corrected.any(inner => inner.place != @place and @span.touches(inner.place))
}

// What a checksum covers in this volume, where a damaged length or pointer may have moved it.
pub fn VolumeMap.span_of(self, rule: Rule, owner: Instance, volume: Volume) -> Span {
  @scope(owner, volume).span_of(rule)
}

fn Scope.span_of(self, rule: Rule, on_read: fn(Span) = ignore_read) -> Span {
  from = @value_of(rule.coverage().from, rule.line, on_read)
  to = @value_of(rule.coverage().to, rule.line, on_read)
  if not (0 <= from <= to <= @volume.geometry.size()) {
    fail Mistake { line: rule.line, message: "bytes {from} to {to} aren't inside the volume" }
  }

  Span { from, to }
}

fn VolumeMap.index_checksums(edit self, volume: Volume) {
  var ranges = List<Entry>(), range_inputs = List<Entry>()
  for owner, checksum in @checksums {
    ranges.push(Entry { span: checksum.span, owner })
    _ = @scope(checksum.owner, volume)
      .span_of(checksum.rule, span => range_inputs.push(Entry { span, owner }))
  }

  @watched = SpanIndex.new(ranges + range_inputs)
  @range_inputs = SpanIndex.new(range_inputs)
  places = @checksums.map(checksum => checksum.place)
  @reads_a_checksum = @range_inputs.first_owner(places) is not none
    or @routes.addresses.first_owner(places) is not none
}

// Visits the position of each checksum that a change to this place could make wrong, perhaps twice.
pub fn VolumeMap.find_checksums_watching(self, place: Place, visit: fn(Size)) {
  @watched.find(place, visit)
}

// First come those that cover no other, then those that cover only those, and so on. Any that are
// in a circle, or cover one, come last as they were, and this returns the first one's line.
pub fn sort_innermost_first(edit checksums: List<Checksum>) -> Int? {
  claim is_permutation(checksums, old checksums)

  depths = depths_of(checksums)
  checksums.sort_by_int(checksum => depths.get(checksum.place.at) else Int.max_value())
  checksums.first_where(checksum => not depths.has(checksum.place.at))?.rule.line
}

// How many layers of checksums each one is over, by its address.
fn depths_of(checksums: [Checksum]) -> Map<Size, Int> {
  index = SpanIndex.new(List.filled_by(checksums.size, owner => {
    Entry { span: checksums[owner].span, owner }
  }))

  var waits_for = List.filled(checksums.size, 0)
  for inner, checksum in checksums {
    index.find(checksum.place, outer => { waits_for[outer] += Int(outer != inner) })
  }

  var depths = Map<Size, Int>(), ready = List<Size>(), depth = 0
  for position, count in waits_for {
    if count == 0 { ready.push(position) }
  }

  while not ready.is_empty() {
    for inner in ready.take() {
      depths[checksums[inner].place.at] = depth
      index.find(checksums[inner].place, outer => {
        if outer == inner { return }
        waits_for[outer] -= 1
        if waits_for[outer] == 0 { ready.push(outer) }
      })
    }

    depth += 1
  }

  depths
}
