// Walks a clean volume by its layout, and finds every structure, field and checksum in it.
part routes

import ./expression { Expression, NoValue }
import ./layout { Coverage, FieldRule, Kind, Layout, Link, Mistake, Structure }
import ./place { ByteOrder, NumberShape, Place, Shape }
import ./spans { Entry, Span, SpanIndex }
import ./volume { Stretch, Volume, make_up }

// One structure in the volume. `structure` is its position in the layout, and `parent` is the
// instance whose link led to it. `link` is that link's position in the parent, or among the roots.
// `i` is from the last `for` on the way there.
pub data Instance { structure: Size, at: Size, parent: Size?, link: Size, i: Size? }

// What the fields from one line of the layout have in common. `name` includes the structure's, as
// in inode.size.
pub data Rule { line: Int, name: Text, kind: Kind, shape: Shape }

// `item` is its position in an array.
pub data Field { rule: Frozen<Rule>, item: u32?, at: Size }

pub fn Field.place(self) -> Place { @rule.shape.place(@at) }

// `owner` is the instance at that position in the map, but its `i` is the checksum's position if
// that's in an array. `span` is what it covers. In a map, that's in the clean volume.
pub data Checksum { rule: Frozen<Rule>, instance: Size, owner: Instance, place: Place, span: Span }

fn Rule.coverage(self) -> read Coverage {
  :checksum(coverage) = @kind else panic("it's a checksum's rule")
  coverage
}

pub fn Rule.sum_of(self, covered: [Stretch]) -> List<u8> {
  :number(shape) = @shape else panic("a checksum is a number")
  shape.encode(@coverage().algorithm.compute(covered))
}

// Whether these are the bytes that it's over. If it covers itself, its own count as zeros.
pub spec fn Checksum.covers(self, volume: Volume, covered: [Stretch]) -> Bool {
  make_up(covered, @span.from, @span.to) and every stretch in covered {
    every at in @span.from..@span.to {
      if stretch.from <= at < stretch.end() {
        stretch.byte(at) == if @place.has(at) { 0 } else { volume.byte(at) }
      }
    }
  }
}

pub spec fn Checksum.is_right(self, volume: Volume) -> Bool {
  any covered: List<Stretch> {
    @covers(volume, covered)
      and @rule.sum_of(covered) returns _
      and if @rule.sum_of(covered) returns sum { @place.holds(volume, sum) }
  }
}

pub fn Checksum.matches(self, volume: Volume) -> Bool {
  claim if result { @is_right(volume) }

  @rule.sum_of(@covered_stretches(volume)) == @place.read(volume)
}

pub fn Checksum.covered_stretches(self, volume: Volume) -> List<Stretch> {
  claim @covers(volume, result)

  if not @span.touches(@place) { return volume.stretches(@span.from, @span.to) }

  var zeroed = copy volume
  for at in @place.at..@place.end() {
    invariant zeroed.geometry == volume.geometry and every other: Size {
      zeroed.byte(other) == if @place.at <= other < at { 0 } else { volume.byte(other) }
    }

    zeroed.set_byte(at, 0)
  }

  zeroed.stretches(@span.from, @span.to)
}

// Whether it's over the damaged field, or over another of the checksums that were corrected.
pub fn Checksum.covers_a_change(self, field: Place, corrected: [Checksum]) -> Bool {
  claim if result {
    any at in @span.from..@span.to {
      field.has(at) or corrected.any(inner => inner.place != @place and inner.place.has(at))
    }
  }

  @span.touches(field)
    or corrected.any(inner => inner.place != @place and @span.touches(inner.place))
}

pub type VolumeMap {
  byte_order: ByteOrder,
  roots: List<Link>,
  structures: List<(Text, Structure)>,
  pub readonly instances: List<Instance> = [],
  pub readonly fields: List<Field> = [],        // No two share a bit.
  pub readonly checksums: List<Checksum> = [],  // Each comes after those that it covers.
  watched: SpanIndex = SpanIndex.new(),         // What each checksum covers, and what says where.
  range_inputs: SpanIndex = SpanIndex.new(),    // Just what says where.
  routes: Routes = Routes {},
  reads_a_checksum: Bool = false,  // Whether a range or an address is read from one.
  taken_bits: TakenBits = TakenBits(),
}
  claim every field in @fields {
    every at: Size {
      if field.place().has(at) { is_taken(at, @taken_bits) }
    }
  }

// The bits that are in some field, for each 8 bytes that have any.
type TakenBits = Map<Int, [u8; 8]>

// Fails if the layout doesn't describe this volume.
pub fn VolumeMap.new(layout: Layout, volume: Volume) -> VolumeMap {
  structures = layout.structures.map((name, structure) => (copy name, copy structure))
  rules = structures.map(((name, structure)) => structure.fields.map(field => {
    Frozen.of(Rule {
      line: field.line,
      name: "{name}.{field.name}",
      kind: field.kind,
      shape: field.slot.shape,
    })
  }))

  var map = VolumeMap { byte_order: layout.byte_order, roots: layout.roots, structures }
  var seen = Set<(Size, Size)>()
  for position, link in layout.roots { map.follow(link, position, none, volume, edit seen) }

  var next = 0
  while next < map.instances.size {
    instance = map.instances[next]
    structure = structures[instance.structure].1
    for position, declared in structure.fields {
      rule = rules[instance.structure][position]
      for item in 0..(declared.count else 1) {
        at = instance.at + declared.slot.offset_of(item)
        check_inside(at, rule.shape.size(), rule.line, volume)
        field = Field { rule, item: declared.count.map(_ => u32(item)), at }
        owner = Instance { ..instance, i: declared.count.map(_ => item) else instance.i }
        map.add_field(field, next, owner, volume)
      }
    }

    for position, link in structure.links { map.follow(link, position, next, volume, edit seen) }
    next += 1
  }

  if sort_innermost_first(edit map.checksums) is some(line) {
    fail Mistake { line, message: "checksums cover each other in a circle" }
  }

  map.routes = map.index_routes(volume)
  map.index_checksums(volume)
  map
}

pub fn VolumeMap.structure_name(self, structure: Size) -> Str { @structures[structure].0 }

pub fn VolumeMap.has_structure(self, name: Str) -> Bool {
  structure = @structures.find_where(each => each.0 == name)
  @instances.any(instance => instance.structure == structure)
}

fn VolumeMap.index_checksums(edit self, volume: Volume) {
  var ranges = List<Entry>(), range_inputs = List<Entry>()
  for owner, checksum in @checksums {
    ranges.push(Entry { span: checksum.span, owner })
    var inputs = List<Span>()
    _ = @traced_span_of(checksum.rule, checksum.owner, Moves(), volume, edit inputs)
    for span in inputs { range_inputs.push(Entry { span, owner }) }
  }

  @watched = SpanIndex.new(ranges + range_inputs)
  @range_inputs = SpanIndex.new(range_inputs)
  places = @checksums.map(checksum => checksum.place)
  @reads_a_checksum = @range_inputs.first_owner(places) is not none
    or @routes.addresses.first_owner(places) is not none
}

// Visits the position of each checksum that a change to this place could make wrong, perhaps twice.
pub fn VolumeMap.find_checksums_watching(self, place: Place, visit: fn(Size)) {
  @watched.find(place, visit)
}

fn VolumeMap.follow(
  edit self,
  link: Link,
  link_position: Size,
  parent: Size?,
  volume: Volume,
  edit seen: Set<(Size, Size)>,
) {
  owner = parent.map(index => @instances[index])
  structure =
    @structures.find_where(each => each.0 == link.target) else panic("a link has a target")
  target = @structures[structure].1
  count = if link.count is some(limit) {
    @value_of(limit, link.line, owner, volume, owner?.i)
  } else {
    1
  }

  if not (0 <= count <= volume.geometry.size()) {
    fail Mistake { line: link.line, message: "the volume can't hold {count} structures" }
  }

  for position in 0..count {
    i: Size? = if link.count is none { owner?.i } else { position }
    if @value_of(link.condition, link.line, owner, volume, i) == 0 { continue }
    at = @value_of(link.at, link.line, owner, volume, i)
    check_inside(at, 1, link.line, volume)
    instance = Instance { structure, at, parent, link: link_position, i }
    if seen.has((structure, at)) { continue }
    if @value_of(target.condition, target.line, instance, volume, i) == 0 { continue }
    seen.add((structure, at))
    @instances.push(instance)
  }
}

fn VolumeMap.add_field(
  edit self,
  take field: Field,
  instance: Size,
  owner: Instance,
  volume: Volume,
) {
  rule = field.rule
  place = field.place()
  if claim_bits(place, edit @taken_bits) is some(at) {
    fail Mistake { line: rule.line, message: "{rule.name} overlaps another field at byte {at}" }
  }

  if rule.kind is :checksum(_) {
    checksum = Checksum { rule, instance, owner, place, span: @span_of(rule, owner, volume) }
    if not checksum.matches(volume) {
      fail Mistake {
        line: rule.line,
        message: "{rule.name} at byte {place.at} doesn't match what it covers",
      }
    }

    @checksums.push(checksum)
  }

  @fields.push(field)
}

// Returns the address of the first byte that has one of these bits taken already.
fn claim_bits(place: Place, edit taken_bits: TakenBits) -> Int? {
  claim adds_bytes(
    old taken_bits,
    taken_bits,
    place,
    if result is none { place.at + place.size } else { 0 },
  )

  for word in place.at / 8..place.end().ceil_div(8) {
    invariant adds_bytes(old taken_bits, taken_bits, place, 8 * word)

    edit taken = taken_bits.get_or_insert(word, [0; 8])
    for at in max(place.at, 8 * word)..min(place.end(), 8 * word + 8) {
      invariant adds_bytes(old taken_bits, taken_bits, place, at)

      mask = place.mask(at - place.at)
      if (taken[at % 8] & mask) != 0 { return at }
      taken[at % 8] |= mask
    }
  }

  none
}

// Whether no byte was given up, and each that has a bit of the place before `end` is taken.
spec fn adds_bytes(earlier: TakenBits, after: TakenBits, place: Place, end: Int) -> Bool {
  every at: Size {
    if is_taken(at, earlier) or (place.has(at) and at < end and place.mask(at - place.at) != 0) {
      is_taken(at, after)
    }
  }
}

fn is_taken(at: Size, taken_bits: TakenBits) -> Bool {
  taken_bits.get(at / 8) is some(bits) and bits[at % 8] != 0
}

fn is_inside(at: Int, size: Size, volume: Volume) -> Bool {
  0 <= at <= volume.geometry.size() - size
}

fn check_inside(at: Int, size: Size, line: Int, volume: Volume) {
  if not is_inside(at, size, volume) {
    fail Mistake { line, message: "what's at byte {at} isn't inside the volume" }
  }
}

// First come those that cover no other, then those that cover only those, and so on. Any that are
// in a circle, or cover one, come last as they were, and this returns the first one's line.
pub fn sort_innermost_first(edit checksums: List<Checksum>) -> Int? {
  claim is_permutation(checksums, old checksums)

  depths = depths_of(checksums)
  checksums.sort_by_int(checksum => depths.get(checksum.place.at) else Int.max_value())
  checksums.first_where(checksum => not depths.has(checksum.place.at))?.rule.line
}

// How many layers of checksums each one is over, by its address.
fn depths_of(checksums: [Checksum]) -> Map<Size, Int> {
  index = SpanIndex.new(List.filled_by(checksums.size, owner => {
    Entry { span: checksums[owner].span, owner }
  }))

  var waits_for = List.filled(checksums.size, 0)
  for inner, checksum in checksums {
    index.find(checksum.place, outer => { waits_for[outer] += Int(outer != inner) })
  }

  var depths = Map<Size, Int>(), ready = List<Size>(), depth = 0
  for position, count in waits_for {
    if count == 0 { ready.push(position) }
  }

  while not ready.is_empty() {
    for inner in ready.take() {
      depths[checksums[inner].place.at] = depth
      index.find(checksums[inner].place, outer => {
        if outer == inner { return }
        waits_for[outer] -= 1
        if waits_for[outer] == 0 { ready.push(outer) }
      })
    }

    depth += 1
  }

  depths
}

// What a checksum covers in this volume, where a damaged length or pointer may have moved it.
pub fn VolumeMap.span_of(self, rule: Rule, owner: Instance, volume: Volume) -> Span {
  var inputs = List<Span>()
  @traced_span_of(rule, owner, Moves(), volume, edit inputs)
}

fn VolumeMap.traced_span_of(
  self,
  rule: Rule,
  owner: Instance,
  moves: Moves,
  volume: Volume,
  edit inputs: List<Span>,
) -> Span {
  line = rule.line
  from = @traced_value_of(rule.coverage().from, line, owner, moves, volume, owner.i, edit inputs)
  to = @traced_value_of(rule.coverage().to, line, owner, moves, volume, owner.i, edit inputs)
  if not (0 <= from <= to <= volume.geometry.size()) {
    fail Mistake { line, message: "bytes {from} to {to} aren't inside the volume" }
  }

  Span { from, to }
}

fn VolumeMap.value_of(
  self,
  expression: Expression,
  line: Int,
  owner: read Instance?,
  volume: Volume,
  i: Size?,
) -> Int {
  var inputs = List<Span>()
  @traced_value_of(expression, line, owner, Moves(), volume, i, edit inputs)
}

// Adds the bytes that it reads to `inputs`.
fn VolumeMap.traced_value_of(
  self,
  expression: Expression,
  line: Int,
  owner: read Instance?,
  moves: Moves,
  volume: Volume,
  i: Size?,
  edit inputs: List<Span>,
) -> Int {
  expression.evaluate((name, index) => match (name, index, owner) {
    ("here", none, some(instance)) => instance.at
    ("i", none, _) => i else fail NoValue { reason: "there's no i here" }
    ("block_size", none, _) => volume.geometry.block_size
    else => {
      (shape, at) = @find_number(name, index, owner, moves)
      number = read_number(shape, at, volume)
      inputs.push(Span { from: at, to: at + shape.size })
      number
    }
  }) catch e {
    match e {
      NoValue(problem) => fail Mistake { line, message: problem.reason }
      TooDeep(_) => fail Mistake { line, message: "the expression is too deep" }
    }
  }
}

// Returns the shape and address of a field, or of a word such as u16[address].
fn VolumeMap.find_number(
  self,
  name: Str,
  index: Int?,
  owner: read Instance?,
  moves: Moves,
) -> (NumberShape, Int) {
  if layout.word_size(name) is some(size) and index is some(at) {
    shape = NumberShape { size, low_bit: 0, width: 8 * size, order: @byte_order }
    return (shape, at)
  }

  (start, rule) = @find_field(name, owner, moves)
    else fail NoValue { reason: "there's no {name} here" }
  :number(shape) = rule.slot.shape else fail NoValue { reason: "{name} isn't a number" }
  item = match (index, rule.count) {
    (none, none) => 0
    (some(n), some(count)) if 0 <= n < count => n
    (some(n), _) => fail NoValue { reason: "{name} has no item {n}" }
    (none, some(_)) => fail NoValue { reason: "{name} is an array, so it needs an index" }
  }

  (shape, start + rule.slot.offset_of(item))
}

// A plain name is a field of the owner. With `structure.` before it, it's a field of the nearest
// such structure on the way back to the root. Returns that structure's address too.
fn VolumeMap.find_field(
  self,
  name: Str,
  owner: read Instance?,
  moves: Moves,
) -> (Size, read FieldRule)? {
  var holder: Instance = try owner
  (first, second) = name.cut('.')
  while second is not none and @structure_name(holder.structure) != first {
    holder = @instance_after(try holder.parent, moves)
  }

  rules = @structures[holder.structure].1.fields
  (holder.at, try rules.first_where(rule => rule.name == (second else first)))
}

fn read_number(shape: NumberShape, at: Int, volume: Volume) -> Int {
  if not is_inside(at, shape.size, volume) {
    fail NoValue { reason: "the number at byte {at} isn't inside the volume" }
  }

  number = shape.read(at, volume)
  Int.of(number) else fail NoValue { reason: "{number} is too large to compute with" }
}
