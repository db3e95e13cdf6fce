// Walks a clean volume by its layout, and finds every structure, field and checksum in it.
import ./expression { Expression, NoValue }
import ./layout { Coverage, FieldRule, Kind, Layout, Link, Mistake }
import ./place { NumberShape, Place, Shape }
import ./spans { Entry, Span, SpanIndex }
import ./volume { Volume }

// One structure in the volume. `parent` is the one whose link led to it.
pub data Instance { structure: Text, at: Size, parent: Size? }

// `name` includes the structure's, as in inode.size. `item` is its position in an array.
pub data Field { name: Text, item: Size?, kind: Kind, shape: Shape, place: Place }

// `span` is what it covers in the clean volume.
pub data Checksum {
  line: Int,
  owner: Instance,
  shape: NumberShape,
  place: Place,
  coverage: Coverage,
  span: Span,
}

// Returns the bytes that it should hold. If it covers itself, its own bytes count as zeros.
pub fn Checksum.compute(self, volume: Volume, span: Span) -> List<u8> {
  var covered = volume.bytes(span.from, span.to)
  for at in max(span.from, @place.at)..min(span.to, @place.end()) { covered[at - span.from] = 0 }
  @shape.encode(@coverage.algorithm.compute(covered))
}

pub type VolumeMap {
  layout: Layout,
  pub readonly instances: List<Instance> = [],
  pub readonly fields: List<Field> = [],        // No two share a bit.
  pub readonly checksums: List<Checksum> = [],  // Each comes after those that it covers.
  watched: SpanIndex = SpanIndex.new(),         // What each checksum covers, and what says where.
}

// Fails if the layout doesn't describe this volume.
pub fn VolumeMap.new(layout: Layout, volume: Volume) -> VolumeMap {
  var map = VolumeMap { layout }, seen = Set<(Text, Size)>(), taken_bits = Map<Int, u8>()
  for link in layout.roots { map.follow(link, none, volume, edit seen) }

  var next = 0
  while next < map.instances.size {
    instance = map.instances[next]
    structure = layout.structures[instance.structure]
    for rule in structure.fields { map.add_fields(rule, instance, volume, edit taken_bits) }
    for link in structure.links { map.follow(link, next, volume, edit seen) }
    next += 1
  }

  map.checksums = innermost_first(map.checksums)
  map.watched = map.index_checksums(volume)
  map
}

fn VolumeMap.index_checksums(self, volume: Volume) -> SpanIndex {
  var entries = List<Entry>()
  for owner, checksum in @checksums {
    entries.push(Entry { span: checksum.span, owner })
    for bound in [checksum.coverage.from, checksum.coverage.to] {
      var inputs = List<Span>()
      _ = @traced_value_of(bound, checksum.line, checksum.owner, volume, 0, edit inputs)
      for span in inputs { entries.push(Entry { span, owner }) }
    }
  }

  SpanIndex.new(entries)
}

// Visits the position of each checksum that a change to this place could make wrong, perhaps twice.
pub fn VolumeMap.find_checksums_watching(self, place: Place, visit: fn(Size)) {
  @watched.find(place, visit)
}

fn VolumeMap.follow(
  edit self,
  link: Link,
  parent: Size?,
  volume: Volume,
  edit seen: Set<(Text, Size)>,
) {
  owner = parent.map(index => @instances[index])
  target = @layout.structures[link.target]
  count = @value_of(link.count, link.line, owner, volume)
  if not (0 <= count <= volume.geometry.size()) {
    fail Mistake { line: link.line, message: "the volume can't hold {count} structures" }
  }

  for i in 0..count {
    if @value_of(link.condition, link.line, owner, volume, i) == 0 { continue }
    at = @value_of(link.at, link.line, owner, volume, i)
    check_inside(at, 1, link.line, volume)
    instance = Instance { structure: link.target, at, parent }
    if seen.has((link.target, at)) { continue }
    if @value_of(target.condition, target.line, instance, volume) == 0 { continue }
    seen.add((link.target, at))
    @instances.push(instance)
  }
}

fn VolumeMap.add_fields(
  edit self,
  rule: FieldRule,
  owner: Instance,
  volume: Volume,
  edit taken_bits: Map<Int, u8>,
) {
  name = "{owner.structure}.{rule.name}"
  for item in 0..(rule.count else 1) {
    at = owner.at + rule.offset + item * rule.shape.size()
    check_inside(at, rule.shape.size(), rule.line, volume)
    place = rule.shape.place(at)
    for i, bits in place.mask {
      edit taken = taken_bits.get_or_insert(at + i, 0)
      if (taken & bits) != 0 {
        fail Mistake { line: rule.line, message: "{name} overlaps another field at byte {at + i}" }
      }

      taken |= bits
    }

    @fields.push(Field {
      name,
      item: rule.count.map(_ => item),
      kind: rule.kind,
      shape: rule.shape,
      place,
    })

    if rule.kind is :checksum(coverage) and rule.shape is :number(shape) {
      span = @span_of(coverage, rule.line, owner, volume)
      checksum = Checksum { line: rule.line, owner, shape, place, coverage, span }
      if checksum.compute(volume, span) != place.read(volume) {
        fail Mistake {
          line: rule.line,
          message: "{name} at byte {at} doesn't match what it covers",
        }
      }

      @checksums.push(checksum)
    }
  }
}

fn is_inside(at: Int, size: Size, volume: Volume) -> Bool {
  0 <= at <= volume.geometry.size() - size
}

fn check_inside(at: Int, size: Size, line: Int, volume: Volume) {
  if not is_inside(at, size, volume) {
    fail Mistake { line, message: "what's at byte {at} isn't inside the volume" }
  }
}

// First come those that cover no other, then those that cover only those, and so on.
fn innermost_first(take checksums: List<Checksum>) -> List<Checksum> {
  index = SpanIndex.new(List.filled_by(checksums.size, owner => {
    Entry { span: checksums[owner].span, owner }
  }))

  var waits_for = List.filled(checksums.size, 0)
  for inner, checksum in checksums {
    index.find(checksum.place, outer => { waits_for[outer] += Int(outer != inner) })
  }

  if waits_for.all(count => count == 0) { return checksums }

  var ordered = List<Checksum>(), ready = List<Size>()
  for position, count in waits_for {
    if count == 0 { ready.push(position) }
  }

  while not ready.is_empty() {
    for inner in ready.take().sorted() {
      ordered.push(checksums[inner])
      index.find(checksums[inner].place, outer => {
        if outer == inner { return }
        waits_for[outer] -= 1
        if waits_for[outer] == 0 { ready.push(outer) }
      })
    }
  }

  if waits_for.find_where(count => count > 0) is some(stuck) {
    fail Mistake { line: checksums[stuck].line, message: "checksums cover each other in a circle" }
  }

  ordered
}

// What a checksum covers in this volume, where a damaged length or pointer may have moved it.
pub fn VolumeMap.span_of(
  self,
  coverage: Coverage,
  line: Int,
  owner: Instance,
  volume: Volume,
) -> Span {
  from = @value_of(coverage.from, line, owner, volume)
  to = @value_of(coverage.to, line, owner, volume)
  if not (0 <= from <= to <= volume.geometry.size()) {
    fail Mistake { line, message: "bytes {from} to {to} aren't inside the volume" }
  }

  Span { from, to }
}

fn VolumeMap.value_of(
  self,
  expression: Expression,
  line: Int,
  owner: read Instance?,
  volume: Volume,
  i: Int = 0,
) -> Int {
  var inputs = List<Span>()
  @traced_value_of(expression, line, owner, volume, i, edit inputs)
}

// Adds the bytes that it reads to `inputs`.
fn VolumeMap.traced_value_of(
  self,
  expression: Expression,
  line: Int,
  owner: read Instance?,
  volume: Volume,
  i: Int,
  edit inputs: List<Span>,
) -> Int {
  expression.evaluate((name, index) => match (name, index, owner) {
    ("here", none, some(instance)) => instance.at
    ("i", none, _) => i
    ("block_size", none, _) => volume.geometry.block_size
    else => {
      (shape, at) = @find_number(name, index, owner)
      number = read_number(shape, at, volume)
      inputs.push(Span { from: at, to: at + shape.size })
      number
    }
  }) catch e {
    match e {
      NoValue(problem) => fail Mistake { line, message: problem.reason }
      TooDeep(_) => fail Mistake { line, message: "the expression is too deep" }
    }
  }
}

// Returns the shape and address of a field, or of a word such as u16[address].
fn VolumeMap.find_number(
  self,
  name: Str,
  index: Int?,
  owner: read Instance?,
) -> (NumberShape, Int) {
  if layout.word_size(name) is some(size) and index is some(at) {
    shape = NumberShape { size, low_bit: 0, width: 8 * size, order: @layout.byte_order }
    return (shape, at)
  }

  (start, rule) = @find_field(name, owner) else fail NoValue { reason: "there's no {name} here" }
  :number(shape) = rule.shape else fail NoValue { reason: "{name} isn't a number" }
  item = match (index, rule.count) {
    (none, none) => 0
    (some(n), some(count)) if 0 <= n < count => n
    (some(n), _) => fail NoValue { reason: "{name} has no item {n}" }
    (none, some(_)) => fail NoValue { reason: "{name} is an array, so it needs an index" }
  }

  (shape, start + rule.offset + item * shape.size)
}

// A plain name is a field of the owner. With `structure.` before it, it's a field of the nearest
// such structure on the way back to the root. Returns that structure's address too.
fn VolumeMap.find_field(self, name: Str, owner: read Instance?) -> (Size, FieldRule)? {
  var holder: Instance = try owner
  (first, second) = name.cut('.')
  while second is not none and holder.structure != first { holder = @instances[try holder.parent] }
  rules = @layout.structures[holder.structure].fields
  (holder.at, try rules.first_where(rule => rule.name == (second else first)))
}

fn read_number(shape: NumberShape, at: Int, volume: Volume) -> Int {
  if not is_inside(at, shape.size, volume) {
    fail NoValue { reason: "the number at byte {at} isn't inside the volume" }
  }

  number = shape.decode(volume.bytes(at, at + shape.size))
  Int.of(number) else fail NoValue { reason: "{number} is too large to compute with" }
}
