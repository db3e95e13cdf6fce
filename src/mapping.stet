// Walks a clean volume by its layout, and finds every structure, field and checksum in it.
part checksums, routes, scope

import ./expression { Expression, NoValue }
import ./layout { Coverage, FieldRule, Kind, Layout, Link, Mistake, Structure }
import ./place { ByteOrder, NumberShape, Place, Shape }
import ./spans { Entry, Span, SpanIndex }
import ./taken_bits { TakenBits, claim_bits, is_taken }
import ./volume { Stretch, Volume, make_up }

// One structure in the volume. `structure` is its position in the layout, and `parent` is the
// instance whose link led to it. `link` is that link's position in the parent, or among the roots.
// `i` is from the last `for` on the way there.
pub data Instance { structure: Size, at: Size, parent: Size?, link: Size, i: Size? }

// What the fields from one line of the layout have in common. `name` includes the structure's, as
// in inode.size.
pub data Rule { line: Int, name: Text, kind: Kind, shape: Shape }

// `item` is its position in an array.
pub data Field { rule: Frozen<Rule>, item: u32?, at: Size }

pub fn Field.place(self) -> Place { @rule.shape.place(@at) }

pub type VolumeMap {
  byte_order: ByteOrder,
  roots: List<Link>,
  structures: List<(Text, Structure)>,
  pub readonly instances: List<Instance> = [],
  pub readonly fields: List<Field> = [],        // No two share a bit.
  pub readonly checksums: List<Checksum> = [],  // Each comes after those that it covers.
  watched: SpanIndex = SpanIndex.new(),         // What each checksum covers, and what says where.
  range_inputs: SpanIndex = SpanIndex.new(),    // Just what says where.
  routes: Routes = Routes {},
  reads_a_checksum: Bool = false,  // Whether a range or an address is read from one.
  taken_bits: TakenBits = TakenBits(),
}
  claim every field in @fields {
    every at: Size {
      if field.place().has(at) { is_taken(at, @taken_bits) }
    }
  }

// Fails if the layout doesn't describe this volume.
pub fn VolumeMap.new(layout: Layout, volume: Volume) -> VolumeMap {
  structures = layout.structures.map((name, structure) => (copy name, copy structure))
  rules = structures.map(((name, structure)) => structure.fields.map(field => {
    Frozen.of(Rule {
      line: field.line,
      name: "{name}.{field.name}",
      kind: field.kind,
      shape: field.slot.shape,
    })
  }))

  var map = VolumeMap { byte_order: layout.byte_order, roots: layout.roots, structures }
  var seen = Set<(Size, Size)>()
  for position, link in layout.roots { map.add_instances(link, position, none, volume, edit seen) }

  var next = 0
  while next < map.instances.size {
    instance = map.instances[next]
    structure = structures[instance.structure].1
    for position, declared in structure.fields {
      rule = rules[instance.structure][position]
      for item in 0..(declared.count else 1) {
        at = instance.at + declared.slot.offset_of(item)
        check_inside(at, rule.shape.size(), rule.line, volume)
        field = Field { rule, item: declared.count.map(_ => u32(item)), at }
        owner = Instance { ..instance, i: declared.count.map(_ => item) else instance.i }
        map.add_field(field, next, owner, volume)
      }
    }

    for position, link in structure.links {
      map.add_instances(link, position, next, volume, edit seen)
    }

    next += 1
  }

  if sort_innermost_first(edit map.checksums) is some(line) {
    fail Mistake { line, message: "checksums cover each other in a circle" }
  }

  map.routes = map.index_routes(volume)
  map.index_checksums(volume)
  map
}

pub fn VolumeMap.structure_name(self, structure: Size) -> Str { @structures[structure].0 }

pub fn VolumeMap.has_structure(self, name: Str) -> Bool {
  structure = @structures.find_where(each => each.0 == name)
  @instances.any(instance => instance.structure == structure)
}

// Adds the instances that a link leads to, apart from those that are `seen` already.
fn VolumeMap.add_instances(
  edit self,
  link: Link,
  link_position: Size,
  parent: Size?,
  volume: Volume,
  edit seen: Set<(Size, Size)>,
) {
  owner = parent.map(index => @instances[index])
  structure =
    @structures.find_where(each => each.0 == link.target) else panic("a link has a target")
  count = @scope(owner, volume).count_of(link)
  if not (0 <= count <= volume.geometry.size()) {
    fail Mistake { line: link.line, message: "the volume can't hold {count} structures" }
  }

  for position in 0..count {
    i: Size? = if link.count is none { owner?.i } else { position }
    scope = @scope(owner, volume).with_i(i)
    instance = scope.follow(link, () => {
      at = scope.value_of(link.at, link.line)
      check_inside(at, 1, link.line, volume)
      if seen.has((structure, Size(at))) { return none }
      Instance { structure, at, parent, link: link_position, i }
    }) else continue

    seen.add((structure, instance.at))
    @instances.push(instance)
  }
}

// How many times the link is followed from the scope's owner.
fn Scope.count_of(self, link: Link, on_read: fn(Span) = ignore_read) -> Int {
  count = link.count else return 1
  @value_of(count, link.line, on_read)
}

// Returns the instance that the link leads to, if the link's condition and then the structure's own
// are met. `locate` says where that is, or returns none to pass it over.
inline fn Scope.follow(
  self,
  link: Link,
  locate: fn() -> Instance? fails Mistake,
  on_read: fn(Span) = ignore_read,
) -> Instance? {
  if @value_of(link.condition, link.line, on_read) == 0 { return none }
  instance = try locate()
  target = @map.structures[instance.structure].1
  inside = @map.scope(instance, @volume, @moves)
  if inside.value_of(target.condition, target.line, on_read) == 0 { none } else { instance }
}

fn VolumeMap.add_field(
  edit self,
  take field: Field,
  instance: Size,
  owner: Instance,
  volume: Volume,
) {
  rule = field.rule
  place = field.place()
  if claim_bits(place, edit @taken_bits) is some(at) {
    fail Mistake { line: rule.line, message: "{rule.name} overlaps another field at byte {at}" }
  }

  if rule.kind is :checksum(_) {
    checksum = Checksum { rule, instance, owner, place, span: @span_of(rule, owner, volume) }
    if not checksum.matches(volume) {
      fail Mistake {
        line: rule.line,
        message: "{rule.name} at byte {place.at} doesn't match what it covers",
      }
    }

    @checksums.push(checksum)
  }

  @fields.push(field)
}

fn is_inside(at: Int, size: Size, volume: Volume) -> Bool {
  0 <= at <= volume.geometry.size() - size
}

fn check_inside(at: Int, size: Size, line: Int, volume: Volume) {
  if not is_inside(at, size, volume) {
    fail Mistake { line, message: "what's at byte {at} isn't inside the volume" }
  }
}
