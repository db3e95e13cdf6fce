// Follows the links that led to a checksum again, to see where a damaged volume puts it.
part of mapping

// The instances that a damaged volume puts elsewhere, by their positions in the map.
pub type Moves = Map<Size, Size>

// What was read from the clean volume to find each instance. It's the owner of those entries.
type Routes { addresses: SpanIndex = SpanIndex.new(), conditions: SpanIndex = SpanIndex.new() }

fn VolumeMap.index_routes(self, volume: Volume) -> Routes {
  var addresses = List<Entry>(), conditions = List<Entry>()
  for owner in 0..@instances.size {
    _ = @address_of(owner, no_moves, volume, span => addresses.push(Entry { span, owner }))
    _ = @is_found(owner, no_moves, volume, span => conditions.push(Entry { span, owner }))
  }

  Routes { addresses: SpanIndex.new(addresses), conditions: SpanIndex.new(conditions) }
}

// Whether every checksum keeps its address and its range, whatever is written to this field and to
// the checksums. If so, correcting them in the map's order can't go wrong.
pub fn VolumeMap.is_steady(self, field: Place) -> Bool {
  if @reads_a_checksum or @range_inputs.first_owner([field]) is not none { return false }
  first = @routes.addresses.first_owner([field]) else return true

  // An instance comes after those that led to it.
  var may_move = false
  @find_checksums_watching(field, position => {
    may_move = may_move or @checksums[position].instance >= first
  })

  not may_move
}

// Goes by the addresses alone. The volume differs from the clean one only in the `changed` places.
// Returns none if an address can't be worked out.
pub fn VolumeMap.moves_toward(self, mapped: Checksum, volume: Volume, changed: [Place]) -> Moves? {
  var moves = Moves()
  for position in @route(@routes.addresses.first_owner(changed), mapped.instance) {
    at = @address_of(position, moves, volume) catch _ { return none }
    if at != @instances[position].at { moves[position] = try Size.of(at) }
  }

  moves
}

// Whether it's that checksum, but for where it is and what it covers.
pub spec fn Checksum.is_version_of(self, mapped: Checksum) -> Bool {
  identical(@rule, mapped.rule) and @place == Place { ..mapped.place, at: @place.at }
}

// The checksum's place and range after the moves. It's none unless both are on the volume.
pub fn VolumeMap.after_moves(self, mapped: Checksum, moves: Moves, volume: Volume) -> Checksum? {
  claim if result is some(checksum) { checksum.is_version_of(mapped) }

  owner = Instance { ..mapped.owner, at: moves.get(mapped.instance) else mapped.owner.at }
  at = mapped.place.at - mapped.owner.at + owner.at
  if not is_inside(at, mapped.place.size, volume) { return none }

  span = @scope(owner, volume, moves).span_of(mapped.rule) catch _ { return none }
  Checksum { ..mapped, owner, place: Place { ..mapped.place, at }, span }
}

// Whether the counts and conditions on the way to the checksum still let a walk reach it.
pub fn VolumeMap.leads_to(
  self,
  mapped: Checksum,
  moves: Moves,
  volume: Volume,
  changed: [Place],
) -> Bool {
  var affected = moves.keys()
  if @routes.conditions.first_owner(changed) is some(first) { affected.push(first) }
  for position in @route(affected.min(), mapped.instance) {
    if not (@is_found(position, moves, volume) catch _ { false }) { return false }
  }

  true
}

// The instances that led to `last`, and then that one. A chain can be long, so this leaves out
// those before `first`, or all of them if that's none.
fn VolumeMap.route(self, first: Size?, last: Size) -> List<Size> {
  var route = List<Size>(), next: Size? = last
  while next is some(position) and first is some(least) and position >= least {
    route.push(position)
    next = @instances[position].parent
  }

  route.reversed()
}

fn VolumeMap.instance_after(self, position: Size, moves: Moves) -> Instance {
  instance = @instances[position]
  Instance { ..instance, at: moves.get(position) else instance.at }
}

fn VolumeMap.link_to(self, instance: Instance) -> read Link {
  parent = instance.parent else return @roots[instance.link]
  @structures[@instances[parent].structure].1.links[instance.link]
}

fn VolumeMap.parent_scope(self, instance: Instance, moves: Moves, volume: Volume) -> Scope {
  @scope(instance.parent.map(parent => @instance_after(parent, moves)), volume, moves)
}

// Where the instance's link puts it in this volume.
fn VolumeMap.address_of(
  self,
  position: Size,
  moves: Moves,
  volume: Volume,
  on_read: fn(Span) = ignore_read,
) -> Int {
  instance = @instances[position]
  link = @link_to(instance)
  @parent_scope(instance, moves, volume).with_i(instance.i).value_of(link.at, link.line, on_read)
}

// Whether a walk of this volume that reached the instance's parent would go on to the instance.
fn VolumeMap.is_found(
  self,
  position: Size,
  moves: Moves,
  volume: Volume,
  on_read: fn(Span) = ignore_read,
) -> Bool {
  instance = @instance_after(position, moves)
  (link, scope) = (@link_to(instance), @parent_scope(instance, moves, volume))
  item = if link.count is none { 0 } else { instance.i else panic("a `for` gives an i") }
  item < scope.count_of(link, on_read)
    and is_inside(instance.at, 1, volume)
    and scope.with_i(instance.i).follow(link, () => instance, on_read) is not none
}

// Whether the checksum may be written to this place. Each byte has to be its own already, or else
// in no field, and either in its range or blank.
pub spec fn VolumeMap.is_room(self, mapped: Checksum, place: Place, clean: Volume) -> Bool {
  every at: Size {
    if place.has(at) and not mapped.place.has(at) {
      not @fields.any(field => field.place().has(at))
        and (mapped.span.from <= at < mapped.span.to or clean.byte(at) == clean.geometry.blank)
    }
  }
}

pub fn VolumeMap.has_room(self, mapped: Checksum, place: Place, clean: Volume) -> Bool {
  claim if result { @is_room(mapped, place, clean) }

  for at in place.at..place.end() {
    if mapped.place.at <= at < mapped.place.end() { continue }
    is_spare = mapped.span.from <= at < mapped.span.to or clean.byte(at) == clean.geometry.blank
    if is_taken(at, @taken_bits) or not is_spare { return false }
  }

  true
}
