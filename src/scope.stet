// Works out a layout's expressions, whose names stand for numbers in the volume.
part of mapping

// What a checksum covers in this volume, where a damaged length or pointer may have moved it.
pub fn VolumeMap.span_of(self, rule: Rule, owner: Instance, volume: Volume) -> Span {
  var inputs = List<Span>()
  @traced_span_of(rule, owner, Moves(), volume, edit inputs)
}

fn VolumeMap.traced_span_of(
  self,
  rule: Rule,
  owner: Instance,
  moves: Moves,
  volume: Volume,
  edit inputs: List<Span>,
) -> Span {
  line = rule.line
  from = @traced_value_of(rule.coverage().from, line, owner, moves, volume, owner.i, edit inputs)
  to = @traced_value_of(rule.coverage().to, line, owner, moves, volume, owner.i, edit inputs)
  if not (0 <= from <= to <= volume.geometry.size()) {
    fail Mistake { line, message: "bytes {from} to {to} aren't inside the volume" }
  }

  Span { from, to }
}

fn VolumeMap.value_of(
  self,
  expression: Expression,
  line: Int,
  owner: read Instance?,
  volume: Volume,
  i: Size?,
) -> Int {
  var inputs = List<Span>()
  @traced_value_of(expression, line, owner, Moves(), volume, i, edit inputs)
}

// Adds the bytes that it reads to `inputs`.
fn VolumeMap.traced_value_of(
  self,
  expression: Expression,
  line: Int,
  owner: read Instance?,
  moves: Moves,
  volume: Volume,
  i: Size?,
  edit inputs: List<Span>,
) -> Int {
  expression.evaluate((name, index) => match (name, index, owner) {
    ("here", none, some(instance)) => instance.at
    ("i", none, _) => i else fail NoValue { reason: "there's no i here" }
    ("block_size", none, _) => volume.geometry.block_size
    else => {
      (shape, at) = @find_number(name, index, owner, moves)
      number = read_number(shape, at, volume)
      inputs.push(Span { from: at, to: at + shape.size })
      number
    }
  }) catch e {
    match e {
      NoValue(problem) => fail Mistake { line, message: problem.reason }
      TooDeep(_) => fail Mistake { line, message: "the expression is too deep" }
    }
  }
}

// Returns the shape and address of a field, or of a word such as u16[address].
fn VolumeMap.find_number(
  self,
  name: Str,
  index: Int?,
  owner: read Instance?,
  moves: Moves,
) -> (NumberShape, Int) {
  if layout.word_size(name) is some(size) and index is some(at) {
    shape = NumberShape { size, low_bit: 0, width: 8 * size, order: @byte_order }
    return (shape, at)
  }

  (start, rule) = @find_field(name, owner, moves)
    else fail NoValue { reason: "there's no {name} here" }
  :number(shape) = rule.slot.shape else fail NoValue { reason: "{name} isn't a number" }
  item = match (index, rule.count) {
    (none, none) => 0
    (some(n), some(count)) if 0 <= n < count => n
    (some(n), _) => fail NoValue { reason: "{name} has no item {n}" }
    (none, some(_)) => fail NoValue { reason: "{name} is an array, so it needs an index" }
  }

  (shape, start + rule.slot.offset_of(item))
}

// A plain name is a field of the owner. With `structure.` before it, it's a field of the nearest
// such structure on the way back to the root. Returns that structure's address too.
fn VolumeMap.find_field(
  self,
  name: Str,
  owner: read Instance?,
  moves: Moves,
) -> (Size, read FieldRule)? {
  var holder: Instance = try owner
  (first, second) = name.cut('.')
  while second is not none and @structure_name(holder.structure) != first {
    holder = @instance_after(try holder.parent, moves)
  }

  rules = @structures[holder.structure].1.fields
  (holder.at, try rules.first_where(rule => rule.name == (second else first)))
}

fn read_number(shape: NumberShape, at: Int, volume: Volume) -> Int {
  if not is_inside(at, shape.size, volume) {
    fail NoValue { reason: "the number at byte {at} isn't inside the volume" }
  }

  number = shape.read(at, volume)
  Int.of(number) else fail NoValue { reason: "{number} is too large to compute with" }
}
