// Works out a layout's expressions, whose names stand for numbers in the volume.
part of mapping

// All that an expression's names depend on. A plain name is a field of the `owner`, which a root's
// link doesn't have. `moves` has the instances that a damaged volume puts elsewhere.
type Scope {
  map: read VolumeMap,
  volume: read Volume,
  moves: read Moves,
  owner: Instance?,
  i: Size?,
}

const no_moves = Moves()

fn VolumeMap.scope(self, owner: Instance?, volume: Volume, moves: Moves = no_moves) -> Scope {
  Scope { map: self, volume, moves, owner, i: owner?.i }
}

fn Scope.with_i(self, i: Size?) -> Scope { Scope { ..self, i } }

fn ignore_read(_span: Span) {}

// Here and elsewhere, `on_read` is told of the bytes of each number that's read from the volume.
fn Scope.value_of(self, expression: Expression, line: Int, on_read: fn(Span) = ignore_read) -> Int {
  expression.evaluate((name, index) => match (name, index, @owner) {
    ("here", none, some(instance)) => instance.at
    ("i", none, _) => @i else fail NoValue { reason: "there's no i here" }
    ("block_size", none, _) => @volume.geometry.block_size
    else => {
      (shape, at) = @find_number(name, index)
      number = read_number(shape, at, @volume)
      on_read(Span { from: at, to: at + shape.size })
      number
    }
  }) catch e {
    match e {
      NoValue(problem) => fail Mistake { line, message: problem.reason }
      TooDeep(_) => fail Mistake { line, message: "the expression is too deep" }
    }
  }
}

// Returns the shape and address of a field, or of a word such as u16[address].
fn Scope.find_number(self, name: Str, index: Int?) -> (NumberShape, Int) {
  if layout.word_size(name) is some(size) and index is some(at) {
    shape = NumberShape { size, low_bit: 0, width: 8 * size, order: @map.byte_order }
    return (shape, at)
  }

  (start, rule) = @find_field(name) else fail NoValue { reason: "there's no {name} here" }
  :number(shape) = rule.slot.shape else fail NoValue { reason: "{name} isn't a number" }
  item = match (index, rule.count) {
    (none, none) => 0
    (some(n), some(count)) if 0 <= n < count => n
    (some(n), _) => fail NoValue { reason: "{name} has no item {n}" }
    (none, some(_)) => fail NoValue { reason: "{name} is an array, so it needs an index" }
  }

  (shape, start + rule.slot.offset_of(item))
}

// A plain name is a field of the owner. With `structure.` before it, it's a field of the nearest
// such structure on the way back to the root. Returns that structure's address too.
fn Scope.find_field(self, name: Str) -> (Size, read FieldRule)? {
  var holder: Instance = try @owner
  (first, second) = name.cut('.')
  while second is not none and @map.structure_name(holder.structure) != first {
    holder = @map.instance_after(try holder.parent, @moves)
  }

  rules = @map.structures[holder.structure].1.fields
  (holder.at, try rules.first_where(rule => rule.name == (second else first)))
}

fn read_number(shape: NumberShape, at: Int, volume: Volume) -> Int {
  if not is_inside(at, shape.size, volume) {
    fail NoValue { reason: "the number at byte {at} isn't inside the volume" }
  }

  number = shape.read(at, volume)
  Int.of(number) else fail NoValue { reason: "{number} is too large to compute with" }
}
