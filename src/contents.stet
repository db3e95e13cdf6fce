// Makes up the contents for the user's recipes, so that no lost or misplaced write passes as right.
import crc
import random
import ./operations { Operation }
import ./recipes { BareOperation, Outline, Recipe }

pub fn recipe_for(outline: Outline) -> Recipe {
  // A write changes every byte that it overwrites.
  claim changes_every_byte(result.setup + result.changes)

  // At each survey, no byte of a file is one that was there earlier. So if the last write to it is
  // lost, that shows, whichever of those before it were lost too.
  claim ends_afresh(result.setup) and ends_afresh(result.setup + result.changes)

  // It works backward, so that the earlier bytes can keep clear of the last ones.
  (bare, setup_size) = (outline.setup + outline.changes, outline.setup.size)
  var maker = Maker { generator: random.new(crc.crc32(0, outline.name)) }
  var operations = List.filled(bare.size, Operation.mount)
  for i in reverse 0..bare.size {
    invariant maker.has_made(operations[i..], operations[min(i, setup_size)..setup_size])

    operations[i] = maker.operation_for(bare[i], is_setup: i < setup_size)
  }

  changes = operations.split_off(setup_size)
  Recipe { setup: operations, changes }
}

// Whether each byte that an operation puts in a file differs from the next one that's put there.
spec fn changes_every_byte(operations: [Operation]) -> Bool {
  first = operations.first() else return true
  changes_every_byte(operations[1..]) and every path: Str {
    every at: Int {
      put_by(first, path, at) is none
        or put_by(first, path, at) != first_put(operations[1..], path, at)
    }
  }
}

// Whether the last byte that's put at each place differs from all that were put there before.
spec fn ends_afresh(operations: [Operation]) -> Bool {
  first = operations.first() else return true
  ends_afresh(operations[1..]) and every path: Str {
    every at: Int {
      put_by(first, path, at) is none
        or put_by(first, path, at) != last_put(operations[1..], path, at)
    }
  }
}

spec fn first_put(operations: [Operation], path: Str, at: Int) -> u8? {
  first = operations.first() else return none
  put_by(first, path, at) else first_put(operations[1..], path, at)
}

spec fn last_put(operations: [Operation], path: Str, at: Int) -> u8? {
  first = operations.first() else return none
  last_put(operations[1..], path, at) else put_by(first, path, at)
}

spec fn put_by(operation: Operation, path: Str, at: Int) -> u8? {
  match operation {
    :create(file, contents) if file == path => contents.get(at)
    :write(file, start, contents) if file == path => contents.get(at - start)
    else => none
  }
}

type Maker {
  generator: random.Rng,

  // A removal leaves a file's cells here, so that one that's created again differs from the old.
  files: Map<Text, List<Cell>> = Map(),
  used_openings: Set<List<u8>> = Set(),
}

// How many bytes of each operation's contents are remembered, to tell them from the others'.
const opening_size = 8

spec fn Maker.cell(self, path: Str, at: Int) -> Cell {
  file = @files.get(path) else return Cell { turn: 1 }
  file.get(at) else Cell { turn: 1 }
}

// Whether these operations keep the rules, and the cells are as they leave them. `setup` is those
// of them that come before the changes.
spec fn Maker.has_made(self, operations: [Operation], setup: [Operation]) -> Bool {
  changes_every_byte(operations)
    and ends_afresh(operations)
    and ends_afresh(setup)
    and every path: Str {
      every at: Int {
        cell = @cell(path, at)
        is_noted(last_put(operations, path, at), cell.last)
          and is_noted(last_put(setup, path, at), cell.last_of_setup)
          and if first_put(operations, path, at) is some(next) { cell.rules_out(next) }
      }
    }
}

spec fn is_noted(byte: u8?, note: u8) -> Bool {
  if note == 0 { byte is none } else { byte == note }
}

fn Maker.operation_for(edit self, bare: BareOperation, is_setup: Bool) -> Operation {
  claim every later: List<Operation> {
    every setup: List<Operation> {
      if (old self).has_made(later, setup) {
        @has_made([result] + later, if is_setup { [result] + setup } else { setup })
      }
    }
  }

  match bare {
    :make_folder(path) => :make_folder(path)
    :create(path, size) => :create(path, @make(path, 0, size, is_setup))
    :write(path, at, size) => :write(path, at, @make(path, at, size, is_setup))
    :remove(path) => :remove(path)
  }
}

fn Maker.make(edit self, path: Str, at: Size, size: Size, is_setup: Bool) -> List<u8> {
  claim every other: Str {
    every offset: Int {
      (was, now) = ((old self).cell(other, offset), @cell(other, offset))
      if other == path and result.get(offset - at) is some(byte) {
        is_put(byte, was, now, is_setup)
      } else {
        now == was or (was.last == 0 and now.last == 0)
      }
    }
  }

  edit file = @files.get_or_insert(path, [])
  if file.size < at + size {
    noise = @generator.bytes(at + size - file.size)
    file.append(noise.map(byte => Cell { turn: 1 + byte % longest_cycle }))
  }

  distance = unused_distance(file[at..at + size].first_items(opening_size), at, @used_openings)
  contents = put_all(edit file[at..at + size], at, distance, is_setup)
  @used_openings.add(contents.first_items(opening_size))
  contents
}

// The first of the cells is at `at` in its file.
fn put_all(edit cells: [Cell], at: Size, distance: Distance, is_setup: Bool) -> List<u8> {
  claim result.size == cells.size
    and every i, byte in result { is_put(byte, (old cells)[i], cells[i], is_setup) }

  var bytes = List.filled(cells.size, u8(0))
  for i in 0..cells.size { bytes[i] = cells[i].put(at + i, distance, is_setup) }

  bytes
}

// One byte's place in a file, as the later operations leave it. `last` is the last byte that's put
// there, and `last_of_setup` the last before the changes. Each is 0 until it's chosen.
type Cell { turn: u8, last: u8 = 0, last_of_setup: u8 = 0 }
  claim 1 <= @turn <= longest_cycle
    and @last <= longest_cycle
    and if @last == 0 { @last_of_setup == 0 }

// A cell's turn goes around a cycle, so it has some 250 bytes before an old one comes back. A
// cycle leaves out the two spare bytes, and 0 and 0xff, which a gap or blank flash holds. Neighbors
// have cycles of different lengths, so that a pair takes more writes to come back than a recipe may
// have.
fn cycle_length(at: Size) -> Size { longest_cycle - at % 2 }

const longest_cycle = 252
const spare_for_last = longest_cycle + 1
const spare_for_setup = longest_cycle + 2

// It's less than either cycle's length.
const max_distance = longest_cycle - 2

type Distance = Int where 1 <= it <= max_distance

fn Cell.advanced(self, at: Size, distance: Distance) -> Cell {
  Cell { ..self, turn: u8(1 + (@turn + distance - 1) % cycle_length(at)) }
}

// The byte for this turn. A spare stands in for one of the last bytes, so those never come back.
fn Cell.byte(self) -> u8 {
  byte = if @turn == @last { spare_for_last } else { @turn }
  if byte == @last_of_setup { spare_for_setup } else { byte }
}

fn Cell.put(edit self, at: Size, distance: Distance, is_setup: Bool) -> u8 {
  claim is_put(result, old self, self, is_setup)

  self = @advanced(at, distance)
  byte = @byte()
  if @last == 0 { @last = byte }
  if @last_of_setup == 0 and is_setup { @last_of_setup = byte }
  byte
}

// Whether the next byte that's chosen for the cell won't be this one.
spec fn Cell.rules_out(self, byte: u8) -> Bool {
  @last != 0 and (byte == @last or byte == @last_of_setup or byte == @byte())
}

spec fn is_put(byte: u8, was: Cell, now: Cell, is_setup: Bool) -> Bool {
  byte != 0
    and not was.rules_out(byte)
    and now.rules_out(byte)
    and now.last == (if was.last == 0 { byte } else { was.last })
    and now.last_of_setup
      == (if was.last_of_setup == 0 and is_setup { byte } else { was.last_of_setup })
}

// The least distance that gives an opening of its own. Hundreds of single bytes can't all have one.
fn unused_distance(opening: [Cell], at: Size, used: Set<List<u8>>) -> Distance {
  for distance in 1..=max_distance {
    bytes = List.filled_by(opening.size, i => opening[i].advanced(at + i, distance).byte())
    if not used.has(bytes) { return distance }
  }

  1
}
