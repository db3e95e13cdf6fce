// Makes up the contents for the user's recipes, so that no lost or misplaced write passes as right.
import crc
import random
import ./operations { Operation }
import ./recipes { Outline, Step }
import ./samples { Recipe }

pub fn recipe_for(outline: Outline) -> Recipe {
  // A write changes every byte that it overwrites.
  claim changes_every_byte(result.setup + result.changes)

  // At each survey, no byte of a file is one that was there earlier. So if the last write to it is
  // lost, that shows, whichever of those before it were lost too.
  claim ends_afresh(result.setup) and ends_afresh(result.setup + result.changes)

  var maker = Maker { generator: random.new(crc.crc32(0, outline.name)) }
  var operations = List<Operation>()
  for done, step in outline.setup + outline.changes {
    invariant operations.size == done and changes_every_byte(operations)
    invariant every path: Str {
      every at: Int {
        last_put(operations, path, at) is none
          or last_put(operations, path, at) == maker.byte(path, at)
      }
    }

    operations.push(maker.operation_for(step))
  }

  changes = operations.split_off(outline.setup.size)
  Recipe { setup: operations, changes }
}

// Whether each byte that an operation puts in a file differs from the last one that was put there.
spec fn changes_every_byte(operations: [Operation]) -> Bool {
  last = operations.last() else return true
  earlier = operations[..operations.size - 1]
  changes_every_byte(earlier) and every path: Str {
    every at: Int {
      put_by(last, path, at) is none or put_by(last, path, at) != last_put(earlier, path, at)
    }
  }
}

// Whether the last byte that's put at each place differs from all that were put there before.
spec fn ends_afresh(operations: [Operation]) -> Bool {
  every path: Str {
    every at: Int {
      every i, operation in operations {
        put_by(operation, path, at) is none
          or put_by(operation, path, at) != last_put(operations[i + 1..], path, at)
      }
    }
  }
}

spec fn last_put(operations: [Operation], path: Str, at: Int) -> u8? {
  last = operations.last() else return none
  put_by(last, path, at) else last_put(operations[..operations.size - 1], path, at)
}

spec fn put_by(operation: Operation, path: Str, at: Int) -> u8? {
  match operation {
    :create(file, contents) if file == path => contents.get(at)
    :write(file, start, contents) if file == path => contents.get(at - start)
    else => none
  }
}

type Maker {
  generator: random.Rng,

  // The last byte that was put at each place in each file. A removal leaves them here, so that a
  // file that's created again differs from the old one.
  latest: Map<Text, List<u8>> = Map(),
  used_openings: Set<List<u8>> = Set(),
}

// How many bytes of each operation's contents are remembered, to tell them from the others'.
const opening_size = 8

spec fn Maker.byte(self, path: Str, at: Int) -> u8? { (try @latest.get(path)).get(at) }

fn Maker.operation_for(edit self, step: Step) -> Operation {
  claim every path: Str {
    every at: Int {
      was = (old self).byte(path, at)
      if put_by(result, path, at) is some(byte) {
        was != byte and @byte(path, at) == byte
      } else {
        was is none or @byte(path, at) == was
      }
    }
  }

  match step {
    :make_folder(path) => :make_folder(path)
    :create(path, size) => :create(path, @make(path, 0, size))
    :write(path, at, size) => :write(path, at, @make(path, at, size))
    :remove(path) => :remove(path)
  }
}

fn Maker.make(edit self, path: Str, at: Size, size: Size) -> List<u8> {
  edit file = @latest.get_or_insert(path, [])
  if file.size < at + size { file.append(@generator.bytes(at + size - file.size)) }

  distance = unused_distance(file[at..at + size].first_items(opening_size), at, @used_openings)
  contents = advanced(file[at..at + size], at, distance)
  file[at..at + size].copy_from(contents)
  @used_openings.add(contents.first_items(opening_size))
  contents
}

// Bytes go around a cycle, so one place has some 250 values before an old one comes back. A cycle
// leaves out 0 and 0xff, which a gap or blank flash holds. Neighbors have cycles of different
// lengths, so that a pair of bytes takes more writes to come back than a recipe may have.
fn cycle_length(at: Size) -> Size { 254 - at % 2 }

// It's less than either cycle's length.
const max_distance = 252

type Distance = Int where 1 <= it <= max_distance

// Moves each byte along its cycle. The first is at this place in its file.
fn advanced(bytes: [u8], at: Size, distance: Distance) -> List<u8> {
  claim result.size == bytes.size and every i, byte in result { byte != bytes[i] }

  List.filled_by(bytes.size, i => u8(1 + (bytes[i] + distance - 1) % cycle_length(at + i)))
}

// The least distance that gives an opening of its own. Hundreds of single bytes can't all have one.
fn unused_distance(opening: [u8], at: Size, used: Set<List<u8>>) -> Distance {
  for distance in 1..=max_distance {
    if not used.has(advanced(opening, at, distance)) { return distance }
  }

  1
}
