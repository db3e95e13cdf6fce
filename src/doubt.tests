import sim
import ./operations { ErrorKind }

// Each change comes with whether it failed.
fn attempts_of(changes: [(Operation, Bool)]) -> List<Attempt> {
  var attempts = List<Attempt>()
  for change in changes {
    attempts.push(Attempt { change: change.0, has_failed: change.1 })
  }

  attempts
}

fn is_allowed(earlier: Reply, changes: [(Operation, Bool)], reply: Reply) -> Bool {
  allows(earlier, attempts_of(changes), reply)
}

// Whether a file that held 1, 2 may be read as these bytes.
fn may_read(changes: [(Operation, Bool)], bytes: [u8]) -> Bool {
  is_allowed(:contents([1, 2]), changes, :contents(bytes))
}

fn failed(take change: Operation) -> (Operation, Bool) { (change, true) }

fn done(take change: Operation) -> (Operation, Bool) { (change, false) }

test "doubts add up" {
  changes = [failed(:write("/A", 1, [3, 4])), failed(:write("/A", 0, [5, 6, 7, 8]))]
  expect may_read(changes, [1, 2]) and may_read(changes, [5, 3, 7])
  expect may_read(changes, [1, 6, 4, 8])
  expect not may_read(changes, [1]) and not may_read(changes, [3, 2])
  expect not may_read(changes, [1, 2, 0]) and not may_read(changes, [5, 6, 7, 8, 0])
}

test "a write that succeeds settles its own bytes and how far the file reaches, and no more" {
  changes = [failed(:write("/A", 0, [3, 4, 5, 6])), done(:write("/A", 1, [7, 8]))]
  expect may_read(changes, [1, 7, 8]) and may_read(changes, [3, 7, 8, 6])
  expect not may_read(changes, [3, 7]) and not may_read(changes, [3, 2, 8])
  expect not may_read(changes, [3, 7, 5])
}

test "a failure doesn't bring back what an earlier success replaced" {
  changes = [done(:write("/A", 0, [3, 4])), failed(:write("/A", 0, [5, 6]))]
  expect may_read(changes, [3, 6]) and not may_read(changes, [1, 2])
}

test "a create or a removal that succeeds settles the whole file" {
  missing = Reply.error(:missing)
  replaced = [failed(:remove("/A")), done(:create("/A", [3])), failed(:write("/A", 1, [4]))]
  expect may_read(replaced, [3]) and not may_read(replaced, [3, 2]) and not may_read(replaced, [])
  expect not is_allowed(:size(2), replaced, missing)

  removed = [failed(:write("/A", 0, [3])), done(:remove("/A"))]
  expect not may_read(removed, []) and not is_allowed(:size(2), removed, :size(0))
}

test "the gap before a write may hold zeros, but only past where the file may end" {
  changes = [failed(:write("/A", 2, [3, 4])), (:write("/A", 4, [5]), each(false, true))]
  expect may_read(changes, [1, 2, 0, 0, 5]) and may_read(changes, [1, 2, 3, 0, 5])
  expect not may_read(changes, [1, 0, 0, 0, 5]) and not may_read(changes, [1, 2, 0, 0, 0])
  expect not may_read(changes, [1, 2, 0xff, 0xff, 5])
}

// The rules, with a list of every value in question.
type PlainFile { may_be_missing: Bool, may_exist: Bool, least: Size, values: List<List<u8>> }

fn plain_file(contents: List<u8>?) -> PlainFile {
  bytes = contents else []
  PlainFile {
    may_be_missing: contents is none,
    may_exist: contents is not none,
    least: bytes.size,
    values: bytes.map(byte => [byte]),
  }
}

fn PlainFile.add(edit self, start: Size, contents: [u8], settles: Bool) {
  @may_exist = true
  @values.grow_to(start + contents.size, [])
  for at in 0..start {
    if at >= @least { @values[at].push(0) }
  }

  for offset, byte in contents {
    if settles { @values[start + offset].clear() }
    @values[start + offset].push(byte)
  }
}

fn PlainFile.change(edit self, change: Operation, has_failed: Bool) {
  match (change, has_failed) {
    (:create(_, contents), false) => self = plain_file(contents)
    (:create(_, contents), true) => @add(0, contents, settles: false)
    (:remove(_), false) => self = plain_file(none)
    (:remove(_), true) => self = PlainFile { ..self, may_be_missing: true, least: 0 }
    (:write(_, at, contents), false) => {
      @add(at, contents, settles: true)
      @may_be_missing = false
      @least = max(@least, at + contents.size)
    }
    (:write(_, at, contents), true) => @add(at, contents, settles: false)
    else => panic("it isn't a change to a file")
  }
}

fn PlainFile.allows(self, reply: Reply) -> Bool {
  match reply {
    :size(size) => @may_exist and @least <= Int(size) <= @values.size
    :contents(bytes) => @allows(:size(u64(bytes.size)))
      and every at, byte in bytes { @values[at].has(byte) }
    else => reply == :error(:missing) and @may_be_missing
  }
}

fn any_bytes(least_size: Size) -> List<u8> {
  List.filled_by(least_size + Sim.below(3), _ => u8(1 + Sim.below(9)))
}

// A change that a recipe could make to a file that's meant to be like this one.
fn any_change(meant: PlainFile) -> Operation {
  if not meant.may_exist { return :create("/A", any_bytes(0)) }
  match Sim.below(5) {
    0 => :remove("/A")
    1 | 2 => :write("/A", meant.least, any_bytes(1))
    else => :write("/A", Sim.below(meant.least + 1), any_bytes(1))
  }
}

// Every size, and contents that are in question with each of their bytes given every value.
fn replies_around(file: PlainFile) -> List<Reply> {
  var replies = ErrorKind.all.map(kind => Reply.error(kind))
  bytes = file.values.map(values => sim.one_of(values)) + [0]
  for size in 0..=bytes.size { replies.extend([:size(u64(size)), :contents(bytes[..size])]) }
  for at in 0..file.values.size {
    for value in 0..10 {
      var changed = copy bytes[..max(at + 1, file.least)]
      changed[at] = u8(value)
      replies.push(:contents(changed))
    }
  }

  replies
}

test "just the plain version's replies are in question" (exists: Bool) {
  for _ in 0..20 {
    clean: List<u8>? = if exists { any_bytes(0) } else { none }
    var file = plain_file(clean), meant = plain_file(clean), changes = List<(Operation, Bool)>()
    for _ in 0..Sim.below(9) {
      (change, has_failed) = (any_change(meant), Sim.below(3) > 0)
      file.change(change, has_failed)
      meant.change(change, false)
      changes.push((change, has_failed))
    }

    expect is_name_unsure(attempts_of(changes)) == (file.may_exist and file.may_be_missing)
    for reply in replies_around(file) {
      earlier: Reply = match clean {
        none => :error(:missing)
        some(bytes) => if reply is :size(_) { :size(u64(bytes.size)) } else { :contents(bytes) }
      }

      expect (meant.allows(reply) or is_allowed(earlier, changes, reply)) == file.allows(reply)
    }
  }
}
