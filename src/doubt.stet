// What a path may hold after a series of changes, if some of them failed.
import ./operations { Operation, Reply }

// One change to the path. If it failed, it may be done, undone or partly done.
pub data Attempt { change: read Operation, has_failed: Bool }

// Whether these changes leave the reply in question. `earlier` was the right one before them.
pub fn allows(earlier: Reply, attempts: [Attempt], reply: Reply) -> Bool {
  claim if result and reply is not :error(_) { is_in_question(earlier, attempts, reply) }

  if not is_unsettled(attempts) { return false }
  if reply == earlier and attempts.all(attempt => attempt.has_failed) { return true }

  // On its way, a file that doesn't exist is like an empty one.
  match reply {
    :size(size) => allows_size(if earlier is :size(was) { was } else { 0 }, attempts, size)
    :contents(bytes) => {
      was: [u8] = if earlier is :contents(held) { held } else { [] }
      allows_size(was.size, attempts, bytes.size) and allows_bytes(was, attempts, bytes)
    }
    :error(:missing) => allows_missing(earlier == reply, attempts)
    :done | :names(_) | :error(_) | :as_expected => false
  }
}

// Whether the path's folder may list it or not.
pub fn is_name_unsure(attempts: [Attempt]) -> Bool {
  claim result == is_name_in_question(attempts)

  // A write that failed neither raises that doubt nor settles it.
  last = attempts.last_where(attempt => attempt.is_whole() or not attempt.has_failed)
  last is some(attempt) and attempt.has_failed
}

fn is_unsettled(attempts: [Attempt]) -> Bool {
  claim if result { has_doubt(attempts) }

  failure = attempts.find_last_where(attempt => attempt.has_failed) else return false
  every later in failure + 1..attempts.size { not attempts[later].settles_file() }
}

fn allows_missing(was_missing: Bool, attempts: [Attempt]) -> Bool {
  var may_be_missing = was_missing
  for attempt in attempts {
    may_be_missing = attempt.change is :remove(_) or (may_be_missing and attempt.has_failed)
  }

  may_be_missing
}

fn allows_size(was: i128, attempts: [Attempt], size: i128) -> Bool {
  claim if result { is_size_in_question(was, attempts, size) }

  var least = was, most = was
  for done, attempt in attempts {
    invariant if least <= size { may_end_by(was, attempts, done, size) }
    invariant if size <= most {
      may_reach(was, attempts, size) or is_replaced_after(attempts, done - 1)
    }

    least = attempt.least_size_after(least)
    most = if attempt.settles_file() { attempt.end() } else { max(most, attempt.end()) }
  }

  least <= size <= most
}

fn allows_bytes(was: [u8], attempts: [Attempt], bytes: [u8]) -> Bool {
  claim if result {
    every at, byte in bytes { is_byte_in_question(was, attempts, at, byte) }
  }

  // Nothing that came before this counts.
  settling = attempts.find_last_where(attempt => attempt.settles_file())
  var is_allowed = List.filled_by(bytes.size, at => settling is none and was.get(at) == bytes[at])

  // The zeros from `least` to `gap_end` are allowed already. Without that, each of a long run of
  // failed appends would go over the whole file.
  var least: i128 = was.size, gap_end = 0
  for done, attempt in attempts {
    invariant if settling is some(first) and done <= first { not is_allowed.has(true) }
    invariant every at: Int {
      if least <= at { may_end_by(was.size, attempts, done, at) }
    }

    invariant every at, byte in bytes {
      if is_allowed[at] {
        is_byte_in_question(was, attempts, at, byte) or is_overwritten_after(attempts, done - 1, at)
      }
    }

    if done >= (settling else 0) {
      (start, _) = attempt.piece()
      allow_zeros(edit is_allowed, bytes, max(Int(least), gap_end), start)
      attempt.allow_piece(edit is_allowed, bytes)
      gap_end = if attempt.is_whole() { 0 } else { max(gap_end, start) }
    }

    least = attempt.least_size_after(least)
  }

  not is_allowed.has(false)
}

fn allow_zeros(edit is_allowed: [Bool], bytes: [u8], from: Size, to: Size) {
  require is_allowed.size == bytes.size
  claim every at, byte in bytes {
    is_allowed[at] == ((old is_allowed)[at] or (from <= at < to and byte == 0))
  }

  for at in from..min(to, bytes.size) { is_allowed[at] = is_allowed[at] or bytes[at] == 0 }
}

// If the change succeeded, its own bytes are all that's allowed in their place.
fn Attempt.allow_piece(self, edit is_allowed: [Bool], bytes: [u8]) {
  require is_allowed.size == bytes.size
  claim every at, byte in bytes {
    is_allowed[at]
      == (byte_from(self, at) == byte
        or ((old is_allowed)[at] and (@has_failed or byte_from(self, at) is none)))
  }

  (start, contents) = @piece()
  for at in start..min(@end(), bytes.size) {
    is_allowed[at] = bytes[at] == contents[at - start] or (is_allowed[at] and @has_failed)
  }
}

fn Attempt.settles_file(self) -> Bool { @is_whole() and not @has_failed }

// Whether it changes the whole file, and not just some bytes.
fn Attempt.is_whole(self) -> Bool { @change is not :write(_, _, _) }

// What it puts in the file, and where.
fn Attempt.piece(self) -> (Size, [u8]) {
  match @change {
    :create(_, contents) => (0, contents)
    :write(_, at, contents) => (at, contents)
    else => (0, [])
  }
}

fn Attempt.end(self) -> Int {
  (start, contents) = @piece()
  start + contents.size
}

fn Attempt.least_size_after(self, least: i128) -> i128 {
  kept = if @is_whole() { 0 } else { least }
  if @has_failed { kept } else { max(kept, @end()) }
}

// The rules themselves, without the code above.

pub spec fn is_in_question(earlier: Reply, attempts: [Attempt], reply: Reply) -> Bool {
  has_doubt(attempts) and match reply {
    :size(size) => is_size_in_question(if earlier is :size(was) { was } else { 0 }, attempts, size)
    :contents(bytes) => {
      was: [u8] = if earlier is :contents(held) { held } else { [] }
      is_size_in_question(was.size, attempts, bytes.size)
        and every at, byte in bytes { is_byte_in_question(was, attempts, at, byte) }
    }
    else => reply == earlier
  }
}

// Whether a change other than a write failed, and no change has succeeded since.
pub spec fn is_name_in_question(attempts: [Attempt]) -> Bool {
  any j, attempt in attempts {
    attempt.change is not :write(_, _, _) and every k in j..attempts.size { attempts[k].has_failed }
  }
}

// Whether a change failed, and no create or removal has succeeded since.
spec fn has_doubt(attempts: [Attempt]) -> Bool {
  any j, attempt in attempts { attempt.has_failed and not is_replaced_after(attempts, j) }
}

// Here and below, the clean volume is at position -1.
spec fn is_replaced_after(attempts: [Attempt], j: Int) -> Bool {
  any k, attempt in attempts {
    k > j and not attempt.has_failed and attempt.change is not :write(_, _, _)
  }
}

spec fn is_size_in_question(was: Int, attempts: [Attempt], size: Int) -> Bool {
  may_end_by(was, attempts, attempts.size, size) and may_reach(was, attempts, size)
}

spec fn may_reach(was: Int, attempts: [Attempt], size: Int) -> Bool {
  (size <= was and not is_replaced_after(attempts, -1)) or any j, attempt in attempts {
    size <= reach(attempt) and not is_replaced_after(attempts, j)
  }
}

// Whether the file may be no longer than `size`, after the first `count` changes. It reaches as far
// as the clean one and each success did, until a create or a removal is tried.
spec fn may_end_by(was: Int, attempts: [Attempt], count: Int, size: Int) -> Bool {
  (was <= size or may_be_cut_between(attempts, -1, count)) and every j, attempt in attempts {
    j >= count
      or attempt.has_failed
      or reach(attempt) <= size
      or may_be_cut_between(attempts, j, count)
  }
}

spec fn may_be_cut_between(attempts: [Attempt], j: Int, count: Int) -> Bool {
  any k, attempt in attempts { j < k < count and attempt.change is not :write(_, _, _) }
}

// The byte is the clean file's, a change's own or a zero in a write's gap, and it isn't settled.
spec fn is_byte_in_question(was: [u8], attempts: [Attempt], at: Int, byte: u8) -> Bool {
  (was.get(at) == byte and not is_settled_after(attempts, -1, at)) or any j, attempt in attempts {
    not is_settled_after(attempts, j, at)
      and (byte_from(attempt, at) == byte
        or (byte == 0 and is_before(at, attempt) and may_end_by(was.size, attempts, j, at)))
  }
}

spec fn is_settled_after(attempts: [Attempt], j: Int, at: Int) -> Bool {
  is_replaced_after(attempts, j) or is_overwritten_after(attempts, j, at)
}

spec fn is_overwritten_after(attempts: [Attempt], j: Int, at: Int) -> Bool {
  any k, attempt in attempts {
    k > j and not attempt.has_failed and byte_from(attempt, at) is not none
  }
}

spec fn reach(attempt: Attempt) -> Int {
  match attempt.change {
    :create(_, contents) => contents.size
    :write(_, start, contents) => start + contents.size
    else => 0
  }
}

spec fn is_before(at: Int, attempt: Attempt) -> Bool {
  attempt.change is :write(_, start, _) and at < start
}

spec fn byte_from(attempt: Attempt, at: Int) -> u8? {
  match attempt.change {
    :create(_, contents) => contents.get(at)
    :write(_, start, contents) => contents.get(at - start)
    else => none
  }
}
