// What wrong data is, and when a driver isn't to blame, as the claims on grading state it. None of
// this runs, and it has to stay apart from the code that it checks.
part of verdict

// Whether the reply is the expected one. A listing's names may come in any order.
pub spec fn is_right(reply: Reply, expected: Reply) -> Bool {
  if reply is :names(listed) and expected is :names(right) {
    every name: Name { listed.count_of(name) == right.count_of(name) }
  } else {
    reply == expected
  }
}

// Says what wrong data is, without the grading code.
pub spec fn is_plainly_wrong(checks: [Check], replies: [Reply], i: Int) -> Bool {
  require 0 <= i < replies.size <= checks.size

  check = checks[i]
  match (replies[i], check.expected) {
    (:error(_) | :as_expected, _) => false
    (:names(listed), :names(expected)) => any name: Name {
      listed.count_of(name) != expected.count_of(name)
        and not is_name_in_doubt(checks, replies, check, name)
    }
    else =>
      replies[i] != check.expected and not is_reply_in_doubt(checks, replies, check, replies[i])
  }
}

// Whether the check comes after the changes, and its path's history leaves the reply in question.
spec fn is_reply_in_doubt(checks: [Check], replies: [Reply], check: Check, reply: Reply) -> Bool {
  require replies.size <= checks.size

  first = check.first_asked else return false
  path = check.operation.asked_path() else return false
  first < checks.size
    and doubt.is_in_question(
      checks[first].expected,
      attempts_on(path, checks, replies, replies.size),
      reply,
    )
}

// Whether the check lists the folder that has this name, and failed changes leave that in question.
spec fn is_name_in_doubt(checks: [Check], replies: [Reply], check: Check, name: Name) -> Bool {
  require replies.size <= checks.size

  check.first_asked is not none and check.operation.asked_path() is some(folder) and any path: Str {
    is_entry(path, folder, name)
      and doubt.is_name_in_question(attempts_on(path, checks, replies, replies.size))
  }
}

spec fn is_entry(path: Str, folder: Str, name: Name) -> Bool {
  path.bytes == folder.bytes + ['/'] + name or (folder == "/" and path.bytes == ['/'] + name)
}

// The changes to this path among the first `count` checks.
spec fn attempts_on(path: Str, checks: [Check], replies: [Reply], count: Int) -> [Attempt] {
  require 0 <= count <= replies.size <= checks.size
  claim result.is_empty() or any j in 0..count { checks[j].operation.changed_path() == path }
  claim every attempt in result {
    any j in 0..count {
      checks[j].operation == attempt.change and checks[j].operation.changed_path() == path
    }
  }

  claim every j in 0..count {
    if is_last_change(path, checks, j, count) {
      result.last() is some(last)
        and last.change == checks[j].operation
        and last.has_failed == has_failed(checks, replies, j)
    }
  }

  if count == 0 { return [] }
  j = count - 1
  earlier = attempts_on(path, checks, replies, j)
  if checks[j].operation.changed_path() != path { return earlier }
  earlier + [Attempt { change: checks[j].operation, has_failed: has_failed(checks, replies, j) }]
}

// Whether the change at `j` reported an error, or the first unmount after it did.
spec fn has_failed(checks: [Check], replies: [Reply], j: Int) -> Bool {
  require 0 <= j < replies.size <= checks.size

  replies[j] is :error(_) or any unmount in j..replies.size {
    checks[unmount].operation is :unmount
      and replies[unmount] is :error(_)
      and every k in j..unmount { checks[k].operation is not :unmount }
  }
}

spec fn is_about_a_change(checks: [Check], question: Check) -> Bool {
  any check in checks {
    check.operation.changed_path() is some(path) and question.operation.asked_path() == path
  }
}

spec fn is_made_or_removed(checks: [Check], listing: Check, name: Name) -> Bool {
  listing.operation.asked_path() is some(folder) and any check in checks {
    check.operation is :create(path, _) | :remove(path) | :make_folder(path)
      and is_entry(path, folder, name)
  }
}

// Whether the reply is a size or contents that the file's last change, which succeeded, rules out.
// After a create or a removal, that's any but the expected one.
spec fn defies_a_success(checks: [Check], replies: [Reply], i: Int) -> Bool {
  require 0 <= i < replies.size <= checks.size

  path = checks[i].operation.asked_path() else return false
  any j in 0..replies.size {
    is_last_change(path, checks, j, replies.size)
      and not has_failed(checks, replies, j)
      and is_ruled_out(replies[i], checks[j].operation)
  }
}

spec fn is_ruled_out(reply: Reply, change: Operation) -> Bool {
  match (reply, change) {
    (:size(size), :write(_, at, contents)) => size < at + contents.size
    (:contents(bytes), :write(_, at, contents)) => any place in at..at + contents.size {
      bytes.get(place) != contents[place - at]
    }
    else => reply is :size(_) | :contents(_)
  }
}

spec fn is_last_change(path: Str, checks: [Check], j: Int, count: Int) -> Bool {
  require 0 <= j < count <= checks.size

  checks[j].operation.changed_path() == path
    and every later in j + 1..count { checks[later].operation.changed_path() != path }
}

// Whether two of the checks are mounts, up to and including the one at `last`.
spec fn is_mounted_twice(checks: [Check], last: Int) -> Bool {
  any second, check in checks {
    second <= last
      and check.operation is :mount
      and any first in 0..second { checks[first].operation is :mount }
  }
}

// Whether the driver kept to the device, was asked nothing again, and gave no wrong answer.
spec fn is_blameless_so_far(checks: [Check], outcome: Outcome) -> Bool {
  require outcome.transcript.replies.size <= checks.size

  outcome.first_stray_block is none and every i, reply in outcome.transcript.replies {
    checks[i].first_asked is none
      and (reply is :error(_) | :as_expected or reply == checks[i].expected)
  }
}
