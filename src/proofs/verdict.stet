// The steps and terms that only the proofs about grading need.
part of verdict

proof fn success_settles(checks: [Check], replies: [Reply], i: Int) {
  require 0 <= i < replies.size <= checks.size
  claim if replies[i] != checks[i].expected and defies_a_success(checks, replies, i) {
    is_plainly_wrong(checks, replies, i)
  }
}

// Replies that agree on which changes and unmounts failed leave the same things in doubt.
pub proof fn same_failures(checks: [Check], these: [Reply], those: [Reply], count: Int) {
  require 0 <= count <= these.size <= checks.size and those.size == these.size
  require every j in 0..these.size {
    checks[j].operation.asked_path() is not none
      or (these[j] is :error(_)) == (those[j] is :error(_))
  }

  claim every path: Str {
    attempts_on(path, checks, these, count) == attempts_on(path, checks, those, count)
  }

  if count > 0 { same_failures(checks, these, those, count - 1) }
}

spec fn is_true_history(checks: [Check], replies: [Reply], history: History) -> Bool {
  require replies.size <= checks.size

  every path, attempts in history { attempts == attempts_on(path, checks, replies, replies.size) }
}

spec fn is_next_unmount(checks: [Check], from: Size, unmount: Int) -> Bool {
  from <= unmount <= checks.size
    and (unmount == checks.size or checks[unmount].operation is :unmount)
    and every k in from..unmount { checks[k].operation is not :unmount }
}
