// Grades a driver's replies, and classes a trial by its symptoms. The terms in its claims are
// defined in verdict_rules.stet.
part verdict_rules, proofs/verdict

import ./doubt { Attempt }
import ./meter { Meter }
import ./operations { ErrorKind, Name, Operation, Reply, Transcript, split_path }
import ./workload { Check }

// A trial has every harmful symptom that applies to it, or else exactly one of the others.
pub table Symptom | is_harm: Bool | title: Str {
  silent          | true          | "silent corruption"
  spread          | true          | "harm spread"
  stray           | true          | "access beyond the device"
  crash           | true          | "crash"
  overrun         | true          | "step allowance exceeded"
  hang            | true          | "hang"
  noticed         | false         | "damage reported"
  misreported     | false         | "error that doesn't name damage"
  harmless        | false         | "no effect"
}

pub fn is_harmful(symptoms: [Symptom]) -> Bool { symptoms.any(symptom => symptom.is_harm) }

pub data Outcome { transcript: Transcript, steps: Size, first_stray_block: Int? }

pub fn Outcome.of(take transcript: Transcript, meter: Meter) -> Outcome {
  // However a driver was run, its outcome can't hide that the meter refused it a step.
  proved require if meter.is_exceeded { transcript.stop is some(:overrun) }
  claim result.transcript == old transcript

  Outcome { transcript, steps: meter.steps, first_stray_block: meter.first_stray_block }
}

// `excused` isn't the expected answer, but a change that failed could have left it.
pub type Grade = right | excused | wrong | error(ErrorKind)

pub fn symptoms(checks: [Check], outcome: Outcome) -> List<Symptom> {
  require outcome.transcript.replies.size <= checks.size

  // Wrong data that comes without an error is always silent corruption.
  claim every i in 0..outcome.transcript.replies.size {
    if is_plainly_wrong(checks, outcome.transcript.replies, i) { result.has(:silent) }
  }

  // So is wrong data about a file that no change named, whatever any other reply was.
  claim every i, reply in outcome.transcript.replies {
    if reply is :size(_) | :contents(_)
        and reply != checks[i].expected
        and not is_about_a_change(checks, checks[i]) {
      result.has(:silent)
    }
  }

  // No failure excuses a reply that goes against its file's last change, if that one succeeded.
  claim every i, reply in outcome.transcript.replies {
    if reply != checks[i].expected and defies_a_success(checks, outcome.transcript.replies, i) {
      result.has(:silent)
    }
  } by {
    success_settles(checks, outcome.transcript.replies, i)
  }

  // A name that's lost or gained is silent corruption, if nothing but writes changed its path.
  claim every i, reply in outcome.transcript.replies {
    if reply is :names(listed) and checks[i].expected is :names(expected) {
      every name: Name {
        if listed.count_of(name) != expected.count_of(name)
            and not is_made_or_removed(checks, checks[i], name) {
          result.has(:silent)
        }
      }
    }
  }

  // A driver whose every reply is either right or an error is never accused of it.
  claim if result.has(:silent) {
    any i, reply in outcome.transcript.replies {
      reply is not :error(_) | :as_expected and reply != checks[i].expected
    }
  }

  // No crash is hidden, and a halt is one just if it comes at the second mount or later.
  claim result.has(:crash) == match outcome.transcript.stop {
    some(:crash(_)) => true
    some(:halt(_)) => is_mounted_twice(checks, outcome.transcript.replies.size)
    else => false
  }

  // An earlier halt is noticed, unless the driver had done harm by then.
  claim if outcome.transcript.stop is some(:halt(_))
      and not is_mounted_twice(checks, outcome.transcript.replies.size)
      and is_blameless_so_far(checks, outcome) {
    result == [:noticed]
  }

  claim result.has(:stray) == (outcome.first_stray_block is not none)

  // An overrun is always reported, and no trial goes without a class or has one twice.
  claim result.has(:overrun) == (outcome.transcript.stop is some(:overrun))
  claim result.size >= 1 and every symptom: Symptom { result.count_of(symptom) <= 1 }

  Transcript { replies, stop } = outcome.transcript
  grades = grade_all(checks, replies)
  var found = List<Symptom>()
  if grades.has(:wrong) { found.push(:silent) }
  if find_spread(checks, grades) is not none { found.push(:spread) }
  if outcome.first_stray_block is not none { found.push(:stray) }
  match stop {
    some(:crash(_)) => found.push(:crash)
    some(:halt(_)) => if reaches_second_mount(checks, replies) { found.push(:crash) }
    some(:overrun) => found.push(:overrun)
    some(:hang) => found.push(:hang)
    none => {}
  }

  if not found.is_empty() { return found }
  if stop is some(:halt(_)) or grades.has(:error(:damaged)) { return [:noticed] }
  if grades.any(grade => grade is :error(_)) { [:misreported] } else { [:harmless] }
}

// Finds a question that was answered rightly before the changes, and isn't after them.
pub fn find_spread(checks: [Check], grades: [Grade]) -> Size? {
  for index, grade in grades {
    first = checks[index].first_asked else continue
    if grades[first] is :right and grade is :wrong | :error(_) { return index }
  }

  none
}

// From there on, a driver that halts is rejecting a volume that it has just written.
fn reaches_second_mount(checks: [Check], replies: [Reply]) -> Bool {
  claim result == is_mounted_twice(checks, replies.size)

  asked = checks.first_items(replies.size + 1)
  first = asked.find_where(check => check.operation is :mount) else return false
  asked[first + 1..].any(check => check.operation is :mount)
}

pub fn grade_all(checks: [Check], replies: [Reply]) -> List<Grade> {
  require replies.size <= checks.size
  claim result.size == replies.size
  claim every i in 0..replies.size {
    if is_plainly_wrong(checks, replies, i) { result[i] is :wrong }
  }

  history = history_of(checks, replies)
  List.filled_by(replies.size, index => grade(checks, replies, index, history))
}

fn grade(checks: [Check], replies: [Reply], index: Size, history: History) -> Grade {
  require index < replies.size <= checks.size
  claim if is_plainly_wrong(checks, replies, index) and is_true_history(checks, replies, history) {
    result is :wrong
  }

  check = checks[index]
  reply = replies[index]
  if reply is :as_expected or is_same_answer(reply, check.expected) { return :right }
  if check.first_asked is some(first)
      and is_excused(check, checks[first].expected, reply, history) {
    return :excused
  }

  if reply is :error(kind) { :error(kind) } else { :wrong }
}

fn is_same_answer(a: Reply, b: Reply) -> Bool {
  claim if result { is_right(a, b) }

  (:names(these), :names(those)) = (a, b) else return a == b
  these.size == those.size and (these == those or these.sorted() == those.sorted())
}

// `earlier` was the right answer before the changes.
fn is_excused(check: Check, earlier: Reply, reply: Reply, history: History) -> Bool {
  path = check.operation.asked_path() else return false
  if reply is :names(listed) and check.expected is :names(expected) {
    unsure = unsure_names(path, history)
    return not unsure.is_empty() and without(listed, unsure) == without(expected, unsure)
  }

  history.get(path) is some(attempts) and doubt.allows(earlier, attempts, reply)
}

// The names that the folder's listing may have or lack.
fn unsure_names(folder: Str, history: History) -> List<Str> {
  claim every name in result {
    any path, attempts in history {
      is_entry(path, folder, name.bytes) and doubt.is_name_in_question(attempts)
    }
  }

  var names = List<Str>()
  for path, attempts in history {
    if not doubt.is_name_unsure(attempts) { continue }
    (parent, name) = split_path(path)
    if parent == folder { names.push(name) }
  }

  names
}

// Leaves out each unsure name once, so that a name that's listed twice still shows.
fn without(names: [Name], unsure: [Str]) -> List<Name> {
  claim every name: Name {
    result.count_of(name) == names.count_of(name) or any each in unsure { each.bytes == name }
  }

  var kept = names.sorted()
  for name in unsure {
    at = kept.partition_point(each => each < name.bytes)
    if kept.get(at) == name.bytes { _ = kept.remove(at) }
  }

  kept
}

// Each path's changes, in order.
type History = Map<Str, List<Attempt>>

// It's left empty if no change or unmount failed, since nothing is in doubt then.
fn history_of(checks: [Check], replies: [Reply]) -> History {
  require replies.size <= checks.size
  claim is_true_history(checks, replies, result)

  var history = History(), unmount = -1
  has_failure = any i, reply in replies {
    reply is :error(_) and checks[i].operation.asked_path() is none
  }

  if not has_failure { return history }
  for index, reply in replies {
    invariant every path: Str {
      (history.get(path) else []) == attempts_on(path, checks, replies, index)
    }

    invariant unmount < index or is_next_unmount(checks, index, unmount)

    change = checks[index].operation
    path = change.changed_path() else continue
    if unmount < index { unmount = next_unmount(checks, index) }
    has_failed = reply is :error(_) or replies.get(unmount) is some(:error(_))
    history.get_or_insert(path, []).push(Attempt { change, has_failed })
  }

  history
}

// It's past the last check if there's none.
fn next_unmount(checks: [Check], from: Size) -> Size {
  claim is_next_unmount(checks, from, result)

  distance = checks[from..].find_where(check => check.operation is :unmount) else return checks.size
  from + distance
}

// Whether the driver got through the checks, and spelled out the right reply to each.
pub fn is_flawless(checks: [Check], outcome: Outcome) -> Bool {
  claim if result {
    outcome.transcript.replies.size == checks.size
      and every i, reply in outcome.transcript.replies { is_right(reply, checks[i].expected) }
  }

  Transcript { replies, stop } = outcome.transcript
  replies.size == checks.size
    and stop is none
    and outcome.first_stray_block is none
    and every i, reply in replies { is_same_answer(reply, checks[i].expected) }
}
