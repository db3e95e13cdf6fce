// Grades a driver's replies, and classes a trial by its symptoms.
import ./meter { Meter }
import ./operations { ErrorKind, Name, Reply, Transcript, split_path }
import ./workload { Check }

// A trial has every harmful symptom that applies to it, or else exactly one of the others.
pub table Symptom | is_harm: Bool | title: Str {
  silent          | true          | "silent corruption"
  spread          | true          | "harm spread"
  stray           | true          | "access beyond the device"
  crash           | true          | "crash"
  overrun         | true          | "step allowance exceeded"
  hang            | true          | "hang"
  noticed         | false         | "damage reported"
  misreported     | false         | "error that doesn't name damage"
  harmless        | false         | "no effect"
}

pub fn is_harmful(symptoms: [Symptom]) -> Bool { symptoms.any(symptom => symptom.is_harm) }

pub data Outcome { transcript: Transcript, steps: Size, first_stray_block: Int? }

pub fn Outcome.of(take transcript: Transcript, meter: Meter) -> Outcome {
  // However a driver was run, its outcome can't hide that the meter refused it a step.
  proved require if meter.is_exceeded { transcript.stop is some(:overrun) }
  claim result.transcript == old transcript

  Outcome { transcript, steps: meter.steps, first_stray_block: meter.first_stray_block }
}

// `excused` isn't the expected answer, but a change that failed could have left it.
pub type Grade = right | excused | wrong | error(ErrorKind)

pub fn symptoms(checks: [Check], outcome: Outcome) -> List<Symptom> {
  require outcome.transcript.replies.size <= checks.size

  // Wrong data that comes without an error is always silent corruption.
  claim every i in 0..outcome.transcript.replies.size {
    if is_plainly_wrong(checks, outcome.transcript.replies, i) { result.has(:silent) }
  }

  // So is wrong data about a file that no change named, whatever any other reply was.
  claim every i, reply in outcome.transcript.replies {
    if reply is :size(_) | :contents(_)
        and reply != checks[i].expected
        and not is_about_a_change(checks, checks[i]) {
      result.has(:silent)
    }
  }

  // A driver whose every reply is either right or an error is never accused of it.
  claim if result.has(:silent) {
    any i, reply in outcome.transcript.replies {
      reply is not :error(_) | :as_expected and reply != checks[i].expected
    }
  }

  // An overrun is always reported, and no trial goes without a class or has one twice.
  claim result.has(:overrun) == (outcome.transcript.stop is some(:overrun))
  claim result.size >= 1 and every symptom: Symptom { result.count_of(symptom) <= 1 }

  Transcript { replies, stop } = outcome.transcript
  grades = grade_all(checks, replies)
  var found = List<Symptom>()
  if grades.has(:wrong) { found.push(:silent) }
  if find_spread(checks, grades) is not none { found.push(:spread) }
  if outcome.first_stray_block is not none { found.push(:stray) }
  match stop {
    some(:crash(_)) => found.push(:crash)
    some(:overrun) => found.push(:overrun)
    some(:hang) => found.push(:hang)
    none => {}
  }

  if not found.is_empty() { return found }
  if grades.has(:error(:damaged)) { return [:noticed] }
  if grades.any(grade => grade is :error(_)) { [:misreported] } else { [:harmless] }
}

// Says what wrong data is, without the grading code.
pub spec fn is_plainly_wrong(checks: [Check], replies: [Reply], i: Int) -> Bool {
  require 0 <= i < replies.size <= checks.size

  check = checks[i]
  match (replies[i], check.expected) {
    (:error(_) | :as_expected, _) => false
    (:names(listed), :names(expected)) => any name: Name {
      listed.count_of(name) != expected.count_of(name)
        and not is_name_in_doubt(checks, replies, check, name)
    }
    else => replies[i] != check.expected and not is_half_changed(checks, replies, check, replies[i])
  }
}

spec fn is_about_a_change(checks: [Check], question: Check) -> Bool {
  any check in checks {
    check.operation.changed_path() is some(path) and question.operation.asked_path() == path
  }
}

// Whether the change at `j` reported an error, or the first unmount after it did.
spec fn has_failed(checks: [Check], replies: [Reply], j: Int) -> Bool {
  require 0 <= j < replies.size <= checks.size

  replies[j] is :error(_) or any unmount in j..replies.size {
    checks[unmount].operation is :unmount
      and replies[unmount] is :error(_)
      and every k in j..unmount { checks[k].operation is not :unmount }
  }
}

// Whether the check lists the folder that has this name, after a change to the name has failed.
spec fn is_name_in_doubt(checks: [Check], replies: [Reply], check: Check, name: Name) -> Bool {
  require replies.size <= checks.size

  check.first_asked is not none
    and check.operation.asked_path() is some(folder)
    and any j in 0..replies.size {
      has_failed(checks, replies, j)
        and checks[j].operation.changed_path() is some(path)
        and is_entry(path, folder, name)
    }
}

spec fn is_entry(path: Str, folder: Str, name: Name) -> Bool {
  path.bytes == folder.bytes + ['/'] + name or (folder == "/" and path.bytes == ['/'] + name)
}

// Whether the check is about a path whose change has failed, and the reply lies between the right
// answers from before and after that change.
spec fn is_half_changed(checks: [Check], replies: [Reply], check: Check, reply: Reply) -> Bool {
  require replies.size <= checks.size

  first = check.first_asked else return false
  if first >= checks.size { return false }
  earlier = checks[first].expected
  is_in_doubt = any j in 0..replies.size {
    has_failed(checks, replies, j)
      and checks[j].operation.changed_path() is some(path)
      and check.operation.asked_path() == path
  }

  is_in_doubt and match reply {
    :size(size) => {
      was: Int = if earlier is :size(n) { n } else { 0 }
      meant: Int = if check.expected is :size(n) { n } else { 0 }
      was <= size <= meant or meant <= size <= was
    }
    :contents(bytes) => {
      was: [u8] = if earlier is :contents(held) { held } else { [] }
      meant: [u8] = if check.expected is :contents(held) { held } else { [] }
      (bytes.size >= was.size or bytes.size >= meant.size)
        and every at, byte in bytes { was.get(at) == byte or meant.get(at) == byte }
    }
    else => reply == earlier
  }
}

// Whether the reply is the expected one. A listing's names may come in any order.
pub spec fn is_right(reply: Reply, expected: Reply) -> Bool {
  if reply is :names(listed) and expected is :names(right) {
    every name: Name { listed.count_of(name) == right.count_of(name) }
  } else {
    reply == expected
  }
}

// Whether the driver got through the checks, and spelled out the right reply to each.
pub fn is_flawless(checks: [Check], outcome: Outcome) -> Bool {
  claim if result {
    outcome.transcript.replies.size == checks.size
      and every i, reply in outcome.transcript.replies { is_right(reply, checks[i].expected) }
  }

  Transcript { replies, stop } = outcome.transcript
  replies.size == checks.size
    and stop is none
    and outcome.first_stray_block is none
    and every i, reply in replies { is_same_answer(reply, checks[i].expected) }
}

// Finds a question that was answered rightly before the changes, and isn't after them.
pub fn find_spread(checks: [Check], grades: [Grade]) -> Size? {
  for index, grade in grades {
    first = checks[index].first_asked else continue
    if grades[first] is :right and grade is :wrong | :error(_) { return index }
  }

  none
}

pub fn grade_all(checks: [Check], replies: [Reply]) -> List<Grade> {
  require replies.size <= checks.size
  claim result.size == replies.size
  claim every i in 0..replies.size {
    if is_plainly_wrong(checks, replies, i) { result[i] is :wrong }
  }

  unsure = unsure_paths(checks, replies)
  List.filled_by(replies.size, index => grade(checks, replies, index, unsure))
}

spec fn are_unsure(checks: [Check], replies: [Reply], paths: [Text]) -> Bool {
  require replies.size <= checks.size

  every path in paths {
    any j in 0..replies.size {
      has_failed(checks, replies, j) and checks[j].operation.changed_path() == path
    }
  }
}

// The paths of the changes that failed, once each. Each may be done, undone or partly done.
fn unsure_paths(checks: [Check], replies: [Reply]) -> List<Text> {
  require replies.size <= checks.size
  claim are_unsure(checks, replies, result)

  var paths = List<Text>()
  for index, reply in replies {
    if reply is not :error(_) { continue }
    for failed in first_to_fail_with(checks, index)..index + 1 {
      if checks[failed].operation.changed_path() is some(path) { paths.push_unique(path) }
    }
  }

  paths
}

// An unmount's error stands for every operation since the unmount before it.
fn first_to_fail_with(checks: [Check], index: Size) -> Size {
  if checks[index].operation is not :unmount { return index }
  previous = checks[..index].find_last_where(check => check.operation is :unmount) else return 0
  previous + 1
}

fn grade(checks: [Check], replies: [Reply], index: Size, unsure: [Text]) -> Grade {
  require index < replies.size <= checks.size
  claim if is_plainly_wrong(checks, replies, index) and are_unsure(checks, replies, unsure) {
    result is :wrong
  }

  check = checks[index]
  reply = replies[index]
  if reply is :as_expected or is_same_answer(reply, check.expected) { return :right }
  if check.first_asked is some(first) and is_excused(check, checks[first].expected, reply, unsure) {
    return :excused
  }

  if reply is :error(kind) { :error(kind) } else { :wrong }
}

fn is_same_answer(a: Reply, b: Reply) -> Bool {
  claim if result { is_right(a, b) }

  (:names(these), :names(those)) = (a, b) else return a == b
  these.size == those.size and (these == those or these.sorted() == those.sorted())
}

// `earlier` was the right answer before the changes.
fn is_excused(check: Check, earlier: Reply, reply: Reply, unsure: [Text]) -> Bool {
  path = check.operation.asked_path() else return false
  if unsure.is_empty() { return false }
  if reply is :names(listed) and check.expected is :names(expected) {
    return sure_names(listed, path, unsure) == sure_names(expected, path, unsure)
  }

  unsure.any(each => each == path) and is_partway(earlier, check.expected, reply)
}

// Leaves out each unsure name once, so that a name that's listed twice still shows.
fn sure_names(names: [Name], folder: Str, unsure: [Text]) -> List<Name> {
  claim every name: Name {
    result.count_of(name) == names.count_of(name)
      or any path in unsure { is_entry(path, folder, name) }
  }

  var kept = names.sorted()
  for path in unsure {
    (parent, name) = split_path(path)
    if parent == folder and kept.find_where(each => each == name.bytes) is some(at) {
      _ = kept.remove(at)
    }
  }

  kept
}

// Whether a file on its way from `earlier` to `later` could give this reply. On that way, a file
// that doesn't exist is like an empty one.
fn is_partway(earlier: Reply, later: Reply, reply: Reply) -> Bool {
  match reply {
    :size(size) => is_between(size_in(earlier), size_in(later), size)
    :contents(bytes) => is_blend(contents_in(earlier), contents_in(later), bytes)
    :done | :names(_) | :error(_) | :as_expected => reply == earlier
  }
}

fn size_in(reply: Reply) -> u64 {
  if reply is :size(size) { size } else { 0 }
}

fn contents_in(reply: Reply) -> [u8] {
  if reply is :contents(bytes) { bytes } else { [] }
}

fn is_between(a: i128, b: i128, size: i128) -> Bool { min(a, b) <= size <= max(a, b) }

fn is_blend(a: [u8], b: [u8], bytes: [u8]) -> Bool {
  is_between(a.size, b.size, bytes.size)
    and every at in 0..bytes.size { a.get(at) == bytes[at] or b.get(at) == bytes[at] }
}
