// Puts fields, replies and symptoms into words. What comes from a volume or a driver is escaped.
import codec
import ./layout { Kind }
import ./mapping { Field }
import ./operations { Name, Reply }
import ./verdict { Outcome, Symptom }
import ./workload { Check }

const max_shown_bytes = 32

pub table kind_name(kind: Kind) -> Str {
  :block       => "block"
  :index       => "index"
  :count       => "count"
  :size        => "size"
  :number      => "number"
  :flags       => "flags"
  :choice(_)   => "choice"
  :checksum(_) => "checksum"
  :magic       => "magic"
  :bitmap      => "bitmap"
  :name        => "name"
  :data        => "data"
}

pub fn field_label(field: Field) -> Text {
  if field.item is some(item) { "{field.rule.name}[{item}]" } else { field.rule.name }
}

pub fn value_text(field: Field, value: [u8]) -> Text {
  match field.rule.shape {
    :number(shape) if field.rule.kind is :magic | :checksum(_) | :flags =>
      "0x{shape.decode(value).hex(1)}"
    :number(shape) => "{shape.decode(value)}"
    :bytes(_) if field.rule.kind is :name => quoted(without_padding(value))
    :bytes(_) => codec.hex(value.first_items(max_shown_bytes)) + ellipsis_for(value)
  }
}

fn without_padding(name: [u8]) -> [u8] {
  last = name.find_last_where(byte => byte != 0) else return []
  name[..last + 1]
}

fn ellipsis_for(bytes: [u8]) -> Str {
  if bytes.size > max_shown_bytes { "..." } else { "" }
}

fn quoted(name: [u8]) -> Text {
  var text = ""
  for byte in name.first_items(max_shown_bytes) {
    is_plain = byte is ' '..='~' and byte is not '"' | '\\'
    text.add(if is_plain { "{Char(byte)}" } else { "\\x{byte.hex(2)}" })
  }

  "\"{text}\"{ellipsis_for(name)}"
}

pub fn reply_text(reply: Reply) -> Text {
  match reply {
    :done => "done"
    :names(names) => names.size.with_noun("name", "names")
    :size(size) => "size {size}"
    :contents(bytes) => bytes.size.with_noun("byte", "bytes")
    :error(kind) => kind.message
    :as_expected => "as expected"
  }
}

// Says how a reply differs from the right one.
pub fn difference(reply: Reply, expected: Reply) -> Text {
  match (reply, expected) {
    (:error(kind), _) => "error: {kind.message}"
    (_, :error(_)) => "{reply_text(reply)}, though it shouldn't exist"
    (:names(listed), :names(right)) => names_difference(listed, right)
    (:contents(bytes), :contents(right)) if bytes.size == right.size => {
      var wrong = 0
      for at, byte in bytes { wrong += Int(byte != right[at]) }
      "{wrong.with_commas()} of {reply_text(reply)} wrong"
    }
    else => "{reply_text(reply)} instead of {reply_text(expected)}"
  }
}

fn names_difference(take extra: List<Name>, right: [Name]) -> Text {
  var lacking = List<Name>(), parts = List<Text>()
  for name in right {
    if extra.find(name) is some(at) { _ = extra.remove(at) } else { lacking.push(name) }
  }

  for (verb, names) in [("lacks", lacking), ("adds", extra)] {
    first = names.first() else continue
    rest = if names.size > 1 { " and {names.size - 1} more" } else { "" }
    parts.push("{verb} {quoted(first)}{rest}")
  }

  parts.join(", ")
}

// Says where the trial first showed this symptom, which has to be one of its own.
pub fn evidence(symptom: Symptom, checks: [Check], outcome: Outcome) -> Text {
  find_evidence(symptom, checks, outcome) else panic("the trial has this symptom")
}

fn find_evidence(symptom: Symptom, checks: [Check], outcome: Outcome) -> Text? {
  replies = outcome.transcript.replies
  grades = verdict.grade_all(checks, replies)
  index = match symptom {
    :silent => try grades.find(:wrong)
    :spread => try verdict.find_spread(checks, grades)
    :noticed => grades.find(:error(:damaged)) else return stop_evidence(checks, outcome)
    :misreported => try grades.find_where(grade => grade is :error(_))
    :stray => return "asked for block {try outcome.first_stray_block}"
    :crash | :overrun | :hang => return stop_evidence(checks, outcome)
    :harmless => return "every answer was right"
  }

  "{checks[index].operation}: {difference(replies[index], checks[index].expected)}"
}

fn stop_evidence(checks: [Check], outcome: Outcome) -> Text? {
  how = try stop_text(outcome)
  "{checks[outcome.transcript.replies.size].operation}: {how}"
}

pub fn stop_text(outcome: Outcome) -> Text? {
  match try outcome.transcript.stop {
    :overrun => "stopped after {outcome.steps.with_noun("step", "steps")}"
    :hang => "stopped at the time limit"
    :crash(how) | :halt(how) => "the driver {how}"
  }
}
