import sim
import ./operations { Stop }
import ./recipes { Recipe }
import ./samples { Sample }

fn example_checks() -> List<Check> {
  workload.checks_for(Recipe {
    setup: [:create("/A", [1, 2]), :create("/B", [3]), :create("/K", [4])],
    changes: [:write("/A", 1, [8, 9]), :remove("/B"), :create("/C", [5, 6]), :make_folder("/D")],
  })
}

// Classes a trial whose replies are right, apart from these. "read /A again" is in the second
// survey.
fn classed(odd_replies: [(Str, Reply)], stop: Stop? = none, stray: Int? = none) -> List<Symptom> {
  classed_by(example_checks(), odd_replies, stop, stray)
}

fn classed_by(
  checks: [Check],
  odd_replies: [(Str, Reply)],
  stop: Stop? = none,
  stray: Int? = none,
) -> List<Symptom> {
  labels =
    checks.map(check => "{check.operation}{if check.first_asked is none { "" } else { " again" }}")
  var replies = checks.map(check => check.expected)
  for (label, reply) in odd_replies {
    replies[labels.find_where(each => each == label) else panic("no such check")] = reply
  }

  symptoms(checks, Outcome {
    transcript: Transcript { replies, stop },
    steps: 0,
    first_stray_block: stray,
  })
}

test "right answers are harmless, with names in any order" {
  expect classed([("list /", :names([['K'], ['B'], ['A']]))]) == [:harmless]
}

test "every sort of wrong data is silent corruption, even if damage is reported too" {
  wrong: (Str, Reply) = each(
    ("read /K", :contents([5])),
    ("read /K", :contents([])),
    ("read /K", :contents([4, 0])),
    ("read /C", :contents([])),
    ("size /K", :size(u64.max_value())),
    ("list /", :names([['A'], ['B']])),
    ("list /", :names([['A'], ['B'], ['K'], ['K']])),
    ("list /D", :names([])),
  )

  expect classed([wrong]) == [:silent]
  expect classed([wrong, ("size /A", :error(:damaged)), ("create /C", :error(:full))]) == [:silent]
  expect classed([wrong], :overrun, 999) == [:silent, :stray, :overrun]
}

test "an error is noticed only if it names damage" {
  expect classed([("read /K", :error(:missing))]) == [:misreported]
  expect classed([("read /K", :error(:missing)), ("read /A", :error(:damaged))]) == [:noticed]
}

test "each way of being stopped is a symptom" {
  expect classed([], :hang) == [:hang]
  expect classed([("read /K", :error(:damaged))], :crash("died")) == [:crash]
}

// Classes a trial that halted after these replies.
fn halted_after(take replies: List<Reply>, stray: Int? = none) -> List<Symptom> {
  transcript = Transcript { replies, stop: :halt("died") }
  symptoms(example_checks(), Outcome { transcript, steps: 0, first_stray_block: stray })
}

test "a halt is noticed up to the first unmount, and is a crash from then on" {
  checks = example_checks()
  unmount = checks.find_where(check => check.operation is :unmount) else panic("there are two")
  at = each(0..checks.size)
  expect halted_after(checks[..at].map(check => check.expected))
    == if at <= unmount { [Symptom.noticed] } else { [Symptom.crash] }
}

test "a halt is noticed after any error, but hides no harm that came before it" {
  expect halted_after([:done, :error(each(ErrorKind.all))]) == [:noticed]
  expect halted_after([:done, :names([])]) == [:silent]
  expect halted_after([:done], stray: 999) == [:stray]
}

test "harm has spread if an answer was right before the changes, and isn't after" {
  damaged = Reply.error(:damaged)
  expect classed([("read /K again", damaged)]) == [:spread]
  expect classed([("mount again", damaged)]) == [:spread]
  expect classed([("read /C again", :error(:missing))]) == [:spread]
  expect classed([("read /A again", :contents([1, 2]))]) == [:silent, :spread]
  expect classed([("read /B again", :contents([3]))]) == [:silent, :spread]
  expect classed([("read /K", damaged), ("read /K again", damaged)]) == [:noticed]
}

test "a change that reported an error may be undone or partly done" {
  (change, answer): (Str, (Str, Reply)) = each(
    ("write /A", ("read /A again", :contents([1, 2]))),
    ("write /A", ("read /A again", :contents([1, 8]))),
    ("write /A", ("size /A again", :size(2))),
    ("create /C", ("read /C again", :error(:missing))),
    ("create /C", ("read /C again", :contents([5]))),
    ("create /C", ("list / again", :names([['A'], ['D'], ['K']]))),
    ("remove /B", ("list / again", :names([['A'], ['B'], ['C'], ['D'], ['K']]))),
    ("make folder /D", ("list /D again", :error(:missing))),
  )

  expect classed([(change, :error(:damaged)), answer]) == [:noticed]
}

test "a failed change doesn't excuse bytes that were never written, or other files" {
  (change, answer): (Str, (Str, Reply)) = each(
    ("write /A", ("read /A again", :contents([1, 7]))),
    ("write /A", ("read /A again", :contents([1]))),
    ("write /A", ("size /A again", :size(4))),
    ("write /A", ("read /K again", :contents([]))),
    ("create /C", ("read /C again", :contents([0, 0]))),
    ("create /C", ("list / again", :names([['A'], ['D']]))),
    ("create /C", ("list / again", :names([['A'], ['C'], ['C'], ['D'], ['K']]))),
  )

  expect classed([(change, :error(:damaged)), answer]) == [:silent, :spread]
}

test "a failed change excuses only its own name, in its own folder" {
  (change, answer): (Str, (Str, Reply)) = each(
    ("create /C", ("list /D again", :names([['C']]))),
    ("make folder /D", ("list /D again", :names([['D']]))),
    ("remove /B", ("list / again", :names([['A'], ['D'], ['K']]))),
    ("create /C", ("list /", :names([['A'], ['B'], ['C'], ['K']]))),
  )

  expect classed([(change, :error(:damaged)), answer]).has(:silent)
}

test "a file whose write failed still has to be listed" {
  failure = (each("write /A", "unmount"), Reply.error(:damaged))
  expect classed([failure, ("list / again", :names([['C'], ['D'], ['K']]))]) == [:silent, :spread]
}

// The second survey's replies if none of the changes was saved.
const nothing_saved: List<(Str, Reply)> = [
  ("list / again", :names([['A'], ['B'], ['K']])),
  ("size /A again", :size(2)),
  ("read /A again", :contents([1, 2])),
  ("size /B again", :size(1)),
  ("read /B again", :contents([3])),
  ("size /C again", :error(:missing)),
  ("read /C again", :error(:missing)),
  ("list /D again", :error(:missing)),
]

test "a driver whose unmount says that it couldn't save may have lost its changes" {
  expect classed(nothing_saved + [("unmount", :error(:damaged))]) == [:noticed]
  expect classed(nothing_saved + [("unmount", :error(each(:missing, :full, :other)))])
    == [:misreported]
}

test "that doesn't excuse other files, or bytes that were never written" {
  answer: (Str, Reply) = each(
    ("read /K again", :contents([])),
    ("list / again", :names([['A'], ['B']])),
    ("read /A again", :contents([1, 7])),
  )

  expect classed(nothing_saved + [("unmount", :error(:damaged)), answer]) == [:silent, :spread]
}

// The right reply, or that from before the changes, or an error, or one of those spoiled.
fn any_reply(checks: [Check], index: Size) -> Reply {
  earlier = checks[checks[index].first_asked else index].expected
  error = Reply.error(sim.one_of(ErrorKind.all))
  reply = sim.one_of([earlier, earlier, checks[index].expected, error])
  match (Sim.below(4), reply) {
    (3, :size(size)) => :size(size / 2)
    (3, :contents(bytes)) => :contents(bytes[..bytes.size / 2])
    (3, :names(names)) => :names(names.last_items(Sim.below(names.size + 1)))
    (2, :names(names)) => :names(names + names.last_items(1))
    else => reply
  }
}

test "a failed unmount counts as an error from each change before it" (kind: ErrorKind) {
  checks = workload.checks_for(sim.one_of(Sample.all).recipe(8))
  unmount = checks.find_where(check => check.operation is :unmount) else panic("there are two")
  var replies = List.filled_by(checks.size, index => any_reply(checks, index))
  replies[unmount] = :done

  // The trial may be cut short.
  replies.truncate(sim.one_of([checks.size, unmount + 1 + Sim.below(checks.size - unmount)]))
  var unsaved = copy replies, failed = copy replies
  unsaved[unmount] = :error(kind)
  for index in 0..unmount {
    if checks[index].operation.changed_path() is not none { failed[index] = :error(kind) }
  }

  expect grade_all(checks, unsaved)[unmount + 1..] == grade_all(checks, failed)[unmount + 1..]
  expect grade_all(checks, unsaved)[..unmount] == grade_all(checks, replies)[..unmount]
}

test "an error from the last unmount excuses nothing" (kind: ErrorKind) {
  checks = workload.checks_for(sim.one_of(Sample.all).recipe(8))
  replies = List.filled_by(checks.size - 1, index => any_reply(checks, index))
  expect grade_all(checks, replies + [:error(kind)]) == grade_all(checks, replies) + [:error(kind)]
}

// Here each path is changed several times.
fn classed_with_reuse(odd_replies: [(Str, Reply)]) -> List<Symptom> {
  checks = workload.checks_for(Recipe {
    setup: [:create("/A", [1, 2])],
    changes: [
      :remove("/A"),
      :create("/T", [3]),
      :create("/A", [4]),
      :write("/T", 1, [5]),
      :remove("/T"),
      :create("/N", [6]),
      :write("/N", 0, [7]),
    ],
  })

  classed_by(checks, odd_replies)
}

test "a failure excuses nothing that a later success settled" {
  (change, answer): (Str, (Str, Reply)) = each(
    ("remove /A", ("read /A again", :contents([1, 2]))),
    ("remove /A", ("size /A again", :size(2))),
    ("remove /A", ("list / again", :names([['N']]))),
    ("write /T", ("read /T again", :contents([3]))),
    ("create /T", ("size /T again", :size(0))),
    ("create /T", ("list / again", :names([['A'], ['N'], ['T']]))),
    ("create /N", ("read /N again", :contents([6]))),
    ("create /N", ("size /N again", :size(0))),
    ("create /N", ("list / again", :names([['A']]))),
  )

  expect classed_with_reuse([(change, :error(:damaged)), answer]) == [:silent, :spread]
}

test "a failure doesn't excuse what an earlier success replaced" {
  (change, answer): (Str, (Str, Reply)) = each(
    ("create /A", ("read /A again", :contents([1, 2]))),
    ("write /N", ("read /N again", :contents([]))),
  )

  expect classed_with_reuse([(change, :error(:damaged)), answer]) == [:silent, :spread]
  expect classed_with_reuse([("write /N", :error(:damaged)), ("read /N again", :error(:missing))])
    == [:spread]
}

test "a failure may leave what was there between two changes, as may a failed unmount" {
  (change, answer): (Str, (Str, Reply)) = each(
    ("create /A", ("read /A again", :error(:missing))),
    ("create /A", ("list / again", :names([['N']]))),
    ("remove /T", ("read /T again", :contents([3, 5]))),
    ("remove /T", ("list / again", :names([['T'], ['A'], ['N']]))),
    ("write /N", ("read /N again", :contents([6]))),
  )

  expect classed_with_reuse([(each(change, "unmount"), :error(:damaged)), answer]) == [:noticed]
}

test "a failed write neither puts a name in doubt nor settles it" {
  damaged = Reply.error(:damaged)
  unlisted: List<(Str, Reply)> = [("write /N", damaged), ("list / again", :names([['A']]))]
  expect classed_with_reuse(unlisted) == [:silent, :spread]
  expect classed_with_reuse(unlisted + [(each("create /N", "unmount"), damaged)]) == [:noticed]
}

test "after a failed unmount, no change has settled anything" {
  answer: (Str, Reply) = each(
    ("read /A again", :contents([4, 2])),
    ("read /T again", :contents([0, 5])),
    ("read /N again", :error(:missing)),
  )

  expect classed_with_reuse([("unmount", :error(:damaged)), answer]) == [:noticed]
}
