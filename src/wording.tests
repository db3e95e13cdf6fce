import ./operations { Operation, Transcript }

expect difference(:contents([1, 9, 9]), :contents([1, 2, 3])) == "2 of 3 bytes wrong"
expect difference(:contents([1]), :contents([1, 2])) == "1 byte instead of 2 bytes"
expect difference(:size(0), :error(:missing)) == "size 0, though it shouldn't exist"
expect difference(:error(:full), :done) == "error: no space left"

test "a damaged name can't reach the terminal unescaped" {
  expect difference(:names([['A'], [0x1b, '"', 0xff]]), :names([['A'], ['B'], ['C']]))
    == `lacks "B" and 1 more, adds "\x1b\x22\xff"`
}

test "each symptom has its own evidence" {
  checks: List<Check> = [
    Check { operation: :size("/A"), expected: :size(1) },
    Check { operation: :unmount, expected: :done },
  ]

  transcript = Transcript { replies: [:size(2)], stop: :overrun }
  outcome = Outcome { transcript, steps: 50, first_stray_block: 300 }
  expect verdict.symptoms(checks, outcome).map(symptom => evidence(symptom, checks, outcome)) == [
    "size /A: size 2 instead of size 1",
    "asked for block 300",
    "unmount: stopped after 50 steps",
  ]
}

test "a halt is the report of damage, unless there was an earlier one" {
  checks = [Operation.remove("/A"), :unmount].map(operation => Check { operation, expected: :done })
  (reply, expected): (Reply, Str) = each(
    (:done, "unmount: the driver exited with code 2"),
    (:error(:full), "unmount: the driver exited with code 2"),
    (:error(:damaged), "remove /A: error: the volume is damaged"),
  )

  transcript = Transcript { replies: [reply], stop: :halt("exited with code 2") }
  outcome = Outcome { transcript, steps: 0, first_stray_block: none }
  expect evidence(:noticed, checks, outcome) == expected
}
