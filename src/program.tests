import exec { FakeExec, FakeStreams, Script, ScriptStep, Scripts }
import ./operations { Stop }
import ./process { NotStarted }
import ./volume { Geometry, Volume }

with Exec, Scripts = FakeExec.new(), Net = FakeStreams.new()

const done = "k\0\0\0\0\0\0\0\0"
const one_step = "s\u{1}\0\0\0\0\0\0\0"

fn transcript_of(script: Script, halt: Status? = none) -> Transcript {
  Exec.register("driver", script)
  var device = Device.new(Volume.new(Geometry { block_size: 4, block_count: 4 }), 3)
  driver = Program { command: "driver", patience: 5s, shows_errors: false, halt }
  run(driver, [:mount, :read("/A", 2), :unmount], edit device)
}

test "messages may come in pieces, and what's past a read's limit is skipped" {
  transcript = transcript_of(Script {
    steps: [
      :stdout("k\0\0"),
      :sleep(4s),
      :stdout("\0\0\0\0\0\0k\0\0\0\0\u{4}\0\0\0abc"),
      :sleep(4s),
      :stdout("d{done}"),
      :read_to_end,
    ],
  })

  expect transcript == Transcript { replies: [:done, :contents(['a', 'b']), :done] }
}

test "a driver that goes quiet has hung" {
  expect transcript_of(Script { steps: [:stdout(done), :sleep(1h)] })
    == Transcript { replies: [:done], stop: :hang }
}

test "a driver has its whole time limit for each message, and no more for sending it in pieces" {
  start: List<ScriptStep> = [:stdout("k"), :sleep(3s), :stdout("\0")]
  end: List<ScriptStep> = [:stdout(done[2..]), :sleep(1h)]
  expect transcript_of(Script { steps: start + [:sleep(1990ms)] + end }).replies == [:done]
  expect transcript_of(Script { steps: start + [:sleep(2100ms)] + end })
    == Transcript { replies: [], stop: :hang }
}

test "a driver that has ended hasn't hung, even if something keeps its output open" {
  Exec.has_ended.answer_next(true)
  expect transcript_of(Script { steps: [:sleep(1ms), :stdout(done), :sleep(1h)], code: 7 })
    == Transcript { replies: [:done], stop: :crash("exited with code 7") }
}

test "a driver that takes too many steps is stopped" {
  expect transcript_of(Script { steps: [:stdout(one_step.repeat(4)), :sleep(1h)] }).stop == :overrun
}

test "a driver that exits has crashed" {
  expect transcript_of(Script { steps: [:stdout(done)], code: 7 })
    == Transcript { replies: [:done], stop: :crash("exited with code 7") }
}

test "a driver that exits with the status has halted, and with any other has crashed" {
  script = Script { steps: [:stdout(done)], code: 7 }
  expect transcript_of(script, halt: 7)
    == Transcript { replies: [:done], stop: :halt("exited with code 7") }
  expect transcript_of(script, halt: each(6, 8, 135)).stop == :crash("exited with code 7")
}

test "a driver that breaks the protocol has crashed, however it then ends" {
  expect transcript_of(Script { steps: [:stdout("assertion failed")], code: 7 }, halt: 7).stop
    is some(:crash(_))
}

test "wherever a driver ends, it has halted just if that's between whole messages" {
  // The read's reply is longer than its limit, so some of it is skipped.
  messages: List<Text> = [
    one_step,
    "w\0\0\0\0\u{4}\0\0\0abcd",
    done,
    "r\0\0\0\0\0\0\0\0",
    "k\0\0\0\0\u{4}\0\0\0abcd",
    done,
  ]

  all = messages.join("")
  said = all[..each(0..all.size)]
  pause_at = each(0, said.size / 2, max(said.size - 1, 0))
  steps: List<ScriptStep> = [:stdout(said[..pause_at]), :sleep(1ms), :stdout(said[pause_at..])]
  is_between = any count in 0..messages.size { messages[..count].join("") == said }
  expect transcript_of(Script { steps, code: 7 }, halt: 7).stop
    == if is_between {
      Stop.halt("exited with code 7")
    } else {
      Stop.crash("left a message unfinished, and exited with code 7")
    }
}

test "a driver that can't start isn't blamed for a crash" {
  expect transcript_of(Script { runnable: false }) fails NotStarted { .. }
}
