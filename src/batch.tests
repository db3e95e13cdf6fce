import exec { FakeExec, FakeStreams, Script, Scripts }
import ./helpers { pebble_bench }

with Exec, Scripts = FakeExec.new(), Net = FakeStreams.new()

const offered = "q\u{3}tab\0\0\0\0"

// The endings, as adapter.c numbers them.
const finished_code = 0
const overrun_code = 1
const killed_code = 4

fn word(number: u8) -> Text { "{Char(number)}\0\0\0" }

// Says that a trial was killed by signal 11, after 5 steps, an access to block 99 and these
// replies.
fn ending(position: u8, reply_count: u8 = 0) -> Text {
  (signal, steps, stray_block) = (word(11), word(5) + word(0), word(99) + word(0))
  payload = word(reply_count) + word(killed_code) + signal + steps + stray_block
  "t{word(position)}{word(u8(payload.size))}{payload}"
}

fn driver_that_says(text: Text) -> Program {
  Exec.register("driver", Script { steps: [:stdout(text), :sleep(1h)] })
  Program { command: "driver", patience: 5s, shows_errors: false }
}

// Runs trials 1 to 3. Returns the numbers of those that finished, and of those that are left.
fn fate_of_trials(said: Text) -> (List<Size>, List<Size>) {
  bench = pebble_bench(:small)
  trials = List.filled_by(3, index => bench.trial(index + 1))
  var finished = List<Size>()
  left = run_trials(driver_that_says(said), bench, trials, (trial, outcome) => {
    expect outcome == Outcome {
      transcript: Transcript { replies: [], stop: :crash("was killed by signal 11") },
      steps: 5,
      first_stray_block: 99,
    }

    finished.push(trial.number)
  })

  (finished, left.map(trial => trial.number))
}

test "trials may finish in any order" {
  expect fate_of_trials("{offered}{offered}{ending(2)}{ending(0)}{ending(1)}") == ([3, 1, 2], [])
}

test "each trial is finished or handed back, once, however the batch breaks" {
  fault = each("", ending(1), ending(3), ending(0, 127), "r\0\0\0\0\0\0\0\0")
  expect fate_of_trials("{offered}{offered}{ending(1)}{fault}") == ([2], [1, 3])
}

test "a driver that doesn't offer a batch, or doesn't confirm it, gets none" {
  expect fate_of_trials(each("", "k\0\0\0\0\0\0\0\0", offered)) == ([], [1, 2, 3])
}

test "an older adapter gets no batch" {
  outdated = offered.replace("\u{3}", each("\u{1}", "\u{2}"))
  expect fate_of_trials("{outdated}{outdated}{ending(0)}") == ([], [1, 2, 3])
}

test "a reply can't be left out where no usual one was given" {
  var device = Device.new(Volume.new(Geometry { block_size: 4, block_count: 4 }), 9)
  expect run(driver_that_says("{offered}{offered}{ending(0, 1)}"), [:mount], edit device) is none
}

test "a trial that's killed has halted only if its signal's number plus 128 is the status" {
  var device = Device.new(Volume.new(Geometry { block_size: 4, block_count: 4 }), 9)
  halt: Status = each(11, 134, 139)
  driver = Program { ..driver_that_says("{offered}{offered}{ending(0)}"), halt }
  how = "was killed by signal 11"
  expect run(driver, [:mount], edit device)?.stop
    == if halt == 139 { Stop.halt(how) } else { Stop.crash(how) }
}

test "a script gets no batch if the adapter could cut one of its right listings" {
  var device = Device.new(Volume.new(Geometry { block_size: 4, block_count: 4 }), 9)
  driver = driver_that_says("{offered}{offered}{ending(0)}")
  expect run(driver, [:list("/", (1 << 20) - 1)], edit device) is not none
  expect run(driver, [:list("/", 1 << 20)], edit device) is none
}

// Reads the ending of a trial that had two operations and was allowed 9 steps.
fn stop_after(replies: List<Reply>, how: u32, steps: u64) -> Stop? {
  words = [u32(replies.size), how, 0].flat_map(word => copy word.le_bytes()[..])
  bytes = concat([words, steps.le_bytes(), [0xff; 8]])
  var payload = cursor.new(bytes)
  read_ending(edit payload, replies, 2, 9, none).transcript.stop
}

test "an overrun is believed only if the steps were spent, and a finish only if nothing is left" {
  expect stop_after([:done], overrun_code, 9) == :overrun
  expect stop_after([:done], overrun_code, each(8, 10)) fails Unusable {}
  expect stop_after([:done, :done], finished_code, 9) is none
  expect stop_after([:error(:damaged)], finished_code, 1) is none
  expect stop_after([:done, :done], finished_code, 10) fails Unusable {}
  expect stop_after([:done], finished_code, 1) fails Unusable {}
}

fn success(size: u32, from: u32, piece: [u8], usual: Reply) -> Reply {
  bytes = concat([size.le_bytes(), from.le_bytes(), piece])
  var payload = cursor.new(bytes)
  read_reply('k', edit payload, :read("/A", 5), usual)
}

test "a reply is rebuilt from the piece that isn't as usual" {
  usual = Reply.contents([1, 2, 3])
  expect success(3, 1, [9], usual) == :contents([1, 9, 3])
  expect success(2, 2, [], usual) == :contents([1, 2])
  expect success(5, 3, [8, 9], usual) == :contents([1, 2, 3, 8, 9])
  expect success(1, 0, [7], :error(:missing)) == :contents([7])
  expect success(5, 3, [8], usual) fails Unusable {}
  expect success(6, 3, [7, 8, 9], usual) fails Unusable {}
}

test "the usual payload, which a mark stands for, reads as the usual reply" (payload: List<u8>) {
  operation: Operation = each(:list("/", 0), :read("/A", payload.size), :size("/A"), :mount)
  if operation is :size(_) and payload.size < 8 { return }
  usual = protocol.successful_reply(operation, payload)
  expect protocol.successful_reply(operation, protocol.payload_of(usual)) == usual
}

test "no payload makes the command panic" (bytes: List<u8>, size: u8, from: u8, usual: Reply) {
  var block = cursor.new(bytes), end = cursor.new(bytes)
  _ = read_block(edit block, size) catch _ { Block.filled(0, 0) }
  _ = success(size % 8, from % 8, bytes.first_items(4), usual) catch _ { :done }
  _ = read_ending(edit end, [], size, from, each(none, 134)) catch _ { return }
}
