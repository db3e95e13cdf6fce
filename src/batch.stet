// Hands a driver that's built with the C adapter a volume, a script and many trials at once. The
// adapter keeps the device, counts the steps and watches for hangs. If a driver doesn't offer this,
// or anything goes amiss, the caller runs what's left by the ordinary protocol.
//
// The messages are framed as that protocol's are, and only adapter.c speaks them. It answers the
// greeting with `q` if CORRUPT_BATCH is set, and sends another `q` when it has received those
// below. A payload's fields are u32s unless they're marked, with nothing between them.
//
//     tag  number  payload
//     P            the settings: allowance (u64), timeout_micros (u64), operation_count,
//                  trial_count, blank, returns_blocks
//                  Then each operation as in that protocol, and its usual reply if that's known.
//     b    block   a block that was ever written: gap_at, gap_size, fill, then the bytes kept
//     t            nothing. It starts a trial.
//     p    block   one of that trial's patches: offset, then the new bytes
//     T            nothing. It ends the batch.
//
// It then sends these for each trial, and the trials may come in any order:
//
//     k    operation  a success that isn't the usual reply: size, from, then a piece of its payload
//     e    operation  an error that isn't the usual reply: code
//     b    block      a block that changed, as above, if `returns_blocks` is set
//     t    trial      the trial's end: reply_count, ending, detail, steps (u64),
//                     first_stray_block (i64, which is -1 for none)
import cursor
import exec
import ./bench { Bench, Trial }
import ./block { Block }
import ./damage { Patch }
import ./device { Device }
import ./meter { Meter }
import ./operations { Operation, Reply, Stop, Transcript }
import ./process { Process, chunk_size }
import ./program { Program, Status }
import ./protocol { Header, put_header }
import ./verdict { Outcome }
import ./volume { Geometry, Volume }

// Older adapters get no batches. The one that offered 0x6261_7401 let one trial reach another, and
// the next ignored the limit on the stack.
const offer = Header { tag: 'q', number: 0x6261_7403, size: 0 }

// The bytes that a payload's fields take, before any bytes of a block, a patch or a reply.
const settings_size = 2 * 8 + 4 * 4
const block_fields_size = 3 * 4
const patch_fields_size = 4

// How a trial ended. The `detail` that comes with it is an exit code or a signal's number.
type Ending = finished | overrun | hang | exited | killed

table ending_of(code: u32) -> Ending? {
  0    => :finished
  1    => :overrun
  2    => :hang
  3    => :exited
  4    => :killed
  else => none
}

// A driver of some other kind, one whose adapter was damaged by its file system, or a script that's
// too much for the adapter.
data Unusable {}

// Runs the script once, on a device that has taken no steps. Returns none if that didn't work.
pub fn run(program: Program, script: [Operation], edit device: Device) -> Transcript? {
  claim if result is some(transcript) { not transcript.replies.has(:as_expected) }

  {
    var batch = Batch.start(
      program,
      device.volume.geometry,
      device.meter.allowance,
      script,
      trial_count: 1,
      returns_blocks: true,
    )

    for operation in script {
      protocol.put_request(edit batch.unsent, operation)
      batch.send_if_full()
    }

    batch.add_blocks(device.volume)
    batch.add_trial([])
    batch.begin()

    var volume = device.volume
    (_, outcome) =
      batch.receive_trial(script, _ => none, (number, block) => volume.write_block(number, block))
    if outcome.transcript.replies.has(:as_expected) { fail Unusable {} }  // None was given.
    meter = Meter.after(device.meter.allowance, outcome.steps, outcome.first_stray_block)
    device = Device { volume, meter }
    outcome.transcript
  } catch _ {
    return none
  }
}

// Calls `finish` once for each trial that it could run, and returns the others.
pub fn run_trials(
  program: Program,
  bench: Bench,
  trials: [Trial],
  finish: fn(Trial, Outcome),
) -> List<Trial> {
  proved require every trial in trials { bench.is_real(trial) }
  claim every trial in result { trials.has(trial) }

  // The adapter gets the clean volume and the bench's allowance, and each trial's own patches.
  claim before Batch.add_blocks(batch, volume) {
    identical(volume, bench.clean) and batch.allowance == bench.allowance
  }

  claim before Batch.add_trial(_, patches) {
    last Bench.patches(_, trial) returned made
      and made == patches
      and trials.get(Batch.add_trial.calls.size) == trial
  }

  var is_finished = List.filled(trials.size, false)
  {
    var batch = Batch.start(
      program,
      bench.clean.geometry,
      bench.allowance,
      bench.script,
      trials.size,
      returns_blocks: false,
    )

    for index, operation in bench.script {
      protocol.put_request(edit batch.unsent, operation)
      protocol.put_reply(edit batch.unsent, bench.usual_reply(index))
      batch.send_if_full()
    }

    batch.add_blocks(bench.clean)
    for trial in trials { batch.add_trial(bench.patches(trial)) }
    batch.begin()

    for _ in trials {
      (position, outcome) =
        batch.receive_trial(bench.script, index => bench.usual_reply(index), (_, _) => {})
      if is_finished.get(position) != false { fail Unusable {} }
      is_finished[position] = true
      finish(trials[position], outcome)
    }
  } catch _ {}

  var left = List<Trial>()
  for position, trial in trials {
    if not is_finished[position] { left.push(trial) }
  }

  left
}

// Finds out without showing what the driver prints.
pub fn is_offered(program: Program, geometry: Geometry) -> Bool {
  driver = start_offering(Program { ..program, shows_errors: false }, geometry) catch _ {
    return false
  }

  driver.kill()
  true
}

fn start_offering(program: Program, geometry: Geometry) -> Process {
  var driver = Process.start(program, [
    exec.EnvVar { name: "CORRUPT_BATCH", value: "1" },

    // Otherwise every trial would look up each library function that it calls.
    exec.EnvVar { name: "LD_BIND_NOW", value: "1" },
  ])

  // The request makes any other driver say something, so that there's no need to wait for it.
  driver.send(protocol.greeting(geometry) + protocol.request(:format))
  expect_offer(edit driver)
  driver
}

fn expect_offer(edit driver: Process) {
  if driver.receive_header(driver.patience) != offer { fail Unusable {} }
}

type Batch { driver: Process, geometry: Geometry, allowance: Size, unsent: List<u8> = [] }

fn Batch.start(
  program: Program,
  geometry: Geometry,
  allowance: Size,
  script: [Operation],
  trial_count: Size,
  returns_blocks: Bool,
) -> Batch {
  // The adapter would cut a listing that's right, or cut a wrong one so that it looks right.
  if script.any(each => each is :list(_, longest) and longest >= protocol.kept_listing_size) {
    fail Unusable {}
  }

  var batch = Batch { driver: start_offering(program, geometry), geometry, allowance }
  put_header(edit batch.unsent, 'P', 0, settings_size)
  batch.unsent.put_le64(u64(allowance))
  batch.unsent.put_le64(u64(program.patience.micros()))
  for number in [script.size, trial_count, Int(geometry.blank), Int(returns_blocks)] {
    batch.unsent.put_le32(u32(number))
  }

  batch
}

fn Batch.send_if_full(edit self) {
  if @unsent.size < chunk_size / 2 { return }
  @driver.send(@unsent)
  @unsent.clear()
}

fn Batch.add_blocks(edit self, volume: Volume) {
  volume.for_each_block((number, block) => {
    put_header(edit @unsent, 'b', number, block_fields_size + block.kept.size)
    for part in [block.gap_at, block.gap_size, Int(block.fill)] { @unsent.put_le32(u32(part)) }
    @unsent.extend(block.kept)
    @send_if_full()
  })
}

fn Batch.add_trial(edit self, patches: [Patch]) {
  put_header(edit @unsent, 't')
  for patch in patches {
    put_header(edit @unsent, 'p', patch.block, patch_fields_size + patch.bytes.size)
    @unsent.put_le32(u32(patch.offset))
    @unsent.extend(patch.bytes)
  }

  @send_if_full()
}

// Once the adapter has confirmed the batch, it's the one that limits each wait.
fn Batch.begin(edit self) {
  put_header(edit @unsent, 'T')
  @driver.send(@unsent.take())
  expect_offer(edit @driver)
}

// Returns the trial's position in the batch too. `keep_block` gets each block that's returned.
fn Batch.receive_trial(
  edit self,
  script: [Operation],
  usual_reply: fn(Size) -> read Reply?,
  keep_block: fn(Size, take Block),
) -> (Size, Outcome) {
  var replies = List<Reply>()
  replies.reserve_exact(script.size)
  loop {
    header = @driver.receive_header(forever)
    number = Int(header.number)
    var payload = cursor.new(@driver.receive(header.size))
    match header.tag {
      'b' if number < @geometry.block_count =>
        keep_block(number, read_block(edit payload, @geometry.block_size))
      'k' | 'e' if replies.size <= number < script.size => {
        replies.grow_to(number, :as_expected)
        replies.push(read_reply(header.tag, edit payload, script[number], usual_reply(number)))
      }
      't' => return (
        number,
        read_ending(edit payload, replies, script.size, @allowance, @driver.halt),
      )
      else => fail Unusable {}
    }
  }
}

fn read_block(edit payload: cursor.Cursor, block_size: Size) -> Block {
  claim if succeeds { result.size() == block_size }

  (gap_at, gap_size, fill) = (payload.le32(), payload.le32(), payload.le32())
  if gap_at > payload.rest.size or payload.rest.size + gap_size != block_size { fail Unusable {} }
  Block { kept: payload.rest, gap_at, gap_size, fill: u8.of(fill) else fail Unusable {} }
}

fn read_reply(
  tag: u8,
  edit payload: cursor.Cursor,
  operation: Operation,
  usual: read Reply?,
) -> Reply {
  claim if succeeds {
    result is not :as_expected and (result is :error(_)) == (tag == 'e')
  }

  if tag == 'e' { return :error(protocol.error_kind(payload.le32())) }

  (size, from) = (payload.le32(), payload.le32())
  if Header { tag, number: 0, size }.size_to_keep(operation, 0) != size { fail Unusable {} }
  known = if usual is some(reply) { protocol.payload_of(reply) } else { [] }
  protocol.successful_reply(operation, rebuild(known, size, from, payload.rest))
}

// A success comes as its size, and one piece of its payload. The rest is as in the usual payload.
fn rebuild(take usual: List<u8>, size: Size, from: Size, piece: [u8]) -> List<u8> {
  // Whichever piece the adapter cuts from what the driver gave, this gives just that.
  claim every given: List<u8> {
    if given.size == size and is_enough(piece, from, given, old usual) {
      succeeds and result == given
    }
  }

  // Each byte came from the piece or the usual payload, so none is made up.
  claim if succeeds {
    result.size == size and is_enough(piece, from, result, old usual)
  }

  to = from + piece.size
  prove every given: List<u8> {
    if given.size == size and is_enough(piece, from, given, usual) {
      (from == 0 or usual.get(from - 1) == given[from - 1])
        and (to == size or usual.get(size - 1) == given[size - 1])
    }
  }

  if from > usual.size or to > size or (size > usual.size and to < size) { fail Unusable {} }

  usual.grow_to(size, 0)
  usual.truncate(size)
  usual[from..to].copy_from(piece)
  usual
}

// Whether the piece is part of `given`, and all that's outside it is the same as in `usual`.
spec fn is_enough(piece: [u8], from: Size, given: [u8], usual: [u8]) -> Bool {
  from + piece.size <= given.size and every at, byte in given {
    if from <= at < from + piece.size { piece[at - from] == byte } else { usual.get(at) == byte }
  }
}

fn read_ending(
  edit payload: cursor.Cursor,
  take replies: List<Reply>,
  script_size: Size,
  allowance: Size,
  halt: Status?,
) -> Outcome {
  claim if succeeds {
    result.steps <= allowance and result.transcript.replies.size <= script_size
  }

  // If the adapter says that it stopped a trial for its steps, that trial is an overrun.
  claim if succeeds {
    (result.transcript.stop is some(:overrun))
      == (stated_ending(old payload.rest) is some(:overrun)
        and result.transcript.replies.size < script_size)
  }

  // If it says that the driver died, that's a halt just if it ended as the user said, and a crash
  // otherwise.
  claim if succeeds and result.transcript.replies.size < script_size {
    stated_ending(old payload.rest) is some(how)
      and stated_detail(old payload.rest) is some(number)
      and (result.transcript.stop is some(:halt(_) | :crash(_))) == (how is :exited | :killed)
      and (result.transcript.stop is some(:halt(_)))
        == (halt is some(status)
          and ((how is :exited and number == status)
            or (how is :killed and number + 128 == status)))
  }

  // A trial that was cut short never passes for a finished one.
  claim if succeeds and result.transcript.stop is none {
    result.transcript.replies.size == script_size
      or result.transcript.replies.last() is some(:error(_))
  }

  (reply_count, code, detail) = (payload.le32(), payload.le32(), payload.le32())
  (steps, stray) = (payload.le64(), payload.le64())
  if not (replies.size <= reply_count <= script_size) or steps > u64(allowance) { fail Unusable {} }
  replies.grow_to(reply_count, :as_expected)

  ending = ending_of(code) else fail Unusable {}
  stop: Stop? = match ending {
    :finished if reply_count == script_size or replies.last() is some(:error(_)) => none
    :overrun if steps == u64(allowance) => :overrun
    :hang => :hang
    :exited => process.stop_for(:exited(detail), halt)
    :killed => process.stop_for(:killed(detail), halt)
    :finished | :overrun => fail Unusable {}
  }

  // What a driver does after its last reply doesn't count.
  transcript = Transcript { replies, stop: if reply_count < script_size { stop } else { none } }
  Outcome {
    transcript,
    steps: Int(steps),
    first_stray_block: u32.of(stray).map(block => Int(block)),
  }
}

// What the payload of a trial's end says, without the code that reads it. The ending is the second
// u32, numbered as in adapter.c, and the detail is the third.
spec fn stated_ending(payload: [u8]) -> Ending? {
  match try payload.le32(4) {
    0 => :finished
    1 => :overrun
    2 => :hang
    3 => :exited
    4 => :killed
    else => none
  }
}

spec fn stated_detail(payload: [u8]) -> u32? { payload.le32(8) }
