// A supplied driver's process, and the pipes to it. It's killed when this is dropped, along
// with any helpers that it started.
import exec
import net
import tasks
import ./operations { Stop }
import ./program { Program, Status }
import ./protocol { Header }

pub data NotStarted { reason: Text }

pub const chunk_size = 1 << 15

pub type Process {
  child: exec.Child,
  input: net.ConnId,
  output: net.ConnId,
  pub readonly patience: Duration,
  pub readonly halt: Status?,
  received: List<u8> = [],
  used: Size = 0,            // How much of `received` has been handed out.
  is_partway: Bool = false,  // Some of the driver's current message has come.
  time_left: Duration = 0s,  // For the message that's being sent or received.
  has_ended: Bool = false,   // As of the last wait. What it sent may still be unread.
}

pub fn Process.start(program: Program, settings: [exec.EnvVar] = []) -> Process {
  options = exec.Start {
    input: :pipe,
    output: :pipe,
    error: if program.shows_errors { :inherit } else { :discard },
    settings,
    input_permit: exec.any_input(),

    // Its helpers are killed as soon as it ends, even those that left its group. So its pipes
    // close.
    group: :tree(0s),

    // Hundreds of crashes mustn't leave hundreds of core files.
    limits: [exec.ResourceLimit { resource: :core, soft: 0, hard: 0 }],
  }

  child = match exec.start(program.command, options) {
    :started(started) => started
    :not_runnable => fail NotStarted { reason: "it's missing, or isn't a program" }
    :failed(error) => fail NotStarted { reason: "{error}" }
  }

  input = Exec.stream(child, :input) else panic("the input is a pipe")
  output = Exec.stream(child, :output) else panic("the output is a pipe")
  Process { child, input, output, patience: program.patience, halt: program.halt }
}

pub fn Process.kill(self) { _ = exec.stop(@child, :kill, 0s) }

pub fn Process.send(edit self, bytes: [u8]) fails Stop {
  claim if fails :hang { @has_stalled() }

  @time_left = @patience
  var sent = 0

  // If the driver has gone, the next read finds out how.
  while sent < bytes.size and not @has_ended {
    :sent(count) = Net.write_some(@input, bytes[sent..]) else return
    sent += count
    if count == 0 { @wait(:room) }
  }
}

// Starts on the driver's next message, all of which has to come within `limit`.
pub fn Process.receive_header(edit self, limit: Duration) -> Header fails Stop {
  @time_left = limit
  @is_partway = @used < @received.size
  Header.decode(@receive(protocol.header_size))
}

// Returns more of the current message.
pub fn Process.receive(edit self, size: Size) -> edit [u8] fails Stop {
  if @received.size - @used < size { @refill(size) }
  @used += size
  @received[@used - size..@used]
}

fn Process.refill(edit self, size: Size) {
  claim if fails :hang { @has_stalled() }

  @received.remove_range(0, @used)
  @used = 0
  while @received.size < size {
    match Net.read_some(@output, edit @received, chunk_size) {
      :ok(0) if not @has_ended => @wait(:bytes)
      :ok(0) | :closed | :broken => fail @cause_of_death()
      :ok(_) => @is_partway = true
    }
  }
}

// Whether the driver's time has run out, and it was alive when that happened.
spec fn Process.has_stalled(self) -> Bool { @time_left <= 0s and not @has_ended }

type Awaited = room | bytes | end

// A deadline would pass while the command is suspended. So time is counted in waits of at most a
// tick.
const tick = 10ms

// A wait that takes longer than this is late, and the command may have been suspended in it.
const longest_timely_wait = tick * 2

// A late wait counts for something, so that a hang ends even on a machine where all are late.
const late_wait_cost = 1ms

// Waits a little, or fails if the time has run out. The caller has to look again.
fn Process.wait(edit self, awaited: Awaited) {
  // However long the command is suspended, the driver loses little of its time.
  claim @time_left >= old @time_left - longest_timely_wait

  if @time_left <= 0s { fail Stop.hang }
  if tasks.is_canceled() { fail Stop.crash("was canceled") }  // The command is giving up.

  start = Clock.monotonic()
  tasks.limit_waits(min(tick, @time_left), () => match awaited {
    :room => _ = Net.wait_for_any([], [@input])
    :bytes => _ = Net.wait_for_any([@output], [])
    :end => _ = Exec.wait_without_reaping(@child)
  })

  taken = Clock.monotonic() - start
  @time_left -= if taken <= longest_timely_wait { taken } else { late_wait_cost }
  @has_ended = Exec.has_ended(@child)
}

fn Process.cause_of_death(edit self) -> Stop {
  // It's a halt just if the driver ended as the user said, between messages, and a crash otherwise.
  claim result is :halt(_) | :crash(_)
  claim if result is :halt(_) { @has_ended }
  claim if @has_ended {
    any exec.wait_for_end returned end {
      (result is :halt(_))
        == (not @is_partway and match end {
          :exited(code) => @halt is some(status) and code == status
          :killed(signal) => @halt is some(status) and signal + 128 == status
          else => false
        })
    }
  }

  while not @has_ended {
    @wait(:end) catch _ { break }
  }

  end: exec.StopResult = if @has_ended { exec.wait_for_end(@child) } else { :timed_out }
  if @is_partway {
    return :crash("left a message unfinished, and {words_for(end)}")
  }

  stop_for(end, @halt)
}

// Says whether a driver that ended like this, between messages, has halted or crashed.
pub fn stop_for(end: exec.StopResult, halt: Status?) -> Stop {
  is_halt = halt is some(status) and match end {
    :exited(code) => code == status
    :killed(signal) => signal == status - 128
    :gone | :timed_out => false
  }

  if is_halt { :halt(words_for(end)) } else { :crash(words_for(end)) }
}

fn words_for(end: exec.StopResult) -> Text {
  match end {
    :exited(code) => "exited with code {code}"
    :killed(signal) => "was killed by signal {signal}"
    :gone | :timed_out => "closed its output"
  }
}
