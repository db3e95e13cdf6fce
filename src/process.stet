// A supplied driver's process, and the pipes to it. It's killed when this is dropped, along
// with any helpers that it started.
import exec
import net
import tasks
import ./meter { Stop }
import ./protocol { Header }

// `patience` is how long the driver may take to send its next message, and `halt` is how it ends on
// purpose.
pub data Program { command: Command, patience: Duration, shows_errors: Bool, halt: Status? = none }

// An exit code, or a signal's number plus 128.
pub type Status = Int where 1 <= it <= 255

pub data NotStarted { reason: Text }

pub const chunk_size = 1 << 15

pub type Process {
  child: exec.Child,
  input: net.ConnId,
  output: net.ConnId,
  pub readonly patience: Duration,
  pub readonly halt: Status?,
  received: List<u8> = [],
  used: Size = 0,            // How much of `received` has been handed out.
  is_partway: Bool = false,  // Some of the driver's current message has come.
}

pub fn Process.start(program: Program, settings: [exec.EnvVar] = []) -> Process {
  options = exec.Start {
    input: :pipe,
    output: :pipe,
    error: if program.shows_errors { :inherit } else { :discard },
    settings,
    input_permit: exec.any_input(),

    // Its helpers are killed as soon as it ends, even those that left its group. So its pipes
    // close.
    group: :tree(0s),

    // Hundreds of crashes mustn't leave hundreds of core files.
    limits: [exec.ResourceLimit { resource: :core, soft: 0, hard: 0 }],
  }

  child = match exec.start(program.command, options) {
    :started(started) => started
    :not_runnable => fail NotStarted { reason: "it's missing, or isn't a program" }
    :failed(error) => fail NotStarted { reason: "{error}" }
  }

  input = Exec.stream(child, :input) else panic("the input is a pipe")
  output = Exec.stream(child, :output) else panic("the output is a pipe")
  Process { child, input, output, patience: program.patience, halt: program.halt }
}

pub fn Process.kill(self) { _ = exec.stop(@child, :kill, 0s) }

pub fn Process.send(self, bytes: [u8]) {
  // If the driver has gone, the next read finds out how.
  sent = tasks.limit_waits(@patience, () => Net.write(@input, bytes))
  if sent is not :sent | :closed { fail Stop.hang }
}

// Starts on the driver's next message. The caller limits the wait.
pub fn Process.receive_header(edit self) -> Header fails Stop {
  @is_partway = @used < @received.size
  Header.decode(@receive(protocol.header_size))
}

// Returns more of the current message.
pub fn Process.receive(edit self, size: Size) -> edit [u8] fails Stop {
  if @received.size - @used < size {
    @received.remove_range(0, @used)
    @used = 0
  }

  while @received.size - @used < size {
    match Net.read(@output, edit @received, chunk_size) {
      :ok(_) => @is_partway = true
      :closed | :malformed => fail @cause_of_death()
      :timed_out | :canceled => fail Stop.hang
    }
  }

  @used += size
  @received[@used - size..@used]
}

fn Process.cause_of_death(self) -> Stop {
  // It's a halt just if the driver ended as the user said, between messages, and a crash otherwise.
  claim result is :halt(_) | :crash(_)
  claim any exec.wait_for_end returned end {
    (result is :halt(_))
      == (not @is_partway and match end {
        :exited(code) => @halt is some(status) and code == status
        :killed(signal) => @halt is some(status) and signal + 128 == status
        else => false
      })
  }

  stop = match exec.wait_for_end(@child) {
    :exited(code) => exited(code, @halt)
    :killed(signal) => killed(signal, @halt)
    :gone | :timed_out => Stop.crash("closed its output")
  }

  if @is_partway and stop is :halt(how) | :crash(how) {
    return :crash("left a message unfinished, and {how}")
  }

  stop
}

pub fn exited(code: Int, halt: Status?) -> Stop {
  how = "exited with code {code}"
  if halt == code { :halt(how) } else { :crash(how) }
}

pub fn killed(signal: Int, halt: Status?) -> Stop {
  how = "was killed by signal {signal}"
  if halt is some(status) and status - 128 == signal { :halt(how) } else { :crash(how) }
}
