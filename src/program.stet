// Runs a supplied driver as a child process. Each run gets a new one, so that nothing in a driver's
// memory reaches the next trial.
import exec
import net
import tasks
import ./device { Device, Stop }
import ./operations { Operation, Reply, Transcript }
import ./protocol { Header }

// `patience` is how long the driver may take to send its next message.
pub data Program { command: Command, patience: Duration, shows_errors: Bool }

pub data NotStarted { reason: Text }

const chunk_size = 1 << 16

pub fn Program.run(self, script: [Operation], edit device: Device) -> Transcript {
  var process = @start()
  transcript = operations.record(script, operation => process.perform(operation, edit device))
  _ = exec.stop(process.child, :kill, 0s)
  transcript
}

type Process {
  child: exec.Child,
  input: net.ConnId,
  output: net.ConnId,
  patience: Duration,
  is_greeted: Bool = false,
  received: List<u8> = [],
}

fn Program.start(self) -> Process {
  options = exec.Start {
    input: :pipe,
    output: :pipe,
    error: if @shows_errors { :inherit } else { :discard },
    group: :new_group,
    input_permit: exec.any_input(),

    // Hundreds of crashes mustn't leave hundreds of core files.
    limits: [exec.ResourceLimit { resource: :core, soft: 0, hard: 0 }],
  }

  child = match exec.start(@command, options) {
    :started(started) => started
    :not_runnable => fail NotStarted { reason: "it's missing, or isn't a program" }
    :failed(error) => fail NotStarted { reason: "{error}" }
  }

  input = Exec.stream(child, :input) else panic("the input is a pipe")
  output = Exec.stream(child, :output) else panic("the output is a pipe")
  Process { child, input, output, patience: @patience }
}

fn Process.perform(edit self, operation: Operation, edit device: Device) -> Reply {
  if not @is_greeted { @send(protocol.greeting(device.volume.geometry)) }
  @is_greeted = true
  @send(protocol.request(operation))

  block_size = device.volume.geometry.block_size
  loop {
    (header, payload) = tasks.limit_waits(@patience, () => @receive_message(operation, block_size))
    match protocol.handle(header, payload, operation, edit device) {
      :listen => {}
      :send(answer) => @send(answer)
      :finish(reply) => return reply
    }
  }
}

fn Process.send(self, bytes: [u8]) {
  // If the driver has gone, the next read finds out how.
  sent = tasks.limit_waits(@patience, () => Net.write(@input, bytes))
  if sent is not :sent | :closed { fail Stop.hang }
}

fn Process.receive_message(
  edit self,
  operation: Operation,
  block_size: Size,
) -> (Header, List<u8>) {
  header = Header.decode(@receive(protocol.header_size))
  payload = @receive(header.size_to_keep(operation, block_size))
  for at in payload.size..Int(header.size) by chunk_size {
    _ = @receive(min(chunk_size, header.size - at))
  }

  (header, payload)
}

fn Process.receive(edit self, size: Size) -> List<u8> {
  while @received.size < size {
    match Net.read(@output, edit @received, chunk_size) {
      :ok(_) => {}
      :closed | :malformed => fail Stop.crash(@cause_of_death())
      :timed_out | :canceled => fail Stop.hang
    }
  }

  bytes = copy @received[..size]
  @received.remove_range(0, size)
  bytes
}

fn Process.cause_of_death(self) -> Text {
  match exec.wait_for_end(@child) {
    :exited(code) => "exited with code {code}"
    :killed(signal) => "was killed by signal {signal}"
    :gone | :timed_out => "closed its output"
  }
}
