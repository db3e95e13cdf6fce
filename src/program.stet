// A supplied driver, and how to run it by the protocol in DRIVERS.md.
import ./device { Device }
import ./operations { Operation, Reply, Transcript }
import ./process { Process, chunk_size }
import ./protocol { Header }

// `patience` is how long the driver may take to send its next message, and `halt` is how it ends on
// purpose.
pub data Program { command: Command, patience: Duration, shows_errors: Bool, halt: Status? = none }

// An exit code, or a signal's number plus 128.
pub type Status = Int where 1 <= it <= 255

// Each run gets a new process, so that nothing in a driver's memory reaches the next trial.
pub fn run(program: Program, script: [Operation], edit device: Device) -> Transcript {
  require not device.meter.is_exceeded

  // If the meter refuses a step, the transcript ends in an overrun, and it doesn't otherwise.
  claim if succeeds { (result.stop is some(:overrun)) == device.meter.is_exceeded }

  var driver = Process.start(program), is_greeted = false
  transcript = operations.record(script, operation => {
    // Sending can fail with a Stop, and a transcript puts each of those in an operation. So the
    // greeting counts as part of the first.
    if not is_greeted { driver.send(protocol.greeting(device.volume.geometry)) }
    is_greeted = true
    perform(edit driver, operation, edit device)
  })

  driver.kill()
  transcript
}

fn perform(edit driver: Process, operation: Operation, edit device: Device) -> Reply {
  driver.send(protocol.request(operation))

  block_size = device.volume.geometry.block_size
  loop {
    (header, payload) = receive_message(edit driver, operation, block_size)
    match protocol.handle(header, payload, operation, edit device) {
      :listen => {}
      :send(answer) => driver.send(answer)
      :finish(reply) => return reply
    }
  }
}

fn receive_message(
  edit driver: Process,
  operation: Operation,
  block_size: Size,
) -> (Header, List<u8>) {
  header = driver.receive_header(driver.patience)
  payload = copy driver.receive(header.size_to_keep(operation, block_size))
  for at in payload.size..Int(header.size) by chunk_size {
    _ = driver.receive(min(chunk_size, header.size - at))
  }

  (header, payload)
}
