// The messages between the command and a driver program, which DRIVERS.md describes.
import ./device { Device }
import ./operations { ErrorKind, Name, Operation, Reply, Stop }
import ./volume { Geometry }

pub const header_size = 9

// A driver's message starts with this, and `size` bytes follow.
pub data Header { tag: u8, number: u32, size: u32 }

pub fn Header.decode(bytes: [u8]) -> Header {
  require bytes.size == header_size

  Header { tag: bytes[0], number: bytes.load_le32(1), size: bytes.load_le32(5) }
}

pub fn put_header(edit out: List<u8>, tag: u8, number: Size = 0, size: Size = 0) {
  out.push(tag)
  out.put_le32(u32(number))
  out.put_le32(u32(size))
}

fn message(tag: u8, number: Size = 0, payload: [u8] = []) -> List<u8> {
  var bytes = List<u8>()
  bytes.reserve_exact(header_size + payload.size)
  put_header(edit bytes, tag, number, payload.size)
  bytes.extend(payload)
  bytes
}

pub fn greeting(geometry: Geometry) -> List<u8> {
  message('G', geometry.block_count, u32(geometry.block_size).le_bytes())
}

pub fn request(operation: Operation) -> List<u8> {
  var bytes = List<u8>()
  put_request(edit bytes, operation)
  bytes
}

pub fn put_request(edit out: List<u8>, operation: Operation) {
  match operation {
    :format => put_header(edit out, 'F')
    :mount => put_header(edit out, 'M')
    :unmount => put_header(edit out, 'U')
    :make_folder(path) => put_with_path(edit out, 'D', path)
    :create(path, contents) => put_with_path(edit out, 'C', path, 0, contents)
    :write(path, at, contents) => put_with_path(edit out, 'W', path, at, contents)
    :remove(path) => put_with_path(edit out, 'X', path)
    :list(path, _) => put_with_path(edit out, 'L', path)
    :size(path) => put_with_path(edit out, 'S', path)
    :read(path, limit) => put_with_path(edit out, 'R', path, limit)
  }
}

fn put_with_path(edit out: List<u8>, tag: u8, path: Str, number: Size = 0, contents: [u8] = []) {
  put_header(edit out, tag, number, path.size + 1 + contents.size)
  out.extend(path)
  out.push(0)
  out.extend(contents)
}

// Writes a reply as a driver would.
pub fn put_reply(edit out: List<u8>, reply: Reply) {
  if reply is :error(kind) { return put_header(edit out, 'e', Int(kind) + 1) }
  if reply is :contents(bytes) { return put_success(edit out, bytes) }
  put_success(edit out, payload_of(reply))
}

fn put_success(edit out: List<u8>, payload: [u8]) {
  put_header(edit out, 'k', 0, payload.size)
  out.extend(payload)
}

pub fn payload_of(reply: Reply) -> List<u8> {
  match reply {
    :contents(bytes) => bytes
    :size(size) => copy size.le_bytes()[..]
    :names(names) => names.flat_map(name => concat([name, [0]]))
    :done | :error(_) | :as_expected => []
  }
}

// At least this much of a listing is kept, and in a batch the C adapter keeps no more.
pub const kept_listing_size = 1 << 20

// Returns how much of the payload is needed to grade it. The rest is skipped, so that a driver
// which believes a huge size can't use up the command's memory.
pub fn Header.size_to_keep(self, operation: Operation, block_size: Size) -> Size {
  claim if succeeds { result <= @size }

  right_size = match (@tag, operation) {
    ('k', :read(_, limit)) => return min(Int(@size), limit)

    // A listing that's cut is still too long to be right.
    ('k', :list(_, longest)) => return min(Int(@size), max(longest + 1, kept_listing_size))
    ('k', :size(_)) => 8
    ('w', _) => block_size
    else => 0
  }

  if @size != right_size { fail @breach() }
  right_size
}

fn Header.breach(self) -> Stop {
  :crash("broke the protocol, with tag 0x{@tag.hex(2)}, number {@number} and size {@size}")
}

// What to do after a driver's message.
pub type Next = listen | send(List<u8>) | finish(Reply)

pub fn handle(
  header: Header,
  take payload: List<u8>,
  operation: Operation,
  edit device: Device,
) -> Next {
  // Every message but the reply costs a step, so no driver can keep talking forever.
  claim if succeeds {
    result is :finish(_) or device.meter.steps > (old device).meter.steps
  }

  match header.tag {
    'r' => {
      block = device.read(header.number) else return :send(message('N'))
      :send(message('B', 0, block))
    }
    'w' => :send(message(if device.write(header.number, payload) { 'B' } else { 'N' }))
    's' if header.number > 0 => {
      device.meter.spend(header.number)
      :listen
    }
    'k' => :finish(successful_reply(operation, payload))
    'e' => :finish(:error(error_kind(header.number)))
    else => fail header.breach()
  }
}

pub table error_kind(code: u32) -> ErrorKind {
  1    => :damaged
  2    => :missing
  3    => :full
  else => :other
}

pub fn successful_reply(operation: Operation, take payload: List<u8>) -> Reply {
  match operation {
    :read(_, _) => :contents(payload)
    :size(_) => :size(payload.load_le64(0))
    :list(_, _) => :names(names_in(payload))
    else => :done
  }
}

fn names_in(listing: [u8]) -> List<Name> {
  if listing.is_empty() { return [] }
  joined = listing.strip_suffix([0]) else listing
  joined.split(0).map(name => copy name)
}
