import ./volume { Volume }

// Handles one message from a driver, on a device with 2 blocks of 3 bytes.
fn handled(bytes: [u8], operation: Operation = :mount) -> Next {
  var device = Device.new(Volume.new(Geometry { block_size: 3, block_count: 2, blank: 7 }), 10)
  header = Header.decode(bytes[..header_size])
  handle(header, bytes[header_size..][..header.size_to_keep(operation, 3)], operation, edit device)
}

expect request(:write("/A", 258, [9])) == ['W', 2, 1, 0, 0, 4, 0, 0, 0, '/', 'A', 0, 9]

test "block requests are answered" {
  expect handled(message('r', 1)) == :send(message('B', 0, [7, 7, 7]))
  expect handled(message('r', 2)) == :send(message('N'))
  expect handled(message('w', 1, [1, 2, 3])) == :send(message('B'))
  expect handled(message('w', 2, [1, 2, 3])) == :send(message('N'))
  expect handled(message('s', 10)) == :listen
  expect handled(message('s', 11)) fails :overrun
}

test "a reply is read as its operation's" {
  expect handled(message('k')) == :finish(:done)
  expect handled(message('e', 1)) == :finish(:error(:damaged))
  expect handled(message('e', 99)) == :finish(:error(:other))
  expect handled(message('k', 0, u64(5).le_bytes()), :size("/A")) == :finish(:size(5))
  expect handled(message('k', 0, [1, 2, 3]), :read("/A", 2)) == :finish(:contents([1, 2]))
  expect handled(message('k'), :list("/", 0)) == :finish(:names([]))
  expect handled(message('k', 0, ['A', 0, 0]), :list("/", 0)) == :finish(:names([['A'], []]))
}

test "anything else is a crash" {
  bytes = each(
    message('?'),
    message('s', 0),
    message('w', 0, [1]),
    message('k', 0, [1]),
    copy "error: oops".bytes,
  )
  expect handled(bytes) fails :crash(_)
}

test "no message makes the command panic" (number: u32, payload: List<u8>, operation: Operation) {
  for tag in "rwske?".bytes {
    _ = handled(message(tag, number, payload), operation) catch _ { :listen }
  }
}

test "a reply reads back as it was written" {
  (operation, reply): (Operation, Reply) = each(
    (:mount, :done),
    (:mount, :error(each(ErrorKind.all))),
    (:size("/A"), :size(1 << 40)),
    (:read("/A", 9), :contents([1, 0, 2])),
    (:list("/", 0), :names([['A'], ['B', 'C']])),
  )

  var bytes = List<u8>()
  put_reply(edit bytes, reply)
  expect handled(bytes, operation) == :finish(reply)
}

test "a listing is only cut where it's already too long to be right" (longest: u32, size: u32) {
  kept = Header { tag: 'k', number: 0, size }.size_to_keep(:list("/", longest), 3)
  expect kept == size or kept > longest
}
