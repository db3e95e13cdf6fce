// What a driver is asked to do, and what it answers.

// A path starts with a slash, and the root folder is "/".
pub type Operation =
  | format
  | mount
  | unmount
  | make_folder(path: Text)
  | create(path: Text, contents: List<u8>)
  | write(path: Text, at: Size, contents: List<u8>)  // `at` is at most what the size should be.
  | remove(path: Text)  // Only files are removed.
  | list(path: Text, longest: Size)  // No right listing has more bytes. The driver isn't told.
  | size(path: Text)
  | read(path: Text, limit: Size)  // Reads up to `limit` bytes, from the start.

Operation is Shown {
  fn text(self) -> Text {
    match self {
      :format => "format"
      :mount => "mount"
      :unmount => "unmount"
      :make_folder(path) => "make folder {path}"
      :create(path, _) => "create {path}"
      :write(path, _, _) => "write {path}"
      :remove(path) => "remove {path}"
      :list(path, _) => "list {path}"
      :size(path) => "size {path}"
      :read(path, _) => "read {path}"
    }
  }
}

pub fn Operation.changed_path(self) -> Str? {
  // A failed change can excuse a later answer, so nothing else may pass for one.
  claim if result is some(changed) {
    self is :make_folder(path) | :create(path, _) | :write(path, _, _) | :remove(path)
      and path == changed
  }

  match self {
    :make_folder(path) | :create(path, _) | :write(path, _, _) | :remove(path) => path
    :format | :mount | :unmount | :list(_, _) | :size(_) | :read(_, _) => none
  }
}

pub fn Operation.asked_path(self) -> Str? {
  claim if result is some(asked) {
    self is :list(path, _) | :size(path) | :read(path, _) and path == asked
  }

  if self is :list(path, _) | :size(path) | :read(path, _) { path } else { none }
}

// Returns a path's folder, and its name there.
pub fn split_path(path: Str) -> (Str, Str) {
  (folder, name) = path.cut_last('/')
  (if folder.is_empty() { "/" } else { folder }, name else panic("a path starts with a slash"))
}

expect split_path("/A") == ("/", "A")
expect split_path("/A/B/C") == ("/A/B", "C")

pub table ErrorKind | message: Str {
  damaged           | "the volume is damaged"
  missing           | "no such file or folder"
  full              | "no space left"
  other             | "some other error"
}

// A damaged name needn't be text.
pub type Name = List<u8>

pub type Reply =
  | done
  | names(List<Name>)  // In any order.
  | size(u64)
  | contents(List<u8>)
  | error(ErrorKind)
  | as_expected  // The reply of the clean run, which was right, so it isn't spelled out again.

// Why a driver didn't finish its operations.
pub type Stop =
  | overrun      // It went past its step allowance.
  | hang         // It neither answered nor took a step in time.
  | crash(Text)  // It died or broke the protocol, as the text says.
  | halt(Text)   // It died in the way that the user said it does on purpose.

// A driver's replies to a list of operations. There are fewer replies than operations if it was
// stopped, or if it refused to mount.
pub data Transcript { replies: List<Reply>, stop: Stop? = none }

pub fn record(operations: [Operation], perform: fn(Operation) -> Reply fails Stop) -> Transcript {
  claim result.replies.size <= operations.size
  claim if result.stop is not none { result.replies.size < operations.size }

  var replies = List<Reply>()
  replies.reserve_exact(operations.size)
  for operation in operations {
    reply = perform(operation) catch stop { return Transcript { replies, stop } }
    is_refused = operation is :mount and reply is :error(_)
    replies.push(reply)
    if is_refused { break }
  }

  Transcript { replies }
}

test "nothing is asked of a driver that refused to mount" {
  transcript = record([:mount, :list("/", 0)], _ => :error(:damaged))
  expect transcript == Transcript { replies: [:error(:damaged)] }
}

test "a stop ends the transcript, and keeps the replies before it" {
  transcript = record([:mount, :list("/", 0), :unmount], operation => {
    if operation is :list(_, _) { fail Stop.overrun }
    :done
  })

  expect transcript == Transcript { replies: [:done], stop: :overrun }
}
