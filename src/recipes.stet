// Recipes for volumes, and how to read the user's own from the file that README.md describes.
import scan { Scanner }
import ./operations { Operation, split_path }
import ./samples { Sample }

// `setup` builds the clean volume, and a trial makes the `changes` to its damaged copy.
pub data Recipe { setup: List<Operation>, changes: List<Operation> }

// The most that a volume may have, with its changes.
const max_operations = 10_000
const max_contents = 64 << 20

// An operation without its contents, which are only made up for a volume that's used.
pub type BareOperation =
  | make_folder(path: Text)
  | create(path: Text, size: Size)
  | write(path: Text, at: Size, size: Size)
  | remove(path: Text)

// A volume that starts on this line. Each operation can be done after those before it.
pub data Outline {
  name: Text,
  line: Size,
  setup: List<BareOperation> = [],
  changes: List<BareOperation> = [],
}

pub data Mistake { line: Int, message: Text }

Mistake is Shown {
  fn text(self) -> Text { "line {@line} of the recipes: {@message}" }
}

// Returns the volumes in the file's order. `is_flat` says that the root is the only folder.
pub fn parse(text: Str, is_flat: Bool) -> List<Outline> {
  var reader = Reader { is_flat }
  for index, line in text.lines() {
    var input = scan.new(line, scan.Comments { line: "#" })
    if input.skip_to_token() is none { continue }
    reader.add_line(edit input, index + 1) catch e {
      fail Mistake {
        line: index + 1,
        message: match e {
          scan.ParseError(error) => error.message
          Problem(problem) => problem.message
        },
      }
    }
  }

  if reader.volumes.is_empty() { fail Mistake { line: 1, message: "there's no volume" } }
  reader.volumes.values()
}

// What's wrong with the line that's being read.
type Problem { message: Text }

type Reader { is_flat: Bool, volumes: Map<Text, Outline> = Map(), current: Progress? = none }

fn Reader.add_line(edit self, edit input: Scanner, line: Size) {
  verb = input.eat_word(word_characters)
  if verb == "volume" { return @start_volume(edit input, line) }

  edit progress = @current else fail Problem { message: "expected a volume first" }
  if verb == "changes" {
    if progress.has_changes {
      fail Problem { message: "the volume already has its changes" }
    }

    progress.has_changes = true
    return input.expect_end()
  }

  order = parse_order(verb, edit input)
  if order.action is :folder and @is_flat {
    fail Problem { message: "the layout is flat, so there can't be a folder" }
  }

  edit volume = @volumes[progress.name]
  for i in 0..order.count {
    bare = progress.add(order.action, order.path.replace("\{i}", "{i}"))
    if progress.has_changes { volume.changes.push(bare) } else { volume.setup.push(bare) }
  }
}

fn Reader.start_volume(edit self, edit input: Scanner, line: Size) {
  name = input.eat_word(word_characters)
  if name.is_empty() or not name.bytes.all(c => c is 'a'..='z' | '0'..='9') {
    fail Problem { message: "expected a name of lower-case letters and digits" }
  }

  input.expect_end()
  if @volumes.has(name) or Sample.from_name(name) is not none {
    fail Problem { message: "there's already a volume named {name}" }
  }

  @volumes[name] = Outline { name, line }
  @current = Progress { name }
}

// One line's operation, which is done `count` times.
type Order { action: Action, path: Str, count: Size }

type Action =
  | folder
  | create(size: Size)
  | write(at: Size, size: Size)
  | append(size: Size)
  | remove

// What's printable, apart from a space and the start of a comment.
const word_characters = ascii_set_where(c => c is '!'..='~' and c != '#')

fn parse_order(verb: Str, edit input: Scanner) -> Order {
  path = input.eat_word(word_characters)
  action: Action = match verb {
    "folder" => :folder
    "create" => :create(parse_number(edit input, "a size"))
    "write" => {
      at = parse_number(edit input, "an offset")
      :write(at, parse_number(edit input, "a size"))
    }
    "append" => :append(parse_number(edit input, "a size"))
    "remove" => :remove
    else => fail Problem {
      message: "expected volume, changes, folder, create, write, append or remove",
    }
  }

  repeats = input.eat_keyword("for", word_characters)
  count = if repeats { parse_number(edit input, "a count") } else { 1 }
  input.expect_end()
  if count == 0 { fail Problem { message: "the count has to be at least 1" } }
  if path.contains("\{i}") and not repeats { fail Problem { message: "\{i} needs a for" } }
  Order { action, path, count }
}

fn parse_number(edit input: Scanner, meaning: Str) -> Size {
  word = input.eat_word(word_characters)
  if word.is_empty() or not word.bytes.all(c => c.is_digit()) {
    fail Problem { message: "expected {meaning}, as a decimal number" }
  }

  if word.to_int() is some(number) and Size.of(number) is some(size) { return size }
  fail Problem { message: "{word} is too large for {meaning}" }
}

fn check_path(path: Str) {
  names = path.strip_prefix("/") else fail Problem { message: "expected a path that starts with /" }
  for name in names.split('/') {
    if not (1 <= name.size <= 255) {
      fail Problem { message: "each name in a path has to be 1 to 255 characters" }
    }

    if name == "." or name == ".." or name.has('{') or name.has('}') {
      fail Problem { message: "a name can't be . or .., or have braces" }
    }
  }
}

// A volume, as the lines so far leave it.
type Progress {
  name: Text,
  has_changes: Bool = false,
  entries: Map<Text, Entry> = Map.of_pairs([("/", Entry.folder)]),
  operation_count: Size = 0,
  contents_size: Size = 0,
}

type Entry = folder | file(size: Size) | removed

fn Progress.add(edit self, action: Action, take path: Text) -> BareOperation {
  check_path(path)
  @count(if action is :create(size) | :write(_, size) | :append(size) { size } else { 0 })
  match action {
    :folder => {
      @expect_free(path)
      if @entries.has(path) { fail Problem { message: "{path} has been a file" } }
      @entries[path] = :folder
      :make_folder(path)
    }
    :create(size) => {
      @expect_free(path)
      @entries[path] = :file(size)
      :create(path, size)
    }
    :write(at, size) => @write(path, at, size)
    :append(size) => @write(path, @size_of(path), size)
    :remove => {
      _ = @size_of(path)
      @entries[path] = :removed
      :remove(path)
    }
  }
}

fn Progress.count(edit self, size: Size) {
  if @operation_count == max_operations {
    fail Problem { message: "a volume may have at most {max_operations.with_commas()} operations" }
  }

  if size > max_contents - @contents_size {
    fail Problem { message: "a volume may have at most {max_contents >> 20} MiB of contents" }
  }

  @operation_count += 1
  @contents_size += size
}

fn Progress.write(edit self, take path: Text, at: Size, size: Size) -> BareOperation {
  end = @size_of(path)
  if size == 0 { fail Problem { message: "a write needs at least one byte" } }
  if at > end {
    fail Problem { message: "the write starts past {end}, where {path} ends" }
  }

  @entries[path] = :file(max(end, at + size))
  :write(path, at, size)
}

fn Progress.expect_free(self, path: Str) {
  if @entries.get(path) is some(:folder | :file(_)) {
    fail Problem { message: "{path} already exists" }
  }

  (folder, _) = split_path(path)
  if @entries.get(folder) is not some(:folder) {
    fail Problem { message: "there's no folder {folder}" }
  }
}

fn Progress.size_of(self, path: Str) -> Size {
  some(:file(size)) = @entries.get(path) else fail Problem { message: "there's no file {path}" }
  size
}
