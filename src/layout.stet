// A layout describes a file system's structures, and how to find each from those above it.
import scan { Scanner }
import ./algorithm as checksum { Algorithm }
import ./expression { Expression, word_characters }
import ./place { ByteOrder, Shape }
import ./volume { BlockCount, BlockSize, Geometry }

pub data Layout {
  geometry: Geometry,
  byte_order: ByteOrder,
  is_flat: Bool,  // The root is its only folder.
  roots: List<Link>,
  structures: Map<Text, Structure>,
}

// A structure is left out wherever its condition is 0, as an unused slot of a table is.
pub data Structure {
  line: Int,
  condition: Expression,
  fields: List<FieldRule> = [],
  links: List<Link> = [],
}

// `count` is the number of items, if the field is an array.
pub data FieldRule { line: Int, name: Text, slot: Slot, count: Size?, kind: Kind }

// Where a field is in its structure. In an array, each item is `stride` bytes after the last.
pub data Slot { offset: Size, stride: Size, shape: Shape }

pub fn Slot.offset_of(self, item: Size) -> Int { @offset + item * @stride }

// What a field means, which decides the errors that are plausible in it.
pub type Kind =
  | block
  | index
  | count
  | size
  | number
  | flags
  | choice(List<u64>)
  | checksum(Coverage)
  | magic
  | bitmap
  | name
  | data

pub data Coverage { algorithm: Algorithm, from: Expression, to: Expression }

// There's a `target` at the address `at` if the condition is met: for each `i` below `count`, or
// else just once.
pub data Link { line: Int, target: Text, at: Expression, count: Expression?, condition: Expression }

pub data Mistake { line: Int, message: Text }

Mistake is Shown {
  fn text(self) -> Text { "line {@line} of the layout: {@message}" }
}

// The bytes in a type such as u16.
pub table word_size(name: Str) -> Size? {
  "u8"  => 1
  "u16" => 2
  "u24" => 3
  "u32" => 4
  "u64" => 8
  else  => none
}

type Draft {
  block_size: BlockSize? = none,
  block_count: BlockCount? = none,
  blank: u8 = 0,
  byte_order: ByteOrder = :little,
  is_flat: Bool = false,
  roots: List<Link> = [],
  structures: List<(Text, Structure)> = [],
}

pub fn parse(text: Str) -> Layout {
  var draft = Draft {}
  for index, line in text.lines() {
    var input = scan.new(line, scan.Comments { line: "#" })
    if input.skip_to_token() is none { continue }
    draft.add_line(edit input, index + 1) catch e {
      fail Mistake {
        line: index + 1,
        message: match e {
          scan.ParseError(error) => error.message
          TooDeep(_) => "the expression is too deep"
        },
      }
    }
  }

  draft.finish()
}

fn Draft.add_line(edit self, edit input: Scanner, line: Int) {
  if eat(edit input, "structure") {
    name = parse_name(edit input)
    if @structures.any(each => each.0 == name) { fail input.error("{name} is declared twice") }
    @structures.push((name, Structure { line, condition: parse_condition(edit input) }))
  } else if edit @structures.last() is some((_, structure)) {
    structure.add_line(edit input, line, @byte_order)
  } else if eat(edit input, "has") {
    @roots.push(parse_link(edit input, line))
  } else {
    @add_setting(edit input)
  }

  input.expect_end()
}

fn Draft.add_setting(edit self, edit input: Scanner) {
  match input.eat_word(word_characters) {
    "block_size" => @block_size = parse_number(edit input, 1, 1 << 24)
    "blocks" => @block_count = parse_number(edit input, 1, u32.max_value())
    "blank" => @blank = u8(parse_number(edit input, 0, 255))
    "flat" => @is_flat = true
    "byte_order" => {
      name = input.eat_word(word_characters)
      @byte_order = ByteOrder.from_name(name) else fail input.error("expected little or big")
    }
    else => fail input.error("expected has, structure or a setting such as block_size")
  }
}

fn Draft.finish(self) -> Layout {
  (some(block_size), some(block_count)) = (@block_size, @block_count)
    else fail Mistake { line: 1, message: "a layout has to start with block_size and blocks" }

  structures = Map.of_pairs(@structures)
  for link in @roots + @structures.flat_map(each => each.1.links) {
    if not structures.has(link.target) {
      fail Mistake { line: link.line, message: "there's no structure named {link.target}" }
    }
  }

  geometry = Geometry { block_size, block_count, blank: @blank }
  Layout { geometry, byte_order: @byte_order, is_flat: @is_flat, roots: @roots, structures }
}

fn Structure.add_line(edit self, edit input: Scanner, line: Int, order: ByteOrder) {
  if eat(edit input, "has") { return @links.push(parse_link(edit input, line)) }

  field = parse_field(edit input, line, order)
  if @fields.any(other => other.name == field.name) {
    fail input.error("{field.name} is declared twice")
  }

  @fields.push(field)
}

fn parse_link(edit input: Scanner, line: Int) -> Link {
  target = parse_name(edit input)
  input.expect_token("at")
  at = expression.parse(edit input)
  count: Expression? = if eat(edit input, "for") { expression.parse(edit input) } else { none }
  Link { line, target, at, count, condition: parse_condition(edit input) }
}

// An `if` that's left out is 1.
fn parse_condition(edit input: Scanner) -> Expression {
  if eat(edit input, "if") { expression.parse(edit input) } else { :number(1) }
}

fn parse_field(edit input: Scanner, line: Int, order: ByteOrder) -> FieldRule {
  slot = parse_slot(edit input, order)
  var count: Size? = none
  if input.eat_token("[") {
    count = parse_number(edit input, 1, u32.max_value())
    input.expect_token("]")
  }

  name = parse_name(edit input)
  kind = parse_kind(edit input)
  if not kind.suits(slot.shape) { fail input.error("the type of {name} doesn't suit its kind") }
  FieldRule { line, name, slot, count, kind }
}

fn parse_slot(edit input: Scanner, order: ByteOrder) -> Slot {
  offset = parse_number(edit input, 0, u32.max_value())
  if eat(edit input, "bytes") {
    size = parse_number(edit input, 1, u32.max_value())
    return Slot { offset, stride: size, shape: :bytes(size) }
  }

  type_name = input.eat_word(word_characters)
  size = word_size(type_name) else fail input.error("expected u8, u16, u24, u32, u64 or bytes")
  var low_bit = 0, end_bit = 8 * size
  if eat(edit input, "bits") {
    low_bit = parse_number(edit input, 0, 8 * size - 1)
    input.expect_token("to")
    end_bit = parse_number(edit input, low_bit + 1, 8 * size)
  }

  (skipped, shape) = place.bits_of(size, low_bit, end_bit, order)
  Slot { offset: offset + skipped, stride: size, shape: :number(shape) }
}

fn parse_kind(edit input: Scanner) -> Kind {
  match input.eat_word(word_characters) {
    "block" => :block
    "index" => :index
    "count" => :count
    "size" => :size
    "number" => :number
    "flags" => :flags
    "choice" => :choice(parse_choices(edit input))
    "checksum" => :checksum(parse_coverage(edit input))
    "magic" => :magic
    "bitmap" => :bitmap
    "name" => :name
    "data" => :data
    else => fail input.error("expected the field's kind, such as block, count or name")
  }
}

fn parse_choices(edit input: Scanner) -> List<u64> {
  var choices = List<u64>()
  loop {
    choices.push(u64(parse_number(edit input, 0, Int.max_value())))
    if input.skip_to_token() is none { return choices }
  }
}

fn parse_coverage(edit input: Scanner) -> Coverage {
  algorithm = Algorithm.from_name(input.eat_word(word_characters))
    else fail input.error("expected one of {Algorithm.all.map(each => each.name).join(", ")}")

  input.expect_token("from")
  from = expression.parse(edit input)
  input.expect_token("to")
  Coverage { algorithm, from, to: expression.parse(edit input) }
}

fn Kind.suits(self, shape: Shape) -> Bool {
  :number(number) = shape else return self is :magic | :bitmap | :name | :data
  match self {
    :block | :index | :count | :size | :number | :flags | :magic => true
    :choice(choices) => choices.all(choice => choice <= number.largest())
    :checksum(coverage) =>
      number.size == coverage.algorithm.size and number.width == 8 * number.size
    :bitmap | :name | :data => false
  }
}

fn eat(edit input: Scanner, keyword: Str) -> Bool { input.eat_keyword(keyword, word_characters) }

fn parse_name(edit input: Scanner) -> Text {
  word = input.eat_word(word_characters)
  if word.is_empty() or word[0].is_digit() or word.has('.') { fail input.error("expected a name") }
  word
}

fn parse_number(edit input: Scanner, low: Int, high: Int) -> Int {
  word = input.eat_word(word_characters)
  if expression.parse_number(word) is some(number) and low <= number <= high { return number }
  fail input.error("expected a number from {low} to {high}")
}
