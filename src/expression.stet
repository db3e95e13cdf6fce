// The arithmetic with which a layout says where things are. A comparison gives 1 or 0.
import scan { Scanner }

pub type Expression =
  | number(Int)
  | name(Text)
  | item(Text, Expression)  // name[index]
  | binary(Operator, Expression, Expression)

// A symbol has to come before any shorter one that it starts with.
pub table Operator | symbol: Str | precedence: Int {
  either           | "or"        | 1
  both             | "and"       | 2
  equal            | "=="        | 3
  unequal          | "!="        | 3
  at_most          | "<="        | 3
  at_least         | ">="        | 3
  below            | "<"         | 3
  above            | ">"         | 3
  plus             | "+"         | 4
  minus            | "-"         | 4
  times            | "*"         | 5
  over             | "/"         | 5
  remainder        | "%"         | 5
  masked_by        | "&"         | 5
}

// Says why an expression has no value.
pub data NoValue { reason: Text }

pub const word_characters = ascii_set_where(c => c is 'a'..='z' | 'A'..='Z' | '0'..='9' | '_' | '.')

pub fn parse_number(word: Str) -> Int? {
  digits = if word.strip_prefix("0x") is some(hex) {
    hex.parse_digits(16)
  } else {
    word.parse_digits(10)
  }

  Int.of(try digits)
}

pub fn parse(edit input: Scanner, min_precedence: Int = 0) -> Expression {
  max_depth 200

  var left = parse_operand(edit input)
  while eat_operator(edit input, min_precedence) is some(operator) {
    right = parse(edit input, operator.precedence + 1)
    left = :binary(operator, left, right)
  }

  left
}

fn eat_operator(edit input: Scanner, min_precedence: Int) -> Operator? {
  for operator in Operator.all {
    if operator.precedence < min_precedence { continue }
    is_next = if operator is :either | :both {
      input.eat_keyword(operator.symbol, word_characters)
    } else {
      input.eat_token(operator.symbol)
    }

    if is_next { return operator }
  }

  none
}

fn parse_operand(edit input: Scanner) -> Expression {
  if input.eat_token("(") {
    inner = parse(edit input)
    input.expect_token(")")
    return inner
  }

  word = input.eat_word(word_characters)
  if word.is_empty() { fail input.error("expected a number or a name") }
  if word[0].is_digit() {
    return :number(parse_number(word) else fail input.error("{word} isn't a number"))
  }

  if not input.eat_token("[") { return :name(word) }
  index = parse(edit input)
  input.expect_token("]")
  :item(word, index)
}

// `look_up` gets a name, and its index if it has one.
pub fn Expression.evaluate(self, look_up: fn(Str, Int?) -> Int fails NoValue) -> Int {
  max_depth 200

  match self {
    :number(value) => value
    :name(name) => look_up(name, none)
    :item(name, index) => look_up(name, index.evaluate(look_up))
    :binary(operator, left, right) => {
      a = left.evaluate(look_up)
      if operator is :both and a == 0 { return 0 }
      if operator is :either and a != 0 { return 1 }
      b = right.evaluate(look_up)
      operator.apply(a, b) else fail NoValue { reason: "can't compute {a} {operator.symbol} {b}" }
    }
  }
}

fn Operator.apply(self, a: Int, b: Int) -> Int? {
  match self {
    :either => Int(a != 0 or b != 0)
    :both => Int(a != 0 and b != 0)
    :equal => Int(a == b)
    :unequal => Int(a != b)
    :at_most => Int(a <= b)
    :at_least => Int(a >= b)
    :below => Int(a < b)
    :above => Int(a > b)
    :plus => a.checked_add(b)
    :minus => a.checked_sub(b)
    :times => a.checked_mul(b)
    :over => a.checked_div(b)
    :remainder => a - b * (try a.checked_div(b))
    :masked_by => a & b
  }
}
