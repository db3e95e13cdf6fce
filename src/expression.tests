fn value_of(text: Str) -> Int {
  var input = scan.new(text)
  parsed = parse(edit input)
  input.expect_end()
  parsed.evaluate((name, index) => {
    if name == "boot.ten" { return 10 }
    if name == "square" and index is some(n) { return n * n }
    fail NoValue { reason: name }
  })
}

expect value_of("1 + 2 * 3 - 4 - 1") == 2
expect value_of("(1+2)*0x10 / 5 % 5") == 4
expect value_of("square[boot.ten - 7] & 0xc == 8") == 1
expect value_of("1 <= 1 and 2 >= 3 or 4 < 5 and 5 > 4 and 1 != 2") == 1
expect value_of("1 and 1 < 1") == 0

test "the right side is only computed if it's needed" {
  expect value_of("0 and unknown") == 0
  expect value_of("7 or unknown") == 1
  expect value_of("0 or order") fails NoValue { reason: "order" }
}

test "bad arithmetic and bad syntax fail" {
  expect value_of(each("1 / 0", "1 % 0", "0x7fffffffffffffff + 1")) fails NoValue { .. }
  expect value_of(
    each("", "1 +", "(1", "12ab", "a[1", "1 order", "99999999999999999999")
  ) fails scan.ParseError { .. }
  expect value_of("(".repeat(1000)) fails TooDeep {}
}
