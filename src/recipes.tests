test "volumes come in the file's order, with each operation spelled out" {
  text = """
    # Two volumes.
    volume zeta
      folder /LOG
    \tcreate   /LOG/D\{i}-\{i} 010 for 2# no space
      append /LOG/D1-1 5 for 2

    changes  # the rest
      write /LOG/D0-0 10 1
      append /LOG/D0-0 1
      remove /LOG/D1-1
      create /LOG/D1-1 0
      append /LOG/D1-1 3
      folder /LOG/OLD
    volume 2\r
    """

  expect parse(text, is_flat: false) == [
    Outline {
      name: "zeta",
      line: 2,
      setup: [
        :make_folder("/LOG"),
        :create("/LOG/D0-0", 10),
        :create("/LOG/D1-1", 10),
        :write("/LOG/D1-1", 10, 5),
        :write("/LOG/D1-1", 15, 5),
      ],
      changes: [
        :write("/LOG/D0-0", 10, 1),
        :write("/LOG/D0-0", 11, 1),
        :remove("/LOG/D1-1"),
        :create("/LOG/D1-1", 0),
        :write("/LOG/D1-1", 0, 3),
        :make_folder("/LOG/OLD"),
      ],
    },
    Outline { name: "2", line: 14 },
  ]
}

// A semicolon stands for a line break.
fn mistake_in(lines: Str, is_flat: Bool = false) -> Mistake? {
  _ = parse(lines.replace(";", "\n"), is_flat) catch mistake { return mistake }
  none
}

// Expects that the last of these lines is the first mistake, in a volume with a folder and a file.
fn expect_mistake(lines: Str, words: Str) {
  expect mistake_in("volume v;folder /D;create /A 10;{lines};nonsense") is some(mistake)
    and mistake.line == 4 + lines.count(";")
    and mistake.message.contains(words)
}

test "a malformed line is a mistake" {
  (line, words) = each(
    ("delete /A", "expected volume, changes"),
    ("Create /B 1", "expected volume, changes"),
    ("create /B", "expected a size"),
    ("create /B#1 1", "expected a size"),
    ("create /B 0x10", "expected a size"),
    ("create /B -1", "expected a size"),
    ("create /B +1", "expected a size"),
    ("create /B 1for 1", "expected a size"),
    ("create /Bé 1", "expected a size"),
    ("create /B 99999999999999999999", "too large"),
    ("create /B 1 2", "end"),
    ("write /A", "expected an offset"),
    ("write /A 0", "expected a size"),
    ("remove /A 1", "end"),
    ("folder /E\u{7f}", "end"),
    ("append /A 1 for", "expected a count"),
    ("append /A 1 for2", "end"),
    ("append /A 1 for 2 for 2", "end"),
    ("append /A 1 for 0", "at least 1"),
    (`create /B{i} 1`, "needs a for"),
    ("changes for 2", "end"),
    ("changes;changes", "already has its changes"),
  )

  expect_mistake(line, words)
}

test "a volume needs a plain name of its own" {
  for name in ["", "Log", "my_log", "a:1"] { expect_mistake("volume {name}", "lower-case") }
  for name in ["v", "small", "nested"] { expect_mistake("volume {name}", "already a volume") }
  expect_mistake("volume w x", "end")
}

test "a path has to be well formed, once each \{i} is filled in" {
  longest = "N".repeat(255)
  for path in ["", "B"] { expect_mistake("folder {path}", "starts with /") }
  for path in ["/", "//B", "/D/", "/{longest}N"] { expect_mistake("folder {path}", "1 to 255") }
  for path in ["/.", "/D/..", `/{j}`, `/{{i}}`, `/B}`] {
    expect_mistake("folder {path} for 1", "a name can't")
  }

  expect_mistake("folder /{longest[1..]}\{i} for 11", "1 to 255")
  expect mistake_in("volume v;folder /{longest[1..]}\{i} for 10;folder /...;folder /!~\\\"") is none
}

test "an operation has to suit what the lines before it leave" {
  (lines, words) = each(
    ("create /A 1", "/A already exists"),
    ("create /D 1", "/D already exists"),
    ("folder /A", "/A already exists"),
    ("folder /D", "/D already exists"),
    ("create /B 1 for 2", "/B already exists"),
    ("create /E/B 1", "no folder /E"),
    ("folder /A/B", "no folder /A"),
    ("remove /A;folder /A", "/A has been a file"),
    ("write /B 0 1", "no file /B"),
    ("append /D 1", "no file /D"),
    ("remove /D", "no file /D"),
    ("remove /A for 2", "no file /A"),
    ("remove /A;append /A 1", "no file /A"),
    ("write /A 0 0", "at least one byte"),
    ("append /A 0", "at least one byte"),
    ("write /A 11 1", "past 10"),
    ("write /A 0 1;write /A 8 4;write /A 13 1", "past 12"),
    ("remove /A;create /A 1;write /A 2 1", "past 1,"),
  )

  expect_mistake("{each("", "changes;")}{lines}", words)
  expect_mistake("volume w;changes;remove /A", "no file /A")
}

test "a flat layout has no folders" {
  expect mistake_in("volume v;create /A 1;folder /D", is_flat: true)
    is some(Mistake { line: 3, .. })
}

test "a file has to start with a volume, and have one" {
  for line in ["changes", "create /A 1"] {
    expect mistake_in("# first;{line};volume v")
      == Mistake { line: 2, message: "expected a volume first" }
  }

  expect mistake_in(each("", ";# nothing;")) == Mistake { line: 1, message: "there's no volume" }
}

test "each volume may reach the limits, with its changes, and not pass them" {
  busy = "write /A 0 1 for 9997;changes;append /A 1"
  expect_mistake("{busy};remove /A", "10,000 operations")
  expect_mistake("append /A 1 for 1000000000000", "10,000 operations")

  large = "write /A 0 33554427;remove /A;changes;create /A 33554427"
  expect_mistake("{large};write /A 0 1", "64 MiB")
  expect_mistake("{large};volume w;create /A 67108864;create /B 0;create /C 1", "64 MiB")
  expect_mistake("create /B 72057594037927936", "64 MiB")
}

test "any text is read or refused" (lines: List<Text>) {
  _ = mistake_in("volume v;create /A 1;{lines.join("\n")}")
}
