import sim

// A semicolon stands for a line break.
fn operations_of(lines: Str) -> List<Operation> {
  recipe = recipe_for(recipes.parse("volume v;{lines}".replace(";", "\n"), is_flat: false)[0])
  recipe.setup + recipe.changes
}

fn contents_of(lines: Str) -> List<List<u8>> {
  operations_of(lines).filter_map(operation => {
    if operation is :create(_, contents) | :write(_, _, contents) { copy contents } else { none }
  })
}

test "a recipe has the outline's operations, with the same contents every time" {
  outline = Outline {
    name: "v",
    line: 1,
    setup: [:make_folder("/D"), :create("/D/A", 3)],
    changes: [:write("/D/A", 2, 5), :remove("/D/A")],
  }

  recipe = recipe_for(outline)
  expect recipe.setup is [:make_folder("/D"), :create("/D/A", contents)] and contents.size == 3
  expect recipe.changes is [:write("/D/A", 2, contents), :remove("/D/A")] and contents.size == 5
  expect recipe == recipe_for(outline)
}

test "a write changes every byte that it overwrites, and none is 0 or 0xff" (size: u8) {
  var lines = "create /A {size % 8};create /B 0", end = Int(size % 8), file = List<u8>()
  for index in 0..600 {
    if index == 300 { lines.add(";changes") }
    (at, more) = (Sim.below(min(end, 8) + 1), sim.one_of([1, 1, 2, 9]))
    lines.add(";write /A {at} {more};append /B 1")
    end = max(end, at + more)
  }

  for operation in operations_of(lines) {
    if operation is :create("/A", contents) { file.extend(contents) }
    :write("/A", at, contents) = operation else continue
    for offset, byte in contents {
      expect file.get(at + offset) != byte and byte is not 0 | 0xff
    }

    file.grow_to(at + contents.size, 0)
    file[at..at + contents.size].copy_from(contents)
  }
}

test "a byte doesn't soon go back to an old value, so a run of lost writes shows too" {
  versions = contents_of(
    each(
      "create /A 500;changes;write /A 0 500 for 250",
      "create /A 500;changes;{"remove /A;create /A 500;".repeat(250)}",
    )
  )

  for at in 0..500 {
    expect Set.of(versions.map(version => version[at])).size == 251
  }
}

// Checks that the last byte that these put at each place in /A was never there before.
fn expect_fresh_ending(operations: [Operation]) {
  var histories = Map<Size, List<u8>>()
  for operation in operations {
    (at, contents) = match operation {
      :create("/A", contents) => (0, contents[..])
      :write("/A", at, contents) => (at, contents[..])
      else => continue
    }

    for offset, byte in contents { histories.get_or_insert(at + offset, []).push(byte) }
  }

  for _, history in histories {
    expect history.find(history[history.size - 1]) == history.size - 1
  }
}

test "a lost last write shows at either survey, however many were lost before it" (size: u8) {
  var lines = "volume v\ncreate /A 4\n"
  for ending in ["changes\n", ""] {
    for _ in 0..Sim.below(4) {
      count = sim.one_of([1, 2, 250 + Int(size % 8), 300 + Sim.below(700)])
      lines.add(match Sim.below(3) {
        0 => "remove /A\ncreate /A 4\n".repeat(count)
        else => "write /A {Sim.below(5)} {sim.one_of([1, 2, 9])} for {count}\n"
      })
    }

    lines.add(ending)
  }

  recipe = recipe_for(recipes.parse(lines, is_flat: false)[0])
  expect_fresh_ending(recipe.setup)
  expect_fresh_ending(recipe.setup + recipe.changes)
}

test "each operation has contents of its own" {
  by_turns = "write /A 0 2;write /B 0 2;".repeat(2400)
  all = contents_of(
    each(
      `create /F{i} 1 for 100;write /F{i} 0 1 for 100;append /F0 1 for 50`,
      `create /F{i} 2 for 5000;write /F{i} 0 2 for 5000`,
      "create /A 2;write /A 0 2 for 9999",
      "create /A 9;write /A 1 8 for 9999",
      "create /A 2;write /A 0 2 for 9000;changes;write /A 0 1",
      "create /A 2;create /B 2;{by_turns}changes;{by_turns}",
    )
  )

  expect Set.of(all).size == all.size
}

test "so does each block of a file" {
  blocks = contents_of(`create /F{i} 16000 for 2`).join([]).chunks(16).map(block => copy block)
  expect Set.of(blocks).size == 2000
}
