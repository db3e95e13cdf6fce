import ./samples

test "both surveys ask about every path, and expect the state at that time" {
  checks = checks_for(Recipe {
    setup: [:make_folder("/D"), :create("/D/A", [1, 2, 3]), :create("/B", [4])],
    changes: [:write("/D/A", 2, [8, 9]), :remove("/B"), :create("/C", [])],
  })

  missing = Reply.error(:missing)
  expect checks.map(check => ("{check.operation}", check.expected, check.first_asked)) == [
    ("mount", :done, none),
    ("list /", :names([['D'], ['B']]), none),
    ("list /D", :names([['A']]), none),
    ("size /D/A", :size(3), none),
    ("read /D/A", :contents([1, 2, 3]), none),
    ("size /B", :size(1), none),
    ("read /B", :contents([4]), none),
    ("size /C", missing, none),
    ("read /C", missing, none),
    ("write /D/A", :done, none),
    ("remove /B", :done, none),
    ("create /C", :done, none),
    ("unmount", :done, none),
    ("mount", :done, 0),
    ("list /", :names([['D'], ['C']]), 1),
    ("list /D", :names([['A']]), 2),
    ("size /D/A", :size(4), 3),
    ("read /D/A", :contents([1, 2, 8, 9]), 4),
    ("size /B", missing, 5),
    ("read /B", missing, 6),
    ("size /C", :size(0), 7),
    ("read /C", :contents([]), 8),
    ("unmount", :done, none),
  ]
}

test "a read may always go past the file's end" {
  for check in checks_for(each(samples.Sample.all).recipe(64)) {
    if check.operation is :read(_, limit) and check.expected is :contents(contents) {
      expect limit > contents.size
    }
  }
}

// Some of these paths are in neither the clean volume nor the changed one, and some shrink.
fn reused_paths() -> Recipe {
  Recipe {
    setup: [
      :create("/A", [1; 20]),
      :create("/GONE", [2]),
      :create("/B", [3]),
      :remove("/GONE"),
      :remove("/A"),
      :create("/A", [4]),
    ],
    changes: [
      :create("/T", [5; 30]),
      :make_folder("/D"),
      :create("/U", []),
      :remove("/T"),
      :create("/T", [6]),
      :write("/B", 1, [7; 9]),
      :remove("/B"),
      :remove("/U"),
    ],
  }
}

test "a survey asks about the volume's paths, and then each other that a change names, in order" {
  second = checks_for(reused_paths()).filter(check => check.first_asked is not none)
  missing = Reply.error(:missing)
  expect second.map(check => ("{check.operation}", check.expected)) == [
    ("mount", :done),
    ("list /", :names([['A'], ['D'], ['T']])),
    ("size /B", missing),
    ("read /B", missing),
    ("size /A", :size(1)),
    ("read /A", :contents([4])),
    ("size /T", :size(1)),
    ("read /T", :contents([6])),
    ("list /D", :names([])),
    ("size /U", missing),
    ("read /U", missing),
  ]
}

test "a read asks for more than its file ever holds" {
  (path, largest) = each(("/A", 20), ("/B", 10), ("/T", 30), ("/U", 0))
  expect checks_for(reused_paths()).count(check => {
    check.operation is :read(asked, limit) and asked == path and limit > largest
  }) == 2
}

test "a listing has room for every name that may be in its folder, with a 0 after each" {
  listings = checks_for(reused_paths()).filter(check => check.operation is :list(_, _))
  expect listings[..2].map(check => check.operation) == [:list("/", 10), :list("/D", 0)]
}
