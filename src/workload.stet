// What a trial asks of a driver, and the right answers. Those come from a model of the files, and
// never from the driver.
import ./operations { Name, Operation, Reply, split_path }
import ./recipes { Recipe }

// A question that's asked again after the changes has the position of its first asking.
pub data Check { operation: Operation, expected: Reply, first_asked: Size? = none }

// Whether the right reply is an error only for a question about a path.
pub spec fn Check.fails_only_to_find(self) -> Bool {
  @expected is not :error(_) or @operation.asked_path() is not none
}

// Surveys every path, makes the changes, and surveys again after a fresh mount.
pub fn checks_for(recipe: Recipe) -> List<Check> {
  claim every check in result { check.fails_only_to_find() }

  before = Tree { entries: Map.of_pairs([("/", Entry.folder)]) }.after(recipe.setup)
  questions = survey(before, recipe)

  var checks = List<Check>()
  for index, expected in before.answers(questions) {
    checks.push(Check { operation: questions[index], expected })
  }

  for operation in recipe.changes { checks.push(Check { operation, expected: :done }) }
  checks.push(Check { operation: :unmount, expected: :done })
  for index, expected in before.after(recipe.changes).answers(questions) {
    checks.push(Check { operation: questions[index], expected, first_asked: index })
  }

  checks.push(Check { operation: :unmount, expected: :done })
  checks
}

// Asks about the clean volume's paths, and then about each other path that a change names.
fn survey(before: Tree, recipe: Recipe) -> List<Operation> {
  var paths = Set.of(before.entries.keys())
  for change in recipe.changes {
    if change.changed_path() is some(path) { paths.add(path) }
  }

  largest = largest_sizes(recipe)
  possible_names = names_by_folder(paths.keys())
  var questions: List<Operation> = [:mount]
  for path in paths {
    if largest.get(path) is some(size) {
      // The limit is past the file's end, so that extra bytes show.
      questions.extend([:size(path), :read(path, 2 * size + 1)])
    } else {
      longest = possible_names.get(path).map(names => names.sum(name => name.size + 1))
      questions.push(:list(path, longest else 0))
    }
  }

  questions
}

// The most that each file ever holds. No path is a file at one time and a folder at another.
fn largest_sizes(recipe: Recipe) -> Map<Text, Size> {
  var sizes = Map<Text, Size>()
  for operations in [recipe.setup[..], recipe.changes[..]] {
    for operation in operations {
      (path, end) = match operation {
        :create(path, contents) => (path[..], contents.size)
        :write(path, at, contents) => (path[..], at + contents.size)
        else => continue
      }

      edit size = sizes.get_or_insert(path, 0)
      size = max(size, end)
    }
  }

  sizes
}

type Entry = folder | file(List<u8>)
type Tree { entries: Map<Text, Entry> }

fn Tree.after(self, changes: [Operation]) -> Tree {
  var entries = @entries
  for change in changes {
    match change {
      :make_folder(path) => entries[path] = :folder
      :create(path, contents) => entries[path] = :file(contents)
      :remove(path) => entries.retain((other, _) => other != path)
      :write(path, at, contents) => {
        :file(bytes) = edit entries[path] else panic("a recipe only writes to files")
        bytes.grow_to(at + contents.size, 0)
        bytes[at..at + contents.size].copy_from(contents)
      }
      else => panic("a recipe only has changes")
    }
  }

  Tree { entries }
}

fn Tree.answers(self, questions: [Operation]) -> List<Reply> {
  claim result.size == questions.size and every i, reply in result {
    reply is not :error(_) or questions[i].asked_path() is not none
  }

  listings = names_by_folder(@entries.keys())
  questions.map(question => {
    path = question.asked_path() else return Reply.done
    entry = @entries.get(path) else return :error(:missing)
    match entry {
      :folder => :names(listings.get(path) else [])
      :file(contents) => if question is :size(_) {
        :size(u64(contents.size))
      } else {
        :contents(contents)
      }
    }
  })
}

fn names_by_folder(paths: [Text]) -> Map<Text, List<Name>> {
  var names = Map<Text, List<Name>>()
  for path in paths {
    (folder, name) = split_path(path)
    if path != "/" { names.get_or_insert(folder, []).push(name.bytes) }
  }

  names
}
