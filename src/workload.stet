// What a trial asks of a driver, and the right answers. Those come from a model of the files, and
// never from the driver.
import ./operations { Name, Operation, Reply, split_path }
import ./samples { Recipe }

// A question that's asked again after the changes has the position of its first asking.
pub data Check { operation: Operation, expected: Reply, first_asked: Size? = none }

// Surveys every path, makes the changes, and surveys again after a fresh mount.
pub fn checks_for(recipe: Recipe) -> List<Check> {
  before = Tree { entries: Map.of_pairs([("/", Entry.folder)]) }.after(recipe.setup)
  after = before.after(recipe.changes)
  questions = survey(before, after)

  var checks = questions.map(operation => Check { operation, expected: before.answer(operation) })
  for operation in recipe.changes { checks.push(Check { operation, expected: :done }) }
  checks.push(Check { operation: :unmount, expected: :done })
  for index, operation in questions {
    checks.push(Check { operation, expected: after.answer(operation), first_asked: index })
  }

  checks.push(Check { operation: :unmount, expected: :done })
  checks
}

// Asks about every path that's in either tree.
fn survey(before: Tree, after: Tree) -> List<Operation> {
  var questions: List<Operation> = [:mount]
  for path, entry in before.entries {
    ask_about(path, after.entries.get(path) else entry, edit questions)
  }

  for path, entry in after.entries {
    if not before.entries.has(path) { ask_about(path, entry, edit questions) }
  }

  questions
}

fn ask_about(path: Str, entry: Entry, edit questions: List<Operation>) {
  match entry {
    :folder => questions.push(:list(path))

    // The limit is past the file's end, so that extra bytes show.
    :file(contents) => questions.extend([:size(path), :read(path, 2 * contents.size + 1)])
  }
}

type Entry = folder | file(List<u8>)
type Tree { entries: Map<Text, Entry> }

fn Tree.after(self, changes: [Operation]) -> Tree {
  var entries = @entries
  for change in changes {
    match change {
      :make_folder(path) => entries[path] = :folder
      :create(path, contents) => entries[path] = :file(contents)
      :remove(path) => entries.retain((other, _) => other != path)
      :write(path, at, contents) => {
        :file(bytes) = edit entries[path] else panic("a recipe only writes to files")
        bytes.grow_to(at + contents.size, 0)
        bytes[at..at + contents.size].copy_from(contents)
      }
      else => panic("a recipe only has changes")
    }
  }

  Tree { entries }
}

fn Tree.answer(self, question: Operation) -> Reply {
  path = question.asked_path() else return :done
  entry = @entries.get(path) else return :error(:missing)
  match entry {
    :folder => :names(@names_in(path))
    :file(contents) => if question is :size(_) {
      :size(u64(contents.size))
    } else {
      :contents(contents)
    }
  }
}

fn Tree.names_in(self, folder: Str) -> List<Name> {
  var names = List<Name>()
  for path, _ in @entries {
    (parent, name) = split_path(path)
    if parent == folder and path != "/" { names.push(name.bytes) }
  }

  names
}
