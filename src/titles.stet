// What the player's files are called in the game.

// The names in a path run from the right: its file's, and then its folders'.
data TypedPath { names: List<Text>, text: Text }

// Each title has the fewest folders that tell its path from the others, or else is the whole path.
pub fn for_paths(paths: [Text]) -> List<Text> {
  // In this order, the path that's most like another is next to it.
  var typed = Set.of(paths).map(text => TypedPath { names: names_from_right(text), text })
  typed.sort_with((left, right) => left.names < right.names)

  var titles = Map<Text, Text>()
  for at, path in typed {
    shared = max(path.names_shared(typed.get(at - 1)), path.names_shared(typed.get(at + 1)))
    titles[path.text] = last_names(path.text, shared + 1)
  }

  paths.map(path => titles.get(path) else panic("every path was given a title"))
}

// A doubled slash isn't a folder.
fn names_from_right(path: Str) -> List<Text> {
  path.split('/').filter(name => name != "").map(name => copy name).reversed()
}

fn TypedPath.names_shared(self, neighbor: read TypedPath?) -> Size {
  other = neighbor else return 0
  var count: Size = 0
  while count < min(@names.size, other.names.size) and @names[count] == other.names[count] {
    count += 1
  }

  count
}

// The end of the path, as it was typed. That's all of it if it has fewer names than `count`.
fn last_names(path: Str, count: Int) -> Str {
  var found = 0
  for at in reverse 0..path.size {
    if path[at] != '/' and (at == 0 or path[at - 1] == '/') { found += 1 }
    if found == count { return path[at..] }
  }

  path
}
