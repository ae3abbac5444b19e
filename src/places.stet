// Paths inside a tree, as text. The top of the tree is "", and a path has no empty, . or .. names.

// Returns the path that `name` leads to from `folder`, or none if it's absolute or leaves the tree.
pub fn follow(folder: Str, name: Str) -> Text? {
  if name.starts_with("/") { return none }

  var names = names_in(folder)
  for step in name.split('/') {
    if step == ".." { _ = try names.pop() } else if step != "" and step != "." { names.push(step) }
  }

  names.join("/")
}

// Returns each folder that `name` steps into on its way from `folder`, until it leaves the tree.
pub fn folders_entered(folder: Str, name: Str) -> List<Text> {
  var entered = List<Text>(), place = Text(folder)
  for step in names_in(folder_of(name)) {
    place = follow(place, step) else break
    if step != "." and step != ".." { entered.push(place) }
  }

  entered
}

pub fn folder_of(path: Str) -> Str { path[..path.find_last('/') else 0] }

pub fn name_of(path: Str) -> Str { path[(path.find_last('/') else -1) + 1..] }

pub fn join(folder: Str, rest: Str) -> Text {
  if folder == "" or rest == "" { "{folder}{rest}" } else { "{folder}/{rest}" }
}

// Returns the rest of a path that's in the folder, or "" for the folder itself.
pub fn below(folder: Str, path: Str) -> Str? {
  rest = try path.strip_prefix(folder)
  if folder == "" or rest == "" { rest } else { rest.strip_prefix("/") }
}

// Returns the shortest name that leads from the folder to the file.
pub fn route(folder: Str, file: Str) -> Text {
  require file != ""

  var steps_up = "", from = folder
  loop {
    if below(from, file) is some(rest) and rest != "" { return "{steps_up}{rest}" }
    steps_up.add("../")
    from = folder_of(from)
  }
}

pub fn has_parent_step(name: Str) -> Bool { name.split('/').any(step => step == "..") }

fn names_in(path: Str) -> List<Str> { path.split('/').filter(name => name != "") }

expect follow("a/b", "../c/./d.h") == "a/c/d.h"
expect follow("", "a//b/") == "a/b" and follow("", ".") == ""
expect follow("a", each("../../x.h", "/x.h")) is none
expect folders_entered("a", "b/.././c/d/x.h").join(" ") == "a/b a/c a/c/d"
expect folders_entered("a", each("x.h", "../../b/x.h")).is_empty()
expect folder_of("a/b/c.h") == "a/b" and folder_of("c.h") == ""
expect below("a", "a/b/c") == "b/c" and below("a", "ab/c") is none and below("", "a") == "a"
expect route("a/b", "a/c/d.h") == "../c/d.h" and route("a", "a/d.h") == "d.h"

test "a route leads to its file" {
  folder = each("", "a", "a/b", "ab", "a/a/a")
  file = each("x", "a", "a/x", "a/b/x", "ab/x", "b/a/x")
  expect follow(folder, route(folder, file)) == file
}
