// Paths inside a tree, as text. The top of the tree is "", and a path has no empty, . or .. names.

// Returns the path that `name` leads to from `folder`, or none if it's absolute or leaves the tree.
pub fn follow(folder: Str, name: Str) -> Text? {
  if name.starts_with("/") { return none }

  var names = names_in(folder)
  for step in name.split('/') {
    if step == ".." { _ = try names.pop() } else if step != "" and step != "." { names.push(step) }
  }

  names.join("/")
}

pub fn folder_of(path: Str) -> Str { path[..path.find_last('/') else 0] }

pub fn has_parent_step(name: Str) -> Bool { name.split('/').any(step => step == "..") }

fn names_in(path: Str) -> List<Str> { path.split('/').filter(name => name != "") }

expect follow("a/b", "../c/./d.h") == "a/c/d.h"
expect follow("", "a//b/") == "a/b" and follow("", ".") == ""
expect follow("a", each("../../x.h", "/x.h")) is none
expect folder_of("a/b/c.h") == "a/b" and folder_of("c.h") == ""
