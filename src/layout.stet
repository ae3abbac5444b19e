// The open project's folder layout: where each file goes, and how its includes are spelled there.
import system
import ./includes { Name }
import ./places

// `is_folder` says that `to` was written as one, so that a file which moves there keeps its name.
pub data Move { to: Text, is_folder: Bool }

// The moves, by the file or folder that each one starts from.
pub type Moves = Map<Text, Move>

pub fn move_file(moves: Moves, path: Str) -> Text {
  if moves.get(path) is some(move) and move.is_folder {
    return places.join(move.to, places.name_of(path))
  }

  apply(moves, path)
}

pub fn move_folders(moves: Moves, folders: [Text]) -> List<Text> {
  folders.map(folder => apply(moves, folder))
}

// Uses the move that starts nearest to the path. Moves aren't chained.
fn apply(moves: Moves, path: Str) -> Text {
  var from = path
  loop {
    if moves.get(from) is some(move) and places.below(from, path) is some(rest) {
      return places.join(move.to, rest)
    }

    if from == "" { return path }
    from = places.folder_of(from)
  }
}

// Every file that may be exported. A name that finds its file among all of these still finds it
// when some of the others stay behind.
pub data Tree { files: Set<Text>, search_folders: List<Text> }

// Returns a name by which `includer` finds `target` in the new tree, as near to the old one as it
// can be. `was_beside` says that the old name needed no search folder, and then nor does the new.
// Returns none if an include line couldn't hold the name.
pub fn Tree.respell(self, name: Name, was_beside: Bool, includer: Str, target: Str) -> Name? {
  proved require if was_beside { name.form is :quoted }
  claim if result is some(new_name) and @files.has(target) {
    includes.resolve(new_name, includer, @search_folders, @files) == target
  }

  claim if result is some(new_name) { new_name == name or can_be_written(new_name) }

  folder = places.folder_of(includer)
  if was_beside {
    if places.follow(folder, name.text) == target and not has_detour(name.text) { return name }
  } else {
    if not places.has_parent_step(name.text) and @finds(name, includer, target) { return name }
    for search_folder in @search_folders {
      text = places.below(search_folder, target) else continue
      searched = Name { form: name.form, text }
      if can_be_written(searched) and @finds(searched, includer, target) { return searched }
    }
  }

  relative = Name { form: :quoted, text: places.route(folder, target) }
  if can_be_written(relative) and @finds(relative, includer, target) { relative } else { none }
}

fn Tree.finds(self, name: Name, includer: Str, target: Str) -> Bool {
  includes.resolve(name, includer, @search_folders, @files) == target
}

// A name such as a/../b.h only works while the folder a exists, which it may not in the export.
fn has_detour(name: Str) -> Bool {
  var rest = name
  while rest.strip_prefix("../") is some(after) { rest = after }
  places.has_parent_step(rest)
}

// Returns true if an include line with this name would be read back the same. The name is empty
// when a file has moved to the very path of a search folder.
fn can_be_written(name: Name) -> Bool {
  includes.is_plain_name(name.text)
    and not [name.form.close, "\n", "\r", "\0"].any(part => name.text.contains(part))
    and system.decode_file_name(system.raw_name_bytes(name.text)) == name.text
}
