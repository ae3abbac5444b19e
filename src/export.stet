// The clean tree. A preview prints an Export, and the export command saves one.
import ./includes
import ./items { Item }
import ./layout
import ./places
import ./survey { Survey }

pub type Export {
  pub readonly survey: Survey,
  // positions of the survey's items, in the order of their new paths
  pub readonly files: List<Size>,
  pub readonly search_folders: List<Text>,
}
  claim every at in @files { at < @survey.leaves.size and @survey.leaves[at] }
  claim every at in 0..@survey.leaves.size {
    if @survey.leaves[at] { @files.has(at) }
  }

// Why no tree can be made of the files that could leave.
pub type Refusal =
  | nothing_leaves
  | same_destination(first: Text, second: Text, destination: Text)
  | file_is_folder(file: Text, inside: Text, destination: Text)
  | hidden_public(includer: Text, line: Int, by: Text)

pub fn Export.of(take survey: Survey) -> Export {
  files = leaving_files(survey)
  if files.is_empty() { fail Refusal.nothing_leaves }

  search_folders = layout.move_folders(survey.policy.moves, survey.policy.search_folders)
  tree = layout.Tree { files: destinations(survey, files), search_folders }
  for at in files { check_includes(survey, survey.items[at], tree) }
  Export { survey, files, search_folders: tree.search_folders }
}

fn leaving_files(survey: Survey) -> List<Size> {
  claim every at in result { at < survey.leaves.size and survey.leaves[at] }
  claim every at in 0..survey.leaves.size {
    if survey.leaves[at] { result.has(at) }
  }

  var files = List<Size>()
  for at, leaves in survey.leaves {
    if leaves { files.push(at) }
  }

  files.sorted_by(at => survey.items[at].destination[..])
}

// Fails if the files can't all be in one tree.
fn destinations(survey: Survey, files: [Size]) -> Set<Text> {
  var sources = Map<Text, Text>()
  for at in files {
    item = survey.items[at]
    if sources.get(item.destination) is some(first) {
      fail Refusal.same_destination(first, item.path, item.destination)
    }

    sources[item.destination] = item.path
  }

  for destination, inside in sources {
    var folder = places.folder_of(destination)
    while folder != "" {
      if sources.get(folder) is some(file) { fail Refusal.file_is_folder(file, inside, folder) }
      folder = places.folder_of(folder)
    }
  }

  Set.of(sources.keys())
}

// Reads the include lines again from the final bytes, and looks each one up in the final tree. The
// rewriting isn't proved, so this is what stops a slip in it from reaching the export.
fn check_includes(survey: Survey, item: Item, tree: layout.Tree) {
  scan = includes.scan(item.contents.bytes)
  if not scan.unclear_lines.is_empty() { panic("an exported file has an unclear include") }

  targets = Map.of(item.links, link => (link.include.line, link.target))
  for include in scan.includes {
    found = includes.resolve(include.name, item.destination, tree.search_folders, tree.files)
    if targets.get(include.line) is some(target) {
      if found != survey.items[target].destination { panic("an include doesn't find its file") }
    } else if found is some(path) {
      fail Refusal.hidden_public(item.path, include.line, path)
    } else if not survey.policy.declares_public(include.name.text) {
      panic("an include is neither exported nor public")
    }
  }
}
