// The clean tree. A preview prints an Export, and the export command saves one.
import ./includes { Include }
import ./items { File }
import ./layout { Tree }
import ./places
import ./policy { IdleOwnership }
import ./survey { Survey }

pub type Export {
  pub readonly survey: Survey,
  // positions of the survey's items, in the order of their new paths
  pub readonly files: List<Size>,
  pub readonly tree: Tree,
}
  claim every at in @files { at < @survey.leaves.size and @survey.leaves[at] }
  claim every at in 0..@survey.leaves.size {
    if @survey.leaves[at] { @files.has(at) }
  }
  // Each pattern of a private owner has the last word on some file of the project.
  claim every at, rule in @survey.policy.ownerships {
    @survey.policy.permitted.has(rule.owner)
      or any path in @survey.project_files { policy.decides(@survey.policy, at, path) }
  }
  // Each permitted name is an owner's, and so isn't a stray word of a note.
  claim every name in @survey.policy.permitted {
    any rule in @survey.policy.ownerships { rule.owner == name }
  }
  claim has_just(@tree.files, @survey, @files) and are_apart(@survey, @files)
  claim every at in @files {
    @survey.items[at] is :file(file)
      and if includes.scan(file.path, file.contents.bytes) returns found {
        found.unclear_lines.is_empty()
          and every include in found.includes { is_supplied(include, file, @survey, @tree) }
      }
  }

// The exported path of the item at a position, if that's a file.
spec fn destination_at(survey: Survey, at: Int) -> Text? {
  if survey.items.get(at) is some(:file(file)) { file.destination } else { none }
}

// The paths are those that the files go to.
spec fn has_just(paths: Set<Text>, survey: Survey, files: [Size]) -> Bool {
  (every at in files { destination_at(survey, at) is some(path) and paths.has(path) })
    and (every path in paths {
      any at in files { destination_at(survey, at) == path }
    })
}

// No two of the files go to one path.
spec fn are_apart(survey: Survey, files: [Size]) -> Bool {
  (every at in files { at < survey.items.size }) and every first in files {
    every second in files {
      first == second or destination_at(survey, first) != destination_at(survey, second)
    }
  }
}

// In the tree, the include finds the file that its line led to in the project. Or it finds none,
// and is declared public.
spec fn is_supplied(include: Include, file: File, survey: Survey, tree: Tree) -> Bool {
  match includes.resolve(include.name, file.destination, tree.search_folders, tree.files) {
    some(path) => tree.files.has(path) and any link in file.links {
      file.original_line(include.line) == link.include.line
        and destination_at(survey, link.target) == path
    }
    none => survey.policy.declares_public(include.name.text)
  }
}

// Why no tree can be made of the files that could leave.
pub type Refusal =
  | idle_private_rule(IdleOwnership)
  | unknown_permitted(name: Text)
  | nothing_leaves
  | same_destination(first: Text, second: Text, destination: Text)
  | file_is_folder(file: Text, inside: Text, destination: Text)
  | hidden_public(includer: Text, line: Int?, by: Text)  // An include in a notice has no line.

pub fn Export.of(take survey: Survey) -> Export {
  claim if succeeds { identical(result.survey, old survey) }

  // Such a rule is likely a slip, which leaves the files that it meant to some other owner.
  for idle in survey.idle_ownerships {
    if not survey.policy.permitted.has(idle.rule.owner) { fail Refusal.idle_private_rule(idle) }
  }

  // Such a name is likely a word of a note, as in `permit us (not the client yet)`.
  if survey.policy.unknown_permitted().first() is some(name) {
    fail Refusal.unknown_permitted(name)
  }

  files = leaving_files(survey)
  if files.is_empty() { fail Refusal.nothing_leaves }

  search_folders = survey.policy.new_search_folders()
  tree = Tree { files: destinations(survey, files), search_folders }
  for at in files { check_includes(survey, survey.file(at), tree) }
  Export { survey, files, tree }
}

fn leaving_files(survey: Survey) -> List<Size> {
  claim every at in result { at < survey.leaves.size and survey.leaves[at] }
  claim every at in 0..survey.leaves.size {
    if survey.leaves[at] { result.has(at) }
  }

  var files = List<Size>()
  for at, leaves in survey.leaves {
    if leaves { files.push(at) }
  }

  files.sorted_by(at => survey.file(at).destination[..])
}

// Fails if the files can't all be in one tree.
fn destinations(survey: Survey, files: [Size]) -> Set<Text> {
  claim if succeeds { has_just(result, survey, files) and are_apart(survey, files) }

  var sources = Map<Text, Text>()
  for done, at in files {
    invariant every other in files[..done] {
      destination_at(survey, other) is some(path) and sources.has(path)
    }

    invariant every path, _ in sources {
      any other in files { destination_at(survey, other) == path }
    }

    file = survey.file(at)
    if sources.get(file.destination) is some(first) {
      fail Refusal.same_destination(first, file.path, file.destination)
    }

    sources[file.destination] = file.path
  }

  for destination, inside in sources {
    var folder = places.folder_of(destination)
    while folder != "" {
      if sources.get(folder) is some(file) { fail Refusal.file_is_folder(file, inside, folder) }
      folder = places.folder_of(folder)
    }
  }

  Set.of(sources.keys())
}

// Reads the include lines again from the final bytes, and looks each one up in the final tree. It
// isn't proved that a new name is read back the same, so this is what stops such a slip.
fn check_includes(survey: Survey, file: File, tree: Tree) {
  claim if succeeds and includes.scan(file.path, file.contents.bytes) returns found {
    found.unclear_lines.is_empty()
      and every include in found.includes { is_supplied(include, file, survey, tree) }
  }

  scan = includes.scan(file.path, file.contents.bytes)
  if not scan.unclear_lines.is_empty() { panic("an exported file has an unclear include") }

  // The links are in the same order, without the public includes.
  var links_done = 0
  for include in scan.includes {
    found = includes.resolve(include.name, file.destination, tree.search_folders, tree.files)
    if file.links.get(links_done) is some(link) and link.became(include, file) {
      if found != survey.file(link.target).destination { panic("an include doesn't find its file") }

      links_done += 1
    } else if found is some(path) {
      fail Refusal.hidden_public(file.path, file.original_line(include.line), path)
    } else if not survey.policy.declares_public(include.name.text) {
      panic("an include is neither exported nor public")
    }
  }

  if links_done != file.links.size { panic("an include was lost in the rewriting") }
}
