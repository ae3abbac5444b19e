// All reading from the disk. No link is followed below a folder that the user named.
import file_details
import io
import ./items { Contents, File }
import ./parsing
import ./policy { Policy }
import ./survey { Survey }

pub const rules_name = "rules.txt"

// A project's history holds its private files too, in forms that no search could see into.
const history_names = [".git", ".hg", ".svn"]

pub spec fn was_parsed(rules: Policy) -> Bool {
  any parsing.parse(_, _) returned parsed { identical(parsed, rules) }
}

// The original bytes were read from the path that the file's origin names, in the right folder.
pub spec fn was_read(file: File, policy_path: Path, project_path: Path) -> Bool {
  any io.Folder.read(folder, name, _) returned bytes {
    bytes == file.original.bytes and any io.Folder.open_to_read(top) returned opened {
      identical(opened, folder) and match file.origin {
        :project(path) => top == project_path and name == path
        :stand_in(path) => top == policy_path and name == path
      }
    }
  }
}

pub fn read_survey(policy_path: Path, project_path: Path) -> Survey {
  claim if succeeds { was_parsed(result.policy) }
  claim if succeeds {
    every at in 0..result.items.size {
      if result.leaves[at] {
        result.items[at] is :file(file) and was_read(file, policy_path, project_path)
      }
    }
  }

  policy_folder = io.Folder.open_to_read(policy_path)
  rules = parsing.parse(
    policy_folder.read_text(rules_name),
    file => read_contents(policy_folder, file)?.bytes,
  )
  project = io.Folder.open_to_read(project_path)
  (files, symlinks) = list_files(project)
  survey = Survey.of(rules, files, symlinks, origin => match origin {
    :project(path) => read_contents(project, path)
    :stand_in(file) => read_contents(policy_folder, file)
  })

  prove any io.Folder.open_to_read(top) returned opened {
    top == policy_path and identical(opened, policy_folder)
  }

  prove any io.Folder.open_to_read(top) returned opened {
    top == project_path and identical(opened, project)
  }

  // The survey only knows what each fetch returned, so this says where that came from.
  prove every items.fetch(origin, _) returned fetched {
    if fetched is some(contents) {
      match origin {
        :project(path) => came_from(project, path, contents)
        :stand_in(file) => came_from(policy_folder, file, contents)
      }
    }
  }

  // Without this step, the search for the next one is long and may give up.
  prove every at in 0..survey.items.size {
    if survey.leaves[at] and survey.items[at] is :file(file) {
      match file.origin {
        :project(path) => came_from(project, path, file.original)
        :stand_in(path) => came_from(policy_folder, path, file.original)
      }
    }
  }

  prove every at in 0..survey.items.size {
    if survey.leaves[at] {
      survey.items[at] is :file(file) and was_read(file, policy_path, project_path)
    }
  }

  survey
}

// Links and other special files are listed too, so that they show up as blockers. The second
// set has just the links.
fn list_files(project: io.Folder) -> (Set<Text>, Set<Text>) {
  var files = Set<Text>(), symlinks = Set<Text>()
  for entry in project.walk(enter: path => not is_history(path)) {
    if entry.stat.kind is :folder or is_history(entry.name) { continue }
    files.add(entry.name)
    if entry.stat.kind is :link { symlinks.add(entry.name) }
  }

  (files, symlinks)
}

fn is_history(path: Str) -> Bool {
  path.split('/').any(name => history_names.any(history => name == history))
}

spec fn came_from(folder: io.Folder, path: Str, contents: Contents) -> Bool {
  any io.Folder.read(from, name, _) returned bytes {
    identical(from, folder) and name == path and bytes == contents.bytes
  }
}

fn read_contents(folder: io.Folder, path: Str) -> Contents? {
  claim if succeeds and result is some(contents) { came_from(folder, path, contents) }

  details = file_details.metadata_in(folder, path) else fail folder.error(path, :missing)
  if details.kind is not :file { return none }
  Contents { bytes: folder.read(path), is_executable: details.mode & 0o100 != 0 }
}
