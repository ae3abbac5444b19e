// Says when a compiler might not take the file that `includes.resolve` does.
//
// That looks a name up by its text alone. A compiler goes through the folders on the disk, where a
// link can lead anywhere, and a/../b.h only works if there's a folder a.
import ./includes { Name }
import ./places

pub type Routes { folders: Set<Text>, symlinks: Set<Text> }

pub fn Routes.of(files: Set<Text>, take symlinks: Set<Text>) -> Routes {
  var folders = Set<Text>()
  for file in files {
    var folder = places.folder_of(file)
    while folder != "" and not folders.has(folder) {
      folders.add(folder)
      folder = places.folder_of(folder)
    }
  }

  Routes { folders, symlinks }
}

// Returns the link or the missing folder that puts the lookup in doubt, if there is one.
pub fn Routes.obstacle(
  self,
  name: Name,
  includer: Str,
  search_folders: [Text],
  files: Set<Text>,
) -> Text? {
  if @symlinks.is_empty() and not places.has_parent_step(name.text) { return none }

  var attempts = search_folders.map(folder => ("", places.join(folder, name.text)))
  if name.form is :quoted {
    attempts.insert(0, (places.folder_of(includer), copy name.text))
  }

  for (from, route) in attempts {
    entered = places.folders_entered(from, route)
    if places.follow(from, route) is some(path) and files.has(path) {
      // The folders above the file are sound, since a stand-in is the only file below a link.
      detours = entered.filter(folder => places.below(folder, path) is none)
      return copy try detours.first_where(
        folder => @symlinks.has(folder) or not @folders.has(folder)
      )
    }

    if entered.first_where(folder => @symlinks.has(folder)) is some(link) { return link }
  }

  none
}

test "a lookup is in doubt if it meets a link first, or takes a detour through no folder" {
  (text, search, expected) = each(
    ("x.h", "link", ""),
    ("y.h", "inc link", ""),
    ("y.h", "link inc", "link"),
    ("stdio.h", "inc link/sub", "link"),
    ("../link/y.h", "", "link"),
    ("../link/stand-in.h", "", ""),
    ("../link/../src/x.h", "", "link"),
    ("../inc/../src/x.h", "", ""),
    ("gone/../x.h", "", "src/gone"),
    ("gone/../y.h", "", ""),
    ("../y.h", "inc/gone", "inc/gone"),
  )
  paths: List<Text> = ["link", "link/stand-in.h", "src/a.c", "src/x.h", "inc/y.h"]
  files = Set.of(paths)
  routes = Routes.of(files, Set.of(paths[..1]))
  folders = search.words().map(folder => Text(folder))
  expect (routes.obstacle(Name { form: :quoted, text }, "src/a.c", folders, files) else "")
    == expected
}
