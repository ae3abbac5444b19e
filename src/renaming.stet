// Chooses new names for a file's includes, so that they still work in the open project's layout.
import ./includes { Name }
import ./items { Item, Link }
import ./layout { Tree }
import ./places
import ./policy { Policy }
import ./terms

// Where a file is in the project, and where it goes in the export.
data Placement { path: Text, destination: Text }

pub type Renamer {
  tree: Tree,
  placements: List<Placement?>,  // an entry for each item
}

pub fn Renamer.of(policy: Policy, all: [Item]) -> Renamer {
  placements = all.map(item => placement_of(item, policy))
  files = Set.of(placements.filter_map(placement => placement?.destination))
  Renamer { tree: Tree { files, search_folders: policy.new_search_folders() }, placements }
}

// Returns none if the item is missing, or if its destination isn't UTF-8 or holds a term.
fn placement_of(item: Item, policy: Policy) -> Placement? {
  is_usable = not item.faults.has(:missing)
    and terms.is_utf8_path(item.destination)
    and terms.find_in_path(item.destination, policy.terms).is_empty()
  if not is_usable { return none }
  Placement { path: item.path, destination: item.destination }
}

// Gives a new name to each link that needs one, or adds a fault if no include line could hold it.
pub fn Renamer.rename_includes(self, edit item: Item) {
  for at in 0..item.links.size {
    include = item.links[at].include
    if @name_for(item.links[at], item.path, item.destination) is some(name) {
      if name != include.name { item.links[at].new_name = name }
    } else {
      item.faults.push(:unclear_include(include.line))
    }
  }
}

// A target with no placement holds the file back, so its name is simply left out. That way a term
// in a header's name counts against that one header, and not against each file that includes it.
fn Renamer.name_for(self, link: Link, path: Str, destination: Str) -> Name? {
  name = link.include.name
  target = @placements[link.target] else return Name { form: name.form, text: "" }
  was_beside =
    name.form is :quoted and places.follow(places.folder_of(path), name.text) == target.path
  @tree.respell(name, was_beside, destination, target.destination)
}
