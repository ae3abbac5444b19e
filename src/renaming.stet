// Gives a file's includes new names, so that they still work in the open project's layout.
import ./encodings
import ./includes { Include, Name }
import ./items { File, Item, Link }
import ./layout { Tree }
import ./places
import ./policy { Policy }
import ./terms

// Where a file is in the project, and where it goes in the export.
data Placement { path: Text, destination: Text }

pub type Renamer {
  tree: Tree,
  placements: List<Placement?>,  // an entry for each item
}

pub fn Renamer.of(policy: Policy, all: [Item]) -> Renamer {
  placements = all.map(item => placement_of(item, policy))
  files = Set.of(placements.filter_map(placement => placement?.destination))
  Renamer { tree: Tree { files, search_folders: policy.new_search_folders() }, placements }
}

// Returns none for a missing include, or a file whose destination isn't UTF-8 or holds a term.
fn placement_of(item: Item, policy: Policy) -> Placement? {
  :file(file) = item else return none
  is_usable = encodings.is_utf8_path(file.destination)
    and terms.find_in_path(file.destination, policy.terms).is_empty()
  if not is_usable { return none }
  Placement { path: file.path, destination: file.destination }
}

// Gives a new name to each link that needs one, or adds a fault if no include line could hold it.
pub fn Renamer.rename_includes(self, edit file: File) {
  for at in 0..file.links.size {
    include = file.links[at].include
    if @name_for(file.links[at], file.path, file.destination) is some(name) {
      if name != include.name { file.links[at].new_name = name }
    } else {
      file.faults.push(:unclear_include(include.line))
    }
  }
}

// A target with no placement holds the file back, so its name is simply left out. That way a term
// in a header's name counts against that one header, and not against each file that includes it.
fn Renamer.name_for(self, link: Link, path: Str, destination: Str) -> Name? {
  name = link.include.name
  target = @placements[link.target] else return Name { form: name.form, text: "" }
  was_beside =
    name.form is :quoted and places.follow(places.folder_of(path), name.text) == target.path
  @tree.respell(name, was_beside, destination, target.destination)
}

// A public include has no link, and so keeps its name.
pub spec fn exported_name(include: Include, links: [Link]) -> Name {
  last = links.last() else return include.name
  if last.include == include and last.new_name is some(name) { return name }
  exported_name(include, links[..links.size - 1])
}

pub spec fn joined(gaps: [List<u8>], all: [Include], links: [Link]) -> [u8] {
  gap = gaps.get(all.size) else []
  last = all.last() else return gap
  joined(gaps, all[..all.size - 1], links) + includes.spelling(exported_name(last, links)) + gap
}

// Returns the gaps, with each include's exported name between one and the next.
pub fn join(gaps: [List<u8>], all: [Include], links: [Link]) -> List<u8> {
  require gaps.size == all.size + 1
  claim result == joined(gaps, all, links)

  var new_names = Map<Include, Name>()
  for done, link in links {
    invariant every include in all {
      (new_names.get(include) else include.name) == exported_name(include, links[..done])
    }

    if link.new_name is some(name) { new_names[link.include] = name }
  }

  var bytes = copy gaps[0]
  for done, include in all {
    invariant bytes == joined(gaps, all[..done], links)

    bytes.extend((new_names.get(include) else include.name).stored())
    bytes.extend(gaps[done + 1])
  }

  bytes
}
