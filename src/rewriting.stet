// Rewrites a file's include lines so that they still work in the open project's layout.
import ./includes { Name }
import ./items { Item, Link }
import ./layout { Tree }
import ./places
import ./policy { Policy }
import ./terms

// Where an item is, and where it goes. It has no destination if it's missing, or if a term is in
// the one that it was given.
data Target { path: Text, destination: Text? }

pub type Rewriter { tree: Tree, targets: List<Target> }

pub fn Rewriter.of(policy: Policy, all: [Item]) -> Rewriter {
  targets = all.map(item => {
    is_usable = not item.faults.has(:missing)
      and terms.find_in_path(item.destination, policy.terms).is_empty()
    Target { path: item.path, destination: if is_usable { item.destination } else { none } }
  })

  files = Set.of(targets.filter_map(target => target.destination))
  search_folders = policy.new_search_folders()
  Rewriter { tree: Tree { files, search_folders }, targets }
}

// The file is as it was read, but for the names of the includes whose links have new ones.
pub spec fn is_faithful(item: Item) -> Bool {
  item.contents.is_executable == item.original.is_executable
    and item.contents.bytes == renamed(item.original.bytes, item.links, item.original.bytes.size)
}

// The bytes before `end`, with each of the links' new names in place of its old one.
spec fn renamed(bytes: [u8], links: [Link], end: Int) -> [u8] {
  last = links.last() else return bytes.slice(0, end) else []
  earlier = links[..links.size - 1]
  name = last.new_name else return renamed(bytes, earlier, end)
  renamed(bytes, earlier, last.include.start)
    + includes.spelling(name)
    + (bytes.slice(last.include.end, end) else [])
}

// A file whose preview shows no changed line is copied byte for byte.
pub proof fn unchanged_without_new_names(bytes: [u8], links: [Link]) {
  require every link in links { link.new_name is none }
  claim renamed(bytes, links, bytes.size) == bytes
}

pub fn Rewriter.rewrite(self, take item: Item) -> Item {
  claim result.path == old item.path and result.origin == old item.origin
  claim result.faults.size >= old item.faults.size
  claim result.links.size == old item.links.size
  claim every at in 0..result.links.size {
    result.links[at].target == (old item.links)[at].target
      and result.links[at].include == (old item.links)[at].include
  }

  claim result.original == old item.original and result.is_wanted == old item.is_wanted
  claim if old item.contents == old item.original { is_faithful(result) }

  for at in 0..item.links.size {
    include = item.links[at].include
    if @name_for(item.links[at], item.path, item.destination) is some(name) {
      if name != include.name { item.links[at].new_name = name }
    } else {
      item.faults.push(:unclear_include(include.line))
    }
  }

  if item.links.any(link => link.new_name is not none) {
    item.contents.bytes = with_new_names(item.contents.bytes, item.links)
  } else {
    proof unchanged_without_new_names(item.contents.bytes, item.links)
  }

  item
}

// A target with no destination holds the file back, so its name is simply left out. That way a term
// in a header's name counts against that one header, and not against each file that includes it.
fn Rewriter.name_for(self, link: Link, path: Str, destination: Str) -> Name? {
  name = link.include.name
  target = @targets[link.target]
  new_place = target.destination else return Name { form: name.form, text: "" }
  was_beside =
    name.form is :quoted and places.follow(places.folder_of(path), name.text) == target.path
  @tree.respell(name, was_beside, destination, new_place)
}

fn with_new_names(bytes: [u8], links: [Link]) -> List<u8> {
  claim result == renamed(bytes, links, bytes.size)

  var rewritten = List<u8>(), copied = 0
  for done, link in links {
    invariant every end in copied..=bytes.size {
      renamed(bytes, links[..done], end) == rewritten + bytes[copied..end]
    }

    name = link.new_name else continue
    rewritten.extend(bytes[copied..link.include.start])
    rewritten.extend(name.stored())
    copied = link.include.end
  }

  rewritten.extend(bytes[copied..])
  rewritten
}
