// Gathers the wanted files, and all that their include lines lead to.
import ./faults { Fault }
import ./includes { Include, Name }
import ./lines { Changes }
import ./notices { Added }
import ./policy { Policy }
import ./routes { Routes }

// Where a file's bytes are read from: a path in the project, or in the policy's folder.
pub type Origin = project(Text) | stand_in(Text)

pub data Contents { bytes: List<u8> = [], is_executable: Bool = false }

// An include line that isn't public, as the file had it.
pub data Link {
  include: Include,
  target: Size,            // the position of the item that it names
  new_name: Name? = none,  // what the export has in its place, if that differs
}

// Returns true if this is what the link's include looks like in the export.
pub fn Link.became(self, include: Include, item: Item) -> Bool {
  item.original_line(include.line) == @include.line
    and include.name == (@new_name else @include.name)
}

// A file, or an include that names no file. Then its path is the name, and its fault is `missing`.
pub data Item {
  path: Text,
  destination: Text,  // its path in the export
  origin: Origin,
  is_wanted: Bool = false,
  faults: List<Fault> = [],
  contents: Contents = Contents {},
  original: ProofOnly<Contents> = proof_only(Contents {}),  // as it was read, before any rewriting
  is_text: Bool = true,  // both as it was read and as it would leave
  links: List<Link> = [],
  reworded: Changes = Changes {},
  notice: Added? = none,
}

// Returns the original's number for a line of the export, or none for a line of an added notice.
pub fn Item.original_line(self, line: Int) -> Int? {
  claim if @notice is none and @reworded.lost_before.is_empty() { result == line }

  before = if @notice is some(added) { try added.line_before(line) } else { line }
  @reworded.original_line(before)
}

pub fn Item.is_read(self) -> Bool {
  not @faults.any(fault => fault is :no_owner | :private_owner(_) | :not_a_file | :missing)
}

pub spec fn Item.is_as_read(self) -> Bool { @contents == @original and @notice is none }

// The origin is the path's approved stand-in, or else that very file, whose owner is permitted.
pub spec fn is_permitted(policy: Policy, path: Str, origin: Origin) -> Bool {
  match origin {
    :project(file) => file == path
      and not policy.stand_ins.has(path)
      and policy.owner_of(file) is some(owner)
      and policy.permitted.has(owner)
    :stand_in(file) => policy.stand_ins.get(path) == file
  }
}

// The item's original contents are what a read of its own origin returned.
pub spec fn was_fetched(item: Item) -> Bool {
  any fetch(origin, _) returned some(contents) {
    origin == item.origin and contents == item.original
  }
}

// The links are the includes of the file as it was read, and those that have no link are public.
pub spec fn is_traced(policy: Policy, path: Str, bytes: [u8], links: [Link]) -> Bool {
  includes.scan(path, bytes) returns _ and accounts_for(policy, includes.scan(path, bytes), links)
}

spec fn accounts_for(policy: Policy, found: includes.Scan, links: [Link]) -> Bool {
  found.unclear_lines.is_empty()
    and (every link in links { found.includes.has(link.include) })
    and (every at in 1..links.size { links[at - 1].include.end <= links[at].include.start })
    and every include in found.includes {
      (any link in links { link.include == include }) or policy.declares_public(include.name.text)
    }
}

// What's known of a file with no fault, once it's gathered.
pub spec fn is_admitted(policy: Policy, item: Item) -> Bool {
  is_permitted(policy, item.path, item.origin)
    and is_traced(policy, item.path, item.original.bytes, item.links)
}

pub spec fn has_valid_links(items: [Item]) -> Bool {
  every item in items { links_below(item, items.size) }
}

pub spec fn links_below(item: Item, count: Int) -> Bool {
  every link in item.links { link.target < count }
}

// No wanted file is overlooked, and no other is taken for wanted.
pub spec fn has_the_wanted(policy: Policy, files: Set<Text>, items: [Item]) -> Bool {
  (every item in items {
    if item.is_wanted { policy.wants(item.path) }
  })
    and every path in files {
      if policy.wants(path) {
        any item in items { item.path == path and item.is_wanted }
      }
    }
}

// An include that finds a file is linked to that very file, even if its name is public too.
pub spec fn has_true_links(policy: Policy, files: Set<Text>, items: [Item]) -> Bool {
  every item in items {
    if item.faults.is_empty() and includes.scan(item.path, item.original.bytes) returns found {
      every include in found.includes {
        if includes.resolve(include.name, item.path, policy.search_folders, files) is some(path) {
          any link in item.links {
            link.include == include and link.target < items.size and items[link.target].path == path
          }
        }
      }
    }
  }
}

// No link leads anywhere else: it's to the file that its include finds, or else to a blocker.
pub spec fn has_no_false_links(policy: Policy, files: Set<Text>, items: [Item]) -> Bool {
  every item in items {
    every link in item.links {
      link.target < items.size
        and match includes.resolve(link.include.name, item.path, policy.search_folders, files) {
          some(path) => items[link.target].path == path
          none => not items[link.target].faults.is_empty()
        }
    }
  }
}

type Target = file(Text) | missing(Text)

spec fn stands_for(policy: Policy, item: Item, target: Target) -> Bool {
  match target {
    :file(path) => item.path == path and item.is_wanted == policy.wants(path)
    :missing(_) => not item.faults.is_empty() and not item.is_wanted
  }
}

// Each include that finds a file has a link to where that file is among the targets.
spec fn links_all_found(policy: Policy, files: Set<Text>, item: Item, targets: [Target]) -> Bool {
  includes.scan(item.path, item.original.bytes) returns _
    and every include in includes.scan(item.path, item.original.bytes).includes {
      is_linked(policy, files, item.path, include, item.links, targets)
    }
}

spec fn links_only_found(policy: Policy, files: Set<Text>, item: Item, targets: [Target]) -> Bool {
  every link in item.links {
    link.target < targets.size
      and match includes.resolve(link.include.name, item.path, policy.search_folders, files) {
        some(path) => targets[link.target] is :file(linked) and linked == path
        none => targets[link.target] is :missing(_)
      }
  }
}

spec fn is_linked(
  policy: Policy,
  files: Set<Text>,
  from: Str,
  include: Include,
  links: [Link],
  targets: [Target],
) -> Bool {
  if includes.resolve(include.name, from, policy.search_folders, files) is some(path) {
    any link in links {
      link.include == include
        and link.target < targets.size
        and targets[link.target] is :file(linked)
        and linked == path
    }
  }
}

// Gives each target a position, in the order that they're first met.
type Queue { targets: List<Target> = [], positions: Map<Target, Size> = Map() }
  claim every target, position in @positions {
    position < @targets.size and @targets[position] == target
  }

fn Queue.add(edit self, target: Target) -> ignorable Size {
  claim result < @targets.size and @targets.size >= old @targets.size
  claim @targets[result] == target and (old @targets).is_prefix_of(@targets)

  if @positions.get(target) is some(position) { return position }
  @targets.push(target)
  @positions[target] = @targets.size - 1
  @targets.size - 1
}

// `read` returns none for a link or another special file. It's never asked for a private file.
pub fn gather<E>(
  policy: Policy,
  project_files: Set<Text>,
  symlinks: Set<Text>,
  read: fn(Origin) -> Contents? fails E,
) -> List<Item> {
  claim before fetch(origin, _) {
    if origin is :project(path) { is_permitted(policy, path, origin) }
  }

  claim if succeeds { has_valid_links(result) }
  claim if succeeds and with_stand_ins(policy, project_files) returns all {
    has_the_wanted(policy, all, result)
      and has_true_links(policy, all, result)
      and has_no_false_links(policy, all, result)
  }

  claim if succeeds {
    every item in result {
      if item.faults.is_empty() { was_fetched(item) }
    }
  }

  claim if succeeds {
    every item in result {
      item.is_as_read() and if item.faults.is_empty() { is_admitted(policy, item) }
    }
  }

  files = with_stand_ins(policy, project_files)
  routes = Routes.of(files, symlinks)
  var queue = Queue {}, items = List<Item>()
  for path in files {
    invariant every done in files {
      if not _rest.has(done) and policy.wants(done) { queue.targets.has(:file(done)) }
    }

    if policy.wants(path) { queue.add(:file(path)) }
  }

  while items.size < queue.targets.size {
    invariant every path in files {
      if policy.wants(path) { queue.targets.has(:file(path)) }
    }

    invariant every item in items { links_only_found(policy, files, item, queue.targets) }
    invariant every at in 0..items.size { stands_for(policy, items[at], queue.targets[at]) }
    invariant every item in items {
      if item.faults.is_empty() { links_all_found(policy, files, item, queue.targets) }
    }

    match copy queue.targets[items.size] {
      :missing(name) => items.push(Item {
        path: name,
        destination: name,
        origin: :project(name),
        faults: [:missing],
      })
      :file(path) => {
        var item = load(policy, path, read)
        item.add_links(policy, files, routes, edit queue)
        items.push(item)
      }
    }
  }

  items
}

pub fn with_stand_ins(policy: Policy, project_files: Set<Text>) -> Set<Text> {
  claim every path: Text {
    result.has(path) == (project_files.has(path) or policy.stand_ins.has(path))
  }

  project_files.union(Set.of(policy.stand_ins.keys()))
}

fn load<E>(policy: Policy, path: Str, read: fn(Origin) -> Contents? fails E) -> Item {
  claim if succeeds and result.faults.is_empty() {
    is_permitted(policy, result.path, result.origin) and was_fetched(result)
  }

  claim if succeeds {
    result.path == path and result.is_wanted == policy.wants(path)
  }

  claim if succeeds { result.links.is_empty() and result.is_as_read() }

  origin: Origin = if policy.stand_ins.get(path) is some(file) {
    :stand_in(file)
  } else {
    :project(path)
  }

  destination = policy.destination_of(path)
  var item = Item { path, destination, origin, is_wanted: policy.wants(path) }
  if origin is :project(_) and ownership_fault(policy, path) is some(fault) {
    item.faults.push(fault)
  } else if fetch(origin, read) is some(contents) {
    item.original = proof_only(contents)
    item.contents = contents
  } else {
    item.faults.push(:not_a_file)
  }

  item
}

// Every read goes through here, so that claims can name it.
fn fetch<E>(origin: Origin, read: fn(Origin) -> Contents? fails E) -> Contents? { read(origin) }

fn ownership_fault(policy: Policy, path: Str) -> Fault? {
  owner = policy.owner_of(path) else return :no_owner
  if policy.permitted.has(owner) { none } else { :private_owner(owner) }
}

// A project file comes before a public name, since it's the one that the client's build uses.
fn Item.add_links(edit self, policy: Policy, files: Set<Text>, routes: Routes, edit queue: Queue) {
  claim queue.targets.size >= old queue.targets.size
  claim if (old @links).is_empty() { links_below(self, queue.targets.size) }
  claim if (old @links).is_empty() { links_only_found(policy, files, self, queue.targets) }
  claim @faults.size >= old @faults.size
  claim (old queue.targets).is_prefix_of(queue.targets)
  claim if @contents == @original { links_all_found(policy, files, self, queue.targets) }
  claim if (old @links).is_empty() and @faults.is_empty() {
    is_traced(policy, @path, @contents.bytes, @links)
  }

  found = includes.scan(@path, @contents.bytes)
  for line in found.unclear_lines { @faults.push(:unclear_include(line)) }
  for done, include in found.includes {
    invariant every earlier in found.includes[..done] {
      is_linked(policy, files, @path, earlier, @links, queue.targets)
    }

    invariant if (old @links).is_empty() {
      (every link in @links { found.includes.has(link.include) })
        and (every at in 1..@links.size { @links[at - 1].include.end <= @links[at].include.start })
        and (@links.is_empty()
          or (done > 0 and @links[@links.size - 1].include.end <= found.includes[done - 1].end))
    }

    invariant every earlier in found.includes[..done] {
      (any link in @links { link.include == earlier }) or policy.declares_public(earlier.name.text)
    }

    if includes.resolve(include.name, @path, policy.search_folders, files) is some(path) {
      @links.push(Link { include, target: queue.add(:file(path)) })
    } else if not policy.declares_public(include.name.text) {
      @links.push(Link { include, target: queue.add(:missing(include.name.text)) })
      continue  // It holds the file back already, and a stand-in for it would settle the doubt.
    }

    if routes.obstacle(include.name, @path, policy.search_folders, files) is some(place) {
      @faults.push(:unclear_route(include.line, place))
    }
  }
}
