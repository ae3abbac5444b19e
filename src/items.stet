// Gathers the wanted files, and all that their include lines lead to.
import ./changes { Changes }
import ./faults { Fault }
import ./includes { Include, Name }
import ./notices { Added }
import ./policy { Policy }
import ./routes { Routes }

// Where a file's bytes are read from: a path in the project, or in the policy's folder.
pub type Origin = project(Text) | stand_in(Text)

pub data Contents { bytes: List<u8> = [], is_executable: Bool = false }

// An include line that isn't public, as the file had it.
pub data Link {
  include: Include,
  target: Size,            // the position of the item that it names
  new_name: Name? = none,  // what the export has in its place, if that differs
}

// Returns true if this is what the link's include looks like in the export.
pub fn Link.became(self, include: Include, file: File) -> Bool {
  file.original_line(include.line) == @include.line
    and include.name == (@new_name else @include.name)
}

// What's gathered: a file, or an include that finds no file and isn't declared public.
pub type Item = file(File) | missing(name: Text)

// Returns a file's path, or a missing include's name as it's written.
pub fn Item.name(self) -> Str {
  match self {
    :file(file) => file.path
    :missing(name) => name
  }
}

pub fn Item.links(self) -> [Link] {
  match self {
    :file(file) => file.links
    :missing(_) => []
  }
}

pub fn Item.is_wanted(self) -> Bool { self is :file(file) and file.is_wanted }

// Returns true if it can't leave, whatever it includes.
pub fn Item.is_blocker(self) -> Bool {
  match self {
    :file(file) => not file.faults.is_empty()
    :missing(_) => true
  }
}

// A project file, or its stand-in. It has no contents or links unless it's read.
pub data File {
  path: Text,
  destination: Text,  // its path in the export
  origin: Origin,
  is_wanted: Bool = false,
  faults: List<Fault> = [],
  contents: Contents = Contents {},
  original: ProofOnly<Contents> = proof_only(Contents {}),  // as it was read, before any rewriting
  is_text: Bool = true,  // both as it was read and as it would leave
  links: List<Link> = [],
  reworded: Changes = Changes {},
  notice: Added? = none,
}

// Returns the original's number for a line of the export, or none for a line of an added notice.
pub fn File.original_line(self, line: Int) -> Int? {
  claim if @notice is none and @reworded.lost_before.is_empty() { result == line }

  before = if @notice is some(added) { try added.line_before(line) } else { line }
  @reworded.original_line(before)
}

pub fn File.is_read(self) -> Bool {
  not @faults.any(fault => fault is :no_owner | :private_owner(_) | :not_a_file)
}

pub spec fn File.is_as_read(self) -> Bool { @contents == @original and @notice is none }

// The origin is the path's approved stand-in, or else that very file, whose owner is permitted.
pub spec fn is_permitted(policy: Policy, path: Str, origin: Origin) -> Bool {
  match origin {
    :project(file) => file == path
      and not policy.stand_ins.has(path)
      and policy.owner_of(file) is some(owner)
      and policy.permitted.has(owner)
    :stand_in(file) => policy.stand_ins.get(path) == file
  }
}

// The file's original contents are what a read of its own origin returned.
pub spec fn was_fetched(file: File) -> Bool {
  any fetch(origin, _) returned some(contents) {
    origin == file.origin and contents == file.original
  }
}

// The links are the includes of the file as it was read, and those that have no link are public.
pub spec fn is_traced(policy: Policy, path: Str, bytes: [u8], links: [Link]) -> Bool {
  includes.scan(path, bytes) returns _ and accounts_for(policy, includes.scan(path, bytes), links)
}

spec fn accounts_for(policy: Policy, found: includes.Scan, links: [Link]) -> Bool {
  found.unclear_lines.is_empty()
    and (every link in links { found.includes.has(link.include) })
    and (every at in 1..links.size { links[at - 1].include.end <= links[at].include.start })
    and every include in found.includes {
      (any link in links { link.include == include }) or policy.declares_public(include.name.text)
    }
}

// What's known of a file with no fault, once it's gathered.
pub spec fn is_admitted(policy: Policy, file: File) -> Bool {
  is_permitted(policy, file.path, file.origin)
    and is_traced(policy, file.path, file.original.bytes, file.links)
}

// No file has been rewritten yet, and each that has no fault is admitted.
pub spec fn are_as_gathered(policy: Policy, items: [Item]) -> Bool {
  every item in items {
    if item is :file(file) {
      file.is_as_read() and if file.faults.is_empty() { is_admitted(policy, file) }
    }
  }
}

pub spec fn has_valid_links(items: [Item]) -> Bool {
  every item in items { links_below(item.links(), items.size) }
}

pub spec fn links_below(links: [Link], count: Int) -> Bool {
  every link in links { link.target < count }
}

spec fn Item.is_file_at(self, path: Str) -> Bool { self is :file(file) and file.path == path }

// No wanted file is overlooked, and no other is taken for wanted.
pub spec fn has_the_wanted(policy: Policy, files: Set<Text>, items: [Item]) -> Bool {
  (every item in items {
    if item is :file(file) and file.is_wanted { policy.wants(file.path) }
  })
    and every path in files {
      if policy.wants(path) {
        any item in items { item is :file(file) and file.path == path and file.is_wanted }
      }
    }
}

// An include that finds a file is linked to that very file, even if its name is public too.
pub spec fn has_true_links(policy: Policy, files: Set<Text>, items: [Item]) -> Bool {
  every item in items {
    if item is :file(file)
        and file.faults.is_empty()
        and includes.scan(file.path, file.original.bytes) returns found {
      every include in found.includes {
        if includes.resolve(include.name, file.path, policy.search_folders, files) is some(path) {
          any link in file.links {
            link.include == include
              and link.target < items.size
              and items[link.target].is_file_at(path)
          }
        }
      }
    }
  }
}

// No link leads anywhere else: it's to the file that its include finds, or else to a missing
// include.
pub spec fn has_no_false_links(policy: Policy, files: Set<Text>, items: [Item]) -> Bool {
  every item in items {
    if item is :file(file) {
      every link in file.links {
        link.target < items.size
          and match includes.resolve(link.include.name, file.path, policy.search_folders, files) {
            some(path) => items[link.target].is_file_at(path)
            none => items[link.target] is :missing(_)
          }
      }
    }
  }
}

// What tells one item from another, before it's loaded.
type ItemKey = file(path: Text) | missing(name: Text)

spec fn stands_for(policy: Policy, item: Item, key: ItemKey) -> Bool {
  match key {
    :file(path) => item.is_file_at(path) and item.is_wanted() == policy.wants(path)
    :missing(_) => item is :missing(_)
  }
}

// Each include that finds a file has a link to where that file is among the keys.
spec fn links_all_found(policy: Policy, files: Set<Text>, file: File, keys: [ItemKey]) -> Bool {
  includes.scan(file.path, file.original.bytes) returns _
    and every include in includes.scan(file.path, file.original.bytes).includes {
      is_linked(policy, files, file.path, include, file.links, keys)
    }
}

spec fn links_only_found(policy: Policy, files: Set<Text>, file: File, keys: [ItemKey]) -> Bool {
  every link in file.links {
    link.target < keys.size
      and match includes.resolve(link.include.name, file.path, policy.search_folders, files) {
        some(path) => keys[link.target] is :file(linked) and linked == path
        none => keys[link.target] is :missing(_)
      }
  }
}

spec fn is_linked(
  policy: Policy,
  files: Set<Text>,
  from: Str,
  include: Include,
  links: [Link],
  keys: [ItemKey],
) -> Bool {
  if includes.resolve(include.name, from, policy.search_folders, files) is some(path) {
    any link in links {
      link.include == include
        and link.target < keys.size
        and keys[link.target] is :file(linked)
        and linked == path
    }
  }
}

// Gives each item a position, in the order that they're first met.
type Queue { keys: List<ItemKey> = [], positions: Map<ItemKey, Size> = Map() }
  claim every key, position in @positions { position < @keys.size and @keys[position] == key }

fn Queue.add(edit self, key: ItemKey) -> ignorable Size {
  claim result < @keys.size and @keys.size >= old @keys.size
  claim @keys[result] == key and (old @keys).is_prefix_of(@keys)

  if @positions.get(key) is some(position) { return position }
  @keys.push(key)
  @positions[key] = @keys.size - 1
  @keys.size - 1
}

// `read` returns none for a link or another special file. It's never asked for a private file.
pub fn gather<E>(
  policy: Policy,
  project_files: Set<Text>,
  symlinks: Set<Text>,
  read: fn(Origin) -> Contents? fails E,
) -> List<Item> {
  claim before fetch(origin, _) {
    if origin is :project(path) { is_permitted(policy, path, origin) }
  }

  claim if succeeds { has_valid_links(result) }
  claim if succeeds and with_stand_ins(policy, project_files) returns all {
    has_the_wanted(policy, all, result)
      and has_true_links(policy, all, result)
      and has_no_false_links(policy, all, result)
  }

  claim if succeeds {
    every item in result {
      if item is :file(file) and file.faults.is_empty() { was_fetched(file) }
    }
  }

  claim if succeeds { are_as_gathered(policy, result) }

  files = with_stand_ins(policy, project_files)
  routes = Routes.of(files, symlinks)
  var queue = Queue {}, items = List<Item>()
  for path in files {
    invariant every done in files {
      if not _rest.has(done) and policy.wants(done) { queue.keys.has(:file(done)) }
    }

    if policy.wants(path) { queue.add(:file(path)) }
  }

  while items.size < queue.keys.size {
    invariant every path in files {
      if policy.wants(path) { queue.keys.has(:file(path)) }
    }

    invariant every item in items {
      if item is :file(file) { links_only_found(policy, files, file, queue.keys) }
    }

    invariant every at in 0..items.size { stands_for(policy, items[at], queue.keys[at]) }
    invariant every item in items {
      if item is :file(file) and file.faults.is_empty() {
        links_all_found(policy, files, file, queue.keys)
      }
    }

    match copy queue.keys[items.size] {
      :missing(name) => items.push(:missing(name))
      :file(path) => {
        var file = load(policy, path, read)
        file.add_links(policy, files, routes, edit queue)
        items.push(:file(file))
      }
    }
  }

  items
}

pub fn with_stand_ins(policy: Policy, project_files: Set<Text>) -> Set<Text> {
  claim every path: Text {
    result.has(path) == (project_files.has(path) or policy.stand_ins.has(path))
  }

  project_files.union(Set.of(policy.stand_ins.keys()))
}

fn load<E>(policy: Policy, path: Str, read: fn(Origin) -> Contents? fails E) -> File {
  claim if succeeds and result.faults.is_empty() {
    is_permitted(policy, result.path, result.origin) and was_fetched(result)
  }

  claim if succeeds {
    result.path == path and result.is_wanted == policy.wants(path)
  }

  claim if succeeds { result.links.is_empty() and result.is_as_read() }

  origin: Origin = if policy.stand_ins.get(path) is some(stand_in) {
    :stand_in(stand_in)
  } else {
    :project(path)
  }

  destination = policy.destination_of(path)
  var file = File { path, destination, origin, is_wanted: policy.wants(path) }
  if origin is :project(_) and ownership_fault(policy, path) is some(fault) {
    file.faults.push(fault)
  } else if fetch(origin, read) is some(contents) {
    file.original = proof_only(contents)
    file.contents = contents
  } else {
    file.faults.push(:not_a_file)
  }

  file
}

// Every read goes through here, so that claims can name it.
fn fetch<E>(origin: Origin, read: fn(Origin) -> Contents? fails E) -> Contents? { read(origin) }

fn ownership_fault(policy: Policy, path: Str) -> Fault? {
  owner = policy.owner_of(path) else return :no_owner
  if policy.permitted.has(owner) { none } else { :private_owner(owner) }
}

// A project file comes before a public name, since it's the one that the client's build uses.
fn File.add_links(edit self, policy: Policy, files: Set<Text>, routes: Routes, edit queue: Queue) {
  claim queue.keys.size >= old queue.keys.size
  claim if (old @links).is_empty() { links_below(@links, queue.keys.size) }
  claim if (old @links).is_empty() { links_only_found(policy, files, self, queue.keys) }
  claim @faults.size >= old @faults.size
  claim (old queue.keys).is_prefix_of(queue.keys)
  claim if @contents == @original { links_all_found(policy, files, self, queue.keys) }
  claim if (old @links).is_empty() and @faults.is_empty() {
    is_traced(policy, @path, @contents.bytes, @links)
  }

  found = includes.scan(@path, @contents.bytes)
  for line in found.unclear_lines { @faults.push(:unclear_include(line)) }
  for done, include in found.includes {
    invariant every earlier in found.includes[..done] {
      is_linked(policy, files, @path, earlier, @links, queue.keys)
    }

    invariant if (old @links).is_empty() {
      (every link in @links { found.includes.has(link.include) })
        and (every at in 1..@links.size { @links[at - 1].include.end <= @links[at].include.start })
        and (@links.is_empty()
          or (done > 0 and @links[@links.size - 1].include.end <= found.includes[done - 1].end))
    }

    invariant every earlier in found.includes[..done] {
      (any link in @links { link.include == earlier }) or policy.declares_public(earlier.name.text)
    }

    if includes.resolve(include.name, @path, policy.search_folders, files) is some(path) {
      @links.push(Link { include, target: queue.add(:file(path)) })
    } else if not policy.declares_public(include.name.text) {
      @links.push(Link { include, target: queue.add(:missing(include.name.text)) })
      continue  // It holds the file back already, and a stand-in for it would settle the doubt.
    }

    if routes.obstacle(include.name, @path, policy.search_folders, files) is some(place) {
      @faults.push(:unclear_route(include.line, place))
    }
  }
}
