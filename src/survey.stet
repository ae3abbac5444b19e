// Finds each file's faults, and so which files leave.
import system
import ./encodings { is_legible }
import ./faults { Fault }
import ./items { Contents, File, Item, Origin, has_valid_links, is_admitted }
import ./policy { IdleOwnership, Policy, lists_idle_ownerships }
import ./renaming { Renamer }
import ./rewriting { is_faithful }
import ./selection
import ./terms { Sighting, is_free_of }
import ./warnings

pub type Survey {
  pub readonly policy: Policy,
  pub readonly project_files: ProofOnly<Set<Text>>,
  pub readonly idle_ownerships: List<IdleOwnership>,
  pub readonly warnings: List<Text>,  // about the rules that have no effect
  pub readonly items: List<Item>,
  pub readonly leaves: List<Bool>,  // a flag for each item
}
  claim lists_idle_ownerships(@policy, @project_files, @idle_ownerships)
  claim @leaves.size == @items.size and has_valid_links(@items)
  claim every at in 0..@items.size {
    if @leaves[at] { @items[at] is :file(file) and is_cleared(@policy, file) }
  }
  claim every at in 0..@items.size {
    if @leaves[at] {
      @items[at] is :file(file) and every link in file.links { @leaves[link.target] }
    }
  }
  claim is_best_choice(@items, @leaves)

// The set holds only files with no fault, and all that they include.
spec fn could_leave(all: [Item], set: [Bool]) -> Bool {
  set.size == all.size and every at in 0..all.size {
    if set[at] {
      all[at] is :file(file)
        and file.faults.is_empty()
        and every link in file.links { link.target < set.size and set[link.target] }
    }
  }
}

// No other choice has a wanted file that this one lacks, or gets the same ones out with less.
spec fn is_best_choice(all: [Item], leaves: [Bool]) -> Bool {
  could_leave(all, leaves) and every other: [Bool] {
    if could_leave(all, other) {
      has_wanted_of(all, leaves, other)
        and if has_wanted_of(all, other, leaves) { selection.is_subset(leaves, other) }
    }
  }
}

spec fn has_wanted_of(all: [Item], set: [Bool], other: [Bool]) -> Bool {
  set.size == all.size and other.size == all.size and every at in 0..all.size {
    if other[at] and all[at] is :file(file) and file.is_wanted { set[at] }
  }
}

// The file is an approved stand-in or its owner is permitted, and each of its includes is a link or
// public. Only their names have changed, and what the rules reword, and it has its notice. Neither
// its new path nor its bytes hold a term, and that path is UTF-8. It's text, both as it was read
// and as it leaves, or else a person has looked at it.
pub spec fn is_cleared(policy: Policy, file: File) -> Bool {
  is_admitted(policy, file)
    and is_faithful(policy, file)
    and is_utf8(system.raw_name_bytes(file.destination))
    and is_free_of(file.destination.bytes, policy.terms)
    and is_free_of(file.contents.bytes, policy.terms)
    and ((is_legible(file.original.bytes) and is_legible(file.contents.bytes))
      or any pattern in policy.checked { pattern.covers(file.path) })
}

pub fn Survey.of<E>(
  take policy: Policy,
  files: Set<Text>,
  symlinks: Set<Text>,
  read: fn(Origin) -> Contents? fails E,
) -> Survey {
  claim if succeeds {
    identical(result.policy, old policy) and result.project_files == files
  }

  claim if succeeds and items.with_stand_ins(result.policy, files) returns paths {
    items.has_the_wanted(result.policy, paths, result.items)
      and items.has_true_links(result.policy, paths, result.items)
      and items.has_no_false_links(result.policy, paths, result.items)
  }

  claim if succeeds {
    every at in 0..result.items.size {
      if result.leaves[at] { result.items[at] is :file(file) and items.was_fetched(file) }
    }
  }

  gathered = items.gather(policy, files, symlinks, read)
  idle_ownerships = policy.idle_ownerships(files)
  doubts = warnings.find(policy, files, idle_ownerships, gathered)
  all = inspect_all(gathered, policy)
  Survey {
    leaves: choose(all),
    policy,
    project_files: proof_only(files),
    idle_ownerships,
    warnings: doubts,
    items: all,
  }
}

fn inspect_all(take gathered: List<Item>, policy: Policy) -> List<Item> {
  proved require has_valid_links(gathered)
  proved require items.are_as_gathered(policy, gathered)
  claim has_valid_links(result)
  claim result.size == (old gathered).size
    and every at in 0..result.size { is_same_item(result[at], (old gathered)[at]) }
  claim every item in result {
    if item is :file(file) and file.faults.is_empty() { is_cleared(policy, file) }
  }

  renamer = Renamer.of(policy, gathered)
  var all = List<Item>()
  for at, item in take gathered {
    invariant every done in 0..at { is_same_item(all[done], (old gathered)[done]) }

    all.push(match take item {
      :file(file) => :file(inspect(rewriting.rewrite(file, renamer, policy), policy))
      :missing(name) => :missing(name)
    })
  }

  all
}

spec fn is_same_item(item: Item, gathered: Item) -> Bool {
  match gathered {
    :file(before) => item is :file(file) and comes_from(file, before)
    :missing(_) => item == gathered
  }
}

// It's the same file with the same links, and has lost no fault.
spec fn comes_from(file: File, gathered: File) -> Bool {
  file.path == gathered.path
    and file.is_wanted == gathered.is_wanted
    and file.origin == gathered.origin
    and file.original == gathered.original
    and file.faults.size >= gathered.faults.size
    and file.links.size == gathered.links.size
    and every at, link in gathered.links {
      file.links[at].include == link.include and file.links[at].target == link.target
    }
}

// Adds a fault for each term that the file holds, and for each way that it could hide one.
fn inspect(take file: File, policy: Policy) -> File {
  proved require if file.faults.is_empty() and file.is_text {
    is_legible(file.original.bytes) and is_legible(file.contents.bytes)
  }

  proved require if file.faults.is_empty() {
    is_admitted(policy, file) and is_faithful(policy, file)
  }

  claim if result.faults.is_empty() { is_cleared(policy, result) }
  claim result.links == old file.links and comes_from(result, old file)

  if not encodings.is_utf8_path(file.destination) { file.faults.push(:path_not_utf8) }

  file.faults.append(terms_in_path(file.destination, policy))
  in_file = terms.find(file.contents.bytes, policy.terms)
  file.faults.append(in_file.map(sighting => {
    line = file.original_line(sighting.line) else return Fault.term_in_notice(sighting.term)
    Fault.term_in_file(Sighting { ..sighting, line })
  }))

  if not file.is_text and not policy.declares_checked(file.path) { file.faults.push(:unchecked) }
  file
}

pub fn terms_in_path(path: Str, policy: Policy) -> List<Fault> {
  terms.find_in_path(path, policy.terms).map(sighting => Fault.term_in_path(sighting.term))
}

fn choose(all: [Item]) -> List<Bool> {
  proved require has_valid_links(all)
  claim result.size == all.size and is_best_choice(all, result)
  claim every at in 0..all.size {
    if result[at] {
      all[at] is :file(file)
        and file.faults.is_empty()
        and every link in file.links { result[link.target] }
    }
  }

  is_faulty = all.map(item => item.is_blocker())
  selection.select(needs_of(all), is_faulty, all.map(item => item.is_wanted()))
}

// Returns, for each item, the positions of the items that it includes.
pub fn needs_of(all: [Item]) -> List<List<Size>> {
  claim result.size == all.size
  claim if has_valid_links(all) { selection.is_graph(result) }
  claim every at in 0..all.size {
    every link in all[at].links() { result[at].has(link.target) }
  }

  claim every at in 0..all.size {
    every target in result[at] {
      any link in all[at].links() { link.target == target }
    }
  }

  all.map(item => item.links().map(link => link.target))
}

// Returns the items' positions, in the order of their names.
pub fn Survey.by_name(self) -> List<Size> {
  List.filled_by(@items.size, at => Size(at)).sorted_by(at => @items[at].name())
}

// Returns the item at a position that's known to hold a file, such as one that's wanted or leaves.
pub fn Survey.file(self, at: Size) -> read File {
  :file(file) = @items[at] else panic("a missing include isn't a file")
  file
}

// Returns none for a file that isn't wanted, and that no wanted file leads to.
pub fn Survey.find_file(self, path: Str) -> Size? {
  @items.find_where(item => item is :file(file) and file.path == path)
}

// Returns true if even an empty stand-in for this path would be blocked, by the notice it gained.
pub fn Survey.has_blocking_notice(self, path: Str) -> Bool {
  notice = @policy.notice_for(path) else return false
  var bytes = List<u8>(), faults = List<Fault>()
  _ = notice.add_to_file(path, edit bytes, edit faults, name => @policy.declares_public(name))
  not (faults.is_empty() and terms.find(bytes, @policy.terms).is_empty())
}
