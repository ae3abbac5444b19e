// Finds each file's faults, and so which files leave.
import system
import ./faults { Fault }
import ./items { Contents, Item, Origin, has_valid_links, is_admitted }
import ./policy { IdleRule, Policy, lists_all_idle }
import ./renaming { Renamer }
import ./rewriting { is_faithful }
import ./selection
import ./terms { Sighting, is_free_of, is_legible }
import ./warnings

pub type Survey {
  pub readonly policy: Policy,
  pub readonly project_files: ProofOnly<Set<Text>>,
  pub readonly idle_rules: List<IdleRule>,
  pub readonly warnings: List<Text>,  // about the rules that have no effect
  pub readonly items: List<Item>,
  pub readonly leaves: List<Bool>,  // a flag for each item
}
  claim lists_all_idle(@policy, @project_files, @idle_rules)
  claim @leaves.size == @items.size and has_valid_links(@items)
  claim every at in 0..@items.size {
    if @leaves[at] { is_cleared(@policy, @items[at]) }
  }
  claim every at in 0..@items.size {
    if @leaves[at] {
      every link in @items[at].links { @leaves[link.target] }
    }
  }
  claim is_best_choice(@items, @leaves)

// The set holds no file with a fault, and all that its files include.
spec fn could_leave(all: [Item], set: [Bool]) -> Bool {
  set.size == all.size and every at in 0..all.size {
    if set[at] {
      all[at].faults.is_empty()
        and every link in all[at].links { link.target < set.size and set[link.target] }
    }
  }
}

// No other choice has a wanted file that this one lacks, or gets the same ones out with less.
spec fn is_best_choice(all: [Item], leaves: [Bool]) -> Bool {
  could_leave(all, leaves) and every other: [Bool] {
    if could_leave(all, other) {
      has_wanted_of(all, leaves, other)
        and if has_wanted_of(all, other, leaves) { selection.is_subset(leaves, other) }
    }
  }
}

spec fn has_wanted_of(all: [Item], set: [Bool], other: [Bool]) -> Bool {
  set.size == all.size and other.size == all.size and every at in 0..all.size {
    if other[at] and all[at].is_wanted { set[at] }
  }
}

// The file is an approved stand-in or its owner is permitted, and each of its includes is a link or
// public. Only their names have changed, and what the rules reword, and it has its notice. Neither
// its new path nor its bytes hold a term, and that path is UTF-8. It's text, both as it was read
// and as it leaves, or else a person has looked at it.
pub spec fn is_cleared(policy: Policy, item: Item) -> Bool {
  is_admitted(policy, item)
    and is_faithful(policy, item)
    and is_utf8(system.raw_name_bytes(item.destination))
    and is_free_of(item.destination.bytes, policy.terms)
    and is_free_of(item.contents.bytes, policy.terms)
    and ((is_legible(item.original.bytes) and is_legible(item.contents.bytes))
      or any pattern in policy.checked { pattern.covers(item.path) })
}

pub fn Survey.of<E>(
  take policy: Policy,
  files: Set<Text>,
  symlinks: Set<Text>,
  read: fn(Origin) -> Contents? fails E,
) -> Survey {
  claim if succeeds {
    identical(result.policy, old policy) and result.project_files == files
  }

  claim if succeeds and items.with_stand_ins(result.policy, files) returns paths {
    items.has_the_wanted(result.policy, paths, result.items)
      and items.has_true_links(result.policy, paths, result.items)
      and items.has_no_false_links(result.policy, paths, result.items)
  }

  claim if succeeds {
    every at in 0..result.items.size {
      if result.leaves[at] { items.was_fetched(result.items[at]) }
    }
  }

  gathered = items.gather(policy, files, symlinks, read)
  idle_rules = policy.idle_rules(files)
  doubts = warnings.find(policy, files, idle_rules, gathered)
  all = inspect_all(gathered, policy)
  Survey {
    leaves: choose(all),
    policy,
    project_files: proof_only(files),
    idle_rules,
    warnings: doubts,
    items: all,
  }
}

fn inspect_all(take gathered: List<Item>, policy: Policy) -> List<Item> {
  proved require has_valid_links(gathered)
  proved require every item in gathered {
    item.is_as_read() and if item.faults.is_empty() { is_admitted(policy, item) }
  }

  claim has_valid_links(result)
  claim result.size == (old gathered).size
    and every at in 0..result.size { comes_from(result[at], (old gathered)[at]) }
  claim every item in result {
    if item.faults.is_empty() { is_cleared(policy, item) }
  }

  renamer = Renamer.of(policy, gathered)
  var all = List<Item>()
  for at, item in take gathered {
    invariant every done in 0..at { comes_from(all[done], (old gathered)[done]) }

    all.push(inspect(rewriting.rewrite(item, renamer, policy), policy))
  }

  all
}

// It's the same file with the same links, and has lost no fault.
spec fn comes_from(item: Item, gathered: Item) -> Bool {
  item.path == gathered.path
    and item.is_wanted == gathered.is_wanted
    and item.origin == gathered.origin
    and item.original == gathered.original
    and item.faults.size >= gathered.faults.size
    and item.links.size == gathered.links.size
    and every at, link in gathered.links {
      item.links[at].include == link.include and item.links[at].target == link.target
    }
}

// Adds a fault for each term that the item holds, and for each way that it could hide one.
fn inspect(take item: Item, policy: Policy) -> Item {
  proved require if item.faults.is_empty() and item.is_text {
    is_legible(item.original.bytes) and is_legible(item.contents.bytes)
  }

  proved require if item.faults.is_empty() {
    is_admitted(policy, item) and is_faithful(policy, item)
  }

  claim if result.faults.is_empty() { is_cleared(policy, result) }
  claim result.links == old item.links and comes_from(result, old item)

  if not terms.is_utf8_path(item.destination) and not item.faults.has(:missing) {
    item.faults.push(:path_not_utf8)
  }

  in_path = terms.find_in_path(item.destination, policy.terms)
  in_file = terms.find(item.contents.bytes, policy.terms)
  item.faults.append(in_path.map(sighting => Fault.term_in_path(sighting.term)))
  item.faults.append(in_file.map(sighting => {
    line = item.original_line(sighting.line) else return Fault.term_in_notice(sighting.term)
    Fault.term_in_file(Sighting { ..sighting, line })
  }))

  if not item.is_text and not policy.declares_checked(item.path) { item.faults.push(:unchecked) }
  item
}

fn choose(all: [Item]) -> List<Bool> {
  proved require has_valid_links(all)
  claim result.size == all.size and is_best_choice(all, result)
  claim every at in 0..all.size {
    if result[at] {
      all[at].faults.is_empty() and every link in all[at].links { result[link.target] }
    }
  }

  is_faulty = all.map(item => not item.faults.is_empty())
  selection.select(needs_of(all), is_faulty, all.map(item => item.is_wanted))
}

// Returns, for each item, the positions of the items that it includes.
pub fn needs_of(all: [Item]) -> List<List<Size>> {
  claim result.size == all.size
  claim if has_valid_links(all) { selection.is_graph(result) }
  claim every at in 0..all.size {
    every link in all[at].links { result[at].has(link.target) }
  }

  claim every at in 0..all.size {
    every target in result[at] {
      any link in all[at].links { link.target == target }
    }
  }

  all.map(item => item.links.map(link => link.target))
}

// Returns the items' positions, in the order of their paths.
pub fn Survey.by_path(self) -> List<Size> {
  List.filled_by(@items.size, at => Size(at)).sorted_by(at => @items[at].path[..])
}

// Returns none for a file that isn't wanted, and that no wanted file leads to.
pub fn Survey.find_file(self, path: Str) -> Size? {
  @items.find_where(item => item.path == path and not item.faults.has(:missing))
}

// Returns true if even an empty stand-in for this path would be blocked, by the notice it gained.
pub fn Survey.has_blocking_notice(self, path: Str) -> Bool {
  notice = @policy.notice_for(path) else return false
  var bytes = List<u8>(), faults = List<Fault>()
  _ = notice.add_to_file(path, edit bytes, edit faults, name => @policy.declares_public(name))
  not (faults.is_empty() and terms.find(bytes, @policy.terms).is_empty())
}
