// Rewords a file, rewrites its include lines so that they still work in the open project's layout,
// and adds its notice.
import ./includes { Include, Name, Scan }
import ./items { Item, Link }
import ./lines { Changes }
import ./notices { noticed }
import ./policy { Policy }
import ./renaming { Renamer }
import ./rewording { Rewording, Rewordings, reworded }
import ./terms { is_legible }

// The file is as it was read, but for the names of the includes whose links have new ones. If it's
// text, then all that lies outside its includes' names is reworded too, and it has its notice.
pub spec fn is_faithful(policy: Policy, item: Item) -> Bool {
  item.contents.is_executable == item.original.is_executable
    and if includes.scan(item.path, item.original.bytes) returns found {
      has_its_notice(policy, item, body_of(policy.rewordings.rules, item, found))
    }
}

// The same, before any notice is added.
spec fn is_rewritten(rules: [Rewording], item: Item) -> Bool {
  item.contents.is_executable == item.original.is_executable
    and if includes.scan(item.path, item.original.bytes) returns found {
      item.contents.bytes == body_of(rules, item, found)
    }
}

spec fn body_of(rules: [Rewording], item: Item, found: Scan) -> [u8] {
  bytes = item.original.bytes
  applied = if is_legible(bytes) { rules } else { [] }
  rewritten(applied, bytes, found.includes, item.links, bytes.size)
}

// The file is `body`, with the notice for its path if it's text. The item names that notice just if
// it made a difference.
spec fn has_its_notice(policy: Policy, item: Item, body: [u8]) -> Bool {
  is_text = is_legible(item.original.bytes) and is_legible(body)
  if is_text and policy.notice_for(item.path) is some(notice) {
    item.contents.bytes == noticed(notice.text.bytes, body)
      and if item.contents.bytes == body {
        item.notice is none
      } else {
        item.notice?.file == notice.file
      }
  } else {
    item.contents.bytes == body and item.notice is none
  }
}

// The bytes before `end`, with each include under its exported name, and the rest reworded.
spec fn rewritten(
  rules: [Rewording],
  bytes: [u8],
  all: [Include],
  links: [Link],
  end: Int,
) -> [u8] {
  last = all.last() else return reworded(rules, bytes.slice(0, end) else [])
  rewritten(rules, bytes, all[..all.size - 1], links, last.start)
    + includes.spelling(exported_name(last, links))
    + reworded(rules, bytes.slice(last.end, end) else [])
}

// A public include has no link, and so keeps its name.
spec fn exported_name(include: Include, links: [Link]) -> Name {
  last = links.last() else return include.name
  if last.include == include and last.new_name is some(name) { return name }
  exported_name(include, links[..links.size - 1])
}

// With no rewording and no new name, a file is copied byte for byte.
pub proof fn unchanged_without_new_names(bytes: [u8], all: [Include], links: [Link], end: Int) {
  require includes.are_placed(bytes, all) and (all.last()?.end else 0) <= end <= bytes.size
  require every link in links { link.new_name is none }
  claim rewritten([], bytes, all, links, end) == bytes[..end]

  if all.last() is some(last) {
    unchanged_without_new_names(bytes, all[..all.size - 1], links, last.start)
    prove exported_name(last, links) == last.name
    rewording.unchanged_without_rules(bytes[last.end..end])
  }
}

pub fn rewrite(take item: Item, renamer: Renamer, rewordings: Rewordings) -> Item {
  claim result.path == old item.path and result.origin == old item.origin
  claim result.faults.size >= old item.faults.size
  claim result.links.size == old item.links.size
  claim every at in 0..result.links.size {
    result.links[at].target == (old item.links)[at].target
      and result.links[at].include == (old item.links)[at].include
  }

  claim result.original == old item.original and result.is_wanted == old item.is_wanted
  claim if old item.contents == old item.original { is_rewritten(rewordings.rules, result) }

  renamer.rename_includes(edit item)
  if not rewordings.rules.is_empty() and terms.is_text(item.contents.bytes) {
    reword(edit item, rewordings)
  } else if item.links.any(link => link.new_name is not none) {
    found = includes.scan(item.path, item.contents.bytes)
    item.contents.bytes =
      splice(Rewordings(), item.contents.bytes, found.includes, item.links).exported
  } else {
    spec bytes = item.contents.bytes
    prove if includes.scan(item.path, bytes) returns found {
      rewritten([], bytes, found.includes, item.links, bytes.size) == bytes
    } by {
      unchanged_without_new_names(
        bytes,
        includes.scan(item.path, bytes).includes,
        item.links,
        bytes.size,
      )
    }
  }

  item
}

fn reword(edit item: Item, rewordings: Rewordings) {
  original = item.contents.bytes
  found = includes.scan(item.path, original)
  Spliced { exported, draft, in_draft } = splice(rewordings, original, found.includes, item.links)
  if draft != original {
    item.reworded = Changes.of(original, draft, exported)
    expected = Scan { includes: in_draft, unclear_lines: found.unclear_lines }
    actual = renumbered(includes.scan(item.path, draft), item.reworded)
    if first_difference(expected, actual) is some(line) { item.faults.push(:altered_include(line)) }
  }

  item.contents.bytes = exported
}

// This comes after the rewriting, so that the notice goes in as it's written.
// `was_text` is about the file before that.
pub fn add_notice(edit item: Item, was_text: Bool, policy: Policy) {
  claim item.faults.size >= old item.faults.size
  claim item.contents.is_executable == old item.contents.is_executable
  claim if item.faults.is_empty()
      and old item.notice is none
      and was_text == is_legible(item.original.bytes) {
    has_its_notice(policy, item, old item.contents.bytes)
  }

  notice = policy.notice_for(item.path) else return
  if not (item.is_read() and was_text and terms.is_text(item.contents.bytes)) { return }

  item.notice = notice.add_to_file(
    item.path,
    edit item.contents.bytes,
    edit item.faults,
    name => policy.declares_public(name),
  )
}

fn renumbered(take scan: Scan, changes: Changes) -> Scan {
  for edit include in scan.includes { include.line = changes.original_line(include.line) }
  for edit line in scan.unclear_lines { line = changes.original_line(line) }
  scan
}

// Returns the first line with an include that only one of the scans has. Where an include is
// counts, since a line could lose one and gain another of the same name.
fn first_difference(one: Scan, other: Scan) -> Int? {
  plain = in_just_one(one.includes, other.includes).map(include => include.line)
  (plain + in_just_one(one.unclear_lines, other.unclear_lines)).min()
}

fn in_just_one<T: Key + Copy>(one: [T], other: [T]) -> List<T> {
  first = Set.of(one)
  second = Set.of(other)
  first.difference(second).keys() + second.difference(first).keys()
}

// The draft keeps the includes' old names, so that it shows what the rewording does by itself.
data Spliced { exported: List<u8>, draft: List<u8>, in_draft: List<Include> }

fn splice(rewordings: Rewordings, bytes: [u8], all: [Include], links: [Link]) -> Spliced {
  claim result.exported == rewritten(rewordings.rules, bytes, all, links, bytes.size)

  var new_names = Map<Include, Name>()
  for done, link in links {
    invariant every include in all {
      (new_names.get(include) else include.name) == exported_name(include, links[..done])
    }

    if link.new_name is some(name) { new_names[link.include] = name }
  }

  var exported = List<u8>(), draft = List<u8>(), in_draft = List<Include>(), copied = 0
  for done, include in all {
    invariant every end in copied..=bytes.size {
      rewritten(rewordings.rules, bytes, all[..done], links, end)
        == exported + reworded(rewordings.rules, bytes[copied..end])
    }

    gap = rewordings.apply(bytes[copied..include.start])
    exported.extend(gap)
    exported.extend((new_names.get(include) else include.name).stored())
    draft.extend(gap)
    start = draft.size
    draft.extend(bytes[include.start..include.end])
    in_draft.push(Include { ..include, start, end: draft.size })
    copied = include.end
  }

  rest = rewordings.apply(bytes[copied..])
  exported.extend(rest)
  draft.extend(rest)
  Spliced { exported, draft, in_draft }
}
