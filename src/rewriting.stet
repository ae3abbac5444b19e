// Takes a file through renaming, rewording and its notice, and says what that may change.
import ./includes { Include, Scan }
import ./items { Item, Link }
import ./notices { noticed }
import ./policy { Policy }
import ./renaming { Renamer, exported_name, joined }
import ./rewording { Rewording, Rewordings, are_reworded_gaps, reworded }
import ./terms { is_legible }

// The file is as it was read, but for the names of the includes whose links have new ones. If it's
// text, then all that lies outside its includes' names is reworded too, and it has its notice.
pub spec fn is_faithful(policy: Policy, item: Item) -> Bool {
  item.contents.is_executable == item.original.is_executable
    and if includes.scan(item.path, item.original.bytes) returns found {
      has_its_notice(policy, item, body_of(policy.rewordings.rules, item, found))
    }
}

// The same, before any notice is added.
spec fn is_rewritten(rules: [Rewording], item: Item) -> Bool {
  item.contents.is_executable == item.original.is_executable
    and if includes.scan(item.path, item.original.bytes) returns found {
      item.contents.bytes == body_of(rules, item, found)
    }
}

spec fn body_of(rules: [Rewording], item: Item, found: Scan) -> [u8] {
  bytes = item.original.bytes
  applied = if is_legible(bytes) { rules } else { [] }
  rewritten(applied, bytes, found.includes, item.links, bytes.size)
}

// The file is `body`, with the notice for its path if it's text. The item names that notice just if
// it made a difference.
spec fn has_its_notice(policy: Policy, item: Item, body: [u8]) -> Bool {
  is_text = is_legible(item.original.bytes) and is_legible(body)
  if is_text and policy.notice_for(item.path) is some(notice) {
    item.contents.bytes == noticed(notice.text.bytes, body)
      and if item.contents.bytes == body {
        item.notice is none
      } else {
        item.notice?.file == notice.file
      }
  } else {
    item.contents.bytes == body and item.notice is none
  }
}

// The bytes before `end`, with each include under its exported name, and the rest reworded.
spec fn rewritten(
  rules: [Rewording],
  bytes: [u8],
  all: [Include],
  links: [Link],
  end: Int,
) -> [u8] {
  last = all.last() else return reworded(rules, bytes.slice(0, end) else [])
  rewritten(rules, bytes, all[..all.size - 1], links, last.start)
    + includes.spelling(exported_name(last, links))
    + reworded(rules, bytes.slice(last.end, end) else [])
}

// With no rewording and no new name, a file is copied byte for byte.
pub proof fn unchanged_without_new_names(bytes: [u8], all: [Include], links: [Link], end: Int) {
  require includes.are_placed(bytes, all) and (all.last()?.end else 0) <= end <= bytes.size
  require every link in links { link.new_name is none }
  claim rewritten([], bytes, all, links, end) == bytes[..end]

  if all.last() is some(last) {
    unchanged_without_new_names(bytes, all[..all.size - 1], links, last.start)
    prove exported_name(last, links) == last.name
    rewording.unchanged_without_rules(bytes[last.end..end])
  }
}

// Rewording each gap and then joining them gives the rewritten text, up to any include.
proof fn joins_up(
  rules: [Rewording],
  bytes: [u8],
  all: [Include],
  links: [Link],
  gaps: [List<u8>],
  count: Int,
) {
  require are_reworded_gaps(rules, bytes, all, gaps) and 0 <= count <= all.size
  claim joined(gaps, all[..count], links)
    == rewritten(rules, bytes, all[..count], links, all.get(count)?.start else bytes.size)

  if count > 0 { joins_up(rules, bytes, all, links, gaps, count - 1) }
}

pub fn rewrite(take item: Item, renamer: Renamer, rewordings: Rewordings) -> Item {
  claim result.path == old item.path and result.origin == old item.origin
  claim result.faults.size >= old item.faults.size
  claim result.links.size == old item.links.size
  claim every at in 0..result.links.size {
    result.links[at].target == (old item.links)[at].target
      and result.links[at].include == (old item.links)[at].include
  }

  claim result.original == old item.original and result.is_wanted == old item.is_wanted
  claim if old item.contents == old item.original { is_rewritten(rewordings.rules, result) }

  renamer.rename_includes(edit item)
  if not rewordings.rules.is_empty() and terms.is_text(item.contents.bytes) {
    rewrite_body(edit item, rewordings)
  } else if item.links.any(link => link.new_name is not none) {
    rewrite_body(edit item, Rewordings())
  } else {
    spec bytes = item.contents.bytes
    prove if includes.scan(item.path, bytes) returns found {
      rewritten([], bytes, found.includes, item.links, bytes.size) == bytes
    } by {
      unchanged_without_new_names(
        bytes,
        includes.scan(item.path, bytes).includes,
        item.links,
        bytes.size,
      )
    }
  }

  item
}

// Rewords what lies around the includes' names, and puts their exported names in between.
fn rewrite_body(edit item: Item, rewordings: Rewordings) {
  original = item.contents.bytes
  found = includes.scan(item.path, original)
  gaps = rewordings.apply_around(original, found.includes)
  proof joins_up(rewordings.rules, original, found.includes, item.links, gaps, found.includes.size)
  exported = renaming.join(gaps, found.includes, item.links)
  item.reworded =
    rewording.find_changes(item.path, original, found, gaps, exported, edit item.faults)
  item.contents.bytes = exported
}

// This comes after the rewriting, so that the notice goes in as it's written.
// `was_text` is about the file before that.
pub fn add_notice(edit item: Item, was_text: Bool, policy: Policy) {
  claim item.faults.size >= old item.faults.size
  claim item.contents.is_executable == old item.contents.is_executable
  claim if item.faults.is_empty()
      and old item.notice is none
      and was_text == is_legible(item.original.bytes) {
    has_its_notice(policy, item, old item.contents.bytes)
  }

  notice = policy.notice_for(item.path) else return
  if not (item.is_read() and was_text and terms.is_text(item.contents.bytes)) { return }

  item.notice = notice.add_to_file(
    item.path,
    edit item.contents.bytes,
    edit item.faults,
    name => policy.declares_public(name),
  )
}
