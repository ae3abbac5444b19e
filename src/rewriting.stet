// Takes a file through renaming, rewording and its notice, and says what that may change.
import ./includes { Include, Scan }
import ./items { Item, Link }
import ./notices { noticed }
import ./policy { Policy }
import ./renaming { Renamer, exported_name, joined }
import ./rewording { Rewording, Rewordings, are_reworded_gaps, reworded }
import ./terms { is_legible }

// The file is as it was read, but for the names of the includes whose links have new ones. If it's
// text, then all that lies outside its includes' names is reworded too, and it has its notice.
pub spec fn is_faithful(policy: Policy, item: Item) -> Bool {
  item.contents.is_executable == item.original.is_executable
    and if includes.scan(item.path, item.original.bytes) returns found {
      has_its_notice(policy, item, body_of(policy.rewordings.rules, item, found))
    }
}

// The file's bytes before any notice is added.
spec fn body_of(rules: [Rewording], item: Item, found: Scan) -> [u8] {
  bytes = item.original.bytes
  applied = if is_legible(bytes) { rules } else { [] }
  rewritten(applied, bytes, found.includes, item.links, bytes.size)
}

// The file is `body`, with the notice for its path if it's text. The item names that notice just if
// it made a difference.
spec fn has_its_notice(policy: Policy, item: Item, body: [u8]) -> Bool {
  is_text = is_legible(item.original.bytes) and is_legible(body)
  if is_text and policy.notice_for(item.path) is some(notice) {
    item.contents.bytes == noticed(notice.text.bytes, body)
      and if item.contents.bytes == body {
        item.notice is none
      } else {
        item.notice?.file == notice.file
      }
  } else {
    item.contents.bytes == body and item.notice is none
  }
}

// The bytes before `end`, with each include under its exported name, and the rest reworded.
spec fn rewritten(
  rules: [Rewording],
  bytes: [u8],
  all: [Include],
  links: [Link],
  end: Int,
) -> [u8] {
  last = all.last() else return reworded(rules, bytes.slice(0, end) else [])
  rewritten(rules, bytes, all[..all.size - 1], links, last.start)
    + includes.spelling(exported_name(last, links))
    + reworded(rules, bytes.slice(last.end, end) else [])
}

// With no rewording and no new name, a file is copied byte for byte.
pub proof fn unchanged_without_new_names(bytes: [u8], all: [Include], links: [Link], end: Int) {
  require includes.are_placed(bytes, all) and (all.last()?.end else 0) <= end <= bytes.size
  require every link in links { link.new_name is none }
  claim rewritten([], bytes, all, links, end) == bytes[..end]

  if all.last() is some(last) {
    unchanged_without_new_names(bytes, all[..all.size - 1], links, last.start)
    prove exported_name(last, links) == last.name
    rewording.unchanged_without_rules(bytes[last.end..end])
  }
}

// Rewording each gap and then joining them gives the rewritten text, up to any include.
proof fn joins_up(
  rules: [Rewording],
  bytes: [u8],
  all: [Include],
  links: [Link],
  gaps: [List<u8>],
  count: Int,
) {
  require are_reworded_gaps(rules, bytes, all, gaps) and 0 <= count <= all.size
  claim joined(gaps, all[..count], links)
    == rewritten(rules, bytes, all[..count], links, all.get(count)?.start else bytes.size)

  if count > 0 { joins_up(rules, bytes, all, links, gaps, count - 1) }
}

// Returns the file as it would leave. This is the one place that asks whether it's text.
pub fn rewrite(take item: Item, renamer: Renamer, policy: Policy) -> Item {
  claim result.path == old item.path and result.origin == old item.origin
  claim result.faults.size >= old item.faults.size
  claim result.links.size == old item.links.size
  claim every at in 0..result.links.size {
    result.links[at].target == (old item.links)[at].target
      and result.links[at].include == (old item.links)[at].include
  }

  claim result.original == old item.original and result.is_wanted == old item.is_wanted
  claim if (old item).is_as_read() and result.faults.is_empty() {
    is_faithful(policy, result)
      and if result.is_text {
        is_legible(result.original.bytes) and is_legible(result.contents.bytes)
      }
  }

  if not item.is_read() { return item }

  is_text_as_read = terms.is_text(item.contents.bytes)
  renamer.rename_includes(edit item)
  rewrite_body(edit item, if is_text_as_read { policy.rewordings } else { no_rewordings })

  // A new name needn't be UTF-8, and a rewording may put in a zero byte. A notice does neither.
  item.is_text = is_text_as_read and terms.is_text(item.contents.bytes)

  // The notice comes last, so that it goes in as it's written.
  if item.is_text and policy.notice_for(item.path) is some(notice) {
    item.notice = notice.add_to_file(
      item.path,
      edit item.contents.bytes,
      edit item.faults,
      name => policy.declares_public(name),
    )
  }

  item
}

const no_rewordings = Rewordings()

// Rewords what lies around the includes' names, and puts their exported names in between.
fn rewrite_body(edit item: Item, rewordings: Rewordings) {
  claim item.faults.size >= old item.faults.size
  claim item.contents.is_executable == old item.contents.is_executable
  claim if includes.scan(item.path, old item.contents.bytes) returns found {
    item.contents.bytes == rewritten(
      rewordings.rules,
      old item.contents.bytes,
      found.includes,
      item.links,
      old item.contents.bytes.size,
    )
  }

  bytes = item.contents.bytes
  if rewordings.rules.is_empty() and item.links.all(link => link.new_name is none) {
    prove if includes.scan(item.path, bytes) returns found {
      rewritten([], bytes, found.includes, item.links, bytes.size) == bytes
    } by {
      unchanged_without_new_names(
        bytes,
        includes.scan(item.path, bytes).includes,
        item.links,
        bytes.size,
      )
    }

    return
  }

  found = includes.scan(item.path, bytes)
  gaps = rewordings.apply_around(bytes, found.includes)
  proof joins_up(rewordings.rules, bytes, found.includes, item.links, gaps, found.includes.size)
  exported = renaming.join(gaps, found.includes, item.links)
  item.reworded = rewording.find_changes(item.path, bytes, found, gaps, exported, edit item.faults)
  item.contents.bytes = exported
}
