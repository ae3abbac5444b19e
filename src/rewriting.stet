// Takes a file through renaming, rewording and its notice, and says what that may change.
import ./encodings { is_legible }
import ./includes { Include, Scan }
import ./items { File, Link }
import ./notices { noticed }
import ./policy { Policy }
import ./renaming { Renamer, exported_name, joined }
import ./rewording { Rewording, Rewordings, are_reworded_gaps, reworded }

// The file is as it was read, but for the names of the includes whose links have new ones. If it's
// text, then all that lies outside its includes' names is reworded too, and it has its notice.
pub spec fn is_faithful(policy: Policy, file: File) -> Bool {
  file.contents.is_executable == file.original.is_executable
    and if includes.scan(file.path, file.original.bytes) returns found {
      has_its_notice(policy, file, body_of(policy.rewordings.rules, file, found))
    }
}

// The file's bytes before any notice is added.
spec fn body_of(rules: [Rewording], file: File, found: Scan) -> [u8] {
  bytes = file.original.bytes
  applied = if is_legible(bytes) { rules } else { [] }
  rewritten(applied, bytes, found.includes, file.links, bytes.size)
}

// The file is `body`, with the notice for its path if it's text. It names that notice just if
// that made a difference.
spec fn has_its_notice(policy: Policy, file: File, body: [u8]) -> Bool {
  is_text = is_legible(file.original.bytes) and is_legible(body)
  if is_text and policy.notice_for(file.path) is some(notice) {
    file.contents.bytes == noticed(notice.text.bytes, body)
      and if file.contents.bytes == body {
        file.notice is none
      } else {
        file.notice?.file == notice.file
      }
  } else {
    file.contents.bytes == body and file.notice is none
  }
}

// The bytes before `end`, with each include under its exported name, and the rest reworded.
spec fn rewritten(
  rules: [Rewording],
  bytes: [u8],
  all: [Include],
  links: [Link],
  end: Int,
) -> [u8] {
  last = all.last() else return reworded(rules, bytes.slice(0, end) else [])
  rewritten(rules, bytes, all[..all.size - 1], links, last.start)
    + includes.spelling(exported_name(last, links))
    + reworded(rules, bytes.slice(last.end, end) else [])
}

// With no rewording and no new name, a file is copied byte for byte.
pub proof fn unchanged_without_new_names(bytes: [u8], all: [Include], links: [Link], end: Int) {
  require includes.are_placed(bytes, all) and (all.last()?.end else 0) <= end <= bytes.size
  require every link in links { link.new_name is none }
  claim rewritten([], bytes, all, links, end) == bytes[..end]

  if all.last() is some(last) {
    unchanged_without_new_names(bytes, all[..all.size - 1], links, last.start)
    prove exported_name(last, links) == last.name
    rewording.unchanged_without_rules(bytes[last.end..end])
  }
}

// Rewording each gap and then joining them gives the rewritten text, up to any include.
proof fn joins_up(
  rules: [Rewording],
  bytes: [u8],
  all: [Include],
  links: [Link],
  gaps: [List<u8>],
  count: Int,
) {
  require are_reworded_gaps(rules, bytes, all, gaps) and 0 <= count <= all.size
  claim joined(gaps, all[..count], links)
    == rewritten(rules, bytes, all[..count], links, all.get(count)?.start else bytes.size)

  if count > 0 { joins_up(rules, bytes, all, links, gaps, count - 1) }
}

// Returns the file as it would leave. It sets `is_text`, which the later stages go by.
pub fn rewrite(take file: File, renamer: Renamer, policy: Policy) -> File {
  claim result.path == old file.path and result.origin == old file.origin
  claim result.faults.size >= old file.faults.size
  claim result.links.size == old file.links.size
  claim every at in 0..result.links.size {
    result.links[at].target == (old file.links)[at].target
      and result.links[at].include == (old file.links)[at].include
  }

  claim result.original == old file.original and result.is_wanted == old file.is_wanted
  claim if (old file).is_as_read() and result.faults.is_empty() {
    is_faithful(policy, result)
      and if result.is_text {
        is_legible(result.original.bytes) and is_legible(result.contents.bytes)
      }
  }

  if not file.is_read() { return file }

  is_text_as_read = encodings.is_text(file.contents.bytes)
  renamer.rename_includes(edit file)
  rewrite_body(edit file, if is_text_as_read { policy.rewordings } else { no_rewordings })

  // A new name needn't be UTF-8, and a rewording may put in a zero byte. A notice does neither.
  file.is_text = is_text_as_read and encodings.is_text(file.contents.bytes)

  // The notice comes last, so that it goes in as it's written.
  if file.is_text and policy.notice_for(file.path) is some(notice) {
    file.notice = notice.add_to_file(
      file.path,
      edit file.contents.bytes,
      edit file.faults,
      name => policy.declares_public(name),
    )
  }

  file
}

const no_rewordings = Rewordings()

// Rewords what lies around the includes' names, and puts their exported names in between.
fn rewrite_body(edit file: File, rewordings: Rewordings) {
  claim file.faults.size >= old file.faults.size
  claim file.contents.is_executable == old file.contents.is_executable
  claim if includes.scan(file.path, old file.contents.bytes) returns found {
    file.contents.bytes == rewritten(
      rewordings.rules,
      old file.contents.bytes,
      found.includes,
      file.links,
      old file.contents.bytes.size,
    )
  }

  bytes = file.contents.bytes
  if rewordings.rules.is_empty() and file.links.all(link => link.new_name is none) {
    prove if includes.scan(file.path, bytes) returns found {
      rewritten([], bytes, found.includes, file.links, bytes.size) == bytes
    } by {
      unchanged_without_new_names(
        bytes,
        includes.scan(file.path, bytes).includes,
        file.links,
        bytes.size,
      )
    }

    return
  }

  found = includes.scan(file.path, bytes)
  gaps = rewordings.apply_around(bytes, found.includes)
  proof joins_up(rewordings.rules, bytes, found.includes, file.links, gaps, found.includes.size)
  exported = renaming.join(gaps, found.includes, file.links)
  if not rewordings.rules.is_empty() {
    file.reworded =
      rewording.find_changes(file.path, bytes, found, gaps, exported, edit file.faults)
  }

  file.contents.bytes = exported
}
