// The replacements that a policy approves, and what they make of a text, a path or a file.
import system
import ./changes as lines { Changes }
import ./faults { Fault }
import ./includes { Include, Scan }

pub data Rewording { from: Text, to: Text, line: Int }

pub type Rewordings {
  pub readonly rules: List<Rewording> = [],
  by_first_byte: List<List<Rewording>> = List.filled(256, []),
}
  claim @by_first_byte.size == 256
    and every byte in 0..256 { @by_first_byte[byte] == beginning_with(@rules, byte) }

spec fn beginning_with(rules: [Rewording], byte: Int) -> [Rewording] {
  rules.filter(rule => rule.from.size > 0 and rule.from.bytes[0] == byte)
}

pub fn Rewordings.new() -> Rewordings {
  claim result.rules.is_empty()

  Rewordings {}
}

pub fn Rewordings.add(edit self, rule: Rewording) {
  require rule.from != ""

  @rules.push(rule)
  @by_first_byte[rule.from[0]].push(rule)
}

// The text is read once, from left to right, so what a rule puts in isn't reworded again.
pub spec fn reworded(rules: [Rewording], text: [u8]) -> [u8] {
  first = text.first() else return []
  rule = winner(rules, text) else return [first] + reworded(rules, text[1..])
  rule.to.bytes + reworded(rules, text[rule.from.size..])
}

// Of the rules that match at the start of the text, the one with the longest OLD.
spec fn winner(rules: [Rewording], text: [u8]) -> Rewording? {
  claim if result is some(rule) {
    rules.has(rule) and rule.from.size > 0 and rule.from.bytes.is_prefix_of(text)
  }

  claim every rule in rules {
    if rule.from.bytes.is_prefix_of(text) { rule.from.size <= (result?.from.size else 0) }
  }

  last = rules.last() else return none
  earlier = winner(rules[..rules.size - 1], text)
  is_longer = last.from.size > (earlier?.from.size else 0)
  if is_longer and last.from.bytes.is_prefix_of(text) { last } else { earlier }
}

pub proof fn unchanged_without_rules(text: [u8]) { claim reworded([], text) == text }

proof fn winner_begins_with_first_byte(rules: [Rewording], text: [u8]) {
  require text.size > 0
  claim winner(beginning_with(rules, text[0]), text) == winner(rules, text)
}

pub fn Rewordings.apply(self, text: [u8]) -> List<u8> {
  claim result == reworded(@rules, text)

  if @rules.is_empty() { return copy text }

  var output = List<u8>(), at = 0
  while at < text.size {
    invariant output + reworded(@rules, text[at..]) == reworded(@rules, text)

    proof winner_begins_with_first_byte(@rules, text[at..])
    candidates = @by_first_byte[text[at]]
    if find_longest(candidates, text[at..]) is some(found) {
      output.extend(candidates[found].to)
      at += candidates[found].from.size
    } else {
      output.push(text[at])
      at += 1
    }
  }

  output
}

// Returns the position of the longest rule that matches at the start of the text.
fn find_longest(rules: [Rewording], text: [u8]) -> Size? {
  claim if result is some(at) {
    at < rules.size and winner(rules, text) == rules[at]
  } else {
    winner(rules, text) is none
  }

  var best: Size? = none, best_size = 0
  for at, rule in rules {
    invariant match best {
      some(found) => found < at
        and winner(rules[..at], text) == rules[found]
        and best_size == rules[found].from.size
      none => winner(rules[..at], text) is none and best_size == 0
    }

    if rule.from.size > best_size and text.starts_with(rule.from) {
      best = at
      best_size = rule.from.size
    }
  }

  best
}

pub fn Rewordings.apply_to_path(self, path: Str) -> Text {
  if @rules.is_empty() { return path }
  path.split('/').map(name => @apply_to_name(name)).join("/")
}

// This works on the name as it's stored, since bytes that aren't UTF-8 may meet and make a letter.
fn Rewordings.apply_to_name(self, name: Str) -> Text {
  new_name = system.decode_file_name(@apply(system.raw_name_bytes(name)))
  if new_name is "" | "." | ".." or new_name.has('/') { name } else { new_name }
}

pub spec fn are_reworded_gaps(
  rules: [Rewording],
  bytes: [u8],
  all: [Include],
  gaps: [List<u8>],
) -> Bool {
  gaps.size == all.size + 1
    and every at, gap in gaps { gap == reworded(rules, includes.gap_at(bytes, all, at)) }
}

// Rewords each gap around the includes' names by itself, so that no rule matches in or across one.
pub fn Rewordings.apply_around(self, bytes: [u8], all: [Include]) -> List<List<u8>> {
  claim are_reworded_gaps(@rules, bytes, all, result)

  includes.gaps_around(bytes, all).map(gap => @apply(gap))
}

// Returns the lines that the reworded `gaps` change, and adds a fault if they'd add or remove an
// include. `found` is the original's scan.
pub fn find_changes(
  path: Str,
  original: [u8],
  found: Scan,
  take gaps: List<List<u8>>,
  exported: [u8],
  edit faults: List<Fault>,
) -> Changes {
  draft = Draft.of(original, found.includes, gaps)
  if draft.bytes == original { return Changes {} }

  changes = Changes.of(original, draft.bytes, exported)
  actual = renumbered(includes.scan(path, draft.bytes), changes)
  expected = Scan { includes: draft.includes, unclear_lines: found.unclear_lines }
  if first_difference(expected, actual) is some(line) { faults.push(:altered_include(line)) }
  changes
}

// A draft keeps the includes' old names, so that it shows what the rewording does by itself.
// `includes` has the original's, at their places in the draft.
data Draft { bytes: List<u8> = [], includes: List<Include> = [] }

fn Draft.of(original: [u8], all: [Include], take gaps: List<List<u8>>) -> Draft {
  var draft = Draft {}
  for at, gap in take gaps {
    draft.bytes.append(gap)
    include = all.get(at) else break
    start = draft.bytes.size
    draft.bytes.extend(original[include.start..include.end])
    draft.includes.push(Include { ..include, start, end: draft.bytes.size })
  }

  draft
}

fn renumbered(take scan: Scan, changes: Changes) -> Scan {
  for edit include in scan.includes { include.line = changes.original_line(include.line) }
  for edit line in scan.unclear_lines { line = changes.original_line(line) }
  scan
}

// Returns the first line with an include that only one of the scans has. Where an include is
// counts, since a line could lose one and gain another of the same name.
fn first_difference(one: Scan, other: Scan) -> Int? {
  plain = in_just_one(one.includes, other.includes).map(include => include.line)
  (plain + in_just_one(one.unclear_lines, other.unclear_lines)).min()
}

fn in_just_one<T: Key + Copy>(one: [T], other: [T]) -> List<T> {
  first = Set.of(one)
  second = Set.of(other)
  first.difference(second).keys() + second.difference(first).keys()
}
