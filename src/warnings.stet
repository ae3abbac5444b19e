// Finds the rules that have no effect on a project. One of those is usually a slip.
import ./encodings
import ./includes
import ./items { Item }
import ./layout
import ./patterns { Pattern }
import ./places
import ./policy { IdleOwnership, Policy }
import ./rewording { Rewording }

// Returns every warning. The items have to be as they were read, before any rewriting.
pub fn find(
  policy: Policy,
  project_files: Set<Text>,
  idle_ownerships: [IdleOwnership],
  gathered: [Item],
) -> List<Text> {
  var warnings =
    idle_ownerships.map(about_idle_ownership) + policy.unknown_permitted().map(about_unknown_name)
  if policy.terms.is_empty() { warnings.push("no confidential terms are listed") }

  paths = project_files.keys() + policy.stand_ins.keys()
  warnings
    + idle_stand_ins(policy, project_files).map(path => "the stand-in for {path} replaces no file")
    + idle_patterns(policy, paths).map(idle => "line {idle.line}: {idle.text} matches no file")
    + idle_places(policy, paths).map(place => "the project has no {place}")
    + idle_rewordings(policy, gathered).map(about_idle_rewording)
}

pub fn about_idle_ownership(idle: IdleOwnership) -> Text {
  problem = if idle.is_overridden {
    "is overridden by a later owner rule"
  } else {
    "matches no file"
  }

  "line {idle.rule.pattern.line}: {idle.rule.pattern.text} {problem}"
}

fn about_idle_rewording(rule: Rewording) -> Text {
  "line {rule.line}: '{rule.from}' matches nothing that can be reworded"
}

pub fn about_unknown_name(name: Text) -> Text { "{name} is permitted, but is in no owner rule" }

fn idle_stand_ins(policy: Policy, project_files: Set<Text>) -> List<Text> {
  policy.stand_ins.keys().filter(path => not project_files.has(path))
}

fn idle_patterns(policy: Policy, paths: [Text]) -> List<Pattern> {
  patterns = policy.wanted + policy.checked + policy.notices.flat_map(rule => rule.patterns)
  patterns.filter(pattern => not paths.any(path => pattern.covers(path)))
}

// Returns the search folders, and the places that moves start from, which hold no file.
fn idle_places(policy: Policy, paths: [Text]) -> List<Text> {
  named = policy.search_folders + policy.moves.keys()
  named.filter(place => place != "" and paths.all(path => places.below(place, path) is none))
}

// Returns the rules that match nothing where rewording looks in the files that were read. A rule
// matches even where another wins.
fn idle_rewordings(policy: Policy, gathered: [Item]) -> List<Rewording> {
  var idle = copy policy.rewordings.rules
  for item in gathered {
    if idle.is_empty() { break }
    :file(file) = item else continue
    if not file.is_read() { continue }

    path = layout.move_file(policy.moves, file.path)
    idle.retain(rule => rule.from.has('/') or not path.contains(rule.from))
    bytes = file.contents.bytes
    if idle.any(rule => bytes.contains(rule.from)) and encodings.is_text(bytes) {
      gaps = includes.gaps_around(bytes, includes.scan(file.path, bytes).includes)
      idle.retain(rule => not gaps.any(gap => gap.contains(rule.from)))
    }
  }

  idle
}
