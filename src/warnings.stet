// Finds the rules that have no effect on a project. One of those is usually a slip, and a slip in
// the rule that marks a folder as the client's could let that folder out.
import ./places
import ./policy { Policy }

pub fn find(policy: Policy, project_files: Set<Text>) -> List<Text> {
  files = project_files.keys()
  var warnings = about_owners(policy, files)
  if policy.terms.is_empty() { warnings.push("no confidential terms are listed") }

  for path, _ in policy.stand_ins {
    if not project_files.has(path) { warnings.push("the stand-in for {path} replaces no file") }
  }

  paths = files + policy.stand_ins.keys()
  for pattern in policy.wanted + policy.checked {
    if not paths.any(path => pattern.covers(path)) {
      warnings.push("line {pattern.line}: {pattern.text} matches no file")
    }
  }

  for place in policy.search_folders + policy.moves.keys() {
    if place != "" and not paths.any(path => places.below(place, path) is not none) {
      warnings.push("the project has no {place}")
    }
  }

  warnings
}

fn about_owners(policy: Policy, files: [Text]) -> List<Text> {
  deciding = Set.of(files.filter_map(path => policy.deciding_rule(path)))
  var warnings = List<Text>()
  for at, rule in policy.ownerships {
    if deciding.has(at) { continue }
    is_overridden = files.any(path => rule.pattern.covers(path))
    problem = if is_overridden { "is overridden by a later owner rule" } else { "matches no file" }
    warnings.push("line {rule.pattern.line}: {rule.pattern.text} {problem}")
  }

  for owner in policy.permitted {
    if not policy.ownerships.any(rule => rule.owner == owner) {
      warnings.push("{owner} is permitted, but is in no owner rule")
    }
  }

  warnings
}

test "each rule that has no effect gets a warning" {
  (rule, warning) = each(
    ("", ""),
    ("owner client src/secert", "line 2: src/secert matches no file"),
    ("owner us **", "line 1: src is overridden by a later owner rule"),
    ("permit Us", "Us is permitted, but is in no owner rule"),
    ("share lib", "line 2: lib matches no file"),
    ("checked src *.png", "line 2: *.png matches no file"),
    ("checked b.png\nstand-in b.png c.png", "the stand-in for b.png replaces no file"),
    ("stand-in src/b.c b.c", "the stand-in for src/b.c replaces no file"),
    ("move sr lib", "the project has no sr"),
    ("search . include", "the project has no include"),
  )
  rules = policy.parse("owner us src\n{rule}\nterm acme\npermit us\nshare src")
  files: List<Text> = ["src/a.c"]
  expect find(rules, Set.of(files)).join("\n") == warning
}

expect find(Policy {}, Set()).join("\n") == "no confidential terms are listed"
