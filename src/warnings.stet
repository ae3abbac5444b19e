// Finds the rules that have no effect on a project. One of those is usually a slip.
import ./places
import ./policy { IdleRule, Policy }
import ./rewording { Rewording }

pub fn find(policy: Policy, project_files: Set<Text>, idle_rules: [IdleRule]) -> List<Text> {
  var warnings =
    idle_rules.map(about_idle_rule) + policy.unknown_permitted().map(about_unknown_name)
  if policy.terms.is_empty() { warnings.push("no confidential terms are listed") }

  for path, _ in policy.stand_ins {
    if not project_files.has(path) { warnings.push("the stand-in for {path} replaces no file") }
  }

  paths = project_files.keys() + policy.stand_ins.keys()
  for pattern in policy.wanted + policy.checked + policy.notices.flat_map(rule => rule.patterns) {
    if not paths.any(path => pattern.covers(path)) {
      warnings.push("line {pattern.line}: {pattern.text} matches no file")
    }
  }

  for place in policy.search_folders + policy.moves.keys() {
    if place != "" and not paths.any(path => places.below(place, path) is not none) {
      warnings.push("the project has no {place}")
    }
  }

  warnings
}

pub fn about_idle_rule(idle: IdleRule) -> Text {
  problem = if idle.is_overridden {
    "is overridden by a later owner rule"
  } else {
    "matches no file"
  }

  "line {idle.rule.pattern.line}: {idle.rule.pattern.text} {problem}"
}

pub fn about_idle_rewording(rule: Rewording) -> Text {
  "line {rule.line}: '{rule.from}' matches nothing that can be reworded"
}

pub fn about_unknown_name(name: Text) -> Text { "{name} is permitted, but is in no owner rule" }

test "each rule that has no effect gets a warning" {
  (rule, warning) = each(
    ("", ""),
    ("owner client src/secert", "line 2: src/secert matches no file"),
    ("owner us **", "line 1: src is overridden by a later owner rule"),
    ("permit Us", "Us is permitted, but is in no owner rule"),
    ("share lib", "line 2: lib matches no file"),
    ("checked src *.png", "line 2: *.png matches no file"),
    ("checked b.png\nstand-in b.png c.png", "the stand-in for b.png replaces no file"),
    ("stand-in src/b.c b.c", "the stand-in for src/b.c replaces no file"),
    ("notice n.txt *.c *.cpp", "line 2: *.cpp matches no file"),
    ("move sr lib", "the project has no sr"),
    ("search . include", "the project has no include"),
  )
  rules =
    policy.parse("owner us src\n{rule}\nterm acme\npermit us\nshare src", _ => copy "text".bytes)
  files = Set.of([Text("src/a.c")])
  expect find(rules, files, rules.idle_rules(files)).join("\n") == warning
}

expect find(Policy {}, Set(), []).join("\n") == "no confidential terms are listed"
