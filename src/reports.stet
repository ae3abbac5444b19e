// The text that each command prints. Names come from other people's files, so they go through
// `format_table` or `as_lines`, which make control characters harmless.
import printf
import unicode
import ./blockers { Holdup }
import ./items { Fault, Item }
import ./survey { Survey }

pub fn status(survey: Survey) -> Text {
  holdups = blockers.holdups(survey)
  var rows = List<List<Text>>()
  for at in survey.by_path() {
    item = survey.items[at]
    if not item.is_wanted { continue }

    var reasons = List<Text>()
    if not item.faults.is_empty() { reasons.push(faults_of(item)) }
    if holdups[at].count > 0 {
      reasons.push("relies on {name_blockers(survey, holdups[at])}")
    }

    rows.push(
      [mark(survey, at), item.path] + if reasons.is_empty() { [] } else { [reasons.join("; ")] }
    )
  }

  "{unicode.format_table(rows, [])}{summary(survey)}\n"
}

fn mark(survey: Survey, at: Size) -> Text {
  if survey.leaves[at] { return "ready" }
  if survey.items[at].faults.is_empty() { "waiting" } else { "blocked" }
}

fn name_blockers(survey: Survey, holdup: Holdup) -> Text {
  names = holdup.first.map(at => survey.items[at].path).join(", ")
  unnamed = holdup.count - holdup.first.size
  if unnamed == 0 { names } else { "{names} and {unnamed} more" }
}

fn summary(survey: Survey) -> Text {
  wanted = survey.by_path().filter(at => survey.items[at].is_wanted)
  ready = wanted.count(at => survey.leaves[at])
  "{ready.with_commas()} of {wanted.size.with_noun("wanted file", "wanted files")} can leave."
}

pub fn ranking(survey: Survey) -> Text {
  ranks = blockers.ranking(survey)
  if ranks.is_empty() {
    return "No file is held back by another.\n{summary(survey)}\n"
  }

  var rows: List<List<Text>> = [["releases", "holds", "blocker", "why"]]
  for rank in ranks {
    item = survey.items[rank.blocker]
    rows.push([rank.releases.with_commas(), rank.holds.with_commas(), item.path, faults_of(item)])
  }

  "{unicode.format_table(rows, [:right, :right])}{summary(survey)}\n"
}

pub fn why(survey: Survey, at: Size) -> Text {
  item = survey.items[at]
  chains = blockers.chains(survey, at)
  var lines: List<Text> = [
    if not item.faults.is_empty() {
      "{item.path} is blocked ({faults_of(item)})."
    } else if not chains.is_empty() {
      "{item.path} is waiting."
    } else if survey.leaves[at] {
      "{item.path} is ready."
    } else {
      "{item.path} could leave, but no file that leaves needs it."
    },
  ]
  for chain in chains {
    blocker = survey.items[chain.blocker]
    lines.push("It relies on {blocker.path} ({faults_of(blocker)}):")
    for step in chain.steps {
      lines.push(
        "  {survey.items[step.from].path}:{step.line} includes {survey.items[step.to].path}"
      )
    }
  }

  as_lines(lines)
}

fn as_lines(lines: [Text]) -> Text {
  lines.map(line => "{printf.replace_control_chars(line)}\n").join("")
}

fn faults_of(item: Item) -> Text {
  faults = item.faults.map(describe).join("; ")
  if item.origin is :stand_in(file) { "its stand-in {file}: {faults}" } else { faults }
}

fn describe(fault: Fault) -> Text {
  match fault {
    :no_owner => "private: no known owner"
    :private_owner(owner) => "private: owned by {owner}"
    :not_a_file => "a link or a special file"
    :missing => "not found, and not declared public"
    :unclear_include(line) => "the include on line {line} can't be followed"
    :term_in_path(term) => "\"{term}\" is in its exported path"
    :term_in_file(sighting) => "\"{sighting.term}\" is on line {sighting.line}"
  }
}
