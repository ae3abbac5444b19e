// The text that each command prints. Names come from other people's files, so they go through
// `format_table` or `as_lines`, which make control characters harmless.
import printf
import unicode
import ./blockers { Holdup }
import ./changes { Line }
import ./disk
import ./export { Export, Refusal }
import ./faults { Fault }
import ./items { File }
import ./survey { Survey, terms_in_path }
import ./warnings

pub fn status(survey: Survey) -> Text {
  holdups = blockers.holdups(survey)
  var rows = List<List<Text>>()
  for at in survey.by_name() {
    :file(file) = survey.items[at] else continue
    if not file.is_wanted { continue }

    var reasons = List<Text>()
    if not file.faults.is_empty() {
      reasons.push(faults_of(file))
    } else if file.origin is :stand_in(stand_in) {
      reasons.push("replaced by {stand_in}")
    }

    if holdups[at].count > 0 {
      reasons.push("relies on {name_blockers(survey, holdups[at])}")
    }

    rows.push(
      [mark(survey, at), file.path] + if reasons.is_empty() { [] } else { [reasons.join("; ")] }
    )
  }

  "{unicode.format_table(rows, [])}{summary(survey)}\n"
}

fn mark(survey: Survey, at: Size) -> Text {
  if survey.leaves[at] { return "ready" }
  if survey.items[at].is_blocker() { "blocked" } else { "waiting" }
}

fn name_blockers(survey: Survey, holdup: Holdup) -> Text {
  names = holdup.first.map(at => survey.items[at].name()).join(", ")
  unnamed = holdup.count - holdup.first.size
  if unnamed == 0 { names } else { "{names} and {unnamed} more" }
}

fn summary(survey: Survey) -> Text {
  wanted = survey.by_name().filter(at => survey.items[at].is_wanted())
  ready = wanted.count(at => survey.leaves[at])
  "{ready.with_commas()} of {wanted.size.with_noun("wanted file", "wanted files")} can leave."
}

pub fn ranking(survey: Survey) -> Text {
  ranks = blockers.ranking(survey)
  if ranks.is_empty() {
    return "No file is held back by another.\n{summary(survey)}\n"
  }

  var rows: List<List<Text>> = [["releases", "holds", "blocker", "why"]]
  for rank in ranks {
    rows.push([
      rank.releases.with_commas(),
      rank.holds.with_commas(),
      survey.items[rank.blocker].name(),
      why_it_blocks(survey, rank.blocker),
    ])
  }

  "{unicode.format_table(rows, [:right, :right])}{summary(survey)}\n"
}

pub fn why(survey: Survey, at: Size) -> Text {
  file = survey.file(at)
  chains = blockers.chains(survey, at)
  var lines: List<Text> = [
    if not file.faults.is_empty() {
      "{file.path} is blocked ({faults_of(file)})."
    } else if not chains.is_empty() {
      "{file.path} is waiting."
    } else if survey.leaves[at] {
      "{file.path} is ready."
    } else {
      "{file.path} could leave, but no file that leaves needs it."
    },
  ]
  for chain in chains {
    blocker = survey.items[chain.blocker].name()
    lines.push("It relies on {blocker} ({why_it_blocks(survey, chain.blocker)}):")
    for step in chain.steps {
      lines.push(
        "  {survey.items[step.from].name()}:{step.line} includes {survey.items[step.to].name()}"
      )
    }
  }

  as_lines(lines)
}

pub fn listing(export: Export) -> Text {
  var rows: List<List<Text>> = [["path", "from"]]
  for at in export.files {
    file = export.survey.file(at)
    source = match file.origin {
      :project(path) => copy path
      :stand_in(stand_in) => "{stand_in}, standing in for {file.path}"
    }

    rows.push([file.destination, source])
    for note in notes_on(file) { rows.push(["", "  {note}"]) }
  }

  var lines = List<Text>()
  if not export.tree.search_folders.is_empty() {
    folders = export.tree.search_folders.map(folder => if folder == "" { "." } else { copy folder })
    lines.push("Search folders: {folders.join(", ")}")
  }

  lines.push(summary(export.survey))
  "{unicode.format_table(rows, [])}{as_lines(lines)}"
}

// What a reviewer of the export might not expect.
fn notes_on(file: File) -> List<Text> {
  var notes = List<Text>()
  if not file.is_wanted { notes.push("not asked for, but included by another file") }
  if not file.is_text { notes.push("not UTF-8 text, checked by hand") }
  if file.notice is some(added) { notes.push("notice added from {added.file}") }

  var on_lines = List<(Int, Text)>()
  for link in file.links {
    name = link.new_name else continue
    line = link.include.line
    on_lines.push((line, "line {line}: {link.include.name.written()} becomes {name.written()}"))
  }

  // The sort is stable, so these come after the notes on the same line's includes.
  for line in file.reworded.lines { on_lines.push((line.number, note_on(line))) }
  on_lines.sort_by_int(note => note.0)
  notes + on_lines.map(note => note.1)
}

const spaces = ascii_set(" \t")

fn note_on(line: Line) -> Text {
  text = line.text.split_in(spaces).filter(word => word != "").join(" ")
  if text == "" {
    "line {line.number} is now blank"
  } else {
    "line {line.number} now reads: {text}"
  }
}

pub fn file_count(export: Export) -> Text { export.files.size.with_noun("file", "files") }

pub fn refusal(reason: Refusal) -> Text {
  match reason {
    :idle_private_rule(idle) => {
      slip = "{disk.rules_name}: {warnings.about_idle_ownership(idle)}"
      "{slip}, so files of {idle.rule.owner} could leave by mistake"
    }
    :unknown_permitted(name) =>
      "{disk.rules_name}: {warnings.about_unknown_name(name)}, so files could leave by mistake"
    :nothing_leaves => "no wanted file can leave (the status command says why)"
    :same_destination(first, second, path) => "{first} and {second} would both become {path}"
    :file_is_folder(file, inside, path) =>
      "{file} would become {path}, which is a folder for {inside}"
    :hidden_public(includer, some(line), path) =>
      "the public include at {includer}:{line} would find {path}"
    :hidden_public(includer, none, path) =>
      "the public include in the notice of {includer} would find {path}"
  }
}

fn as_lines(lines: [Text]) -> Text {
  lines.map(line => "{printf.replace_control_chars(line)}\n").join("")
}

// A term in a missing include's name is reported too, since a stand-in would have that name.
fn why_it_blocks(survey: Survey, blocker: Size) -> Text {
  match survey.items[blocker] {
    :file(file) => faults_of(file)
    :missing(name) => {
      reason = Text("not found, and not declared public")
      ([reason] + terms_in_path(name, survey.policy).map(describe)).join("; ")
    }
  }
}

fn faults_of(file: File) -> Text {
  faults = file.faults.map(describe).join("; ")
  if file.origin is :stand_in(stand_in) { "its stand-in {stand_in}: {faults}" } else { faults }
}

fn describe(fault: Fault) -> Text {
  match fault {
    :no_owner => "private: no known owner"
    :private_owner(owner) => "private: owned by {owner}"
    :not_a_file => "a link or a special file"
    :unclear_include(line) => "the include on line {line} can't be followed"
    :unclear_route(line, place) => "the include on line {line} can't be followed through {place}"
    :altered_include(line) => "rewording alters an include on line {line}"
    :include_in_notice(name) => "its notice includes {name.written()}, which isn't declared public"
    :unclear_notice => "its notice has an include that can't be followed, or alters one"
    :path_not_utf8 => "its exported path isn't UTF-8"
    :term_in_path(term) => "\"{term}\" is in its exported path"
    :term_in_file(sighting) => "\"{sighting.term}\" is on line {sighting.line}"
    :term_in_notice(term) => "its notice brings in \"{term}\""
    :unchecked => "not UTF-8 text, and not checked by hand"
  }
}
