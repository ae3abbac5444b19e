// Compares whole runs with a slow model of the spec, on small generated projects.
import ./blockers
import ./export { Export, Refusal }
import ./fixtures { reword_lines, slowly_reworded, survey_of }
import ./survey { Survey }

// Two files have one name, and the usual layout puts the second where it could hide the first.
table Slot | path: Str {
  header   | "inc/x.h"
  twin     | "b/x.h"
  source   | "a/y.c"
  nested   | "inc/q/z.h"
  branded  | "Acme/w.h"
}

// What a rule about the layout can name: old and new folders, and old and new files.
table Place | path: Str {
  top       | "."
  inc       | "inc"
  inc_q     | "inc/q"
  a         | "a"
  b         | "b"
  acme      | "Acme"
  api       | "api"
  lib       | "lib"
  tools     | "tools"
  latin1    | "\u{10fee9}"  // the one byte 0xe9, as `system.decode_file_name` spells it
  header    | "inc/x.h"
  twin      | "b/x.h"
  source    | "a/y.c"
  nested    | "inc/q/z.h"
  public    | "inc/stdio.h"
}

// What a rewording can replace, and what it can put in. No OLD is a part of the word "include".
table Old | text: Str {
  folder  | "Acme"
  mention | "aCME"
  b       | "b"
  lib     | "lib"
  x       | "x"
  header  | "x.h"
  z       | "z"
  public  | "stdio"
}

table New | text: Str {
  nothing | ""
  up      | ".."
  path    | "a/b"
  a       | "a"
  inc     | "inc"
  x       | "x"
  public  | "stdio"
}

// `move_into` is a move whose TO ends in a slash.
type Rule = move(Place, Place) | move_into(Place, Place) | search(Place) | reword(Old, New)

const usual_layout: List<Rule> = [
  :move(:inc, :api),
  :move(:inc_q, :tools),
  :move(:a, :lib),
  :move(:b, :lib),
  :move(:acme, :api),
]

// The plain notice has words that a rewording could change.
table Licence | text: Str              | is_harmless: Bool {
  plain       | "// lib x\n\n"         | true
  public      | "#include <stdio.h>\n" | true
  branded     | "// by aCME\n"         | false
  dependent   | "#include <x.h>\n"     | false
}

type Need = relative(Slot) | searched(Slot) | searched_in_quotes(Slot) | public | missing

// A project starts with five clean, wanted files of ours, and each change is applied in turn.
type Change =
  | includes(Slot, Need)
  | includes_file(Slot, Slot)  // a second case, so that chains are common
  | owned_by_client(Slot)
  | ownerless(Slot)
  | mentions_client(Slot)
  | not_text(Slot)
  | checked(Slot)
  | unwanted(Slot)
  | licensed(Slot, Licence)
  | replaced(Slot)  // later changes to its contents are the stand-in's

data File {
  owner: Text? = "us",
  is_wanted: Bool = true,
  is_replaced: Bool = false,
  has_term: Bool = false,
  is_text: Bool = true,
  is_checked: Bool = false,
  is_renamed: Bool = false,
  needs: List<Need> = [],
  licence: Licence? = none,
}

data World {
  files: List<File>,
  moves: Map<Text, Text> = Map(),
  searches: List<Text> = [],
  rewordings: Map<Text, Text> = Map(),
}

fn World.of(changes: [Change], layout: [Rule]) -> World {
  var files = List.filled(Slot.all.size, File {})
  for change in changes {
    match change {
      :includes(slot, need) => files[Int(slot)].needs.push(need)
      :includes_file(slot, other) => files[Int(slot)].needs.push(:relative(other))
      :owned_by_client(slot) => files[Int(slot)].owner = "client"
      :ownerless(slot) => files[Int(slot)].owner = none
      :mentions_client(slot) => files[Int(slot)].has_term = true
      :not_text(slot) => files[Int(slot)].is_text = false
      :checked(slot) => files[Int(slot)].is_checked = true
      :unwanted(slot) => files[Int(slot)].is_wanted = false
      :licensed(slot, licence) => files[Int(slot)].licence = licence
      :replaced(slot) => files[Int(slot)] = replacement(files[Int(slot)])
    }
  }

  var world = World { files }
  for rule in layout {
    match rule {
      :move(from, to) => world.moves[from.path] = to.path
      :move_into(from, to) => world.moves[from.path] = "{to.path}/"
      :search(folder) => world.searches.push(folder.path)
      :reword(from, to) => world.rewordings[from.text] = to.text
    }
  }

  world.searches.push("inc")
  world
}

fn replacement(file: File) -> File {
  File { ..file, is_replaced: true, has_term: false, is_text: true, needs: [] }
}

fn World.destination(self, slot: Slot) -> Text { @reworded_path(@moved_file(slot)) }

fn World.reworded_path(self, path: Str) -> Text {
  names = path.split('/').map(name => {
    changed = slowly_reworded(@rewordings, name)
    if changed is "" | "." | ".." or changed.contains("/") { Text(name) } else { changed }
  })

  names.join("/")
}

fn World.exported_first_line(self, slot: Slot) -> Text {
  text = @text_of(slot)
  line = text.lines()[0]
  if @files[Int(slot)].is_text { slowly_reworded(@rewordings, line) } else { line }
}

fn World.moved_file(self, slot: Slot) -> Text {
  if @files[Int(slot)].is_renamed { return "new/{Int(slot)}.h" }
  if @moves.get(slot.path) is some(to) and (to == "." or to.ends_with("/")) {
    return tidy("{to}/{slot.path.cut_last('/').1 else slot.path}")
  }

  @moved(slot.path)
}

fn World.moved(self, path: Str) -> Text {
  covering = @moves.keys().filter(from => from == "." or "{path}/".starts_with("{from}/"))
  nearest = covering.max_by(from => tidy(from).size) else return tidy(path)
  tidy("{@moves[nearest]}/{path[tidy(nearest).size..]}")
}

// A path that leaves the tree keeps its .. steps, and so names no file.
fn tidy(path: Str) -> Text {
  var names = List<Text>()
  for step in path.split('/').filter(step => step != "" and step != ".") {
    if step == ".." and (names.last() else "..") != ".." {
      _ = names.pop()
    } else {
      names.push(step)
    }
  }

  names.join("/")
}

// The file that a compiler would take for a name, which is in its quotes or brackets.
fn look_up(written: Str, includer: Str, searches: [Text], files: [Text]) -> Text? {
  var folders = copy searches
  if written.starts_with("\"") { folders.insert(0, "{includer}/..") }
  folders
    .map(folder => tidy("{folder}/{written[1..written.size - 1]}"))
    .first_where(path => files.has(path))
}

fn target_of(need: Need) -> Slot? {
  match need {
    :relative(slot) | :searched(slot) | :searched_in_quotes(slot) => slot
    :public | :missing => none
  }
}

// A file can leave unless it leads, in a few steps or none, to one that's unfit.
fn World.can_leave(self, slot: Slot) -> Bool {
  @closure([slot]).all(each => @is_fit(each) and not @files[Int(each)].needs.has(:missing))
}

fn World.is_fit(self, slot: Slot) -> Bool {
  file = @files[Int(slot)]
  file.is_permitted()
    and (file.is_text or file.is_checked)
    and (not file.has_term or (file.is_text and @rewordings.has("aCME")))
    and not @destination(slot).contains("Acme")
    and not @destination(slot).contains(Place.latin1.path)
    and (file.notice()?.is_harmless else true)
}

fn File.notice(self) -> Licence? {
  if @is_text { @licence } else { none }
}

fn File.is_permitted(self) -> Bool { @is_replaced or @owner == "us" }

// Counts the other wanted files that lead to the blocker through fit ones. A private file is never
// opened, so it leads nowhere.
fn World.held_by(self, blocker: Slot) -> Int {
  var cut = copy self
  for slot in Slot.all.filter(slot => not @is_fit(slot)) { cut.files[Int(slot)].needs = [] }
  Slot.all.count(slot => {
    file = @files[Int(slot)]
    slot != blocker
      and file.is_wanted
      and file.is_permitted()
      and cut.closure(file.needs.filter_map(target_of)).has(blocker)
  })
}

fn World.closure(self, starts: [Slot]) -> List<Slot> {
  var found = copy starts
  for _ in Slot.all {
    for slot in copy found {
      for target in @files[Int(slot)].needs.filter_map(target_of) { found.push_unique(target) }
    }
  }

  found
}

fn World.ready(self) -> List<Slot> {
  Slot.all.filter(slot => @files[Int(slot)].is_wanted and @can_leave(slot))
}

fn World.survey(self) -> Survey {
  var rules = "permit us\nterm acme\npublic stdio.h\nsearch {@searches.join(" ")}\n"
  var texts = List<(Text, Text)>()
  var moves = copy @moves
  for slot in Slot.all {
    file = @files[Int(slot)]
    if file.owner is some(owner) { rules.add("owner {owner} {slot.path}\n") }
    if file.is_wanted { rules.add("share {slot.path}\n") }
    if file.is_checked { rules.add("checked {slot.path}\n") }
    if file.licence is some(licence) {
      rules.add("notice notice{Int(slot)} {slot.path}\n")
      texts.push(("policy/notice{Int(slot)}", licence.text))
    }

    if file.is_renamed { moves[slot.path] = @moved_file(slot) }
    if file.is_replaced {
      rules.add("stand-in {slot.path} {Int(slot)}\n")
      texts.push((slot.path, "the original"))
      texts.push(("policy/{Int(slot)}", @text_of(slot)))
    } else {
      texts.push((slot.path, @text_of(slot)))
    }
  }

  for from, to in moves { rules.add("move {from} {to}\n") }
  rules.add(reword_lines(@rewordings))
  survey_of(rules, texts.map(pair => (pair.0[..], pair.1[..])))
}

// The first line says which file it is, and each include is on a line after it.
fn World.text_of(self, slot: Slot) -> Text {
  file = @files[Int(slot)]
  var text = "// {Int(slot)}{if file.has_term { " for aCME" } else { "" }}"
  if not file.is_text { text.push(0) }
  for need in file.needs { text.add("\n#include {@name_for(need, slot)}") }
  text
}

// A file that no search would find is named from its includer instead.
fn World.name_for(self, need: Need, includer: Slot) -> Text {
  target = target_of(need) else return if need is :public { "<stdio.h>" } else { "<gone.h>" }
  if need is not :relative(_) {
    paths = Slot.all.map(slot => Text(slot.path))
    for folder in @searches {
      short = target.path.trim_prefix("{folder}/")
      name = if need is :searched(_) { "<{short}>" } else { "\"{short}\"" }
      if look_up(name, includer.path, @searches, paths) == target.path { return name }
    }
  }

  "\"{"../".repeat(includer.path.count("/"))}{target.path}\""
}

fn check_export(world: World) {
  expected = world.closure(world.ready())
  paths = expected.map(slot => world.destination(slot)).sorted()
  searches = world.searches.map(folder => world.reworded_path(world.moved(folder)))
  uses_public = expected.any(slot => {
    file = world.files[Int(slot)]
    file.needs.has(:public) or file.notice() is some(:public)
  })

  survey = world.survey()
  if not world.files.any(file => file.owner == "us") {
    expect Export.of(survey) fails Refusal.unknown_permitted("us")
  } else if expected.is_empty() {
    expect Export.of(survey) fails Refusal.nothing_leaves
  } else if Set.of(paths).size < paths.size {
    expect Export.of(survey) fails Refusal.same_destination(_, _, _)
  } else if paths.any(file => paths.any(other => other.starts_with("{file}/"))) {
    expect Export.of(survey) fails Refusal.file_is_folder(_, _, _)
  } else if uses_public and look_up("<stdio.h>", "", searches, paths) is not none {
    expect Export.of(survey) fails Refusal.hidden_public(_, _, _)
  } else {
    export = Export.of(survey)
    leaving = export.files.map(at => export.survey.file(at))
    expect leaving.map(file => file.destination) == paths
    expect export.tree.search_folders == searches

    tree = Map.of(leaving, file => (file.destination, file.contents.bytes.utf8_lossy()))
    for slot in expected { check_file(world, slot, tree, searches) }
  }
}

fn check_file(world: World, slot: Slot, tree: Map<Text, Text>, searches: [Text]) {
  path = world.destination(slot)
  notice = world.files[Int(slot)].notice()?.text else ""
  expect tree[path].starts_with(notice)

  lines = tree[path][notice.size..].lines()
  needs = world.files[Int(slot)].needs
  expect not "{path} {tree[path]}".lower_ascii().contains("acme")
  expect lines[0] == world.exported_first_line(slot) and lines.size == 1 + needs.size
  for at, need in needs {
    name = lines[1 + at].strip_prefix("#include ") else panic("more than the name has changed")
    if target_of(need) is some(target) {
      expect look_up(name, path, searches, tree.keys()) == world.destination(target)
    } else {
      expect name == "<stdio.h>"
    }
  }
}

fn check_ranking(world: World) {
  survey = world.survey()
  ranks = blockers.ranking(survey)
  expect ranks
    .map(rank => (-rank.releases, -rank.holds, Text(survey.items[rank.blocker].name())))
    .is_sorted()

  promised = Map.of(ranks, rank => (Text(survey.items[rank.blocker].name()), rank.releases))
  for slot in Slot.all {
    at = survey.find_file(slot.path) else continue
    if survey.file(at).faults.is_empty() { continue }

    var mended = copy world
    mended.files[Int(slot)] = File { ..replacement(world.files[Int(slot)]), is_renamed: true }
    released = mended.ready().count(other => other != slot and not world.can_leave(other))
    expect (promised.get(slot.path) else 0) == released
    expect (ranks.first_where(rank => rank.blocker == at)?.holds else 0) == world.held_by(slot)
    expect ready_count(mended.survey()) == mended.ready().size
  }

  var supplied = copy world
  for edit file in supplied.files { file.needs.retain(need => need is not :missing) }
  expect (promised.get("gone.h") else 0) == supplied.ready().size - world.ready().size
}

fn ready_count(survey: Survey) -> Int {
  survey.by_name().count(at => survey.items[at].is_wanted() and survey.leaves[at])
}

test "the export has the model's files, and each include finds the right one" (
  changes: List<Change>,
  is_moved: Bool,
) {
  check_export(World.of(changes, if is_moved { usual_layout } else { [] }))
}

test "replacing a blocker releases as many files as the ranking says" (
  changes: List<Change>,
  is_moved: Bool,
) {
  check_ranking(World.of(changes, if is_moved { usual_layout } else { [] }))
}

test "the export and the ranking are the model's in any layout" (
  changes: List<Change>,
  layout: List<Rule>,
) {
  world = World.of(changes, layout)
  check_export(world)
  check_ranking(world)
}

// Each of the files with a clean name includes all of those in every way, and a public header.
fn all_includes() -> List<Change> {
  slots = Slot.all.filter(slot => slot is not :branded)
  var needs: List<Need> = [:public]
  for slot in slots {
    needs.extend([:relative(slot), :searched(slot), :searched_in_quotes(slot)])
  }

  slots.flat_map(slot => needs.map(need => Change.includes(slot, need)))
}

test "every kind of include survives any layout" (layout: List<Rule>) {
  check_export(World.of(all_includes(), layout))
}

test "every kind of include survives each single move" {
  searched = each(Place.top, :b, :api)
  from = each(Place.all)
  for to in Place.all {
    check_export(World.of(all_includes(), [:search(searched), :move(from, to)]))
  }
}

test "every kind of include survives each single rewording" {
  layout: List<Rule> = if each(false, true) { usual_layout } else { [] }
  from = each(Old.all)
  for to in New.all {
    check_export(World.of(all_includes(), layout + [Rule.reword(from, to)]))
  }
}

test "every kind of include survives each notice" {
  changes = all_includes() + [Change.licensed(each(Slot.all), each(Licence.all))]
  world = World.of(changes, usual_layout + [Rule.reword(:lib, :a)])
  check_export(world)
  check_ranking(world)
}
