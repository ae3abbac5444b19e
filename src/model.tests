// Compares whole runs with a slow model of the spec, on small generated projects.
import ./blockers
import ./export { Export, Refusal }
import ./fixtures { survey_of }
import ./survey { Survey }

// Two files have one name, and the new layout puts the second where it could hide the first.
table Slot | path: Str   | moved: Str  | searched: Str? {
  header   | "inc/x.h"   | "api/x.h"   | "x.h"
  twin     | "b/x.h"     | "lib/x.h"   | none
  source   | "a/y.c"     | "lib/y.c"   | none
  nested   | "inc/q/z.h" | "tools/z.h" | "q/z.h"
  branded  | "Acme/w.h"  | "api/w.h"   | none
}

const moves = "move inc api\nmove inc/q tools\nmove a lib\nmove b lib\nmove Acme api"

type Need = relative(Slot) | searched(Slot) | public | missing

// A project starts with five clean, wanted files of ours, and each change is applied in turn.
type Change =
  | includes(Slot, Need)
  | includes_file(Slot, Slot)  // a second case, so that chains are common
  | owned_by_client(Slot)
  | ownerless(Slot)
  | mentions_client(Slot)
  | unwanted(Slot)
  | replaced(Slot)  // later includes and mentions are the stand-in's

data File {
  owner: Text? = "us",
  is_wanted: Bool = true,
  is_replaced: Bool = false,
  has_term: Bool = false,
  is_renamed: Bool = false,
  needs: List<Need> = [],
}

data World { files: List<File>, is_moved: Bool }

fn World.of(changes: [Change], is_moved: Bool) -> World {
  var files = List.filled(Slot.all.size, File {})
  for change in changes {
    match change {
      :includes(slot, need) => files[Int(slot)].needs.push(need)
      :includes_file(slot, other) => files[Int(slot)].needs.push(:relative(other))
      :owned_by_client(slot) => files[Int(slot)].owner = "client"
      :ownerless(slot) => files[Int(slot)].owner = none
      :mentions_client(slot) => files[Int(slot)].has_term = true
      :unwanted(slot) => files[Int(slot)].is_wanted = false
      :replaced(slot) => files[Int(slot)] = replacement(files[Int(slot)])
    }
  }

  World { files, is_moved }
}

fn replacement(file: File) -> File {
  File { ..file, is_replaced: true, has_term: false, needs: [] }
}

fn World.destination(self, slot: Slot) -> Text {
  if @files[Int(slot)].is_renamed { return "new/{Int(slot)}.h" }
  if @is_moved { slot.moved } else { slot.path }
}

fn target_of(need: Need) -> Slot? {
  match need {
    :relative(slot) | :searched(slot) => slot
    :public | :missing => none
  }
}

// A file can leave unless it leads, in a few steps or none, to one that's unfit.
fn World.can_leave(self, slot: Slot) -> Bool {
  @closure([slot]).all(each => {
    file = @files[Int(each)]
    (file.is_replaced or file.owner == "us")
      and not file.has_term
      and not @destination(each).contains("Acme")
      and not file.needs.has(:missing)
  })
}

fn World.closure(self, starts: [Slot]) -> List<Slot> {
  var found = copy starts
  for _ in Slot.all {
    for slot in copy found {
      for target in @files[Int(slot)].needs.filter_map(target_of) { found.push_unique(target) }
    }
  }

  found
}

fn World.ready(self) -> List<Slot> {
  Slot.all.filter(slot => @files[Int(slot)].is_wanted and @can_leave(slot))
}

fn World.survey(self) -> Survey {
  var rules = "permit us\nterm acme\npublic stdio.h\nsearch inc\n"
  var texts = List<(Text, Text)>()
  if @is_moved { rules.add("{moves}\n") }
  for slot in Slot.all {
    file = @files[Int(slot)]
    if file.owner is some(owner) { rules.add("owner {owner} {slot.path}\n") }
    if file.is_wanted { rules.add("share {slot.path}\n") }
    if file.is_renamed { rules.add("move {slot.path} {@destination(slot)}\n") }
    if file.is_replaced {
      rules.add("stand-in {slot.path} {Int(slot)}\n")
      texts.push((slot.path, "the original"))
      texts.push(("policy/{Int(slot)}", text_of(slot, file)))
    } else {
      texts.push((slot.path, text_of(slot, file)))
    }
  }

  survey_of(rules, texts.map(pair => (pair.0[..], pair.1[..])))
}

// The first line says which file it is, and each include is on a line after it.
fn text_of(slot: Slot, file: File) -> Text {
  var text = "// {Int(slot)}{if file.has_term { " for aCME" } else { "" }}"
  to_top = "../".repeat(slot.path.count("/"))
  for need in file.needs {
    name = match need {
      :searched(target) if target.searched is some(short) => "<{short}>"
      :relative(target) | :searched(target) => "\"{to_top}{target.path}\""
      :public => "<stdio.h>"
      :missing => "<gone.h>"
    }

    text.add("\n#include {name}")
  }

  text
}

// Where a compiler would look for an include in the export, in order.
fn candidates(line: Str, includer: Str, search_folder: Str) -> List<Text> {
  name = line["#include <".size..line.size - 1]
  var folders: List<Str> = [search_folder]
  if line.ends_with("\"") { folders.insert(0, includer.cut_last('/').0) }
  folders.map(folder => {
    var names = List<Text>()
    for step in "{folder}/{name}".split('/') {
      if step == ".." { _ = names.pop() } else { names.push(step) }
    }

    names.join("/")
  })
}

test "the export has the model's files, and each include finds the right one" (
  changes: List<Change>,
  is_moved: Bool,
) {
  world = World.of(changes, is_moved)
  expected = world.closure(world.ready())
  if expected.is_empty() {
    expect Export.of(world.survey()) fails Refusal.nothing_leaves
    return
  }

  export = Export.of(world.survey())
  leaving = export.files.map(at => export.survey.items[at])
  expect leaving.map(item => item.destination)
    == expected.map(slot => world.destination(slot)).sorted()

  tree = Map.of(leaving, item => (item.destination, item.contents.bytes.utf8_lossy()))
  for slot in expected {
    path = world.destination(slot)
    lines = tree[path].lines()
    needs = world.files[Int(slot)].needs
    expect not "{path} {tree[path]}".lower_ascii().contains("acme")
    expect lines[0] == "// {Int(slot)}" and lines.size == 1 + needs.size
    for at, need in needs {
      if target_of(need) is some(target) {
        tried = candidates(lines[1 + at], path, if is_moved { "api" } else { "inc" })
        expect tried.first_where(each => tree.has(each)) == world.destination(target)
      } else {
        expect lines[1 + at] == "#include <stdio.h>"
      }
    }
  }
}

test "replacing a blocker releases as many files as the ranking says" (
  changes: List<Change>,
  is_moved: Bool,
) {
  world = World.of(changes, is_moved)
  survey = world.survey()
  ranks = blockers.ranking(survey)
  expect ranks.map(rank => -rank.releases).is_sorted()

  promised = Map.of(ranks, rank => (survey.items[rank.blocker].path, rank.releases))
  for slot in Slot.all {
    at = survey.find_file(slot.path) else continue
    if survey.items[at].faults.is_empty() { continue }

    var mended = copy world
    mended.files[Int(slot)] = File { ..replacement(world.files[Int(slot)]), is_renamed: true }
    released = mended.ready().count(other => other != slot and not world.can_leave(other))
    expect (promised.get(slot.path) else 0) == released
    expect ready_count(mended.survey()) == mended.ready().size
  }

  var supplied = copy world
  for edit file in supplied.files { file.needs.retain(need => need is not :missing) }
  expect (promised.get("gone.h") else 0) == supplied.ready().size - world.ready().size
}

fn ready_count(survey: Survey) -> Int {
  survey.by_path().count(at => survey.items[at].is_wanted and survey.leaves[at])
}
