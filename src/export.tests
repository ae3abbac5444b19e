import ./fixtures { survey_of }

fn export_of(moves: Str) -> Export {
  files = [("a/x.c", `#include "time.h"`), ("b/x.c", ""), ("b/time.h", ""), ("private.c", "")]
  Export.of(survey_of("owner us a b\npermit us\npublic time.h\nshare **\n{moves}", files))
}

test "the files are in the order of their new paths" {
  export = export_of("move a c")
  expect export.files.map(at => export.survey.file(at).destination).join(" ")
    == "b/time.h b/x.c c/x.c"
}

test "two files can't have one path, but one that stays behind is in nobody's way" {
  expect export_of("move b/x.c a/") fails Refusal.same_destination("a/x.c", "b/x.c", "a/x.c")
  expect export_of("move private.c a/x.c").files.size == 3
}

test "a file can't be where a folder is" {
  expect export_of("move b/x.c a") fails Refusal.file_is_folder("b/x.c", "a/x.c", "a")
}

test "a file can't move in front of a public include" {
  expect export_of("move b/time.h a/") fails Refusal.hidden_public("a/x.c", 1, "a/time.h")
}

test "a rewording is refused where a move to the same path would be" {
  expect export_of("reword b a") fails Refusal.same_destination("a/x.c", "b/x.c", "a/x.c")
  expect export_of("move b/x.c y\nreword y a") fails Refusal.file_is_folder("b/x.c", "a/x.c", "a")
  expect export_of("move b/time.h a/my_time.h\nreword my_ \"\"") fails Refusal.hidden_public(
    "a/x.c",
    1,
    "a/time.h",
  )
}

test "an include keeps to its own file when another is reworded to its name" {
  rules = "owner us **\npermit us\nshare a.c\nsearch one two\nreword my_ \"\""
  files = [("a.c", "#include <my_x.h>\n#include <x.h>"), ("one/my_x.h", ""), ("two/x.h", "")]
  export = Export.of(survey_of(rules, files))
  expect export.survey.file(0).contents.bytes == "#include <x.h>\n#include \"two/x.h\"".bytes
}

test "a file that takes a search folder's own path is named from its includer" {
  rules = "owner us **\npermit us\nshare a.c\nsearch include vendor\nmove vendor/ring.h include"
  export = Export.of(survey_of(rules, [("a.c", "#include <ring.h>"), ("vendor/ring.h", "")]))
  leaving = export.files.map(at => export.survey.file(at))
  expect leaving.map(item => item.destination).join(" ") == "a.c include"
  expect leaving[0].contents.bytes == `#include "include"`.bytes
}

test "each include on a line is rewritten and checked by itself" {
  rules = "owner us **\npermit us\nshare a.c\npublic time.h\nmove b.h lib/"
  text = `#include "b.h" */ #include <time.h> */ #include "c.h"`
  export = Export.of(survey_of(rules, [("a.c", text), ("b.h", ""), ("c.h", "")]))
  expect export.files.size == 3
  expect export.survey.file(0).contents.bytes.utf8() == text.replace("b.h", "lib/b.h")
}

// What a file is made of, where a new name could change how the rest of it is read.
table Piece       | text: Str {
  quoted          | `#include "b.h"`
  angled          | "#import<b.h>"
  wide            | "#inc\0lude \"b.h\""
  public          | "#include <time.h>"
  hash            | "#"
  word            | "include"
  name            | `"b.h"`
  line_feed       | "\n"
  carriage_return | "\r"
  splice          | "\\\n"
  blank           | " "
  zero            | "\0"
  open            | "/*"
  close           | "*/"
}

test "an odd text in an odd layout leaves with only its names changed, or is blocked" (
  pieces: List<Piece>,
) {
  check_odd_text(pieces)
}

test "each text of three pieces leaves with only its names changed, or is blocked" {
  first = each(Piece.all)
  for second in Piece.all {
    for third in Piece.all { check_odd_text([first, second, third]) }
  }
}

fn check_odd_text(pieces: [Piece]) {
  text = pieces.map(piece => piece.text).join("")
  for to in ["i/c.h", "c.h", "i/*c", "i/c>", "i/c\\", "i/é", "i/c*", "i/c*/#include <x>", "i"] {
    rules = "owner us **\npermit us\nshare a.c\npublic time.h\nsearch i\nmove i/b.h \"{to}\""
    survey = survey_of("{rules}\nchecked a.c", [("a.c", text[..]), ("i/b.h", "")])
    if survey.file(0).faults.any(fault => fault is :unclear_include(_)) {
      expect to.contains("*/")
        or to.has('\\')
        or not includes.scan("a.c", text).unclear_lines.is_empty()
      continue
    }

    var restored = Export.of(survey).survey.file(0).contents.bytes.utf8_lossy()
    for name in [to, to.trim_prefix("i/")] {
      restored = restored.replace("\"{name}\"", `"b.h"`).replace("<{name}>", `"b.h"`)
    }

    expect restored.replace("<b.h>", `"b.h"`) == text.replace("<b.h>", `"b.h"`)
  }
}

expect export_of("owner client **") fails Refusal.nothing_leaves

// A pattern for an owner rule, and which of the files a/x.c, a/y.h and b/x.c it covers.
table Scope | pattern: Str | files: Str {
  all       | "*"          | "123"
  folder    | "a"          | "12"
  other     | "b"          | "3"
  sources   | "*.c"        | "13"
  header    | "a/y.h"      | "2"
  misspelt  | "a/z.h"      | ""
}

type Owner = us | partner | client | vendor

test "an export is refused for the first private pattern that decides no file, and for no other" (
  drawn: List<(Owner, Scope)>,
) {
  lines = drawn.map(((owner, scope)) => "owner {owner.name} {scope.pattern}\n").join("")
  rules = "{lines}owner partner ours.c\nowner us ours.c\npermit us partner\nshare ours.c"
  survey = survey_of(rules, [("a/x.c", ""), ("a/y.h", ""), ("b/x.c", ""), ("ours.c", "")])
  for at, (owner, scope) in drawn {
    later = drawn[at + 1..].map(rule => rule.1.files).join("")
    if owner is :us | :partner or scope.files.bytes.any(file => not later.bytes.has(file)) {
      continue
    }

    _ = Export.of(survey) catch Refusal.idle_private_rule(idle) {
      expect idle.rule.pattern.line == at + 1 and idle.is_overridden == (scope is not :misspelt)
      return
    }

    panic("line {at + 1} didn't stop the export")
  }

  expect Export.of(survey).files.size == 1
}

test "each pattern on a line counts, and a slip is named even if nothing could leave" {
  expect export_of("owner client a b gone") fails Refusal.idle_private_rule(_)
}

test "only an idle private pattern is named before a permitted name that's in no owner rule" {
  stray = "permit nobody else"
  expect export_of("{stray}\nowner client gone") fails Refusal.idle_private_rule(_)
  other = each("", "owner client **", "move b/x.c a/", "move b/x.c a", "move b/time.h a/")
  expect export_of("{stray}\n{other}") fails Refusal.unknown_permitted("nobody")
}

expect export_of("permit partner\nowner partner gone").files.size == 3
