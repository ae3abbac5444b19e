import ./faults { Fault }
import ./fixtures { survey_of }
import ./parsing { BadRule }
import ./terms { Sighting }

const rules =
  "owner us src\nowner client src/private\npermit us\nterm Acme\npublic stdio.h\nshare src/a.c"

fn Survey.leaving(self) -> Text {
  range_of(@items.size).filter(at => @leaves[at]).map(at => @file(at).path).sorted().join(" ")
}

fn range_of(size: Size) -> List<Int> { List.filled_by(size, at => at) }

fn Survey.faults_of(self, path: Str) -> List<Fault> {
  @file(@find_file(path) else panic("it wasn't gathered")).faults
}

test "a wanted file takes along what it includes, and nothing else" {
  survey = survey_of(rules, [
    ("src/a.c", "#include <stdio.h>\n#include \"a.h\""),
    ("src/a.h", "#include \"b.h\""),
    ("src/b.h", "#include \"a.h\""),
    ("src/c.h", ""),
  ])
  expect survey.leaving() == "src/a.c src/a.h src/b.h"
}

test "each kind of fault holds back the file that includes it" {
  cases: List<(Str, Str, Str, Fault)> = [
    ("../x.h", "x.h", "", :no_owner),
    ("private/x.h", "src/private/x.h", "", :private_owner("client")),
    ("x.h", "src/x.h", "\n// ACME", :term_in_file(Sighting { term: "Acme", line: 2 })),
    ("x.h", "src/x.h", "#include NAME", :unclear_include(1)),
    ("aCmE.h", "src/aCmE.h", "", :term_in_path("Acme")),
  ]
  for (name, path, text, fault) in cases {
    includer = "#include \"{name}\""
    survey = survey_of(rules, [("src/a.c", `#include "a.h"`), ("src/a.h", includer), (path, text)])
    expect survey.leaving() == ""
    expect survey.faults_of(path) == [fault]
  }
}

test "an include that's neither in the project nor public holds its file back" {
  survey = survey_of(rules, [("src/a.c", "#include <gone.h>")])
  expect survey.leaving() == "" and survey.items[1] is :missing("gone.h")
}

test "a private file with a public name is still private" {
  files = [("src/a.c", "#include <stdio.h>"), ("src/private/stdio.h", "")]
  expect survey_of("{rules}\nsearch src/private", files).leaving() == ""
  expect survey_of(rules, files).leaving() == "src/a.c"
}

// What some compiler takes to part a folder from what's in it. The trigraph is a backslash.
table Separator | text: Str {
  slash         | "/"
  backslash     | `\`
  doubled       | `\\`
  trigraph      | "??/"
}

test "no way to write the path to a private header lets its includer leave" (
  detour: List<Separator>,
  last: Separator,
  is_angled: Bool,
) {
  name = "{detour.map(separator => ".{separator.text}").join("")}private{last.text}x.h"
  written = if is_angled { "<{name}>" } else { "\"{name}\"" }
  text = "#{each("include", "import", "embed")} {written}"
  more_rules = "search src\npublic {each("*.h", "**")}"
  survey = survey_of("{rules}\n{more_rules}", [("src/a.c", text[..]), ("src/private/x.h", "")])
  expect survey.leaving() == ""
}

test "with no owners or no permission, nothing leaves" {
  expect survey_of(each("share **", "share **\nowner us **"), [("a.c", "")]).leaving() == ""
}

test "a stand-in takes a private file's place, with includes of its own" {
  survey = survey_of("{rules}\nstand-in src/private/x.h x.h", [
    ("src/a.c", `#include "private/x.h"`),
    ("src/private/x.h", `#include "y.h"`),
    ("src/private/y.h", ""),
    ("src/b.h", ""),
    ("policy/x.h", `#include "../b.h"`),
  ])
  expect survey.leaving() == "src/a.c src/b.h src/private/x.h"
  expect survey.file(try survey.find_file("src/private/x.h")).contents.bytes
    == `#include "../b.h"`.bytes
}

test "a stand-in can supply a file that the project lacks, but is checked like any other" {
  text = each("", "// acme", "#include <gone.h>")
  files: List<(Str, Str)> = [("src/a.c", `#include "made.h"`), ("policy/x.h", text)]
  expect survey_of("{rules}\nstand-in src/made.h x.h", files).leaving()
    == if text == "" { "src/a.c src/made.h" } else { "" }
}

test "only the names in a file change when the layout does" {
  survey = survey_of("{rules}\nmove src/b.h include/", [
    (
      "src/a.c",
      "#include <stdio.h>\r\n  #include \"b.h\" // b.h\r\n#include \"c.h\"\n#include \"b.h\"",
    ),
    ("src/b.h", ""),
    ("src/c.h", ""),
  ])
  expect survey.file(0).contents.bytes.utf8()
    == "#include <stdio.h>\r\n  #include \"../include/b.h\" // b.h\r\n#include \"c.h\"\n#include \"../include/b.h\""
}

test "an include that needed no search folder doesn't come to need one" {
  files = [("src/a.c", `#include "b.h"`), ("src/b.h", "")]
  survey = survey_of("{rules}\nsearch src\nmove src/a.c lib/", files)
  expect survey.file(0).contents.bytes.utf8() == `#include "../src/b.h"`
}

test "a term in a missing include's name isn't held against its includer" {
  expect survey_of(rules, [("src/a.c", "#include <acme.h>")]).faults_of("src/a.c").is_empty()
}

test "a missing include's name isn't taken for a file that's in another's way" {
  files = [("src/a.c", `#include "b.h"`), ("src/c.c", "#include <src/b.h>"), ("src/inc/b.h", "")]
  survey = survey_of("{rules}\nshare src/c.c\nsearch src/inc", files)
  expect survey.file(0).contents.bytes.utf8() == `#include "b.h"`
}

test "a term in a header's path is that header's fault, and a move can mend it" {
  files = [("src/a.c", `#include "acme/b.h"`), ("src/acme/b.h", "")]
  stuck = survey_of(rules, files)
  expect stuck.leaving() == "" and stuck.faults_of("src/a.c").is_empty()
  expect survey_of("{rules}\nmove src/acme lib", files).leaving() == "src/a.c src/acme/b.h"
}

test "a path that isn't UTF-8 is that header's fault, and a move can mend it" {
  folder = system.decode_file_name([0xe9])
  moved =
    survey_of("{rules}\nmove src/b.h {folder}/", [("src/a.c", `#include "b.h"`), ("src/b.h", "")])
  expect moved.leaving() == "" and moved.faults_of("src/a.c").is_empty()
  expect moved.faults_of("src/b.h") == [:path_not_utf8]

  path = "src/{folder}/b.c"
  mending = each("move src/{folder} lib", "move src/{folder}/b.c .")
  expect survey_of("{rules}\nshare src\n{mending}", [(path[..], "")]).leaving() == path
}

test "that a path isn't UTF-8 comes just before the reasons on terms" {
  path = system.decode_file_name(concat(["src/acme", [0xe9]]))
  files = [(path[..], "#include A"), ("policy/n", "#include <x.h>")]
  expect survey_of("{rules}\nshare src\nnotice n *", files).faults_of(path)
    is [:unclear_include(1), :include_in_notice(_), :path_not_utf8, :term_in_path(_)]
}

test "a name that is UTF-8 leaves, even with a character that could stand for a stray byte" {
  path = system.decode_file_name("src/{each("\u{fffd}", "\u{10fee9}", "東芝")}.c")
  expect survey_of("{rules}\nshare src", [(path[..], "")]).leaving() == path
}

test "a move can't bring a term in" {
  survey = survey_of("{rules}\nmove src for-ACME", [("src/a.c", "")])
  expect survey.leaving() == "" and survey.faults_of("src/a.c") == [:term_in_path("Acme")]
}

test "a term that only the rewriting makes is found" {
  files = [("src/a.c", `#include "b.h"`), ("src/b.h", "")]
  expect survey_of("{rules}\nmove src/b.h lib/\nterm \"../lib\"", files).leaving() == ""
}

test "a term in the name of a public include is found" {
  expect survey_of("{rules}\npublic acme.h", [("src/a.c", "#include <acme.h>")]).leaving() == ""
}

test "no rule matches in an include's name, or across either end of it" {
  more_rules = """
    reword stdio x
    reword "e <" "e  <"
    reword ">//" x
    reword // /*
    reword b.h c.h
    """
  text = "#include <stdio.h>// stdio\n#include \"b.h\" // b.h <b.h>"
  survey = survey_of("{rules}\n{more_rules}", [("src/a.c", text), ("src/b.h", "")])
  expect survey.leaving() == "src/a.c src/b.h"
  expect survey.file(0).contents.bytes.utf8()
    == "#include <stdio.h>/* x\n#include \"c.h\" /* c.h <c.h>"
}

test "each way for rewording to add or remove an include is found" {
  (text, rule, faults): (Str, Str, List<Fault>) = each(
    ("\n#include <stdio.h>\n#include <stdio.h>", `"#" //`, [:altered_include(2)]),
    ("x #include <stdio.h>", "x */", [:altered_include(1)]),
    ("#include <stdio.h>", "include include_next", [:altered_include(1)]),
    ("#include A", "A <stdio.h>", [:unclear_include(1), :altered_include(1)]),
    ("#include A", "include define", [:unclear_include(1), :altered_include(1)]),
    ("#incx\nlude <stdio.h>", `x \`, [:altered_include(1)]),
    ("#!/bin/sh\n# import os", `! ""`, [:altered_include(2)]),
    ("#import <stdio.h> */ #x <stdio.h>", "import y\nreword x import", [:altered_include(1)]),
    ("#import <stdio.h>", "import include", []),
    ("/* x */ #include <stdio.h>", `"/* x */ " ""`, []),
  )
  expect survey_of("{rules}\nreword {rule}", [("src/a.c", text)]).faults_of("src/a.c") == faults
}

test "an include that's held back by its file isn't taken for an altered one" {
  files = [("src/a.c", "#include <gone.h> // x\n#include \"ACME.h\""), ("src/ACME.h", "")]
  expect survey_of("{rules}\nreword x y", files).faults_of("src/a.c").is_empty()
}

test "a rewording that puts in a zero byte makes a file that isn't text" {
  expect survey_of("{rules}\nreword x \0", [("src/a.c", "x")]).faults_of("src/a.c") == [:unchecked]
}

test "each way for a notice to add or remove an include is found" {
  (notice, text, faults): (Str, Str, List<Fault>) = each(
    ("#include A", "", [:unclear_notice]),
    ("# include this text", "", [:unclear_notice]),
    ("# include this text", "#!/bin/sh", []),
    ("#inc\\\nlude <stdio.h>", "", [:unclear_notice]),
    ("# /*", "*/ include <stdio.h>", [:unclear_notice]),
    ("// MIT", "#! *\\\n/ #include <stdio.h>", [:unclear_notice]),
    ("// MIT", "#! */ #include <stdio.h>\n#include <stdio.h>", []),
    ("\n// MIT", "#!\r#include <stdio.h>\n#include A", [:unclear_include(3)]),
    ("#include <stdio.h>", "\n#include <stdio.h>", []),
  )
  files = [("src/a.c", text), ("policy/n", notice)]
  expect survey_of("{rules}\nnotice n *", files).faults_of("src/a.c") == faults
}

test "a notice that a splice would carry into its file's include is refused" {
  (notice, text) = each((`#inc\`, "lude <stdio.h>"), (`/* *\`, "/ #include <x.h>"))
  files = [("src/a.c", text), ("policy/n", notice)]
  expect survey_of("{rules}\nnotice n *", files) fails BadRule { line: 7, .. }
}
