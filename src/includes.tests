fn names_in(bytes: [u8]) -> Text {
  scan("a.c", bytes).includes.map(include => "{include.line}:{include.name.written()}").join(" ")
}

test "an include line is read however it's spaced" {
  line = each(
    `#include "a b.h"`,
    `#include"a b.h"// note`,
    "\t # \t include  \"a b.h\" ",
    "\u{feff}#include \"a b.h\"",
    `/* x */ /**/ #/* y */include /* "z" */ "a b.h"`,
    `  the end of a comment */ #include "a b.h"`,
    `#import "a b.h"`,
    `#embed "a b.h" limit(4)`,
    `%:include "a b.h"`,
    `??=include "a b.h"`,
    "#include \"a b.h\" \\\n",
  )
  expect names_in(line) == `1:"a b.h"`
  include = scan("a.c", line).includes[0]
  expect line[include.start..include.end] == `"a b.h"`
}

test "lines are counted with any ending" {
  text = ["#include <a>", "", "#if 0", `#include "b"`].join(each("\n", "\r\n", "\r"))
  expect names_in(text) == `1:<a> 4:"b"`
}

test "other lines are left alone" {
  line = each(
    `// #include "a"`,
    `puts("#include <a>");`,
    "#included",
    "# /*.log",
    "# \\\n  define A",
    "# /* a\n b */ define A",
  )
  expect scan(each("a.c", "a.py"), line) == Scan {}
}

test "what's a comment in a script may include a macro in any other file" {
  line = each("# import os", "# embed it", "# include the tests")
  expect scan("a.py", line) == Scan {} and scan("a", "#!/bin/sh\n{line}") == Scan {}
  expect scan(each("a.c", "a"), line) == Scan { unclear_lines: [1] }
}

test "a script's plain includes still count" {
  expect scan("a.py", "# include <a>").includes.size == 1
  expect scan("a.py", "#include A").unclear_lines == [1]
}

test "an include that doesn't plainly name a file is unclear" {
  line = each(
    "#include HEADER",
    "#  include HEADER /* note */",
    "# include PATH(a, b)",
    "#include A B",
    "#include_next <a.h>",
    `#include "a.h`,
    "#include <>",
    "#include \\\n  \"a.h\"",
    "#inc\\\nlude \"a.h\"",
    "#imp\\\nort \"a.h\"",
    "#inc\\ \nlude \"a.h\"",
    "#em??/\r\nbed \"a.h\"",
    "%\\\n:include \"a.h\"",
    "# /* a\n b */ include \"a.h\"",
    "# import /* a\n b */ \"a.h\"",
    "# import \\\n \"a.h\"",
    "# /* *??/\n/ x */ include \"a.h\"",
    "#/**/import HEADER",
    `#include "a*/b.h"`,
    `#include "a\b.h"`,
    "#include <a??/b.h>",
  )
  expect scan("a.c", "\n{line}") == Scan { unclear_lines: [2] }
}

test "an include is found after a comment, whatever that holds and however it ends" {
  expect names_in("/*\n#include <a> */ #include <b>") == "2:<a> 2:<b>"
  expect names_in("/*\n# note */ #include <b>") == "2:<b>"
  expect names_in("/* a *\\\n/ #include <b>") == "2:<b>"
}

test "a name that two readings of a line share is unclear" {
  found = scan("a.c", "# /*/ # /* */ include <a>")
  expect found.includes.size == 1 and found.unclear_lines == [1]
}

test "an include in UTF-16 is unclear" {
  wide = "\n#include <a>".bytes.flat_map(byte => [byte, 0])
  expect scan("a.c", concat([[0xff, 0xfe], wide])) == Scan { unclear_lines: [2] }
  expect scan("a.c", concat([[0xff, 0xfe], "#include <a>"])) == Scan { unclear_lines: [1] }
}

test "an include in UTF-16 or UTF-32 is unclear in either byte order, with a mark or without" {
  text = each("", "\u{feff}") + each("#include <a>", "# /* é上 */ import \"a\"\r\n", "#include A")
  width = each(2, 4)
  is_big_endian = each(false, true)
  var wide = List<u8>()
  for char in text.chars {
    unit = copy u32(Int(char)).le_bytes()[..width]
    wide.extend(if is_big_endian { unit.reversed() } else { unit })
  }

  expect scan("a.c", wide) == Scan { unclear_lines: [1] }
}

test "a zero byte hides no include, and doesn't spoil a plain one" {
  wide = "#include <b>".bytes.flat_map(byte => [byte, 0])
  expect scan("a.c", concat(["#include <a>\n", wide])).unclear_lines == [2]
  expect names_in("#\0include\0<a>") == "1:<a>"
  expect scan("a.c", "#include <a>\n\0").unclear_lines.is_empty()
  expect names_in("\0\n#include <a>") == "2:<a>"
}

test "any bytes after a directive's start can be scanned" (tail: List<u8>) {
  bytes = concat([each("", "#", "#include", "#include <", "/*"), tail])
  for include in scan("a.c", bytes).includes {
    expect bytes[include.start..include.end] == system.raw_name_bytes(include.name.written())
  }
}

test "a name is looked up beside its includer, and then in the search folders in order" {
  paths: List<Text> = ["src/a.h", "one/a.h", "two/a.h", "two/b.h"]
  files = Set.of(paths)
  folders: List<Text> = ["one", "two"]
  expect resolve(Name { form: :quoted, text: "a.h" }, "src/x.c", folders, files) == "src/a.h"
  expect resolve(Name { form: :angled, text: "a.h" }, "src/x.c", folders, files) == "one/a.h"
  expect resolve(Name { form: :quoted, text: "b.h" }, "src/x.c", folders, files) == "two/b.h"
  expect resolve(Name { form: :quoted, text: "../two/a.h" }, "src/x.c", [], files) == "two/a.h"
  expect resolve(Name { form: :quoted, text: "/src/a.h" }, "x.c", [""], files) is none
}
