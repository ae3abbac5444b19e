import ./parsing

test "the nearest move applies, and only to whole names" {
  moves = parsing.parse(
    """
      move src/net lib
      move src .
      move src/net/a.c b.c
      move src/net/b.c tools/
      move lib old
      """,
    _ => none,
  ).moves
  for (from, to) in [
    ("src/net/x/y.c", "lib/x/y.c"),
    ("src/network.c", "network.c"),
    ("src/net/a.c", "b.c"),
    ("src/net/b.c", "tools/b.c"),
    ("srcs/a.c", "srcs/a.c"),
  ] {
    expect move_file(moves, from) == to
  }

  expect move_folders(moves, ["src", "src/net", ""]).join("|") == "|lib|"
}

test "the top can move, and a file can move to the top" {
  moves = parsing.parse("move . contrib\nmove a/b.c .", _ => none).moves
  expect move_file(moves, "a/a.c") == "contrib/a/a.c" and move_file(moves, "a/b.c") == "b.c"
}

fn respelled(form: includes.Form, text: Str, was_beside: Bool, target: Str) -> Text? {
  files: List<Text> = ["lib/a.c", "lib/x.h", "include/x.h", "include/open/y.h", target]
  tree = Tree { files: Set.of(files), search_folders: ["include"] }
  (try tree.respell(Name { form, text }, was_beside, "lib/a.c", target)).written()
}

test "a name that still works is kept" {
  expect respelled(:quoted, "./x.h", true, "lib/x.h") == `"./x.h"`
  expect respelled(:quoted, "../lib/x.h", true, "lib/x.h") == `"../lib/x.h"`
  expect respelled(:angled, "x.h", false, "include/x.h") == "<x.h>"
}

test "a name that doesn't is respelled in the same manner, or else from the includer" {
  expect respelled(:angled, "acme/y.h", false, "include/open/y.h") == "<open/y.h>"
  expect respelled(:quoted, "y.h", true, "include/open/y.h") == `"../include/open/y.h"`
  expect respelled(:angled, "z.h", false, "tools/z.h") == `"../tools/z.h"`
  expect respelled(:quoted, "gone/../x.h", true, "lib/x.h") == `"x.h"`
  expect respelled(:angled, "gone/../x.h", false, "include/x.h") == "<x.h>"
}

test "a name isn't left to find another file that has moved in front" {
  expect respelled(:quoted, "x.h", false, "include/x.h") == `"../include/x.h"`
}

expect respelled(:quoted, "z.h", true, each("a\"b/z.h", "a\nb/z.h", "a*/z.h", "a\0b/z.h")) is none

// These two escapes stand for the bytes of é, which would be read back as that letter.
expect respelled(:quoted, "z.h", true, "\u{10fec3}\u{10fea9}.h") is none

test "a name that can be written is read back the same" (name: Name) {
  if not can_be_written(name) { return }
  scan = includes.scan("a.c", system.raw_name_bytes("#include {name.written()}"))
  expect scan.includes.map(include => include.name) == [name] and scan.unclear_lines.is_empty()
}
