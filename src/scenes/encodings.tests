// Files and names that aren't UTF-8, and the `checked` rule.
import system
import server/scenarios { read_file, read_file_bytes, run_command, write_file }
import ../main { all_ours, printed, with_project }

with scenarios

// A project with two files that aren't text, one of which is embedded.
const picture_rules = "{all_ours}\nterm \"Blue Heron\""

const picture_files = [
  ("app/a.c", "#embed \"img/logo.png\"\n"),
  ("app/b.c", "int b;\n"),
  ("app/img/logo.png", "PNG\0\0\u{1}"),
  ("app/plan.docx", "PK\u{3}\u{4}\0\0x"),
]

test "a term doesn't leave in a file that can't be read as text" {
  with_project("{picture_rules}\nterm Škoda", picture_files, () => {
    write_file("app/car.c", concat(["// ", [0x8a], "koda\n"]))
    expect run_command("export policy app out").exit_code == 0
    expect read_file_bytes("out/car.c") is none and read_file_bytes("out/plan.docx") is none
    expect read_file("out/b.c") == "int b;\n"
  })
}

test "a file that isn't text is ranked like any blocker" {
  with_project(picture_rules, picture_files, () => {
    expect run_command("blockers policy app") == printed("""
      releases  holds  blocker       why
             1      1  img/logo.png  not UTF-8 text, and not checked by hand
      1 of 4 wanted files can leave.
      """)
  })
}

test "a file that isn't text leaves once it's checked, and the preview says so" {
  rules = """
    {picture_rules}
    owner us lib
    checked img *.jpg
    move img art
    """
  with_project(rules, picture_files, () => {
    result = run_command("preview policy app")
    expect result.exit_code == 0
    expect result.stderr.contains("warning: rules.txt: line 6: *.jpg matches no file\n")
    expect result.stdout
      == printed("""
        path          from
        a.c           a.c
                        line 1: "img/logo.png" becomes "art/logo.png"
        art/logo.png  img/logo.png
                        not UTF-8 text, checked by hand
        b.c           b.c
        3 of 4 wanted files can leave.
        Would export 3 files.
        """).stdout
  })
}

test "checked lifts no other reason, and a stand-in needs it under the path that it replaces" {
  rules = """
    {picture_rules}
    owner client c.png e.bin f.png
    checked *.png
    stand-in e.bin new.png
    stand-in f.png new.bin
    """
  files = [
    ("policy/new.png", "x\0"),
    ("policy/new.bin", "y\0"),
    ("app/a.png", "\0Blue Heron"),
    ("app/b.bin", "\0Blue Heron"),
    ("app/c.png", "\0"),
    ("app/d.png", "\0"),
    ("app/e.bin", "\0"),
    ("app/f.png", "\0"),
  ]
  with_project(rules, files, () => {
    expect run_command("status policy app") == printed("""
      blocked  a.png  "Blue Heron" is on line 1
      blocked  b.bin  "Blue Heron" is on line 1; not UTF-8 text, and not checked by hand
      blocked  c.png  private: owned by client
      ready    d.png
      blocked  e.bin  its stand-in new.png: not UTF-8 text, and not checked by hand
      ready    f.png  replaced by new.bin
      2 of 6 wanted files can leave.
      """)
  })
}

test "a file has to be text both before and after it's rewritten" {
  latin1_name = system.decode_file_name([0xe9, '.', 'h'])
  (header, rule) =
    each((copy latin1_name, "move {latin1_name} e.h"), (Text("e.h"), Text("reword ; \0")))
  rules = "{picture_rules}\nstand-in {header} new.h\n{rule}\n"
  with_project(rules, [("policy/new.h", "")], () => {
    write_file("app/a.c", system.raw_name_bytes("#include \"{header}\"\n;"))
    expect run_command("why policy app a.c").stdout
      == "a.c is blocked (not UTF-8 text, and not checked by hand).\n"
    write_file("policy/rules.txt", "{rules}checked a.c")
    expect run_command("preview policy app").stdout.contains("not UTF-8 text, checked by hand")
  })
}

// Газпром in Windows-1251, 東芝 in Shift JIS and Škoda in Windows-1252.
const old_names: List<List<u8>> = [
  [0xc3, 0xe0, 0xe7, 0xef, 0xf0, 0xee, 0xec],
  [0x93, 0x8c, 0x8e, 0xc5],
  [0x8a, 'k', 'o', 'd', 'a'],
]

test "a term doesn't leave in a name that's in an older encoding" {
  name = system.decode_file_name(each(old_names))
  path = "app/{name}.c"
  files = [(path[..], "int a;\n"), ("app/\u{fffd}.h", "int b;\n")]
  with_project("{all_ours}\nterm Газпром 東芝 Škoda\n{each("", "checked *")}", files, () => {
    expect run_command("export policy app out").exit_code == 0
    expect read_file("out/{name}.c") is none and read_file("out/\u{fffd}.h") == "int b;\n"
    expect run_command("status policy app").stdout.contains(".c  its exported path isn't UTF-8\n")
    expect run_command("export policy app {name}").exit_code == 1
    expect read_file("{name}/\u{fffd}.h") is none
  })
}

test "a checked file waits on a header whose name isn't UTF-8, found or missing" {
  with_project("{all_ours}\nterm Acme\nchecked *", [("app/\u{10fee9}.h", "")], () => {
    write_file("app/a.c", concat(["#include \"", [0xe9], ".h\"\n#include <", [0xe9], ">\n"]))
    expect run_command("why policy app a.c") == printed("""
      a.c is waiting.
      It relies on \u{fffd}.h (its exported path isn't UTF-8):
        a.c:1 includes \u{fffd}.h
      It relies on \u{fffd} (not found, and not declared public):
        a.c:2 includes \u{fffd}
      """)
  })
}
