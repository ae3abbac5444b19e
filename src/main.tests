// These tests run the real main on a simulated machine.
import server/scenarios {
  CommandResult, check_all_or_nothing, check_concurrent, read_file, read_file_bytes, run_command,
  write_file,
}

// Runs a scene's commands beside policy/rules.txt and the other files. The project goes in app/,
// and stand-ins and notices in policy/. Add a file that isn't UTF-8 with `write_file`.
pub fn with_project(rules: Str, files: [(Str, Str)], scene: fn()) {
  var stored: List<(Str, [u8])> = [("policy/rules.txt", rules)]
  for (path, text) in files { stored.push((path, text.bytes)) }
  scenarios.run(main, autostart: false, files: stored, scene)
}

// Every file is ours and is wanted. Rules that come after these begin on line 4.
pub const all_ours = "owner us *\npermit us\nshare *"

// A small project with a file in each state. Rules that come after these begin on line 7.
pub const sample_rules = """
  owner us src
  owner client src/billing
  permit us
  term Acme
  public stdio.h
  share src/*.c
  """

pub const sample_files = [
  ("app/src/list.c", "#include <stdio.h>\n#include \"list.h\"\n"),
  ("app/src/list.h", "struct list;\n"),
  ("app/src/queue.c", "#include \"list.h\"\n#include \"billing/log.h\"\n"),
  ("app/src/retry.c", "#include \"retry.h\"\n"),
  ("app/src/retry.h", "#include \"billing/log.h\"\n#include \"../config.h\"\n"),
  ("app/src/login.c", "#include <sso.h>\n// Logs in to ACME.\n"),
  ("app/src/billing/log.h", "#include \"rates.h\"\n"),
  ("app/src/billing/rates.h", ""),
  ("app/config.h", ""),
]

pub fn printed(text: Str) -> CommandResult { CommandResult { stdout: "{text}\n" } }

pub fn failed(exit_code: u8, message: Str) -> CommandResult {
  CommandResult { exit_code, stderr: "shareable: {message}\n" }
}

test "a stand-in is read from the policy's folder" with scenarios {
  with_project("{sample_rules}\nstand-in src/billing/log.h log.h", sample_files, () => {
    expect run_command("status policy app") == failed(2, "policy/log.h: no such file or folder")
    write_file("policy/log.h", "// Replaces Acme's log.")
    expect run_command("blockers policy app").stdout
      .contains(`its stand-in log.h: "Acme" is on line 1`)
    write_file("policy/log.h", "")
    expect run_command("status policy app").stdout.contains("ready    src/queue.c\n")
  })
}

test "status says when it's a stand-in that's ready, and not the file itself" with scenarios {
  with_project("{sample_rules}\nstand-in src/login.c login.c", sample_files, () => {
    write_file("policy/login.c", "")
    expect run_command("status policy app").stdout
      .contains("ready    src/login.c  replaced by login.c\n")
  })
}

test "a project's history is never looked at" with scenarios {
  with_project("{sample_rules}\nowner us **\nshare **", sample_files, () => {
    write_file("app/.git/config", "")
    write_file("app/src/.git", "gitdir: ../.git")
    write_file("app/.hg/hgrc", "")
    write_file("app/src/.svn/entries", "")
    status = run_command("status policy app").stdout
    expect status.contains("config.h")
    for name in [".git", ".hg", ".svn"] { expect not status.contains(name) }
  })
}

const open_rules = """
  {sample_rules}
  stand-in src/billing/log.h log.h
  move src lib
  move src/billing .
  search src
  checked src/billing/log.h
  """

const open_files = sample_files[..] + [("policy/log.h", "// quiet\0")]

const open_listing = """
  path         from
  lib/list.c   src/list.c
  lib/list.h   src/list.h
                 not asked for, but included by another file
  lib/queue.c  src/queue.c
                 line 2: "billing/log.h" becomes "../log.h"
  log.h        log.h, standing in for src/billing/log.h
                 not asked for, but included by another file
                 not UTF-8 text, checked by hand
  Search folders: lib
  2 of 4 wanted files can leave.
  """

test "a preview shows the stand-ins, the layout and each changed line" with scenarios {
  with_project(open_rules, open_files, () => {
    expect run_command("preview policy app") == printed("{open_listing}\nWould export 4 files.")
  })
}

test "a preview says why there can be no export" with scenarios {
  (rule, message) = each(
    ("owner client *.c", "no wanted file can leave (the status command says why)"),
    ("move src/list.h src/list.c", "src/list.c and src/list.h would both become src/list.c"),
    ("move src/list.h src", "src/list.h would become src, which is a folder for src/list.c"),
    ("move src/list.h stdio.h\nsearch .", "the public include at src/list.c:1 would find stdio.h"),
  )
  with_project("{sample_rules}\n{rule}", sample_files, () => {
    expect run_command("preview policy app") == failed(1, message)
  })
}

test "an export holds what the preview shows, and leaves the project as it was" with scenarios {
  with_project(open_rules, open_files, () => {
    expect run_command("export policy app out") == printed("{open_listing}\nExported 4 files.")
    expect read_file("out/lib/queue.c") == "#include \"list.h\"\n#include \"../log.h\"\n"
    expect read_file("out/lib/list.c") == read_file("app/src/list.c")
    expect read_file("out/lib/list.h") == "struct list;\n"
    expect read_file("out/log.h") == "// quiet\0"
    expect read_file("out/lib/retry.c") is none
    expect read_file("app/src/queue.c") == "#include \"list.h\"\n#include \"billing/log.h\"\n"
  })
}

test "an export needs a new folder, outside the project, with a clean name" with scenarios {
  with_project(open_rules, open_files, () => {
    write_file("taken/mine", "mine")
    expect run_command("export policy app taken") == failed(1, "taken: it already exists")
    expect read_file("taken/mine") == "mine" and read_file("taken/log.h") is none
    expect run_command("export policy app app/out") == failed(1, "app/out is inside the project")
    expect run_command("export policy app from-acme/")
      == failed(1, `the name from-acme holds the term "Acme"`)
    expect run_command("export policy app x/y") == failed(3, "x/y: no such file or folder")
  })
}

test "whatever fails, the export is whole or absent" with scenarios {
  with_project(open_rules, open_files, () => check_all_or_nothing("export policy app out"))
}

test "two commands at once act as if one ran after the other" with scenarios {
  with_project(open_rules, open_files, () => {
    second = each("export policy app out", "preview policy app")
    check_concurrent("export policy app out", second, busy: ["busy"])
  })
}

const picture_rules = "{all_ours}\nterm \"Blue Heron\""

const picture_files = [
  ("app/a.c", "#embed \"img/logo.png\"\n"),
  ("app/b.c", "int b;\n"),
  ("app/img/logo.png", "PNG\0\0\u{1}"),
  ("app/plan.docx", "PK\u{3}\u{4}\0\0x"),
]

test "a term doesn't leave in a file that can't be read as text" with scenarios {
  with_project("{picture_rules}\nterm Škoda", picture_files, () => {
    write_file("app/car.c", concat(["// ", [0x8a], "koda\n"]))
    expect run_command("export policy app out").exit_code == 0
    expect read_file_bytes("out/car.c") is none and read_file_bytes("out/plan.docx") is none
    expect read_file("out/b.c") == "int b;\n"
  })
}

// Газпром in Windows-1251, 東芝 in Shift JIS and Škoda in Windows-1252.
const old_names: List<List<u8>> = [
  [0xc3, 0xe0, 0xe7, 0xef, 0xf0, 0xee, 0xec],
  [0x93, 0x8c, 0x8e, 0xc5],
  [0x8a, 'k', 'o', 'd', 'a'],
]

test "a term doesn't leave in a name that's in an older encoding" with scenarios {
  name = system.decode_file_name(each(old_names))
  path = "app/{name}.c"
  files = [(path[..], "int a;\n"), ("app/\u{fffd}.h", "int b;\n")]
  with_project("{all_ours}\nterm Газпром 東芝 Škoda\n{each("", "checked *")}", files, () => {
    expect run_command("export policy app out").exit_code == 0
    expect read_file("out/{name}.c") is none and read_file("out/\u{fffd}.h") == "int b;\n"
    expect run_command("status policy app").stdout.contains(".c  its exported path isn't UTF-8\n")
    expect run_command("export policy app {name}").exit_code == 1
    expect read_file("{name}/\u{fffd}.h") is none
  })
}

test "a checked file waits on a header whose name isn't UTF-8, found or missing" with scenarios {
  with_project("{all_ours}\nterm Acme\nchecked *", [("app/\u{10fee9}.h", "")], () => {
    write_file("app/a.c", concat(["#include \"", [0xe9], ".h\"\n#include <", [0xe9], ">\n"]))
    expect run_command("why policy app a.c") == printed("""
      a.c is waiting.
      It relies on \u{fffd}.h (its exported path isn't UTF-8):
        a.c:1 includes \u{fffd}.h
      It relies on \u{fffd} (not found, and not declared public):
        a.c:2 includes \u{fffd}
      """)
  })
}

test "a file that isn't text is ranked like any blocker" with scenarios {
  with_project(picture_rules, picture_files, () => {
    expect run_command("blockers policy app") == printed("""
      releases  holds  blocker       why
             1      1  img/logo.png  not UTF-8 text, and not checked by hand
      1 of 4 wanted files can leave.
      """)
  })
}

test "a file that isn't text leaves once it's checked, and the preview says so" with scenarios {
  rules = """
    {picture_rules}
    owner us lib
    checked img *.jpg
    move img art
    """
  with_project(rules, picture_files, () => {
    result = run_command("preview policy app")
    expect result.exit_code == 0
    expect result.stderr.contains("warning: rules.txt: line 6: *.jpg matches no file\n")
    expect result.stdout
      == printed("""
        path          from
        a.c           a.c
                        line 1: "img/logo.png" becomes "art/logo.png"
        art/logo.png  img/logo.png
                        not UTF-8 text, checked by hand
        b.c           b.c
        3 of 4 wanted files can leave.
        Would export 3 files.
        """).stdout
  })
}

test "checked lifts no other reason, and a stand-in needs it under the path that it replaces"
    with scenarios {
  rules = """
    {picture_rules}
    owner client c.png e.bin f.png
    checked *.png
    stand-in e.bin new.png
    stand-in f.png new.bin
    """
  files = [
    ("policy/new.png", "x\0"),
    ("policy/new.bin", "y\0"),
    ("app/a.png", "\0Blue Heron"),
    ("app/b.bin", "\0Blue Heron"),
    ("app/c.png", "\0"),
    ("app/d.png", "\0"),
    ("app/e.bin", "\0"),
    ("app/f.png", "\0"),
  ]
  with_project(rules, files, () => {
    expect run_command("status policy app") == printed("""
      blocked  a.png  "Blue Heron" is on line 1
      blocked  b.bin  "Blue Heron" is on line 1; not UTF-8 text, and not checked by hand
      blocked  c.png  private: owned by client
      ready    d.png
      blocked  e.bin  its stand-in new.png: not UTF-8 text, and not checked by hand
      ready    f.png  replaced by new.bin
      2 of 6 wanted files can leave.
      """)
  })
}

test "a file has to be text both before and after it's rewritten" with scenarios {
  latin1_name = system.decode_file_name([0xe9, '.', 'h'])
  (header, rule) =
    each((copy latin1_name, "move {latin1_name} e.h"), (Text("e.h"), Text("reword ; \0")))
  rules = "{picture_rules}\nstand-in {header} new.h\n{rule}\n"
  with_project(rules, [("policy/new.h", "")], () => {
    write_file("app/a.c", system.raw_name_bytes("#include \"{header}\"\n;"))
    expect run_command("why policy app a.c").stdout
      == "a.c is blocked (not UTF-8 text, and not checked by hand).\n"
    write_file("policy/rules.txt", "{rules}checked a.c")
    expect run_command("preview policy app").stdout.contains("not UTF-8 text, checked by hand")
  })
}

test "a rewording that would put in a term is a bad rule" with scenarios {
  rules = """
    {all_ours}
    reword Globex ACME_ltd
    term Acme Globex
    """
  with_project(rules, [("app/a.c", "// Globex\n")], () => {
    expect run_command("status policy app")
      == failed(2, `rules.txt:4: 'ACME_ltd' holds the term "Acme"`)
  })
}

test "paths and search folders are reworded after the moves, and includes follow" with scenarios {
  rules = """
    {all_ours}
    term Acme
    search acme_inc
    checked acme.png
    move src acme_lib
    reword acme box
    """
  files = [
    ("app/src/a.c", "#include <acme.h>\n#include \"../acme_inc/v.h\"\n"),
    ("app/acme_inc/acme.h", ""),
    ("app/acme_inc/v.h", ""),
    ("app/acme.png", "\0"),
  ]
  with_project(rules, files, () => {
    expect run_command("preview policy app") == printed("""
      path           from
      box.png        acme.png
                       not UTF-8 text, checked by hand
      box_inc/box.h  acme_inc/acme.h
      box_inc/v.h    acme_inc/v.h
      box_lib/a.c    src/a.c
                       line 1: <acme.h> becomes <box.h>
                       line 2: "../acme_inc/v.h" becomes "../box_inc/v.h"
      Search folders: box_inc
      4 of 4 wanted files can leave.
      Would export 4 files.
      """)
  })
}

test "an export is refused if rewording gives two files one path" with scenarios {
  rules = """
    {all_ours}
    term Acme
    reword acme_ ""
    """
  files = [("app/acme_log.h", "int a;\n"), ("app/log.h", "int b;\n")]
  with_project(rules, files, () => {
    expect run_command("export policy app out")
      == failed(1, "acme_log.h and log.h would both become log.h")
    expect read_file("out/log.h") is none
  })
}

test "terms are looked for after the rewording, and reports keep the project's paths"
    with scenarios {
  rules = """
    {all_ours}
    owner client acme_key.h
    term Acme "Blue Heron"
    public acme_sdk.h
    checked acme_*.bin
    reword acme_ ""
    reword acme ""
    reword "Great " ""
    """
  files = [
    ("app/a.c", "#include \"acme_key.h\"\nint acme_a;\nint ACME_A;\n"),
    ("app/b.c", "// Blue Great Heron\n"),
    ("app/c.c", "#include <acme_sdk.h>\n"),
    ("app/d.c", "#include \"acme_key.h\"\nint acme_d;\n"),
    ("app/acme_key.h", "int acme_key;\n"),
    ("app/acme_e.bin", "\0acme_e"),
    ("app/acme_f.bin", "\0f"),
    ("app/acme/g.c", "int g;\n"),
    ("app/h.c", "#include \"acme_i.h\"\n"),
    ("app/acme_i.h", "int acme_i;\n"),
  ]
  with_project(rules, files, () => {
    expect run_command("status policy app") == printed("""
      blocked  a.c         "Acme" is on line 3; relies on acme_key.h
      blocked  acme/g.c    "Acme" is in its exported path
      blocked  acme_e.bin  "Acme" is on line 1
      ready    acme_f.bin
      ready    acme_i.h
      blocked  acme_key.h  private: owned by client
      blocked  b.c         "Blue Heron" is on line 1
      blocked  c.c         "Acme" is on line 1
      waiting  d.c         relies on acme_key.h
      ready    h.c
      3 of 10 wanted files can leave.
      """)
    expect run_command("blockers policy app") == printed("""
      releases  holds  blocker     why
             1      2  acme_key.h  private: owned by client
      3 of 10 wanted files can leave.
      """)
  })
}

test "a file is blocked if rewording would add or remove an include" with scenarios {
  rules = """
    {all_ours}
    term Acme
    reword "// Acme: " ""
    reword import use
    reword ACME_CONFIG BOX_CONFIG
    """
  files = [
    ("app/a.c", "int a;\n// Acme: #include \"x.h\"\n"),
    ("app/b.c", "#import \"x.h\"\n"),
    ("app/c.c", "#include ACME_CONFIG\n"),
    ("app/d.c", "#include \"x.h\" // import it\n"),
    ("app/e.c", "// Acme: #include CONFIG\n// ACME\n"),
    ("app/x.h", "int x;\n"),
  ]
  with_project(rules, files, () => {
    expect run_command("status policy app") == printed("""
      blocked  a.c  rewording alters an include on line 2
      blocked  b.c  rewording alters an include on line 1
      blocked  c.c  the include on line 1 can't be followed
      ready    d.c
      blocked  e.c  rewording alters an include on line 1; "Acme" is on line 2
      ready    x.h
      2 of 6 wanted files can leave.
      """)
  })
}

test "an export is reworded, stand-ins too, and its listing has each changed line" with scenarios {
  rules = """
    owner us *
    permit us
    share src
    owner client include/acme/acme_log.h
    term Acme
    search include
    public stdio.h
    stand-in include/acme/acme_log.h log.h
    move src lib
    reword acme box
    reword ACME BOX
    """
  source = """
    #include <stdio.h>
    #include <acme/acme_log.h> // for acme_log
    #include "acme_pool.h"
    int acme_open(void) \{ return acme_log(ACME_MAX); }

    """
  files = [
    ("policy/log.h", "int acme_log(int);\n"),
    (
      "audit/rules.txt",
      "owner us *\npermit us\nterm Acme BOX_MAX\nshare *\nsearch include\npublic stdio.h\n",
    ),
    ("app/include/acme/acme_log.h", "int acme_log(int secret);\n"),
    ("app/src/acme_pool.c", source),
    ("app/src/acme_pool.h", "#define ACME_MAX\t8\n"),
  ]
  with_project(rules, files, () => {
    expect run_command("export policy app out") == printed("""
      path                   from
      include/box/box_log.h  log.h, standing in for include/acme/acme_log.h
                               not asked for, but included by another file
                               line 1 now reads: int box_log(int);
      lib/box_pool.c         src/acme_pool.c
                               line 2: <acme/acme_log.h> becomes <box/box_log.h>
                               line 2 now reads: #include <box/box_log.h> // for box_log
                               line 3: "acme_pool.h" becomes "box_pool.h"
                               line 4 now reads: int box_open(void) \{ return box_log(BOX_MAX); }
      lib/box_pool.h         src/acme_pool.h
                               line 1 now reads: #define BOX_MAX 8
      Search folders: include
      2 of 2 wanted files can leave.
      Exported 3 files.
      """)
    expect read_file("out/include/box/box_log.h") == "int box_log(int);\n"
    expect read_file("out/lib/box_pool.c") == source.replace("acme", "box").replace("ACME", "BOX")
    expect read_file("out/lib/box_pool.h") == "#define BOX_MAX\t8\n"
    expect read_file("app/src/acme_pool.c") == source
    expect run_command("status audit out") == printed("""
      ready    include/box/box_log.h
      blocked  lib/box_pool.c         "BOX_MAX" is on line 4; relies on lib/box_pool.h
      blocked  lib/box_pool.h         "BOX_MAX" is on line 1
      1 of 3 wanted files can leave.
      """)
  })
}

test "a preview shows a reworded line with single spaces, or says that it's blank" with scenarios {
  rules = """
    {all_ours}
    term Cisco "Blue Heron"
    search cisco_inc
    reword cisco vendor
    reword "San Francisco" "the Bay Area"
    reword "Blue Heron" client
    reword "Blue Heron Bank" "the bank"
    reword "// Blue Heron only" ""
    reword left right
    reword right left
    reword Globex other
    """
  source = """
    // Blue Heron Bank, San Francisco, for Blue Heron
      // Blue Heron only
    \tint left =  right;
    int Left;
    #include <v.h>

    """
  with_project(rules, [("app/a.c", source), ("app/cisco_inc/v.h", "int v;\n")], () => {
    result = run_command("preview policy app")
    expect result.exit_code == 0
    expect result.stderr
      == "shareable: warning: rules.txt: line 13: 'Globex' matches nothing that can be reworded\n"
    expect result.stdout
      == printed("""
        path            from
        a.c             a.c
                          line 1 now reads: // the bank, the Bay Area, for client
                          line 2 is now blank
                          line 3 now reads: int right = left;
        vendor_inc/v.h  cisco_inc/v.h
        Search folders: vendor_inc
        2 of 2 wanted files can leave.
        Would export 2 files.
        """).stdout
  })
}

test "a line that reads as before has no note, and a note has no control character" with scenarios {
  rules = """
    {all_ours}
    term Acme
    reword ab a
    reword c bc
    reword same same
    """
  files = [("app/a.h", "abc\r\nab\u{1b}[2J\r\nsame\r\n")]
  with_project(rules, files, () => {
    expect run_command("preview policy app") == printed("""
      path  from
      a.h   a.h
              line 2 now reads: a\u{fffd}[2J
      1 of 1 wanted file can leave.
      Would export 1 file.
      """)
  })
}

test "a line that's lost between a CR and an LF doesn't disturb those after it" with scenarios {
  rules = """
    {all_ours}
    term Acme
    reword acme_ ""
    """
  files = [
    ("app/a.c", "a\racme_\n#include \"acme_x.h\" // acme_x\n"),
    ("app/acme_x.h", ""),
    ("app/b.c", "b\racme_\nACME"),
    ("app/c.c", "c\racme_\n#inc\\\racme_\nlude <a>"),
  ]
  with_project(rules, files, () => {
    expect run_command("export policy app out") == printed("""
      path  from
      a.c   a.c
              line 2 is now blank
              line 3: "acme_x.h" becomes "x.h"
              line 3 now reads: #include "x.h" // x
      x.h   acme_x.h
      2 of 4 wanted files can leave.
      Exported 2 files.
      """)
    expect read_file("out/a.c") == "a\r\n#include \"x.h\" // x\n"
    expect run_command("why policy app b.c") == printed(`b.c is blocked ("Acme" is on line 3).`)
    expect run_command("why policy app c.c")
      == printed("c.c is blocked (rewording alters an include on line 3).")
  })
}

test "a notice that can't be used stops any command, even if it covers no file" with scenarios {
  (file, message) = each(
    ("gone.txt", "policy/gone.txt: no such file or folder"),
    ("gone/a.txt", "policy/gone/a.txt: no such file or folder"),
    ("empty.txt", "rules.txt:5: the notice empty.txt is empty"),
    ("more/wide.txt", "rules.txt:5: the notice more/wide.txt isn't UTF-8 text"),
    ("more", "rules.txt:5: the notice more is a link, a folder or a special file"),
  )
  files = [("policy/empty.txt", ""), ("policy/more/wide.txt", "a\0"), ("app/a.c", "int a;\n")]
  with_project("{all_ours}\nterm Acme\nnotice {file} {each("*.c", "*.cpp")}", files, () => {
    for command in ["status", "blockers", "preview"] {
      expect run_command("{command} policy app") == failed(2, message)
    }

    expect run_command("why policy app a.c") == failed(2, message)
    expect run_command("export policy app out") == failed(2, message)
    expect read_file("out/a.c") is none
  })
}

test "a notice that would comment out the code below it stops any command" with scenarios {
  (notice, flaw) = each(
    ("// MIT \\\n", "ends in a backslash, which would join it to the line below"),
    ("/* MIT\n * The Box authors\n", "begins with /* and has no */ after that"),
  )
  files = [
    ("policy/mit.txt", notice),
    ("app/a.c", "#include \"b.h\"\n/* one */\nint a;\n"),
    ("app/b.h", "int b;\n"),
  ]
  with_project("{all_ours}\nterm Acme\nnotice mit.txt *.c", files, () => {
    for command in ["status policy app", "why policy app a.c", "export policy app out"] {
      expect run_command(command) == failed(2, "rules.txt:5: the notice mit.txt {flaw}")
    }

    expect read_file("out/a.c") is none
  })
}

test "an export gains its notices, stand-ins too, and its listing names each" with scenarios {
  rules = """
    owner us *
    owner client log.h
    permit us
    term Acme
    share src run.sh README.md
    search inc
    stand-in inc/log.h stub.txt
    move src lib
    reword acme box
    notice c.txt src/*.c *.h
    notice sh.txt *.sh
    """
  files = [
    ("policy/stub.txt", "int body(void);\n"),
    ("policy/c.txt", "// SPDX: MIT\n// The Box authors\n\n"),
    ("policy/sh.txt", "# SPDX: MIT\n"),
    ("audit/rules.txt", "owner us *\npermit us\nterm SPDX body\nshare *\npublic log.h\n"),
    ("app/src/a.c", "#include <log.h>\nint acme_body;\n"),
    ("app/inc/log.h", "int secret;\n"),
    ("app/run.sh", "#!/bin/sh\necho body\n"),
    ("app/README.md", "body\n"),
  ]
  with_project(rules, files, () => {
    expect run_command("export policy app out") == printed("""
      path       from
      README.md  README.md
      inc/log.h  stub.txt, standing in for inc/log.h
                   not asked for, but included by another file
                   notice added from c.txt
      lib/a.c    src/a.c
                   notice added from c.txt
                   line 2 now reads: int box_body;
      run.sh     run.sh
                   notice added from sh.txt
      Search folders: inc
      3 of 3 wanted files can leave.
      Exported 4 files.
      """)
    expect run_command("status audit out") == printed("""
      blocked  README.md  "body" is on line 1
      blocked  inc/log.h  "SPDX" is on line 1; "body" is on line 4
      blocked  lib/a.c    "SPDX" is on line 1; "body" is on line 5
      blocked  run.sh     "SPDX" is on line 2; "body" is on line 3
      0 of 4 wanted files can leave.
      """)
    expect read_file("out/run.sh") == "#!/bin/sh\n# SPDX: MIT\necho body\n"
    expect read_file("app/run.sh") == "#!/bin/sh\necho body\n"
  })
}

test "a file gains no notice if it has it already, or isn't text" with scenarios {
  rules = """
    {all_ours}
    term Acme
    checked *.bin
    reword Proprietary MIT
    notice mit.txt * *.cpp
    notice more/bsd.txt f.c
    """
  files = [
    ("policy/mit.txt", "// SPDX: MIT\n"),
    ("policy/more/bsd.txt", "// SPDX: BSD\n"),
    ("app/a.c", "// SPDX: MIT\nint a;\n"),
    ("app/b.c", "// SPDX: Proprietary\nint b;\n"),
    ("app/c.c", "int c;\n// SPDX: MIT\n"),
    ("app/d.bin", "\0d"),
    ("app/e.c", ""),
    ("app/f.c", "int f;\n"),
    ("app/g.c", "// SPDX: MIT-0\n"),
  ]
  with_project(rules, files, () => {
    listing = printed("""
      path   from
      a.c    a.c
      b.c    b.c
               line 1 now reads: // SPDX: MIT
      c.c    c.c
               notice added from mit.txt
      d.bin  d.bin
               not UTF-8 text, checked by hand
      e.c    e.c
               notice added from mit.txt
      f.c    f.c
               notice added from more/bsd.txt
      g.c    g.c
               notice added from mit.txt
      7 of 7 wanted files can leave.
      Would export 7 files.
      """)
    stderr = "shareable: warning: rules.txt: line 7: *.cpp matches no file\n"
    expect run_command("preview policy app") == CommandResult { ..listing, stderr }
  })
}

test "a notice isn't reworded, and a byte-order mark or a #! line stays first" with scenarios {
  rules = """
    {all_ours}
    term Acme
    reword pool heap
    notice c.txt *.c *.h
    notice sh.txt *.sh
    """
  files = [
    ("policy/c.txt", "// Part of libpool"),
    ("policy/sh.txt", "# SPDX: MIT\n"),
    ("audit/rules.txt", "owner us *\npermit us\nterm libpool SPDX body\nshare *\n"),
    ("app/a.c", "#include \"pool.h\"\nint body;\n"),
    ("app/b.c", "\u{feff}int body;\n"),
    ("app/c.sh", "#!/bin/sh"),
    ("app/d.sh", "#!/bin/sh\n# SPDX: MIT\necho body\n"),
    ("app/pool.h", "int pool_body;\n"),
  ]
  with_project(rules, files, () => {
    expect run_command("export policy app out") == printed("""
      path    from
      a.c     a.c
                notice added from c.txt
                line 1: "pool.h" becomes "heap.h"
      b.c     b.c
                notice added from c.txt
      c.sh    c.sh
                notice added from sh.txt
      d.sh    d.sh
      heap.h  pool.h
                notice added from c.txt
                line 1 now reads: int heap_body;
      5 of 5 wanted files can leave.
      Exported 5 files.
      """)
    expect run_command("status audit out") == printed("""
      blocked  a.c     "libpool" is on line 1; "body" is on line 3; relies on heap.h
      blocked  b.c     "libpool" is on line 1; "body" is on line 2
      blocked  c.sh    "SPDX" is on line 2
      blocked  d.sh    "SPDX" is on line 2; "body" is on line 3
      blocked  heap.h  "libpool" is on line 1; "body" is on line 2
      0 of 5 wanted files can leave.
      """)
    expect read_file("out/b.c") == "\u{feff}// Part of libpool\nint body;\n"
    expect read_file("out/c.sh") == "#!/bin/sh\n# SPDX: MIT\n"
  })
}

test "reports don't count a notice's lines" with scenarios {
  rules = """
    {all_ours}
    term Acme
    notice c.txt *
    """
  files = [
    ("policy/c.txt", "/*\n * SPDX: MIT\n */\n"),
    ("app/a.c", "int a;\n#include \"b.h\"\n"),
    ("app/b.h", "#include CONFIG\nint b;\n// Acme\n"),
  ]
  with_project(rules, files, () => {
    expect run_command("why policy app a.c") == printed("""
      a.c is waiting.
      It relies on b.h (the include on line 1 can't be followed; "Acme" is on line 3):
        a.c:2 includes b.h
      """)
  })
}

test "a notice can't let a term out, by itself or with the text beside it" with scenarios {
  rules = """
    {all_ours}
    owner client key.h
    term Acme "Blue Heron"
    reword Acme Box
    notice named.txt a.c *.h
    notice split.txt b.c c.sh d.c
    """
  files = [
    ("policy/named.txt", "// MIT\n// Given by Acme\n"),
    ("policy/split.txt", "// Heron is blue\n"),
    ("app/a.c", "int Acme;\n"),
    ("app/b.c", "// Herons\n"),
    ("app/c.sh", "#!/bin/blue"),
    ("app/d.c", "int d;\n"),
    ("app/key.h", ""),
  ]
  with_project(rules, files, () => {
    expect run_command("status policy app") == printed("""
      blocked  a.c    its notice brings in "Acme"
      blocked  b.c    its notice brings in "Blue Heron"
      blocked  c.sh   "Blue Heron" is on line 1
      ready    d.c
      blocked  key.h  private: owned by client
      1 of 5 wanted files can leave.
      """)
  })
}

test "a notice's includes have to be public, and stay so" with scenarios {
  rules = """
    {all_ours}
    owner client key.h
    term Acme
    public time.h
    notice private.txt a.c
    notice public.txt b.c
    notice prose.txt c.*
    """
  files = [
    ("policy/private.txt", `#include "key.h"`),
    ("policy/public.txt", `#include "time.h"`),
    ("policy/prose.txt", "# Copies have to\n# include this text.\n"),
    ("app/a.c", ""),
    ("app/b.c", `#include "b.h"`),
    ("app/b.h", ""),
    ("app/c.c", ""),
    ("app/c.py", ""),
    ("app/key.h", ""),
  ]
  with_project(rules, files, () => {
    expect run_command("status policy app") == printed("""
      blocked  a.c    its notice includes "key.h", which isn't declared public
      ready    b.c
      ready    b.h
      blocked  c.c    its notice has an include that can't be followed, or alters one
      ready    c.py
      blocked  key.h  private: owned by client
      3 of 6 wanted files can leave.
      """)
    expect run_command("export policy app out").exit_code == 0
    expect read_file("out/b.c") == "#include \"time.h\"\n#include \"b.h\""

    write_file("app/time.h", "")
    expect run_command("preview policy app")
      == failed(1, "the public include in the notice of b.c would find time.h")
  })
}
