// The `reword` rule.
import server/scenarios { read_file, run_command }
import ../main { all_ours, failed, printed, with_project }

with scenarios

test "a rewording that would put in a term is a bad rule" {
  rules = """
    {all_ours}
    reword Globex ACME_ltd
    term Acme Globex
    """
  with_project(rules, [("app/a.c", "// Globex\n")], () => {
    expect run_command("status policy app")
      == failed(2, `rules.txt:4: 'ACME_ltd' holds the term "Acme"`)
  })
}

test "paths and search folders are reworded after the moves, and includes follow" {
  rules = """
    {all_ours}
    term Acme
    search acme_inc
    checked acme.png
    move src acme_lib
    reword acme box
    """
  files = [
    ("app/src/a.c", "#include <acme.h>\n#include \"../acme_inc/v.h\"\n"),
    ("app/acme_inc/acme.h", ""),
    ("app/acme_inc/v.h", ""),
    ("app/acme.png", "\0"),
  ]
  with_project(rules, files, () => {
    expect run_command("preview policy app") == printed("""
      path           from
      box.png        acme.png
                       not UTF-8 text, checked by hand
      box_inc/box.h  acme_inc/acme.h
      box_inc/v.h    acme_inc/v.h
      box_lib/a.c    src/a.c
                       line 1: <acme.h> becomes <box.h>
                       line 2: "../acme_inc/v.h" becomes "../box_inc/v.h"
      Search folders: box_inc
      4 of 4 wanted files can leave.
      Would export 4 files.
      """)
  })
}

test "an export is refused if rewording gives two files one path" {
  rules = """
    {all_ours}
    term Acme
    reword acme_ ""
    """
  files = [("app/acme_log.h", "int a;\n"), ("app/log.h", "int b;\n")]
  with_project(rules, files, () => {
    expect run_command("export policy app out")
      == failed(1, "acme_log.h and log.h would both become log.h")
    expect read_file("out/log.h") is none
  })
}

test "terms are looked for after the rewording, and reports keep the project's paths" {
  rules = """
    {all_ours}
    owner client acme_key.h
    term Acme "Blue Heron"
    public acme_sdk.h
    checked acme_*.bin
    reword acme_ ""
    reword acme ""
    reword "Great " ""
    """
  files = [
    ("app/a.c", "#include \"acme_key.h\"\nint acme_a;\nint ACME_A;\n"),
    ("app/b.c", "// Blue Great Heron\n"),
    ("app/c.c", "#include <acme_sdk.h>\n"),
    ("app/d.c", "#include \"acme_key.h\"\nint acme_d;\n"),
    ("app/acme_key.h", "int acme_key;\n"),
    ("app/acme_e.bin", "\0acme_e"),
    ("app/acme_f.bin", "\0f"),
    ("app/acme/g.c", "int g;\n"),
    ("app/h.c", "#include \"acme_i.h\"\n"),
    ("app/acme_i.h", "int acme_i;\n"),
  ]
  with_project(rules, files, () => {
    expect run_command("status policy app") == printed("""
      blocked  a.c         "Acme" is on line 3; relies on acme_key.h
      blocked  acme/g.c    "Acme" is in its exported path
      blocked  acme_e.bin  "Acme" is on line 1
      ready    acme_f.bin
      ready    acme_i.h
      blocked  acme_key.h  private: owned by client
      blocked  b.c         "Blue Heron" is on line 1
      blocked  c.c         "Acme" is on line 1
      waiting  d.c         relies on acme_key.h
      ready    h.c
      3 of 10 wanted files can leave.
      """)
    expect run_command("blockers policy app") == printed("""
      releases  holds  blocker     why
             1      2  acme_key.h  private: owned by client
      3 of 10 wanted files can leave.
      """)
  })
}

test "a file is blocked if rewording would add or remove an include" {
  rules = """
    {all_ours}
    term Acme
    reword "// Acme: " ""
    reword import use
    reword ACME_CONFIG BOX_CONFIG
    """
  files = [
    ("app/a.c", "int a;\n// Acme: #include \"x.h\"\n"),
    ("app/b.c", "#import \"x.h\"\n"),
    ("app/c.c", "#include ACME_CONFIG\n"),
    ("app/d.c", "#include \"x.h\" // import it\n"),
    ("app/e.c", "// Acme: #include CONFIG\n// ACME\n"),
    ("app/x.h", "int x;\n"),
  ]
  with_project(rules, files, () => {
    expect run_command("status policy app") == printed("""
      blocked  a.c  rewording alters an include on line 2
      blocked  b.c  rewording alters an include on line 1
      blocked  c.c  the include on line 1 can't be followed
      ready    d.c
      blocked  e.c  rewording alters an include on line 1; "Acme" is on line 2
      ready    x.h
      2 of 6 wanted files can leave.
      """)
  })
}

test "an export is reworded, stand-ins too, and its listing has each changed line" {
  rules = """
    owner us *
    permit us
    share src
    owner client include/acme/acme_log.h
    term Acme
    search include
    public stdio.h
    stand-in include/acme/acme_log.h log.h
    move src lib
    reword acme box
    reword ACME BOX
    """
  source = """
    #include <stdio.h>
    #include <acme/acme_log.h> // for acme_log
    #include "acme_pool.h"
    int acme_open(void) \{ return acme_log(ACME_MAX); }

    """
  files = [
    ("policy/log.h", "int acme_log(int);\n"),
    (
      "audit/rules.txt",
      "owner us *\npermit us\nterm Acme BOX_MAX\nshare *\nsearch include\npublic stdio.h\n",
    ),
    ("app/include/acme/acme_log.h", "int acme_log(int secret);\n"),
    ("app/src/acme_pool.c", source),
    ("app/src/acme_pool.h", "#define ACME_MAX\t8\n"),
  ]
  with_project(rules, files, () => {
    expect run_command("export policy app out") == printed("""
      path                   from
      include/box/box_log.h  log.h, standing in for include/acme/acme_log.h
                               not asked for, but included by another file
                               line 1 now reads: int box_log(int);
      lib/box_pool.c         src/acme_pool.c
                               line 2: <acme/acme_log.h> becomes <box/box_log.h>
                               line 2 now reads: #include <box/box_log.h> // for box_log
                               line 3: "acme_pool.h" becomes "box_pool.h"
                               line 4 now reads: int box_open(void) \{ return box_log(BOX_MAX); }
      lib/box_pool.h         src/acme_pool.h
                               line 1 now reads: #define BOX_MAX 8
      Search folders: include
      2 of 2 wanted files can leave.
      Exported 3 files.
      """)
    expect read_file("out/include/box/box_log.h") == "int box_log(int);\n"
    expect read_file("out/lib/box_pool.c") == source.replace("acme", "box").replace("ACME", "BOX")
    expect read_file("out/lib/box_pool.h") == "#define BOX_MAX\t8\n"
    expect read_file("app/src/acme_pool.c") == source
    expect run_command("status audit out") == printed("""
      ready    include/box/box_log.h
      blocked  lib/box_pool.c         "BOX_MAX" is on line 4; relies on lib/box_pool.h
      blocked  lib/box_pool.h         "BOX_MAX" is on line 1
      1 of 3 wanted files can leave.
      """)
  })
}

test "a preview shows a reworded line with single spaces, or says that it's blank" {
  rules = """
    {all_ours}
    term Cisco "Blue Heron"
    search cisco_inc
    reword cisco vendor
    reword "San Francisco" "the Bay Area"
    reword "Blue Heron" client
    reword "Blue Heron Bank" "the bank"
    reword "// Blue Heron only" ""
    reword left right
    reword right left
    reword Globex other
    """
  source = """
    // Blue Heron Bank, San Francisco, for Blue Heron
      // Blue Heron only
    \tint left =  right;
    int Left;
    #include <v.h>

    """
  with_project(rules, [("app/a.c", source), ("app/cisco_inc/v.h", "int v;\n")], () => {
    result = run_command("preview policy app")
    expect result.exit_code == 0
    expect result.stderr
      == "shareable: warning: rules.txt: line 13: 'Globex' matches nothing that can be reworded\n"
    expect result.stdout
      == printed("""
        path            from
        a.c             a.c
                          line 1 now reads: // the bank, the Bay Area, for client
                          line 2 is now blank
                          line 3 now reads: int right = left;
        vendor_inc/v.h  cisco_inc/v.h
        Search folders: vendor_inc
        2 of 2 wanted files can leave.
        Would export 2 files.
        """).stdout
  })
}

test "a line that reads as before has no note, and a note has no control character" {
  rules = """
    {all_ours}
    term Acme
    reword ab a
    reword c bc
    reword same same
    """
  files = [("app/a.h", "abc\r\nab\u{1b}[2J\r\nsame\r\n")]
  with_project(rules, files, () => {
    expect run_command("preview policy app") == printed("""
      path  from
      a.h   a.h
              line 2 now reads: a\u{fffd}[2J
      1 of 1 wanted file can leave.
      Would export 1 file.
      """)
  })
}

test "a line that's lost between a CR and an LF doesn't disturb those after it" {
  rules = """
    {all_ours}
    term Acme
    reword acme_ ""
    """
  files = [
    ("app/a.c", "a\racme_\n#include \"acme_x.h\" // acme_x\n"),
    ("app/acme_x.h", ""),
    ("app/b.c", "b\racme_\nACME"),
    ("app/c.c", "c\racme_\n#inc\\\racme_\nlude <a>"),
  ]
  with_project(rules, files, () => {
    expect run_command("export policy app out") == printed("""
      path  from
      a.c   a.c
              line 2 is now blank
              line 3: "acme_x.h" becomes "x.h"
              line 3 now reads: #include "x.h" // x
      x.h   acme_x.h
      2 of 4 wanted files can leave.
      Exported 2 files.
      """)
    expect read_file("out/a.c") == "a\r\n#include \"x.h\" // x\n"
    expect run_command("why policy app b.c") == printed(`b.c is blocked ("Acme" is on line 3).`)
    expect run_command("why policy app c.c")
      == printed("c.c is blocked (rewording alters an include on line 3).")
  })
}
