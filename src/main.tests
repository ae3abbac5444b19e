// These tests run the real main on a simulated machine.
import server/scenarios {
  CommandResult, check_all_or_nothing, check_concurrent, read_file, read_file_bytes, run_command,
  write_file,
}

// Runs a scene's commands beside policy/rules.txt and the other files. The project goes in app/,
// and stand-ins and notices in policy/. Add a file that isn't UTF-8 with `write_file`.
pub fn with_project(rules: Str, files: [(Str, Str)], scene: fn()) {
  var stored: List<(Str, [u8])> = [("policy/rules.txt", rules)]
  for (path, text) in files { stored.push((path, text.bytes)) }
  scenarios.run(main, autostart: false, files: stored, scene)
}

// Every file is ours and is wanted. Rules that come after these begin on line 4.
pub const all_ours = "owner us *\npermit us\nshare *"

// A small project with a file in each state. Rules that come after these begin on line 7.
pub const sample_rules = """
  owner us src
  owner client src/billing
  permit us
  term Acme
  public stdio.h
  share src/*.c
  """

pub const sample_files = [
  ("app/src/list.c", "#include <stdio.h>\n#include \"list.h\"\n"),
  ("app/src/list.h", "struct list;\n"),
  ("app/src/queue.c", "#include \"list.h\"\n#include \"billing/log.h\"\n"),
  ("app/src/retry.c", "#include \"retry.h\"\n"),
  ("app/src/retry.h", "#include \"billing/log.h\"\n#include \"../config.h\"\n"),
  ("app/src/login.c", "#include <sso.h>\n// Logs in to ACME.\n"),
  ("app/src/billing/log.h", "#include \"rates.h\"\n"),
  ("app/src/billing/rates.h", ""),
  ("app/config.h", ""),
]

pub fn printed(text: Str) -> CommandResult { CommandResult { stdout: "{text}\n" } }

pub fn failed(exit_code: u8, message: Str) -> CommandResult {
  CommandResult { exit_code, stderr: "shareable: {message}\n" }
}

test "a rewording that would put in a term is a bad rule" with scenarios {
  rules = """
    {all_ours}
    reword Globex ACME_ltd
    term Acme Globex
    """
  with_project(rules, [("app/a.c", "// Globex\n")], () => {
    expect run_command("status policy app")
      == failed(2, `rules.txt:4: 'ACME_ltd' holds the term "Acme"`)
  })
}

test "paths and search folders are reworded after the moves, and includes follow" with scenarios {
  rules = """
    {all_ours}
    term Acme
    search acme_inc
    checked acme.png
    move src acme_lib
    reword acme box
    """
  files = [
    ("app/src/a.c", "#include <acme.h>\n#include \"../acme_inc/v.h\"\n"),
    ("app/acme_inc/acme.h", ""),
    ("app/acme_inc/v.h", ""),
    ("app/acme.png", "\0"),
  ]
  with_project(rules, files, () => {
    expect run_command("preview policy app") == printed("""
      path           from
      box.png        acme.png
                       not UTF-8 text, checked by hand
      box_inc/box.h  acme_inc/acme.h
      box_inc/v.h    acme_inc/v.h
      box_lib/a.c    src/a.c
                       line 1: <acme.h> becomes <box.h>
                       line 2: "../acme_inc/v.h" becomes "../box_inc/v.h"
      Search folders: box_inc
      4 of 4 wanted files can leave.
      Would export 4 files.
      """)
  })
}

test "an export is refused if rewording gives two files one path" with scenarios {
  rules = """
    {all_ours}
    term Acme
    reword acme_ ""
    """
  files = [("app/acme_log.h", "int a;\n"), ("app/log.h", "int b;\n")]
  with_project(rules, files, () => {
    expect run_command("export policy app out")
      == failed(1, "acme_log.h and log.h would both become log.h")
    expect read_file("out/log.h") is none
  })
}

test "terms are looked for after the rewording, and reports keep the project's paths"
    with scenarios {
  rules = """
    {all_ours}
    owner client acme_key.h
    term Acme "Blue Heron"
    public acme_sdk.h
    checked acme_*.bin
    reword acme_ ""
    reword acme ""
    reword "Great " ""
    """
  files = [
    ("app/a.c", "#include \"acme_key.h\"\nint acme_a;\nint ACME_A;\n"),
    ("app/b.c", "// Blue Great Heron\n"),
    ("app/c.c", "#include <acme_sdk.h>\n"),
    ("app/d.c", "#include \"acme_key.h\"\nint acme_d;\n"),
    ("app/acme_key.h", "int acme_key;\n"),
    ("app/acme_e.bin", "\0acme_e"),
    ("app/acme_f.bin", "\0f"),
    ("app/acme/g.c", "int g;\n"),
    ("app/h.c", "#include \"acme_i.h\"\n"),
    ("app/acme_i.h", "int acme_i;\n"),
  ]
  with_project(rules, files, () => {
    expect run_command("status policy app") == printed("""
      blocked  a.c         "Acme" is on line 3; relies on acme_key.h
      blocked  acme/g.c    "Acme" is in its exported path
      blocked  acme_e.bin  "Acme" is on line 1
      ready    acme_f.bin
      ready    acme_i.h
      blocked  acme_key.h  private: owned by client
      blocked  b.c         "Blue Heron" is on line 1
      blocked  c.c         "Acme" is on line 1
      waiting  d.c         relies on acme_key.h
      ready    h.c
      3 of 10 wanted files can leave.
      """)
    expect run_command("blockers policy app") == printed("""
      releases  holds  blocker     why
             1      2  acme_key.h  private: owned by client
      3 of 10 wanted files can leave.
      """)
  })
}

test "a file is blocked if rewording would add or remove an include" with scenarios {
  rules = """
    {all_ours}
    term Acme
    reword "// Acme: " ""
    reword import use
    reword ACME_CONFIG BOX_CONFIG
    """
  files = [
    ("app/a.c", "int a;\n// Acme: #include \"x.h\"\n"),
    ("app/b.c", "#import \"x.h\"\n"),
    ("app/c.c", "#include ACME_CONFIG\n"),
    ("app/d.c", "#include \"x.h\" // import it\n"),
    ("app/e.c", "// Acme: #include CONFIG\n// ACME\n"),
    ("app/x.h", "int x;\n"),
  ]
  with_project(rules, files, () => {
    expect run_command("status policy app") == printed("""
      blocked  a.c  rewording alters an include on line 2
      blocked  b.c  rewording alters an include on line 1
      blocked  c.c  the include on line 1 can't be followed
      ready    d.c
      blocked  e.c  rewording alters an include on line 1; "Acme" is on line 2
      ready    x.h
      2 of 6 wanted files can leave.
      """)
  })
}

test "an export is reworded, stand-ins too, and its listing has each changed line" with scenarios {
  rules = """
    owner us *
    permit us
    share src
    owner client include/acme/acme_log.h
    term Acme
    search include
    public stdio.h
    stand-in include/acme/acme_log.h log.h
    move src lib
    reword acme box
    reword ACME BOX
    """
  source = """
    #include <stdio.h>
    #include <acme/acme_log.h> // for acme_log
    #include "acme_pool.h"
    int acme_open(void) \{ return acme_log(ACME_MAX); }

    """
  files = [
    ("policy/log.h", "int acme_log(int);\n"),
    (
      "audit/rules.txt",
      "owner us *\npermit us\nterm Acme BOX_MAX\nshare *\nsearch include\npublic stdio.h\n",
    ),
    ("app/include/acme/acme_log.h", "int acme_log(int secret);\n"),
    ("app/src/acme_pool.c", source),
    ("app/src/acme_pool.h", "#define ACME_MAX\t8\n"),
  ]
  with_project(rules, files, () => {
    expect run_command("export policy app out") == printed("""
      path                   from
      include/box/box_log.h  log.h, standing in for include/acme/acme_log.h
                               not asked for, but included by another file
                               line 1 now reads: int box_log(int);
      lib/box_pool.c         src/acme_pool.c
                               line 2: <acme/acme_log.h> becomes <box/box_log.h>
                               line 2 now reads: #include <box/box_log.h> // for box_log
                               line 3: "acme_pool.h" becomes "box_pool.h"
                               line 4 now reads: int box_open(void) \{ return box_log(BOX_MAX); }
      lib/box_pool.h         src/acme_pool.h
                               line 1 now reads: #define BOX_MAX 8
      Search folders: include
      2 of 2 wanted files can leave.
      Exported 3 files.
      """)
    expect read_file("out/include/box/box_log.h") == "int box_log(int);\n"
    expect read_file("out/lib/box_pool.c") == source.replace("acme", "box").replace("ACME", "BOX")
    expect read_file("out/lib/box_pool.h") == "#define BOX_MAX\t8\n"
    expect read_file("app/src/acme_pool.c") == source
    expect run_command("status audit out") == printed("""
      ready    include/box/box_log.h
      blocked  lib/box_pool.c         "BOX_MAX" is on line 4; relies on lib/box_pool.h
      blocked  lib/box_pool.h         "BOX_MAX" is on line 1
      1 of 3 wanted files can leave.
      """)
  })
}

test "a preview shows a reworded line with single spaces, or says that it's blank" with scenarios {
  rules = """
    {all_ours}
    term Cisco "Blue Heron"
    search cisco_inc
    reword cisco vendor
    reword "San Francisco" "the Bay Area"
    reword "Blue Heron" client
    reword "Blue Heron Bank" "the bank"
    reword "// Blue Heron only" ""
    reword left right
    reword right left
    reword Globex other
    """
  source = """
    // Blue Heron Bank, San Francisco, for Blue Heron
      // Blue Heron only
    \tint left =  right;
    int Left;
    #include <v.h>

    """
  with_project(rules, [("app/a.c", source), ("app/cisco_inc/v.h", "int v;\n")], () => {
    result = run_command("preview policy app")
    expect result.exit_code == 0
    expect result.stderr
      == "shareable: warning: rules.txt: line 13: 'Globex' matches nothing that can be reworded\n"
    expect result.stdout
      == printed("""
        path            from
        a.c             a.c
                          line 1 now reads: // the bank, the Bay Area, for client
                          line 2 is now blank
                          line 3 now reads: int right = left;
        vendor_inc/v.h  cisco_inc/v.h
        Search folders: vendor_inc
        2 of 2 wanted files can leave.
        Would export 2 files.
        """).stdout
  })
}

test "a line that reads as before has no note, and a note has no control character" with scenarios {
  rules = """
    {all_ours}
    term Acme
    reword ab a
    reword c bc
    reword same same
    """
  files = [("app/a.h", "abc\r\nab\u{1b}[2J\r\nsame\r\n")]
  with_project(rules, files, () => {
    expect run_command("preview policy app") == printed("""
      path  from
      a.h   a.h
              line 2 now reads: a\u{fffd}[2J
      1 of 1 wanted file can leave.
      Would export 1 file.
      """)
  })
}

test "a line that's lost between a CR and an LF doesn't disturb those after it" with scenarios {
  rules = """
    {all_ours}
    term Acme
    reword acme_ ""
    """
  files = [
    ("app/a.c", "a\racme_\n#include \"acme_x.h\" // acme_x\n"),
    ("app/acme_x.h", ""),
    ("app/b.c", "b\racme_\nACME"),
    ("app/c.c", "c\racme_\n#inc\\\racme_\nlude <a>"),
  ]
  with_project(rules, files, () => {
    expect run_command("export policy app out") == printed("""
      path  from
      a.c   a.c
              line 2 is now blank
              line 3: "acme_x.h" becomes "x.h"
              line 3 now reads: #include "x.h" // x
      x.h   acme_x.h
      2 of 4 wanted files can leave.
      Exported 2 files.
      """)
    expect read_file("out/a.c") == "a\r\n#include \"x.h\" // x\n"
    expect run_command("why policy app b.c") == printed(`b.c is blocked ("Acme" is on line 3).`)
    expect run_command("why policy app c.c")
      == printed("c.c is blocked (rewording alters an include on line 3).")
  })
}

test "a notice that can't be used stops any command, even if it covers no file" with scenarios {
  (file, message) = each(
    ("gone.txt", "policy/gone.txt: no such file or folder"),
    ("gone/a.txt", "policy/gone/a.txt: no such file or folder"),
    ("empty.txt", "rules.txt:5: the notice empty.txt is empty"),
    ("more/wide.txt", "rules.txt:5: the notice more/wide.txt isn't UTF-8 text"),
    ("more", "rules.txt:5: the notice more is a link, a folder or a special file"),
  )
  files = [("policy/empty.txt", ""), ("policy/more/wide.txt", "a\0"), ("app/a.c", "int a;\n")]
  with_project("{all_ours}\nterm Acme\nnotice {file} {each("*.c", "*.cpp")}", files, () => {
    for command in ["status", "blockers", "preview"] {
      expect run_command("{command} policy app") == failed(2, message)
    }

    expect run_command("why policy app a.c") == failed(2, message)
    expect run_command("export policy app out") == failed(2, message)
    expect read_file("out/a.c") is none
  })
}

test "a notice that would comment out the code below it stops any command" with scenarios {
  (notice, flaw) = each(
    ("// MIT \\\n", "ends in a backslash, which would join it to the line below"),
    ("/* MIT\n * The Box authors\n", "begins with /* and has no */ after that"),
  )
  files = [
    ("policy/mit.txt", notice),
    ("app/a.c", "#include \"b.h\"\n/* one */\nint a;\n"),
    ("app/b.h", "int b;\n"),
  ]
  with_project("{all_ours}\nterm Acme\nnotice mit.txt *.c", files, () => {
    for command in ["status policy app", "why policy app a.c", "export policy app out"] {
      expect run_command(command) == failed(2, "rules.txt:5: the notice mit.txt {flaw}")
    }

    expect read_file("out/a.c") is none
  })
}

test "an export gains its notices, stand-ins too, and its listing names each" with scenarios {
  rules = """
    owner us *
    owner client log.h
    permit us
    term Acme
    share src run.sh README.md
    search inc
    stand-in inc/log.h stub.txt
    move src lib
    reword acme box
    notice c.txt src/*.c *.h
    notice sh.txt *.sh
    """
  files = [
    ("policy/stub.txt", "int body(void);\n"),
    ("policy/c.txt", "// SPDX: MIT\n// The Box authors\n\n"),
    ("policy/sh.txt", "# SPDX: MIT\n"),
    ("audit/rules.txt", "owner us *\npermit us\nterm SPDX body\nshare *\npublic log.h\n"),
    ("app/src/a.c", "#include <log.h>\nint acme_body;\n"),
    ("app/inc/log.h", "int secret;\n"),
    ("app/run.sh", "#!/bin/sh\necho body\n"),
    ("app/README.md", "body\n"),
  ]
  with_project(rules, files, () => {
    expect run_command("export policy app out") == printed("""
      path       from
      README.md  README.md
      inc/log.h  stub.txt, standing in for inc/log.h
                   not asked for, but included by another file
                   notice added from c.txt
      lib/a.c    src/a.c
                   notice added from c.txt
                   line 2 now reads: int box_body;
      run.sh     run.sh
                   notice added from sh.txt
      Search folders: inc
      3 of 3 wanted files can leave.
      Exported 4 files.
      """)
    expect run_command("status audit out") == printed("""
      blocked  README.md  "body" is on line 1
      blocked  inc/log.h  "SPDX" is on line 1; "body" is on line 4
      blocked  lib/a.c    "SPDX" is on line 1; "body" is on line 5
      blocked  run.sh     "SPDX" is on line 2; "body" is on line 3
      0 of 4 wanted files can leave.
      """)
    expect read_file("out/run.sh") == "#!/bin/sh\n# SPDX: MIT\necho body\n"
    expect read_file("app/run.sh") == "#!/bin/sh\necho body\n"
  })
}

test "a file gains no notice if it has it already, or isn't text" with scenarios {
  rules = """
    {all_ours}
    term Acme
    checked *.bin
    reword Proprietary MIT
    notice mit.txt * *.cpp
    notice more/bsd.txt f.c
    """
  files = [
    ("policy/mit.txt", "// SPDX: MIT\n"),
    ("policy/more/bsd.txt", "// SPDX: BSD\n"),
    ("app/a.c", "// SPDX: MIT\nint a;\n"),
    ("app/b.c", "// SPDX: Proprietary\nint b;\n"),
    ("app/c.c", "int c;\n// SPDX: MIT\n"),
    ("app/d.bin", "\0d"),
    ("app/e.c", ""),
    ("app/f.c", "int f;\n"),
    ("app/g.c", "// SPDX: MIT-0\n"),
  ]
  with_project(rules, files, () => {
    listing = printed("""
      path   from
      a.c    a.c
      b.c    b.c
               line 1 now reads: // SPDX: MIT
      c.c    c.c
               notice added from mit.txt
      d.bin  d.bin
               not UTF-8 text, checked by hand
      e.c    e.c
               notice added from mit.txt
      f.c    f.c
               notice added from more/bsd.txt
      g.c    g.c
               notice added from mit.txt
      7 of 7 wanted files can leave.
      Would export 7 files.
      """)
    stderr = "shareable: warning: rules.txt: line 7: *.cpp matches no file\n"
    expect run_command("preview policy app") == CommandResult { ..listing, stderr }
  })
}

test "a notice isn't reworded, and a byte-order mark or a #! line stays first" with scenarios {
  rules = """
    {all_ours}
    term Acme
    reword pool heap
    notice c.txt *.c *.h
    notice sh.txt *.sh
    """
  files = [
    ("policy/c.txt", "// Part of libpool"),
    ("policy/sh.txt", "# SPDX: MIT\n"),
    ("audit/rules.txt", "owner us *\npermit us\nterm libpool SPDX body\nshare *\n"),
    ("app/a.c", "#include \"pool.h\"\nint body;\n"),
    ("app/b.c", "\u{feff}int body;\n"),
    ("app/c.sh", "#!/bin/sh"),
    ("app/d.sh", "#!/bin/sh\n# SPDX: MIT\necho body\n"),
    ("app/pool.h", "int pool_body;\n"),
  ]
  with_project(rules, files, () => {
    expect run_command("export policy app out") == printed("""
      path    from
      a.c     a.c
                notice added from c.txt
                line 1: "pool.h" becomes "heap.h"
      b.c     b.c
                notice added from c.txt
      c.sh    c.sh
                notice added from sh.txt
      d.sh    d.sh
      heap.h  pool.h
                notice added from c.txt
                line 1 now reads: int heap_body;
      5 of 5 wanted files can leave.
      Exported 5 files.
      """)
    expect run_command("status audit out") == printed("""
      blocked  a.c     "libpool" is on line 1; "body" is on line 3; relies on heap.h
      blocked  b.c     "libpool" is on line 1; "body" is on line 2
      blocked  c.sh    "SPDX" is on line 2
      blocked  d.sh    "SPDX" is on line 2; "body" is on line 3
      blocked  heap.h  "libpool" is on line 1; "body" is on line 2
      0 of 5 wanted files can leave.
      """)
    expect read_file("out/b.c") == "\u{feff}// Part of libpool\nint body;\n"
    expect read_file("out/c.sh") == "#!/bin/sh\n# SPDX: MIT\n"
  })
}

test "reports don't count a notice's lines" with scenarios {
  rules = """
    {all_ours}
    term Acme
    notice c.txt *
    """
  files = [
    ("policy/c.txt", "/*\n * SPDX: MIT\n */\n"),
    ("app/a.c", "int a;\n#include \"b.h\"\n"),
    ("app/b.h", "#include CONFIG\nint b;\n// Acme\n"),
  ]
  with_project(rules, files, () => {
    expect run_command("why policy app a.c") == printed("""
      a.c is waiting.
      It relies on b.h (the include on line 1 can't be followed; "Acme" is on line 3):
        a.c:2 includes b.h
      """)
  })
}

test "a notice can't let a term out, by itself or with the text beside it" with scenarios {
  rules = """
    {all_ours}
    owner client key.h
    term Acme "Blue Heron"
    reword Acme Box
    notice named.txt a.c *.h
    notice split.txt b.c c.sh d.c
    """
  files = [
    ("policy/named.txt", "// MIT\n// Given by Acme\n"),
    ("policy/split.txt", "// Heron is blue\n"),
    ("app/a.c", "int Acme;\n"),
    ("app/b.c", "// Herons\n"),
    ("app/c.sh", "#!/bin/blue"),
    ("app/d.c", "int d;\n"),
    ("app/key.h", ""),
  ]
  with_project(rules, files, () => {
    expect run_command("status policy app") == printed("""
      blocked  a.c    its notice brings in "Acme"
      blocked  b.c    its notice brings in "Blue Heron"
      blocked  c.sh   "Blue Heron" is on line 1
      ready    d.c
      blocked  key.h  private: owned by client
      1 of 5 wanted files can leave.
      """)
  })
}

test "a notice's includes have to be public, and stay so" with scenarios {
  rules = """
    {all_ours}
    owner client key.h
    term Acme
    public time.h
    notice private.txt a.c
    notice public.txt b.c
    notice prose.txt c.*
    """
  files = [
    ("policy/private.txt", `#include "key.h"`),
    ("policy/public.txt", `#include "time.h"`),
    ("policy/prose.txt", "# Copies have to\n# include this text.\n"),
    ("app/a.c", ""),
    ("app/b.c", `#include "b.h"`),
    ("app/b.h", ""),
    ("app/c.c", ""),
    ("app/c.py", ""),
    ("app/key.h", ""),
  ]
  with_project(rules, files, () => {
    expect run_command("status policy app") == printed("""
      blocked  a.c    its notice includes "key.h", which isn't declared public
      ready    b.c
      ready    b.h
      blocked  c.c    its notice has an include that can't be followed, or alters one
      ready    c.py
      blocked  key.h  private: owned by client
      3 of 6 wanted files can leave.
      """)
    expect run_command("export policy app out").exit_code == 0
    expect read_file("out/b.c") == "#include \"time.h\"\n#include \"b.h\""

    write_file("app/time.h", "")
    expect run_command("preview policy app")
      == failed(1, "the public include in the notice of b.c would find time.h")
  })
}
