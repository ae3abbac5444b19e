// The `notice` rule.
import server/scenarios { CommandResult, read_file, run_command, write_file }
import ../main { all_ours, failed, printed, with_project }

with scenarios

test "a notice that can't be used stops any command, even if it covers no file" {
  (file, message) = each(
    ("gone.txt", "policy/gone.txt: no such file or folder"),
    ("gone/a.txt", "policy/gone/a.txt: no such file or folder"),
    ("empty.txt", "rules.txt:5: the notice empty.txt is empty"),
    ("more/wide.txt", "rules.txt:5: the notice more/wide.txt isn't UTF-8 text"),
    ("more", "rules.txt:5: the notice more is a link, a folder or a special file"),
  )
  files = [("policy/empty.txt", ""), ("policy/more/wide.txt", "a\0"), ("app/a.c", "int a;\n")]
  with_project("{all_ours}\nterm Acme\nnotice {file} {each("*.c", "*.cpp")}", files, () => {
    for command in ["status", "blockers", "preview"] {
      expect run_command("{command} policy app") == failed(2, message)
    }

    expect run_command("why policy app a.c") == failed(2, message)
    expect run_command("export policy app out") == failed(2, message)
    expect read_file("out/a.c") is none
  })
}

test "a notice that would comment out the code below it stops any command" {
  (notice, flaw) = each(
    ("// MIT \\\n", "ends in a backslash, which would join it to the line below"),
    ("/* MIT\n * The Box authors\n", "begins with /* and has no */ after that"),
  )
  files = [
    ("policy/mit.txt", notice),
    ("app/a.c", "#include \"b.h\"\n/* one */\nint a;\n"),
    ("app/b.h", "int b;\n"),
  ]
  with_project("{all_ours}\nterm Acme\nnotice mit.txt *.c", files, () => {
    for command in ["status policy app", "why policy app a.c", "export policy app out"] {
      expect run_command(command) == failed(2, "rules.txt:5: the notice mit.txt {flaw}")
    }

    expect read_file("out/a.c") is none
  })
}

test "an export gains its notices, stand-ins too, and its listing names each" {
  rules = """
    owner us *
    owner client log.h
    permit us
    term Acme
    share src run.sh README.md
    search inc
    stand-in inc/log.h stub.txt
    move src lib
    reword acme box
    notice c.txt src/*.c *.h
    notice sh.txt *.sh
    """
  files = [
    ("policy/stub.txt", "int body(void);\n"),
    ("policy/c.txt", "// SPDX: MIT\n// The Box authors\n\n"),
    ("policy/sh.txt", "# SPDX: MIT\n"),
    ("audit/rules.txt", "owner us *\npermit us\nterm SPDX body\nshare *\npublic log.h\n"),
    ("app/src/a.c", "#include <log.h>\nint acme_body;\n"),
    ("app/inc/log.h", "int secret;\n"),
    ("app/run.sh", "#!/bin/sh\necho body\n"),
    ("app/README.md", "body\n"),
  ]
  with_project(rules, files, () => {
    expect run_command("export policy app out") == printed("""
      path       from
      README.md  README.md
      inc/log.h  stub.txt, standing in for inc/log.h
                   not asked for, but included by another file
                   notice added from c.txt
      lib/a.c    src/a.c
                   notice added from c.txt
                   line 2 now reads: int box_body;
      run.sh     run.sh
                   notice added from sh.txt
      Search folders: inc
      3 of 3 wanted files can leave.
      Exported 4 files.
      """)
    expect run_command("status audit out") == printed("""
      blocked  README.md  "body" is on line 1
      blocked  inc/log.h  "SPDX" is on line 1; "body" is on line 4
      blocked  lib/a.c    "SPDX" is on line 1; "body" is on line 5
      blocked  run.sh     "SPDX" is on line 2; "body" is on line 3
      0 of 4 wanted files can leave.
      """)
    expect read_file("out/run.sh") == "#!/bin/sh\n# SPDX: MIT\necho body\n"
    expect read_file("app/run.sh") == "#!/bin/sh\necho body\n"
  })
}

test "a file gains no notice if it has it already, or isn't text" {
  rules = """
    {all_ours}
    term Acme
    checked *.bin
    reword Proprietary MIT
    notice mit.txt * *.cpp
    notice more/bsd.txt f.c
    """
  files = [
    ("policy/mit.txt", "// SPDX: MIT\n"),
    ("policy/more/bsd.txt", "// SPDX: BSD\n"),
    ("app/a.c", "// SPDX: MIT\nint a;\n"),
    ("app/b.c", "// SPDX: Proprietary\nint b;\n"),
    ("app/c.c", "int c;\n// SPDX: MIT\n"),
    ("app/d.bin", "\0d"),
    ("app/e.c", ""),
    ("app/f.c", "int f;\n"),
    ("app/g.c", "// SPDX: MIT-0\n"),
  ]
  with_project(rules, files, () => {
    listing = printed("""
      path   from
      a.c    a.c
      b.c    b.c
               line 1 now reads: // SPDX: MIT
      c.c    c.c
               notice added from mit.txt
      d.bin  d.bin
               not UTF-8 text, checked by hand
      e.c    e.c
               notice added from mit.txt
      f.c    f.c
               notice added from more/bsd.txt
      g.c    g.c
               notice added from mit.txt
      7 of 7 wanted files can leave.
      Would export 7 files.
      """)
    stderr = "shareable: warning: rules.txt: line 7: *.cpp matches no file\n"
    expect run_command("preview policy app") == CommandResult { ..listing, stderr }
  })
}

test "a notice isn't reworded, and a byte-order mark or a #! line stays first" {
  rules = """
    {all_ours}
    term Acme
    reword pool heap
    notice c.txt *.c *.h
    notice sh.txt *.sh
    """
  files = [
    ("policy/c.txt", "// Part of libpool"),
    ("policy/sh.txt", "# SPDX: MIT\n"),
    ("audit/rules.txt", "owner us *\npermit us\nterm libpool SPDX body\nshare *\n"),
    ("app/a.c", "#include \"pool.h\"\nint body;\n"),
    ("app/b.c", "\u{feff}int body;\n"),
    ("app/c.sh", "#!/bin/sh"),
    ("app/d.sh", "#!/bin/sh\n# SPDX: MIT\necho body\n"),
    ("app/pool.h", "int pool_body;\n"),
  ]
  with_project(rules, files, () => {
    expect run_command("export policy app out") == printed("""
      path    from
      a.c     a.c
                notice added from c.txt
                line 1: "pool.h" becomes "heap.h"
      b.c     b.c
                notice added from c.txt
      c.sh    c.sh
                notice added from sh.txt
      d.sh    d.sh
      heap.h  pool.h
                notice added from c.txt
                line 1 now reads: int heap_body;
      5 of 5 wanted files can leave.
      Exported 5 files.
      """)
    expect run_command("status audit out") == printed("""
      blocked  a.c     "libpool" is on line 1; "body" is on line 3; relies on heap.h
      blocked  b.c     "libpool" is on line 1; "body" is on line 2
      blocked  c.sh    "SPDX" is on line 2
      blocked  d.sh    "SPDX" is on line 2; "body" is on line 3
      blocked  heap.h  "libpool" is on line 1; "body" is on line 2
      0 of 5 wanted files can leave.
      """)
    expect read_file("out/b.c") == "\u{feff}// Part of libpool\nint body;\n"
    expect read_file("out/c.sh") == "#!/bin/sh\n# SPDX: MIT\n"
  })
}

test "reports don't count a notice's lines" {
  rules = """
    {all_ours}
    term Acme
    notice c.txt *
    """
  files = [
    ("policy/c.txt", "/*\n * SPDX: MIT\n */\n"),
    ("app/a.c", "int a;\n#include \"b.h\"\n"),
    ("app/b.h", "#include CONFIG\nint b;\n// Acme\n"),
  ]
  with_project(rules, files, () => {
    expect run_command("why policy app a.c") == printed("""
      a.c is waiting.
      It relies on b.h (the include on line 1 can't be followed; "Acme" is on line 3):
        a.c:2 includes b.h
      """)
  })
}

test "a notice can't let a term out, by itself or with the text beside it" {
  rules = """
    {all_ours}
    owner client key.h
    term Acme "Blue Heron"
    reword Acme Box
    notice named.txt a.c *.h
    notice split.txt b.c c.sh d.c
    """
  files = [
    ("policy/named.txt", "// MIT\n// Given by Acme\n"),
    ("policy/split.txt", "// Heron is blue\n"),
    ("app/a.c", "int Acme;\n"),
    ("app/b.c", "// Herons\n"),
    ("app/c.sh", "#!/bin/blue"),
    ("app/d.c", "int d;\n"),
    ("app/key.h", ""),
  ]
  with_project(rules, files, () => {
    expect run_command("status policy app") == printed("""
      blocked  a.c    its notice brings in "Acme"
      blocked  b.c    its notice brings in "Blue Heron"
      blocked  c.sh   "Blue Heron" is on line 1
      ready    d.c
      blocked  key.h  private: owned by client
      1 of 5 wanted files can leave.
      """)
  })
}

test "a notice's includes have to be public, and stay so" {
  rules = """
    {all_ours}
    owner client key.h
    term Acme
    public time.h
    notice private.txt a.c
    notice public.txt b.c
    notice prose.txt c.*
    """
  files = [
    ("policy/private.txt", `#include "key.h"`),
    ("policy/public.txt", `#include "time.h"`),
    ("policy/prose.txt", "# Copies have to\n# include this text.\n"),
    ("app/a.c", ""),
    ("app/b.c", `#include "b.h"`),
    ("app/b.h", ""),
    ("app/c.c", ""),
    ("app/c.py", ""),
    ("app/key.h", ""),
  ]
  with_project(rules, files, () => {
    expect run_command("status policy app") == printed("""
      blocked  a.c    its notice includes "key.h", which isn't declared public
      ready    b.c
      ready    b.h
      blocked  c.c    its notice has an include that can't be followed, or alters one
      ready    c.py
      blocked  key.h  private: owned by client
      3 of 6 wanted files can leave.
      """)
    expect run_command("export policy app out").exit_code == 0
    expect read_file("out/b.c") == "#include \"time.h\"\n#include \"b.h\""

    write_file("app/time.h", "")
    expect run_command("preview policy app")
      == failed(1, "the public include in the notice of b.c would find time.h")
  })
}
