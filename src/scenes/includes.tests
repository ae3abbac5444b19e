// Which includes can be followed, and which block their files.
import server/scenarios { read_file, read_file_bytes, run_command, write_file }
import ../main { all_ours, failed, printed, sample_files, sample_rules, with_project }

with scenarios

test "a file is blocked if no include line could name its header's new path" {
  rules = """
    {sample_rules}
    move src/list.h {each("odd*/", `odd\list.h`, "odd??/")}
    """
  with_project(rules, sample_files, () => {
    expect run_command("why policy app src/list.c")
      == printed("src/list.c is blocked (the include on line 2 can't be followed).")
  })
}

test "an include that's split across lines keeps its file from leaving" {
  directive = each("#imp\\\nort", "#inc\\ \nlude", "# /* a\n b */ include")
  with_project(sample_rules, sample_files, () => {
    write_file("app/src/split.c", "{directive} \"billing/log.h\"\n")
    expect run_command("why policy app src/split.c")
      == printed("src/split.c is blocked (the include on line 1 can't be followed).")
    expect run_command("export policy app out").exit_code == 0
    expect read_file("out/src/split.c") is none
  })
}

test "an indented include of a macro isn't taken for a script's comment" {
  directive = each("#  import LOG", "# embed LOG", "# include EXPORTED LOG")
  with_project(sample_rules, sample_files, () => {
    write_file("app/src/macro.c", "#define LOG \"billing/log.h\"\n{directive}\n")
    expect run_command("why policy app src/macro.c")
      == printed("src/macro.c is blocked (the include on line 2 can't be followed).")
    expect run_command("export policy app out").exit_code == 0
    expect read_file("out/src/macro.c") is none
  })
}

test "an include with a backslash blocks its file, whatever is declared public" {
  rules = """
    owner us src
    owner client private
    permit us
    term Acme
    share src
    public *.h
    """
  files = [
    ("app/private/x.h", "int x;\n"),
    ("app/src/a.c", `#include "..\private\x.h"`),
    ("app/src/b.c", "#include <stdio.h>\n#include <sys\\types.h>\n"),
    ("app/src/c.c", `#include <stdio.h> // not C:\x.h`),
  ]
  with_project(rules, files, () => {
    expect run_command("status policy app") == printed("""
      blocked  src/a.c  the include on line 1 can't be followed
      blocked  src/b.c  the include on line 2 can't be followed
      ready    src/c.c
      1 of 3 wanted files can leave.
      """)
  })
}

test "a script leaves with its comments, even under a new name" {
  with_project("{sample_rules}\nshare src/make.py\nmove src/make.py make", sample_files, () => {
    write_file("app/src/make.py", "# import os\n")
    expect run_command("export policy app out").exit_code == 0
    expect read_file("out/make") == "# import os\n"
  })
}

test "an include in UTF-16 with no byte-order mark keeps its file from leaving" {
  with_project("{sample_rules}\nchecked wide.c", sample_files, () => {
    write_file("app/src/wide.c", `#include "billing/log.h"`.bytes.flat_map(byte => [byte, 0]))
    expect run_command("export policy app out").exit_code == 0
    expect read_file_bytes("out/src/wide.c") is none
  })
}

test "an include with a zero byte in it blocks its file, even after its twin" {
  with_project("{sample_rules}\nmove src/list.h lib/\nchecked twins.c", sample_files, () => {
    write_file("app/src/twins.c", "#include \"list.h\" */ #inc\0lude \"list.h\"\n")
    expect run_command("export policy app out").exit_code == 0
    expect read_file_bytes("out/src/twins.c") is none
  })
}

test "a missing include is ranked by its name, and isn't the file of that name" {
  files = [
    ("app/a.c", "#include <b.h>\n"),
    ("app/b.h", "int b;\n"),
    ("app/c.c", "#include \"b.h\"\n"),
    ("app/d.c", "#include <acme.h>\n#include <b.h>\n"),
  ]
  with_project("{all_ours}\nterm Acme", files, () => {
    expect run_command("blockers policy app") == printed("""
      releases  holds  blocker  why
             1      2  b.h      not found, and not declared public
             0      1  acme.h   not found, and not declared public; "Acme" is in its exported path
      2 of 4 wanted files can leave.
      """)
    expect run_command("why policy app b.h") == printed("b.h is ready.")
    expect run_command("export policy app for-ACME")
      == failed(1, `the name for-ACME holds the term "Acme"`)
    expect read_file("for-ACME/b.h") is none
  })
}
