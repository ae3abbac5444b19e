// What `status`, `blockers` and `why` print.
import server/scenarios { CommandResult, run_command, write_file }
import ../main { all_ours, printed, sample_files, sample_rules, with_project }

with scenarios

test "status marks each wanted file" {
  with_project(sample_rules, sample_files, () => {
    expect run_command("status policy app") == printed("""
      ready    src/list.c
      blocked  src/login.c  "Acme" is on line 2; relies on sso.h
      waiting  src/queue.c  relies on src/billing/log.h
      waiting  src/retry.c  relies on config.h, src/billing/log.h
      1 of 4 wanted files can leave.
      """)
  })
}

test "status names three blockers of a file, and counts the rest" {
  with_project(sample_rules, sample_files, () => {
    write_file(
      "app/src/list.h",
      ["e", "d", "c", "b", "a", "a"].map(name => "#include <{name}>").join("\n"),
    )
    expect run_command("status policy app").stdout
      .contains("list.c   relies on a, b, c and 2 more\n")
  })
}

test "blockers are ranked by what each would release, and then by what it holds" {
  with_project(sample_rules, sample_files, () => {
    expect run_command("blockers policy app") == printed("""
      releases  holds  blocker            why
             1      2  src/billing/log.h  private: owned by client
             0      1  config.h           private: no known owner
             0      1  sso.h              not found, and not declared public
      1 of 4 wanted files can leave.
      """)
  })
}

test "there may be no blockers" {
  rules = """
    {sample_rules}
    owner us config.h
    permit client
    public sso.h
    """
  with_project(rules, sample_files, () => {
    expect run_command("blockers policy app")
      == printed("No file is held back by another.\n3 of 4 wanted files can leave.")
  })
}

test "why traces a file to each of its blockers" {
  with_project(sample_rules, sample_files, () => {
    expect run_command("why policy app ./src/retry.c") == printed("""
      src/retry.c is waiting.
      It relies on src/billing/log.h (private: owned by client):
        src/retry.c:1 includes src/retry.h
        src/retry.h:1 includes src/billing/log.h
      It relies on config.h (private: no known owner):
        src/retry.c:1 includes src/retry.h
        src/retry.h:2 includes config.h
      """)
    expect run_command("why policy app src/list.h") == printed("src/list.h is ready.")
    expect run_command("why policy app config.h")
      == printed("config.h is blocked (private: no known owner).")
    expect run_command("why policy app {each("sso.h", "../x", "src/billing/rates.h")}").exit_code
      == 2
  })
}

test "why takes the shortest way through a cycle, and says when a file isn't needed" {
  with_project(sample_rules, sample_files, () => {
    write_file("app/src/a.c", "#include \"a.h\"\n#include \"b.h\"\n#include \"spare.h\"")
    write_file("app/src/a.h", "#include \"a.c\"\n#include \"b.h\"")
    write_file("app/src/b.h", "#include \"a.h\"\n#include \"acme.h\"")
    write_file("app/src/acme.h", "")
    write_file("app/src/spare.h", "")
    expect run_command("why policy app src/a.c") == printed("""
      src/a.c is waiting.
      It relies on src/acme.h ("Acme" is in its exported path):
        src/a.c:2 includes src/b.h
        src/b.h:2 includes src/acme.h
      """)
    expect run_command("why policy app src/spare.h")
      == printed("src/spare.h could leave, but no file that leaves needs it.")
  })
}

test "a name can't send control characters to the terminal" {
  with_project(sample_rules, sample_files, () => {
    write_file("app/src/list.h", "#include <\u{1b}[2J>")
    for command in ["status policy app", "blockers policy app", "why policy app src/list.c"] {
      expect run_command(command).stdout.contains("\u{fffd}[2J")
    }
  })
}

test "status counts the blockers around a cycle, and none that's behind another" {
  rules = """
    owner us *.c ring.h
    owner client p.h
    permit us
    term Acme
    share *.c
    reword gone here
    """
  files = [
    ("app/a.c", "#include \"ring.h\"\n#include \"p.h\"\n"),
    ("app/ring.h", "#include \"a.c\"\n#include \"x.h\"\n#include <gone.h>\n#include \"b.c\"\n"),
    ("app/b.c", "// Acme\n#include \"y.h\"\n"),
    ("app/p.h", ""),
    ("app/x.h", ""),
    ("app/y.h", ""),
  ]
  with_project(rules, files, () => {
    status = printed("""
      waiting  a.c  relies on b.c, gone.h, p.h and 1 more
      blocked  b.c  "Acme" is on line 1; relies on y.h
      0 of 2 wanted files can leave.
      """)
    stderr = "shareable: warning: rules.txt: line 6: 'gone' matches nothing that can be reworded\n"
    expect run_command("status policy app") == CommandResult { ..status, stderr }
  })
}

test "a file's reasons come in order: includes, rewording, its notice, and then terms" {
  rules = """
    {all_ours}
    term Acme Globex
    owner client p.h
    public time.h
    reword import use
    notice n.txt *.c
    """
  files = [
    ("policy/n.txt", "// Globex\n#include <box.h>\n"),
    ("app/acme.c", "// Acme\n#import <time.h>\n#include CONFIG\n#include \"p.h\"\n"),
    ("app/p.h", "int p;\n"),
  ]
  reasons = [
    "the include on line 3 can't be followed",
    "rewording alters an include on line 2",
    "its notice includes <box.h>, which isn't declared public",
    `"Acme" is in its exported path`,
    `"Acme" is on line 1`,
    `its notice brings in "Globex"`,
  ]
  with_project(rules, files, () => {
    expect run_command("why policy app acme.c") == printed("""
      acme.c is blocked ({reasons.join("; ")}).
      It relies on p.h (private: owned by client):
        acme.c:4 includes p.h
      """)
  })
}

test "lines are numbered as in the original, with any mix of endings and a byte-order mark" {
  rules = "\u{feff}owner us *\rpermit us\r\nterm Acme\nshare *\rreword old \"\"\r\nnotice n.txt *\r"
  files = [
    ("policy/n.txt", "\u{feff}// MIT\r\n// Box\r// 2027"),
    ("app/a.c", "int a;\rold\nint b;\r\n// ACME\n"),
    ("app/b.c", "\u{feff}#include CONFIG\r\n\r\racme"),
    ("app/c.sh", "#!/bin/sh\r\n\n\r# Acme\n"),
    ("app/d.c", "int d;\r"),
  ]
  with_project(rules, files, () => {
    expect run_command("status policy app") == printed("""
      blocked  a.c   "Acme" is on line 4
      blocked  b.c   the include on line 1 can't be followed; "Acme" is on line 4
      blocked  c.sh  "Acme" is on line 4
      ready    d.c
      1 of 4 wanted files can leave.
      """)
  })
}
