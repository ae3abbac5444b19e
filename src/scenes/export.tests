// What `preview` shows and `export` writes, and when they are refused.
import server/scenarios {
  check_all_or_nothing, check_concurrent, read_file, run_command, write_file,
}
import ../main { all_ours, failed, printed, sample_files, sample_rules, with_project }

with scenarios

// The sample, with a stand-in and the open project's layout.
const open_rules = """
  {sample_rules}
  stand-in src/billing/log.h log.h
  move src lib
  move src/billing .
  search src
  checked src/billing/log.h
  """

const open_files = sample_files[..] + [("policy/log.h", "// quiet\0")]

const open_listing = """
  path         from
  lib/list.c   src/list.c
  lib/list.h   src/list.h
                 not asked for, but included by another file
  lib/queue.c  src/queue.c
                 line 2: "billing/log.h" becomes "../log.h"
  log.h        log.h, standing in for src/billing/log.h
                 not asked for, but included by another file
                 not UTF-8 text, checked by hand
  Search folders: lib
  2 of 4 wanted files can leave.
  """

test "a preview shows the stand-ins, the layout and each changed line" {
  with_project(open_rules, open_files, () => {
    expect run_command("preview policy app") == printed("{open_listing}\nWould export 4 files.")
  })
}

test "a preview says why there can be no export" {
  (rule, message) = each(
    ("owner client *.c", "no wanted file can leave (the status command says why)"),
    ("move src/list.h src/list.c", "src/list.c and src/list.h would both become src/list.c"),
    ("move src/list.h src", "src/list.h would become src, which is a folder for src/list.c"),
    ("move src/list.h stdio.h\nsearch .", "the public include at src/list.c:1 would find stdio.h"),
  )
  with_project("{sample_rules}\n{rule}", sample_files, () => {
    expect run_command("preview policy app") == failed(1, message)
  })
}

test "a refusal names a hidden public include by its line in the original" {
  rules = """
    {all_ours}
    term Acme
    public time.h
    move lib/acme_time.h src/
    reword acme_ ""
    notice n.txt *
    """
  files = [
    ("policy/n.txt", "// MIT\n// Box\n"),
    ("app/src/a.c", "int a;\n#include \"time.h\"\n"),
    ("app/lib/acme_time.h", "int t;\n"),
  ]
  with_project(rules, files, () => {
    expect run_command("export policy app out")
      == failed(1, "the public include at src/a.c:2 would find src/time.h")
    expect read_file("out/src/a.c") is none and read_file("out/src/time.h") is none
  })
}

test "an export holds what the preview shows, and leaves the project as it was" {
  with_project(open_rules, open_files, () => {
    expect run_command("export policy app out") == printed("{open_listing}\nExported 4 files.")
    expect read_file("out/lib/queue.c") == "#include \"list.h\"\n#include \"../log.h\"\n"
    expect read_file("out/lib/list.c") == read_file("app/src/list.c")
    expect read_file("out/lib/list.h") == "struct list;\n"
    expect read_file("out/log.h") == "// quiet\0"
    expect read_file("out/lib/retry.c") is none
    expect read_file("app/src/queue.c") == "#include \"list.h\"\n#include \"billing/log.h\"\n"
  })
}

test "a project's history is never looked at" {
  with_project("{sample_rules}\nowner us **\nshare **", sample_files, () => {
    write_file("app/.git/config", "")
    write_file("app/src/.git", "gitdir: ../.git")
    write_file("app/.hg/hgrc", "")
    write_file("app/src/.svn/entries", "")
    status = run_command("status policy app").stdout
    expect status.contains("config.h")
    for name in [".git", ".hg", ".svn"] { expect not status.contains(name) }
  })
}

test "an export needs a new folder, outside the project, with a clean name" {
  with_project(open_rules, open_files, () => {
    write_file("taken/mine", "mine")
    expect run_command("export policy app taken") == failed(1, "taken: it already exists")
    expect read_file("taken/mine") == "mine" and read_file("taken/log.h") is none
    expect run_command("export policy app app/out") == failed(1, "app/out is inside the project")
    expect run_command("export policy app from-acme/")
      == failed(1, `the name from-acme holds the term "Acme"`)
    expect run_command("export policy app x/y") == failed(3, "x/y: no such file or folder")
  })
}

test "whatever fails, the export is whole or absent" {
  with_project(open_rules, open_files, () => check_all_or_nothing("export policy app out"))
}

test "two commands at once act as if one ran after the other" {
  with_project(open_rules, open_files, () => {
    second = each("export policy app out", "preview policy app")
    check_concurrent("export policy app out", second, busy: ["busy"])
  })
}
