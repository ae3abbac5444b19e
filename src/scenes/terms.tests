// The `term` rule: how terms are listed, and which spellings are found.
import server/scenarios { read_file, run_command, write_file }
import ../main { all_ours, failed, printed, sample_files, sample_rules, with_project }

with scenarios

test "a phrase that's wrapped in a comment keeps its file from leaving" {
  rules = """
    {sample_rules}
    term "Blue Heron"
    """
  with_project(rules, sample_files, () => {
    write_file("app/src/bird.c", "/*\n * Written for Blue\n * Heron.\n */\n")
    expect run_command("why policy app src/bird.c")
      == printed(`src/bird.c is blocked ("Blue Heron" is on line 2).`)
    expect run_command("export policy app out").exit_code == 0
    expect read_file("out/src/bird.c") is none
  })
}

test "a term is found with its words run together, and with or without its accents" {
  rules = """
    {all_ours}
    term "Red Hat" "Blue Heron Bank" Société Αθήνα Muller
    """
  files = [
    ("app/a.c", "int a;\n// name@redhat.com\n"),
    ("app/b.c", "class BlueHeron_Bank;\n"),
    ("app/c.c", "// SOCIETE\n"),
    ("app/d.c", "\n\n// ΑΘΗΝΑ\n"),
    ("app/e.c", "// Müller\n"),
    ("app/f.c", "// red chat, blue heron, society, Mueller\n"),
    ("app/redhat.c", "int r;\n"),
  ]
  with_project(rules, files, () => {
    expect run_command("status policy app") == printed("""
      blocked  a.c       "Red Hat" is on line 2
      blocked  b.c       "Blue Heron Bank" is on line 1
      blocked  c.c       "Société" is on line 1
      blocked  d.c       "Αθήνα" is on line 3
      blocked  e.c       "Muller" is on line 1
      ready    f.c
      blocked  redhat.c  "Red Hat" is in its exported path
      1 of 7 wanted files can leave.
      """)
    expect run_command("export policy app societe")
      == failed(1, `the name societe holds the term "Société"`)
  })
}

test "a name that's listed with its punctuation is found with any other, or none" {
  rules = """
    {all_ours}
    term "Coca-Cola Company" "Globex, Inc." Rolls-Royce O'Brien
    """
  files = [
    ("app/a.h", "#define COCA_COLA_COMPANY_H\n"),
    ("app/b.c", "int b;\n// Globex Inc\n"),
    ("app/c.c", "// a@rollsroyce.com\n"),
    ("app/d.c", "// O’Brien\n"),
    ("app/e.c", "// coca cola, Globex, rolls of Royce, Brien\n"),
    ("app/rolls_royce.c", "int r;\n"),
  ]
  with_project(rules, files, () => {
    expect run_command("status policy app") == printed("""
      blocked  a.h            "Coca-Cola Company" is on line 1
      blocked  b.c            "Globex, Inc." is on line 2
      blocked  c.c            "Rolls-Royce" is on line 1
      blocked  d.c            "O'Brien" is on line 1
      ready    e.c
      blocked  rolls_royce.c  "Rolls-Royce" is in its exported path
      1 of 6 wanted files can leave.
      """)
  })
}

test "only a short term needs its own punctuation" {
  rules = """
    {all_ours}
    term AT&T "C++ Now" "Yahoo!" "Blue Heron" D’Arcy
    """
  files = [
    ("app/a.c", "// at the attribute, c now\n"),
    ("app/b.c", "// at&t\n"),
    ("app/c.c", "// yahoo.example\n"),
    ("app/d.c", "// Blue–Heron\n"),
    ("app/e.c", "// D'ARCY\n"),
    ("app/f.c", "// C++Now\n"),
  ]
  with_project(rules, files, () => {
    expect run_command("status policy app") == printed("""
      ready    a.c
      blocked  b.c  "AT&T" is on line 1
      blocked  c.c  "Yahoo!" is on line 1
      blocked  d.c  "Blue Heron" is on line 1
      blocked  e.c  "D’Arcy" is on line 1
      blocked  f.c  "C++ Now" is on line 1
      1 of 6 wanted files can leave.
      """)
  })
}

test "spaces count around a single word, and not around several" {
  rules = """
    {all_ours}
    term " Yahoo! " " Rolls-Royce " " Acme " E.ON
    """
  files = [
    ("app/a.c", "// a Yahoo b\n"),
    ("app/b.c", "// a YAHOO! b\n"),
    ("app/c.c", "// yahoos, acmes and an eon\n"),
    ("app/d.c", "int myRollsRoyces;\n"),
    ("app/e.c", "// an ÄCME b\n"),
    ("app/f.c", "phone.online();\n"),
  ]
  with_project(rules, files, () => {
    expect run_command("status policy app") == printed("""
      blocked  a.c  " Yahoo! " is on line 1
      blocked  b.c  " Yahoo! " is on line 1
      ready    c.c
      blocked  d.c  " Rolls-Royce " is on line 1
      blocked  e.c  " Acme " is on line 1
      blocked  f.c  "E.ON" is on line 1
      1 of 6 wanted files can leave.
      """)
  })
}

test "two terms with a mark between them are a bad rule" {
  pair = each("华为，中兴", "华为、中兴", "华为；中兴", "Acme/Globex", "Initech|Hooli")
  files = [("app/a.c", "// 华为\n"), ("app/b.c", "// 中兴\n")]
  with_project("{all_ours}\nterm {pair}", files, () => {
    result = run_command("export policy app out")
    expect result.exit_code == 2 and result.stdout == ""
    expect result.stderr.starts_with("shareable: rules.txt:4: remove the punctuation from {pair}")
    expect read_file("out/a.c") is none
  })
}
