import ./fixtures { survey_of }

test "each rule that has no effect gets a warning" {
  (rule, warning) = each(
    ("", ""),
    ("owner client src/secert", "line 2: src/secert matches no file"),
    ("owner us **", "line 1: src is overridden by a later owner rule"),
    ("permit Us", "Us is permitted, but is in no owner rule"),
    ("share lib", "line 2: lib matches no file"),
    ("checked src *.png", "line 2: *.png matches no file"),
    ("checked b.png\nstand-in b.png c.png", "the stand-in for b.png replaces no file"),
    ("stand-in src/b.c b.c", "the stand-in for src/b.c replaces no file"),
    ("notice n.txt *.c *.cpp", "line 2: *.cpp matches no file"),
    ("move sr lib", "the project has no sr"),
    ("search . include", "the project has no include"),
  )
  rules = "owner us src\n{rule}\nterm acme\npermit us\nshare src"
  files = [("src/a.c", ""), ("policy/b.c", ""), ("policy/n.txt", "text")]
  expect survey_of(rules, files).warnings.join("\n") == warning
}

expect survey_of("", []).warnings.join("\n") == "no confidential terms are listed"

test "a rewording is idle unless it matches where rewording looks in a file that's read" {
  rules = """
    owner us src
    owner client src/private
    permit us
    term Acme
    public stdio.h
    share src/a.c
    stand-in src/old.h new.h
    move src/b.h moved.h
    reword longest x
    """
  files = [
    ("src/a.c", "#include <stdio.h>\n#include <gone.h>\n#include \"b.h\"\nlongest ACME"),
    ("src/b.h", "#include \"old.h\"\n#include \"private/key.h\"\n#embed \"logo.png\""),
    ("src/old.h", "replaced"),
    ("policy/new.h", "supplied"),
    ("src/private/key.h", "secret"),
    ("src/logo.png", "\0pixels"),
    ("src/spare.h", "unneeded"),
  ]
  matching = ["ACME", "long", "est", "embed", "supplied", "old", "moved", "logo", "src"]
  idle = ["acme", "stdio", "gone", "replaced", "new", "key", "secret", "pixels", "spare", "src/a"]
  lines = (idle[..] + matching).map(from => "reword {from} x").join("\n")
  expect survey_of("{rules}\n{lines}", files).warnings == List.filled_by(idle.size, at => {
    "line {10 + at}: '{idle[at]}' matches nothing that can be reworded"
  })
}
