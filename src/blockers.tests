import ./fixtures { survey_of }

// Every file at the top is wanted, and those whose names begin with p are private.
fn ranked(files: [(Str, Str)]) -> Text {
  survey = survey_of("owner us **\nowner client p*\npermit us\nterm acme\nsearch .\nshare *", files)
  ranking(survey)
    .map(rank => "{survey.items[rank.blocker].name()} {rank.releases}/{rank.holds}")
    .join(", ")
}

test "a file that's reached by two routes counts once" {
  files = [
    ("a", "#include <b>\n#include <c>"),
    ("b", "#include <p>"),
    ("c", "#include <p>"),
    ("p", ""),
  ]
  expect ranked(files) == "p 3/3"
}

test "what lies behind a blocker doesn't hold back the files before it" {
  expect ranked([("a", "#include <b>"), ("b", "#include <p>\nacme"), ("p", "")]) == "b 1/1, p 0/1"
}

test "a blocker in a cycle doesn't hold itself back" {
  expect ranked([("a", "#include <b>"), ("b", "#include <a>\n#include <b>\nacme")]) == "b 1/1"
}

test "releasing one file ranks above sharing in holding two" {
  both = "#include <p2>\n#include <p1>"
  files = [("a", both), ("b", both), ("c", "#include <p3>"), ("p1", ""), ("p2", ""), ("p3", "")]
  expect ranked(files) == "p3 1/1, p1 0/2, p2 0/2"
}

test "replacing a blocker releases nothing if its notice would block the stand-in" {
  (notice, releases) = each(("// MIT", 1), ("// acme", 0), ("#include <gone.h>", 0))
  files = [("a", `#include "p"`), ("p", ""), ("policy/n", notice)]
  survey = survey_of("owner us a\npermit us\nterm acme\nshare a\nnotice n p", files)
  expect ranking(survey) == [Rank { blocker: 1, releases, holds: 1 }]
}
