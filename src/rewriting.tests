// Rewords odd texts by odd rules, and checks what leaves against the original and the preview.
import ./export { Export }
import ./fixtures { reword_lines, slowly_reworded, survey_of }
import ./reports
import ./terms

table Piece       | text: Str {
  ours            | `#include "acme.h"`
  public          | "#import <time.h>"
  private         | `#include "key.h"`
  name            | `"acme.h"`
  term            | "acme"
  accented        | "é"
  comment         | "//"
  close           | " */"
  hash            | "#"
  blank           | " "
  tab             | "\t"
  line_feed       | "\n"
  carriage_return | "\r"
}

table Phrase | text: Str {
  acme       | "acme"
  ac         | "ac"
  me         | "me"
  accented   | "é"
  comment    | "//"
  close      | "*/"
  hash       | "#"
  include    | "include"
  other_word | "import"
  backslash  | `\`
  blank      | " "
  bracket    | " <"
  key        | "key"
}

const fixed_rules = """
  owner us a.c acme.h
  permit us
  term acme
  share a.c
  public time.h
  move acme.h 1.h
  """

// The term can't be a NEW, so a rule that draws it for one removes its OLD.
fn rules_of(drawn: [(Phrase, Phrase)]) -> Map<Text, Text> {
  Map.of(drawn, ((from, to)) => (Text(from.text), Text(if to is :acme { "" } else { to.text })))
}

// Returns the text as it should leave, with `our_name` for each include of acme.h.
fn expected_text(rules: Map<Text, Text>, text: Str, our_name: Str) -> Text {
  var expected = "", done = 0
  for include in includes.scan("a.c", text).includes {
    name = text[include.start..include.end]
    expected.add(slowly_reworded(rules, text[done..include.start]))
    expected.add(if name == `"acme.h"` { our_name } else { name })
    done = include.end
  }

  expected + slowly_reworded(rules, text[done..])
}

// Each line can be taken by itself, since no piece opens a comment or has a backslash.
fn expected_notes(rules: Map<Text, Text>, text: Str) -> List<Text> {
  var notes = List<Text>()
  for at, line in text.replace("\r\n", "\n").replace("\r", "\n").lines() {
    for name in names_in(line) {
      if name == `"acme.h"` { notes.push("line {at + 1}: {name} becomes \"1.h\"") }
    }

    if expected_text(rules, line, `"acme.h"`) == line { continue }
    shown = expected_text(rules, line, `"1.h"`).words().list().join(" ")
    notes.push("line {at + 1} {if shown == "" { "is now blank" } else { "now reads: {shown}" }}")
  }

  notes
}

fn names_in(text: Str) -> List<Text> {
  includes.scan("a.c", text).includes.map(include => include.name.written())
}

fn check(pieces: [Piece], rules: Map<Text, Text>) {
  text = pieces.map(piece => piece.text).join("")
  files = [("a.c", text[..]), ("acme.h", ""), ("key.h", "")]
  survey = survey_of("{fixed_rules}\n{reword_lines(rules)}", files)
  expected = expected_text(rules, text, `"1.h"`)
  is_sound = includes.scan("a.c", text).unclear_lines.is_empty()
    and includes.scan("a.c", expected).unclear_lines.is_empty()
    and names_in(expected) == names_in(text).map(name => name.replace("acme", "1"))
    and names_in(expected).all(name => name is `"1.h"` | "<time.h>")
    and not has_swapped_include(rules, text)
    and terms.find(expected, survey.policy.terms).is_empty()
  expect survey.leaves[0] == is_sound
  if not is_sound { return }

  export = Export.of(survey)
  expect export.files.all(at => export.survey.file(at).path != "key.h")
  expect export.survey.file(0).contents.bytes == expected.bytes
  listing = reports.listing(export)
  expect listing.lines().map(line => Text(line.trim())).filter(line => line.starts_with("line "))
    == expected_notes(rules, text)
}

// One include may go and another of the same name appear. Marking the names tells them apart.
fn has_swapped_include(rules: Map<Text, Text>, text: Str) -> Bool {
  var marked = Text(text)
  for include in reverse includes.scan("a.c", text).includes {
    marked.insert(include.start + 1, "1")
  }

  names_in(expected_text(rules, marked, "")) != names_in(marked)
}

test "a reworded file leaves with a note on each changed line, or has a reason to stay" (
  pieces: List<Piece>,
  drawn: List<(Phrase, Phrase)>,
) {
  check(pieces, rules_of(drawn))
}

test "any three pieces can come before an include, under a rule that removes a phrase" {
  first = each(Piece.all)
  for second in Piece.all {
    for third in Piece.all {
      for phrase in [Phrase.acme, :comment, :hash, :accented] {
        check([first, second, third, :ours], rules_of([(phrase, :acme)]))
      }
    }
  }
}
