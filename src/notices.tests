import ./export { Export }
import ./fixtures { survey_of }
import ./includes
import ./parsing { BadRule }
import ./reports

test "a notice is its file's text, with a line feed at its end" {
  expect Notice.of("n", each("// a", "// a\n", "\u{feff}// a")).text == "// a\n"
  expect Notice.of("n", each(" a\n\r", " a\n\r\n")).text == " a\n\r\n"
  expect Notice.of("n", "\n").text == "\n"
}

expect Notice.of("n", each("", "\u{feff}")) fails Flaw.empty
expect Notice.of("n", ['a', each(0, 0xe9)]) fails Flaw.not_text
expect Notice.of("n", each(`# a \`, "a\n\\ \t\r\n", "\\\r", "// ??/")) fails Flaw.spliced
expect Notice.of("n", each("/*", "/*/\n", "\u{feff}/* a * /")) fails Flaw.unclosed

test "no other backslash or open comment is refused" {
  text = each("// a \\\n b\n", "// a \\\n\n", "/**/\n", " /* a\n", "/* a */ /* b\n", "<!-- a\n")
  expect Notice.of("n", text).text == text
}

test "a notice goes after a byte-order mark and a #! line, unless it's there already" {
  (before, after) = each(
    ("", "N\n"),
    ("a", "N\na"),
    ("N\na", "N\na"),
    ("N", "N\nN"),
    ("N\r\n", "N\nN\r\n"),
    ("a\nN\n", "N\na\nN\n"),
    (" #!sh\n", "N\n #!sh\n"),
    ("\n#!sh\n", "N\n\n#!sh\n"),
    ("#!", "#!\nN\n"),
    ("#!sh\n#!a", "#!sh\nN\n#!a"),
    ("#!sh\r\na", "#!sh\r\nN\na"),
    ("#!sh\ra\n", "#!sh\rN\na\n"),
    ("#!sh\nN\na", "#!sh\nN\na"),
  )
  mark = each("", "\u{feff}")
  var bytes = concat([mark, before])
  added = Notice.of("n", "N").add_to(edit bytes)
  expect bytes == concat([mark, after])
  expect (added is none) == (before == after)
}

// What a file and its notice are made of. The rules reword `erased` to nothing.
table Piece       | text: Str {
  mark            | "\u{feff}"
  shebang         | "#!"
  line_feed       | "\n"
  carriage_return | "\r"
  erased          | "~"
  term            | "acme"
  ours            | `#include "b.h"`
  public          | "#include <time.h>"
  prose           | "# import it"
  open            | "# /*"
  close           | "*/"
  spliced_star    | `*\`
  slash           | "/"
}

const rules = """
  owner us *
  permit us
  term acme
  share a.c
  public time.h
  move b.h lib/
  reword ~ ""
  """

fn slowly_noticed(written: Str, text: Str) -> Text {
  notice = "{written.trim_suffix("\n")}\n"
  rest = text.trim_prefix("\u{feff}")
  mark = text[..text.size - rest.size]
  var kept = "", ending = ""
  if rest.starts_with("#!") {
    line = Text(rest.replace("\r", "\n").lines()[0])
    ended = ["{line}\r\n", "{line}\n", "{line}\r"].first_where(whole => rest.starts_with(whole))
    kept = ended else line
    if ended is none { ending = "\n" }
  }

  if rest.starts_with("{kept}{notice}") { return text }
  "{mark}{kept}{ending}{notice}{rest[kept.size..]}"
}

fn without_public(text: Str) -> List<Text> {
  names = includes.scan("a.c", text).includes.map(include => include.name.text)
  names.filter(name => name != "time.h")
}

// Compares a run that has the notice rule with one that doesn't.
fn check(in_notice: [Piece], in_file: [Piece]) {
  notice = in_notice.map(piece => piece.text).join("")
  text = in_file.map(piece => piece.text).join("")
  stored = "\u{feff}{notice}"
  files = [("a.c", text[..]), ("b.h", ""), ("policy/n", stored[..])]
  unended = notice.replace("\r\n", "\n").replace("\r", "\n").trim_suffix("\n")
  is_open = notice.strip_prefix("/*") is some(rest) and not rest.contains("*/")
  if unended.ends_with(`\`) or is_open {
    expect survey_of("{rules}\nnotice n a.c", files) fails BadRule { .. }
    return
  }

  plain = survey_of(rules, files).file(0)
  survey = survey_of("{rules}\nnotice n a.c", files)
  body = plain.contents.bytes.utf8_lossy()
  expected = slowly_noticed(notice, body)
  expect survey.file(0).contents.bytes == expected.bytes

  is_inert = in_notice.all(piece => piece is :mark | :line_feed | :carriage_return | :erased)
  if is_inert and not in_file.has(:spliced_star) { expect survey.file(0).faults == plain.faults }
  if not survey.leaves[0] { return }

  expect plain.faults.is_empty() and not expected.contains("acme")
  expect without_public(expected) == without_public(body)
  expect reports.listing(Export.of(survey)).contains("notice added from n\n") == (expected != body)
}

test "an odd file gains an odd notice as the model says, and lets nothing out" (
  first: Piece,
  more: List<Piece>,
  in_file: List<Piece>,
) {
  check([first] + more, in_file)
}

test "lines keep their numbers after any first line and any blank notice" {
  blanks = [Piece.line_feed, :carriage_return, :erased]
  first = each(Piece.mark, :shebang, :erased)
  last = each(Piece.term, :ours)
  in_notice = [each(blanks), each(blanks)]
  for second in [Piece.shebang, :line_feed, :carriage_return] {
    for third in blanks {
      for fourth in blanks { check(in_notice, [first, second, third, fourth, last]) }
    }
  }
}
