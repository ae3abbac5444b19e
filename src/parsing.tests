import ./fixtures { policy_of }

test "rules are read with any line ending, comments and quotes" {
  text = ["\u{feff}# note", "term Acme \"Blue Heron\" # names", "", "share a", "search . ./inc/"]
  policy = policy_of(text.join(each("\n", "\r\n", "\r")))
  expect policy.terms.map(term => term.text).join("|") == "Acme|Blue Heron"
  expect policy.wants("a/b.c") and not policy.wants("b.c")
  expect policy.search_folders.join("|") == "|inc"
}

test "a mistake is refused with its line" {
  mistake = each(
    "terms Acme",
    "term",
    "owner us",
    "share !a",
    "share [",
    "owner us [",
    "public !a",
    "checked",
    "checked !a",
    "search ../a",
    "notice a",
    "notice a [",
    "notice ../a b",
    "notice . b",
    "term \"a",
  )
  expect policy_of("share a\r\n\r\n{mistake}") fails BadRule { line: 3, .. }
}

test "a stand-in names two files, and a path has only one" {
  expect policy_of("stand-in ./a.h quiet/a.h").stand_ins.get("a.h") == "quiet/a.h"
  mistake = each("b.h", "b.h c.h d.h", "b.h ../c.h", ". c.h", "./a.h c.h")
  expect policy_of("stand-in a.h b.h\nstand-in {mistake}") fails BadRule { line: 2, .. }
}

test "a move stays inside the tree, and a path has only one" {
  expect policy_of("move a b\nmove {each("a/ c", "c ../d", "c /d", "c")}") fails BadRule {
    line: 2,
    ..,
  }
}

test "a rewording needs an OLD of its own, and may have an empty NEW" {
  policy = policy_of("reword a \"\"\nreword A \" b\"\nreword ab a")
  expect policy.rewordings.rules.map(rule => "{rule.from}>{rule.to}").join("|") == "a>|A> b|ab>a"
  mistake = each("a c", "a b", `"a" c`, `"" c`, "c", "c d e")
  expect policy_of("reword a b\nreword {mistake}") fails BadRule { line: 2, .. }
}

test "a rewording can't put in a term, however it's spelled and wherever it's listed" {
  rule = "reword x {each("my_ACME_ltd", "Acmé", "BlueHeron")}"
  listed = `term Acme "Blue Heron"`
  expect policy_of("{listed}\n{rule}") fails BadRule { line: 2, .. }
  expect policy_of("{rule}\n{listed}") fails BadRule { line: 1, .. }
}

test "a term that probably isn't what was meant is refused" {
  term = each(
    "Acme, Globex",
    "Acme,Globex",
    "Acme;Globex",
    "'Acme'",
    "“Blue Heron”",
    "Acme*",
    "a #b",
    `""`,
  )
  expect policy_of("term {term}") fails BadRule { line: 1, .. }
  expect policy_of(`term O'Brien acme.example "C++Now!"`).terms.size == 3
}

test "outside double quotes, a term may hold only the marks that names have, and none at an end" {
  marks = List
    .filled_by(0x110000, code => u32(code))
    .filter_map(Char.of)
    .filter(char => char != '"' and unicode.is_punctuation_or_symbol(char))
  expect marks.filter(mark => is_one_term("Acme{mark}Globex")).map(mark => "{mark}").join(" ")
    == "& ' - . @ _ ’"
  expect not marks.any(mark => is_one_term("{mark}Acme") or is_one_term("Acme{mark}"))
  expect marks.all(mark => is_one_term("\"Acme{mark}Globex\""))
}

fn is_one_term(written: Str) -> Bool {
  policy = policy_of("term {written}") catch BadRule(_) { return false }
  policy.terms.size == 1
}

test "any text is read or refused" (text: Text) {
  _ = policy_of(text) catch BadRule(_) { return }
}

expect policy_of(`share "#a#"`).wants("#a#")

test "a note after any rule changes nothing, or is refused" (note: Text) {
  rule = "{each(Keyword.all).word} a b"
  plain = policy_of(rule)
  noted = policy_of("{rule} #{note.replace("\n", " ").replace("\r", " ")}") catch BadRule(_) {
    return
  }

  expect meaning_of(noted) == meaning_of(plain)
}

test "any note after // on an owner or a permit rule is refused" (note: Text) {
  rule = "{each("owner a b", "permit a")} //{note}"
  expect policy_of(rule) fails BadRule { line: 1, .. }
}

test "// may be in double quotes, inside a word, or in another kind of rule" {
  expect policy_of(`permit "//" a//b`).permitted.join(" ") == "// a//b"
  expect policy_of("reword // /*").rewordings.rules[0].from == "//"
  expect policy_of(each("owner //us a", "owner us //", "permit //")) fails BadRule { line: 1, .. }
}

fn meaning_of(policy: Policy) -> List<Text> {
  patterns =
    policy.ownerships.map(rule => rule.pattern) + policy.wanted + policy.checked + policy.public
  patterns.map(pattern => pattern.text)
    + policy.terms.map(term => term.text)
    + policy.permitted
    + policy.search_folders
    + policy.stand_ins.keys()
    + policy.moves.keys()
    + policy.rewordings.rules.flat_map(rule => [rule.from, rule.to])
    + policy.notices.flat_map(
      rule => [rule.notice.file] + rule.patterns.map(pattern => pattern.text)
    )
}
