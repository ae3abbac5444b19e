import ./includes

fn term(text: Str) -> Term { Term.of(text) else panic("the term is blank") }

fn holds(bytes: [u8], text: Str) -> Bool { not find(bytes, [term(text)]).is_empty() }

test "a term is found in any letter case, and inside a word" {
  expect holds(each("acme", "ACME", "int getAcMeId();", "\u{212a}ACME_H"), each("Acme", "aCME"))
  expect holds("ÖSTERBANK", "Österbank")
  expect holds("STRASSE", "Straße") and holds("straße", "STRASSE")
  expect holds("ΟΔΟΣ", "οδος") and holds("οδοσ", "οδος")
  expect holds("IŞIK", "Işık") and holds("ışık", "IŞIK") and holds("ipek", "İPEK")
}

test "other words aren't taken for a term" {
  expect not holds(each("", "acm", "ac me", "ac\nme", "aecme"), "Acme")
  expect not holds("Mueller", "Müller")
  expect not holds(
    each("blue", "blue ", "heron blue", "blue or heron", "blue é heron"),
    "Blue Heron",
  )
  expect not holds("bluesheron", "Blue Heron") and not holds("c now", "C++ Now")
}

test "a term is found however its letters are stored" {
  expect holds("äcme", "Acme") and holds("market", "Mär")
  expect holds("Mu\u{308}ller", "MÜLLER") and holds("Müller", "MU\u{308}LLER")
  expect holds(each("ＡＣＭＥ", "ac\u{ad}me", "ac\u{200b}me"), "acme")
  expect holds("acme", "ac\u{200b}me")
}

test "a term is found in Latin-1, in UTF-16 and among binary data" {
  expect holds(['M', 0xdc, 'L', 'L', 'E', 'R'], "müller")
  expect holds([0xff, 0xfe, 'A', 0, 'c', 0, 'm', 0, 'e', 0], "acme")
  expect holds([0xff, 0xfe, 0x14, 0x04, 0x10, 0x04], "да")
  expect holds([0xff, 0x04, 0x14, 0x04, 0x10], "да")
  expect holds([0xd8, 0x01, 0xdc, 0x00], "\u{10428}")
  expect holds([0xe2, 'A', 'C', 'M', 'E', 0x80, 0], "acme")
}

test "a Western term is found in UTF-32" {
  expect holds("ACME".bytes.flat_map(byte => [byte, 0, 0, 0]), "acme")
}

test "a term is found in a name that's in Latin-1" {
  expect find_in_path(system.decode_file_name(['a', '/', 0xc4, 'X']), [term("äx")]).size == 1
}

test "each term is reported once, with its first line" {
  expect find("a\nGlobex ß\nacme globex", [term("Acme"), term("Initech"), term("globex")])
    == [Sighting { term: "Acme", line: 3 }, Sighting { term: "globex", line: 2 }]
}

expect find("a\rb\racme", [term("Acme")]) == [Sighting { term: "Acme", line: 3 }]

test "a term is on the same line as the include that holds it" (before: List<Filler>) {
  gap = joined(before)
  text = "{gap}{each("\n", "\r", "\r\n", "\n\r")}#include <{each("ACME", "ＡＣＭＥ")}>"
  expect find(text, [term("acme")])[0].line == includes.scan("a.c", text).includes[0].line
}

expect Term.of(each("", " ", "\t\u{c}\r\n", "\u{200b}")) is none

test "no bytes around a term hide it" (before: List<u8>, text: Text, after: List<u8>) {
  if Term.of(text) is none { return }
  for spelling in [copy text, unicode.upper(text), unicode.lower(text)] {
    expect holds(concat([before, " {spelling} ", after]), text)
  }
}

// What a writer, a formatter or a programmer may put between two words.
table Filler | text: Str {
  space      | " "
  tab        | "\t"
  no_break   | "\u{a0}"
  ogham      | "\u{1680}"
  next_line  | "\u{85}"
  separator  | "\u{2028}"
  unix_end   | "\n"
  dos_end    | "\r\n"
  slashes    | "//"
  star       | "*"
  hash       | "#"
  quote      | `"`
  backslash  | `\`
  underscore | "_"
  hyphen     | "-"
  plus       | "+"
  apostrophe | "’"
  dash       | "–"
  wide_comma | "，"
}

fn joined(fillers: [Filler]) -> Text { fillers.map(filler => filler.text).join("") }

table Part    | text: Str {
  plain       | "Blue"
  overlapping | "BlueBlue"
  accented    | "Héron"
  ampersand   | "&"
  dashed      | "-X-"
  dotted      | "Inc."
}

test "a phrase is found however its words are spaced, wrapped or run together" (
  first: Part,
  rest: List<(List<Filler>, Part)>,
) {
  var phrase = Text(first.text), written = Text(first.text)
  for (gap, part) in rest {
    phrase.add(" {part.text}")
    written.add("{joined(gap)}{part.text}")
  }

  text = "{first.text}x {unicode.upper(written)}"
  wide = text.chars.map(char => copy u16(Int(char)).le_bytes()[..]).join([])
  expect holds(text, phrase) and holds(wide, phrase)
}

test "a name is found whatever parts its words in the term, and whatever in the text" (
  before: List<Filler>,
  gaps: List<(Filler, List<Filler>, List<Filler>)>,
  after: List<Filler>,
) {
  var listed = "{joined(before)}O'Bri", written = "xOBRI"
  for at, (first, more, in_text) in gaps {
    word = ["é", "Co", "3", "华为"][at % 4]
    listed.add("{first.text}{joined(more)}{word}")
    written.add("{joined(in_text)}{unicode.upper(word)}")
  }

  listed.add(" n{joined(after)}")
  expect holds("{written}Nx", listed)
    and not find_in_path("{written}N.c", [term(listed)]).is_empty()
  expect not holds("{written}xN", listed)
}

test "punctuation, and no other visible character, may differ between a term and its text" {
  ranges = try unicode.category_ranges("P")
  for char in every_char().filter(unicode.is_punctuation_or_symbol) {
    code = Int(char)
    if code < 0x80 or ranges.chunks(2).any(range => range[0] <= code <= range[1]) {
      expect holds("Blue{char}Heron", "Blue Heron") and holds("C++{char}Now", "C++ Now")
      expect holds("Blue_Heron", "Blue{char}Heron") and holds("Yahoo", "{char}Yahoo{char}")
    } else if unicode.nfkd("{char}") == "{char}" {
      expect not holds("Blue{char}Heron", "Blue Heron")
      expect not holds("BlueHeron", "Blue{char}Heron")
    }
  }
}

test "a term needs its own punctuation just if it has fewer than five letters and digits" {
  letter = each("a", "7", "é", "e\u{301}", "한", "华", "Ｚ")
  count = each(2..=6)
  rest = letter.repeat(count - 1)
  expect holds("x-{rest}!", "X-{rest}!")
  for written in ["x{rest}!", "x_{rest}!", "x-{rest}"] {
    expect holds(written, "X-{rest}!") == (count >= 5)
  }
}

test "any of Unicode's spaces parts two words, in the term or in the text" {
  spaces = every_char().filter(char => char.is_space())
  for listed in spaces {
    expect holds("BlueHeron", "Blue{listed}Heron")
    for written in spaces { expect holds("Blue{written}Heron", "Blue{listed}Heron") }
  }
}

fn every_char() -> List<Char> {
  List.filled_by(0x110000, code => u32(code)).filter_map(Char.of)
}

fn check_spellings(accented: Str, plain: Str) {
  for listed in [accented, plain] {
    for written in [Text(accented), Text(plain), unicode.upper(plain), unicode.upper(listed)] {
      expect holds(written, listed)
    }
  }
}

test "no accent counts when it's part of its letter" {
  for char in every_char() {
    parts = unicode.nfd("{char}").char_list()
    if parts.size > 1 and parts[1..].all(part => 0x300 <= Int(part) <= 0x36f) {
      check_spellings("x{char}y", "x{parts[0]}y")
    }
  }
}

type Accent = u32 where 0x300 <= it <= 0x36f

test "no accent counts when it's stored apart" {
  for code in 0x300..=0x36f { check_spellings("Ac{try Char.of(u32(code))}me", "Acme") }
}

table Letter | text: Str {
  latin      | "a"
  sharp      | "ß"
  dotless    | "ı"
  greek      | "η"
  cyrillic   | "и"
  hangul     | "한"
  space      | " "
  hyphen     | "-"
}

test "a name is found whichever accents it has in the term, and whichever in the text" (
  letters: List<(Letter, List<Accent>, List<Accent>)>,
) {
  var listed = "x", written = "X"
  for (letter, in_term, in_text) in letters {
    listed.add(with_accents(letter.text, in_term))
    written.add(with_accents(unicode.upper(letter.text), in_text))
  }

  text = unicode.nfc("{written}Y")
  expect holds(text, "{listed}y") and not find_in_path(text, [term("{listed}y")]).is_empty()
}

fn with_accents(letter: Str, accents: [Accent]) -> Text {
  letter + accents.filter_map(Char.of).map(char => "{char}").join("")
}

test "an iota that's written below its letter is also found where it's spelled out" {
  expect holds(each("ΘΡΑΚΗ", "ΘΡΑΙΚΗ", "ΘΡΆΙΚΗ"), "Θρᾴκη")
  expect holds("Θρᾴκη", each("ΘΡΑΚΗ", "ΘΡΑΙΚΗ"))
}

test "a term of nothing but an accent is found just where that accent is" {
  expect holds("é", "\u{301}") and holds("a \u{301}", "´")
  expect not holds("a e ü", each("\u{301}", "´"))
}

test "spaces around a single word are part of the term" {
  expect holds("an ÄCME b", " Acme ") and not holds("acmes", " Acme ")
  expect holds("acme-\u{301}", "Acme \u{301}")
}

test "spaces around a long word count too, with or without the punctuation at its ends" {
  expect holds(each("a Yahoo b", "a (Yahoo!) b"), " (Yahoo!) ")
  expect not holds(each("yahoos ", " yahoos", "myyahoo "), each(" Yahoo ", " (Yahoo!) "))
  expect holds("myRollsRoyces", " Rolls-Royce ")
}

test "a space behind an invisible character counts only where a term keeps its punctuation" {
  expect holds("myyahoo", "\u{200b} Yahoo")
  expect holds("my at&t", "\u{200b} AT&T") and not holds("myat&t", "\u{200b} AT&T")
}
