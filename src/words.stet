// Splits a line of a rules file into words.
import unicode

pub data Word { text: Text, is_quoted: Bool = false }
pub data BadQuotes {}

// Double quotes go around a whole word, and a # that stands alone begins a comment. There are no
// escapes, so that an apostrophe or a backslash can't silently change a term.
pub fn split(line: Str) -> List<Word> {
  var words = List<Word>(), rest = unicode.trim(line)
  if rest.starts_with("#") { return words }

  while rest != "" {
    if rest.strip_prefix(`"`) is some(quoted) {
      (text, some(after)) = quoted.cut('"') else fail BadQuotes {}
      if split_at_space(after).0 != "" { fail BadQuotes {} }
      words.push(Word { text, is_quoted: true })
      rest = unicode.trim(after)
    } else {
      (text, after) = split_at_space(rest)
      if text == "#" { break }
      if text.has('"') { fail BadQuotes {} }
      words.push(Word { text })
      rest = unicode.trim(after)
    }
  }

  words
}

fn split_at_space(text: Str) -> (Str, Str) {
  unicode.split_prefix_where(text, char => not char.is_space())
}

expect split(`  term O'Brien "Acme # Corp"  # the client`) == [
  Word { text: "term" },
  Word { text: "O'Brien" },
  Word { text: "Acme # Corp", is_quoted: true },
]

expect split("a\u{a0}b\tC#").map(word => word.text).join("|") == "a|b|C#"
expect split(each("", " ", "#note", " # note")).is_empty()
expect split(each(`"a`, `a"b"`, `"a"b`)) fails BadQuotes {}
