// How text is divided into lines. Wherever it comes from, a line ends in LF, CR LF or a lone CR.

pub const line_ends = ascii_set("\r\n")

// Returns the lines without their endings. The last is empty if the text ends with one.
pub fn split(text: Str) -> List<Str> {
  var all = List<Str>(), rest = text
  loop {
    end = rest.bytes.find_in_or_end(line_ends)
    all.push(rest[..end])
    next = after_ending(rest, end) else return all
    rest = rest[next..]
  }
}

pub fn count_endings(text: Str) -> Int { text.count("\n") + text.count("\r") - text.count("\r\n") }

// Returns the number of the line that a position is on, counting from 1.
pub fn number_at(text: Str, at: Int) -> Int { 1 + count_endings(text[..at]) }

// Returns the position after a line ending, if one begins at `at`.
pub fn after_ending(bytes: [u8], at: Size) -> Size? {
  if bytes[at..].starts_with("\r\n") { return at + 2 }
  if line_ends.has(try bytes.get(at)) { at + 1 } else { none }
}

test "each kind of ending ends one line" {
  ending = each("\n", "\r\n", "\r")
  text = "a{ending}{ending}b"
  expect split(text).join("|") == "a||b"
  expect count_endings(text) == 2 and number_at(text, text.size - 1) == 3
  expect after_ending(text, 0) is none and after_ending(text, 1) == 1 + ending.size
}

expect count_endings("\n\r") == 2
