// A licence notice, and where it goes in a file.
import ./source { line_ends }

const utf8_mark = "\u{feff}"

// `file` is where it was read from, in the policy's folder.
pub type Notice { pub readonly file: Text, pub readonly text: Text }

pub table Flaw | message: Str {
  empty        | "is empty"
  not_text     | "isn't UTF-8 text"
}

// The file's own byte-order mark is left out, since it would land in the middle of other files.
pub fn Notice.of(file: Str, bytes: [u8]) -> Notice {
  text = (bytes.utf8() else fail Flaw.not_text).trim_prefix(utf8_mark)
  if text.has(0) { fail Flaw.not_text }
  if text == "" { fail Flaw.empty }
  Notice { file, text: if text.ends_with("\n") { text } else { "{text}\n" } }
}

// The notice that a file gained, and the lines of the export that it takes up.
pub data Added { file: Text, first_line: Int, line_count: Int }

// Returns the number that a line had before, or none if it's the notice's.
pub fn Added.line_before(self, line: Int) -> Int? {
  if line < @first_line { return line }
  if line < @first_line + @line_count { none } else { line - @line_count }
}

// Returns none if the file has the notice already.
pub fn Notice.add_to(self, edit bytes: List<u8>) -> Added? {
  top = find_top(bytes)
  if bytes[top.at..].starts_with(@text) { return none }

  var line_count = @text.count("\n") + @text.count("\r") - @text.count("\r\n")

  // A lone CR and the LF after it make one line ending.
  if bytes[..top.at].ends_with("\r") and @text.starts_with("\n") { line_count -= 1 }

  ending = if top.lacks_ending { "\n" } else { "" }
  bytes = concat([bytes[..top.at], ending, @text, bytes[top.at..]])
  Added { file: @file, first_line: top.line, line_count }
}

// Where a notice goes: after any byte-order mark, and any #! line.
data Top { at: Size, line: Int, lacks_ending: Bool = false }

fn find_top(bytes: [u8]) -> Top {
  start = if bytes.starts_with(utf8_mark) { utf8_mark.size } else { 0 }
  if not bytes[start..].starts_with("#!") { return Top { at: start, line: 1 } }

  end = bytes.find_in(line_ends) else return Top { at: bytes.size, line: 2, lacks_ending: true }
  Top { at: if bytes[end..].starts_with("\r\n") { end + 2 } else { end + 1 }, line: 2 }
}
