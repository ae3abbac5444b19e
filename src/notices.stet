// A licence notice: where it goes in a file, and what it may not do there.
import ./encodings { is_legible, utf8_mark }
import ./faults { Fault }
import ./includes { Name, Scan }
import ./lines { line_ends }
import ./source { ends_in_splice }

// `file` is where it was read from, in the policy's folder.
pub type Notice { pub readonly file: Text, pub readonly text: Text }
  claim @text.bytes.last() == '\n' and not @text.bytes.has(0)

pub table Flaw | message: Str {
  empty        | "is empty"
  not_text     | "isn't UTF-8 text"
  spliced      | "ends in a backslash, which would join it to the line below"
  unclosed     | "begins with /* and has no */ after that"
}

// The file's own byte-order mark is left out, since it would land in the middle of other files.
pub fn Notice.of(file: Str, bytes: [u8]) -> Notice {
  spec written = bytes[mark_size(bytes)..]
  claim succeeds
    == (is_utf8(bytes)
      and not bytes.has(0)
      and not written.is_empty()
      and not ends_in_splice(written)
      and not is_unclosed(written))
  claim if succeeds {
    result.file == file
      and result.text.bytes == if written.last() == '\n' { written } else { written + ['\n'] }
  }

  text = (bytes.utf8() else fail Flaw.not_text).trim_prefix(utf8_mark)
  if text.has(0) { fail Flaw.not_text }
  if text == "" { fail Flaw.empty }
  if ends_in_splice(text) { fail Flaw.spliced }
  if is_unclosed(text) { fail Flaw.unclosed }
  Notice { file, text: if text.ends_with("\n") { text } else { "{text}\n" } }
}

fn is_unclosed(text: [u8]) -> Bool { text.starts_with("/*") and not text[2..].contains("*/") }

// The notice that a file gained, and the lines of the export that it takes up.
pub data Added { file: Text, first_line: Int, line_count: Int }

// Returns the number that a line had before, or none if it's the notice's.
pub fn Added.line_before(self, line: Int) -> Int? {
  if line < @first_line { return line }
  if line < @first_line + @line_count { none } else { line - @line_count }
}

// The file with the notice at its top. It's as it was if the notice is there already.
pub spec fn noticed(notice: [u8], bytes: [u8]) -> [u8] {
  at = top_of(bytes) else return bytes + ['\n'] + notice
  if notice.is_prefix_of(bytes[at..]) { bytes } else { bytes[..at] + notice + bytes[at..] }
}

// The place after any byte-order mark and any #! line, or none if that line has no ending.
spec fn top_of(bytes: [u8]) -> Int? {
  if not "#!".bytes.is_prefix_of(bytes[mark_size(bytes)..]) { return mark_size(bytes) }
  end = try bytes.find_where(byte => byte is '\r' | '\n')
  if bytes[end] == '\r' and bytes.get(end + 1) == '\n' { end + 2 } else { end + 1 }
}

spec fn mark_size(bytes: [u8]) -> Int {
  if bytes is [0xef, 0xbb, 0xbf, ..] { 3 } else { 0 }
}

// No file goes without its notice, or loses what tells other programs how to read it.
pub proof fn does_no_harm(notice: [u8], bytes: [u8]) {
  spec after = noticed(notice, bytes)
  claim after.contains(notice)
  claim if utf8_mark.bytes.is_prefix_of(bytes) { utf8_mark.bytes.is_prefix_of(after) }
  claim if "#!".bytes.is_prefix_of(bytes) { first_line(after) == first_line(bytes) }
}

spec fn first_line(bytes: [u8]) -> [u8] {
  bytes[..bytes.find_where(byte => byte is '\r' | '\n') else bytes.size]
}

// A notice goes between two characters, so a text file is still one with it.
proof fn stays_legible(notice: [u8], bytes: [u8]) {
  require is_legible(notice) and is_legible(bytes)
  claim is_legible(noticed(notice, bytes))

  if top_of(bytes) is some(at) {
    // Both parts of the file are UTF-8, and so is what joining them around the notice makes.
    utf8_chars_cut(bytes, at)
    utf8_join(bytes[..at], notice)
    utf8_join(bytes[..at] + notice, bytes[at..])
  } else {
    // The whole file is a #! line, which gains an ending.
    utf8_join(bytes, ['\n'])
    utf8_join(bytes + ['\n'], notice)
  }
}

// Adds the notice, and a fault if that harms the file's includes. Returns none if the file has the
// notice already.
pub fn Notice.add_to_file(
  self,
  path: Str,
  edit bytes: List<u8>,
  edit faults: List<Fault>,
  is_public: fn(Str) -> Bool,
) -> Added? {
  claim faults.size >= old faults.size
  claim was_added(self, old bytes, bytes, result)
  claim if is_legible(old bytes) { is_legible(bytes) } by { stays_legible(@text.bytes, old bytes) }

  before = includes.scan(path, bytes)
  added = try @add_to(edit bytes)
  after = includes.scan(path, bytes)
  if include_fault(before, after, added, is_public) is some(fault) { faults.push(fault) }
  added
}

spec fn was_added(notice: Notice, before: [u8], after: [u8], added: Added?) -> Bool {
  after == noticed(notice.text.bytes, before)
    and if after == before { added is none } else { added?.file == notice.file }
}

// A notice may add public includes, and no others. Whole files are compared, since a comment can
// run from a notice into the file, and "# include this" is only a comment in a script.
fn include_fault(before: Scan, after: Scan, added: Added, is_public: fn(Str) -> Bool) -> Fault? {
  var own = List<(Int, Name)>()
  for include in after.includes {
    if added.line_before(include.line) is some(line) {
      own.push((line, include.name))
    } else if not is_public(include.name.text) {
      return :include_in_notice(include.name)
    }
  }

  is_unaltered = own == before.includes.map(include => (include.line, include.name))
    and after.unclear_lines.map(line => added.line_before(line))
      == before.unclear_lines.map(line => some(line))
  if is_unaltered { none } else { :unclear_notice }
}

fn Notice.add_to(self, edit bytes: List<u8>) -> Added? {
  claim was_added(self, old bytes, bytes, result)

  top = find_top(bytes)
  if bytes[top.at..].starts_with(@text) { return none }

  var line_count = lines.count_endings(@text)

  // A lone CR and the LF after it make one line ending.
  if bytes[..top.at].ends_with("\r") and @text.starts_with("\n") { line_count -= 1 }

  ending = if top.lacks_ending { "\n" } else { "" }
  bytes = concat([bytes[..top.at], ending, @text, bytes[top.at..]])
  Added { file: @file, first_line: top.line, line_count }
}

// Where a notice goes: after any byte-order mark, and any #! line.
data Top { at: Size, line: Int, lacks_ending: Bool = false }

fn find_top(bytes: [u8]) -> Top {
  start = encodings.after_utf8_mark(bytes)
  if not bytes[start..].starts_with("#!") { return Top { at: start, line: 1 } }

  match lines.after_ending(bytes, bytes.find_in_or_end(line_ends)) {
    some(at) => Top { at, line: 2 }
    none => Top { at: bytes.size, line: 2, lacks_ending: true }
  }
}
