// Steps through a file's bytes as a C compiler does, over splices, blanks and comments.
//
// A splice is a backslash at the end of a line. It joins that line to the next, even in the middle
// of a word or of a comment's /* or */.
import ./lines { line_ends }

pub const blanks = ascii_set(" \t\u{b}\u{c}\0")  // A compiler takes a zero byte for one too.
pub const word_bytes = ascii_set_where(byte => byte is 'a'..='z' | 'A'..='Z' | '0'..='9' | '_')

// Where a */ is. Whether a comment is really open there isn't worked out.
pub data CommentEnd { start: Size, end: Size }

pub type Source { pub readonly bytes: [u8], pub readonly comment_ends: List<CommentEnd> = [] }

pub fn Source.of(bytes: [u8]) -> Source {
  claim result.bytes == bytes

  var source = Source { bytes }, at: Size = 0
  while bytes[at..].find('*') is some(distance) {
    start = at + distance
    if source.after(start, "*/") is some(end) {
      source.comment_ends.push(CommentEnd { start, end })
    }

    at = start + 1
  }

  source
}

// Returns the position after the text, if that's what comes next.
pub fn Source.after(self, from: Size, text: Str) -> Size? {
  var at = from
  for byte in text.bytes {
    at = @skip_splices(at)
    if @bytes.get(at) != byte { return none }
    at += 1
  }

  at
}

// Returns the word that comes next, which may be empty, and the position after it.
pub fn Source.word(self, from: Size) -> (List<u8>, Size) {
  var word = List<u8>(), at = @skip_splices(from)
  while @bytes.get(at) is some(byte) and word_bytes.has(byte) {
    word.push(byte)
    at = @skip_splices(at + 1)
  }

  (word, at)
}

// Skips blanks and whole comments. Returns none if a splice divides a comment's */, since compilers
// differ on what a splice is, and so on where that comment ends.
pub fn Source.skip_space(self, from: Size) -> Size? {
  var at = from
  loop {
    at = @skip_splices(at)
    if @bytes.get(at) is some(byte) and blanks.has(byte) {
      at += 1
    } else {
      inside = @after(at, "/*") else return at
      close =
        @comment_ends.get(@comment_ends.partition_point(each => each.start < inside)) else return at
      if close.end - close.start > "*/".size { return none }
      at = close.end
    }
  }
}

// Returns the bytes from a position to the end of its line, with no regard to splices.
pub fn Source.rest_of_line(self, from: Size) -> [u8] {
  rest = @bytes[from..]
  rest[..rest.find_in_or_end(line_ends)]
}

// Returns true if the last line ends in a splice, or would once it had an ending.
pub fn ends_in_splice(bytes: [u8]) -> Bool {
  unended = bytes.strip_suffix("\n") else bytes
  line = (unended.strip_suffix("\r") else unended).trim_end_chars(blanks)
  line.ends_with(`\`) or line.ends_with("??/")
}

// This runs at each step, and splices are rare, so it looks at one byte first.
inline fn Source.skip_splices(self, from: Size) -> Size {
  var at = from
  while @bytes.get(at) is some('\\' | '?') and @after_splice(at) is some(next) { at = next }
  at
}

// Compilers allow blanks after the backslash, and some take the trigraph ??/ for one.
fn Source.after_splice(self, at: Size) -> Size? {
  rest = try (@bytes[at..].strip_prefix(`\`) else @bytes[at..].strip_prefix("??/"))
  lines.after_ending(@bytes, @bytes.skip(@bytes.size - rest.size, blanks))
}
