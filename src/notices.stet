// A licence notice, and where it goes in a file.

const utf8_mark = "\u{feff}"

// `file` is where it was read from, in the policy's folder.
pub type Notice { pub readonly file: Text, pub readonly text: Text }

pub table Flaw | message: Str {
  empty        | "is empty"
  not_text     | "isn't UTF-8 text"
}

// The file's own byte-order mark is left out, since it would land in the middle of other files.
pub fn Notice.of(file: Str, bytes: [u8]) -> Notice {
  text = (bytes.utf8() else fail Flaw.not_text).trim_prefix(utf8_mark)
  if text.has(0) { fail Flaw.not_text }
  if text == "" { fail Flaw.empty }
  Notice { file, text: if text.ends_with("\n") { text } else { "{text}\n" } }
}
