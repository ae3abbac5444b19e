// Tells UTF-8 text from anything else, knows the byte-order marks, and decodes other encodings.
import system

pub spec fn is_legible(bytes: [u8]) -> Bool { is_utf8(bytes) and not bytes.has(0) }

// Returns true for UTF-8 with no zero bytes. Anything else may hide a term from the search.
pub fn is_text(bytes: [u8]) -> Bool { bytes.utf8() is not none and not bytes.has(0) }

// A path in any other encoding may hide a term too. This goes by the bytes that it's stored as.
pub fn is_utf8_path(path: Str) -> Bool { system.raw_name_bytes(path).utf8() is not none }

pub const utf8_mark = "\u{feff}"

// Returns where the text begins, which is after any byte-order mark.
pub fn after_utf8_mark(bytes: [u8]) -> Size {
  if bytes.starts_with(utf8_mark) { utf8_mark.size } else { 0 }
}

pub fn has_utf16_mark(bytes: [u8]) -> Bool { bytes.be16(0) is some(0xfffe | 0xfeff) }

// Leaves out zero bytes, so that this also reads Western text in UTF-32.
pub fn from_latin1(bytes: [u8]) -> Text {
  var text = ""
  for byte in bytes {
    if byte != 0 { text.push_char(Char(byte)) }
  }

  text
}

pub fn from_utf16(bytes: [u8], offset: Size, is_big_endian: Bool) -> Text {
  var text = "", previous: u32 = 0
  for at in offset..bytes.size by 2 {
    unit: u32 = (if is_big_endian { bytes.be16(at) } else { bytes.le16(at) }) else break
    if previous is 0xd800..=0xdbff and unit is 0xdc00..=0xdfff {
      code = 0x10000 + (previous - 0xd800) * 0x400 + (unit - 0xdc00)
      text.push_char(Char.of(code) else panic("a surrogate pair is a character"))
    } else if Char.of(unit) is some(char) {
      text.push_char(char)
    }

    previous = unit
  }

  text
}
