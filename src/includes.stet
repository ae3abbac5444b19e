// Reads a file's include lines, and finds the files that they name.
//
// Conditions and comments around a line aren't evaluated, so one under `#if 0` still counts. That
// can hold a file back, but never lets one out without something that it needs.
import system
import ./places

pub table Form | open: Str | close: Str {
  quoted       | `"`       | `"`
  angled       | "<"       | ">"
}

// What an include line asks for, such as <stdio.h>.
pub data Name { form: Form, text: Text }

pub fn Name.written(self) -> Text { "{@form.open}{@text}{@form.close}" }

// `start` and `end` are where the name is in the file, with its quotes or brackets.
pub data Include { name: Name, line: Int, start: Size, end: Size }

pub data Scan {
  includes: List<Include> = [],
  unclear_lines: List<Int> = [],  // includes that don't plainly name a file, such as by a macro
}

const line_ends = ascii_set("\r\n")
const blanks = ascii_set(" \t\u{b}\u{c}")
const word_bytes = ascii_set_where(byte => byte is 'a'..='z' | 'A'..='Z' | '0'..='9' | '_')
const utf8_mark = "\u{feff}"

pub fn scan(bytes: [u8]) -> Scan {
  if bytes.be16(0) is some(0xfffe | 0xfeff) { return scan_utf16(bytes) }
  scan_lines(bytes)
}

// A name in UTF-16 couldn't be rewritten in place, so each of its includes counts as unclear.
fn scan_utf16(bytes: [u8]) -> Scan {
  narrow = scan_lines(bytes[2..].filter(byte => byte != 0))
  lines = narrow.includes.map(include => include.line) + narrow.unclear_lines
  Scan { unclear_lines: lines.sorted() }
}

fn scan_lines(bytes: [u8]) -> Scan {
  var found = Scan {}, line = 1
  var start = if bytes.starts_with(utf8_mark) { utf8_mark.size } else { 0 }
  while start < bytes.size {
    end = start + (bytes[start..].find_in(line_ends) else bytes.size - start)
    match read_line(bytes[start..end]) {
      :other => {}
      :unclear => found.unclear_lines.push(line)
      :include(name, from, to) => {
        found.includes.push(Include { name, line, start: start + from, end: start + to })
      }
    }

    start = end + if bytes[end..].starts_with("\r\n") { 2 } else { 1 }
    line += 1
  }

  found
}

type Line = other | unclear | include(Name, from: Size, to: Size)

fn read_line(line: [u8]) -> Line {
  after_hash = (directive_start(line) else return :other)
  word_start = skip_space(line, after_hash)
  word_end = line.skip(word_start, word_bytes)
  word = line[word_start..word_end]
  at = skip_space(line, word_end)
  rest = line[at..]
  if rest == `\`.bytes and "include".bytes.starts_with(word) { return :unclear }
  if word == "include_next".bytes { return :unclear }
  if not ["include", "import", "embed"].any(known => word == known.bytes) { return :other }

  for form in Form.all {
    if rest.strip_prefix(form.open) is some(inside) {
      size = inside.find_bytes(form.close) else return :unclear
      if size == 0 { return :unclear }
      name = Name { form, text: system.decode_file_name(inside[..size]) }
      return :include(name, at, at + size + 2)
    }
  }

  // In a script, "# import os" and "# include the tests" are comments.
  is_comment = word_start > after_hash and (word != "include".bytes or is_prose(rest))
  if is_comment { :other } else { :unclear }
}

// Returns the position after the # that begins a directive. A comment may come before it, even one
// that began on an earlier line.
fn directive_start(line: [u8]) -> Size? {
  if not line.has('#') { return none }
  after_hash(line, 0) else after_hash(line, (try line.find_bytes("*/")) + 2)
}

fn after_hash(line: [u8], from: Size) -> Size? {
  at = skip_space(line, from)
  if line.get(at) == '#' { at + 1 } else { none }
}

// Skips blanks, and the comments that end on this line.
fn skip_space(line: [u8], from: Size) -> Size {
  var at = line.skip(from, blanks)
  while line[at..].starts_with("/*") and line[at + 2..].find_bytes("*/") is some(size) {
    at = line.skip(at + size + 4, blanks)
  }

  at
}

// Returns true if the text begins with two words, which a macro's name doesn't.
fn is_prose(text: [u8]) -> Bool {
  first_end = text.skip(0, word_bytes)
  text.get(text.skip(first_end, blanks)) is some(byte) and word_bytes.has(byte)
}

// Returns the file that a compiler would take: for a name in quotes, one beside the includer, and
// otherwise the one in the first search folder that has it.
pub fn resolve(name: Name, includer: Str, search_folders: [Text], files: Set<Text>) -> Text? {
  claim if result is some(path) { files.has(path) }

  if name.form is :quoted and places.follow(places.folder_of(includer), name.text) is some(path) {
    if files.has(path) { return path }
  }

  for folder in search_folders {
    if places.follow(folder, name.text) is some(path) and files.has(path) { return path }
  }

  none
}
