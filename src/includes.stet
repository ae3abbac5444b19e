// Reads a file's include lines, and finds the files that they name.
//
// Conditions and comments around a line aren't evaluated, so one under `#if 0` still counts. That
// can hold a file back, but never lets one out without something that it needs.
import system
import ./encodings
import ./lines { line_ends }
import ./places
import ./scripts
import ./source { Source, blanks, word_bytes }

pub table Form | open: Str | close: Str {
  quoted       | `"`       | `"`
  angled       | "<"       | ">"
}

// What an include line asks for, such as <stdio.h>.
pub data Name { form: Form, text: Text }

pub fn Name.written(self) -> Text { "{@form.open}{@text}{@form.close}" }

// Returns the name as a file holds it, which needn't be UTF-8.
pub fn Name.stored(self) -> List<u8> {
  claim result == spelling(self)

  concat([@form.open, system.raw_name_bytes(@text), @form.close])
}

pub spec fn spelling(name: Name) -> [u8] {
  name.form.open.bytes + system.unescaped_name(name.text.bytes) + name.form.close.bytes
}

// `start` and `end` are where the name is in the file, with its quotes or brackets.
pub data Include { name: Name, line: Int, start: Size, end: Size }

// The include's name is just where it says, with nothing else.
pub spec fn is_placed(bytes: [u8], include: Include) -> Bool {
  include.start <= include.end <= bytes.size
    and bytes[include.start..include.end] == spelling(include.name)
}

pub spec fn are_placed(bytes: [u8], all: [Include]) -> Bool {
  (every include in all { is_placed(bytes, include) })
    and every at in 1..all.size { all[at - 1].end <= all[at].start }
}

// Returns what lies outside the includes' names: a gap before each, and one after the last.
pub fn gaps_around(bytes: [u8], all: [Include]) -> List<[u8]> {
  claim result.size == all.size + 1
  claim every at, gap in result { gap == gap_at(bytes, all, at) }

  var gaps = List<[u8]>(), start = 0
  for include in all {
    gaps.push(bytes[start..include.start])
    start = include.end
  }

  gaps.push(bytes[start..])
  gaps
}

pub spec fn gap_at(bytes: [u8], all: [Include], at: Int) -> [u8] {
  bytes.slice(all.get(at - 1)?.end else 0, all.get(at)?.start else bytes.size) else []
}

pub data Scan {
  includes: List<Include> = [],
  unclear_lines: List<Int> = [],  // includes that don't plainly name a file, such as by a macro
}

pub fn scan(path: Str, bytes: [u8]) -> Scan {
  claim are_placed(bytes, result.includes)

  is_script = scripts.is_script(path, bytes)
  var found = scan_lines(bytes, is_script)
  if bytes.has(0) or encodings.has_utf16_mark(bytes) {
    found.unclear_lines.append(wide_lines(bytes, is_script, found.includes))
    found.unclear_lines.sort()
    found.unclear_lines.dedup()
  }

  found
}

// Returns the lines that are unclear if the file is in UTF-16 or UTF-32. It needn't have a
// byte-order mark, and may be so only in part. Such a name couldn't be rewritten in place, so
// that's every include but the plain ones.
fn wide_lines(bytes: [u8], is_script: Bool, plain: [Include]) -> List<Int> {
  narrowed = bytes.filter(byte => byte != 0)
  mark_size = if encodings.has_utf16_mark(narrowed) { 2 } else { 0 }
  found = scan_lines(narrowed[mark_size..], is_script)

  // A line may have one name twice, so the plain includes are known by where they now start.
  var known = Set<(Int, Name)>(), dropped = mark_size, counted = 0
  for include in plain {
    dropped += bytes[counted..include.start].count(byte => byte == 0)
    counted = include.start
    known.add((include.start - dropped, include.name))
  }

  hidden = found.includes.filter(include => not known.has((include.start, include.name)))
  hidden.map(include => include.line) + found.unclear_lines
}

// A directive can begin at the start of any line, and after any */. Trying all of those places
// finds it whichever comments and strings are open, so one line may have several.
fn scan_lines(bytes: [u8], is_script: Bool) -> Scan {
  claim are_placed(bytes, result.includes)

  source = Source.of(bytes)
  var found = Scan {}, line = 1, comments_done = 0
  var start = encodings.after_utf8_mark(bytes)
  while start < bytes.size {
    end = start + source.rest_of_line(start).size
    found.try_at(source, start, line, is_script)
    while source.comment_ends.get(comments_done) is some(comment) and comment.end <= end {
      found.try_at(source, comment.end, line, is_script)
      comments_done += 1
    }

    start = lines.after_ending(bytes, end) else break
    line += 1
  }

  found
}

// Most places are ruled out by their first byte, without a call.
inline fn Scan.try_at(edit self, source: Source, from: Size, line: Int, is_script: Bool) {
  at = source.bytes.skip(from, blanks)
  if source.bytes.get(at) is some('#' | '%' | '?') {
    @add(read_directive(source, at, is_script), line)
  }
}

type Directive = other | unclear | include(Name, start: Size, end: Size)

// Two names that overlap couldn't both be rewritten, so the second is unclear.
fn Scan.add(edit self, take directive: Directive, line: Int) {
  match take directive {
    :other => {}
    :include(name, start, end) if (@includes.last()?.end else 0) <= start => {
      @includes.push(Include { name, line, start, end })
    }
    else => if @unclear_lines.last() != line { @unclear_lines.push(line) }
  }
}

fn read_directive(source: Source, hash: Size, is_script: Bool) -> Directive {
  claim if result is :include(name, start, end) {
    start <= end <= source.bytes.size and source.bytes[start..end] == spelling(name)
  }

  after_hash = (source.after(hash, "#")
      else source.after(hash, "%:")
      else source.after(hash, "??="))
    else return :other
  (word, word_end) = source.word(source.skip_space(after_hash) else return :unclear)
  if word == "include_next".bytes { return :unclear }
  if not ["include", "import", "embed"].any(known => word == known.bytes) { return :other }

  start = source.skip_space(word_end) else return :unclear
  rest = source.rest_of_line(start)
  if Form.all.first_where(form => rest.starts_with(form.open)) is some(form) {
    if source.bytes[hash..start].find_in(line_ends) is not none { return :unclear }
    text = name_at_start(rest, form) else return :unclear
    return :include(
      Name { form, text: system.decode_file_name(text) },
      start,
      start + text.size + 2,
    )
  }

  // In a script, "# import os" and "# include the tests" are comments. In C, they'd include a
  // macro.
  is_comment = is_script
    and source.bytes[hash + 1] is ' ' | '\t'
    and (word != "include".bytes or is_prose(rest))
  if is_comment { :other } else { :unclear }
}

// Returns what's inside the quotes or brackets, if that can be followed.
fn name_at_start(rest: [u8], form: Form) -> [u8]? {
  text = rest[1..][..try rest[1..].find_bytes(form.close)]
  if is_plain_name(text) { text } else { none }
}

// A */ may end a comment, and then to rewrite the name would change what the code around it means.
// A backslash, or its trigraph, parts folders on Windows and nowhere else.
pub fn is_plain_name(text: [u8]) -> Bool {
  not text.is_empty() and not ["*/", `\`, "??/"].any(part => text.contains(part))
}

// Returns true if the text begins with two words.
fn is_prose(text: [u8]) -> Bool {
  first_end = text.skip(0, word_bytes)
  text.get(text.skip(first_end, blanks)) is some(byte) and word_bytes.has(byte)
}

// Returns the file that a compiler would take: for a name in quotes, one beside the includer, and
// otherwise the one in the first search folder that has it.
pub fn resolve(name: Name, includer: Str, search_folders: [Text], files: Set<Text>) -> Text? {
  claim if result is some(path) { files.has(path) }

  if name.form is :quoted and places.follow(places.folder_of(includer), name.text) is some(path) {
    if files.has(path) { return path }
  }

  for folder in search_folders {
    if places.follow(folder, name.text) is some(path) and files.has(path) { return path }
  }

  none
}
