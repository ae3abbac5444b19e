// Finds confidential terms in a file's bytes or in a path.
import system
import unicode
import ./encodings
import ./lines

// A confidential term, with the forms that are searched for.
pub type Term { pub readonly text: Text, folded: Text, spellings: List<Spelling> }
  claim @folded.bytes == case_folded(@text.bytes)

// What loosening does with accents. The iota below a Greek letter, as in ᾳ, is an accent, but in
// upper case it's the letter Ι. So a term with an iota is looked for both ways.
type Accents = dropped | dropped_but_iota | kept

// A term's loosened words, to be looked for in text that's loosened the same way.
data Spelling { accents: Accents, words: List<Text> }

// Returns none if the text has nothing visible in it.
pub fn Term.of(text: Str) -> Term? {
  claim if result is some(term) { term.text == text }

  var spellings = List<Spelling>()
  for accents in Accents.all {
    loose = loosen(text, accents)
    is_needed = match accents {
      :dropped => true
      :dropped_but_iota => loose.contains("ι")
      :kept => spellings.is_empty()  // The term has nothing but accents.
    }

    if is_needed and not loose.is_blank() {
      for words in word_lists(loose, text) { spellings.push_unique(Spelling { accents, words }) }
    }
  }

  if spellings.is_empty() { return none }
  Term { text, folded: unicode.fold_full(text), spellings }
}

// Returns each way to read the term as words. Punctuation parts them, unless the term is short.
fn word_lists(loose: Str, written: Str) -> List<List<Text>> {
  bare = unicode.split_where(loose, is_gap).filter(word => word != "").map(word => Text(word))
  if bare.is_empty() or is_short(written) { return [words_of(loose, written)] }
  if bare.size > 1 { return [bare] }

  // The spaces around a single word count, and its own punctuation may come between.
  before = unicode.split_prefix_where(written, char => char.is_space()).0
  after = unicode.split_suffix_where(written, char => char.is_space()).1
  [[loosen(before, :dropped) + bare[0] + loosen(after, :dropped)], words_of(loose, written)]
}

// Without its punctuation, a term such as AT&T would be found in half of a project.
fn is_short(term: Str) -> Bool {
  unicode.nfkc(term).char_list().count(char => unicode.is_letter(char) or unicode.is_digit(char))
    < 5
}

// A term that's written as one word keeps any spaces around it.
fn words_of(loose: Str, written: Str) -> List<Text> {
  words = loose.words().map(word => Text(word))
  if words.size == 1 and loosen(written, :kept).words().count() == 1 { [loose] } else { words }
}

// The first place where a term was found.
pub data Sighting { term: Text, line: Int }

// This is the promise that's proved. The search also tries other encodings and spellings.
pub spec fn is_free_of(bytes: [u8], terms: [Term]) -> Bool {
  every term in terms {
    not case_folded(bytes.utf8_lossy().bytes).contains(case_folded(term.text.bytes))
  }
}

// Unicode's full case folding, as the library specifies it.
spec fn case_folded(text: [u8]) -> [u8] { unicode.fold_full_spec(utf8_chars(text)) }

// Returns a sighting for each of the terms that the bytes hold, even inside a longer word.
pub fn find(bytes: [u8], terms: [Term]) -> List<Sighting> {
  claim if result.is_empty() { is_free_of(bytes, terms) }

  folded = unicode.fold_full(bytes.utf8_lossy())
  var readings = Readings { bytes, folded }, sightings = List<Sighting>()
  for term in terms {
    if (line_of(folded, term.folded) else readings.line_of(term)) is some(line) {
      sightings.push(Sighting { term: term.text, line })
    }
  }

  sightings
}

// A name that isn't UTF-8 is searched both as it's listed and as it's stored.
pub fn find_in_path(path: Str, terms: [Term]) -> List<Sighting> {
  claim if result.is_empty() { is_free_of(path.bytes, terms) }

  listed = find(path.bytes, terms)
  if not listed.is_empty() or path.is_ascii() { return listed }
  find(system.raw_name_bytes(path), terms)
}

fn line_of(text: Str, part: Str) -> Int? {
  claim (result is none) == not text.contains(part)

  lines.number_at(text, try text.bytes.find_bytes(part.bytes))
}

// What some bytes could say. `others` has an entry for each way with accents, which is filled in
// when a term first needs it.
data Readings { bytes: [u8], folded: Str, others: [List<Text>?; 3] = [none, none, none] }

fn Readings.line_of(edit self, term: Term) -> Int? {
  for spelling in term.spellings {
    is_exact = spelling.words.size == 1 and spelling.words[0] == term.folded
    if not is_exact and spelling.find(@folded) is some(at) { return lines.number_at(@folded, at) }

    edit others = @others[Int(spelling.accents)]
    if others is none { others = other_readings(@bytes, spelling.accents) }
    for reading in others else panic("it was just filled in") {
      if spelling.find(reading) is some(at) { return lines.number_at(reading, at) }
    }
  }

  none
}

fn Spelling.find(self, text: [u8]) -> Int? {
  // A first word such as the O of O'Brien is everywhere, so the longest rules out most texts first.
  longest = @words.max_by(word => word.size) else panic("a spelling has a word")
  if longest.size > @words[0].size and not text.contains(longest) { return none }

  var from = 0
  loop {
    at = from + try text[from..].find_bytes(@words[0])
    if starts_with_gapped(text[at + @words[0].size..], @words[1..]) { return at }
    from = at + 1
  }
}

// A phrase that's wrapped has a line's end and a comment's marks between its words, and one in a
// name has underscores, hyphens or nothing.
fn is_gap(char: Char) -> Bool {
  if Int(char) < 0x80 { return char is not 'a'..='z' | 'A'..='Z' | '0'..='9' }
  unicode.category(char).label.starts_with("P")
}

// Returns true if the words come next, with any gap before each. A word may begin with punctuation,
// so a gap ends as soon as its word fits.
fn starts_with_gapped(text: [u8], words: [Text]) -> Bool {
  var at = 0
  for word in words {
    while not text[at..].starts_with(word) {
      (char, size) = text.decode_char(at) else return false
      if not is_gap(char) { return false }
      at += size
    }

    at += word.size
  }

  true
}

// The loosened texts that the bytes could stand for. Nothing says what a file's encoding is, so
// this tries each likely one, and UTF-16 from both an even and an odd offset.
fn other_readings(bytes: [u8], accents: Accents) -> List<Text> {
  var readings = List<Text>()
  if not bytes.is_ascii() { readings.push(loosen(bytes.utf8_lossy(), accents)) }
  if encodings.is_text(bytes) { return readings }

  readings.push(loosen(encodings.from_latin1(bytes), accents))
  for offset in 0..2 {
    readings.push(loosen(encodings.from_utf16(bytes, offset, is_big_endian: false), accents))
    readings.push(loosen(encodings.from_utf16(bytes, offset, is_big_endian: true), accents))
  }

  readings
}

const iota_below = "\u{345}"

// Drops what a reader wouldn't count as a different spelling: case, accents, full-width forms,
// kinds of space and invisible characters. Turkish pairs I with ı and İ with i, so all four become
// i.
fn loosen(text: Str, accents: Accents) -> Text {
  var decomposed = unicode.nfkd(text), visible = ""
  if accents is :dropped { decomposed = decomposed.replace(iota_below, "") }
  for char in unicode.fold_full(decomposed).chars {
    match char {
      '\u{300}'..='\u{36f}' if accents is not :kept => {}
      '\u{b}' | '\u{85}' | '\u{1680}' | '\u{2028}' | '\u{2029}' if accents is not :kept =>
        visible.push(' ')
      'ı' => visible.push('i')
      else => if not unicode.is_default_ignorable(char) { visible.push_char(char) }
    }
  }

  visible
}
