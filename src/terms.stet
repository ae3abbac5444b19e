// Finds confidential terms in a file's bytes or in a path.
import system
import unicode
import ./encodings
import ./lines
import ./spellings { Accents, Spelling, loosen }

// A confidential term, with the forms that are searched for.
pub type Term { pub readonly text: Text, folded: Text, spellings: List<Spelling> }
  claim @folded.bytes == case_folded(@text.bytes)

// Returns none if the text has nothing visible in it.
pub fn Term.of(text: Str) -> Term? {
  claim if result is some(term) { term.text == text }

  all = spellings.of(text)
  if all.is_empty() { return none }
  Term { text, folded: unicode.fold_full(text), spellings: all }
}

// The first place where a term was found.
pub data Sighting { term: Text, line: Int }

// This is the promise that's proved. The search also tries other encodings and spellings.
pub spec fn is_free_of(bytes: [u8], terms: [Term]) -> Bool {
  every term in terms {
    not case_folded(bytes.utf8_lossy().bytes).contains(case_folded(term.text.bytes))
  }
}

// Unicode's full case folding, as the library specifies it.
spec fn case_folded(text: [u8]) -> [u8] { unicode.fold_full_spec(utf8_chars(text)) }

// Returns a sighting for each of the terms that the bytes hold, even inside a longer word.
pub fn find(bytes: [u8], terms: [Term]) -> List<Sighting> {
  claim if result.is_empty() { is_free_of(bytes, terms) }

  folded = unicode.fold_full(bytes.utf8_lossy())
  var readings = Readings { bytes, folded }, sightings = List<Sighting>()
  for term in terms {
    if (line_of(folded, term.folded) else readings.line_of(term)) is some(line) {
      sightings.push(Sighting { term: term.text, line })
    }
  }

  sightings
}

// A name that isn't UTF-8 is searched both as it's listed and as it's stored.
pub fn find_in_path(path: Str, terms: [Term]) -> List<Sighting> {
  claim if result.is_empty() { is_free_of(path.bytes, terms) }

  listed = find(path.bytes, terms)
  if not listed.is_empty() or path.is_ascii() { return listed }
  find(system.raw_name_bytes(path), terms)
}

fn line_of(text: Str, part: Str) -> Int? {
  claim (result is none) == not text.contains(part)

  lines.number_at(text, try text.bytes.find_bytes(part.bytes))
}

// What some bytes could say. `others` has an entry for each way with accents, which is filled in
// when a term first needs it.
data Readings { bytes: [u8], folded: Str, others: [List<Text>?; 3] = [none, none, none] }

fn Readings.line_of(edit self, term: Term) -> Int? {
  for spelling in term.spellings {
    is_exact = spelling.words.size == 1 and spelling.words[0] == term.folded
    if not is_exact and spelling.find(@folded) is some(at) { return lines.number_at(@folded, at) }

    edit others = @others[Int(spelling.accents)]
    if others is none { others = other_readings(@bytes, spelling.accents) }
    for reading in others else panic("it was just filled in") {
      if spelling.find(reading) is some(at) { return lines.number_at(reading, at) }
    }
  }

  none
}

// The loosened texts that the bytes could stand for. Nothing says what a file's encoding is, so
// this tries each likely one, and UTF-16 from both an even and an odd offset.
fn other_readings(bytes: [u8], accents: Accents) -> List<Text> {
  var readings = List<Text>()
  if not bytes.is_ascii() { readings.push(loosen(bytes.utf8_lossy(), accents)) }
  if encodings.is_text(bytes) { return readings }

  readings.push(loosen(encodings.from_latin1(bytes), accents))
  for offset in 0..2 {
    readings.push(loosen(encodings.from_utf16(bytes, offset, is_big_endian: false), accents))
    readings.push(loosen(encodings.from_utf16(bytes, offset, is_big_endian: true), accents))
  }

  readings
}
