// Which spellings a term has, and how one is matched in a text.
import unicode

// What loosening does with accents. The iota below a Greek letter, as in ᾳ, is an accent, but in
// upper case it's the letter Ι. So a term with an iota is looked for both ways.
pub type Accents = dropped | dropped_but_iota | kept

// A term's loosened words, to be looked for in text that's loosened the same way.
pub data Spelling { accents: Accents, words: List<Text> }

// Whether a term's punctuation parts its words as a space does, or has to be found.
type Punctuation = dropped | kept

// A term has a spelling for each way that its accents are taken, with each way that its punctuation
// is. It has none if nothing in it is visible.
pub fn of(term: Str) -> List<Spelling> {
  var all = List<Spelling>()
  for accents in Accents.all {
    loose = loosen(term, accents)
    is_needed = match accents {
      :dropped => true
      :dropped_but_iota => loose.contains("ι")
      :kept => all.is_empty()  // The term has nothing but accents.
    }

    if not is_needed or loose.is_blank() { continue }

    for punctuation in ways_with_punctuation(is_short(term), split(loose, :dropped).size) {
      var words = split(loose, punctuation).map(word => Text(word))
      if words.size == 1 {
        words[0] = with_outer_spaces(words[0], term, loose, punctuation)
      }

      all.push_unique(Spelling { accents, words })
    }
  }

  all
}

// `bare_words` is how many words the term has without its punctuation. A single one is spelled both
// ways, since its punctuation may come between it and its spaces, as in " Yahoo! ".
table ways_with_punctuation(is_short_term: Bool, bare_words: Int) -> List<Punctuation> {
  true  | _ => [:kept]
  false | 0 => [:kept]
  false | 1 => [:dropped, :kept]
  false | _ => [:dropped]
}

// Without its punctuation, a term such as AT&T would be found in half of a project.
fn is_short(term: Str) -> Bool {
  unicode.nfkc(term).char_list().count(char => unicode.is_letter(char) or unicode.is_digit(char))
    < 5
}

fn split(loose: Str, punctuation: Punctuation) -> List<Str> {
  match punctuation {
    :dropped => unicode.split_where(loose, is_gap).filter(word => word != "")
    :kept => loose.words().list()
  }
}

// The spaces around a single word have to be found too. Without its punctuation, it takes those at
// the very ends of the term. With it, it takes all that loosening leaves, unless they only parted
// it from a word of nothing but accents.
fn with_outer_spaces(word: Str, term: Str, loose: Str, punctuation: Punctuation) -> Text {
  match punctuation {
    :dropped => {
      before = unicode.split_prefix_where(term, char => char.is_space()).0
      after = unicode.split_suffix_where(term, char => char.is_space()).1
      loosen(before, :dropped) + word + loosen(after, :dropped)
    }
    :kept => if split(loosen(term, :kept), :kept).size == 1 { loose } else { word }
  }
}

const iota_below = "\u{345}"

// Drops what a reader wouldn't count as a different spelling: case, accents, full-width forms,
// kinds of space and invisible characters. Turkish pairs I with ı and İ with i, so all four become
// i.
pub fn loosen(text: Str, accents: Accents) -> Text {
  var decomposed = unicode.nfkd(text), visible = ""
  if accents is :dropped { decomposed = decomposed.replace(iota_below, "") }
  for char in unicode.fold_full(decomposed).chars {
    match char {
      '\u{300}'..='\u{36f}' if accents is not :kept => {}
      '\u{b}' | '\u{85}' | '\u{1680}' | '\u{2028}' | '\u{2029}' if accents is not :kept =>
        visible.push(' ')
      'ı' => visible.push('i')
      else => if not unicode.is_default_ignorable(char) { visible.push_char(char) }
    }
  }

  visible
}

pub fn Spelling.find(self, text: [u8]) -> Int? {
  // A first word such as the O of O'Brien is everywhere, so the longest rules out most texts first.
  longest = @words.max_by(word => word.size) else panic("a spelling has a word")
  if longest.size > @words[0].size and not text.contains(longest) { return none }

  var from = 0
  loop {
    at = from + try text[from..].find_bytes(@words[0])
    if starts_with_gapped(text[at + @words[0].size..], @words[1..]) { return at }
    from = at + 1
  }
}

// A phrase that's wrapped has a line's end and a comment's marks between its words, and one in a
// name has underscores, hyphens or nothing.
fn is_gap(char: Char) -> Bool {
  if Int(char) < 0x80 { return char is not 'a'..='z' | 'A'..='Z' | '0'..='9' }
  unicode.category(char).label.starts_with("P")
}

// Returns true if the words come next, with any gap before each. A word may begin with punctuation,
// so a gap ends as soon as its word fits.
fn starts_with_gapped(text: [u8], words: [Text]) -> Bool {
  var at = 0
  for word in words {
    while not text[at..].starts_with(word) {
      (char, size) = text.decode_char(at) else return false
      if not is_gap(char) { return false }
      at += size
    }

    at += word.size
  }

  true
}
