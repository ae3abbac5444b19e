// Reads a rules file into a Policy, and refuses a rule that's bad or is probably a slip.
import unicode
import ./encodings { utf8_mark }
import ./layout { Move }
import ./lines
import ./notices { Notice }
import ./patterns { Pattern }
import ./places
import ./policy { NoticeRule, Ownership, Policy }
import ./rewording { Rewording }
import ./terms { Term }
import ./words { Word }

pub data BadRule { line: Int, message: Text }

table Keyword | word: Str  | operands: Str     | least: Int | takes_more: Bool {
  owner       | "owner"    | "NAME PATTERN..." | 2          | true
  permit      | "permit"   | "NAME..."         | 1          | true
  term        | "term"     | "TERM..."         | 1          | true
  share       | "share"    | "PATTERN..."      | 1          | true
  checked     | "checked"  | "PATTERN..."      | 1          | true
  public      | "public"   | "INCLUDE..."      | 1          | true
  search      | "search"   | "FOLDER..."       | 1          | true
  stand_in    | "stand-in" | "PATH FILE"       | 2          | false
  move        | "move"     | "FROM TO"         | 2          | false
  reword      | "reword"   | "OLD NEW"         | 2          | false
  notice      | "notice"   | "FILE PATTERN..." | 2          | true
}

// `read` returns a file in the policy's folder, or none for a link, a folder or a special file.
pub fn parse<E>(text: Str, read: fn(Str) -> List<u8>? fails E) -> Policy {
  var policy = Policy {}
  for index, source in lines.split(text.trim_prefix(utf8_mark)) {
    if Rule.of(source, index + 1) is some(rule) { rule.add_to(edit policy, read) }
  }

  // This comes last, since a term may be listed after the rule.
  for rule in policy.rewordings.rules {
    if terms.find(rule.to, policy.terms).first() is some(sighting) {
      fail BadRule { line: rule.line, message: "'{rule.to}' holds the term \"{sighting.term}\"" }
    }
  }

  policy
}

// One line of the file, with as many operands as its keyword takes.
data Rule { keyword: Keyword, operands: List<Word>, line: Int }

// Returns none for a line that's blank or is only a comment.
fn Rule.of(source: Str, line: Int) -> Rule? {
  var all = words.split(source) catch _ {
    fail BadRule { line, message: "double quotes have to go around a whole word" }
  }

  name = (try all.first()).text
  known = Keyword.all.first_where(each => each.word == name)
  if advice_on_note(all, known) is some(message) { fail BadRule { line, message } }

  keyword = known else {
    choices = Keyword.all.map(each => each.word).join(", ")
    fail BadRule { line, message: "'{name}' isn't one of the rules: {choices}" }
  }

  operands = all.split_off(1)
  if operands.size < keyword.least or (operands.size > keyword.least and not keyword.takes_more) {
    fail BadRule { line, message: "expected {keyword.word} {keyword.operands}" }
  }

  Rule { keyword, operands, line }
}

// Returns what to do about a word that looks as if it began a comment, and doesn't. In
// `permit us #not client` or `permit us // not client`, the words of the note would be permitted.
fn advice_on_note(all: [Word], keyword: Keyword?) -> Text? {
  if find_bare(all, "#") is some(word) {
    "put a space after the # of a comment, or put {word.text} in double quotes"
  } else if keyword is some(:owner | :permit) and find_bare(all, "//") is some(word) {
    "begin a comment with # and a space, or put {word.text} in double quotes"
  } else {
    none
  }
}

// Returns the first word outside double quotes that begins with the mark.
fn find_bare(all: [Word], mark: Str) -> Word? {
  all.first_where(word => not word.is_quoted and word.text.starts_with(mark))
}

fn Rule.bad(self, take message: Text) -> BadRule { BadRule { line: @line, message } }

fn Rule.add_to<E>(self, edit policy: Policy, read: fn(Str) -> List<u8>? fails E) {
  match @keyword {
    :owner => for pattern in take @patterns(@operands[1..]) {
      policy.ownerships.push(Ownership { owner: @operands[0].text, pattern })
    }
    :permit => for word in @operands { policy.permitted.push(word.text) }
    :term => for word in @operands { policy.terms.push(@term(word)) }
    :share => policy.wanted.append(@patterns(@operands))
    :checked => policy.checked.append(@patterns(@operands))
    :public => policy.public.append(@patterns(@operands))
    :search => for word in @operands { policy.search_folders.push(@place(word)) }
    :stand_in => @add_stand_in(edit policy)
    :move => @add_move(edit policy)
    :reword => @add_rewording(edit policy)
    :notice => {
      patterns = @patterns(@operands[1..])
      policy.notices.push(NoticeRule { notice: @notice(@operands[0], read), patterns })
    }
  }
}

fn Rule.add_stand_in(self, edit policy: Policy) {
  path = @place(@operands[0])
  file = @place(@operands[1])
  if path == "" or file == "" { fail @bad("a stand-in has to be a file") }
  if policy.stand_ins.has(path) { fail @bad("{path} already has a stand-in") }
  policy.stand_ins[path] = file
}

fn Rule.add_move(self, edit policy: Policy) {
  from = @place(@operands[0])
  to = @place(@operands[1])
  if policy.moves.has(from) { fail @bad("{@operands[0].text} is already moved") }
  policy.moves[from] = Move { to, is_folder: to == "" or @operands[1].text.ends_with("/") }
}

fn Rule.add_rewording(self, edit policy: Policy) {
  from = @operands[0].text
  if from == "" { fail @bad("the text to reword can't be empty") }
  if policy.rewordings.rules.any(rule => rule.from == from) {
    fail @bad("'{from}' is already reworded")
  }

  policy.rewordings.add(Rewording { from, to: @operands[1].text, line: @line })
}

// A `public` pattern is for an include's whole name, and any other is for paths.
fn Rule.patterns(self, written: [Word]) -> List<Pattern> {
  written.map(word => {
    pattern = if @keyword is :public {
      Pattern.from_top(word.text, @line)
    } else {
      Pattern.of(word.text, @line)
    }

    pattern else fail @bad("'{word.text}' isn't a valid pattern")
  })
}

fn Rule.place(self, word: Word) -> Text {
  places.follow("", word.text)
    else fail @bad("'{word.text}' has to be a relative path inside the tree")
}

fn Rule.notice<E>(self, word: Word, read: fn(Str) -> List<u8>? fails E) -> Notice {
  file = @place(word)
  if file != "" and read(file) is some(bytes) {
    return Notice.of(file, bytes) catch flaw { fail @bad("the notice {word.text} {flaw.message}") }
  }

  fail @bad("the notice {word.text} is a link, a folder or a special file")
}

// Stray punctuation, as in `term Acme/Globex` or `term 'AT&T'`, would become part of a term and let
// the real name through. So it's only accepted in quotes.
fn Rule.term(self, word: Word) -> Term {
  bare = unicode.trim_where(word.text, unicode.is_punctuation_or_symbol)
  if not word.is_quoted and (bare != word.text or bare.char_list().any(is_stray_mark)) {
    advice = "remove the punctuation from {word.text}, or put the term in double quotes"
    fail @bad("{advice} (a space goes between two terms)")
  }

  Term.of(word.text) else fail @bad("a term can't be blank")
}

fn is_stray_mark(char: Char) -> Bool {
  unicode.is_punctuation_or_symbol(char) and char is not '-' | '_' | '.' | '&' | '@' | '\'' | '’'
}
