// What the consultancy supplies in its rules file, and the questions that those rules answer.
import unicode
import ./encodings { utf8_mark }
import ./layout { Move, Moves }
import ./lines
import ./notices { Notice }
import ./patterns { Pattern }
import ./places
import ./rewording { Rewording, Rewordings }
import ./terms { Term }
import ./words { Word }

pub data Ownership { owner: Text, pattern: Pattern }
pub data NoticeRule { notice: Notice, patterns: List<Pattern> }

pub data Policy {
  ownerships: List<Ownership> = [],
  permitted: List<Text> = [],  // the owners whose files may leave
  terms: List<Term> = [],
  wanted: List<Pattern> = [],
  checked: List<Pattern> = [],  // the files that a person has looked at
  public: List<Pattern> = [],   // the includes that the open project supplies
  search_folders: List<Text> = [],
  stand_ins: Map<Text, Text> = Map(),  // for a project path, a file in the policy's folder
  moves: Moves = Map(),
  rewordings: Rewordings = Rewordings(),
  notices: List<NoticeRule> = [],
}

// Returns the position of the rule that says who owns a file, which is the last one to cover it.
pub fn Policy.deciding_rule(self, path: Str) -> Int? {
  @ownerships.find_last_where(rule => rule.pattern.covers(path))
}

// The owner rule at this position covers the file, and no later one does.
pub spec fn decides(policy: Policy, at: Int, path: Str) -> Bool {
  0 <= at < policy.ownerships.size
    and policy.ownerships[at].pattern.covers(path)
    and every later in at + 1..policy.ownerships.size {
      not policy.ownerships[later].pattern.covers(path)
    }
}

pub fn Policy.owner_of(self, path: Str) -> Text? {
  // A file gets an owner only from a rule that covers it, and that no later rule overrides.
  claim (result is none) == not @ownerships.any(rule => rule.pattern.covers(path))
  claim if result is some(owner) {
    any at in 0..@ownerships.size {
      @ownerships[at].owner == owner
        and @ownerships[at].pattern.covers(path)
        and every later in at + 1..@ownerships.size { not @ownerships[later].pattern.covers(path) }
    }
  }

  @ownerships[try @deciding_rule(path)].owner
}

// An owner rule that decides no file: it covers none, or later rules take all that it does.
pub data IdleRule { rule: Ownership, is_overridden: Bool }

pub spec fn lists_all_idle(policy: Policy, files: Set<Text>, idle: [IdleRule]) -> Bool {
  every at, rule in policy.ownerships {
    (any path in files { decides(policy, at, path) })
      or any each in idle { identical(each.rule, rule) }
  }
}

// Returns them in the order that they're written.
pub fn Policy.idle_rules(self, files: Set<Text>) -> List<IdleRule> {
  claim lists_all_idle(self, files, result)

  var is_deciding = List.filled(@ownerships.size, false)
  for path in files {
    invariant is_deciding.size == @ownerships.size and every at in 0..is_deciding.size {
      if is_deciding[at] {
        any file in files { decides(self, at, file) }
      }
    }

    if @deciding_rule(path) is some(at) { is_deciding[at] = true }
  }

  var idle = List<IdleRule>()
  for at, rule in @ownerships {
    if is_deciding[at] { continue }
    idle.push(IdleRule { rule, is_overridden: files.any(path => rule.pattern.covers(path)) })
  }

  idle
}

// Returns the permitted names that are in no owner rule.
pub fn Policy.unknown_permitted(self) -> List<Text> {
  @permitted.filter(name => not @ownerships.any(rule => rule.owner == name))
}

pub fn Policy.wants(self, path: Str) -> Bool { @wanted.any(pattern => pattern.covers(path)) }

pub fn Policy.declares_checked(self, path: Str) -> Bool {
  @checked.any(pattern => pattern.covers(path))
}

pub fn Policy.declares_public(self, include: Str) -> Bool {
  not places.has_parent_step(include) and @public.any(pattern => pattern.matches(include))
}

fn NoticeRule.covers(self, path: Str) -> Bool { @patterns.any(pattern => pattern.covers(path)) }

pub fn Policy.notice_for(self, path: Str) -> read Notice? {
  // The last rule that covers the file wins.
  claim (result is none) == not @notices.any(rule => rule.covers(path))
  claim if result is some(notice) {
    any at in 0..@notices.size {
      @notices[at].notice == notice
        and @notices[at].covers(path)
        and every later in at + 1..@notices.size { not @notices[later].covers(path) }
    }
  }

  @notices[try @notices.find_last_where(rule => rule.covers(path))].notice
}

// Returns a file's path in the export.
pub fn Policy.destination_of(self, path: Str) -> Text {
  @rewordings.apply_to_path(layout.move_file(@moves, path))
}

pub fn Policy.new_search_folders(self) -> List<Text> {
  layout.move_folders(@moves, @search_folders).map(folder => @rewordings.apply_to_path(folder))
}

pub data BadRule { line: Int, message: Text }

table Keyword | word: Str  | operands: Str     | least: Int | takes_more: Bool {
  owner       | "owner"    | "NAME PATTERN..." | 2          | true
  permit      | "permit"   | "NAME..."         | 1          | true
  term        | "term"     | "TERM..."         | 1          | true
  share       | "share"    | "PATTERN..."      | 1          | true
  checked     | "checked"  | "PATTERN..."      | 1          | true
  public      | "public"   | "INCLUDE..."      | 1          | true
  search      | "search"   | "FOLDER..."       | 1          | true
  stand_in    | "stand-in" | "PATH FILE"       | 2          | false
  move        | "move"     | "FROM TO"         | 2          | false
  reword      | "reword"   | "OLD NEW"         | 2          | false
  notice      | "notice"   | "FILE PATTERN..." | 2          | true
}

// `read` returns a file in the policy's folder, or none for a link, a folder or a special file.
pub fn parse<E>(text: Str, read: fn(Str) -> List<u8>? fails E) -> Policy {
  var policy = Policy {}
  for index, source in lines.split(text.trim_prefix(utf8_mark)) {
    line = index + 1
    all_words = words.split(source) catch _ {
      fail BadRule { line, message: "double quotes have to go around a whole word" }
    }

    // In `permit us #not client`, the words of the note would be permitted too.
    if find_bare(all_words, "#") is some(word) {
      message = "put a space after the # of a comment, or put {word.text} in double quotes"
      fail BadRule { line, message }
    }

    first = all_words.first() else continue
    keyword = Keyword.all.first_where(each => each.word == first.text) else {
      known = Keyword.all.map(each => each.word).join(", ")
      fail BadRule { line, message: "'{first.text}' isn't one of the rules: {known}" }
    }

    operands = all_words[1..]
    if keyword is :owner | :permit and find_bare(operands, "//") is some(word) {
      message = "begin a comment with # and a space, or put {word.text} in double quotes"
      fail BadRule { line, message }
    }

    if operands.size < keyword.least or (operands.size > keyword.least and not keyword.takes_more) {
      fail BadRule { line, message: "expected {keyword.word} {keyword.operands}" }
    }

    policy.add(keyword, operands, line, read)
  }

  // This comes last, since a term may be listed after the rule.
  for rule in policy.rewordings.rules {
    if terms.find(rule.to, policy.terms).first() is some(sighting) {
      fail BadRule { line: rule.line, message: "'{rule.to}' holds the term \"{sighting.term}\"" }
    }
  }

  policy
}

// Returns the first word outside double quotes that begins with the mark.
fn find_bare(all: [Word], mark: Str) -> Word? {
  all.first_where(word => not word.is_quoted and word.text.starts_with(mark))
}

fn Policy.add<E>(
  edit self,
  keyword: Keyword,
  operands: [Word],
  line: Int,
  read: fn(Str) -> List<u8>? fails E,
) {
  match keyword {
    :owner => for word in operands[1..] {
      pattern = Pattern.of(word.text, line) else fail bad_pattern(word, line)
      @ownerships.push(Ownership { owner: operands[0].text, pattern })
    }
    :permit => for word in operands { @permitted.push(word.text) }
    :term => for word in operands { @terms.push(parse_term(word, line)) }
    :share => for word in operands {
      @wanted.push(Pattern.of(word.text, line) else fail bad_pattern(word, line))
    }
    :checked => for word in operands {
      @checked.push(Pattern.of(word.text, line) else fail bad_pattern(word, line))
    }
    :public => for word in operands {
      @public.push(Pattern.from_top(word.text, line) else fail bad_pattern(word, line))
    }
    :search => for word in operands { @search_folders.push(parse_place(word, line)) }
    :stand_in => {
      path = parse_place(operands[0], line)
      file = parse_place(operands[1], line)
      if path == "" or file == "" {
        fail BadRule { line, message: "a stand-in has to be a file" }
      }

      if @stand_ins.has(path) {
        fail BadRule { line, message: "{path} already has a stand-in" }
      }

      @stand_ins[path] = file
    }
    :move => {
      from = parse_place(operands[0], line)
      to = parse_place(operands[1], line)
      if @moves.has(from) {
        fail BadRule { line, message: "{operands[0].text} is already moved" }
      }

      @moves[from] = Move { to, is_folder: to == "" or operands[1].text.ends_with("/") }
    }
    :reword => {
      from = operands[0].text
      if from == "" {
        fail BadRule { line, message: "the text to reword can't be empty" }
      }

      if @rewordings.rules.any(rule => rule.from == from) {
        fail BadRule { line, message: "'{from}' is already reworded" }
      }

      @rewordings.add(Rewording { from, to: operands[1].text, line })
    }
    :notice => {
      patterns =
        operands[1..].map(word => Pattern.of(word.text, line) else fail bad_pattern(word, line))
      @notices.push(NoticeRule { notice: read_notice(operands[0], line, read), patterns })
    }
  }
}

fn read_notice<E>(word: Word, line: Int, read: fn(Str) -> List<u8>? fails E) -> Notice {
  file = parse_place(word, line)
  if file != "" and read(file) is some(bytes) {
    return Notice.of(file, bytes) catch flaw {
      fail BadRule { line, message: "the notice {word.text} {flaw.message}" }
    }
  }

  fail BadRule { line, message: "the notice {word.text} is a link, a folder or a special file" }
}

fn bad_pattern(word: Word, line: Int) -> BadRule {
  BadRule { line, message: "'{word.text}' isn't a valid pattern" }
}

// Stray punctuation, as in `term Acme/Globex` or `term 'AT&T'`, would become part of a term and let
// the real name through. So it's only accepted in quotes.
fn parse_term(word: Word, line: Int) -> Term {
  bare = unicode.trim_where(word.text, unicode.is_punctuation_or_symbol)
  if not word.is_quoted and (bare != word.text or bare.char_list().any(is_stray_mark)) {
    advice = "remove the punctuation from {word.text}, or put the term in double quotes"
    fail BadRule { line, message: "{advice} (a space goes between two terms)" }
  }

  Term.of(word.text) else fail BadRule { line, message: "a term can't be blank" }
}

fn is_stray_mark(char: Char) -> Bool {
  unicode.is_punctuation_or_symbol(char) and char is not '-' | '_' | '.' | '&' | '@' | '\'' | '’'
}

fn parse_place(word: Word, line: Int) -> Text {
  places.follow("", word.text)
    else fail BadRule { line, message: "'{word.text}' has to be a relative path inside the tree" }
}
