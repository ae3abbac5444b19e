// What the consultancy's rules mean: the questions that they answer. parsing.stet reads them.
import ./layout { Moves }
import ./notices { Notice }
import ./patterns { Pattern }
import ./places
import ./rewording { Rewordings }
import ./terms { Term }

pub data Ownership { owner: Text, pattern: Pattern }
pub data NoticeRule { notice: Notice, patterns: List<Pattern> }

pub data Policy {
  ownerships: List<Ownership> = [],
  permitted: List<Text> = [],  // the owners whose files may leave
  terms: List<Term> = [],
  wanted: List<Pattern> = [],
  checked: List<Pattern> = [],  // the files that a person has looked at
  public: List<Pattern> = [],   // the includes that the open project supplies
  search_folders: List<Text> = [],
  stand_ins: Map<Text, Text> = Map(),  // for a project path, a file in the policy's folder
  moves: Moves = Map(),
  rewordings: Rewordings = Rewordings(),
  notices: List<NoticeRule> = [],
}

// Returns the position of the rule that says who owns a file, which is the last one to cover it.
pub fn Policy.deciding_rule(self, path: Str) -> Int? {
  @ownerships.find_last_where(rule => rule.pattern.covers(path))
}

// The owner rule at this position covers the file, and no later one does.
pub spec fn decides(policy: Policy, at: Int, path: Str) -> Bool {
  0 <= at < policy.ownerships.size
    and policy.ownerships[at].pattern.covers(path)
    and every later in at + 1..policy.ownerships.size {
      not policy.ownerships[later].pattern.covers(path)
    }
}

pub fn Policy.owner_of(self, path: Str) -> Text? {
  // A file gets an owner only from a rule that covers it, and that no later rule overrides.
  claim (result is none) == not @ownerships.any(rule => rule.pattern.covers(path))
  claim if result is some(owner) {
    any at in 0..@ownerships.size {
      @ownerships[at].owner == owner
        and @ownerships[at].pattern.covers(path)
        and every later in at + 1..@ownerships.size { not @ownerships[later].pattern.covers(path) }
    }
  }

  @ownerships[try @deciding_rule(path)].owner
}

// An owner's pattern that decides no file: it covers none, or later rules take all that it does.
pub data IdleOwnership { rule: Ownership, is_overridden: Bool }

pub spec fn lists_idle_ownerships(policy: Policy, files: Set<Text>, idle: [IdleOwnership]) -> Bool {
  every at, rule in policy.ownerships {
    (any path in files { decides(policy, at, path) })
      or any each in idle { identical(each.rule, rule) }
  }
}

// Returns them in the order that they're written.
pub fn Policy.idle_ownerships(self, files: Set<Text>) -> List<IdleOwnership> {
  claim lists_idle_ownerships(self, files, result)

  var is_deciding = List.filled(@ownerships.size, false)
  for path in files {
    invariant is_deciding.size == @ownerships.size and every at in 0..is_deciding.size {
      if is_deciding[at] {
        any file in files { decides(self, at, file) }
      }
    }

    if @deciding_rule(path) is some(at) { is_deciding[at] = true }
  }

  var idle = List<IdleOwnership>()
  for at, rule in @ownerships {
    if is_deciding[at] { continue }
    idle.push(IdleOwnership { rule, is_overridden: files.any(path => rule.pattern.covers(path)) })
  }

  idle
}

// Returns the permitted names that are in no owner rule.
pub fn Policy.unknown_permitted(self) -> List<Text> {
  @permitted.filter(name => not @ownerships.any(rule => rule.owner == name))
}

pub fn Policy.wants(self, path: Str) -> Bool { @wanted.any(pattern => pattern.covers(path)) }

pub fn Policy.declares_checked(self, path: Str) -> Bool {
  @checked.any(pattern => pattern.covers(path))
}

pub fn Policy.declares_public(self, include: Str) -> Bool {
  not places.has_parent_step(include) and @public.any(pattern => pattern.matches(include))
}

fn NoticeRule.covers(self, path: Str) -> Bool { @patterns.any(pattern => pattern.covers(path)) }

pub fn Policy.notice_for(self, path: Str) -> read Notice? {
  // The last rule that covers the file wins.
  claim (result is none) == not @notices.any(rule => rule.covers(path))
  claim if result is some(notice) {
    any at in 0..@notices.size {
      @notices[at].notice == notice
        and @notices[at].covers(path)
        and every later in at + 1..@notices.size { not @notices[later].covers(path) }
    }
  }

  @notices[try @notices.find_last_where(rule => rule.covers(path))].notice
}

// Returns a file's path in the export.
pub fn Policy.destination_of(self, path: Str) -> Text {
  @rewordings.apply_to_path(layout.move_file(@moves, path))
}

pub fn Policy.new_search_folders(self) -> List<Text> {
  layout.move_folders(@moves, @search_folders).map(folder => @rewordings.apply_to_path(folder))
}
