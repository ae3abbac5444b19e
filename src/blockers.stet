// Works out which blockers hold back which wanted files.
//
// A blocker is a missing include, or a file with a fault. It holds back each file that reaches it
// through files with no fault. What lies behind another blocker doesn't count, since it goes when
// that one is replaced.
import ./selection
import ./survey { Survey, needs_of }

const named_blockers = 3

// What holds one wanted file back: how many blockers, and the first few of them.
pub data Holdup { count: Int = 0, first: List<Size> = [] }

// Returns a Holdup for each item. It's empty for one that isn't wanted.
pub fn holdups(survey: Survey) -> List<Holdup> {
  var found = List.filled(survey.items.size, Holdup {})
  each_hold(survey, (blocker, held) => {
    found[held].count += 1
    if found[held].first.size < named_blockers { found[held].first.push(blocker) }
  })

  found
}

pub data Rank {
  blocker: Size,
  releases: Int = 0,  // the wanted files that nothing else holds back
  holds: Int = 0,     // all the wanted files that it holds back
}

// Returns the blockers that hold back some other file, with the most rewarding to replace first.
pub fn ranking(survey: Survey) -> List<Rank> {
  found = holdups(survey)
  var ranks = Map<Size, Rank>()
  each_hold(survey, (blocker, held) => {
    edit rank = ranks.get_or_insert(blocker, Rank { blocker })
    rank.holds += 1
    if found[held].count == 1 and not survey.items[held].is_blocker() { rank.releases += 1 }
  })

  for blocker, edit rank in ranks {
    if rank.releases > 0 and survey.has_blocking_notice(survey.items[blocker].name()) {
      rank.releases = 0
    }
  }

  ranks.values().sorted_by(rank => (-rank.releases, -rank.holds, survey.items[rank.blocker].name()))
}

// Calls `visit` once for each blocker and each other wanted file that it holds back. The pairs
// aren't stored, since there can be as many as files times blockers.
fn each_hold(survey: Survey, visit: fn(Size, Size)) {
  users = selection.reversed(needs_of(survey.items))
  is_blocker = survey.items.map(item => item.is_blocker())
  is_wanted = survey.items.map(item => item.is_wanted())
  var last_reached_from = List.filled(users.size, -1), pending = List<Size>()
  for blocker in survey.by_name().filter(at => is_blocker[at]) {
    last_reached_from[blocker] = blocker
    pending.push(blocker)
    while pending.pop() is some(at) {
      for user in users[at] {
        if last_reached_from[user] == blocker { continue }
        last_reached_from[user] = blocker
        if is_wanted[user] { visit(blocker, user) }
        if not is_blocker[user] { pending.push(user) }
      }
    }
  }
}

// One include line, which leads from one item to another.
pub data Step { from: Size, line: Int, to: Size }

// The include lines that lead from a file to one of its blockers.
pub data Chain { blocker: Size, steps: List<Step> }

// Returns a shortest chain from `start` to each of its blockers, with the nearest first.
pub fn chains(survey: Survey, start: Size) -> List<Chain> {
  var arrivals = Map<Size, Step>(), pending = Deque<Size>(), found = List<Chain>()
  pending.push_back(start)
  while pending.pop_front() is some(from) {
    for link in survey.items[from].links() {
      to = link.target
      if to == start or arrivals.has(to) { continue }
      arrivals[to] = Step { from, line: link.include.line, to }
      if survey.items[to].is_blocker() {
        found.push(Chain { blocker: to, steps: steps_to(to, arrivals) })
      } else {
        pending.push_back(to)
      }
    }
  }

  found
}

fn steps_to(end: Size, arrivals: Map<Size, Step>) -> List<Step> {
  var steps = List<Step>(), at = end
  while arrivals.get(at) is some(step) {
    steps.push(step)
    at = step.from
  }

  steps.reversed()
}
