// Decides which files leave. Here a file is just a number, and `needs[a]` lists what a includes.

pub spec fn is_graph(edges: [List<Size>]) -> Bool {
  every from in 0..edges.size {
    every to in edges[from] { to < edges.size }
  }
}

// No edge leads out of the set.
pub spec fn is_closed(edges: [List<Size>], set: [Bool]) -> Bool {
  set.size == edges.size and every from in 0..edges.size {
    if set[from] {
      every to in edges[from] { to < set.size and set[to] }
    }
  }
}

pub spec fn is_subset(small: [Bool], large: [Bool]) -> Bool {
  small.size == large.size and every at in 0..small.size {
    if small[at] { large[at] }
  }
}

// The set could be published: none of its files has a fault, and it has all that they include.
pub spec fn is_publishable(needs: [List<Size>], is_faulty: [Bool], set: [Bool]) -> Bool {
  is_closed(needs, set)
    and is_faulty.size == set.size
    and every at in 0..set.size { not (set[at] and is_faulty[at]) }
}

// Returns a flag for each file that leaves.
pub fn select(needs: [List<Size>], is_faulty: [Bool], is_wanted: [Bool]) -> List<Bool> {
  proved require is_graph(needs) and is_faulty.size == needs.size and is_wanted.size == needs.size
  claim is_publishable(needs, is_faulty, result)

  // If there's any way to publish a wanted file, it leaves.
  claim every other: [Bool] {
    if is_publishable(needs, is_faulty, other) {
      every at in 0..needs.size {
        if other[at] and is_wanted[at] { result[at] }
      }
    }
  }

  // The wanted files that leave couldn't do without any of the others.
  claim every other: [Bool] {
    if is_closed(needs, other) and every at in 0..needs.size {
      if result[at] and is_wanted[at] { other[at] }
    } {
      is_subset(result, other)
    }
  }

  users = reversed(needs)
  is_held = reach(users, is_faulty)

  // The files that aren't held make up the largest publishable set.
  prove is_closed(needs, complement(is_held))
  prove every other: [Bool] {
    if is_publishable(needs, is_faulty, other) { is_subset(is_held, complement(other)) }
  }

  reach(needs, List.filled_by(needs.size, at => is_wanted[at] and not is_held[at]))
}

spec fn complement(set: [Bool]) -> [Bool] { set.map(is_in => not is_in) }

// Returns, for each file, the files that include it.
pub fn reversed(edges: [List<Size>]) -> List<List<Size>> {
  proved require is_graph(edges)
  claim result.size == edges.size and is_graph(result)
  claim every from in 0..edges.size {
    every to in edges[from] { result[to].has(from) }
  }

  claim every to in 0..edges.size {
    every from in result[to] { edges[from].has(to) }
  }

  var users = List.filled(edges.size, List<Size>())
  for from, targets in edges {
    for to in targets { users[to].push(from) }
  }

  users
}

// Returns the smallest closed set that has all of the starts.
fn reach(edges: [List<Size>], starts: [Bool]) -> List<Bool> {
  proved require is_graph(edges) and starts.size == edges.size
  claim is_closed(edges, result) and is_subset(starts, result)
  claim every other: [Bool] {
    if is_closed(edges, other) and is_subset(starts, other) { is_subset(result, other) }
  }

  var is_reached = copy starts
  var pending: List<Size> = List.filled_by(starts.size, at => Size(at))
  pending.retain(at => starts[at])
  while pending.pop() is some(from) {
    invariant is_under_way(edges, starts, is_reached, pending)

    // Only a pending file can still have an edge to one that hasn't been reached.
    invariant every at in 0..edges.size {
      if is_reached[at] and not pending.has(at) {
        every to in edges[at] { is_reached[to] }
      }
    }

    for done, to in edges[from] {
      invariant every at in 0..done { is_reached[edges[from][at]] }
      invariant every at in 0..edges.size {
        if is_reached[at] and not pending.has(at) and at != from {
          every next in edges[at] { is_reached[next] }
        }
      }

      if not is_reached[to] {
        is_reached[to] = true
        pending.push(to)
      }
    }
  }

  is_reached
}

// The search has its starts, and nothing that a closed set around them could leave out.
spec fn is_under_way(
  edges: [List<Size>],
  starts: [Bool],
  is_reached: [Bool],
  pending: [Size],
) -> Bool {
  is_subset(starts, is_reached)
    and (every at in pending { at < is_reached.size and is_reached[at] })
    and every other: [Bool] {
      if is_closed(edges, other) and is_subset(starts, other) { is_subset(is_reached, other) }
    }
}

test "a fault holds back all that leads to it, even around a cycle" {
  // 0 and 1 include each other, and 1 includes the faulty 2 and the sound 3. 4 includes only 5.
  needs: List<List<Size>> = [[1], [0, 2, 3], [], [], [5], [4, 5]]
  is_faulty = [false, false, true, false, false, false]
  is_wanted = [true, false, false, false, true, false]
  expect select(needs, is_faulty, is_wanted) == [false, false, false, false, true, true]
}
