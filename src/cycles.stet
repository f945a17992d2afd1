// Finds a fragment that includes itself. Fragments are numbered, and `includes[n]` lists the ones
// that fragment n names.
//
// The graph library finds cycles too, but doesn't prove that the chain it reports is real.

// An open fragment is on the search's path. Ranks count fragments in the order that they're
// cleared.
type Mark = unseen | open(depth: Size) | cleared(rank: Int)

// Whether each fragment of the chain includes the next, and the last is the first again.
pub spec fn is_cycle(includes: [List<Size>], chain: [Size]) -> Bool {
  chain.size >= 2 and chain[0] == chain[chain.size - 1] and is_chain(includes, chain)
}

// Returns a cycle if there is one. It keeps its own stack, since a chain can be of any length.
pub fn find(includes: [List<Size>]) -> List<Size>? {
  require includes.all(targets => targets.all(target => target < includes.size))
  claim if result is some(chain) { is_cycle(includes, chain) }
  claim if result is none {
    every chain: List<Size> { not is_cycle(includes, chain) }
  }

  var marks = List.filled(includes.size, Mark.unseen), cleared_count = 0
  var followed: List<Size> = List.filled(includes.size, 0)
  var path = List<Size>()
  for root in 0..includes.size {
    invariant path.is_empty() and marks.size == includes.size and followed.size == includes.size
    invariant has_cleared_followed(includes, marks, followed)

    if marks[root] is :cleared(_) { continue }
    marks[root] = :open(0)
    path.push(root)
    while path.last() is some(current) {
      invariant every n in 0..root { marks[n] is :cleared(_) }
      invariant marks[root] is not :unseen
      invariant is_chain(includes, path)
      invariant is_open_along(marks, path)

      // Once every fragment is cleared, this is what rules out a cycle.
      invariant is_ranked(includes, marks, cleared_count)

      target = includes[current].get(followed[current]) else {
        marks[current] = :cleared(cleared_count)
        cleared_count += 1
        _ = path.pop()
        continue
      }

      match marks[target] {
        :cleared(_) => followed[current] += 1
        :open(depth) => return path[depth..] + [target]
        :unseen => {
          marks[target] = :open(path.size)
          path.push(target)
        }
      }
    }
  }

  prove every chain: List<Size> { not is_cycle(includes, chain) } by {
    ranks_fall(includes, marks, cleared_count, chain, chain.size - 1)
  }

  none
}

spec fn is_chain(includes: [List<Size>], chain: [Size]) -> Bool {
  every i in 1..chain.size {
    chain[i - 1] < includes.size and includes[chain[i - 1]].has(chain[i])
  }
}

// The open fragments are exactly those on the path, and each knows its index there.
spec fn is_open_along(marks: [Mark], path: [Size]) -> Bool {
  (every i, n in path { n < marks.size and marks[n] is :open(depth) and depth == i })
    and every n, mark in marks {
      if mark is :open(depth) { depth < path.size and path[depth] == n }
    }
}

spec fn has_cleared_followed(includes: [List<Size>], marks: [Mark], followed: [Size]) -> Bool {
  followed.size == includes.size and every n, targets in includes {
    every i, target in targets {
      if i < followed[n] { target < marks.size and marks[target] is :cleared(_) }
    }
  }
}

// A cleared fragment includes only fragments that were cleared before it.
spec fn is_ranked(includes: [List<Size>], marks: [Mark], count: Int) -> Bool {
  marks.size == includes.size and every n, mark in marks {
    if mark is :cleared(rank) {
      rank < count and every target in includes[n] { is_below(marks, target, rank) }
    }
  }
}

spec fn is_below(marks: [Mark], n: Size, limit: Int) -> Bool {
  n < marks.size and marks[n] is :cleared(rank) and rank < limit
}

// Ranks fall along a chain, so it can't come back to where it began.
proof fn ranks_fall(includes: [List<Size>], marks: [Mark], count: Int, chain: [Size], at: Int) {
  require is_ranked(includes, marks, count)
  claim if is_chain(includes, chain) and 0 < at < chain.size and marks[chain[0]] is :cleared(rank) {
    is_below(marks, chain[at], rank)
  }

  if at > 1 { ranks_fall(includes, marks, count, chain, at - 1) }
}
