// Refuses a request that gives one name to two different fields of the same record, since its view
// could hold only one of them. Branches that no record is in together may share a name.
import ./refusals { RequestError }
import ./wants { Want, Wants }

// The path is built as a failure passes up. Carrying it down would keep a copy at every level,
// which is gigabytes for a deep request with long aliases.
type Clash { path: Text, first: Text, second: Text }

pub fn check(tree: Wants) fails RequestError {
  check_tree(tree) catch clash { fail :clash(clash.path, clash.first, clash.second) }
}

fn check_tree(tree: Wants) fails Clash {
  for name, namesakes in by_name(tree) {
    for at, want in namesakes {
      for earlier in namesakes[..at] { check_pair(earlier, want) }
      inner = want.inner else continue

      // allow(may-not-terminate): It goes down a tree, whose depth `wants.expand` has limited.
      check_tree(inner) catch clash { fail clash.under(name) }
    }
  }
}

fn check_pair(first: Want, second: Want) fails Clash {
  if not first.scope.overlaps(second.scope) { return }
  if first.call != second.call {
    fail Clash { path: first.name, first: "{first.call}", second: "{second.call}" }
  }

  first_inner = first.inner else return
  second_inner = second.inner else return
  if first.returns.wrapping != second.returns.wrapping {
    // GraphQL refuses this too. They'd be fetched apart, and the two answers needn't line up.
    fail Clash {
      path: first.name,
      first: "{first.call}: {first.returns}",
      second: "{second.call}: {second.returns}",
    }
  }

  // The two become one record in the view, so their subfields meet as well.
  others = by_name(second_inner)
  for _, want in first_inner.fields {
    namesakes = others.get(want.name) else continue
    for other in namesakes {
      check_pair(want, other) catch clash { fail clash.under(first.name) }
    }
  }
}

fn Clash.under(self, name: Str) -> Clash { Clash { ..self, path: "{name}.{@path}" } }

fn by_name(tree: Wants) -> Map<Text, List<read Want>> {
  var groups = Map<Text, List<read Want>>()
  for _, want in tree.fields { groups.get_or_insert(want.name, []).push(want) }
  groups
}
