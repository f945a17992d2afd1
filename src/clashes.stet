// Refuses a request that gives one name to two different fields of the same record, since its view
// could hold only one of them. Branches that no record is in together may share a name.
import ./refusals { RequestError }
import ./wants { Want, Wants }

pub fn check(tree: Wants, prefix: Str = "") fails RequestError {
  for name, namesakes in by_name(tree) {
    path = prefix + name
    for at, want in namesakes {
      for earlier in namesakes[..at] { check_pair(earlier, want, path) }

      // allow(may-not-terminate): It goes down a tree, whose depth `wants.expand` has limited.
      if want.inner is some(inner) { check(inner, "{path}.") }
    }
  }
}

fn check_pair(first: Want, second: Want, path: Str) fails RequestError {
  if not first.scope.overlaps(second.scope) { return }
  if first.call != second.call { fail :clash(path, "{first.call}", "{second.call}") }

  first_inner = first.inner else return
  second_inner = second.inner else return
  if first.returns.wrapping != second.returns.wrapping {
    // GraphQL refuses this too. They'd be fetched apart, and the two answers needn't line up.
    fail :clash(path, "{first.call}: {first.returns}", "{second.call}: {second.returns}")
  }

  // The two become one record in the view, so their subfields meet as well.
  others = by_name(second_inner)
  for _, want in first_inner.fields {
    namesakes = others.get(want.name) else continue
    for other in namesakes { check_pair(want, other, "{path}.{want.name}") }
  }
}

fn by_name(tree: Wants) -> Map<Text, List<read Want>> {
  var groups = Map<Text, List<read Want>>()
  for _, want in tree.fields { groups.get_or_insert(want.name, []).push(want) }
  groups
}
