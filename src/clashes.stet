// Refuses a request that gives one name to two different fields of the same record, since its view
// could hold only one of them. Branches that no record is in together may share a name.
//
// Telling whether two fields can meet means comparing them pair by pair. So that's done only for a
// *disputed* name, which is one that stands for different fields at the same path of names.
import ./overlaps { KindsId, Overlaps }
import ./refusals { RequestError }
import ./wants { Want, Wants }

// The path is built as a failure passes up. Carrying it down would keep a copy at every level,
// which is gigabytes for a deep request with long aliases.
type Clash { path: Text, first: Text, second: Text }

// The names at one path that are disputed, or have a disputed name below them.
type Disputes { names: Map<Text, Disputes> = Map() }

// A want with such a name, and the suspects among its subfields.
type Suspect { want: read Want, kinds: KindsId, inner: Suspects }
type Suspects = Map<Text, List<Suspect>>

pub fn check(tree: Wants) fails RequestError {
  var overlaps = Overlaps()
  suspects = find_suspects(tree, find_disputes([tree]), edit overlaps)
  check_all(suspects, edit overlaps) catch clash {
    fail :clash(clash.path, clash.first, clash.second)
  }
}

fn find_disputes(trees: [read Wants]) -> Disputes {
  var by_name = Map<Text, List<read Want>>()
  for tree in trees {
    for _, want in tree.fields { by_name.get_or_insert(want.name, []).push(want) }
  }

  var disputes = Disputes {}
  for name, namesakes in by_name {
    var subtrees = List<read Wants>()
    for want in namesakes {
      if want.inner is some(inner) { subtrees.push(inner) }
    }

    // allow(may-not-terminate): It goes down a tree, whose depth `wants.expand` has limited.
    below = find_disputes(subtrees)
    if not below.names.is_empty() or namesakes.any(want => differ(namesakes[0], want)) {
      disputes.names[name] = below
    }
  }

  disputes
}

fn find_suspects(tree: Wants, disputes: Disputes, edit overlaps: Overlaps) -> Suspects {
  from tree

  var suspects: Suspects = Map()
  for _, want in tree.fields {
    below = disputes.names.get(want.name) else continue
    inner: Suspects = if want.inner is some(subtree) {
      find_suspects(subtree, below, edit overlaps)
    } else {
      Map()
    }

    suspects.get_or_insert(want.name, [])
      .push(Suspect { want, kinds: overlaps.id_of(want.scope), inner })
  }

  suspects
}

fn check_all(suspects: Suspects, edit overlaps: Overlaps) fails Clash {
  for name, namesakes in suspects {
    for at, suspect in namesakes {
      for earlier in namesakes[..at] { check_pair(earlier, suspect, edit overlaps) }
      check_all(suspect.inner, edit overlaps) catch clash { fail clash.under(name) }
    }
  }
}

fn check_pair(first: Suspect, second: Suspect, edit overlaps: Overlaps) fails Clash {
  if not overlaps.test(first.kinds, second.kinds) { return }
  if differ(first.want, second.want) { fail Clash.between(first.want, second.want) }

  // The two become one record in the view, so their subfields meet as well.
  for name, namesakes in first.inner {
    others = second.inner.get(name) else continue
    for suspect in namesakes {
      for other in others {
        check_pair(suspect, other, edit overlaps) catch clash { fail clash.under(first.want.name) }
      }
    }
  }
}

// Records that are wrapped differently would be fetched apart, and the two answers needn't line up.
// GraphQL refuses one name for those too.
fn differ(first: Want, second: Want) -> Bool {
  first.call != second.call or record_wrapping(first) != record_wrapping(second)
}

fn record_wrapping(want: Want) -> Str? {
  if want.inner is none { none } else { want.returns.wrapping }
}

fn Clash.between(first: Want, second: Want) -> Clash {
  if first.call != second.call {
    return Clash { path: first.name, first: "{first.call}", second: "{second.call}" }
  }

  Clash {
    path: first.name,
    first: "{first.call}: {first.returns}",
    second: "{second.call}: {second.returns}",
  }
}

fn Clash.under(self, name: Str) -> Clash { Clash { ..self, path: "{name}.{@path}" } }
