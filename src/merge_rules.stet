// How the picks at one place have to match what's wanted there. Only the Batch's claims use these.
part of batch

spec fn are_picks_of(picks: [Pick], wanted: [Want], assigned: Keys) -> Bool {
  picks.size == wanted.size and every at, pick in picks { is_pick_of(pick, wanted[at], assigned) }
}

// The pick reads a key that stands for the wanted field with the wanted arguments.
spec fn is_pick_of(pick: Pick, want: Want, assigned: Keys) -> Bool {
  assigned.call_of(pick.key) == want.call
    and pick.name == want.name
    and pick.position == want.position
    and pick.list_depth == want.returns.list_depth()
    and (pick.inner is none) == (want.inner is none)
}

// GraphQL allows one key for two leaves of the same type, or for two records that are wrapped in
// the same lists and non-nulls.
spec fn can_merge(a: Want, b: Want) -> Bool {
  a.call == b.call and match (a.inner is none, b.inner is none) {
    (true, true) => a.returns == b.returns
    (false, false) => a.returns.wrapping == b.returns.wrapping
    else => false
  }
}

// A record's kind is read from `__typename`, and may be any kind that can be at this place.
spec fn reads_kind(picks: Picks, tree: Wants, assigned: Keys) -> Bool {
  branches = picks.branches else return true
  assigned.call_of(branches.kind_key) == Call { field: "__typename", arguments: "" }
    and identical(branches.possible, tree.whole.kinds)
}

// No key comes to stand for another field, so earlier requesters' picks stay right.
spec fn keeps_keys(before: Keys, after: Keys) -> Bool {
  every key: Text {
    if before.call_of(key) is some(call) { after.call_of(key) == call }
  }
}

spec fn common_wants(tree: Wants, all: [Want]) -> [Want] {
  all.filter(want => not tree.depends_on_kind(want))
}

spec fn wants_of_kind(tree: Wants, all: [Want], kind: Str) -> [Want] {
  all.filter(want => tree.depends_on_kind(want) and want.scope.kinds.has(kind))
}

spec fn picks_of_kind(picks: Picks, kind: Str) -> [Pick] {
  branches = picks.branches else return []
  listed(branches.by_kind, kind)
}

spec fn listed(by_kind: Map<Text, List<Frozen<Pick>>>, kind: Str) -> [Pick] {
  picks = by_kind.get(kind) else return []
  picks.map(pick => pick.value)
}
