// What a view has to be, and when an answer has to be refused. Only the Reader's claims use these.
part of reader

// A null stays null, and a list keeps all its items, in order.
spec fn is_view(view: Tree, value: Tree, sources: [read Picks], list_depth: Int) -> Bool {
  decreases (value.weight(), 2)

  match value {
    :null => view is :null
    :list(items) => view is :list(views)
      and views.size == items.size
      and every at, item in items { is_view(views[at], item, sources, list_depth - 1) }
    else => is_record_view(view, value, picks_in_order(sources, value))
  }
}

// The view has the picked names and no others, in order, each with its own field's value.
spec fn is_record_view(view: Tree, record: Tree, picks: [read Pick]) -> Bool {
  decreases (record.weight(), 1)

  view is :object(members)
    and members.names == names_in_order(picks)
    and every at, name in members.names {
      is_field_view(members.values[at], record, named(picks, name))
    }
}

// A leaf is the value under its key, untouched. A record is cut down to its subfields.
spec fn is_field_view(view: Tree, record: Tree, namesakes: [read Pick]) -> Bool {
  decreases (record.weight(), 0)

  first = namesakes.first() else return false
  value = record.member_named(first.key) else return false
  if first.inner is none { return view == value }
  is_view(view, value, subfields(namesakes), first.list_depth)
}

// Whether the value is lists of records, nested `list_depth` deep, and each record has all that's
// picked from it. A null may stand for any list or record.
spec fn is_complete(value: Tree, sources: [read Picks], list_depth: Int) -> Bool {
  decreases (value.weight(), 2)

  match value {
    :null => true
    :list(items) => list_depth > 0
      and every item in items { is_complete(item, sources, list_depth - 1) }
    :object(_) => list_depth == 0
      and sources.all(source => has_known_kind(value, source))
      and has_fields(value, picks_in_order(sources, value))
    else => false
  }
}

spec fn has_fields(record: Tree, picks: [read Pick]) -> Bool {
  decreases (record.weight(), 1)

  every pick in picks { has_field(record, named(picks, pick.name)) }
}

spec fn has_field(record: Tree, namesakes: [read Pick]) -> Bool {
  decreases (record.weight(), 0)

  first = namesakes.first() else return false
  value = record.member_named(first.key) else return false
  first.inner is none or is_complete(value, subfields(namesakes), first.list_depth)
}

// A record needs a kind only if some pick depends on it.
spec fn has_known_kind(record: Tree, source: Picks) -> Bool {
  branches = source.branches else return true
  record.member_named(branches.kind_key) is some(:text(kind)) and branches.possible.has(kind)
}

spec fn picks_in_order(sources: [read Picks], record: Tree) -> [read Pick] {
  picks = sources.flat_map(source => picks_that_apply(source, record))

  // Only a list in a proof can be too long to sort.
  if picks.size > Size.max_items() { picks } else { picks.sorted_by(pick => pick.position) }
}

spec fn picks_that_apply(source: Picks, record: Tree) -> [read Pick] {
  branches = source.branches else return source.common
  some(:text(kind)) = record.member_named(branches.kind_key) else return source.common
  for_kind = branches.by_kind.get(kind) else return source.common
  source.common + for_kind.map(pick => pick.value)
}

// Each name once, where it first appears.
spec fn names_in_order(picks: [read Pick]) -> [Text] {
  last = picks.last() else return []
  earlier = names_in_order(picks[..picks.size - 1])
  if earlier.has(last.name) { earlier } else { earlier + [last.name] }
}

spec fn named(picks: [read Pick], name: Str) -> [read Pick] {
  picks.filter(pick => pick.name == name)
}

spec fn subfields(namesakes: [read Pick]) -> [read Picks] {
  namesakes.filter_map(pick => pick.inner)
}

// A failure is either for a gap in the answer, or for a limit that was given.
spec fn is_justified(error: AnswerError, has_gap: Bool, limit: Size?) -> Bool {
  if error.problem is :too_large { limit is not none } else { has_gap }
}
