// Refuses a request that gives one name to two different fields of the same record, since its view
// could hold only one of them. Branches that no record is in together may share a name. So may two
// spellings that come to the same arguments for each kind that they're both asked of.
//
// Telling whether two fields can meet means comparing them pair by pair. So that's done only for a
// *reused* name, which is one that stands for different fields or spellings at the same path of
// names.
import graph { UnionFind }
import ./arguments { Argument }
import ./overlaps { KindsId, Overlaps }
import ./refusals { RequestError }
import ./schema { Schema }
import ./choosing { NamesakeIndex }
import ./wants { Want, Wants }

// The path is built as a failure passes up. Carrying it down would keep a copy at every level,
// which is gigabytes for a deep request with long aliases.
type Clash { path: Text, first: Text, second: Text }

// The names at one path that are reused, or have a reused name below them.
type ReusedNames { names: Map<Text, ReusedNames> = Map() }

// A want with such a name, and the suspects among its subfields.
type Suspect {
  want: read Want,
  // Its index in `Checker.numbered`.
  number: Size,
  kinds: KindsId,
  // Its arguments, without those that are the default of all its kinds.
  decisive: List<Decisive>,
  inner: Suspects,
}

// `holders` are those of the suspect's kinds that have it as their default.
type Decisive { argument: Argument, holders: KindsId }

type Suspects = Map<Text, List<Suspect>>

type Checker {
  overlaps: Overlaps,
  is_settled: Bool,
  numbered: List<read Want> = [],
  // The suspects that have met, directly or through others.
  met: UnionFind = UnionFind(),
}

// Returns the fields that become one in the view though they're spelled differently.
pub fn check(tree: Wants, schema: Schema) -> NamesakeIndex fails RequestError {
  from tree, schema

  var checker = Checker { overlaps: Overlaps(schema), is_settled: false }
  checker.check(tree)

  var by_root = Map<Size, List<read Want>>(), index = NamesakeIndex()
  for number, want in checker.numbered {
    by_root.get_or_insert(checker.met.find(number), []).push(want)
  }

  for _, members in by_root {
    if members.any(want => not are_alike(members[0], want)) { index.add(members, schema) }
  }

  index
}

// Refuses a record that settling has left in two forms, since it would come back in halves. That
// takes a field that can't be sent on some kind, as it leaves out an argument that the kind
// requires.
pub fn check_settled(tree: Wants, schema: Schema) fails RequestError {
  var checker = Checker { overlaps: Overlaps(schema), is_settled: true }
  checker.check(tree)
}

fn Checker.check(edit self, take tree: read Wants) fails RequestError {
  suspects = @find_suspects(tree, find_reused([tree]))
  @check_all(suspects) catch clash { fail :clash(clash.path, clash.first, clash.second) }
}

fn find_reused(trees: [read Wants]) -> ReusedNames {
  var by_name = Map<Text, List<read Want>>()
  for tree in trees {
    for _, want in tree.fields { by_name.get_or_insert(want.name, []).push(want) }
  }

  var reused = ReusedNames {}
  for name, namesakes in by_name {
    var subtrees = List<read Wants>()
    for want in namesakes {
      if want.inner is some(inner) { subtrees.push(inner) }
    }

    // allow(may-not-terminate): It goes down a tree, whose depth `expand` has limited.
    below = find_reused(subtrees)
    if not below.names.is_empty() or namesakes.any(want => not are_alike(namesakes[0], want)) {
      reused.names[name] = below
    }
  }

  reused
}

fn Checker.find_suspects(edit self, take tree: read Wants, reused: ReusedNames) -> Suspects {
  from tree

  var suspects: Suspects = Map()
  for _, want in tree.fields {
    below = reused.names.get(want.name) else continue
    inner: Suspects = if want.inner is some(subtree) {
      @find_suspects(subtree, below)
    } else {
      Map()
    }

    suspects.get_or_insert(want.name, []).push(@suspect(want, inner))
  }

  suspects
}

fn Checker.suspect(edit self, take want: read Want, take inner: Suspects) -> Suspect {
  from want, inner

  kinds = @overlaps.id_of(want.scope)
  var decisive = List<Decisive>()
  for argument in arguments.split(want.call.arguments) {
    holders = @overlaps.with_default(kinds, want.call.field, argument)
    if @overlaps.size_of(holders) < want.scope.kinds.size {
      decisive.push(Decisive { argument, holders })
    }
  }

  @numbered.push(want)
  Suspect { want, number: @numbered.size - 1, kinds, decisive, inner }
}

fn Checker.check_all(edit self, suspects: Suspects) fails Clash {
  for name, namesakes in suspects {
    for at, suspect in namesakes {
      for earlier in namesakes[..at] { @check_pair(earlier, suspect) }
      @check_all(suspect.inner) catch clash { fail clash.under(name) }
    }
  }
}

fn Checker.check_pair(edit self, first: Suspect, second: Suspect) fails Clash {
  if not @overlaps.test(first.kinds, second.kinds) { return }
  if @differ(first, second) { fail Clash.between(first.want, second.want) }
  _ = @met.union(first.number, second.number)

  // The two become one record in the view, so their subfields meet as well.
  for name, namesakes in first.inner {
    others = second.inner.get(name) else continue
    for suspect in namesakes {
      for other in others {
        @check_pair(suspect, other) catch clash { fail clash.under(first.want.name) }
      }
    }
  }
}

// Records that are wrapped differently would be fetched apart, and the two answers needn't line up.
// GraphQL refuses one name for those too.
fn Checker.differ(edit self, first: Suspect, second: Suspect) -> Bool {
  if record_wrapping(first.want) != record_wrapping(second.want) { return true }
  if first.want.call == second.want.call { return false }
  if first.want.call.field != second.want.call.field { return true }
  if first.want.scope.kinds.is_empty() or (@is_settled and first.want.inner is not none) {
    return true
  }

  @asks_more(first, second) or @asks_more(second, first)
}

// Whether `first` has an argument that `second` lacks, and that some kind of both would notice.
fn Checker.asks_more(edit self, first: Suspect, second: Suspect) -> Bool {
  if first.decisive.is_empty() { return false }

  shared = @overlaps.count_shared(first.kinds, second.kinds)
  first.decisive.any(own => {
    @overlaps.count_shared(own.holders, second.kinds) < shared
      and not second.decisive.any(other => other.argument == own.argument)
  })
}

fn are_alike(first: Want, second: Want) -> Bool {
  first.call == second.call
    and first.trimmed == second.trimmed
    and record_wrapping(first) == record_wrapping(second)
}

fn record_wrapping(want: Want) -> Str? {
  if want.inner is none { none } else { want.returns.wrapping }
}

fn Clash.between(first: Want, second: Want) -> Clash {
  if first.call != second.call {
    return Clash { path: first.name, first: "{first.call}", second: "{second.call}" }
  }

  Clash {
    path: first.name,
    first: "{first.call}: {first.returns}",
    second: "{second.call}: {second.returns}",
  }
}

fn Clash.under(self, name: Str) -> Clash { Clash { ..self, path: "{name}.{@path}" } }
