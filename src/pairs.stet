// Goes through the pairs of fields that one record would have under one name, and that so become
// one in the view. Branches that no record is in together have no such pairs.
//
// Telling whether two fields can meet means comparing them pair by pair. So that's done only for a
// *reused* name, which is one that stands for different fields or spellings at the same path of
// names.
import ./arguments { Argument }
import ./overlaps { KindsId, Overlaps }
import ./refusals { RequestError }
import ./schema { Schema }
import ./wants { Want, Wants }

// Two fields that can't be one. The path is built as a failure passes up. Carrying it down would
// keep a copy at every level, which is gigabytes for a deep request with long aliases.
pub data Clash { path: Text, first: Text, second: Text }

// The names at one path that are reused, or have a reused name below them.
type ReusedNames { names: Map<Text, ReusedNames> = Map() }

// A want with such a name, and the suspects among its subfields.
pub data Suspect {
  want: read Want,
  // Its index in `Pairs.numbered`.
  number: Size,
  kinds: KindsId,
  // Its arguments, without those that are the default of all its kinds.
  decisive: List<Decisive>,
  inner: Suspects,
}

// `holders` are those of the suspect's kinds that have it as their default.
pub data Decisive { argument: Argument, holders: KindsId }

pub type Suspects = Map<Text, List<Suspect>>

pub type Pairs { overlaps: Overlaps, numbered: List<read Want> = [] }

pub fn Pairs.new(schema: Schema) -> Pairs {
  from schema

  Pairs { overlaps: Overlaps(schema) }
}

// Calls `visit` with each pair. If it fails, the request is refused with that clash's whole path.
pub fn Pairs.for_each(
  edit self,
  take tree: read Wants,
  visit: fn(edit Overlaps, Suspect, Suspect) fails Clash,
) fails RequestError {
  suspects = @find_suspects(tree, find_reused([tree]))
  @visit_all(suspects, visit) catch clash { fail :clash(clash.path, clash.first, clash.second) }
}

// Returns the wants that were suspects, by their numbers.
pub fn Pairs.into_numbered(take self) -> List<read Want> { take @numbered }

fn find_reused(trees: [read Wants]) -> ReusedNames {
  var by_name = Map<Text, List<read Want>>()
  for tree in trees {
    for _, want in tree.fields { by_name.get_or_insert(want.name, []).push(want) }
  }

  var reused = ReusedNames {}
  for name, namesakes in by_name {
    var subtrees = List<read Wants>()
    for want in namesakes {
      if want.inner is some(inner) { subtrees.push(inner) }
    }

    // allow(may-not-terminate): It goes down a tree, whose depth `expand` has limited.
    below = find_reused(subtrees)
    if not below.names.is_empty() or namesakes.any(want => not want.is_like(namesakes[0])) {
      reused.names[name] = below
    }
  }

  reused
}

fn Pairs.find_suspects(edit self, take tree: read Wants, reused: ReusedNames) -> Suspects {
  from tree

  var suspects: Suspects = Map()
  for _, want in tree.fields {
    below = reused.names.get(want.name) else continue
    inner: Suspects = if want.inner is some(subtree) {
      @find_suspects(subtree, below)
    } else {
      Map()
    }

    suspects.get_or_insert(want.name, []).push(@suspect(want, inner))
  }

  suspects
}

fn Pairs.suspect(edit self, take want: read Want, take inner: Suspects) -> Suspect {
  from want, inner

  kinds = @overlaps.id_of(want.scope)
  var decisive = List<Decisive>()
  for argument in arguments.split(want.call.arguments) {
    holders = @overlaps.with_default(kinds, want.call.field, argument)
    if @overlaps.size_of(holders) < want.scope.kinds.size {
      decisive.push(Decisive { argument, holders })
    }
  }

  @numbered.push(want)
  Suspect { want, number: @numbered.size - 1, kinds, decisive, inner }
}

fn Pairs.visit_all(
  edit self,
  suspects: Suspects,
  visit: fn(edit Overlaps, Suspect, Suspect) fails Clash,
) fails Clash {
  for name, namesakes in suspects {
    for at, suspect in namesakes {
      for earlier in namesakes[..at] { @visit_pair(earlier, suspect, visit) }
      @visit_all(suspect.inner, visit) catch clash { fail clash.under(name) }
    }
  }
}

fn Pairs.visit_pair(
  edit self,
  first: Suspect,
  second: Suspect,
  visit: fn(edit Overlaps, Suspect, Suspect) fails Clash,
) fails Clash {
  if not @overlaps.test(first.kinds, second.kinds) { return }
  visit(edit @overlaps, first, second)

  // The two become one record in the view, so their subfields meet as well.
  for name, namesakes in first.inner {
    others = second.inner.get(name) else continue
    for suspect in namesakes {
      for other in others {
        @visit_pair(suspect, other, visit) catch clash { fail clash.under(first.want.name) }
      }
    }
  }
}

fn Clash.under(self, name: Str) -> Clash { Clash { ..self, path: "{name}.{@path}" } }
