// Merges requests into one.
part merge_rules

import ./catalog { Request }
import ./keys { Keys, Shape, Signature }
import ./reader { Branches, Pick, Picks, Reader }
import ./schema { kind_field, kind_type }
import ./selections { Selection }
import ./wants { Call, Want, Wants }

const kind_signature = Signature {
  call: Call { field: kind_field, arguments: "" },
  shape: :leaf(kind_type),
}

// Requests that go to a server together. They should all come from Catalogs of its schema.
pub type Batch { merged: Selection, root: KeyTree }

// The keys for the records at one path of keys, and below it. A server pools the fields of all the
// branches that lead there, so one KeyTree chooses the keys for what may be many Selections.
type KeyTree { keys: Keys = Keys(), inner: Map<Text, KeyTree> = Map() }

pub fn Batch.new() -> Batch { Batch { merged: Selection(), root: KeyTree {} } }

// Merges a request in, and returns the Reader for its part of the answer. The Reader works on the
// answer to any query that this batch gives from now on, whatever else is added.
pub fn Batch.add(edit self, request: Request) -> Reader {
  Reader { root: merge(request.wants, edit @merged, edit @root) }
}

// Returns the merged request, as a GraphQL query on one line.
pub fn Batch.query(self) -> Text { @merged.query() }

fn merge(tree: Wants, edit selection: Selection, edit key_tree: KeyTree) -> Picks {
  claim keeps_keys(old key_tree.keys, key_tree.keys)
  claim reads_kind(result, tree, key_tree.keys)

  // Each want becomes one pick, for every record or for just its own kinds, and there are no
  // others.
  claim are_picks_of(result.common, common_wants(tree, tree.fields.values()), key_tree.keys)
  claim every kind: Text {
    are_picks_of(
      picks_of_kind(result, kind),
      wants_of_kind(tree, tree.fields.values(), kind),
      key_tree.keys,
    )
  }

  var picks = Picks {}
  if tree.fields.any((_, want) => tree.depends_on_kind(want)) {
    kind_key = key_tree.keys.assign(kind_signature)
    selection.add_leaf([], kind_key, kind_signature.call)
    picks.branches = Branches { kind_key, possible: tree.whole.kinds }
  }

  spec all = tree.fields.values()
  spec has_branches = picks.branches is not none

  for at in 0..tree.fields.size {
    invariant has_branches == (picks.branches is not none)

    // The picks so far match the wants so far.
    invariant are_picks_of(picks.common, common_wants(tree, all[..at]), key_tree.keys)
    invariant every kind: Text {
      are_picks_of(picks_of_kind(picks, kind), wants_of_kind(tree, all[..at], kind), key_tree.keys)
    }

    want = tree.fields.value_at(at)
    pick = merge_field(want, edit selection, edit key_tree)
    if tree.depends_on_kind(want) and edit picks.branches is some(branches) {
      add_for_kinds(edit branches.by_kind, want.scope.kinds.value, Frozen.of(pick))
    } else {
      picks.common.push(pick)
    }
  }

  picks
}

fn merge_field(want: Want, edit selection: Selection, edit key_tree: KeyTree) -> Pick {
  claim is_pick_of(result, want, key_tree.keys)
  claim keeps_keys(old key_tree.keys, key_tree.keys)

  // It shares its key with just those fields that it can be merged with, earlier or later.
  claim key_tree.keys.key_of(signature_of(want)) == result.key
  claim every other: Want {
    if (old key_tree).keys.key_of(signature_of(other)) is some(taken) {
      (taken == result.key) == can_merge(want, other)
    }
  }

  key = key_tree.keys.assign(signature_of(want))
  var inner: Picks? = none
  if want.inner is some(below) {
    edit subfields = selection.add_record(want.scope.conditions, key, want.call)
    inner = merge(below, edit subfields, edit key_tree.inner.get_or_insert(key, KeyTree {}))
  } else {
    selection.add_leaf(want.scope.conditions, key, want.call)
  }

  Pick {
    name: want.name,
    key,
    position: want.position,
    list_depth: want.returns.list_depth(),
    inner,
  }
}

fn signature_of(want: Want) -> Signature {
  shape: Shape = if want.inner is none {
    :leaf(want.returns)
  } else {
    :record(want.returns.wrapping)
  }

  Signature { call: want.call, shape }
}

fn add_for_kinds(
  edit by_kind: Map<Text, List<Frozen<Pick>>>,
  kinds: Set<Text>,
  pick: Frozen<Pick>,
) {
  claim every kind: Text {
    identical(
      listed(by_kind, kind),
      listed(old by_kind, kind) + if kinds.has(kind) { [pick.value] } else { [] },
    )
  }

  for kind in kinds {
    invariant every other: Text {
      identical(
        listed(by_kind, other),
        listed(old by_kind, other)
          + if kinds.has(other) and not _rest.has(other) { [pick.value] } else { [] },
      )
    }

    by_kind.get_or_insert(kind, []).push(pick)
  }
}
