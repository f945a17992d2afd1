// Merges requests into one.
import ./catalog { Request }
import ./keys { Keys, Signature }
import ./selections { Selection }
import ./wants { Want, Wants }

// Requests that go to a server together. They should all come from Catalogs of its schema.
pub type Batch { merged: Selection, root: Place }

// The records at one path of keys. A server pools the fields of all the branches that lead there,
// so one Place chooses the keys for what may be many Selections.
type Place { keys: Keys = Keys(), inner: Map<Text, Place> = Map() }

pub fn Batch.new() -> Batch { Batch { merged: Selection(), root: Place {} } }

pub fn Batch.add(edit self, request: Request) { merge(request.wants, edit @merged, edit @root) }

// Returns the merged request, as a GraphQL query on one line.
pub fn Batch.query(self) -> Text {
  var out = ""
  @merged.write(edit out)
  out
}

fn merge(tree: Wants, edit selection: Selection, edit place: Place) {
  for _, want in tree.fields {
    key = place.keys.assign(signature_of(want))
    if want.inner is some(below) {
      edit subfields = selection.add_record(want.scope.conditions, key, want.call)
      merge(below, edit subfields, edit place.inner.get_or_insert(key, Place {}))
    } else {
      selection.add_leaf(want.scope.conditions, key, want.call)
    }
  }
}

// Records of any two types have the same shape, since their own fields get keys in turn.
fn signature_of(want: Want) -> Signature {
  shape = if want.inner is none { "{want.returns}" } else { want.returns.wrapping }
  Signature { call: want.call, shape }
}
