// Copies a tree of wants with the arguments that the plan chooses, and counts it afresh.
part of plan

fn settle(tree: Wants, schema: Schema, index: NamesakeIndex, max_size: Size?) -> Wants
    fails RequestError {
  claim if succeeds and max_size is some(limit) {
    every depth: Size { result.weight(depth) <= limit }
  }

  var settler = Settler {
    schema,
    index,
    overlaps: Overlaps(schema),
    families: Families(schema),
    budget: Budget(max_size),
  }

  settler.settle(tree, schema.root, settler.families.place_of(Set.of([schema.root])))
}

type Settler {
  schema: read Schema,
  index: read NamesakeIndex,
  overlaps: Overlaps,
  families: Families,
  budget: Budget,
}

// `type_name` is narrower than the tree's own type if its field has moved to a kind.
fn Settler.settle(edit self, tree: Wants, type_name: Str, place: PlaceId) -> Wants
    fails RequestError {
  claim if fails error { error is :too_large(_) }
  claim @budget.max_size == old @budget.max_size and @budget.spent >= old @budget.spent
  claim if succeeds {
    every depth: Size { result.weight(depth) <= @budget.spent - old @budget.spent }
  }

  var settled = Wants(Scope.whole(@schema, type_name))
  for mention, want in tree.fields {
    invariant every depth: Size { settled.weight(depth) <= @budget.spent - old @budget.spent }

    scope = want.scope.moved_to(@schema, type_name) else {
      // The narrower type rules this want out. It's passed over again for each kind that its field
      // is sent on, so it counts, as an impossible branch does.
      @budget.count_step()
      continue
    }

    family = @families.of(place, scope.type_name(), want.call.field)
    for at, piece in @pieces_of(want, scope, family) {
      // allow(may-not-terminate): It goes down a tree, whose depth `expand` has limited.
      sent = @settle_piece(want, piece, family.inner)
      settled.add(Mention { ..copy mention, piece: at }, sent)
    }
  }

  settled
}

fn Settler.settle_piece(edit self, want: Want, piece: Piece, below: PlaceId) -> Want
    fails RequestError {
  claim if fails error { error is :too_large(_) }
  claim @budget.max_size == old @budget.max_size and @budget.spent >= old @budget.spent
  claim if succeeds {
    every depth: Size { result.weight(depth) <= @budget.spent - old @budget.spent }
  }

  call = Call { field: want.call.field, arguments: piece.arguments() }
  @budget.count_field(want.name, call.field, call.arguments.size, piece.scope)

  returns = copy @schema.known_field(piece.scope.type_name(), call.field).returns
  var inner: Wants? = none
  if want.inner is some(tree) { inner = @settle(tree, returns.name, below) }
  Want { name: want.name, call, returns, scope: piece.scope, position: want.position, inner }
}
