// Copies a tree of wants with the arguments that `choosing` chooses, and counts it afresh.
part of wants

pub fn settle(tree: Wants, schema: Schema, index: NamesakeIndex, max_size: Size?) -> Wants
    fails RequestError {
  claim if succeeds and max_size is some(limit) {
    every depth: Size { result.weight(depth) <= limit }
  }

  var settler = Settler {
    schema,
    chooser: Chooser(schema, index),
    families: Families(schema),
    max_size,
  }

  settler.settle(tree, schema.root, settler.families.place_of(Set.of([schema.root])))
}

type Settler {
  schema: read Schema,
  chooser: Chooser,
  families: Families,
  max_size: Size?,
  size: Size = 0,
}
  claim if @max_size is some(limit) { @size <= limit }

// `type_name` is narrower than the tree's own type if its field has moved to a kind.
fn Settler.settle(edit self, tree: Wants, type_name: Str, place: PlaceId) -> Wants
    fails RequestError {
  claim if fails error { error is :too_large(_) }
  claim @max_size == old @max_size and @size >= old @size
  claim if succeeds {
    every depth: Size { result.weight(depth) <= @size - old @size }
  }

  var settled = Wants { whole: Scope.whole(@schema, type_name) }
  for mention, want in tree.fields {
    invariant every depth: Size { settled.weight(depth) <= @size - old @size }

    scope = want.scope.moved_to(@schema, type_name) else {
      @grow(1)
      continue
    }

    family = @families.of(place, scope.type_name(), want.call.field)
    for at, piece in @chooser.pieces_of(want, scope, family) {
      // allow(may-not-terminate): It goes down a tree, whose depth `expand` has limited.
      sent = @settle_piece(want, piece, family.inner)
      _ = settled.fields.get_or_insert(Mention { ..copy mention, piece: at }, sent)
    }
  }

  settled
}

fn Settler.settle_piece(edit self, want: Want, piece: Piece, below: PlaceId) -> Want
    fails RequestError {
  claim if fails error { error is :too_large(_) }
  claim @max_size == old @max_size and @size >= old @size
  claim if succeeds {
    every depth: Size { result.weight(depth) <= @size - old @size }
  }

  call = Call { field: want.call.field, arguments: piece.arguments() }
  bytes = want.name.size + call.field.size + call.arguments.size
  @grow(1 + bytes / bytes_per_unit + scope_size(piece.scope))

  returns = copy @schema.known_field(piece.scope.type_name(), call.field).returns
  var inner: Wants? = none
  if want.inner is some(tree) { inner = @settle(tree, returns.name, below) }
  Want { name: want.name, call, returns, scope: piece.scope, position: want.position, inner }
}

fn Settler.grow(edit self, amount: Size) fails RequestError {
  if @max_size is some(limit) and amount > limit - @size { fail :too_large(limit) }
  @size += amount
}
