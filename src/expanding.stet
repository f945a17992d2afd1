// Expands one requester's fragments and branches into a tree of wants.
import ./budget { Budget }
import ./declarations { FieldType }
import ./defaults/trimming { Trimmed, Trimmer }
import ./refusals { RequestError }
import ./schema { Schema }
import ./scopes { Scope }
import ./syntax { Field, Fragment, Item }
import ./tokens { max_nesting }
import ./wants { Call, Mention, Want, Wants, grows_by_at_most }

// The query and the fragments have to be checked and filled in. One of the request's `own`
// fragments stands in for a shared one of the same name.
pub fn expand(
  query: [Item],
  schema: Schema,
  shared: Map<Text, Fragment>,
  own: Map<Text, Fragment>,
  max_size: Size?,
) -> Wants fails RequestError {
  claim if succeeds and max_size is some(limit) {
    every depth: Size { result.weight(depth) <= limit }
  }

  root = Scope.whole(schema, schema.root)
  var expander = Expander {
    schema,
    shared,
    own,
    trimmer: Trimmer(schema),
    budget: Budget(max_size),
  }

  var tree = Wants(root)
  expander.add_items(edit tree, root, schema.root, query) catch TooDeep(_) {
    fail RequestError.too_deep
  }

  tree
}

type Expander {
  schema: read Schema,
  shared: read Map<Text, Fragment>,
  own: read Map<Text, Fragment>,
  trimmer: Trimmer,
  budget: Budget,
}

// `written_on` is the type that the items were checked against. The scope's type is a subtype of
// it.
fn Expander.add_items(edit self, edit tree: Wants, scope: Scope, written_on: Str, items: [Item])
    fails RequestError | TooDeep {
  max_depth max_nesting
  claim never fails RequestError.cycle(_)
  claim if fails RequestError(error) { error is :too_large(_) }
  claim @budget.max_size == old @budget.max_size and @budget.spent >= old @budget.spent
  claim if succeeds {
    grows_by_at_most(old tree, tree, @budget.spent - old @budget.spent)
  }

  for item in items {
    match item {
      :field(field) => @add_field(edit tree, scope, written_on, field)
      :branch(branch) => {
        @budget.count_step()
        @add_fragment(edit tree, scope, branch)
      }
      :group(inner) => {
        @budget.count_step()
        @add_items(edit tree, scope, written_on, inner)
      }
      :condition(_) => panic("filling in leaves no conditions")
      :spread(name) => {
        @budget.count_spread(name)
        if not tree.add_spread(name, scope) { continue }

        @budget.count_conditions(scope)
        fragment =
          @own.get(name) else @shared.get(name) else panic("a checked document's fragments exist")
        @add_fragment(edit tree, scope, fragment)
      }
    }
  }
}

fn Expander.add_fragment(edit self, edit tree: Wants, scope: Scope, fragment: Fragment) {
  // `narrow` would go through all the scope's kinds to find that a supertype rules out none.
  if @schema.is_subtype(scope.type_name(), fragment.on) {
    return @add_items(edit tree, scope, fragment.on, fragment.items)
  }

  narrowed = scope.narrow(@schema, fragment.on) else return
  if narrowed.conditions != scope.conditions { @budget.count_kinds(narrowed) }
  @add_items(edit tree, narrowed, fragment.on, fragment.items)
}

fn Expander.add_field(edit self, edit tree: Wants, outer: Scope, written_on: Str, asked: Field) {
  claim never fails RequestError.cycle(_)
  claim if fails RequestError(error) { error is :too_large(_) }
  claim @budget.max_size == old @budget.max_size and @budget.spent >= old @budget.spent
  claim if succeeds {
    grows_by_at_most(old tree, tree, @budget.spent - old @budget.spent)
  }

  scope = @field_scope(outer, written_on, asked.field)

  // Its defaults count too, since they're copied before they can be trimmed.
  @budget.count_field(asked.name, asked.field, asked.arguments.size(), scope)
  if not @can_send(scope, written_on, asked.field) { return }

  written = @field_type(written_on, asked.field)
  is_record = @schema.is_record(written.name)
  Trimmed { remaining, removed } = @trimmer.trim(scope, asked.field, asked.arguments.joined())
  call = Call { field: asked.field, arguments: remaining }
  mention = Mention { name: asked.name, call, conditions: scope.conditions }
  edit want = tree.get_or_add(mention, () => {
    returns = @field_type(scope.type_name(), asked.field)
    inner: Wants? = if is_record { Wants(Scope.whole(@schema, returns.name)) } else { none }

    Want {
      name: asked.name,
      call,
      trimmed: removed,
      returns,
      scope,
      position: @budget.spent,
      inner,
    }
  })

  if edit want.inner is some(inner) {
    @add_items(edit inner, inner.whole, written.name, asked.items)
  }
}

// Returns the scope in which to ask for a field. That's `outer`, unless its type differs from the
// one that the field was written on in a way that a server would notice.
fn Expander.field_scope(self, outer: Scope, written_on: Str, field: Str) -> Scope {
  if not outer.kinds.is_empty() and @schema.stays_on(written_on, outer.type_name(), field) {
    outer.seen_as(written_on)
  } else {
    outer
  }
}

// A server refuses a branch in an interface that nothing implements. So a field there can't stay on
// the type that it was written on, even if it then lacks a required argument.
fn Expander.can_send(self, scope: Scope, written_on: Str, field: Str) -> Bool {
  not (scope.kinds.is_empty() and @schema.requires_more(scope.type_name(), written_on, field))
}

fn Expander.field_type(self, type_name: Str, field: Str) -> FieldType {
  @schema.known_field(type_name, field).returns
}
