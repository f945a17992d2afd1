// Checks a document as it's written, including its unused fragments and impossible branches.
import scan
import ./arguments { Bindings }
import ./cycles
import ./filling
import ./fitting { Fitter, Misfit }
import ./refusals { RequestError }
import ./schema { Schema }
import ./syntax { Document, Field, Fragment, Item, Query }

// A document in which everything that's named exists, the arguments fit, and no fragment includes
// itself.
pub type CheckedDocument {
  pub readonly queries: List<Query>,
  pub readonly fragments: Map<Text, Fragment>,
  // The templates that it includes, directly or not.
  included: List<Text>,
  may_have_blanks: Bool,
}

// Whether each fragment of the chain includes the next, and the last is the first again.
pub spec fn is_cycle(written: Document, chain: [Text]) -> Bool {
  chain.size >= 2
    and chain[0] == chain[chain.size - 1]
    and every i in 1..chain.size { includes(written, chain[i - 1], chain[i]) }
}

pub spec fn has_no_cycle(written: Document) -> Bool {
  every chain: List<Text> { not is_cycle(written, chain) }
}

spec fn includes(written: Document, outer: Str, inner: Str) -> Bool {
  any entry in written.fragments { entry.0 == outer and has_spread(entry.1.items, inner) }
}

// Whether `...name` is among the items, at any depth.
spec fn has_spread(items: [Item], name: Str) -> Bool {
  any item in items {
    match item {
      :field(field) => has_spread(field.items, name)
      :branch(branch) => has_spread(branch.items, name)
      :group(inner) => has_spread(inner, name)
      :spread(other) => other == name
      :condition(_) => false
    }
  }
}

// Whether the schema allows the arguments of every field that's written, whether it's used or not.
pub spec fn arguments_fit(written: Document, schema: Schema, bindings: Bindings) -> Bool {
  (every query in written.queries { items_fit(schema, bindings, schema.root, query.items) })
    and every entry in written.fragments { items_fit(schema, bindings, entry.1.on, entry.1.items) }
}

spec fn items_fit(schema: Schema, bindings: Bindings, written_on: Str, items: [Item]) -> Bool {
  every item in items {
    match item {
      :field(field) => field_fits(schema, bindings, written_on, field)
      :branch(branch) => items_fit(schema, bindings, branch.on, branch.items)
      :group(inner) => items_fit(schema, bindings, written_on, inner)
      :spread(_) | :condition(_) => true
    }
  }
}

// A field that doesn't exist is refused for that, and not for its arguments.
spec fn field_fits(schema: Schema, bindings: Bindings, written_on: Str, asked: Field) -> Bool {
  declared = schema.find_field(written_on, asked.field) else return true
  fitting.members_fit(schema, bindings, asked.given, declared.parameters)
    and items_fit(schema, bindings, declared.returns.name, asked.items)
}

pub spec fn templates_fit(
  included: [Text],
  shared: Map<Text, Fragment>,
  schema: Schema,
  bindings: Bindings,
) -> Bool {
  every name in included {
    if shared.get(name) is some(template) {
      items_fit(schema, bindings, template.on, template.items)
    }
  }
}

pub fn parse(text: Str) -> Document fails RequestError {
  syntax.parse(text) catch error {
    match error {
      scan.ParseError(cause) => fail :syntax(cause)
      TooDeep(_) => fail :too_deep
    }
  }
}

// The document may include the `shared` fragments, which were checked earlier. The templates among
// them that are `included` are checked again, with these bindings.
pub fn CheckedDocument.check(
  take written: Document,
  schema: Schema,
  shared: Map<Text, Fragment>,
  included: [Text],
  bindings: Bindings,
) -> CheckedDocument fails RequestError {
  spec all_fit = arguments_fit(old written, schema, bindings)
    and templates_fit(included, shared, schema, bindings)

  claim if succeeds { has_no_cycle(old written) }
  claim if fails :cycle(chain) { is_cycle(old written, chain) }
  claim if succeeds { all_fit }
  claim if fails error and error.is_about_arguments() { not all_fit }

  spec original = written
  var fragments = Map<Text, Fragment>()
  for (name, fragment) in take written.fragments {
    if shared.has(name) or fragments.has(name) { fail :duplicate_fragment(name) }
    fragments[name] = fragment
  }

  var checker = Checker { fitter: Fitter(schema, bindings), shared, own: fragments }
  var numbered = List<List<Size>>()
  for at in 0..fragments.size {
    // This ties the numbers that `cycles.find` sees to the fragments as they're written.
    invariant numbered.size == at and every n in 0..at {
      are_positions(numbered[n], fragments.value_at(n).items, fragments)
    }

    fragment = fragments.value_at(at)
    numbered.push(checker.check(fragment.on, fragment.items))
  }

  if cycles.find(numbered) is some(chain) {
    names = chain.map(n => copy fragments.key_at(n))
    proof same_cycles(original, fragments, numbered, chain, names)
    fail :cycle(names)
  }

  prove every names: List<Text> { not is_cycle(original, names) } by {
    no_named_cycle(original, fragments, numbered, names)
  }

  for query in written.queries { _ = checker.check(schema.root, query.items) }
  for name in included { _ = checker.check(shared[name].on, shared[name].items) }

  CheckedDocument {
    queries: written.queries,
    fragments,
    included,
    may_have_blanks: written.may_have_blanks,
  }
}

// Returns a request's query and its own fragments, filled in. Those then have its own copies of the
// templates that it includes.
pub fn CheckedDocument.fill_in(
  take self,
  shared: Map<Text, Fragment>,
  bindings: Bindings,
) -> (List<Item>, Map<Text, Fragment>) fails RequestError {
  require @queries.size == 1

  var query = @queries.remove(0).items, fragments = take @fragments

  // Most requests have nothing to fill in, and this saves going through their items.
  if not @may_have_blanks and @included.is_empty() { return (query, fragments) }

  for name in @included { fragments[name] = shared[name] }

  filling.fill_in(edit query, bindings)
  for _, edit fragment in fragments { filling.fill_in(edit fragment.items, bindings) }
  (query, fragments)
}

type Checker { fitter: Fitter, shared: read Map<Text, Fragment>, own: read Map<Text, Fragment> }

// Returns the positions of the document's own fragments that the items include, at any depth. A
// shared fragment can't lead back to those, so it can't be part of a cycle.
fn Checker.check(edit self, type_name: Str, items: [Item]) -> List<Size> fails RequestError {
  proved require every name, _ in @own { not @shared.has(name) }
  claim if succeeds { are_positions(result, items, @own) }
  claim if succeeds {
    items_fit(@fitter.schema, @fitter.bindings, type_name, items)
  }

  claim if fails error and error.is_about_arguments() {
    not items_fit(@fitter.schema, @fitter.bindings, type_name, items)
  }

  claim never fails :cycle(_)

  if not @fitter.schema.is_record(type_name) { fail :unknown_type(type_name) }

  var included = List<Size>()
  for item in items {
    match item {
      :field(field) => included.append(@check_field(type_name, field))
      :branch(branch) => included.append(@check(branch.on, branch.items))
      :group(inner) => included.append(@check(type_name, inner))
      :spread(name) => if not @shared.has(name) {
        included.push(@own.position(name) else fail :unknown_fragment(name))
      }
      :condition(_) => {}
    }
  }

  included
}

fn Checker.check_field(edit self, type_name: Str, asked: Field) -> List<Size> fails RequestError {
  proved require every name, _ in @own { not @shared.has(name) }
  claim if succeeds { are_positions(result, asked.items, @own) }
  claim if succeeds {
    field_fits(@fitter.schema, @fitter.bindings, type_name, asked)
  }

  claim if fails error and error.is_about_arguments() {
    not field_fits(@fitter.schema, @fitter.bindings, type_name, asked)
  }

  claim never fails :cycle(_)

  declared = @fitter.schema.find_field(type_name, asked.field)
    else fail :unknown_field(type_name, asked.field)
  @fitter.check(asked.given, declared.parameters) catch misfit {
    fail refusal_of(misfit, type_name, asked.field)
  }

  match (@fitter.schema.is_record(declared.returns.name), asked.items) {
    (true, []) => fail :needs_subfields(type_name, asked.field)
    (true, items) => @check(declared.returns.name, items)
    (false, []) => []
    (false, _) => fail :has_no_subfields(type_name, asked.field)
  }
}

fn refusal_of(misfit: Misfit, type_name: Str, field: Str) -> RequestError {
  match misfit.problem {
    :unknown => :unknown_argument(type_name, field, misfit.path)
    :missing => :missing_argument(type_name, field, misfit.path)
    :unfitting(expected) => :unfitting_argument(type_name, field, misfit.path, "{expected}")
  }
}

spec fn has_entries(own: Map<Text, Fragment>, entries: [(Text, Fragment)]) -> Bool {
  own.size == entries.size and every n, entry in entries {
    own.key_at(n) == entry.0 and identical(own.value_at(n), entry.1)
  }
}

// Whether these are the positions in `own` of just the fragments that the items include.
spec fn are_positions(positions: [Size], items: [Item], own: Map<Text, Fragment>) -> Bool {
  (every n in positions { n < own.size })
    and every n in 0..own.size { positions.has(n) == has_spread(items, own.key_at(n)) }
}

// A chain of positions is a cycle exactly when the chain of their names is.
proof fn same_cycles(
  written: Document,
  own: Map<Text, Fragment>,
  numbered: [List<Size>],
  chain: [Size],
  names: [Text],
) {
  require has_entries(own, written.fragments), numbered.size == own.size
  require every n in 0..own.size { are_positions(numbered[n], own.value_at(n).items, own) }
  require names.size == chain.size,
    every i, n in chain { n < own.size and names[i] == own.key_at(n) }
  claim is_cycle(written, names) == cycles.is_cycle(numbered, chain)

  prove every a in 0..own.size {
    every b in 0..own.size {
      includes(written, own.key_at(a), own.key_at(b)) == numbered[a].has(b)
    }
  }
}

proof fn no_named_cycle(
  written: Document,
  own: Map<Text, Fragment>,
  numbered: [List<Size>],
  names: [Text],
) {
  require has_entries(own, written.fragments), numbered.size == own.size
  require every n in 0..own.size { are_positions(numbered[n], own.value_at(n).items, own) }
  require every chain: List<Size> { not cycles.is_cycle(numbered, chain) }
  require names.size <= Size.max_items()
  claim not is_cycle(written, names)

  if is_cycle(written, names) {
    same_cycles(written, own, numbered, names.map(name => Size(own.position(name) else 0)), names)
  }
}
