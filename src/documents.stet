// Checks a document as it's written, including its unused fragments and impossible branches.
import scan
import ./cycles
import ./refusals { RequestError }
import ./schema { Schema }
import ./syntax { Field, Fragment, Item }

// Everything that a Document names exists, and none of its fragments includes itself.
pub type Document {
  pub readonly queries: List<List<Item>>,
  pub readonly fragments: Map<Text, Fragment>,
}

// The document may include the `shared` fragments, which come from earlier Documents.
pub fn Document.parse(text: Str, schema: Schema, shared: Map<Text, Fragment>) -> Document
    fails RequestError {
  written = syntax.parse(text) catch error {
    match error {
      scan.ParseError(cause) => fail :syntax(cause)
      TooDeep(_) => fail :too_deep
    }
  }

  var fragments = Map<Text, Fragment>()
  for (name, fragment) in take written.fragments {
    if shared.has(name) or fragments.has(name) { fail :duplicate_fragment(name) }
    fragments[name] = fragment
  }

  checker = Checker { schema, shared, own: fragments }
  includes = fragments.map((_, fragment) => checker.check(fragment.on, fragment.items))
  if cycles.find(includes) is some(chain) { fail :cycle(chain.map(n => copy fragments.key_at(n))) }
  for query in written.queries { _ = checker.check(schema.root, query) }

  Document { queries: written.queries, fragments }
}

type Checker {
  schema: read Schema,
  shared: read Map<Text, Fragment>,
  own: read Map<Text, Fragment>,
}

// Returns the positions of the document's own fragments that the items include, at any depth. A
// shared fragment can't lead back to those, so it can't be part of a cycle.
fn Checker.check(self, type_name: Str, items: [Item]) -> List<Size> fails RequestError {
  if not @schema.is_record(type_name) { fail :unknown_type(type_name) }

  var included = List<Size>()
  for item in items {
    match item {
      :field(field) => included.append(@check_field(type_name, field))
      :branch(branch) => included.append(@check(branch.on, branch.items))
      :group(inner) => included.append(@check(type_name, inner))
      :spread(name) => if not @shared.has(name) {
        included.push(@own.position(name) else fail :unknown_fragment(name))
      }
    }
  }

  included
}

fn Checker.check_field(self, type_name: Str, asked: Field) -> List<Size> fails RequestError {
  declared = @schema.field(type_name, asked.field) else fail :unknown_field(type_name, asked.field)
  match (@schema.is_record(declared.name), asked.items) {
    (true, []) => fail :needs_subfields(type_name, asked.field)
    (true, items) => @check(declared.name, items)
    (false, []) => []
    (false, _) => fail :has_no_subfields(type_name, asked.field)
  }
}
