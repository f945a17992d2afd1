// Turns requesters' texts into checked, expanded requests.
import json { Tree }
import ./defaults/plan
import ./documents { CheckedDocument }
import ./nesting
import ./refusals { RequestError }
import ./schema { Schema, SchemaError }
import ./syntax { Document, Fragment, Variable }
import ./templates { Templates }
import ./variables
import ./wants { Wants }

// What requests can be made of: a schema, and the fragments that all requesters share.
pub type Catalog {
  schema: Schema,
  fragments: Map<Text, Fragment> = Map(),
  templates: Templates = Templates(),
}

// One requester's wants. It can be kept, and added to any number of batches.
pub type Request { internal wants: Wants }

// Reads a schema in GraphQL's schema language.
pub fn Catalog.new(schema_text: Str) -> Catalog fails SchemaError {
  Catalog { schema: Schema.parse(schema_text) }
}

// Adds fragments that any later request can include. They may include each other, and those that
// were added before. Their variables are taken to be given and to fit, until a request includes
// them.
pub fn Catalog.add_fragments(edit self, text: Str) fails RequestError {
  claim if fails { identical(self, old self) }
  claim if succeeds and syntax.parse(text) returns written { documents.has_no_cycle(written) }
  claim if fails :cycle(chain) and syntax.parse(text) returns written {
    documents.is_cycle(written, chain)
  }

  claim if succeeds and syntax.parse(text) returns written {
    documents.arguments_fit(written, @schema, Map())
  }

  claim if fails error and error.is_about_arguments() {
    syntax.parse(text) returns written and not documents.arguments_fit(written, @schema, Map())
  }

  document = CheckedDocument.check(documents.parse(text), @schema, @fragments, [], Map())
  if not document.queries.is_empty() { fail :query_count(0, document.queries.size) }
  for name, fragment in document.fragments { @fragments[name] = fragment }
  @templates.add(document.fragments)
}

// Reads one query, and any fragments of its own, and expands it. `values` is a JSON object with the
// values of its variables.
//
// A few lines of fragments can expand to billions of fields. So if the text isn't trusted, pass
// `max_size`, which limits how many fields, branches and fragments are expanded. Those with long
// names, long arguments or many kinds count as several.
pub fn Catalog.request(self, text: Str, max_size: Size? = none, values: Tree = :null) -> Request
    fails RequestError {
  claim if succeeds and syntax.parse(text) returns written { written.queries.size == 1 }
  claim if succeeds and max_size is some(limit) {
    every depth: Size { result.wants.weight(depth) <= limit }
  }

  claim if succeeds and syntax.parse(text) returns written { documents.has_no_cycle(written) }
  claim if fails :cycle(chain) and syntax.parse(text) returns written {
    documents.is_cycle(written, chain)
  }

  claim if succeeds and syntax.parse(text) returns written {
    variables.bind(variables_of(written), values, @schema) returns bindings
      and documents.arguments_fit(written, @schema, bindings)
      and documents.templates_fit(@templates.included_by(written), @fragments, @schema, bindings)
  }

  claim if fails error and error.is_about_arguments() {
    syntax.parse(text) returns written
      and variables.bind(variables_of(written), values, @schema) returns bindings
      and not (documents.arguments_fit(written, @schema, bindings)
        and documents.templates_fit(@templates.included_by(written), @fragments, @schema, bindings))
  }

  parsed = documents.parse(text)
  [only] = parsed.queries else {
    count = parsed.queries.size
    @check_without_variables(parsed, values)
    fail :query_count(1, count)
  }

  bound = variables.bind(only.variables, values, @schema)
  included = @templates.included_by(parsed)
  nesting.check(parsed, @fragments, included, bound)
  document = CheckedDocument.check(parsed, @schema, @fragments, included, bound)
  (query, own) = document.fill_in(@fragments, bound)
  Request { wants: plan.wants_of(query, @schema, @fragments, own, max_size) }
}

// A text with no query or several is refused for its other mistakes first. There's no telling which
// query's variables its fragments mean, so none are bound.
fn Catalog.check_without_variables(self, take parsed: Document, values: Tree) fails RequestError {
  unbound = variables.bind([], values, @schema)
  included = @templates.included_by(parsed)
  _ = CheckedDocument.check(parsed, @schema, @fragments, included, unbound)
}

spec fn variables_of(written: Document) -> [Variable] {
  if written.queries is [only] { only.variables } else { [] }
}
