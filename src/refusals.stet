// The reasons for which a request or a fragment is refused.
import scan
import ./tokens { max_nesting }

pub type RequestError =
  | syntax(scan.ParseError)
  | query_count(expected: Size, found: Size)
  | unknown_type(name: Text)
  | unknown_field(type_name: Text, field: Text)
  // A path names an argument, and then any member or item at fault, as in `where.any[1].tag`.
  | unknown_argument(type_name: Text, field: Text, path: Text)
  | missing_argument(type_name: Text, field: Text, path: Text)
  | unfitting_argument(type_name: Text, field: Text, path: Text, expected: Text)
  | needs_subfields(type_name: Text, field: Text)
  | has_no_subfields(type_name: Text, field: Text)
  | unknown_fragment(name: Text)
  | duplicate_fragment(name: Text)
  // Each fragment of the chain includes the next, and the last is the first again.
  | cycle(chain: List<Text>)
  // One requester gave the last name of this path to two different fields of the same record.
  | clash(path: Text, first: Text, second: Text)
  | too_deep
  | too_large(max_size: Size)
  // A variable's name has no `$`. A path starts with that name, as in `filter.any[1].tag`.
  | undeclared_variable(name: Text)
  | duplicate_variable(name: Text)
  | missing_value(name: Text)
  | bad_value(name: Text, path: Text, problem: ValueProblem)
  | bad_default(name: Text, path: Text, problem: ValueProblem)
  | values_not_an_object

// What's wrong at one path in a variable's value or default.
pub type ValueProblem =
  | unknown_member
  | missing_member
  | unfitting(expected: Text)
  | bad_key
  | is_variable

pub RequestError is Shown {
  fn text(self) -> Text {
    match self {
      :syntax(error) => "{error}"
      :query_count(expected, found) =>
        "expected {expected.with_noun("query", "queries")}, but found {found}"
      :unknown_type(name) => "`{name}` isn't a type of record"
      :unknown_field(type_name, field) => "`{type_name}` has no field `{field}`"
      :unknown_argument(type_name, field, path) => "`{type_name}.{field}` has no argument `{path}`"
      :missing_argument(type_name, field, path) =>
        "`{type_name}.{field}` is missing the argument `{path}`"
      :unfitting_argument(type_name, field, path, expected) =>
        "the argument `{path}` of `{type_name}.{field}` doesn't fit `{expected}`"
      :needs_subfields(type_name, field) =>
        "`{type_name}.{field}` is a record, so it needs subfields"
      :has_no_subfields(type_name, field) => "`{type_name}.{field}` has no subfields"
      :unknown_fragment(name) => "there's no fragment `{name}`"
      :duplicate_fragment(name) => "there's already a fragment `{name}`"
      :cycle(chain) => "a fragment includes itself: {chain.join(" -> ")}"
      :clash(path, first, second) =>
        "`{path}` names both `{first}` and `{second}`, so one needs another alias"
      :too_deep => "the request is nested more than {max_nesting} levels deep"
      :too_large(max_size) => "the request expands to more than max_size, which is {max_size}"
      :undeclared_variable(name) => "the variable `${name}` isn't declared"
      :duplicate_variable(name) => "the variable `${name}` is declared twice"
      :missing_value(name) => "the value of `${name}` is missing"
      :bad_value(name, path, problem) => "`${name}` has a bad value: `${path}` {describe(problem)}"
      :bad_default(name, path, problem) =>
        "`${name}` has a bad default: `${path}` {describe(problem)}"
      :values_not_an_object => "the variables' values aren't a JSON object"
    }
  }
}

fn describe(problem: ValueProblem) -> Text {
  match problem {
    :unknown_member => "isn't a member of its type"
    :missing_member => "is missing"
    :unfitting(expected) => "doesn't fit `{expected}`"
    :bad_key => "is under a key that isn't a GraphQL name"
    :is_variable => "can't be a variable"
  }
}

pub spec fn RequestError.is_about_arguments(self) -> Bool {
  self is :unknown_argument(..) | :missing_argument(..) | :unfitting_argument(..)
}
