// `@include` and `@skip`, as a caller meets them.
import fieldmerge { Batch, RequestError }
import json
import ./support/calling { sent, view }
import ./support/catalogs { people }

test "an item is dropped if either directive says so" {
  (directives, is_kept) = each(
    ("@include(if: true)", true),
    ("@include(if: false)", false),
    ("@skip(if: true)", false),
    ("@skip(if: false)", true),
    ("@skip(if: false) @include(if: true)", true),
    ("@skip(if: false) @include(if: false)", false),
    ("@include(if: true) @skip(if: true)", false),
    ("@include(if: false) @skip(if: true)", false),
  )
  item = each(
    `b: boss HERE { name }`,
    `...Boss HERE`,
    `... on User HERE { boss { name } }`,
    `... HERE { boss { name } }`,
  )

  text = `{ me { ITEM email } } fragment Boss on User { boss { name } }`
  expect sent(people(), text.replace("ITEM", item).replace("HERE", directives))
    == if is_kept { `{ me { boss { name } email } }` } else { `{ me { email } }` }
}

test "a dropped item takes no place in the order, and other mentions still count" {
  text = `{ me { ...A @skip(if: true) email ...A } } fragment A on User { name }`
  expect sent(people(), text) == `{ me { email name } }`
  expect view(people(), text, `{"me":{"name":"Ann","email":"a"}}`)
    == `{"me":{"email":"a","name":"Ann"}}`
}

test "a dropped item clashes with nothing" {
  text = `{ me { photo(size: 1) @skip(if: SKIP) photo(size: 2) } }`
  expect sent(people(), text.replace("SKIP", "true")) == `{ me { photo(size: 2) } }`
  expect sent(people(), text.replace("SKIP", "false")) fails :clash("me.photo", _, _)
}

test "a dropped field isn't shown, even if someone else fetches it" {
  catalog = people()
  var batch = Batch()
  first = batch.add(catalog.request(`{ me { email @skip(if: true) } }`))
  _ = batch.add(catalog.request(`{ me { email } }`))
  expect batch.query() == `{ me { email } }`
  expect first.view(json.parse(`{"me":{"email":"a"}}`).tree()).json() == `{"me":{}}`
}

test "a record or a query whose fields are all dropped has an empty view" {
  record = `{ me { name @skip(if: false) @include(if: false) } }`
  expect sent(people(), record) == `{ me { __typename } }`
  expect view(people(), record, `{"me":{"__typename":"User"}}`) == `{"me":{}}`
  expect view(people(), record, `{"me":null}`) == `{"me":null}`

  query = `{ me @skip(if: true) { name } }`
  expect sent(people(), query) == `{ __typename }`
  expect view(people(), query, `{"__typename":"Query"}`) == `{}`
}

test "a shared fragment's items are dropped, however it's reached" {
  var catalog = people(), batch = Batch()
  catalog.add_fragments(`
    fragment Outer on User { boss { ...Middle } }
    fragment Inner on User { email @skip(if: true) name }
    fragment Middle on User { ... { ...Inner } }
    `)
  catalog.add_fragments(`fragment Later on Query { me { ... on User { ...Outer } } }`)
  _ = batch.add(catalog.request(each(`{ ...Later }`, `{ ...A } fragment A on Query { ...Later }`)))
  expect batch.query() == `{ me { boss { name } } }`
}

test "a dropped item doesn't count against max_size, and nor does a directive" {
  text = `{ me { name @include(if: true) boss @skip(if: true) { name email } } }`
  expect people().request(text, max_size: 2) succeeds
  expect people().request(text, max_size: 1) fails :too_large(1)
}

test "a directive's only argument is `if`, a required Boolean" {
  given = each("", "()", "(if: null)", "(if: 1)", `(if: "true")`, "(if: [true])", "(if: TRUE)")
  expect sent(people(), "\{ me \{ name @skip{given} } }") fails RequestError.syntax(error)
    and error.message == "`@skip` takes just `if`, which is a `Boolean!`"
}

test "other directives and arguments are refused, and so are mistakes in dropped items" {
  expect sent(people(), `{ me { name @defer } }`) fails RequestError.syntax(_)
  expect sent(people(), `{ me { name @include(if: true, else: 1) } }`) fails RequestError.syntax(_)
  expect sent(people(), `{ me { nam @skip(if: true) } }`) fails :unknown_field("User", "nam")
  expect sent(people(), `{ me @skip(if: true) }`) fails :needs_subfields("Query", "me")
  expect sent(people(), `{ ...A @skip(if: true) }`) fails :unknown_fragment("A")
  expect sent(people(), `{ ... @skip(if: true) { user { name } } }`) fails :missing_argument(
    _,
    "user",
    "id",
  )
  expect sent(
    people(),
    `{ me { ...A } } fragment A on User { name ...A @skip(if: true) }`,
  ) fails :cycle(["A", "A"])
}

test "a condition may be a variable, and the order follows what's left" {
  text = `query ($full: Boolean!) { me { email @include(if: $full) name ... @skip(if: $full) { boss { name } } email } }`
  answer = `{"me":{"boss":{"name":"Bo"},"email":"a","name":"Ann"}}`
  (values, query, seen) = each(
    (`{"full": true}`, `{ me { email name } }`, `{"me":{"email":"a","name":"Ann"}}`),
    (
      `{"full": false}`,
      `{ me { name boss { name } email } }`,
      `{"me":{"name":"Ann","boss":{"name":"Bo"},"email":"a"}}`,
    ),
  )

  expect sent(people(), text, values) == query and view(people(), text, answer, values) == seen
}

test "fields clash by the arguments that result, and only if they're kept" {
  text = `query ($a: Int, $b: Int, $two: Boolean = true) { me { photo(size: $a) photo(size: $b) @include(if: $two) } }`
  expect sent(people(), text, `{"a": 1, "b": 2}`) fails :clash(
    "me.photo",
    "photo(size: 1)",
    "photo(size: 2)",
  )
  expect sent(people(), text, `{"a": 1, "b": 1}`) == `{ me { photo(size: 1) } }`
  expect sent(people(), text, `{"a": 1, "b": 2, "two": false}`) == `{ me { photo(size: 1) } }`
}

test "a condition's variable has to be true or false, even where it decides nothing" {
  var catalog = people()
  catalog.add_fragments(`fragment Shared on User { name @skip(if: $on) }`)
  body = each(
    `{ me { name @include(if: $on) } }`,
    `{ me { name @skip(if: true) @include(if: $on) } }`,
    `{ me { name @include(if: $on) @skip(if: true) } }`,
    `{ me { ...Shared @skip(if: true) } }`,
    `{ me { name } } fragment Unused on User { ...Shared }`,
  )

  text = `query ($on: Boolean)` + body
  expect catalog.request(body) fails :undeclared_variable("on")
  expect catalog.request(text) fails :missing_value("on")
  expect catalog.request(text, values: json.parse(`{"on": null}`).tree()) fails :bad_value(
    "on",
    "on",
    :unfitting("Boolean!"),
  )
  expect catalog.request(`query ($on: String = "true")` + body) fails :bad_value("on", "on", _)
  expect catalog.request(`query ($on: Json = true)` + body) succeeds
}
