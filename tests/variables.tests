// Declaring and using variables, as a caller meets them.
import fieldmerge { Batch, Catalog, RequestError, ValueProblem }
import json
import ./support/calling { refusal, sent }
import ./support/catalogs { people }

test "a variable takes its default, and with none it's left out or is null in a list" {
  (text, query) = each(
    (`query A($size: Int = 32) { me { ...Badge } }`, `{ me { name photo(size: 32) } }`),
    (`query ($size: Int = null) { me { ...Badge } }`, `{ me { name photo(size: null) } }`),
    (`query ($size: Int) { me { ...Badge } }`, `{ me { name photo } }`),
    (
      `query ($size: Int) { me { ...Badge @skip(if: true) email ...Badge } }`,
      `{ me { email name photo } }`,
    ),
    (
      `query ($a: ID, $n: Int) { me { posts(ids: [1, $a], where: {tag: "t", limit: $n}) } }`,
      `{ me { posts(ids: [1, null], where: {tag: "t"}) } }`,
    ),
    (`query ($a: ID) { me { posts(extra: {a: $a}, ids: $a) } }`, `{ me { posts(extra: {}) } }`),
    (
      `query ($f: Filter! = {tag: "$f", order: NEW}) { me { ...A } } fragment A on User { posts(where: $f) }`,
      `{ me { posts(where: {order: NEW, tag: "$f"}) } }`,
    ),
  )

  expect sent(people(), text) == query
}

test "it's the arguments that result that have to fit, whatever the variables' types" {
  expect sent(people(), `query ($size: Json = 1) { me { ...Badge } }`)
    == `{ me { name photo(size: 1) } }`
  expect sent(people(), `query ($n: String) { me { photo(size: $n) } }`) == `{ me { photo } }`
  expect sent(
    people(),
    `query ($size: String = "big") { me { ...Badge } }`,
  ) fails :unfitting_argument("User", "photo", "size", "Int")
  expect sent(people(), `query ($id: ID) { user(id: $id) { name } }`) fails :missing_argument(
    "Query",
    "user",
    "id",
  )
  expect sent(
    people(),
    `query ($t: ID) { me { posts(where: {tag: $t}) } }`,
  ) fails :missing_argument(_, _, "where.tag")
  expect sent(
    people(),
    `query ($f: Filter) { me { posts(where: {tag: "", any: [$f]}) } }`,
  ) fails :unfitting_argument(_, _, "where.any[0]", "Filter!")
}

test "a misspelled argument or member is refused whether or not its variable has a value" {
  (item, field, path) = each(
    ("photo(sise: $n)", "photo", "sise"),
    ("photo(size: $n, sise: $n)", "photo", "sise"),
    ("__typename(a: $n)", "__typename", "a"),
    (`posts(where: {limt: $n})`, "posts", "where.limt"),
    (`posts(where: {tag: "", any: [{tag: "", limt: $n}]})`, "posts", "where.any[0].limt"),
  )

  text = each(
    `{ me { HERE } }`,
    `{ me { HERE @skip(if: true) } }`,
    `{ me { name } } fragment Unused on User { HERE }`,
  ).replace("HERE", item)

  values = each(`{}`, `{"n": 1}`, `{"n": null}`)
  expect sent(people(), "query ($n: Int) {text}", values) fails :unknown_argument("User", on, at)
    and on == field
    and at == path
}

test "a shared fragment is checked when it's added, with each variable taken to be given and to fit" {
  var catalog = people()
  expect catalog.add_fragments(`fragment B on User { photo(sise: $n) }`) fails :unknown_argument(
    "User",
    "photo",
    "sise",
  )
  expect catalog.add_fragments(
    `fragment B on User { photo(size: [$n]) }`
  ) fails :unfitting_argument(..)
  expect catalog.add_fragments(
    `fragment B on User { posts(where: {limit: $n}) }`
  ) fails :missing_argument(..)
  expect catalog.add_fragments(`fragment B on Query { user(id: $n) { posts(where: $n) } }`) succeeds
}

test "mistakes with variables are refused in whatever the text includes, used or not" {
  var catalog = people()
  catalog.add_fragments(`fragment Card on User { boss { ...Badge } }`)
  item = each(`photo(size: $size)`, "...Badge", "...Card")
  text = each(
    `{ me { HERE } }`,
    `{ me { HERE @skip(if: true) } }`,
    `{ me @include(if: false) { HERE } }`,
    `{ ... on User { HERE } }`,
    `{ me { name } } fragment Unused on User { HERE }`,
  ).replace("HERE", item)

  expect catalog.request(text) fails :undeclared_variable("size")
  expect catalog.request(`query ($size: Float = 1.5)` + text) fails :unfitting_argument(..)
  expect catalog.request(`query ($size: Float = 1)` + text) succeeds
}

test "a schema still can't have a variable" {
  schema = each(`type Query { f(n: Int = [$n]): Int }`, `type Query { f: Int @cost(n: $n) }`)
  expect Catalog(schema) fails :syntax(error) and error.message == "variables aren't supported"
}

fn declaring(variables: Str) -> Text { sent(people(), "query ({variables}) \{ me \{ name } }") }

test declaring {
  `$unused: Int, $other: [Nowhere!]! = 1` => `{ me { name } }`
  `$a: Int, $a: Int`                      => fails :duplicate_variable("a")
  `$a: [Int]!`                            => fails :missing_value("a")
  `$a: Int! = null`                       => fails :bad_default("a", "a", :unfitting("Int!"))
  `$a: [Order] = [NEW, "OLD"]`            => fails :bad_default("a", "a[1]", :unfitting("Order"))
  `$a: Int, $b: Json = {x: [1, $a]}`      => fails :bad_default("b", "b.x[1]", :is_variable)
}

test refusal {
  people(), `{ me { posts(extra: {a: [$b]}) } }`                  => "the variable `$b` isn't declared"
  people(), `query ($a: ID, $a: ID) { __typename }`               => "the variable `$a` is declared twice"
  people(), `query ($a: ID!) { __typename }`                      => "the value of `$a` is missing"
  people(), `query ($a: ID = $a) { __typename }`                  => "`$a` has a bad default: `$a` can't be a variable"
  people(), `query ($a: ID = 1.5) { __typename }`                 => "`$a` has a bad default: `$a` doesn't fit `ID`"
  people(), `query ($a: Filter = {}) { __typename }`              => "`$a` has a bad default: `$a.tag` is missing"
  people(), `query ($a: Filter = {tag: "", b: 1}) { __typename }` => "`$a` has a bad default: `$a.b` isn't a member of its type"
}

test "values belong to their own request, and fields merge by the arguments that result" {
  catalog = people()
  text = `query A($size: Int = 32) { me { ...Badge } }`
  var batch = Batch()
  readers = [
    batch.add(catalog.request(text)),
    batch.add(catalog.request(text, values: json.parse(`{"size": 512, "other": 1}`).tree())),
    batch.add(catalog.request(`{ me { small: photo(size: 32) } }`)),
  ]
  expect batch.query() == `{ me { name photo(size: 32) photo_2: photo(size: 512) } }`

  answer = json.parse(`{"me":{"name":"Ann","photo":"s","photo_2":"l"}}`).tree()
  expect readers.map(reader => reader.view(answer).json()) == [
    `{"me":{"name":"Ann","photo":"s"}}`,
    `{"me":{"name":"Ann","photo":"l"}}`,
    `{"me":{"small":"s"}}`,
  ]
}

test "a given null is a value" {
  expect sent(people(), `query A($size: Int = 32) { me { ...Badge } }`, `{"size": null}`)
    == `{ me { name photo(size: null) } }`

  text = `query ($a: ID, $n: Int) { me { posts(ids: [1, $a], where: {tag: "t", limit: $n}) } }`
  expect sent(people(), text, `{"n": null}`) fails :unfitting_argument(
    "User",
    "posts",
    "where.limit",
    "Int!",
  )
}

test "a value that fits its variable still has to fit where it's used" {
  expect sent(
    people(),
    `query ($size: String) { me { ...Badge } }`,
    `{"size": "big"}`,
  ) fails :unfitting_argument("User", "photo", "size", "Int")
  expect sent(
    people(),
    `query ($f: Json) { me { posts(where: $f) } }`,
    `{"f": {"tag": "", "order": "NEW"}}`,
  ) fails :unfitting_argument(_, _, "where.order", "Order")
}

test "a default is checked even if a value is given" {
  expect sent(
    people(),
    `query ($size: Int = A) { me { ...Badge } }`,
    `{"size": 1}`,
  ) fails :bad_default(..)
}

const filtered = `query ($f: Filter!) { me { posts(where: $f) } }`

test "a string is an enum's value just where the variable's type has an enum" {
  given = `{"f": {"tag": "OLD", "order": "OLD", "any": {"tag": "a\") $f", "order": "NEW"}}}`
  expect sent(people(), filtered, given)
    == `{ me { posts(where: {any: {order: NEW, tag: "a\") $f"}, order: OLD, tag: "OLD"}) } }`
  expect sent(
    people(),
    `query ($x: [[Order]]) { me { posts(extra: $x) } }`,
    `{"x": ["NEW", ["OLD", null]]}`,
  ) == `{ me { posts(extra: [NEW, [OLD, null]]) } }`
}

test "the string `null` is never sent as null" {
  catalog = Catalog(`enum E { null } type Query { f(e: E!): Int }`)
  values = json.parse(`{"e": "null"}`).tree()
  expect catalog.request(`query ($e: E) { f(e: $e) }`, values: values) fails :bad_value("e", "e", _)
}

test "a value has to fit its variable's type" {
  expect sent(people(), filtered) fails :missing_value("f")
  (given, path, problem) = each(
    (
      `{"tag": "a", "any": [{"tag": "b", "order": "BEST"}]}`,
      "f.any[0].order",
      ValueProblem.unfitting("Order"),
    ),
    (`{"tag": "a", "order": "NEW) email #"}`, "f.order", ValueProblem.unfitting("Order")),
    (`{"tag": "a", "limit": 1.0}`, "f.limit", ValueProblem.unfitting("Int!")),
    (`{"tag": "a", "top": 1}`, "f.top", ValueProblem.unknown_member),
    (`{}`, "f.tag", ValueProblem.missing_member),
    ("null", "f", ValueProblem.unfitting("Filter!")),
  )

  text = each(filtered, `query ($f: Filter!) { me { name } }`)
  expect sent(people(), text, "\{\"f\": {given}}") fails :bad_value("f", at, why)
    and at == path
    and why == problem
}

const extra = `query ($x: Json) { me { posts(extra: $x) } }`

test "a custom scalar's strings stay strings, and its numbers stay as written" {
  expect sent(people(), extra, `{"x": {"b": [1.50, "NEW"], "a": true}}`)
    == `{ me { posts(extra: {a: true, b: [1.50, "NEW"]}) } }`
  expect sent(people(), extra, `{"x": [-0, 1E+999, 9007199254740993, false, {"_1": []}]}`)
    == `{ me { posts(extra: [-0, 1E+999, 9007199254740993, false, {_1: []}]) } }`
}

test "a key that isn't a name is refused, even in a custom scalar" {
  key = json.quote(each("content-type", `a: 1}]) email #`, "", "1a", "é", "a ", "a\n", "$x"))
  expect sent(people(), extra, "\{\"x\": \{{key}: 1}}") fails :bad_value("x", top, :bad_key)
    and top == "x[{key}]"
  expect sent(people(), extra, "\{\"x\": [\{{key}: 1}]}") fails :bad_value("x", inner, :bad_key)
    and inner == "x[0][{key}]"
}

test "any text is sent as one string" (text: Text) {
  expect sent(people(), extra, "\{\"x\": {json.quote(text)}}")
    == "\{ me \{ posts(extra: {json.quote(text)}) } }"
}

test "values for undeclared names are ignored, whatever they hold" {
  expect sent(people(), extra, each(`{"y": {"-": 1}, "-": 1, "$x": 1}`, "null"))
    == `{ me { posts } }`
  expect sent(people(), `{ me { ...Badge } }`, `{"size": 1}`) fails :undeclared_variable("size")
}

test refusal {
  people(), filtered, `{"f": {"tag": 1}}`          => "`$f` has a bad value: `$f.tag` doesn't fit `String!`"
  people(), filtered, `{"f": {"any": {"a-b": 1}}}` => "`$f` has a bad value: `$f.any[\"a-b\"]` is under a key that isn't a GraphQL name"
  people(), filtered, `[1]`                        => "the variables' values aren't a JSON object"
}
