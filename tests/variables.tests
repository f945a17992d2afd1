// Declaring and using variables, as a caller meets them.
import fieldmerge { Batch, Catalog, RequestError }
import ./people { sent }

test "a variable takes its default, and with none it's left out or is null in a list" {
  (text, query) = each(
    (`query A($size: Int = 32) { me { ...Badge } }`, `{ me { name photo(size: 32) } }`),
    (`query ($size: Int = null) { me { ...Badge } }`, `{ me { name photo(size: null) } }`),
    (`query ($size: Int) { me { ...Badge } }`, `{ me { name photo } }`),
    (
      `query ($size: Int) { me { ...Badge @skip(if: true) email ...Badge } }`,
      `{ me { email name photo } }`,
    ),
    (
      `query ($a: ID, $n: Int) { me { posts(ids: [1, $a], where: {tag: "t", limit: $n}) } }`,
      `{ me { posts(ids: [1, null], where: {tag: "t"}) } }`,
    ),
    (`query ($a: ID) { me { posts(extra: {a: $a}, ids: $a) } }`, `{ me { posts(extra: {}) } }`),
    (
      `query ($f: Filter! = {tag: "$f", order: NEW}) { me { ...A } } fragment A on User { posts(where: $f) }`,
      `{ me { posts(where: {order: NEW, tag: "$f"}) } }`,
    ),
  )

  expect sent(text) == query
}

test "it's the arguments that result that have to fit, whatever the variables' types" {
  expect sent(`query ($size: Json = 1) { me { ...Badge } }`) == `{ me { name photo(size: 1) } }`
  expect sent(`query ($n: String) { me { photo(size: $n, sise: $n) } }`) == `{ me { photo } }`
  expect sent(`query ($size: String = "big") { me { ...Badge } }`) fails :unfitting_argument(
    "User",
    "photo",
    "size",
    "Int",
  )
  expect sent(`query ($id: ID) { user(id: $id) { name } }`) fails :missing_argument(
    "Query",
    "user",
    "id",
  )
  expect sent(`query ($t: ID) { me { posts(where: {tag: $t}) } }`) fails :missing_argument(
    _,
    _,
    "where.tag",
  )
  expect sent(
    `query ($f: Filter) { me { posts(where: {tag: "", any: [$f]}) } }`
  ) fails :unfitting_argument(_, _, "where.any[0]", "Filter!")
}

test "a shared fragment is checked when it's added, with each variable taken to be given and to fit" {
  var catalog = people.catalog()
  expect catalog.add_fragments(`fragment B on User { photo(sise: $n) }`) fails :unknown_argument(
    "User",
    "photo",
    "sise",
  )
  expect catalog.add_fragments(
    `fragment B on User { photo(size: [$n]) }`
  ) fails :unfitting_argument(..)
  expect catalog.add_fragments(
    `fragment B on User { posts(where: {limit: $n}) }`
  ) fails :missing_argument(..)
  expect catalog.add_fragments(`fragment B on Query { user(id: $n) { posts(where: $n) } }`) succeeds
}

test "mistakes with variables are refused in whatever the text includes, used or not" {
  var catalog = people.catalog()
  catalog.add_fragments(`fragment Card on User { boss { ...Badge } }`)
  item = each(`photo(size: $size)`, "...Badge", "...Card")
  text = each(
    `{ me { HERE } }`,
    `{ me { HERE @skip(if: true) } }`,
    `{ me @include(if: false) { HERE } }`,
    `{ ... on User { HERE } }`,
    `{ me { name } } fragment Unused on User { HERE }`,
  ).replace("HERE", item)

  expect catalog.request(text) fails :undeclared_variable("size")
  expect catalog.request(`query ($size: Float = 1.5)` + text) fails :unfitting_argument(..)
  expect catalog.request(`query ($size: Float = 1)` + text) succeeds
}

test "a schema still can't have a variable" {
  schema = each(`type Query { f(n: Int = [$n]): Int }`, `type Query { f: Int @cost(n: $n) }`)
  expect Catalog(schema) fails :syntax(error) and error.message == "variables aren't supported"
}

fn declaring(variables: Str) -> Text { sent("query ({variables}) \{ me \{ name } }") }

test declaring {
  `$unused: Int, $other: [Nowhere!]! = 1` => `{ me { name } }`
  `$a: Int, $a: Int`                      => fails :duplicate_variable("a")
  `$a: [Int]!`                            => fails :missing_value("a")
  `$a: Int! = null`                       => fails :bad_default("a", "a", :unfitting("Int!"))
  `$a: [Order] = [NEW, "OLD"]`            => fails :bad_default("a", "a[1]", :unfitting("Order"))
  `$a: Int, $b: Json = {x: [1, $a]}`      => fails :bad_default("b", "b.x[1]", :is_variable)
}

fn refusal(text: Str) -> Text {
  sent(text) catch RequestError(error) { "{error}" }
}

test refusal {
  `{ me { posts(extra: {a: [$b]}) } }`                  => "the variable `$b` isn't declared"
  `query ($a: ID, $a: ID) { __typename }`               => "the variable `$a` is declared twice"
  `query ($a: ID!) { __typename }`                      => "the value of `$a` is missing"
  `query ($a: ID = $a) { __typename }`                  => "`$a` has a bad default: `$a` can't be a variable"
  `query ($a: ID = 1.5) { __typename }`                 => "`$a` has a bad default: `$a` doesn't fit `ID`"
  `query ($a: Filter = {}) { __typename }`              => "`$a` has a bad default: `$a.tag` is missing"
  `query ($a: Filter = {tag: "", b: 1}) { __typename }` => "`$a` has a bad default: `$a.b` isn't a member of its type"
}
