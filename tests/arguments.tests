// Arguments that the schema allows and rules out, as a caller meets them.
import fieldmerge { Batch, Catalog, RequestError }

const people = `
  scalar Json
  enum Order { NEW }
  extend enum Order { OLD }
  input Filter { tag: String!, limit: Int! = 10 }
  extend input Filter { any: [Filter!] }
  interface Named { name(max: Int! = 20): String }
  type User implements Named {
    name(max: Int!, upper: Boolean): String
    photo(size: Int, scale: Float): String
    posts(order: Order, where: Filter, ids: [ID!], extra: Json): [String]
  }
  type Robot { serial(full: Boolean): String }
  type Query { me: User, named: Named, user(id: ID!): User }
  `

fn sent(text: Str, schema: Str = people) -> Text {
  var batch = Batch()
  _ = batch.add(Catalog(schema).request(text))
  batch.query()
}

fn expect_sent_as_written(text: Str, schema: Str = people) { expect sent(text, schema) == text }

fn refusal(text: Str) -> Text {
  sent(text) catch RequestError(error) { "{error}" }
}

test "one part's bad argument is refused, and the others still merge" {
  catalog = Catalog(people)
  var batch = Batch()
  _ = batch.add(catalog.request(`{ me { photo(size: 32) } }`))
  expect catalog.request(`{ me { photo(sise: 64) } }`) fails :unknown_argument(
    "User",
    "photo",
    "sise",
  )
  _ = batch.add(catalog.request(`{ me { big: photo(size: 512) } }`))
  expect batch.query() == `{ me { photo(size: 32) photo_2: photo(size: 512) } }`
}

expect sent(`{ me { __typename(a: 1) } }`) fails :unknown_argument("User", "__typename", "a")
expect sent(`{ user { photo } }`) fails :missing_argument("Query", "user", "id")

test "a field is judged in the type that it's written on" {
  expect_sent_as_written(`{ me { ... on Named { name } } }`)
  expect sent(`{ me { name } }`) fails :missing_argument("User", "name", "max")
  expect sent(`{ named { name(upper: true) } }`) fails :unknown_argument("Named", "name", "upper")
  expect sent(`{ me { ... on Named { n: name(upper: true) } } }`) fails :unknown_argument(
    "Named",
    "name",
    "upper",
  )
}

test "shared fragments with a bad argument are refused together" {
  var catalog = Catalog(people)
  text = `fragment A on User { photo } fragment B on User { photo(sise: 1) }`
  expect catalog.add_fragments(text) fails :unknown_argument("User", "photo", "sise")
  expect catalog.request(`{ me { ...A } }`) fails :unknown_fragment("A")
}

test "an unused fragment's arguments are checked" {
  text = `{ me { photo } } fragment A on User { name }`
  expect sent(text) fails :missing_argument("User", "name", "max")
}

test refusal {
  `{ me { photo(sise: 64) } }` => "`User.photo` has no argument `sise`"
  `{ user { photo } }`         => "`Query.user` is missing the argument `id`"
}
