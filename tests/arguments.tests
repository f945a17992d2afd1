// Arguments that the schema allows and rules out, as a caller meets them.
import fieldmerge { Batch, Catalog, RequestError }
import ./support/calling { refusal, sent }

fn users() -> Catalog {
  Catalog(`
    scalar Json
    enum Order { NEW }
    extend enum Order { OLD }
    input Filter { tag: String!, limit: Int! = 10 }
    extend input Filter { any: [Filter!] }
    interface Named { name(max: Int! = 20): String }
    type User implements Named {
      name(max: Int!, upper: Boolean): String
      photo(size: Int, scale: Float): String
      posts(order: Order, where: Filter, ids: [ID!], extra: Json): [String]
    }
    type Robot { serial(full: Boolean): String }
    type Query { me: User, named: Named, user(id: ID!): User }
    `)
}

fn expect_sent_as_written(catalog: Catalog, text: Str) { expect sent(catalog, text) == text }

fn in_me(field: Str) -> Text { "\{ me \{ {field} } }" }

test "one part's bad argument is refused, and the others still merge" {
  catalog = users()
  var batch = Batch()
  _ = batch.add(catalog.request(`{ me { photo(size: 32) } }`))
  expect catalog.request(`{ me { photo(sise: 64) } }`) fails :unknown_argument(
    "User",
    "photo",
    "sise",
  )
  _ = batch.add(catalog.request(`{ me { big: photo(size: 512) } }`))
  expect batch.query() == `{ me { photo(size: 32) photo_2: photo(size: 512) } }`
}

expect sent(users(), `{ me { __typename(a: 1) } }`) fails :unknown_argument(
  "User",
  "__typename",
  "a",
)

expect sent(users(), `{ user { photo } }`) fails :missing_argument("Query", "user", "id")

test "an ID is a string or a whole number, and the two aren't equal" {
  id = each("null", "1.5", "1.0", "1e2", "true", "A", "[7]")
  expect sent(users(), "\{ user(id: {id}) \{ photo } }") fails :unfitting_argument(
    "Query",
    "user",
    "id",
    "ID!",
  )

  catalog = users()
  var batch = Batch()
  _ = batch.add(catalog.request(`{ user(id: 7) { photo } }`))
  _ = batch.add(catalog.request(`{ user(id: "7") { photo } }`))
  expect batch.query() == `{ user(id: 7) { photo } user_2: user(id: "7") { photo } }`
}

test "an Int is a whole number of 32 bits" {
  size = each("2147483648", "-2147483649", "18446744073709551617", "1.0", "1e2", `"32"`, "[32]")
  expect sent(users(), in_me("photo(size: {size})")) fails :unfitting_argument(
    "User",
    "photo",
    "size",
    "Int",
  )
}

test "arguments that fit are sent unchanged" {
  field = each(
    "photo(scale: 2, size: -2147483648)",
    "photo(size: 2147483647)",
    "photo(size: null)",
    "photo(scale: -1.5e999, size: -0)",
    "name(max: 1, upper: false)",
    "posts(order: OLD)",
    "posts(ids: [])",
    `posts(ids: [99999999999999999999, "b"])`,
    `posts(extra: {a: [1, X, null]})`,
    "posts(ids: 5)",
    `posts(where: {any: {tag: "b"}, tag: "a"})`,
  )

  expect_sent_as_written(users(), in_me(field))
}

test "they may be given in any order" {
  expect sent(users(), in_me("photo(size: -2147483648, scale: 2)"))
    == in_me("photo(scale: 2, size: -2147483648)")
  expect sent(users(), in_me(`posts(where: {tag: "a", any: {tag: "b"}})`))
    == in_me(`posts(where: {any: {tag: "b"}, tag: "a"})`)
}

test "a value that doesn't fit is refused with its path and the type that's expected there" {
  (given, path, expected) = each(
    (`order: "OLD"`, "order", "Order"),
    ("order: BEST", "order", "Order"),
    ("ids: [1, null]", "ids[1]", "ID!"),
    ("ids: [[1]]", "ids[0]", "ID!"),
    ("ids: 1.5", "ids", "[ID!]"),
    (`where: "a"`, "where", "Filter"),
    (`where: [{tag: "a"}]`, "where", "Filter"),
    (`where: {tag: "a", limit: null}`, "where.limit", "Int!"),
    (`where: {tag: "a", any: {tag: b}}`, "where.any.tag", "String!"),
  )

  expect sent(users(), in_me("posts({given})")) fails :unfitting_argument(
    "User",
    "posts",
    at,
    type_name,
  )
    and at == path
    and type_name == expected
}

test "an object's members have to be declared, and given if they're required" {
  text = in_me(`posts(where: {tag: "a", any: [{tag: "b"}, {limit: 1}]})`)
  expect sent(users(), text) fails :missing_argument("User", "posts", "where.any[1].tag")
  expect sent(users(), in_me(`posts(where: {tag: "a", top: 1})`)) fails :unknown_argument(
    "User",
    "posts",
    "where.top",
  )
}

test "a single item can stand for a list at any level" {
  catalog = Catalog(`scalar Json type Query { f(grid: [[Int!]!]!, all: [Json!]): Int }`)
  grid = each("1", "[1, 2]", "[[1], 2, []]")
  expect_sent_as_written(catalog, "\{ f(all: [[null]], grid: {grid}) }")
  expect sent(catalog, `{ f(grid: [[[1]]]) }`) fails :unfitting_argument(_, _, "grid[0][0]", "Int!")
  expect sent(catalog, `{ f(grid: [1, null]) }`) fails :unfitting_argument(
    _,
    _,
    "grid[1]",
    "[Int!]!",
  )
  expect sent(catalog, `{ f(grid: 1, all: [null]) }`) fails :unfitting_argument(
    _,
    _,
    "all[0]",
    "Json!",
  )
}

test "a type that isn't declared, or is a record, takes any value but null" {
  place = each("", "type Place", "interface Place", "union Place", `scalar Place { y: Int! }`)
  catalog = Catalog("type Query \{ find(at: Place!): Int } {place}")
  expect_sent_as_written(catalog, `{ find(at: {x: 1}) }`)
  expect sent(catalog, `{ find(at: null) }`) fails :unfitting_argument(
    "Query",
    "find",
    "at",
    "Place!",
  )
  expect sent(catalog, `{ find }`) fails :missing_argument("Query", "find", "at")
}

test "a built-in scalar keeps its rule unless its name is declared as something else" {
  catalog =
    Catalog(`scalar Int enum ID { A } type String type Query { f(n: Int, id: ID, s: String): Int }`)
  expect_sent_as_written(catalog, `{ f(id: A, n: 1, s: 1) }`)
  expect sent(catalog, `{ f(n: A) }`) fails :unfitting_argument(_, _, "n", "Int")
  expect sent(catalog, `{ f(id: 1) }`) fails :unfitting_argument(_, _, "id", "ID")
}

test "a schema still loads if an argument has no type, or two" {
  catalog =
    Catalog(`input In { bare } type Query { f(bare, in: In, twice: Int!, twice: String): Int }`)
  expect_sent_as_written(catalog, `{ f(bare: [null], in: {bare: 1}, twice: "a") }`)
  expect sent(catalog, `{ f }`) fails :missing_argument("Query", "f", "twice")
}

test "a field is judged in the type that it's written on" {
  expect_sent_as_written(users(), `{ me { ... on Named { name } } }`)
  expect sent(users(), `{ me { name } }`) fails :missing_argument("User", "name", "max")
  expect sent(users(), `{ named { name(upper: true) } }`) fails :unknown_argument(
    "Named",
    "name",
    "upper",
  )
  expect sent(users(), `{ me { ... on Named { n: name(upper: true) } } }`) fails :unknown_argument(
    "Named",
    "name",
    "upper",
  )
}

test "shared fragments with a bad argument are refused together" {
  var catalog = users()
  text = `fragment A on User { photo } fragment B on User { photo(sise: 1) }`
  expect catalog.add_fragments(text) fails :unknown_argument("User", "photo", "sise")
  expect catalog.request(`{ me { ...A } }`) fails :unknown_fragment("A")
}

test "an unused fragment's arguments are checked" {
  text = `{ me { photo } } fragment A on User { name }`
  expect sent(users(), text) fails :missing_argument("User", "name", "max")
}

test "so are an impossible branch's" {
  text = `{ me { photo ... on Robot { serial(full: 1) } } }`
  expect sent(users(), text) fails :unfitting_argument("Robot", "serial", "full", "Boolean")
}

test refusal {
  users(), `{ me { posts(where: {tag: "a", limit: null}) } }` => "the argument `where.limit` of `User.posts` doesn't fit `Int!`"
  users(), `{ user(id: 1.5) { photo } }`                      => "the argument `id` of `Query.user` doesn't fit `ID!`"
  users(), `{ me { photo(sise: 64) } }`                       => "`User.photo` has no argument `sise`"
  users(), `{ user { photo } }`                               => "`Query.user` is missing the argument `id`"
}
