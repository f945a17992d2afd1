// Arguments that spell out their defaults, where all of a field's types give the same one.
import fieldmerge { Batch, Catalog, RequestError }
import json
import ../support/calling { exchange, sent }

fn blog() -> Catalog {
  var catalog = Catalog(`
    enum Order { NEW, OLD }
    input Filter { tag: String, limit: Int = 10 }
    type Post { title: String, body: String }
    type User {
      name: String
      photo(size: Int = 64, round: Boolean): String
      bio(lang: String = "en", ratio: Float = 1.0, cut: Int = null): String
      posts(first: Int! = 10, order: Order = NEW, where: Filter = {tag: "all", limit: 10}): [Post]
    }
    type Query { me: User }
    `)
  catalog.add_fragments(`
    fragment Badge on User { name photo(size: $size) }
    fragment Usual on User { photo(size: 64) }
    `)
  catalog
}

test "two parts that differ only in spelling out defaults share one fetch" {
  texts = [`{ me { posts { title } } }`, `{ me { top: posts(first: 10, order: NEW) { body } } }`]
  expect exchange(blog(), texts, `{"me":{"posts":[{"title":"T","body":"B"}]}}`) == [
    `{ me { posts { title body } } }`,
    `{"me":{"posts":[{"title":"T"}]}}`,
    `{"me":{"top":[{"body":"B"}]}}`,
  ]
}

test "fields merge or clash by the arguments that remain" {
  texts = [
    `{ me { photo(size: 64, round: true) } }`,
    `{ me { photo(size: 32) } }`,
    `{ me { photo(round: true) } }`,
  ]
  expect exchange(blog(), texts, `{"me":{"photo":"r","photo_2":"s"}}`) == [
    `{ me { photo(round: true) photo_2: photo(size: 32) } }`,
    `{"me":{"photo":"r"}}`,
    `{"me":{"photo":"s"}}`,
    `{"me":{"photo":"r"}}`,
  ]
}

test "a default may come from a variable" {
  text = `query ($size: Int = 64) { me { ...Badge } }`
  expect sent(blog(), text, each(`{}`, `{"size": 64}`)) == `{ me { name photo } }`
  expect sent(blog(), text, `{"size": null}`) == `{ me { name photo(size: null) } }`
}

test "so may its parts, and an enum's value" {
  text = `
    query ($f: Filter, $n: Int, $o: Order) {
      me { posts(where: $f, order: $o) { title } posts(where: {tag: "all", limit: $n}) { body } }
    }
    `
  expect sent(blog(), text, `{"f": {"limit": 10, "tag": "all"}, "n": 10, "o": "NEW"}`)
    == `{ me { posts { title body } } }`
}

test "it's left out in a branch or a fragment, own or shared" {
  text = each(
    `{ me { ... on User { photo(size: 64) } } }`,
    `{ me { ... @include(if: true) { photo(size: 64) } } }`,
    `{ me { ...Own } } fragment Own on User { photo(size: 64) }`,
    `{ me { ...Usual } }`,
  )

  expect sent(blog(), text) == `{ me { photo } }`
}

test "a whole argument is compared with its default, as it would be with another argument" {
  expect sent(blog(), `{ me { bio(lang: "\u0065n", ratio: 1.0, cut: null) } }`) == `{ me { bio } }`
  expect sent(blog(), `{ me { posts(where: {limit: 10, tag: "all"}) { title } } }`)
    == `{ me { posts { title } } }`

  text = each(
    `{ me { bio(ratio: 1) photo(round: null) } }`,
    `{ me { bio(cut: 0, lang: "x, ratio: 1.0", ratio: 1.00) photo(size: 640) } }`,
    `{ me { posts(where: {limit: 10, tag: "a"}) { title } } }`,
    `{ me { posts(where: {tag: "all"}) { title } } }`,
  )

  expect sent(blog(), text) == text
}

test "one request may use one name for both forms" {
  expect exchange(
    blog(),
    [`{ me { photo name photo(size: 64) } }`],
    `{"me":{"name":"Ann","photo":"p"}}`,
  ) == [`{ me { photo name } }`, `{"me":{"photo":"p","name":"Ann"}}`]

  first = each("photo", "photo(size: 64)")
  expect sent(blog(), "\{ me \{ {first} photo(size: 32) } }") fails :clash(
    "me.photo",
    "photo",
    "photo(size: 32)",
  )
}

test "a misspelling is refused though its variable has no value" {
  expect sent(blog(), `query ($n: Int) { me { photo(sise: $n) } }`) fails :unknown_argument(
    "User",
    "photo",
    "sise",
  )
  expect sent(
    blog(),
    `query ($n: Int) { me { posts(where: {limt: $n}) { title } } }`,
  ) fails :unknown_argument("User", "posts", "where.limt")
  expect sent(blog(), `query ($n: Int) { me { photo(size: $n) } }`) == `{ me { photo } }`
}

test "an argument that spells out its default is still checked" {
  catalog = Catalog(`type Query { f(n: Int = "one"): Int }`)
  expect catalog.request(`{ f(n: "one") }`) fails :unfitting_argument("Query", "f", "n", "Int")
}

test "it still counts against max_size" {
  long = json.quote("x".repeat(1000))
  catalog = Catalog("type Query \{ f(s: String = {long}): Int }")
  text = each("\{ f(s: {long}) }", "query ($s: String = {long}) \{ f(s: $s) }")
  expect sent(catalog, text) == `{ f }`
  expect catalog.request(text, max_size: 11) succeeds
  expect catalog.request(text, max_size: 10) fails :too_large(10)
}

// Keeping the two forms apart would take 2^40 steps.
test "fragments that each include the next under both forms stay cheap" {
  catalog = Catalog(`type Query { next(n: Int = 1): Query, id: ID }`)
  chain = List.filled_by(40, n => {
    "fragment F{n} on Query \{ next \{ ...F{n + 1} } next(n: 1) \{ ...F{n + 1} } }"
  })

  text = `{ ...F0 } fragment F40 on Query { id } ` + chain.join(" ")
  expect sent(catalog, text) == `{ next `.repeat(40) + `{ id }` + " }".repeat(40)
}
