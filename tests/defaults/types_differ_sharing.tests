// Which defaults are sent where a field's types disagree about one, so that parts that write the
// same arguments share a fetch.
import fieldmerge { Batch, Catalog }
import json
import ../support/calling { exchange, sent }
import ../support/catalogs { cat_differs, mixed_defaults }

test sent {
  mixed_defaults(), `{ pet { photo(size: 32, round: false) } }`        => `{ pet { photo(size: 32) } }`
  mixed_defaults(), `{ pet { photo(size: 64) } }`                      => `{ pet { photo(size: 64) } }`
  mixed_defaults(), `{ pet { friend(n: 1) { age(in: 1) } } }`          => `{ pet { friend(n: 1) { age(in: 1) } } }`
  mixed_defaults(), `{ dog { ... on Pet { photo(size: 32) } } }`       => `{ dog { photo(size: 32) } }`
  mixed_defaults(), `{ dog { ... on Pet { photo(size: 64) } } }`       => `{ dog { photo } }`
  mixed_defaults(), `{ fish { ... on Pet { photo(size: 32) } } }`      => `{ fish { ... on Pet { photo(size: 32) } } }`
  mixed_defaults(), `{ pet { ... on Calm { photo(size: 32) } } }`      => `{ pet { __typename ... on Cat { photo(size: 32) } } }`
  mixed_defaults(), `{ pet { photo ... on Dog { photo(size: 64) } } }` => `{ pet { __typename photo } }`
}

test "branches keep a default that a field outside them would have to send" {
  text = `{ pet { ... on Dog { photo(size: 64, round: false) } ... on Cat { photo(size: 64) } } }`
  expect sent(mixed_defaults(), text)
    == `{ pet { __typename ... on Dog { photo(size: 64) } ... on Cat { photo(size: 64) } } }`
}

test "two parts that write the very same arguments share one fetch, in either order" {
  for_all = (`{ pet { photo(size: 64) } }`, `{"pet":{"photo":"p"}}`)
  (kind, branch_view) = each(("Dog", `{"pet":{"photo":"p"}}`), ("Cat", `{"pet":{}}`))
  for_dogs = (`{ pet { ... on Dog { photo(size: 64) } } }`, branch_view)
  (first, second, query) = each(
    (for_all, for_dogs, `{ pet { photo(size: 64) __typename } }`),
    (for_dogs, for_all, `{ pet { __typename photo(size: 64) } }`),
  )

  answer = "\{\"pet\":\{\"__typename\":\"{kind}\",\"photo\":\"p\"}}"
  expect exchange(cat_differs(), [first.0, second.0], answer) == [query, first.1, second.1]
}

test "a default that comes from a variable in a shared fragment is kept or left out by its place" {
  var catalog = cat_differs(), batch = Batch()
  catalog.add_fragments(`fragment Pic on Dog { photo(size: $s) }`)
  values = json.parse(`{"s": 64}`).tree()
  _ = batch.add(catalog.request(`query ($s: Int = 64) { pet { ...Pic } }`))
  _ = batch.add(catalog.request(`{ pet { photo(size: 64) } }`))
  _ = batch.add(catalog.request(`query ($s: Int) { dog { ...Pic } }`, values: values))
  expect batch.query() == `{ pet { __typename photo(size: 64) } dog { photo } }`
}

test "the two forms still share one fetch where only a dog can be" {
  view = `{"dog":{"photo":"p"}}`
  expect exchange(cat_differs(), [`{ dog { photo(size: 64) } }`, `{ dog { photo } }`], view)
    == [`{ dog { photo } }`, view, view]
}

// Only a cat disagrees with Pet, and some places have no cats.
fn tame_and_wild() -> Catalog {
  Catalog(`
    type Query { pet: Pet, dog: Dog, tame: Tame, found: Found }
    union Found = Dog | Post
    interface Pet { photo(size: Int = 64): ID, friend: Pet }
    interface Tame implements Pet { photo(size: Int = 64): ID, friend: Pet }
    type Dog implements Pet & Tame { photo(size: Int = 64): ID, friend: Dog }
    type Horse implements Pet & Tame { photo(size: Int = 64): ID, friend: Pet }
    type Cat implements Pet { photo(size: Int = 128): ID, friend: Pet }
    type Post { photo(size: Int = 512): ID }
    `)
}

test "a default is still left out where no part could ask a kind that disagrees" {
  (text, query) = each(
    (`{ tame { photo(size: 64) } }`, `{ tame { photo } }`),
    (`{ dog { friend { photo(size: 64) } } }`, `{ dog { friend { photo } } }`),
    (
      `{ found { ... on Pet { photo(size: 64) } ... on Post { photo(size: 512) } } }`,
      `{ found { __typename ... on Dog { photo } ... on Post { photo } } }`,
    ),
  )

  expect sent(tame_and_wild(), text) == query
}

test "it's sent where another part could ask that of the same record, as a wider type" {
  expect sent(tame_and_wild(), `{ pet { ... on Dog { friend { photo(size: 64) } } } }`)
    == `{ pet { __typename ... on Dog { friend { photo(size: 64) } } } }`
}

test "a type that doesn't have an argument doesn't disagree about its default" {
  // The second disagrees about another argument, so it's looked at more closely.
  catalog = Catalog(
    `
      type Query { pet: Pet }
      interface Pet { photo(round: Int = 0): ID }
      type Dog implements Pet { photo(round: Int = 0, size: Int = 64): ID }
      type Cat implements Pet { photo(round: Int = ROUND): ID }
      `.replace("ROUND", each("0", "1"))
  )

  texts = [`{ pet { ... on Dog { photo(size: 64) } } }`, `{ pet { ... on Dog { photo } } }`]
  view = `{"pet":{"photo":"p"}}`
  expect exchange(catalog, texts, `{"pet":{"__typename":"Dog","photo":"p"}}`)
    == [`{ pet { __typename ... on Dog { photo } } }`, view, view]
}

// Going through the kinds at each use would take minutes.
test "a default is found in time on an interface with many kinds" {
  kinds = List.filled_by(20_000, n => "type K{n} implements I \{ f(n: Int = 1): ID }").join(" ")
  (last, field) = each(("1", "f"), ("2", "f(n: 1)"))
  catalog = Catalog(
    `type Query { it: I } interface I { f(n: Int = 1): ID } `
      + "{kinds} type Last implements I \{ f(n: Int = {last}): ID }"
  )
  text = "\{ it \{ {"f(n: 1) ".repeat(100_000)}} }"
  expect sent(catalog, text) == "\{ it \{ {field} } }"
}
