import ./catalog { Catalog }
import ./samples { pets }

fn merged(texts: [Str]) -> Text {
  catalog = Catalog(pets)
  var batch = Batch()
  for text in texts { _ = batch.add(catalog.request(text)) }
  batch.query()
}

test "equal fields merge, whatever their aliases and however their arguments are spelled" {
  expect merged([
    `{ me { name a: photo(size: 1, as: "A") } }`,
    `{ you: me { age photo(as: "\u0041" size: 1) name } }`,
  ]) == `{ me { name photo(as: "A", size: 1) age } }`
}

test "fields whose arguments clash are renamed, and keep their own subfields" {
  expect merged([`{ pet(id: 1) { name } }`, `{ pet(id: 2) { owner { age } } }`, `{ pet { name } }`])
    == `{ pet(id: 1) { name } pet_2: pet(id: 2) { owner { age } } pet_3: pet { name } }`
}

test "fields at different places don't clash" {
  expect merged([`{ me { photo(size: 1) } }`, `{ me { boss { photo(size: 2) } } }`])
    == `{ me { photo(size: 1) boss { photo(size: 2) } } }`
  expect merged([`{ me(id: 1) { photo(size: 1) } }`, `{ me(id: 2) { photo(size: 2) } }`])
    == `{ me(id: 1) { photo(size: 1) } me_2: me(id: 2) { photo(size: 2) } }`
}

test "two requesters may use one alias for different fields" {
  expect merged([`{ me { name: job } }`, `{ me { name: age } }`]) == `{ me { job age } }`
}

test "branches on the same type merge" {
  expect merged([
    `{ search { ... on Named { name } } }`,
    `{ search { ... on Named { __typename } } }`,
  ]) == `{ search { ... on Named { name __typename } } }`
}

test "braces are never left empty" {
  expect merged([]) == `{ __typename }`
  expect merged([`{ me { ... on Cat { lives } } }`]) == `{ me { __typename } }`
}

test "a record's kind is asked for once, and only where a view depends on it" {
  expect merged([
    `{ pet { ... on Cat { lives } } me { ... on Named { name } } }`,
    `{ pet { __typename } }`,
  ]) == `{ pet { __typename ... on Cat { lives } } me { name } }`
}

test "fields of different types are kept apart, even in branches that exclude each other" {
  expect merged([`{ pet { ... on Dog { size } } }`, `{ pet { ... on Cat { size } } }`])
    == `{ pet { __typename ... on Dog { size } ... on Cat { size_2: size } } }`
}

test "a branch doesn't repeat what's asked for outside it" {
  for_cats = `{ pet { ... on Cat { name owner { age job } friend { name } } } }`
  for_horses = `{ pet { ... on Horse { name } } }`
  for_all = `{ pet { name owner { age } friend { name } } }`
  expect merged([for_cats, for_horses, for_all])
    == `{ pet { __typename name owner { age } friend { name } ... on Cat { owner { job } } } }`
}

test "nor do the branches below a branch's fields" {
  below = each(`... on Cat { name }`, `... on Worker { ... on Pet { owner { age } } }`)
  for_all = `{ pet { __typename friend { __typename name ... on Worker { ... on Pet { owner { age } } } } } }`
  for_cats = "\{ pet \{ ... on Cat \{ friend \{ {below} } } } }"
  expect merged([for_all, for_cats]) == for_all
}

test "no branch is written in an interface that nothing implements, since a server refuses it" {
  catalog = Catalog(`
    interface Owner { pet: Pet }
    interface Pet { friend: Pet }
    interface Rare implements Pet { friend: Pet! }
    type Dog implements Pet { friend: Pet }
    type Query implements Owner { pet: Rare }
    `)

  var batch = Batch()
  _ = batch.add(catalog.request(`{ ... on Owner { pet { friend { __typename } } } }`))
  expect batch.query() == `{ pet { friend { __typename } } }`
}

test "a leaf and a record are kept apart, whatever the leaf's type is called" {
  catalog = Catalog(`scalar _ union U = A | B type A { x: _ } type B { x: A } type Query { it: U }`)
  var batch = Batch()
  _ = batch.add(catalog.request(`{ it { ... on A { x } } }`))
  _ = batch.add(catalog.request(`{ it { ... on B { x { x } } } }`))
  expect batch.query() == `{ it { __typename ... on A { x } ... on B { x_2: x { x } } } }`
}

// Only Pet gives `size` a default, and nothing implements Rare.
const defaults = `
  type Query implements Owner { dog: Dog, pet: Rare }
  interface Owner { pet: Pet }
  interface Pet { id: ID, photo(size: Int! = 32): String }
  interface Rare implements Pet { id: ID, photo(size: Int!): String }
  type Dog implements Pet { id: ID, photo(size: Int!): String }
  `

test "a field isn't moved to a subtype that requires an argument which it leaves out" {
  (text, query) = each(
    (`{ dog { ... on Pet { id photo } } }`, `{ dog { id ... on Pet { photo } } }`),
    (`{ ... on Owner { pet { id photo } } }`, `{ pet { id } }`),
  )

  var batch = Batch()
  _ = batch.add(Catalog(defaults).request(text))
  expect batch.query() == query
}
