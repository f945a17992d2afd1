import ./catalog { Catalog }
import ./samples { pets }

fn ask(text: Str) { _ = Catalog(pets).request(text) }

test "one name can't stand for two fields of a record" {
  expect ask(`{ me { photo(size: 1) photo(size: 2) } }`) fails :clash(
    "me.photo",
    "photo(size: 1)",
    "photo(size: 2)",
  )
  expect ask(`{ me { x: age } ...A } fragment A on Query { me { x: job } }`) fails :clash(
    "me.x",
    "age",
    "job",
  )
  expect ask(`{ pet { x: name ... on Worker { x: job } } }`) fails :clash("pet.x", "name", "job")
}

test "a clash is found below fields that meet only for some kinds" {
  expect ask(
    `{ pet { owner { boss { x: age } } ... on Cat { owner { boss { x: job } } } } }`
  ) fails :clash("pet.owner.boss.x", "age", "job")
}

test "a subfield is compared with each of its namesakes below the other field" {
  for_all = `owner { pet { ... on Cat { x: name } } }`
  for_horses = `owner { pet { ... on Dog { x: job } ... on Cat { x: lives } } }`
  text = "\{ pet \{ {for_all} ... on Horse \{ {for_horses} } } }"
  expect ask(text) fails :clash("pet.owner.pet.x", "name", "lives")
}

test "branches that exclude each other may share a name, at any depth" {
  ask(`{ pet { ... on Dog { x: job } ... on Cat { x: lives } } }`)
  ask(`{ pet { ... on Worker { x: job } ... on Cat { x: lives } } }`)
  ask(`{ pet { ... on Dog { owner { x: age } } ... on Cat { owner { x: job } } } }`)
}

test "a record can't be read under one name as both nullable and not, but a leaf can" {
  expect ask(`{ pet { friend { name } ... on Dog { friend { job } } } }`) fails :clash(
    "pet.friend",
    "friend: Pet",
    "friend: Dog!",
  )
  ask(`{ pet { friend { name } ... on Dog { ... on Pet { friend { n: name } } } } }`)
  ask(`{ pet { name ... on Dog { name } } }`)
}

test "a clash is found in an interface that nothing implements" {
  catalog = Catalog(`type Query { it: I } interface I { a: Int, b: Int }`)
  expect catalog.request(`{ it { x: a x: b } }`) fails :clash("it.x", "a", "b")
}

test "a leaf in another branch doesn't hide a clash between two records of its name" {
  catalog = Catalog(`
    type Query { it: U } union U = A | B | C interface I { x: I }
    type A { x: ID } type B implements I { x: I! } type C implements I { x: I }
    `)
  text = `{ it { ... on A { x } ... on I { x { __typename } } ... on B { x { __typename } } } }`
  expect catalog.request(text) fails :clash("it.x", "x: I", "x: I!")
}
