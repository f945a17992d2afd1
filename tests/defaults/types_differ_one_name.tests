// One request that uses one name for two mentions of a field whose types disagree about a default.
// Their spellings may or may not come to one value.
import fieldmerge { Batch, Catalog, RequestError }
import json
import ../support/calling { exchange, refusal, sent }
import ../support/catalogs { cat_differs, mixed_defaults }

test "fields that are written alike don't clash when only one could lose a default" {
  text = `
    {
      pet { photo(size: 64, round: false) ... on Dog { photo(size: 64) } }
      dog { photo photo(size: 64) }
    }
    `
  expect sent(mixed_defaults(), text) == `{ pet { __typename photo(size: 64) } dog { photo } }`
  expect sent(mixed_defaults(), text.replace("dog \{", "dog \{ age: photo age")) fails :clash(
    "dog.age",
    _,
    _,
  )
}

test "nor do records, which are still fetched in one piece" {
  text = `{ pet { friend(n: 1) { age } ... on Cat { friend(n: 1) { photo(size: 32) } } } }`
  answer = `{"pet":{"__typename":"Cat","friend":{"age":"3","photo":"p"}}}`
  expect exchange(mixed_defaults(), [text], answer) == [
    `{ pet { __typename friend(n: 1) { age } ... on Cat { friend(n: 1) { photo(size: 32) } } } }`,
    `{"pet":{"friend":{"age":"3","photo":"p"}}}`,
  ]
}

const pet_line = `pet { photo(size: 64) ... on Dog { photo(size: 64) } }`
const pets_line = `pets { ... on Dog { photo photo(size: 64) } ... on Cat { photo(size: 64) } }`

test "two fields that are each accepted alone are accepted together" {
  pet = (pet_line, `pet { __typename photo(size: 64) }`, `"pet":{"photo":"a"}`)
  all = (
    pets_line,
    `pets { __typename ... on Dog { photo } ... on Cat { photo_2: photo(size: 64) } }`,
    `"pets":[{"photo":"b"},{"photo":"c"}]`,
  )

  answer = `
    {
      "pet": {"__typename": "Dog", "photo": "a"},
      "pets": [{"__typename": "Dog", "photo": "b"}, {"__typename": "Cat", "photo_2": "c"}]
    }
    `

  (first, second) = each((pet, all), (all, pet))
  expect exchange(cat_differs(), ["\{ {first.0} {second.0} }"], answer)
    == ["\{ {first.1} {second.1} }", "\{{first.2},{second.2}}"]
}

test "the clash that's reported is the real one" {
  expect cat_differs().request("\{ {pets_line} dog \{ x: name x: photo } }") fails RequestError(
    error
  ) and "{error}" == "`dog.x` names both `name` and `photo`, so one needs another alias"
  expect cat_differs().request(`{ pet { photo photo(size: 64) } }`) fails :clash(
    "pet.photo",
    "photo",
    "photo(size: 64)",
  )
}

test "two forms clash only if both are kept" {
  text = `query ($on: Boolean!) { pet { photo photo(size: 64) @include(if: $on) } }`
  expect sent(cat_differs(), text, `{"on": false}`) == `{ pet { photo } }`
  expect refusal(cat_differs(), text, `{"on": true}`)
    == "`pet.photo` names both `photo` and `photo(size: 64)`, so one needs another alias"
}

test "one name may have both forms, if no kind that's asked for both can tell them apart" {
  both = each(`... on Dog { photo }`, `... on Dog { photo photo(size: 64) }`)
  expect exchange(
    cat_differs(),
    ["\{ pet \{ photo(size: 64) {both} } }"],
    `{"pet":{"__typename":"Dog","photo":"p"}}`,
  ) == [`{ pet { __typename photo(size: 64) } }`, `{"pet":{"photo":"p"}}`]
}

// A dog is in all three interfaces. Its `boss` is narrower than theirs, and Plain has no `n`.
fn workers() -> Catalog {
  Catalog(`
    type Query { all: [Any] }
    union Any = Dog | Horse | Cat | Robot
    interface Pet { id: ID, age: ID, friend(n: Int = 1): Pet, boss(n: Int = 1): Pet }
    interface Worker { friend(n: Int = 1): Pet, boss(n: Int = 1): Pet }
    interface Plain { friend: Pet, boss: Pet }
    type Dog implements Pet & Worker & Plain { id: ID, age: ID, friend(n: Int = 1): Pet, boss(n: Int = 1): Dog }
    type Horse implements Plain { friend: Pet, boss: Pet }
    type Cat implements Pet { id: ID, age: ID, friend(n: Int = 2): Pet, boss(n: Int = 2): Pet }
    type Robot implements Worker { friend(n: Int = 3): Pet, boss(n: Int = 3): Pet }
    `)
}

test "a record is fetched in one piece, kind by kind, when no one spelling suits all the kinds" {
  text = `{ all { ... on Pet { friend(n: 1) { id } } ... on Worker { friend { age } } } }`
  answer = `
    {"all": [
      {"__typename": "Dog", "friend": {"id": 1, "age": 2}}, {"__typename": "Robot", "friend_2": {"age": 3}}
    ]}
    `

  expect exchange(workers(), [text], answer) == [
    `{ all { __typename ... on Pet { friend(n: 1) { id } } ... on Dog { friend(n: 1) { age } } `
      + `... on Robot { friend_2: friend { age } } } }`,
    `{"all":[{"friend":{"id":1,"age":2}},{"friend":{"age":3}}]}`,
  ]
}

test "so it is when one of its types lacks the argument, and a kind narrows it" {
  text = `{ all { ... on Pet { boss(n: 1) { id } } ... on Plain { boss { ... on Cat { age } } } } }`
  answer = `{"all": [{"__typename": "Dog", "boss": {"id": 1}}]}`
  expect exchange(workers(), [text], answer) == [
    `{ all { __typename ... on Dog { boss(n: 1) { ... on Pet { id } } } ... on Cat { boss(n: 1) { id } } `
      + `... on Horse { boss_2: boss { __typename ... on Cat { age } } } } }`,
    `{"all":[{"boss":{"id":1}}]}`,
  ]
}

test "but not if it also leaves out an argument that the kind requires, so can't be sent on it" {
  catalog = Catalog(`
    type Query { pet: Pet }
    interface Pet { boss(id: ID! = 0, n: Int = 1): Pet }
    interface Plain { boss(id: ID! = 0): Pet }
    type Dog implements Pet & Plain { boss(id: ID!, n: Int = 1): Pet }
    type Horse implements Pet & Plain { boss(id: ID! = 0, n: Int = 1): Pet }
    type Cat implements Pet { boss(id: ID! = 0, n: Int = 2): Pet }
    `)

  text = `{ pet { boss(ID n: 1) { __typename } ... on Plain { boss(ID) { __typename } } } }`
  expect catalog.request(text.replace("ID", "id: 7")) succeeds
  expect catalog.request(text.replace("(ID)", "").replace("ID", "")) fails :clash("pet.boss", _, _)
}

test "what settling adds counts against max_size" {
  // The second `friend` and its 20 subfields are sent for two kinds.
  subfields = List.filled_by(20, n => "a{n}: id").join(" ")
  split =
    "\{ all \{ ... on Pet \{ friend(n: 1) \{ id } } ... on Worker \{ friend \{ {subfields} } } } }"
  expect workers().request(split, max_size: 45) succeeds
  expect workers().request(split, max_size: 44) fails :too_large(44)

  // Each of the two fields is sent with 1,000 bytes of arguments, and only one is written with
  // them.
  long = json.quote("x".repeat(1000))
  catalog = Catalog(
    `
      type Query { pet: Pet }
      interface Pet { f(s: String): ID }
      type Dog implements Pet { f(s: String = LONG): ID }
      type Cat implements Pet { f(s: String): ID }
      `.replace("LONG", long)
  )
  added = "\{ pet \{ f(s: {long}) ... on Dog \{ f } } }"
  expect catalog.request(added, max_size: 23) succeeds
  expect catalog.request(added, max_size: 22) fails :too_large(22)
}

test "a subfield that a kind's narrower type rules out still counts against max_size" {
  // The 20 subfields are sent for a horse, and passed over for a dog, whose boss is a dog.
  subfields = List.filled_by(20, n => "a{n}: id").join(" ")
  text = `{ all { ... on Pet { boss(n: 1) { id } } ... on Plain { boss { ... on Cat { HERE } } } } }`.replace(
    "HERE",
    subfields,
  )
  expect workers().request(text, max_size: 47) succeeds
  expect workers().request(text, max_size: 46) fails :too_large(46)
}

// A copy for each kind would take 80 GB.
test "a long argument is counted before it's copied for each kind" {
  fields = `{ f(n: Int = 1, s: String): ID }`
  other = fields.replace("1", "2")
  kinds = List.filled_by(
    20_000,
    n => "type K{n} implements Pet {if n < 2 { "& Few" } else { "" }} {fields}",
  )
  catalog = Catalog(
    "type Query \{ pet: Pet } interface Pet {fields} interface Few {other} "
      + "type Cat implements Pet {other} {kinds.join(" ")}"
  )

  text = `query ($s: String) { pet { f(s: $s) ... on Few { f(n: 1, s: $s) } } }`
  values = json.from_members([("s", json.from_text("x".repeat(4_000_000)))])
  expect catalog.request(text, max_size: 100_000, values: values) fails :too_large(100_000)
}

test "a default is put back at the bottom of the deepest request" {
  outer = `{ pet ` + `{ friend `.repeat(996) + "HERE" + " }".repeat(997)
  text = outer.replace("HERE", `{ photo(size: 64) ... on Dog { photo(size: 64) } }`)
  expect sent(mixed_defaults(), text) == outer.replace("HERE", `{ __typename photo(size: 64) }`)
}
