// Requests and answers that are far larger or deeper than the other tests'.
import fieldmerge { Batch, Catalog, RequestError }
import json

fn linked() -> Catalog {
  Catalog(`type Query { next: Query, rows: [Query], id(n: Int): Int }`)
}

fn nested(levels: Size) -> Text {
  `{ next `.repeat(levels - 1) + `{ id }` + " }".repeat(levels - 1)
}

test "the deepest request goes all the way through, and a deeper one is refused" {
  var batch = Batch()
  reader = batch.add(linked().request(nested(1000)))
  expect batch.query() == nested(1000)

  answer = `{"next":`.repeat(999) + `{"id":1}` + "}".repeat(999)
  tree = json.parse_with(answer, json.Options { max_depth: 1001 }).tree()
  expect reader.view(tree).json() == answer
  expect linked().request(nested(1001)) fails RequestError.too_deep
}

test "the deepest argument is checked in a deep request, with every list's brackets left out" {
  (depth, levels) = each((200, 999), (1000, 199))
  lists = "[".repeat(999) + "In" + "]".repeat(999)
  catalog = Catalog("input In \{ a: {lists} } type Query \{ next: Query, id(a: {lists}): Int }")
  text = nested(depth).replace("id", "id(a: {`{a: `.repeat(levels)}LAST{"}".repeat(levels)})")
  var batch = Batch()
  _ = batch.add(catalog.request(text.replace("LAST", "null")))
  expect batch.query() == text.replace("LAST", "null")
  expect catalog.request(text.replace("LAST", "1")) fails :unfitting_argument(_, "id", path, _)
    and path == "a.".repeat(levels) + "a"
}

// Going through all the declared members for each object would take minutes.
test "many objects of a wide input type are checked in time" {
  members = List.filled_by(100_000, n => "m{n}: Int").join(" ")
  catalog = Catalog("input In \{ {members} } type Query \{ id(all: [In]): Int }")
  expect catalog.request("\{ id(all: [{`{m99999: 1}`.repeat(200_000)}]) }") succeeds
}

test "thousands of requesters whose arguments all clash get their own values" {
  catalog = linked()
  var batch = Batch(), answer = json.from_members([("id", json.from_int(1))])
  readers = List.filled_by(2000, at => batch.add(catalog.request("\{ id(n: {at + 1}) }")))
  expect batch.query().ends_with(" id_2000: id(n: 2000) }")

  for n in 2..=2000 { _ = answer.put("id_{n}", json.from_int(n)) }
  for at, reader in readers { expect reader.view(answer).json() == "\{\"id\":{at + 1}}" }
}

test "nested branches on interfaces aren't repeated for each of their kinds" {
  var schema: Text = `type Query { next: A } interface A { next: A } interface B { next: A }`
  for n in 0..200 {
    schema.add("type K{n} implements A {if n % 2 == 0 { "& B" } else { "" }} \{ next: A }")
  }

  text = `{ next { ... on B `.repeat(50) + `{ __typename }` + " } }".repeat(50)
  var batch = Batch()
  _ = batch.add(Catalog(schema).request(text))
  expect batch.query().count("next") == 50
}

test "a clash at the bottom of a deep request with long aliases has its whole path" {
  alias = "x".repeat(800)
  text = "\{ {alias}: next ".repeat(990) + `{ id id(n: 1) }` + " }".repeat(990)
  expect linked().request(text, max_size: 10_000) fails :clash(path, "id", "id(n: 1)")
    and path == "{alias}.".repeat(990) + "id"
}

const friends = `
  type Query { pet: Pet }
  interface Pet { friend: Pet, name(n: Int): ID, age: ID }
  interface Worker { friend: Pet }
  type Dog implements Pet & Worker { friend: Pet, name(n: Int): ID, age: ID }
  type Horse implements Pet & Worker { friend: Pet, name(n: Int): ID, age: ID }
  type Cat implements Pet { friend: Pet, name(n: Int): ID, age: ID }
  `

// Returns fragments that each ask for the next one's fields of `friend`, in a branch on each type.
fn multiplying(count: Size, types: Str) -> Text {
  var text: Text = "fragment F{count} on Pet \{ name }"
  for n in 0..count {
    branches = types.words().map(on => "... on {on} \{ friend \{ ...F{n + 1} } }")
    text.add("fragment F{n} on Pet \{ {branches.join(" ")} }")
  }

  text
}

// Comparing every two of them would take minutes.
test "a field that's asked for by 30,000 routes is checked in time" {
  expect Catalog(friends).request(`{ pet { ...F0 } }` + multiplying(15, "Pet Dog")) succeeds
}

const reused_name = `... on Dog { x: name } ... on Cat { x: age }`

test "so are routes that overlap in other ways, whatever names are reused beside them" {
  (count, types) = each((15, "Worker Dog"), (10, "Pet Dog Cat"), (10, "Pet Worker Horse"))
  text = "\{ pet \{ ...F0 {reused_name} friend \{ {reused_name} } } }" + multiplying(count, types)
  expect Catalog(friends).request(text) succeeds
}

test "so are many routes that meet one wide record" {
  fields = List.filled_by(60_000, n => "a{n}: name").join(" ")
  wide = `... on Dog { friend { `.repeat(13) + reused_name + fields + " } }".repeat(13)
  expect Catalog(friends)
    .request("\{ pet \{ ...F0 {wide} } }" + multiplying(13, "Pet Dog")) succeeds
}

test "so are many routes within one pair of braces" {
  var schema: Text = `type Query { it: Any } interface Any { id: ID }`, branches = ""
  for n in 0..100_000 {
    schema.add(" type K{n} implements Any \{ id: ID }")
    branches.add(" ... on K{n} \{ id }")
  }

  expect Catalog(schema).request("\{ it \{{branches} } }") succeeds
}

// Looking for each of the fields along each of the routes would take minutes.
test "a query is written in time when many routes cover one wide record" {
  fields = List.filled_by(60_000, n => "a{n}: name(n: {n})").join(" ")
  wide = `... on Dog { friend { `.repeat(15) + fields + " } }".repeat(15)
  catalog = Catalog(friends)
  var batch = Batch()
  _ = batch.add(catalog.request(`{ pet { ...F0 } }` + multiplying(15, "Pet Dog")))
  _ = batch.add(catalog.request("\{ pet \{ {wide} } }"))

  query = batch.query()
  expect query.count("friend") == 30 and query.count("name(") == 60_000
}

// Going through the kinds of A and B for each two routes would take a minute.
test "routes that end in two interfaces with many kinds and one in common are checked in time" {
  kinds = List.filled_by(20_000, n => {
    "type K{n} implements {if n % 2 == 0 { "A" } else { "B" }} \{ a: ID, b: ID }"
  })

  catalog = Catalog(
    `
      type Query { it: Node }
      interface Node { next: Node }
      interface P { v: A }
      interface Q { v: B }
      interface A { a: ID, b: ID }
      interface B { a: ID, b: ID }
      type N implements Node & P & Q { next: Node, v: Z }
      type O implements Node & P & Q { next: Node, v: Z }
      type R implements Node { next: Node, w: Z }
      KINDS
      type Z implements A & B { a: ID, b: ID }
      `.replace("KINDS", kinds.join("\n"))
  )

  routes = List.filled_by(9, n => {
    "fragment F{n} on Node \{ next \{ ...F{n + 1} } ... on N \{ next \{ ...F{n + 1} } } }"
  })

  text = `
    { it { ...F0 } }
    fragment F9 on Node { ... on P { v { x: a } } ... on Q { v { x: a } } ... on R { v: w { x: b } } }
    `
    + routes.join("\n")

  var batch = Batch()
  _ = batch.add(catalog.request(text, max_size: 10_000))
  expect batch.query()
    == `{ it `
      + `{ __typename next `.repeat(9)
      + `{ __typename ... on P { v { a } } ... on Q { v { a } } ... on R { w { b } } }`
      + " }".repeat(10)
}
