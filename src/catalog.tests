import ./samples { pets }

// Writes each want as `Condition/name(inner wants)`.
fn outline(tree: Wants) -> Text {
  tree.fields
    .map((_, want) => {
      inner = if want.inner is some(below) { "({outline(below)})" } else { "" }
      (want.scope.conditions + [want.name]).join("/") + inner
    })
    .join(" ")
}

fn expanded(text: Str) -> Text { outline(Catalog(pets).request(text).wants) }

test expanded {
  `{ me { age ...A job } } fragment A on Named { n: name }`               => "me(age n job)"
  `{ me { age } ... { me { job age } } }`                                 => "me(age job)"
  `{ pet { ...A ... on Cat { ...A lives } } } fragment A on Pet { name }` => "pet(name Cat/name Cat/lives)"
  `{ pet { name ... on Person { age } ... on Dog { ... on Cat { lives } } } }` => "pet(name)"
  `{ me { ... on Pet { name } } }`                                        => "me()"
}

test "a field that a subtype narrows rules out more branches" {
  expect expanded(`{ pet { ... on Dog { friend { name ... on Cat { lives } } } } }`)
    == "pet(Dog/friend(name))"
}

test "shared fragments build on earlier ones, and a request's own stay its own" {
  var catalog = Catalog(pets)
  catalog.add_fragments(`fragment Name on Named { name }`)
  catalog.add_fragments(`fragment Card on Person { ...Name age }`)
  request = catalog.request(`{ ...Mine } fragment Mine on Query { me { ...Card } }`)

  expect outline(request.wants) == "me(name age)"
  expect catalog.request(`{ ...Mine }`) fails :unknown_fragment("Mine")
  expect catalog.request(`{ me { age } } fragment Name on Pet { name }`) fails :duplicate_fragment(
    "Name"
  )
}

test "fragments that are refused aren't added" {
  var catalog = Catalog(pets)
  expect catalog.add_fragments(
    `fragment A on Pet { name } fragment B on Pet { ...B }`
  ) fails :cycle(["B", "B"])
  expect catalog.add_fragments(`fragment A on Pet { name } { me { age } }`) fails :query_count(0, 1)
  expect catalog.request(`{ pet { ...A } }`) fails :unknown_fragment("A")
}

expect expanded("") fails :query_count(1, 0)
expect expanded(`{ me { age } } { me { job } }`) fails :query_count(1, 2)

test "a text with no query or several is refused for its other mistakes first" {
  catalog = Catalog(pets)
  queries = each("", `query ($id: ID!) { me(id: $id) { age } } { me(id: $other) { job } }`)
  expect catalog.request(queries) fails :query_count(1, _)
  expect catalog.request(queries, values: :list([])) fails :values_not_an_object
  expect catalog.request(queries + `fragment A on Pet { age }`) fails :unknown_field("Pet", "age")
}

// Returns a request whose fragments each have this body, in which NEXT is the following fragment.
fn chain_of(count: Size, body: Str) -> Text {
  var text: Text = `{ me { ...F0 } }`
  for n in 0..count {
    text.add("fragment F{n} on Person \{ {body.replace("NEXT", "F{n + 1}")} }")
  }

  text + "fragment F{count} on Person \{ age }"
}

test "fragments that each repeat the next don't multiply" {
  expect expanded(chain_of(60, "...NEXT ...NEXT")) == "me(age)"
  expect expanded(chain_of(60, `boss { ...NEXT } boss { ...NEXT }`)).count("boss") == 60
}

test "max_size stops a request that does multiply" {
  catalog = Catalog(pets)
  doubling = chain_of(60, `a: boss { ...NEXT } b: boss { ...NEXT }`)
  expect catalog.request(doubling, max_size: 500) fails :too_large(500)
  expect catalog.request(`{ me { age job } }`, max_size: 3) succeeds
  expect catalog.request(`{ me { age job } }`, max_size: 2) fails :too_large(2)
}

test "max_size stops long arguments, aliases and fragment names from multiplying" {
  last = each(`photo(as: "LONG") }`, "LONG: photo }", `...LONG } fragment LONG on Person { age }`)
  doubling = chain_of(10, `a: boss { ...NEXT } b: boss(n: 1) { ...NEXT }`).replace("age }", last)
  catalog = Catalog(pets)
  expect catalog.request(doubling, max_size: 10_000) succeeds

  long = doubling.replace("LONG", "x".repeat(100_000))
  expect catalog.request(long, max_size: 10_000) fails :too_large(10_000)
}

fn expect_size(catalog: Catalog, text: Str, size: Size) {
  expect catalog.request(text, max_size: size) succeeds
  for limit in 0..size {
    expect catalog.request(text, max_size: limit) fails :too_large(limit)
  }
}

test "a field counts once more for each 100 bytes of its name, field and arguments" {
  // The name, the field and `(as: "")` take 14 bytes.
  (length, size) = each((85, 2), (86, 3), (986, 12))
  expect_size(Catalog(pets), "\{ me \{ p: photo(as: \"{"x".repeat(length)}\") } }", size)
}

test "a branch that narrows its scope counts once more for each 10 of its kinds" {
  var schema: Text = `type Query { it: A } interface A interface B type Other implements A`
  for n in 0..30 { schema.add(" type K{n} implements A & B") }

  expect_size(Catalog(schema), `{ it { ... on A { __typename } } }`, 3)
  expect_size(Catalog(schema), `{ it { ... on B { __typename } } }`, 6)
}

// Returns a catalog in which `it` has this many kinds that are in all of I0, I1 and so on. Each of
// those interfaces rules out one other kind.
fn with_interfaces(kind_count: Size, interface_count: Size) -> Catalog {
  names = List.filled_by(interface_count, n => "I{n}")
  var schema: Text = `type Query { it: A } interface A`
  for n in 0..kind_count { schema.add(" type K{n} implements A & {names.join(" & ")}") }
  for name in names {
    others = names.filter(other => other != name).map(other => " & {other}")
    schema.add(" interface {name} implements A type Not{name} implements A{others.join("")}")
  }

  Catalog(schema)
}

// Returns a request with these items inside nested branches on I0, I1 and so on.
fn in_branches(count: Size, items: Str) -> Text {
  branches = List.filled_by(count, n => "... on I{n} \{ ").join("")
  "\{ it \{ {branches}{items}{" }".repeat(count)} } }"
}

test "max_size stops a branch's kinds and conditions from multiplying by its fields" {
  (kinds, branches) = each((1000, 1), (2, 30))
  fields = List.filled_by(700, n => "a{n}: __typename").join(" ")
  catalog = with_interfaces(kinds, branches)
  expect catalog.request(in_branches(0, fields), max_size: 1000) succeeds
  expect catalog.request(in_branches(branches, fields), max_size: 1000) fails :too_large(1000)
}

test "a field in a branch counts once more for each 100 of the branch's kinds" {
  // `it` and the branch count 1 each, and the branch's own kinds count 9 or 10.
  (kinds, size) = each((99, 11 + 1), (100, 12 + 2))
  expect_size(with_interfaces(kinds, 1), in_branches(1, "__typename"), size)
}

test "a field or a fragment counts once more for each 10 branches that narrow it" {
  // `it` and the branches count 1 each, and the two outermost count again for their 10 or 11 kinds.
  (branches, size) = each((9, 12 + 1 + 1), (10, 13 + 2 + 2))
  text = in_branches(branches, "...F") + `fragment F on A { __typename }`
  expect_size(with_interfaces(2, 10), text, size)
}

expect expanded(chain_of(2000, "...NEXT")) fails RequestError.too_deep
