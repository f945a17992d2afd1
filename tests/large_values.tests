// Values that are large or deep, or are used many times.
import fieldmerge { Batch, Catalog, Request, RequestError }
import json { Tree }
import ./support/catalogs { people }

fn limited(text: Str, value: Tree, max_size: Size = 10_000) -> Request {
  people().request(text, max_size, json.from_members([("s", value)]))
}

fn in_ids(count: Size) -> Text { "posts(ids: [{"$s ".repeat(count)}])" }

fn letters(count: Size) -> Tree { :text("x".repeat(count)) }

test "a value counts against max_size at each use" {
  text = `query ($s: ID) { me { HERE } }`
  long = letters(500_000)
  expect limited(text.replace("HERE", in_ids(1)), long) succeeds

  uses = each(in_ids(2), in_ids(100_000), "a: {in_ids(1)} b: {in_ids(1)}")
  expect limited(text.replace("HERE", uses), long) fails :too_large(10_000)
}

test "so does a default, and a value in a fragment that's expanded twice" {
  long = json.quote("x".repeat(500_000))
  expect limited(
    "query ($t: ID = {long}) \{ me \{ posts(ids: [$t $t]) } }",
    :null,
  ) fails :too_large(10_000)

  text = `query ($s: ID) { me { ...A boss { ...A } } } fragment A on User { posts(ids: $s) }`
  expect limited(text, letters(500_000)) fails :too_large(10_000)
}

test "it counts just as if it were written there, whatever its variable is called" {
  // With its name twice, `posts(ids: ["", null])` takes 27 bytes.
  (length, size) = each((72, 2), (73, 3))
  other = "$" + "long".repeat(100)
  text = "query ($s: ID, {other}: ID) \{ me \{ posts(ids: [$s, {other}], extra: {other}) } }"
  expect limited(text, letters(length), size) succeeds
  expect limited(text, letters(length), size - 1) fails :too_large(_)
}

test "a large value costs nothing where it's dropped or unused" {
  text = each(
    `{ me { name HERE @skip(if: true) } }`,
    `{ me { name } ... on User { HERE } }`,
    `{ me { name } } fragment Unused on User { HERE }`,
  )

  var batch = Batch()
  _ = batch.add(
    limited("query ($s: ID) " + text.replace("HERE", in_ids(100_000)), letters(500_000))
  )
  expect batch.query() == `{ me { name } }`
}

fn in_lists(count: Size, inner: Str) -> Text { "[".repeat(count) + inner + "]".repeat(count) }

fn deep_tree(text: Str) -> Tree {
  json.parse_with(text, json.Options { max_depth: 10_000 }).tree()
}

test "a value nests as deeply as if it were written at each use" {
  (around, inside, last) =
    each((0, 999, "1"), (400, 599, "[]"), (998, 0, `{"a": 1}`), (999, 0, "1"))
  setting = each(`posts(extra: HERE)`, `posts(extra: {}) posts(extra: HERE) @skip(if: true)`)
  text = `query ($s: Json) { me { FIELD } }`.replace("FIELD", setting)
  for (more_around, more_inside) in [(0, 0), (1, 0), (0, 1)] {
    value = in_lists(inside + more_inside, last)
    use = in_lists(around + more_around, "$s")
    given = text.replace("HERE", use)
    written = text.replace("HERE", use.replace("$s", value.replace(`"`, "")))
    for form in [given, written] {
      tree: Tree = if form == given { deep_tree(value) } else { :null }
      if more_around + more_inside == 0 {
        expect limited(form, tree) succeeds
      } else {
        expect limited(form, tree) fails RequestError.too_deep
      }
    }
  }
}

test "a value that's too deep is refused even if it's unused, but not if it's undeclared" {
  deep = deep_tree(in_lists(9000, "1"))
  expect limited(`query ($s: Json) { me { name } }`, deep) fails RequestError.too_deep
  expect limited(`{ me { name } }`, deep) succeeds
}

test "a deep value goes in a deep request, with directives at every level" {
  (depth, levels) = each((199, 999), (999, 199))
  catalog = Catalog(`input In { a: [In] } type Query { next: Query, id(a: In): Int }`)
  both = "@skip(if: false) @include(if: true)"
  outer = "\{ next {both} ".repeat(depth) + `{ id(a: HERE) }` + " }".repeat(depth)
  value = `{"a": `.repeat(levels) + "null" + "}".repeat(levels)
  values = json.from_members([("s", deep_tree(value))])

  var batch = Batch()
  _ = batch.add(catalog.request("query ($s: In) " + outer.replace("HERE", "$s"), values: values))
  expect batch.query() == outer.replace(both + " ", "").replace("HERE", value.replace(`"`, ""))

  deeper = outer.replace("HERE", value.replace(`"`, "").replace("null", "$s"))
  expect catalog.request("query ($s: In) " + deeper, values: values) fails RequestError.too_deep
}

test "a value and the braces around it nest 1,200 levels deep together" {
  (depth, levels, is_accepted) = each(
    (1, 1000, true),
    (200, 1000, true),
    (201, 1000, false),
    (600, 600, true),
    (600, 601, false),
    (1000, 200, true),
    (1000, 201, false),
  )

  value = in_lists(levels - 1, "1")
  field = each("a(x: {value})", "a(x: [$v])", "a(x: [$v]) @skip(if: true)")
  opener = each(`{ n `, `{ ... `, `{ ... on Query `)
  braces = opener.repeat(depth - 1) + "\{ {field} }" + " }".repeat(depth - 1)

  // A fragment that's unused or dropped is as deep as it's written.
  (shared, text) = each(
    ("", braces),
    ("", "\{ a } fragment F on Query {braces}"),
    ("fragment F on Query {braces}", `{ ...F @skip(if: true) }`),
  )

  values = json.from_members([("v", deep_tree(in_lists(levels - 2, "1")))])
  if is_accepted {
    expect with_shared(shared, "query ($v: J) {text}", values) succeeds
  } else {
    expect with_shared(shared, "query ($v: J) {text}", values) fails RequestError.too_deep
  }
}

fn with_shared(shared: Str, text: Str, values: Tree) -> Request {
  var catalog = Catalog(`scalar J type Query { n: Query, a(x: J): Int }`)
  catalog.add_fragments(shared)
  catalog.request(text, max_size: 10_000, values: values)
}

// Going through the value at each use would take minutes.
test "a value with many parts is checked in time, however often it's used" {
  numbers = json.parse("[{"1,".repeat(100_000)}1]").tree()
  uses = "posts(ids: $s) ".repeat(100_000)
  text = "query ($s: [ID]) \{ me \{ name } } fragment Unused on User \{ {uses} }"
  expect limited(text, numbers) succeeds
}

test "a value that fits one place is still checked at another" {
  other = each(`photo(size: $s)`, `posts(where: {tag: $s})`, `posts(ids: [$s])`)
  text = "query ($s: Json) \{ me \{ a: posts(ids: $s) b: {other} } }"
  expect limited(text, json.parse("[1]").tree()) fails :unfitting_argument(..)
}

// Copying the name or looking it up for each item would take minutes.
test "a value is checked in time if its variable's type has a long name" {
  lists = json.parse("[{"[1],".repeat(500_000)}[]]").tree()
  expect limited("query ($s: [[{"T".repeat(2_000_000)}]]) \{ me \{ name } }", lists) succeeds
}

test "many variables get their values in time" {
  names = List.filled_by(200_000, n => "v{n}")
  values = json.parse("\{{names.map(name => "\"{name}\": 1").join(",")}}").tree()
  text = "query ({names.map(name => "${name}: Int!").join(" ")}) \{ me \{ name } }"
  expect people().request(text, values: values) succeeds
}

// Passing over them at each expansion would take minutes.
test "what's dropped or left out isn't gone through each time that its fragment is expanded" {
  dropped = "name @skip(if: true) ".repeat(100_000)
  unset = List.filled_by(100_000, n => "m{n}: $s").join(" ")
  uses = List.filled_by(30_000, n => "a{n}: me \{ ...A }").join(" ")
  text = "query ($s: ID) \{ {uses} } fragment A on User \{ {dropped} posts(extra: \{{unset}}) }"
  expect people().request(text, max_size: 90_000) succeeds
}
