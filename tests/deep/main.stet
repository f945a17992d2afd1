// Prints what becomes of the deepest requests. test/node.sh compares two builds of it.
import fieldmerge { Batch, Catalog }
import json { Tree }
import xxh

const schema = `
  scalar J
  input In { k: In, all: [In] }
  type Query { n: Query, rows: [Query], a(x: J, in: In): Int, pet: Pet }
  interface Pet { n: Pet, a(size: Int = 1): Int }
  type Dog implements Pet { n: Pet, a(size: Int = 1): Int }
  type Cat implements Pet { n: Pet, a(size: Int = 2): Int }
  `

const directives = "@skip(if: false) @include(if: true)"

// Each way to open a level of a request.
const openers: List<Text> = ["n", "n {directives}", "... {directives}", "... on Query {directives}"]

fn nest(opener: Str, count: Size, inner: Str, closer: Str = "}") -> Text {
  opener.repeat(count) + inner + closer.repeat(count)
}

fn deep_tree(text: Str) -> Tree {
  json.parse_with(text, json.Options { max_depth: 10_000 }).tree()
}

fn outcome(text: Str, shared: Str = "", values: Tree = :null, answer: Tree? = none) -> Text {
  {
    var catalog = Catalog(schema), batch = Batch()
    catalog.add_fragments(shared)
    reader = batch.add(catalog.request(text, max_size: 10_000, values: values))
    view = if answer is some(tree) { reader.view(tree, max_bytes: 1_000_000).json() } else { "" }
    "accepted {xxh.xxh64(batch.query() + view)}"
  } catch error {
    "refused {xxh.xxh64("{error}")}"
  }
}

// Returns each way to write a deep value in a field, with how deep its variable's value is.
fn fields_with_values(levels: Size) -> List<(Text, Size)> {
  [
    ("a(x: {nest(`{k:`, levels, "1")})", 0),
    ("a(in: {nest(`{k:`, levels, "null")})", 0),
    ("a(in: {nest(`{all: [`, levels / 2, "unfitting", "]}")})", 0),
    ("a @skip(if: {nest(`{k:`, levels, "1")})", 0),
    ("a(in: $v)", levels),
    ("a(in: {nest(`{k:`, levels, "$v")})", 999),
  ]
}

fn try_values(opener: Str, depth: Size, levels: Size) {
  for (field, variable_levels) in fields_with_values(levels) {
    braces = nest("\{ {opener} ", depth, "\{ {field} }")
    values = json.from_members([("v", deep_tree(nest(`{"k":`, variable_levels, "null")))])
    written = outcome("query ($v: In) {braces}", values: values)
    shared = outcome(`query ($v: In) { ...F }`, "fragment F on Query {braces}", values)
    Console.print("{opener}, {depth}, {levels}: {written}, {shared}")
  }
}

fn try_clashes() {
  for inner in [
    `x: a x: n { a }`,
    `a(size: 1) ... on Dog { a(size: 1) }`,
    `a(size: 1) ... on Dog { a }`,
  ] {
    route = nest(`{ n `, 996, "\{ {inner} }")
    Console.print("{inner}: {outcome("\{ pet \{ ... on Pet {route} ... on Dog {route} } }")}")
  }
}

// Each answer nests 1,000 levels deep.
fn try_views() {
  records = nest(`{"n":`, 999, `{"a":1}`)
  lists = nest(`{"rows":[`, 499, `{"a":[]}`, "]}")
  leaf = nest(`{"a":`, 1000, "1")
  for (text, answer) in [
    (nest(`{ n `, 999, `{ a }`), records),
    (nest(`{ rows `, 499, `{ a }`), lists),
    (nest(`{ n `, 0, `{ a }`), leaf),
  ] {
    Console.print("view: {outcome(text, answer: deep_tree(answer))}")
  }
}

fn main() {
  for opener in openers {
    for depth in [0, 199, 499, 998, 999] {
      for levels in [0, 199, 499, 699, 999, 1001] { try_values(opener, depth, levels) }
    }
  }

  try_clashes()
  try_views()
}
