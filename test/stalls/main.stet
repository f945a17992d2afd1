// Checks README.md's figure for the slowest request. It repeats each step whose cost could depend
// on the schema's kinds, as often as `max_size` allows, for each size of type that it could
// involve.
import fieldmerge { Batch, Catalog }

const max_size = 10_000
const allowed_time = 2500ms

// All has every kind. A and B have half each, and only the last few in common, which Few has too.
// None has no kind of A's. Each kind's `again` is non-null, so that field stays on its interface.
fn catalog_with(kind_count: Size) -> Catalog {
  fields = `{ a: ID, b: ID, again: Query }`
  kind_fields = fields.replace("Query", "Query!")
  var schema: Text = `
    type Query { it: Node, all: All, a: A }
    interface Node { next: Node }
    interface P { v: A }
    interface Q { v: B }
    interface S { v: Few }
    type N implements Node & P & Q & S { next: Node, v: Z }
    type O implements Node & P & Q & S { next: Node, v: Z }
    type R implements Node { next: Node, w: Z }
    `

  for name in ["All", "A", "B", "Few", "None"] { schema.add(" interface {name} {fields}") }
  for n in 0..kind_count {
    schema.add(
      " type K{n} implements All & {if n % 2 == 0 { "A" } else { "B & None" }} {kind_fields}"
    )
  }

  for name in ["Y", "Z"] {
    schema.add(" type {name} implements All & A & B & Few {kind_fields}")
  }

  Catalog(schema)
}

// Returns a request that reaches these items by 2^count routes.
fn routes(count: Size, items: Str) -> Text {
  var text = "\{ it \{ ...F0 } } fragment F{count} on Node \{ {items} }"
  for n in 0..count {
    next = "next \{ ...F{n + 1} }"
    text.add(" fragment F{n} on Node \{ {next} ... on N \{ {next} } }")
  }

  text
}

// Each is a family of requests that grow with their count.
type Shape = meeting(left: Text, right: Text) | branching(field: Text, outer: Text, on: Text)

fn Shape.request(self, count: Size) -> Text {
  match self {
    // `x` stands for another field in R, so each two of the others are compared.
    :meeting(left, right) => routes(
      count,
      "... on P \{ v \{ {left} } } ... on Q \{ v \{ {right} } } ... on R \{ v: w \{ x: b } }",
    )
    :branching(field, outer, on) => {
      branches = "... on {on} \{ ... on R \{ __typename } } ".repeat(count * count * 25)
      "\{ {field} \{ ... on {outer} \{ {branches} } } }"
    }
  }
}

fn shapes() -> List<Shape> {
  var all = List<Shape>()
  mentions = ["x: a", `x: again { __typename }`, `... on All { x: a }`, `... on None { x: a }`]
  for left in mentions {
    for right in mentions { all.push(:meeting(left, right)) }
  }

  types = ["All", "A", "B", "Few", "None"]
  for field in ["all", "a"] {
    for outer in types {
      for on in types { all.push(:branching(field, outer, on)) }
    }
  }

  all
}

// Returns how long a request takes to be sent or refused, or none if it's too large.
fn time_of(catalog: Catalog, text: Str) -> Duration? {
  start = Clock.monotonic()
  request = catalog.request(text, max_size: max_size) catch error {
    return if error is :too_large(_) { none } else { Clock.monotonic() - start }
  }

  var batch = Batch()
  _ = batch.add(request)
  _ = batch.query()
  Clock.monotonic() - start
}

fn main() -> u8 {
  var slowest = 0s
  for kind_count in [196, 20_000] {
    catalog = catalog_with(kind_count)
    for shape in shapes() {
      for count in reverse 1..=14 {
        text = shape.request(count)
        time = time_of(catalog, text) else continue

        // A busy machine can make any one run slow.
        if time > allowed_time and time_of(catalog, text) is some(again) and again > allowed_time {
          Console.print("{shape} took {again} on {kind_count} kinds")
          return 1
        }

        slowest = max(slowest, time)
        break
      }
    }
  }

  Console.print("the slowest took {slowest}")
  0
}
