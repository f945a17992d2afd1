// Checks README.md's figure for the slowest request. It repeats each step whose cost could depend
// on the schema's kinds, as often as `max_size` allows, for each size of type that it could
// involve.
import fieldmerge { Batch, Catalog }

const max_size = 10_000
const allowed_time = 2500ms

// All has every kind. A and B have half each, and only the last few in common, which Few has too.
// None has no kind of A's. Each kind's `again` is non-null, so that field stays on its interface.
fn catalog_with(kind_count: Size) -> Catalog {
  fields = `{ a: ID, b: ID, again: Query }`
  kind_fields = fields.replace("Query", "Query!")
  var schema: Text = `
    type Query { it: Node, all: All, a: A }
    interface Node { next: Node }
    interface P { v: A }
    interface Q { v: B }
    interface S { v: Few }
    type N implements Node & P & Q & S { next: Node, v: Z }
    type O implements Node & P & Q & S { next: Node, v: Z }
    type R implements Node { next: Node, w: Z }
    `

  for name in ["All", "A", "B", "Few", "None"] { schema.add(" interface {name} {fields}") }
  for n in 0..kind_count {
    schema.add(
      " type K{n} implements All & {if n % 2 == 0 { "A" } else { "B & None" }} {kind_fields}"
    )
  }

  for name in ["Y", "Z"] {
    schema.add(" type {name} implements All & A & B & Few {kind_fields}")
  }

  Catalog(schema)
}

// Returns a request that reaches these items by 2^count routes.
fn routes(count: Size, items: Str) -> Text {
  var text = "\{ it \{ ...F0 } } fragment F{count} on Node \{ {items} }"
  for n in 0..count {
    next = "next \{ ...F{n + 1} }"
    text.add(" fragment F{n} on Node \{ {next} ... on N \{ {next} } }")
  }

  text
}

// Each is a family of requests that grow with their count.
type Shape = meeting(left: Text, right: Text) | branching(field: Text, outer: Text, on: Text)

fn Shape.request(self, count: Size) -> Text {
  match self {
    // `x` stands for another field in R, so each two of the others are compared.
    :meeting(left, right) => routes(
      count,
      "... on P \{ v \{ {left} } } ... on Q \{ v \{ {right} } } ... on R \{ v: w \{ x: b } }",
    )
    :branching(field, outer, on) => {
      branches = "... on {on} \{ ... on R \{ __typename } } ".repeat(count * count * 25)
      "\{ {field} \{ ... on {outer} \{ {branches} } } }"
    }
  }
}

fn shapes() -> List<Shape> {
  var all = List<Shape>()
  mentions = ["x: a", `x: again { __typename }`, `... on All { x: a }`, `... on None { x: a }`]
  for left in mentions {
    for right in mentions { all.push(:meeting(left, right)) }
  }

  types = ["All", "A", "B", "Few", "None"]
  for field in ["all", "a"] {
    for outer in types {
      for on in types { all.push(:branching(field, outer, on)) }
    }
  }

  all
}

type Stall { what: Text, time: Duration }

Stall is Shown {
  fn text(self) -> Text { "{@what} took {@time}" }
}

// Returns whether the request fits, whether it's accepted or not.
fn send(catalog: Catalog, text: Str) -> Bool {
  request = catalog.request(text, max_size: max_size) catch error {
    return error is not :too_large(_)
  }

  var batch = Batch()
  _ = batch.add(request)
  _ = batch.query()
  true
}

// A busy machine can make any one run slow, so a request gets three.
fn send_in_time(catalog: Catalog, text: Str, what: Str) -> Bool fails Stall {
  var runs = 0
  loop {
    start = Clock.monotonic()
    fits = send(catalog, text)
    time = Clock.monotonic() - start
    if time <= allowed_time { return fits }
    runs += 1
    if runs == 3 { fail Stall { what, time } }
  }
}

// Each subset of the arguments is a spelling of the same value, which only Pet disagrees about.
fn many_spellings() -> (Catalog, Text) {
  names = List.filled_by(12, n => "p{n}")
  fields = "\{ next: Pet, a({names.map(name => "{name}: Int = 1").join(" ")}): ID }"
  kinds = List.filled_by(4000, n => "type K{n} implements Pet {fields}").join(" ")
  spellings = List.filled_by(4095, subset => {
    given = List.filled_by(12, n => if (((subset + 1) >> n) & 1) == 1 { "p{n}: 1" } else { "" })
    "a({given.join(" ")})"
  })

  catalog = Catalog("type Query \{ pet: Pet } interface Pet {fields.replace("= 1", "= 2")} {kinds}")
  (
    catalog,
    `{ pet { next { ...F } ... on K0 { next { ...F } } } }`
      + "fragment F on Pet \{ {spellings.join(" ")} }",
  )
}

// Each interface's kinds have a default of their own, which one name spells out for each.
fn many_defaults() -> (Catalog, Text) {
  var schema: Text = `type Query { pet: Pet } interface Pet { a(n: Int): ID }`, branches = ""
  for n in 0..4900 {
    schema.add(" interface I{n} \{ a(n: Int): ID }")
    for k in 0..4 {
      schema.add(" type K{n}_{k} implements Pet & I{n} \{ a(n: Int = {n}): ID }")
    }

    branches.add(" ... on I{n} \{ a(n: {n}) }")
  }

  (Catalog(schema), "\{ pet \{ a {branches} } }")
}

fn main() {
  for kind_count in [196, 20_000] {
    catalog = catalog_with(kind_count)
    for shape in shapes() {
      for count in reverse 1..=14 {
        if send_in_time(catalog, shape.request(count), "{shape} on {kind_count} kinds") { break }
      }
    }
  }

  for at, (catalog, text) in [many_spellings(), many_defaults()] {
    _ = send_in_time(catalog, text, "request {at} with differing defaults")
  }
}
