// Compares the package with the model, on a few fields whose types disagree about their defaults.
// The other random requests have too many fields for two spellings of one to meet often.
import fieldmerge { Batch, Catalog, Reader }
import random { Rng }
import ../support/comparing { check_clash, check_query }
import ../support/model { Node }
import ../support/schemas { Schema }
import ../support/values { pick }

const owners = [
  ("interface", "Pet"),
  ("interface", "Tame implements Pet"),
  ("interface", "Worker"),
  ("type", "Dog implements Pet & Tame & Worker"),
  ("type", "Horse implements Pet & Tame & Worker"),
  ("type", "Cat implements Pet"),
  ("type", "Robot implements Worker"),
]

// Each type has a leaf `a` and a record `f`, which a kind may narrow or make non-null. In a third
// of the schemas, Worker has no `m`. In the others, a type may require `n`.
fn random_schema(edit rng: Rng) -> Schema {
  var lines: List<Text> = [
    "scalar Json",
    "union Any = Dog | Horse | Cat | Robot",
    `type Query { pets:[Pet!]! workers:[Worker!]! all:[Any!]! dog:Dog! }`,
  ]

  odds = 2 + rng.below(6)
  is_worker_plain = rng.below(3) == 0
  for (keyword, head) in owners {
    returns = if keyword == "type" {
      pick(edit rng, ["Pet", "Pet", "Tame", "Dog", "Cat!"])
    } else {
      "Pet"
    }

    declarations = [("a", "ID"), ("f", returns)].map(((field, result)) => {
      m = if rng.below(if is_worker_plain { 4 } else { odds * 2 }) == 0 {
        pick(edit rng, ["", "=1"])
      } else {
        "=0"
      }

      n = if rng.below(odds) == 0 { pick(edit rng, ["", "=1", "=1", "=1"]) } else { "=0" }
      own = "n:Json{if is_worker_plain { "" } else { "!" }}{n}"
      if is_worker_plain and head == "Worker" {
        "{field}({own}):{result}"
      } else {
        "{field}(m:Json{m},{own}):{result}"
      }
    })

    lines.push("{keyword} {head} \{ {declarations.join(" ")} }")
  }

  Schema(lines.join("\n"))
}

// Each mention takes one of the spellings.
fn braces(schema: Schema, edit rng: Rng, depth: Int, spellings: [Str]) -> Text {
  items = List.filled_by(1 + rng.below(3), _ => {
    on = owners[rng.below(owners.size)].1.cut(' ').0
    field = if depth > 0 and rng.below(2) == 0 { "f" } else { "a" }
    var mention = field + pick(edit rng, spellings)
    if (schema.needs_argument.has((on, field)) and not mention.contains("n:"))
        or (schema.lacks_argument.has((on, field)) and mention.contains("m:")) {
      mention = "__typename"
    }

    if mention.starts_with("f") { mention.add(braces(schema, edit rng, depth - 1, spellings)) }

    "... on {on} \{ {mention} }"
  })

  "\{ {items.join(" ")} }"
}

fn random_request(schema: Schema, edit rng: Rng, spellings: [Str]) -> Text {
  roots = ["pets", "workers", "all", "dog"]
    .filter(_ => rng.below(2) == 0)
    .map(field => { field + braces(schema, edit rng, rng.below(3), spellings) })

  "\{ __typename {roots.join(" ")} }"
}

// Returns the query, and how many of the four requests it has.
fn try_batch(schema: Schema, edit rng: Rng, spellings: [Str]) -> (Text, Size) {
  catalog = Catalog(schema.text)
  var batch = Batch(), requesters = List<(List<Node>, Reader)>()
  for _ in 0..4 {
    text = random_request(schema, edit rng, spellings)
    nodes = model.parse(schema, text, "Query", Map())
    request = catalog.request(text) catch :clash(path, _, _) {
      check_clash(schema, nodes, path)
      continue
    }

    expect not model.is_ambiguous(schema, nodes, "Query")
    requesters.push((nodes, batch.add(request)))
  }

  check_query(schema, batch.query(), requesters, 0, 4)
  (batch.query(), requesters.size)
}

fn try_spellings(seed: u64) -> Size {
  var rng = random.new(seed)
  schema = random_schema(edit rng)
  (usual, other) = if schema.lacks_argument.has(("Worker", "f")) {
    ("(m: 0)", "(n: 0)")
  } else {
    ("(n: 0)", "(m: 0)")
  }

  spellings = ["", usual, other, "(m: 0, n: 0)", "(n: 1)"].first_items(2 + rng.below(4))
  try_batch(schema, edit rng, spellings).1
}

test "a name is refused only if it stands for two values, and otherwise has the right one" (
  seed: u64,
) {
  _ = try_spellings(seed)
}

test "the same holds for fixed seeds, where many requests are accepted and many aren't" {
  set_time_limit(120s)
  var accepted = 0
  for seed in 0..2000 { accepted += try_spellings(u64(seed)) }
  expect 2000 < accepted < 6500
}

fn try_one_spelling(seed: u64) {
  var rng = random.new(seed)
  schema = random_schema(edit rng)
  (query, _) =
    try_batch(schema, edit rng, [pick(edit rng, ["(n: 0)", "(m: 0, n: 0)", "(m: 1, n: 1)"])])
  expect not model.fetches_twice(schema, model.parse(schema, query, "Query", Map()), "Query")
}

test "parts that write the same arguments never fetch a value twice in one shape" (seed: u64) {
  try_one_spelling(seed)
}

test "nor do they for fixed seeds" {
  set_time_limit(120s)
  for seed in 0..1000 { try_one_spelling(u64(seed)) }
}

// Returns each way to ask a pet for `f`, with an argument or without, in a branch or not.
fn mentions(schema: Schema, subfield: Str) -> List<Text> {
  var all = List<Text>()
  for on in ["Pet", "Dog", "Cat"] {
    for arguments in ["", "(n: 0)", "(n: 1)"] {
      if arguments.is_empty() and schema.needs_argument.has((on, "f")) { continue }
      all.push("... on {on} \{ f{arguments} \{ {subfield} } }")
    }
  }

  all
}

// Random requests seldom have one name for a field in two types that disagree about its default.
test "any two mentions of a field agree with the model, whatever defaults its types give" {
  choices = ["Json", "Json!", "Json!=0", "Json!=1"]
  schema = Schema("""
    scalar Json
    type Query \{ pets:[Pet!]! a:ID b:ID }
    interface Pet \{ f(n:{each(choices)}):Query! }
    type Dog implements Pet \{ f(n:{each(choices)}):Query! }
    type Cat implements Pet \{ f(n:{each(choices)}):Query! }
    """)

  catalog = Catalog(schema.text)
  for first in mentions(schema, "a") {
    for second in mentions(schema, "b") {
      text = "\{ pets \{ {first} {second} } }"
      nodes = model.parse(schema, text, "Query", Map())
      request = catalog.request(text) catch :clash(path, _, _) {
        check_clash(schema, nodes, path)
        continue
      }

      var batch = Batch()
      reader = batch.add(request)
      expect not model.is_ambiguous(schema, nodes, "Query")
      check_query(schema, batch.query(), [(nodes, reader)], 0, 8)
    }
  }
}
