// Checks that fields merge just when their arguments are equal, however those are spelled.
import fieldmerge { Batch, Catalog }
import json
import random { Rng }
import ./support/values { Members, Value, pick }

// Asks twice for each of these, in two spellings. The server has to be asked once for each
// different one, and each requester has to get the value for its own.
fn expect_merged(edit rng: Rng, asked: [Members], different: [Members]) {
  catalog = Catalog(`
    scalar Json
    type Query { id(a: Json, A: Json, a1: Json, a_: Json, b: Json, on: Json, null: Json): ID }
    `)
  var batch = Batch()
  twice = asked + asked
  readers = twice.map(arguments => {
    batch.add(catalog.request("\{ id{values.spell(edit rng, arguments)} }"))
  })

  var tokens = values.tokenize(batch.query()), sent = List<Members>()
  var answer = json.from_members([])
  expect values.next(edit tokens) == "\{"
  while not values.eat(edit tokens, "}") {
    _ = answer.put(values.next(edit tokens), json.from_int(sent.size))
    if values.eat(edit tokens, ":") { expect values.next(edit tokens) == "id" }
    sent.push(values.read_arguments(edit tokens))
  }

  expect sent == different
  for at, reader in readers { expect sent[reader.view(answer).at("id").int()] == twice[at] }
}

// Returns every list and object that holds up to two of these.
fn containers(items: [Value]) -> List<Value> {
  var all: List<Value> = [:list([]), :object(Map())]
  for first in items {
    all.push(:list([first]))
    for name in ["a", "b"] { all.push(:object(Members.of_pairs([(name, first)]))) }
    for second in items {
      all.push(:list([first, second]))
      all.push(:object(Members.of_pairs([("a", first), ("b", second)])))
    }
  }

  all
}

test "no two small lists or objects merge, and each merges with itself" {
  // Some pair of these would be confused if a comma, a quote or a bracket were lost.
  atoms: List<Value> = [:word("1"), :word("11"), :string("1"), :string(`1", "1`)]
  all = (atoms + containers(atoms + containers(atoms))).map(value => Members.of_pairs([
    ("a", value),
  ]))
  var rng = random.new(0)
  expect all.size > 5000
  expect_merged(edit rng, all, all)
}

fn random_members(edit rng: Rng, strings: [Text], depth: Int) -> Members {
  var members: Members = Map()
  for _ in 0..rng.below(5) {
    name = pick(edit rng, ["a", "A", "a1", "a_", "b", "on", "null"])
    members[name] = random_value(edit rng, strings, depth)
  }

  members
}

fn random_value(edit rng: Rng, strings: [Text], depth: Int) -> Value {
  match rng.below(if depth > 0 { 4 } else { 2 }) {
    0 => :word(pick(edit rng, ["0", "-0", "1", "1.0", "1e0", "1E+0", "null", "true", "a", "A"]))
    1 => :string(rng.choice(strings) else "")
    2 => :list(List.filled_by(rng.below(4), _ => random_value(edit rng, strings, depth - 1)))
    else => :object(random_members(edit rng, strings, depth - 1))
  }
}

test "deeper arguments, with any strings, merge just when they're equal" (
  seed: u64,
  strings: List<Text>,
) {
  var rng = random.new(seed), different = List<Members>()
  asked = List.filled_by(12, n => random_members(edit rng, strings, n % 4))
  for arguments in asked { _ = different.push_unique(arguments) }
  expect_merged(edit rng, asked, different)
}
