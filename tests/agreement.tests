// Sends random batches through the package, and compares them with asking the model one by one.
import fieldmerge { AnswerError, Batch, Catalog, Reader, Request }
import json
import random { Rng }
import ./model { Node, Run }
import ./schemas { Schema, record_type }
import ./values { Members, Value, pick }

// These are all different, and most are a small slip away from another.
const argument_lists = [
  "(n: 0)",
  "(n: 1)",
  `(n: "1")`,
  "(n: 0, m: 1)",
  "(n: 1, m: 0)",
  "(n: [0, 1])",
  "(n: [1, 0])",
  `(n: {a: ["} x"], b: 1})`,
]

// These often come to one of those. `$x` always has a value, since `n` may be required.
const with_variables = ["(n: $x)", "(n: $x, m: $y)", "(n: [0, $y])", `(n: {a: ["} x"], b: $y})`]

const variable_choices = [
  ("x", "Json!", `0 1 "1" [0,1]`),
  ("y", "Json", "0 1 null"),
  ("p", "Boolean!", "true false"),
  ("q", "Boolean!", "true false"),
]

// What a random text may use. Directives come with variables.
data Usable { fragment_count: Size, has_variables: Bool }

// Writes random braces for a type. There are few aliases and arguments, so that fields often meet.
fn braces(schema: Schema, edit rng: Rng, type_name: Str, depth: Int, usable: Usable) -> Text {
  var items = List<Text>()
  for _ in 0..=rng.below(3) {
    // Most branches are impossible at the root, so it has more fields.
    is_field = depth <= 0 or (type_name == "Query" and rng.below(4) > 0)
    roll = if is_field { 9 } else { rng.below(11) }
    marks = random_directives(edit rng, usable)
    if roll < 3 {
      on = random_type(schema, edit rng)
      items.push("... on {on}{marks} {braces(schema, edit rng, on, depth - 1, usable)}")
    } else if roll < 5 and usable.fragment_count > 0 {
      items.push("...F{rng.below(usable.fragment_count)}{marks}")
    } else if roll == 5 {
      items.push("... {marks} {braces(schema, edit rng, type_name, depth - 1, usable)}")
    } else {
      items.push(field(schema, edit rng, type_name, depth, usable, marks))
    }
  }

  "\{ {items.join(" ")} }"
}

fn field(
  schema: Schema,
  edit rng: Rng,
  type_name: Str,
  depth: Int,
  usable: Usable,
  marks: Str,
) -> Text {
  fields =
    schema.fields[type_name].filter((_, returns) => depth > 0 or record_type(returns) is none)
  name = fields.key_at(rng.below(fields.size))
  alias = if rng.below(5) == 0 {
    pick(edit rng, ["a: ", "b: ", "name: ", "name_2: ", "__typename: "])
  } else {
    ""
  }

  arguments = if name != "__typename" and rng.below(5) == 0 {
    random_arguments(edit rng, usable)
  } else if schema.needs_argument.has((type_name, name)) {
    argument_lists[0]
  } else {
    ""
  }

  head = "{alias}{name}{arguments}{marks}"
  below = record_type(fields[name]) else return head
  "{head} {braces(schema, edit rng, below, depth - 1, usable)}"
}

fn random_type(schema: Schema, edit rng: Rng) -> Text {
  schema.fields.key_at(rng.below(schema.fields.size))
}

// Half are one of the first two, so that fields with arguments often merge too.
fn random_arguments(edit rng: Rng, usable: Usable) -> Text {
  if usable.has_variables and rng.below(2) == 0 { return pick(edit rng, with_variables) }

  count = if rng.below(2) == 0 { 2 } else { argument_lists.size }
  var tokens = values.tokenize(argument_lists[rng.below(count)])
  values.spell(edit rng, values.read_arguments(edit tokens))
}

fn random_directives(edit rng: Rng, usable: Usable) -> Text {
  if not usable.has_variables { return "" }

  var directives = ["skip", "include"].filter(_ => rng.below(6) == 0).map(name => {
    " @{name}(if: {pick(edit rng, ["true", "false", "$p", "$q"])})"
  })

  rng.shuffle(edit directives)
  directives.join("")
}

// A request's declarations, the JSON that it's given, and what its variables come to.
data Variables { declarations: Text = "", given: Text = "null", results: Members = Map() }

fn random_variables(edit rng: Rng) -> Variables {
  var declarations = List<Text>(), given: Members = Map(), results: Members = Map()
  for (name, type_name, choices) in variable_choices {
    var declaration = "${name}: {type_name}"
    has_default = rng.below(2) == 0
    if has_default {
      results[name] = random_choice(edit rng, choices)
      declaration.add(" = {values.spell_value(edit rng, results[name])}")
    }

    if rng.below(2) == 0 or (not has_default and type_name.ends_with("!")) {
      given[name] = random_choice(edit rng, choices)
      results[name] = given[name]
    }

    declarations.push(declaration)
  }

  Variables {
    declarations: "({declarations.join(" ")})",
    given: values.to_json(:object(given)),
    results,
  }
}

fn random_choice(edit rng: Rng, choices: Str) -> Value {
  var tokens = values.tokenize("(it: {pick(edit rng, choices.words().list())})")
  values.read_arguments(edit tokens)["it"]
}

data Fragment { name: Text, on: Text, body: Text }

fn Fragment.written(self) -> Text { "fragment {@name} on {@on} {@body}" }

// Writes fragments that may include those before them.
fn more_fragments(schema: Schema, edit rng: Rng, count: Size, earlier: Usable) -> List<Fragment> {
  List.filled_by(count, n => {
    usable = Usable { ..earlier, fragment_count: earlier.fragment_count + n }
    on = random_type(schema, edit rng)
    Fragment { name: "F{usable.fragment_count}", on, body: braces(schema, edit rng, on, 2, usable) }
  })
}

// Writes five requests, and returns those that are accepted. Their own fragments and variables have
// the same names as each other's.
pub fn random_requests(
  schema: Schema,
  edit rng: Rng,
  has_variables: Bool = false,
) -> List<(List<Node>, Request)> {
  var catalog = Catalog(schema.text)
  shared = more_fragments(schema, edit rng, 3, Usable { fragment_count: 0, has_variables })
  for fragment in shared { catalog.add_fragments(fragment.written()) }

  var accepted = List<(List<Node>, Request)>()
  for _ in 0..5 {
    own = more_fragments(schema, edit rng, rng.below(3), Usable {
      fragment_count: 3,
      has_variables,
    })

    usable = Usable { fragment_count: 3 + own.size, has_variables }
    query = braces(schema, edit rng, "Query", 2 + rng.below(4), usable)
    variables = if has_variables { random_variables(edit rng) } else { Variables {} }
    var head = pick(edit rng, ["", "query ", "query Page "])
    if has_variables and head.is_empty() { head = "query" }
    var parts = own.map(fragment => fragment.written())
    parts.push(head + variables.declarations + query)
    rng.shuffle(edit parts)

    var fragments = Map<Text, Node>()
    for it in shared + own {
      fragments[it.name] =
        :branch(it.on, model.parse(schema, it.body, it.on, fragments, variables.results))
    }

    nodes = model.parse(schema, query, "Query", fragments, variables.results)
    given = json.parse(variables.given).tree()
    request = catalog.request(parts.join("\n"), values: given) catch :clash(path, _, _) {
      check_clash(schema, nodes, path)
      continue
    }

    expect not model.is_ambiguous(schema, nodes, "Query")
    accepted.push((nodes, request))
  }

  accepted
}

// A clash in an interface that nothing implements is refused too, though no record has it.
pub fn check_clash(schema: Schema, nodes: [Node], path: Str) {
  trimmed = model.without_defaults(schema, nodes)
  expect not model.can_merge(schema, nodes, nodes)
  expect not model.can_merge(schema, trimmed, trimmed)
  expect model.clashes_at(schema, path.split('.').list(), nodes, nodes, ["Query"])
    or schema.has_empty_type()
}

// Returns how many of the batch's five requests were accepted.
fn try_batch(schema: Schema, seed: u64, has_variables: Bool = false) -> Size {
  var rng = random.new(seed)
  var requests = random_requests(schema, edit rng, has_variables), batch = Batch()
  requesters = requests.map(((nodes, request)) => (copy nodes, batch.add(request)))
  check_query(schema, batch.query(), requesters, seed, 4)

  // The same Requests get other keys in another order. This batch is also sent as it grows.
  rng.shuffle(edit requests)
  var second = Batch(), so_far = List<(List<Node>, Reader)>()
  for (nodes, request) in requests {
    so_far.push((nodes, second.add(request)))
    check_query(schema, second.query(), so_far, seed, 1)
  }

  requests.size
}

pub fn check_query(
  schema: Schema,
  query: Str,
  requesters: [(List<Node>, Reader)],
  seed: u64,
  world_count: Size,
) {
  expect not query.has('$') and not query.has('@')
  merged = model.parse(schema, query, "Query", Map())
  expect model.can_merge(schema, merged, merged)
    and model.are_branches_possible(schema, merged, ["Query"])
  expect model.without_defaults(schema, merged) == merged
  for world in 0..world_count {
    compare_answers(schema, merged, requesters, "{seed}.{world}")
  }
}

fn compare_answers(schema: Schema, merged: [Node], requesters: [(List<Node>, Reader)], world: Str) {
  var together = Run {}, alone = Run {}
  answer = json.parse(model.answer(schema, merged, "Query", world, edit together)).tree()
  for (nodes, reader) in requesters {
    own = model.answer(schema, nodes, "Query", world, edit alone)
    expect reader.view(answer).json() == own
    expect reader.view(answer, max_bytes: own.size).json() == own
    expect reader.view(answer, max_bytes: own.size - 1) fails AnswerError {
      problem: :too_large,
      ..,
    }
  }

  expect together.fetched == alone.fetched
}

test "each view is the answer that its requester would have got alone" (seed: u64) {
  var rng = random.new(seed)
  _ = try_batch(Schema(schemas.pets), seed)
  _ = try_batch(schemas.random_schema(edit rng), seed)
}

test "the same holds for fixed seeds, whose requests are mostly but not all accepted" {
  set_time_limit(120s)
  schema = Schema(schemas.pets)
  var accepted = 0
  for seed in 0..1000 { accepted += try_batch(schema, u64(seed)) }
  expect 2500 < accepted < 4750
}

test "the same holds for a thousand random schemas" {
  set_time_limit(120s)
  var rng = random.new(0), accepted = 0
  for seed in 0..1000 {
    accepted += try_batch(schemas.random_schema(edit rng), u64(seed))
  }

  expect 2500 < accepted < 4750
}

test "with variables and directives, it's the answer to what would have been written" (seed: u64) {
  var rng = random.new(seed)
  _ = try_batch(Schema(schemas.pets), seed, has_variables: true)
  _ = try_batch(schemas.random_schema(edit rng), seed, has_variables: true)
}

test "that holds for a thousand fixed seeds, half of them on random schemas" {
  set_time_limit(120s)
  var rng = random.new(1), accepted = 0
  for seed in 0..1000 {
    schema = if seed % 2 == 0 { Schema(schemas.pets) } else { schemas.random_schema(edit rng) }
    accepted += try_batch(schema, u64(seed), has_variables: true)
  }

  expect 2500 < accepted < 4750
}

// Returns each way to ask a pet for `f`, with an argument or without, in a branch or not.
fn mentions(schema: Schema, subfield: Str) -> List<Text> {
  var all = List<Text>()
  for on in ["Pet", "Dog", "Cat"] {
    for arguments in ["", "(n: 0)", "(n: 1)"] {
      if arguments.is_empty() and schema.needs_argument.has((on, "f")) { continue }
      all.push("... on {on} \{ f{arguments} \{ {subfield} } }")
    }
  }

  all
}

// Random requests seldom have one name for a field in two types that disagree about its default.
test "it holds for any two mentions of a field, whatever defaults its types give" {
  choices = ["Json", "Json!", "Json!=0", "Json!=1"]
  schema = Schema("""
    scalar Json
    type Query \{ pets:[Pet!]! a:ID b:ID }
    interface Pet \{ f(n:{each(choices)}):Query! }
    type Dog implements Pet \{ f(n:{each(choices)}):Query! }
    type Cat implements Pet \{ f(n:{each(choices)}):Query! }
    """)

  catalog = Catalog(schema.text)
  for first in mentions(schema, "a") {
    for second in mentions(schema, "b") {
      text = "\{ pets \{ {first} {second} } }"
      nodes = model.parse(schema, text, "Query", Map())
      request = catalog.request(text) catch :clash(path, _, _) {
        check_clash(schema, nodes, path)
        continue
      }

      var batch = Batch()
      reader = batch.add(request)
      expect not model.is_ambiguous(schema, nodes, "Query")
      check_query(schema, batch.query(), [(nodes, reader)], 0, 8)
    }
  }
}
