// Sends random batches through the package, and compares them with asking the model one by one.
import fieldmerge { Batch, Catalog, Reader, Request }
import json
import random { Rng }
import ./model { Node, Run }
import ./schemas { Schema, record_type }
import ./values { pick }

// These are all different, and most are a small slip away from another.
const argument_lists = [
  "(n: 0)",
  "(n: 1)",
  `(n: "1")`,
  "(n: 0, m: 1)",
  "(n: 1, m: 0)",
  "(n: [0, 1])",
  "(n: [1, 0])",
  `(n: {a: ["} x"], b: 1})`,
]

// Writes random braces for a type. There are few aliases and arguments, so that fields often meet.
fn braces(schema: Schema, edit rng: Rng, type_name: Str, depth: Int, fragment_count: Size) -> Text {
  var items = List<Text>()
  for _ in 0..=rng.below(3) {
    // Most branches are impossible at the root, so it has more fields.
    is_field = depth <= 0 or (type_name == "Query" and rng.below(4) > 0)
    roll = if is_field { 9 } else { rng.below(11) }
    if roll < 3 {
      on = random_type(schema, edit rng)
      items.push("... on {on} {braces(schema, edit rng, on, depth - 1, fragment_count)}")
    } else if roll < 5 and fragment_count > 0 {
      items.push("...F{rng.below(fragment_count)}")
    } else if roll == 5 {
      items.push("... {braces(schema, edit rng, type_name, depth - 1, fragment_count)}")
    } else {
      items.push(field(schema, edit rng, type_name, depth, fragment_count))
    }
  }

  "\{ {items.join(" ")} }"
}

fn field(schema: Schema, edit rng: Rng, type_name: Str, depth: Int, fragment_count: Size) -> Text {
  fields =
    schema.fields[type_name].filter((_, returns) => depth > 0 or record_type(returns) is none)
  name = fields.key_at(rng.below(fields.size))
  alias = if rng.below(5) == 0 {
    pick(edit rng, ["a: ", "b: ", "name: ", "name_2: ", "__typename: "])
  } else {
    ""
  }

  arguments = if name != "__typename" and rng.below(5) == 0 {
    random_arguments(edit rng)
  } else if schema.needs_argument.has((type_name, name)) {
    argument_lists[0]
  } else {
    ""
  }

  head = "{alias}{name}{arguments}"
  below = record_type(fields[name]) else return head
  "{head} {braces(schema, edit rng, below, depth - 1, fragment_count)}"
}

fn random_type(schema: Schema, edit rng: Rng) -> Text {
  schema.fields.key_at(rng.below(schema.fields.size))
}

// Half are one of the first two, so that fields with arguments often merge too.
fn random_arguments(edit rng: Rng) -> Text {
  count = if rng.below(2) == 0 { 2 } else { argument_lists.size }
  var tokens = values.tokenize(argument_lists[rng.below(count)])
  values.spell(edit rng, values.read_arguments(edit tokens))
}

// Writes fragments that may include those before them, and adds the model's reading of each.
fn more_fragments(
  schema: Schema,
  edit rng: Rng,
  count: Size,
  edit fragments: Map<Text, Node>,
) -> List<Text> {
  List.filled_by(count, _ => {
    name = "F{fragments.size}"
    on = random_type(schema, edit rng)
    body = braces(schema, edit rng, on, 2, fragments.size)
    fragments[name] = :branch(on, model.parse(schema, body, on, fragments))
    "fragment {name} on {on} {body}"
  })
}

// Writes five requests, and returns those that are accepted. Their own fragments have the same
// names as each other's.
pub fn random_requests(schema: Schema, edit rng: Rng) -> List<(List<Node>, Request)> {
  var catalog = Catalog(schema.text), shared = Map<Text, Node>()
  for text in more_fragments(schema, edit rng, 3, edit shared) { catalog.add_fragments(text) }

  var accepted = List<(List<Node>, Request)>()
  for _ in 0..5 {
    var fragments = copy shared
    var parts = more_fragments(schema, edit rng, rng.below(3), edit fragments)
    query = braces(schema, edit rng, "Query", 2 + rng.below(4), fragments.size)
    parts.push(pick(edit rng, ["", "query ", "query Page "]) + query)
    rng.shuffle(edit parts)

    nodes = model.parse(schema, query, "Query", fragments)
    request = catalog.request(parts.join("\n")) catch :clash(..) {
      expect not model.can_merge(schema, nodes, nodes)
      continue
    }

    expect not model.is_ambiguous(schema, nodes, "Query")
    accepted.push((nodes, request))
  }

  accepted
}

// Returns how many of the batch's five requests were accepted.
fn try_batch(schema: Schema, seed: u64) -> Size {
  var rng = random.new(seed)
  var requests = random_requests(schema, edit rng), batch = Batch()
  requesters = requests.map(((nodes, request)) => (copy nodes, batch.add(request)))
  check_query(schema, batch.query(), requesters, seed, 4)

  // The same Requests get other keys in another order. This batch is also sent as it grows.
  rng.shuffle(edit requests)
  var second = Batch(), so_far = List<(List<Node>, Reader)>()
  for (nodes, request) in requests {
    so_far.push((nodes, second.add(request)))
    check_query(schema, second.query(), so_far, seed, 1)
  }

  requests.size
}

fn check_query(
  schema: Schema,
  query: Str,
  requesters: [(List<Node>, Reader)],
  seed: u64,
  world_count: Size,
) {
  merged = model.parse(schema, query, "Query", Map())
  expect model.can_merge(schema, merged, merged)
    and model.are_branches_possible(schema, merged, ["Query"])
  for world in 0..world_count {
    compare_answers(schema, merged, requesters, "{seed}.{world}")
  }
}

fn compare_answers(schema: Schema, merged: [Node], requesters: [(List<Node>, Reader)], world: Str) {
  var together = Run {}, alone = Run {}
  answer = json.parse(model.answer(schema, merged, "Query", world, edit together)).tree()
  for (nodes, reader) in requesters {
    expect reader.view(answer).json() == model.answer(schema, nodes, "Query", world, edit alone)
  }

  expect together.fetched == alone.fetched
}

test "each view is the answer that its requester would have got alone" (seed: u64) {
  var rng = random.new(seed)
  _ = try_batch(Schema(schemas.pets), seed)
  _ = try_batch(schemas.random_schema(edit rng), seed)
}

test "the same holds for fixed seeds, whose requests are mostly but not all accepted" {
  set_time_limit(120s)
  schema = Schema(schemas.pets)
  var accepted = 0
  for seed in 0..1000 { accepted += try_batch(schema, u64(seed)) }
  expect 2500 < accepted < 4750
}

test "the same holds for a thousand random schemas" {
  set_time_limit(120s)
  var rng = random.new(0), accepted = 0
  for seed in 0..1000 {
    accepted += try_batch(schemas.random_schema(edit rng), u64(seed))
  }

  expect 2500 < accepted < 4750
}
