// Sends random batches through the package, and compares them with asking the model one by one.
import fieldmerge { Batch, Catalog, Reader }
import json
import random { Rng }
import ./model { Node }

// Writes random braces for a type. There are few aliases and arguments, so that fields often meet.
fn braces(edit rng: Rng, type_name: Str, depth: Int, fragment_count: Size) -> Text {
  var items = List<Text>()
  for _ in 0..=rng.below(3) {
    roll = if depth <= 0 or type_name == "Query" { 9 } else { rng.below(10) }
    if roll < 3 {
      on = pick(edit rng, model.branch_types)
      items.push("... on {on} {braces(edit rng, on, depth - 1, fragment_count)}")
    } else if roll < 5 and fragment_count > 0 {
      items.push("...F{rng.below(fragment_count)}")
    } else {
      items.push(field(edit rng, type_name, depth, fragment_count))
    }
  }

  "\{ {items.join(" ")} }"
}

fn field(edit rng: Rng, type_name: Str, depth: Int, fragment_count: Size) -> Text {
  fields = model.fields_of(type_name)
    .filter((_, returns) => depth > 0 or model.record_type(returns) is none)
  name = fields.key_at(rng.below(fields.size))
  alias = if rng.below(5) == 0 {
    pick(edit rng, ["a: ", "b: ", "name: ", "name_2: ", "__typename: "])
  } else {
    ""
  }

  arguments = if name != "__typename" and rng.below(5) == 0 { "(n: {rng.below(2)})" } else { "" }
  head = "{alias}{name}{arguments}"
  below = model.record_type(fields[name]) else return head
  "{head} {braces(edit rng, below, depth - 1, fragment_count)}"
}

fn pick(edit rng: Rng, choices: [Str]) -> Text { choices[rng.below(choices.size)] }

// Returns how many of the batch's five requests were accepted.
fn try_batch(seed: u64) -> Size {
  var rng = random.new(seed), catalog = Catalog(model.schema), fragments = Map<Text, Node>()
  for n in 0..3 {
    on = pick(edit rng, model.branch_types)
    body = braces(edit rng, on, 2, n)
    catalog.add_fragments("fragment F{n} on {on} {body}")
    fragments["F{n}"] = :branch(on, model.parse(body, on, fragments))
  }

  var batch = Batch(), requesters = List<(List<Node>, Reader)>()
  for _ in 0..5 {
    text = braces(edit rng, "Query", 2 + rng.below(4), fragments.size)
    nodes = model.parse(text, "Query", fragments)
    request = catalog.request(text) catch :clash(..) {
      expect not model.can_merge(nodes, nodes)
      continue
    }

    expect not model.is_ambiguous(nodes, "Query")
    requesters.push((nodes, batch.add(request)))
  }

  merged = model.parse(batch.query(), "Query", Map())
  expect model.can_merge(merged, merged) and model.are_branches_possible(merged, ["Query"])
  for world in 0..4 { compare_answers(merged, requesters, "{seed}.{world}") }
  requesters.size
}

fn compare_answers(merged: [Node], requesters: [(List<Node>, Reader)], world: Str) {
  var fetched_together = Set<Text>(), fetched_alone = Set<Text>()
  answer = json.parse(model.answer(merged, "Query", world, edit fetched_together)).tree()
  for (nodes, reader) in requesters {
    expect reader.view(answer).json() == model.answer(nodes, "Query", world, edit fetched_alone)
  }

  expect fetched_together == fetched_alone
}

test "each view is the answer that its requester would have got alone" (seed: u64) {
  _ = try_batch(seed)
}

test "the same holds for fixed seeds, whose requests are mostly but not all accepted" {
  set_time_limit(120s)
  var accepted = 0
  for seed in 0..1000 { accepted += try_batch(u64(seed)) }
  expect 2500 < accepted < 4750
}
