// Has the model get one value of a random batch's answer wrong, and checks who is refused.
import fieldmerge { AnswerProblem, Batch }
import json { Tree }
import random { Rng }
import ./support/generator
import ./support/model { Node, Run }
import ./support/schemas { Schema }
import ./support/values { pick }

type Fault = no_field | no_kind | strange_kind | bad_record | bad_list | odd_leaf | null

table problem_of(fault: Fault) -> AnswerProblem? {
  :no_field or :no_kind => :missing
  :strange_kind         => :unknown_kind
  :bad_record           => :not_a_record
  :bad_list             => :not_a_list
  :odd_leaf or :null    => none
}

// Returns a value's id and what to send for it, or none if the answer has no place for this fault.
fn random_damage(edit rng: Rng, fault: Fault, whole: Run) -> (Text, Text?)? {
  record = try rng.choice(whole.records.keys())
  match fault {
    :no_field => (try rng.choice(whole.fetched.keys()), none)
    :no_kind => ("{record}/__typename", none)
    :strange_kind => ("{record}/__typename", pick(edit rng, [`"Pet"`, `"I"`, `""`, "null", "7"]))
    :bad_record => (record, pick(edit rng, ["[]", "[null]", `""`, "false", "7"]))
    :bad_list => (try rng.choice(whole.lists.keys()), pick(edit rng, [`{}`, `""`, "false", "7"]))
    :odd_leaf => (try rng.choice(whole.leaves.keys()), pick(edit rng, [`{"z":[],"a":1.50}`, "7"]))
    :null => (try rng.choice(whole.fetched.keys()), "null")
  }
}

// Returns the JSON at a path such as `data.pets[2].name`.
fn follow(answer: Tree, path: Str) -> Text? {
  var here = copy answer
  for step in (try path.strip_prefix("data.")).replace("[", ".").replace("]", "").split('.') {
    here = if here is :list(items) { try items.get(try step.to_int()) } else { try here.get(step) }
  }

  here.json()
}

fn has_branch(nodes: [Node]) -> Bool {
  nodes.any(node => if node is :field(asked) { has_branch(asked.inner) } else { true })
}

// Returns how many requesters were refused.
fn try_fault(seed: u64, fault: Fault) -> Size {
  var rng = random.new(seed), batch = Batch(), whole = Run {}
  schema = if seed % 2 == 0 { Schema(schemas.handwritten) } else { schemas.random_schema(edit rng) }
  requesters = generator.random_requests(schema, edit rng)
    .map(((nodes, request)) => (copy nodes, batch.add(request)))
  merged = model.parse(schema, batch.query(), "Query", Map())
  world = "{seed}"
  sound = json.parse(model.answer(schema, merged, "Query", world, edit whole)).tree()

  (id, wrong) = random_damage(edit rng, fault, whole) else return 0
  var faulty = Run {}, refused = 0
  faulty.damage[id] = wrong
  damaged = json.parse(model.answer(schema, merged, "Query", world, edit faulty)).tree()
  for (nodes, reader) in requesters {
    alone = model.answer(schema, nodes, "Query", world, edit faulty)
    asked_for_it = alone != model.answer(schema, nodes, "Query", world, edit whole)
    view = reader.view(damaged) catch error {
      expect asked_for_it or (fault is :no_kind | :strange_kind and has_branch(nodes))
      expect error.problem == problem_of(fault)
      expect follow(damaged, error.path) == wrong and follow(sound, error.path) != wrong
      refused += 1
      continue
    }

    // A null, a leaf, or a kind that's only read as a leaf, is passed on.
    expect not asked_for_it or fault is :null | :odd_leaf | :strange_kind
    expect view.json() == alone
  }

  refused
}

test "a fault in an answer stops just those who need that value" (seed: u64, fault: Fault) {
  _ = try_fault(seed, fault)
}

test "the same holds for fixed seeds, where each fault that can stop someone often does" {
  set_time_limit(120s)
  fault = each(Fault.all)
  var refused = 0
  for seed in 0..500 { refused += try_fault(u64(seed), fault) }
  expect if problem_of(fault) is none { refused == 0 } else { refused >= 25 }
}
