// Sends random batches through the package, and compares them with asking the model one by one.
import fieldmerge { Batch, Reader }
import random
import ./support/comparing { check_query }
import ./support/generator { random_requests }
import ./support/model { Node }
import ./support/schemas { Schema }

// Returns how many of the batch's five requests were accepted.
fn try_batch(schema: Schema, seed: u64, has_variables: Bool = false) -> Size {
  var rng = random.new(seed)
  var requests = random_requests(schema, edit rng, has_variables), batch = Batch()
  requesters = requests.map(((nodes, request)) => (copy nodes, batch.add(request)))
  check_query(schema, batch.query(), requesters, seed, 4)

  // The same Requests get other keys in another order. This batch is also sent as it grows.
  rng.shuffle(edit requests)
  var second = Batch(), so_far = List<(List<Node>, Reader)>()
  for (nodes, request) in requests {
    so_far.push((nodes, second.add(request)))
    check_query(schema, second.query(), so_far, seed, 1)
  }

  requests.size
}

test "each view is the answer that its requester would have got alone" (seed: u64) {
  var rng = random.new(seed)
  _ = try_batch(Schema(schemas.handwritten), seed)
  _ = try_batch(schemas.random_schema(edit rng), seed)
}

test "the same holds for fixed seeds, whose requests are mostly but not all accepted" {
  set_time_limit(120s)
  schema = Schema(schemas.handwritten)
  var accepted = 0
  for seed in 0..1000 { accepted += try_batch(schema, u64(seed)) }
  expect 2500 < accepted < 4750
}

test "the same holds for a thousand random schemas" {
  set_time_limit(120s)
  var rng = random.new(0), accepted = 0
  for seed in 0..1000 {
    accepted += try_batch(schemas.random_schema(edit rng), u64(seed))
  }

  expect 2500 < accepted < 4750
}

test "with variables and directives, it's the answer to what would have been written" (seed: u64) {
  var rng = random.new(seed)
  _ = try_batch(Schema(schemas.handwritten), seed, has_variables: true)
  _ = try_batch(schemas.random_schema(edit rng), seed, has_variables: true)
}

test "that holds for a thousand fixed seeds, half of them on random schemas" {
  set_time_limit(120s)
  var rng = random.new(1), accepted = 0
  for seed in 0..1000 {
    schema = if seed % 2 == 0 {
      Schema(schemas.handwritten)
    } else {
      schemas.random_schema(edit rng)
    }

    accepted += try_batch(schema, u64(seed), has_variables: true)
  }

  expect 2500 < accepted < 4750
}
