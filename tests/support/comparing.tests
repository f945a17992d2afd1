// Compares the package's clashes, queries and views with what the model says.
import fieldmerge { AnswerError, Reader }
import json
import ./model { Node, Run }
import ./schemas { Schema }

// A clash in an interface that nothing implements is refused too, though no record has it.
pub fn check_clash(schema: Schema, nodes: [Node], path: Str) {
  trimmed = model.without_defaults(schema, nodes)
  expect not model.can_merge(schema, nodes, nodes)
  expect not model.can_merge(schema, trimmed, trimmed)
  expect model.clashes_at(schema, path.split('.').list(), nodes, nodes, ["Query"])
    or schema.has_empty_type()
}

pub fn check_query(
  schema: Schema,
  query: Str,
  requesters: [(List<Node>, Reader)],
  seed: u64,
  world_count: Size,
) {
  expect not query.has('$') and not query.has('@')
  merged = model.parse(schema, query, "Query", Map())
  expect model.can_merge(schema, merged, merged)
    and model.are_branches_possible(schema, merged, ["Query"])
  expect model.without_defaults(schema, merged) == merged
  for world in 0..world_count {
    compare_answers(schema, merged, requesters, "{seed}.{world}")
  }
}

fn compare_answers(schema: Schema, merged: [Node], requesters: [(List<Node>, Reader)], world: Str) {
  var together = Run {}, alone = Run {}
  answer = json.parse(model.answer(schema, merged, "Query", world, edit together)).tree()
  for (nodes, reader) in requesters {
    own = model.answer(schema, nodes, "Query", world, edit alone)
    expect reader.view(answer).json() == own
    expect reader.view(answer, max_bytes: own.size).json() == own
    expect reader.view(answer, max_bytes: own.size - 1) fails AnswerError {
      problem: :too_large,
      ..,
    }
  }

  expect together.fetched == alone.fetched
}
