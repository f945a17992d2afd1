// Prints what becomes of the deepest requests. test/node.sh compares two builds of it.
import fieldmerge { Batch, Catalog }
import xxh

const schema = `scalar J type Query { n: Query, a(x: J): Int }`

fn nest(opener: Str, count: Size, inner: Str, closer: Str) -> Text {
  opener.repeat(count) + inner + closer.repeat(count)
}

fn outcome(text: Str) -> Text {
  request = Catalog(schema).request(text, max_size: 10_000) catch error { return "{error}" }
  var batch = Batch()
  _ = batch.add(request)
  "sent as {xxh.xxh64(batch.query())}"
}

fn main() {
  for (fields, levels) in [(999, 999), (999, 1001), (999, 0), (0, 999), (499, 499)] {
    value = nest(`{k:`, levels, "1", "}")
    Console.print("{fields}, {levels}: {outcome(nest(`{n`, fields, "\{a(x:{value})}", "}"))}")
  }
}
