// The limit on the length of a view.
import fieldmerge { AnswerError, Batch, Catalog, Reader }
import json { Tree }
import ./support/catalogs { cat_differs }

fn add(edit batch: Batch, text: Str) -> Reader {
  catalog = Catalog(`type Query { posts: [Post] } type Post { body: String }`)
  batch.add(catalog.request(text, max_size: 10_000))
}

// Asks for each post's body under 2,500 paths.
fn aliased() -> Text {
  posts = List.filled_by(50, n => "p{n}: posts \{ ...B }").join(" ")
  bodies = List.filled_by(50, n => "b{n}: body").join(" ")
  "\{ ...A } fragment A on Query \{ {posts} } fragment B on Post \{ {bodies} }"
}

fn posts(count: Size, body: Str) -> Tree {
  all = List.filled(count, "\{\"body\":{body}}").join(",")
  json.parse("\{\"posts\":[{all}]}").tree()
}

test "a view that aliases make too long is refused, and the batch's other parts get theirs" {
  var batch = Batch()
  greedy = add(edit batch, aliased())
  modest = add(edit batch, `{ posts { body } }`)
  expect batch.query() == `{ posts { body } }`

  answer = posts(100, json.quote("x".repeat(10_000)))
  expect greedy.view(answer, max_bytes: 10_000_000) fails AnswerError { problem: :too_large, .. }
  expect modest.view(answer, max_bytes: 10_000_000) == answer
}

test "the limit counts the bytes of compact JSON" {
  var batch = Batch()
  reader = add(edit batch, `{ a: posts { body } b: posts { body } }`)
  answer = posts(1, `"é\n"`)
  view = `{"a":[{"body":"é\n"}],"b":[{"body":"é\n"}]}`
  expect reader.view(answer).json() == view
  expect reader.view(answer, max_bytes: 45).json() == view
  expect reader.view(answer, max_bytes: 44) fails AnswerError(error)
    and error.problem == :too_large
    and "{error}" == "the view is longer than max_bytes"
}

test "a kind that's read only to choose a branch doesn't count" {
  var batch = Batch()
  reader = batch.add(cat_differs().request(`{ pets { ... on Dog { n: name } } }`))
  answer =
    json.parse(`{"pets":[{"__typename":"Dog","name":"Rex"},{"__typename":"Cat"},null]}`).tree()
  expect reader.view(answer, max_bytes: 30).json() == `{"pets":[{"n":"Rex"},{},null]}`
  expect reader.view(answer, max_bytes: 29) fails AnswerError { problem: :too_large, .. }
}

fn expect_exact_limit(answer: Tree) {
  var batch = Batch()
  reader = add(edit batch, `{ a: posts { body again: body } b: posts { body } }`)
  view = reader.view(answer)
  expect reader.view(answer, max_bytes: view.json().size) == view
  for limit in 0..view.json().size {
    expect reader.view(answer, max_bytes: limit) fails AnswerError { problem: :too_large, .. }
  }
}

test "a view is refused at each limit below its length, whatever JSON its leaves hold" {
  scalar = each("null", "true", "false", "-1.50E+3", `""`, `"\u0000\u007f\/\\\u2028\ud83d\ude00"`)
  around = each("_", "[]", `{}`, "[_]", "[_, [], [_]]", `{"": _}`, `{"é\"\t": [_], "b": {"c": _}}`)
  expect_exact_limit(posts(each(0, 1, 2), around.replace("_", scalar)))
}

test "so it is with any text" (text: Text) { expect_exact_limit(posts(1, json.quote(text))) }
