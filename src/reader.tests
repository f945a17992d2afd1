import ./batch { Batch }
import ./catalog { Catalog }
import ./samples { pets }

fn views(texts: [Str], answer: Str) -> List<Text> {
  catalog = Catalog(pets)
  var batch = Batch()
  readers = texts.map(text => batch.add(catalog.request(text)))
  tree = json.parse(answer).tree()
  readers.map(reader => reader.view(tree).json())
}

fn view(text: Str, answer: Str) -> Text { views([text], answer)[0] }

test "each requester gets its own fields, names and order" {
  requests = [
    `{ me { photo(size: 1) name } }`,
    `{ you: me { age name photo(size: 2) again: age } }`,
  ]
  expect views(requests, `{"me":{"extra":0,"name":"Ann","photo_2":"big","age":7,"photo":"small"}}`)
    == [
      `{"me":{"photo":"small","name":"Ann"}}`,
      `{"you":{"age":7,"name":"Ann","photo":"big","again":7}}`,
    ]
}

test "a record's kind decides its fields, and the order of those below it" {
  request = `{ pets { ... on Cat { lives owner { job } } owner { age job } } }`
  owner = `"owner":{"age":7,"job":"vet"}`
  answer =
    "\{\"pets\":[\{\"__typename\":\"Dog\",{owner}},\{\"__typename\":\"Cat\",{owner},\"lives\":9}]}"
  expect view(request, answer)
    == `{"pets":[{"owner":{"age":7,"job":"vet"}},{"lives":9,"owner":{"job":"vet","age":7}}]}`
}

test "subfields keep their order across repeated mentions of their parent" {
  request = `{ pet { owner { age } ... on Cat { owner { job } } owner { name } } }`
  expect view(request, `{"pet":{"__typename":"Cat","owner":{"name":"Ann","job":"vet","age":7}}}`)
    == `{"pet":{"owner":{"age":7,"job":"vet","name":"Ann"}}}`
}

test "nulls, nested lists and the values of leaves are passed on untouched" {
  answer = `{"pens":[[null,{"name":null}],null,[]],"pet":null,"me":{"settings":{"z":[1.50],"a":12345678901234567890}}}`
  expect view(`{ pens { name } pet { name } me { settings } }`, answer) == answer
}

test "a record with no branch that applies is empty" {
  expect view(`{ me { ... on Cat { lives } } }`, `{"me":{"__typename":"Person"}}`) == `{"me":{}}`
}

test "the root may be a type of any name" {
  catalog = Catalog(`schema { query: Root } type Root { a: Int }`)
  var batch = Batch()
  reader = batch.add(catalog.request(`{ ... on Root { a __typename } }`))
  expect batch.query() == `{ a __typename }`
  expect reader.view(json.parse(`{"__typename":"Root","a":1}`).tree()).json()
    == `{"a":1,"__typename":"Root"}`
}

test "an answer that doesn't fit is refused, with the path" {
  (answer, path, problem) = each(
    ("null", "data", AnswerProblem.not_a_record),
    (`{}`, "data.pets", AnswerProblem.missing),
    (`{"pets":{}}`, "data.pets", AnswerProblem.not_a_list),
    (`{"pets":[null,[]]}`, "data.pets[1]", AnswerProblem.not_a_record),
    (`{"pets":[{"lives":9}]}`, "data.pets[0].__typename", AnswerProblem.missing),
    (`{"pets":[{"__typename":"Cat"}]}`, "data.pets[0].lives", AnswerProblem.missing),
    (`{"pets":[{"__typename":"Person"}]}`, "data.pets[0].__typename", AnswerProblem.unknown_kind),
    (`{"pets":[{"__typename":null}]}`, "data.pets[0].__typename", AnswerProblem.unknown_kind),
  )

  expect view(`{ pets { ... on Cat { lives } } }`, answer) fails AnswerError(error)
    and error == AnswerError { path, problem }
}

test "a gap in the answer affects only those who asked for it" {
  catalog = Catalog(pets)
  var batch = Batch()
  lucky = batch.add(catalog.request(`{ me { photo(size: 1) } }`))
  unlucky = batch.add(catalog.request(`{ me { photo(size: 2) } }`))
  answer = json.parse(`{"me":{"photo":"small"}}`).tree()

  expect lucky.view(answer) == answer
  expect unlucky.view(answer) fails AnswerError { path: "data.me.photo_2", problem: :missing }
}
