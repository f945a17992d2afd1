// How refusals print. Those for arguments and variables are with their own tests.
import fieldmerge { AnswerError, Batch, Catalog, RequestError, SchemaError }
import json
import ./support/calling { refusal }
import ./support/catalogs { cat_differs }

fn schema_refusal(text: Str) -> Text? {
  _ = Catalog(text) catch SchemaError(error) { return "{error}" }
  none
}

test schema_refusal {
  `type Query { a: Usr }`                                        => "`Usr` isn't declared as a type"
  `type Query { a: Int } type Query { b: Int }`                  => "`Query` is declared twice"
  `interface I { a: Int } type Query implements I { a: String }` => "`Query` implements `I`, but doesn't match its `a`"
}

test refusal {
  cat_differs(), `{ pet }`                           => "`Query.pet` is a record, so it needs subfields"
  cat_differs(), `{ pet { name { a } } }`            => "`Pet.name` has no subfields"
  cat_differs(), `{ pet { age } }`                   => "`Pet` has no field `age`"
  cat_differs(), `{ pet { ... on Fish { name } } }`  => "`Fish` isn't a type of record"
  cat_differs(), `{ ...A }`                          => "there's no fragment `A`"
  cat_differs(), `{ dog { name } } { dog { name } }` => "expected 1 query, but found 2"
}

test "a request that's too large names its limit" {
  expect cat_differs().request(`{ dog { name photo } }`, max_size: 2) fails RequestError(error)
    and "{error}" == "the request expands to more than max_size, which is 2"
}

fn answer_refusal(answer: Str) -> Text? {
  var batch = Batch()
  reader = batch.add(cat_differs().request(`{ pets { ... on Dog { name } } }`))
  _ = reader.view(json.parse(answer).tree(), max_bytes: 1000) catch AnswerError(error) {
    return "{error}"
  }

  none
}

test answer_refusal {
  `{"pets":{}}`                      => "`data.pets` should be a list"
  `{"pets":[7]}`                     => "`data.pets[0]` should be an object"
  `{"pets":[{"__typename":"Dog"}]}`  => "`data.pets[0].name` is missing from the answer"
  `{"pets":[{"__typename":"Fish"}]}` => "`data.pets[0].__typename` isn't a kind that the schema allows there"
}
