// The schema and the shared fragment that the tests of variables and conditions use.
import fieldmerge { Batch, Catalog, Request }
import json

pub fn catalog() -> Catalog {
  var people = Catalog(`
    scalar Json
    enum Order { NEW, OLD }
    input Filter { tag: String!, order: Order, limit: Int! = 10, any: [Filter!] }
    type User {
      name: String
      email: String
      boss: User
      photo(size: Int): String
      posts(where: Filter, ids: [ID], extra: Json): [String]
    }
    type Query { me: User, user(id: ID!): User }
    `)
  people.add_fragments(`fragment Badge on User { name photo(size: $size) }`)
  people
}

fn request(text: Str, values: Str) -> Request {
  catalog().request(text, values: json.parse(values).tree())
}

// Returns the query for a request that's alone in its batch.
pub fn sent(text: Str, values: Str = `{}`) -> Text {
  var batch = Batch()
  _ = batch.add(request(text, values))
  batch.query()
}

pub fn view(text: Str, answer: Str, values: Str = `{}`) -> Text {
  var batch = Batch()
  batch.add(request(text, values)).view(json.parse(answer).tree()).json()
}
