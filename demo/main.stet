// Three parts of a pet sitter's page share one trip to the server.
import fieldmerge { Batch, Catalog }
import json

const schema = `
  type Query { person(login: String!): Person }
  type Person { name: String, photo(size: Int): String, pets: [Pet] }
  interface Pet { name: String }
  type Dog implements Pet { name: String, walks: Int }
  type Cat implements Pet { name: String, indoor: Boolean }
  `

const shared_fragments = `
  fragment Badge on Person { name photo(size: $size) }
  fragment Care on Pet { ... on Dog { walks } ... on Cat { indoor } }
  `

// A real program would post the query to its server.
fn send(query: Str) -> Text {
  Console.print("sent: {query}")
  `
    {"data": {"person": {"name": "Ann", "photo": "32.png", "photo_2": "512.png", "pets": [
      {"__typename": "Dog", "name": "Rex", "walks": 2},
      {"__typename": "Cat", "name": "Tom", "indoor": true}
    ]}}}
    `
}

const header_query = `
  query Header($login: String!, $size: Int = 32) { person(login: $login) { ...Badge } }
  `

const profile_query = `
  query Profile($login: String!, $has_pets: Boolean = false) {
    person(login: $login) { photo(size: 512) title: name pets @include(if: $has_pets) { name } }
  }
  `

const chores_query = `
  query Chores($login: String!) { person(login: $login) { pets { ...Care name } } }
  `

fn main() {
  var catalog = Catalog(schema)
  catalog.add_fragments(shared_fragments)

  // Outside text goes in as a variable's value, so that it can only ever be one string.
  values = json.from_members([("login", json.from_text("ann"))])
  var batch = Batch()
  header = batch.add(catalog.request(header_query, values: values))
  profile = batch.add(catalog.request(profile_query, values: values))
  chores = batch.add(catalog.request(chores_query, values: values))

  answer = json.parse(send(batch.query())).at("data").tree()
  Console.print("header: {header.view(answer).json()}")
  Console.print("profile: {profile.view(answer).json()}")
  Console.print("chores: {chores.view(answer).json()}")

  catalog.add_fragments(`fragment A on Pet { ...B } fragment B on Pet { ...A }`) catch error {
    Console.print("refused: {error}")
  }
}
