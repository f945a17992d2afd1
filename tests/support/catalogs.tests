// The catalogs that several files of tests use.
import fieldmerge { Catalog }

// This is for the tests of variables and conditions.
pub fn people() -> Catalog {
  var catalog = Catalog(`
    scalar Json
    enum Order { NEW, OLD }
    input Filter { tag: String!, order: Order, limit: Int! = 10, any: [Filter!] }
    type User {
      name: String
      email: String
      boss: User
      photo(size: Int): String
      posts(where: Filter, ids: [ID], extra: Json): [String]
    }
    type Query { me: User, user(id: ID!): User }
    `)
  catalog.add_fragments(`fragment Badge on User { name photo(size: $size) }`)
  catalog
}
