// The catalogs that several files of tests use.
import fieldmerge { Catalog }

// This is for the tests of variables and conditions.
pub fn people() -> Catalog {
  var catalog = Catalog(`
    scalar Json
    enum Order { NEW, OLD }
    input Filter { tag: String!, order: Order, limit: Int! = 10, any: [Filter!] }
    type User {
      name: String
      email: String
      boss: User
      photo(size: Int): String
      posts(where: Filter, ids: [ID], extra: Json): [String]
    }
    type Query { me: User, user(id: ID!): User }
    `)
  catalog.add_fragments(`fragment Badge on User { name photo(size: $size) }`)
  catalog
}

// Only a cat's photo has another default.
pub fn cat_differs() -> Catalog {
  Catalog(`
    type Query { pet: Pet, pets: [Pet], dog: Dog }
    interface Pet { name: String, photo(size: Int = 64): String }
    type Dog implements Pet { name: String, photo(size: Int = 64): String }
    type Cat implements Pet { name: String, photo(size: Int = 128): String }
    `)
}

// The kinds agree with Pet about `round` and `age`, but not all do about `size` and `n`.
pub fn mixed_defaults() -> Catalog {
  Catalog(`
    type Query { pet: Pet, dog: Dog, fish: Fish }
    interface Pet {
      photo(size: Int! = 32, round: Boolean = false): ID, friend(n: Int = 1): Pet, age(in: ID): ID
    }
    interface Calm { photo(size: Int! = 32, round: Boolean = false): ID }
    type Cat implements Pet & Calm {
      photo(size: Int! = 32, round: Boolean = false): ID, friend(n: Int = 1): Cat, age(in: ID = 1): ID
    }
    type Dog implements Pet {
      photo(size: Int! = 64, round: Boolean = false): ID, friend(n: Int): Dog, age(in: ID = 1): ID
    }
    type Fish implements Pet {
      photo(size: Int!, round: Boolean = false): ID, friend(n: Int = 1): Pet, age(in: ID = 1): ID
    }
    `)
}
