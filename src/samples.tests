// The schema that the modules' tests share. Dog narrows two of Pet's fields.
pub const pets = `
  type Query {
    me(id: ID): Person, pet(id: ID): Pet, pets: [Pet!], pens: [[Pet]], search: [Found]
  }

  interface Named { name: String }
  interface Pet implements Named { name: String, friend: Pet, owner: Person }
  interface Worker { job: String }
  union Found = Person | Cat
  scalar Json

  type Person implements Named & Worker {
    name: String, job: String, age: Int, photo(size: Int, as: String): String, photo_2: String
    pet: Pet, boss(n: Int): Person, settings: Json
  }

  type Dog implements Pet & Named & Worker {
    name: String!, friend: Dog!, owner: Person, job: String, size: Int
  }

  type Horse implements Pet & Named & Worker {
    name: String, friend: Pet, owner: Person, job: String
  }

  type Cat implements Pet & Named {
    name: String, friend: Pet, owner: Person, lives: Int, size: String
  }
  `
