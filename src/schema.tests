import ./samples { pets }

test "a type stands for the kinds that implement it or belong to it" {
  schema = Schema.parse(pets)
  expect schema.kinds("Pet").value.keys() == ["Dog", "Horse", "Cat"]
  expect schema.kinds("Found").value.keys() == ["Person", "Cat"]
  expect schema.kinds("Dog").value.keys() == ["Dog"]
  expect schema.is_subtype("Pet", "Named") and not schema.is_subtype("Named", "Pet")
  expect schema.is_record("Found") and not schema.is_record("Json") and not schema.is_record("X")
}

test "a union has no field but its kind" {
  schema = Schema.parse(pets)
  expect schema.find_field("Found", "__typename") is not none
    and schema.find_field("Found", "name") is none
}

test "an extension adds to its type, wherever it stands" {
  schema = Schema.parse(`extend type Query { b: [ID] } type Query { a: Int }`)
  expect schema.known_field("Query", "a").returns == FieldType { name: "Int", wrapping: "_" }
  expect schema.known_field("Query", "b").returns == FieldType { name: "ID", wrapping: "[_]" }
}

test "so does an extension of an enum or an input type, if it's of the same sort" {
  schema = Schema.parse(`
    type Query
    extend enum Order { OLD } enum Order { NEW } extend input Order { odd: Int }
    extend input Page { size: Int! } input Page { from: ID } extend enum Page { ODD }
    `)

  expect schema.leaf("Order") is some(:enum(values)) and values.keys() == ["NEW", "OLD"]
  expect schema.leaf("Page") is some(:input(members))
    and members.types.keys() == ["from", "size"]
    and members.required.keys() == ["size"]
  expect schema.leaf("Int") is some(:scalar)
  expect schema.leaf("Query") is none and schema.leaf("Place") is none
}

fn default_of_a(declared: Str) -> Text? {
  Schema.parse("type Query \{ f({declared}): Int }").default("Query", "f", "a")
}

test default_of_a {
  `a: Int = null`                        => "null"
  `a: Json = {z: "\u0065",, b: [1.0 X]}` => `{b: [1.0, X], z: "e"}`
  `a = 1`                                => "1"
  `a: Int, b: Int = 1`                   => none
  `a: Int = 1, a: Int = 2`               => "2"
  `a: Int = 1, a: Int`                   => none
  `a: Int!, a: Int = 1`                  => none
}

test "names have to be declared, and only once" {
  expect Schema.parse("") fails :undeclared("Query", _)
  expect Schema.parse(`type Query { a: Usr }`) fails :undeclared("Usr", _)
  expect Schema.parse("type Query implements A type A") fails :undeclared("A", "an interface")
  expect Schema.parse("type Query union U = Int") fails :undeclared("Int", "an object type")
  expect Schema.parse("type Query extend union Query") fails :undeclared("Query", "a union")
  expect Schema.parse("type Query scalar Query") fails :declared_twice("Query")
  expect Schema.parse(`type Query { a: Int, a: Int }`) fails :declared_twice("Query.a")
  expect Schema.parse("type") fails :syntax(_)
}

test "a type has to match its interface" {
  field = each("b: Int", "a: String", "a: [Int]")
  expect Schema.parse(
    "interface I \{ a: Int } type Query implements I \{ {field} }"
  ) fails :breaks_interface("Query", "I", "a")
  expect Schema.parse(
    "interface I interface J implements I type Query implements J"
  ) fails :breaks_interface("Query", "J", "I")
}
