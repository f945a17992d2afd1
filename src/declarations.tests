const exported = `
  """A block description with a } in it"""
  schema @link(url: "x") { mutation: Change, query: Root }
  directive @cost("why" weight: Int! = 1) repeatable on | FIELD_DEFINITION | OBJECT
  scalar Date @specifiedBy(url: "x")
  enum Order { "Newest first" NEW @deprecated(reason: "}") OLD }
  input Filter { tags: [String!] = ["a"], near: Point = {x: 1.5} }
  union Found @cost = | Dog | Cat
  # A comment.
  extend type Dog implements & Pet & Node @key(fields: "id") {
    "Its walks" walks(order: Order = NEW @cost, filter: Filter, from: Date!, limit: Int! = 9): [[Date!]]! @cost(weight: 2)
    type: String
  }
  `

fn types_of(entries: [(Str, Str, Str)]) -> Map<Text, FieldType?> {
  var types = Map<Text, FieldType?>()
  for (entry, name, wrapping) in entries { types[entry] = FieldType { name, wrapping } }
  types
}

test "a schema is read as a server exports it" {
  all = parse(exported)
  expect all.root == "Root"
  expect all.types == [
    Declaration { name: "Date", category: :leaf, leaf: :scalar },
    Declaration { name: "Order", category: :leaf, leaf: :enum(Set.of([copy "NEW", "OLD"])) },
    Declaration {
      name: "Filter",
      category: :leaf,
      leaf: :input(Parameters {
        types: types_of([("tags", "String", "[_!]"), ("near", "Point", "_")]),
      }),
    },
    Declaration { name: "Found", category: :union, members: ["Dog", "Cat"] },
    Declaration {
      name: "Dog",
      category: :kind,
      is_extension: true,
      interfaces: ["Pet", "Node"],
      fields: [
        (
          "walks",
          DeclaredField {
            returns: FieldType { name: "Date", wrapping: "[[_!]]!" },
            parameters: Parameters {
              types: types_of([
                ("order", "Order", "_"),
                ("filter", "Filter", "_"),
                ("from", "Date", "_!"),
                ("limit", "Int", "_!"),
              ]),
              required: Set.of([copy "from"]),
            },
            defaults: Defaults.of_pairs([("order", "NEW"), ("limit", "9")]),
          },
        ),
        ("type", DeclaredField { returns: FieldType { name: "String", wrapping: "_" } }),
      ],
    },
  ]
}

expect parse("type A \{ a: Int }\n  tipe B") fails scan.ParseError { line: 2, column: 3, .. }
expect parse(`type A { a: [Int }`) fails scan.ParseError { message: "expected `]`", .. }
expect parse(`type A { a: ` + "[".repeat(100_000)) fails TooDeep {}
