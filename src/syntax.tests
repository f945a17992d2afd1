fn leaf(name: Str) -> Item {
  :field(Field { name, field: name, given: Map(), arguments: Spelling {}, items: [] })
}

test "every sort of item is read, in order" {
  document = parse(`
    query Page { big: photo(w: 2, h: 1) { url } ...online ... on Dog { a } ... { b } }
    fragment online on Query { on query }
    `)

  expect document.queries == [
    Query {
      items: [
        :field(Field {
          name: "big",
          field: "photo",
          given: Members.of_pairs([("w", :number("2")), ("h", :number("1"))]),
          arguments: Spelling { end: "(h: 1, w: 2)" },
          items: [leaf("url")],
        }),
        :spread("online"),
        :branch(Fragment { on: "Dog", items: [leaf("a")] }),
        :group([leaf("b")]),
      ],
    },
  ]
  expect document.fragments
    == [("online", Fragment { on: "Query", items: [leaf("on"), leaf("query")] })]
}

test "what isn't supported or isn't valid is refused, with its place" {
  (text, message, column) = each(
    (`{ ... @defer { a } }`, "`@defer` isn't supported", 7),
    (`{ a { b } @skip(if: true) }`, "a directive isn't supported here", 11),
    (`query Q @skip(if: true) { a }`, "a directive isn't supported here", 9),
    (`fragment F on A @skip(if: true) { a }`, "a directive isn't supported here", 17),
    (`{ a @skip(if: true) @skip(if: true) }`, "`@skip` is given twice", 21),
    (`query Q() { a }`, "expected `$`", 9),
    (`query Q($id) { a }`, "expected `:`", 12),
    (`query Q($id: ID @skip(if: true)) { a }`, "a directive isn't supported here", 17),
    (`mutation { a }`, "expected a query or a fragment", 1),
    (`{ a { } }`, "expected a name", 7),
    (`{ a { b }`, "expected `}`", 10),
    (`fragment F { a }`, "expected `on`", 12),
  )

  expect parse(text) fails scan.ParseError(error)
    and (error.message, error.column) == (message, column)
}

expect parse(`{ a `.repeat(100_000)) fails TooDeep {}
