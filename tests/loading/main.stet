// Reads schemas that have 50,000 of each sort of thing. test/node.sh runs it under node, where a
// change to a shared value copies all of it.
import fieldmerge { Catalog }

fn many(pattern: Str) -> Text {
  List.filled_by(50_000, n => pattern.replace("#", "{n}")).join(" ")
}

fn main() {
  schemas = [
    "interface I " + many("type K# implements I"),
    many("type K#") + " union U = " + many("| K#"),
    many("interface I#") + " type K implements " + many("& I#"),
    "type K " + many(`extend type K { f#: ID }`),
    "enum E " + many(`extend enum E { V# }`),
    "input In " + many(`extend input In { m#: ID }`),
  ]

  for schema in schemas { _ = Catalog(`type Query { id: ID } ` + schema) }
}
