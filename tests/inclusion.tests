// Tries every way that three fragments can include each other, starting from their text.
import fieldmerge { Catalog }

// They aren't in alphabetical order, one starts with another, and one starts with a keyword.
const names = ["online", "AB", "A"]

// Each bit of `graph` says whether one fragment includes another.
fn includes(graph: Int, outer: Int, inner: Int) -> Bool {
  ((graph >> (outer * 3 + inner)) & 1) == 1
}

fn reaches(graph: Int, start: Int, end: Int, max_steps: Int) -> Bool {
  max_steps > 0 and [0, 1, 2].any(next => {
    includes(graph, start, next) and (next == end or reaches(graph, next, end, max_steps - 1))
  })
}

// `setting` is what surrounds each spread, with HERE in its place.
fn fragment(graph: Int, outer: Int, setting: Str) -> Text {
  var body: Text = "...Shared"
  for inner, name in names {
    if includes(graph, outer, inner) { body.add(" " + setting.replace("HERE", "...{name}")) }
  }

  "fragment {names[outer]} on Query \{ {body} } "
}

fn catalog_with_shared() -> Catalog {
  var catalog = Catalog(`type Query { id: ID, next: Query } type Other { id: ID }`)
  catalog.add_fragments(`fragment Shared on Query { id }`)
  catalog
}

test "fragments are refused exactly when one includes itself, and the chain shows how" {
  setting = each(
    "HERE",
    `next { id HERE }`,
    `... { HERE id }`,
    `... on Other { HERE }`,
    `... on Query { next { ... { HERE } } }`,
  )
  are_shared = each(true, false)
  for graph in 0..512 {
    var catalog = catalog_with_shared()
    text = [0, 1, 2].map(outer => fragment(graph, outer, setting)).join("")
    has_cycle = [0, 1, 2].any(start => reaches(graph, start, start, 3))
    {
      if are_shared { catalog.add_fragments(text) } else { _ = catalog.request(text + `{ ...A }`) }
    } catch :cycle(chain) {
      positions = chain.map(name => names.find(name) else panic("the chain has a made-up name"))
      expect has_cycle and chain.size >= 2 and chain.first() == chain.last()
      expect Set.of(chain).size == chain.size - 1
      for at in 1..positions.size { expect includes(graph, positions[at - 1], positions[at]) }
      continue
    }

    expect not has_cycle
  }
}

test "a cycle can't be built up over several calls" {
  for graph in 0..512 {
    var catalog = catalog_with_shared(), added = List<Int>()
    for outer in [0, 1, 2, 0, 1, 2, 0] {
      catalog.add_fragments(fragment(graph, outer, "HERE")) catch _ { continue }
      added.push(outer)
    }

    // Just those get in, once each, that don't lead to a cycle.
    expect added.sorted() == [0, 1, 2].filter(start => {
      not [0, 1, 2].any(end => reaches(graph, start, end, 3) and reaches(graph, end, end, 3))
    })
  }
}
