// The merged request, as a tree and as GraphQL text.
import ./schema { kind_field }
import ./wants { Call }

// The fields between one pair of braces, by their conditions and then by their keys.
pub type Selection { branches: Map<List<Text>, Map<Text, Selected>> = Map() }

type Selected { call: Call, inner: Selection? }

pub fn Selection.new() -> Selection { Selection {} }

pub fn Selection.add_leaf(edit self, conditions: [Text], key: Str, call: Call) {
  @branches.get_or_insert(conditions, Map())[key] = Selected { call, inner: none }
}

// Adds a field that holds records, unless it's already there, and returns its subfields.
pub fn Selection.add_record(edit self, conditions: [Text], key: Str, call: Call) -> edit Selection {
  from self

  edit fields = @branches.get_or_insert(conditions, Map())
  edit field = fields.get_or_insert(key, Selected { call, inner: Selection() })
  field.inner else panic("a leaf and a record never share a key")
}

pub fn Selection.query(self) -> Text {
  var out = ""
  @without_repeats([]).write(edit out)
  out
}

// Leaves out of each branch what's already asked for outside it. `wider` has other selections that
// apply to every record that this one does.
fn Selection.without_repeats(self, wider: [read Selection]) -> Selection {
  var rest = Selection()
  for conditions, fields in @branches {
    for key, field in fields {
      covers = @covers(wider, conditions, key)
      var wider_below = List<read Selection>()
      for cover in covers {
        if cover.inner is some(below) { wider_below.push(below) }
      }

      inner = field.inner.map(below => below.without_repeats(wider_below))
      if covers.is_empty() or (inner is some(left) and not left.branches.is_empty()) {
        rest.branches.get_or_insert(conditions, Map())[key] = Selected { call: field.call, inner }
      }
    }
  }

  rest
}

// Returns other fields with this key, which are fetched whenever the one under these conditions is.
fn Selection.covers(
  self,
  wider: [read Selection],
  conditions: [Text],
  key: Str,
) -> List<read Selected> {
  var found = List<read Selected>()
  for other in wider {
    if other.find(conditions, key) is some(field) { found.push(field) }
  }

  if conditions.is_empty() { return found }

  if @find([], key) is some(field) { found.push(field) }
  for other in wider {
    if other.find([], key) is some(field) { found.push(field) }
  }

  found
}

fn Selection.find(self, conditions: [Text], key: Str) -> read Selected? {
  from self

  (try @branches.get(conditions)).get(key)
}

fn Selection.write(self, edit out: Text) {
  out.add("\{")
  for conditions, fields in @branches {
    for type_name in conditions { out.add(" ... on {type_name} \{") }
    for key, field in fields { field.write(edit out, key) }
    for _ in conditions { out.add(" }") }
  }

  // Braces can't be empty, as they would be if all their branches were impossible.
  if @branches.is_empty() { out.add(" {kind_field}") }
  out.add(" }")
}

fn Selected.write(self, edit out: Text, key: Str) {
  if key != @call.field { out.add(" {key}:") }
  out.add(" {@call}")
  if @inner is some(inner) {
    out.add(" ")
    inner.write(edit out)
  }
}
