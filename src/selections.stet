// The merged request, as a tree and as GraphQL text.
import ./schema { kind_field }
import ./wants { Call }

// The fields between one pair of braces, by their conditions and then by their keys.
pub type Selection { branches: Map<List<Text>, Fields> = Map() }

type Fields = Map<Text, Selected>
type Selected { call: Call, inner: Selection? }

pub fn Selection.new() -> Selection { Selection {} }

pub fn Selection.add_leaf(edit self, conditions: [Text], key: Str, call: Call) {
  @branches.get_or_insert(conditions, Map())[key] = Selected { call, inner: none }
}

// Adds a field that holds records, unless it's already there, and returns its subfields.
pub fn Selection.add_record(edit self, conditions: [Text], key: Str, call: Call) -> edit Selection {
  from self

  edit fields = @branches.get_or_insert(conditions, Map())
  edit field = fields.get_or_insert(key, Selected { call, inner: Selection() })
  field.inner else panic("a leaf and a record never share a key")
}

pub fn Selection.query(self) -> Text {
  var out = ""
  @without_repeats([]).write(edit out)
  out
}

// Leaves out of each branch what's already asked for outside it. `wider` has other selections that
// apply to every record that this one does. They've lost their own repeats, which keeps them few.
fn Selection.without_repeats(self, wider: [read Selection]) -> Selection {
  var outside = branches_under([], wider), common: Fields = Map()
  if @branches.get([]) is some(fields) { common = not_covered(fields, outside) }
  outside.push(common)

  var rest = Selection()
  for conditions, fields in @branches {
    if conditions.is_empty() {
      rest.branches[[]] = Map()  // This keeps the common fields' turn in the order.
    } else {
      var covers = branches_under(conditions, wider)
      covers.extend(outside)
      rest.branches[conditions] = not_covered(fields, covers)
    }
  }

  rest.branches[[]] = common
  rest.branches.retain((_, fields) => not fields.is_empty())
  rest
}

fn branches_under(conditions: [Text], selections: [read Selection]) -> List<read Fields> {
  from selections

  var found = List<read Fields>()
  for selection in selections {
    if selection.branches.get(conditions) is some(fields) { found.push(fields) }
  }

  found
}

// Returns what the fields add to the `covers`, which are fetched whenever they are.
fn not_covered(fields: Fields, covers: [read Fields]) -> Fields {
  var rest: Fields = Map()
  for key, field in fields {
    var is_covered = false, wider = List<read Selection>()
    for others in covers {
      cover = others.get(key) else continue
      is_covered = true
      if cover.inner is some(below) { wider.push(below) }
    }

    inner = field.inner.map(below => below.without_repeats(wider))
    if not is_covered or (inner is some(left) and not left.branches.is_empty()) {
      rest[key] = Selected { call: field.call, inner }
    }
  }

  rest
}

fn Selection.write(self, edit out: Text) {
  out.add("\{")
  for conditions, fields in @branches {
    for type_name in conditions { out.add(" ... on {type_name} \{") }
    for key, field in fields { field.write(edit out, key) }
    for _ in conditions { out.add(" }") }
  }

  // Braces can't be empty, as they would be if all their branches were impossible.
  if @branches.is_empty() { out.add(" {kind_field}") }
  out.add(" }")
}

fn Selected.write(self, edit out: Text, key: Str) {
  if key != @call.field { out.add(" {key}:") }
  out.add(" {@call}")
  if @inner is some(inner) {
    out.add(" ")
    inner.write(edit out)
  }
}
