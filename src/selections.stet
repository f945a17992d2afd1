// The merged request, as a tree and as GraphQL text.
import ./schema { kind_field }
import ./wants { Call }

// The fields between one pair of braces, by their conditions and then by their keys.
pub type Selection { branches: Map<List<Text>, Map<Text, Selected>> = Map() }

type Selected { call: Call, inner: Selection? }

pub fn Selection.new() -> Selection { Selection {} }

pub fn Selection.add_leaf(edit self, conditions: [Text], key: Str, call: Call) {
  @branches.get_or_insert(conditions, Map())[key] = Selected { call, inner: none }
}

// Adds a field that holds records, unless it's already there, and returns its subfields.
pub fn Selection.add_record(edit self, conditions: [Text], key: Str, call: Call) -> edit Selection {
  from self

  edit fields = @branches.get_or_insert(conditions, Map())
  edit field = fields.get_or_insert(key, Selected { call, inner: Selection() })
  field.inner else panic("a leaf and a record never share a key")
}

pub fn Selection.write(self, edit out: Text) {
  out.add("\{")
  for conditions, fields in @branches {
    for type_name in conditions { out.add(" ... on {type_name} \{") }
    for key, field in fields { field.write(edit out, key) }
    for _ in conditions { out.add(" }") }
  }

  // Braces can't be empty, as they would be if all their branches were impossible.
  if @branches.is_empty() { out.add(" {kind_field}") }
  out.add(" }")
}

fn Selected.write(self, edit out: Text, key: Str) {
  if key != @call.field { out.add(" {key}:") }
  out.add(" {@call}")
  if @inner is some(inner) {
    out.add(" ")
    inner.write(edit out)
  }
}
