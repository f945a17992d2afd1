// Turns the JSON that's given for a variable into the value that its requester could have written.
//
// Keys and enums' values are sent without quotes, so only names are let through as those.
import json { Tree }
import ./arguments { Members, Value }
import ./declarations { Leaf }
import ./schema { Schema }
import ./tokens { max_nesting }

// The path is built as a failure passes up, and ends with the key, as in `[0]["content-type"]`.
pub data BadKey { path: Text }

// `leaf` is the type of the value, or of its items, if that's known. A value that doesn't fit it is
// left for `fitting` to refuse.
pub fn to_value(schema: Schema, given: Tree, leaf: read Leaf?) -> Value fails BadKey | TooDeep {
  max_depth max_nesting

  match given {
    :null => :null
    :bool(truth) => :word("{truth}")
    :number(number) => :number(number.source)
    :text(text) => if is_enum_value(text, leaf) { :word(text) } else { :string(text) }
    :list(items) => :list(List.filled_by(items.size, at => {
      to_value(schema, items[at], leaf) catch BadKey(bad) { fail bad.under("[{at}]") }
    }))
    :object(fields) => {
      var members: Members = Map()
      for at, key in fields.names {
        if not tokens.is_name(key) { fail BadKey { path: "[{json.quote(key)}]" } }
        members[key] = to_value(
          schema,
          fields.values[at],
          member_leaf(schema, leaf, key),
        ) catch BadKey(bad) {
          fail bad.under(".{key}")
        }
      }

      :object(members)
    }
  }
}

// A schema lists only names. It may list `null`, but without quotes that would be no value at all.
fn is_enum_value(text: Str, leaf: read Leaf?) -> Bool {
  leaf is some(:enum(values)) and values.has(text) and text != "null"
}

fn member_leaf(schema: Schema, leaf: read Leaf?, key: Str) -> read Leaf? {
  from schema

  some(:input(members)) = leaf else return none
  some(some(expected)) = members.types.get(key) else return none
  schema.leaf(expected.name)
}

fn BadKey.under(self, step: Str) -> BadKey { BadKey { path: step + @path } }
