// Turns the JSON that's given for a variable into the value that its requester could have written.
//
// Keys and enums' values are sent without quotes, so only names are let through as those.
import json { Tree }
import ./arguments { Members, Value }
import ./declarations { Leaf }
import ./schema { Schema }
import ./tokens { max_nesting }

// The path is built as a failure passes up, and ends with the key, as in `[0]["content-type"]`.
pub data BadKey { path: Text }

// Whether a value has just what the JSON has, with only names and numbers to send without quotes.
pub spec fn stands_for(value: Value, given: Tree) -> Bool {
  match given {
    :null => value is :null
    :bool(truth) => value is :word(word) and word == if truth { "true" } else { "false" }
    :number(number) => value is :number(written) and written == number.source
    :text(text) => (value is :string(string) and string == text)
      or (value is :word(word) and word == text and is_name(word) and word != "null")
    :list(items) => value is :list(parts)
      and parts.size == items.size
      and every at, item in items { stands_for(parts[at], item) }
    :object(fields) => value is :object(members)
      and (every key, _ in members { is_name(key) and fields.names.has(key) })
      and every at, field in fields.values {
        members.get(fields.names[at]) is some(member) and stands_for(member, field)
      }
  }
}

spec fn is_name(text: Str) -> Bool {
  text.size > 0
    and not text[0].is_digit()
    and every byte in text.bytes { byte is 'a'..='z' | 'A'..='Z' | '0'..='9' | '_' }
}

// `leaf` is the type of the value, or of its items, if that's known. A value that doesn't fit it is
// left for `fitting` to refuse.
pub fn to_value(schema: Schema, given: Tree, leaf: read Leaf?) -> Value fails BadKey | TooDeep {
  max_depth max_nesting
  claim if succeeds { stands_for(result, given) }

  match given {
    :null => :null
    :bool(truth) => :word(if truth { "true" } else { "false" })
    :number(number) => :number(number.source)
    :text(text) => if is_enum_value(text, leaf) { :word(text) } else { :string(text) }
    :list(items) => :list(List.filled_by(items.size, at => {
      to_value(schema, items[at], leaf) catch BadKey(bad) { fail bad.under("[{at}]") }
    }))
    :object(fields) => {
      var members: Members = Map()
      for at, key in fields.names {
        if not tokens.is_name(key) { fail BadKey { path: "[{json.quote(key)}]" } }
        inner = member_leaf(schema, leaf, key)
        members[key] = to_value(schema, fields.values[at], inner) catch BadKey(bad) {
          fail bad.under(".{key}")
        }
      }

      :object(members)
    }
  }
}

// A schema may list `null`, but without quotes that would be no value at all.
fn is_enum_value(text: Str, leaf: read Leaf?) -> Bool {
  leaf is some(:enum(values)) and values.has(text) and tokens.is_name(text) and text != "null"
}

fn member_leaf(schema: Schema, leaf: read Leaf?, key: Str) -> read Leaf? {
  from schema

  some(:input(members)) = leaf else return none
  some(some(expected)) = members.types.get(key) else return none
  schema.leaf(expected.name)
}

fn BadKey.under(self, step: Str) -> BadKey { BadKey { path: step + @path } }
