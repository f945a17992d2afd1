// Decides which fields at one place merge, by choosing their keys in the merged request.
import ./declarations { FieldType }
import ./wants { Call }

// Fields merge if these are equal. A server refuses one key for two shapes of value, even in
// branches that exclude each other, so `size: Int` of a dog is kept from `size: String` of a cat.
pub data Signature { call: Call, shape: Shape }

// Records of any two types can have the same shape, since their own fields get keys in turn.
pub type Shape = leaf(FieldType) | record(wrapping: Text)

pub type Keys {
  keys: Map<Signature, Text> = Map(),
  owners: Map<Text, Signature> = Map(),
  counts: Map<Text, Int> = Map(),
}
  claim every signature, key in @keys { @owners.get(key) == signature }

pub fn Keys.new() -> Keys { Keys {} }

pub spec fn Keys.key_of(self, signature: Signature) -> Text? { @keys.get(signature) }

pub spec fn Keys.call_of(self, key: Str) -> Call? { @owners.get(key)?.call }

// Returns the signature's key. The first for a field is the field's name, and then come `name_2`,
// `name_3` and so on. A key never changes, so those that were handed out earlier stay good.
pub fn Keys.assign(edit self, signature: Signature) -> Text {
  claim @key_of(signature) == result and @call_of(result) == signature.call
  claim every key: Text {
    if (old self).call_of(key) is some(call) { @call_of(key) == call }
  }

  claim every other: Signature {
    if (old self).key_of(other) is some(key) {
      @key_of(other) == key and (key == result) == (other == signature)
    }
  }

  if @keys.get(signature) is some(key) { return key }

  field = signature.call.field
  loop {
    @counts.increment(field)
    key = if @counts[field] == 1 { field } else { "{field}_{@counts[field]}" }
    if @owners.has(key) { continue }

    @keys[signature] = key
    @owners[key] = signature
    return key
  }
}
