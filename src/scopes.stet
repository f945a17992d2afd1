// Works out which records a branch applies to, and the conditions that say so to a server.
import ./schema { Schema }

// The records at one place in a request that some fields are asked of.
pub type Scope {
  // The type of the field that holds these records.
  pub readonly base_type: Text,
  // The types of the nested branches that pick them out, outermost first.
  pub readonly conditions: List<Text>,
  pub readonly kinds: Frozen<Set<Text>>,
}

// Returns the scope of every record in a field of this type.
pub fn Scope.whole(schema: Schema, base_type: Str) -> Scope {
  Scope { base_type, conditions: [], kinds: schema.kinds(base_type) }
}

// Returns the type in which a server looks up this scope's fields.
pub fn Scope.type_name(self) -> Str { @conditions.last() else @base_type }

// Returns the scope inside a branch on this type, or none if the branch is impossible.
pub fn Scope.narrow(self, schema: Schema, on: Str) -> Scope? {
  claim if result is none { not @kinds.has_any(schema.kinds(on)) }
  claim if not @kinds.is_empty() and not @kinds.has_any(schema.kinds(on)) { result is none }
  claim if result is some(inner) {
    every kind: Text {
      inner.kinds.has(kind) == (@kinds.has(kind) and schema.kinds(on).has(kind))
    }
  }

  // A branch needs no condition if it rules out no kind, and brings no new fields into reach.
  allowed = schema.kinds(on)
  if allowed.has_all(@kinds) and schema.is_subtype(@type_name(), on) { return self }

  kinds = @kinds.intersection(allowed)
  if kinds.is_empty() { return none }

  // Naming each of several kinds would be simpler, but would repeat the branch's fields for every
  // one of them, and again at every level below.
  type_name: Text = if kinds.size == 1 { kinds.key_at(0) } else { on }
  is_enough_alone =
    not share_more_than(schema.kinds(@base_type), schema.kinds(type_name), kinds.size)
  outer = if is_enough_alone { Scope.whole(schema, @base_type) } else { self }
  Scope { ..outer.seen_as(type_name), kinds: Frozen.of(kinds) }
}

// Returns a scope of the same records, whose fields are looked up in a type that they all have.
pub fn Scope.seen_as(self, type_name: Str) -> Scope {
  if type_name == @type_name() { return self }
  Scope { ..self, conditions: @conditions.filter(other => other != type_name) + [type_name] }
}

// Returns what's left of this scope if its base type gets narrower. Its fields are still looked up
// in the same type.
pub fn Scope.moved_to(self, schema: Schema, base_type: Str) -> Scope? {
  if base_type == @base_type { return self }

  kinds = @kinds.intersection(schema.kinds(base_type))
  if kinds.is_empty() { return none }
  conditions: List<Text> = if @conditions.is_empty() { [@base_type] } else { @conditions }
  Scope { base_type, conditions, kinds: Frozen.of(kinds) }
}

// Whether two sets have more than this many kinds in common. It stops as soon as it knows, since
// they may have thousands.
pub fn share_more_than(left: Set<Text>, right: Set<Text>, count: Size) -> Bool {
  small = if left.size <= right.size { left } else { right }
  large = if left.size <= right.size { right } else { left }
  var shared = 0
  for kind in small {
    if large.has(kind) { shared += 1 }
    if shared > count { return true }
  }

  false
}
