// What one requester wants, as a tree that has only fields.
part size_rules

import ./declarations { FieldType }
import ./scopes { Scope }

// What a server is asked for, whatever name it goes under. The arguments are in canonical spelling.
pub data Call { field: Text, arguments: Text }

pub Call is Shown {
  fn text(self) -> Text { @field + @arguments }
}

pub data Want {
  // The name that the requester reads it by.
  name: Text,
  call: Call,
  // The defaults that were trimmed from its first mention and may be put back, in canonical
  // spelling.
  trimmed: Text = "",
  returns: FieldType,
  scope: Scope,
  // Where the request first mentions it, counted through the whole request as it's expanded.
  position: Size,
  // A leaf has none.
  inner: Wants?,
}

// Whether two wants are for the same field in the same spelling, and can be fetched together.
pub fn Want.is_like(self, other: Want) -> Bool {
  @call == other.call
    and @trimmed == other.trimmed
    and @record_wrapping() == other.record_wrapping()
}

// Returns none for a leaf.
pub fn Want.record_wrapping(self) -> Str? {
  if @inner is none { none } else { @returns.wrapping }
}

// What's wanted of the records in one field. A repeated mention joins the first, and a repeated
// fragment is skipped, so fragments that each include the next one twice stay cheap.
pub type Wants {
  pub readonly whole: Scope,
  pub readonly fields: Map<Mention, Want> = Map(),
  // Each fragment that has been expanded here, with the conditions that it was under.
  spreads: Set<(Text, List<Text>)> = Set(),
}

// Settling may split a mention into pieces.
pub data Mention { name: Text, call: Call, conditions: List<Text>, piece: Size = 0 }

pub fn Wants.new(take whole: Scope) -> Wants { Wants { whole } }

// Returns a mention's want, which is made only for the first such mention.
pub fn Wants.get_or_add(edit self, take mention: Mention, make: fn() -> Want) -> edit Want {
  from self

  @fields.get_or_insert_by(mention, make)
}

pub fn Wants.add(edit self, take mention: Mention, take want: Want) {
  _ = @fields.get_or_insert(mention, want)
}

// Returns false if this fragment has already been expanded here for the same records.
pub fn Wants.add_spread(edit self, name: Str, scope: Scope) -> Bool {
  @spreads.add((name, copy scope.conditions))
}

// Whether one of these wants is for only some of the kinds that can be here.
pub fn Wants.depends_on_kind(self, want: Want) -> Bool {
  claim if @whole.kinds.has_all(want.scope.kinds) {
    result == not want.scope.kinds.has_all(@whole.kinds)
  }

  proof if @whole.kinds.has_all(want.scope.kinds) {
    pigeonhole(want.scope.kinds.value.keys(), kind => kind, @whole.kinds.value.keys())
  }

  want.scope.kinds.size < @whole.kinds.size
}

pub fn Wants.has_trimmed(self) -> Bool {
  @fields.any((_, want) => {
    not want.trimmed.is_empty() or (want.inner is some(inner) and inner.has_trimmed())
  })
}
