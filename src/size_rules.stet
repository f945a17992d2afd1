// What a tree of wants has to count against `max_size`, in README.md's terms. Only claims use
// these, and they share nothing with the Budget that they check.
part of wants

// Counts the fields down to this depth, with more for those that take more memory.
pub spec fn Wants.weight(self, depth: Int) -> Int {
  decreases (depth, 1)

  @fields.values().sum(want => want.weight(depth))
}

pub spec fn Want.weight(self, depth: Int) -> Int {
  decreases (depth, 0)

  own = field_weight(@name, @call.field, @call.arguments.size) + scope_weight(@scope)
  if depth > 0 and @inner is some(inner) { own + inner.weight(depth - 1) } else { own }
}

spec fn field_weight(name: Str, field: Str, arguments_size: Int) -> Int {
  1 + (name.size + field.size + arguments_size) / 100
}

// A field in a branch keeps the branch's conditions, and is picked once for each of its kinds.
spec fn scope_weight(scope: Scope) -> Int {
  if scope.conditions.size == 0 { 0 } else { scope.conditions.size / 10 + scope.kinds.size / 100 }
}

pub spec fn grows_by_at_most(before: Wants, after: Wants, amount: Int) -> Bool {
  every depth: Size { after.weight(depth) <= before.weight(depth) + amount }
}
