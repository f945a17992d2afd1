// Says what each part of a request counts against `max_size`, and keeps the total.
//
// Count a thing before making it, so that a request is refused before it takes the memory.
import ./refusals { RequestError }
import ./scopes { Scope }

// A field, which takes about 2 KB by the time that it's merged, counts as 1. This much text, or
// this many kinds in a branch, takes no more than that, and counts as another 1.
const bytes_per_unit = 100
const kinds_per_unit = 10

// So do this many copies of a branch's conditions, or this many kinds that a field is picked for.
const conditions_per_unit = 10
const picks_per_unit = 100

pub type Budget { pub readonly max_size: Size?, pub readonly spent: Size = 0 }
  claim if @max_size is some(limit) { @spent <= limit }

pub fn Budget.new(max_size: Size?) -> Budget { Budget { max_size } }

// A field in a branch keeps the branch's conditions, and is picked once for each of its kinds.
pub fn Budget.count_field(edit self, name: Str, field: Str, arguments_size: Size, scope: Scope)
    fails RequestError {
  @spend(1 + (name.size + field.size + arguments_size) / bytes_per_unit)
  if not scope.conditions.is_empty() {
    @spend(scope.conditions.size / conditions_per_unit + scope.kinds.size / picks_per_unit)
  }
}

// This is for an item that takes a step, but of which nothing is copied.
pub fn Budget.count_step(edit self) fails RequestError { @spend(1) }

pub fn Budget.count_spread(edit self, name: Str) fails RequestError {
  @spend(1 + name.size / bytes_per_unit)
}

// A fragment that's expanded is remembered with a copy of the conditions that it was under.
pub fn Budget.count_conditions(edit self, scope: Scope) fails RequestError {
  @spend(scope.conditions.size / conditions_per_unit)
}

// A branch that narrows its scope has a set of kinds of its own.
pub fn Budget.count_kinds(edit self, scope: Scope) fails RequestError {
  @spend(scope.kinds.size / kinds_per_unit)
}

fn Budget.spend(edit self, amount: Size) fails RequestError {
  if @max_size is some(limit) and amount > limit - @spent { fail :too_large(limit) }
  @spent += amount
}
