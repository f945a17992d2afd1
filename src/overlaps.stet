// Tells whether one record could be in two scopes, without going through their kinds each time.
//
// A field's own type can have thousands of kinds, which `max_size` doesn't count, and a small
// request can have a million pairs of scopes to compare.
import ./scopes { Scope }

// Up to this many kinds are as quick to go through as an answer is to look up.
const few_kinds = 20

// This many answers take a few megabytes. A request that needs more has paid for most of their
// kinds.
const max_remembered = 100_000

// Stands for the kinds of some equal scopes.
pub type KindsId { number: Size }

pub type Overlaps {
  sets: List<Frozen<Set<Text>>> = [],
  scopes: Map<(Text, List<Text>), KindsId> = Map(),
  remembered: Map<(KindsId, KindsId), Bool> = Map(),
}

pub fn Overlaps.new() -> Overlaps { Overlaps {} }

pub fn Overlaps.id_of(edit self, scope: Scope) -> KindsId {
  id = @scopes.get_or_insert((scope.place, scope.conditions), KindsId { number: @sets.size })
  if id.number == @sets.size { @sets.push(scope.kinds) }
  id
}

// An interface that nothing implements has no kinds, but still overlaps itself.
pub fn Overlaps.test(edit self, first: KindsId, second: KindsId) -> Bool {
  if first == second { return true }

  left = @sets[first.number]
  right = @sets[second.number]
  if min(left.size, right.size) <= few_kinds { return left.has_any(right) }

  if @remembered.size == max_remembered { @remembered.clear() }
  @remembered.get_or_insert_by((first, second), () => left.has_any(right))
}
