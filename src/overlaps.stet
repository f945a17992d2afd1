// Tells how many kinds two scopes have in common, without going through their kinds each time.
//
// A field's own type can have thousands of kinds, which `max_size` doesn't count, and a small
// request can have a million pairs of scopes to compare.
import ./arguments { Argument }
import ./schema { Schema }
import ./scopes { Scope }

// Most pairs of small scopes are tested just once, so their answers aren't worth remembering.
const few_kinds = 20

// This many answers take a few megabytes. A request that needs more has paid for most of their
// kinds.
const max_remembered = 100_000

// Stands for the kinds of some equal scopes, or for some of those kinds.
pub type KindsId { number: Size }

const no_kinds = KindsId { number: 0 }

pub type Overlaps {
  schema: read Schema,
  sets: List<Frozen<Set<Text>>> = [Frozen.of(Set<Text>())],
  scopes: Map<(Text, List<Text>), KindsId> = Map(),
  // For some kinds, a field and an argument's name, those that give it each default.
  defaults: Map<(KindsId, Text, Text), Map<Text, KindsId>> = Map(),
  remembered: Map<(KindsId, KindsId), Size> = Map(),
}

pub fn Overlaps.new(schema: Schema) -> Overlaps {
  from schema

  Overlaps { schema }
}

pub fn Overlaps.id_of(edit self, scope: Scope) -> KindsId {
  @scopes.get_or_insert_by(
    (scope.base_type, scope.conditions),
    () => number(edit @sets, scope.kinds),
  )
}

// Returns those of the kinds whose field has this argument as its default.
pub fn Overlaps.with_default(edit self, kinds: KindsId, field: Str, argument: Argument) -> KindsId {
  Argument { name, value } = argument
  edit by_default = @defaults.get_or_insert_by((kinds, field, name), () => {
    var holders = Map<Text, Set<Text>>()
    for kind in @sets[kinds.number].value {
      default = @schema.default(kind, field, name) else continue
      holders.get_or_insert_by(default, () => Set<Text>()).add(kind)
    }

    var ids = Map<Text, KindsId>()
    for default, set in take holders { ids[default] = number(edit @sets, Frozen.of(set)) }
    ids
  })

  by_default.get(value) else no_kinds
}

pub fn Overlaps.size_of(self, kinds: KindsId) -> Size { @sets[kinds.number].size }

pub fn Overlaps.count_shared(edit self, first: KindsId, second: KindsId) -> Size {
  if @remembered.size == max_remembered { @remembered.clear() }
  @remembered.get_or_insert_by((first, second), () => {
    left = @sets[first.number]
    right = @sets[second.number]
    if left.size <= right.size { count_in(left, right) } else { count_in(right, left) }
  })
}

// Whether one record could be in both. An interface that nothing implements has no kinds, but still
// overlaps itself.
pub fn Overlaps.test(edit self, first: KindsId, second: KindsId) -> Bool {
  if first == second { return true }
  if min(@size_of(first), @size_of(second)) > few_kinds { return @count_shared(first, second) > 0 }
  @sets[first.number].has_any(@sets[second.number])
}

fn count_in(small: Set<Text>, large: Set<Text>) -> Size { small.count(kind => large.has(kind)) }

fn number(edit sets: List<Frozen<Set<Text>>>, take kinds: Frozen<Set<Text>>) -> KindsId {
  sets.push(kinds)
  KindsId { number: sets.size - 1 }
}
