// Gathers the *namesakes* in a request. Those are fields that become one in the view, though
// they're spelled differently. This is step 3 of plan.stet.
import graph { UnionFind }
import ../arguments { Argument }
import ../schema { Schema }
import ../wants { Want }

pub data Namesakes {
  // The arguments that any of them has to send.
  needed: Set<Argument>,
  // Those that were trimmed from all of them.
  common: Set<Argument>,
  // One of their types lacks an argument that's needed, so they're all sent on each kind itself.
  is_by_kind: Bool,
}

pub type NamesakeIndex { all: List<Namesakes> = [], by_position: Map<Size, Size> = Map() }

// `met` says which of the wants become one, directly or through others.
pub fn NamesakeIndex.new(
  take numbered: List<read Want>,
  take met: UnionFind,
  schema: Schema,
) -> NamesakeIndex {
  from numbered

  var by_root = Map<Size, List<read Want>>(), index = NamesakeIndex {}
  for number, want in numbered { by_root.get_or_insert(met.find(number), []).push(want) }
  for _, members in take by_root {
    if members.all(want => want.is_like(members[0])) { continue }

    for want in members { index.by_position[want.position] = index.all.size }
    index.all.push(gather(members, schema))
  }

  index
}

pub fn NamesakeIndex.is_empty(self) -> Bool { @all.is_empty() }

pub fn NamesakeIndex.has_any_by_kind(self) -> Bool { @all.any(namesakes => namesakes.is_by_kind) }

pub fn NamesakeIndex.of(self, want: Want) -> read Namesakes? {
  from self

  @all[try @by_position.get(want.position)]
}

fn gather(take members: List<read Want>, schema: Schema) -> Namesakes {
  from members

  var needed = Set<Argument>(), names = Set<Str>()
  var common = Set.of(arguments.split(members[0].trimmed))
  for want in members {
    for argument in arguments.split(want.call.arguments) {
      needed.add(argument)
      names.add(argument.name)
    }

    if not common.is_empty() {
      trimmed = arguments.split(want.trimmed)
      common.retain(argument => trimmed.has(argument))
    }
  }

  is_by_kind = members.any(want => {
    declared = schema.known_field(want.scope.type_name(), want.call.field).parameters
    names.any(name => not declared.types.has(name))
  })

  Namesakes { needed, common, is_by_kind }
}
