// Chooses the arguments to send for the fields whose types disagree about a default.
//
// Expanding leaves out every default that it can, one mention at a time. But some of those go back
// in, since parts that write the same arguments have to share a fetch, and so do a record's fields
// that share a name.
import ./arguments
import ./families { Family }
import ./overlaps { Overlaps }
import ./schema { Schema }
import ./scopes { Scope }
import ./wants { Want }

// Fields that become one in the view though they're spelled differently, by their positions.
pub type NamesakeIndex {
  by_position: Map<Size, Frozen<Namesakes>> = Map(),
  pub readonly has_any_by_kind: Bool = false,
}

type Namesakes {
  // The arguments, such as `size: 64`, that any of them has to send.
  needed: Set<Text>,
  // Those that all of them spell out, and could leave out.
  common: Set<Text>,
  // One of their types lacks an argument that's needed, so they're all sent on each kind itself.
  is_by_kind: Bool,
}

pub fn NamesakeIndex.new() -> NamesakeIndex { NamesakeIndex {} }

pub fn NamesakeIndex.is_empty(self) -> Bool { @by_position.is_empty() }

pub fn NamesakeIndex.add(edit self, members: [read Want], schema: Schema) {
  var needed = Set<Text>(), names = Set<Text>(), common = Set.of(members[0].trimmed)
  for want in members {
    for argument in arguments.split(want.call.arguments) {
      needed.add(argument)
      names.add(arguments.name_of(argument))
    }

    common.retain(argument => want.trimmed.has(argument))
  }

  is_by_kind = members.any(want => {
    declared = schema.known_field(want.scope.type_name(), want.call.field).parameters
    names.any(name => not declared.types.has(name))
  })

  if is_by_kind { @has_any_by_kind = true }
  namesakes = Frozen.of(Namesakes { needed, common, is_by_kind })
  for want in members { @by_position[want.position] = namesakes }
}

pub type Chooser { schema: read Schema, index: read NamesakeIndex, overlaps: Overlaps }

// The arguments to send to some of a want's records. The request's own may be long, so thousands of
// pieces share them until each is counted.
pub type Piece { pub readonly scope: Scope, own: Frozen<List<Text>>, added: List<Text> = [] }

pub fn Piece.arguments(self) -> Text {
  var all = List<Str>()
  for argument in @own.value { all.push(argument) }
  for argument in @added { all.push(argument) }
  arguments.join(all.sorted_by(argument => arguments.name_of(argument)))
}

pub fn Chooser.new(schema: Schema, index: NamesakeIndex) -> Chooser {
  from schema, index

  Chooser { schema, index, overlaps: Overlaps(schema) }
}

// A want has one piece, unless its kinds need different arguments.
pub fn Chooser.pieces_of(edit self, want: Want, scope: Scope, family: Family) -> List<Piece> {
  namesakes = @index.by_position.get(want.position)
  var own = arguments.split(want.call.arguments).map(argument => copy argument)
  for argument in want.trimmed {
    if is_sent_anyway(argument, family, namesakes) { own.push(argument) }
  }

  whole = Piece { scope, own: Frozen.of(own) }
  if namesakes is some(others) { @evened(want.call.field, whole, others) } else { [whole] }
}

// Adds what a namesake has to send, for each kind that would take it as its default.
fn Chooser.evened(edit self, field: Str, whole: Piece, namesakes: Namesakes) -> List<Piece> {
  scope = whole.scope
  kinds = @overlaps.id_of(scope)
  names = whole.own.map(argument => arguments.name_of(argument))
  var wanted = Set<Text>(), is_uniform = not namesakes.is_by_kind
  for argument in namesakes.needed {
    if names.has(arguments.name_of(argument)) { continue }

    holders = @overlaps.size_of(@overlaps.with_default(kinds, field, argument))
    if holders > 0 { wanted.add(argument) }
    if 0 < holders < scope.kinds.size { is_uniform = false }
  }

  if is_uniform { return [Piece { ..whole, added: wanted.keys() }] }

  scope.kinds.map(kind => {
    narrowed = @scope_for(kind, scope, field, names, namesakes)
    declared = @schema.known_field(narrowed.type_name(), field).parameters
    added = @schema.known_field(kind, field).defaults
      .filter((name, _) => declared.types.has(name))
      .map((name, value) => "{name}: {value}")
      .filter(argument => wanted.has(argument))
    Piece { scope: narrowed, own: whole.own, added }
  })
}

// A field is sent on the kind itself, unless it lacks an argument that the kind requires, or has to
// keep its type to match a namesake that isn't. `names` are those of its arguments.
fn Chooser.scope_for(
  self,
  kind: Str,
  scope: Scope,
  field: Str,
  names: [Str],
  namesakes: Namesakes,
) -> Scope {
  narrowed = scope.narrow(@schema, kind) else panic("a scope's own kinds are possible in it")
  declared = @schema.known_field(kind, field)
  keeps_type = declared.returns == @schema.known_field(scope.type_name(), field).returns
  has_required = declared.parameters.required.all(name => names.has(name))
  if has_required and (keeps_type or namesakes.is_by_kind) {
    narrowed
  } else {
    narrowed.seen_as(scope.type_name())
  }
}

// Whether to send an argument that its own field could leave out.
fn is_sent_anyway(argument: Str, family: Family, namesakes: read Frozen<Namesakes>?) -> Bool {
  if namesakes is some(others) and not others.common.has(argument) {
    return others.needed.has(argument)
  }

  not family.agrees_on(argument)
}
