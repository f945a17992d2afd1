// Chooses one field's arguments, where its types disagree about a default. These are steps 4 to 6
// of plan.stet, which gives their order and their reasons.
import ../arguments { Argument }
import ../overlaps { Overlaps }
import ../schema { Schema }
import ../scopes { Scope }
import ../wants { Want }
import ./families { Family }
import ./namesakes { Namesakes }

// The arguments to send to some of a want's records. They may be long, and there may be thousands
// of pieces, so they're only borrowed until each piece is counted.
pub type Piece { pub readonly scope: Scope, given: List<Argument> }

pub fn Piece.arguments(self) -> Text { arguments.join(@given.sorted_by(argument => argument.name)) }

fn Piece.has(self, name: Str) -> Bool { @given.any(argument => argument.name == name) }

// Returns a want's arguments, with the trimmed ones that have to be sent after all.
pub fn restore(want: Want, take scope: Scope, family: Family, namesakes: read Namesakes?) -> Piece {
  from want

  var given = arguments.split(want.call.arguments)
  for argument in arguments.split(want.trimmed) {
    if is_sent_anyway(argument, family, namesakes) { given.push(argument) }
  }

  Piece { scope, given }
}

// Whether to send an argument that its own field could leave out.
fn is_sent_anyway(argument: Argument, family: Family, namesakes: read Namesakes?) -> Bool {
  if namesakes is some(others) and not others.common.has(argument) {
    return others.needed.has(argument)
  }

  not family.agrees_on(argument)
}

// What a field's namesakes have to send, and some of its own kinds take as their default.
pub type Additions { all: Set<Argument> = Set(), pub readonly suit_all_kinds: Bool = true }

pub fn find_additions(
  edit overlaps: Overlaps,
  field: Str,
  whole: Piece,
  namesakes: Namesakes,
) -> Additions {
  from namesakes

  kinds = overlaps.id_of(whole.scope)
  var additions = Additions {}
  for argument in namesakes.needed {
    if whole.has(argument.name) { continue }

    holders = overlaps.size_of(overlaps.with_default(kinds, field, argument))
    if holders > 0 { additions.all.add(argument) }
    if 0 < holders < whole.scope.kinds.size { additions.suit_all_kinds = false }
  }

  additions
}

pub fn Piece.plus(take self, take additions: Additions) -> Piece {
  Piece { scope: @scope, given: @given + additions.all.keys() }
}

// Returns a piece for each kind, with just the additions that are that kind's defaults.
pub fn split_by_kind(
  schema: Schema,
  field: Str,
  take whole: Piece,
  additions: Additions,
  namesakes: Namesakes,
) -> List<Piece> {
  from schema, whole

  whole.scope.kinds.map(kind => {
    scope = scope_for(schema, kind, field, whole, namesakes)
    declared = schema.known_field(scope.type_name(), field).parameters
    added = schema.known_field(kind, field).defaults
      .map((name, value) => Argument { name, value })
      .filter(argument => declared.types.has(argument.name) and additions.all.has(argument))
    Piece { scope, given: whole.given + added }
  })
}

// A field is sent on the kind itself, unless it lacks an argument that the kind requires, or has to
// keep its type to match a namesake that isn't.
fn scope_for(schema: Schema, kind: Str, field: Str, whole: Piece, namesakes: Namesakes) -> Scope {
  scope = whole.scope
  narrowed = scope.narrow(schema, kind) else panic("a scope's own kinds are possible in it")
  declared = schema.known_field(kind, field)
  keeps_type = declared.returns == schema.known_field(scope.type_name(), field).returns
  has_required = declared.parameters.required.all(name => whole.has(name))
  if has_required and (keeps_type or namesakes.is_by_kind) {
    narrowed
  } else {
    narrowed.seen_as(scope.type_name())
  }
}
