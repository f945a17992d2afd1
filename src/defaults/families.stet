// Works out which types any part of a batch could send a field on, for the same records.
//
// Parts that write the same arguments share a fetch only if they leave out the same defaults. A
// request doesn't know its batch, so it goes by all that the other parts could ask. Step 4 of
// plan.stet puts a default back unless they all agree on it.
import ../arguments { Argument }
import ../schema { Schema }
import ../scopes

// A place in the merged query. Its records can have several types, since `friend` may be a `Pet`
// where it's asked of any pet, and a `Dog` where it's asked of dogs.
pub type PlaceId { number: Size }

type Place {
  types: Set<Text>,
  kinds: Frozen<Set<Text>>,
  // By a field and a type that it's sent on.
  families: Map<(Text, Text), Frozen<Family>> = Map(),
}

// One field of the kinds at a place that interfaces link to each other, and of those interfaces.
pub type Family {
  // Each argument's default, if all the types that have the argument agree on one.
  defaults: Map<Text, Text?>,
  // The place of its subfields.
  pub readonly inner: PlaceId,
}

// Whether an argument is the default wherever it could be sent.
pub fn Family.agrees_on(self, argument: Argument) -> Bool {
  @defaults.get(argument.name) is some(some(default)) and argument.value == default
}

pub type Families { schema: read Schema, places: Map<List<Text>, Place> = Map() }

pub fn Families.new(schema: Schema) -> Families {
  from schema

  Families { schema }
}

pub fn Families.place_of(edit self, types: Set<Text>) -> PlaceId {
  key = types.keys().sorted()
  _ = @places.get_or_insert_by(key, () => Place { types, kinds: kinds_of(@schema, key) })
  PlaceId { number: @places.position(key) else panic("it's just been added") }
}

pub fn Families.of(edit self, at: PlaceId, sent_on: Str, field: Str) -> Frozen<Family> {
  place = @places.value_at(at.number)
  if place.known_family(@schema, sent_on, field) is some(family) { return family }

  // Most fields are declared alike by all their types, so any one can stand for the rest.
  is_alike =
    not @schema.fields_with_differing_defaults.has(field) and not @schema.narrowed_fields.has(field)
  types: List<Text> = if is_alike { [sent_on] } else { place.linked_types(@schema, sent_on, field) }
  var defaults = Map<Text, Text?>(), returned = Set<Text>()
  for type_name in types {
    declared = @schema.known_field(type_name, field)
    for name, _ in declared.parameters.types {
      own = declared.defaults.get(name)
      edit agreed = defaults.get_or_insert_by(name, () => own)
      if agreed != own { agreed = none }
    }

    returned.add(declared.returns.name)
  }

  // There may be thousands of kinds, so they're found again through their interfaces.
  family = Frozen.of(Family { defaults, inner: @place_of(returned) })
  for type_name in types {
    if type_name == sent_on or not @schema.is_kind(type_name) {
      @places.value_at(at.number).families[(field, type_name)] = family
    }
  }

  family
}

fn Place.known_family(self, schema: Schema, sent_on: Str, field: Str) -> Frozen<Family>? {
  if @families.get((field, sent_on)) is some(family) { return family }
  if not schema.is_kind(sent_on) { return none }

  for interface in schema.supertypes(sent_on) {
    if @families.get((field, interface)) is some(family) { return family }
  }

  none
}

fn Place.linked_types(self, schema: Schema, first: Str, field: Str) -> List<Text> {
  var linked = Set<Text>(), kind_count = 0, at = 0
  linked.add(first)
  if schema.is_kind(first) { kind_count += 1 }
  while at < linked.size {
    type_name = copy linked.key_at(at)
    at += 1
    if schema.is_kind(type_name) {
      for interface in schema.supertypes(type_name) {
        if not linked.has(interface) and @can_send_on(schema, interface, type_name, field) {
          linked.add(interface)
        }
      }
    } else if kind_count < @kinds.size {
      for kind in schema.kinds(type_name).intersection(@kinds) {
        if linked.add(kind) { kind_count += 1 }
      }
    }
  }

  linked.into_list()
}

// A branch that leaves just one kind is sent on that kind, unless its field has to stay on the
// interface, or the place itself has an interface's type.
fn Place.can_send_on(self, schema: Schema, interface: Str, kind: Str, field: Str) -> Bool {
  if schema.find_field(interface, field) is none { return false }

  schema.stays_on(interface, kind, field)
    or scopes.share_more_than(schema.kinds(interface), @kinds, 1)
    or @types.intersection(schema.supertypes(kind)).any(held => schema.is_subtype(held, interface))
}

fn kinds_of(schema: Schema, types: [Text]) -> Frozen<Set<Text>> {
  if types is [only] { return schema.kinds(only) }

  var kinds = Set<Text>()
  for type_name in types { kinds.add_all(schema.kinds(type_name)) }
  Frozen.of(kinds)
}
