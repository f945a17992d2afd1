// Knows which fields each type of record has, and which kinds of record each type stands for.
import scan
import ./declarations { Category, Declaration, DeclaredField, FieldType, Leaf }
import ./tokens { max_nesting }

// The field that every record has, whose value is the record's kind.
pub const kind_field = "__typename"
pub const kind_type = FieldType { name: "String", wrapping: "_!" }
const kind_declaration = DeclaredField { returns: kind_type }

const built_in_leaves = ["Int", "Float", "String", "Boolean", "ID"]

pub type SchemaError =
  | syntax(scan.ParseError)
  | too_deep
  | declared_twice(name: Text)
  | undeclared(name: Text, needed_as: Text)
  | breaks_interface(type_name: Text, interface: Text, lacks: Text)

pub SchemaError is Shown {
  fn text(self) -> Text {
    match self {
      :syntax(error) => "{error}"
      :too_deep => "the schema is nested more than {max_nesting} levels deep"
      :declared_twice(name) => "`{name}` is declared twice"
      :undeclared(name, needed_as) => "`{name}` isn't declared as {needed_as}"
      :breaks_interface(type_name, interface, lacks) =>
        "`{type_name}` implements `{interface}`, but doesn't match its `{lacks}`"
    }
  }
}

type NamedType {
  category: Category,
  fields: Map<Text, DeclaredField> = Map(),
  // The interfaces that it implements and the unions that it belongs to.
  supertypes: Set<Text> = Set(),
  kinds: Frozen<Set<Text>> = Frozen.of(Set<Text>()),
  leaf: Leaf? = none,
}

pub type Schema {
  pub readonly root: Text,
  types: Map<Text, NamedType>,
  // The names of the fields to which some type gives another default than an interface that has
  // that argument.
  pub readonly fields_with_differing_defaults: Set<Text> = Set(),
  // And of those to which some type gives a narrower type.
  pub readonly narrowed_fields: Set<Text> = Set(),
}

pub fn Schema.parse(text: Str) -> Schema fails SchemaError {
  all = declarations.parse(text) catch error {
    match error {
      scan.ParseError(cause) => fail :syntax(cause)
      TooDeep(_) => fail :too_deep
    }
  }

  var schema = Schema { root: all.root, types: Map() }
  for declared in all.types {
    if declared.is_extension { continue }
    if schema.types.has(declared.name) { fail :declared_twice(declared.name) }
    schema.types[declared.name] = NamedType { category: declared.category, leaf: declared.leaf }
  }

  for name in built_in_leaves {
    _ = schema.types.get_or_insert(name, NamedType { category: :leaf, leaf: :scalar })
  }

  // Each set is frozen once it's complete, since in JavaScript every change would copy it.
  var kinds = Map<Text, Set<Text>>()
  for declared in all.types { schema.fill_in(declared, edit kinds) }
  for name, members in take kinds { schema.named(name).kinds = Frozen.of(members) }
  for name, named in schema.types {
    for supertype in named.supertypes { schema.check_implements(name, supertype) }
  }

  (schema.fields_with_differing_defaults, schema.narrowed_fields) = schema.find_differences()
  schema.need(schema.root, :kind)
  schema
}

pub fn Schema.is_record(self, type_name: Str) -> Bool {
  @types.get(type_name) is some(named) and named.category != :leaf
}

pub fn Schema.is_kind(self, type_name: Str) -> Bool { @named(type_name).category == :kind }

// Returns the interfaces that a type implements, and the unions that it belongs to.
pub fn Schema.supertypes(self, type_name: Str) -> read Set<Text> {
  from self

  @named(type_name).supertypes
}

// A type is a subtype of itself. A subtype has all the fields of its supertypes.
pub fn Schema.is_subtype(self, type_name: Str, supertype: Str) -> Bool {
  type_name == supertype or @named(type_name).supertypes.has(supertype)
}

// Returns the kinds that a record of this type can have.
pub fn Schema.kinds(self, type_name: Str) -> Frozen<Set<Text>> { @named(type_name).kinds }

// Returns none if the type or its field doesn't exist.
pub fn Schema.find_field(self, type_name: Str, field: Str) -> read DeclaredField? {
  from self

  if field == kind_field { return kind_declaration }
  (try @types.get(type_name)).fields.get(field)
}

// This is for a field of a checked document, which is known to exist, in subtypes too.
pub fn Schema.known_field(self, type_name: Str, field: Str) -> read DeclaredField {
  from self

  @find_field(type_name, field) else panic("a checked document's fields exist")
}

// Returns the canonical spelling of an argument's default, if this type gives it one.
pub fn Schema.default(self, type_name: Str, field: Str, argument: Str) -> Str? {
  from self

  try (try @find_field(type_name, field)).defaults.get(argument)
}

// Whether a subtype's field requires an argument that its supertype's doesn't. GraphQL allows that
// if only the supertype gives it a default.
pub fn Schema.requires_more(self, subtype: Str, supertype: Str, field: Str) -> Bool {
  if field == kind_field { return false }

  wide = @named(supertype).fields[field].parameters
  not wide.required.has_all(@named(subtype).fields[field].parameters.required)
}

// Whether a field that's written on a supertype has to be sent on it, since a server would notice
// the difference. It won't put a `Pet` and a `Pet!` under one key, so one record could come back in
// two halves.
pub fn Schema.stays_on(self, supertype: Str, subtype: Str, field: Str) -> Bool {
  written = @known_field(supertype, field).returns
  @requires_more(subtype, supertype, field)
    or (@is_record(written.name)
      and @known_field(subtype, field).returns.wrapping != written.wrapping)
}

// Returns none for a record, or for a name that isn't declared.
pub fn Schema.leaf(self, type_name: Str) -> read Leaf? {
  from self

  (try @types.get(type_name)).leaf
}

fn Schema.named(self, type_name: Str) -> edit NamedType {
  from self

  @types.get(type_name) else panic("a type's name is checked before it's looked up")
}

// `kinds` gathers the kinds that each type stands for.
fn Schema.fill_in(edit self, declared: Declaration, edit kinds: Map<Text, Set<Text>>)
    fails SchemaError {
  name = declared.name
  @need(name, declared.category)
  if declared.category == :kind { kinds.get_or_insert(name, Set()).add(name) }
  if declared.is_extension
      and declared.leaf is some(more)
      and edit @named(name).leaf is some(leaf) {
    extend_leaf(edit leaf, more)
  }

  for interface in declared.interfaces {
    @need(interface, :interface)
    @named(name).supertypes.add(interface)
    if declared.category == :kind { kinds.get_or_insert(interface, Set()).add(name) }
  }

  for member in declared.members {
    @need(member, :kind)
    @named(member).supertypes.add(name)
    kinds.get_or_insert(name, Set()).add(member)
  }

  for (field, details) in declared.fields {
    if not @types.has(details.returns.name) { fail :undeclared(details.returns.name, "a type") }
    if @find_field(name, field) is not none { fail :declared_twice("{name}.{field}") }
    @named(name).fields[field] = details
  }
}

// An extension of another sort, such as `extend enum` of an input type, adds nothing.
fn extend_leaf(edit leaf: Leaf, more: Leaf) {
  match more {
    :scalar => {}
    :enum(added) => if edit leaf is :enum(values) { values.add_all(added) }
    :input(added) => if edit leaf is :input(members) {
      for name, expected in added.types { members.types[name] = expected }
      members.required.add_all(added.required)
    }
  }
}

fn Schema.need(self, name: Str, category: Category) fails SchemaError {
  if @types.get(name)?.category != category { fail :undeclared(name, describe(category)) }
}

table describe(category: Category) -> Str {
  :kind      => "an object type"
  :interface => "an interface"
  :union     => "a union"
  :leaf      => "a scalar, an enum or an input"
}

// Expanding relies on this, when it asks a subtype for a field that was written on its supertype.
fn Schema.check_implements(self, name: Str, supertype: Str) fails SchemaError {
  promised = @named(supertype)
  for inherited in promised.supertypes {
    if not @is_subtype(name, inherited) { fail :breaks_interface(name, supertype, inherited) }
  }

  for field, wide in promised.fields {
    matches = @find_field(name, field) is some(narrow)
      and @is_subtype(narrow.returns.name, wide.returns.name)
      and narrow.returns.list_depth() == wide.returns.list_depth()
    if not matches { fail :breaks_interface(name, supertype, field) }
  }
}

// Returns the fields with differing defaults, and the narrowed ones.
fn Schema.find_differences(self) -> (Set<Text>, Set<Text>) {
  var differing = Set<Text>(), narrowed = Set<Text>()
  for _, named in @types {
    for supertype in named.supertypes {
      for field, wide in @named(supertype).fields {
        narrow = named.fields[field]
        if wide.parameters.types.any(
          (name, _) => narrow.defaults.get(name) != wide.defaults.get(name)
        ) {
          differing.add(field)
        }

        if narrow.returns.name != wide.returns.name { narrowed.add(field) }
      }
    }
  }

  (differing, narrowed)
}
