// Leaves out the arguments that spell out their defaults. This is step 1 of plan.stet.
//
// A server fills in the default that a record's own kind gives, which needn't be its interface's.
// So an argument is left out only if all the kinds that are asked agree with the type that its
// field is sent on.
import ../arguments { Argument }
import ../schema { Schema }
import ../scopes { Scope }

pub type Trimmer {
  pub readonly schema: read Schema,
  // For a type, a field and an argument, the kinds that don't share the type's default. An
  // interface can have thousands of kinds, so they aren't gone through at each use.
  exceptions: Map<(Text, Text, Text), Set<Text>> = Map(),
}
  claim every (type_name, field, name), others in @exceptions {
    every kind: Text {
      others.has(kind)
        == (@schema.kinds(type_name).has(kind)
          and @schema.default(kind, field, name) != @schema.default(type_name, field, name))
    }
  }

// Whether an argument such as `size: 64` says just what a type's field would take without it.
spec fn is_default_of(schema: Schema, type_name: Str, field: Str, argument: Argument) -> Bool {
  schema.default(type_name, field, argument.name) == argument.value
}

spec fn is_needless(schema: Schema, scope: Scope, field: Str, argument: Argument) -> Bool {
  is_default_of(schema, scope.type_name(), field, argument)
    and every kind in scope.kinds.value { is_default_of(schema, kind, field, argument) }
}

spec fn has_own_kinds(schema: Schema, scope: Scope) -> Bool {
  schema.kinds(scope.type_name()).has_all(scope.kinds)
}

pub fn Trimmer.new(schema: Schema) -> Trimmer {
  from schema

  Trimmer { schema }
}

// A field's arguments in two parts, each in canonical spelling.
pub data Trimmed { remaining: Text, removed: Text = "" }

// Trims arguments that are in canonical spelling, for a field that's sent in this scope. What's
// removed is given only if the field's types disagree about a default, since no other is put back.
pub fn Trimmer.trim(edit self, scope: Scope, field: Str, take spelled: Text) -> Trimmed {
  claim result.remaining.size <= (old spelled).size

  if spelled.is_empty() or not @may_have_default(scope, field, spelled) {
    return Trimmed { remaining: spelled }
  }

  given = arguments.split(spelled)
  (needed, needless) = @separate(scope, field, given)
  if needless.is_empty() { return Trimmed { remaining: spelled } }

  remaining = arguments.join(needed)
  if not @schema.fields_with_differing_defaults.has(field) { return Trimmed { remaining } }

  Trimmed { remaining, removed: if needed.is_empty() { spelled } else { arguments.join(needless) } }
}

// Returns the arguments that are needed, and those that aren't.
fn Trimmer.separate(
  edit self,
  scope: Scope,
  field: Str,
  given: [Argument],
) -> (List<Argument>, List<Argument>) {
  from given

  claim arguments.joined_size(result.0) <= arguments.joined_size(given)
  claim if has_own_kinds(@schema, scope) {
    result.0 == given.filter(argument => not is_needless(@schema, scope, field, argument))
      and result.1 == given.filter(argument => is_needless(@schema, scope, field, argument))
  }

  // No record is asked with another value than the one that was given. The claim above implies this
  // only if `is_needless` looks at every kind, so this one is worded without it.
  claim if has_own_kinds(@schema, scope) {
    every argument in given {
      result.0.has(argument)
        or every kind in scope.kinds.value { is_default_of(@schema, kind, field, argument) }
    }
  }

  var needed = List<Argument>(), needless = List<Argument>()
  for argument in given {
    if @is_default(scope, field, argument) {
      needless.push(argument)
    } else {
      needed.push(argument)
    }
  }

  (needed, needless)
}

// Most fields' arguments hold none of their defaults, and this tells that without splitting them.
fn Trimmer.may_have_default(self, scope: Scope, field: Str, spelled: Str) -> Bool {
  @schema.find_field(scope.type_name(), field) is some(declared)
    and declared.defaults.any((_, default) => spelled.contains(default))
}

fn Trimmer.is_default(edit self, scope: Scope, field: Str, argument: Argument) -> Bool {
  claim if has_own_kinds(@schema, scope) { result == is_needless(@schema, scope, field, argument) }

  Argument { name, value } = argument
  type_name = scope.type_name()
  default = @schema.default(type_name, field, name) else return false
  if value != default { return false }

  schema = @schema
  edit others = @exceptions.get_or_insert_by((type_name, field, name), () => {
    schema.kinds(type_name).filter(kind => schema.default(kind, field, name) != default)
  })

  not others.has_any(scope.kinds)
}
