// Checks a field's arguments against their declaration.
part fitting_rules

import ./arguments { Bindings, Members, Value }
import ./declarations { FieldType, Leaf, Parameters }
import ./schema { Schema }

// The path is built as a failure passes up, and ends up as in `where.any[1].tag`.
pub data Misfit { path: Text, problem: Problem }
pub type Problem = unknown | missing | unfitting(expected: FieldType)

const no_bindings: Bindings = Map()

// Checks values as they are with their variables' values put in. A variable that isn't among the
// bindings is taken to be given and to fit.
pub type Fitter {
  pub readonly schema: read Schema,
  pub readonly bindings: read Bindings,
  // Each variable with the types that it's known to fit, so that a large value isn't gone through
  // at each of its uses.
  passed: Set<(Text, FieldType)> = Set(),
}
  claim every (name, expected) in @passed { variable_fits(@schema, @bindings, name, expected) }

pub fn Fitter.new(schema: Schema, bindings: Bindings) -> Fitter {
  from schema, bindings

  Fitter { schema, bindings }
}

// Checks a value that holds no variables.
pub fn check_constant(schema: Schema, value: Value, expected: FieldType) fails Misfit {
  claim succeeds == fits(schema, Map(), value, expected)

  var fitter = Fitter(schema, no_bindings)
  fitter.check_value(value, Slot.whole(schema, expected))
}

// Checks a field's arguments, or an object's members.
pub fn Fitter.check(edit self, given: Members, declared: Parameters) fails Misfit {
  claim succeeds == members_fit(@schema, @bindings, given, declared)

  // allow(may-not-terminate): It goes down a value, and then at most down one variable's.
  for name, value in given {
    entry = declared.types.get(name) else fail Misfit { path: name, problem: :unknown }
    if arguments.is_unset(value, @bindings) { continue }
    expected = entry else continue
    @check_value(value, Slot.whole(@schema, expected)) catch misfit { fail misfit.under(name) }
  }

  for name in declared.required {
    is_given = given.get(name) is some(value) and not arguments.is_unset(value, @bindings)
    if not is_given { fail Misfit { path: name, problem: :missing } }
  }
}

// The type that's expected of a value or an item. A variable's type can have a name of any length,
// so that's borrowed, and is looked up just once for all the items.
type Slot { name: Str, wrapping: Str, leaf: read Leaf? }

fn Slot.whole(schema: Schema, expected: FieldType) -> Slot {
  from schema, expected

  Slot { name: expected.name, wrapping: expected.wrapping, leaf: schema.leaf(expected.name) }
}

fn Slot.expected(self) -> FieldType { FieldType { name: @name, wrapping: @wrapping } }

// A single item can stand for any depth of lists, so only a list or a null looks at the wrapping.
fn Fitter.check_value(edit self, value: Value, slot: Slot) fails Misfit {
  proved require identical(slot.leaf, @schema.leaf(slot.name))
  claim succeeds == fits(@schema, @bindings, value, slot.expected())

  if value is :variable(name) {
    @check_variable(name, slot.expected())
  } else if value is :list(items) and declarations.item_wrapping(slot.wrapping) is some(wrapping) {
    for at, item in items {
      @check_value(item, Slot { ..slot, wrapping }) catch misfit { fail misfit.under("[{at}]") }
    }
  } else if value is :object(given) and slot.leaf is some(:input(members)) {
    @check(given, members) catch misfit { fail misfit.under(".") }
  } else if not is_allowed_whole(value, slot) {
    fail Misfit { path: "", problem: :unfitting(slot.expected()) }
  }
}

fn Fitter.check_variable(edit self, name: Str, expected: FieldType) fails Misfit {
  claim succeeds == variable_fits(@schema, @bindings, name, expected)

  entry = @bindings.get(name) else return
  binding = entry else return check_constant(@schema, :null, expected)
  if @passed.has((name, expected)) { return }
  check_constant(@schema, binding.value, expected)
  @passed.add((name, expected))
}

// Judges a value whose type doesn't describe any items or members that it has.
fn is_allowed_whole(value: Value, slot: Slot) -> Bool {
  if value is :null { return not slot.wrapping.ends_with("!") }

  match slot.leaf {
    none => true
    some(:scalar) => is_scalar(slot.name, value)
    some(:enum(values)) => value is :word(word) and values.has(word)
    some(:input(_)) => false
  }
}

fn is_scalar(type_name: Str, value: Value) -> Bool {
  match type_name {
    "Int" => value is :number(written) and written.to_int() is some(n) and i32.of(n) is not none
    "Float" => value is :number(_)
    "String" => value is :string(_)
    "Boolean" => value is :word("true" | "false")
    "ID" => value is :string(_) or (value is :number(written) and is_whole(written))
    else => true
  }
}

fn is_whole(number: Str) -> Bool { number.bytes.all(byte => byte is '-' | '0'..='9') }

fn Misfit.under(self, step: Str) -> Misfit { Misfit { ..self, path: step + @path } }
