// Checks a field's arguments against their declaration.
part fitting_rules

import ./arguments { Bindings, Members, Value }
import ./declarations { FieldType, Parameters }
import ./schema { Schema }

// The path is built as a failure passes up, and ends up as in `where.any[1].tag`.
pub data Misfit { path: Text, problem: Problem }
pub type Problem = unknown | missing | unfitting(expected: FieldType)

// Checks a value that holds no variables.
pub fn check_constant(schema: Schema, value: Value, expected: FieldType) fails Misfit {
  claim succeeds == fits(schema, Map(), value, expected)

  check_value(schema, Map(), value, expected)
}

// Checks a field's arguments, or an object's members, as they are with their variables' values put
// in. A variable that isn't among the bindings is taken to be given and to fit.
pub fn check(schema: Schema, bindings: Bindings, given: Members, declared: Parameters)
    fails Misfit {
  claim succeeds == members_fit(schema, bindings, given, declared)

  for name, value in given {
    if arguments.is_left_out(value, bindings) { continue }
    entry = declared.types.get(name) else fail Misfit { path: name, problem: :unknown }
    expected = entry else continue
    check_value(schema, bindings, value, expected) catch misfit { fail misfit.under(name) }
  }

  for name in declared.required {
    is_given = given.get(name) is some(value) and not arguments.is_left_out(value, bindings)
    if not is_given { fail Misfit { path: name, problem: :missing } }
  }
}

// A single item can stand for any depth of lists, so only a list or a null looks at the wrapping.
fn check_value(schema: Schema, bindings: Bindings, value: Value, expected: FieldType) fails Misfit {
  claim succeeds == fits(schema, bindings, value, expected)

  if value is :variable(name) {
    entry = bindings.get(name) else return
    check_constant(schema, entry?.value else :null, expected)
  } else if value is :list(items) and expected.item_type() is some(item_type) {
    for at, item in items {
      check_value(schema, bindings, item, item_type) catch misfit { fail misfit.under("[{at}]") }
    }
  } else if value is :object(given) and schema.leaf(expected.name) is some(:input(members)) {
    check(schema, bindings, given, members) catch misfit { fail misfit.under(".") }
  } else if not is_allowed_whole(schema, value, expected) {
    fail Misfit { path: "", problem: :unfitting(expected) }
  }
}

// Judges a value whose type doesn't describe any items or members that it has.
fn is_allowed_whole(schema: Schema, value: Value, expected: FieldType) -> Bool {
  if value is :null { return not expected.is_non_null() }

  match schema.leaf(expected.name) {
    none => true
    some(:scalar) => is_scalar(expected.name, value)
    some(:enum(values)) => value is :word(word) and values.has(word)
    some(:input(_)) => false
  }
}

fn is_scalar(type_name: Str, value: Value) -> Bool {
  match type_name {
    "Int" => value is :number(written) and written.to_int() is some(n) and i32.of(n) is not none
    "Float" => value is :number(_)
    "String" => value is :string(_)
    "Boolean" => value is :word("true" | "false")
    "ID" => value is :string(_) or (value is :number(written) and is_whole(written))
    else => true
  }
}

fn is_whole(number: Str) -> Bool { number.bytes.all(byte => byte is '-' | '0'..='9') }

fn Misfit.under(self, step: Str) -> Misfit { Misfit { ..self, path: step + @path } }
