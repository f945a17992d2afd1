// Says which arguments the schema allows, in NOTES.md's terms.
part of fitting

pub spec fn members_fit(
  schema: Schema,
  bindings: Bindings,
  given: Members,
  declared: Parameters,
) -> Bool {
  decreases (bindings.size, members_count(given), 1)

  (every name in declared.required {
    given.get(name) is some(value) and has_value(bindings, value)
  })
    and every name, value in given {
      declared.types.get(name) is some(entry)
        and if has_value(bindings, value) and entry is some(expected) {
          fits(schema, bindings, value, expected)
        }
    }
}

// A variable that isn't among the bindings is taken to be given and to fit.
spec fn has_value(bindings: Bindings, value: Value) -> Bool {
  if value is :variable(name) and bindings.has(name) { bindings[name] is not none } else { true }
}

pub spec fn fits(schema: Schema, bindings: Bindings, value: Value, expected: FieldType) -> Bool {
  decreases (bindings.size, value_count(value), 0)

  if value is :variable(name) { return variable_fits(schema, bindings, name, expected) }
  if value is :null { return not expected.is_non_null() }
  if value is :list(items) and expected.item_type() is some(item_type) {
    return every item in items { fits(schema, bindings, item, item_type) }
  }

  // Anything else is one item, whatever lists are around its type.
  match schema.leaf(expected.name) {
    none => true
    some(:enum(values)) => value is :word(word) and values.has(word)
    some(:input(members)) =>
      value is :object(given) and members_fit(schema, bindings, given, members)
    some(:scalar) => expected.name is not "Int" | "Float" | "String" | "Boolean" | "ID"
      or fits_built_in(value, expected.name)
  }
}

spec fn variable_fits(schema: Schema, bindings: Bindings, name: Str, expected: FieldType) -> Bool {
  decreases (bindings.size, 0, 0)

  match bindings.get(name) {
    none => true
    some(some(binding)) => fits(schema, Map(), binding.value, expected)
    // It's a list's item, which becomes null.
    some(none) => not expected.is_non_null()
  }
}

spec fn fits_built_in(value: Value, name: Str) -> Bool {
  match value {
    :string(_) => name == "String" or name == "ID"
    :word(word) => name == "Boolean" and (word == "true" or word == "false")
    :number(written) => name == "Float"
      or (name == "ID" and every byte in written.bytes { byte == '-' or byte.is_digit() })
      or (name == "Int" and written.to_int() is some(n) and -2147483648 <= n <= 2147483647)
    :null | :list(_) | :object(_) | :variable(_) => false
  }
}

// These show that the rules come to an end, since a variable's value is judged without bindings.
spec fn value_count(value: Value) -> Int {
  claim result >= 1

  match value {
    :list(items) => 1 + items.sum(item => value_count(item))
    :object(members) => 1 + members_count(members)
    :null | :word(_) | :number(_) | :string(_) | :variable(_) => 1
  }
}

spec fn members_count(members: Members) -> Int {
  claim result >= 0 and every _, member in members { value_count(member) <= result }

  var total = 0
  for _, member in members { total += value_count(member) }
  total
}
