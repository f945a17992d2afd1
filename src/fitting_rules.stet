// Says which arguments the schema allows, in README.md's terms.
part of fitting

pub spec fn members_fit(schema: Schema, given: Members, declared: Parameters) -> Bool {
  (every name in declared.required { given.has(name) }) and every name, value in given {
    declared.types.get(name) is some(entry)
      and if entry is some(expected) { fits(schema, value, expected) }
  }
}

spec fn fits(schema: Schema, value: Value, expected: FieldType) -> Bool {
  if value is :null { return not expected.is_non_null() }
  if value is :list(items) and expected.item_type() is some(item_type) {
    return every item in items { fits(schema, item, item_type) }
  }

  // Anything else is one item, whatever lists are around its type.
  match schema.leaf(expected.name) {
    none => true
    some(:enum(values)) => value is :word(word) and values.has(word)
    some(:input(members)) => value is :object(given) and members_fit(schema, given, members)
    some(:scalar) => expected.name is not "Int" | "Float" | "String" | "Boolean" | "ID"
      or fits_built_in(value, expected.name)
  }
}

spec fn fits_built_in(value: Value, name: Str) -> Bool {
  match value {
    :string(_) => name == "String" or name == "ID"
    :word(word) => name == "Boolean" and (word == "true" or word == "false")
    :number(written) => name == "Float"
      or (name == "ID" and every byte in written.bytes { byte == '-' or byte.is_digit() })
      or (name == "Int" and written.to_int() is some(n) and -2147483648 <= n <= 2147483647)
    :null | :list(_) | :object(_) => false
  }
}
