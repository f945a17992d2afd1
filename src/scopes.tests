import ./samples { pets }

// Enters nested branches in a field of this type, and returns the conditions that are left.
fn conditions(base_type: Str, branches: Str) -> Text? {
  schema = Schema.parse(pets)
  var scope = Scope.whole(schema, base_type)
  for on in branches.words() { scope = try scope.narrow(schema, on) }
  scope.conditions.join(" ")
}

test "an impossible branch has no scope" {
  expect conditions("Pet", "Person") is none
  expect conditions("Pet", "Dog Named Cat") is none

  // Each two of these have a kind in common, but the three don't.
  expect conditions("Pet", "Worker Found") is none
}

test "a condition that says nothing more is left out" {
  expect conditions("Pet", "Pet Named") == ""
  expect conditions("Pet", "Dog Pet") == "Dog"
  expect conditions("Named", "Pet Worker Horse") == "Horse"
  expect conditions("Found", "Pet") == "Cat"
}

test "conditions stay nested if it takes both to pick out the kinds" {
  expect conditions("Named", "Pet Worker") == "Pet Worker"
  expect conditions("Named", "Pet Worker Pet Worker Pet") == "Worker Pet"
  expect conditions("Pet", "Worker Pet") == "Worker Pet"
}

test "a union keeps a condition that all its members meet, since it has no fields itself" {
  expect conditions("Found", "Named") == "Named"
}
