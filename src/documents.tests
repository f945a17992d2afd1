import ./samples { pets }

fn checked(text: Str) -> CheckedDocument {
  CheckedDocument.check(parse(text), Schema.parse(pets), Map(), [], Map())
}

test "a fragment that includes itself is refused with its chain" {
  expect checked(`fragment A on Pet { ...A }`) fails :cycle(["A", "A"])
  expect checked(`
    { me { ...Start } }
    fragment Start on Person { ...Owner }
    fragment Owner on Person { name pet { ... on Dog { ...Animal } } }
    fragment Animal on Pet { ... { owner { ...Owner } } }
    `) fails :cycle(["Owner", "Animal", "Owner"])
}

test "a cycle is refused even behind an impossible branch" {
  expect checked(`{ me { name } } fragment A on Dog { ... on Cat { ...A } }`) fails :cycle([
    "A", "A",
  ])
}

test "including a fragment by two routes isn't a cycle" {
  expect checked(`
    fragment A on Pet { ...B ...C }
    fragment B on Pet { ...C friend { ...C } }
    fragment C on Pet { name }
    `) succeeds
}

test checked {
  `{ me { nam } }`                   => fails :unknown_field("Person", "nam")
  `{ pet { lives } }`                => fails :unknown_field("Pet", "lives")
  `{ me { ... on Cat { age } } }`    => fails :unknown_field("Cat", "age")
  `{ me { ... on Persn { age } } }`  => fails :unknown_type("Persn")
  `fragment A on Int { __typename }` => fails :unknown_type("Int")
  `{ me }`                           => fails :needs_subfields("Query", "me")
  `{ me { age { years } } }`         => fails :has_no_subfields("Person", "age")
  `{ ...A }`                         => fails :unknown_fragment("A")
  `fragment A on Pet { name } fragment A on Pet { name }` => fails :duplicate_fragment("A")
  `{ me`                             => fails RequestError.syntax(_)
}
