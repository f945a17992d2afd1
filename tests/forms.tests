// Fields whose types disagree about a default, so that two spellings may or may not be one value.
import fieldmerge { Batch, Catalog, RequestError }
import json

fn pets() -> Catalog {
  Catalog(`
    type Query { pet: Pet, pets: [Pet], dog: Dog }
    interface Pet { name: String, photo(size: Int = 64): String }
    type Dog implements Pet { name: String, photo(size: Int = 64): String }
    type Cat implements Pet { name: String, photo(size: Int = 128): String }
    `)
}

// Returns the merged query, and then each part's view of the answer.
fn exchange(texts: [Str], answer: Str, catalog: Catalog = pets()) -> List<Text> {
  var batch = Batch()
  readers = texts.map(text => batch.add(catalog.request(text)))
  tree = json.parse(answer).tree()
  [batch.query()] + readers.map(reader => reader.view(tree).json())
}

const pet_line = `pet { photo(size: 64) ... on Dog { photo(size: 64) } }`
const pets_line = `pets { ... on Dog { photo photo(size: 64) } ... on Cat { photo(size: 64) } }`

test "two fields that are each accepted alone are accepted together" {
  pet = (pet_line, `pet { __typename photo(size: 64) }`, `"pet":{"photo":"a"}`)
  all = (
    pets_line,
    `pets { __typename ... on Dog { photo } ... on Cat { photo_2: photo(size: 64) } }`,
    `"pets":[{"photo":"b"},{"photo":"c"}]`,
  )

  answer = `
    {
      "pet": {"__typename": "Dog", "photo": "a"},
      "pets": [{"__typename": "Dog", "photo": "b"}, {"__typename": "Cat", "photo_2": "c"}]
    }
    `

  (first, second) = each((pet, all), (all, pet))
  expect exchange(["\{ {first.0} {second.0} }"], answer)
    == ["\{ {first.1} {second.1} }", "\{{first.2},{second.2}}"]
}

test "the clash that's reported is the real one" {
  expect pets().request("\{ {pets_line} dog \{ x: name x: photo } }") fails RequestError(error)
    and "{error}" == "`dog.x` names both `name` and `photo`, so one needs another alias"
  expect pets().request(`{ pet { photo photo(size: 64) } }`) fails :clash(
    "pet.photo",
    "photo",
    "photo(size: 64)",
  )
}
