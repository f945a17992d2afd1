fn text_field(field: Str, arguments: Str = "") -> Signature {
  text = FieldType { name: "String", wrapping: "_" }
  Signature { call: Call { field, arguments }, shape: :leaf(text) }
}

test "a made-up key steps around real names, whichever comes first" {
  var assigned = Keys {}
  expect assigned.assign(text_field("photo_2")) == "photo_2"
  expect assigned.assign(text_field("photo", "(size: 1)")) == "photo"
  expect assigned.assign(text_field("photo", "(size: 2)")) == "photo_3"
  expect assigned.assign(text_field("photo_3")) == "photo_3_2"
  expect assigned.assign(text_field("photo", "(size: 2)")) == "photo_3"
}
