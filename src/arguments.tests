fn canonical(text: Str) -> Text {
  var input = scan.new(text)
  spelling = spell(parse(edit input)).joined()
  input.expect_end()
  spelling
}

test "each sort of value is read as what it is" {
  var input = scan.new(`[null nullable true -1.50 "null" {a: []}]`)
  expect parse_value(edit input) == :list([
    :null,
    :word("nullable"),
    :word("true"),
    :number("-1.50"),
    :string("null"),
    :object(Members.of_pairs([("a", :list([]))])),
  ])
}

test "spacing, comments and the order of names don't matter" {
  expect canonical("( b:2,,, # why\r a : RED )") == "(a: RED, b: 2)"
  expect canonical(`(by: {z: [1 2], a: {y: null x: true}})`)
    == `(by: {a: {x: true, y: null}, z: [1, 2]})`
  expect canonical("()") == "" and canonical("") == ""
}

test "a string is compared by what it stands for" {
  spelling = each(`"é😀/"`, `"\u00e9\ud83d\ude00\/"`, `"\u{E9}\u{1F600}/"`, `"""é😀/"""`)
  expect canonical("(a: {spelling})") == `(a: "é😀/")`
}

test "a block string loses its margin, and has only one escape" {
  quote = `"""`
  expect canonical("(a: {quote}\n    one\r\n\n      two\\n \\{quote}\n  {quote})")
    == `(a: "one\n\n  two\\n \"\"\"")`
  expect canonical("(a: {quote} one\n  two{quote})") == `(a: " one\ntwo")`
  expect canonical("(a: {quote} \n {quote})") == `(a: "")`
}

test "a block string's margin may have tabs, and its lines may end in any way" {
  quote = `"""`
  end = each("\n", "\r", "\r\n")
  expect canonical("(a: {quote}{end}\t one{end} \t\ttwo{end}\t{quote})") == `(a: "one\n\ttwo")`
}

test "values that a server could tell apart stay apart" {
  values = [
    "1",
    "1.0",
    "1.00",
    `"1"`,
    "[1]",
    "[1, 2]",
    "[2, 1]",
    "[12]",
    `["1, 2"]`,
    "A",
    `"A"`,
    `"a"`,
    "null",
    `"null"`,
    "[]",
    `{}`,
    `{a: null}`,
    "9007199254740992",
    "9007199254740993",
  ]
  for value in values { expect canonical("(a: {value})") == "(a: {value})" }
}

test "any text that json.quote wrote is one argument, and is unchanged" (text: Text) {
  written = "(a: {json.quote(text)})"
  expect canonical(written) == written
}

test "any text is the same when it's written as code points" (text: Text) {
  escapes = text.char_list().map(char => "\\u\{{Int(char).hex(1)}}").join("")
  expect canonical("(a: \"{escapes}\")") == "(a: {json.quote(text)})"
}

test "spelled arguments are taken apart, and put together again" {
  value = each("1", `[1, [2, {a: 3, b: []}], 4]`, `"é, b: 2)"`, `"\\"`, `["]", "\", {"]`)
  spelled = canonical("(c: {value}, b: null, a: {value})")
  expect split(spelled) == [
    Argument { name: "a", value },
    Argument { name: "b", value: "null" },
    Argument { name: "c", value },
  ]
  expect join(split(spelled)) == spelled
}

expect split("").is_empty() and join([]) == ""

test "no text in a string moves the place where its argument ends" (first: Text, second: Text) {
  (a, b) = (json.quote(first), "[{json.quote(second)}]")
  expect split(canonical("(a: {a} b: {b})"))
    == [Argument { name: "a", value: a }, Argument { name: "b", value: b }]
}

test "bad arguments are refused" {
  (text, message) = each(
    ("(a: 1, a: 1)", "`a` is given twice"),
    ("(a: 01)", "this number isn't valid"),
    ("(a: [1x])", "this number isn't valid"),
    ("(a: $id)", "variables aren't supported"),
    ("(a: )", "expected a value"),
    ("(a 1)", "expected `:`"),
    ("(a: 1", "expected a name"),
    (`(a: "x)`, "this string isn't closed"),
    (`(a: """x")`, "this string isn't closed"),
    (`(a: "\q")`, "this escape isn't valid"),
    (`(a: "\ud83d")`, "this escape isn't valid"),
    (`(a: "\u{110000}")`, "this escape isn't valid"),
  )

  expect (canonical(text) catch scan.ParseError(e) { e.message }) == message
}

expect canonical("(a: " + "[".repeat(100_000)) fails TooDeep {}
