// Reads arguments, and gives them one canonical spelling, so that equal arguments are equal texts.
//
// Arguments and the members of objects are sorted by name, and strings are quoted afresh. Numbers
// stay as they were written, since a server may tell 1 from 1.0, or 1.0 from 1.00.
import json
import scan { Scanner }
import ./tokens { max_nesting }

// Letters are included so that `1x` is a bad number, and not a number followed by a name.
const number_bytes =
  ascii_set_where(c => c is 'a'..='z' | 'A'..='Z' | '0'..='9' | '_' | '+' | '-' | '.')

// A word is `true`, `false` or an enum's value. A string is the text that it stands for.
pub type Value =
  | null
  | word(Text)
  | number(Text)
  | string(Text)
  | list(List<Value>)
  | object(Members)

// A field's arguments, or an object's members.
pub type Members = Map<Text, Value>

// Reads arguments with their parentheses, if there are any.
pub fn parse(edit input: Scanner) -> Members {
  if tokens.eat(edit input, "(") { parse_members(edit input, ")") } else { Map() }
}

pub fn parse_value(edit input: Scanner) -> Value {
  max_depth max_nesting

  if tokens.eat(edit input, "\{") { return :object(parse_members(edit input, "}")) }
  if tokens.eat(edit input, "[") {
    var items = List<Value>()
    while not tokens.eat(edit input, "]") { items.push(parse_value(edit input)) }
    return :list(items)
  }

  if tokens.is_at_name(edit input) {
    word = tokens.name(edit input)
    return if word == "null" { :null } else { :word(word) }
  }

  match tokens.peek(edit input) {
    some('"') => :string(tokens.string(edit input))
    some('-' | '0'..='9') => :number(parse_number(edit input))
    some('$') => fail input.error("variables aren't supported")
    else => fail input.error("expected a value")
  }
}

fn parse_members(edit input: Scanner, closer: Str) -> Members {
  var members: Members = Map()
  while not tokens.eat(edit input, closer) {
    start = tokens.start(edit input)
    name = tokens.name(edit input)
    if members.has(name) { fail input.error_at(start, "`{name}` is given twice") }
    tokens.need(edit input, ":")
    members[name] = parse_value(edit input)
  }

  members
}

// GraphQL's numbers are the same as JSON's.
fn parse_number(edit input: Scanner) -> Text {
  start = input.offset()
  number = json.Number.of(input.eat_while(number_bytes))
    else fail input.error_at(start, "this number isn't valid")
  number.source
}

// Writes arguments with their parentheses. Returns an empty text if there are none.
pub fn spell(given: Members) -> Text {
  var out = ""
  if not given.is_empty() { write_members(edit out, "(", given, ")") }
  out
}

fn write_members(edit out: Text, opener: Str, members: Members, closer: Str) {
  out.add(opener)
  for at, name in members.keys().sorted() {
    if at > 0 { out.add(", ") }
    out.add("{name}: ")
    write_value(edit out, members[name])
  }

  out.add(closer)
}

fn write_value(edit out: Text, value: Value) {
  match value {
    :null => out.add("null")
    :word(written) | :number(written) => out.add(written)
    :string(text) => out.add(json.quote(text))
    :object(members) => write_members(edit out, "\{", members, "}")
    :list(items) => {
      out.add("[")
      for at, item in items {
        if at > 0 { out.add(", ") }
        write_value(edit out, item)
      }

      out.add("]")
    }
  }
}
