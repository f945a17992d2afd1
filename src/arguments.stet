// Reads arguments into one canonical spelling, so that equal arguments are equal texts.
//
// Arguments and the members of objects are sorted by name, and strings are quoted afresh. Numbers
// stay as they were written, since a server may tell 1 from 1.0, or 1.0 from 1.00.
import json
import scan { Scanner }
import ./tokens { max_nesting }

// Letters are included so that `1x` is a bad number, and not a number followed by a name.
const number_bytes =
  ascii_set_where(c => c is 'a'..='z' | 'A'..='Z' | '0'..='9' | '_' | '+' | '-' | '.')

// Reads arguments with their parentheses. Returns an empty text if there are none.
pub fn parse(edit input: Scanner) -> Text {
  if not tokens.eat(edit input, "(") { return "" }

  members = parse_members(edit input, ")")
  if members.is_empty() { "" } else { "({members})" }
}

pub fn parse_value(edit input: Scanner) -> Text {
  max_depth max_nesting

  if tokens.eat(edit input, "\{") { return "\{" + parse_members(edit input, "}") + "}" }
  if tokens.eat(edit input, "[") {
    var items = List<Text>()
    while not tokens.eat(edit input, "]") { items.push(parse_value(edit input)) }
    return "[{items.join(", ")}]"
  }

  if tokens.is_at_name(edit input) { return tokens.name(edit input) }
  match tokens.peek(edit input) {
    some('"') => json.quote(tokens.string(edit input))
    some('-' | '0'..='9') => parse_number(edit input)
    some('$') => fail input.error("variables aren't supported")
    else => fail input.error("expected a value")
  }
}

fn parse_members(edit input: Scanner, closer: Str) -> Text {
  var members = Map<Text, Text>()
  while not tokens.eat(edit input, closer) {
    start = tokens.start(edit input)
    name = tokens.name(edit input)
    if members.has(name) { fail input.error_at(start, "`{name}` is given twice") }
    tokens.need(edit input, ":")
    members[name] = parse_value(edit input)
  }

  members.keys().sorted().map(name => "{name}: {members[name]}").join(", ")
}

// GraphQL's numbers are the same as JSON's.
fn parse_number(edit input: Scanner) -> Text {
  start = input.offset()
  number = json.Number.of(input.eat_while(number_bytes))
    else fail input.error_at(start, "this number isn't valid")
  number.source
}
