// Reads requests and fragments as they're written, without looking at the schema.
import scan { Scanner }
import ./arguments { Members }
import ./tokens { max_nesting }

// `name` is the alias, or else the field's own name. `arguments` is the canonical spelling of
// what's `given`. A leaf has no items.
pub data Field { name: Text, field: Text, given: Members, arguments: Text, items: List<Item> }

// Items that apply only to records of one type.
pub data Fragment { on: Text, items: List<Item> }

// A group is an inline fragment with no type, `... { a b }`.
pub type Item = field(Field) | branch(Fragment) | group(List<Item>) | spread(Text)

pub data Document { queries: List<List<Item>> = [], fragments: List<(Text, Fragment)> = [] }

pub fn parse(text: Str) -> Document {
  var input = scan.new(text), document = Document {}
  while tokens.peek(edit input) is some(byte) {
    if byte == '{' {
      document.queries.push(parse_items(edit input))
    } else if tokens.eat_keyword(edit input, "query") {
      if tokens.is_at_name(edit input) { _ = tokens.name(edit input) }
      if tokens.peek(edit input) == '(' { fail input.error("variables aren't supported") }
      document.queries.push(parse_items(edit input))
    } else if tokens.eat_keyword(edit input, "fragment") {
      name = tokens.name(edit input)
      tokens.need_keyword(edit input, "on")
      document.fragments.push((name, parse_fragment(edit input)))
    } else {
      fail input.error("expected a query or a fragment")
    }
  }

  document
}

fn parse_fragment(edit input: Scanner) -> Fragment {
  on = tokens.name(edit input)
  Fragment { on, items: parse_items(edit input) }
}

fn parse_items(edit input: Scanner) -> List<Item> {
  max_depth max_nesting

  refuse_directive(edit input)
  tokens.need(edit input, "\{")
  var items = List<Item>()
  loop {
    items.push(parse_item(edit input))
    refuse_directive(edit input)
    if tokens.eat(edit input, "}") { return items }
    if input.is_at_end() { fail input.error("expected `}`") }
  }
}

fn parse_item(edit input: Scanner) -> Item {
  if not tokens.eat(edit input, "...") { return :field(parse_field(edit input)) }
  if tokens.eat_keyword(edit input, "on") { return :branch(parse_fragment(edit input)) }
  if tokens.is_at_name(edit input) { return :spread(tokens.name(edit input)) }
  :group(parse_items(edit input))
}

fn parse_field(edit input: Scanner) -> Field {
  name = tokens.name(edit input)
  field = if tokens.eat(edit input, ":") { tokens.name(edit input) } else { name }
  given = arguments.parse(edit input)
  items = if tokens.peek(edit input) == '{' { parse_items(edit input) } else { List<Item>() }
  spelling = arguments.spell(given)
  Field { name, field, given, arguments: spelling, items }
}

// A directive can change what's fetched, so ignoring one would give a wrong view.
fn refuse_directive(edit input: Scanner) {
  if tokens.peek(edit input) == '@' { fail input.error("directives aren't supported") }
}
