// Reads requests and fragments as they're written, without looking at the schema.
import scan { Scanner }
import ./arguments { Members, Spelling, Value }
import ./declarations { FieldType }
import ./tokens { max_nesting }

// `name` is the alias, or else the field's own name. `arguments` is the canonical spelling of
// what's `given`. A leaf has no items.
pub data Field { name: Text, field: Text, given: Members, arguments: Spelling, items: List<Item> }

// Items that apply only to records of one type.
pub data Fragment { on: Text, items: List<Item> }

// A group is an inline fragment with no type, `... { a b }`. An item's conditions come just before
// it. If they held it instead, each would be one more level of every recursion over items.
pub type Item =
  | field(Field)
  | branch(Fragment)
  | group(List<Item>)
  | spread(Text)
  | condition(Directive)

// `@include` keeps its item if its test is true, and `@skip` if it's false. The test is `true`,
// `false` or a variable.
pub data Directive { keeps_if: Bool, test: Value }

pub data Variable { name: Text, expected: FieldType, default: Value? }
pub data Query { variables: List<Variable> = [], items: List<Item> }

pub data Document {
  queries: List<Query> = [],
  fragments: List<(Text, Fragment)> = [],
  // If this is false, it has no variables or directives to fill in.
  may_have_blanks: Bool,
}

pub fn parse(text: Str) -> Document {
  var input = scan.new(text)

  // Every variable has a `$` and every directive an `@`, and searching the text is far quicker than
  // going through its items. One that's in a string or a comment only costs a needless pass.
  var document = Document { may_have_blanks: text.has('$') or text.has('@') }
  while tokens.peek(edit input) is some(byte) {
    if byte == '{' {
      document.queries.push(Query { items: parse_items(edit input, 1) })
    } else if tokens.eat_keyword(edit input, "query") {
      if tokens.is_at_name(edit input) { _ = tokens.name(edit input) }
      variables = parse_variables(edit input)
      document.queries.push(Query { variables, items: parse_items(edit input, 1) })
    } else if tokens.eat_keyword(edit input, "fragment") {
      name = tokens.name(edit input)
      tokens.need_keyword(edit input, "on")
      on = tokens.name(edit input)
      document.fragments.push((name, Fragment { on, items: parse_items(edit input, 1) }))
    } else {
      fail input.error("expected a query or a fragment")
    }
  }

  document
}

fn parse_variables(edit input: Scanner) -> List<Variable> {
  var variables = List<Variable>()
  if not tokens.eat(edit input, "(") { return variables }

  loop {
    name = tokens.variable(edit input)
    tokens.need(edit input, ":")
    expected = declarations.parse_field_type(edit input)

    // A variable in a default is refused later, when the refusal can give its path.
    var default: Value? = none
    if tokens.eat(edit input, "=") {
      default = arguments.parse_value(edit input, allows_variables: true)
    }

    variables.push(Variable { name, expected, default })
    refuse_directive(edit input)
    if tokens.eat(edit input, ")") { return variables }
  }
}

// `depth` counts these braces and those around them.
fn parse_items(edit input: Scanner, depth: Size) -> List<Item> {
  max_depth max_nesting

  refuse_directive(edit input)
  tokens.need(edit input, "\{")
  var items = List<Item>()
  loop {
    item = parse_item(edit input, edit items, depth)
    items.push(item)
    refuse_directive(edit input)
    if tokens.eat(edit input, "}") { return items }
    if input.is_at_end() { fail input.error("expected `}`") }
  }
}

// Adds the item's conditions to the items before it.
fn parse_item(edit input: Scanner, edit before: List<Item>, depth: Size) -> Item {
  if not tokens.eat(edit input, "...") { return parse_field(edit input, edit before, depth) }

  if tokens.eat_keyword(edit input, "on") {
    on = tokens.name(edit input)
    parse_conditions(edit input, edit before, depth)
    :branch(Fragment { on, items: parse_items(edit input, depth + 1) })
  } else if tokens.is_at_name(edit input) {
    name = tokens.name(edit input)
    parse_conditions(edit input, edit before, depth)
    :spread(name)
  } else {
    parse_conditions(edit input, edit before, depth)
    :group(parse_items(edit input, depth + 1))
  }
}

fn parse_field(edit input: Scanner, edit before: List<Item>, depth: Size) -> Item {
  name = tokens.name(edit input)
  field = if tokens.eat(edit input, ":") { tokens.name(edit input) } else { name }
  given = parse_arguments(edit input, depth)
  spelling = arguments.spell(given)
  var asked = Field { name, field, given, arguments: spelling, items: [] }
  parse_conditions(edit input, edit before, depth)
  if tokens.peek(edit input) == '{' { asked.items = parse_items(edit input, depth + 1) }
  :field(asked)
}

// Any directive can change what's fetched, so ignoring an unknown one would give a wrong view.
fn parse_conditions(edit input: Scanner, edit items: List<Item>, depth: Size) {
  first = items.size
  while tokens.peek(edit input) == '@' {
    start = input.offset()
    tokens.need(edit input, "@")
    name = tokens.name(edit input)
    if name is not "include" | "skip" { fail input.error_at(start, "`@{name}` isn't supported") }

    keeps_if = name == "include"
    if items[first..].any(item => item is :condition(earlier) and earlier.keeps_if == keeps_if) {
      fail input.error_at(start, "`@{name}` is given twice")
    }

    test = test_of(parse_arguments(edit input, depth))
      else fail input.error_at(start, "`@{name}` takes just `if`, which is a `Boolean!`")
    items.push(:condition(Directive { keeps_if, test }))
  }
}

fn parse_arguments(edit input: Scanner, depth: Size) -> Members {
  arguments.parse(edit input, allows_variables: true, levels: tokens.value_levels(depth))
}

fn test_of(given: Members) -> Value? {
  test = try given.get("if")
  if given.size == 1 and test is :word("true" | "false") | :variable(_) { test } else { none }
}

fn refuse_directive(edit input: Scanner) {
  if tokens.peek(edit input) == '@' { fail input.error("a directive isn't supported here") }
}
