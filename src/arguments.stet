// Reads arguments, and gives them one canonical spelling, so that equal arguments are equal texts.
//
// Arguments and the members of objects are sorted by name, and strings are quoted afresh. Numbers
// stay as they were written, since a server may tell 1 from 1.0, or 1.0 from 1.00.
import json
import scan { Scanner }
import ./tokens { max_nesting }

// Letters are included so that `1x` is a bad number, and not a number followed by a name.
const number_bytes =
  ascii_set_where(c => c is 'a'..='z' | 'A'..='Z' | '0'..='9' | '_' | '+' | '-' | '.')

// What comes between a name and its value, in canonical spelling.
const name_end = ": "

// A word is `true`, `false` or an enum's value. A string is the text that it stands for.
pub type Value =
  | null
  | word(Text)
  | number(Text)
  | string(Text)
  | list(List<Value>)
  | object(Members)
  | variable(Text)

// A field's arguments, or an object's members.
pub type Members = Map<Text, Value>

// What each of one request's variables stands for. One that has no value is bound to none.
pub type Bindings = Map<Text, Binding?>
pub data Binding { value: Value, spelling: Frozen<Text>, depth: Size }

// One argument in canonical spelling. Only this module knows that it's written as in `size: 64`.
pub data Argument { name: Str, value: Str }

// Arguments as text. Each segment is some text and then a variable's value, which is shared among
// its uses. So the text's size can be counted before any memory is spent on it.
pub data Spelling { segments: List<(Text, Frozen<Text>)> = [], end: Text = "" }

pub spec fn Spelling.exact_size(self) -> Int {
  @segments.sum(segment => segment.0.size + segment.1.size) + @end.size
}

pub fn Spelling.size(self) -> Size {
  claim result == @exact_size()

  @segments.sum(segment => segment.0.size + segment.1.size) + @end.size
}

pub fn Spelling.joined(self) -> Text {
  claim result.size == @exact_size()

  var text = ""
  for (before, value) in @segments {
    text.add(before)
    text.add(value.value)
  }

  text.add(@end)
  text
}

// The value can't hold a variable.
pub fn Binding.new(take value: Value) -> Binding {
  spelling = Frozen.of(spell_constant(value))
  depth = depth_of(value, Map())
  Binding { value, spelling, depth }
}

// Counts levels as `parse_value` would, if the variables' values were written in.
pub fn depth_of(value: Value, bindings: Bindings) -> Size {
  var deepest: Size = 0
  match value {
    :list(items) => for item in items { deepest = max(deepest, depth_of(item, bindings)) }
    :object(members) => for _, member in members {
      deepest = max(deepest, depth_of(member, bindings))
    }
    :variable(name) => if bindings.get(name) is some(some(binding)) { return binding.depth }
    :null | :word(_) | :number(_) | :string(_) => {}
  }

  deepest + 1
}

// Reads arguments with their parentheses, if there are any. Each can nest `levels` deep.
pub fn parse(
  edit input: Scanner,
  allows_variables: Bool = false,
  levels: Int = max_nesting,
) -> Members {
  if tokens.eat(edit input, "(") {
    parse_members(edit input, ")", allows_variables, levels)
  } else {
    Map()
  }
}

pub fn parse_value(
  edit input: Scanner,
  allows_variables: Bool = false,
  levels: Int = max_nesting,
) -> Value {
  max_depth max_nesting

  if levels <= 0 { fail TooDeep {} }
  if tokens.eat(edit input, "\{") {
    return :object(parse_members(edit input, "}", allows_variables, levels - 1))
  }

  if tokens.eat(edit input, "[") {
    var items = List<Value>()
    while not tokens.eat(edit input, "]") {
      items.push(parse_value(edit input, allows_variables, levels - 1))
    }

    return :list(items)
  }

  if tokens.is_at_name(edit input) {
    word = tokens.name(edit input)
    return if word == "null" { :null } else { :word(word) }
  }

  match tokens.peek(edit input) {
    some('"') => :string(tokens.string(edit input))
    some('-' | '0'..='9') => :number(parse_number(edit input))
    some('$') if allows_variables => :variable(tokens.variable(edit input))
    some('$') => fail input.error("variables aren't supported")
    else => fail input.error("expected a value")
  }
}

fn parse_members(edit input: Scanner, closer: Str, allows_variables: Bool, levels: Int) -> Members {
  var members: Members = Map()
  while not tokens.eat(edit input, closer) {
    start = tokens.start(edit input)
    name = tokens.name(edit input)
    if members.has(name) { fail input.error_at(start, "`{name}` is given twice") }
    tokens.need(edit input, ":")
    members[name] = parse_value(edit input, allows_variables, levels)
  }

  members
}

// GraphQL's numbers are the same as JSON's.
fn parse_number(edit input: Scanner) -> Text {
  start = input.offset()
  number = json.Number.of(input.eat_while(number_bytes))
    else fail input.error_at(start, "this number isn't valid")
  number.source
}

// Returns the path to a variable inside a value, such as `.any[1]`, if there is one.
pub fn find_variable(value: Value) -> Text? {
  match value {
    :variable(_) => return ""
    :list(items) => for at, item in items {
      if find_variable(item) is some(path) { return "[{at}]{path}" }
    }
    :object(members) => for name, member in members {
      if find_variable(member) is some(path) { return ".{name}{path}" }
    }
    :null | :word(_) | :number(_) | :string(_) => {}
  }

  none
}

pub fn has_variables(given: Members) -> Bool {
  given.any((_, value) => find_variable(value) is not none)
}

// Whether this is a variable that has no value. Its argument or member counts as not given.
pub fn is_unset(value: Value, bindings: Bindings) -> Bool {
  value is :variable(name) and bindings.get(name) is some(none)
}

// Writes arguments with their parentheses, and with the values of their variables. Returns an empty
// text if there are none. A variable that isn't among the bindings is written as it is.
pub fn spell(given: Members, bindings: Bindings = Map()) -> Spelling {
  var out = Spelling {}
  if given.any((_, value) => not is_unset(value, bindings)) {
    write_members(edit out, "(", given, ")", bindings)
  }

  out
}

// Writes a value that holds no variables.
pub fn spell_constant(value: Value) -> Text {
  var out = Spelling {}
  write_value(edit out, value, Map())
  take out.end
}

// Takes canonically spelled arguments apart.
pub fn split(spelled: Str) -> List<Argument> {
  require spelled.is_empty() or (spelled.starts_with("(") and spelled.ends_with(")"))
  claim joined_size(result) <= spelled.size

  if spelled.is_empty() { return [] }

  var each_one = List<Argument>(), rest = spelled[1..spelled.size - 1]
  while find_separator(rest) is some(at) {
    each_one.push(Argument.parse(rest[..at]))
    rest = rest[at + ", ".size..]
  }

  each_one.push(Argument.parse(rest))
  each_one
}

// Undoes `split`.
pub fn join(each_one: [Argument]) -> Text {
  claim result.size == joined_size(each_one)

  if each_one.is_empty() { return "" }

  var text = ""
  text.reserve(each_one.sum(argument => argument.name.size + argument.value.size + 4))
  for at, argument in each_one {
    // The closing parenthesis is still to come.
    invariant text.size == if at == 0 { 0 } else { joined_size(each_one[..at]) - 1 }

    text.add(if at == 0 { "(" } else { ", " })
    text.add(argument.name)
    text.add(name_end)
    text.add(argument.value)
  }

  text.add(")")
  text
}

// Each argument comes with a `: `, and with a `, ` or the parentheses.
pub spec fn joined_size(each_one: [Argument]) -> Int {
  each_one.sum(argument => argument.name.size + argument.value.size + 4)
}

fn Argument.parse(spelled: Str) -> Argument {
  claim spelled == result.name + ": " + result.value and not result.name.has(':')

  name = spelled.cut(':').0
  value = spelled[name.size..].strip_prefix(name_end) else panic("a spelled argument has a value")
  Argument { name, value }
}

// Finds the first `, ` that isn't in a string, a list or an object.
fn find_separator(spelled: Str) -> Size? {
  var depth = 0, is_quoted = false, is_escaped = false
  for at, byte in spelled.bytes {
    match byte {
      _ if is_escaped => is_escaped = false
      '\\' => is_escaped = true
      '"' => is_quoted = not is_quoted
      _ if is_quoted => {}
      '[' | '{' => depth += 1
      ']' | '}' => depth -= 1
      ',' if depth == 0 and spelled.get(at + 1) == ' ' => return at
      else => {}
    }
  }

  none
}

fn write_members(
  edit out: Spelling,
  opener: Str,
  members: Members,
  closer: Str,
  bindings: Bindings,
) {
  out.end.add(opener)
  var is_first = true
  for name in members.keys().sorted() {
    member = members[name]
    if is_unset(member, bindings) { continue }
    if not replace(edit is_first, false) { out.end.add(", ") }
    out.end.add("{name}{name_end}")
    write_value(edit out, member, bindings)
  }

  out.end.add(closer)
}

fn write_value(edit out: Spelling, value: Value, bindings: Bindings) {
  match value {
    :variable(name) => match bindings.get(name) {
      some(some(binding)) => out.segments.push((replace(edit out.end, ""), binding.spelling))
      some(none) => out.end.add("null")
      none => out.end.add("${name}")
    }
    :null => out.end.add("null")
    :word(written) | :number(written) => out.end.add(written)
    :string(text) => out.end.add(json.quote(text))
    :object(members) => write_members(edit out, "\{", members, "}", bindings)
    :list(items) => {
      out.end.add("[")
      for at, item in items {
        if at > 0 { out.end.add(", ") }
        write_value(edit out, item, bindings)
      }

      out.end.add("]")
    }
  }
}
