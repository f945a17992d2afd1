// A slow, plain GraphQL server, written from GraphQL's own rules. It calls nothing of the
// package's.
import json
import xxh
import ./values { eat, next }

// Subtypes narrow and rewrap their interfaces' fields, `size` and `friend` differ among kinds, and
// `name_2` looks like a made-up key. The model reads this a line at a time.
pub const schema = `
  type Query { me:Person pet:Pet all:[Named] search:[[Found]] }
  interface Named { name:ID }
  interface Pet implements Named { name:ID friend:Pet owner:Named }
  interface Worker { job:ID owner:Named }
  union Found = Person | Dog | Cat
  type Person implements Named & Worker { name:ID name_2:ID job:ID owner:Named friend:[Found] }
  type Dog implements Named & Pet & Worker { name:ID! friend:Dog! owner:Person job:ID size:Int }
  type Horse implements Named & Pet & Worker { name:ID friend:Pet owner:Pet! job:ID }
  type Cat implements Named & Pet { name:ID friend:Cat owner:Named size:ID }
  `

pub const branch_types = ["Named", "Pet", "Worker", "Found", "Person", "Dog", "Horse", "Cat"]

fn kinds_of(type_name: Str) -> List<Str> {
  match type_name {
    "Named" => ["Person", "Dog", "Horse", "Cat"]
    "Pet" => ["Dog", "Horse", "Cat"]
    "Worker" => ["Person", "Dog", "Horse"]
    "Found" => ["Person", "Dog", "Cat"]
    else => [type_name]
  }
}

// Returns each field's type, as it's written in the schema.
pub fn fields_of(type_name: Str) -> Map<Text, Text> {
  line = schema.split('\n').first_where(text => text.words().get(1) == type_name)
    else panic("no such type")
  var fields = Map<Text, Text>.of_pairs([("__typename", "String!")])
  for word in line.words() {
    if word.cut(':') is (name, some(returns)) { fields[name] = returns }
  }

  fields
}

pub fn record_type(returns: Str) -> Str? {
  name = returns.trim_chars(ascii_set("[]!"))
  if name is "ID" | "Int" | "String" { none } else { name }
}

pub type Node = field(Asked) | branch(Text, List<Node>)
pub data Asked { key: Text, call: Text, parent: Text, returns: Text, inner: List<Node> }

// Reads a pair of braces. It panics at a field that its type lacks.
pub fn parse(text: Str, type_name: Str, fragments: Map<Text, Node>) -> List<Node> {
  var tokens = values.tokenize(text)
  nodes = parse_braces(edit tokens, type_name, fragments)
  if not tokens.is_empty() { panic("the query goes on after its end") }
  nodes
}

fn parse_braces(edit tokens: List<Text>, parent: Str, fragments: Map<Text, Node>) -> List<Node> {
  if next(edit tokens) != "\{" or tokens.last() == "}" { panic("expected some fields") }

  var nodes = List<Node>()
  loop {
    token = next(edit tokens)
    if token == "}" { return nodes }
    if token == "..." and eat(edit tokens, "on") {
      on = next(edit tokens)
      nodes.push(:branch(on, parse_braces(edit tokens, on, fragments)))
    } else if token == "..." {
      nodes.append(parse_braces(edit tokens, parent, fragments))
    } else if token.strip_prefix("...") is some(name) {
      nodes.push(fragments[name])
    } else {
      field = if eat(edit tokens, ":") { next(edit tokens) } else { token }
      arguments = values.read_arguments(edit tokens)
      call = if arguments.is_empty() {
        field
      } else {
        "{field}({values.identity(:object(arguments))})"
      }

      returns = fields_of(parent)[field]
      inner = if record_type(returns) is some(below) {
        parse_braces(edit tokens, below, fragments)
      } else {
        List<Node>()
      }

      nodes.push(:field(Asked { key: token, call, parent, returns, inner }))
    }
  }
}

// Returns the fields that apply to a kind, or all of them if there's none.
fn collect(nodes: [Node], kind: Str?) -> List<Asked> {
  var all = List<Asked>()
  for node in nodes {
    match node {
      :field(asked) => all.push(asked)
      :branch(on, inner) => if kind is none or kinds_of(on).any(other => other == kind) {
        all.append(collect(inner, kind))
      }
    }
  }

  all
}

// Answers a query as JSON, and notes each value that it fetches. A value's id is the path of calls
// that leads to it. That's also what a leaf holds, so no two values can be mistaken for each other.
pub fn answer(nodes: [Node], kind: Str, id: Str, edit fetched: Set<Text>) -> Text {
  var members = List<Text>()
  for key, group in collect(nodes, kind).group_by(asked => asked.key) {
    call = group[0].call
    if call == "__typename" {
      members.push("\"{key}\":\"{kind}\"")
    } else {
      fetched.add("{id}/{call}")
      returns = fields_of(kind)[call.cut('(').0]
      inner = group.flat_map(asked => asked.inner)
      members.push("\"{key}\":{value(inner, returns, "{id}/{call}", edit fetched)}")
    }
  }

  "\{{members.join(",")}}"
}

fn value(nodes: [Node], returns: Str, id: Str, edit fetched: Set<Text>) -> Text {
  dice = Int(xxh.xxh64(id) % 132)
  if dice % 11 == 0 and not returns.ends_with("!") { return "null" }
  if returns.starts_with("[") {
    item = returns[1..returns.size - 1]
    return "[{List.filled_by(dice % 4, n => value(nodes, item, "{id}/{n}", edit fetched)).join(",")}]"
  }

  kinds = kinds_of(record_type(returns) else return json.quote(id))
  answer(nodes, kinds[dice % kinds.size], id, edit fetched)
}

// Whether some record could have two different fields under one name.
pub fn is_ambiguous(nodes: [Node], type_name: Str) -> Bool {
  for kind in kinds_of(type_name) {
    for _, group in collect(nodes, kind).group_by(asked => asked.key) {
      if group.any(asked => asked.call != group[0].call) { return true }
      returns = fields_of(kind)[group[0].call.cut('(').0]
      below = record_type(returns) else continue
      if is_ambiguous(group.flat_map(asked => asked.inner), below) { return true }
    }
  }

  false
}

// GraphQL's rule "Field Selection Merging".
pub fn can_merge(left: [Node], right: [Node], are_exclusive: Bool = false) -> Bool {
  others = collect(right, none)
  for a in collect(left, none) {
    for b in others {
      if a.key != b.key { continue }
      never_meet = are_exclusive
        or (a.parent != b.parent and kinds_of(a.parent).size == 1 and kinds_of(b.parent).size == 1)
      if shape(a.returns) != shape(b.returns) or (a.call != b.call and not never_meet) {
        return false
      }

      if not can_merge(a.inner, b.inner, never_meet) { return false }
    }
  }

  true
}

fn shape(returns: Str) -> Text {
  returns.replace(record_type(returns) else return returns, "record")
}

// GraphQL's rule "Fragment Spread Is Possible", made stricter: some one kind has to fit all the
// branches that are nested in each other.
pub fn are_branches_possible(nodes: [Node], kinds: [Str]) -> Bool {
  nodes.all(node => match node {
    :field(asked) =>
      are_branches_possible(asked.inner, kinds_of(record_type(asked.returns) else return true))
    :branch(on, inner) => {
      left = kinds.filter(kind => kinds_of(on).has(kind))
      not left.is_empty() and are_branches_possible(inner, left)
    }
  })
}
