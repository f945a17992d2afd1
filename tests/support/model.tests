// A slow, plain GraphQL server, written from GraphQL's own rules. It calls nothing of the
// package's.
import json
import xxh
import ./schemas { Schema, record_type }
import ./values { Members, eat, next }

pub type Node = field(Asked) | branch(Text, List<Node>)

pub data Asked {
  key: Text,
  field: Text,
  arguments: Members,
  parent: Text,
  returns: Text,
  inner: List<Node>,
}

// Returns a text that stands for what a record of this kind is asked. It's the kind's defaults that
// a server fills in, whichever type the field was written on.
fn Asked.call_on(self, schema: Schema, kind: Str) -> Text {
  var arguments = schema.defaults_of(kind, @field)
  for name, value in @arguments { arguments[name] = value }
  if arguments.is_empty() { @field } else { "{@field}({values.identity(:object(arguments))})" }
}

// Reads a pair of braces. It panics at a field that its type lacks, or whose arguments don't suit
// it. Variables get these values, and what's dropped is deleted.
pub fn parse(
  schema: Schema,
  text: Str,
  type_name: Str,
  fragments: Map<Text, Node>,
  variables: Members = Map(),
) -> List<Node> {
  var tokens = values.tokenize(text)
  nodes = parse_braces(schema, edit tokens, type_name, fragments, variables)
  if not tokens.is_empty() { panic("the query goes on after its end") }
  nodes
}

fn parse_braces(
  schema: Schema,
  edit tokens: List<Text>,
  parent: Str,
  fragments: Map<Text, Node>,
  variables: Members,
) -> List<Node> {
  if next(edit tokens) != "\{" or tokens.last() == "}" { panic("expected some fields") }

  var nodes = List<Node>()
  loop {
    token = next(edit tokens)
    if token == "}" { return nodes }

    count = nodes.size
    var is_kept = true
    if token == "..." and eat(edit tokens, "on") {
      on = next(edit tokens)
      is_kept = read_directives(edit tokens, variables)
      nodes.push(:branch(on, parse_braces(schema, edit tokens, on, fragments, variables)))
    } else if token == "..." {
      is_kept = read_directives(edit tokens, variables)
      nodes.append(parse_braces(schema, edit tokens, parent, fragments, variables))
    } else if token.strip_prefix("...") is some(name) {
      is_kept = read_directives(edit tokens, variables)
      nodes.push(fragments[name])
    } else {
      field = if eat(edit tokens, ":") { next(edit tokens) } else { token }
      arguments = values.put_in(values.read_arguments(edit tokens), variables)
      is_kept = read_directives(edit tokens, variables)
      if schema.needs_argument.has((parent, field)) and not arguments.has("n") {
        panic("a required argument is left out")
      }

      if schema.lacks_argument.has((parent, field)) and arguments.has("m") {
        panic("an argument isn't declared")
      }

      returns = schema.fields[parent][field]
      inner = if record_type(returns) is some(below) {
        parse_braces(schema, edit tokens, below, fragments, variables)
      } else {
        List<Node>()
      }

      nodes.push(:field(Asked { key: token, field, arguments, parent, returns, inner }))
    }

    if not is_kept { nodes.truncate(count) }
  }
}

// Returns whether their item is kept.
fn read_directives(edit tokens: List<Text>, variables: Members) -> Bool {
  var is_kept = true
  while tokens.last() is some("@skip" | "@include") {
    directive = next(edit tokens)
    is_true = values.put_in(values.read_arguments(edit tokens), variables)["if"] == :word("true")
    if directive == "@skip" and is_true { is_kept = false }
    if directive == "@include" and not is_true { is_kept = false }
  }

  is_kept
}

// Returns the fields that apply to a kind, or all of them if there's none.
fn collect(schema: Schema, nodes: [Node], kind: Str?) -> List<Asked> {
  var all = List<Asked>()
  for node in nodes {
    match node {
      :field(asked) => all.push(asked)
      :branch(on, inner) => if kind is none or schema.kinds_of(on).any(other => other == kind) {
        all.append(collect(schema, inner, kind))
      }
    }
  }

  all
}

// What the model has fetched, and what it's told to get wrong. A value's id is the path of calls
// that leads to it. That's also what a leaf holds, so no two values can be mistaken for each other.
pub data Run {
  // The ids of the fields that were fetched, apart from records' kinds.
  fetched: Set<Text> = Set(),
  records: Set<Text> = Set(),
  // A list counts as a leaf unless it has records in it.
  lists: Set<Text> = Set(),
  leaves: Set<Text> = Set(),
  // The JSON to send in place of a value, or none to leave its field out.
  damage: Map<Text, Text?> = Map(),
}

// Answers a query as JSON.
pub fn answer(schema: Schema, nodes: [Node], kind: Str, id: Str, edit run: Run) -> Text {
  run.records.add(id)
  var members = List<Text>()
  for key, group in collect(schema, nodes, kind).group_by(asked => asked.key) {
    call = group[0].call_on(schema, kind)
    if run.damage.get("{id}/{call}") is some(damage) {
      if damage is some(wrong) { members.push("\"{key}\":{wrong}") }
    } else if call == "__typename" {
      members.push("\"{key}\":\"{kind}\"")
    } else {
      run.fetched.add("{id}/{call}")
      returns = schema.fields[kind][group[0].field]
      inner = group.flat_map(asked => asked.inner)
      members.push("\"{key}\":{value(schema, inner, returns, "{id}/{call}", edit run)}")
    }
  }

  "\{{members.join(",")}}"
}

fn value(schema: Schema, nodes: [Node], returns: Str, id: Str, edit run: Run) -> Text {
  if run.damage.get(id) is some(some(wrong)) { return wrong }

  dice = Int(xxh.xxh64(id) % 660)
  if dice % 11 == 0 and not returns.ends_with("!") { return "null" }
  is_leaf = record_type(returns) is none
  if is_leaf { run.leaves.add(id) }
  if returns.starts_with("[") {
    if not is_leaf { run.lists.add(id) }
    item = returns[1..].trim_suffix("!").trim_suffix("]")
    items = List.filled_by(dice % 4, n => value(schema, nodes, item, "{id}/{n}", edit run))
    return "[{items.join(",")}]"
  }

  kinds = schema.kinds_of(record_type(returns) else return json.quote(id))
  if kinds.is_empty() { return "null" }
  answer(schema, nodes, kinds[dice % kinds.size], id, edit run)
}

// Deletes each argument whose value is the default in every type that has its field.
pub fn without_defaults(schema: Schema, nodes: [Node]) -> List<Node> {
  nodes.map(node => match node {
    :branch(on, inner) => Node.branch(on, without_defaults(schema, inner))
    :field(asked) => {
      owners = schema.fields.filter((_, fields) => fields.has(asked.field)).keys()
      arguments = asked.arguments.filter((name, value) => {
        owners.any(owner => schema.defaults_of(owner, asked.field).get(name) != value)
      })

      Node.field(Asked { ..asked, arguments, inner: without_defaults(schema, asked.inner) })
    }
  })
}

// Whether some record could have two different fields under one name.
pub fn is_ambiguous(schema: Schema, nodes: [Node], type_name: Str) -> Bool {
  for kind in schema.kinds_of(type_name) {
    for _, group in collect(schema, nodes, kind).group_by(asked => asked.key) {
      call = group[0].call_on(schema, kind)
      if group.any(asked => asked.call_on(schema, kind) != call) { return true }
      returns = schema.fields[kind][group[0].field]
      below = record_type(returns) else continue
      if is_ambiguous(schema, group.flat_map(asked => asked.inner), below) { return true }
    }
  }

  false
}

// Whether some record could be asked for one value under two keys, in one shape.
pub fn fetches_twice(schema: Schema, nodes: [Node], type_name: Str) -> Bool {
  for kind in schema.kinds_of(type_name) {
    var seen = Set<(Text, Text)>()
    for _, group in collect(schema, nodes, kind).group_by(asked => asked.key) {
      if not seen.add((group[0].call_on(schema, kind), shape(group[0].returns))) { return true }
      below = record_type(schema.fields[kind][group[0].field]) else continue
      if fetches_twice(schema, group.flat_map(asked => asked.inner), below) { return true }
    }
  }

  false
}

// Whether the last name of a path stands for two values of a record that both sides' types allow,
// or for records in two shapes.
pub fn clashes_at(schema: Schema, path: [Str], left: [Node], right: [Node], kinds: [Text]) -> Bool {
  for kind in kinds {
    others = collect(schema, right, kind).filter(asked => asked.key == path[0])
    for a in collect(schema, left, kind).filter(asked => asked.key == path[0]) {
      for b in others {
        if path.size == 1 and a.call_on(schema, kind) != b.call_on(schema, kind) { return true }
        (some(a_type), some(b_type)) =
          (record_type(a.returns), record_type(b.returns)) else continue
        shared = schema.kinds_of(a_type).filter(other => schema.kinds_of(b_type).has(other))
        if path.size == 1 and shape(a.returns) != shape(b.returns) { return true }
        if path.size > 1 and clashes_at(schema, path[1..], a.inner, b.inner, shared) { return true }
      }
    }
  }

  false
}

// GraphQL's rule "Field Selection Merging".
pub fn can_merge(schema: Schema, left: [Node], right: [Node], are_exclusive: Bool = false) -> Bool {
  others = collect(schema, right, none)
  for a in collect(schema, left, none) {
    for b in others {
      if a.key != b.key { continue }
      never_meet = are_exclusive
        or (a.parent != b.parent and schema.kinds.has(a.parent) and schema.kinds.has(b.parent))
      are_same = a.field == b.field and a.arguments == b.arguments
      if shape(a.returns) != shape(b.returns) or not (are_same or never_meet) { return false }
      if not can_merge(schema, a.inner, b.inner, never_meet) { return false }
    }
  }

  true
}

fn shape(returns: Str) -> Text {
  returns.replace(record_type(returns) else return returns, "record")
}

// GraphQL's rule "Fragment Spread Is Possible", made stricter: some one kind has to fit all the
// branches that are nested in each other.
pub fn are_branches_possible(schema: Schema, nodes: [Node], kinds: [Text]) -> Bool {
  nodes.all(node => match node {
    :field(asked) => are_branches_possible(
      schema,
      asked.inner,
      schema.kinds_of(record_type(asked.returns) else return true),
    )
    :branch(on, inner) => {
      left = kinds.filter(kind => schema.kinds_of(on).has(kind))
      not left.is_empty() and are_branches_possible(schema, inner, left)
    }
  })
}
