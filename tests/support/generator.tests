// Writes random requests for a schema, with fragments, and with variables if they're asked for.
import fieldmerge { Catalog, Request }
import json
import random { Rng }
import ./comparing { check_clash }
import ./model { Node }
import ./schemas { Schema, record_type }
import ./values { Members, Value, pick }

// These are all different, and most are a small slip away from another.
const argument_lists = [
  "(n: 0)",
  "(n: 1)",
  `(n: "1")`,
  "(n: 0, m: 1)",
  "(n: 1, m: 0)",
  "(n: [0, 1])",
  "(n: [1, 0])",
  `(n: {a: ["} x"], b: 1})`,
]

// These often come to one of those. `$x` always has a value, since `n` may be required.
const with_variables = ["(n: $x)", "(n: $x, m: $y)", "(n: [0, $y])", `(n: {a: ["} x"], b: $y})`]

const variable_choices = [
  ("x", "Json!", `0 1 "1" [0,1]`),
  ("y", "Json", "0 1 null"),
  ("p", "Boolean!", "true false"),
  ("q", "Boolean!", "true false"),
]

// What a random text may use. Directives come with variables.
data Usable { fragment_count: Size, has_variables: Bool }

// Writes random braces for a type. There are few aliases and arguments, so that fields often meet.
fn braces(schema: Schema, edit rng: Rng, type_name: Str, depth: Int, usable: Usable) -> Text {
  var items = List<Text>()
  for _ in 0..=rng.below(3) {
    // Most branches are impossible at the root, so it has more fields.
    is_field = depth <= 0 or (type_name == "Query" and rng.below(4) > 0)
    roll = if is_field { 9 } else { rng.below(11) }
    marks = random_directives(edit rng, usable)
    if roll < 3 {
      on = random_type(schema, edit rng)
      items.push("... on {on}{marks} {braces(schema, edit rng, on, depth - 1, usable)}")
    } else if roll < 5 and usable.fragment_count > 0 {
      items.push("...F{rng.below(usable.fragment_count)}{marks}")
    } else if roll == 5 {
      items.push("... {marks} {braces(schema, edit rng, type_name, depth - 1, usable)}")
    } else {
      items.push(field(schema, edit rng, type_name, depth, usable, marks))
    }
  }

  "\{ {items.join(" ")} }"
}

fn field(
  schema: Schema,
  edit rng: Rng,
  type_name: Str,
  depth: Int,
  usable: Usable,
  marks: Str,
) -> Text {
  fields =
    schema.fields[type_name].filter((_, returns) => depth > 0 or record_type(returns) is none)
  name = fields.key_at(rng.below(fields.size))
  alias = if rng.below(5) == 0 {
    pick(edit rng, ["a: ", "b: ", "name: ", "name_2: ", "__typename: "])
  } else {
    ""
  }

  arguments = if name != "__typename" and rng.below(5) == 0 {
    random_arguments(edit rng, usable)
  } else if schema.needs_argument.has((type_name, name)) {
    argument_lists[0]
  } else {
    ""
  }

  head = "{alias}{name}{arguments}{marks}"
  below = record_type(fields[name]) else return head
  "{head} {braces(schema, edit rng, below, depth - 1, usable)}"
}

fn random_type(schema: Schema, edit rng: Rng) -> Text {
  schema.fields.key_at(rng.below(schema.fields.size))
}

// Half are one of the first two, so that fields with arguments often merge too.
fn random_arguments(edit rng: Rng, usable: Usable) -> Text {
  if usable.has_variables and rng.below(2) == 0 { return pick(edit rng, with_variables) }

  count = if rng.below(2) == 0 { 2 } else { argument_lists.size }
  var tokens = values.tokenize(argument_lists[rng.below(count)])
  values.spell(edit rng, values.read_arguments(edit tokens))
}

fn random_directives(edit rng: Rng, usable: Usable) -> Text {
  if not usable.has_variables { return "" }

  var directives = ["skip", "include"].filter(_ => rng.below(6) == 0).map(name => {
    " @{name}(if: {pick(edit rng, ["true", "false", "$p", "$q"])})"
  })

  rng.shuffle(edit directives)
  directives.join("")
}

// A request's declarations, the JSON that it's given, and what its variables come to.
data Variables { declarations: Text = "", given: Text = "null", results: Members = Map() }

fn random_variables(edit rng: Rng) -> Variables {
  var declarations = List<Text>(), given: Members = Map(), results: Members = Map()
  for (name, type_name, choices) in variable_choices {
    var declaration = "${name}: {type_name}"
    has_default = rng.below(2) == 0
    if has_default {
      results[name] = random_choice(edit rng, choices)
      declaration.add(" = {values.spell_value(edit rng, results[name])}")
    }

    if rng.below(2) == 0 or (not has_default and type_name.ends_with("!")) {
      given[name] = random_choice(edit rng, choices)
      results[name] = given[name]
    }

    declarations.push(declaration)
  }

  Variables {
    declarations: "({declarations.join(" ")})",
    given: values.to_json(:object(given)),
    results,
  }
}

fn random_choice(edit rng: Rng, choices: Str) -> Value {
  var tokens = values.tokenize("(it: {pick(edit rng, choices.words().list())})")
  values.read_arguments(edit tokens)["it"]
}

data Fragment { name: Text, on: Text, body: Text }

fn Fragment.written(self) -> Text { "fragment {@name} on {@on} {@body}" }

// Writes fragments that may include those before them.
fn more_fragments(schema: Schema, edit rng: Rng, count: Size, earlier: Usable) -> List<Fragment> {
  List.filled_by(count, n => {
    usable = Usable { ..earlier, fragment_count: earlier.fragment_count + n }
    on = random_type(schema, edit rng)
    Fragment { name: "F{usable.fragment_count}", on, body: braces(schema, edit rng, on, 2, usable) }
  })
}

// Writes five requests, and returns those that are accepted. Their own fragments and variables have
// the same names as each other's.
pub fn random_requests(
  schema: Schema,
  edit rng: Rng,
  has_variables: Bool = false,
) -> List<(List<Node>, Request)> {
  var catalog = Catalog(schema.text)
  shared = more_fragments(schema, edit rng, 3, Usable { fragment_count: 0, has_variables })
  for fragment in shared { catalog.add_fragments(fragment.written()) }

  var accepted = List<(List<Node>, Request)>()
  for _ in 0..5 {
    own = more_fragments(schema, edit rng, rng.below(3), Usable {
      fragment_count: 3,
      has_variables,
    })

    usable = Usable { fragment_count: 3 + own.size, has_variables }
    query = braces(schema, edit rng, "Query", 2 + rng.below(4), usable)
    variables = if has_variables { random_variables(edit rng) } else { Variables {} }
    var head = pick(edit rng, ["", "query ", "query Page "])
    if has_variables and head.is_empty() { head = "query" }
    var parts = own.map(fragment => fragment.written())
    parts.push(head + variables.declarations + query)
    rng.shuffle(edit parts)

    var fragments = Map<Text, Node>()
    for it in shared + own {
      fragments[it.name] =
        :branch(it.on, model.parse(schema, it.body, it.on, fragments, variables.results))
    }

    nodes = model.parse(schema, query, "Query", fragments, variables.results)
    given = json.parse(variables.given).tree()
    request = catalog.request(parts.join("\n"), values: given) catch :clash(path, _, _) {
      check_clash(schema, nodes, path)
      continue
    }

    expect not model.is_ambiguous(schema, nodes, "Query")
    accepted.push((nodes, request))
  }

  accepted
}
