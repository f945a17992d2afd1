// Tries random arguments on random declarations, against a plain model that lists every mistake.
import fieldmerge { Batch, Catalog, RequestError }
import json { Tree }
import random { Rng }
import ./support/values { Members, Value, pick }

type Type = named(Text) | list(Type) | non_null(Type)
data Entry { of: Type, has_default: Bool }
type Entries = Map<Text, Entry>

// The members of the input types `In` and `Other`.
type Inputs = Map<Text, Entries>

// The path starts with an argument, or with a `$` and a variable.
type Mistake = unknown(path: Text) | missing(path: Text) | unfitting(path: Text, expected: Text)

// Each word is listed under all the types that take it.
const int_words = ["0", "-0", "7", "2147483647", "-2147483648"]
const id_words = ["2147483648", "-2147483649", "4294967296", "99999999999999999999"]
const float_words = ["1.0", "-1.5", "1e2", "1E+2", "1e-2", "1e999"]

fn words_of(type_name: Str) -> List<Str> {
  match type_name {
    "Int" => copy int_words[..]
    "ID" => int_words[..] + id_words
    "Float" => int_words[..] + id_words + float_words
    "Boolean" => ["true", "false"]
    "Order" => ["NEW", "OLD"]
    else => []
  }
}

fn is_required(entry: Entry) -> Bool { entry.of is :non_null(_) and not entry.has_default }

fn member_mistakes(
  inputs: Inputs,
  given: Members,
  declared: Entries,
  prefix: Str,
) -> List<Mistake> {
  var all = List<Mistake>()
  for name, _ in given {
    if not declared.has(name) { all.push(:unknown(prefix + name)) }
  }

  for name, entry in declared {
    if given.get(name) is some(value) {
      all.append(mistakes(inputs, value, entry.of, prefix + name, written(entry.of)))
    } else if is_required(entry) {
      all.push(:missing(prefix + name))
    }
  }

  all
}

// This takes one wrapper off at a time, as GraphQL's "Input Coercion" does. `expected` is the whole
// type at this path.
fn mistakes(inputs: Inputs, value: Value, of: Type, path: Str, expected: Str) -> List<Mistake> {
  unfitting: List<Mistake> = [:unfitting(path, expected)]
  if value == :word("null") {
    return if of is :non_null(_) { unfitting } else { [] }
  }

  match of {
    :non_null(inner) => mistakes(inputs, value, inner, path, expected)
    :list(inner) => {
      :list(items) = value else return mistakes(inputs, value, inner, path, expected)
      List
        .filled_by(
          items.size,
          n => mistakes(inputs, items[n], inner, "{path}[{n}]", written(inner)),
        )
        .flat_map(found => found)
    }
    :named("Json" | "Query" | "Undeclared") => []
    :named(name) => match value {
      :object(members) if inputs.has(name) =>
        member_mistakes(inputs, members, inputs[name], "{path}.")
      :word(word) if words_of(name).has(word) => []
      :string(_) if name is "String" | "ID" => []
      else => unfitting
    }
  }
}

fn written(of: Type) -> Text {
  match of {
    :named(name) => name
    :list(inner) => "[{written(inner)}]"
    :non_null(inner) => "{written(inner)}!"
  }
}

fn declare(entries: Entries) -> Text {
  entries
    .map((name, entry) => {
      "{name}: {written(entry.of)}{if entry.has_default { " = 0" } else { "" }} @note(a: 1)"
    })
    .join(" ")
}

fn random_type(edit rng: Rng) -> Type {
  names = "Int Float String Boolean ID Order Json Query Undeclared In In In Other Other"
  inner: Type = if rng.below(3) == 0 {
    :list(random_type(edit rng))
  } else {
    :named(pick(edit rng, names.words().list()))
  }

  if rng.below(3) == 0 { :non_null(inner) } else { inner }
}

fn random_entries(edit rng: Rng) -> Entries {
  var entries: Entries = Map()
  for _ in 0..=rng.below(3) {
    name = pick(edit rng, ["a", "b", "A"])
    entries[name] = Entry { of: random_type(edit rng), has_default: rng.below(3) == 0 }
  }

  entries
}

// Values mostly follow their types, so that a deep one often has just one mistake, or none.
fn random_members(edit rng: Rng, inputs: Inputs, declared: Entries, depth: Int) -> Members {
  var members: Members = Map()
  if depth < 0 { return members }
  if rng.below(25) == 0 { members[pick(edit rng, ["a", "z"])] = :word("null") }
  for name, entry in declared {
    if rng.below(if is_required(entry) { 15 } else { 3 }) == 0 { continue }
    members[name] = random_value(edit rng, inputs, entry.of, depth)
  }

  members
}

fn random_value(edit rng: Rng, inputs: Inputs, of: Type, depth: Int) -> Value {
  match rng.below(25) {
    0 => return :word(pick(edit rng, ["null", "null", "True", "new"]))
    1 | 2 => return random_value(edit rng, inputs, random_type(edit rng), depth)
    else => {}
  }

  match of {
    :non_null(inner) => random_value(edit rng, inputs, inner, depth)
    :list(inner) if rng.below(4) == 0 => random_value(edit rng, inputs, inner, depth)
    :list(inner) =>
      :list(List.filled_by(rng.below(3), _ => random_value(edit rng, inputs, inner, depth - 1)))
    :named(name) if inputs.has(name) =>
      :object(random_members(edit rng, inputs, inputs[name], depth - 1))
    :named(name) if not words_of(name).is_empty() => :word(pick(edit rng, words_of(name)))
    :named(_) => :string(pick(edit rng, ["", "7", "NEW", "true", "null"]))
  }
}

// Query declares `f` in its own way, and some of each input type is in an extension.
fn schema_text(edit rng: Rng, inputs: Inputs, declared: Entries, on_query: Entries) -> Text {
  var lines: List<Text> = [
    "scalar Json",
    `enum Order { NEW }`,
    `extend enum Order { OLD }`,
    "interface I \{ f({declare(declared)}): Int, next: I }",
    "type Query implements I \{ f({declare(on_query)}): Int, next: I }",
    "type Stranger",
  ]

  for name, members in inputs {
    first = members.filter((_, _) => rng.below(2) == 0)
    lines.push("input {name} \{ {declare(first)} }")
    lines.push("extend input {name} \{ {declare(members.filter((key, _) => not first.has(key)))} }")
  }

  rng.shuffle(edit lines)
  lines.join("\n")
}

// Every default is 0. Query is I's only kind, so a default is left out if both of them give it.
fn remaining(given: Members, declared: Entries, on_query: Entries) -> Members {
  given.filter((name, value) => {
    value != :word("0")
      or not [declared, on_query].all(entries => entries.get(name)?.has_default == true)
  })
}

// Each has HERE where a field is written on I. The last is added as a shared fragment.
const settings = [
  `{ next { HERE } }`,
  `{ ... on I { x: HERE } }`,
  `{ next { next { __typename ... { HERE } } } }`,
  `{ ... on Stranger { ... on I { HERE } } }`,
  `{ __typename } fragment Unused on I { HERE }`,
  `fragment Shared on Query { next { HERE } }`,
]

// Returns the mistake that the package reports, if any.
fn submit(edit catalog: Catalog, text: Str, given: Tree = :null) -> Mistake? {
  {
    if text.starts_with("fragment") {
      catalog.add_fragments(text)
    } else {
      _ = catalog.request(text, values: given)
    }
  } catch error {
    return match error {
      :unknown_argument("I", "f", path) => :unknown(path)
      :missing_argument("I", "f", path) => :missing(path)
      :unfitting_argument("I", "f", path, expected) => :unfitting(path, expected)
      :missing_value(name) => :missing("${name}")
      :bad_value(name, path, problem) | :bad_default(name, path, problem) => {
        expect path.starts_with(name)
        match problem {
          :unknown_member => :unknown("${path}")
          :missing_member => :missing("${path}")
          :unfitting(expected) => :unfitting("${path}", expected)
          :bad_key | :is_variable => panic("refused for another reason: {error}")
        }
      }
      else => panic("refused for another reason: {error}")
    }
  }

  none
}

fn try_arguments(seed: u64) -> Mistake? {
  var rng = random.new(seed), inputs: Inputs = Map()
  for name in ["In", "Other"] { inputs[name] = random_entries(edit rng) }
  declared = random_entries(edit rng)
  given = random_members(edit rng, inputs, declared, 4)
  on_query = random_entries(edit rng)
  var catalog = Catalog(schema_text(edit rng, inputs, declared, on_query))
  call = "f{values.spell(edit rng, given)}"

  all = member_mistakes(inputs, given, declared, "")
  if submit(edit catalog, pick(edit rng, settings).replace("HERE", call)) is some(reported) {
    expect all.has(reported)
    return reported
  }

  var batch = Batch()
  _ = batch.add(catalog.request("\{ next \{ {call} } }"))
  var tokens = values.tokenize(batch.query().trim_prefix(`{ next { f`))
  expect all.is_empty()
    and values.read_arguments(edit tokens) == remaining(given, declared, on_query)
  none
}

test "arguments are refused for a mistake that they have, or else all but defaults are sent" (
  seed: u64,
) {
  _ = try_arguments(seed)
}

test "the same holds for fixed seeds, which often have each outcome" {
  set_time_limit(120s)
  outcomes = List.filled_by(20_000, seed => try_arguments(u64(seed)))
  expect outcomes.count(outcome => outcome is none) > 5000
  expect outcomes.count(outcome => outcome is some(:unknown(path)) and path.has('.')) > 200
  expect outcomes.count(outcome => outcome is some(:missing(path)) and path.has('.')) > 200
  expect outcomes.count(outcome => outcome is some(:unfitting(path, _)) and path.has('[')) > 200
}

// A request's variables: what's sent, what each comes to, and the mistakes in them.
data Variables {
  declarations: List<Text> = [],
  given: Members = Map(),
  results: Members = Map(),
  mistakes: List<Mistake> = [],
}

fn name_of(of: Type) -> Text {
  match of {
    :named(name) => name
    :list(inner) | :non_null(inner) => name_of(inner)
  }
}

// Returns what a value comes to if it's sent as JSON, which can't tell a name from a string.
fn through_json(inputs: Inputs, value: Value, type_name: Str) -> Value {
  match value {
    :word(text) | :string(text) if type_name == "Order" and text is "NEW" | "OLD" => :word(text)
    :word(word) if values.to_json(value) != word => :string(word)
    :word(_) | :string(_) => value
    :list(items) => :list(items.map(item => through_json(inputs, item, type_name)))
    :object(members) => :object(Members.of_pairs(members.map((name, member) => {
      inner = inputs.get(type_name)?.get(name).map(entry => name_of(entry.of)) else "Json"
      (copy name, through_json(inputs, member, inner))
    })))
  }
}

// Declares a variable that mostly has this type, and returns its use.
fn Variables.declare(edit self, edit rng: Rng, inputs: Inputs, suggested: Type) -> Value {
  name = "v{@declarations.size}"
  of = if rng.below(8) == 0 { random_type(edit rng) } else { suggested }
  var declaration = "${name}: {written(of)}"
  if rng.below(3) == 0 {
    @results[name] = random_value(edit rng, inputs, of, 2)
    @mistakes.append(mistakes(inputs, @results[name], of, "${name}", written(of)))
    declaration.add(" = {values.spell_value(edit rng, @results[name])}")
  }

  if rng.below(3) > 0 {
    @given[name] = random_value(edit rng, inputs, of, 3)
    @results[name] = through_json(inputs, @given[name], name_of(of))
    @mistakes.append(mistakes(inputs, @results[name], of, "${name}", written(of)))
  }

  if of is :non_null(_) and not @results.has(name) { @mistakes.push(:missing("${name}")) }
  @declarations.push(declaration)
  :word("${name}")
}

// Puts variables, some of them used before, in place of some values at any depth.
fn Variables.scatter(edit self, edit rng: Rng, inputs: Inputs, value: Value, of: Type) -> Value {
  if rng.below(20) == 0 { return :word("$v{rng.below(@declarations.size)}") }
  if rng.below(3) == 0 { return @declare(edit rng, inputs, of) }

  match (value, if of is :non_null(inner) { inner } else { of }) {
    (:list(items), :list(item_type)) =>
      :list(items.map(item => @scatter(edit rng, inputs, item, item_type)))
    (:object(members), _) if inputs.has(name_of(of)) =>
      :object(@scatter_members(edit rng, inputs, members, inputs[name_of(of)]))
    else => value
  }
}

fn Variables.scatter_members(
  edit self,
  edit rng: Rng,
  inputs: Inputs,
  members: Members,
  declared: Entries,
) -> Members {
  Members.of_pairs(members.map((name, member) => {
    (copy name, @scatter(edit rng, inputs, member, declared.get(name)?.of else :named("Json")))
  }))
}

// The last has no field of its own, and includes a shared fragment that has.
const variable_settings = [
  `{ next { HERE } }`,
  `{ next { HERE @skip(if: true) } }`,
  `{ ... on Stranger { ... on I { HERE } } }`,
  `{ __typename } fragment Unused on I { HERE }`,
  `{ next { ...Shared } }`,
]

fn try_variables(seed: u64) -> Mistake? {
  var rng = random.new(seed), inputs: Inputs = Map(), variables = Variables {}
  for name in ["In", "Other"] { inputs[name] = random_entries(edit rng) }
  declared = random_entries(edit rng)
  _ = variables.declare(edit rng, inputs, :named("Int"))
  plain = random_members(edit rng, inputs, declared, 4)
  used = variables.scatter_members(edit rng, inputs, plain, declared)
  resulting = values.put_in(used, variables.results)
  misspelled = member_mistakes(inputs, used, declared, "").filter(mistake => mistake is :unknown(_))
  all = variables.mistakes + misspelled + member_mistakes(inputs, resulting, declared, "")

  on_query = random_entries(edit rng)
  var catalog = Catalog(schema_text(edit rng, inputs, declared, on_query))
  call = "f{values.spell(edit rng, used)}"
  head = "query ({variables.declarations.join(" ")})"
  given = json.parse(values.to_json(:object(variables.given))).tree()

  // The shared fragment is refused just for the mistakes that aren't at or below a variable.
  lenient = member_mistakes(inputs, used, declared, "")
    .filter(mistake => not (mistake is :unfitting(path, _) and is_variable_at(used, path)))
  refusal = submit(edit catalog, "fragment Shared on I \{ {call} }")
  expect if refusal is some(mistake) { lenient.has(mistake) } else { lenient.is_empty() }

  choices = variable_settings.first_items(if refusal is none { 5 } else { 4 })
  text = head + pick(edit rng, choices).replace("HERE", call)
  if submit(edit catalog, text, given) is some(reported) {
    expect all.has(reported)
    return reported
  }

  var batch = Batch()
  _ = batch.add(catalog.request("{head} \{ next \{ {call} } }", values: given))
  var tokens = values.tokenize(batch.query().trim_prefix(`{ next { f`))
  expect all.is_empty()
    and values.read_arguments(edit tokens) == remaining(resulting, declared, on_query)
  none
}

fn is_variable_at(members: Members, path: Str) -> Bool {
  var value: Value = :object(members)
  for step in path.replace("[", ".").replace("]", "").split('.') {
    value = match value {
      :object(inner) => inner[step]
      :list(items) => items[step.to_int() else panic("a list's step is an index")]
      else => panic("the path goes on past a leaf")
    }
  }

  value is :word(word) and word.starts_with("$")
}

test "variables are refused for a mistake that they have or cause, or else are put in" (seed: u64) {
  _ = try_variables(seed)
}

test "that holds for fixed seeds, which often have each outcome" {
  set_time_limit(120s)
  outcomes = List.filled_by(20_000, seed => try_variables(u64(seed)))
  expect outcomes.count(outcome => outcome is none) > 5000
  for is_in_variable in [true, false] {
    expect outcomes.count(
      outcome => outcome is some(:unknown(path)) and path.has('$') == is_in_variable
    ) > 100
    expect outcomes.count(
      outcome => outcome is some(:missing(path)) and path.has('$') == is_in_variable
    ) > 100
    expect outcomes.count(
      outcome => outcome is some(:unfitting(path, _)) and path.has('$') == is_in_variable
    ) > 100
  }
}
