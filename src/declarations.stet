// Reads GraphQL's schema language, keeping only what checking and merging need. Descriptions,
// directives and the default values of inputs' members are skipped.
import scan { Scanner }
import ./arguments
import ./tokens { max_nesting }

// A kind is an object type, so every record has exactly one. A leaf has no fields to ask for.
pub type Category = kind | interface | union | leaf

// `[User!]` has the name `User` and the wrapping `[_!]`.
pub data FieldType { name: Text, wrapping: Text }

pub FieldType is Shown {
  fn text(self) -> Text { @wrapping.replace("_", @name) }
}

pub fn FieldType.list_depth(self) -> Size { @wrapping.count("[") }

pub fn FieldType.is_non_null(self) -> Bool { @wrapping.ends_with("!") }

// Returns the type of a list's items, or none if this isn't a list.
pub spec fn FieldType.item_type(self) -> FieldType? {
  FieldType { name: @name, wrapping: try item_wrapping(@wrapping) }
}

pub fn item_wrapping(wrapping: Str) -> Str? {
  (try wrapping.trim_suffix("!").strip_prefix("[")).trim_suffix("]")
}

// A field's arguments, or an input type's members. The required ones are those that are non-null
// and have no default. A schema that leaves out a type still loads, so that's optional.
pub data Parameters { types: Map<Text, FieldType?> = Map(), required: Set<Text> = Set() }

// The values that a server gives to arguments that are left out, in canonical spelling.
pub type Defaults = Map<Text, Text>

pub data DeclaredField {
  returns: FieldType,
  parameters: Parameters = Parameters {},
  defaults: Defaults = Map(),
}

// What a leaf is, for when it's the type of an argument.
pub type Leaf = scalar | enum(values: Set<Text>) | input(members: Parameters)

pub data Declaration {
  name: Text,
  category: Category,
  is_extension: Bool = false,
  interfaces: List<Text> = [],
  members: List<Text> = [],
  fields: List<(Text, DeclaredField)> = [],
  leaf: Leaf? = none,
}

pub data Declarations { root: Text = "Query", types: List<Declaration> = [] }

pub fn parse(text: Str) -> Declarations {
  var input = scan.new(text), all = Declarations {}
  while tokens.peek(edit input) is not none {
    skip_description(edit input)
    is_extension = tokens.eat_keyword(edit input, "extend")
    start = tokens.start(edit input)
    match tokens.name(edit input) {
      "schema" => if parse_query_root(edit input) is some(root) { all.root = root }
      "directive" => skip_directive_declaration(edit input)
      keyword => {
        category = category_of(keyword) else fail input.error_at(start, "expected a declaration")
        all.types.push(parse_type(edit input, keyword, category, is_extension))
      }
    }
  }

  all
}

table category_of(keyword: Str) -> Category? {
  "type"                        => :kind
  "interface"                   => :interface
  "union"                       => :union
  "scalar" or "enum" or "input" => :leaf
  else                          => none
}

fn parse_query_root(edit input: Scanner) -> Text? {
  skip_directives(edit input)
  if not tokens.eat(edit input, "\{") { return none }

  var root: Text? = none
  while not tokens.eat(edit input, "}") {
    operation = tokens.name(edit input)
    tokens.need(edit input, ":")
    type_name = tokens.name(edit input)
    if operation == "query" { root = type_name }
  }

  root
}

fn parse_type(
  edit input: Scanner,
  keyword: Str,
  category: Category,
  is_extension: Bool,
) -> Declaration {
  var declared = Declaration { name: tokens.name(edit input), category, is_extension }
  if category is :kind | :interface and tokens.eat_keyword(edit input, "implements") {
    declared.interfaces = parse_names(edit input, "&")
  }

  skip_directives(edit input)
  match category {
    :union => if tokens.eat(edit input, "=") { declared.members = parse_names(edit input, "|") }
    :leaf => declared.leaf = parse_leaf(edit input, keyword)
    :kind | :interface => if tokens.eat(edit input, "\{") {
      while not tokens.eat(edit input, "}") { declared.fields.push(parse_field(edit input)) }
    }
  }

  declared
}

fn parse_leaf(edit input: Scanner, keyword: Str) -> Leaf {
  (entries, _) = parse_entries(edit input, "\{", "}")
  match keyword {
    "enum" => :enum(Set.of(entries.types.keys()))
    "input" => :input(entries)
    else => :scalar
  }
}

fn parse_names(edit input: Scanner, separator: Str) -> List<Text> {
  _ = tokens.eat(edit input, separator)
  var names: List<Text> = [tokens.name(edit input)]
  while tokens.eat(edit input, separator) { names.push(tokens.name(edit input)) }
  names
}

fn parse_field(edit input: Scanner) -> (Text, DeclaredField) {
  skip_description(edit input)
  name = tokens.name(edit input)
  (parameters, defaults) = parse_entries(edit input, "(", ")")
  tokens.need(edit input, ":")
  returns = parse_field_type(edit input)
  skip_directives(edit input)
  (name, DeclaredField { returns, parameters, defaults })
}

pub fn parse_field_type(edit input: Scanner) -> FieldType {
  max_depth max_nesting

  var parsed = if tokens.eat(edit input, "[") {
    item = parse_field_type(edit input)
    tokens.need(edit input, "]")
    FieldType { name: item.name, wrapping: "[{item.wrapping}]" }
  } else {
    FieldType { name: tokens.name(edit input), wrapping: "_" }
  }

  if tokens.eat(edit input, "!") { parsed.wrapping.add("!") }
  parsed
}

// Reads declared arguments, an input's members or an enum's values, if there are any.
fn parse_entries(edit input: Scanner, opener: Str, closer: Str) -> (Parameters, Defaults) {
  var entries = Parameters {}, defaults: Defaults = Map()
  if not tokens.eat(edit input, opener) { return (entries, defaults) }

  while not tokens.eat(edit input, closer) {
    skip_description(edit input)
    name = tokens.name(edit input)
    expected: FieldType? = if tokens.eat(edit input, ":") {
      parse_field_type(edit input)
    } else {
      none
    }

    // A name may be declared twice. Its last default counts, unless it's ever required.
    _ = defaults.swap_remove(name)
    if tokens.eat(edit input, "=") {
      default = arguments.spell_constant(arguments.parse_value(edit input))
      if not entries.required.has(name) { defaults[name] = default }
    } else if expected?.is_non_null() == true {
      entries.required.add(name)
    }

    entries.types[name] = expected
    skip_directives(edit input)
  }

  (entries, defaults)
}

fn skip_directive_declaration(edit input: Scanner) {
  tokens.need(edit input, "@")
  _ = tokens.name(edit input)
  _ = parse_entries(edit input, "(", ")")
  _ = tokens.eat_keyword(edit input, "repeatable")
  tokens.need_keyword(edit input, "on")
  _ = parse_names(edit input, "|")
}

fn skip_directives(edit input: Scanner) {
  while tokens.eat(edit input, "@") {
    _ = tokens.name(edit input)
    _ = arguments.parse(edit input)
  }
}

fn skip_description(edit input: Scanner) {
  if tokens.peek(edit input) == '"' { _ = tokens.string(edit input) }
}
