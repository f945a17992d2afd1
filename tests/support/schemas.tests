// The model's schemas: one that's written by hand, and random ones.
import random { Rng }
import ./values { Members, pick }

// Subtypes narrow and rewrap their interfaces' fields, `size` and `friend` differ among kinds, and
// `name_2` looks like a made-up key. Every field takes any `m` and `n`.
pub const handwritten = `
  scalar Json
  type Query { me:Person pet:Pet all:[Named] search:[[Found]] }
  interface Named { name:ID }
  interface Pet implements Named { name:ID friend:Pet owner:Named }
  interface Worker { job:ID owner:Named }
  union Found = Person | Dog | Cat
  type Person implements Named & Worker { name:ID name_2:ID job:ID owner:Named friend:[Found] }
  type Dog implements Named & Pet & Worker { name:ID! friend:Dog! owner:Person job:ID size:Int }
  type Horse implements Named & Pet & Worker { name:ID friend:Pet owner:Pet! job:ID }
  type Cat implements Named & Pet { name:ID friend:Cat owner:Named size:ID }
  `.replace(":", "(m:Json,n:Json):")

pub type Schema {
  pub readonly text: Text = "",
  // Each type of record, with its fields' types as they're written.
  pub readonly fields: Map<Text, Map<Text, Text>> = Map(),
  pub readonly kinds: Set<Text> = Set(),
  // Each pair is a type, and a field of it whose argument `n` can't be left out.
  pub readonly needs_argument: Set<(Text, Text)> = Set(),
  // And those whose field has no argument `m`.
  pub readonly lacks_argument: Set<(Text, Text)> = Set(),
  // The defaults of each type's fields.
  defaults: Map<(Text, Text), Members> = Map(),
  // Each pair is a type, and an interface or a union that it belongs to.
  memberships: Set<(Text, Text)> = Set(),
}

// Reads a schema that has a declaration on each line, and no space inside a field.
pub fn Schema.new(text: Str) -> Schema {
  var schema = Schema { text }
  for line in text.lines() {
    words = line.trim_prefix("extend ").words().list()
    [keyword, name, ..] = words else continue
    if keyword == "scalar" { continue }
    if keyword == "type" { schema.kinds.add(name) }

    edit fields = schema.fields.get_or_insert(name, Map())
    fields["__typename"] = "String!"
    for word in words[2..] {
      if word.cut_last(':') is (head, some(returns)) {
        field = head.cut('(').0
        fields[field] = returns
        if head.ends_with("!)") { schema.needs_argument.add((name, field)) }
        if not head.contains("(m:") { schema.lacks_argument.add((name, field)) }
        schema.defaults[(name, field)] = defaults_in(head)
      } else if word[0] is 'A'..='Z' {
        schema.memberships.add(if keyword == "union" { (word, name) } else { (name, word) })
      }
    }
  }

  schema
}

// Reads the defaults in a text such as `name(m:Json,n:Json!=0)`. Each is one word.
fn defaults_in(head: Str) -> Members {
  var defaults: Members = Map()
  for entry in (head.cut('(').1 else "").trim_suffix(")").split(',') {
    if entry.cut('=').1 is some(word) { defaults[entry.cut(':').0] = :word(word) }
  }

  defaults
}

pub fn Schema.defaults_of(self, type_name: Str, field: Str) -> Members {
  @defaults.get((type_name, field)) else Map()
}

pub fn Schema.kinds_of(self, type_name: Str) -> List<Text> {
  @kinds.keys().filter(kind => @is_within(kind, type_name))
}

pub fn Schema.has_empty_type(self) -> Bool { @fields.any((name, _) => @kinds_of(name).is_empty()) }

fn Schema.is_within(self, narrow: Str, wide: Str) -> Bool {
  narrow == wide or @memberships.has((narrow, wide))
}

pub fn record_type(returns: Str) -> Str? {
  name = returns.trim_chars(ascii_set("[]!"))
  if name is "ID" | "Int" | "String" { none } else { name }
}

// Its declarations are in any order, and each field is in an extension of its own. An interface may
// have no kinds, the root may be in interfaces and unions, and an argument may have a default in
// only some of the types that declare it, or different ones.
pub fn random_schema(edit rng: Rng) -> Schema {
  loop {
    var lines = random_hierarchy(edit rng)
    lines.append(random_fields(edit rng, Schema(lines.join("\n"))) else continue)
    rng.shuffle(edit lines)
    return Schema("scalar Json\n" + lines.join("\n"))
  }
}

// Declares types without fields, each after its interfaces.
fn random_hierarchy(edit rng: Rng) -> List<Text> {
  interfaces = ["I", "J", "K_", "L"].first_items(1 + rng.below(4)).map(name => copy name)
  kinds = ["Query", "A", "B", "C", "D"].first_items(2 + rng.below(4)).map(name => copy name)
  var lines = List<Text>()
  for at, name in interfaces + kinds {
    so_far = Schema(lines.join("\n"))
    chosen = interfaces.first_items(at).filter(_ => rng.below(5) < 2)
    all = interfaces.filter(wide => chosen.any(narrow => so_far.is_within(narrow, wide)))
    keyword = if at < interfaces.size { "interface" } else { "type" }
    lines.push(
      "{keyword} {name} {if all.is_empty() { "" } else { "implements" }} {all.join(" & ")}"
    )
  }

  for name in ["U", "V"].first_items(rng.below(3)) {
    members = kinds.filter(_ => rng.below(3) > 0)
    if not members.is_empty() { lines.push("union {name} = {members.join(" | ")}") }
  }

  lines
}

// Returns none if some type's interfaces can't agree on a field.
fn random_fields(edit rng: Rng, hierarchy: Schema) -> List<Text>? {
  records = hierarchy.fields.keys()
  choices = (records + ["ID", "ID", "Int"]).flat_map(name => {
    ["*", "*", "*", "*", "*!", "[*]", "[*!]", "[*]!", "[[*!]]"].map(form => form.replace("*", name))
  })

  var lines = List<Text>()
  for field in ["name", "name_2", "a", "b"] {
    var declared = Map<Text, Text>()
    usual = pick(edit rng, ["", "=0", "=1", "=null"])
    for owner in records.filter(name => name is not "U" | "V") {
      promised = declared.filter((other, _) => hierarchy.is_within(owner, other)).values()
      if promised.is_empty() and owner != "Query" and rng.below(2) == 0 { continue }

      allowed = choices.filter(narrow => promised.all(wide => hierarchy.can_narrow(wide, narrow)))
      declared[owner] = try rng.choice(allowed)
      keyword = if hierarchy.kinds.has(owner) { "type" } else { "interface" }
      m = if rng.below(10) == 0 { pick(edit rng, ["", "=1"]) } else { usual }
      n = pick(edit rng, ["", "=1", "=0", "=0", "=0"])
      argument = "(m:Json{m},n:Json!{n})"
      lines.push("extend {keyword} {owner} \{ {field}{argument}:{declared[owner]} }")
    }
  }

  lines
}

// GraphQL's rule "IsValidImplementationFieldType".
fn Schema.can_narrow(self, wide: Str, narrow: Str) -> Bool {
  if narrow.strip_suffix("!") is some(inner) { return @can_narrow(wide.trim_suffix("!"), inner) }
  if narrow.ends_with("]") and wide.ends_with("]") {
    return @can_narrow(wide[1..wide.size - 1], narrow[1..narrow.size - 1])
  }

  @is_within(narrow, wide)
}
