// Arguments as plain values, with a writer and a reader that share no code with the package's.
import json
import random { Rng }

// A word is a number, a name or null. Maps are equal in any order, as GraphQL's objects are.
pub type Value = word(Text) | string(Text) | list(List<Value>) | object(Members)
pub type Members = Map<Text, Value>

pub fn pick(edit rng: Rng, choices: [Str]) -> Text { choices[rng.below(choices.size)] }

// Writes arguments with a random order, spacing and choice of escapes.
pub fn spell(edit rng: Rng, arguments: Members) -> Text {
  if arguments.is_empty() { "" } else { "({spell_members(edit rng, arguments)})" }
}

fn spell_members(edit rng: Rng, members: Members) -> Text {
  var parts = members.map((name, value) => {
    name + pick(edit rng, [":", ": ", " :\n"]) + spell_value(edit rng, value)
  })

  rng.shuffle(edit parts)
  parts.join(gap(edit rng))
}

pub fn spell_value(edit rng: Rng, value: Value) -> Text {
  match value {
    :word(word) => word
    :string(text) => "\"{text.char_list().map(char => spell_char(edit rng, char)).join("")}\""
    :list(items) => "[{items.map(item => spell_value(edit rng, item)).join(gap(edit rng))}]"
    :object(members) => "\{{spell_members(edit rng, members)}}"
  }
}

fn spell_char(edit rng: Rng, char: Char) -> Text {
  if Int(char) <= 0xffff and rng.below(3) == 0 { return "\\u{Int(char).hex(4)}" }
  quoted = json.quote("{char}")
  quoted[1..quoted.size - 1]
}

fn gap(edit rng: Rng) -> Text { pick(edit rng, [" ", ",", ", ", "\t,,\n"]) }

const blank = ascii_set(" \t\n,")
const punctuation = ascii_set(`{}[]():`)

// Splits text into tokens, with the first one last. `...Name` is one token.
pub fn tokenize(text: Str) -> List<Text> {
  var tokens = List<Text>(), start = text.skip(0, blank)
  while start < text.size {
    var end = start + 1
    if text[start] == '"' {
      while text[end] != '"' {
        end += if text[end] == '\\' { 2 } else { 1 }
      }

      end += 1
    } else if not punctuation.has(text[start]) {
      while not blank.has(text[end]) and not punctuation.has(text[end]) { end += 1 }
    }

    tokens.push(text[start..end])
    start = text.skip(end, blank)
  }

  tokens.reversed()
}

pub fn next(edit tokens: List<Text>) -> Text { tokens.pop() else panic("the query ends early") }

pub fn eat(edit tokens: List<Text>, token: Str) -> Bool {
  tokens.last() == token and tokens.pop() is not none
}

pub fn read_arguments(edit tokens: List<Text>) -> Members {
  if not eat(edit tokens, "(") { return Map() }
  if tokens.last() == ")" { panic("expected some arguments") }
  read_members(edit tokens, ")")
}

fn read_members(edit tokens: List<Text>, closer: Str) -> Members {
  var members: Members = Map()
  while not eat(edit tokens, closer) {
    name = next(edit tokens)
    if members.has(name) or not eat(edit tokens, ":") { panic("expected a new name and a colon") }
    members[name] = read_value(edit tokens)
  }

  members
}

fn read_value(edit tokens: List<Text>) -> Value {
  token = next(edit tokens)
  if token.starts_with(`"`) {
    return :string(json.unquote(token) else panic("expected a string"))
  }

  if token == "\{" { return :object(read_members(edit tokens, "}")) }
  if token != "[" { return :word(token) }

  var items = List<Value>()
  while not eat(edit tokens, "]") { items.push(read_value(edit tokens)) }
  :list(items)
}

// Returns a text that's the same for just those values that are equal, since every part has its
// size.
pub fn identity(value: Value) -> Text {
  match value {
    :word(word) => "w{word.size}:{word}"
    :string(text) => "s{text.size}:{text}"
    :list(items) => "l{items.size}:" + items.map(identity).join("")
    :object(members) => "o{members.size}:"
      + members.map((name, member) => identity(:word(name)) + identity(member)).sorted().join("")
  }
}

// Writes the variables' values in. A word that starts with `$` is a variable.
pub fn put_in(members: Members, variables: Members) -> Members {
  var written: Members = Map()
  for name, member in members {
    if put_in_value(member, variables) is some(value) { written[name] = value }
  }

  written
}

fn put_in_value(value: Value, variables: Members) -> Value? {
  match value {
    :word(word) if word.starts_with("$") => variables.get(word[1..])
    :list(items) => :list(items.map(item => put_in_value(item, variables) else :word("null")))
    :object(members) => :object(put_in(members, variables))
    :word(_) | :string(_) => value
  }
}

// Writes a value as JSON, which has an enum's value as a string.
pub fn to_json(value: Value) -> Text {
  match value {
    :word(word) => if word[0] is 'A'..='Z' or word == "new" { json.quote(word) } else { word }
    :string(text) => json.quote(text)
    :list(items) => "[{items.map(to_json).join(",")}]"
    :object(members) =>
      "\{{members.map((name, member) => "{json.quote(name)}:{to_json(member)}").join(",")}}"
  }
}
