// Reads the tokens that schemas and requests have in common.
//
// Commas are whitespace in GraphQL, so use these functions in place of a Scanner's own token
// methods.
import scan { Scanner }

// Readers recurse, so this keeps deeply nested input from overflowing the stack.
pub const max_nesting = 1000

// A value is read on top of the braces around its field. Node's stack has no room for 1,000
// levels of each, and this many of the two together take about 80% of it.
pub const max_nesting_with_value = 1200

const blank = ascii_set(" \t\r\n,")
const indentation = ascii_set(" \t")
const line_breaks = ascii_set("\r\n")
const string_stops = ascii_set("\"\\\r\n")
const name_bytes = ascii_set_where(c => c is 'a'..='z' | 'A'..='Z' | '0'..='9' | '_')
const block_quote = `"""`

// Returns how many levels a value can have, inside this many braces.
pub fn value_levels(depth: Size) -> Int { min(max_nesting, max_nesting_with_value - depth) }

// Skips whitespace and comments, and returns the first byte of the next token.
pub fn peek(edit input: Scanner) -> u8? {
  loop {
    input.skip_while(blank)
    if input.eat("#") {
      _ = input.eat_until_one_of(line_breaks)
    } else if not input.eat("\u{feff}") {
      return input.peek_byte()
    }
  }
}

// Returns the offset of the next token, for an error that may be found later.
pub fn start(edit input: Scanner) -> Size {
  _ = peek(edit input)
  input.offset()
}

pub fn eat(edit input: Scanner, punctuation: Str) -> Bool {
  _ = peek(edit input)
  input.eat(punctuation)
}

pub fn need(edit input: Scanner, punctuation: Str) {
  if not eat(edit input, punctuation) { fail input.error("expected `{punctuation}`") }
}

pub fn eat_keyword(edit input: Scanner, keyword: Str) -> Bool {
  _ = peek(edit input)
  input.eat_keyword(keyword, name_bytes)
}

pub fn need_keyword(edit input: Scanner, keyword: Str) {
  if not eat_keyword(edit input, keyword) { fail input.error("expected `{keyword}`") }
}

pub fn is_at_name(edit input: Scanner) -> Bool {
  peek(edit input) is some(byte) and name_bytes.has(byte) and not byte.is_digit()
}

pub fn is_name(text: Str) -> Bool {
  text.get(0) is some(first)
    and not first.is_digit()
    and text.bytes.all(byte => name_bytes.has(byte))
}

pub fn name(edit input: Scanner) -> Text {
  if not is_at_name(edit input) { fail input.error("expected a name") }
  input.eat_while(name_bytes)
}

// Reads a `$` and a name, and returns the name.
pub fn variable(edit input: Scanner) -> Text {
  need(edit input, "$")
  name(edit input)
}

// Reads a quoted string or a block string, and returns the text that it stands for.
pub fn string(edit input: Scanner) -> Text {
  if eat(edit input, block_quote) { return block_string(edit input) }

  need(edit input, `"`)
  var text = ""
  loop {
    text.add(input.eat_until_one_of(string_stops))
    if input.eat(`"`) { return text }
    if input.peek_byte() != '\\' { fail input.error("this string isn't closed") }
    text.push_char(escape(edit input))
  }
}

fn escape(edit input: Scanner) -> Char {
  if scan.unicode_escape(input.rest) is some((char, size)) {
    for _ in 0..size { _ = input.next() }
    return char
  }

  at = input.offset()
  char = if input.eat(`\u{`) {
    braced_code_point(edit input)
  } else {
    _ = input.next()
    if input.next() is some(letter) { escaped_by(letter) } else { none }
  }

  char else fail input.error_at(at, "this escape isn't valid")
}

fn braced_code_point(edit input: Scanner) -> Char? {
  code = try input.eat_while(name_bytes).parse_digits(16)
  if input.eat("}") { Char.of(try u32.of(code)) } else { none }
}

fn escaped_by(letter: Char) -> Char? {
  match letter {
    '"' | '\\' | '/' => letter
    'b' => '\u{8}'
    'f' => '\u{c}'
    'n' => '\n'
    'r' => '\r'
    't' => '\t'
    else => none
  }
}

fn block_string(edit input: Scanner) -> Text {
  var raw = ""
  loop {
    piece = input.eat_until_text(block_quote)
    if not input.eat(block_quote) { fail input.error("this string isn't closed") }
    before_escape = piece.strip_suffix(`\`) else return dedent(raw + piece)
    raw.add(before_escape)
    raw.add(block_quote)
  }
}

// Removes the indentation that the lines after the first share, and blank lines at either end.
fn dedent(raw: Str) -> Text {
  unified = raw.replace("\r\n", "\n").replace("\r", "\n")
  lines = unified.split('\n').list()
  first = lines.find_where(has_content) else return ""
  last = lines.find_last_where(has_content) else return ""
  margin = lines[1..].filter(has_content).map(line => line.skip(0, indentation)).min() else 0

  var kept = List<Str>()
  for at in first..=last {
    line = lines[at]
    kept.push(if at == 0 { line } else { line[min(margin, line.size)..] })
  }

  kept.join("\n")
}

fn has_content(line: Str) -> Bool { line.skip(0, indentation) < line.size }
