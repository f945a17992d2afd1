// Counts a view's bytes as it's cut, so that cutting stops as soon as it passes its limit.
part of reader

// How many more bytes of compact JSON a view may take. With no limit, nothing is measured.
data Room { left: Size? }

// The length of a tree's compact JSON, in bytes.
spec fn json_size(tree: Tree) -> Int {
  match tree {
    :null => "null".size
    :bool(truth) => if truth { "true".size } else { "false".size }
    :number(number) => number.source.size
    :text(text) => json.quote(text).size
    :list(items) => "[]".size + max(items.size - 1, 0) + items.sum(item => json_size(item))
    :object(members) => "\{}".size + max(members.names.size - 1, 0) + members_size(members)
  }
}

spec fn members_size(members: json.Fields) -> Int {
  members.names.sum(name => json.quote(name).size + ":".size)
    + members.values.sum(value => json_size(value))
}

spec fn Room.has_lost(self, bytes: Int, since: Room) -> Bool {
  match since.left {
    some(before) => @left is some(after) and after == before - bytes
    none => @left is none
  }
}

// Takes the bytes that `measure` counts.
fn Room.reserve(edit self, measure: pure fn() -> Size) fails AnswerError {
  left = @left else return
  @left = Size.of(left - measure()) else fail AnswerError { path: "", problem: :too_large }
}

// Returns the size of a list's brackets and commas, or an object's.
fn punctuation_size(count: Size) -> Size { 2 + max(count - 1, 0) }

fn name_size(name: Str) -> Size { json.quote(name).size + 1 }

fn value_size(value: Tree) -> Size {
  claim result == json_size(value)

  match value {
    :null | :bool(true) => 4
    :bool(false) => 5
    :number(number) => number.source.size
    :text(text) => json.quote(text).size
    :list(items) => punctuation_size(items.size) + total_size(items)
    :object(members) => punctuation_size(members.names.size)
      + members.names.sum(name => name_size(name))
      + total_size(members.values)
  }
}

fn total_size(values: [Tree]) -> Size {
  claim result == values.sum(value => json_size(value))

  var total: Size = 0
  for value in values { total += value_size(value) }
  total
}
