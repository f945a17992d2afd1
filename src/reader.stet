// Cuts one requester's view out of the answer to a merged request.
import json { Tree }

// Knows where one requester's fields are in its batch's answer.
pub type Reader { internal root: Picks }

// The fields to take from the records in one field. The common ones are for every record.
internal data Picks { common: List<Pick> = [], branches: Branches? = none }

// The fields that depend on a record's kind, which the answer has under `kind_key`.
internal data Branches {
  kind_key: Text,
  possible: Frozen<Set<Text>>,
  by_kind: Map<Text, List<Frozen<Pick>>> = Map(),
}

internal data Pick {
  // Its name in the view, and its key in the answer.
  name: Text,
  key: Text,
  position: Size,
  list_depth: Size,
  inner: Picks?,
}

// The path is in the answer's own keys, as in `data.pets[2].photo_2`.
pub data AnswerError { path: Text, problem: AnswerProblem }
pub type AnswerProblem = missing | not_a_record | not_a_list | unknown_kind

pub AnswerError is Shown {
  fn text(self) -> Text {
    match @problem {
      :missing => "`{@path}` is missing from the answer"
      :not_a_record => "`{@path}` should be an object"
      :not_a_list => "`{@path}` should be a list"
      :unknown_kind => "`{@path}` isn't a kind that the schema allows there"
    }
  }
}

// Returns what this requester asked for, under its names and in its order. `answer` is the member
// `data` of the server's response.
pub fn Reader.view(self, answer: Tree) -> Tree fails AnswerError {
  cut_record([@root], answer) catch error { fail error.under("data") }
}

// There's more than one source if the requester asked for this record in several branches.
fn cut_record(sources: [read Picks], record: Tree) -> Tree fails AnswerError {
  if record is not :object(_) { fail AnswerError { path: "", problem: :not_a_record } }

  var picks = List<read Pick>()
  for source in sources {
    for pick in source.common { picks.push(pick) }
    if source.branches is some(branches) {
      for pick in branches.picks_for(record) { picks.push(pick.value) }
    }
  }

  picks.sort_by(pick => pick.position)
  cut_fields(picks, record)
}

fn cut_fields(picks: [read Pick], record: Tree) -> Tree fails AnswerError {
  // Whatever else the record holds, the view has each name that was picked, and no other.
  claim if succeeds {
    every name: Text {
      (result.member_named(name) is not none) == picks.any(pick => pick.name == name)
    }
  }

  var view = json.from_members([])
  for name, namesakes in picks.group_by(pick => pick.name[..]) {
    // allow(may-not-terminate): It goes down the Picks, whose depth `wants.expand` has limited.
    _ = view.put(name, cut_field(namesakes, record))
  }

  view
}

// Picks with the same name are for the same field, since a request with a clash is refused.
fn cut_field(namesakes: [read Pick], record: Tree) -> Tree fails AnswerError {
  first = namesakes[0]
  value = member(record, first.key)
  if first.inner is none { return value }

  var sources = List<read Picks>()
  for pick in namesakes {
    if pick.inner is some(inner) { sources.push(inner) }
  }

  cut_value(sources, value, first.list_depth) catch error { fail error.under(".{first.key}") }
}

fn cut_value(sources: [read Picks], value: Tree, list_depth: Size) -> Tree fails AnswerError {
  if value is :null { return :null }
  if list_depth == 0 { return cut_record(sources, value) }

  :list(items) = value else fail AnswerError { path: "", problem: :not_a_list }
  :list(List.filled_by(items.size, at => {
    cut_value(sources, items[at], list_depth - 1) catch error { fail error.under("[{at}]") }
  }))
}

// An unknown kind is refused, since there's no telling which branches it belongs in.
fn Branches.picks_for(self, record: Tree) -> [Frozen<Pick>] fails AnswerError {
  from self

  if member(record, @kind_key) is :text(kind) and @possible.has(kind) {
    return @by_kind.get(kind) else []
  }

  fail AnswerError { path: ".{@kind_key}", problem: :unknown_kind }
}

fn member(record: Tree, key: Str) -> read Tree fails AnswerError {
  from record

  record.get(key) else fail AnswerError { path: ".{key}", problem: :missing }
}

fn AnswerError.under(self, step: Str) -> AnswerError { AnswerError { ..self, path: step + @path } }
