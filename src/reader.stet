// Cuts one requester's view out of the answer to a merged request.
part room, view_rules

import json { Tree }

// Knows where one requester's fields are in its batch's answer.
pub type Reader { internal root: Picks }

// The fields to take from the records in one field. The common ones are for every record.
internal data Picks { common: List<Pick> = [], branches: Branches? = none }

// The fields that depend on a record's kind, which the answer has under `kind_key`.
internal data Branches {
  kind_key: Text,
  possible: Frozen<Set<Text>>,
  by_kind: Map<Text, List<Frozen<Pick>>> = Map(),
}

internal data Pick {
  // Its name in the view, and its key in the answer.
  name: Text,
  key: Text,
  position: Size,
  list_depth: Size,
  inner: Picks?,
}

// The path is in the answer's own keys, as in `data.pets[2].photo_2`.
pub data AnswerError { path: Text, problem: AnswerProblem }
pub type AnswerProblem = missing | not_a_record | not_a_list | unknown_kind | too_large

pub AnswerError is Shown {
  fn text(self) -> Text {
    match @problem {
      :missing => "`{@path}` is missing from the answer"
      :not_a_record => "`{@path}` should be an object"
      :not_a_list => "`{@path}` should be a list"
      :unknown_kind => "`{@path}` isn't a kind that the schema allows there"
      :too_large => "the view is longer than max_bytes"
    }
  }
}

// Returns what this requester asked for, under its names and in its order. `answer` is the member
// `data` of the server's response.
//
// Aliases can make a view thousands of times as long as the answer. So if the request isn't
// trusted, pass `max_bytes`, which limits the length of the view's compact JSON.
pub fn Reader.view(self, answer: Tree, max_bytes: Size? = none) -> Tree fails AnswerError {
  // An answer is refused exactly when it lacks something, unless the limit is reached first, and
  // otherwise there's one right view.
  spec is_whole = answer is :object(_) and is_complete(answer, [@root], 0)

  claim if succeeds { is_whole and is_view(result, answer, [@root], 0) }
  claim if fails error { is_justified(error, not is_whole, max_bytes) }
  claim if succeeds and max_bytes is some(limit) { json_size(result) <= limit }

  // A null will do for any record but this one.
  if answer is :null { fail AnswerError { path: "data", problem: :not_a_record } }

  var room = Room { left: max_bytes }
  cut_value([@root], answer, 0, edit room) catch error { fail error.under("data") }
}

// Returns the picks that apply to this record, in the order that they were asked for.
fn gather(sources: [read Picks], record: Tree) -> List<read Pick> fails AnswerError {
  from sources
  claim succeeds == sources.all(source => has_known_kind(record, source))
  claim if succeeds { identical(result, picks_in_order(sources, record)) }
  claim if fails error { error.problem is not :too_large }

  var picks = List<read Pick>()
  for source in sources { source.add_applicable(record, edit picks) }

  spec unsorted = picks
  picks.sort_by(pick => pick.position)
  proof stable_sorts_agree(
    picks,
    unsorted.sorted_by(pick => pick.position),
    unsorted,
    (a, b) => a.position < b.position,
  )
  picks
}

fn Picks.add_applicable(self, record: Tree, edit picks: List<read Pick>) fails AnswerError {
  from self

  claim succeeds == has_known_kind(record, self)
  claim if succeeds { identical(picks, old picks + picks_that_apply(self, record)) }

  for pick in @common { picks.push(pick) }

  branches = @branches else return
  for pick in branches.picks_for(record) { picks.push(pick.value) }
}

fn cut_fields(picks: [read Pick], record: Tree, edit room: Room) -> Tree fails AnswerError {
  // Whatever else the record holds, the view has each name that was picked, and no other. The next
  // claim implies this only if `names_in_order` is right, so this one is worded without it.
  claim if succeeds {
    every name: Text {
      (result.member_named(name) is not none) == picks.any(pick => pick.name == name)
    }
  }

  claim if succeeds {
    has_fields(record, picks) and is_record_view(result, record, picks)
  }

  claim if succeeds { room.has_lost(json_size(result), old room) }
  claim if fails error {
    is_justified(error, not has_fields(record, picks), old room.left)
  }

  var view = json.from_members([])
  groups = by_name(picks)
  room.reserve(() => punctuation_size(groups.size))
  for at in 0..groups.size {
    // The view so far has the right names, and the right value under each.
    invariant view is :object(members) and members.names == groups.keys()[..at]
    invariant view is :object(members)
      and every i in 0..at { is_field_view(members.values[i], record, groups.value_at(i)) }
    invariant every i in 0..at { has_field(record, groups.value_at(i)) }
    invariant view is :object(members)
      and room.has_lost(punctuation_size(groups.size) + members_size(members), old room)

    name = groups.key_at(at)
    namesakes = groups.value_at(at)
    prove view.has_no_member(name)
    room.reserve(() => name_size(name))

    // allow(may-not-terminate): It goes down the Picks, whose depth `expand` has limited.
    _ = view.put(name, cut_field(namesakes, record, edit room))
  }

  view
}

fn by_name(picks: [read Pick]) -> Map<Str, List<read Pick>> {
  claim result.keys() == names_in_order(picks)
  claim every pick in picks { result.has(pick.name) }
  claim every name, _ in result { picks.any(pick => pick.name == name) }
  claim every name, group in result { identical(group, named(picks, name)) }

  // `group_by` does the same, but doesn't claim the order of its groups.
  var groups = Map<Str, List<read Pick>>()
  for at, pick in picks {
    invariant groups.keys() == names_in_order(picks[..at])
    invariant every name, group in groups { identical(group, named(picks[..at], name)) }
    invariant every earlier in picks[..at] { groups.has(earlier.name) }

    prove if not groups.has(pick.name) { named(picks[..at], pick.name).size == 0 }
    prove groups.has(pick.name) == groups.keys().has(pick.name)
    groups.get_or_insert(pick.name, []).push(pick)
  }

  groups
}

// Picks with the same name are for the same field, since a request with a clash is refused.
fn cut_field(namesakes: [read Pick], record: Tree, edit room: Room) -> Tree fails AnswerError {
  claim if succeeds {
    has_field(record, namesakes) and is_field_view(result, record, namesakes)
  }

  claim if succeeds { room.has_lost(json_size(result), old room) }
  claim if fails error {
    is_justified(error, not has_field(record, namesakes), old room.left)
  }

  first = namesakes[0]
  value = member(record, first.key)
  if first.inner is none { return copy_value(value, edit room) }

  var sources = List<read Picks>()
  for pick in namesakes {
    if pick.inner is some(inner) { sources.push(inner) }
  }

  cut_value(sources, value, first.list_depth, edit room) catch error {
    fail error.under(".{first.key}")
  }
}

// There's more than one source if the requester asked for this record in several branches.
fn cut_value(sources: [read Picks], value: Tree, list_depth: Size, edit room: Room) -> Tree
    fails AnswerError {
  spec is_whole = is_complete(value, sources, list_depth)

  claim if succeeds { is_whole and is_view(result, value, sources, list_depth) }
  claim if succeeds { room.has_lost(json_size(result), old room) }
  claim if fails error { is_justified(error, not is_whole, old room.left) }

  if value is :null { return copy_value(value, edit room) }
  if list_depth == 0 {
    if value is not :object(_) { fail AnswerError { path: "", problem: :not_a_record } }
    return cut_fields(gather(sources, value), value, edit room)
  }

  :list(items) = value else fail AnswerError { path: "", problem: :not_a_list }
  room.reserve(() => punctuation_size(items.size))
  var views = List<Tree>()
  views.reserve(items.size)
  for at, item in items {
    invariant room.has_lost(
      punctuation_size(items.size) + views.sum(view => json_size(view)),
      old room,
    )

    views.push(cut_value(sources, item, list_depth - 1, edit room) catch error {
      fail error.under("[{at}]")
    })
  }

  :list(views)
}

fn copy_value(value: Tree, edit room: Room) -> Tree fails AnswerError {
  room.reserve(() => value_size(value))
  value
}

// An unknown kind is refused, since there's no telling which branches it belongs in.
fn Branches.picks_for(self, record: Tree) -> [Frozen<Pick>] fails AnswerError {
  from self

  if member(record, @kind_key) is :text(kind) and @possible.has(kind) {
    return @by_kind.get(kind) else []
  }

  fail AnswerError { path: ".{@kind_key}", problem: :unknown_kind }
}

fn member(record: Tree, key: Str) -> read Tree fails AnswerError {
  from record

  record.get(key) else fail AnswerError { path: ".{key}", problem: :missing }
}

fn AnswerError.under(self, step: Str) -> AnswerError { AnswerError { ..self, path: step + @path } }
