// Chooses the arguments to send for the fields whose types disagree about a default.
//
// Expanding leaves out every default that it can, one mention at a time. But a record's fields that
// share a name have to be one fetch, so some of those arguments go back in.
part of wants

// Fields that become one in the view, though they're spelled differently. For the position of each,
// this has the arguments that any of its group has to send, such as `size: 64`.
pub type Groups { needed: Map<Size, Frozen<Set<Text>>> = Map() }

pub fn Groups.new() -> Groups { Groups {} }

pub fn Groups.is_empty(self) -> Bool { @needed.is_empty() }

pub fn Groups.add(edit self, members: [read Want]) {
  var needed = Set<Text>()
  for want in members {
    for argument in arguments.split(want.call.arguments) { needed.add(argument) }
  }

  shared = Frozen.of(needed)
  for want in members { @needed[want.position] = shared }
}

// `may_clash` says that some field couldn't be given a namesake's argument, since its type doesn't
// declare it.
pub data Settled { wants: Wants, may_clash: Bool }

pub fn settle(tree: Wants, schema: Schema, groups: Groups, max_size: Size?) -> Settled
    fails RequestError {
  claim if succeeds and max_size is some(limit) {
    every depth: Size { result.wants.weight(depth) <= limit }
  }

  var settler = Settler { schema, groups, overlaps: Overlaps(schema), max_size }
  wants = settler.settle(tree)
  Settled { wants, may_clash: settler.may_clash }
}

type Settler {
  schema: read Schema,
  groups: read Groups,
  overlaps: Overlaps,
  max_size: Size?,
  size: Size = 0,
  may_clash: Bool = false,
}
  claim if @max_size is some(limit) { @size <= limit }

// The arguments to send to some of a want's records.
type Piece { scope: Scope, arguments: Text }

fn Settler.settle(edit self, tree: Wants) -> Wants fails RequestError {
  claim if fails error { error is :too_large(_) }
  claim @max_size == old @max_size and @size >= old @size
  claim if succeeds {
    every depth: Size { result.weight(depth) <= @size - old @size }
  }

  var settled = Wants { whole: tree.whole }
  for mention, want in tree.fields {
    for at, piece in @pieces_of(want) {
      @count(want, piece)
      var inner: Wants? = none

      // allow(may-not-terminate): It goes down a tree, whose depth `expand` has limited.
      if want.inner is some(below) { inner = @settle(below) }
      settled.fields[Mention { ..copy mention, piece: at }] = want.sent_as(piece, inner)
    }
  }

  settled
}

// A want has one piece, unless its kinds need different arguments.
fn Settler.pieces_of(edit self, want: Want) -> List<Piece> {
  needed = @groups.needed.get(want.position)
    else return [Piece { scope: want.scope, arguments: want.call.arguments }]
  field = want.call.field
  var own = arguments.split(want.call.arguments)
  for argument in want.left_out {
    if needed.has(argument) { own.push(argument) }
  }

  // What a namesake has to send is also sent to each kind that would take it as its default.
  kinds = @overlaps.id_of(want.scope)
  var wanted = List<Str>(), is_uniform = true
  for argument in needed.value {
    if own.any(other => arguments.name_of(other) == arguments.name_of(argument)) { continue }

    holders = @overlaps.size_of(@overlaps.with_default(kinds, field, argument))
    if holders == 0 { continue }
    wanted.push(argument)
    if holders < want.scope.kinds.size
        or not @schema.declares(want.scope.type_name(), field, argument) {
      is_uniform = false
    }
  }

  if is_uniform {
    return [Piece { scope: want.scope, arguments: arguments.join_sorted(own + wanted) }]
  }

  want.scope.kinds.map(kind => {
    scope = @scope_for(want, kind)
    defaults = wanted.filter(argument => @schema.is_default(kind, field, argument))
    added = defaults.filter(argument => @schema.declares(scope.type_name(), field, argument))
    if added.size < defaults.size { @may_clash = true }
    Piece { scope, arguments: arguments.join_sorted(own + added) }
  })
}

// The field is sent on the kind itself, unless that would change its type or what it requires.
fn Settler.scope_for(self, want: Want, kind: Str) -> Scope {
  sent_on = want.scope.type_name()
  scope = want.scope.narrow(@schema, kind) else panic("a scope's own kinds are possible in it")
  is_same = @schema.field(kind, want.call.field) == want.returns
    and not @schema.requires_more(kind, sent_on, want.call.field)
  if is_same { scope } else { scope.seen_as(sent_on) }
}

fn Settler.count(edit self, want: Want, piece: Piece) fails RequestError {
  text = want.name.size + want.call.field.size + piece.arguments.size
  amount = 1 + text / bytes_per_unit + scope_size(piece.scope)
  if @max_size is some(limit) and amount > limit - @size { fail :too_large(limit) }
  @size += amount
}

fn Want.sent_as(self, piece: Piece, take inner: Wants?) -> Want {
  Want {
    name: @name,
    call: Call { field: @call.field, arguments: piece.arguments },
    returns: @returns,
    scope: piece.scope,
    position: @position,
    inner,
  }
}
