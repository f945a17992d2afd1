// Chooses the arguments to send for the fields whose types disagree about a default.
//
// Expanding leaves out every default that it can, one mention at a time. But some of those go back
// in, since parts that write the same arguments have to share a fetch, and so do a record's fields
// that share a name.
part of wants

// Fields that become one in the view though they're spelled differently, by their positions.
pub type Groups { by_position: Map<Size, Frozen<Group>> = Map() }

// The arguments, such as `size: 64`, that any of them has to send, and those that all of them
// spell out and could leave out.
type Group { needed: Set<Text>, common: Set<Text> }

pub fn Groups.new() -> Groups { Groups {} }

pub fn Groups.is_empty(self) -> Bool { @by_position.is_empty() }

pub fn Groups.add(edit self, members: [read Want]) {
  var group = Group { needed: Set(), common: Set.of(members[0].left_out) }
  for want in members {
    for argument in arguments.split(want.call.arguments) { group.needed.add(argument) }
    group.common.retain(argument => want.left_out.has(argument))
  }

  shared = Frozen.of(group)
  for want in members { @by_position[want.position] = shared }
}

// `may_clash` says that some field couldn't be given a namesake's argument, since its type doesn't
// declare it.
pub data Settled { wants: Wants, may_clash: Bool }

pub fn settle(tree: Wants, schema: Schema, groups: Groups, max_size: Size?) -> Settled
    fails RequestError {
  claim if succeeds and max_size is some(limit) {
    every depth: Size { result.wants.weight(depth) <= limit }
  }

  chooser = Chooser { schema, groups, families: Families(schema), overlaps: Overlaps(schema) }
  var settler = Settler { chooser, max_size }
  wants = settler.settle(tree, settler.chooser.families.place_of(Set.of([schema.root])))
  Settled { wants, may_clash: settler.chooser.may_clash }
}

// Copies a tree with the chosen arguments, and counts it afresh.
type Settler { chooser: Chooser, max_size: Size?, size: Size = 0 }
  claim if @max_size is some(limit) { @size <= limit }

fn Settler.settle(edit self, tree: Wants, place: PlaceId) -> Wants fails RequestError {
  claim if fails error { error is :too_large(_) }
  claim @max_size == old @max_size and @size >= old @size
  claim if succeeds {
    every depth: Size { result.weight(depth) <= @size - old @size }
  }

  var settled = Wants { whole: tree.whole }
  for mention, want in tree.fields {
    invariant every depth: Size { settled.weight(depth) <= @size - old @size }

    family = @chooser.families.of(place, want.scope.type_name(), want.call.field)
    for at, piece in @chooser.pieces_of(want, family) {
      invariant every depth: Size { settled.weight(depth) <= @size - old @size }

      // allow(may-not-terminate): It goes down a tree, whose depth `expand` has limited.
      sent = @settle_piece(want, piece, family.inner)
      _ = settled.fields.get_or_insert(Mention { ..copy mention, piece: at }, sent)
    }
  }

  settled
}

fn Settler.settle_piece(edit self, want: Want, piece: Piece, below: PlaceId) -> Want
    fails RequestError {
  claim if fails error { error is :too_large(_) }
  claim @max_size == old @max_size and @size >= old @size
  claim if succeeds {
    every depth: Size { result.weight(depth) <= @size - old @size }
  }

  call = Call { field: want.call.field, arguments: piece.arguments }
  bytes = want.name.size + call.field.size + call.arguments.size
  amount = 1 + bytes / bytes_per_unit + scope_size(piece.scope)
  if @max_size is some(limit) and amount > limit - @size { fail :too_large(limit) }
  @size += amount

  var inner: Wants? = none
  if want.inner is some(tree) { inner = @settle(tree, below) }
  Want {
    name: want.name,
    call,
    returns: want.returns,
    scope: piece.scope,
    position: want.position,
    inner,
  }
}

type Chooser {
  schema: read Schema,
  groups: read Groups,
  families: Families,
  overlaps: Overlaps,
  may_clash: Bool = false,
}

// The arguments to send to some of a want's records.
type Piece { scope: Scope, arguments: Text }

// A want has one piece, unless its kinds need different arguments.
fn Chooser.pieces_of(edit self, want: Want, family: Family) -> List<Piece> {
  group = @groups.by_position.get(want.position)
  var own = arguments.split(want.call.arguments)
  for argument in want.left_out {
    if is_sent_anyway(argument, family, group) { own.push(argument) }
  }

  if group is some(namesakes) { return @evened(want, own, namesakes.needed) }
  [Piece { scope: want.scope, arguments: with_more(own, []) }]
}

// Adds what a namesake has to send, for each kind that would take it as its default.
fn Chooser.evened(edit self, want: Want, own: [Str], needed: Set<Text>) -> List<Piece> {
  field = want.call.field
  kinds = @overlaps.id_of(want.scope)
  var wanted = Set<Text>(), is_uniform = true
  for argument in needed {
    if own.any(other => arguments.name_of(other) == arguments.name_of(argument)) { continue }

    holders = @overlaps.size_of(@overlaps.with_default(kinds, field, argument))
    if holders == 0 { continue }
    wanted.add(argument)
    if holders < want.scope.kinds.size
        or not @schema.declares(want.scope.type_name(), field, argument) {
      is_uniform = false
    }
  }

  if is_uniform {
    return [Piece { scope: want.scope, arguments: with_more(own, wanted.keys()) }]
  }

  want.scope.kinds.map(kind => {
    scope = @scope_for(want, kind)
    defaults = @schema.declaration(kind, field).defaults
      .map((name, value) => "{name}: {value}")
      .filter(argument => wanted.has(argument))
    added = defaults.filter(argument => @schema.declares(scope.type_name(), field, argument))
    if added.size < defaults.size { @may_clash = true }
    Piece { scope, arguments: with_more(own, added) }
  })
}

fn with_more(own: [Str], added: [Text]) -> Text {
  var all = copy own
  for argument in added { all.push(argument) }
  arguments.join(all.sorted_by(argument => arguments.name_of(argument)))
}

// Whether to send an argument that its own field could leave out.
fn is_sent_anyway(argument: Str, family: Family, group: read Frozen<Group>?) -> Bool {
  if group is some(namesakes) and not namesakes.common.has(argument) {
    return namesakes.needed.has(argument)
  }

  not family.agrees_on(argument)
}

// The field is sent on the kind itself, unless that would change its type or what it requires.
fn Chooser.scope_for(self, want: Want, kind: Str) -> Scope {
  sent_on = want.scope.type_name()
  scope = want.scope.narrow(@schema, kind) else panic("a scope's own kinds are possible in it")
  is_same = @schema.field(kind, want.call.field) == want.returns
    and not @schema.requires_more(kind, sent_on, want.call.field)
  if is_same { scope } else { scope.seen_as(sent_on) }
}
