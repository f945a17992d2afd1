// The whole plan for leaving out defaults, as seven steps in order. Start reading here.
//
// An argument that spells out its default is left out, so that `photo` and `photo(size: 64)` are
// one fetch. Where a field's types agree about the default, step 1 does all of that. The rest is
// needed because a server fills in the default of each record's own kind. Say that `size` is 64 for
// a Pet and a Dog, and 128 for a Cat. Then the two spellings are one value for a dog, and two for a
// cat.
part settling

import graph { UnionFind }
import ../budget { Budget }
import ../clashes
import ../expanding
import ../overlaps { Overlaps }
import ../pairs { Pairs }
import ../refusals { RequestError }
import ../schema { Schema }
import ../scopes { Scope }
import ../syntax { Fragment, Item }
import ../wants { Call, Mention, Want, Wants }
import ./choosing { Piece }
import ./families { Families, Family, PlaceId }
import ./namesakes { NamesakeIndex }

// Returns a query's wants, with the arguments to send. It takes what `expanding.expand` does.
pub fn wants_of(
  query: [Item],
  schema: Schema,
  shared: Map<Text, Fragment>,
  own: Map<Text, Fragment>,
  max_size: Size?,
) -> Wants fails RequestError {
  claim if succeeds and max_size is some(limit) {
    every depth: Size { result.weight(depth) <= limit }
  }

  // 1. Trim each default that all of a mention's kinds share (trimming.stet). That's done while
  // expanding, so that two spellings become one mention before their subfields can multiply.
  expanded = expanding.expand(query, schema, shared, own, max_size)

  // Steps 2 and 3 share one pass, since going through the pairs is a request's slowest work.
  var pairs = Pairs(schema), met = UnionFind()
  pairs.for_each(expanded, (edit overlaps, first, second) => {
    // 2. Refuse a name that stands for two values of one record, since a view has room for one.
    clashes.check_one_value(edit overlaps, first, second)

    // 3. Gather the namesakes that pass, since their arguments have to be chosen together.
    _ = met.union(first.number, second.number)
  })

  index = NamesakeIndex(pairs.into_numbered(), met, schema)
  if index.is_empty() and not expanded.has_trimmed() { return expanded }

  // This copies the tree, with steps 4 to 6 for each field. They're in `Settler.pieces_of`, below.
  settled = settle(expanded, schema, index, max_size)

  // 7. Refuse a record that's still in two spellings, since it would come back in halves. That only
  // happens if step 6 had to send it on a kind, and couldn't for lack of a required argument.
  if index.has_any_by_kind() {
    var settled_pairs = Pairs(schema)
    settled_pairs.for_each(settled, clashes.check_one_fetch)
  }

  settled
}

// Returns what to send for one want. That's one piece, unless it has to be sent kind by kind.
fn Settler.pieces_of(edit self, want: Want, scope: Scope, family: Family) -> List<Piece> {
  // 4. Put back a default that another part of the batch could have to send, so that parts that
  // write the same arguments share a fetch. `pet { ... on Dog { photo(size: 64) } }` keeps its
  // argument, since `pet { photo(size: 64) }` can't lose it.
  found = @index.of(want)
  whole = choosing.restore(want, scope, family, found)
  namesakes = found else return [whole]

  // 5. Add a default that a namesake has to send, so that a record is fetched in one piece. Beside
  // `pet { photo(size: 64) }`, a dog's `photo` gets `size: 64` too.
  additions = choosing.find_additions(edit @overlaps, want.call.field, whole, namesakes)
  if additions.suit_all_kinds and not namesakes.is_by_kind { return [whole.plus(additions)] }

  // 6. Otherwise send the field kind by kind, since an addition would change some kind's value, or
  // a namesake's type doesn't declare it.
  choosing.split_by_kind(@schema, want.call.field, whole, additions, namesakes)
}
