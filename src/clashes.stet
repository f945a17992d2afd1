// The rules that refuse two fields of one record that have one name, since its view has room for
// only one. `pairs` finds the fields to try them on.
import ./overlaps { Overlaps }
import ./pairs { Clash, Suspect }
import ./wants { Want }

// Refuses two fields that could have different values. Two spellings are one value if they come to
// the same arguments for each kind that they're both asked of. It's inline since a request can
// have millions of pairs.
pub inline fn check_one_value(edit overlaps: Overlaps, first: Suspect, second: Suspect)
    fails Clash {
  if differ(edit overlaps, first, second) { fail clash_between(first.want, second.want) }
}

// This is stricter, for arguments that are final. A record that's still in two spellings would be
// fetched twice, and come back in halves.
pub fn check_one_fetch(edit overlaps: Overlaps, first: Suspect, second: Suspect) fails Clash {
  if first.want.inner is not none and first.want.call != second.want.call {
    fail clash_between(first.want, second.want)
  }

  check_one_value(edit overlaps, first, second)
}

// Records that are wrapped differently would be fetched apart, and the two answers needn't line up.
// GraphQL refuses one name for those too.
inline fn differ(edit overlaps: Overlaps, first: Suspect, second: Suspect) -> Bool {
  if first.want.record_wrapping() != second.want.record_wrapping() { return true }
  if first.want.call.field != second.want.call.field { return true }
  if first.want.call.arguments == second.want.call.arguments { return false }
  if first.want.scope.kinds.is_empty() { return true }
  if first.decisive.is_empty() and second.decisive.is_empty() { return false }

  asks_more(edit overlaps, first, second) or asks_more(edit overlaps, second, first)
}

// Whether `first` has an argument that `second` lacks, and that some kind of both would notice.
fn asks_more(edit overlaps: Overlaps, first: Suspect, second: Suspect) -> Bool {
  if first.decisive.is_empty() { return false }

  shared = overlaps.count_shared(first.kinds, second.kinds)
  first.decisive.any(own => {
    overlaps.count_shared(own.holders, second.kinds) < shared
      and not second.decisive.any(other => other.argument == own.argument)
  })
}

fn clash_between(first: Want, second: Want) -> Clash {
  if first.call != second.call {
    return Clash { path: first.name, first: "{first.call}", second: "{second.call}" }
  }

  Clash {
    path: first.name,
    first: "{first.call}: {first.returns}",
    second: "{second.call}: {second.returns}",
  }
}
