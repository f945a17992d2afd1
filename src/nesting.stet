// Refuses a variable whose value would nest too deeply if it were written where it's used.
//
// This comes before the request is checked, since checking goes down the value at each place.
import ./arguments { Bindings }
import ./refusals { RequestError }
import ./syntax { Fragment, Item }
import ./tokens

// `included` names the shared fragments that may use the request's variables.
pub fn check(
  written: syntax.Document,
  shared: Map<Text, Fragment>,
  included: [Text],
  bindings: Bindings,
) fails RequestError {
  if bindings.is_empty() { return }

  for query in written.queries { check_items(query.items, 1, bindings) }
  for (_, fragment) in written.fragments { check_items(fragment.items, 1, bindings) }
  for name in included { check_items(shared[name].items, 1, bindings) }
}

// `depth` counts the braces around the items.
fn check_items(items: [Item], depth: Size, bindings: Bindings) fails RequestError {
  claim if fails error { error is :too_deep }

  // allow(may-not-terminate): It goes down the items, whose depth `syntax.parse` has limited.
  for item in items {
    match item {
      :field(field) => {
        for _, value in field.given {
          if arguments.depth_of(value, bindings) > tokens.value_levels(depth) { fail :too_deep }
        }

        check_items(field.items, depth + 1, bindings)
      }
      :branch(branch) => check_items(branch.items, depth + 1, bindings)
      :group(inner) => check_items(inner, depth + 1, bindings)
      :spread(_) | :condition(_) => {}
    }
  }
}
