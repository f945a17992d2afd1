// Turns a request's items into what its requester could have written without directives.
//
// This is done once, before the items are expanded, so what's dropped costs nothing there.
import ./syntax { Directive, Item }

// Deletes what's dropped, and leaves no conditional item at any depth.
pub fn fill_in(edit items: List<Item>) {
  for edit item in items {
    match edit item {
      :field(field) => fill_in(edit field.items)
      :branch(branch) => fill_in(edit branch.items)
      :group(inner) | :conditional(_, inner) => fill_in(edit inner)
      :spread(_) => {}
    }
  }

  if items.any(item => item is :conditional(..)) { items = kept(replace(edit items, [])) }
}

fn kept(take items: List<Item>) -> List<Item> {
  var left = List<Item>()
  for item in take items {
    match take item {
      :conditional(directive, inner) => if keeps(directive) { left.append(inner) }
      other => left.push(other)
    }
  }

  left
}

fn keeps(directive: Directive) -> Bool { (directive.test is :word("true")) == directive.keeps_if }
