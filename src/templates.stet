// Keeps track of the shared fragments that each request has to fill in for itself.
//
// A *template* is a shared fragment that has a variable or a directive, or includes a template. The
// other shared fragments are the same for every request, so they're never checked again or copied.
import ./arguments
import ./syntax { Fragment, Item }

// Each template, with the fragments that it names.
pub type Templates { spreads: Map<Text, List<Text>> = Map() }

pub fn Templates.new() -> Templates { Templates {} }

// Notes which of these new shared fragments are templates. They may come in any order.
pub fn Templates.add(edit self, fragments: Map<Text, Fragment>) {
  var includers = Map<Text, List<Text>>(), found = List<Text>()
  for name, fragment in fragments {
    spreads = spreads_in(fragment.items)
    if has_blanks(fragment.items) or spreads.any(other => @spreads.has(other)) { found.push(name) }
    for other in spreads { includers.get_or_insert(other, []).push(name) }
  }

  for name in reachable(found, includers) { @spreads[name] = spreads_in(fragments[name].items) }
}

// Returns the templates that any part of the text includes, directly or not.
pub fn Templates.included_by(self, written: syntax.Document) -> List<Text> {
  if @spreads.is_empty() { return [] }

  var named = List<Text>()
  for query in written.queries { named.append(spreads_in(query.items)) }
  for (_, fragment) in written.fragments { named.append(spreads_in(fragment.items)) }
  reachable(named, @spreads).filter(name => @spreads.has(name))
}

// It doesn't recurse, since a chain of fragments can be of any length.
fn reachable(take pending: List<Text>, edges: Map<Text, List<Text>>) -> List<Text> {
  var seen = Set<Text>()
  while pending.pop() is some(name) {
    if seen.add(name) and edges.get(name) is some(targets) { pending.extend(targets) }
  }

  seen.keys()
}

fn spreads_in(items: [Item]) -> List<Text> {
  var names = List<Text>()
  for item in items {
    match item {
      :field(field) => names.append(spreads_in(field.items))
      :branch(branch) => names.append(spreads_in(branch.items))
      :group(inner) => names.append(spreads_in(inner))
      :spread(name) => names.push(name)
      :condition(_) => {}
    }
  }

  names
}

fn has_blanks(items: [Item]) -> Bool {
  items.any(item => match item {
    :field(field) => arguments.has_variables(field.given) or has_blanks(field.items)
    :branch(branch) => has_blanks(branch.items)
    :group(inner) => has_blanks(inner)
    :condition(_) => true
    :spread(_) => false
  })
}
