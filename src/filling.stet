// Turns a request's items into what its requester could have written without variables and
// directives.
//
// This is done once, before the items are expanded, so what's dropped costs nothing there.
import ./arguments { Bindings, Value }
import ./refusals { RequestError }
import ./syntax { Item }

// Spells arguments with their variables' values, deletes what's dropped, and leaves no condition
// at any depth. Mistakes with variables are refused even in what's dropped.
pub fn fill_in(edit items: List<Item>, bindings: Bindings) fails RequestError {
  claim if fails error {
    error is :undeclared_variable(_) | :missing_value(_) | :bad_value(..)
  }

  // allow(may-not-terminate): It goes down the items, whose depth `syntax.parse` has limited.
  for edit item in items {
    match edit item {
      :field(field) => {
        if arguments.has_variables(field.given) {
          for _, value in field.given { check_declared(value, bindings) }
          field.arguments = arguments.spell(field.given, bindings)
        }

        fill_in(edit field.items, bindings)
      }
      :branch(branch) => fill_in(edit branch.items, bindings)
      :group(inner) => fill_in(edit inner, bindings)
      :spread(_) | :condition(_) => {}
    }
  }

  if items.any(item => item is :condition(_)) { items = kept(replace(edit items, []), bindings) }
}

fn check_declared(value: Value, bindings: Bindings) fails RequestError {
  claim if fails error { error is :undeclared_variable(_) }

  match value {
    :variable(name) => if not bindings.has(name) { fail :undeclared_variable(name) }
    :list(items) => for item in items { check_declared(item, bindings) }
    :object(members) => for _, member in members { check_declared(member, bindings) }
    :null | :word(_) | :number(_) | :string(_) => {}
  }
}

fn kept(take items: List<Item>, bindings: Bindings) -> List<Item> fails RequestError {
  var left = List<Item>(), is_next_kept = true
  for item in take items {
    match take item {
      :condition(directive) => if is_true(directive.test, bindings) != directive.keeps_if {
        is_next_kept = false
      }
      other => if replace(edit is_next_kept, true) { left.push(other) }
    }
  }

  left
}

fn is_true(test: Value, bindings: Bindings) -> Bool fails RequestError {
  :variable(name) = test else return test is :word("true")
  entry = bindings.get(name) else fail :undeclared_variable(name)
  binding = entry else fail :missing_value(name)
  match binding.value {
    :word("true") => true
    :word("false") => false
    else => fail :bad_value(name, name, :unfitting("Boolean!"))
  }
}
