// Checks a field's arguments against their declaration.
import ./arguments { Members }
import ./declarations { Parameters }

// The path starts at an argument.
pub data Misfit { path: Text, problem: Problem }
pub type Problem = unknown | missing

pub fn check(given: Members, declared: Parameters) fails Misfit {
  for name, _ in given {
    if not declared.types.has(name) { fail Misfit { path: name, problem: :unknown } }
  }

  for name in declared.required {
    if not given.has(name) { fail Misfit { path: name, problem: :missing } }
  }
}
