// Works out what each of a query's variables stands for, and checks it against its type.
import ./arguments { Binding, Bindings }
import ./fitting { Misfit }
import ./refusals { RequestError, ValueProblem }
import ./schema { Schema }
import ./syntax { Variable }

// A text with no query or several binds nothing, and is refused for that later.
pub fn bind(written: syntax.Document, schema: Schema) -> Bindings fails RequestError {
  var bindings: Bindings = Map()
  [query] = written.queries else return bindings
  for variable in query.variables {
    if bindings.has(variable.name) { fail :duplicate_variable(variable.name) }
    bindings[variable.name] = bind_one(variable, schema)
  }

  bindings
}

fn bind_one(variable: Variable, schema: Schema) -> Binding? fails RequestError {
  name = variable.name
  if variable.default is some(value) {
    if arguments.find_variable(value) is some(path) {
      fail :bad_default(name, name + path, :is_variable)
    }

    fitting.check_constant(schema, value, variable.expected) catch misfit {
      fail :bad_default(name, name + misfit.path, problem_of(misfit))
    }

    return Binding { value }
  }

  if variable.expected.is_non_null() { fail :missing_value(name) }
  none
}

fn problem_of(misfit: Misfit) -> ValueProblem {
  match misfit.problem {
    :unknown => :unknown_member
    :missing => :missing_member
    :unfitting(expected) => :unfitting("{expected}")
  }
}
