// Works out what each of a query's variables stands for, and checks it against its type.
import json { Tree }
import ./arguments { Binding, Bindings, Value }
import ./fitting { Misfit }
import ./importing { BadKey }
import ./refusals { RequestError, ValueProblem }
import ./schema { Schema }
import ./syntax { Variable }

// `values` is an object, or null if there are none.
pub fn bind(declared: [Variable], values: Tree, schema: Schema) -> Bindings fails RequestError {
  claim if succeeds {
    (every variable in declared {
      result.get(variable.name) is some(entry) and is_bound_well(entry, variable, values, schema)
    }) and every name, _ in result { declared.any(variable => variable.name == name) }
  }

  if values is not :object(_) | :null { fail :values_not_an_object }

  var bindings: Bindings = Map()
  for variable in declared {
    if bindings.has(variable.name) { fail :duplicate_variable(variable.name) }
    bindings[variable.name] = bind_one(variable, values, schema)
  }

  bindings
}

// What a variable stands for fits its type, and so does its default. A given value comes first.
spec fn is_bound_well(entry: Binding?, variable: Variable, values: Tree, schema: Schema) -> Bool {
  if variable.default is some(default)
      and not fitting.fits(schema, Map(), default, variable.expected) {
    return false
  }

  binding = entry
    else return values.get(variable.name) is none
      and variable.default is none
      and not variable.expected.is_non_null()
  fitting.fits(schema, Map(), binding.value, variable.expected)
    and match values.get(variable.name) {
      some(given) => importing.stands_for(binding.value, given)
      none => identical(variable.default, binding.value)
    }
}

fn bind_one(variable: Variable, values: Tree, schema: Schema) -> Binding? fails RequestError {
  if variable.default is some(default) { check_default(variable, default, schema) }
  if values.get(variable.name) is some(given) {
    return Binding(read_given(variable, given, schema))
  }

  if variable.default is some(default) { return Binding(default) }
  if variable.expected.is_non_null() { fail :missing_value(variable.name) }
  none
}

fn check_default(variable: Variable, default: Value, schema: Schema) fails RequestError {
  name = variable.name
  if arguments.find_variable(default) is some(path) {
    fail :bad_default(name, name + path, :is_variable)
  }

  fitting.check_constant(schema, default, variable.expected) catch misfit {
    fail :bad_default(name, name + misfit.path, problem_of(misfit))
  }
}

fn read_given(variable: Variable, given: Tree, schema: Schema) -> Value fails RequestError {
  name = variable.name
  value = importing.to_value(schema, given, schema.leaf(variable.expected.name)) catch error {
    match error {
      BadKey(bad) => fail :bad_value(name, name + bad.path, :bad_key)
      TooDeep(_) => fail :too_deep
    }
  }

  fitting.check_constant(schema, value, variable.expected) catch misfit {
    fail :bad_value(name, name + misfit.path, problem_of(misfit))
  }

  value
}

fn problem_of(misfit: Misfit) -> ValueProblem {
  match misfit.problem {
    :unknown => :unknown_member
    :missing => :missing_member
    :unfitting(expected) => :unfitting("{expected}")
  }
}
