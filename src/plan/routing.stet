// Decides which variables are passed to functions and which remain shared, and so what main() is.
part of plan

// Decides where each variable lives, starting from a first arrangement of the statements.
fn settle(script: Script, names: Names, take steps: List<Step>, take stays: List<Bool>) -> Plan {
  proved require dependencies.models(steps, script.statements),
    is_safe_order(script.statements, stays),
    schedule.postpones_timed(steps, stays)
  proved require lists_setters(names.by_name, script.statements),
    lists_uses(names.by_name, script.statements)
  claim is_safe_order(script.statements, result.stays)
  claim schedule.postpones_timed(old steps, result.stays)
  claim shares_safely(script.statements, result) and hides_nothing(script.statements, result)
  claim keeps_objects(script, result) and keeps_classes(script, result)
  claim passes_only_from_main(script.statements, result)

  // A shared variable gets its first value on import, if it can, so that the functions that use it
  // work then. That may make other variables shared in turn.
  statements = script.statements
  roles = steps.map(step => step.role)
  allowed = may_set_early(script, steps)
  var shared = Map<Text, Shared>(), passed = Map<Text, List<Size>>()
  loop {
    invariant dependencies.models(steps, statements)
    invariant is_safe_order(statements, stays)
    invariant differ_only_in_first_values(steps, old steps)
      and schedule.postpones_timed(old steps, stays)

    passed = route_variables(Placed { statements, names, stays }, roles, edit shared)
    unpassable = needed_in_module(script, passed)
    if keep_first_values(edit steps, names, shared, allowed) {
      stays = schedule.arrange(steps) catch _ {
        panic("letting more stay can't block a definition")
      }
    } else if not unpassable.is_empty() {
      // This comes last, so that every other reason has been found.
      shared = in_order(names, shared, unpassable)
    } else {
      break
    }
  }

  only_calls_main =
    stays.count(stay => not stay) == 1 and statements.any(statement => statement.kind is :main_call)
  globals =
    shared.keys().filter(name => names.get(name).setters.any(setter => not stays[setter.statement]))
  main: Main? = if only_calls_main { none } else { Main { name: main_name(script), globals } }
  plan = Plan { stays, main, shared, receivers: receivers(statements, passed) }
  proof routes_reach_statements(statements, names.by_name, plan, passed)
  proof passes_only_what_waits(statements, names.by_name, plan, passed)
  plan
}

// Adds to `shared`, and returns the other variables, each with the functions that it's passed to.
fn route_variables(
  placed: Placed,
  roles: [Role],
  edit shared: Map<Text, Shared>,
) -> Map<Text, List<Size>> {
  claim every variable, _ in result { not shared.has(variable) }
  claim every variable, _ in result { only_waits(placed.names.by_name, variable, placed.stays) }
  claim every variable, name in placed.names.by_name {
    is_routed(variable, name, placed.stays, shared, result)
  }

  var passed = Map<Text, List<Size>>()
  for variable, name in placed.names.by_name {
    invariant every done, _ in passed { not shared.has(done) and not _rest.has(done) }
    invariant every done, _ in passed { only_waits(placed.names.by_name, done, placed.stays) }
    invariant every done, its in placed.names.by_name {
      _rest.has(done) or is_routed(done, its, placed.stays, shared, passed)
    }

    is_variable = name.has(:assigns) or name.setters.any(setter => {
      not placed.stays[setter.statement] or roles[setter.statement] is :variable
    })

    if not is_variable or shared.has(variable) { continue }
    passed[variable] = placed.receivers(variable) catch reason {
      shared[variable] = reason
      continue
    }
  }

  passed
}

// Returns the variables that could be passed, but mustn't belong to main().
fn needed_in_module(script: Script, passed: Map<Text, List<Size>>) -> Map<Text, Shared> {
  claim every variable, _ in passed {
    if script.outlasting_line is not none or script.classes.has(variable) { result.has(variable) }
  }

  var found = Map<Text, Shared>()
  for variable, _ in passed {
    if script.outlasting_line is some(line) {
      found[variable] = Shared { why: :outlasts_main, line, subject: "" }
    } else if script.classes.get(variable) is some(line) {
      found[variable] = Shared { why: :makes_class, line, subject: "" }
    }
  }

  found
}

// Returns the variables of both, in the order that the script first sets them.
fn in_order(names: Names, shared: Map<Text, Shared>, more: Map<Text, Shared>) -> Map<Text, Shared> {
  var all = Map<Text, Shared>()
  for variable, _ in names.by_name {
    if (shared.get(variable) else more.get(variable)) is some(reason) { all[variable] = reason }
  }

  all
}

// Returns whether each statement may stay just because it gives a shared variable its first value.
// Python may free objects in the order that their variables were first set, and a `__del__` would
// show that. So a variable that may hold one can't overtake a waiting statement that sets another.
fn may_set_early(script: Script, steps: [Step]) -> List<Bool> {
  finalized = Set.of(script.finalized)
  var allowed = List<Bool>(), has_set_any = false
  for index, waits in schedule.must_wait(steps) {
    is_finalized = script.statements[index].bindings.any(binding => finalized.has(binding.name))
    allowed.push(not (is_finalized and has_set_any))
    if waits and steps[index].leaves.any(mark => mark is :set(_)) { has_set_any = true }
  }

  allowed
}

// Returns whether it changed any step.
fn keep_first_values(
  edit steps: List<Step>,
  names: Names,
  shared: Map<Text, Shared>,
  allowed: [Bool],
) -> Bool {
  claim differ_only_in_first_values(steps, old steps)

  var has_changed = false
  for variable, _ in shared {
    first = names.get(variable).setters.first() else continue
    if allowed[first.statement] and steps[first.statement].role is :variable {
      steps[first.statement].role = :constant
      has_changed = true
    }
  }

  has_changed
}

fn receivers(statements: [Statement], passed: Map<Text, List<Size>>) -> List<Receiver> {
  claim every receiver in result {
    every variable in receiver.variables { passed.has(variable) }
  }

  claim every variable, functions in passed {
    every function in functions { receives(result, function, variable) }
  }

  var by_function = Map<Size, List<Text>>()
  for variable, functions in passed {
    invariant every _, names in by_function {
      every name in names { passed.has(name) }
    }

    invariant every done, given in passed {
      _rest.has(done)
        or every function in given { by_function.get(function) is some(names) and names.has(done) }
    }

    spec before = by_function
    for at, function in functions {
      invariant every _, names in by_function {
        every name in names { passed.has(name) }
      }

      invariant every other, had in before {
        by_function.get(other) is some(names) and every name in had { names.has(name) }
      }

      invariant every done in functions[..at] {
        by_function.get(done) is some(names) and names.has(variable)
      }

      by_function.get_or_insert(function, []).push(variable)
    }
  }

  found = by_function.map((statement, variables) => {
    Receiver { statement, name: sharing.function_name(statements[statement]), variables }
  })

  found.sorted_by(receiver => receiver.statement)
}

fn main_name(script: Script) -> Text {
  var name = "main"
  while script.identifiers.has(name) { name = "run_{name}" }
  name
}
