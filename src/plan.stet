// Decides everything about a script before any of its text is moved.
import ./dependencies { is_work }
import ./names { Name, Names, lists_setter, lists_setters, lists_uses }
import ./python { Binding, Script, Statement }
import ./rewrite { Main }
import ./schedule { Obstacle, Role, Step }
import ./sharing { Placed, Shared }
import ./terms { clash, defines, does_work, may_act, sets }

// A function with its new parameters, which are in the order that the script first sets them.
pub data Receiver { statement: Size, name: Text, variables: List<Text> }

pub data Plan {
  stays: List<Bool>,
  main: Main?,  // none if the only work is to call the script's own main()
  shared: Map<Text, Shared>,
  receivers: List<Receiver>,
}

// Each number is a position in Script.statements.
pub type Problem = depends_on_work(Obstacle) | inside_work(Size) | reflection(Size)

pub data Refused { problems: List<Problem> }

// All that stay run before all that wait. That's safe if no work stays, every definition does, and
// no statement overtakes one when both have effects, or when one sets a name that the other needs.
spec fn is_safe_order(statements: [Statement], stays: [Bool]) -> Bool {
  stays.size == statements.size
    and (every i, statement in statements {
      (if does_work(statement) { not stays[i] }) and (if defines(statement) { stays[i] })
    })
    and every j, later in statements {
      every i in 0..j {
        if stays[j] and not stays[i] {
          not (may_act(statements[i]) and may_act(later)) and not clash(statements[i], later)
        }
      }
    }
}

spec fn is_passed(statements: [Statement], plan: Plan, variable: Text) -> Bool {
  every j, statement in statements {
    if plan.stays[j] {
      not sets(statement, variable) and every use in statement.uses {
        if use.name == variable and use.timing is not :now { receives(plan.receivers, j, variable) }
      }
    }
  }
}

spec fn receives(receivers: [Receiver], function: Int, variable: Text) -> Bool {
  any receiver in receivers {
    receiver.statement == function and receiver.variables.has(variable)
  }
}

// Returns none if the script has no work to move.
pub fn make(script: Script) -> Plan? {
  // A script is only left as it is if importing it already starts no work.
  claim if succeeds and result is none {
    every statement in script.statements {
      not does_work(statement) or statement.kind is :guarded_call
    }
  }

  claim if succeeds and result is some(plan) { is_safe_order(script.statements, plan.stays) }

  // A variable that a function reassigns remains shared.
  claim if succeeds and result is some(plan) {
    every statement in script.statements {
      every use in statement.uses {
        if use.access is :assigns { plan.shared.has(use.name) }
      }
    }
  }

  // A shared variable is nobody's new parameter, and is declared `global` if main() sets it.
  claim if succeeds and result is some(plan) {
    every receiver in plan.receivers {
      every variable in receiver.variables { not plan.shared.has(variable) }
    }
  }

  claim if succeeds and result is some(plan) and plan.main is some(main) {
    every i, statement in script.statements {
      every binding in statement.bindings {
        if not plan.stays[i] and plan.shared.has(binding.name) { main.globals.has(binding.name) }
      }
    }
  }

  // Nothing that stays loses sight of a variable that main() sets. It's shared, or it's passed to
  // each function that reads it and is set nowhere else.
  claim if succeeds and result is some(plan) {
    every i, statement in script.statements {
      every binding in statement.bindings {
        plan.stays[i]
          or plan.shared.has(binding.name)
          or is_passed(script.statements, plan, binding.name)
      }
    }
  }

  // There's only no new function if nothing but a call of the script's own main() waits.
  claim if succeeds and result is some(plan) and plan.main is none {
    every i, statement in script.statements { plan.stays[i] or statement.kind is :main_call }
  }

  statements = script.statements
  if is_organized(statements) { return none }

  names = Names(statements)
  var steps = dependencies.steps(statements, names)
  var problems = unmovable(statements)
  var stays = schedule.arrange(steps) catch blocked {
    problems.extend(blocked.obstacles.map(obstacle => Problem.depends_on_work(obstacle)))
    fail Refused { problems }
  }

  if not problems.is_empty() { fail Refused { problems } }

  // A shared variable gets its first value on import, if it can, so that the functions that use it
  // work then. That may make other variables shared in turn.
  roles = steps.map(step => step.role)
  var shared = Map<Text, Shared>(), passed = Map<Text, List<Size>>()
  spec first_steps = steps
  loop {
    invariant differ_only_in_first_values(steps, first_steps)
    invariant is_safe_order(statements, stays)

    passed = route_variables(Placed { statements, names, stays }, roles, edit shared)
    if not keep_first_values(edit steps, names, shared) { break }
    stays = schedule.arrange(steps) catch _ { panic("letting more stay can't block a definition") }
  }

  only_calls_main =
    stays.count(stay => not stay) == 1 and statements.any(statement => statement.kind is :main_call)
  globals =
    shared.keys().filter(name => names.get(name).setters.any(setter => not stays[setter.statement]))
  main: Main? = if only_calls_main { none } else { Main { name: main_name(script), globals } }
  planned = Plan { stays, main, shared, receivers: receivers(statements, passed) }
  prove every i, statement in statements {
    every binding in statement.bindings {
      if not planned.stays[i] and not planned.shared.has(binding.name) {
        is_passed(statements, planned, binding.name)
      }
    }
  } by {
    routed_is_passed(statements, names.by_name, planned, passed, i, binding)
  }

  planned
}

proof fn routed_is_passed(
  statements: [Statement],
  by_name: Map<Text, Name>,
  plan: Plan,
  passed: Map<Text, List<Size>>,
  setter: Int,
  binding: Binding,
) {
  require plan.stays.size == statements.size, 0 <= setter < statements.size
  require not plan.stays[setter], not plan.shared.has(binding.name)
  require lists_setters(by_name, statements),
    lists_uses(by_name, statements),
    lists_setter(by_name, setter, binding)
  require every variable, name in by_name {
    is_routed(variable, name, plan.stays, plan.shared, passed)
  }

  require every variable, functions in passed {
    every function in functions { receives(plan.receivers, function, variable) }
  }

  claim is_passed(statements, plan, binding.name)
}

// Adds to `shared`, and returns the other variables, each with the functions that it's passed to.
fn route_variables(
  placed: Placed,
  roles: [Role],
  edit shared: Map<Text, Shared>,
) -> Map<Text, List<Size>> {
  claim every variable, _ in result { not shared.has(variable) }
  claim every variable, name in placed.names.by_name {
    is_routed(variable, name, placed.stays, shared, result)
  }

  var passed = Map<Text, List<Size>>()
  for variable, name in placed.names.by_name {
    invariant every done, _ in passed { not shared.has(done) and not _rest.has(done) }
    invariant every done, its in placed.names.by_name {
      _rest.has(done) or is_routed(done, its, placed.stays, shared, passed)
    }

    is_variable = name.has(:assigns) or name.setters.any(setter => {
      not placed.stays[setter.statement] or roles[setter.statement] is :variable
    })

    if not is_variable or shared.has(variable) { continue }
    passed[variable] = placed.receivers(variable) catch reason {
      shared[variable] = reason
      continue
    }
  }

  passed
}

spec fn is_routed(
  variable: Text,
  name: Name,
  stays: [Bool],
  shared: Map<Text, Shared>,
  passed: Map<Text, List<Size>>,
) -> Bool {
  if shared.has(variable) { return true }
  if any mention in name.mentions { mention.use.access is :assigns } { return false }
  if every setter in name.setters { stays.get(setter.statement) == true } { return true }

  functions = passed.get(variable) else return false
  (every setter in name.setters { stays.get(setter.statement) != true })
    and sharing.covers_readers(functions, name, stays)
}

// Returns whether it changed any step.
fn keep_first_values(edit steps: List<Step>, names: Names, shared: Map<Text, Shared>) -> Bool {
  claim differ_only_in_first_values(steps, old steps)

  var has_changed = false
  for variable, _ in shared {
    invariant differ_only_in_first_values(steps, old steps)

    first = names.get(variable).setters.first() else continue
    if steps[first.statement].role is :variable {
      steps[first.statement].role = :constant
      has_changed = true
    }
  }

  has_changed
}

spec fn differ_only_in_first_values(steps: [Step], before: [Step]) -> Bool {
  steps.size == before.size and every i, step in steps {
    step.has_effect == before[i].has_effect
      and step.leaves == before[i].leaves
      and step.minds == before[i].minds
      and (step.role == before[i].role or (before[i].role is :variable and step.role is :constant))
  }
}

fn receivers(statements: [Statement], passed: Map<Text, List<Size>>) -> List<Receiver> {
  claim every receiver in result {
    every variable in receiver.variables { passed.has(variable) }
  }

  claim every variable, functions in passed {
    every function in functions { receives(result, function, variable) }
  }

  var by_function = Map<Size, List<Text>>()
  for variable, functions in passed {
    invariant every _, names in by_function {
      every name in names { passed.has(name) }
    }

    invariant every done, given in passed {
      _rest.has(done)
        or every function in given { by_function.get(function) is some(names) and names.has(done) }
    }

    spec before = by_function
    for at, function in functions {
      invariant every _, names in by_function {
        every name in names { passed.has(name) }
      }

      invariant every other, had in before {
        by_function.get(other) is some(names) and every name in had { names.has(name) }
      }

      invariant every done in functions[..at] {
        by_function.get(done) is some(names) and names.has(variable)
      }

      by_function.get_or_insert(function, []).push(variable)
    }
  }

  found = by_function.map((statement, variables) => {
    Receiver { statement, name: sharing.function_name(statements[statement]), variables }
  })

  found.sorted_by(receiver => receiver.statement)
}

fn is_organized(statements: [Statement]) -> Bool {
  work = statements.map(statement => statement.kind).filter(is_work)
  work is [] | [:guarded_call]
}

fn unmovable(statements: [Statement]) -> List<Problem> {
  var problems = List<Problem>()
  for index, statement in statements {
    if statement.kind is :definition_in_work { problems.push(:inside_work(index)) }
    if statement.reflection is not none { problems.push(:reflection(index)) }
  }

  problems
}

fn main_name(script: Script) -> Text {
  var name = "main"
  while script.identifiers.has(name) { name = "run_{name}" }
  name
}
