// Decides everything about a script before any of its text is moved.
part proofs/plan

import ./dependencies { is_work }
import ./keeping { Unkept }
import ./names { Name, Names, has_only_setters, lists_setters, lists_uses }
import ./python { Import, LineNumber, Script, Statement }
import ./rewrite { Main }
import ./schedule { Obstacle, Role, Step }
import ./sharing { Placed, Shared }
import ./terms {
  conflict, defines, does_work, follows_from_work, is_set_outside_work, is_timed, needs_top_level,
  runs_in_workers, sets, sets_own_name,
}

// A function with its new parameters, which are in the order that the script first sets them.
pub data Receiver { statement: Size, name: Text, variables: List<Text> }

pub data Plan {
  stays: List<Bool>,
  main: Main?,  // none if the only work is to call the script's own main()
  shared: Map<Text, Shared>,
  receivers: List<Receiver>,
  kept_assignments: List<Size> = [],  // the assignments that would have waited, but for --keep
}

// Each Size is a position in Script.statements.
pub type Problem =
  | depends_on_work(Obstacle)
  | inside_work(Size)
  | reflection(Size)
  | annotation(Size)
  | repeated_by_workers(Size)
  | sets_own_name(line: LineNumber)
  | imports_itself(Import)
  | cannot_keep(Unkept)

pub data Refused { problems: List<Problem> }

// All that stay run before all that wait. That's safe if no work stays, every definition does, and
// no statement overtakes one when both have effects, or when one sets a name that the other needs.
spec fn is_safe_order(statements: [Statement], stays: [Bool]) -> Bool {
  stays.size == statements.size
    and (every i, statement in statements {
      (if does_work(statement) { not stays[i] }) and (if defines(statement) { stays[i] })
    })
    and every j, later in statements {
      every i in 0..j {
        if stays[j] and not stays[i] { not conflict(statements[i], later) }
      }
    }
}

// A variable that a function reassigns is shared. A shared variable is nobody's new parameter, and
// is declared `global` if main() sets it.
spec fn shares_safely(statements: [Statement], plan: Plan) -> Bool {
  (every statement in statements {
    every use in statement.uses {
      if use.access is :assigns { plan.shared.has(use.name) }
    }
  })
    and (every receiver in plan.receivers {
      every variable in receiver.variables { not plan.shared.has(variable) }
    })
    and every i, statement in statements {
      plan.stays[i] or match plan.main {
        some(main) => every binding in statement.bindings {
          if plan.shared.has(binding.name) { main.globals.has(binding.name) }
        }
        none => statement.kind is :main_call
      }
    }
}

// Nothing that stays loses sight of a variable that main() sets. If it isn't shared, then it's set
// nowhere else, and is passed to each function that reads it.
spec fn hides_nothing(statements: [Statement], plan: Plan) -> Bool {
  every i, statement in statements {
    every binding in statement.bindings {
      plan.stays[i] or plan.shared.has(binding.name) or is_passed(statements, plan, binding.name)
    }
  }
}

// If code may run after main() returns, main() has no variable of its own, so it frees nothing.
spec fn keeps_objects(script: Script, plan: Plan) -> Bool {
  script.outlasting_line is none or every i, statement in script.statements {
    every binding in statement.bindings { plan.stays[i] or plan.shared.has(binding.name) }
  }
}

// Python finds a class by its name in the module, so its variable is never main()'s own.
spec fn keeps_classes(script: Script, plan: Plan) -> Bool {
  every i, statement in script.statements {
    every binding in statement.bindings {
      if script.classes.has(binding.name) { plan.stays[i] or plan.shared.has(binding.name) }
    }
  }
}

// A calculation between two readings waits, unless there's something that could need it on import.
spec fn times_calculations(script: Script, stays: [Bool]) -> Bool {
  statements = script.statements
  (script.starts_workers and script.has_name_test) or every i in 0..statements.size {
    if is_timed(statements, i) and stays.get(i) == true {
      any j, later in statements { i <= j and (defines(later) or is_kept(script, later)) }
    }
  }
}

spec fn is_kept(script: Script, statement: Statement) -> Bool {
  statement.kind is :kept_work
    or any binding in statement.bindings { script.kept.has(binding.name) }
}

spec fn is_passed(statements: [Statement], plan: Plan, variable: Text) -> Bool {
  every j, statement in statements {
    if plan.stays[j] {
      not sets(statement, variable) and every use in statement.uses {
        if use.name == variable and use.timing is not :now { receives(plan.receivers, j, variable) }
      }
    }
  }
}

spec fn receives(receivers: [Receiver], function: Int, variable: Text) -> Bool {
  any receiver in receivers {
    receiver.statement == function and receiver.variables.has(variable)
  }
}

// A worker never runs main(). So it loses no work, and no value that a function finds in the
// module.
spec fn workers_miss_nothing(script: Script, plan: Plan) -> Bool {
  every i, statement in script.statements {
    if runs_in_workers(script, statement) and not plan.stays[i] {
      not does_work(statement) and every binding in statement.bindings {
        not is_found_in_module(script.statements, plan, binding.name)
      }
    }
  }
}

spec fn is_found_in_module(statements: [Statement], plan: Plan, variable: Text) -> Bool {
  plan.shared.get(variable) is some(reason)
    and reason.why is not :outlasts_main
    and any j, statement in statements {
      plan.stays[j]
        and any use in statement.uses { use.name == variable and use.timing is not :now }
    }
}

// A statement that stays is certain to set each kept name, and none that waits sets or deletes it.
spec fn sets_kept_names(script: Script, stays: [Bool]) -> Bool {
  every name in script.kept {
    is_set_outside_work(script.statements, name) and every i, statement in script.statements {
      if sets(statement, name) { stays.get(i) == true }
    }
  }
}

spec fn passes_no_kept_name(script: Script, plan: Plan) -> Bool {
  every receiver in plan.receivers {
    every variable in receiver.variables { not script.kept.has(variable) }
  }
}

spec fn keeps_own_name(statements: [Statement]) -> Bool {
  every statement in statements {
    every line: Int { not sets_own_name(statement, line) }
  }
}

spec fn has_no_work(statements: [Statement]) -> Bool {
  every statement in statements { not does_work(statement) or statement.kind is :guarded_call }
}

// There's a problem for each definition that's inside work or follows from it, and for all work
// that workers repeat. Each problem is of the right kind for its statement.
spec fn reports(script: Script, import_name: Str, problems: [Problem]) -> Bool {
  (every i, statement in script.statements {
    (if statement.kind is :definition_in_work { problems.has(:inside_work(i)) })
      and (if does_work(statement) and runs_in_workers(script, statement) {
        problems.has(:repeated_by_workers(i))
      })
      and if defines(statement) and follows_from_work(script.statements, i) {
        is_blocked(problems, i)
      }
  }) and every problem in problems { fits(script, import_name, problem) }
}

spec fn is_blocked(problems: [Problem], definition: Int) -> Bool {
  any problem in problems {
    problem is :depends_on_work(obstacle) and obstacle.definition == definition
  }
}

spec fn fits(script: Script, import_name: Str, problem: Problem) -> Bool {
  statements = script.statements
  match problem {
    :inside_work(i) => i < statements.size and statements[i].kind is :definition_in_work
    :reflection(i) => i < statements.size and statements[i].reflection is not none
    :annotation(i) => i < statements.size and statements[i].annotation is not none
    :repeated_by_workers(i) => i < statements.size and runs_in_workers(script, statements[i])
    :sets_own_name(line) => any statement in statements { sets_own_name(statement, line) }
    :imports_itself(found) => script.imports.has(found) and found.module == import_name
    :cannot_keep(unkept) => script.kept.has(unkept.name)
    :depends_on_work(obstacle) => obstacle.definition < statements.size
      and defines(statements[obstacle.definition])
      and any i in 0..obstacle.definition { does_work(statements[i]) }
  }
}

// Returns none if the script has no work to move. `import_name` is "game" for game.py.
pub fn make(script: Script, import_name: Str) -> Plan? {
  claim if succeeds and result is some(plan) {
    is_safe_order(script.statements, plan.stays)
      and shares_safely(script.statements, plan)
      and hides_nothing(script.statements, plan)
      and keeps_objects(script, plan)
      and keeps_classes(script, plan)
      and workers_miss_nothing(script, plan)
  }

  claim if succeeds and result is some(plan) { times_calculations(script, plan.stays) }

  // A script is only left as it is if importing it already starts no work.
  claim if succeeds and result is none { has_no_work(script.statements) }

  // A kept name has its value after an import, and is nobody's new parameter.
  claim if succeeds and result is some(plan) {
    sets_kept_names(script, plan.stays) and passes_no_kept_name(script, plan)
  }

  claim if succeeds and result is none {
    every name in script.kept { is_set_outside_work(script.statements, name) }
  }

  // A definition is never moved into main() along with the work around it.
  claim if succeeds {
    every statement in script.statements { statement.kind is not :definition_in_work }
  }

  // Nothing is moved if some code only works at the top level.
  claim if succeeds and result is not none {
    every statement in script.statements { not needs_top_level(statement) }
  }

  // No script that has work is accepted if it sets its own `__name__`.
  claim if succeeds and (any statement in script.statements { does_work(statement) }) {
    keeps_own_name(script.statements)
  }

  // Nothing is moved if the script imports itself.
  claim if succeeds and result is not none {
    every found in script.imports { found.module != import_name }
  }

  // A script that would be copied is only refused for its `__name__` or a name that can't be kept.
  claim if fails Refused { problems: listed } {
    not listed.is_empty()
      and (reports(script, import_name, listed)
        or (has_no_work(script.statements) and every problem in listed {
          problem is :cannot_keep(_) | :sets_own_name(_) and fits(script, import_name, problem)
        }))
  }

  statements = script.statements
  names = Names(statements)
  if is_organized(statements) {
    var problems = keeping.unfit(script, names).map(unkept => Problem.cannot_keep(unkept))
    if statements.any(statement => is_work(statement.kind)) {
      problems.append(own_name_setters(statements))
    }

    if not problems.is_empty() { fail Refused { problems } }
    return none
  }

  var plan = keep_names(script, import_name, names, is_timing: true)
  var missed = missed_by_workers(script, names, plan)

  // Being timed is no reason to refuse a calculation that the workers need.
  if not missed.is_empty() and dependencies.has_timed(statements) {
    plan = keep_names(script, import_name, names, is_timing: false)
    missed = missed_by_workers(script, names, plan)
  }

  if not missed.is_empty() { fail Refused { problems: missed } }
  plan
}

// Returns a plan in which each kept name stays. Keeping one that stays anyway must change nothing.
// So an assignment is only pinned once it's been seen to wait, and one at a time, since those below
// it may then stay too.
fn keep_names(script: Script, import_name: Str, names: Names, is_timing: Bool) -> Plan {
  proved require lists_setters(names.by_name, script.statements),
    lists_uses(names.by_name, script.statements),
    has_only_setters(names.by_name, script.statements)
  claim if succeeds {
    is_safe_order(script.statements, result.stays)
      and shares_safely(script.statements, result)
      and hides_nothing(script.statements, result)
      and keeps_objects(script, result)
      and keeps_classes(script, result)
  }

  claim if succeeds and is_timing { times_calculations(script, result.stays) }
  claim if succeeds {
    sets_kept_names(script, result.stays) and passes_no_kept_name(script, result)
  }

  claim if succeeds { can_move(script, import_name) }
  claim if fails Refused { problems: listed } {
    not listed.is_empty() and reports(script, import_name, listed)
  }

  statements = script.statements
  var kept_assignments = List<Size>()
  loop {
    invariant every index in kept_assignments {
      index < statements.size and is_kept(script, statements[index])
    }

    steps = dependencies.steps(statements, names, kept_assignments, is_timing)
    plan = settle(script, names, steps, arrange_or_refuse(script, import_name, names, steps))
    index = first_left_waiting(script, plan.stays) else return Plan { ..plan, kept_assignments }
    if kept_assignments.has(index) { panic("a kept assignment stays unless it's held back") }
    kept_assignments.push(index)
  }
}

// Returns the first statement that sets a kept name and doesn't stay.
fn first_left_waiting(script: Script, stays: [Bool]) -> Size? {
  require stays.size == script.statements.size
  claim if result is some(index) {
    index < stays.size and is_kept(script, script.statements[index])
  }

  claim if result is none {
    every name in script.kept {
      every i, statement in script.statements {
        if sets(statement, name) { stays[i] }
      }
    }
  }

  for index, statement in script.statements {
    if not stays[index] and statement.bindings.any(binding => script.kept.has(binding.name)) {
      return index
    }
  }

  none
}

fn arrange_or_refuse(script: Script, import_name: Str, names: Names, steps: [Step]) -> List<Bool> {
  proved require dependencies.models(steps, script.statements),
    has_only_setters(names.by_name, script.statements)
  claim if succeeds {
    is_safe_order(script.statements, result)
      and schedule.postpones_timed(steps, result)
      and can_move(script, import_name)
      and every name in script.kept { is_set_outside_work(script.statements, name) }
  }

  claim if fails Refused { problems: listed } {
    not listed.is_empty() and reports(script, import_name, listed)
  }

  statements = script.statements
  proof waiting_follows_work(statements, steps, schedule.must_wait(steps), steps.size)
  var problems = unmovable(script, import_name)
  for unkept in keeping.unfit(script, names) + keeping.held_back(script, names, steps) {
    problems.push(:cannot_keep(unkept))
  }

  stays = schedule.arrange(steps) catch blocked {
    prove every i, statement in statements {
      if defines(statement) and follows_from_work(statements, i) {
        any obstacle in blocked.obstacles { obstacle.definition == i }
      }
    }

    for at, obstacle in blocked.obstacles {
      invariant every problem in problems { fits(script, import_name, problem) }
      invariant every done in blocked.obstacles[..at] { is_blocked(problems, done.definition) }

      problems.push(:depends_on_work(obstacle))
    }

    fail Refused { problems }
  }

  if not problems.is_empty() { fail Refused { problems } }
  stays
}

// Decides where each variable lives, starting from a first arrangement of the statements.
fn settle(script: Script, names: Names, take steps: List<Step>, take stays: List<Bool>) -> Plan {
  proved require dependencies.models(steps, script.statements),
    is_safe_order(script.statements, stays),
    schedule.postpones_timed(steps, stays)
  proved require lists_setters(names.by_name, script.statements),
    lists_uses(names.by_name, script.statements)
  claim is_safe_order(script.statements, result.stays)
  claim schedule.postpones_timed(old steps, result.stays)
  claim shares_safely(script.statements, result) and hides_nothing(script.statements, result)
  claim keeps_objects(script, result) and keeps_classes(script, result)
  claim passes_only_from_main(script.statements, result)

  // A shared variable gets its first value on import, if it can, so that the functions that use it
  // work then. That may make other variables shared in turn.
  statements = script.statements
  roles = steps.map(step => step.role)
  allowed = may_set_early(script, steps)
  var shared = Map<Text, Shared>(), passed = Map<Text, List<Size>>()
  loop {
    invariant dependencies.models(steps, statements)
    invariant is_safe_order(statements, stays)
    invariant differ_only_in_first_values(steps, old steps)
      and schedule.postpones_timed(old steps, stays)

    passed = route_variables(Placed { statements, names, stays }, roles, edit shared)
    unpassable = needed_in_module(script, passed)
    if keep_first_values(edit steps, names, shared, allowed) {
      stays = schedule.arrange(steps) catch _ {
        panic("letting more stay can't block a definition")
      }
    } else if not unpassable.is_empty() {
      // This comes last, so that every other reason has been found.
      shared = in_order(names, shared, unpassable)
    } else {
      break
    }
  }

  only_calls_main =
    stays.count(stay => not stay) == 1 and statements.any(statement => statement.kind is :main_call)
  globals =
    shared.keys().filter(name => names.get(name).setters.any(setter => not stays[setter.statement]))
  main: Main? = if only_calls_main { none } else { Main { name: main_name(script), globals } }
  plan = Plan { stays, main, shared, receivers: receivers(statements, passed) }
  proof routes_reach_statements(statements, names.by_name, plan, passed)
  proof passes_only_what_waits(statements, names.by_name, plan, passed)
  plan
}

// Adds to `shared`, and returns the other variables, each with the functions that it's passed to.
fn route_variables(
  placed: Placed,
  roles: [Role],
  edit shared: Map<Text, Shared>,
) -> Map<Text, List<Size>> {
  claim every variable, _ in result { not shared.has(variable) }
  claim every variable, _ in result { only_waits(placed.names.by_name, variable, placed.stays) }
  claim every variable, name in placed.names.by_name {
    is_routed(variable, name, placed.stays, shared, result)
  }

  var passed = Map<Text, List<Size>>()
  for variable, name in placed.names.by_name {
    invariant every done, _ in passed { not shared.has(done) and not _rest.has(done) }
    invariant every done, _ in passed { only_waits(placed.names.by_name, done, placed.stays) }
    invariant every done, its in placed.names.by_name {
      _rest.has(done) or is_routed(done, its, placed.stays, shared, passed)
    }

    is_variable = name.has(:assigns) or name.setters.any(setter => {
      not placed.stays[setter.statement] or roles[setter.statement] is :variable
    })

    if not is_variable or shared.has(variable) { continue }
    passed[variable] = placed.receivers(variable) catch reason {
      shared[variable] = reason
      continue
    }
  }

  passed
}

// Returns the variables that could be passed, but mustn't belong to main().
fn needed_in_module(script: Script, passed: Map<Text, List<Size>>) -> Map<Text, Shared> {
  claim every variable, _ in passed {
    if script.outlasting_line is not none or script.classes.has(variable) { result.has(variable) }
  }

  var found = Map<Text, Shared>()
  for variable, _ in passed {
    if script.outlasting_line is some(line) {
      found[variable] = Shared { why: :outlasts_main, line, subject: "" }
    } else if script.classes.get(variable) is some(line) {
      found[variable] = Shared { why: :makes_class, line, subject: "" }
    }
  }

  found
}

// Returns the variables of both, in the order that the script first sets them.
fn in_order(names: Names, shared: Map<Text, Shared>, more: Map<Text, Shared>) -> Map<Text, Shared> {
  var all = Map<Text, Shared>()
  for variable, _ in names.by_name {
    if (shared.get(variable) else more.get(variable)) is some(reason) { all[variable] = reason }
  }

  all
}

// Returns whether each statement may stay just because it gives a shared variable its first value.
// Python may free objects in the order that their variables were first set, and a `__del__` would
// show that. So a variable that may hold one can't overtake a waiting statement that sets another.
fn may_set_early(script: Script, steps: [Step]) -> List<Bool> {
  finalized = Set.of(script.finalized)
  var allowed = List<Bool>(), has_set_any = false
  for index, waits in schedule.must_wait(steps) {
    is_finalized = script.statements[index].bindings.any(binding => finalized.has(binding.name))
    allowed.push(not (is_finalized and has_set_any))
    if waits and steps[index].leaves.any(mark => mark is :set(_)) { has_set_any = true }
  }

  allowed
}

// Returns whether it changed any step.
fn keep_first_values(
  edit steps: List<Step>,
  names: Names,
  shared: Map<Text, Shared>,
  allowed: [Bool],
) -> Bool {
  claim differ_only_in_first_values(steps, old steps)

  var has_changed = false
  for variable, _ in shared {
    first = names.get(variable).setters.first() else continue
    if allowed[first.statement] and steps[first.statement].role is :variable {
      steps[first.statement].role = :constant
      has_changed = true
    }
  }

  has_changed
}

fn receivers(statements: [Statement], passed: Map<Text, List<Size>>) -> List<Receiver> {
  claim every receiver in result {
    every variable in receiver.variables { passed.has(variable) }
  }

  claim every variable, functions in passed {
    every function in functions { receives(result, function, variable) }
  }

  var by_function = Map<Size, List<Text>>()
  for variable, functions in passed {
    invariant every _, names in by_function {
      every name in names { passed.has(name) }
    }

    invariant every done, given in passed {
      _rest.has(done)
        or every function in given { by_function.get(function) is some(names) and names.has(done) }
    }

    spec before = by_function
    for at, function in functions {
      invariant every _, names in by_function {
        every name in names { passed.has(name) }
      }

      invariant every other, had in before {
        by_function.get(other) is some(names) and every name in had { names.has(name) }
      }

      invariant every done in functions[..at] {
        by_function.get(done) is some(names) and names.has(variable)
      }

      by_function.get_or_insert(function, []).push(variable)
    }
  }

  found = by_function.map((statement, variables) => {
    Receiver { statement, name: sharing.function_name(statements[statement]), variables }
  })

  found.sorted_by(receiver => receiver.statement)
}

// An import skips the call under the `__name__` test, and a kept call below it may need its work.
fn is_organized(statements: [Statement]) -> Bool {
  work = statements.map(statement => statement.kind).filter(is_work)
  last = statements.last_where(statement => statement.kind is :kept_work | :guarded_call)
  work is [] or (work is [:guarded_call] and last?.kind is some(:guarded_call))
}

fn unmovable(script: Script, import_name: Str) -> List<Problem> {
  claim every problem in result { fits(script, import_name, problem) }
  claim if result.is_empty() {
    keeps_own_name(script.statements)
      and every found in script.imports { found.module != import_name }
  }

  claim every i, statement in script.statements {
    (if statement.kind is :definition_in_work { result.has(:inside_work(i)) })
      and (if statement.reflection is not none { result.has(:reflection(i)) })
      and (if statement.annotation is not none { result.has(:annotation(i)) })
      and if does_work(statement) and runs_in_workers(script, statement) {
        result.has(:repeated_by_workers(i))
      }
  }

  var problems = own_name_setters(script.statements)
  for index, statement in script.statements {
    if statement.kind is :definition_in_work { problems.push(:inside_work(index)) }
    if statement.reflection is not none { problems.push(:reflection(index)) }
    if statement.annotation is not none { problems.push(:annotation(index)) }
    if is_work(statement.kind) and is_repeated_by_workers(script, statement) {
      problems.push(:repeated_by_workers(index))
    }
  }

  for found in script.imports {
    if found.module == import_name { problems.push(:imports_itself(found)) }
  }

  problems
}

// The `__name__` test can't tell a run from an import once the script has set that name.
fn own_name_setters(statements: [Statement]) -> List<Problem> {
  claim every problem in result {
    problem is :sets_own_name(line)
      and any statement in statements { sets_own_name(statement, line) }
  }

  claim if result.is_empty() { keeps_own_name(statements) }

  var problems = List<Problem>()
  for statement in statements {
    for binding in statement.bindings {
      if binding.name == "__name__" and not binding.is_only_annotated {
        problems.push(:sets_own_name(binding.line))
      }
    }

    for use in statement.uses {
      if use.name == "__name__" and use.access is :assigns {
        problems.push(:sets_own_name(use.line))
      }
    }
  }

  problems
}

fn is_repeated_by_workers(script: Script, statement: Statement) -> Bool {
  script.starts_workers and script.has_name_test and statement.unguarded_line is not none
}

// An assignment isn't work, but it may still wait, as a shared variable's second value does.
fn missed_by_workers(script: Script, names: Names, plan: Plan) -> List<Problem> {
  proved require plan.stays.size == script.statements.size,
    lists_uses(names.by_name, script.statements)
  claim every problem in result {
    problem is :repeated_by_workers(i)
      and i < script.statements.size
      and runs_in_workers(script, script.statements[i])
  }

  claim every i, statement in script.statements {
    every binding in statement.bindings {
      if runs_in_workers(script, statement)
          and not plan.stays[i]
          and is_found_in_module(script.statements, plan, binding.name) {
        result.has(:repeated_by_workers(i))
      }
    }
  }

  var problems = List<Problem>()
  for index, statement in script.statements {
    if plan.stays[index] or not is_repeated_by_workers(script, statement) { continue }
    is_missed = statement.bindings.any(binding => {
      script.classes.has(binding.name)
        or (plan.shared.get(binding.name) is some(reason)
          and reason.why is not :outlasts_main
          and names.get(binding.name).mentions
            .any(mention => plan.stays[mention.statement] and mention.use.timing is not :now))
    })

    if is_missed { problems.push(:repeated_by_workers(index)) }
  }

  problems
}

fn main_name(script: Script) -> Text {
  var name = "main"
  while script.identifiers.has(name) { name = "run_{name}" }
  name
}
