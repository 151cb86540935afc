// Decides everything about a script before any of its text is moved.
part plan/promises, plan/refusals, plan/routing, proofs/plan

import ./dependencies { is_work }
import ./keeping { Unkept }
import ./names { Name, Names, has_only_setters, lists_setters, lists_uses }
import ./python { Import, LineNumber, Script, Statement }
import ./rewrite { Main }
import ./schedule { Obstacle, Role, Step }
import ./sharing { Placed, Shared }
import ./terms {
  conflict, defines, does_work, follows_from_work, is_set_outside_work, is_timed, needs_top_level,
  runs_in_workers, sets, sets_own_name,
}

// A function with its new parameters, which are in the order that the script first sets them.
pub data Receiver { statement: Size, name: Text, variables: List<Text> }

pub data Plan {
  stays: List<Bool>,
  main: Main?,  // none if the only work is to call the script's own main()
  shared: Map<Text, Shared>,
  receivers: List<Receiver>,
  kept_assignments: List<Size> = [],  // the assignments that would have waited, but for --keep
}

// Returns none if the script has no work to move. `import_name` is "game" for game.py.
pub fn make(script: Script, import_name: Str) -> Plan? {
  claim if succeeds and result is some(plan) {
    is_safe_order(script.statements, plan.stays)
      and shares_safely(script.statements, plan)
      and hides_nothing(script.statements, plan)
      and keeps_objects(script, plan)
      and keeps_classes(script, plan)
      and workers_miss_nothing(script, plan)
  }

  claim if succeeds and result is some(plan) { times_calculations(script, plan.stays) }

  // A script is only left as it is if importing it already starts no work.
  claim if succeeds and result is none { has_no_work(script.statements) }

  // A kept name has its value after an import, and is nobody's new parameter.
  claim if succeeds and result is some(plan) {
    sets_kept_names(script, plan.stays) and passes_no_kept_name(script, plan)
  }

  claim if succeeds and result is none {
    every name in script.kept { is_set_outside_work(script.statements, name) }
  }

  // A definition is never moved into main() along with the work around it.
  claim if succeeds {
    every statement in script.statements { statement.kind is not :definition_in_work }
  }

  // Nothing is moved if some code only works at the top level.
  claim if succeeds and result is not none {
    every statement in script.statements { not needs_top_level(statement) }
  }

  // No script that has work is accepted if it sets its own `__name__`.
  claim if succeeds and (any statement in script.statements { does_work(statement) }) {
    keeps_own_name(script.statements)
  }

  // Nothing is moved if the script imports itself.
  claim if succeeds and result is not none {
    every found in script.imports { found.module != import_name }
  }

  // A script that would be copied is only refused for its `__name__` or a name that can't be kept.
  claim if fails Refused { problems: listed } {
    not listed.is_empty()
      and (reports(script, import_name, listed)
        or (has_no_work(script.statements) and every problem in listed {
          problem is :cannot_keep(_) | :sets_own_name(_) and fits(script, import_name, problem)
        }))
  }

  statements = script.statements
  names = Names(statements)
  if is_organized(statements) {
    problems = uncopyable(script, names)
    if not problems.is_empty() { fail Refused { problems } }
    return none
  }

  var plan = keep_names(script, import_name, names, is_timing: true)
  var missed = missed_by_workers(script, names, plan)

  // Being timed is no reason to refuse a calculation that the workers need.
  if not missed.is_empty() and dependencies.has_timed(statements) {
    plan = keep_names(script, import_name, names, is_timing: false)
    missed = missed_by_workers(script, names, plan)
  }

  if not missed.is_empty() { fail Refused { problems: missed } }
  plan
}

// Returns a plan in which each kept name stays. Keeping one that stays anyway must change nothing.
// So an assignment is only pinned once it's been seen to wait, and one at a time, since those below
// it may then stay too.
fn keep_names(script: Script, import_name: Str, names: Names, is_timing: Bool) -> Plan {
  proved require lists_setters(names.by_name, script.statements),
    lists_uses(names.by_name, script.statements),
    has_only_setters(names.by_name, script.statements)
  claim if succeeds {
    is_safe_order(script.statements, result.stays)
      and shares_safely(script.statements, result)
      and hides_nothing(script.statements, result)
      and keeps_objects(script, result)
      and keeps_classes(script, result)
  }

  claim if succeeds and is_timing { times_calculations(script, result.stays) }
  claim if succeeds {
    sets_kept_names(script, result.stays) and passes_no_kept_name(script, result)
  }

  claim if succeeds { can_move(script, import_name) }
  claim if fails Refused { problems: listed } {
    not listed.is_empty() and reports(script, import_name, listed)
  }

  statements = script.statements
  var kept_assignments = List<Size>()
  loop {
    // Only what was asked for is pinned, so no other timed calculation is made to stay.
    invariant every index in kept_assignments {
      index < statements.size and is_kept(script, statements[index])
    }

    steps = dependencies.steps(statements, names, kept_assignments, is_timing)
    plan = settle(script, names, steps, arrange_or_refuse(script, import_name, names, steps))
    index = first_left_waiting(script, plan.stays) else return Plan { ..plan, kept_assignments }
    if kept_assignments.has(index) { panic("a kept assignment stays unless it's held back") }
    kept_assignments.push(index)
  }
}

// Returns the first statement that sets a kept name and doesn't stay.
fn first_left_waiting(script: Script, stays: [Bool]) -> Size? {
  require stays.size == script.statements.size
  claim if result is some(index) {
    index < stays.size and is_kept(script, script.statements[index])
  }

  claim if result is none {
    every name in script.kept {
      every i, statement in script.statements {
        if sets(statement, name) { stays[i] }
      }
    }
  }

  for index, statement in script.statements {
    if not stays[index] and statement.bindings.any(binding => script.kept.has(binding.name)) {
      return index
    }
  }

  none
}

// An import skips the call under the `__name__` test, and a kept call below it may need its work.
fn is_organized(statements: [Statement]) -> Bool {
  work = statements.map(statement => statement.kind).filter(is_work)
  last = statements.last_where(statement => statement.kind is :kept_work | :guarded_call)
  work is [] or (work is [:guarded_call] and last?.kind is some(:guarded_call))
}
