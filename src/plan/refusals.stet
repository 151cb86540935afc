// Finds each reason that a script can't be organized.
part of plan

// Each Size is a position in Script.statements.
pub type Problem =
  | depends_on_work(Obstacle)
  | inside_work(Size)
  | reflection(Size)
  | annotation(Size)
  | repeated_by_workers(Size)
  | sets_own_name(line: LineNumber)
  | imports_itself(Import)
  | cannot_keep(Unkept)

pub data Refused { problems: List<Problem> }

// Returns whether each statement stays, or fails with all the problems that can be seen so far.
fn arrange_or_refuse(script: Script, import_name: Str, names: Names, steps: [Step]) -> List<Bool> {
  proved require dependencies.models(steps, script.statements),
    has_only_setters(names.by_name, script.statements)
  claim if succeeds {
    is_safe_order(script.statements, result)
      and schedule.postpones_timed(steps, result)
      and can_move(script, import_name)
      and every name in script.kept { is_set_outside_work(script.statements, name) }
  }

  claim if fails Refused { problems: listed } {
    not listed.is_empty() and reports(script, import_name, listed)
  }

  statements = script.statements
  proof waiting_follows_work(statements, steps, schedule.must_wait(steps), steps.size)
  var problems = unmovable(script, import_name)
  for unkept in keeping.unfit(script, names) + keeping.held_back(script, names, steps) {
    problems.push(:cannot_keep(unkept))
  }

  stays = schedule.arrange(steps) catch blocked {
    for at, obstacle in blocked.obstacles {
      invariant every problem in problems { fits(script, import_name, problem) }
      invariant every done in blocked.obstacles[..at] { is_blocked(problems, done.definition) }

      problems.push(:depends_on_work(obstacle))
    }

    fail Refused { problems }
  }

  if not problems.is_empty() { fail Refused { problems } }
  stays
}

// Returns the problems of a script that has no work to move.
fn uncopyable(script: Script, names: Names) -> List<Problem> {
  proved require has_only_setters(names.by_name, script.statements)

  var problems = keeping.unfit(script, names).map(unkept => Problem.cannot_keep(unkept))
  if script.statements.any(statement => is_work(statement.kind)) {
    problems.append(own_name_setters(script.statements))
  }

  problems
}

// Returns the problems that don't depend on the order of the statements.
fn unmovable(script: Script, import_name: Str) -> List<Problem> {
  claim every problem in result { fits(script, import_name, problem) }
  claim if result.is_empty() {
    keeps_own_name(script.statements)
      and every found in script.imports { found.module != import_name }
  }

  claim every i, statement in script.statements {
    (if statement.kind is :definition_in_work { result.has(:inside_work(i)) })
      and (if statement.reflection is not none { result.has(:reflection(i)) })
      and (if statement.annotation is not none { result.has(:annotation(i)) })
      and if does_work(statement) and runs_in_workers(script, statement) {
        result.has(:repeated_by_workers(i))
      }
  }

  var problems = own_name_setters(script.statements)
  for index, statement in script.statements {
    if statement.kind is :definition_in_work { problems.push(:inside_work(index)) }
    if statement.reflection is not none { problems.push(:reflection(index)) }
    if statement.annotation is not none { problems.push(:annotation(index)) }
    if is_work(statement.kind) and is_repeated_by_workers(script, statement) {
      problems.push(:repeated_by_workers(index))
    }
  }

  for found in script.imports {
    if found.module == import_name { problems.push(:imports_itself(found)) }
  }

  problems
}

// The `__name__` test can't tell a run from an import once the script has set that name.
fn own_name_setters(statements: [Statement]) -> List<Problem> {
  claim every problem in result {
    problem is :sets_own_name(line)
      and any statement in statements { sets_own_name(statement, line) }
  }

  claim if result.is_empty() { keeps_own_name(statements) }

  var problems = List<Problem>()
  for statement in statements {
    for binding in statement.bindings {
      if binding.name == "__name__" and not binding.is_only_annotated {
        problems.push(:sets_own_name(binding.line))
      }
    }

    for use in statement.uses {
      if use.name == "__name__" and use.access is :assigns {
        problems.push(:sets_own_name(use.line))
      }
    }
  }

  problems
}

fn is_repeated_by_workers(script: Script, statement: Statement) -> Bool {
  script.starts_workers and script.has_name_test and statement.unguarded_line is not none
}

// An assignment isn't work, but it may still wait, as a shared variable's second value does.
fn missed_by_workers(script: Script, names: Names, plan: Plan) -> List<Problem> {
  proved require plan.stays.size == script.statements.size,
    lists_uses(names.by_name, script.statements)
  claim every problem in result {
    problem is :repeated_by_workers(i)
      and i < script.statements.size
      and runs_in_workers(script, script.statements[i])
  }

  claim every i, statement in script.statements {
    every binding in statement.bindings {
      if runs_in_workers(script, statement)
          and not plan.stays[i]
          and is_found_in_module(script.statements, plan, binding.name) {
        result.has(:repeated_by_workers(i))
      }
    }
  }

  var problems = List<Problem>()
  for index, statement in script.statements {
    if plan.stays[index] or not is_repeated_by_workers(script, statement) { continue }
    is_missed = statement.bindings.any(binding => {
      script.classes.has(binding.name)
        or (plan.shared.get(binding.name) is some(reason)
          and reason.why is not :outlasts_main
          and names.get(binding.name).mentions
            .any(mention => plan.stays[mention.statement] and mention.use.timing is not :now))
    })

    if is_missed { problems.push(:repeated_by_workers(index)) }
  }

  problems
}
