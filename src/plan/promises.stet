// What `make` claims of a plan or a refusal. As in terms.stet, these are written from the rules,
// and the code can't call them.
part of plan

// All that stay run before all that wait. That's safe if no work stays, every definition does, and
// no statement overtakes one when both have effects, or when one sets a name that the other needs.
spec fn is_safe_order(statements: [Statement], stays: [Bool]) -> Bool {
  stays.size == statements.size
    and (every i, statement in statements {
      (if does_work(statement) { not stays[i] }) and (if defines(statement) { stays[i] })
    })
    and every j, later in statements {
      every i in 0..j {
        if stays[j] and not stays[i] { not conflict(statements[i], later) }
      }
    }
}

// A variable that a function reassigns is shared. A shared variable is nobody's new parameter, and
// is declared `global` if main() sets it.
spec fn shares_safely(statements: [Statement], plan: Plan) -> Bool {
  (every statement in statements {
    every use in statement.uses {
      if use.access is :assigns { plan.shared.has(use.name) }
    }
  })
    and (every receiver in plan.receivers {
      every variable in receiver.variables { not plan.shared.has(variable) }
    })
    and every i, statement in statements {
      plan.stays[i] or match plan.main {
        some(main) => every binding in statement.bindings {
          if plan.shared.has(binding.name) { main.globals.has(binding.name) }
        }
        none => statement.kind is :main_call
      }
    }
}

// Nothing that stays loses sight of a variable that main() sets. If it isn't shared, then it's set
// nowhere else, and is passed to each function that reads it.
spec fn hides_nothing(statements: [Statement], plan: Plan) -> Bool {
  every i, statement in statements {
    every binding in statement.bindings {
      plan.stays[i] or plan.shared.has(binding.name) or is_passed(statements, plan, binding.name)
    }
  }
}

// If code may run after main() returns, main() has no variable of its own, so it frees nothing.
spec fn keeps_objects(script: Script, plan: Plan) -> Bool {
  script.outlasting_line is none or every i, statement in script.statements {
    every binding in statement.bindings { plan.stays[i] or plan.shared.has(binding.name) }
  }
}

// Python finds a class by its name in the module, so its variable is never main()'s own.
spec fn keeps_classes(script: Script, plan: Plan) -> Bool {
  every i, statement in script.statements {
    every binding in statement.bindings {
      if script.classes.has(binding.name) { plan.stays[i] or plan.shared.has(binding.name) }
    }
  }
}

// A calculation between two readings waits, unless there's something that could need it on import.
spec fn times_calculations(script: Script, stays: [Bool]) -> Bool {
  statements = script.statements
  (script.starts_workers and script.has_name_test) or every i in 0..statements.size {
    if is_timed(statements, i) and stays.get(i) == true {
      any j, later in statements { i <= j and (defines(later) or is_kept(script, later)) }
    }
  }
}

spec fn is_kept(script: Script, statement: Statement) -> Bool {
  statement.kind is :kept_work
    or any binding in statement.bindings { script.kept.has(binding.name) }
}

spec fn is_passed(statements: [Statement], plan: Plan, variable: Text) -> Bool {
  every j, statement in statements {
    if plan.stays[j] {
      not sets(statement, variable) and every use in statement.uses {
        if use.name == variable and use.timing is not :now { receives(plan.receivers, j, variable) }
      }
    }
  }
}

spec fn receives(receivers: [Receiver], function: Int, variable: Text) -> Bool {
  any receiver in receivers {
    receiver.statement == function and receiver.variables.has(variable)
  }
}

// A worker never runs main(). So it loses no work, and no value that a function finds in the
// module.
spec fn workers_miss_nothing(script: Script, plan: Plan) -> Bool {
  every i, statement in script.statements {
    if runs_in_workers(script, statement) and not plan.stays[i] {
      not does_work(statement) and every binding in statement.bindings {
        not is_found_in_module(script.statements, plan, binding.name)
      }
    }
  }
}

spec fn is_found_in_module(statements: [Statement], plan: Plan, variable: Text) -> Bool {
  plan.shared.get(variable) is some(reason)
    and reason.why is not :outlasts_main
    and any j, statement in statements {
      plan.stays[j]
        and any use in statement.uses { use.name == variable and use.timing is not :now }
    }
}

// A statement that stays is certain to set each kept name, and none that waits sets or deletes it.
spec fn sets_kept_names(script: Script, stays: [Bool]) -> Bool {
  every name in script.kept {
    is_set_outside_work(script.statements, name) and every i, statement in script.statements {
      if sets(statement, name) { stays.get(i) == true }
    }
  }
}

spec fn passes_no_kept_name(script: Script, plan: Plan) -> Bool {
  every receiver in plan.receivers {
    every variable in receiver.variables { not script.kept.has(variable) }
  }
}

spec fn keeps_own_name(statements: [Statement]) -> Bool {
  every statement in statements {
    every line: Int { not sets_own_name(statement, line) }
  }
}

spec fn has_no_work(statements: [Statement]) -> Bool {
  every statement in statements { not does_work(statement) or statement.kind is :guarded_call }
}

// There's a problem for each definition that's inside work or follows from it, and for all work
// that workers repeat. Each problem is of the right kind for its statement.
spec fn reports(script: Script, import_name: Str, problems: [Problem]) -> Bool {
  (every i, statement in script.statements {
    (if statement.kind is :definition_in_work { problems.has(:inside_work(i)) })
      and (if does_work(statement) and runs_in_workers(script, statement) {
        problems.has(:repeated_by_workers(i))
      })
      and if defines(statement) and follows_from_work(script.statements, i) {
        is_blocked(problems, i)
      }
  }) and every problem in problems { fits(script, import_name, problem) }
}

spec fn is_blocked(problems: [Problem], definition: Int) -> Bool {
  any problem in problems {
    problem is :depends_on_work(obstacle) and obstacle.definition == definition
  }
}

spec fn fits(script: Script, import_name: Str, problem: Problem) -> Bool {
  statements = script.statements
  match problem {
    :inside_work(i) => i < statements.size and statements[i].kind is :definition_in_work
    :reflection(i) => i < statements.size and statements[i].reflection is not none
    :annotation(i) => i < statements.size and statements[i].annotation is not none
    :repeated_by_workers(i) => i < statements.size and runs_in_workers(script, statements[i])
    :sets_own_name(line) => any statement in statements { sets_own_name(statement, line) }
    :imports_itself(found) => script.imports.has(found) and found.module == import_name
    :cannot_keep(unkept) => script.kept.has(unkept.name)
    :depends_on_work(obstacle) => obstacle.definition < statements.size
      and defines(statements[obstacle.definition])
      and any i in 0..obstacle.definition { does_work(statements[i]) }
  }
}
