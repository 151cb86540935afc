// Terms and lemmas that only the proofs of plan.stet use.
part of plan

// Whether nothing in the script itself calls for a refusal.
spec fn can_move(script: Script, import_name: Str) -> Bool {
  reports(script, import_name, [])
    and keeps_own_name(script.statements)
    and (every statement in script.statements { not needs_top_level(statement) })
    and every found in script.imports { found.module != import_name }
}

spec fn differ_only_in_first_values(steps: [Step], before: [Step]) -> Bool {
  steps.size == before.size and every i, step in steps {
    step.has_effect == before[i].has_effect
      and step.is_timed == before[i].is_timed
      and step.leaves == before[i].leaves
      and step.minds == before[i].minds
      and (step.role == before[i].role or (before[i].role is :variable and step.role is :constant))
  }
}

spec fn is_routed(
  variable: Text,
  name: Name,
  stays: [Bool],
  shared: Map<Text, Shared>,
  passed: Map<Text, List<Size>>,
) -> Bool {
  if shared.has(variable) { return true }
  if any mention in name.mentions { mention.use.access is :assigns } { return false }
  if every setter in name.setters { stays.get(setter.statement) == true } { return true }

  functions = passed.get(variable) else return false
  (every setter in name.setters { stays.get(setter.statement) != true })
    and sharing.covers_readers(functions, name, stays)
}

proof fn waiting_follows_work(statements: [Statement], steps: [Step], waits: [Bool], count: Int) {
  require dependencies.models(steps, statements), waits.size == steps.size, 0 <= count <= steps.size
  require every j, step in steps {
    waits[j]
      == (step.role is :work or any i in 0..j { waits[i] and schedule.depends_on(step, steps[i]) })
  }

  claim every j in 0..count {
    if follows_from_work(statements, j) { waits[j] }
  }

  claim every j in 0..count {
    if waits[j] {
      any i in 0..=j { does_work(statements[i]) }
    }
  }

  decreases count

  if count > 0 { waiting_follows_work(statements, steps, waits, count - 1) }
}

proof fn routes_reach_statements(
  statements: [Statement],
  by_name: Map<Text, Name>,
  plan: Plan,
  passed: Map<Text, List<Size>>,
) {
  require plan.stays.size == statements.size
  require lists_setters(by_name, statements), lists_uses(by_name, statements)
  require every variable, name in by_name {
    is_routed(variable, name, plan.stays, plan.shared, passed)
  }

  require every variable, functions in passed {
    every function in functions { receives(plan.receivers, function, variable) }
  }

  claim hides_nothing(statements, plan)
  claim every statement in statements {
    every use in statement.uses {
      if use.access is :assigns { plan.shared.has(use.name) }
    }
  }
}

spec fn only_waits(by_name: Map<Text, Name>, variable: Text, stays: [Bool]) -> Bool {
  by_name.get(variable) is some(name)
    and every setter in name.setters { stays.get(setter.statement) != true }
}

spec fn passes_only_from_main(statements: [Statement], plan: Plan) -> Bool {
  every receiver in plan.receivers {
    every variable in receiver.variables {
      every i, statement in statements {
        if sets(statement, variable) { plan.stays.get(i) != true }
      }
    }
  }
}

proof fn passes_only_what_waits(
  statements: [Statement],
  by_name: Map<Text, Name>,
  plan: Plan,
  passed: Map<Text, List<Size>>,
) {
  require lists_setters(by_name, statements)
  require every variable, _ in passed { only_waits(by_name, variable, plan.stays) }
  require every receiver in plan.receivers {
    every variable in receiver.variables { passed.has(variable) }
  }

  claim passes_only_from_main(statements, plan)
}
