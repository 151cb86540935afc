// Terms that only the proofs of dependencies.stet use.
part of dependencies

// Whether the step gives the schedule its statement's role, effect, and what it sets and reads.
spec fn describes(step: Step, statement: Statement) -> Bool {
  has_role(step, statement)
    and marks_sets(step, statement.bindings)
    and marks_foreign(step, statement)
    and marks_ending(step, statement)
    and (does_work(statement)
      or (minds_reads(step, statement.uses) and leaves_reads(step, statement.uses)))
}

spec fn has_role(step: Step, statement: Statement) -> Bool {
  (step.role is :work) == does_work(statement)
    and (step.role is :definition) == defines(statement)
    and step.has_effect == may_act(statement)
}

spec fn marks_ending(step: Step, statement: Statement) -> Bool {
  (if statement.exits { step.leaves.has(:ended) })
    and if statement.may_fail { step.minds.has(:ended) }
}

spec fn marks_sets(step: Step, bindings: [Binding]) -> Bool {
  every binding in bindings {
    step.leaves.has(:set(binding.name)) and step.minds.has(:set(binding.name))
  }
}

spec fn marks_foreign(step: Step, statement: Statement) -> Bool {
  if may_act(statement) {
    every value in statement.foreign_changes { step.leaves.has(:changed_foreign(value)) }
  } else {
    every value in statement.foreign_inputs { step.minds.has(:changed_foreign(value)) }
  }
}

spec fn minds_reads(step: Step, uses: [Use]) -> Bool {
  every use in uses {
    if is_direct_read(use) { step.minds.has(:set(use.name)) }
  }
}

spec fn leaves_reads(step: Step, uses: [Use]) -> Bool {
  every use in uses {
    if is_direct_read(use) { step.leaves.has(:used(use.name)) }
  }
}

spec fn has_reads(names: Set<Text>, uses: [Use]) -> Bool {
  every use in uses {
    if is_direct_read(use) { names.has(use.name) }
  }
}

spec fn minds_known(step: Step, bindings: [Binding], known: Set<Text>) -> Bool {
  every binding in bindings {
    if known.has(binding.name) { step.minds.has(:used(binding.name)) }
  }
}

// Whether the later statement's step minds each name that it sets and that the earlier one reads.
spec fn minds_reader(step: Step, later: Statement, earlier: Statement) -> Bool {
  every binding in later.bindings {
    if reads(earlier, binding.name) { step.minds.has(:used(binding.name)) }
  }
}

// If the statement is work, whether it or earlier work has marked each name that it reads.
spec fn work_marks_reads(steps: [Step], at: Int, statement: Statement) -> Bool {
  every use in statement.uses {
    if does_work(statement) and is_direct_read(use) { is_used_by_work(steps, at + 1, use.name) }
  }
}

spec fn is_used_by_work(steps: [Step], before: Int, name: Text) -> Bool {
  any k, step in steps {
    k < before and step.role is :work and step.leaves.has(:used(name))
  }
}

spec fn extends(step: Step, before: Step) -> Bool {
  step.role == before.role
    and step.has_effect == before.has_effect
    and step.is_timed == before.is_timed
    and (every mark in before.leaves { step.leaves.has(mark) })
    and every mark in before.minds { step.minds.has(mark) }
}

spec fn marks_read(step: Step, name: Text) -> Bool {
  step.minds.has(:set(name)) and step.leaves.has(:used(name))
}

// Whether `reached` has gained each name that's read directly, and the step marks all that it's
// gained since `before`.
spec fn follows(step: Step, uses: [Use], reached: Set<Text>, before: Set<Text>) -> Bool {
  has_reads(reached, uses)
    and (every name in before { reached.has(name) })
    and every name in reached { before.has(name) or marks_read(step, name) }
}

proof fn pushing_keeps_uses(steps: [Step], step: Step) {
  claim every at in 0..=steps.size {
    every name: Text {
      if is_used_by_work(steps, at, name) { is_used_by_work(steps + [step], at, name) }
    }
  }
}
