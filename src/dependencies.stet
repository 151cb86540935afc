// Works out what each statement does that another may depend on, for the schedule to go by.
part reach, proofs/dependencies

import ./names { Name, Names }
import ./python { Binding, Foreign, Kind, Statement, Use }
import ./schedule { Mark, Role, Step, depends_on }
import ./terms { conflict, defines, does_work, is_direct_read, is_timed, may_act, reads }

pub table is_work(kind: Kind) -> Bool {
  :work or :main_call or :guarded_call or :definition_in_work        => true
  :definition or :setup or :star_import or :assignment or :kept_work => false
}

// Whether the steps have their statements' roles, and hold a statement back if it conflicts with
// one that waits. Earlier work may stand in for that one, since all work waits.
pub spec fn models(steps: [Step], statements: [Statement]) -> Bool {
  steps.size == statements.size
    and (every i, statement in statements {
      (steps[i].role is :work) == does_work(statement)
        and (steps[i].role is :definition) == defines(statement)
    })
    and every j, later in statements {
      every i in 0..j {
        if not does_work(later) and conflict(statements[i], later) {
          depends_on(steps[j], steps[i])
            or any k in 0..=i { steps[k].role is :work and depends_on(steps[j], steps[k]) }
        }
      }
    }
}

// `kept_assignments` are the positions of those to pin, however they're used. Without `is_timing`,
// no step is timed.
pub fn steps(
  statements: [Statement],
  names: Names,
  kept_assignments: [Size] = [],
  is_timing: Bool = true,
) -> List<Step> {
  claim models(result, statements)
  claim every i, step in result {
    step.is_timed == (is_timing and is_timed(statements, i))
      and if step.role is :pinned { statements[i].kind is :kept_work or kept_assignments.has(i) }
  }

  var found = List<Step>(), known = Set<Text>(), reach = Reach {}
  timed = timed_calculations(statements)
  var follows_timed = false
  for index, statement in statements {
    invariant found.size == index and every i in 0..index { describes(found[i], statements[i]) }
    invariant every i, step in found {
      step.is_timed == (is_timing and timed[i])
        and if step.role is :pinned { statements[i].kind is :kept_work or kept_assignments.has(i) }
    }

    invariant every name in reach.by_work { is_used_by_work(found, index, name) }
    invariant every i in 0..index {
      every use in statements[i].uses {
        if is_direct_read(use) { known.has(use.name) }
      }
    }

    invariant every i in 0..index {
      every use in statements[i].uses {
        if does_work(statements[i]) and is_direct_read(use) {
          is_used_by_work(found, i + 1, use.name)
        }
      }
    }

    invariant every j in 0..index {
      every i in 0..j {
        every binding in statements[j].bindings {
          if reads(statements[i], binding.name) { found[j].minds.has(:used(binding.name)) }
        }
      }
    }

    // Nobody knows which names an `import *` replaces, so it keeps its place as an effect does.
    // So does what's kept, since it would have been work.
    has_effect = is_work(statement.kind)
      or statement.kind is :star_import | :kept_work
      or not statement.effects.is_empty()
    role = role_of(statement, names, found, is_kept: kept_assignments.has(index))
    var step = Step {
      role,
      has_effect,
      is_timed: is_timing and timed[index],
      leaves: [],
      minds: [],
    }

    var changes = List<Foreign>()
    if is_work(statement.kind) {
      changes = reach.mark_work(edit step, statement, statements, names)
    } else if has_effect {
      changes = reach.mark_other_effect(edit step, statement, statements, names)
    } else {
      // A timed calculation can't end the script, so it mustn't stay just for having seen a value.
      mark_reads(
        edit step,
        statement,
        statements,
        names,
        name => not follows_timed or reach.by_work.has(name),
      )
    }

    mark_sets(edit step, statement, known)
    if has_effect or statement.looks_outside {
      step.leaves.push(:outside)
      step.minds.push(:outside)
    }

    // A refusal gives the first mark that's in the way, and the script's own names say more.
    if has_effect {
      mark_changed_imports(edit step, changes)
      mark_changed_imports(edit step, statement.changed_imports)
    } else {
      mark_imported_operands(edit step, statement.imported_operands)
    }

    if statement.exits { step.leaves.push(:ended) }
    if statement.may_fail { step.minds.push(:ended) }

    mark_timing(edit step, statement)
    follows_timed = follows_timed or step.is_timed

    add_names(edit known, statement)
    proof pushing_keeps_uses(found, step)
    found.push(step)
    prove every name in reach.by_work { is_used_by_work(found, index + 1, name) }
    prove every use in statement.uses {
      if does_work(statement) and is_direct_read(use) { reach.by_work.has(use.name) }
    }
  }

  found
}

// Returns whether each statement is a calculation between two that measure. A literal such as `-1`
// has an operator too, but can't fail.
fn timed_calculations(statements: [Statement]) -> List<Bool> {
  claim result.size == statements.size
  claim every i in 0..statements.size { result[i] == is_timed(statements, i) }

  first = statements.find_where(statement => statement.measures)
    else return List.filled(statements.size, false)
  last = statements.find_last_where(statement => statement.measures) else first
  List.filled_by(statements.size, index => {
    statement = statements[index]
    first < index < last
      and statement.kind is :assignment | :setup
      and statement.calculates
      and statement.may_fail
  })
}

// A reading that stays, as a kept one does, needs the calculations that it measures.
fn mark_timing(edit step: Step, statement: Statement) {
  claim extends(step, old step)

  if step.is_timed { step.leaves.push(:timed) }
  if step.has_effect and statement.measures { step.minds.push(:timed) }
}

// `known` has the names that earlier statements set or read.
fn mark_sets(edit step: Step, statement: Statement, known: Set<Text>) {
  claim extends(step, old step) and marks_sets(step, statement.bindings)
  claim every binding in statement.bindings {
    if known.has(binding.name) { step.minds.has(:used(binding.name)) }
  }

  if statement.kind is :star_import {
    for name in known { step.minds.extend([Mark.set(name), Mark.used(name)]) }
  }

  for binding in statement.bindings {
    step.leaves.push(:set(binding.name))
    step.minds.push(:set(binding.name))

    // A function may mention a name that's first set further down, since it's only read in a call.
    // Reading it too early is a crash, unless it means something already or that's caught.
    if binding.is_predefined or binding.is_probed or known.has(binding.name) {
      step.minds.push(:used(binding.name))
    }
  }
}

fn add_names(edit known: Set<Text>, statement: Statement) {
  claim every name in old known { known.has(name) }
  claim every use in statement.uses {
    if is_direct_read(use) { known.has(use.name) }
  }

  for binding in statement.bindings { known.add(binding.name) }
  for use in statement.uses {
    if is_read_now(use) and use.access is not :evaluates { known.add(use.name) }
  }
}

fn is_read_now(use: Use) -> Bool { use.timing is :now and use.access is not :declares }

fn role_of(statement: Statement, names: Names, earlier: [Step], is_kept: Bool) -> Role {
  match statement.kind {
    :definition | :star_import => :definition
    :kept_work => :pinned
    :setup | :assignment if is_kept => :pinned
    :setup => :constant
    :assignment => if is_constant(statement, names, earlier) { :constant } else { :variable }
    :work | :main_call | :guarded_call | :definition_in_work => :work
  }
}

fn is_constant(statement: Statement, names: Names, earlier: [Step]) -> Bool {
  keeps_its_values = statement.bindings.all(binding => {
    name = names.get(binding.name)

    // Capitals say that a list isn't meant to change, whatever it's passed to.
    is_capitals = binding.name == binding.name.upper_ascii()
    may_be_changed = statement.is_mutable and name.has(:lends) and not is_capitals
    name.has_one_setter() and not name.has(:changes) and not may_be_changed
  })

  keeps_its_values
    and statement.uses.all(use => not is_read_now(use) or is_fixed(names.get(use.name), earlier))
}

fn is_fixed(name: Name, earlier: [Step]) -> Bool {
  not name.has(:assigns)
    and name.setters.all(
      setter => earlier.get(setter.statement)?.role is some(:constant | :pinned | :definition)
    )
}

// A statement with no effect runs none of the script's code, so it only depends on what it reads.
fn mark_reads(
  edit step: Step,
  statement: Statement,
  statements: [Statement],
  names: Names,
  may_be_seen: fn(Str) -> Bool,
) {
  claim extends(step, old step)
  claim minds_reads(step, statement.uses) and leaves_reads(step, statement.uses)

  var pending = List<Text>(), inspected = Set<Text>()
  for use in statement.uses {
    if not is_read_now(use) { continue }
    step.minds.push(:set(use.name))
    step.leaves.push(:used(use.name))
    if use.access is not :holds { pending.push(use.name) }
  }

  // A value may share its parts with those that it was made from.
  while pending.pop() is some(name) {
    if inspected.has(name) { continue }
    inspected.add(name)
    step.minds.push(:changed(name))
    step.leaves.push(:used(name))
    for setter in names.get(name).setters {
      // Work that has seen the value may have ended the script, so that this wouldn't fail.
      if statement.calculates and setter.binding.is_checked and may_be_seen(name) {
        step.minds.push(:used(name))
      }

      if is_work(statements[setter.statement].kind) { continue }
      for use in statements[setter.statement].uses {
        if is_read_now(use) { pending.push(use.name) }
      }
    }
  }
}

fn mark_changed_imports(edit step: Step, changed: [Foreign]) {
  claim extends(step, old step)
  claim every value in changed { step.leaves.has(:changed_import(value)) }

  for value in changed {
    step.leaves.push(:changed_import(value))
    step.minds.push(:used_import(value))
  }
}

fn mark_imported_operands(edit step: Step, operands: [Foreign]) {
  claim extends(step, old step)
  claim every value in operands { step.minds.has(:changed_import(value)) }

  for value in operands {
    step.minds.push(:changed_import(value))
    step.leaves.push(:used_import(value))
  }
}
