// Works out what each statement does that another may depend on, for the schedule to go by.
part dependencies/reach, proofs/dependencies

import ./names { Name, Names, Setter }
import ./python { Binding, Foreign, Kind, Statement, Use }
import ./schedule { Mark, Role, Step, depends_on }
import ./terms { conflict, defines, does_work, is_direct_read, is_timed, may_act, reads }

pub table is_work(kind: Kind) -> Bool {
  :work or :main_call or :guarded_call or :definition_in_work        => true
  :definition or :setup or :star_import or :assignment or :kept_work => false
}

// What the statements above this one have done.
data Above {
  known: Set<Text> = Set(),  // the names that they set or read
  reach: Reach = Reach {},
  has_timed: Bool = false,  // One of them is a timed calculation.
}

// Whether the steps have their statements' roles, and hold a statement back if it conflicts with
// one that waits. Earlier work may stand in for that one, since all work waits.
pub spec fn models(steps: [Step], statements: [Statement]) -> Bool {
  steps.size == statements.size
    and (every i, statement in statements {
      (steps[i].role is :work) == does_work(statement)
        and (steps[i].role is :definition) == defines(statement)
    })
    and every j, later in statements {
      every i in 0..j {
        if not does_work(later) and conflict(statements[i], later) {
          depends_on(steps[j], steps[i])
            or any k in 0..=i { steps[k].role is :work and depends_on(steps[j], steps[k]) }
        }
      }
    }
}

// `kept_assignments` are the positions of those to pin, however they're used. Without `is_timing`,
// no step is timed.
pub fn steps(
  statements: [Statement],
  names: Names,
  kept_assignments: [Size] = [],
  is_timing: Bool = true,
) -> List<Step> {
  claim models(result, statements)
  claim every i, step in result {
    step.is_timed == (is_timing and is_timed(statements, i))
      and if step.role is :pinned { statements[i].kind is :kept_work or kept_assignments.has(i) }
  }

  timed = timed_calculations(statements)
  var found = List<Step>(), above = Above {}
  for index, statement in statements {
    invariant found.size == index and every i in 0..index { describes(found[i], statements[i]) }
    invariant every i, step in found {
      step.is_timed == (is_timing and timed[i])
        and if step.role is :pinned { statements[i].kind is :kept_work or kept_assignments.has(i) }
    }

    invariant every name in above.reach.by_work { is_used_by_work(found, index, name) }
    invariant every i in 0..index { has_reads(above.known, statements[i].uses) }
    invariant every i in 0..index { work_marks_reads(found, i, statements[i]) }
    invariant every j in 0..index {
      every i in 0..j { minds_reader(found[j], statements[j], statements[i]) }
    }

    var step = Step {
      role: role_of(statement, names, found, is_kept: kept_assignments.has(index)),
      has_effect: has_effect(statement),
      is_timed: is_timing and timed[index],
      leaves: [],
      minds: [],
    }

    mark_all(edit step, statement, statements, names, edit above)
    proof pushing_keeps_uses(found, step)
    found.push(step)
    prove every name in above.reach.by_work { is_used_by_work(found, index + 1, name) }
  }

  found
}

// Nobody knows which names an `import *` replaces, so it keeps its place as an effect does. So does
// what's kept, since it would have been work.
fn has_effect(statement: Statement) -> Bool {
  is_work(statement.kind)
    or statement.kind is :star_import | :kept_work
    or not statement.effects.is_empty()
}

fn role_of(statement: Statement, names: Names, earlier: [Step], is_kept: Bool) -> Role {
  match statement.kind {
    :definition | :star_import => :definition
    :kept_work => :pinned
    :setup | :assignment if is_kept => :pinned
    :setup => :constant
    :assignment => if is_constant(statement, names, earlier) { :constant } else { :variable }
    :work | :main_call | :guarded_call | :definition_in_work => :work
  }
}

fn is_constant(statement: Statement, names: Names, earlier: [Step]) -> Bool {
  keeps_its_values = statement.bindings.all(binding => {
    name = names.get(binding.name)

    // Capitals say that a list isn't meant to change, whatever it's passed to.
    is_capitals = binding.name == binding.name.upper_ascii()
    may_be_changed = statement.is_mutable and name.has(:lends) and not is_capitals
    name.has_one_setter() and not name.has(:changes) and not may_be_changed
  })

  keeps_its_values
    and statement.uses.all(use => not is_read_now(use) or is_fixed(names.get(use.name), earlier))
}

fn is_fixed(name: Name, earlier: [Step]) -> Bool {
  not name.has(:assigns)
    and name.setters.all(
      setter => earlier.get(setter.statement)?.role is some(:constant | :pinned | :definition)
    )
}

fn is_read_now(use: Use) -> Bool { use.timing is :now and use.access is not :declares }

// Applies each rule to the step, and then adds its statement to those above.
fn mark_all(
  edit step: Step,
  statement: Statement,
  statements: [Statement],
  names: Names,
  edit above: Above,
) {
  proved require has_role(step, statement)
  claim extends(step, old step) and describes(step, statement)
  claim minds_known(step, statement.bindings, old above.known)
  claim has_reads(above.known, statement.uses)
  claim every name in old above.known { above.known.has(name) }
  claim if does_work(statement) {
    follows(step, statement.uses, above.reach.by_work, old above.reach.by_work)
  } else {
    identical(above.reach.by_work, old above.reach.by_work)
  }

  // A refusal gives the first mark that's in the way. The script's own names say most, so they
  // come first.
  reached_changes = mark_uses(edit step, statement, statements, names, edit above)
  mark_sets(edit step, statement, above.known)
  mark_outside(edit step, statement)
  mark_foreign(edit step, statement, reached_changes)
  mark_ending(edit step, statement)
  mark_timing(edit step, statement)

  add_names(edit above.known, statement)
  above.has_timed = above.has_timed or step.is_timed
}

// Returns what may be changed by other statements' code, which this one may run.
fn mark_uses(
  edit step: Step,
  statement: Statement,
  statements: [Statement],
  names: Names,
  edit above: Above,
) -> List<Foreign> {
  if is_work(statement.kind) {
    above.reach.mark_work(edit step, statement, statements, names)
  } else if step.has_effect {
    above.reach.mark_other_effect(edit step, statement, statements, names)
  } else {
    mark_reads(edit step, statement, statements, names, above)
    []
  }
}

// A statement with no effect runs none of the script's code, so it only depends on what it reads.
fn mark_reads(
  edit step: Step,
  statement: Statement,
  statements: [Statement],
  names: Names,
  above: Above,
) {
  claim extends(step, old step)
  claim minds_reads(step, statement.uses) and leaves_reads(step, statement.uses)

  var pending = List<Text>(), inspected = Set<Text>()
  for use in statement.uses {
    if not is_read_now(use) { continue }
    step.minds.push(:set(use.name))
    step.leaves.push(:used(use.name))
    if use.access is not :holds { pending.push(use.name) }
  }

  // A value may share its parts with those that it was made from.
  while pending.pop() is some(name) {
    if inspected.has(name) { continue }
    inspected.add(name)
    step.minds.push(:changed(name))
    step.leaves.push(:used(name))
    for setter in names.get(name).setters {
      if statement.calculates and may_have_ended_for(above, setter) { step.minds.push(:used(name)) }

      if is_work(statements[setter.statement].kind) { continue }
      for use in statements[setter.statement].uses {
        if is_read_now(use) { pending.push(use.name) }
      }
    }
  }
}

// Work that has seen a value may have ended the script, so that a calculation with it wouldn't
// fail. A timed calculation can't end the script, and mustn't stay just for having seen the value.
// So below one, only the names that work has come to count.
fn may_have_ended_for(above: Above, setter: Setter) -> Bool {
  setter.binding.is_checked
    and (not above.has_timed or above.reach.by_work.has(setter.binding.name))
}

// `known` has the names that earlier statements set or read.
fn mark_sets(edit step: Step, statement: Statement, known: Set<Text>) {
  claim extends(step, old step) and marks_sets(step, statement.bindings)
  claim minds_known(step, statement.bindings, known)

  if statement.kind is :star_import {
    for name in known { step.minds.extend([Mark.set(name), Mark.used(name)]) }
  }

  for binding in statement.bindings {
    step.leaves.push(:set(binding.name))
    step.minds.push(:set(binding.name))

    // A function may mention a name that's first set further down, since it's only read in a call.
    // Reading it too early is a crash, unless it means something already or that's caught.
    if binding.is_predefined or binding.is_probed or known.has(binding.name) {
      step.minds.push(:used(binding.name))
    }
  }
}

fn add_names(edit known: Set<Text>, statement: Statement) {
  claim every name in old known { known.has(name) }
  claim has_reads(known, statement.uses)

  for binding in statement.bindings { known.add(binding.name) }
  for use in statement.uses {
    if is_read_now(use) and use.access is not :evaluates { known.add(use.name) }
  }
}

// Any effect may change another module's list, by a name that can't be known.
fn mark_outside(edit step: Step, statement: Statement) {
  claim extends(step, old step)

  if step.has_effect or statement.looks_outside {
    step.leaves.push(:outside)
    step.minds.push(:outside)
  }
}

// An effect may change something of another module's, and any other statement may depend on it.
fn mark_foreign(edit step: Step, statement: Statement, reached_changes: [Foreign]) {
  proved require step.has_effect == may_act(statement)
  claim extends(step, old step) and marks_foreign(step, statement)

  if step.has_effect {
    mark_foreign_changes(edit step, reached_changes)
    mark_foreign_changes(edit step, statement.foreign_changes)
  } else {
    mark_foreign_inputs(edit step, statement.foreign_inputs)
  }
}

fn mark_foreign_changes(edit step: Step, changed: [Foreign]) {
  claim extends(step, old step)
  claim every value in changed { step.leaves.has(:changed_foreign(value)) }

  for value in changed {
    step.leaves.push(:changed_foreign(value))
    step.minds.push(:used_foreign(value))
  }
}

fn mark_foreign_inputs(edit step: Step, inputs: [Foreign]) {
  claim extends(step, old step)
  claim every value in inputs { step.minds.has(:changed_foreign(value)) }

  for value in inputs {
    step.minds.push(:changed_foreign(value))
    step.leaves.push(:used_foreign(value))
  }
}

// Nothing below a plain exit has ever run, so what may fail there mustn't run first.
fn mark_ending(edit step: Step, statement: Statement) {
  claim extends(step, old step) and marks_ending(step, statement)

  if statement.exits { step.leaves.push(:ended) }
  if statement.may_fail { step.minds.push(:ended) }
}

pub fn has_timed(statements: [Statement]) -> Bool { timed_calculations(statements).has(true) }

// Returns whether each statement is a calculation between two that measure. A literal such as `-1`
// has an operator too, but can't fail.
fn timed_calculations(statements: [Statement]) -> List<Bool> {
  claim result.size == statements.size
  claim every i in 0..statements.size { result[i] == is_timed(statements, i) }

  first = statements.find_where(statement => statement.measures)
    else return List.filled(statements.size, false)
  last = statements.find_last_where(statement => statement.measures) else first
  List.filled_by(statements.size, index => {
    statement = statements[index]
    first < index < last
      and statement.kind is :assignment | :setup
      and statement.calculates
      and statement.may_fail
  })
}

// A reading that stays, as a kept one does, needs the calculations that it measures.
fn mark_timing(edit step: Step, statement: Statement) {
  claim extends(step, old step)

  if step.is_timed { step.leaves.push(:timed) }
  if step.has_effect and statement.measures { step.minds.push(:timed) }
}
