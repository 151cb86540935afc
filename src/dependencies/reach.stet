// Follows a statement that has an effect into the rest of the script's code, which it may run.
part of dependencies

// What the statements so far have put within reach of a later effect.
data Reach {
  by_work: Set<Text> = Set(),  // the names that work has come to already
  handed_over: HandedOver = HandedOver {},
  leftovers: Leftovers = Leftovers {},
}

// Code that may be run without being named. A definition with an effect may hand its code to
// anyone, as a decorator that fills a menu does.
data HandedOver { uses: List<Use> = [], changes: List<Foreign> = [] }

// What kept work has left behind. A call may have returned any list that it reached, or put
// anything in one, so code that comes to one of the holders may come to all the rest.
data Leftovers {
  holders: Set<Text> = Set(),
  values: Set<Text> = Set(),  // the names that it may have set, any of which may be a list
  uses: List<Use> = [],
}

// What following one statement has found, apart from its marks.
data Followed {
  changes: List<Foreign>,  // what may be changed by other statements' code, which this one may run
  has_leftovers: Bool,     // It came to one of the holders.
}

// A decorator or an import isn't taken to run what an earlier one was handed.
fn runs_handed_over(statement: Statement) -> Bool {
  is_work(statement.kind) or statement.kind is :kept_work
}

// What's kept can only hand its code to anyone else by way of another module.
fn hands_over(statement: Statement) -> Bool {
  statement.kind is not :kept_work or statement.looks_outside
}

// All work waits, so none has to repeat the marks of earlier work. Whatever this has followed is
// therefore done with.
fn Reach.mark_work(
  edit self,
  edit step: Step,
  statement: Statement,
  statements: [Statement],
  names: Names,
) -> List<Foreign> {
  claim extends(step, old step) and follows(step, statement.uses, @by_work, old @by_work)

  followed =
    follow(edit step, statement, statements, names, @handed_over, @leftovers, edit @by_work)
  @handed_over = HandedOver {}
  if followed.has_leftovers { @leftovers = Leftovers {} }
  followed.changes
}

// Any other effect may stay. So it needs every mark for itself, and leaves later ones more to
// follow.
fn Reach.mark_other_effect(
  edit self,
  edit step: Step,
  statement: Statement,
  statements: [Statement],
  names: Names,
) -> List<Foreign> {
  claim extends(step, old step) and identical(@by_work, old @by_work)
  claim minds_reads(step, statement.uses) and leaves_reads(step, statement.uses)

  var reached = Set<Text>()
  followed = follow(edit step, statement, statements, names, @handed_over, @leftovers, edit reached)
  if statement.kind is :kept_work { @leftovers.add(statement, reached, statements, names) }
  if hands_over(statement) {
    @handed_over.uses.extend(statement.uses)
    @handed_over.changes.extend(statement.foreign_changes)
  }

  followed.changes
}

// Marks all that the statement may come to, without going further from a name that's in `reached`.
fn follow(
  edit step: Step,
  statement: Statement,
  statements: [Statement],
  names: Names,
  handed_over: HandedOver,
  leftovers: Leftovers,
  edit reached: Set<Text>,
) -> Followed {
  claim extends(step, old step) and follows(step, statement.uses, reached, old reached)

  var changes = List<Foreign>()
  mark_effects(edit step, statement.uses, statements, names, edit reached, edit changes)
  if runs_handed_over(statement) {
    mark_effects(edit step, handed_over.uses, statements, names, edit reached, edit changes)
    changes.extend(handed_over.changes)
  }

  has_leftovers = leftovers.holders.any(name => reached.has(name))
  if has_leftovers {
    for name in leftovers.values { mark_write(edit step, :changed(name), name) }
    mark_effects(edit step, leftovers.uses, statements, names, edit reached, edit changes)
  }

  Followed { changes, has_leftovers }
}

// A statement with an effect may call any function that it can reach, and change any list.
fn mark_effects(
  edit step: Step,
  uses: [Use],
  statements: [Statement],
  names: Names,
  edit reached: Set<Text>,
  edit changes: List<Foreign>,
) {
  claim extends(step, old step) and follows(step, uses, reached, old reached)

  var pending = uses.reversed()
  while pending.pop() is some(use) {
    invariant extends(step, old step)
    invariant every name in old reached { reached.has(name) }
    invariant every name in reached { (old reached).has(name) or marks_read(step, name) }
    invariant every own in uses {
      own.access is :declares or reached.has(own.name) or pending.has(own)
    }

    if use.access is :declares { continue }
    if use.access is :assigns { mark_write(edit step, :set(use.name), use.name) }
    if use.access is :changes { mark_write(edit step, :changed(use.name), use.name) }
    if reached.has(use.name) { continue }

    reached.add(use.name)
    step.minds.push(:set(use.name))
    step.leaves.push(:used(use.name))
    for setter in names.get(use.name).setters {
      source = statements[setter.statement]
      if is_work(source.kind) { continue }  // That statement leaves its own marks.
      if source.is_mutable { mark_write(edit step, :changed(use.name), use.name) }
      changes.extend(source.foreign_changes)
      pending.extend(source.uses)
    }
  }
}

fn Leftovers.add(
  edit self,
  statement: Statement,
  reached: Set<Text>,
  statements: [Statement],
  names: Names,
) {
  @uses.extend(statement.uses)
  for binding in statement.bindings { @values.add(binding.name) }
  for variable in reached {
    name = names.get(variable)
    if name.has(:assigns) { @values.add(variable) }
    is_plain_value = name.setters.all(setter => {
      source = statements[setter.statement]
      source.kind is :assignment and not source.is_mutable
    })

    if not is_plain_value { @holders.add(variable) }
  }

  @holders.add_all(@values)
}

fn mark_write(edit step: Step, take mark: Mark, name: Str) {
  step.leaves.push(mark)
  step.minds.push(:used(name))
}
