// The words that claims use about a statement. They're written from the rules and not from the
// code, and the code can't call them, so one slip can't change both.
import ./python { Script, Statement, Use }

pub spec fn does_work(statement: Statement) -> Bool {
  statement.kind is :work | :main_call | :guarded_call | :definition_in_work
}

pub spec fn defines(statement: Statement) -> Bool { statement.kind is :definition | :star_import }

pub spec fn may_act(statement: Statement) -> Bool {
  does_work(statement) or statement.kind is :star_import | :kept_work or statement.effects.size > 0
}

pub spec fn needs_top_level(statement: Statement) -> Bool {
  statement.reflection is not none or statement.annotation is not none
}

// A worker process that starts afresh imports the script, and so runs all that's outside its test.
pub spec fn runs_in_workers(script: Script, statement: Statement) -> Bool {
  script.starts_workers and script.has_name_test and statement.unguarded_line is not none
}

pub spec fn sets(statement: Statement, name: Text) -> Bool {
  any binding in statement.bindings { binding.name == name }
}

// Whether it sets or deletes the script's own `__name__` on that line, even from inside a function.
pub spec fn sets_own_name(statement: Statement, line: Int) -> Bool {
  (any binding in statement.bindings {
    binding.name == "__name__" and binding.line == line and not binding.is_only_annotated
  })
    or any use in statement.uses {
      use.name == "__name__" and use.line == line and use.access is :assigns
    }
}

// Whether a statement that isn't work is certain to leave the name with a value.
pub spec fn is_set_outside_work(statements: [Statement], name: Text) -> Bool {
  any statement in statements {
    not does_work(statement)
      and any binding in statement.bindings { binding.name == name and binding.is_certain }
  }
}

// Whether the statement itself spells out the name and reads it, as opposed to a function's body.
pub spec fn is_direct_read(use: Use) -> Bool {
  use.timing is :now and use.access is not :declares | :evaluates
}

pub spec fn reads(statement: Statement, name: Text) -> Bool {
  any use in statement.uses { use.name == name and is_direct_read(use) }
}

// Whether one of the two sets a name that the other sets or reads.
pub spec fn clash(earlier: Statement, later: Statement) -> Bool {
  (any binding in earlier.bindings { sets(later, binding.name) or reads(later, binding.name) })
    or any binding in later.bindings { reads(earlier, binding.name) }
}

// Whether the first may change an imported value that the second calculates with, or may configure
// logging where the second fetches a logger.
pub spec fn changes_input(changer: Statement, user: Statement) -> Bool {
  may_act(changer) and any value in changer.foreign_changes { user.foreign_inputs.has(value) }
}

// Whether it's a calculation that lies between two statements which read a clock or trace memory.
pub spec fn is_timed(statements: [Statement], j: Int) -> Bool {
  statement = statements.get(j) else return false
  statement.kind is :assignment | :setup
    and statement.calculates
    and statement.may_fail
    and (any i in 0..j { statements[i].measures })
    and any k in j + 1..statements.size { statements[k].measures }
}

// Whether the two can't change places.
pub spec fn conflict(earlier: Statement, later: Statement) -> Bool {
  (may_act(earlier) and may_act(later))
    or clash(earlier, later)
    or changes_input(earlier, later)
    or (earlier.exits and later.may_fail)
}

// Whether the statement is work, or a chain of conflicts leads back from it to some.
pub spec fn follows_from_work(statements: [Statement], j: Int) -> Bool {
  decreases j

  0 <= j < statements.size
    and (does_work(statements[j]) or any i in 0..j {
      conflict(statements[i], statements[j]) and follows_from_work(statements, i)
    })
}
