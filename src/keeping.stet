// Finds the names that were given with --keep and can't be kept.
import ./dependencies { is_work }
import ./names { Name, Names, has_only_setters }
import ./python { LineNumber, Script, Statement }
import ./schedule { Obstacle, Step }
import ./terms { is_set_outside_work }

pub type Why =
  | set_again(LineNumber)    // Another statement sets or deletes it there.
  | only_in_function         // Nothing at the top level sets it.
  | inside_work(LineNumber)  // The work that starts there sets it, as a loop does.
  | uncertain                // An import may leave it with no value.
  | held_back(Obstacle)      // It depends on something that has to wait.

pub data Unkept { name: Text, line: LineNumber, why: Why }

// Returns those that the script never sets outside a function's or a class's own scope.
pub fn unknown(script: Script) -> List<Text> {
  script.kept.filter(name => not script.statements.any(statement => {
    statement.bindings.any(binding => binding.name == name)
      or statement.uses.any(use => use.name == name and use.access is :assigns)
  }))
}

// Returns those that aren't simply set once.
pub fn unfit(script: Script, names: Names) -> List<Unkept> {
  proved require has_only_setters(names.by_name, script.statements)
  claim every unkept in result { script.kept.has(unkept.name) }
  claim if result.is_empty() {
    every name in script.kept { is_set_outside_work(script.statements, name) }
  }

  script.kept.filter_map(variable => unfitness(script.statements, variable, names.get(variable)))
}

fn unfitness(statements: [Statement], variable: Str, name: Name) -> Unkept? {
  first = name.setters.first() else {
    mention = name.mentions.first_where(mention => mention.use.access is :assigns)
      else panic("an unknown name has been refused already")
    return Unkept { name: variable, line: mention.use.line, why: :only_in_function }
  }

  // A module may be imported twice, and a function defined twice, and still stay.
  is_variable =
    name.setters.any(setter => statements[setter.statement].kind is not :definition | :setup)
  why: Why = if is_variable and name.setters.get(1) is some(second) {
    :set_again(second.binding.line)
  } else if statements[first.statement].kind is :kept_work and first.binding.is_repeated {
    :set_again(statements[first.statement].last_line)
  } else if is_work(statements[first.statement].kind) {
    :inside_work(statements[first.statement].line)
  } else if not name.setters.any(setter => setter.binding.is_certain) {
    :uncertain
  } else {
    return none
  }

  Unkept { name: variable, line: first.binding.line, why }
}

// Returns the others whose statements have to wait. A definition is refused for that anyway.
pub fn held_back(script: Script, names: Names, steps: [Step]) -> List<Unkept> {
  claim every unkept in result { script.kept.has(unkept.name) }

  waits = schedule.must_wait(steps)
  var found = List<Unkept>()
  for variable in script.kept {
    name = names.get(variable)
    if unfitness(script.statements, variable, name) is not none { continue }
    for setter in name.setters {
      if waits[setter.statement] and steps[setter.statement].role is not :definition {
        obstacle = schedule.obstacle(steps, waits, setter.statement)
        found.push(Unkept { name: variable, line: setter.binding.line, why: :held_back(obstacle) })
      }
    }
  }

  found
}
