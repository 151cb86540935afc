// Decides everything about a script before any of its text is moved.
import ./dependencies { is_work }
import ./names { Names }
import ./python { Script, Statement }
import ./rewrite { Main }
import ./schedule { Obstacle }

pub data Plan {
  stays: List<Bool>,
  main: Main?,  // none if the only work is to call the script's own main()
}

// Each number is a position in Script.statements.
pub type Problem = depends_on_work(Obstacle) | inside_work(Size) | reflection(Size)

pub data Refused { problems: List<Problem> }

// Returns none if the script has no work to move.
pub fn make(script: Script) -> Plan? {
  statements = script.statements
  if is_organized(statements) { return none }

  names = Names(statements)
  steps = dependencies.steps(statements, names)
  var problems = unmovable(statements)
  stays = schedule.arrange(steps) catch blocked {
    problems.extend(blocked.obstacles.map(obstacle => Problem.depends_on_work(obstacle)))
    fail Refused { problems }
  }

  if not problems.is_empty() { fail Refused { problems } }

  only_calls_main =
    stays.count(stay => not stay) == 1 and statements.any(statement => statement.kind is :main_call)
  if only_calls_main { return Plan { stays, main: none } }

  globals = names.by_name.keys()
    .filter(name => names.get(name).setters.any(setter => not stays[setter.statement]))
  Plan { stays, main: Main { name: main_name(script), globals } }
}

fn is_organized(statements: [Statement]) -> Bool {
  work = statements.map(statement => statement.kind).filter(is_work)
  work is [] | [:guarded_call]
}

fn unmovable(statements: [Statement]) -> List<Problem> {
  var problems = List<Problem>()
  for index, statement in statements {
    if statement.kind is :definition_in_work { problems.push(:inside_work(index)) }
    if statement.reflection is not none { problems.push(:reflection(index)) }
  }

  problems
}

fn main_name(script: Script) -> Text {
  var name = "main"
  while script.identifiers.has(name) { name = "run_{name}" }
  name
}
