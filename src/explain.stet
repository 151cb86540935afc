// Says what was done, or why nothing was, in words for someone who is new to Python. Line numbers
// are those of the original script.
import ./dependencies { is_work }
import ./keeping { Unkept }
import ./needs { Needs }
import ./plan { Plan, Problem }
import ./python { Script, Statement }
import ./schedule { Obstacle }
import ./sharing { Shared }

pub fn refusal(script: Script, problems: [Problem]) -> Text {
  notes = problems.flat_map(problem => describe_problem(script.statements, problem)).sorted()
  notes.map(((line, text)) => "  line {line}: {text}").join("\n")
}

fn describe_problem(statements: [Statement], problem: Problem) -> List<(Int, Text)> {
  match problem {
    :depends_on_work(obstacle) => {
      [(Int(statements[obstacle.definition].line), describe_obstacle(statements, obstacle))]
    }
    :inside_work(index) => labels(statements[index]).map(
      subject => (
        Int(statements[index].line),
        "{subject} is inside work that has to wait, so it couldn't be imported. "
          + "Move it out to the top level.",
      )
    )
    :reflection(index) => {
      excerpt = statements[index].reflection else panic("it was listed for its reflection")
      advice =
        "can reach any variable by its name, so none can be moved safely. Use a dict instead."
      [(Int(excerpt.line), "`{excerpt.text}` {advice}")]
    }
    :annotation(index) => {
      excerpt = statements[index].annotation else panic("it was listed for its annotation")
      advice = "is written as a type, after a colon, so Python wouldn't run it inside main(). "
        + "If it's meant as the value, use `=`."
      [(Int(excerpt.line), "`{excerpt.text}` {advice}")]
    }
    :repeated_by_workers(index) => {
      line = statements[index].unguarded_line else panic("it was listed for being outside the test")
      advice = "each worker process repeats this work as it starts, but wouldn't if it were inside "
        + "main(). Move it into a function that the workers call, or under the `__name__` test and "
        + "pass its results as arguments."
      [(Int(line), advice)]
    }
    :sets_own_name(line) => {
      advice = "this changes `__name__`, which is how Python tells running the file from importing "
        + "it. Use another name, such as `title`."
      [(Int(line), advice)]
    }
    :imports_itself(found) => {
      advice = "the script's own name, and that would no longer run its work. To repeat the work, "
        + "use a loop or a function. If you meant another module, rename your file."
      [(Int(found.line), "this imports `{found.module}`, {advice}")]
    }
    :cannot_keep(unkept) => {
      (reason, advice) = describe_unkept(statements, unkept)
      name = unkept.name
      text = "`{name}` can't be kept, since {reason}. {advice}, or leave out `--keep {name}`."
      [(Int(unkept.line), text)]
    }
  }
}

// Returns the reason, and what to do about it.
fn describe_unkept(statements: [Statement], unkept: Unkept) -> (Text, Text) {
  set_once = "Set it on a line of its own at the top level, as in `{unkept.name} = ...`"
  match unkept.why {
    :set_again(line) => ("line {line} sets or deletes it again", "Use another name there")
    :only_in_function => ("only a function sets it", set_once)
    :inside_work(line) => ("it's set as part of the work that starts on line {line}", set_once)
    :uncertain => ("it may have no value after an import", set_once)
    :held_back(obstacle) => {
      earlier = statements[obstacle.earlier]
      waiting = "line {earlier.line}, which has to wait for main()"
      match obstacle.mark {
        some(:set(name)) if name != unkept.name and earlier.kind is :setup =>
          ("it needs the import on {waiting}", "Move that import to the top")
        some(:set(name)) if name != unkept.name =>
          ("it needs `{name}` from {waiting}", "Keep `{name}` too if it's a constant")
        else => (
          "it would overtake {waiting}",
          "Move it above line {earlier.line} if it doesn't need that work",
        )
      }
    }
  }
}

fn describe_obstacle(statements: [Statement], obstacle: Obstacle) -> Text {
  definition = statements[obstacle.definition]
  subject = label(definition)
  line = statements[obstacle.earlier].line
  wait = "which has to wait for main()"
  move_up = "Move it above line {line}."
  if definition.kind is :star_import {
    return "{subject} may replace names that are used by line {line}, {wait}. {move_up}"
  }

  match obstacle.mark {
    some(:used(name)) if is_missing_until(statements, obstacle.definition, name) =>
      "{subject} isn't defined yet on line {line}, {wait}, and an `except` may notice that. "
        + move_up
    some(:set(name) | :used(name)) if definition.bindings.any(binding => binding.name == name) => {
      others = if subject == "`{name}`" { "" } else { "{subject} has to stay, but " }
      "{others}the name `{name}` already means something else on line {line}, {wait}. "
        + "Rename one of them."
    }
    some(:set(name)) if statements[obstacle.earlier].kind is :setup =>
      "{subject} needs `{name}` as soon as it's defined, but the import on line {line} comes after "
        + "work, and has to wait for main(). Move that import to the top."
    some(:set(name)) =>
      "{subject} needs `{name}` as soon as it's defined, but that's set by line {line}, {wait}. "
        + "Use `{name}` only inside a function's body."
    some(:changed(name)) =>
      "{subject} looks inside `{name}` as soon as it's defined, but that may be changed by line "
        + "{line}, {wait}. Use `{name}` only inside a function's body."
    some(:used(name)) if definition.effects.is_empty() =>
      "{subject} calculates with `{name}` as soon as it's defined, but line {line}, {wait}, may "
        + "end the script because of that value. Use `{name}` only inside a function's body."
    some(:outside) if definition.effects.is_empty() =>
      "{subject} looks inside a value from another module as soon as it's defined, but that may be "
        + "changed by line {line}, {wait}. {move_up}"
    some(:changed_foreign(:loggers)) =>
      "{subject} fetches a logger as soon as it's defined, but logging may be configured by line "
        + "{line}, {wait}. Fetch it only inside a function's body."
    some(:changed_foreign(:named(name))) =>
      "{subject} calculates with `{name}` from another module as soon as it's defined, but that "
        + "may be changed by line {line}, {wait}. {move_up}"
    some(:ended) => "{subject} calculates or looks something up as soon as it's defined, but line {line}, {wait}, "
      + "ends the script before it gets there. Do that only inside a function's body."
    some(:used(_) | :used_foreign(_) | :outside | :timed) | none => {
      effect = definition.effects.first() else panic("only an effect can disturb earlier work")
      "{subject} runs `{effect.text}` as soon as it's defined, and that would overtake line "
        + "{line}, {wait}. {move_up}"
    }
  }
}

fn is_missing_until(statements: [Statement], index: Size, name: Str) -> Bool {
  is_new = statements[..index].all(earlier => earlier.bindings.all(binding => binding.name != name))
  is_new
    and statements[index].bindings.any(
      binding => binding.name == name and binding.is_probed and not binding.is_predefined
    )
}

// A statement such as an `if` may have several definitions in it.
fn labels(statement: Statement) -> List<Text> {
  defined = statement.bindings.filter(binding => binding.is_definition)
  var found = defined.map(binding => "`{binding.name}`")
  if statement.has_star { found.push("`import *`") }
  found
}

fn label(statement: Statement) -> Text {
  all = labels(statement)
  if all is [only] { only } else { "the block with {all.join(" and ")}" }
}

pub fn unchanged(script: Script) -> Text {
  stays = script.statements.map(statement => not is_work(statement.kind))
  "There was no work to move, so it's an exact copy.\n" + early_effects(script, stays, [])
}

pub fn changes(script: Script, plan: Plan) -> Text {
  moved = waiting_lines(script, plan.stays)
  summary = match plan.main {
    some(main) => "{main.name}() now does the work of {moved}.\n"
    none => "The call on {moved} now waits until the file is run as a script.\n"
  }

  given = plan.receivers.map(receiver => "{receiver.name}: {receiver.variables.join(", ")}")
  shared = plan.shared.map((variable, reason) => "{variable}: {describe_sharing(reason)}.")
  summary
    + paragraph("These functions have new parameters:", given)
    + paragraph("These variables remain shared:", shared)
    + late_imports(script, plan.stays)
    + early_effects(script, plan.stays, plan.kept_assignments)
}

fn late_imports(script: Script, stays: [Bool]) -> Text {
  var notes = List<Text>()
  for index, statement in script.statements {
    if statement.kind is :setup and not stays[index] {
      notes.push("line {statement.line}: `{script.lines[statement.line - 1].text.trim()}`")
    }
  }

  paragraph("These imports may depend on the work above them, so they wait their turn:", notes)
}

fn describe_sharing(shared: Shared) -> Text {
  line = "line {shared.line}"
  who = if shared.subject.is_empty() { "the code" } else { "`{shared.subject}`" }
  match shared.why {
    :reassigned => "{who} reassigns it on {line}"
    :declared => "{line} declares it global, though no function reassigns it"
    :evaluated => "{line} runs code that finds things by their names, and may use any variable"
    :set_early => "{line} sets it, and has to stay with the definitions"
    :is_definition => "it's a definition under the `__name__` test on {line}"
    :in_class => "{who} needs it on {line}, and a class can't be given parameters"
    :shadows => "{line} may use the name while it still means something built in or imported"
    :decorated => "{who} needs it on {line}, and its decorator may not expect another parameter"
    :any_keywords => "{who} needs it on {line}, and takes keywords that may have the same name"
    :not_a_function =>
      "{who} on {line} needs it, and isn't a plain function that can take a parameter"
    :redefined =>
      "{who} on {line} needs it, and that function's name is also given to something else"
    :not_just_called =>
      "{who} needs it, and {line} hands that function to code that wouldn't pass it"
    :hidden => "{who} needs it, and is called on {line}, where the name means something else"
    :not_set_yet => "{who} needs it, and {line} may call that function before it has a value"
    :read_later => "{who} on {line} may run after its value has changed"
    :in_f_string => "{who} needs it, and the call on {line} can't be changed inside its f-string"
    :outlasts_main => "{line} lets code run after main() returns, so it has to last"
    :makes_class => "{line} makes a class, which Python may look up by its name"
  }
}

// Returns text such as "lines 3-5, 9".
fn waiting_lines(script: Script, stays: [Bool]) -> Text {
  var runs = List<(Int, Int)>()
  for index, statement in script.statements {
    if stays[index] { continue }
    if index > 0 and not stays[index - 1] {
      runs[runs.size - 1].1 = statement.last_line
    } else {
      runs.push((statement.line, statement.last_line))
    }
  }

  noun = if runs is [(start, end)] and start == end { "line" } else { "lines" }
  ranges = runs.map(((first, last)) => if first == last { "{first}" } else { "{first}-{last}" })
  "{noun} {ranges.join(", ")}"
}

fn early_effects(script: Script, stays: [Bool], kept_assignments: [Size]) -> Text {
  var notes = List<Text>()
  for index, statement in script.statements {
    if not stays[index] { continue }
    if statement.kind is :kept_work or kept_assignments.has(index) {
      for binding in statement.bindings.filter(binding => script.kept.has(binding.name)) {
        notes.push("line {binding.line}: you asked to keep `{binding.name}`.")
      }

      continue
    }

    reason = match statement.kind {
      :definition => "is part of defining {label(statement)}"
      else => "is part of setting up the imports"
    }

    for effect in statement.effects { notes.push("line {effect.line}: `{effect.text}` {reason}.") }
  }

  paragraph("These had to stay, so whatever they do still happens on import:", notes)
}

pub fn tests(file: Str, entries: [Needs]) -> Text {
  if entries.is_empty() {
    return "\nThere are no functions or classes to test, so {file} wasn't written.\n"
  }

  notes = entries.map(entry => "{entry.name}: {advice(entry)}.")
  paragraph("Wrote {file}, with a test for each of these:", notes)
}

pub fn advice(entry: Needs) -> Text {
  var notes = List<Text>()
  if not entry.set_first.is_empty() { notes.push("set {entry.set_first.join(", ")} first") }
  if entry.asks { notes.push("asks for input") }
  if notes.is_empty() { "ready" } else { notes.join("; ") }
}

fn paragraph(heading: Str, notes: [Text]) -> Text {
  if notes.is_empty() { return "" }
  "\n{heading}\n" + notes.map(note => "  {note}\n").join("")
}
