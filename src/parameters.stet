// Adds parameters to functions and arguments to their calls. It only ever inserts text within a
// line, so no comment can be lost and every line keeps its number.
part proofs/parameters

import ./names { Names }
import ./plan { Plan, Receiver }
import ./python { Arguments, Line, ListEnd, Position, Script, Signature }

data Insertion { at: Position, text: Text }

// Whether `text` is `original` with bytes added, and none removed or moved.
pub spec fn only_adds(original: [u8], text: [u8]) -> Bool {
  wanted = original.last() else return true
  last = text.last() else return false
  rest = text[..text.size - 1]
  only_adds(original, rest) or (last == wanted and only_adds(original[..original.size - 1], rest))
}

pub spec fn keeps_lines(original: [Line], lines: [Line]) -> Bool {
  lines.size == original.size and every at, line in lines {
    only_adds(original[at].text, line.text)
      and line.starts_in_string == original[at].starts_in_string
  }
}

pub fn edited_lines(script: Script, plan: Plan) -> List<Line> {
  claim keeps_lines(script.lines, result)

  names = Names(script.statements)
  var insertions = List<Insertion>()
  for receiver in plan.receivers { insertions.append(for_receiver(script, names, receiver)) }

  // A function can't annotate a global name, unless the name is in parentheses.
  for variable, _ in plan.shared {
    for setter in names.get(variable).setters {
      if plan.stays[setter.statement] { continue }
      for (start, end) in setter.binding.annotated {
        insertions.extend([Insertion { at: start, text: "(" }, Insertion { at: end, text: ")" }])
      }
    }
  }

  // Going from right to left keeps the remaining columns right.
  var lines = copy script.lines
  insertions.sort_by(insertion => insertion.at.column)
  prove every line in lines { only_adds(line.text, line.text) } by { nothing_added(line.text) }
  for _, insertion in reverse insertions {
    invariant keeps_lines(script.lines, lines)

    spec at = insertion.at.line - 1
    proof if at < lines.size and insertion.at.column <= lines[at].text.size {
      inserting_only_adds(
        script.lines[at].text,
        lines[at].text,
        insertion.at.column,
        insertion.text,
      )
    }

    lines[insertion.at.line - 1].text.insert(insertion.at.column, insertion.text)
  }

  lines
}

fn for_receiver(script: Script, names: Names, receiver: Receiver) -> List<Insertion> {
  :plain(signature) =
    script.statements[receiver.statement].shape else panic("only a plain function is a receiver")

  star = if signature.passing is :after_star { "*, " } else { "" }
  var insertions: List<Insertion> = [append_to(signature.end, star + receiver.variables.join(", "))]
  for mention in names.get(receiver.name).mentions {
    if mention.use.access is :declares { continue }
    call = mention.use.call else panic("a receiver is only ever called")
    arguments = call.arguments else panic("a receiver's calls can be edited")
    insertions.push(for_call(signature, arguments, receiver.variables))
    if arguments.generator_start is some(start) {
      insertions.push(Insertion { at: start, text: "(" })
    }
  }

  insertions
}

fn for_call(signature: Signature, arguments: Arguments, variables: [Text]) -> Insertion {
  is_positional = signature.passing is :by_position and arguments.is_positional
  added = variables.map(name => if is_positional { name } else { "{name}={name}" }).join(", ")
  var insertion = append_to(arguments.end, added)
  if arguments.generator_start is not none { insertion.text.insert(0, ")") }
  insertion
}

fn append_to(end: ListEnd, items: Str) -> Insertion {
  Insertion { at: end.at, text: "{end.separator}{items}" }
}
