// Writes the organized script. It moves the script's own lines, so their layout and comments last.
import ./blocks { Span }
import ./python { Line, Script, Statement }

// The function that the waiting statements go in, and the module's variables that it sets.
pub data Main { name: Text, globals: List<Text> }

// Without `main`, the waiting statements go straight under the `__name__` test.
pub fn organized(script: Script, stays: [Bool], main: Main?) -> Text {
  require stays.size == script.statements.size

  found = blocks.split(script)
  indent = script.indent
  var lines = texts(script.lines[..found.header.end])
  top = section(script, found.statements, stays, staying: true)
  if not lines.is_empty() and not top.is_empty() {
    if not stays[0] or blocks.is_blank(script.lines[found.header.end]) { lines.push("") }
  }

  lines.append(top)
  if not lines.is_empty() { lines.extend(["", ""]) }

  work = section(script, found.statements, stays, staying: false)
  guard = "if __name__ == \"__main__\":"
  if main is some(function) {
    lines.push("def {function.name}():")
    if not function.globals.is_empty() {
      lines.push("{indent}global {function.globals.join(", ")}")
    }

    lines.append(work)
    lines.extend(["", "", guard, "{indent}{function.name}()"])
  } else {
    lines.push(guard)
    lines.append(work)
  }

  lines.append(texts(script.lines[found.footer.start..]))

  // An ordinary comment mustn't turn into a directive by moving to the top.
  for index in found.header.end..2 {
    if lines[index].trim().starts_with("#") and blocks.is_directive(index, lines[index]) {
      lines.insert(index, "")
    }
  }

  lines.join("\n") + "\n"
}

fn texts(lines: [Line]) -> List<Text> { lines.map(line => line.text) }

// Returns the lines of the statements that stay, or of those that wait.
fn section(script: Script, spans: [Span], stays: [Bool], staying: Bool) -> List<Text> {
  var lines = List<Text>(), previous: Size? = none
  for index, statement in script.statements {
    if stays[index] != staying { continue }

    span = spans[index]
    if previous is some(above) {
      lines.grow_by(blank_lines_between(script, spans, above, index), "")
    }

    for at in span.start + leading_blanks(script, span)..span.end {
      line = script.lines[at]
      if staying {
        lines.push(line.text)
      } else if inside_main(line, at + 1, statement, script.indent) is some(text) {
        lines.push(text)
      }
    }

    previous = index
  }

  lines
}

fn leading_blanks(script: Script, span: Span) -> Size {
  script.lines[span.start..span.end].find_where(line => not blocks.is_blank(line))
    else panic("a block has a statement")
}

// Statements that were neighbors keep their spacing.
fn blank_lines_between(script: Script, spans: [Span], above: Size, below: Size) -> Size {
  if below == above + 1 { return leading_blanks(script, spans[below]) }
  if [above, below].any(index => script.statements[index].kind is :definition) { return 2 }
  if spans[above + 1..=below].any(span => leading_blanks(script, span) > 0) { 1 } else { 0 }
}

// Returns none for the script's own `__name__` test, which the new one replaces.
fn inside_main(line: Line, number: Int, statement: Statement, indent: Str) -> Text? {
  if line.starts_in_string or line.text.is_blank() { return line.text }

  if statement.guard_size is some(size) and number >= statement.line {
    if number == statement.line {
      return if size == line.text.size { none } else { "{indent}{line.text[size..]}" }
    }

    if number <= statement.last_line or blocks.is_indented(line) { return line.text }
  }

  // Python counts indentation from the last form feed in it.
  margin = line.text.size - line.text.trim_start().size
  start = line.text[..margin].find_last(0x0c).map(at => at + 1) else 0
  "{line.text[..start]}{indent}{line.text[start..]}"
}
