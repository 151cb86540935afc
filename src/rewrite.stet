// Writes the organized script. It moves the script's own lines, so their layout and comments last.
part proofs/rewrite

import ./blocks { Blocks, Span }
import ./python { Line, Script, Statement }

// The function that the waiting statements go in, and the module's variables that it sets.
pub data Main { name: Text, globals: List<Text> }

// A line of the organized script. Unless it's new, `origin` is its position in Script.lines.
data Row { text: Text, origin: Size? = none }

// Without `main`, the waiting statements go straight under the `__name__` test.
pub fn organized(script: Script, stays: [Bool], main: Main?) -> Text {
  require stays.size == script.statements.size

  // What's proved about the layout is about this script and this plan.
  claim before lay_out(laid, found, staying, function) {
    laid == script and found == blocks.split(script) and staying == stays and function == main
  }

  lay_out(script, blocks.split(script), stays, main).map(row => row.text).join("\n") + "\n"
}

// Which part of the organized file a line belongs in: the header, the top level, main() or the
// footer.
spec fn part_of(found: Blocks, stays: [Bool], at: Int) -> Int {
  if at < found.header.end { return 0 }
  if at >= found.footer.start { return 3 }
  if any i, span in found.statements { span.start <= at < span.end and stays.get(i) == true } {
    1
  } else {
    2
  }
}

// Whether the rows are in the order of their parts, and within each part in the script's order. So
// no line is repeated, and no other line of the script comes between two of one block.
spec fn is_in_order(rows: [Row], found: Blocks, stays: [Bool]) -> Bool {
  every q, later in rows {
    every p in 0..q {
      if rows[p].origin is some(a) and later.origin is some(b) {
        part_of(found, stays, a) < part_of(found, stays, b)
          or (part_of(found, stays, a) == part_of(found, stays, b) and a < b)
      }
    }
  }
}

// Whether the line is written, unless it's blank or has nothing but the old `__name__` test.
spec fn accounts_for(rows: [Row], script: Script, at: Int) -> Bool {
  line = script.lines.get(at) else return false
  blocks.is_empty(line)
    or (any statement in script.statements {
      statement.line == at + 1 and statement.guard_size == line.text.size
    })
    or any row in rows { row.origin is some(origin) and origin == at }
}

// Whether a row has its line's own text. Only a line that waits may differ, and only at its start.
spec fn is_faithful(row: Row, script: Script, waits: Bool) -> Bool {
  at = row.origin else return true
  line = script.lines.get(at) else return false
  row.text == line.text
    or (waits
      and not line.starts_in_string
      and (is_indented(row.text, line.text, script.indent) or any statement in script.statements {
        statement.line == at + 1 and follows_guard(row.text, line.text, statement, script.indent)
      }))
}

// Whether `indent` was put into the line's margin.
spec fn is_indented(text: [u8], original: [u8], indent: [u8]) -> Bool {
  any cut in 0..=original.size {
    text == original[..cut] + indent + original[cut..]
      and every byte in original[..cut] { byte.is_space() }
  }
}

// Whether it's what followed the `__name__` test on the same line.
spec fn follows_guard(text: [u8], original: [u8], statement: Statement, indent: [u8]) -> Bool {
  statement.guard_size is some(size) and size <= original.size and text == indent + original[size..]
}

fn lay_out(script: Script, found: Blocks, stays: [Bool], main: Main?) -> List<Row> {
  proved require stays.size == script.statements.size,
    found.statements.size == stays.size,
    blocks.covers(found, script.lines.size)
  claim every at in 0..script.lines.size { accounts_for(result, script, at) }
  claim is_in_order(result, found, stays)
  claim every row in result {
    is_faithful(row, script, row.origin is some(at) and part_of(found, stays, at) == 2)
  }

  proof blocks.chain_has_no_gap(
    found.statements, found.header.end, found.footer.start, found.statements.size,
  )
  indent = script.indent
  var rows = unmoved(script, found.header)
  top = section(script, found.statements, stays, staying: true)
  if not rows.is_empty() and not top.is_empty() {
    if not stays[0] or blocks.is_blank(script.lines[found.header.end]) { rows.push(added("")) }
  }

  rows.append(top)
  if not rows.is_empty() { rows.grow_by(2, added("")) }

  guard = "if __name__ == \"__main__\":"
  if main is some(function) {
    rows.push(added("def {function.name}():"))
    if not function.globals.is_empty() {
      rows.push(added("{indent}global {function.globals.join(", ")}"))
    }
  } else {
    rows.push(added(guard))
  }

  rows.append(section(script, found.statements, stays, staying: false))
  if main is some(function) {
    rows.extend([added(""), added(""), added(guard), added("{indent}{function.name}()")])
  }

  prove every at in 0..found.footer.start { accounts_for(rows, script, at) }
  rows.append(unmoved(script, found.footer))

  // An ordinary comment mustn't turn into a directive by moving to the top.
  for index in found.header.end..2 {
    invariant is_in_order(rows, found, stays)
    invariant every row in rows {
      is_faithful(row, script, row.origin is some(at) and part_of(found, stays, at) == 2)
    }

    text = rows[index].text
    is_in_string = rows[index].origin is some(at) and script.lines[at].starts_in_string
    is_comment = text.trim().starts_with("#") and not is_in_string
    if is_comment and blocks.is_directive(index, text) { rows.insert(index, added("")) }
  }

  rows
}

fn added(text: Str) -> Row { Row { text } }

fn unmoved(script: Script, span: Span) -> List<Row> {
  require span.start <= span.end
  claim every at in span.start..span.end { accounts_for(result, script, at) }

  claim result.size == span.end - span.start
  claim every k, row in result {
    row.origin is some(at) and at == span.start + k and is_faithful(row, script, false)
  }

  List.filled_by(span.end - span.start, k => Row {
    text: script.lines[span.start + k].text,
    origin: span.start + k,
  })
}

// Returns the lines of the statements that stay, or of those that wait.
fn section(script: Script, spans: [Span], stays: [Bool], staying: Bool) -> List<Row> {
  proved require stays.size == script.statements.size, spans.size == stays.size
  proved require every j, later in spans {
    later.start < later.end and every i in 0..j { spans[i].end <= later.start }
  }

  claim is_rising(result)
  claim every row in result {
    comes_from(row, spans, stays, staying, script.lines.size)
      and is_faithful(row, script, not staying)
  }

  claim every i, span in spans {
    if stays[i] == staying {
      every at in span.start..span.end { accounts_for(result, script, at) }
    }
  }

  var rows = List<Row>(), previous: Size? = none
  for index in 0..script.statements.size {
    invariant every row in rows {
      comes_from(row, spans[..index], stays, staying, script.lines.size)
        and is_faithful(row, script, not staying)
    }

    if stays[index] != staying { continue }
    if previous is some(above) {
      rows.grow_by(blank_lines_between(script, spans, above, index), added(""))
    }

    rows.append(block(script, spans[index], index, staying))
    previous = index
  }

  rows
}

fn block(script: Script, span: Span, index: Size, staying: Bool) -> List<Row> {
  claim is_rising(result)
  claim every row in result {
    row.origin is some(at) and span.start <= at < span.end and is_faithful(row, script, not staying)
  }

  claim every at in span.start..span.end { accounts_for(result, script, at) }

  statement = script.statements[index]
  var rows = List<Row>()
  for at in span.start + leading_blanks(script, span)..span.end {
    invariant every row in rows {
      row.origin is some(origin)
        and span.start <= origin < at
        and is_faithful(row, script, not staying)
    }

    line = script.lines[at]
    if staying {
      rows.push(Row { text: line.text, origin: at })
    } else if inside_main(line, at + 1, statement, script.indent) is some(text) {
      rows.push(Row { text, origin: at })
    }
  }

  rows
}

fn leading_blanks(script: Script, span: Span) -> Size {
  script.lines[span.start..span.end].find_where(line => not blocks.is_blank(line))
    else panic("a block has a statement")
}

// Statements that were neighbors keep their spacing.
fn blank_lines_between(script: Script, spans: [Span], above: Size, below: Size) -> Size {
  if below == above + 1 { return leading_blanks(script, spans[below]) }
  if [above, below].any(index => script.statements[index].kind is :definition) { return 2 }
  if spans[above + 1..=below].any(span => leading_blanks(script, span) > 0) { 1 } else { 0 }
}

// Returns none for the script's own `__name__` test, which the new one replaces.
fn inside_main(line: Line, number: Int, statement: Statement, indent: Str) -> Text? {
  claim match result {
    some(text) => text == line.text
      or (not line.starts_in_string
        and (is_indented(text, line.text, indent)
          or (number == statement.line and follows_guard(text, line.text, statement, indent))))
    none => number == statement.line and statement.guard_size == line.text.size
  }

  if line.starts_in_string or line.text.is_blank() { return line.text }

  if statement.guard_size is some(size) and number >= statement.line {
    if number == statement.line {
      return if size == line.text.size { none } else { "{indent}{line.text[size..]}" }
    }

    if number <= statement.last_line or blocks.is_indented(line) { return line.text }
  }

  // Python counts indentation from the last form feed in it.
  margin = line.text.size - line.text.trim_start().size
  start = line.text[..margin].find_last(0x0c).map(at => at + 1) else 0
  "{line.text[..start]}{indent}{line.text[start..]}"
}
