// Decides which statement each comment belongs to. A block is a statement with its comments, and
// is only ever moved whole.
import ./python { Line, Script }

// The positions in Script.lines from `start` up to `end`.
pub data Span { start: Size, end: Size }

// The spans follow one another, and together they cover the file. The header and the footer are
// comments that belong to no statement.
pub data Blocks { header: Span, statements: List<Span>, footer: Span }

pub fn split(script: Script) -> Blocks {
  lines = script.lines
  header_end = match script.statements.first() {
    some(first) => header_size(lines[..first.first_line - 1])
    none => lines.size
  }

  var statements = List<Span>(), start = header_end
  for index, statement in script.statements {
    end = statement.last_line + match script.statements.get(index + 1) {
      some(next) => trailing_size_between(lines[statement.last_line..next.first_line - 1])
      none => trailing_size(lines[statement.last_line..])
    }

    statements.push(Span { start, end })
    start = end
  }

  Blocks {
    header: Span { start: 0, end: header_end },
    statements,
    footer: Span { start, end: lines.size },
  }
}

pub fn is_blank(line: Line) -> Bool { line.text.is_blank() and not line.starts_in_string }

pub fn is_indented(line: Line) -> Bool { line.text.starts_with(" ") or line.text.starts_with("\t") }

// These lines only work at the top of a file.
pub fn is_directive(index: Int, comment: Str) -> Bool {
  (index == 0 and comment.starts_with("#!"))
    or (index < 2 and (comment.contains("coding:") or comment.contains("coding=")))
}

// The comments at the top are about the whole file, except those right above the first statement.
fn header_size(gap: [Line]) -> Size {
  var size = 0
  for index, line in gap {
    if is_directive(index, line.text) { size = index + 1 }
    if is_blank(line) { size = max(size, index) }
  }

  size
}

// Returns how many of the lines between two statements belong to the first. Comments right above
// the second are its own, unless they're the indented end of the first.
fn trailing_size_between(gap: [Line]) -> Size {
  match gap.find_last_where(is_blank) {
    some(last_blank) => trailing_size(gap[..last_blank])
    none => gap.find_where(line => not is_indented(line)) else gap.size
  }
}

// A statement keeps the comments right below it, and any indented ones that follow those.
fn trailing_size(gap: [Line]) -> Size {
  var size = gap.find_where(is_blank) else gap.size
  for index in size..gap.size {
    if is_blank(gap[index]) { continue }
    if not is_indented(gap[index]) { break }
    size = index + 1
  }

  size
}
