// Decides which statement each comment belongs to. A block is a statement with its comments, and
// is only ever moved whole.
import ./python { Line, Script }

// The positions in Script.lines from `start` up to `end`.
pub data Span { start: Size, end: Size }

// The header and the footer are comments that belong to no statement.
pub data Blocks { header: Span, statements: List<Span>, footer: Span }

// Whether the spans follow one another, and together cover the file.
pub spec fn covers(blocks: Blocks, line_count: Int) -> Bool {
  blocks.header.start == 0
    and is_chain(blocks.statements, blocks.header.end, blocks.footer.start)
    and blocks.footer.start <= blocks.footer.end
    and blocks.footer.end == line_count
}

pub spec fn is_chain(spans: [Span], start: Int, end: Int) -> Bool {
  start <= end
    and (if spans.is_empty() {
      start == end
    } else {
      spans[0].start == start and spans[spans.size - 1].end == end
    })
    and (every i in 1..spans.size { spans[i].start == spans[i - 1].end })
    and (every span in spans { start <= span.start < span.end <= end })
    and every j, later in spans {
      every i in 0..j { spans[i].end <= later.start }
    }
}

pub proof fn chain_has_no_gap(spans: [Span], start: Int, end: Int, count: Int) {
  require is_chain(spans, start, end), 0 <= count <= spans.size
  claim every at in start..(if count == 0 { start } else { spans[count - 1].end }) {
    any span in spans { span.start <= at < span.end }
  }

  decreases count

  if count > 0 { chain_has_no_gap(spans, start, end, count - 1) }
}

pub spec fn is_empty(line: Line) -> Bool { line.text.is_blank() and not line.starts_in_string }

// Whether these lines are all comments at the margin, that would mean the same anywhere.
spec fn are_remarks(lines: [Line], start: Int, end: Int) -> Bool {
  every at, line in lines {
    if start <= at < end {
      line.text.starts_with("#") and (at >= 2 or not is_directive(at, line.text))
    }
  }
}

pub fn split(script: Script) -> Blocks {
  claim covers(result, script.lines.size) and result.statements.size == script.statements.size

  // Each block has the whole of its statement, with the comments inside and beside it.
  claim every i, statement in script.statements {
    result.statements[i].start < statement.first_line
      and statement.last_line <= result.statements[i].end
  }

  // It also has the comments right above it.
  claim every i, statement in script.statements {
    every at in 0..statement.first_line {
      if (i == 0 or script.statements[i - 1].last_line <= at)
          and are_remarks(script.lines, at, statement.first_line - 1) {
        result.statements[i].start <= at
      }
    }
  }

  lines = script.lines
  header_end = match script.statements.first() {
    some(first) => header_size(lines[..first.first_line - 1])
    none => lines.size
  }

  var statements = List<Span>(), start = header_end
  for index, statement in script.statements {
    invariant statements.size == index and is_chain(statements, header_end, start)
    invariant start <= lines.size
    invariant index == script.statements.size or starts_block(script, index, start)

    // Each block so far has all of its statement, and the comments right above it.
    invariant every i in 0..index {
      starts_block(script, i, statements[i].start)
        and script.statements[i].last_line <= statements[i].end
    }

    end = statement.last_line + match script.statements.get(index + 1) {
      some(next) => trailing_size_between(lines[statement.last_line..next.first_line - 1])
      none => trailing_size(lines[statement.last_line..])
    }

    statements.push(Span { start, end })
    start = end
  }

  Blocks {
    header: Span { start: 0, end: header_end },
    statements,
    footer: Span { start, end: lines.size },
  }
}

spec fn starts_block(script: Script, i: Int, start: Int) -> Bool {
  0 <= i < script.statements.size
    and start < script.statements[i].first_line
    and every at in 0..script.statements[i].first_line {
      if (i == 0 or script.statements[i - 1].last_line <= at)
          and are_remarks(script.lines, at, script.statements[i].first_line - 1) {
        start <= at
      }
    }
}

pub fn is_blank(line: Line) -> Bool { line.text.is_blank() and not line.starts_in_string }

pub fn is_indented(line: Line) -> Bool { line.text.starts_with(" ") or line.text.starts_with("\t") }

// These lines only work at the top of a file.
pub fn is_directive(index: Int, comment: Str) -> Bool {
  (index == 0 and comment.starts_with("#!"))
    or (index < 2 and (comment.contains("coding:") or comment.contains("coding=")))
}

// The comments at the top are about the whole file, except those right above the first statement.
fn header_size(gap: [Line]) -> Size {
  claim result <= gap.size
  claim result == 0
    or is_directive(result - 1, gap[result - 1].text)
    or (result < gap.size and is_empty(gap[result]))

  var size = 0
  for index, line in gap {
    if is_directive(index, line.text) { size = index + 1 }
    if is_blank(line) { size = max(size, index) }
  }

  size
}

// Returns how many of the lines between two statements belong to the first. Comments right above
// the second are its own, unless they're the indented end of the first.
fn trailing_size_between(gap: [Line]) -> Size {
  match gap.find_last_where(is_blank) {
    some(last_blank) => trailing_size(gap[..last_blank])
    none => gap.find_where(line => not is_indented(line)) else gap.size
  }
}

// A statement keeps the comments right below it, and any indented ones that follow those.
fn trailing_size(gap: [Line]) -> Size {
  var size = gap.find_where(is_blank) else gap.size
  for index in size..gap.size {
    if is_blank(gap[index]) { continue }
    if not is_indented(gap[index]) { break }
    size = index + 1
  }

  size
}
