import ./python { Python }

// Returns the header, each block and the footer, with a bar for each line break.
fn pieces(text: Str) -> List<Text> {
  script = Python.read(text, [])
  found = split(script)
  spans = [found.header] + found.statements + [found.footer]
  spans.map(span => script.lines[span.start..span.end].map(line => "{line.text}|").join(""))
}

test "a comment goes with the statement below it" {
  expect pieces("# one\na\n# two\nb  # too\n\n# three\n\nc\n")
    == ["", "# one|a|", "# two|b  # too|", "|# three||c|", ""]
}

test "a comment that only touches the statement above goes with that statement" {
  expect pieces("a\n# about a\n\n# about b\nb\n# also b\n\n# the end\n")
    == ["", "a|# about a|", "|# about b|b|# also b|", "|# the end|"]
}

test "a bare string goes with the statement that it touches, or stays apart at the end" {
  expect pieces("a\n'about a'\n\n'about b'\nb\n\n'old code'\n")
    == ["", "a|'about a'|", "|'about b'|b|", "|'old code'|"]
}

test "indented comments are the end of the body above" {
  expect pieces("if a:\n  b\n  # more\n# next\nc\n") == ["", "if a:|  b|  # more|", "# next|c|", ""]
  expect pieces("if a:\n  b\n\n  # more\n\nc\n") == ["", "if a:|  b||  # more|", "|c|", ""]
}

test "the file's own comments stay at the top" {
  expect pieces("# Lab 1\n\n# ask\na\n") == ["# Lab 1|", "|# ask|a|", ""]
  expect pieces("#!/bin/python\n# coding: utf-8\n# ask\na\n")
    == ["#!/bin/python|# coding: utf-8|", "# ask|a|", ""]
  expect pieces("# nothing yet\n") == ["# nothing yet|", ""]
}

table Piece | text: Str {
  blank     | ""
  comment   | "# a comment"
  indented  | "  # an indented comment"
  simple    | "a = 1  # beside it"
  compound  | "if a:\n  # inside\n  b"
  string    | "'''\n\n# not a comment\n'''"
  hashed    | "a = '''\n# not a comment'''"
  continued | "a = 'b\\\n  # not a comment'"
}

test "every line is in exactly one piece" (chosen: List<Piece>) {
  text = chosen.map(piece => "{piece.text}\n").join("")
  expect pieces(text).join("") == text.replace("\n", "|")
}

test "a file is split in the same way without its last line break" (chosen: List<Piece>) {
  text = chosen.map(piece => piece.text).join("\n").trim_end()
  if not text.is_empty() { expect pieces(text) == pieces("{text}\n") }
}

table Remark | code: Str {
  plain      | "'remark'"
  long       | "'''remark\n\n  # more\n'''"
  joined     | "('remark'\n\n  # more\n  'more')"
  two        | "'remark'; 'more'"
}

test "a bare string goes wherever a comment would" (chosen: List<Piece>, remark: Remark) {
  others = chosen.filter(piece => piece is not :string)
  text = "first\n" + others.map(piece => "{piece.text}\n").join("")
  as_string = pieces(text.replace("# a comment", remark.code))
  expect as_string.map(piece => piece.replace(remark.code.replace("\n", "|"), "# a comment"))
    == pieces(text)
}
