fn extents(script: Str) -> List<(Int, Int)> {
  Python.read(script).statements.map(found => (Int(found.first_line), Int(found.last_line)))
}

test "a statement covers its decorators, its body and its continued lines" {
  expect extents("") == []
  expect extents("a = 1\n\n@cache\ndef f():\n    pass\n# note\nb = (\n  2\n)")
    == [(1, 1), (3, 5), (7, 9)]
  expect extents("@(\n  cache\n)\ndef f(): pass\n") == [(1, 4)]
}

test "statements that share a line count as one" {
  expect extents("a = 1; b = [\n]; \\\nc = 3\nd = 4\n") == [(1, 3), (4, 4)]
}

test "a bare string goes with the next statement, unless it's the docstring" {
  expect extents("'doc'\na = 1\n'about b'\nb = 2\n'the end'\n") == [(1, 1), (2, 2), (3, 4), (5, 5)]
}

test "lines that start inside a string are marked" {
  lines = Python.read("a = '''x\n\ny''' + (\n  'z')\n").lines
  expect lines.map(line => line.starts_in_string) == [false, true, true, false]
}

test "the script's own indentation is found" {
  expect Python.read("if a:\n\tb\n").indent == "\t"
  expect Python.read("a\n").indent == "    "
}

test "a file is stored again as it was" {
  latin = concat(["# coding: latin-1\r\nprice = '", [0xa3], "'\r\n"])
  marked = concat([[0xef, 0xbb, 0xbf], "price = '£'\r"])
  for file in [latin, marked] {
    script = Python.read(file)
    expect script.lines.last()?.text == "price = '£'"
    text = script.lines.map(line => "{line.text}\n").join("")
    expect Python.encode(text, script.format) == file
  }
}

test "what Python can't compile is refused" {
  expect Python.read("a = 1\nif a\n") fails NotPython { line: 2, .. }
  expect Python.read("return 1\n") fails NotPython { line: 1, .. }
  expect Python.read("# coding: runes\n") fails NotPython { .. }
  expect Python.read([0xff, 0]) fails NotPython { .. }
  expect Python.read("a = " + "1 + ".repeat(50_000) + "1") fails NotPython { .. }
  expect Python.encode("if a\n", Format { encoding: "utf-8", newline: "\n" }) fails NotPython { .. }
}
