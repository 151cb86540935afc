import ./plan
import ./python { Python }

// Returns the lines of the statements that stay, or else what's refused.
fn outcome(code: Str, keep: Str = "n") -> Text {
  script = Python.read(code, keep.words().map(word => "{word}"))
  planned = plan.make(script) catch refused {
    return refused.problems
      .map(problem => match problem {
        :cannot_keep(unkept) => "{unkept.name} {label(unkept.why)}"
        else => "other"
      })
      .join(", ")
  }

  chosen = planned else return "copy"
  var lines = List<Int>()
  for index, statement in script.statements {
    if chosen.stays[index] { lines.push(statement.line) }
  }

  "stay {lines}"
}

table label(why: Why) -> Str {
  :set_again(_)     => "set again"
  :only_in_function => "only in function"
  :inside_work(_)   => "inside work"
  :uncertain        => "uncertain"
  :held_back(_)     => "held back"
}

test "a variable has to be set by one statement" {
  again = each("n = 2", "n += 1", "del n", "for n in 'a': pass", "def n(): pass", "import n")
  expect outcome("n = 1\n{again}") == "n set again"
}

test "that statement can't be part of other work" {
  code = each(
    "while True: n = 1",
    "with open('a') as f: n = f.read()",
    "try: n = f()\nexcept E: n = 0",
    "if __name__ == '__main__': n = 1",
    "if __name__ == '__main__': go(n := 1)",
    "n = f(); print()",
    "print(n := 1)",
  )

  expect outcome(code) == "n inside work"
}

test "and it has to leave a value" {
  code = each("n: int", "if 1 > 2: n = 1", "try: import n\nexcept ImportError: pass")
  expect outcome(code + each("", "\nprint()")) == "n uncertain"
}

test "it can't overtake work that it depends on" {
  code = each(
    "print()\nimport n",
    "exit()\nn = 1 / 0",
    "def f():\n  global n\n  n = 1\nf()\nn = 0",
    "try: n\nexcept NameError: pass\nn = 0",
  )

  expect outcome(code) == "n held back"
}

test "each refusal is listed once, beside any others" {
  expect outcome("a = input()\nn = a\nm = 1\nm = 2\ndef f(x=a): pass", "n m n f")
    == "m set again, n held back, other"
}

test "what a kept variable is made from stays with it" {
  expect outcome("a = [1]\nb = [2]\nn = [a]\nmix(a, b, n)") == "stay [1, 3]"
}
