import ./plan
import ./python { Python }

// Returns the lines of the statements that stay, or else what's refused.
fn outcome(code: Str, keep: Str = "n") -> Text {
  script = Python.read(code, keep.words().map(word => "{word}"))
  planned = plan.make(script) catch refused {
    return refused.problems
      .map(problem => match problem {
        :cannot_keep(unkept) => "{unkept.name} {label(unkept.why)}"
        else => "other"
      })
      .join(", ")
  }

  chosen = planned else return "copy"
  var lines = List<Int>()
  for index, statement in script.statements {
    if chosen.stays[index] { lines.push(statement.line) }
  }

  "stay {lines}"
}

table label(why: Why) -> Str {
  :set_again(_)     => "set again"
  :only_in_function => "only in function"
  :inside_work(_)   => "inside work"
  :uncertain        => "uncertain"
  :held_back(_)     => "held back"
}

test "a variable has to be set by one statement" {
  again = each("n = 2", "n += 1", "del n", "for n in 'a': pass", "def n(): pass", "import n")
  expect outcome("n = 1\n{again}") == "n set again"
}

test "that statement can't be part of other work" {
  code = each(
    "while True: n = 1",
    "with open('a') as f: n = f.read()",
    "try: n = f()\nexcept E: n = 0",
    "if __name__ == '__main__': n = 1",
    "if __name__ == '__main__': go(n := 1)",
    "n = f(); print()",
    "print(n := 1)",
  )

  expect outcome(code) == "n inside work"
}

test "and it has to leave a value" {
  code = each("n: int", "if 1 > 2: n = 1", "try: import n\nexcept ImportError: pass")
  expect outcome(code + each("", "\nprint()")) == "n uncertain"
}

test "it can't overtake work that it depends on" {
  code = each(
    "print()\nimport n",
    "exit()\nn = 1 / 0",
    "def f():\n  global n\n  n = 1\nf()\nn = 0",
    "try: n\nexcept NameError: pass\nn = 0",
  )

  expect outcome(code) == "n held back"
}

test "each refusal is listed once, beside any others" {
  expect outcome("a = input()\nn = a\nm = 1\nm = 2\ndef f(x=a): pass", "n m n f")
    == "m set again, n held back, other"
}

test "what a kept variable is made from stays with it" {
  expect outcome("a = [1]\nb = [2]\nn = [a]\nmix(a, b, n)") == "stay [1, 3]"
}

test "a call can be kept, however its assignment is written" {
  code = each("n = f()", "n: int = f()", "m, *n = f()", "m = n = f()", "m = 2; n = f()", "n = f.x")
  expect outcome("{code}\nM = n\ndef g(x=M): pass\nprint()") == "stay [1, 2, 3]"
}

test "but not twice, and not along with another" {
  expect outcome("n = f()" + each("\n", "; ") + "n = f()") == "n set again"
  expect outcome("m = f(); n = f()") == "n inside work"
  expect outcome("m = f(); n = f()", "m n") == "copy"
}

test "it never overtakes work" {
  expect outcome(each("print()", "m = f()", "exit()") + "\nn = " + each("f()", "unknown"))
    == "n held back"
}

test "the variables that it needs stay, even through a function that it's given indirectly" {
  reader = "def f(): return a\n"
  (start, call) = each(
    ("pass\npass", "f()"),
    ("MENU = []\nm = MENU.append(f)", "MENU[0]()"),
    ("import menu\nm = menu.add(f)", "menu.run()"),
    ("import menu\n@menu.add\ndef m(): f()", "menu.run()"),
  )

  keep = if start.contains("m =") { "m n" } else { "n" }
  found = outcome("{reader}{start}\na = 1\na = 2\nn = {call}\na = 3\nprint()", keep)
  expect found
    == if start.contains("@") { "stay [1, 2, 4, 5, 6, 7]" } else { "stay [1, 2, 3, 4, 5, 6]" }
}

test "a constant that looks inside it waits for work that may change it, by any name" {
  start = "ALL = [1]\nW = 8\ndef f(): return W and ALL\nn = f()"
  expect outcome(
    "{start}\n{each("mix(n)", "mix(ALL)", "mix(f())")}\nA = n[0]\nB = ALL[0]\nC = W * 2"
  ) == "stay [1, 2, 3, 4, 8]"
  expect outcome("{start}\nprint(W)\nA = n[0]") == "stay [1, 2, 3, 4, 6]"
}

test "so does one that looks inside something else that the call has set" {
  expect outcome("def f():\n  global T\n  T = [1]\nn = f()\nmix(T)\ndef g(x=T[0]): pass") == "other"
}
