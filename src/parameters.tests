import ./python { Python }

// Returns the edited code, which follows two lines that set a and b.
fn edited(code: Str) -> Text {
  script = Python.read("a = input()\nb = input()\n{code}", [])
  chosen = plan.make(script, "script") else panic("it has work")
  edited_lines(script, chosen)[2..].map(line => line.text).join("\n")
}

test "parameters come last, in the order that the script sets them" {
  expect edited("def f(x): b + a\ndef g(): f(f(1))\ng()")
    == "def f(x, a, b): b + a\ndef g(a, b): f(f(1, a, b), a, b)\ng(a, b)"
}

test "new arguments are passed by keyword where a position wouldn't work" {
  expect edited("def f(x=1): a\nf()") == "def f(x=1, *, a): a\nf(a=a)"
  expect edited("def f(*x): a\nf(1)") == "def f(*x, a): a\nf(1, a=a)"
  expect edited("def f(x): a\nf(x=1); f(*b)") == "def f(x, a): a\nf(x=1, a=a); f(*b, a=a)"
}

test "a lone generator gets its own parentheses" {
  expect edited("def f(x): a\nf(f(c) for c in b)") == "def f(x, a): a\nf((f(c, a) for c in b), a)"
}

test "a shared variable keeps its annotation" {
  expect edited("c: str = a\nd: str = a\ng = lambda: c")
    == "(c): str = a\nd: str = a\ng = lambda: c"
}
