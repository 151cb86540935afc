import ./python { Python }

fn plan_for(code: Str) -> Plan { make(Python.read(code)) else panic("it has work") }

test "a shared variable's first value stays, so that its functions work after an import" {
  chosen = plan_for("n = 0\ndef add():\n  global n\n  n += 1\nadd()\nn = 0")
  expect chosen.stays == [true, true, false, false]
  expect chosen.main?.globals == ["n"]
}

test "it waits if earlier work may have set the variable" {
  expect plan_for("def set():\n  global n\n  n = 1\nset()\nn = 0").stays == [true, false, false]
}

test "what that value is made from is shared too" {
  chosen = plan_for("a = 1\nb = a\ng = lambda: b\na += 1\nb += 1")
  expect chosen.stays == [true, true, true, false, false]
  expect chosen.shared.map((name, shared) => "{name} {shared.why.name}")
    == ["b not_a_function", "a set_early"]
}

test "so is a variable that's set along with it" {
  expect plan_for("a, b = 0, []\ng = lambda: a\na += 1\nb.append(1)").shared.keys() == ["a", "b"]
}

// Returns the statements that are refused, in a script that starts workers under its test.
fn repeated_in(code: Str) -> List<Size> {
  script =
    Python.read("import multiprocessing\n{code}\nif __name__ == '__main__':\n  n = go(f)\n  go()")
  _ = make(script) catch refused {
    return refused.problems.map(problem => {
      :repeated_by_workers(index) = problem else panic("nothing else is wrong")
      index
    })
  }

  []
}

test "an assignment is only refused if a worker would miss its value" {
  expect repeated_in("n = 1\nn = 2\ndef f(): return n") == [2]
  expect repeated_in("n = 1\ndef f(): return n") == []
  expect repeated_in("n = 1\nn = 2\ndef f(x=n): return x") == []
  expect repeated_in("n = 1\nn = 2\ndef g(): return n") == []
}
