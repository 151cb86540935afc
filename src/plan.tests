import ./python { Python }

fn plan_for(code: Str) -> Plan { make(Python.read(code)) else panic("it has work") }

test "a shared variable's first value stays, so that its functions work after an import" {
  chosen = plan_for("n = 0\ndef add():\n  global n\n  n += 1\nadd()\nn = 0")
  expect chosen.stays == [true, true, false, false]
  expect chosen.main?.globals == ["n"]
}

test "it waits if earlier work may have set the variable" {
  expect plan_for("def set():\n  global n\n  n = 1\nset()\nn = 0").stays == [true, false, false]
}

test "what that value is made from is shared too" {
  chosen = plan_for("a = 1\nb = a\ng = lambda: b\na += 1\nb += 1")
  expect chosen.stays == [true, true, true, false, false]
  expect chosen.shared.map((name, shared) => "{name} {shared.why.name}")
    == ["b not_a_function", "a set_early"]
}

test "so is a variable that's set along with it" {
  expect plan_for("a, b = 0, []\ng = lambda: a\na += 1\nb.append(1)").shared.keys() == ["a", "b"]
}
