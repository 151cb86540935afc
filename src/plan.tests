import ./python { Python }

fn plan_for(code: Str) -> Plan {
  make(Python.read(code, []), "script") else panic("it has work")
}

test "a shared variable's first value stays, so that its functions work after an import" {
  chosen = plan_for("n = 0\ndef add():\n  global n\n  n += 1\nadd()\nn = 0")
  expect chosen.stays == [true, true, false, false]
  expect chosen.main?.globals == ["n"]
}

test "a shared variable's first value waits if earlier work may have set the variable" {
  expect plan_for("def set():\n  global n\n  n = 1\nset()\nn = 0").stays == [true, false, false]
}

test "what a shared variable's first value is made from is shared too" {
  chosen = plan_for("a = 1\nb = a\ng = lambda: b\na += 1\nb += 1")
  expect chosen.stays == [true, true, true, false, false]
  expect chosen.shared.map((name, shared) => "{name} {shared.why.name}")
    == ["b not_a_function", "a set_early"]
}

test "a variable that's set along with a shared one's first value is shared too" {
  expect plan_for("a, b = 0, []\ng = lambda: a\na += 1\nb.append(1)").shared.keys() == ["a", "b"]
}

fn reasons(code: Str) -> Text {
  plan_for(code).shared.map((name, shared) => "{name} {shared.why.name} {shared.line}").join(", ")
}

test "every variable lasts, from the first line that lets code run after main()" {
  (code, line) = each(
    ("import os, threading", 3),
    ("from atexit import register\nimport threading", 3),
    ("def start():\n  from threading import Thread\nimport atexit", 4),
    ("class K:\n  size = 1\n  def __del__(self): pass", 5),
  )

  expect reasons("def f(): return n\nn = input(); f()\n{code}") == "n outlasts_main {line}"
}

test "no variable has to last for a name that's only like threading, atexit or __del__" {
  expect reasons("import threading_tips\nfrom . import atexit\nn = input('__del__')\nn.__del__()")
    == ""
}

test "a lasting variable keeps a reason that only comes up once a first value stays" {
  expect reasons("import atexit\nc = input()\na = 1\nb = a\ng = lambda: b\na += 1\nb += 1")
    == "c outlasts_main 1, a set_early 3, b not_a_function 5"
}

test "a lasting variable's first value stays, unless a __del__ could tell" {
  work = "a = []\nprint()\nb = 0\nc = K()\nd = None\na.append(b)\nb = d = K()"
  expect plan_for("import threading\n{work}").stays
    == [true, true, false, true, false, true, false, false]
  expect plan_for("class K: __del__ = print\n{work}").stays
    == [true, true, false, true, false, false, false, false]
}

test "a counter's or a flag's first value stays, even in a script with a __del__" {
  expect plan_for("class K: __del__ = print\na = K()\nn = 0\nok = False\nn += 1\nok = True").stays
    == [true, false, true, true, false, false]
}

// Returns the statements that are refused, in a script that starts workers under its test.
fn repeated_in(code: Str) -> List<Size> {
  script = Python.read(
    "import multiprocessing\n{code}\nif __name__ == '__main__':\n  n = go(f)\n  go()",
    [],
  )
  _ = make(script, "script") catch refused {
    return refused.problems.map(problem => {
      :repeated_by_workers(index) = problem else panic("nothing else is wrong")
      index
    })
  }

  []
}

test "an assignment is only refused if a worker would miss its value" {
  expect repeated_in("n = 1\nn = 2\ndef f(): return n") == [2]
  expect repeated_in("n = 1\ndef f(): return n") == []
  expect repeated_in("n = 1\nn = 2\ndef f(x=n): return x") == []
  expect repeated_in("n = 1\nn = 2\ndef g(): return n") == []
  expect repeated_in("import threading\nn = 1\nn = 2\ndef g(): return n") == []
}

test "a class's variable is explained by the line that makes it" {
  start = "from collections import namedtuple\nK = None"
  expect reasons("{start}\nif input():\n  K = namedtuple('K', 'a')") == "K makes_class 4"
  expect reasons("{start}\ndef make(): return namedtuple('K', 'a')\nK = make()")
    == "K makes_class 4"
}

test "a class's variable keeps any other reason to be shared, and its place in the list" {
  make = "K = type('K', (), input())"
  expect reasons("{make}\nf = lambda: K") == "K not_a_function 2"
  expect reasons("import atexit\n{make}") == "K outlasts_main 1"
  expect reasons("{make}\nn = input()\nf = lambda: n") == "K makes_class 1, n not_a_function 3"
}

test "a variable that doesn't need its class's name is still main()'s own" {
  code = each(
    "v = type(input())",
    "v = Color(int(input()))",
    "v = K(1, 2)",
    "v = list(map(K, 'a', 'b'))",
    "v = namedtuple('v', 'a')(input())",
    "v = [namedtuple('v', input())]",
    "v = K if input() else Color",
    "for v in [K, Color]: print(v)",
    "def f(): v = type('v', (), input())\nv = input()",
    "def f(type): return type(1, 2, 3)\nv = f(max)",
    "class P(K): pass\nv = P(1, 2)",
    "def f(): return f()()[0]\nv = f()",
  )

  start = "from collections import namedtuple\nfrom enum import Enum\n"
    + "K = namedtuple('K', 'a b')\nColor = Enum('Color', 'RED')"
  expect reasons("{start}\n{code}") == ""
}

test "a timed calculation stays if a worker would miss it, and otherwise waits" {
  reading = "if __name__ == '__main__': print(time.time(), f)"
  code = "{reading}\nN = 1 + 1\n{reading}"
  start = "import multiprocessing, time\ndef f(): return"
  expect plan_for("{start} N\n{code}").stays == [true, true, false, true, false]
  expect plan_for("{start} 0\n{code}").stays == [true, true, false, false, false]
}
