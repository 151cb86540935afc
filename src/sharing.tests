import ./dependencies
import ./python { Python }
import ./schedule

// Returns the functions that are given the variable, or else why it remains shared.
fn fate(code: Str, variable: Str = "n") -> Text {
  statements = Python.read(code, []).statements
  names = Names(statements)
  stays = schedule.arrange(dependencies.steps(statements, names))
  receivers = Placed { statements, names, stays }.receivers(variable) catch shared {
    return "{shared.why.name} on {shared.line}"
  }

  "to [{receivers.map(index => function_name(statements[index])).sorted().join(" ")}]"
}

// Gives the fate of n in a script that begins with these two lines.
fn fate_after(code: Str) -> Text { fate("def f(): return n\nn = input()\n{code}") }

test "a variable goes to the functions that read it, and to their callers" {
  expect fate("n = input()\nprint(n)") == "to []"
  expect fate_after("def g(): return g() + f()\ndef h(n): return n\ng()") == "to [f g]"
  expect fate("n = []\ndef add(): n.append(1)\nadd()") == "to [add]"
  expect fate("def f(): return n\nfor n in range(3): f()") == "to [f]"
}

test "a variable that other code may set remains shared" {
  expect fate_after("def g():\n  global n\n  n += 1") == "reassigned on 5"
  expect fate_after("def g():\n  global n") == "declared on 4"
  expect fate_after("eval('n')") == "evaluated on 3"
  expect fate_after("from timeit import timeit\ntimeit('f()', 'from __main__ import f')")
    == "evaluated on 4"
  expect fate("def n(): pass\nn = n()") == "set_early on 1"
  expect fate("if __name__ == '__main__':\n  def n(): pass") == "is_definition on 1"
}

test "a variable remains shared if it's needed where no parameter can be added" {
  expect fate_after("class K:\n  def m(self): f()") == "in_class on 4"
  expect fate_after("def g():\n  class K: n = n") == "in_class on 4"
  expect fate_after("import functools\n@functools.cache\ndef g(): n") == "decorated on 5"
  expect fate_after("def g(**k): n") == "any_keywords on 3"
  expect fate_after("g = lambda: n") == "not_a_function on 3"
  expect fate_after("f = None") == "redefined on 1"
  expect fate_after("Button(command=f)") == "not_just_called on 3"
  expect fate_after("print(f'\{f()=}')") == "in_f_string on 3"
}

test "only a function's own code sees its parameter, and only while that runs" {
  expect fate("def g(x=(n for _ in 'a')): pass\nn = input()") == "not_a_function on 1"
  expect fate_after("def listcomp(): return [n for n in 'a'], n") == "to [f listcomp]"
  expect fate_after("def g(a=(g := 1), b=(h := 2)): n") == "not_a_function on 3"
  expect fate_after("class Q:\n  def extend(self, x): pass\nQ().extend(f() for _ in 'a')\nn = 0")
    == "read_later on 5"
}

test "a variable remains shared if a call can't supply it" {
  expect fate_after("def g(n): f()") == "hidden on 3"
  expect fate_after("[f() for n in 'ab']") == "hidden on 3"
  expect fate("def f(): x and n\nf()\nn = input()") == "not_set_yet on 2"
  expect fate("def f(): x and n\nif y: n = 1\nf()") == "not_set_yet on 3"
}

test "code that runs later may only be given a variable that never changes" {
  later = each("def g(): yield n", "def g(): return lambda: f()", "start(lambda: f())")
  expect fate_after(later).starts_with("to [f")
  expect fate_after("{later}\nn = 0") == "read_later on 3"
}

test "a variable that's named after a builtin is only main()'s if it's set first" {
  expect fate("sum = 0\nsum += 1", "sum") == "to []"
  expect fate("sum = sum(scores)", "sum") == "shadows on 1"
  expect fate("from turtle import *\ncolor('red')\ncolor = input()", "color") == "shadows on 2"
}
