import ./explain
import ./python { Python }

// A function that's never called sets these, so an import leaves them unset.
const unset = "def main():\n  global a, b, B, c\n  a = b = B = c = input()\n"

fn listing_of(code: Str) -> Listing { listing(Python.outline("{unset}{code}\n", "main")) }

fn lines_for(code: Str) -> Text {
  listing_of(code).entries.map(needs => "{needs.name}: {explain.advice(needs)}").join(" | ")
}

// Gives the advice for the last function or class.
fn advice_for(code: Str) -> Text {
  explain.advice(listing_of(code).entries.last() else panic("there's one"))
}

test "each function and class is listed once, in the order first defined" {
  expect lines_for("def g(): pass\nclass K:\n  def m(self): pass\ndef g():\n  def inner(): pass")
    == "g: ready | K: ready"
  expect lines_for("if X:\n  def f(): a\n  def g(): b\nelse:\n  def f(): c")
    == "f: set a, c first | g: set b first"
  expect lines_for("try:\n  from fast import f\nexcept ImportError:\n  def f(): pass") == "f: ready"
}

test "a function is only listed if an import offers it" {
  expect lines_for("f = lambda: a\nfrom math import sqrt") == ""
  expect lines_for("if __name__ == '__main__':\n  def f(): pass\nelse:\n  def g(): pass")
    == "g: ready"
  expect lines_for("if __name__ != '__main__':\n  def f(): pass\nelse:\n  def g(): pass")
    == "f: ready"
  expect lines_for("if False:\n  def f(): pass") == ""
  expect lines_for("def f(): pass\nf = 3") == ""
  expect lines_for("import functools\ndef f(): a\nf = functools.cache(f)") == "f: set a first"
}

test "the variables to set are sorted by name, with capitals first" {
  expect advice_for("def f(): return c, a, b, B, a") == "set B, a, b, c first"
}

test "a variable that a function only assigns needs no setting" {
  (body, advice) = each(
    ("a = 1", "ready"),
    ("import math as a", "ready"),
    ("x: a = 1", "ready"),
    ("def inner(x: a): pass", "set a first"),
    ("a += 1", "set a first"),
    ("del a", "set a first"),
    ("a[0] = 1", "set a first"),
    ("a = 1; return a", "set a first"),
  )

  expect advice_for("def f():\n  global a\n  {body}") == advice
}

test "a variable only has to be set if an import may leave it unset" {
  (top, advice) = each(
    ("n = 0", "ready"),
    ("if X: n = 0\nelse: n = 1", "ready"),
    ("if __name__ != '__main__': n = 0", "ready"),
    ("if True: n = 0", "ready"),
    ("if X: n = 0", "set n first"),
    ("n: int", "set n first"),
    ("if __name__ == '__main__': n = 0", "set n first"),
    ("try: import n\nexcept ImportError: pass", "set n first"),
    ("if X:\n  def n(): a", "set a, n first"),
    ("def g():\n  global n\n  n = 0", "set n first"),
  )

  expect advice_for("{top}\ndef f(): return n") == advice
}

test "a local name or a parameter needs no setting" {
  expect advice_for("def f(a, eval, globals):\n  b = eval(a)\n  return [c for c in globals(b)]")
    == "ready"
}

test "every function, class and constant that's named is followed" {
  code = each(
    "def f(): g()",
    "def f(): return sorted([], key=g)",
    "def f(x=g): pass",
    "def f():\n  def inner(): yield g",
    "def f(): f(); h()\ndef h(): g(); f()",
    "MENU = [\{1: g}]\nALL = MENU\ndef f(): ALL[0][1]()",
    "H = lambda: g()\ndef f(): H",
    "class A:\n  def m(self): g()\nclass B(A): pass\ndef f(): B()",
    "class A:\n  m = g\nclass B:\n  class C(A): pass",
    "def d(x):\n  def inner(): g(x)\n  return inner\n@d\ndef f(): pass",
  )

  expect advice_for("def g(): return a, input()\n{code}") == "set a first; asks for input"
}

test "a definition that's been replaced is only followed from what kept it" {
  expect lines_for("def f(): a\ndef old(x=f): pass\ndef new(): f()\ndef f(): b")
    == "f: set b first | old: set a first | new: set b first"
}

test "an object that's passed in isn't followed" {
  expect advice_for("class A:\n  def m(self): a\ndef f(x): x.m()") == "ready"
}

test "code that finds things by their names may read any variable" {
  code = each(
    "def f(x): eval(x)",
    "def f(x): globals()[x]",
    "def f(x): exec(x)",
    "import sys\ndef f(x): getattr(sys.modules[__name__], x)",
    "def f(x): f.__globals__[x]",
    "def f(x, found=vars()): found[x]",
    "RUN = [eval]\ndef f(x): RUN[0](x)",
  )

  expect advice_for(code) == "set B, a, b, c first"
  expect advice_for("def ask(): input()\n{code}") == "set B, a, b, c first; asks for input"
}

test "only the built-in input counts as asking, under any name" {
  (code, advice) = each(
    ("def f(ask=input): pass", "asks for input"),
    ("import builtins\ndef f(): builtins.input()", "asks for input"),
    ("from builtins import input as ask\ndef f(): ask()", "asks for input"),
    ("def f():\n  from builtins import input", "asks for input"),
    ("real = input\ndef input(): real()\ndef f(): input()", "asks for input"),
    ("if X: input = raw_input\ndef f(): input()", "set input first; asks for input"),
    ("if X: input = 'text'\ndef f(): len(input)", "set input first"),
    ("def input(): pass\ndef f(ask=input): input()", "ready"),
    ("from keys import input\ndef f(): input()", "ready"),
    ("def f(input, x): input(x.input())", "ready"),
  )

  expect advice_for(code) == advice
}

test "a menu leads to what a decorator put in it, but adding to it doesn't" {
  code = """
    MENU = \{}
    def add(f):
      MENU[f.__name__] = f
      return f
    @add
    def one(): a
    @add
    def two(): input(b)
    def choose(key): MENU[key]()
    """

  expect lines_for(code)
    == "add: ready | one: set a first | two: set b first; asks for input | "
      + "choose: set a, b first; asks for input"
}

test "a list, variable or class leads to whatever code may have put in it on import" {
  code = each(
    "L = []\n@L.append\ndef g(): a\ndef f(): L.pop()()",
    "L = []\nM = L\ndef g(): a\nclass K: M.append(g)\ndef f(): L",
    "L = []\nclass K:\n  def m(): a\n  L.append(m)\ndef f(): L",
    "L = []\nclass K:\n  @L.append\n  def m(): a\ndef f(): L",
    "L = []\ndef fill(): L.append(lambda: a)\ndef g(x=fill()): pass\ndef f(): L",
    "L = []\ndef g(): a\ndef fill(): L.append(g)\nclass K: fill()\ndef g(): pass\ndef f(): L",
    "h = None\ndef keep(x):\n  global h\n  h = x\n@keep\ndef g(): a\ndef f(): h()",
    "h = None\nclass K:\n  global h\n  def h(): a\ndef f(): h()",
    "def keep(x, all=[]):\n  all.append(x)\n@keep\ndef g(): a\ndef f(): keep(0)",
    "L = []\nclass A:\n  def __init_subclass__(k): L.append(k)\n"
      + "class B(A):\n  def m(): a\ndef f(): L",
    "class A: pass\nclass B(A):\n  def m(): a\ndef kinds(k): k.__subclasses__()\n"
      + "def f(): kinds(A)",
    "import functools\n@functools.singledispatch\ndef g(x): pass\n"
      + "@g.register\ndef _(x: int): a\ndef f(): g(1)",
  )

  expect advice_for(code) == "set a first"
}

test "an effect doesn't tie together what it can't have stored" {
  code = each(
    "import time\ndef d(x):\n  print(time.time())\n  return x\n@d\ndef g(): a\n@d\ndef f(): time",
    "L = []\ndef d(x): return x\n@d\ndef g(): L.append(a)\n@d\ndef f(): L",
    "L = [1]\ndef make(): print(L)\nclass K:\n  x = make()\n  def m(): a\ndef f(): L",
  )

  expect advice_for(code) == "ready"
}

test "the import itself may ask for input" {
  expect listing_of("def ask(): input()\nclass K: name = ask()").import_asks
  expect listing_of("try: import x\nexcept ImportError:\n  if input(): exit()").import_asks
  expect not listing_of("def d(x): return x\n@d\ndef ask(): input()\nMENU = [ask]").import_asks
}

test "what's put in a kept value is followed" {
  start = "def make(): return []\nMENU = make()\ndef add(f): MENU.append(f)"
  expect advice_for("{start}\n@add\ndef win(): a\ndef choose(): MENU[0]()") == "set a first"
}
