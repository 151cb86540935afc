import ./helpers { staying_lines }
import ./plan
import ./python { Python }

// Returns the lines of the statements that stay, or else what's refused.
fn outcome(code: Str, keep: Str = "n") -> Text {
  script = Python.read(code, keep.words().map(word => "{word}"))
  planned = plan.make(script, "script") catch refused {
    return refused.problems
      .map(problem => match problem {
        :cannot_keep(unkept) => "{unkept.name} {label(unkept.why)}"
        else => "other"
      })
      .join(", ")
  }

  chosen = planned else return "copy"
  staying_lines(script.statements, chosen.stays)
}

table label(why: Why) -> Str {
  :set_again(_)     => "set again"
  :only_in_function => "only in function"
  :inside_work(_)   => "inside work"
  :uncertain        => "uncertain"
  :held_back(_)     => "held back"
}

test "a kept variable has to be set by one statement" {
  again = each("n = 2", "n += 1", "del n", "for n in 'a': pass", "def n(): pass", "import n")
  expect outcome("n = 1\n{again}") == "n set again"
}

test "a kept variable can't be set as part of other work" {
  code = each(
    "while True: n = 1",
    "with open('a') as f: n = f.read()",
    "try: n = f()\nexcept E: n = 0",
    "if __name__ == '__main__': n = 1",
    "if __name__ == '__main__': go(n := 1)",
    "n = f(); print()",
    "print(n := 1)",
  )

  expect outcome(code) == "n inside work"
}

test "a kept variable has to be certain to get a value" {
  code = each("n: int", "if 1 > 2: n = 1", "try: import n\nexcept ImportError: pass")
  expect outcome(code + each("", "\nprint()")) == "n uncertain"
}

test "a kept variable can't overtake work that it depends on" {
  code = each(
    "print()\nimport n",
    "exit()\nn = 1 / 0",
    "def f():\n  global n\n  n = 1\nf()\nn = 0",
    "try: n\nexcept NameError: pass\nn = 0",
  )

  expect outcome(code) == "n held back"
}

test "each name that can't be kept is listed once, beside any other problems" {
  expect outcome("a = input()\nn = a\nm = 1\nm = 2\ndef f(x=a): pass", "n m n f")
    == "m set again, n held back, other"
}

test "what a kept variable is made from stays with it" {
  expect outcome("a = [1]\nb = [2]\nn = [a]\nmix(a, b, n)") == "stay [1, 3]"
}

test "a call can be kept, however its assignment is written" {
  code = each("n = f()", "n: int = f()", "m, *n = f()", "m = n = f()", "m = 2; n = f()", "n = f.x")
  expect outcome("{code}\nM = n\ndef g(x=M): pass\nprint()") == "stay [1, 2, 3]"
}

test "a kept call can't set its name twice, or share its line with a call that isn't kept" {
  expect outcome("n = f()" + each("\n", "; ") + "n = f()") == "n set again"
  expect outcome("m = f(); n = f()") == "n inside work"
  expect outcome("m = f(); n = f()", "m n") == "copy"
}

test "a kept call never overtakes work" {
  expect outcome(each("print()", "m = f()", "exit()") + "\nn = " + each("f()", "unknown"))
    == "n held back"
}

test "the variables that a kept call needs stay, even for a function that's handed to it" {
  reader = "def f(): return a\n"
  (start, call) = each(
    ("pass\npass", "f()"),
    ("MENU = []\nm = MENU.append(f)", "MENU[0]()"),
    ("import menu\nm = menu.add(f)", "menu.run()"),
    ("import menu\n@menu.add\ndef m(): f()", "menu.run()"),
  )

  keep = if start.contains("m =") { "m n" } else { "n" }
  found = outcome("{reader}{start}\na = 1\na = 2\nn = {call}\na = 3\nprint()", keep)
  expect found
    == if start.contains("@") { "stay [1, 2, 4, 5, 6, 7]" } else { "stay [1, 2, 3, 4, 5, 6]" }
}

test "a constant that looks inside a kept value waits for work that may change it, by any name" {
  start = "ALL = [1]\nW = 8\ndef f(): return W and ALL\nn = f()"
  expect outcome(
    "{start}\n{each("mix(n)", "mix(ALL)", "mix(f())")}\nA = n[0]\nB = ALL[0]\nC = W * 2"
  ) == "stay [1, 2, 3, 4, 8]"
  expect outcome("{start}\nprint(W)\nA = n[0]") == "stay [1, 2, 3, 4, 6]"
}

test "a definition is refused if work may change another list that a kept call has set" {
  expect outcome("def f():\n  global T\n  T = [1]\nn = f()\nmix(T)\ndef g(x=T[0]): pass") == "other"
}

// Returns whether the last statement stays, in a script that keeps what `make` returns.
fn stays_after(start: Str, returned: Str, code: Str) -> Bool {
  script = Python.read("{start}\ndef make(): return {returned}\nn = make()\n{code}", ["n"])
  chosen = plan.make(script, "script") else return true
  chosen.stays.last() == true
}

test "using a kept value is work only if that may call one of its methods" {
  (method, runs, idle) = each(
    ("def __len__(s)", "N = len(n)", "N = n.x + 1"),
    ("def __getitem__(s, i)", "N = n[0]", "N = len(n)"),
    ("def __rmul__(s, i)", "N = 2 * n", "N = n.x + 1"),
    ("def __str__(s)", "N = f'\{n}'", "N = [c.x for c in n if c.x > len(n)]"),
    ("def __repr__(s)", "N = '%s' % [n]", "N = list(n)"),
    ("def __lt__(s, o)", "N = sorted(n)", "N = list(range(len(n)))"),
    ("def __hash__(s)", "N = \{n: 1}", "N = [n]"),
    ("def __bool__(s)", "if n: N = 1", "N = n"),
    ("def __iter__(s)", "A, B = n", "N = len(n)"),
    ("def copy(s)", "N = n.copy()", "N = n.keys()"),
    ("@property\n  def area(s)", "ALL = [n]\nN = ALL[0].area", "N = n.x"),
  )

  start = "class Base:\n  {method}: print()\nclass K(Base): pass"
  expect not stays_after(start, "K()", runs) and stays_after(start, "K()", idle)
  expect stays_after(start, "[1]", runs)
}

test "using a kept value is work if that may use up an iterator" {
  start = "import collections, itertools\ndef count(): yield"
  lazy = each("count()", "map(print, 'a')", "(c for c in 'a')", "itertools.count()", "open('a')")
  expect not stays_after(start, lazy, "N = list(n)")
  expect not stays_after(start, "collections.defaultdict(input)", "N = n['a']")
}

test "an iterator that was used up inside a kept call doesn't make its value one" {
  done = each("sum(c for c in 'a')", "[c for c in enumerate(zip('a'))]", "open('a').read()")
  expect stays_after("", done, "N = list(n)")
}

test "a kept call may return what earlier code has left in a variable" {
  start = "ALL = []\ndef add(k): ALL.append(k)\n@add\nclass K:\n  def __len__(s): print()"
  expect not stays_after(start, "ALL[0]()", "N = len(n)")
}

test "looking into a kept value from another module or a file waits for any work" {
  start = "import math, random, words"
  outside = each("words.load()", "open('a').read()")
  expect stays_after(start, outside, "N = len(n)")
  expect not stays_after(start, outside, "print()\nN = len(n)")
  expect stays_after(start, outside, "N = len(n)\nprint()\ndef f(x=n, y=N): pass")
  expect stays_after(start, "random.sample([math.pi], 1)", "print()\nN = len(n)")
}

test "a class that may run a kept base's hook can't follow work" {
  start = "def make():\n  class B:\n    def __init_subclass__(c): print()\n  return B\nn = make()"
  expect outcome("{start}\nclass K(n): pass\nprint()") == "stay [1, 5, 6]"
  expect outcome("{start}\nprint()\nclass K(n): pass") == "other"
}

test "a kept value holds nothing that only later code could put in a variable" {
  start = "class K:\n  def __len__(s): print()\nsize = 1\ndef main():\n  global size"
  expect stays_after(start, "[size]", "N = len(n)")
}

test "a kept call can't follow the one under the __name__ test, which an import skips" {
  start = "def load():\n  global T\n  T = [1]"
  call = "if __name__ == '__main__': load()"
  expect outcome("{start}\n{call}\nn = f(T)") == "n held back"
  expect outcome("{start}\nn = f()\n{call}") == "copy"
}

test "a timed calculation stays if it's kept, or if what's kept is made from it" {
  code = "import time\nt = time.time()\na = 1 + 1\nb = 2 + 2\nprint(time.time())\nn = a * 2"
  expect outcome(code, "") == "stay [1]"
  expect outcome(code, "b") == "stay [1, 4]"
  expect outcome(code, "n") == "stay [1, 3, 6]"
}
