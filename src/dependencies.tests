import ./helpers { staying_lines }
import ./python { Python }

// Returns the lines of the statements that stay, or else of the definitions that are blocked.
fn outcome(code: Str) -> Text {
  statements = Python.read(code, []).statements
  stays = schedule.arrange(steps(statements, Names(statements))) catch blocked {
    return "blocked {blocked.obstacles.map(obstacle => statements[obstacle.definition].line)}"
  }

  staying_lines(statements, stays)
}

test "constants stay, and variables wait" {
  expect outcome("print()\nA = 1\nb = A + 1\nc = 0\nc += 1\nD = c") == "stay [2, 3]"
  expect outcome("a = []\nb = [1]\nc = [1]\nD = [1]\na.append(len(b))\nmix(c, D)") == "stay [2, 4]"
}

test "a value waits for work that may change what it reads" {
  expect outcome("A = [1]\nN = len(A)\nmix(A)\nM = len(A)") == "stay [1, 2]"
  expect outcome("A = [[1]]\nB = A[0]\nmix(B)\nN = len(A[0])") == "stay [1, 2]"
  expect outcome("A = [[1]]\nB = A[0]\nmix(A)\nN = len(B)") == "stay [1, 2]"
  expect outcome("A = [1]\ndef f(): mix(A)\nf()\nN = len(A)") == "stay [1, 2]"
}

test "an attribute waits for work that may set it" {
  (start, work) = each(
    ("class K: pass", "load(K)"),
    ("class K:\n  if True: size = 1", "load(K)"),
    ("class K:\n  @classmethod\n  def load(cls): cls.size = 1", "K.load()"),
    ("def K(): pass", "setattr(K, 'size', 1)"),
  )

  expect outcome("{start}\n{work}\nN = K.size") == "stay [1]"
  expect outcome("{start}\n{work}\ndef f(x=K.size): pass").starts_with("blocked")
}

test "an attribute waits for work on a base class, another name, a list's item or a logger" {
  expect outcome("class K: pass\nclass J(K): pass\nload(K)\nN = J.size") == "stay [1, 2]"
  expect outcome("class K: pass\nJ = K\nload(K)\nN = J.size") == "stay [1, 2]"
  expect outcome("class K: pass\nALL = [K]\nload(K)\nN = ALL[0].size") == "stay [1, 2]"
  expect outcome("class K: pass\nALL = [K]\nload(K)\nN = [k.size for k in ALL]") == "stay [1, 2]"
  expect outcome("import logging\nLOG = logging.getLogger()\nLOG.setLevel(1)\nN = LOG.level")
    == "stay [1, 2]"
}

test "a value waits for work that may change a list, wherever the list was made" {
  expect outcome("from words import WORDS\nshuffle(WORDS)\nSECRET = WORDS[0]") == "stay [1]"
  expect outcome("A, *REST = 1, 2, 3\nshuffle(REST)\nSECRET = REST[0]") == "stay [1]"
  expect outcome("import math\nsetattr(math, 'pi', 3)\nPI = math.pi") == "stay [1]"
  expect outcome("class A: pass\nA.Base = pick()\nclass B(A.Base): pass") == "blocked [3]"
}

test "an import doesn't overtake a variable that was read from another module's list" {
  expect outcome("from menu import ITEMS\nn = len(ITEMS)\nimport extras\nn += 1")
    == "stay [1, 2, 3]"
}

test "another module's numbers and types needn't wait, and nor need its lists before any work" {
  expect outcome("from size import W\nprint(W)\nclass K: x = int(W * 2) + 1") == "stay [1, 3]"
  expect outcome("from kinds import *\nprint()\ndef f(x: List[int]): pass") == "stay [1, 3]"
  expect outcome("import game\ngame.update()\nclass Ship(game.Sprite): pass") == "stay [1, 3]"
  expect outcome("from words import WORDS\nN = len(WORDS)\nshuffle(WORDS)") == "stay [1, 2]"
}

test "an operator only waits for the work that may change its imported operand" {
  expect outcome("from size import W, H\ndraw(W)\nA = W * 2\nB = H * 2\nC = W") == "stay [1, 4, 5]"
  expect outcome("import size\ndraw(size.W)\nA = size.W * 2\nB = size.H * 2") == "stay [1, 4]"
  expect outcome("from size import W\ndraw(W)\nclass K: x = int(W * 2) + 1") == "blocked [3]"
  expect outcome("from size import W\nHALF = W / 2\ndraw(W)\nclass K: x = HALF") == "stay [1, 2, 4]"
}

test "passing an imported value to a function that only reads it holds back no operator" {
  (start, work) = each(
    ("import turtle", "turtle.setup(W, height=W + 20)"),
    ("from turtle import *", "setup(W, W)"),
    ("from turtle import setup as window", "window(W, W)"),
    ("import math", "print(math.sqrt(W), max(W, 1))"),
  )

  expect outcome("{start}\nfrom size import W\n{work}\nEDGE = W * 2") == "stay [1, 2, 4]"
}

test "calling an imported class, or passing on a standard constant, holds back no operator" {
  expect outcome("from kinds import Ship\nShip()\nEDGE = Ship.SIZE * 2") == "stay [1, 3]"
  expect outcome("import re, size\nfind(re.I)\nFLAGS = re.I | re.M") == "stay [1, 3]"
}

test "a calculation waits for work that may end the script because of its values" {
  start = "people = 0\nif people == 0: exit()"
  expect outcome("{start}\nSHARE = 100 / people") == "stay [1]"
  expect outcome("{start}\ndef f(share=100 / people): pass") == "blocked [3]"
}

test "an exit holds back no calculation with other values, and no plain use of its own" {
  expect outcome("W = 8\nif input(W): print(W)\nif input(): exit()\nHALF = W / 2") == "stay [1, 4]"
  expect outcome("W = 8\nif W < 0: exit()\nclass K: size = (W, W)") == "stay [1, 3]"
}

test "below a plain exit, every calculation or lookup waits, and the rest stays" {
  stop = each("exit()", "quit(1)", "sys.exit(run())", "print(); sys.exit()")
  start = "import math, sys\nA = 1 + 1\n{stop}"
  expect outcome("{start}\nB = 1 + 1\nC = math.pi\nD = B\nE = A\nF, G = -1, [2]")
    == "stay [1, 2, 7, 8]"
  expect outcome("{start}\ndef f(x=A): return 1 / 0\nclass K: size = 3") == "stay [1, 2, 4, 5]"
  expect outcome("{start}\nB = A * 2\ndef f(x=B): pass\nclass K: size = A * 2") == "blocked [5, 6]"
}

test "a conditional exit, or the script's own quit(), doesn't hold back every calculation" {
  stop =
    each("if input(): exit()", "if __name__ == '__main__': exit()", "input() or exit()", "quit()")
  expect outcome("def quit(): pass\n{stop}\nB = 1 + 1") == "stay [1, 3]"
}

test "a table of functions and classes needn't wait for their calls" {
  expect outcome("def f(): pass\nclass K: pass\nf(K())\nMENU = [f, K]") == "stay [1, 2, 4]"
}

test "an import from outside the standard library keeps its turn" {
  expect outcome("import helper\nprint()\nimport os\nimport other") == "stay [1, 3]"
}

test "a standard import keeps its turn if some systems lack it, or the script sets its name" {
  expect outcome("import os\nif os.name != 'nt': exit()\nimport msvcrt") == "stay [1]"
  expect outcome("import sys\nsys.stdout = log()\nfrom sys import stdout\nfrom sys import exit")
    == "stay [1, 4]"
}

test "a variable stays if a definition needs it" {
  expect outcome("size = 3\ndef f(n=size): pass\nsize = input()") == "stay [1, 2]"
  expect outcome("seen = []\ndef note(f): seen.append(f)\n@note\ndef g(): pass") == "stay [1, 2, 4]"
  expect outcome("e = 1\nfrom math import *\ne += 1") == "stay [1, 2]"
}

test "a definition that needs the result of work is blocked" {
  definition = each(
    "def f(x=n): pass",
    "def f(x: n): pass",
    "class K(n): pass",
    "class K: size = n",
    "if n > 1:\n  def f(): pass",
    "@n.route('/')\ndef f(): pass",
    "def n(): pass",
    "from math import *",
  )

  expect outcome("n = input()\n{definition}").starts_with("blocked")
}

test "a definition that depends on work indirectly is blocked" {
  expect outcome("n = input()\nM = n * 2\ndef f(x=M): pass") == "blocked [3]"
  expect outcome("n = 0\ndef set():\n  global n\n  n = 1\nset()\ndef f(x=n): pass") == "blocked [6]"
  expect outcome("class K: n = 0\nK.n = 1\ndef f(x=K.n): pass") == "blocked [3]"
  expect outcome("def f(): pass\ndef g(): f()\ng()\ndef f(): pass") == "blocked [4]"
  expect outcome("print(max(1, 2))\ndef max(): pass") == "blocked [2]"
  expect outcome("print()\nclass K: print()") == "blocked [2]"
}

test "a name isn't set early if the script may notice that it was missing" {
  start = "def show():\n  try: print(best)\n  except NameError: pass\nshow()"
  expect outcome("{start}\nbest = 10") == "stay [1]"
  expect outcome("{start}\ndef best(): pass") == "blocked [5]"
  expect outcome("def ask():\n  try: int(input())\n  except: sorry()\nBind(ask)\ndef sorry(): pass")
    == "stay [1, 5]"
}

test "work may run a function that a decorator has handed to other code" {
  start = "from menu import command, run\nn = 0\n@command\ndef win():\n  global n\n  n = 5"
  expect outcome("{start}\nrun()\ndef f(x=n): pass") == "blocked [8]"
}

test "a definition that only mentions work's results in its body isn't blocked" {
  expect outcome("n = input()\ndef f(): return n\nclass K:\n  def m(self): n") == "stay [2, 3]"
  expect outcome("def f(): n and g()\nn = 0\nf()\ndef g(): pass") == "stay [1, 2, 4]"
  expect outcome("class A: n = 0\nA()\nclass B(A): pass") == "stay [1, 3]"
  expect outcome("eval(input())\ndef f(): pass") == "stay [2]"
}

test "between two readings of a clock, calculations wait, with all that's made from them" {
  start = "from time import time\nA = 1 + 1\nt = time()"
  expect outcome("{start}\nB = A + 1\nC, D = -1, [A]\nprint(time())\nE = B\nF = A * 2")
    == "stay [1, 2, 5, 8]"
}

test "a timed calculation that a definition needs stays, and holds nothing back" {
  start = "from time import time\nt = time()\nA = 1 + 1\nB = A + 1\nC = B + 1\nprint(time())"
  expect outcome("{start}\nclass K: size = B\nD = B * 2") == "stay [1, 3, 4, 7, 8]"
}

test "reading a property may read a clock, and using its value later doesn't" {
  watch = "class Watch:\n  @property\n  def gone(self): return time.time()"
  code = "w = Watch()\nfirst = w.gone\nA = 1 + 1\nlast = w.gone\nB = 2 + 2\nprint(last - first)"
  expect outcome("import time\n{watch}\n{code}") == "stay [1, 2, 9]"
}

test "a calculation is timed by any of the clocks" {
  reading = each(
    "os.times()",
    "resource.getrusage(0)",
    "datetime.datetime.utcnow()",
    "time.ctime()",
    "time.strftime('%S')",
    "tracemalloc.reset_peak()",
  )

  start = "import datetime, os, resource, time, tracemalloc"
  expect outcome("{start}\n{reading}\nA = 1 + 1\n{reading}") == "stay [1]"
}

test "a statement that only comes close to a clock isn't a reading" {
  (setup, other) = each(
    ("pass", "print(start, start.real)"),
    ("pass", "sleep(1)"),
    ("pass", "print(ctime(start), strftime('%S', gmtime(0)))"),
    ("def now(): return time()", "CLOCKS = [now]"),
    ("import time as t", "clock = t.time"),
    ("def speed(time): return 1 / time", "print(speed(1), [time for time in 'a'])"),
    ("def perf_counter(): pass", "perf_counter()"),
    ("class K:\n  def lap(self): return time()", "print(K())"),
    ("class K:\n  def __str__(self): return time()", "k = K()"),
    ("def timed(f):\n  def inner(): return time()\n  return inner", "@timed\ndef f(): pass"),
  )

  code = "from time import ctime, gmtime, sleep, strftime, time\n{setup}\nstart = time()"
  calculation = code.lines().size + 1
  expect outcome("{code}\nA = 1 + 1\n{other}").starts_with("stay [1, 2, {calculation}")
}

test "a logger only waits for work that may turn it off" {
  start = "import logging.config\ndef load(): logging.config.fileConfig('a')"
  fetch = "LOG = logging.getLogger('a')"
  expect outcome("{start}\nlogging.basicConfig()\n{fetch}") == "stay [1, 2, 4]"
  expect outcome("{start}\n{fetch}\nload()") == "stay [1, 2, 3]"
  expect outcome("{start}\nload()\n{fetch}\nN = 1 + 1\ndef f(): {fetch}") == "stay [1, 2, 5, 6]"
}
