fn extents(script: Str) -> List<(Int, Int)> {
  Python.read(script, []).statements.map(found => (Int(found.first_line), Int(found.last_line)))
}

test "a statement covers its decorators, its body and its continued lines" {
  expect extents("") == []
  expect extents("a = 1\n\n@cache\ndef f():\n    pass\n# note\nb = (\n  2\n)")
    == [(1, 1), (3, 5), (7, 9)]
  expect extents("@(\n  cache\n)\ndef f(): pass\n") == [(1, 4)]
}

test "the file may end in a string whose last line looks like a comment" {
  expect extents("a = '''\n# b'''") == [(1, 2)]
}

test "statements that share a line count as one" {
  expect extents("a = 1; b = [\n]; \\\nc = 3\nd = 4\n") == [(1, 3), (4, 4)]
}

test "a bare string isn't a statement, unless it's the docstring" {
  expect extents("'doc'\na = 1\n'about b'\nb = 2\n'the end'\n") == [(1, 1), (2, 2), (4, 4)]
}

test "lines that start inside a string are marked" {
  lines = Python.read("a = '''x\n\ny''' + (\n  'z')\n", []).lines
  expect lines.map(line => line.starts_in_string) == [false, true, true, false]
}

test "the script's own indentation is found" {
  expect Python.read("if a:\n\tb\n", []).indent == "\t"
  expect Python.read("a\n", []).indent == "    "
}

test "a file is stored again as it was" {
  latin = concat(["# coding: latin-1\r\nprice = '", [0xa3], "'\r\n"])
  marked = concat([[0xef, 0xbb, 0xbf], "price = '£'\r"])
  for file in [latin, marked] {
    script = Python.read(file, [])
    expect script.lines.last()?.text == "price = '£'"
    text = script.lines.map(line => "{line.text}\n").join("")
    expect Python.encode(text, script.format) == file
  }
}

test "what Python can't compile is refused" {
  expect Python.read("a = 1\nif a\n", []) fails NotPython { line: 2, .. }
  expect Python.read("return 1\n", []) fails NotPython { line: 1, .. }
  expect Python.read("# coding: runes\n", []) fails NotPython { .. }
  expect Python.read([0xff, 0], []) fails NotPython { .. }
  expect Python.read("a = " + "1 + ".repeat(50_000) + "1", []) fails NotPython { .. }
  expect Python.encode("if a\n", Format { encoding: "utf-8", newline: "\n" }) fails NotPython { .. }
}

// Lists what the last statement uses, in a script that has set a, b and c.
fn uses_in(code: Str) -> Text {
  statement = Python.read("a = b = c = 0\n{code}\n", []).statements.last() else panic("there's one")
  statement.uses.map(use => "{use.access.name} {use.name} {use.timing.name}").join(", ")
}

fn bindings_in(code: Str) -> Text {
  bindings = Python.read(code, []).statements[0].bindings
  bindings
    .map(binding => if binding.is_repeated { "{binding.name}+" } else { binding.name })
    .join(" ")
}

test "only the module's names count as uses" {
  expect uses_in("def f(a):\n  b = a\n  return b + c + len(a)") == "reads c in_call"
  expect uses_in("def top(a):\n  def inner(): return a, b") == "reads b later"
  expect uses_in("[a + b for a in a]") == "reads a now, reads b now"
  expect uses_in("lambda a, k=b: (c := a) + c") == "holds b now"
}

test "a class reads the module's name until it has set its own" {
  expect uses_in("class K:\n  a = a\n  b = a\n  def m(self): return b")
    == "reads a now, reads b later"
}

test "a use says what's done with the name" {
  expect uses_in("a.append(b)") == "changes a now, lends b now"
  expect uses_in("a[b].x = len(c)") == "changes a now, reads b now, reads c now"
  expect uses_in("class K(a.Base): pass") == "holds a now"
  expect uses_in("a(1)") == "calls a now"
  expect uses_in("def f(x: list[a], y=b, z=c.size): pass")
    == "holds b now, reads c now, holds a now"
  expect uses_in("def f():\n  global a\n  a = 1") == "declares a in_call, assigns a in_call"
  expect uses_in("eval('a')") == "evaluates a now, evaluates b now, evaluates c now"
}

test "generators and lambdas run later, unless they're used up at once" {
  expect uses_in("def f():\n  yield a") == "reads a later"
  expect uses_in("(a for _ in b)") == "reads b now, reads a later"
  expect uses_in("sum(a for _ in b)") == "reads b now, reads a now"
  expect uses_in("sorted(b, key=lambda _: a)") == "reads b now, reads a now"
  expect uses_in("((a := x) for x in [])") == "assigns a later"
}

test "every way of setting a name is found" {
  expect bindings_in("import os.path, re as r; from x import y") == "os r y"
  expect bindings_in("for i in []:\n  total += i") == "i+ total+"
  expect bindings_in("try:\n  with x as (a, *b): del a\nexcept E as e: pass") == "a+ b e"
  expect bindings_in("match x:\n  case \{1: [a, *b], **c}: pass") == "c a b"
  expect bindings_in("[last := x for x in []]") == "last+"
}

test "a long chain that Python accepts can be walked" {
  expect uses_in("1" + " + 1".repeat(900) + " + a") == "reads a now"
}

fn last_statement(code: Str) -> Statement {
  Python.read(code, []).statements.last() else panic("the script is empty")
}

test "constants are plain assignments" {
  code = each(
    "'The docstring.'",
    "WIDTH, HEIGHT = 80, 2 * 12",
    "import math\nTAU: float = 2 * math.pi + math.sqrt(4)",
    "import re as r\nWORD = r.compile('a+')",
    "import math\ndef f():\n  global math\n  import math\nONE = math.floor(1)",
    "import pygame\nLEFT = pygame.K_LEFT",
    "try:\n  import pygame\nexcept ImportError:\n  pygame = None\nLEFT = pygame.K_LEFT",
    "import pygame\nclass Ship(pygame.Sprite): size = 3\nSIZE = Ship.size",
    "from settings import *\nfrom pathlib import Path\nHERE = Path(__file__).parent",
    "import string\nLETTERS = string.ascii_lowercase\nCAPITALS = LETTERS.upper()",
    "NAMES = \{i: w.upper() for i, w in enumerate('a b'.split())}",
    "double = lambda x: print(x)",
    "import os\nif os.name == 'nt':\n  CLEAR = 'cls'\nelse:\n  CLEAR = 'clear'",
  )

  expect last_statement(code).kind == :assignment
}

test "anything that may have an effect, or depend on one, is work" {
  code = each(
    "name = input()",
    "import random\nSECRET = random.randint(1, 9)",
    "from sys import argv\nFILE = argv[1]",
    "import helper\nSCORE = helper.score",
    "import Game\nSCORE = Game.score",
    "from helper import Player\nCOUNT = Player.count",
    "try:\n  import helper\nexcept ImportError:\n  helper = None\nSCORE = helper.score",
    "import shutil\nsh = shutil\nBACKUP = sh.copy('a', 'b')",
    "import logging\nLOG = logging.getLogger()\nLEVEL = LOG.level",
    "from sys import path\nFIRST = path[0]",
    "def len(x): print(x)\nN = len('a')",
    "import math\ndef f():\n  global math\n  math = 0\nONE = math.floor(1)",
    "class K: pass\nN = K.copy()",
    "N = max([1], key=print)",
    "PAIRS = zip('ab', 'cd')",
    "N = unknown",
    "from collections import defaultdict\nANSWERS = defaultdict(input)\nN = ANSWERS['age']",
    "import enum\nclass C(enum.Enum):\n  R = 1\n  def __str__(self): return input()\nN = str(C.R)",
    "from collections import defaultdict\nA = defaultdict(input)\nB = A\nN = B['age']",
    "class K:\n  def copy(): print()\nJ = K\nN = J.copy()",
    "from helper import items\nN = len(items)",
    "from decimal import Decimal\nTHIRD = Decimal(1) / 3",
    "from pathlib import Path\nMOVED = Path('a').replace('b')",
    "TABLE = \{}\nTABLE['a'] = 1",
    "import os; os.system('clear')",
    "try:\n  import pygame\nexcept ImportError: pass\nelse:\n  name = input()",
    "if __name__ == '__main__':\n  def f(): pass",
  )

  expect last_statement(code).kind == :work
}

test "imports, definitions and calls of main() each have their own kind" {
  expect last_statement("try:\n  import x\nexcept ImportError:\n  print('no x')").kind == :setup
  expect last_statement("from math import *").kind == :star_import
  expect last_statement("if True:\n  def f(): print()").kind == :definition
  expect last_statement("if input():\n  def f(): pass").kind == :definition_in_work
  expect last_statement("main()").kind == :main_call
  expect last_statement("if '__main__' == __name__: exit(run())").kind == :guarded_call
}

test "a definition or an import has an effect only if something runs as it's made" {
  (code, effect) = each(
    ("import os, json", ""),
    ("import os, helper", "import os, helper"),
    ("import this", "import this"),
    ("import helper\ndef f(a: helper.kind, b=helper.MAX, c=helper.score): pass", "helper.score"),
    (
      "import enum\nclass E(enum.Enum):\n  def __init__(self): print()",
      "def __init__(self): print()",
    ),
    ("def f(a=1, b=input('b?')): print(a)", "input('b?')"),
    ("import helper\nclass K(helper.make().base): pass", "helper.make().base"),
    (
      "import enum\nclass C(enum.Enum):\n  R = 1\n  def __str__(self): pass\n"
        + "def f(a: C | None = C.R, b=[C.R.value], c=\{C.R: 1}): pass",
      "",
    ),
    ("import enum\nclass C(enum.Enum): R = 1\nclass Flag: c = C.R\nclass B(Flag): pass", ""),
    ("class A:\n  size = 1\n  def __str__(self): pass\ndef f(a=A.size * 2): pass", ""),
    ("class K:\n  global n\n  n = 1", "global n"),
    ("class K:\n  def set(self):\n    global n\n    n = 1", ""),
    ("class K:\n  size = 3\n  print('made')", "print('made')"),
    ("from dataclasses import dataclass\n@dataclass(frozen=True)\nclass K:\n  a: int = 0", ""),
    ("class K:\n  @property\n  def a(self): pass\n  @a.setter\n  def a(self, v): pass", ""),
    ("def d(f):\n  def inner(): print(f())\n  return inner\n@d\ndef g(): pass", ""),
    ("def d(f):\n  def inner(x): print(x)\n  return inner\n@d(1)\ndef g(): pass", "d(1)"),
    ("def d(f):\n  print(f)\n  return f\n@d\ndef g(): pass", "d"),
    ("class A:\n  def __init_subclass__(cls): print()\nclass B(A): pass", "A"),
  )

  expect (last_statement(code).effects.first()?.text else "") == effect
}

test "code that reaches variables by their names is found" {
  expect last_statement("def f(): return globals()['a']").reflection?.text == "globals"
  expect last_statement("def f():\n  from __main__ import a").reflection is not none
  expect last_statement("print(vars())").reflection?.text == "vars()"
  expect last_statement("def f(x): return locals(), vars(x)").reflection is none
}

test "a name is certain only if every way through the statement sets it" {
  (code, is_certain) = each(
    ("[n, *rest] = x", true),
    ("n: int", false),
    ("x or (n := 1)", false),
    ("if x: n = 1", false),
    ("if x: n = 1\nelse: n = 2", true),
    ("if x: n = 1\nelse: exit()", true),
    ("if __name__ == '__main__': n = 1", true),
    ("for n in x: pass", false),
    ("while x: n = 1", false),
    ("while True:\n  try:\n    n = f()\n    break\n  except E: pass", true),
    ("while True:\n  if x: break\n  n = 1", false),
    ("while True:\n  for _ in x: pass\n  else: break\n  n = 1\n  break", false),
    ("try: n = f()\nexcept E: pass", false),
    ("try: n = f()\nexcept E: raise", true),
    ("with open(x) as f: n = f.read()", true),
    ("with suppress(E): n = f()", false),
    ("n = 1\ndel n", false),
    ("n = 1\ntry: f()\nexcept E as n: pass", false),
  )

  bindings = Python.read(code, []).statements[0].bindings
  expect bindings.first_where(binding => binding.name == "n")?.is_certain == is_certain
}

test "a use knows whether its own statement has set the name" {
  uses = last_statement("for i in x:\n  f(i, n)\n  n = n + 1\n  f(n)").uses
  expect uses.map(use => use.is_assigned) == [true, false, false, true]
}

// Marks where something could be added to a list.
fn with_addition(script: Script, end: ListEnd) -> Text {
  var line = copy script.lines[end.at.line - 1].text
  line.insert(end.at.column, "{end.separator}NEW")
  line
}

test "a parameter goes after the last piece of code in the list" {
  (code, expected, passing) = each(
    ("def f(): pass", "def f(NEW): pass", Passing.by_position),
    ("def f(é=(')')) -> (int): pass", "def f(é=(')'), NEW) -> (int): pass", Passing.after_star),
    ("def f(\n  *a,  # (all)\n): pass", "  *a, NEW  # (all)", Passing.by_keyword),
  )

  script = Python.read(code, [])
  :plain(signature) = script.statements[0].shape else panic("it's a plain function")
  expect with_addition(script, signature.end) == expected and signature.passing == passing
}

test "only a plain function can take a parameter" {
  expect last_statement("@cache\ndef f(): pass").shape == :decorated
  expect last_statement("def f(**k): pass").shape == :any_keywords
  expect last_statement("class K: pass").shape == :in_class
  expect last_statement(
    each("def f(k=lambda: 1): pass", "def f(): locals()", "f = lambda: 1")
  ).shape == :other
}

test "an argument goes after the last piece of code in the call, even inside an f-string" {
  (code, expected) = each(
    ("f('é' )", "f('é', NEW )"),
    ("f(1  # one\n  # more\n)", "f(1, NEW  # one"),
    ("print(f'''é\n é \{f(1):>3}''')", " é \{f(1, NEW):>3}''')"),
    ("print(f'\{f(1)=}')", ""),
  )

  script = Python.read("def f(x): pass\n{code}", [])
  call = script.statements[1].uses[0].call else panic("it's a call")
  expect (call.arguments.map(arguments => with_addition(script, arguments.end)) else "") == expected
}

test "a call knows which of the module's names are hidden there" {
  statement = last_statement("a = b = c = 1\ndef f(a, x): return [f() for b in x]")
  expect statement.uses[0].call?.hidden == ["a", "b"]
}

fn last_offer(code: Str) -> Offer {
  Python.outline(code, none).offers.last() else panic("the script offers nothing")
}

// Lists the required arguments, with `=` after those that need a keyword.
fn required_in(code: Str) -> Text {
  last_offer(code).required
    .map(it => if it.is_keyword_only { "{it.name}=" } else { it.name })
    .join(" ")
}

test "a function requires the arguments that have no default" {
  expect required_in("def f(a, /, b, c=1, *rest, d, e=2, **more): pass") == "a b d="
  expect required_in("def f(a): pass\ndef f(b, c): pass") == "b c"
}

test "a class requires what its nearest constructor does" {
  base = "class A:\n  def __init__(self, x, y, z=0, *, k): pass\n"
  (code, required) = each(
    ("class B: pass", ""),
    ("class B(ValueError): pass", ""),
    ("class B(A): pass", "x y k="),
    ("Old = A\nclass A(Old[int]): pass", "x y k="),
    ("class B(A): pass\nclass C(A):\n  def __init__(self, c): pass\nclass D(B, C): pass", "c"),
    ("class B(A):\n  def __new__(cls, *args, **more): pass", "x y k="),
    ("class B(str):\n  def __new__(cls, text): pass", "text"),
    ("class B(A):\n  def __init__(self, b, *r, **m): super().__init__(*r, **m)", "b x y k="),
    ("class B(A):\n  def __init__(self, *r): A.__init__(self, 1, *r, k=2)", "y"),
    ("class B(A):\n  def __init__(self, x, **m): super().__init__(x, **m)", "x y= k="),
  )

  expect required_in(base + code) == required
}

test "a dataclass, a named tuple or an enum requires what Python's constructor for it does" {
  imports = "from dataclasses import *\nimport collections, enum, typing\n"
  point = "@dataclass\nclass P:\n  x: int\n  y: int\n"
  (code, required) = each(
    ("{point}  z: int = 0\nclass Q(P): w: int", "x y"),
    ("{point}@dataclass(kw_only=True)\nclass Q(P):\n  w: int\n  y: int = 0", "x w="),
    ("{point}  _: KW_ONLY\n  k: int\n  n: typing.ClassVar[int]", "x y k="),
    ("{point}  a: int = field(repr=False)\n  b: int = field(init=False)", "x y a"),
    ("{point}  a: list = field(default_factory=list)\n  k: int = field(kw_only=True)", "x y k="),
    ("{point}  def __init__(self, text): pass", "text"),
    ("@dataclass(init=False)\nclass P: x: int", ""),
    ("class P(typing.NamedTuple):\n  x: int\n  y: int = 0", "x"),
    ("class P(collections.namedtuple('P', 'x, y')): pass", "x y"),
    ("T = collections.namedtuple('T', ['x', 'y'])\nclass P(T): pass", "x y"),
    ("class C(enum.Enum):\n  R = 1, 2\n  def __init__(self, a, b): pass", "value"),
  )

  expect required_in(imports + code) == required
}

test "an offer says what its call gives back, such as a generator or an object" {
  shape = "import abc\nclass A(abc.ABC):\n  @abc.abstractmethod\n  def m(self): pass\n"
  (code, product) = each(
    ("def f():\n  def inner(): yield", Product.plain),
    ("import contextlib\n@contextlib.contextmanager\ndef f(): yield", Product.plain),
    ("def f(): yield from []", Product.generator),
    ("async def f(): pass", Product.coroutine),
    ("async def f(): yield", Product.async_generator),
    ("{shape}class B(A): pass", Product.abstract_object),
    ("{shape}class B(A):\n  def m(self): pass", Product.object),
  )

  expect last_offer(code).product == product
}
