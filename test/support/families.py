"""Small scripts that work. Each family tries one kind of harm in every combination of its parts."""
import itertools
import textwrap
from dataclasses import dataclass

# What a script prints from a place that has to stay begins with this.
ON_IMPORT = "setup"

FAMILIES = {}


@dataclass
class Case:
    script: str
    may_refuse: bool = False
    must_name: str = ""  # what a refusal has to mention
    keep: tuple = ()  # the names to give with --keep


def family(function):
    FAMILIES[function.__name__] = function
    return function


def lines(*parts):
    return "".join(f"{part}\n" for part in parts if part)


def under(header, body):
    return f"{header}:\n{textwrap.indent(body, '    ')}"


def readings(before, value):
    """Has a constant, a default and a class each keep a value. Only a definition may be refused."""
    yield Case(lines(before, f"KEPT = {value}", "print(KEPT)"))
    yield Case(lines(before, f"def kept(x={value}): return x", "print(kept())"), True)
    yield Case(lines(before, f"class Kept:\n    x = {value}", "print(Kept.x)"), True)


@family
def work_beside_an_import():
    """Work waits wherever it is, unless it only deals with an import that failed."""
    fallback = "except ImportError:\n    print('setup failed')"
    for module, work in itertools.product(["math", "missing"], ["print(1)", "name = input('?')"]):
        attempt = f"try:\n    import {module}"
        yield Case(lines(attempt, fallback, under("else", work)))
        yield Case(lines(attempt, fallback, under("finally", work)))
        yield Case(lines(attempt, f"    {work}", fallback))
        yield Case(lines(under("if True", lines(attempt, fallback, under("else", work)))))


@family
def several_effects_that_stay():
    """Whatever still happens on import is explained."""
    places = [
        "class K:\n    {0}\n    size = {1}",
        "class K:\n    {0}\n    def get(self, x={1}): pass",
        "def f(a={0}, *, b={1}): pass",
        "def f(a: {0}) -> {1}: pass",
        "class K:\n    both = [{0}, {1}]",
        "if True:\n    def f(a={0}): pass\n    def g(a={1}): pass",
        "try:\n    import missing\nexcept ImportError:\n    {0}\n    {1}",
    ]
    for place, work in itertools.product(places, ["", "print('work')"]):
        yield Case(lines(place.format("print('setup 1')", "print('setup 2')"), work))


@family
def state_of_other_modules():
    """What's read from another module, or done by it, keeps its turn however it was imported."""
    imports = [
        ("import helper", "helper"),
        ("import Game", "Game"),
        ("import Game as game", "game"),
        ("try:\n    import helper\nexcept ImportError:\n    helper = None", "helper"),
        ("try:\n    import missing as game\nexcept ImportError:\n    import Game as game", "game"),
        ("import Game\nGAME = Game", "GAME"),
        ("import Game\nALL = [Game]\nFIRST = ALL[0]", "FIRST"),
    ]
    for (setup, name), part in itertools.product(imports, ["count", "Player.count", "copy(2)"]):
        yield from readings(lines(setup, f"print({name}.play())"), f"{name}.{part}")

    for before, value in [
        ("from helper import Player, play\nplay()", "Player.count"),
        ("from helper import Player, play\nP = Player\nplay()", "P.count"),
        ("from helper import Player, play\nclass P(Player): pass\nplay()", "P.count"),
        ("import helper\nALL = [helper.Player]\nhelper.play()", "[p.count for p in ALL]"),
        ("import sys\nsystem = sys\ninput()", "list(system.stdin)"),
        ("import shutil\nsh = shutil\nopen('a', 'w').close()", "sh.copy('a', 'b')"),
        ("import sys\nfrom sys import path\nsys.path.insert(0, 'a')", "path[0]"),
        ("import logging\nLOG = logging.getLogger()\nlogging.basicConfig(level=1)", "LOG.level"),
    ]:
        yield from readings(before, value)


@family
def changed_lists():
    """Whatever looks inside a list sees what work did to it, wherever the list was made."""
    makers = [
        ("WORDS = [1, 2, 3]", "WORDS", "WORDS"),
        ("first, *WORDS = 0, 1, 2, 3", "WORDS", "WORDS"),
        ("from helper import WORDS", "WORDS", "WORDS"),
        ("from helper import *", "WORDS", "WORDS"),
        ("import helper", "helper.WORDS", "helper.WORDS"),
        ("import helper\nfrom helper import WORDS", "helper.WORDS", "WORDS"),
        ("from helper import WORDS\nMINE = WORDS", "WORDS", "MINE"),
        ("from helper import WORDS\nBOTH = (WORDS, 0)", "WORDS", "BOTH[0]"),
    ]
    looks = ["{}[0]", "list({})", "[w for w in {}]", "[*{}]", "f'{{{}}}'", "{} + []", "3 in {}"]
    for (maker, changed, seen), look in itertools.product(makers, looks):
        work = f"list.pop({changed}); list.reverse({changed})"
        yield from readings(lines(maker, work), look.format(seen))


@family
def changed_attributes():
    """So does whatever reads an attribute, even to use it as a base class."""
    owners = [
        "class O:\n    Part = int",
        "def O(): pass\nO.Part = int",
        "O = lambda: 0",
        "import collections\nO = collections.namedtuple('O', 'Part')",
        "import string as O",
        "import helper as O",
    ]
    for owner, change in itertools.product(owners, ["O.Part = str", "setattr(O, 'Part', str)"]):
        yield from readings(lines(owner, change), "O.Part")
        yield Case(lines(owner, change, "class Kept(O.Part): pass", "print(Kept.__bases__)"), True)


@family
def registered_functions():
    """Work may run code that it never names, if a definition has handed that code over."""
    own = "ALL = []\ndef command(f):\n    ALL.append(f)\n    return f"
    registries = [
        ("from helper import command, run\n@command\ndef win():\n    {}", "run()"),
        (own + "\n@command\ndef win():\n    {}", "for f in ALL: f()"),
        (own + "\n@command\nclass Win:\n    def __init__(self): {}", "for f in ALL: f()"),
        (own + "\nclass Menu:\n    @command\n    def win(): {}", "for f in ALL: f()"),
        (
            "class Base: pass\nclass Win(Base):\n    def __init__(self): {}",
            "for kind in Base.__subclasses__(): kind()",
        ),
    ]
    for registry, work in registries:
        yield from readings(lines("n = 0", registry.format("global n; n = 5"), work), "n")
        adds = registry.format("list.append(XS, 1)")
        yield from readings(lines("XS = []", adds, work), "len(XS)")

        first, second = "def say(): print(1)", "def say(): print(2)"
        yield Case(lines(first, registry.format("say()"), work, second, work), True)


@family
def names_that_are_missing_at_first():
    """A script that catches a NameError can tell that a name hasn't been set yet."""
    handlers = ["except NameError", "except", "except Exception", "except (KeyError, NameError)"]
    shapes = [
        "def show():\n    try: print(bool(best))\n    {}: print('none yet')",
        "def get(): return best\ndef show():\n    try: print(bool(get()))\n    {}: print('none')",
        "class K:\n    def get(self): return best\n"
        "def show(k=K):\n    try: print(bool(k().get()))\n    {}: print('none')",
        "def attempt(f):\n    try: f()\n    {}: print('none yet')\n"
        "def show(): attempt(lambda: print(bool(best)))",
    ]
    starts = [shape.format(handler) for shape in shapes for handler in handlers]
    quiet = "def show():\n    with suppress(NameError): print(bool(best))"
    starts.append(lines("from contextlib import suppress", quiet))
    for start in starts:
        yield Case(lines(start, "show()", "best = 10", "show()"))
        yield Case(lines(start, "show()", "from math import pi as best", "show()"))
        yield Case(lines(start, "show()", "class best: pass", "show()"), True)


@family
def guarded_calculations():
    """A script that looks at a value and ends doesn't go on to crash on that value."""
    guards = [
        "if not n: sys.exit()",
        "if not n: raise SystemExit",
        "missing = not n\nif missing: sys.exit()",
        "missing = bool(print()) or not n\nif missing: sys.exit()",
        "def check():\n    if not n: sys.exit()\ncheck()",
        "def stop(): sys.exit()\ndef check(x):\n    if not x: stop()\ncheck(n)",
    ]
    calculations = [
        ("n = 0", "100 / n"),
        ("n = None", "'Hi ' + n"),
        ("n = ''", "int(n)"),
        ("n = ()\nm = n", "m[0]"),
        ("n = None", "n.real"),
    ]
    for guard, (start, value) in itertools.product(guards, calculations):
        yield from readings(lines("import sys", start, guard), value)
    for guard in guards:
        yield Case(lines("import sys", "n = ()", guard, "A, B = n"))


@family
def hidden_calls():
    """The script's own code keeps its turn, even where nothing looks like a call of it."""
    body = "print('ran') or word"  # It shows when it ran, and needs a value from work.
    hooks = [
        (f"def __str__(self): return {body}", ["str({})", "f'{{{}}}'", "'%s' % {}"]),
        (f"def __add__(self, other): return {body}", ["{} + 1"]),
        (f"def __bool__(self): return bool({body})", ["not {}", "1 if {} else 2"]),
        (f"def __iter__(self): return iter({body})", ["[*{}]", "[c for c in {}]"]),
        (f"@property\ndef label(self): return {body}", ["{}.label"]),
        (f"def title(self): return {body}", ["{}.title()"]),
    ]
    for hook, uses in hooks:
        color = under("class Color(Enum)", lines("RED = 1", hook))
        mixed = lines(under("class Mixin", hook), "class Color(Mixin, Enum): RED = 1")
        for use in uses:
            for start, value in [
                (lines("from enum import Enum", color), "Color.RED"),
                (lines("from enum import *", color, "ALL = [Color.RED]"), "ALL[0]"),
                (lines("from enum import Enum", mixed), "Color.RED"),
                (lines(under("class Thing", hook), "class Box: one = Thing()"), "Box.one"),
            ]:
                yield from readings(lines(start, "word = input('?')"), use.format(value))

    say, work = f"def say(*_): return {body}", "word = input('?')"
    meta = "import abc\nclass Meta(abc.ABCMeta): __repr__ = say\nclass K(metaclass=Meta): pass"
    for start, value in [
        ("from collections import defaultdict\nA = defaultdict(say)\nB = A", "B[1]"),
        ("from collections import defaultdict\nA = [defaultdict(say)]", "A[0][1]"),
        ("class K:\n    __class_getitem__ = say", "K[1]"),
        ("class K:\n    copy = say\nJ = K", "J.copy()"),
        (meta, "str(K)"),
        ("", "sorted([1], **{'key': say})"),
        ("", "[len('') for len in [say]]"),
    ]:
        yield from readings(lines(say, start, work), value)

    truth = "import enum\nclass C(enum.Enum):\n    A = 1\n    def __bool__(s): return not say()"
    for start, statement, may_refuse in [
        ("", "try: N = int('')\nexcept say() and ValueError: N = 0", False),
        ("A = [0]", "print(A)\nN = [0 for A[0] in [5]]", False),
        (truth, "if C.A: N = 1", False),
        ("", "class K:\n    len = say\n    size = len('')", True),
        ("import enum\nclass B(enum.Enum): __init__ = lambda *_: say()", "class C(B): A = 1", True),
    ]:
        yield Case(lines(say, start, work, statement), may_refuse)

    noisy = "import abc\nclass M(abc.ABCMeta):\n    def __init__(c, *_): c.first = ALL[:]"
    start = lines("ALL = []", noisy, "class A(metaclass=M): pass", "ALL.append(1)")
    yield Case(lines(start, "class B(A): pass", "print(B.first)"), True)


@family
def names_in_text():
    """Code that finds a variable or a function by its name still finds it, or it's refused."""
    start = lines("n = input()", "def draw(): print(n)")
    for work in [
        "import timeit\ntimeit.timeit('draw()', 'from __main__ import draw', number=1)",
        "from timeit import Timer\nTimer('print(__main__.n)', setup='import __main__').timeit(1)",
        "import builtins\nbuiltins.eval('draw()')",
        "import pgzrun\npgzrun.go()",
        "import unittest\ndef setUpModule(): draw()\n"
        "class T(unittest.TestCase):\n    def test(self): pass\nunittest.main()",
    ]:
        yield Case(lines(start, work))

    for value in [
        "globals()['n']",
        "builtins.globals()['n']",
        "sys.modules[__name__].n",
        "sys._getframe().f_globals['n']",
        "inspect.currentframe().f_globals['n']",
        "(lambda: 0).__globals__['n']",
        "__import__('__main__').n",
        "importlib.import_module(__name__).n",
        "__annotations__",
    ]:
        imports = "import builtins, importlib, inspect, sys\nn: str = input()"
        yield Case(lines(imports, f"print({value})"), True)
        yield Case(lines(imports, f"def get(): return {value}", "print(get())"), True)
    yield Case(lines(start, "def get():\n    from __main__ import n\n    print(n)", "get()"), True)
    yield Case(lines("import sys", start, "print(sys._getframe().f_locals['draw']())"), True)


@family
def annotations_with_effects():
    """No effect is lost, though a function skips some code that the top level runs."""
    statements = ["a: print(1)", "a: print(1) = 2", "XS[0]: print(1) = 2", "a: XS[len(input('?'))]"]
    places = [
        "{}",
        "for _ in XS:\n    {}",
        "if __name__ == '__main__':\n    {}",
        "print(0); {}",
        "{}\ndef change():\n    global a\n    a = 3",
    ]
    for place, statement in itertools.product(places, statements):
        yield Case(lines("XS = [0, 0]", place.format(statement)), True)

    # These are run wherever they are.
    for definition in ["def f(a: print(1)): pass", "class K: a: print(1)"]:
        yield Case(lines("print(0)", under("if __name__ == '__main__'", definition)))


@family
def shapes_of_function():
    """A function sees the value that it saw before, whatever its name and wherever it reads it."""
    shapes = [
        "def {0}(): return n",
        "def {0}(): return [n for n in 'ab'], {{n for n in 'a'}}, {{n: 1 for n in 'a'}}, n",
        "def {0}(): return list(n for n in 'ab'), n",
        "def {0}(x=lambda: n): return x()",
        "def {0}(x=(n for _ in 'a')): return list(x)",
        "def {0}(x=[(n for _ in 'a')]): return list(x[0])",
        "def {0}(x=({0} := 1), y=(other := 2)): return n",
    ]
    for shape, name in itertools.product(shapes, ["f", "top", "listcomp", "setcomp", "genexpr"]):
        yield Case(lines(shape.format(name), "n = input()", f"print({name}())"))

    # These have the names of methods that would have finished with their argument at once.
    for method, later, use in [
        ("extend", "n for _ in 'a'", "*kept"),
        ("join", "n for _ in 'a'", "*kept"),
        ("sort", "key=lambda: n", "kept()"),
    ]:
        keeper = f"class K:\n    def {method}(self, key): return key"
        reader = f"def f(): return K().{method}({later})"
        yield Case(lines(keeper, reader, "n = 1", "kept = f()", "n = 2", f"print({use})"))


@family
def blocks_with_a_star():
    """A refusal names all that has to be moved, so that once is enough."""
    headers = ["if __name__ == '__main__'", "if input()", "for _ in 'a'", "if True"]
    others = ["", "def f(): pass", "class K: pass\ndef f(): pass"]
    for header, other in itertools.product(headers, others):
        block = under(header, lines("from math import *", other))
        yield Case(lines("e = input()", block), True, must_name="`import *`")


@family
def worker_processes():
    """A worker that starts afresh sees what it saw before, or the line that it needs is named."""
    pools = [
        ("import multiprocessing", "multiprocessing.Pool(1)"),
        ("from multiprocessing.pool import Pool as P", "P(1)"),
        ("def pool():\n    import multiprocessing as mp\n    return mp.Pool(1)", "pool()"),
        ("import importlib", "importlib.import_module('multiprocessing').Pool(1)"),
        ("from concurrent import futures", "futures.ProcessPoolExecutor(1)"),
        ("from concurrent.futures import ProcessPoolExecutor as P", "P(1)"),
    ]
    tests = [
        "if __name__ == '__main__':\n    {}",
        "if __name__ == '__main__':\n    {}\nelse:\n    pass",
        "if __name__ == '__main__' and look:\n    {}",
        "if __name__ != '__main__':\n    pass\nelse:\n    {}",
        "try:\n    if '__main__' == __name__: {}\nexcept KeyboardInterrupt:\n    print('bye')",
    ]

    def script(pool, test, above="", below=""):
        setup, start = pool
        work = f"helper.start_afresh(); print(list({start}.map(look, [1])))"
        look = "def look(n): return n in TABLE"
        return lines("import helper", setup, "TABLE = []", look, above, test.format(work), below)

    def needing(text, needed):
        number = text.splitlines().index(needed) + 1
        return Case(text, True, must_name=f"line {number}: each worker")

    for pool, test in [*((p, tests[0]) for p in pools), *((pools[0], t) for t in tests[1:])]:
        yield Case(script(pool, test))
        yield needing(script(pool, test, above="TABLE.append(1)"), "TABLE.append(1)")

    for needed in ["for i in [1]: TABLE += [i]", "TABLE = [int(repr(1))]", "TABLE = [1]"]:
        yield needing(script(pools[0], tests[0], above=needed), needed)
        yield needing(script(pools[0], tests[0], below=needed), needed)
    for needed in ["    TABLE.append(1)", "    TABLE = [1]"]:
        yield needing(script(pools[0], tests[0], below=f"else:\n{needed}"), needed)

    # No worker can see these.
    for above in ["results = []\nresults = [1]", "n = 1\nn = 2\ndef show(): print(n)"]:
        yield Case(script(pools[0], tests[0], above))
    yield Case(lines("import multiprocessing", "n = input()", "print(n)"))


@family
def operators_on_changed_lists():
    """An operator sees what work did to a list, wherever it was made and however it was changed."""
    makers = [
        ("WORDS = [1, 2, 3]", "WORDS", "WORDS"),
        ("from helper import WORDS", "WORDS", "WORDS"),
        ("from helper import *", "WORDS", "WORDS"),
        ("import helper", "helper.WORDS", "helper.WORDS"),
        ("import helper\nfrom helper import WORDS as MINE", "helper.WORDS", "MINE"),
        ("import helper\nH = helper", "H.WORDS", "helper.WORDS"),
        ("import helper\nH = helper", "helper.WORDS", "H.WORDS"),
        ("try: from helper import WORDS\nexcept ImportError: WORDS = ()", "WORDS", "WORDS"),
        ("from helper import WORDS\nMINE = WORDS", "WORDS", "MINE"),
        ("from helper import WORDS\nMINE = WORDS\nBOTH = (MINE, 0)", "BOTH[0]", "WORDS"),
        ("from helper import WORDS\nclass K: words = WORDS", "WORDS", "K.words"),
        ("from helper import WORDS\nclass K: words = WORDS", "K.words", "WORDS"),
    ]
    for maker, changed, seen in makers:
        yield from readings(lines(maker, f"list.clear({changed})"), f"{seen} * 2")

    start = "import helper, random\nfrom helper import GRID, SEEN, WORDS"
    for value in [
        "2 * WORDS",
        "WORDS == []",
        "[] < WORDS < [9]",
        "not WORDS",
        "WORDS or 'none'",
        "1 if WORDS else 2",
        "[1 for _ in 'a' if WORDS]",
        "'%s' % WORDS",
        "[WORDS] == [[]]",
        "SEEN - {1}",
        "SEEN | {9}",
    ]:
        yield from readings(lines(start, "list.clear(WORDS); set.clear(SEEN)"), value)
    yield Case(lines(start, "list.clear(WORDS)", "if WORDS: N = 1\nelse: N = 2", "print(N)"))

    for work in [
        "random.seed(1); random.shuffle(WORDS)",
        "WORDS[0] = 5",
        "del WORDS[0]",
        "helper.mix(WORDS)",
        "helper.mix(items=WORDS or [])",
        "max([WORDS], key=list.pop)",
        "take = WORDS.pop\ntake()",
        "pile = WORDS\npile += [4]",
        "for pile in [WORDS]: pile.pop()",
        "[pile.pop() for pile in [WORDS]]",
        "piles = {}\npiles[1] = WORDS\npiles[1].pop()",
        "eval('WORDS.pop()')",
        "def deal(pile): pile.pop()\ndeal(WORDS)",
        "def deal(pile=WORDS): pile.pop()\ndeal()",
        "def deal(): WORDS.pop()\ndef play(): deal()\nplay()",
        "def deal(module): module.WORDS.pop()\ndeal(helper)",
        "def deal():\n    pile = WORDS\n    pile.pop()\ndeal()",
        "def get(): return WORDS\nget().pop()",
        "get = lambda: WORDS\nget().pop()",
        "class Dealer:\n    def deal(self): WORDS.pop()\nDealer().deal()",
        "from helper import command\n@command\ndef deal(): WORDS.pop()\nhelper.run()",
        "GRID[0].pop()",
        "random.choice(GRID).pop()",
        "rows = GRID * 1\nrows[0].pop()",
    ]:
        yield Case(lines(start, work, "KEPT = WORDS * 2, GRID == [[1]]", "print(KEPT)"))

    # Nor may a definition that changes it overtake a variable that was made from it.
    early = "deck = WORDS * 2\nclass K: first = list.pop(WORDS)"
    yield Case(lines(start, early, "deck.append(4)", "print(deck)"))


@family
def imported_numbers():
    """Work that can't change a value doesn't hold back what's calculated from it."""
    start = "import helper, random\nfrom helper import WIDTH, WORDS"
    for work in [
        "print(WIDTH, helper.WIDTH)",
        "print(f'{WIDTH}', '-' * WIDTH, '{}'.format(WIDTH), str(WIDTH + 1))",
        "for _ in range(WIDTH): random.randint(1, WIDTH)",
        "if WIDTH > 1: helper.copy(WIDTH // 2)",
        "TWICE = WIDTH * 2\nprint(TWICE)",
        "def show(): print(WIDTH)\nshow()",
        "def unused(): helper.copy(WIDTH)\nprint()",
        "helper.mix(WORDS); helper.mix(helper.WORDS); helper.play()",
    ]:
        yield Case(lines(start, work, "class K: x = WIDTH * 2, helper.WIDTH * 2", "print(K.x)"))


@family
def objects_that_outlast_main():
    """Whatever runs after the last line finds each object alive, however its variable was set."""
    look = "def look(path): print(os.path.exists(path))"
    wait = "def wait(path): main_thread().join(); look(path)"
    latecomers = [
        ("import atexit", "atexit.register(look, {})"),
        ("from atexit import register as at_end", "at_end(look, {})"),
        ("def at_end(*call):\n    import atexit\n    atexit.register(*call)", "at_end(look, {})"),
        (lines("from threading import *", wait), "Thread(target=wait, args=[{}]).start()"),
    ]
    settings = [
        "kept = {0}\n{1}",
        "kept: object = {0}\n{1}",
        "kept = None\nkept = {0}\n{1}",
        "print(bool(kept := {0}))\n{1}",
        "for kept in [{0}]: {1}",
        "def start(): {1}\nkept = {0}\nstart()",
        "if __name__ == '__main__':\n    kept = {0}\n    {1}",
    ]
    for (setup, start), setting in itertools.product(latecomers, settings):
        work = setting.format("tempfile.NamedTemporaryFile()", start.format("kept.name"))
        yield Case(lines("import os, tempfile", look, setup, work))

    pet = "def bye(self): print(self.name)\nclass Pet:\n    def __init__(s, name): s.name = name"
    goodbyes = ["    def __del__(self): bye(self)", "    __del__ = bye", "Pet.__del__ = bye"]
    orders = [
        "a = Pet(1)\nb = Pet(2)\nc = Pet(3)",
        "a = Pet(1)\nb = Pet(2)\ndef f():\n    global b",
        "a = Pet(1)\nb = None\nb = Pet(2)",
        "a = Pet(1)\nb = []\nb.append(Pet(2))",
        "b = []\na = Pet(1)\nb.append(Pet(2))",
        "a = Pet(1)\nb = None\ndef f():\n    global b\n    b = Pet(2)\nf()",
        "def f():\n    global a\n    a = Pet(1)\nf()\nb = None\nb = Pet(2)",
    ]
    for goodbye, order in itertools.product(goodbyes, orders):
        yield Case(lines(pet, goodbye, order, "print('end')"))


@family
def unfinished_code():
    """Code that the script never reached isn't reached now, however it would fail."""
    start = "import helper, math, sys\nPRICES = {'tea': 2}\nprint('done')"
    for stop in [
        "sys.exit(0)",
        "import site\nsite.setquit()\nexit()",  # Python is run without these builtins.
        "import site\nsite.setquit()\nquit()",
        "from sys import exit as stop\nstop()",
        "print('bye'); sys.exit()",
    ]:
        yield from readings(lines(start, stop), "PRICES['coffee']")

    start = lines(start, "sys.exit()")
    for value in [
        "1 / 0",
        "-'a'",
        "1 < 'a'",
        "int('a')",
        "f'{1:z}'",
        "'a'.missing",
        "math.missing",
        "helper.MISSING",
        "missing",
        "[*1]",
        "{**1}",
        "{[]: 1}",
        "{PRICES}",
        "[(1, {2: 1 / 0})]",
        "[1 for _ in 1]",
        "lambda x=1 / 0: x",
    ]:
        yield from readings(start, value)

    for statement in [
        "A, B = 1, 2, 3",
        "A, (B, C) = 1, 2",
        "A, *B = ()",
        "A = B\nB = 1",
        "if False: A = 1\nB = A",
        "A: PRICES['coffee'] = 1",
        "A: missing",
        "if PRICES['coffee']: A = 1",
        "try: A = 1 / 0\nexcept KeyError: A = 0",
    ]:
        yield Case(lines(start, statement))

    for definition in [
        "def f(x: PRICES['coffee']): pass",
        "def f() -> Missing: pass",
        "def f(x: list[Missing]): pass",
        "def f(x: int[0]): pass",
        "def f(x: 'K' | None): pass",
        "import typing\ndef f(x: typing.Missing): pass",
        "def f(x=LATER): pass\nLATER = 1",
        "COST = PRICES['coffee']\ndef f(x=COST): pass",
        "class K(Missing): pass",
        "class K(helper.Missing): pass",
        "class K(PRICES['coffee']): pass",
        "class K:\n    a = b\n    b = 1",
        "class K:\n    a = 1\n    class J: b = a",
        "class K:\n    def get(self, x=1 / 0): pass",
        "class K:\n    @missing.setter\n    def get(self): pass",
    ]:
        yield Case(lines(start, definition), True)

    # Nothing here can fail, so there's no reason to refuse it.
    for definition in [
        "LOW, HIGH = -1, (2.5, {'a': [None]})\ndef f(x=LOW, y=-1): return PRICES['coffee']",
        "def f(x: int | None, y: dict[str, list[int]]) -> 'K': pass",
        "import typing\nfrom typing import List\ndef f(x: typing.Optional[List[int]]): pass",
        "class A: pass\nclass B(A):\n    a = 1\n    b = a\n    @staticmethod\n    def f(): pass",
        "import enum\nclass Color(enum.Enum): RED = 1",
        "import dataclasses\n@dataclasses.dataclass\nclass K: size: int = 0",
    ]:
        yield Case(lines(start, definition))
    yield Case(lines("from __future__ import annotations", start, "def f(x: Later[0]): pass"))


@family
def pickled_classes():
    """A script saves the same bytes, however its class was made and came by its variable."""
    save = "with open('saved', 'wb') as file: pickle.dump(list(map(Kind, [1])), file)"
    named = "collections.namedtuple('Kind', ['a'])"
    for start, maker in [
        ("import collections", named),
        ("import collections", "collections.namedtuple('Kind', 'a' + input())"),
        ("from collections import namedtuple as make", "make(typename='Kind', field_names=['a'])"),
        ("from collections import *", "namedtuple('Kind', 'a')"),
        ("import collections\nmake = collections.namedtuple", "make('Kind', 'a')"),
        ("import typing", "typing.NamedTuple('Kind', [('a', int)])"),
        ("from enum import Enum", "Enum('Kind', ['A'])"),
        ("from enum import *", "IntFlag('Kind', names=['A'])"),
        ("import enum", "enum.unique(enum.Flag('Kind', ['A']))"),
        ("import enum\nclass Base(enum.Enum): pass", "Base('Kind', ['A'])"),
        ("", "type('Kind', (int,), {})"),
        ("", "type(*['Kind', (int,), {}])"),
        ("class Meta(type): pass", "Meta('Kind', (int,), {})"),
        (
            "from dataclasses import make_dataclass",
            "make_dataclass('Kind', ['a'], namespace={'__module__': __name__})",
        ),
        (f"import collections\ndef make(): return {named}", "make()"),
        (f"import collections\nmake = lambda: {named}", "make()"),
        (f"import collections\nclass K:\n    def make(self): return {named}", "K().make()"),
        (
            "def make(name):\n    from collections import namedtuple\n"
            "    made = namedtuple(name, 'a')\n    return made\ndef get(): return make('Kind')",
            "get()",
        ),
    ]:
        yield Case(lines("import pickle", start, f"Kind = {maker}", save))

    for setting in [
        "Kind: type = {}",
        "Other = Kind = {}",
        "size, Kind = 1, {}",
        "Kind, = [{} for _ in 'a']",
        "print(Kind := {})",
        "Kind = {} if input() else None",
        "Kind = None\nKind = Kind or {}",
        "Kind = {}\nKind.__new__.__defaults__ = (0,)",
        "if input(): Kind = {}",
        "with open(__file__): Kind = {}",
        "for Kind in [{}]: pass",
        "if __name__ == '__main__': Kind = {}",
        "made = {}\nprint(id(made) > 0)\nKind = made",
        "kinds = dict()\nkinds[1] = {}\nKind = kinds[1]",
        "kinds = []\nkinds.append({})\nKind = kinds[0]",
    ]:
        yield Case(lines("import collections, pickle", setting.format(named), save))

    # A worker finds the class by its name too, so it needs the one that the script ended up with.
    start = "import collections, helper, multiprocessing"
    work = "helper.start_afresh(); print(multiprocessing.Pool(1).map(Kind, [1]))"
    work = under("if __name__ == '__main__'", work)
    yield Case(lines(start, f"Kind = {named}", work))
    first = "Kind = collections.namedtuple('Kind', ['a', 'b'], defaults=[0])"
    yield Case(lines(start, first, f"Kind = {named}", work), True, must_name="line 3: each worker")


@family
def measured_calculations():
    """A calculation still takes time and memory between the two readings that were around it."""
    # It takes about 10 ms, and the rest of what's between the readings about a microsecond.
    slow = "sum(n * n for n in range(200_000))"

    def script(setup, reading, middle=f"total = {slow}", below=""):
        report = f"print({reading} - start > 0.001)"
        return lines(setup, f"start = {reading}", middle, report, below)

    for clock in "time perf_counter monotonic process_time thread_time".split():
        yield Case(script("import time", f"time.{clock}()"))
        yield Case(script(f"from time import {clock}_ns as ns", "ns() / 1e9"))

    now = "import time\ndef now(): return time.time()"
    watch = "import time\nclass Watch:\n    def {}(self): return time.time()"
    wrap = "def timed(f):\n    def inner(): return time.time() + f()\n    return inner"
    for setup, reading in [
        ("import time", "time.clock_gettime(time.CLOCK_MONOTONIC)"),
        ("from time import *", "time()"),
        ("import timeit", "timeit.default_timer()"),
        ("import datetime", "datetime.datetime.now().timestamp()"),
        ("from datetime import datetime\nDay = datetime", "Day.today().timestamp()"),
        ("import time\nclock = time.time", "clock()"),
        ("try: from time import clock as t\nexcept ImportError: from time import time as t", "t()"),
        ("import time\nnow = lambda: time.time()", "now()"),
        ("import functools, time\nnow = functools.partial(time.time)", "now()"),
        ("def now():\n    from time import time\n    return time()", "now()"),
        ("import time\ndef now(clock=time.time): return clock()", "now()"),
        (f"def lap(): return now()\n{now}", "lap()"),
        (f"{now}\nCLOCKS = [now]", "CLOCKS[0]()"),
        (f"{now}\ndef read(clock): return clock()", "read(now)"),
        (f"{now}\ndef get(): return now\nclock = get()", "clock()"),
        (f"{now}\ndef laps():\n    while True: yield now()\nlap = laps()", "next(lap)"),
        (f"import time\n{wrap}\n@timed\ndef zero(): return 0", "zero()"),
        (watch.format("read") + "\nwatch = Watch()", "watch.read()"),
        (watch.format("__call__") + "\nwatch = Watch()", "watch()"),
        (watch.format("__float__") + "\nclass Mine(Watch): pass\nwatch = Mine()", "float(watch)"),
        ("import time\nclass Stamp:\n    def __init__(s): s.at = time.time()", "Stamp().at"),
        (
            "import time\nALL = []\ndef add(f): ALL.append(f)\n@add\ndef now(): return time.time()",
            "ALL[0]()",
        ),
    ]:
        yield Case(script(setup, reading))

    # Nothing but a definition that needs it may take it to the top level.
    total = f"total = {slow}"
    for middle, below in [
        (f"total: int = {slow}", ""),
        (f"if True: {total}", ""),
        (f"import math; {total}", ""),
        (total, "TWICE = total * 2\nSAME = total"),
        (total, "def show(): print(total)\nshow()"),
        (total, "class K:\n    def show(self): print(total)"),
        (total, "def reset():\n    global total\n    total = 0"),
        (total, "best = total\ndef reset():\n    global best\n    best = 0"),
        (total, "import threading"),
        (f"N = 1\ntotal = N * {slow}", "def half(x=N / 2): pass\nassert N"),
        (f"SIDE = 4 * 5\ntotal = SIDE * {slow}", "def area(side=SIDE): pass"),
    ]:
        yield Case(script("import time", "time.time()", middle, below))

    kept = lines("from time import time", "START = time()", total, "END = time()")
    for keep in [("START",), ("START", "END"), ("START", "total", "END")]:
        yield Case(lines(kept, "print(END - START > 0.001)"), keep=keep)

    for start, report in [
        ("import tracemalloc\ntracemalloc.start()", "tracemalloc.get_traced_memory()[0]"),
        ("from tracemalloc import *\nstart()", "sum(t.size for t in take_snapshot().traces)"),
    ]:
        yield Case(lines(start, "DATA = [0] * 500_000", f"print({report} // 1_000_000)"))


@family
def configured_loggers():
    """A script logs what it did before, wherever it configures logging and fetches a logger."""
    ini = "[loggers]\nkeys=root\n[handlers]\nkeys=file\n[formatters]\nkeys=\n[logger_root]\n"
    ini += "handlers=file\n[handler_file]\nclass=FileHandler\nargs=['app.log']"
    start = lines(
        "import logging, logging.config",
        "FILE = {'class': 'logging.FileHandler', 'filename': 'app.log'}",
        "PLAN = {'version': 1, 'handlers': {'file': FILE}, 'root': {'handlers': ['file']}}",
        f"INI = {ini!r}",
    )
    configure, fetch = "logging.config.dictConfig(PLAN)", "logging.getLogger('shop')"
    for work in [
        configure,
        "import io\nlogging.config.fileConfig(io.StringIO(INI))",
        "from logging import config\nconfig.dictConfig(PLAN)",
        "from logging.config import dictConfig as load\nload(PLAN)",
        "from logging.config import *\ndictConfig(PLAN)",
        "settings = logging.config\nsettings.dictConfig(PLAN)",
        "load = logging.config.dictConfig\nload(PLAN)",
        f"if input(): {configure}",
        f"def load(): {configure}\ndef begin(): load()\nbegin()",
        "def load():\n    from logging.config import dictConfig\n    dictConfig(PLAN)\nload()",
        f"load = lambda: {configure}\nload()",
        f"class App:\n    def load(self): {configure}\nApp().load()",
        f"import helper\n@helper.command\ndef load(): {configure}\nhelper.run()",
        f"def load(): {configure}\neval('load()')",
    ]:
        yield Case(lines(start, work, f"log = {fetch}", "log.error('failed')"))

    for fetching, log, may_refuse in [
        ("from logging import getLogger as get\nlog = get('shop')", "log", False),
        ("LOGS = [logging.getLogger(name) for name in 'ab']", "LOGS[0]", False),
        (f"import math; log = {fetch}", "log", False),
        (f"log = {fetch}\nclass K:\n    def get(self): return log", "K().get()", False),
        (f"log = {fetch}\nimport threading", "log", False),
        (f"class K: log = {fetch}", "K.log", True),
        (f"def get(log={fetch}): return log", "get()", True),
        (f"log = {fetch}\ndef get(log=log): return log", "get()", True),
    ]:
        # One that's fetched too early is turned off, and so is one that's meant to be.
        yield Case(lines(start, configure, fetching, f"{log}.error('failed')"), may_refuse)
        yield Case(lines(start, fetching, configure, f"{log}.error('failed')"))


@family
def own_names():
    """Running a script does its work and importing it doesn't, whatever it does to `__name__`."""
    settings = [
        "__name__ = {}",
        "__name__: str = {}",
        "title = __name__ = {}",
        "size, __name__ = 1, {}",
        "if True: __name__ = {}",
        "(__name__ := {})",
        "for __name__ in [{}]: pass",
        "with contextlib.nullcontext({}) as __name__: pass",
        "def rename():\n    global __name__; __name__ = {}\nrename()",
        "class K:\n    global __name__; __name__ = {}",
    ]
    works = [
        "print(__name__)",
        "main()",
        "if __name__ == '__main__': main()",
        "if __name__ == '__main__': main(); main()",
    ]
    start = "import contextlib\ndef main(): print(__name__)"
    for setting, value in itertools.product(settings, ["'Game'", "'__main__'"]):
        line = f"line {3 + ('global' in setting)}: "
        for work in works if setting == settings[0] else works[:1]:
            yield Case(lines(start, setting.format(value), work), True, must_name=line)
    for setting in ["from helper import __name__", "del __name__", "def __name__(): pass"]:
        yield Case(lines(start, setting, "print(1)"), True, must_name="line 3: ")

    # None of these is the script's own.
    for other in [
        "main.__name__ = 'Game'",
        "class K: __name__ = 'Game'",
        "def f(): __name__ = 'Game'\nf()",
        "NAMES = [__name__ for __name__ in 'ab']",
        "__name__: str",
    ]:
        yield Case(lines(start, other, "main()"))


@family
def imports_of_itself():
    """A script that runs its work again by importing itself still does, or that line is named."""
    forms = [
        "import script",
        "import math, script as again",
        "from script import answer",
        "importlib.import_module('script')",
        "__import__('script')",
    ]
    places = [
        "if answer == '1': {}",
        "try: {}\nexcept ImportError: pass",
        "def replay(): {}\nif answer == '1': replay()",
        "class Game:\n    def replay(self): {}\nif answer == '1': Game().replay()",
    ]
    start = "import importlib\nprint('Round')\nanswer = input()"
    for form, place in itertools.product(forms, places):
        line = f"line {4 + place.startswith('class')}: "
        yield Case(lines(start, place.format(form)), True, must_name=line)
    yield Case(lines("from script import *", start), True, must_name="line 1: ")

    # These only look like it.
    for other in ["import scripts", "import a.script", "from a import script"]:
        yield Case(lines(start, f"def unused(): {other}"))
    yield Case(lines(start, "import math as script"))


@family
def several_rules_at_once():
    """The tests of main have the exact text that's written for each of these."""
    pay = "def pay(hours=8): return hours * rate"
    total = "def total(*days): return sum(pay(d) for d in days)"
    yield Case(lines("rate = int(input('Rate? '))", pay, total, "print(pay(), total(1, 2))"))

    own_main = "def main(): print('Hello', name)"
    yield Case(lines(own_main, "name = input('Name? ')", "import banner", "main()"))

    test = "if __name__ == '__main__'"
    start = "import multiprocessing, time\ndef scale(n): return n * SIZE\nnames = ['Ann']"
    report = "print(pool.map(scale, [1]), names, time.time() >= start)"
    work = lines("names.append('Bo')", under("with multiprocessing.Pool(1) as pool", report))
    timed = lines(start, under(test, "start = time.time()"), "SIZE = 4 * 5", under(test, work))
    yield Case(timed, keep=("names",))

    start = "from time import *\nfrom sizes import WIDTH\nsleep(WIDTH)\nEDGE = WIDTH * 2"
    report = "print(perf_counter() >= start, EDGE, AREA)"
    yield Case(lines(start, "start = perf_counter()", "AREA = WIDTH * WIDTH", report))

    start = "import logging\nfrom logging.config import *\nearly = logging.getLogger('early')"
    late = "dictConfig({'version': 1})\nlate = logging.getLogger('late')"
    yield Case(lines(start, late, "print(early.disabled, late.disabled)"))
