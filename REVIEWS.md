# Reviews

## 2027-01-09, at 252d499

### What I tried
- About 110 small scripts, half with `--keep`, each run before and after and then imported. They had aliases, special methods, iterators, enums, loggers and early exits. Nine also had `--tests`.
- 2,500 random f-strings with calls that need a new argument, seven encodings, odd line breaks and indentation, and organizing an output again.
- 234 files of Python's library with `--keep` and `--tests`, looking only for a panic or a test file that doesn't compile.
- Symbolic and hard links among SCRIPT, OUTPUT and FILE, folders, a pipe, and odd option values.
- Twelve large scripts, such as 20,000 statements, a list of 100,000 words and 500 kept names. None took over 7 s.

Only the first group found anything.

### Bugs
In each, the command exits with 0 and gives no warning. README.md lists none under "Not covered". Python was 3.11.7.

**1. A script that configures logging loses its log messages.** No options:

    import logging.config
    logging.config.dictConfig({
        "version": 1,
        "handlers": {"file": {"class": "logging.FileHandler", "filename": "app.log"}},
        "root": {"handlers": ["file"]},
    })
    logger = logging.getLogger(__name__)
    logger.error("Payment failed")

- Right: app.log has `Payment failed`, as it does after the original (NOTES.md, rule 1).
- Seen: the organized script exits with 0 and app.log is empty. Line 7 stays at the top level, so it runs before the configuration, which disables loggers that already exist. `logging.config.fileConfig("log.ini")` does the same.

**2. A value that's read from an enum's member misses the work that changed it.** No options, and any answer:

    from enum import Enum
    class Team(Enum):
        RED = ["Ann"]
    for team in Team:
        team.value.append(input("Who? "))
    size = len(Team.RED.value)
    print(size)

- Right: it prints 2, as the original does (rule 1).
- Seen: it prints 1, since line 6 stays at the top level.
- The same happens after `random.shuffle(Level.EASY.value)`, and after a function changes a member's dict through its parameter.
- With `for c in C: c.hits = 2` and then `n = C.R.hits`, the organized file raises `AttributeError`, even on import. So it does if a member's method sets `self.hits`, or if a function sets an attribute of a `namedtuple` class that it's passed.

**3. A constant can run a kept object's code early, and on import.** With `--keep ACCOUNT`, and the answer 5:

    class Account:
        @property
        def total(self):
            return 100 + bonus
    ACCOUNT = Account()
    bonus = 0
    bonus = int(input("Bonus? "))
    LABEL = "Total: {0.total}".format(ACCOUNT)
    print(LABEL)

- Right: it prints `Total: 105`. NOTES.md says that using a kept value is work if that may run the script's own code.
- Seen: it prints `Total: 100`, since line 8 stays. Without line 6, running or importing it raises `NameError`.
- Likewise with `--keep D`, for the lines `from collections import *`, `D = defaultdict(lambda: input("n?"))`, `print("hi")` and `X = D["a"]`. The question comes before `hi`, and importing asks it (rules 1 and 2).

**4. A constant uses up a kept iterator on import.** With `--keep ROWS`:

    import csv, sys
    ROWS = csv.reader(sys.stdin)
    DATA = list(ROWS)
    print(DATA)

- Right: line 3 waits for `main()`. NOTES.md says that using a kept value is work if it may use up an iterator (and see rule 2).
- Seen: line 3 stays, and only line 2 is explained. `import` waits for the keyboard until the input ends, and leaves `ROWS` empty.
- `list(...)` also stays for a kept `Path("w.txt").open()` or `re.finditer(...)`, though it waits for a kept `open("w.txt")`.

### For the owner to decide
README.md or NOTES.md names each of these gaps. I saw each one do harm, with no warning from the command.
- **Another module changes its own list.** `cards.shuffle()` and then `DECK = cards.CARDS * 2` gives an unshuffled deck.
- **A `ThreadPoolExecutor` outlives `main()`.** A job that's still running finds the script's `TemporaryDirectory` already deleted.
- **Another module starts the workers, or calls a function by its name.** Spawned workers fail for want of a variable that `main()` sets. A library that calls the script's `draw()` gets `TypeError` for its new parameter. `mock.patch("__main__.rate", 9)` gets `AttributeError`.
- **Something that fails now fails first.** Below a test of `sys.version_info` that prints "Needs 3.12" and exits, `from itertools import batched` now gives a traceback in place of that message. `x = 1 / 0` below `raise SystemExit` now stops the script before it saves its file.
- **Work changes Python itself.** After `sys.set_int_max_str_digits(0)`, `digits = len(str(2 ** 20000))` stays and raises `ValueError`. A replaced builtin is missed too.
- **A student's module has a standard name.** An `import calendar` of their own calendar.py overtakes earlier work, and what it prints on import isn't explained.
- **A kept call stores an object through a parameter.** With `B = put(BAGS)` kept, `N = len(BAGS[0])` runs the object's `__len__` on import.
- **`--tests` says "ready" too soon,** for a function that reads `sys.stdin`, or that's passed an object whose method needs a variable.
- **Smaller ones.** A bare string can become `__doc__`, and `__n` in a class no longer finds `_Class__n`.

### What's called proved
README.md said it was proved that a script which would be copied is only refused for a name that can't be kept. The claim on `plan.make` joins that to the general case with `or`, so it would also let a script with no work be refused for using `globals()`. The program does copy such a script. README.md now calls this only tested.

## 2027-01-09, at 76b7ed1

The code is the same as in the review above, so its four bugs are still open. That one looked mostly at constants and `--keep`. This one looks at what moves into `main()`, at new parameters, at what a definition does as it's defined, and at the starter tests.

### What I tried
- About 90 small scripts, each run before and after and then imported. They had pickling, timing, self-imports, `import *`, class bodies, defaults and code that's run from text.
- 24,000 random scripts that reuse six names across functions, lambdas, generators, comprehensions, classes, `match`, `try` and `del`. About 7,900 ran to their end, were accepted and were compared. One showed bug 5. Seven more differed only because the original called a function before it was defined, which README.md allows for.
- 40 scripts with `--tests`, most with their tests filled in and run. They had dataclasses, abstract classes, threads, exits, and neighboring files with standard names. There's no pytest here, so I only used unittest.
- 13 large scripts, with and without `--tests`, such as 900 `elif`s, one variable set 5,000 times and 600 functions that call each other. None took over 10 s.

### Bugs
In each, the command exits with 0 and gives no warning. Only the very last needs an option. README.md lists none under "Not covered". Python was 3.11.7.

**1. A script that pickles a `namedtuple` crashes, and empties its save file.**

    import pickle
    from collections import namedtuple
    Score = namedtuple("Score", ["name", "points"])
    scores = list(map(Score, ["Ann", "Bob"], [3, 5]))
    with open("scores.dat", "wb") as file:
        pickle.dump(scores, file)

- Right: it saves the scores, as the original does (NOTES.md, rule 1).
- Seen: `Score` becomes a local variable of `main()`. The script raises `PicklingError`, and the scores.dat that was there is left with 0 bytes.
- It also fails after `Score.__new__.__defaults__ = (0,)`, with fields that come from input, with `Enum("Color", ["RED", "BLUE"])` passed to `map`, with `type("Pet", (), {})`, and with `Pool.starmap(Score, ...)`.

**2. A script that times a calculation reports that it took no time.**

    import time
    start = time.time()
    total = sum(n * n for n in range(20_000_000))
    print(f"{time.time() - start:.1f} seconds")

- Right: about `2.1 seconds`, as the original prints (rule 1).
- Seen: `0.0 seconds`. Line 3 stays at the top level, so it runs before the clock is read, and on import.
- The usual exercise of timing a loop against a comprehension gives `comprehension 0.00`. Between `tracemalloc.start()` and `get_traced_memory()`, a list of 4 MB measures 0.

**3. A definition overtakes work that it depends on, by way of another module.**

    import sys
    from contextlib import ExitStack, redirect_stdout
    stack = ExitStack()
    stack.enter_context(redirect_stdout(open("log.txt", "w")))
    def say(text, out=sys.stdout):
        print(text, file=out)
    say("hi")

- Right: line 5 is refused (SPEC.md, and rule 5), as it is after a plain `sys.stdout = open(...)`. The original writes `hi` to log.txt.
- Seen: `hi` goes to the screen. The default also misses `colorama.init(strip=True)`, and a function that has its own `import sys` and sets `sys.stdout`.
- After `sys.stdout.reconfigure(encoding="ascii")`, a class with `CROSS = "✗" if sys.stdout.encoding == "utf-8" else "X"` picks the wrong one, and printing it raises `UnicodeEncodeError`. Outside a class, that line rightly waits. The default `level=logging.root.level` misses `logging.basicConfig(level=logging.INFO)`.
- A base class does it too. Let `Item` in shop.py have an `__init_subclass__` that adds to `Item.kinds`. Then `from shop import Item`, `Item.kinds.clear()`, `class Sword(Item): pass` and `print(Item.kinds)` give `[]` in place of `['Sword']`. If the hook prints, it prints out of turn and on import, and the class isn't explained (rule 2).

**4. A script that imports itself by its own name isn't refused.** As game.py, organized to out/game.py, with the answers `y` and `n`:

    print("Round")
    if input("Again? ") == "y":
        import game

- Right: it's refused, as NOTES.md says of a script that "imports itself". The original plays two rounds.
- Seen: it plays one round and ends. With `import game` at the top, reading `game.score` raises `AttributeError`.

**5. A class that needs a variable isn't refused if one of its comprehensions uses the same name.**

    name = input("Team? ")
    class Team:
        initials = [name[0] for name in ("Ann", "Bob")]
        name = name
    print(Team.name)

- Right: line 2 is refused (SPEC.md, and rule 5), as it is if the comprehension uses `n`.
- Seen: running or importing the output raises `NameError`. If `name` starts as `"none"` and a function asks for it with `global`, the script prints `none` in place of the answer.

**6. A script that sets `__name__` does nothing at all once it's organized.**

    __name__ = "Guessing game"
    __author__ = "Ann"
    print("Welcome to", __name__)

- Right: it prints its welcome (rule 1), or is refused.
- Seen: it prints nothing, and exits with 0. With `__name__ = "__main__"` instead, importing the output does all the work (rule 2).

**7. A function that the script calls from text is given a parameter that the text doesn't pass.**

    import timeit
    def total():
        return sum(data)
    data = list(range(int(input("How many? "))))
    print(timeit.timeit("total()", f"from {__name__} import total", number=1))

- Right: it prints a time. NOTES.md says that "text that imports `__main__` and the like" makes every variable shared.
- Seen: `TypeError`, for want of `data`. So it is with `cProfile.Profile().run("total()")`. Passing doctests fail under `doctest.DocTestSuite()`, or under `testmod()` after `from doctest import *`.

**8. A new argument is passed to another module's function, if `import *` has replaced the script's own.** With the answer 3:

    def log(text):
        print(n, text)
    from math import *
    n = int(input())
    print(log(9))

- Right: it prints `2.1972245773362196`, as the original does (rule 1).
- Seen: it prints `2.0`, since the call becomes `log(9, n)`. With `factorial` for `log`, it raises `TypeError`.

**9. Smaller ones.**
- `import tempfile`, `tempfile.gettempdir()`, `from tempfile import tempdir` and `print(tempdir)` give `None` in place of the folder (rule 1). `from time import tzname` misses an earlier `time.tzset()` in the same way.
- Under the `__name__` test, a function that reads a variable of the script's now finds it in its own `locals()`, so `dict(**locals())` has an extra key (rule 1).
- `Num = int if input() else float`, then a dataclass with `x: "Num"`, then `typing.get_type_hints` on that class raises `NameError` (rule 1).
- `print(eval("secret"))` in a `try` that catches `NameError` prints 42, though `secret = 42` comes later. NOTES.md says that a name isn't set before such work.
- With `--tests`, take an `ABC` whose only abstract member is a property with a plain `@size.setter`. Its test raises `TypeError`, though NOTES.md says that a test makes an object even of an abstract class.

### For the owner to decide
README.md or NOTES.md names or implies each of these gaps, and the review above doesn't list them. I saw each one do harm, with no warning from the command.
- **A curses script doesn't start.** Another module's names with capitals are trusted to be constant, but `curses.LINES` only exists after `initscr()`. So `HEIGHT = curses.LINES` stays, and running or importing the output raises `AttributeError`.
- **Two files that import each other.** If level.py has `from game import player` in a function, it now gets `ImportError`.
- **Examples in docstrings aren't given the new arguments.** `python3 -m doctest game.py` passed before, and fails afterward.
- **`--tests` may ask for a variable that breaks the test.** If the script later sets `input = name`, a function that asks is told to "set input first". Giving it a string raises `TypeError`, and leaving the blank fails too.
