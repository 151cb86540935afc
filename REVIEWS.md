# Reviews

## 2027-01-09, at 252d499

### What I tried
- About 110 small scripts, half with `--keep`, each run before and after and then imported. They had aliases, special methods, iterators, enums, loggers and early exits. Nine also had `--tests`.
- 2,500 random f-strings with calls that need a new argument, seven encodings, odd line breaks and indentation, and organizing an output again.
- 234 files of Python's library with `--keep` and `--tests`, looking only for a panic or a test file that doesn't compile.
- Symbolic and hard links among SCRIPT, OUTPUT and FILE, folders, a pipe, and odd option values.
- Twelve large scripts, such as 20,000 statements, a list of 100,000 words and 500 kept names. None took over 7 s.

Only the first group found anything.

### Bugs
In each, the command exits with 0 and gives no warning. README.md lists none under "Not covered". Python was 3.11.7.

**1. A script that configures logging loses its log messages.** No options:

    import logging.config
    logging.config.dictConfig({
        "version": 1,
        "handlers": {"file": {"class": "logging.FileHandler", "filename": "app.log"}},
        "root": {"handlers": ["file"]},
    })
    logger = logging.getLogger(__name__)
    logger.error("Payment failed")

- Right: app.log has `Payment failed`, as it does after the original (NOTES.md, rule 1).
- Seen: the organized script exits with 0 and app.log is empty. Line 7 stays at the top level, so it runs before the configuration, which disables loggers that already exist. `logging.config.fileConfig("log.ini")` does the same.

**2. A value that's read from an enum's member misses the work that changed it.** No options, and any answer:

    from enum import Enum
    class Team(Enum):
        RED = ["Ann"]
    for team in Team:
        team.value.append(input("Who? "))
    size = len(Team.RED.value)
    print(size)

- Right: it prints 2, as the original does (rule 1).
- Seen: it prints 1, since line 6 stays at the top level.
- The same happens after `random.shuffle(Level.EASY.value)`, and after a function changes a member's dict through its parameter.
- With `for c in C: c.hits = 2` and then `n = C.R.hits`, the organized file raises `AttributeError`, even on import. So it does if a member's method sets `self.hits`, or if a function sets an attribute of a `namedtuple` class that it's passed.

**3. A constant can run a kept object's code early, and on import.** With `--keep ACCOUNT`, and the answer 5:

    class Account:
        @property
        def total(self):
            return 100 + bonus
    ACCOUNT = Account()
    bonus = 0
    bonus = int(input("Bonus? "))
    LABEL = "Total: {0.total}".format(ACCOUNT)
    print(LABEL)

- Right: it prints `Total: 105`. NOTES.md says that using a kept value is work if that may run the script's own code.
- Seen: it prints `Total: 100`, since line 8 stays. Without line 6, running or importing it raises `NameError`.
- Likewise with `--keep D`, for the lines `from collections import *`, `D = defaultdict(lambda: input("n?"))`, `print("hi")` and `X = D["a"]`. The question comes before `hi`, and importing asks it (rules 1 and 2).

**4. A constant uses up a kept iterator on import.** With `--keep ROWS`:

    import csv, sys
    ROWS = csv.reader(sys.stdin)
    DATA = list(ROWS)
    print(DATA)

- Right: line 3 waits for `main()`. NOTES.md says that using a kept value is work if it may use up an iterator (and see rule 2).
- Seen: line 3 stays, and only line 2 is explained. `import` waits for the keyboard until the input ends, and leaves `ROWS` empty.
- `list(...)` also stays for a kept `Path("w.txt").open()` or `re.finditer(...)`, though it waits for a kept `open("w.txt")`.

### For the owner to decide
README.md or NOTES.md names each of these gaps. I saw each one do harm, with no warning from the command.
- **Another module changes its own list.** `cards.shuffle()` and then `DECK = cards.CARDS * 2` gives an unshuffled deck.
- **A `ThreadPoolExecutor` outlives `main()`.** A job that's still running finds the script's `TemporaryDirectory` already deleted.
- **Another module starts the workers, or calls a function by its name.** Spawned workers fail for want of a variable that `main()` sets. A library that calls the script's `draw()` gets `TypeError` for its new parameter. `mock.patch("__main__.rate", 9)` gets `AttributeError`.
- **Something that fails now fails first.** Below a test of `sys.version_info` that prints "Needs 3.12" and exits, `from itertools import batched` now gives a traceback in place of that message. `x = 1 / 0` below `raise SystemExit` now stops the script before it saves its file.
- **Work changes Python itself.** After `sys.set_int_max_str_digits(0)`, `digits = len(str(2 ** 20000))` stays and raises `ValueError`. A replaced builtin is missed too.
- **A student's module has a standard name.** An `import calendar` of their own calendar.py overtakes earlier work, and what it prints on import isn't explained.
- **A kept call stores an object through a parameter.** With `B = put(BAGS)` kept, `N = len(BAGS[0])` runs the object's `__len__` on import.
- **`--tests` says "ready" too soon,** for a function that reads `sys.stdin`, or that's passed an object whose method needs a variable.
- **Smaller ones.** A bare string can become `__doc__`, and `__n` in a class no longer finds `_Class__n`.

### What's called proved
README.md said it was proved that a script which would be copied is only refused for a name that can't be kept. The claim on `plan.make` joins that to the general case with `or`, so it would also let a script with no work be refused for using `globals()`. The program does copy such a script. README.md now calls this only tested.
