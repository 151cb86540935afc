# Notes

## Open questions
None.

## Rules that must always hold
1. Running the organized file does what my script did: statements with effects keep their order, and every function sees the values that it saw before.
2. Importing the organized file starts none of my work, unless I was told what had to stay.
3. None of my statements is lost or repeated, and every comment stays with its statement.
4. A variable that a function reassigns remains shared.
5. If a definition depends on work that has to wait, I'm told, and nothing is written.
6. My script is never changed or run, and an existing test file is never changed.
7. Once I've set what `--tests` lists, a function or class never raises `NameError` for one of my script's variables, apart from the limits in README.md.
8. Whenever the command exits with 1 or 2, neither file is created or replaced, and standard output is empty, unless the disk itself fails as README.md describes.
9. Whenever the file is written, a kept variable has its value after an import, and is nobody's new parameter.

## Other rules

### What stays and what waits
- A constant is set by one statement, from literals, other constants and a few calls that are known to have no effect, and is never visibly changed. A list or dict that's passed to a function that may change it is a variable, unless its name is in capitals.
- A variable's first value stays at the top level if the variable is shared or a definition needs it, provided that it doesn't depend on work. In a script that defines `__del__`, being shared doesn't take it past work that sets a variable, unless it's only ever given literals or added to, since Python may free objects in the order that their variables were first set.
- An import that may have effects keeps its turn, inside `main()` if it comes after work. One from the standard library is taken to have none, unless only some systems have the module, as with `msvcrt`, or it takes a name that the script itself assigns, as after `sys.stdout = log`. Any other may have some. In a `try` that only imports, the `except` is part of the import, and the `else` and `finally` are like any other code.
- A definition with an effect, such as an unknown decorator, stays and is explained if it comes before all work, and is otherwise refused. Work is taken to run any function that such a decorator was given. `global` in a class's body counts as an effect, and so does using a `defaultdict`, or an object whose special methods or properties could run the script's own code. Just holding one, as in `color=Color.RED`, doesn't.
- A value that's read from a class, a function or a logger waits for earlier work that may have set its attributes.
- Another module's attribute is only constant if its own name begins with a capital. A default or a class's body may also read any of the standard library's, apart from `os.environ`, `sys.argv`, `sys.path` and `sys.stdin`, and only waits for work that visibly changes it. A value that looks inside one, as `WORDS[0]` or `len(WORDS)` does, waits for any earlier work.
- A value that's made from an imported one by any operator or condition waits for earlier work that may change the imported one. That's work which changes it visibly, calls its method, stores it, loops over it or passes it on, even under another name or inside a function. Passing it to a function of Python's that's known only to read it, such as `print`, `len`, `range` or `turtle.setup`, doesn't count, but handing `WIDTH` to my own function or to pygame holds back `WIDTH * 2`.
- A calculation waits for earlier work that may end the script because of the values that it uses. Below a top-level statement that's just a call of `exit`, `quit` or `sys.exit`, every calculation or lookup waits. Reading a module's attribute is a lookup, and so is reading a name that may not be set. Literals such as `-1`, names that are certain to be set, and Python's usual types and decorators, such as `list[int]` or `enum.Enum`, aren't.
- A name isn't set before earlier work that may catch the `NameError` from reading it.
- Fetching a logger waits for earlier work that may call `logging.config.dictConfig` or `fileConfig`, even through my own functions, since those turn off the loggers that exist. It doesn't wait for `basicConfig`.

### Timing
- A calculation waits if it lies between two statements that may read a clock or trace memory, even through my own functions. Literals such as `LIVES = 3` aren't calculations, and nor are plain imports. These count:
  - `time.time`, `perf_counter`, `monotonic`, `process_time`, `thread_time` and `clock_gettime`, and their `_ns` forms
  - `time.ctime`, `asctime`, `localtime`, `gmtime` and `strftime`, if they aren't given a time
  - `datetime.now`, `utcnow` and `today`, of the class `datetime.datetime`
  - `timeit.default_timer`, `os.times` and `resource.getrusage`
  - `tracemalloc.start`, `stop`, `get_traced_memory`, `take_snapshot`, `reset_peak` and `clear_traces`
- Whatever depends on a timed calculation waits with it, even a shared variable's first value. Timing refuses nothing. So the calculation stays if I keep it, or if a definition or something that I keep depends on it, and the rule is dropped for a script whose worker processes would miss a value. A reading that stays, as a kept one does, depends on the calculations that it times.

### Variables
- A variable remains shared wherever passing it is seen to change what happens, as when a method, a decorated function or a callback reads it, or a function declares it `global`. The explanation gives the reason for each.
- `eval`, `doctest.testmod`, `unittest.main`, `pgzrun.go`, the `run` of `cProfile`, `profile` or `pdb`, and a string that spells out an import of `__main__` make every variable shared. Other ways to run text don't, and nor do those functions if they come from an `import *`.
- A variable that's set to a class that a call makes, as `namedtuple`, `Enum` and `type` do, isn't made local to `main()`, even if my own function makes the class. A second name for such a class is only shared if it may be the name that the class was given.
- Holding such a class, or having to last until Python exits, is only given as the reason for a variable that has no other. Having to last is explained by the first line that imports `threading` or `atexit`, or defines `__del__`.

### Refusals
- A definition is refused if any rule above would make it wait, or make something wait that it needs as it's defined. It's enough that it might depend on work, so `color = COLORS["red"]` in a class is refused after any work if `COLORS` is imported. An `import *` after work is refused too.
- A `def` or `class` inside work, such as a loop or an `if` that asks for input, is refused, since it couldn't be imported afterward. One under the script's own `__name__` test never could be, so it just moves along.
- A script with work to move is refused if it uses `exec`, `globals`, `sys.modules`, `__annotations__` or a frame's variables, if it imports `__main__`, or if it calls `locals()`, `vars()` or `dir()` at its top level. So it is for a variable's annotation that has an effect, as in `name: input()`, since Python wouldn't run that inside `main()`.
- A script counts as importing itself if it imports its file's name, less `.py` or `.pyw`, even inside a function. That goes by the name alone, so time.py is refused for `import time`. `from . import game` and `import_module("game")` count too, and `import tools.game` doesn't. A lone call under the `__name__` test isn't work to move, so that script is still copied.
- A script that sets or deletes its own `__name__` is refused, even if only a function does so, unless it has no work at all. A lone call under the `__name__` test counts as work here. A function's or a class's `__name__` doesn't matter.
- Each worker process repeats what's outside the `__name__` test. Any comparison of `__name__` counts as that test, and an `else` is outside it. If no work is out there and nothing else is wrong, the script is still refused for an assignment or an import out there that would move into `main()` while a function finds its name in the module, or while it may be a class that a call makes. So a shared `n = 2` after `n = 1` is refused though it isn't work, since a worker would miss it.

### The text that's written
- A script with no work, or only one call under the `__name__` test, is copied exactly unless it's refused, even if it times a calculation.
- The body of an existing `if __name__ == "__main__":` joins `main()`. If the name `main` is taken, the new function is `run_main`. If the only work is a call of the script's own `main()`, that call just gets the `__name__` test.
- New parameters come last. They're keyword-only if the function has defaults or a `*`.
- Inside `main()`, a shared variable with an annotation is written `(name): str = ...`, since Python allows no other form there.
- A comment belongs to the statement below it, unless it only touches the one above, or is indented under it. Those that a blank line sets apart at the top or the end of the file stay there. A bare string counts as a comment.
- Statements that share a line move together.
- The output has the script's encoding, its first kind of line break and its first indentation.

### With `--keep`
- The assignment that sets a kept name may do anything, even ask for input. Any other name that it sets, as in `A, B = pair()`, counts as a constant too, though only a kept name gets a line.
- A name that stays anyway changes nothing and gets no line. That may be a function, a class, an import, a constant, a shared variable's only top-level value, or a constant that's made from another kept name, as `SIZE = len(DECK)` is.
- A kept variable is refused if two top-level statements set or delete it, even if both would stay, or if only a function sets it. So is one that work sets in any way but a plain assignment, as in a `with` or under the `__name__` test, one that shares its line with other work, one that an import may leave unset, and one that depends on work that has to wait. A kept call even has to come before a lone call under the `__name__` test. These refusals are listed along with any others.
- A kept value that would be work may be a list, or hold anything that went into it. So a constant that looks inside one waits for earlier work that may reach any such value, or a function, class or list that went into one. If it may come from a file or another module, that constant waits for any earlier work.
- Using such a value is work if that's seen to run the script's own code, as `len(BAG)` does if its class has a `__len__`, or to use up an iterator from a generator, `itertools` or a builtin such as `map` or `open`. The result can be kept too.

### With `--tests`
- A FILE that exists, is OUTPUT or can't be written stops the command with 2, even if there's nothing to list.
- Each `def` and `class` that an import of the organized file may offer is listed once, in the order first defined. That includes one under a condition, but not one under the `__name__` test or `if False:`, one whose name is then given to something else, the new `main()`, or a constant such as `double = lambda n: n * 2`.
- "Set first" lists its variables with capitals first. `+=` and `del` need a value, so they count as reading one, and plain assigning doesn't. An import that waits, or a definition under the `__name__` test, is such a variable too.
- Every function, class and constant that an entry names is followed, even from a default, an annotation or a decorator. A class counts as all its methods. A definition that's been replaced is only followed from what may have kept it. Code that finds things by their names, such as `eval` or `globals()`, may read any variable and reach any of my functions.
- What a decorator, a subclass hook or other code that runs on import may have put in one of my lists, dicts, classes or variables is followed too. Only adding to a list or a dict doesn't lead to those.
- If the import itself may ask for input, every test has a list of answers, though its line doesn't say so.
- Once its marked line is deleted, a test fails if a blank is left, or if the answers run out, even inside a loop that catches everything.
- A test finds the organized file and my modules by their place relative to FILE.
- A class's test makes one object, even of an abstract class, and has a blank for what to compare. A generator's test compares a list of its first values, and an `async def` is run to its end.
