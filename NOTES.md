# Notes

## Open questions
None.

## Rules that must always hold
1. Running the organized file does what my script did: statements with effects keep their order, and every function sees the values that it saw before.
2. Importing the organized file starts none of my work, unless I was told what had to stay.
3. None of my statements is lost or repeated, and every comment stays with its statement.
4. A variable that a function reassigns remains shared.
5. If a definition depends on work that has to wait, I'm told, and nothing is written.
6. My script is never changed or run, and an existing test file is never changed.
7. Once I've set what `--tests` lists, a function or class never raises `NameError` for one of my script's variables, apart from the limits in README.md.
8. Whenever the command exits with 1 or 2, neither file is created or replaced, and standard output is empty, unless the disk itself fails as README.md describes.
9. Whenever the file is written, a kept variable has its value after an import, and is nobody's new parameter.

## Other rules
- A definition that depends on work, or only might, stops the command, apart from the cases that README.md lists as not covered. Every such definition is listed, and no file is written. For example, `color = COLORS["red"]` in a class is refused after any work if `COLORS` is imported.
- So does a `def` or `class` inside work, such as a loop or an `if` that asks for input, since it couldn't be imported afterward. One under the script's own `__name__` test never could be, so it just moves along.
- An import that may have effects keeps its turn, inside `main()` if it comes after work. One with a name from the standard library is taken to have none, unless only some systems have the module, as with `msvcrt`, or it takes a name that the script itself assigns, as after `sys.stdout = log`. Any other may have some.
- A constant is set by one statement, from literals, other constants and a few calls that are known to have no effect, and is never visibly changed. A list or dict that's passed to a function that may change it is a variable, unless its name is in capitals.
- A value that's read from a class, a function or a logger waits for earlier work that may have set its attributes. One that's read from an enum's member may not, and nor may one from a `namedtuple` class that's changed through a parameter. `global` in a class's body counts as an effect, and so does using a `defaultdict`, or an object whose special methods or properties could run the script's own code. Just keeping one, as in `color=Color.RED`, doesn't.
- Fetching a logger waits for earlier work that may call `logging.config.dictConfig` or `fileConfig`, even through my own functions, and a definition that needs such a logger as it's defined is refused. It doesn't wait for `basicConfig`.
- Another module's attribute is only constant if its own name begins with a capital, and is then trusted to be there from the start. A default or a class's body may also read any of the standard library's, apart from `os.environ`, `sys.argv`, `sys.path` and `sys.stdin`, and only waits for work that visibly changes it. A value that looks inside one, as `WORDS[0]` or `len(WORDS)` does, waits for any earlier work.
- A value that's made from an imported one by any operator or condition waits for earlier work that may change the imported one. That's work which changes it visibly, calls its method, stores it, loops over it or passes it on, even under another name or inside a function. Passing it to a function of Python's that's known only to read it, such as `print`, `len`, `range` or `turtle.setup`, doesn't count. Passing it to any other does, so handing an imported `WIDTH` to my own function or to pygame holds back `WIDTH * 2`, and a class that calculates with `WIDTH` afterward is refused.
- A calculation waits for earlier work that may end the script because of the values that it uses. A name isn't set before earlier work that may catch the `NameError` from reading it, unless that's read by `eval`.
- Below a top-level statement that's just a call of `exit`, `quit` or `sys.exit`, every calculation or lookup waits, and a definition that makes one as it's defined, or needs its result then, is refused. Reading a module's attribute is a lookup, and so is reading a name that may not be set. Literals such as `-1`, names that are certain to be set, and Python's usual types and decorators, such as `list[int]` or `enum.Enum`, aren't.
- A calculation waits if it lies between two statements that may read one of the clocks in README.md or trace memory, even through my own functions. So does whatever depends on it, even a shared variable's first value. It stays if I keep it, or if a definition or something that I keep depends on it, so this refuses nothing. For the same reason, the rule is dropped for a script whose worker processes would miss a value. A reading that stays, as a kept one does, depends on the calculations that it times. Literals aren't calculations, and nor are plain imports.
- Work is taken to run any function that an unknown decorator was given.
- In a `try` that only imports, what the `except` does is part of the import. Its `else` and `finally` are like any other code.
- A variable's first value stays at the top level if the variable is shared or a definition needs it, provided that it doesn't depend on work. In a script that defines `__del__`, being shared doesn't take it past work that sets a variable, unless it's only ever given literals or added to. That's because Python may free objects in the order that their variables were first set.
- A variable also remains shared wherever passing it is seen to change what happens, as when a method, a decorated function or a callback reads it, or a function declares it `global`. The explanation gives the reason for each.
- A variable that would be local to `main()` remains shared if it's set to a class that a call makes, as `namedtuple`, `Enum` and `type` do, even through my own function. One that's shared anyway keeps its reason. A second name for such a class is only shared if it may be the name that the class was given.
- In a script that imports `threading` or `atexit`, or defines `__del__`, every variable that `main()` sets remains shared, so that its object lasts until Python exits. One that has no other reason is explained by the first line with such an import or definition.
- `eval`, `doctest.testmod`, `unittest.main`, `pgzrun.go`, the `run` of `cProfile`, `profile` or `pdb`, and a string that spells out an import of `__main__` make every variable shared. Other ways to run text don't, and nor do those functions if they come from an `import *`. A script with work to move is refused if it uses `exec`, `globals`, `sys.modules`, `__annotations__` or a frame's variables, if it imports `__main__`, or if it calls `locals()`, `vars()` or `dir()` at its top level.
- A script with work to move is refused if it imports its own file's name, less `.py` or `.pyw`, even inside a function. That goes by the name alone, so time.py is refused for `import time`. `from . import game` and `import_module("game")` count too, and `import tools.game` doesn't.
- A script that sets or deletes its own `__name__` is refused, even if only a function does so, unless it has no work at all. A call under the `__name__` test counts as work here. A function's or a class's `__name__` doesn't matter.
- A script that imports `multiprocessing` or names `ProcessPoolExecutor`, and has a `__name__` test, is refused for each statement of work outside that test, since each worker process repeats it. Any comparison of `__name__` counts as a test, and an `else` is outside it. If nothing else is wrong, it's also refused for an assignment or an import out there that would move into `main()` while a function finds its name in the module, such as a shared variable's second value, or while it may be a class that a call makes. So `n = 2` after `n = 1` is refused though it isn't work, since a worker would miss it.
- A variable's annotation that has an effect, as in `name: input()`, is refused, since Python wouldn't run it inside `main()`.
- New parameters come last. They're keyword-only if the function has defaults or a `*`.
- Inside `main()`, a shared variable with an annotation is written `(name): str = ...`, since Python allows no other form there.
- A definition with an effect, such as an unknown decorator, stays and is explained if it comes before all work. After work it's refused, and so is an `import *`. What an imported base class does when it's subclassed isn't known to be an effect.
- A comment belongs to the statement below it, unless it only touches the one above, or is indented under it. Those that a blank line sets apart at the top or the end of the file stay there. A bare string counts as a comment, and may become a docstring.
- Statements that share a line move together.
- The body of an existing `if __name__ == "__main__":` joins `main()`. If the name `main` is taken, the new function is `run_main`. If the only work is a call of the script's own `main()`, that call just gets the `__name__` test.
- A script with no work, or only one call under the `__name__` test, is copied exactly, even if it times a calculation, unless it's refused for its `__name__` or for a kept name.
- The output has the script's encoding, its first kind of line break and its first indentation.

### With `--keep`
- The assignment that sets a kept name stays, and counts as a constant. So does any other name that it sets, as in `A, B = pair()`, though only a kept name gets a line. It may do anything, even ask for input.
- A name that stays anyway changes nothing and gets no line. That may be a function, a class, an import, a constant, a shared variable's only top-level value, or a constant that's made from another kept name. So with `--keep DECK --keep SIZE`, `SIZE = len(DECK)` gets no line.
- A variable is refused if two top-level statements set or delete it, even if both would stay, or if only a function sets it. So is a name that work sets in any way but a plain assignment, as in a loop, a `with` or the `__name__` test, one that shares its line with other work, and one that an import may leave unset. A function may still reassign a kept variable, which then remains shared.
- A kept name is refused if it depends on work that has to wait. If it would be work itself, as a call is, it has to come before all other work, even a lone call under the `__name__` test. So `DECK = make_deck()` below work is refused, with the advice to move it up, since the call may have an effect. These refusals are listed along with any others.
- A kept value that would be work may be a list, or hold anything that went into it. So a constant that looks inside one waits for earlier work that may reach any such value, or a function, class or list that went into one. If it may come from a file or another module, that constant waits for any earlier work.
- Using such a value is work if that's seen to run the script's own code, as `len(BAG)` does if its class has a `__len__`, or to use up an iterator from a generator, `itertools` or a builtin such as `map` or `open`. README.md gives the uses that aren't seen. The result can be kept too.

### With `--tests`
- A FILE that exists, is OUTPUT or can't be written stops the command with 2, even if there's nothing to list.
- Each `def` and `class` that an import of the organized file may offer is listed once, in the order first defined. That includes one under a condition, but not one under the `__name__` test or `if False:`, one whose name is then given to something else, or the new `main()`. Its test has the arguments of its last definition.
- `double = lambda n: n * 2` is a constant, so it isn't listed. It's followed from the functions that name it.
- "Set first" names each top-level variable that it may read and that an import may leave unset, with capitals first. `+=` and `del` need a value, so they count as reading, and plain assigning doesn't. An import that waits, or a definition under the `__name__` test, is such a variable too.
- Every function, class and constant that it names is followed, even from a default, an annotation or a decorator. A class counts as all its methods. A definition that's been replaced is only followed from what may have kept it.
- What a decorator, a subclass hook or other code that runs on import may have put in one of my lists, dicts, classes or variables is followed too. Only adding to a list or a dict doesn't lead to those.
- Code that finds things by their names, such as `eval` or `globals()`, may read any variable and reach any of my functions.
- It "asks for input" if it reaches the built-in `input` in the same way. If the import itself may ask, every test has a list of answers, though its line doesn't say so.
- A test is skipped until its marked line is deleted, and then fails if a blank is left, or if the answers run out, even inside a loop that catches everything. A test with no list of answers fails if anything asks.
- Each test imports the organized file afresh, along with my modules beside it, which it finds by their place relative to FILE.
- A class's test makes one object, even of an abstract class, apart from those that README.md lists, and has a blank for what to compare. A generator's test compares a list of its first values, and an `async def` is run to its end.
