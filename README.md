# First Script Organizer
You want to test one function from your first project, but importing the file starts asking questions and writing results. This command writes a copy that can be imported safely. Definitions and constants stay at the top level, the work moves into `main()`, and functions are passed the values that they used to read globally. Your script is never run or changed.

## Using it
Build it with `stet build`, which needs Python 3.11 or later and a C compiler. It understands the syntax of the Python that it's built with. To move tmp/main elsewhere, take tmp/main.foreign along.

    $ tmp/main examples/bill.py tmp/bill.py
    Wrote tmp/bill.py.
    main() now does the work of lines 5, 18-19.

    These functions have new parameters:
      share: people
      order: people

    These variables remain shared:
      orders: `order` reassigns it on line 14.

Now one function can be tried by itself:

    $ cd tmp && python3 -c 'import bill; print(bill.share(40, people=2))'
    23.0

Line numbers are those of your original. If the output exists already, add `--force` to replace it. A shared variable that the work sets has no value after an import, so a test has to set it, and `--tests` says which.

If a definition depends on the work, as `def greet(who=name)` does after `name = input()`, the command lists each such line with what to do about it, and writes nothing. It does the same for work outside the `__name__` test of a script that starts worker processes, since each worker repeats that work. So it does for a script that has work and sets its own `__name__`, and for one that has work to move and imports its own file's name. It exits with 1 then, or if the script isn't valid Python, and with 2 for trouble with an option or a file.

## Classes, timings and loggers
**A class that a call makes,** as `namedtuple`, `Enum` and `type` do, doesn't become local to `main()`, since `pickle` looks it up by its name. Its variable remains shared.

**A calculation waits if it lies between two statements that read a clock or trace memory,** even through your own functions, so that it's still measured. Literals such as `LIVES = 3` and plain imports stay. So does a calculation that you keep, or that a definition needs as it's defined, or that's in a script whose worker processes would otherwise miss a value. Then it runs on import, and your timing leaves it out, with no warning. These count:
- `time.time`, `perf_counter`, `monotonic`, `process_time`, `thread_time` and `clock_gettime`, and their `_ns` forms
- `time.ctime`, `asctime`, `localtime`, `gmtime` and `strftime`, if they aren't given a time
- `datetime.now`, `utcnow` and `today`, of the class `datetime.datetime`
- `timeit.default_timer`, `os.times` and `resource.getrusage`
- `tracemalloc.start`, `stop`, `get_traced_memory`, `take_snapshot`, `reset_peak` and `clear_traces`

**A logger waits its turn** if it's fetched below work that may call `logging.config.dictConfig` or `fileConfig`, since those turn off the loggers that exist. A definition that needs such a logger as it's defined is refused. One below `basicConfig` alone stays. Configuring that's done by another module isn't seen.

## Keeping a constant
In examples/deck.py, `DECK = make_deck()` calls a function, which might do anything. So it moves into `main()`, and `pick(i)` becomes `pick(i, DECK, SIZE)`. If you know that it's a constant, say so with `--keep`, once for each name:

    $ tmp/main --keep DECK examples/deck.py tmp/deck.py
    Wrote tmp/deck.py.
    main() now does the work of line 16.

    These had to stay, so whatever they do still happens on import:
      line 8: you asked to keep `DECK`.

    $ cd tmp && python3 -c 'import deck; print(deck.pick(3))'
    s4

`SIZE = len(DECK)` stays too, as any constant does, and a default such as `def deal(cards=DECK)` is no longer refused. Keeping a name that stays anyway changes nothing.

A kept variable has to be set just once at the top level, and not inside a loop or other work. If it's set by a call, it has to come before the rest of the work, since it would otherwise run out of turn. For one that can't be kept, the command gives its line and what to do, and exits with 1. For a name that isn't at the script's top level, it exits with 2.

## Your first test
Add `--tests FILE` to get a test to fill in for each function and class. FILE will hold your own work, so one that exists is never replaced, even with `--force`.

    $ tmp/main --force --tests tmp/test_bill.py examples/bill.py tmp/bill.py
    Wrote tmp/bill.py.
    ...
    Wrote tmp/test_bill.py, with a test for each of these:
      share: ready.
      order: ready.

In place of "ready", a line may say `set rate first`, for a variable that has no value after an import, or `asks for input`. Its test then has a blank for that variable, or a list of answers to use in place of the keyboard. The tests are at the end of the file:

        def test_share(self):
            self.skipTest("not filled in")  # DELETE THIS LINE to start the test
            script = self.fresh_import()
            result = script.share(blank("bill"), blank("people"))
            expected = blank("expected")
            self.assertEqual(result, expected)

With the tip, a bill of 40 should cost two people 23 each. So replace the blanks, and delete the marked line:

        def test_share(self):
            script = self.fresh_import()
            result = script.share(40, 2)
            expected = 23
            self.assertEqual(result, expected)

Then run the file, from any folder. It needs nothing installed. One test passes, and the one for `order` is still skipped:

    $ python3 tmp/test_bill.py
    s.
    ----------------------------------------------------------------------
    Ran 2 tests in 0.005s

    OK (skipped=1)

**What the list can't see.** In these cases a function may need a variable, or ask for input, though its line doesn't say so:
- Objects that you pass in or set yourself aren't followed. `pay(account)` is "ready", though the account's methods may need what their own class's line lists.
- Other modules aren't read. That hides an `input` inside one, and a function of yours that one was given on import and calls later. Only the built-in `input` counts and gets answers, so `sys.stdin` and `getpass` still use the keyboard.
- A decorator is taken to keep its function and not to run it on import, so what that run stores isn't followed. Nor is a class that's only handed to an attribute's `__set_name__`.
- A variable that your own code deletes isn't put back, and a name such as `__n` inside a class isn't known to mean `_Class__n`.

Your script isn't run, so the list may also say too much, such as a variable that's only read in a branch that's never taken, or a function that's only defined on another system. "Ready" doesn't mean that the work has been done, so a list that `main()` fills is still empty.

**What you may have to add to a test:**
- The arguments are those in the last `def` or `class` of that name. They may be wrong if a decorator or a metaclass changes them, or if the constructor comes from another module's class or a nested one. A protocol, or an enum with no members, can't be made at all, and nor can an abstract class whose only abstract member is a property with a plain setter.
- If your script sets a variable called `input`, a function that asks is told to set it first. Delete that blank's line.
- A test with no list of answers fails if something asks. Give it `self.answers = [...]`, and `@asks_for_input` above its `def`. Without that line, a loop with a bare `except:` would keep asking once they ran out.
- `@asks_for_input` runs the test in a thread, where it can't set a signal's handler, or open a window on macOS. Delete that line if it has to. The answers still work.
- The result is compared exactly, and what's printed isn't compared. Files are opened from the folder that you run the tests in. Only the script and the modules beside it are imported afresh.

## How it works
src/analysis uses Python's `ast` and `symtable`, in a sandbox, to report what each statement sets, uses and may do. The Stet modules decide from there: `schedule` says what stays, `sharing` what's passed, and `blocks`, `parameters` and `rewrite` move and edit the script's own lines. `keeping` finds the names that `--keep` has to refuse. For `--tests`, Python outlines the organized file, `needs` follows its names, and `starter` writes the tests. `terms` has the words that the claims use, and src/proofs has their lemmas.

## What's proved and what's tested
**Proved,** for the plan that the command really uses. The proofs start from what src/analysis reports about your script, such as which statements are work or have an effect, and which names each one sets and uses. Those reports are only tested. If one is wrong, the organized script may behave differently though every rule below holds. The proofs also don't rule out a crash of the command itself.

A statement *stays* at the top level or *moves* into `main()`. One that stays *overtakes* those above it that move.

- **Order**
  - All work moves. Every definition stays, unless it's under the `__name__` test.
  - An assignment that you keep doesn't count as work. If it would have been work, it counts as having an effect.
  - No statement overtakes another if both have effects, or if one sets a name that the other sets or reads directly.
  - A statement that uses an operator on an imported value doesn't overtake one that was found to change that value.
  - No statement that fetches a logger overtakes work whose own code configures logging.
  - A calculation between two statements that read a clock moves, unless you keep it, a definition or something kept comes below it, or the script starts workers or is copied. That it only stays for one which depends on it is only tested.
  - No calculation or lookup overtakes a plain `exit()`, `quit()` or `sys.exit()`.
  - A script is only copied unchanged if it has no work but a call under the `__name__` test.
- **Variables**
  - A variable that a function reassigns remains shared.
  - A shared variable is never a new parameter. If `main()` sets it, it's on the `global` list.
  - Any other variable that `main()` sets is set only there, and is a parameter of each function that stays and reads it.
  - If the script imports `threading` or `atexit`, or defines `__del__`, every variable that `main()` sets remains shared.
  - A variable that `main()` sets remains shared if it's set to a class that a call makes.
- **Refusals**
  - A script is refused if a definition is inside work other than the `__name__` test. So it is if the rules of order would make a definition move, even through a chain of other statements. Each such definition is listed.
  - Nothing is moved if some code only works at the top level, such as `globals()` or an annotation with an effect.
  - If a script starts workers and has a `__name__` test, no work outside that test is moved, and a refusal lists all of it. Nor is any other statement out there moved if it sets a variable that a function has to find at the top level.
  - A script that has any work is refused if it sets its own `__name__`. Nothing is moved if it imports the name that it goes by. Getting that name from its path is only tested.
  - A refusal lists nothing else but code that only works at the top level, a statement outside that test, a definition that comes after work, a line that sets `__name__` or imports the script, or a name that you asked to keep.
- **Kept names**
  - Whenever the file is written, a statement that stays is certain to set each kept name, and it's never a new parameter.
  - No statement that moves sets it. That's checked on every run, and the plan is made again until it's so.
- **Lines**
  - Each line is written exactly once, apart from blank ones and the script's own `__name__` test.
  - What stays comes before what moves, each in its original order.
  - A statement keeps the comments inside it, beside it and right above it.
  - Adding parameters only inserts text, and moving a line only indents it.
- **Files**
  - Only OUTPUT and the tests' FILE are written, and only once organizing has succeeded.
  - OUTPUT isn't replaced without `--force`. Just before it's saved, it's found to be neither the script nor FILE. A link that another program made in between wouldn't be seen.
  - FILE is only ever created as a new file, and no other file is removed.
  - After a failure, nothing has been printed to standard output, no save of OUTPUT has succeeded, and the command has tried to remove any FILE that it created.
- **The list that `--tests` prints**
  - It has an entry for each function and class that an import offers, in order.
  - An entry names each variable that it may read and that an import may leave unset, apart from its own name. That holds however long the chain of names that leads to the variable.
  - If such a chain leads to `input`, the entry asks for input.
  - No entry names a variable that an import is certain to set.

**Checked on every run:** Python can compile the organized text before it's written. Python itself has no access to your files or the network.

**Only tested:**
- all that src/analysis reports, and that it never runs the script
- dependencies through a function's body, a changed list, another module, logging that a function configures, an exit under a condition or a caught `NameError`
- that a refusal was really needed, and that a script with no work to move is only refused for its `__name__` or a name that can't be kept
- that a timed calculation causes no refusal, that a kept reading keeps what it times, and that a worker misses no class
- the other reasons for sharing a variable, which reason is given, the order in which objects are freed, and handing one on through a function that doesn't read it
- that a kept assignment finds all that it needs on import, what a constant that's made from it has to wait for, that a name which stays anyway changes nothing, and that `--tests` doesn't ask for a kept name
- what's inserted for a parameter or an argument, and where
- the new lines, such as `def main():`, `global` and blank ones, that waiting lines do get indented, and the final joining and encoding
- that a listed variable or question can really be reached, following what a decorator or another effect stores, and the order and wording of each line of the list
- the starter tests themselves: their arguments, answers and fresh imports, and finding the organized file
- comments below a statement or apart from it, bare strings, and the wording of explanations and refusals

Besides the examples, test/same_behavior.py makes 200 random scripts that print, ask, write files, import other modules and end early. About half are accepted. Python runs those before and after, with several sets of answers, and they have to do the same things in the same order. Importing one may only do what the explanation listed, and each statement and comment has to be where it says. A refusal has to name each definition that was seen to depend on work as the script ran, and none that a cautious reading would clear. What `--tests` lists has to include each variable that the imported objects' bytecode may look for and not find, and is seldom allowed more. The accepted ones are tried again with two readings of a clock. Another 200 scripts get `--keep`, for lists that have other names and objects that run code when they're used. The two in five that are accepted are run, imported and listed in the same way, and have to offer each kept name.

test/starter_tests.py fills in starter tests, rightly and wrongly, and has a real Python run them.

test/combinations.py tries what random scripts seldom reach, such as imported lists, special methods, registered functions, worker processes, threads, unfinished code, pickling, timing and logging. A real Python runs and imports about 1,200 small scripts, which combine the ways to write each of those.

If the disk itself fails as a save is being finished, OUTPUT may have been replaced though the command exits with 2, or FILE may be impossible to remove. Killing the command may leave FILE empty.

**Not covered.** In these cases the organized script may behave differently, with no warning:
- A script that crashed may now crash at another point, or get further. A constant that always fails now does so before any work is done, even if the script would have ended before it got there, unless it's below a plain `exit()`, `quit()` or `sys.exit()`, or an exit that depends on its values. So `raise SystemExit`, `os._exit`, an exit inside a function or under any other condition, and an endless loop don't hold it back. A definition or an import that always fails does so first too.
- Even below a plain exit, a failing import from the standard library still runs, as `from math import sqr` does. So does a definition that Python rejects without any calculation, such as a class with a number as its base, a dataclass with its defaults in the wrong order, or a type with too many parts.
- A bare string that ends up first in the file or in `main()` becomes its docstring, and a docstring that shares its line with work moves with it.
- Unless the script itself imports `threading` or `atexit`, or defines `__del__`, objects that only `main()` refers to are freed when it returns, and not as Python exits. A thread that `_thread`, a `ThreadPoolExecutor` or another module starts may notice that, and so may `weakref` or an imported class's `__del__`. Objects that a class or a constant holds may be freed in another order.
- A worker process that imports the script, as on Windows and macOS, has none of the variables that `main()` sets. That's only looked for if the script itself imports `multiprocessing` or names `ProcessPoolExecutor`, and has a `__name__` test. So workers that another module starts aren't noticed.
- Other modules aren't read. They're trusted not to reach into the script's variables or call its functions by name, apart from those in NOTES.md, and not to reassign their own names that begin with a capital. `DECK = CARDS * 2` only waits for work that reaches an imported `CARDS` by that name, or by one that the script gave it. So it may overtake `cards.shuffle()`, where the other module changes its own list, `mix(cards)` if `mix` is imported too, and a change to a list of the standard library's.
- A kept value isn't protected from your own functions, which may still change, reassign or delete it. If a kept call stores one of your objects in a list that it only reaches by a parameter or a local name, a constant that uses the list may run that object's special methods on import.
- Work is trusted not to change Python itself, as by adding or replacing a builtin, or by setting the locale or a filter for warnings.
- A constant that's read from an enum's member, as `len(Team.RED.value)` is, may overtake work that changes that member. So may one that's read from a `namedtuple` class which a function changes through its parameter.
- A constant may run a kept object's code early and on import, by way of `"{0.total}".format(...)`, or of a `defaultdict` from `import *`. It may also use up a kept iterator that isn't known to be one, as from `csv.reader`, `Path.open` or `re.finditer`.
- A default or a class's body may overtake work that changes the standard library's state without assigning to it at the top level. So `out=sys.stdout` misses `redirect_stdout`, and `level=logging.root.level` misses `basicConfig`. An import such as `from tempfile import tempdir` may miss such work too. An imported base's `__init_subclass__` runs out of turn and on import, and isn't explained.
- A name with capitals that another module only sets later is read too early, so a script with `HEIGHT = curses.LINES` no longer starts. A module of yours with a standard name, such as calendar.py, is taken to do nothing on import. A module that imports your script back doesn't find the variables that `main()` sets.
- A class that needs a variable as it's defined isn't refused if one of its comprehensions uses the same name.
- A function may get a parameter that isn't passed when it's called from text. That goes for `timeit` with `f"from {__name__} import f"`, `cProfile.Profile().run`, `doctest.DocTestSuite`, `testmod` after `from doctest import *`, and `python3 -m doctest`. If a later `import *` replaces your function, the imported one gets the new argument.
- Under the `__name__` test, a function's `locals()` also has the script's variables that it reads. `typing.get_type_hints` doesn't find a variable that's local to `main()`. A name may be set before an `eval` whose `NameError` the script catches.
- A class that a call makes isn't recognized if another module makes it, or if it reaches its variable through a function's parameter or a method such as `get` or `pop`. A clock that's read by another module, a profiler or `eval` doesn't count, and a reading that you keep is taken on import. A logger doesn't wait for `logging.setLoggerClass`.
- Only the script's own name is looked for among its imports, and not OUTPUT's. A script that runs its own file in another way, as with `runpy`, isn't refused.
- A name such as `__n` inside a class isn't known to mean the variable `_Class__n`.
