# First Script Organizer
You want to test one function from your first Python project, but importing the file starts asking questions and writing results. This command writes a copy that can be imported safely. Definitions and constants stay at the top level, the work moves into `main()`, and functions are passed the values that they used to read globally. Your script is never run or changed.

The first three sections are all that you need to start. The rest say [what's proved and what's only tested](#whats-proved-and-whats-tested), and what the command [can't see](#limits).

## Organizing a script
Build the command with `stet build`, which needs Python 3.11 or later and a C compiler. Then give it your script and a name for the copy. Run all of these examples from the project's top folder.

    $ tmp/main examples/bill.py tmp/bill.py
    Wrote tmp/bill.py.
    main() now does the work of lines 5, 18-19.

    These functions have new parameters:
      share: people
      order: people

    These variables remain shared:
      orders: `order` reassigns it on line 14.

The line numbers are those of your original. A shared variable isn't passed, so if the work sets one, it has no value after an import. Now you can try one function by itself:

    $ PYTHONPATH=tmp python3 -c 'import bill; print(bill.share(40, people=2))'
    23.0

Some scripts need a change first. For example, `def greet(who=name)` can't stay at the top level after `name = input()`, because it depends on the work. The command then lists each such line with what to do about it, writes nothing and exits with 1. It also exits with 1 if the script isn't valid Python, and with 2 for trouble with an option or a file. To replace a copy that exists already, add `--force`.

## Your first test
Add `--tests FILE` to get a test to fill in for each function and class. FILE will hold your own work, so it's never replaced, even with `--force`.

    $ tmp/main --force --tests tmp/test_bill.py examples/bill.py tmp/bill.py | tail -n 3
    Wrote tmp/test_bill.py, with a test for each of these:
      share: ready.
      order: ready.

In place of "ready", a line may say `set rate first`, for a variable that has no value after an import, or `asks for input`. Its test then has a blank for that variable, or a list of answers to use in place of the keyboard. The tests are at the end of the file:

        def test_share(self):
            self.skipTest("not filled in")  # DELETE THIS LINE to start the test
            script = self.fresh_import()
            result = script.share(blank("bill"), blank("people"))
            expected = blank("expected")
            self.assertEqual(result, expected)

With the tip, a bill of 40 should cost two people 23 each. So replace the blanks, and delete the marked line:

        def test_share(self):
            script = self.fresh_import()
            result = script.share(40, 2)
            expected = 23
            self.assertEqual(result, expected)

Then run the file. It works from any folder, and needs nothing installed. One test passes, and the one for `order` is still skipped:

    $ python3 tmp/test_bill.py
    s.
    ----------------------------------------------------------------------
    Ran 2 tests in 0.005s

    OK (skipped=1)

## Keeping a constant
In examples/deck.py, `DECK = make_deck()` calls a function, which might do anything. So it would move into `main()`, and `pick(i)` would become `pick(i, DECK, SIZE)`. If you know that it's a constant, say so with `--keep`, once for each name:

    $ tmp/main --keep DECK examples/deck.py tmp/deck.py
    Wrote tmp/deck.py.
    main() now does the work of line 16.

    These had to stay, so whatever they do still happens on import:
      line 8: you asked to keep `DECK`.

    $ PYTHONPATH=tmp python3 -c 'import deck; print(deck.pick(3))'
    s4

`SIZE = len(DECK)` stays too, as any constant does, and a default such as `def deal(cards=DECK)` is no longer refused.

A kept variable has to be set just once at the top level, and not inside a loop or other work. If a call sets it, it has to come before the rest of the work. For one that can't be kept, the command gives its line and what to do, and exits with 1. For a name that isn't at the script's top level, it exits with 2.

## What's proved and what's tested
The command first finds facts about your script, such as which statements are work, and which names each one sets and uses. Then it makes a plan of what to move. **The rules below are proved for that plan, but finding the facts is only tested.** If a fact is wrong, the organized script may behave differently though every rule below holds. The proofs also don't rule out a crash of the command itself.

### Proved
A statement *stays* at the top level or *moves* into `main()`. One that stays *overtakes* those above it that move. OUTPUT is the organized copy.

- **Order**
  - All work moves. Every definition stays, unless it's under the `__name__` test.
  - An assignment that you keep doesn't count as work. If it would have been work, it counts as having an effect.
  - No statement overtakes another if both have effects, or if one sets a name that the other sets or reads directly.
  - A statement that uses an operator on an imported value doesn't overtake one that was found to change that value.
  - No statement that fetches a logger overtakes work whose own code configures logging.
  - A calculation between two statements that read a clock moves, unless you keep it, a definition or something kept comes below it, or the script starts workers or is copied. That it only stays for one which depends on it is only tested.
  - No calculation or lookup overtakes a plain `exit()`, `quit()` or `sys.exit()`.
  - A script is only copied unchanged if it has no work but a call under the `__name__` test.
- **Variables**
  - A variable that a function reassigns remains shared.
  - A shared variable is never a new parameter. If `main()` sets it, it's on the `global` list.
  - Any other variable that `main()` sets is set only there, and is a parameter of each function that stays and reads it.
  - If the script imports `threading` or `atexit`, or defines `__del__`, every variable that `main()` sets remains shared.
  - A variable that `main()` sets remains shared if it's set to a class that a call makes.
- **Refusals**
  - A script is refused if a definition is inside work other than the `__name__` test. So it is if the rules of order would make a definition move, even through a chain of other statements. Each such definition is listed.
  - Nothing is moved if some code only works at the top level, such as `globals()` or an annotation with an effect.
  - If a script starts workers and has a `__name__` test, no work outside that test is moved, and a refusal lists all of it. Nor is any other statement out there moved if it sets a variable that a function has to find at the top level.
  - A script that has any work is refused if it sets its own `__name__`. Nothing is moved if it imports the name that it goes by. Getting that name from its path is only tested.
  - A refusal lists nothing else but code that only works at the top level, a statement outside that test, a definition that comes after work, a line that sets `__name__` or imports the script, or a name that you asked to keep.
- **Kept names**
  - Whenever the file is written, a statement that stays is certain to set each kept name, and it's never a new parameter.
  - No statement that moves sets it. That's checked on every run, and the plan is made again until it's so.
- **Lines**
  - Each line is written exactly once, apart from blank ones and the script's own `__name__` test.
  - What stays comes before what moves, each in its original order.
  - A statement keeps the comments inside it, beside it and right above it.
  - Adding parameters only inserts text, and moving a line only indents it.
- **Files**
  - Only OUTPUT and the tests' FILE are written, and only once organizing has succeeded.
  - OUTPUT isn't replaced without `--force`. Just before it's saved, it's found to be neither the script nor FILE. A link that another program made in between wouldn't be seen.
  - FILE is only ever created as a new file, and no other file is removed.
  - After a failure, nothing has been printed to standard output, no save of OUTPUT has succeeded, and the command has tried to remove any FILE that it created.
- **The list that `--tests` prints**
  - It has an entry for each function and class that an import offers, in order.
  - An entry names each variable that it may read and that an import may leave unset, apart from its own name. That holds however long the chain of names that leads to the variable.
  - If such a chain leads to `input`, the entry asks for input.
  - No entry names a variable that an import is certain to set.

### Checked on every run
Python compiles the organized text before it's written. That Python has no access to your files or the network.

### Only tested
- **Facts.** Tests check all that's found about a script, and that the script is never run.
- **Order.** They check dependencies through a function's body, a changed list, another module, logging that a function configures, an exit under a condition or a caught `NameError`. They also check that a kept reading of a clock keeps what it times.
- **Variables.** They check the other reasons for sharing one, which reason is given, the order in which objects are freed, and handing one on through a function that doesn't read it.
- **Refusals.** They check that a refusal was really needed, that a timed calculation causes none, and that a worker misses no class. They also check that a script with no work to move is only refused for its `__name__` or a name that can't be kept.
- **Kept names.** They check that a kept assignment finds all that it needs on import, what a constant that's made from it has to wait for, that a name which stays anyway changes nothing, and that `--tests` doesn't ask for a kept name.
- **Lines.** They check what's inserted for a parameter or an argument, and where. They also check new lines such as `def main():`, `global` and blank ones, that moved lines do get indented, bare strings, comments below a statement or apart from it, and the final joining and encoding.
- **Messages.** They check the wording of explanations and refusals.
- **The list that `--tests` prints.** They check that a listed variable or question can really be reached, that what a decorator or another effect stores is followed, and each line's order and wording.
- **The starter tests.** They check the arguments, the answers, the fresh imports and finding the organized file.

The tests have a real Python run and import 400 random scripts and about 1,200 small ones. Each that's accepted has to do the same things before and after it's organized. They also fill in starter tests, rightly and wrongly, and run them.

## Limits
The command only understands the syntax of the Python that it's built with. To move tmp/main elsewhere, take tmp/main.foreign along.

### Where the organized script may behave differently, with no warning
**Crashes and early exits**
- A script that crashed may now crash at another point, or get further.
- A constant, a definition or an import that always fails now does so before any work is done, even if the script would have ended before it got there.
- Such a constant is held back by a plain `exit()`, `quit()` or `sys.exit()`, or an exit that depends on its values. It isn't by `raise SystemExit`, `os._exit`, an exit inside a function or under any other condition, or an endless loop.
- Even below a plain exit, a failing import from the standard library still runs, as `from math import sqr` does. So does a definition that Python rejects without any calculation, such as a class with a number as its base, a dataclass with its defaults in the wrong order, or a type with too many parts.

**Other modules, which aren't read**
- They're trusted not to reach into your variables or call your functions by name, apart from those in NOTES.md. One that imports your script back doesn't find the variables that `main()` sets.
- They're trusted not to reassign their own names that begin with a capital, or to set them late. So a script with `HEIGHT = curses.LINES` no longer starts.
- `DECK = CARDS * 2` only waits for work that reaches an imported `CARDS` by that name, or by one that the script gave it. So it may overtake `cards.shuffle()`, `mix(cards)` if `mix` is imported too, and a change to a list of the standard library's.
- A module of yours with a standard name, such as calendar.py, is taken to do nothing on import.

**Python's own state**
- Work is trusted not to change Python itself, as by adding or replacing a builtin, or by setting the locale or a filter for warnings.
- A default, a class's body or an import such as `from tempfile import tempdir` may overtake work that changes the standard library's state without assigning to it at the top level. So `out=sys.stdout` misses `redirect_stdout`, and `level=logging.root.level` misses `basicConfig`.

**Classes**
- A constant that's read from an enum's member, as `len(Team.RED.value)` is, may overtake work that changes that member. So may one that's read from a `namedtuple` class which a function changes through its parameter.
- A class that needs a variable as it's defined isn't refused if one of its comprehensions uses the same name.
- An imported base's `__init_subclass__` runs out of turn and on import, and isn't explained.
- A class that a call makes, as `namedtuple` does, isn't recognized if another module makes it, or if it reaches its variable through a parameter or a method such as `get` or `pop`. Then `pickle` may not find it.
- A name such as `__n` inside a class isn't known to mean the variable `_Class__n`, even by `--tests`.

**Kept values**
- Your own functions may still change, reassign or delete a kept value.
- If a kept call stores one of your objects in a list that it only reaches by a parameter or a local name, a constant that uses the list may run that object's special methods on import.
- A constant may run a kept object's code early and on import, by way of `"{0.total}".format(...)`, or of a `defaultdict` from `import *`.
- A constant may use up a kept iterator that isn't known to be one, as from `csv.reader`, `Path.open` or `re.finditer`.

**Timing**
- A calculation between two readings of a clock waits, so that it's still measured. Only the clocks in NOTES.md count, and not when another module, a profiler or `eval` reads them.
- Your timing leaves out a calculation that you keep, that a definition needs as it's defined, or that's in a script whose worker processes would otherwise miss a value. Those run on import, and so does a reading that you keep.

**Logging**
- A logger waits for your own work that configures logging, but not for configuring that another module does, or for `logging.setLoggerClass`.

**Threads, workers and freeing objects**
- Unless the script itself imports `threading` or `atexit`, or defines `__del__`, objects that only `main()` refers to are freed when it returns, and not as Python exits. A thread that `_thread`, a `ThreadPoolExecutor` or another module starts may notice that, and so may `weakref` or an imported class's `__del__`.
- Objects that a class or a constant holds may be freed in another order.
- A worker process that imports the script, as on Windows and macOS, has none of the variables that `main()` sets. That's only looked for if the script itself imports `multiprocessing` or names `ProcessPoolExecutor`, and has a `__name__` test. So workers that another module starts aren't noticed.

**Names that are looked up as the script runs**
- A function's new parameter isn't passed when it's called from text. That goes for `timeit` with `f"from {__name__} import f"`, `cProfile.Profile().run`, `doctest.DocTestSuite`, `testmod` after `from doctest import *`, and `python3 -m doctest`.
- If a later `import *` replaces your function, the imported one gets the new argument.
- Under the `__name__` test, a function's `locals()` also has the script's variables that it reads.
- `typing.get_type_hints` doesn't find a variable that's local to `main()`.
- A name may be set before an `eval` whose `NameError` the script catches.

**A script that runs itself**
- A script with work to move is refused if it imports its own file's name, but OUTPUT's name isn't looked for. Nor are other ways to run the file, such as `runpy`.

**Docstrings**
- A bare string that ends up first in the file or in `main()` becomes its docstring, and a docstring that shares its line with work moves with it.

### What the list of tests can't see
A function may need a variable, or ask for input, though its line doesn't say so:
- Objects that you pass in or set yourself aren't followed. `pay(account)` is "ready", though the account's methods may need what their own class's line lists.
- Other modules aren't read. That hides an `input` inside one, and a function of yours that one was given on import and calls later.
- Only the built-in `input` counts and gets answers, so `sys.stdin` and `getpass` still use the keyboard.
- A decorator is taken to keep its function and not to run it on import, so what that run stores isn't followed. Nor is a class that's only handed to an attribute's `__set_name__`.
- A variable that your own code deletes isn't put back.

The list may also say too much, such as a variable that's only read in a branch that's never taken, or a function that's only defined on another system. "Ready" doesn't mean that the work has been done, so a list that `main()` fills is still empty.

### What you may have to add to a test
- The arguments are those in the last `def` or `class` of that name. They may be wrong if a decorator or a metaclass changes them, or if the constructor comes from another module's class or a nested one.
- A test can't make a protocol, an enum with no members, or an abstract class whose only abstract member is a property with a plain setter.
- If your script sets a variable called `input`, a function that asks is told to set it first. Delete that blank's line.
- A test with no list of answers fails if something asks. Give it `self.answers = [...]`, and `@asks_for_input` above its `def`. Without that line, a loop with a bare `except:` would keep asking once they ran out.
- `@asks_for_input` runs the test in a thread, where it can't set a signal's handler, or open a window on macOS. Delete that line if it has to. The answers still work.
- The result is compared exactly, and what's printed isn't compared.
- Files are opened from the folder that you run the tests in.
- Only the script and the modules beside it are imported afresh.

### If saving goes wrong
If the disk itself fails as a save is being finished, OUTPUT may have been replaced though the command exits with 2, or FILE may be impossible to remove. Killing the command may leave FILE empty.

## Working on the program
NOTES.md has the exact rules. src/analysis uses Python's `ast` and `symtable`, in a sandbox, to find the facts that src/python.stet declares. `plan` decides from there: `dependencies` and `schedule` say what stays, `sharing` what's passed, and `keeping` which names can't be kept. `blocks`, `parameters` and `rewrite` then move and edit the script's own lines. For `--tests`, `needs` follows the organized file's names, and `starter` writes the tests.

The claims use the words in src/terms.stet and src/plan/promises.stet, and src/proofs has their lemmas. Run `stet prove` to prove them, and `stet test --scripts` for all the tests. Those in src/main.tests and src/end_to_end run the whole command, and those in test/ have a real Python run what it writes.
