# First Script Organizer
You want to test one function from your first project, but importing the file starts asking questions and writing results. This command writes a copy that can be imported safely. Definitions and constants stay at the top level, the work moves into `main()`, and functions are passed the values that they used to read globally. Your script is never run or changed.

## Using it
Build it with `stet build`, which needs Python 3.11 or later and a C compiler. It understands the syntax of the Python that it's built with. To move tmp/main elsewhere, take tmp/main.foreign along.

    $ tmp/main examples/bill.py tmp/bill.py
    Wrote tmp/bill.py.
    main() now does the work of lines 5, 18-19.

    These functions have new parameters:
      share: people
      order: people

    These variables remain shared:
      orders: `order` reassigns it on line 14.

Now one function can be tried by itself:

    $ cd tmp && python3 -c 'import bill; print(bill.share(40, people=2))'
    23.0

Line numbers are those of your original. If the output exists already, add `--force` to replace it. A shared variable that the work sets has no value after an import, so a test has to set it.

If a definition depends on the work, as `def greet(who=name)` does after `name = input()`, the command lists each such line with what to do about it, and writes nothing. It exits with 1 then, or if the script isn't valid Python, and with 2 for trouble with an option or a file.

## How it works
src/analysis uses Python's `ast` and `symtable`, in a sandbox, to report what each statement sets, uses and may do. The Stet modules decide from there: `schedule` says what stays, `sharing` what's passed, and `blocks`, `parameters` and `rewrite` move and edit the script's own lines.

## What's proved and what's tested
**Proved,** taking as given which statements are work, which have effects, and what each depends on:
- The schedule keeps statements with effects in their order, and lets no statement overtake one that it depends on.
- It defers all work, and no definition. It refuses exactly when a definition depends on work, directly or through other statements.
- A variable isn't approved for passing if a function was found to reassign it, or a statement that stays sets it.
- The command saves nothing unless organizing succeeded.

**Checked on every run:** Python can compile the file before it's written, and the output isn't the script itself.

**Only tested:** finding those facts, the other reasons for sharing a variable, editing the text, and keeping comments with their statements. Besides the examples, Python runs 200 random scripts before and after, to check that each prints and asks the same things and is quiet on import.

**Not covered:**
- A script that crashed may now crash at another point, or get further. For example, a constant such as `1 / 0` now fails before any work is done.
- Objects that only `main()` refers to are freed when it returns, and not as Python exits.
- Other modules aren't read. They're trusted not to reach into the script's variables, or to change their own names that begin with a capital.
