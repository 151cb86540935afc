// These tests run the real main, with the real Python, on a simulated machine.
import tasks
import server/scenarios { CommandResult, read_file, run_command, write_file }

fn with_script(script: Str, scene: fn()) {
  scenarios.run(main, autostart: false, files: [("in.py", script)], scene)
}

fn success(explanation: Str) -> CommandResult {
  CommandResult { exit_code: 0, stdout: "{explanation}\n" }
}

fn failure(exit_code: u8, message: Str) -> CommandResult {
  CommandResult { exit_code, stderr: "organize: {message}\n" }
}

test "the work moves, and what had to stay is explained" with scenarios {
  script = "import helper\nclass K:\n    print('made')\nprint(1)\nA = 2\nprint(A)\nprint(3)\n"
  with_script(script, () => {
    expect run_command("in.py out.py").stdout == """
      Wrote out.py.
      main() now does the work of lines 4, 6-7.

      These had to stay, so whatever they do still happens on import:
        line 1: `import helper` is part of setting up the imports.
        line 3: `print('made')` is part of defining `K`.

      """

    expect read_file("in.py") == script
    expect read_file("out.py") == """
      import helper
      class K:
          print('made')


      A = 2


      def main():
          print(1)
          print(A)
          print(3)


      if __name__ == "__main__":
          main()

      """
  })
}

test "a script with no work to move is copied" with scenarios {
  script =
    each("", "A = 1\r\ndef f(): pass", "def go(): pass\nif __name__ == '__main__':\n  go()\n")
  with_script(script, () => {
    expect run_command("in.py out.py").stdout
      == "Wrote out.py.\nThere was no work to move, so it's an exact copy.\n"
    expect read_file("out.py") == script
  })
}

test "the script's own main() is left as it is" with scenarios {
  with_script("def main(): pass\nmain()\n", () => {
    expect run_command("in.py a.py").stdout.contains("The call on line 2 now waits")
    write_file("in.py", "def main(): pass\nprint()\nmain()\n")
    expect run_command("in.py b.py").stdout.contains("run_main() now does the work of lines 2-3.")
  })
}

test "every definition that depends on work is reported, and nothing is written" with scenarios {
  script = """
    name = input()
    def greet(who=name): pass
    SIZES = [1]
    mix(SIZES)
    class Box: size = SIZES[0]
    def name(): pass
    def ask(answer=input()): pass
    from math import *
    while True:
        def turn(): pass
    print(globals())
    """

  with_script(script, () => {
    expect run_command("in.py out.py") == failure(1, """
      in.py needs changes first, so nothing was written.
        line 2: `greet` needs `name` as soon as it's defined, but that's set by line 1, which has to wait for main(). Use `name` only inside a function's body.
        line 5: `Box` looks inside `SIZES` as soon as it's defined, but that may be changed by line 4, which has to wait for main(). Use `SIZES` only inside a function's body.
        line 6: the name `name` already means something else on line 1, which has to wait for main(). Rename one of them.
        line 7: `ask` runs `input()` as soon as it's defined, and that would overtake line 1, which has to wait for main(). Move it above line 1.
        line 8: `import *` may replace names that are used by line 1, which has to wait for main(). Move it above line 1.
        line 9: `turn` is inside work that has to wait, so it couldn't be imported. Move it out to the top level.
        line 11: `globals` can reach any variable by its name, so none can be moved safely. Use a dict instead.
      """)

    expect read_file("out.py") is none
  })
}

test "so is each of several definitions in one block" with scenarios {
  script = """
    n = input()
    if n:
      def a(): pass
      class B: pass
    for _ in n:
      def c(): pass
      def d(): pass
    if True:
      def e(): pass
      def n(): pass
    """

  with_script(script, () => {
    expect run_command("in.py out.py") == failure(1, """
      in.py needs changes first, so nothing was written.
        line 2: the block with `a` and `B` needs `n` as soon as it's defined, but that's set by line 1, which has to wait for main(). Use `n` only inside a function's body.
        line 5: `c` is inside work that has to wait, so it couldn't be imported. Move it out to the top level.
        line 5: `d` is inside work that has to wait, so it couldn't be imported. Move it out to the top level.
        line 8: the block with `e` and `n` has to stay, but the name `n` already means something else on line 1, which has to wait for main(). Rename one of them.
      """)
  })
}

test "and an import * in a block that has a definition too" with scenarios {
  with_script("if __name__ == '__main__':\n  from turtle import *\n  def f(): pass\n", () => {
    expect run_command("in.py out.py").stderr.contains("line 1: `import *` is inside work")
  })
}

test "so is one that looks inside another module's list" with scenarios {
  with_script("from words import ALL\nmix(ALL)\ndef f(word=ALL[0]): pass\n", () => {
    expect run_command("in.py out.py") == failure(1, """
      in.py needs changes first, so nothing was written.
        line 3: `f` looks inside a value from another module as soon as it's defined, but that may be changed by line 2, which has to wait for main(). Move it above line 2.
      """)
  })
}

test "so is one that calculates with a list that work may have changed" with scenarios {
  with_script("import cards\nmix(cards.CARDS)\ndef f(deck=cards.CARDS * 2): pass\n", () => {
    expect run_command("in.py out.py") == failure(1, """
      in.py needs changes first, so nothing was written.
        line 3: `f` calculates with `CARDS` from another module as soon as it's defined, but that may be changed by line 2, which has to wait for main(). Move it above line 2.
      """)
  })
}

test "so is one that work may have found to be missing" with scenarios {
  with_script("try: greet()\nexcept: pass\ndef greet(): pass\n", () => {
    expect run_command("in.py out.py") == failure(1, """
      in.py needs changes first, so nothing was written.
        line 3: `greet` isn't defined yet on line 1, which has to wait for main(), and an `except` may notice that. Move it above line 1.
      """)
  })
}

test "so is one that work may have kept from failing" with scenarios {
  with_script("n = 0\nif n == 0: exit()\ndef f(x=1 / n): pass\n", () => {
    expect run_command("in.py out.py") == failure(1, """
      in.py needs changes first, so nothing was written.
        line 3: `f` calculates with `n` as soon as it's defined, but line 2, which has to wait for main(), may end the script because of that value. Use `n` only inside a function's body.
      """)
  })
}

test "so is one that calculates below an exit" with scenarios {
  with_script("exit()\ndef f(x=1 / 0): pass\n", () => {
    expect run_command("in.py out.py") == failure(1, """
      in.py needs changes first, so nothing was written.
        line 2: `f` calculates or looks something up as soon as it's defined, but line 1, which has to wait for main(), ends the script before it gets there. Do that only inside a function's body.
      """)
  })
}

test "so is an annotation that does something, since main() wouldn't run it" with scenarios {
  with_script("name: input('Who? ')\nprint('Hello')\n", () => {
    expect run_command("in.py out.py") == failure(1, """
      in.py needs changes first, so nothing was written.
        line 1: `input('Who? ')` is written as a type, after a colon, so Python wouldn't run it inside main(). If it's meant as the value, use `=`.
      """)
  })
}

test "a refusal gives the script's own name as its reason, and not an imported one" with scenarios {
  script = """
    from size import W
    def show(): draw(W)
    n = input()
    EDGE = W * n
    class K: size = show() + n
    """

  with_script(script, () => {
    expect run_command("in.py out.py").stderr.contains("line 5: `K` needs `n` as soon as")
  })
}

test "a script that isn't Python is refused" with scenarios {
  with_script("a = 1\nif a\n", () => {
    expect run_command("in.py out.py")
      == failure(1, "Python can't read in.py: line 2: expected ':'")
    expect run_command("gone.py out.py") == failure(2, "gone.py: no such file or folder")
    expect read_file("out.py") is none
  })
}

test "another file is only replaced on request, and the script never is" with scenarios {
  with_script("print()\n", () => {
    write_file("out.py", "mine")
    expect run_command("in.py out.py")
      == failure(2, "out.py already exists. To replace it, add --force.")
    expect read_file("out.py") == "mine"
    expect run_command("in.py out.py --force").exit_code == 0 and read_file("out.py") != "mine"

    expect run_command("in.py ./in.py --force")
      == failure(2, "./in.py is the script itself. Choose another name.")
    expect read_file("in.py") == "print()\n"
  })
}

test "values are passed as parameters, unless a function reassigns them" with scenarios {
  script = """
    TIP = 0.15
    orders = 0

    # Ask once.
    people = int(input("How many? "))

    def share(bill):
        return bill * (1 + TIP) / people  # each

    def order(bill):
        global orders
        orders += 1
        print(f"\{share(bill):.2f} each")

    order(40)
    """

  with_script(script, () => {
    expect run_command("in.py out.py").stdout == """
      Wrote out.py.
      main() now does the work of lines 5, 15.

      These functions have new parameters:
        share: people
        order: people

      These variables remain shared:
        orders: `order` reassigns it on line 12.

      """

    expect read_file("out.py") == """
      TIP = 0.15
      orders = 0


      def share(bill, people):
          return bill * (1 + TIP) / people  # each

      def order(bill, people):
          global orders
          orders += 1
          print(f"\{share(bill, people):.2f} each")


      def main():
          # Ask once.
          people = int(input("How many? "))

          order(40, people)


      if __name__ == "__main__":
          main()

      """
  })
}

test "an import that follows work is explained" with scenarios {
  with_script("print()\nimport pygame\n", () => {
    expect run_command("in.py a.py").stdout
      .ends_with("wait their turn:\n  line 2: `import pygame`\n")
    write_file("in.py", "print()\nimport pygame\nclass Ship(pygame.Sprite): pass\n")
    expect run_command("in.py b.py").stderr.ends_with("Move that import to the top.\n")
  })
}

test "each part of a statement that had to stay is explained" with scenarios {
  with_script("class Quiz:\n  print('hi')\n  name = input()\nprint()\n", () => {
    expect run_command("in.py out.py").stdout.ends_with("""
      on import:
        line 2: `print('hi')` is part of defining `Quiz`.
        line 3: `input()` is part of defining `Quiz`.

      """)
  })
}

const repeated_by_workers = "each worker process repeats this work as it starts, but wouldn't if "
  + "it were inside main(). Move it into a function that the workers call, or under the "
  + "`__name__` test and pass its results as arguments."

test "work that each worker process repeats is refused" with scenarios {
  filled = """
    import multiprocessing

    TABLE = \{}
    for i in range(4):
        TABLE[i] = i * i

    def look(n):
        return TABLE.get(n)

    if __name__ == "__main__":
        multiprocessing.set_start_method("spawn")
        with multiprocessing.Pool(2) as pool:
            print(pool.map(look, [1, 2, 3]))
    """

  loaded = """
    from concurrent.futures import ProcessPoolExecutor

    def load_rate():
        return 3

    def scale(n):
        return n * rate

    rate = load_rate()

    if __name__ == "__main__":
        with ProcessPoolExecutor(2) as pool:
            print(list(pool.map(scale, [1, 2, 3])))
    """

  (script, line) = each((filled, 4), (loaded, 9))
  with_script(script, () => {
    expect run_command("in.py out.py") == failure(1, """
      in.py needs changes first, so nothing was written.
        line {line}: {repeated_by_workers}
      """)

    expect read_file("out.py") is none
  })
}

test "each such statement is listed, beside any other problems" with scenarios {
  script = """
    import multiprocessing
    n = input()
    def f(x=n): pass
    if __name__ == "__main__":
        print(1)
    print(2)
    """

  with_script(script, () => {
    expect run_command("in.py out.py") == failure(1, """
      in.py needs changes first, so nothing was written.
        line 2: {repeated_by_workers}
        line 3: `f` needs `n` as soon as it's defined, but that's set by line 2, which has to wait for main(). Use `n` only inside a function's body.
        line 6: {repeated_by_workers}
      """)
  })
}

test "a script with all its work under the __name__ test may start workers" with scenarios {
  script = """
    from concurrent.futures import ProcessPoolExecutor
    import multiprocessing

    def square(n):
        return n * n

    if __name__ == "__main__":
        multiprocessing.set_start_method("spawn")
        with ProcessPoolExecutor(2) as pool:
            print(list(pool.map(square, [1, 2, 3])))
    """

  with_script(script, () => {
    expect run_command("in.py out.py").stdout
      == "Wrote out.py.\nmain() now does the work of lines 7-10.\n"
  })
}

test "a value that's made from an imported list waits for work that changes it" with scenarios {
  shuffled = """
    import random
    from cards import CARDS, WIDTH
    random.seed(1)
    random.shuffle(CARDS)
    print(WIDTH)
    EDGE = WIDTH * 2
    DECK = CARDS * 2
    print(DECK, EDGE)
    """

  dealt = """
    from cards import CARDS
    def deal(pile):
        return pile.pop()
    print(deal(CARDS))
    DECK = CARDS * 2
    print(DECK)
    """

  (script, moved, stayed) = each(
    (shuffled, "3-5, 7-8", "line 2: `from cards import CARDS, WIDTH`"),
    (dealt, "4-6", "line 1: `from cards import CARDS`"),
  )

  with_script(script, () => {
    expect run_command("in.py out.py").stdout == """
      Wrote out.py.
      main() now does the work of lines {moved}.

      These had to stay, so whatever they do still happens on import:
        {stayed} is part of setting up the imports.

      """
  })
}

test "variables last as long as a thread may need them" with scenarios {
  script = """
    import tempfile, threading, time

    def report(path):
        time.sleep(0.3)
        print(open(path).read())

    scratch = tempfile.NamedTemporaryFile("w")
    scratch.write("hello")
    scratch.flush()
    threading.Thread(target=report, args=(scratch.name,)).start()
    """

  with_script(script, () => {
    expect run_command("in.py out.py").stdout == """
      Wrote out.py.
      main() now does the work of lines 7-10.

      These variables remain shared:
        scratch: line 1 lets code run after main() returns, so it has to last.

      """

    expect (read_file("out.py") else "").contains("def main():\n    global scratch\n")
  })
}

test "one that's shared anyway keeps its reason" with scenarios {
  script = """
    class Pet:
        def __init__(self, name):
            self.name = name
        def __del__(self):
            print("bye", self.name)

    def rename():
        global a
        a.name = "Rex"

    a = Pet("Ann")
    b = Pet("Bo")
    rename()
    """

  with_script(script, () => {
    expect run_command("in.py out.py").stdout == """
      Wrote out.py.
      main() now does the work of lines 11-13.

      These variables remain shared:
        a: line 8 declares it global, though no function reassigns it.
        b: line 4 lets code run after main() returns, so it has to last.

      """
  })
}

test "unfinished code below an exit waits, so it still never runs" with scenarios {
  script = """
    import sys
    print("Part 1 done")
    sys.exit()
    TAX = 0.2
    PRICES = \{"tea": 2}
    COST = PRICES["coffee"]
    def taxed(price):
        return price * (1 + TAX)
    print(taxed(COST))
    """

  with_script(script, () => {
    expect run_command("in.py out.py").stdout
      == "Wrote out.py.\nmain() now does the work of lines 2-3, 6, 9.\n"
  })
}

test "--tests lists what to set before each function is called" with scenarios {
  script = """
    TIP = 0.15
    orders = 0
    people = int(input("How many? "))
    target = int(input("Target? "))

    def share(bill):
        return bill * (1 + TIP) / people

    def order(bill):
        global orders
        orders += 1
        return share(bill)

    def distance(n):
        return abs(n - target)

    def nearest(prices):
        return min(prices, key=distance)

    print(order(nearest([5, 40])))
    """

  with_script(script, () => {
    expect run_command("--tests test_out.py in.py out.py").stdout == """
      Wrote out.py.
      main() now does the work of lines 3-4, 20.

      These functions have new parameters:
        share: people
        order: people

      These variables remain shared:
        orders: `order` reassigns it on line 11.
        target: `distance` needs it, and line 18 hands that function to code that wouldn't pass it.

      Wrote test_out.py, with a test for each of these:
        share: ready.
        order: ready.
        distance: set target first.
        nearest: set target first.

      """
  })
}

test "it follows classes, their bases and menus" with scenarios {
  script = """
    rate = float(input("Rate? "))
    fee = int(input("Fee? "))

    class Account:
        def interest(self):
            return 100 * rate

    class Savings(Account):
        def cost(self):
            return fee

    def ask():
        return input("> ")

    def report():
        print(Savings().interest())

    def pay(account):
        return account.interest()

    MENU = \{"1": ask, "2": report}

    def choose(key):
        return MENU[key]()

    choose("2")
    """

  with_script(script, () => {
    expect run_command("--tests test_out.py in.py out.py").stdout == """
      Wrote out.py.
      main() now does the work of lines 1-2, 26.

      These variables remain shared:
        rate: `Account.interest` needs it on line 6, and a class can't be given parameters.
        fee: `Savings.cost` needs it on line 10, and a class can't be given parameters.

      Wrote test_out.py, with a test for each of these:
        Account: set rate first.
        Savings: set fee, rate first.
        ask: asks for input.
        report: set fee, rate first.
        pay: ready.
        choose: set fee, rate first; asks for input.

      """
  })
}

test "an exact copy is listed too" with scenarios {
  script = """
    def connect():
        global db
        db = \{}

    def count():
        return len(db)

    def main():
        connect()
        print(count())

    if __name__ == "__main__":
        main()
    """

  with_script(script, () => {
    expect run_command("--tests test_out.py in.py out.py").stdout == """
      Wrote out.py.
      There was no work to move, so it's an exact copy.

      Wrote test_out.py, with a test for each of these:
        connect: ready.
        count: set db first.
        main: set db first.

      """
  })
}

test "only what an import offers is listed" with scenarios {
  script = """
    import threading
    lives = 3
    name = input("Name? ")

    def greet():
        def shout():
            return name.upper()
        return shout()

    def hit():
        return lives - 1

    if __name__ == "__main__":
        def show():
            print(greet(), hit())
        lives = 5
        show()
    """

  with_script(script, () => {
    io.make_folders("tests")
    expect run_command("--tests tests/test_game.py in.py my-game.py").stdout == """
      Wrote my-game.py.
      main() now does the work of lines 3, 13-17.

      These variables remain shared:
        lives: `show` on line 15 may run after its value has changed.
        name: line 1 lets code run after main() returns, so it has to last.
        show: it's a definition under the `__name__` test on line 13.

      Wrote tests/test_game.py, with a test for each of these:
        greet: set name first.
        hit: ready.

      """

    expect (read_file("tests/test_game.py") else "").contains(`PLACE = "../my-game.py"`)
  })
}

// The simulated machine starts with a folder of its own.
fn files() -> List<Text> { io.list_names(".").filter(name => name != "data") }

const double = "def double(n):\n    return n * 2\n\nprint(double(int(input())))\n"

test "the script is organized in the same way with --tests" with scenarios {
  with_script(double, () => {
    plain = run_command("in.py out.py")
    organized = read_file("out.py")
    expect run_command("--force --tests t.py in.py out.py").stdout
      == "{plain.stdout}\nWrote t.py, with a test for each of these:\n  double: ready.\n"
    expect read_file("out.py") == organized and read_file("in.py") == double
  })
}

test "with nothing to list, the tests aren't written" with scenarios {
  with_script("print(\"Hello,\", input(\"Name? \"))\n", () => {
    expect run_command("--tests test_out.py in.py out.py").stdout == """
      Wrote out.py.
      main() now does the work of line 1.

      There are no functions or classes to test, so test_out.py wasn't written.

      """

    expect files() == ["in.py", "out.py"]
  })
}

test "trouble with either file leaves both as they were" with scenarios {
  script = each(double, "print()\n")
  never_replaced = "already exists, and a test file is never replaced. Choose another name."
  same = "is the organized file too. Choose another name for the tests."
  (arguments, message) = each(
    ("--force --tests mine.py in.py old.py", "mine.py {never_replaced}"),
    ("--force --tests in.py in.py new.py", "in.py {never_replaced}"),
    ("--force --tests old.py in.py old.py", "old.py {never_replaced}"),
    ("--force --tests ./new.py in.py new.py", "./new.py {same}"),
    ("--force --tests missing/t.py in.py old.py", "missing/t.py: no such file or folder"),
    ("--tests t.py in.py missing/new.py", "missing/new.py: no such file or folder"),
    ("--tests t.py in.py old.py", "old.py already exists. To replace it, add --force."),
    ("--force --tests t.py in.py in.py", "in.py is the script itself. Choose another name."),
  )

  with_script(script, () => {
    write_file("mine.py", "my tests")
    write_file("old.py", "old")
    expect run_command(arguments) == failure(2, message)
    expect files() == ["in.py", "mine.py", "old.py"]
    expect read_file("mine.py") == "my tests" and read_file("old.py") == "old"
    expect read_file("in.py") == script
  })
}

test "so does a script that's refused" with scenarios {
  with_script(each("def f(:\n", "n = input()\ndef f(x=n): pass\n"), () => {
    done = run_command("--tests t.py in.py out.py")
    expect done.exit_code == 1 and done.stdout == "" and files() == ["in.py"]
  })
}

test "so does a disk that fills up" with scenarios {
  room = each(0, 1000, 10_000)  // The last is enough for the tests, but not for the output too.
  with_script("{double}# {"long ".repeat(4000)}\n", () => {
    write_file("out.py", "old")
    scenarios.main_host().edit_disk(disk => { disk.free_bytes = room })
    done = run_command("--force --tests t.py in.py out.py")
    expect done.exit_code == 2 and done.stdout == ""
    expect done.stderr.contains(if room == 10_000 { "out.py" } else { "t.py" })
    expect files() == ["in.py", "out.py"] and read_file("out.py") == "old"
  })
}

test "of two runs that name the same tests, only one writes anything" with scenarios {
  with_script(double, () => {
    codes = tasks.map(["a.py", "b.py"], output => {
      run_command("--tests t.py in.py {output}").exit_code
    })

    winner = if codes[0] == 0 { "a.py" } else { "b.py" }
    expect codes.sorted() == [0, 2] and files() == [winner, "in.py", "t.py"]
    expect (read_file("t.py") else "").contains("PLACE = \"{winner}\"")
  })
}

const deck = """
  SUITS = "shdc"

  def make_deck():
      return [s + str(r) for s in SUITS for r in range(1, 14)]

  # every card
  DECK = make_deck()
  SIZE = len(DECK)

  def pick(i):
      return DECK[(i + offset) % SIZE]

  offset = int(input("Cut at? "))
  print(pick(3))
  """

const had_to_stay = "These had to stay, so whatever they do still happens on import:"

test "a list that would be a variable can be kept, even below work" with scenarios {
  script = "import helper\nprint()\nsizes = [1]\nN = len(sizes)\ndef f(): mix(sizes, N)\nf()\n"
  with_script(script, () => {
    expect run_command("--keep sizes in.py out.py").stdout == """
      Wrote out.py.
      main() now does the work of lines 2, 6.

      {had_to_stay}
        line 1: `import helper` is part of setting up the imports.
        line 3: you asked to keep `sizes`.

      """
  })
}

test "keeping a name that stays anyway changes nothing" with scenarios {
  (script, name) = each(
    (deck, "SUITS"),
    (deck, "pick"),
    ("import os\nimport os.path\nprint()\n", "os"),
    ("n = 0\nM = n + 1\ndef add():\n  global n\n  n += 1\nadd()\n", "n"),
    ("xs = [1]\nN = len(xs)\ndef f(x=xs): pass\nxs.append(2)\n", "xs"),
    ("xs = []\ndef add(): xs.append(1)\n", "xs"),
    ("import os\nif os.name == 'nt': A = 1\nelse: A = 2\nprint(A)\n", "A"),
    ("µ = 1\nprint(µ)\n", "µ"),  // Python reads this sign as the Greek letter.
  )

  with_script(script, () => {
    plain = run_command("in.py out.py")
    organized = read_file("out.py")
    expect plain.exit_code == 0 and run_command("--force --keep {name} in.py out.py") == plain
    expect read_file("out.py") == organized
  })
}

test "a name that isn't at the top level is a mistake in the option" with scenarios {
  (options, names) = each(
    ("--keep DECK --keep DEKC", "`DEKC`"),
    ("--keep i --keep s --keep print --keep i", "`i` or `s` or `print`"),
  )

  with_script(deck, () => {
    expect run_command("{options} in.py out.py")
      == failure(2, "in.py has no top-level name {names} to keep.")
    expect files() == ["in.py"]
  })
}

test "a variable that can't be kept is refused, with its line and what to do" with scenarios {
  set_once = "Set it on a line of its own at the top level, as in `n = ...`"
  waits = "which has to wait for main()"
  (script, line, why) = each(
    (
      "def start():\n    return 100\n\nn = start()\nn = n - int(input('Spend? '))\nprint(n)\n",
      4,
      "line 5 sets or deletes it again. Use another name there",
    ),
    (
      "def label(i):\n    return str(i)\n\nfor i in range(3):\n    n = label(i)\nprint(n)\n",
      5,
      "it's set as part of the work that starts on line 4. {set_once}",
    ),
    ("def f():\n  global n\n  n = 1\n", 3, "only a function sets it. {set_once}"),
    ("n: int\nprint()\n", 1, "it may have no value after an import. {set_once}"),
    (
      "a = input()\nn = a * 2\n",
      2,
      "it needs `a` from line 1, {waits}. Keep `a` too if it's a constant",
    ),
    (
      "print()\nimport helper\nn = helper.N\n",
      3,
      "it needs the import on line 2, {waits}. Move that import to the top",
    ),
    (
      "A = [1]\nmix(A)\nn = A[0]\n",
      3,
      "it would overtake line 2, {waits}. Move it above line 2 if it doesn't need that work",
    ),
  )

  with_script(script, () => {
    expect run_command("--keep n --tests t.py in.py out.py") == failure(1, """
      in.py needs changes first, so nothing was written.
        line {line}: `n` can't be kept, since {why}, or leave out `--keep n`.
      """)

    expect files() == ["in.py"]
  })
}

test "a kept call stays with its comments, and so does a constant that's made from it"
    with scenarios {
  options = each("--keep DECK", "--keep SIZE --keep DECK")
  with_script(deck, () => {
    expect run_command("{options} in.py out.py").stdout == """
      Wrote out.py.
      main() now does the work of lines 13-14.

      These functions have new parameters:
        pick: offset

      {had_to_stay}
        line 7: you asked to keep `DECK`.

      """

    expect (read_file("out.py") else "").contains("""
      # every card
      DECK = make_deck()
      SIZE = len(DECK)

      def pick(i, offset):
      """)
  })
}

test "keeping what it's made from doesn't keep it" with scenarios {
  with_script(deck, () => {
    expect run_command("--keep SUITS in.py out.py").stdout == """
      Wrote out.py.
      main() now does the work of lines 7-8, 13-14.

      These functions have new parameters:
        pick: DECK, SIZE, offset

      """
  })
}

test "a default may use a kept value, and each name is explained once, in line order"
    with scenarios {
  script = """
    class Point:
        def __init__(self, x, y):
            self.x = x
            self.y = y

    ORIGIN = Point(0, 0)
    HOME = Point(3, 4)  # where I live

    def distance(p, q=ORIGIN):
        return abs(p.x - q.x) + abs(p.y - q.y)

    def from_home(p):
        return distance(p, HOME)

    here = Point(int(input("x? ")), int(input("y? ")))
    print(distance(here), from_home(here))
    """

  with_script(script, () => {
    expect run_command("--keep HOME --keep ORIGIN --keep HOME in.py out.py").stdout == """
      Wrote out.py.
      main() now does the work of lines 15-16.

      {had_to_stay}
        line 6: you asked to keep `ORIGIN`.
        line 7: you asked to keep `HOME`.

      """
  })
}

test "if all the work is kept, the script is copied" with scenarios {
  script = """
    def squares(n):
        return [i * i for i in range(n)]

    TABLE = squares(10)

    def square(i):
        return TABLE[i]
    """

  with_script(script, () => {
    expect run_command("--keep TABLE in.py out.py").stdout == """
      Wrote out.py.
      There was no work to move, so it's an exact copy.

      {had_to_stay}
        line 4: you asked to keep `TABLE`.

      """

    expect read_file("out.py") == script
  })
}

test "a kept variable that a function reassigns remains shared" with scenarios {
  with_script("n = f()\ndef reset():\n  global n\n  n = 0\nreset()\n", () => {
    expect run_command("--keep n in.py out.py").stdout == """
      Wrote out.py.
      main() now does the work of line 5.

      These variables remain shared:
        n: `reset` reassigns it on line 4.

      {had_to_stay}
        line 1: you asked to keep `n`.

      """
  })
}

test "--tests doesn't ask for a kept variable" with scenarios {
  script = """
    import stock

    def price_list():
        return \{"tea": 2, "cake": 3}

    PRICES = price_list()

    class Order:
        def __init__(self, item):
            self.cost = PRICES[item] + fee

    def cheapest():
        return min(PRICES, key=PRICES.get)

    fee = int(input("Fee? "))
    print(Order(cheapest()).cost, stock.COUNT)
    """

  with_script(script, () => {
    expect run_command("--keep PRICES --tests test_out.py in.py out.py").stdout == """
      Wrote out.py.
      main() now does the work of lines 15-16.

      These variables remain shared:
        fee: `Order.__init__` needs it on line 10, and a class can't be given parameters.

      {had_to_stay}
        line 1: `import stock` is part of setting up the imports.
        line 6: you asked to keep `PRICES`.

      Wrote test_out.py, with a test for each of these:
        price_list: ready.
        Order: set fee first.
        cheapest: ready.

      """
  })
}

test "a class that's made by a call remains shared, so that pickle can find it" with scenarios {
  script = """
    import pickle
    from collections import namedtuple
    Score = namedtuple("Score", ["name", "points"])
    scores = list(map(Score, ["Ann", "Bob"], [3, 5]))
    with open("scores.dat", "wb") as file:
        pickle.dump(scores, file)
    """

  with_script(script, () => {
    expect run_command("in.py out.py").stdout == """
      Wrote out.py.
      main() now does the work of lines 4-6.

      These variables remain shared:
        Score: line 3 makes a class, which Python may look up by its name.

      """
  })
}

test "so does one that depends on work" with scenarios {
  script = """
    import pickle
    from collections import namedtuple

    def blank(value):
        return Row(value, filler)

    filler = input("Filler? ")
    Row = namedtuple("Row", ["name", "day" + input("Day? ")])
    with open("rows.dat", "wb") as file:
        pickle.dump(blank("Ann"), file)
    """

  with_script(script, () => {
    expect run_command("in.py out.py").stdout == """
      Wrote out.py.
      main() now does the work of lines 7-10.

      These functions have new parameters:
        blank: filler

      These variables remain shared:
        Row: line 8 makes a class, which Python may look up by its name.

      """
  })
}

test "a calculation between two readings of the clock waits, and a literal doesn't" with scenarios {
  script = """
    import time
    start = time.time()
    LIVES = 3
    total = sum(n * n for n in range(20_000_000))
    print(f"\{time.time() - start:.1f} seconds", LIVES)
    """

  with_script(script, () => {
    expect run_command("in.py out.py").stdout
      == "Wrote out.py.\nmain() now does the work of lines 2, 4-5.\n"
  })
}

test "a function may read the clock, and what a definition needs still stays" with scenarios {
  script = """
    from time import perf_counter

    def now():
        return perf_counter()

    COUNT = 1000 * 2000
    start = now()
    SIDE = 4 * 5
    def area(side=SIDE):
        return side * side
    total = sum(n * n for n in range(COUNT))
    print(total, area(), now() - start > 0.005)
    DOUBLE = COUNT * 2
    print(DOUBLE)
    """

  with_script(script, () => {
    expect run_command("in.py out.py").stdout
      == "Wrote out.py.\nmain() now does the work of lines 7, 11-12, 14.\n"
  })
}

test "a logger that's fetched below the configuring of logging waits its turn" with scenarios {
  script = """
    import logging.config
    logging.config.dictConfig(\{
        "version": 1,
        "handlers": \{"file": \{"class": "logging.FileHandler", "filename": "app.log"}},
        "root": \{"handlers": ["file"]},
    })
    logger = logging.getLogger(__name__)
    logger.error("Payment failed")
    """

  with_script(script, () => {
    expect run_command("in.py out.py").stdout
      == "Wrote out.py.\nmain() now does the work of lines 2-8.\n"
  })
}

test "a function may do the configuring" with scenarios {
  script = """
    import logging.config

    def configure():
        logging.config.fileConfig("log.ini")

    def pay():
        logger.error("Payment failed")

    configure()
    logger = logging.getLogger("shop")
    pay()
    """

  with_script(script, () => {
    expect run_command("in.py out.py").stdout == """
      Wrote out.py.
      main() now does the work of lines 9-11.

      These functions have new parameters:
        pay: logger

      """
  })
}

test "a definition that needs such a logger is refused" with scenarios {
  script = """
    import logging.config
    logging.config.fileConfig("log.ini")
    log = logging.getLogger("shop")
    def pay(log=log): pass
    class Till: log = logging.getLogger("till")
    """

  with_script(script, () => {
    expect run_command("in.py out.py") == failure(1, """
      in.py needs changes first, so nothing was written.
        line 4: `pay` needs `log` as soon as it's defined, but that's set by line 3, which has to wait for main(). Use `log` only inside a function's body.
        line 5: `Till` fetches a logger as soon as it's defined, but logging may be configured by line 2, which has to wait for main(). Fetch it only inside a function's body.
      """)
  })
}

const sets_name = "this changes `__name__`, which is how Python tells running the file from "
  + "importing it. Use another name, such as `title`."

test "a script that sets its own __name__ is refused" with scenarios {
  script = """
    __name__ = "Guessing game"
    __author__ = "Ann"
    print("Welcome to", __name__)
    """

  with_script(script, () => {
    expect run_command("in.py out.py")
      == failure(1, "in.py needs changes first, so nothing was written.\n  line 1: {sets_name}")
    expect read_file("out.py") is none
  })
}

test "it's still copied if it has no work, but not if it has a call to wait for" with scenarios {
  script = "def go(): pass\n__name__ = '__main__'\n"
  with_script(script, () => {
    expect run_command("in.py a.py").exit_code == 0 and read_file("a.py") == script
    write_file("in.py", "{script}if __name__ == '__main__': go()\n")
    expect run_command("in.py b.py")
      == failure(1, "in.py needs changes first, so nothing was written.\n  line 2: {sets_name}")
  })
}

const imports_game = "this imports `game`, the script's own name, and that would no longer run its "
  + "work. To repeat the work, use a loop or a function. If you meant another module, rename your "
  + "file."

test "a script that imports itself is refused" with scenarios {
  script = """
    print("Round")
    if input("Again? ") == "y":
        import game
    """

  scenarios.run(main, autostart: false, files: [("game.py", script)], () => {
    expect run_command("game.py out.py") == failure(
      1,
      "game.py needs changes first, so nothing was written.\n  line 3: {imports_game}",
    )
    expect read_file("out.py") is none
  })
}

test "only the file's own name counts, and only if there's work to move" with scenarios {
  (file, code, exit_code) = each(
    ("my games/game.py", "def again():\n  from game import score\nprint()", 1),
    ("game.pyw", "import game.levels\nprint()", 1),
    ("game.py", "def again():\n  from . import game\nprint()", 1),
    ("game.py", "def again():\n  from .game import score\nprint()", 1),
    ("time.py", "import time\nprint()", 1),
    ("game/play.py", "import game\nprint()", 0),
    ("game.old.py", "import game\nprint()", 0),
    ("game.py", "import Game, out\nprint()", 0),
    ("game.py", "def go():\n  import game\nif __name__ == '__main__': go()", 0),
  )

  scenarios.run(main, autostart: false, files: [(file, code)], () => {
    result = run_command("'{file}' out.py")
    expect result.exit_code == exit_code
    expect result.stderr.contains("the script's own name") == (exit_code == 1)
  })
}

test "a function with a default or a * gets its new parameter by keyword" with scenarios {
  script = """
    # Ask once.
    rate = int(input("Rate? "))

    def pay(hours=8):
        return hours * rate  # no overtime

    def total(*days):
        return sum(pay(d) for d in days)

    print(pay(), total(1, 2))

    """

  organized = """
    def pay(hours=8, *, rate):
        return hours * rate  # no overtime

    def total(*days, rate):
        return sum(pay(d, rate=rate) for d in days)


    def main():
        # Ask once.
        rate = int(input("Rate? "))

        print(pay(rate=rate), total(1, 2, rate=rate))


    if __name__ == "__main__":
        main()

    """

  with_script(script, () => {
    expect run_command("in.py out.py") == success("""
      Wrote out.py.
      main() now does the work of lines 2, 10.

      These functions have new parameters:
        pay: rate
        total: rate
      """)

    expect read_file("out.py") == organized
    expect run_command("in.py out.py")
      == failure(2, "out.py already exists. To replace it, add --force.")
    expect read_file("out.py") == organized
  })
}

test "a default that needs an answer is refused, and the old output is left alone" with scenarios {
  script = """
    name = input("Name? ")

    def greet(who=name):
        print("Hello", who)

    greet()

    """

  options = each("", "--force ")
  with_script(script, () => {
    write_file("out.py", "old")
    expect run_command("{options}in.py out.py") == failure(1, """
      in.py needs changes first, so nothing was written.
        line 3: `greet` needs `name` as soon as it's defined, but that's set by line 1, which has to wait for main(). Use `name` only inside a function's body.
      """)

    expect read_file("out.py") == "old"
  })
}

test "run_main() passes the script's own main() its variables, and has its late imports"
    with scenarios {
  script = """
    def main():
        print("Hello", name)

    name = input("Name? ")
    import banner
    main()

    """

  with_script(script, () => {
    expect run_command("in.py out.py") == success("""
      Wrote out.py.
      run_main() now does the work of lines 4-6.

      These functions have new parameters:
        main: name

      These imports may depend on the work above them, so they wait their turn:
        line 5: `import banner`
      """)

    expect read_file("out.py") == """
      def main(name):
          print("Hello", name)


      def run_main():
          name = input("Name? ")
          import banner
          main(name)


      if __name__ == "__main__":
          run_main()

      """
  })
}

test "a kept list stays, along with a timed calculation that the workers need" with scenarios {
  script = """
    import multiprocessing, time

    def scale(n):
        return n * SIZE

    names = ["Ann"]
    if __name__ == "__main__":
        start = time.time()
    SIZE = 4 * 5
    if __name__ == "__main__":
        names.append("Bo")
        with multiprocessing.Pool(1) as pool:
            print(pool.map(scale, [1]), names, time.time() >= start)

    """

  with_script(script, () => {
    expect run_command("--keep names in.py out.py") == success("""
      Wrote out.py.
      main() now does the work of lines 7-8, 10-13.

      {had_to_stay}
        line 6: you asked to keep `names`.
      """)

    expect read_file("out.py") == """
      import multiprocessing, time

      def scale(n):
          return n * SIZE

      names = ["Ann"]
      SIZE = 4 * 5


      def main():
          start = time.time()
          names.append("Bo")
          with multiprocessing.Pool(1) as pool:
              print(pool.map(scale, [1]), names, time.time() >= start)


      if __name__ == "__main__":
          main()

      """
  })
}

test "after an import *, sleep still only reads its value, and a clock still counts"
    with scenarios {
  script = """
    from time import *
    from sizes import WIDTH
    sleep(WIDTH)
    EDGE = WIDTH * 2
    start = perf_counter()
    AREA = WIDTH * WIDTH
    print(perf_counter() >= start, EDGE, AREA)

    """

  with_script(script, () => {
    expect run_command("in.py out.py") == success("""
      Wrote out.py.
      main() now does the work of lines 3, 5-7.

      {had_to_stay}
        line 2: `from sizes import WIDTH` is part of setting up the imports.
      """)

    expect read_file("out.py") == """
      from time import *
      from sizes import WIDTH
      EDGE = WIDTH * 2


      def main():
          sleep(WIDTH)
          start = perf_counter()
          AREA = WIDTH * WIDTH
          print(perf_counter() >= start, EDGE, AREA)


      if __name__ == "__main__":
          main()

      """
  })
}

test "a dictConfig from an import * holds back only the loggers below it" with scenarios {
  script = """
    import logging
    from logging.config import *
    early = logging.getLogger("early")
    dictConfig(\{"version": 1})
    late = logging.getLogger("late")
    print(early.disabled, late.disabled)

    """

  with_script(script, () => {
    expect run_command("in.py out.py")
      == success("Wrote out.py.\nmain() now does the work of lines 4-6.")
    expect read_file("out.py") == """
      import logging
      from logging.config import *
      early = logging.getLogger("early")


      def main():
          dictConfig(\{"version": 1})
          late = logging.getLogger("late")
          print(early.disabled, late.disabled)


      if __name__ == "__main__":
          main()

      """
  })
}

test "a class that's made twice is refused if the workers would miss the second" with scenarios {
  script = """
    import multiprocessing
    from collections import namedtuple
    Row = namedtuple("Row", ["a", "b"], defaults=[0])
    Row = namedtuple("Row", ["a"])
    if __name__ == "__main__":
        with multiprocessing.Pool(1) as pool:
            print(pool.map(Row, [1]))

    """

  with_script(script, () => {
    expect run_command("in.py out.py") == failure(1, """
      in.py needs changes first, so nothing was written.
        line 4: {repeated_by_workers}
      """)

    expect read_file("out.py") is none
  })
}
