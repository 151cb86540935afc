// What --keep keeps, and what it refuses.
import server/scenarios { read_file, run_command }
import /src/main { failure, files, had_to_stay, refusal, with_script }

const deck = """
  SUITS = "shdc"

  def make_deck():
      return [s + str(r) for s in SUITS for r in range(1, 14)]

  # every card
  DECK = make_deck()
  SIZE = len(DECK)

  def pick(i):
      return DECK[(i + offset) % SIZE]

  offset = int(input("Cut at? "))
  print(pick(3))
  """

test "a kept call stays with its comments, and so does a constant that's made from it"
    with scenarios {
  options = each("--keep DECK", "--keep SIZE --keep DECK")
  with_script(deck, () => {
    expect run_command("{options} in.py out.py").stdout == """
      Wrote out.py.
      main() now does the work of lines 13-14.

      These functions have new parameters:
        pick: offset

      {had_to_stay}
        line 7: you asked to keep `DECK`.

      """

    expect (read_file("out.py") else "").contains("""
      # every card
      DECK = make_deck()
      SIZE = len(DECK)

      def pick(i, offset):
      """)
  })
}

test "a list that would be a variable can be kept, even below work" with scenarios {
  script = "import helper\nprint()\nsizes = [1]\nN = len(sizes)\ndef f(): mix(sizes, N)\nf()\n"
  with_script(script, () => {
    expect run_command("--keep sizes in.py out.py").stdout == """
      Wrote out.py.
      main() now does the work of lines 2, 6.

      {had_to_stay}
        line 1: `import helper` is part of setting up the imports.
        line 3: you asked to keep `sizes`.

      """
  })
}

test "a default may use a kept value, and each name is explained once, in line order"
    with scenarios {
  script = """
    class Point:
        def __init__(self, x, y):
            self.x = x
            self.y = y

    ORIGIN = Point(0, 0)
    HOME = Point(3, 4)  # where I live

    def distance(p, q=ORIGIN):
        return abs(p.x - q.x) + abs(p.y - q.y)

    def from_home(p):
        return distance(p, HOME)

    here = Point(int(input("x? ")), int(input("y? ")))
    print(distance(here), from_home(here))
    """

  with_script(script, () => {
    expect run_command("--keep HOME --keep ORIGIN --keep HOME in.py out.py").stdout == """
      Wrote out.py.
      main() now does the work of lines 15-16.

      {had_to_stay}
        line 6: you asked to keep `ORIGIN`.
        line 7: you asked to keep `HOME`.

      """
  })
}

test "if all the work is kept, the script is copied" with scenarios {
  script = """
    def squares(n):
        return [i * i for i in range(n)]

    TABLE = squares(10)

    def square(i):
        return TABLE[i]
    """

  with_script(script, () => {
    expect run_command("--keep TABLE in.py out.py").stdout == """
      Wrote out.py.
      There was no work to move, so it's an exact copy.

      {had_to_stay}
        line 4: you asked to keep `TABLE`.

      """

    expect read_file("out.py") == script
  })
}

test "a kept variable that a function reassigns remains shared" with scenarios {
  with_script("n = f()\ndef reset():\n  global n\n  n = 0\nreset()\n", () => {
    expect run_command("--keep n in.py out.py").stdout == """
      Wrote out.py.
      main() now does the work of line 5.

      These variables remain shared:
        n: `reset` reassigns it on line 4.

      {had_to_stay}
        line 1: you asked to keep `n`.

      """
  })
}

test "keeping a name that stays anyway changes nothing" with scenarios {
  (script, name) = each(
    (deck, "SUITS"),
    (deck, "pick"),
    ("import os\nimport os.path\nprint()\n", "os"),
    ("n = 0\nM = n + 1\ndef add():\n  global n\n  n += 1\nadd()\n", "n"),
    ("xs = [1]\nN = len(xs)\ndef f(x=xs): pass\nxs.append(2)\n", "xs"),
    ("xs = []\ndef add(): xs.append(1)\n", "xs"),
    ("import os\nif os.name == 'nt': A = 1\nelse: A = 2\nprint(A)\n", "A"),
    ("µ = 1\nprint(µ)\n", "µ"),  // Python reads this sign as the Greek letter.
  )

  with_script(script, () => {
    plain = run_command("in.py out.py")
    organized = read_file("out.py")
    expect plain.exit_code == 0 and run_command("--force --keep {name} in.py out.py") == plain
    expect read_file("out.py") == organized
  })
}

test "keeping a constant that a call reads doesn't keep the call" with scenarios {
  with_script(deck, () => {
    expect run_command("--keep SUITS in.py out.py").stdout == """
      Wrote out.py.
      main() now does the work of lines 7-8, 13-14.

      These functions have new parameters:
        pick: DECK, SIZE, offset

      """
  })
}

test "keeping a name that isn't at the top level is a mistake in the option" with scenarios {
  (options, names) = each(
    ("--keep DECK --keep DEKC", "`DEKC`"),
    ("--keep i --keep s --keep print --keep i", "`i` or `s` or `print`"),
  )

  with_script(deck, () => {
    expect run_command("{options} in.py out.py")
      == failure(2, "in.py has no top-level name {names} to keep.")
    expect files() == ["in.py"]
  })
}

test "a variable that can't be kept is refused, with its line and what to do" with scenarios {
  set_once = "Set it on a line of its own at the top level, as in `n = ...`"
  waits = "which has to wait for main()"
  (script, line, why) = each(
    (
      "def start():\n    return 100\n\nn = start()\nn = n - int(input('Spend? '))\nprint(n)\n",
      4,
      "line 5 sets or deletes it again. Use another name there",
    ),
    (
      "def label(i):\n    return str(i)\n\nfor i in range(3):\n    n = label(i)\nprint(n)\n",
      5,
      "it's set as part of the work that starts on line 4. {set_once}",
    ),
    ("def f():\n  global n\n  n = 1\n", 3, "only a function sets it. {set_once}"),
    ("n: int\nprint()\n", 1, "it may have no value after an import. {set_once}"),
    (
      "a = input()\nn = a * 2\n",
      2,
      "it needs `a` from line 1, {waits}. Keep `a` too if it's a constant",
    ),
    (
      "print()\nimport helper\nn = helper.N\n",
      3,
      "it needs the import on line 2, {waits}. Move that import to the top",
    ),
    (
      "A = [1]\nmix(A)\nn = A[0]\n",
      3,
      "it would overtake line 2, {waits}. Move it above line 2 if it doesn't need that work",
    ),
  )

  with_script(script, () => {
    expect run_command("--keep n --tests t.py in.py out.py") == refusal("""
      line {line}: `n` can't be kept, since {why}, or leave out `--keep n`.
      """)

    expect files() == ["in.py"]
  })
}
