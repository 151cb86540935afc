// These tests run the real main, with the real Python, on a simulated machine. So do those in
// end_to_end/, which has a file for each other subject, and uses these helpers.
import server/scenarios { CommandResult, read_file, run_command, write_file }

pub fn with_file(name: Str, script: Str, scene: fn()) {
  scenarios.run(main, autostart: false, files: [(name, script)], scene)
}

pub fn with_script(script: Str, scene: fn()) { with_file("in.py", script, scene) }

pub fn success(explanation: Str) -> CommandResult {
  CommandResult { exit_code: 0, stdout: "{explanation}\n" }
}

pub fn failure(exit_code: u8, message: Str) -> CommandResult {
  CommandResult { exit_code, stderr: "organize: {message}\n" }
}

// `reasons` has a line for each.
pub fn refusal(reasons: Str, script: Str = "in.py") -> CommandResult {
  listed = reasons.lines().map(reason => "\n  {reason}").join("")
  failure(1, "{script} needs changes first, so nothing was written.{listed}")
}

// The simulated machine starts with a folder of its own.
pub fn files() -> List<Text> { io.list_names(".").filter(name => name != "data") }

pub const had_to_stay = "These had to stay, so whatever they do still happens on import:"

test "the work moves, and what had to stay is explained" with scenarios {
  script = "import helper\nclass K:\n    print('made')\nprint(1)\nA = 2\nprint(A)\nprint(3)\n"
  with_script(script, () => {
    expect run_command("in.py out.py").stdout == """
      Wrote out.py.
      main() now does the work of lines 4, 6-7.

      These had to stay, so whatever they do still happens on import:
        line 1: `import helper` is part of setting up the imports.
        line 3: `print('made')` is part of defining `K`.

      """

    expect read_file("in.py") == script
    expect read_file("out.py") == """
      import helper
      class K:
          print('made')


      A = 2


      def main():
          print(1)
          print(A)
          print(3)


      if __name__ == "__main__":
          main()

      """
  })
}

test "values are passed as parameters, unless a function reassigns them" with scenarios {
  script = """
    TIP = 0.15
    orders = 0

    # Ask once.
    people = int(input("How many? "))

    def share(bill):
        return bill * (1 + TIP) / people  # each

    def order(bill):
        global orders
        orders += 1
        print(f"\{share(bill):.2f} each")

    order(40)
    """

  with_script(script, () => {
    expect run_command("in.py out.py").stdout == """
      Wrote out.py.
      main() now does the work of lines 5, 15.

      These functions have new parameters:
        share: people
        order: people

      These variables remain shared:
        orders: `order` reassigns it on line 12.

      """

    expect read_file("out.py") == """
      TIP = 0.15
      orders = 0


      def share(bill, people):
          return bill * (1 + TIP) / people  # each

      def order(bill, people):
          global orders
          orders += 1
          print(f"\{share(bill, people):.2f} each")


      def main():
          # Ask once.
          people = int(input("How many? "))

          order(40, people)


      if __name__ == "__main__":
          main()

      """
  })
}

test "a function with a default or a * gets its new parameter by keyword" with scenarios {
  script = """
    # Ask once.
    rate = int(input("Rate? "))

    def pay(hours=8):
        return hours * rate  # no overtime

    def total(*days):
        return sum(pay(d) for d in days)

    print(pay(), total(1, 2))

    """

  organized = """
    def pay(hours=8, *, rate):
        return hours * rate  # no overtime

    def total(*days, rate):
        return sum(pay(d, rate=rate) for d in days)


    def main():
        # Ask once.
        rate = int(input("Rate? "))

        print(pay(rate=rate), total(1, 2, rate=rate))


    if __name__ == "__main__":
        main()

    """

  with_script(script, () => {
    expect run_command("in.py out.py") == success("""
      Wrote out.py.
      main() now does the work of lines 2, 10.

      These functions have new parameters:
        pay: rate
        total: rate
      """)

    expect read_file("out.py") == organized
    expect run_command("in.py out.py")
      == failure(2, "out.py already exists. To replace it, add --force.")
    expect read_file("out.py") == organized
  })
}

test "a script with no work to move is copied" with scenarios {
  script =
    each("", "A = 1\r\ndef f(): pass", "def go(): pass\nif __name__ == '__main__':\n  go()\n")
  with_script(script, () => {
    expect run_command("in.py out.py").stdout
      == "Wrote out.py.\nThere was no work to move, so it's an exact copy.\n"
    expect read_file("out.py") == script
  })
}

test "the script's own main() is left as it is" with scenarios {
  with_script("def main(): pass\nmain()\n", () => {
    expect run_command("in.py a.py").stdout.contains("The call on line 2 now waits")
    write_file("in.py", "def main(): pass\nprint()\nmain()\n")
    expect run_command("in.py b.py").stdout.contains("run_main() now does the work of lines 2-3.")
  })
}

test "run_main() passes the script's own main() its variables, and has its late imports"
    with scenarios {
  script = """
    def main():
        print("Hello", name)

    name = input("Name? ")
    import banner
    main()

    """

  with_script(script, () => {
    expect run_command("in.py out.py") == success("""
      Wrote out.py.
      run_main() now does the work of lines 4-6.

      These functions have new parameters:
        main: name

      These imports may depend on the work above them, so they wait their turn:
        line 5: `import banner`
      """)

    expect read_file("out.py") == """
      def main(name):
          print("Hello", name)


      def run_main():
          name = input("Name? ")
          import banner
          main(name)


      if __name__ == "__main__":
          run_main()

      """
  })
}

test "an import that follows work is explained" with scenarios {
  with_script("print()\nimport pygame\n", () => {
    expect run_command("in.py a.py").stdout
      .ends_with("wait their turn:\n  line 2: `import pygame`\n")
    write_file("in.py", "print()\nimport pygame\nclass Ship(pygame.Sprite): pass\n")
    expect run_command("in.py b.py").stderr.ends_with("Move that import to the top.\n")
  })
}

test "each part of a statement that had to stay is explained" with scenarios {
  with_script("class Quiz:\n  print('hi')\n  name = input()\nprint()\n", () => {
    expect run_command("in.py out.py").stdout.ends_with("""
      on import:
        line 2: `print('hi')` is part of defining `Quiz`.
        line 3: `input()` is part of defining `Quiz`.

      """)
  })
}

test "a value that's made from an imported list waits for work that changes it" with scenarios {
  shuffled = """
    import random
    from cards import CARDS, WIDTH
    random.seed(1)
    random.shuffle(CARDS)
    print(WIDTH)
    EDGE = WIDTH * 2
    DECK = CARDS * 2
    print(DECK, EDGE)
    """

  dealt = """
    from cards import CARDS
    def deal(pile):
        return pile.pop()
    print(deal(CARDS))
    DECK = CARDS * 2
    print(DECK)
    """

  (script, moved, stayed) = each(
    (shuffled, "3-5, 7-8", "line 2: `from cards import CARDS, WIDTH`"),
    (dealt, "4-6", "line 1: `from cards import CARDS`"),
  )

  with_script(script, () => {
    expect run_command("in.py out.py").stdout == """
      Wrote out.py.
      main() now does the work of lines {moved}.

      These had to stay, so whatever they do still happens on import:
        {stayed} is part of setting up the imports.

      """
  })
}

test "unfinished code below an exit waits, so it still never runs" with scenarios {
  script = """
    import sys
    print("Part 1 done")
    sys.exit()
    TAX = 0.2
    PRICES = \{"tea": 2}
    COST = PRICES["coffee"]
    def taxed(price):
        return price * (1 + TAX)
    print(taxed(COST))
    """

  with_script(script, () => {
    expect run_command("in.py out.py").stdout
      == "Wrote out.py.\nmain() now does the work of lines 2-3, 6, 9.\n"
  })
}
