// Definitions that depend on work, and code that only works at the top level.
import server/scenarios { read_file, run_command, write_file }
import /src/main { refusal, with_script }

test "every definition that depends on work is reported, and nothing is written" with scenarios {
  script = """
    name = input()
    def greet(who=name): pass
    SIZES = [1]
    mix(SIZES)
    class Box: size = SIZES[0]
    def name(): pass
    def ask(answer=input()): pass
    from math import *
    while True:
        def turn(): pass
    print(globals())
    """

  with_script(script, () => {
    expect run_command("in.py out.py") == refusal("""
      line 2: `greet` needs `name` as soon as it's defined, but that's set by line 1, which has to wait for main(). Use `name` only inside a function's body.
      line 5: `Box` looks inside `SIZES` as soon as it's defined, but that may be changed by line 4, which has to wait for main(). Use `SIZES` only inside a function's body.
      line 6: the name `name` already means something else on line 1, which has to wait for main(). Rename one of them.
      line 7: `ask` runs `input()` as soon as it's defined, and that would overtake line 1, which has to wait for main(). Move it above line 1.
      line 8: `import *` may replace names that are used by line 1, which has to wait for main(). Move it above line 1.
      line 9: `turn` is inside work that has to wait, so it couldn't be imported. Move it out to the top level.
      line 11: `globals` can reach any variable by its name, so none can be moved safely. Use a dict instead.
      """)

    expect read_file("out.py") is none
  })
}

test "a default that needs an answer is refused, and the old output is left alone" with scenarios {
  script = """
    name = input("Name? ")

    def greet(who=name):
        print("Hello", who)

    greet()

    """

  options = each("", "--force ")
  with_script(script, () => {
    write_file("out.py", "old")
    expect run_command("{options}in.py out.py") == refusal("""
      line 3: `greet` needs `name` as soon as it's defined, but that's set by line 1, which has to wait for main(). Use `name` only inside a function's body.
      """)

    expect read_file("out.py") == "old"
  })
}

test "each of several refused definitions in one block is named" with scenarios {
  script = """
    n = input()
    if n:
      def a(): pass
      class B: pass
    for _ in n:
      def c(): pass
      def d(): pass
    if True:
      def e(): pass
      def n(): pass
    """

  with_script(script, () => {
    expect run_command("in.py out.py") == refusal("""
      line 2: the block with `a` and `B` needs `n` as soon as it's defined, but that's set by line 1, which has to wait for main(). Use `n` only inside a function's body.
      line 5: `c` is inside work that has to wait, so it couldn't be imported. Move it out to the top level.
      line 5: `d` is inside work that has to wait, so it couldn't be imported. Move it out to the top level.
      line 8: the block with `e` and `n` has to stay, but the name `n` already means something else on line 1, which has to wait for main(). Rename one of them.
      """)
  })
}

test "an import * inside work is refused, even beside a definition" with scenarios {
  with_script("if __name__ == '__main__':\n  from turtle import *\n  def f(): pass\n", () => {
    expect run_command("in.py out.py").stderr.contains("line 1: `import *` is inside work")
  })
}

test "a definition is refused if it looks inside another module's list after work" with scenarios {
  with_script("from words import ALL\nmix(ALL)\ndef f(word=ALL[0]): pass\n", () => {
    expect run_command("in.py out.py") == refusal("""
      line 3: `f` looks inside a value from another module as soon as it's defined, but that may be changed by line 2, which has to wait for main(). Move it above line 2.
      """)
  })
}

test "a definition is refused if it calculates with a list that work may have changed"
    with scenarios {
  with_script("import cards\nmix(cards.CARDS)\ndef f(deck=cards.CARDS * 2): pass\n", () => {
    expect run_command("in.py out.py") == refusal("""
      line 3: `f` calculates with `CARDS` from another module as soon as it's defined, but that may be changed by line 2, which has to wait for main(). Move it above line 2.
      """)
  })
}

test "a definition is refused if work may have found it to be missing" with scenarios {
  with_script("try: greet()\nexcept: pass\ndef greet(): pass\n", () => {
    expect run_command("in.py out.py") == refusal("""
      line 3: `greet` isn't defined yet on line 1, which has to wait for main(), and an `except` may notice that. Move it above line 1.
      """)
  })
}

test "a definition is refused if work may have kept it from failing" with scenarios {
  with_script("n = 0\nif n == 0: exit()\ndef f(x=1 / n): pass\n", () => {
    expect run_command("in.py out.py") == refusal("""
      line 3: `f` calculates with `n` as soon as it's defined, but line 2, which has to wait for main(), may end the script because of that value. Use `n` only inside a function's body.
      """)
  })
}

test "a definition is refused if it calculates below an exit" with scenarios {
  with_script("exit()\ndef f(x=1 / 0): pass\n", () => {
    expect run_command("in.py out.py") == refusal("""
      line 2: `f` calculates or looks something up as soon as it's defined, but line 1, which has to wait for main(), ends the script before it gets there. Do that only inside a function's body.
      """)
  })
}

test "an annotation with an effect is refused, since main() wouldn't run it" with scenarios {
  with_script("name: input('Who? ')\nprint('Hello')\n", () => {
    expect run_command("in.py out.py") == refusal("""
      line 1: `input('Who? ')` is written as a type, after a colon, so Python wouldn't run it inside main(). If it's meant as the value, use `=`.
      """)
  })
}

test "a refusal gives the script's own name as its reason, and not an imported one" with scenarios {
  script = """
    from size import W
    def show(): draw(W)
    n = input()
    EDGE = W * n
    class K: size = show() + n
    """

  with_script(script, () => {
    expect run_command("in.py out.py").stderr.contains("line 5: `K` needs `n` as soon as")
  })
}
