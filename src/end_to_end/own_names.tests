// Scripts that set their own `__name__`, or import their own file.
import server/scenarios { read_file, run_command, write_file }
import /src/main { refusal, with_file, with_script }

const sets_name = "this changes `__name__`, which is how Python tells running the file from "
  + "importing it. Use another name, such as `title`."

test "a script that sets its own __name__ is refused" with scenarios {
  script = """
    __name__ = "Guessing game"
    __author__ = "Ann"
    print("Welcome to", __name__)
    """

  with_script(script, () => {
    expect run_command("in.py out.py") == refusal("line 1: {sets_name}")
    expect read_file("out.py") is none
  })
}

test "a script that sets __name__ is only copied if it has no work, not even one call"
    with scenarios {
  script = "def go(): pass\n__name__ = '__main__'\n"
  with_script(script, () => {
    expect run_command("in.py a.py").exit_code == 0 and read_file("a.py") == script
    write_file("in.py", "{script}if __name__ == '__main__': go()\n")
    expect run_command("in.py b.py") == refusal("line 2: {sets_name}")
  })
}

const imports_game = "this imports `game`, the script's own name, and that would no longer run its "
  + "work. To repeat the work, use a loop or a function. If you meant another module, rename your "
  + "file."

test "a script that imports itself is refused" with scenarios {
  script = """
    print("Round")
    if input("Again? ") == "y":
        import game
    """

  with_file("game.py", script, () => {
    expect run_command("game.py out.py") == refusal("line 3: {imports_game}", script: "game.py")
    expect read_file("out.py") is none
  })
}

test "an import is only refused if it has the file's own name, and there's work to move"
    with scenarios {
  (file, code, exit_code) = each(
    ("my games/game.py", "def again():\n  from game import score\nprint()", 1),
    ("game.pyw", "import game.levels\nprint()", 1),
    ("game.py", "def again():\n  from . import game\nprint()", 1),
    ("game.py", "def again():\n  from .game import score\nprint()", 1),
    ("time.py", "import time\nprint()", 1),
    ("game/play.py", "import game\nprint()", 0),
    ("game.old.py", "import game\nprint()", 0),
    ("game.py", "import Game, out\nprint()", 0),
    ("game.py", "def go():\n  import game\nif __name__ == '__main__': go()", 0),
  )

  with_file(file, code, () => {
    result = run_command("'{file}' out.py")
    expect result.exit_code == exit_code
    expect result.stderr.contains("the script's own name") == (exit_code == 1)
  })
}
