// Small examples of the rules that must always hold.
import server/scenarios { read_file, run_command, write_file }
import /src/main { failure, files, had_to_stay, refusal, success, with_file }

test "a variable that a function reassigns remains shared, and the script is never replaced"
    with scenarios {
  script = """
    # Count the turns.
    turns = int(input("Start? "))

    def step():
        global turns
        turns += 1  # one more

    step()
    print(turns)

    """

  with_file("script.py", script, () => {
    expect run_command("script.py out.py") == success("""
      Wrote out.py.
      main() now does the work of lines 2, 8-9.

      These variables remain shared:
        turns: `step` reassigns it on line 6.
      """)

    organized = read_file("out.py")
    expect run_command("--force script.py ./script.py")
      == failure(2, "./script.py is the script itself. Choose another name.")
    expect files() == ["out.py", "script.py"]
    expect read_file("script.py") == script and read_file("out.py") == organized
  })
}

test "a refusal writes neither file, so the mended script can use the same names" with scenarios {
  first = """
    rate = int(input("Rate? "))

    def pay(hours, each=rate):
        return hours * each

    print(pay(2))

    """

  mended = """
    rate = int(input("Rate? "))

    def pay(hours):
        return hours * rate

    print(pay(2))

    """

  reason = """
    line 3: `pay` needs `rate` as soon as it's defined, but that's set by line 1, which has to wait for main(). Use `rate` only inside a function's body.
    """

  with_file("first.py", first, () => {
    write_file("script.py", mended)
    expect run_command("--tests t.py first.py out.py") == refusal(reason, script: "first.py")
    expect files() == ["first.py", "script.py"]
    expect read_file("first.py") == first and read_file("script.py") == mended

    expect run_command("--tests t.py script.py out.py") == success("""
      Wrote out.py.
      main() now does the work of lines 1, 6.

      These functions have new parameters:
        pay: rate

      Wrote t.py, with a test for each of these:
        pay: ready.
      """)
  })
}

test "a kept variable is set on import, and isn't a new parameter" with scenarios {
  script = """
    def make_sizes():
        return [1, 2, 3]

    SIZES = make_sizes()
    extra = int(input("Extra? "))

    def size(i):
        return SIZES[i] + extra

    print(size(0))

    """

  with_file("script.py", script, () => {
    expect run_command("--keep SIZES script.py out.py") == success("""
      Wrote out.py.
      main() now does the work of lines 5, 10.

      These functions have new parameters:
        size: extra

      {had_to_stay}
        line 4: you asked to keep `SIZES`.
      """)

    expect (read_file("out.py") else "").contains("\nSIZES = make_sizes()\n")
  })
}
