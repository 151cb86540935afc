// Classes that a call makes.
import server/scenarios { run_command }
import /src/main { with_script }

test "a class that's made by a call remains shared, so that pickle can find it" with scenarios {
  script = """
    import pickle
    from collections import namedtuple
    Score = namedtuple("Score", ["name", "points"])
    scores = list(map(Score, ["Ann", "Bob"], [3, 5]))
    with open("scores.dat", "wb") as file:
        pickle.dump(scores, file)
    """

  with_script(script, () => {
    expect run_command("in.py out.py").stdout == """
      Wrote out.py.
      main() now does the work of lines 4-6.

      These variables remain shared:
        Score: line 3 makes a class, which Python may look up by its name.

      """
  })
}

test "a class that's made from the result of work remains shared" with scenarios {
  script = """
    import pickle
    from collections import namedtuple

    def blank(value):
        return Row(value, filler)

    filler = input("Filler? ")
    Row = namedtuple("Row", ["name", "day" + input("Day? ")])
    with open("rows.dat", "wb") as file:
        pickle.dump(blank("Ann"), file)
    """

  with_script(script, () => {
    expect run_command("in.py out.py").stdout == """
      Wrote out.py.
      main() now does the work of lines 7-10.

      These functions have new parameters:
        blank: filler

      These variables remain shared:
        Row: line 8 makes a class, which Python may look up by its name.

      """
  })
}
