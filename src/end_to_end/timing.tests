// Calculations that a script times.
import server/scenarios { read_file, run_command }
import /src/main { had_to_stay, success, with_script }

test "a calculation between two readings of the clock waits, and a literal doesn't" with scenarios {
  script = """
    import time
    start = time.time()
    LIVES = 3
    total = sum(n * n for n in range(20_000_000))
    print(f"\{time.time() - start:.1f} seconds", LIVES)
    """

  with_script(script, () => {
    expect run_command("in.py out.py").stdout
      == "Wrote out.py.\nmain() now does the work of lines 2, 4-5.\n"
  })
}

test "a function may read the clock, and what a definition needs still stays" with scenarios {
  script = """
    from time import perf_counter

    def now():
        return perf_counter()

    COUNT = 1000 * 2000
    start = now()
    SIDE = 4 * 5
    def area(side=SIDE):
        return side * side
    total = sum(n * n for n in range(COUNT))
    print(total, area(), now() - start > 0.005)
    DOUBLE = COUNT * 2
    print(DOUBLE)
    """

  with_script(script, () => {
    expect run_command("in.py out.py").stdout
      == "Wrote out.py.\nmain() now does the work of lines 7, 11-12, 14.\n"
  })
}

test "after an import *, sleep still only reads its value, and a clock still counts"
    with scenarios {
  script = """
    from time import *
    from sizes import WIDTH
    sleep(WIDTH)
    EDGE = WIDTH * 2
    start = perf_counter()
    AREA = WIDTH * WIDTH
    print(perf_counter() >= start, EDGE, AREA)

    """

  with_script(script, () => {
    expect run_command("in.py out.py") == success("""
      Wrote out.py.
      main() now does the work of lines 3, 5-7.

      {had_to_stay}
        line 2: `from sizes import WIDTH` is part of setting up the imports.
      """)

    expect read_file("out.py") == """
      from time import *
      from sizes import WIDTH
      EDGE = WIDTH * 2


      def main():
          sleep(WIDTH)
          start = perf_counter()
          AREA = WIDTH * WIDTH
          print(perf_counter() >= start, EDGE, AREA)


      if __name__ == "__main__":
          main()

      """
  })
}
