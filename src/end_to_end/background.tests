// Code that runs apart from main(), in a worker process or after it returns.
import server/scenarios { read_file, run_command }
import /src/main { had_to_stay, refusal, success, with_script }

const repeated_by_workers = "each worker process repeats this work as it starts, but wouldn't if "
  + "it were inside main(). Move it into a function that the workers call, or under the "
  + "`__name__` test and pass its results as arguments."

test "work that each worker process repeats is refused" with scenarios {
  filled = """
    import multiprocessing

    TABLE = \{}
    for i in range(4):
        TABLE[i] = i * i

    def look(n):
        return TABLE.get(n)

    if __name__ == "__main__":
        multiprocessing.set_start_method("spawn")
        with multiprocessing.Pool(2) as pool:
            print(pool.map(look, [1, 2, 3]))
    """

  loaded = """
    from concurrent.futures import ProcessPoolExecutor

    def load_rate():
        return 3

    def scale(n):
        return n * rate

    rate = load_rate()

    if __name__ == "__main__":
        with ProcessPoolExecutor(2) as pool:
            print(list(pool.map(scale, [1, 2, 3])))
    """

  (script, line) = each((filled, 4), (loaded, 9))
  with_script(script, () => {
    expect run_command("in.py out.py") == refusal("line {line}: {repeated_by_workers}")

    expect read_file("out.py") is none
  })
}

test "each statement that workers repeat is listed, beside any other problems" with scenarios {
  script = """
    import multiprocessing
    n = input()
    def f(x=n): pass
    if __name__ == "__main__":
        print(1)
    print(2)
    """

  with_script(script, () => {
    expect run_command("in.py out.py") == refusal("""
      line 2: {repeated_by_workers}
      line 3: `f` needs `n` as soon as it's defined, but that's set by line 2, which has to wait for main(). Use `n` only inside a function's body.
      line 6: {repeated_by_workers}
      """)
  })
}

test "a script with all its work under the __name__ test may start workers" with scenarios {
  script = """
    from concurrent.futures import ProcessPoolExecutor
    import multiprocessing

    def square(n):
        return n * n

    if __name__ == "__main__":
        multiprocessing.set_start_method("spawn")
        with ProcessPoolExecutor(2) as pool:
            print(list(pool.map(square, [1, 2, 3])))
    """

  with_script(script, () => {
    expect run_command("in.py out.py").stdout
      == "Wrote out.py.\nmain() now does the work of lines 7-10.\n"
  })
}

test "a class that's made twice is refused if the workers would miss the second" with scenarios {
  script = """
    import multiprocessing
    from collections import namedtuple
    Row = namedtuple("Row", ["a", "b"], defaults=[0])
    Row = namedtuple("Row", ["a"])
    if __name__ == "__main__":
        with multiprocessing.Pool(1) as pool:
            print(pool.map(Row, [1]))

    """

  with_script(script, () => {
    expect run_command("in.py out.py") == refusal("line 4: {repeated_by_workers}")

    expect read_file("out.py") is none
  })
}

test "a kept list stays, along with a timed calculation that the workers need" with scenarios {
  script = """
    import multiprocessing, time

    def scale(n):
        return n * SIZE

    names = ["Ann"]
    if __name__ == "__main__":
        start = time.time()
    SIZE = 4 * 5
    if __name__ == "__main__":
        names.append("Bo")
        with multiprocessing.Pool(1) as pool:
            print(pool.map(scale, [1]), names, time.time() >= start)

    """

  with_script(script, () => {
    expect run_command("--keep names in.py out.py") == success("""
      Wrote out.py.
      main() now does the work of lines 7-8, 10-13.

      {had_to_stay}
        line 6: you asked to keep `names`.
      """)

    expect read_file("out.py") == """
      import multiprocessing, time

      def scale(n):
          return n * SIZE

      names = ["Ann"]
      SIZE = 4 * 5


      def main():
          start = time.time()
          names.append("Bo")
          with multiprocessing.Pool(1) as pool:
              print(pool.map(scale, [1]), names, time.time() >= start)


      if __name__ == "__main__":
          main()

      """
  })
}

test "variables last as long as a thread may need them" with scenarios {
  script = """
    import tempfile, threading, time

    def report(path):
        time.sleep(0.3)
        print(open(path).read())

    scratch = tempfile.NamedTemporaryFile("w")
    scratch.write("hello")
    scratch.flush()
    threading.Thread(target=report, args=(scratch.name,)).start()
    """

  with_script(script, () => {
    expect run_command("in.py out.py").stdout == """
      Wrote out.py.
      main() now does the work of lines 7-10.

      These variables remain shared:
        scratch: line 1 lets code run after main() returns, so it has to last.

      """

    expect (read_file("out.py") else "").contains("def main():\n    global scratch\n")
  })
}

test "in a script with a __del__, a variable that's shared anyway keeps its reason" with scenarios {
  script = """
    class Pet:
        def __init__(self, name):
            self.name = name
        def __del__(self):
            print("bye", self.name)

    def rename():
        global a
        a.name = "Rex"

    a = Pet("Ann")
    b = Pet("Bo")
    rename()
    """

  with_script(script, () => {
    expect run_command("in.py out.py").stdout == """
      Wrote out.py.
      main() now does the work of lines 11-13.

      These variables remain shared:
        a: line 8 declares it global, though no function reassigns it.
        b: line 4 lets code run after main() returns, so it has to last.

      """
  })
}
