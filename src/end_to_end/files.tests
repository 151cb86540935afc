// What's written, and what's left alone when there's trouble.
import tasks
import server/scenarios { read_file, run_command, write_file }
import /src/main { failure, files, with_script }

const double = "def double(n):\n    return n * 2\n\nprint(double(int(input())))\n"

test "a script that isn't Python is refused" with scenarios {
  with_script("a = 1\nif a\n", () => {
    expect run_command("in.py out.py")
      == failure(1, "Python can't read in.py: line 2: expected ':'")
    expect run_command("gone.py out.py") == failure(2, "gone.py: no such file or folder")
    expect read_file("out.py") is none
  })
}

test "another file is only replaced on request, and the script never is" with scenarios {
  with_script("print()\n", () => {
    write_file("out.py", "mine")
    expect run_command("in.py out.py")
      == failure(2, "out.py already exists. To replace it, add --force.")
    expect read_file("out.py") == "mine"
    expect run_command("in.py out.py --force").exit_code == 0 and read_file("out.py") != "mine"

    expect run_command("in.py ./in.py --force")
      == failure(2, "./in.py is the script itself. Choose another name.")
    expect read_file("in.py") == "print()\n"
  })
}

test "the script is organized in the same way with --tests" with scenarios {
  with_script(double, () => {
    plain = run_command("in.py out.py")
    organized = read_file("out.py")
    expect run_command("--force --tests t.py in.py out.py").stdout
      == "{plain.stdout}\nWrote t.py, with a test for each of these:\n  double: ready.\n"
    expect read_file("out.py") == organized and read_file("in.py") == double
  })
}

test "with nothing to list, the tests aren't written" with scenarios {
  with_script("print(\"Hello,\", input(\"Name? \"))\n", () => {
    expect run_command("--tests test_out.py in.py out.py").stdout == """
      Wrote out.py.
      main() now does the work of line 1.

      There are no functions or classes to test, so test_out.py wasn't written.

      """

    expect files() == ["in.py", "out.py"]
  })
}

test "trouble with the output or the tests' file leaves both as they were" with scenarios {
  script = each(double, "print()\n")
  never_replaced = "already exists, and a test file is never replaced. Choose another name."
  same = "is the organized file too. Choose another name for the tests."
  (arguments, message) = each(
    ("--force --tests mine.py in.py old.py", "mine.py {never_replaced}"),
    ("--force --tests in.py in.py new.py", "in.py {never_replaced}"),
    ("--force --tests old.py in.py old.py", "old.py {never_replaced}"),
    ("--force --tests ./new.py in.py new.py", "./new.py {same}"),
    ("--force --tests missing/t.py in.py old.py", "missing/t.py: no such file or folder"),
    ("--tests t.py in.py missing/new.py", "missing/new.py: no such file or folder"),
    ("--tests t.py in.py old.py", "old.py already exists. To replace it, add --force."),
    ("--force --tests t.py in.py in.py", "in.py is the script itself. Choose another name."),
  )

  with_script(script, () => {
    write_file("mine.py", "my tests")
    write_file("old.py", "old")
    expect run_command(arguments) == failure(2, message)
    expect files() == ["in.py", "mine.py", "old.py"]
    expect read_file("mine.py") == "my tests" and read_file("old.py") == "old"
    expect read_file("in.py") == script
  })
}

test "a script that's refused gets neither an output nor tests" with scenarios {
  with_script(each("def f(:\n", "n = input()\ndef f(x=n): pass\n"), () => {
    done = run_command("--tests t.py in.py out.py")
    expect done.exit_code == 1 and done.stdout == "" and files() == ["in.py"]
  })
}

test "a disk that fills up leaves the old output, and no tests" with scenarios {
  room = each(0, 1000, 10_000)  // The last is enough for the tests, but not for the output too.
  with_script("{double}# {"long ".repeat(4000)}\n", () => {
    write_file("out.py", "old")
    scenarios.main_host().edit_disk(disk => { disk.free_bytes = room })
    done = run_command("--force --tests t.py in.py out.py")
    expect done.exit_code == 2 and done.stdout == ""
    expect done.stderr.contains(if room == 10_000 { "out.py" } else { "t.py" })
    expect files() == ["in.py", "out.py"] and read_file("out.py") == "old"
  })
}

test "of two runs that name the same tests, only one writes anything" with scenarios {
  with_script(double, () => {
    codes = tasks.map(["a.py", "b.py"], output => {
      run_command("--tests t.py in.py {output}").exit_code
    })

    winner = if codes[0] == 0 { "a.py" } else { "b.py" }
    expect codes.sorted() == [0, 2] and files() == [winner, "in.py", "t.py"]
    expect (read_file("t.py") else "").contains("PLACE = \"{winner}\"")
  })
}
