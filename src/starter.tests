// test/starter_tests.py has a real Python run these files, both as written and filled in.
import ./python { Format, Python }

// Returns just the tests, once Python has compiled the whole file.
fn tests_for(code: Str) -> Text {
  text = file(needs.listing(Python.outline(code, none)), "out.py")
  _ = Python.encode(text, Format { encoding: "utf-8", newline: "\n" })
  (_, some(tests)) = text.cut_text("class Tests(ScriptTest):\n") else panic("it has that class")
  tests.trim_suffix("\n\nif __name__ == \"__main__\":\n    unittest.main()\n")
}

test "a test sets the variables, passes the arguments and compares the result" {
  code = """
    def choose(key, count=1, *, people):
      global rate
      rate = input(rate)
    class Dog:
      def __init__(self, name): pass
    """

  expect tests_for(code) == """
        @asks_for_input
        def test_choose(self):
            self.skipTest("not filled in")  # DELETE THIS LINE to start the test
            self.answers = [blank("answer")]  # what to type, in order, with commas between
            script = self.fresh_import()
            script.rate = blank("rate")
            result = script.choose(blank("key"), people=blank("people"))
            expected = blank("expected")
            self.assertEqual(result, expected)

        def test_Dog(self):
            self.skipTest("not filled in")  # DELETE THIS LINE to start the test
            script = self.fresh_import()
            made = script.Dog(blank("name"))
            result = blank("result")  # what to check, such as made.name
            expected = blank("expected")
            self.assertEqual(result, expected)

    """
}

test "every test has answers if the import may ask" {
  expect tests_for("class Quiz: name = input()\ndef f(): pass").count("self.answers") == 2
}

test "a test can call a coroutine, a generator or a function with a private name" {
  (code, line) = each(
    ("async def f(): pass", "result = asyncio.run(script.f())"),
    ("def f(): yield", "result = list(itertools.islice(script.f(), count))"),
    ("async def f(): yield", "return [value async for value in script.f()]"),
    ("def __f(): pass", `result = vars(script)["__f"]()`),
  )

  expect tests_for(code).contains(line)
}

expect quoted("é \"a\\b\"\n") == `"é \U00000022a\U0000005cb\U00000022\U0000000a"`

expect relative_path("/a/b", "/a/b", "x.py") == "x.py"
expect relative_path("/a/b/c", "/a/bc", "x.py") == "../../bc/x.py"
expect relative_path("/", "/a/b", "x.py") == "a/b/x.py"
expect relative_path("/a", "/", "x.py") == "../x.py"
