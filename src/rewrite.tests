import ./python { Python }

fn rewritten(code: Str, stays: [Bool], globals: List<Text> = []) -> Text {
  organized(Python.read(code, []), stays, Main { name: "main", globals })
}

// Returns the body of main(), for a script in which everything waits.
fn body(code: Str) -> Text {
  stays = List.filled(Python.read(code, []).statements.size, false)
  rewritten(code, stays).trim_prefix("def main():\n").cut_text("\n\nif __name__").0
}

test "waiting statements move into main() with their comments" {
  code = """
    #!/usr/bin/env python3
    # Lab 1

    import os
    # Ask first.
    name = input()  # any name
    LIMIT = 3

    # Says hello.
    def greet():
        print("hello")
        # and that's all

    greet()

    # The end.
    """

  expect rewritten(code, [true, false, true, true, false], ["name"]) == """
    #!/usr/bin/env python3
    # Lab 1

    import os
    LIMIT = 3

    # Says hello.
    def greet():
        print("hello")
        # and that's all


    def main():
        global name
        # Ask first.
        name = input()  # any name

        greet()


    if __name__ == "__main__":
        main()

    # The end.

    """
}

test "the text of a string isn't indented" {
  expect body("print('''a\n  b\n''', 'c\\\nd',\n  1)")
    == "    print('''a\n  b\n''', 'c\\\nd',\n      1)\n"
}

test "a bare string moves with its statement, even below the __name__ test" {
  expect body("a\n'about a'\n\nif __name__ == '__main__':\n    b\n'about b'\n")
    == "    a\n    'about a'\n\n    b\n    'about b'\n"
}

test "main() is indented as the script is" {
  expect body("if a:\n\tb\n") == "\tif a:\n\t\tb\n"
  expect body("\u{c}a\n") == "\u{c}    a\n"
}

test "the script's own __name__ test gives way to the new one" {
  expect body("a\n# go\nif __name__ == '__main__':\n  b\n  # done\n")
    == "  a\n  # go\n  b\n  # done\n"
  expect body("if (__name__ == '__main__'):  # go\n  b\n") == "  # go\n  b\n"
  expect body("if __name__ == '__main__': a; b\n") == "    a; b\n"
}

test "a __name__ test that's indented in another way is kept whole" {
  expect body("if a:\n b\nif __name__ == '__main__':\n   c\n")
    == " if a:\n  b\n if __name__ == '__main__':\n    c\n"
}

test "a comment doesn't become an encoding by moving to the top" {
  expect rewritten("a\nb\n# encoding: shift by 3\nKEY = 3\n", [false, false, true])
    .starts_with("\n\n# encoding: shift by 3\nKEY = 3\n")
}

test "a line of a string is left alone, even if it looks like an encoding" {
  code = "NOTE = '''\n# encoding: shift by 3\n'''\n"
  expect rewritten("{code}a\n", [true, false]).starts_with(code)
}

test "a lone call needs no new function" {
  expect organized(Python.read("def main(): pass\nmain()", []), [true, false], none)
    == "def main(): pass\n\n\nif __name__ == \"__main__\":\n    main()\n"
}
