#!/usr/bin/env python3
"""Has the built program write starter tests, fills them in as a beginner would, and runs them."""
import contextlib
import os
import re
import subprocess
import sys
import tempfile
from pathlib import Path

from support.organizing import PROGRAM

BILL = (Path(__file__).resolve().parent.parent / "examples" / "bill.py").read_text()


def command(*arguments):
    return subprocess.run([PROGRAM, *arguments], capture_output=True, text=True)


def run(tests, *, folder="/"):
    """Returns unittest's verdict and its report. The keyboard stays open, so a wait would hang."""
    keyboard, writer = os.pipe()
    done = subprocess.run(
        [sys.executable, "-B", os.path.relpath(tests, folder)],
        cwd=folder,
        stdin=keyboard,
        capture_output=True,
        text=True,
        timeout=60,
    )
    os.close(keyboard)
    os.close(writer)
    verdict = done.stderr.splitlines()[-1]
    assert done.returncode == (not verdict.startswith("OK")), done.stderr
    return verdict, done.stdout + done.stderr


def start(script, output="out.py", tests="test_out.py"):
    """As they're written, the tests are all skipped, and none of the script's code runs."""
    Path("script.py").write_text(script, encoding="utf-8")
    done = command("--tests", tests, "script.py", output)
    assert done.returncode == 0, done.stderr
    count = len(done.stdout.partition("for each of these:\n")[2].splitlines())
    verdict, report = run(tests)
    assert verdict == f"OK (skipped={count})" and report.startswith("s" * count + "\n-"), report
    return Path(tests)


def fill(tests, **values):
    """Fills in each of these tests' blanks, by their labels, and deletes its marked line."""
    pieces = re.split(r"(?=    def test_)", tests.read_text(encoding="utf-8"))
    for name, blanks in values.items():
        (at,) = [i for i, piece in enumerate(pieces) if piece.startswith(f"    def test_{name}(")]
        pieces[at] = re.sub(r".*DELETE THIS LINE.*\n", "", pieces[at], count=1)
        for label, value in blanks.items():
            assert pieces[at].count(f'blank("{label}")') == 1, (label, pieces[at])
            pieces[at] = pieces[at].replace(f'blank("{label}")', str(value))
    tests.write_text("".join(pieces), encoding="utf-8")


def passes(tests, **values):
    fill(tests, **values)
    verdict, report = run(tests)
    assert verdict == "OK", report


def fails(tests, reason, **values):
    original = tests.read_bytes()
    fill(tests, **values)
    verdict, report = run(tests)
    assert verdict.startswith("FAILED") and reason in report, report
    tests.write_bytes(original)


def test_only_the_right_values_pass():
    tests = start(BILL)
    fails(tests, "23.0 != 24", share=dict(bill=40, people=2, expected=24))
    fails(tests, "blank for people", share=dict(bill=40, expected=23))
    passes(
        tests,
        share=dict(bill=40, people=2, expected=23),
        order=dict(bill=40, people=2, expected=None),
    )


def test_variables_classes_and_menus():
    tests = start("""\
rate = float(input())
class Account:
    def __init__(self, money): self.money = money
    def interest(self): return self.money * rate
class Savings(Account): pass
def ask(read=input): return read("> ") + read()
MENU = {"1": ask, "2": lambda: Savings(10).interest()}
def choose(key): return MENU[key]()
choose("2")
""")
    passes(
        tests,
        Account=dict(rate=2, money=3, result="made.interest()", expected=6),
        Savings=dict(rate=2, money=3, result="made.money", expected=3),
        ask=dict(answer="'a', 2", expected="'a2'"),
        choose=dict(answer="", rate=2, key="'2'", expected=20),
    )


def test_other_kinds_of_definition():
    tests = start("""\
import abc, dataclasses, enum, pickle
__n = input()
def twice(f):
    def wrapper(*values): return 2 * f(*values)
    return wrapper
@twice
def __größe(x): return x + __n
def endless(self, /, *, script):
    while True: yield self + script
async def later(x): return x
async def stream(x): yield x
@dataclasses.dataclass
class Point:
    x: "int"
def copied(): return pickle.loads(pickle.dumps(Point(1))).x
class Color(enum.Enum): RED = 1
class Shape(abc.ABC):
    @abc.abstractmethod
    def area(self): pass
""")
    passes(
        tests,
        twice=dict(f="abs", expected="result"),
        __größe=dict(__n=1, x=2, expected=6),
        endless=dict(self=1, script=2, count=2, expected=[3, 3]),
        later=dict(x=1, expected=1),
        stream=dict(x=1, expected=[1]),
        Point=dict(x=1, result="made.x", expected=1),
        copied=dict(expected=1),
        Color=dict(value=1, result="made.name", expected="'RED'"),
        Shape=dict(result="made.area()", expected=None),
    )


def test_running_out_of_answers_fails():
    tests = start("""\
def plain(): return int(input())
def forgiving():
    try: return int(input())
    except: return 1
def stubborn():
    while True:
        try:
            try: return int(input())
            except: pass
        except BaseException: pass
def given(f):
    try: f()
    except: return 1
""")
    for name in ["plain", "forgiving", "stubborn"]:
        fails(tests, "answers ran out", **{name: dict(answer="", expected=1)})
    fails(tests, "answers ran out", given=dict(f="input", expected=1))
    fails(tests, "1 != 2", plain=dict(answer=1, expected=2))

    fill(tests, forgiving=dict(answer="", expected=1), stubborn=dict(answer="'x', 1", expected=1))
    assert run(tests)[0] == "FAILED (failures=1, skipped=2)", "one failure spoils another test"


def test_an_import_that_asks():
    tests = start("class Quiz: name = input()\ndef greet(): return 1\nprint()\n")
    passes(
        tests,
        Quiz=dict(answer="'Al'", result="made.name", expected="'Al'"),
        greet=dict(answer="'Al'", expected=1),
    )


COUNTERS = """\
import random, tempfile
import helper, signal
from kit import tools
count = 0
def first():
    global count
    count += random.randint(1, 1)
    return count, helper.bump(), tools.bump(), signal.bump()
def second(): return first()
print(first())
"""


def add_counters(folder):
    """One of them has the name of a module that unittest imports."""
    Path(folder, "kit").mkdir(parents=True)
    for name in ["helper.py", "kit/tools.py", "signal.py"]:
        Path(folder, name).write_text("import itertools\nbump = itertools.count(1).__next__\n")


def test_each_import_is_fresh_and_the_files_can_move():
    add_counters("project/my code")
    os.makedirs("project/deep/tests")
    os.symlink("project/deep/tests", "link")
    start(COUNTERS, "link/../../my code/my-game.py", "link/test_game.py")
    os.rename("project", "moved")
    tests = Path("moved/deep/tests/test_game.py")
    passes(tests, first=dict(expected=(1, 1, 1, 1)), second=dict(expected=(1, 1, 1, 1)))
    assert run(tests, folder=tests.parent)[0] == "OK"


def test_my_modules_may_be_beside_the_tests_too():
    add_counters(".")
    passes(start(COUNTERS), first=dict(expected=(1, 1, 1, 1)), second=dict(expected=(1, 1, 1, 1)))


def test_the_organized_file_may_have_any_name():
    script = "import random\ndef f(): return random.randint(1, 1)\nprint(input())\n"
    names = ["unittest.py", "random.py", "__main__.py", "v1.2.py", "game", "é \"'\\{x}\n.py"]
    for number, name in enumerate([*names, os.fsdecode(b"\xff.py")]):
        os.mkdir(str(number))
        passes(start(script, f"{number}/{name}", f"{number}/t.py"), f=dict(expected=1))


def test_no_spelling_makes_the_tests_the_output():
    os.mkdir("d")
    os.symlink("d", "link")
    os.symlink("d/t.py", "dangling.py")
    for script in [BILL, "print()\n"]:
        Path("script.py").write_text(script)
        for output in ["link/t.py", "d/../d/t.py", os.path.abspath("d/t.py"), "dangling.py"]:
            for tests, other in [("d/t.py", output), (output, "d/t.py")]:
                done = command("--force", "--tests", tests, "script.py", other)
                assert (done.returncode, done.stdout, os.listdir("d")) == (2, "", []), done


if __name__ == "__main__":
    for name, test in list(globals().items()):
        if name.startswith("test_"):
            with tempfile.TemporaryDirectory() as folder, contextlib.chdir(folder):
                test()
