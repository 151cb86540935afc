#!/usr/bin/env python3
"""Organizes random scripts with the built program, and has Python run each before and after.

To try other scripts, pass the first seed and how many to try.
"""
import ast
import builtins
import collections
import os
import random
import re
import subprocess
import sys
import tempfile
from pathlib import Path

from support.layout import check_layout, check_sharing

# There are only a few names, so that they often collide. One of them is also a builtin.
POOLS = {"N": ["a", "b", "C", "max"], "L": ["xs", "YS"], "F": ["f", "g", "h"], "K": ["K", "J"]}

# `$N` is a number's name, `$L` a list's, `$F` a function's, `$K` a class's and `$E` an expression.
# A digit after one makes it the same each time. `$B` is a function's body, and `$W` is some work.
EXPRESSIONS = """1 | 2 | $N | $N | $N + $E | len($L) | $L[0] | $F($E) | $F($E) | $F(x=$E)
    | $F(*[$E]) | $K.size | $K().get() | input() | max(1, $E) | sum($F(i) for i in [1, 2])
    | ($N := $E)
    | sum([$E for $N in [1, 2]]) | len(f"{$F(1)} é") | ($E if $E % 2 else $E) | math.floor($E)"""

BODIES = [
    "return x + $E",
    "return x + $E",
    "print($E)\nreturn x",
    "global $N1\n$N1 = $E\nreturn x",
    "$N = $E\nreturn $E",
    "$L.append(x)\nreturn $E",
    "if x > 2:\n    return $E\nreturn 0",
    "later.append(lambda: $E)\nreturn x",
    "def inner():\n    yield $E\nlater.append(inner().__next__)\nreturn x",
]

WORK = [
    "print($E)",
    "print($E, $E)",
    "$N = input()",
    "$N = $E",
    "$N: int = $E",
    "$N += $E",
    "$L.append($E)",
    "list.append($L, $E)",
    "$K.size = $E",
    "del $N",
    "later.append(lambda: $E)",
    "print(later.pop()() if later else 0)",
    "print(list(map($F, [1])))",
    "print('''one\n  two''', $E)",
    "print($F(  # inside\n    $E,\n))",
    "for $N in range($E % 3):\n    $W",
    "if $E % 2:\n    $W\nelse:\n    $W",
    "while True:\n    $W\n    break",
    "try:\n    1 // ($E % 2)\n    $W\nexcept ZeroDivisionError:\n    $W",
]

STATEMENTS = [
    *["$W"] * 9,
    *["$N = 3", "$N = $N + 1", "$N, $N = 4, 5", "$N = len($L)", "$N = $K.size"],
    *["$L = [1]", "$L = [$N]", "$L = $L", "$N = 6; print($E)", "import math"],
    *["def $F(x):\n    $B"] * 5,
    "def $F(x=$N):\n    $B",
    "def $F(x, *rest):\n    $B",
    "@twice\ndef $F(x):\n    $B",
    "$F = lambda x: x + $E",
    "class $K:\n    size = $E\n    def get(self):\n        return $E",
    "if __name__ == '__main__':\n    $W\n    $W",
    "if __name__ == '__main__':\n    def $F(x):\n        $B\n    $W",
]

PRELUDE = """later = []
def twice(function):
    def wrapper(x):
        return 2 * function(x)
    return wrapper
"""


def random_grammar(rng):
    """Takes a few of the choices. With all of them, nearly every variable would be shared."""

    def some(basics, choices):
        return basics + [choice for choice in choices if rng.random() < 0.35]

    return {
        "E": some(["1", "$N", "$N", "$F($N)"], EXPRESSIONS.split("|")),
        "B": some(["return x + $E"], BODIES),
        "W": some(["print($E)", "$N = input()"], WORK),
        "S": some(["$W", "$W", "def $F(x):\n    $B"], STATEMENTS),
    }


def expand(template, grammar, rng, depth=0):
    chosen = {}

    def fill(match):
        indent, kind, is_repeated = match.groups("")
        if kind in POOLS:
            name = rng.choice(POOLS[kind])
            return indent + (chosen.setdefault(kind, name) if is_repeated else name)
        choice = rng.choice(grammar[kind]) if depth < 8 else grammar[kind][0]
        text = expand(choice.strip(), grammar, rng, depth + 1)
        return indent + text.replace("\n", "\n" + indent)

    return re.sub(r"( *)\$([A-Z])(\d)?", fill, template)


def run(source, name):
    """Returns what the script printed and asked, in order, and its names afterward."""
    events = []

    def ask():
        events.append("input")
        return len(events)

    def say(*values):
        events.append(re.sub(r"0x\w+", "", repr(values)))

    names = {"__name__": name, "__builtins__": {**vars(builtins), "input": ask, "print": say}}
    exec(compile(source, "script", "exec"), names)
    return events, names


def commented(statement, number, rng):
    """Adds comments in each place that has a rule. The number makes each of them unique."""
    first, *rest = statement.split("\n")
    beside = "" if "'''" in first else f"  # beside {number}"
    above = rng.choice(["", "", "\n", f"\n# apart {number}\n\n"]) + f"# above {number}"
    below = ["", "", f"# below {number}\n\n"]
    if rest and rest[-1].startswith("    "):
        below += [f"    # below {number}\n", f"\n    # below {number}\n\n"]
    return "\n".join([above, first + beside, *rest, rng.choice(below)])


def random_script(rng):
    """Adds random statements, and keeps each one that leaves the script working."""
    script, grammar = PRELUDE, random_grammar(rng)
    may_redefine = rng.random() < 0.15  # Such a script is nearly always refused.
    for number in range(rng.randrange(20, 120)):
        longer = script + commented(expand("$S", grammar, rng), number, rng)

        defined = re.findall(r"^(?:def|class) (\w+)", longer, re.MULTILINE)
        if len(set(defined)) < len(defined) and not may_redefine:
            continue
        try:
            run(longer, "__main__")
            script = longer
        except Exception:
            pass
    return script


def organize(source, folder):
    script, output = Path(folder, "script.py"), Path(folder, "output.py")
    script.write_text(source, encoding="utf-8")
    output.unlink(missing_ok=True)
    done = subprocess.run([os.environ["PROGRAM"], script, output], capture_output=True, text=True)
    assert script.read_text(encoding="utf-8") == source, "the script was changed"
    if done.returncode == 1 and "needs changes first" in done.stderr:
        assert not output.exists(), "a refused script was written"
        return None, done.stderr
    assert done.returncode == 0, done.stderr
    return output.read_text(encoding="utf-8"), done.stdout


def check(script, folder):
    organized, explanation = organize(script, folder)
    if organized is None:
        return ["refused"]

    assert run(organized, "__main__")[0] == run(script, "__main__")[0], "it behaves differently"
    check_layout(script, organized, explanation)
    check_sharing(script, organized, explanation)

    events, names = run(organized, "imported")
    assert not events or "still happens on import" in explanation, "importing it does work"
    for node in ast.parse(script).body:
        if isinstance(node, (ast.FunctionDef, ast.ClassDef)):
            assert node.name in names, f"{node.name} can't be imported"

    assert organize(organized, folder)[0] == organized, "organizing it again changes it"
    return ["organized", *(word for word in ["parameters", "shared"] if word in explanation)]


def main(first_seed=0, count=200):
    outcomes = collections.Counter()
    with tempfile.TemporaryDirectory() as folder:
        for seed in range(first_seed, first_seed + count):
            script = random_script(random.Random(seed))
            try:
                outcomes.update(check(script, folder))
            except Exception:
                print(f"seed {seed}:\n{script}")
                raise

    # A program that refused or shared everything would pass the checks above.
    print(dict(outcomes))
    assert outcomes["organized"] >= count / 2 and outcomes["parameters"] >= count / 10


if __name__ == "__main__":
    main(*map(int, sys.argv[1:]))
