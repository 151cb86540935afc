"""Makes random scripts that work."""
import re

from .running import run_script

# There are only a few names, so that they often collide. One of them is also a builtin.
POOLS = {"N": ["a", "b", "C", "max"], "L": ["xs", "YS"], "F": ["f", "g", "h"], "K": ["K", "J"]}

# `$N` is a number's name, `$L` a list's, `$F` a function's, `$K` a class's and `$E` an expression.
# A digit after one makes it the same each time. `$B` is a function's body, and `$W` is some work.
EXPRESSIONS = """1 | 2 | $N | $N | $N + $E | len($L) | $L[0] | $F($E) | $F($E) | $F(x=$E)
    | $F(*[$E]) | $K.size | $K().get() | input() | max(1, $E) | sum($F(i) for i in [1, 2])
    | ($N := $E)
    | sum([$E for $N in [1, 2]]) | len(f"{$F(1)} é") | ($E if $E % 2 else $E) | math.floor($E)
    | random.randrange(9) | helper.draw($E) | helper.count | helper.LIMIT | draw() | LIMIT
    | len(Path("log.txt").read_text()) | os.path.exists("log.txt")
    | len(os.environ.get("LEVEL", ""))"""

BODIES = [
    "return x + $E",
    "return x + $E",
    "print($E)\nreturn x",
    "global $N1\n$N1 = $E\nreturn x",
    "$N = $E\nreturn $E",
    "$L.append(x)\nreturn $E",
    "if x > 2:\n    return $E\nreturn 0",
    "later.append(lambda: $E)\nreturn x",
    "def inner():\n    yield $E\nlater.append(inner().__next__)\nreturn x",
    "with open('log.txt', 'a') as out:\n    out.write(str($E))\nreturn x",
    "if x < 0:\n    sys.exit($E)\nreturn x",
    "import plugin\nreturn plugin.draw($E)",
]

WORK = [
    "print($E)",
    "print($E, $E)",
    "$N = input()",
    "$N = $E",
    "$N: int = $E",
    "$N += $E",
    "$L.append($E)",
    "list.append($L, $E)",
    "$K.size = $E",
    "setattr($K, 'size', $E)",
    "del $N",
    "later.append(lambda: $E)",
    "print(later.pop()() if later else 0)",
    "print(list(map($F, [1])))",
    "print('''one\n  two''', $E)",
    "print($F(  # inside\n    $E,\n))",
    "for $N in range($E % 3):\n    $W",
    "if $E % 2:\n    $W\nelse:\n    $W",
    "while True:\n    $W\n    break",
    "try:\n    1 // ($E % 2)\n    $W\nexcept ZeroDivisionError:\n    $W",
    "with open('log.txt', 'w') as out:\n    out.write(str($E))",
    "Path('log.txt').write_text(str($E))",
    "$N = Path('other.txt').write_text(str($E))",
    "os.remove('log.txt')",
    "os.environ['LEVEL'] = str($E)",
    "if input() < 0:\n    sys.exit($E)",
    "if input() > 0:\n    $N = $E\nelse:\n    exit()",
    "if $N < 0:\n    raise RuntimeError($E)",
    "try:\n    $N = input()\nexcept EOFError:\n    $W\nfinally:\n    $W",
]

IMPORTS = [
    "import math",
    "import os, sys",
    "import random",
    "from pathlib import Path",
    "import helper",
    "from helper import LIMIT, draw",
    "try:\n    import plugin\nexcept ImportError:\n    plugin = None",
]

STATEMENTS = [
    *IMPORTS,
    *["$W"] * 9,
    *["$N = 3", "$N = $N + 1", "$N, $N = 4, 5", "$N = len($L)", "$N = $K.size"],
    *["$L = [1]", "$L = [$N]", "$L = $L", "$N = 6; print($E)", "$N = $E"],
    *["def $F(x):\n    $B"] * 5,
    "def $F(x=$N):\n    $B",
    "def $F(x, items=$L):\n    items.append(x)\n    $B",
    "def $F(x, *rest):\n    $B",
    "@twice\ndef $F(x):\n    $B",
    "class $K:\n    pass",
    "$F = lambda x: x + $E",
    "class $K:\n    size = $E\n    def get(self):\n        return $E",
    "if __name__ == '__main__':\n    $W\n    $W",
    "if __name__ == '__main__':\n    def $F(x):\n        $B\n    $W",
]

ENDINGS = ["sys.exit($E)", "exit()", "raise RuntimeError($E)"]

# Scripts with these are likely to be refused, so only a few get them.
RISKY = [
    "def $F(x=$E):\n    $B",
    "class $K($K):\n    pass",
    "for $N in [1]:\n    def $F(x):\n        $B\n    def $F(x):\n        $B",
    "if $E % 2:\n    def $F(x):\n        $B\nelse:\n    class $K:\n        size = 1",
]

PRELUDE = """later = []
def twice(function):
    def wrapper(x):
        return 2 * function(x)
    return wrapper
"""


# A script for --keep sets each of these names at most once, and mostly before its work. They may
# be another name for a list, or run the script's code when they're used.
KEEPABLE = {
    "P": ["$E", "$F($E)", "$F(1)", "input()", "helper.draw($E)"],
    "Q": ["$F($N)", "P + 1", "$E"],
    "DECK": ["same($L)", "same([$E])", "(lambda: $L)()", "[$N]", "hold($F)", "Bag($F)"],
    "OBJ": ["$K()", "Bag($F)", "map($F, [1, 2])", "(i + $E for i in [1, 2])"],
}
USES_OF_KEPT = {
    "E": ["P", "Q", "len(DECK)", "DECK[0]", "sum(OBJ)", "OBJ.size", "len(OBJ)"],
    "W": ["DECK.append($E)", "list.append(DECK, $E)", "list.insert(same(DECK), 0, $E)"],
    "S": ["SIZE = len(DECK)", "FIRST = DECK[0]", "TOTAL = sum(OBJ)", "COUNT = len($L)"],
}

KEEPING_PRELUDE = """def same(value):
    return value
def hold(function):
    later.append(lambda: function(1))
    return [1]
class Bag(list):
    def __init__(self, function):
        self.function = function
    def __len__(self):
        return abs(self.function(1)) % 3
"""


def random_grammar(rng):
    """Takes a few of the choices. With all of them, nearly every variable would be shared."""

    def some(basics, choices):
        return basics + [choice for choice in choices if rng.random() < 0.35]

    risky = some([], RISKY) if rng.random() < 0.15 else []
    return {
        "E": some(["1", "$N", "$N", "$F($N)"], EXPRESSIONS.split("|")),
        "B": some(["return x + $E"], BODIES),
        "W": some(["print($E)", "$N = input()"], WORK),
        "S": some(["$W", "$W", "def $F(x):\n    $B"], STATEMENTS) + risky,
    }


def expand(template, grammar, rng, depth=0):
    chosen = {}

    def fill(match):
        indent, kind, is_repeated = match.groups("")
        if kind in POOLS:
            name = rng.choice(POOLS[kind])
            return indent + (chosen.setdefault(kind, name) if is_repeated else name)
        choice = rng.choice(grammar[kind]) if depth < 8 else grammar[kind][0]
        text = expand(choice.strip(), grammar, rng, depth + 1)
        return indent + text.replace("\n", "\n" + indent)

    return re.sub(r"( *)\$([A-Z])(\d)?", fill, template)


def commented(statement, number, rng):
    """Adds comments in each place that has a rule. The number makes each of them unique."""
    first, *rest = statement.split("\n")
    beside = "" if "'''" in first else f"  # beside {number}"
    above = rng.choice(["", "", "\n", f"\n# apart {number}\n\n"]) + f"# above {number}"
    below = ["", "", f"# below {number}\n\n"]
    if rest and rest[-1].startswith("    "):
        below += [f"    # below {number}\n", f"\n    # below {number}\n\n"]
    return "\n".join([above, first + beside, *rest, rng.choice(below)])


def random_script(rng):
    """Adds random statements, and keeps each one that leaves the script working."""
    script = "".join(f"{line}\n" for line in IMPORTS if rng.random() < 0.6) + PRELUDE
    grammar = random_grammar(rng)
    may_redefine = rng.random() < 0.15  # Such a script is nearly always refused.
    for number in range(rng.randrange(20, 120)):
        longer = script + commented(expand("$S", grammar, rng), number, rng)

        defined = re.findall(r"^(?:def|class) (\w+)", longer, re.MULTILINE)
        if len(set(defined)) < len(defined) and not may_redefine:
            continue
        if run_script(longer).ending == "finished":
            script = longer

    # An ending cuts the script short, so it has to be added once the rest is known to work.
    starts = [found.start() for found in re.finditer(r"^# above", script, re.MULTILINE)]
    if starts and rng.random() < 0.2:
        at = rng.choice(starts[len(starts) // 2 :])
        shorter = script[:at] + expand(rng.choice(ENDINGS), grammar, rng) + "\n" + script[at:]
        if not run_script(shorter).has_crashed():
            return shorter
    return script


def random_script_to_keep(rng):
    """Returns a script that works, and some of the names that it sets."""
    script = "".join(f"{line}\n" for line in IMPORTS if rng.random() < 0.6)
    script += PRELUDE + KEEPING_PRELUDE
    grammar = random_grammar(rng)
    for kind, choices in USES_OF_KEPT.items():
        grammar[kind] += choices

    kept = [f"{name} = {value}" for name, values in KEEPABLE.items() for value in values]
    start = ["$N = 3", "$L = [1]", "def $F(x):\n    $B", "class $K:\n    size = 1"]
    early = start * 5 + kept + USES_OF_KEPT["S"]
    templates = rng.choices(early, k=40) + rng.choices(["$S"] * 400 + kept, k=40)
    for number, template in enumerate(templates):
        statement = expand(template, grammar, rng)
        longer = script + commented(statement, number, rng)
        once = re.findall(r"^(?:def |class |(?=[A-Z]{3}|[PQ] ))(\w+)(?:[(:]| =)", longer, re.M)
        if len(set(once)) == len(once) and run_script(longer).ending == "finished":
            script = longer

    for name in re.findall(r"^([A-Z]{4,}) = ", script, re.MULTILINE):
        script += f"print({name})\n"

    names = re.findall(r"^(\w+) = ", script, re.MULTILINE)
    chances = {n: 0.95 if n in KEEPABLE else 0.2 if names.count(n) == 1 else 0.02 for n in names}
    return script, [name for name, chance in chances.items() if rng.random() < chance]
