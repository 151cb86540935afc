#!/usr/bin/env python3
"""Organizes each script in support/families.py, and has a real Python run it before and after.

To try only some of the families, pass their names.
"""
import contextlib
import os
import subprocess
import sys
import tempfile
from concurrent.futures import ProcessPoolExecutor
from pathlib import Path

from support.families import FAMILIES, ON_IMPORT
from support.organizing import organize

MODULES = Path(__file__).resolve().parent / "support" / "modules"


def run(source, *arguments):
    """Returns the exit code, what was printed, and what's in each file that was written."""
    with tempfile.TemporaryDirectory() as folder:
        Path(folder, "script.py").write_text(source, encoding="utf-8")
        done = subprocess.run(
            [sys.executable, "-B", "-S", *arguments],
            cwd=folder,
            env={**os.environ, "PYTHONPATH": str(MODULES)},
            input="1\n2\n3\n",
            capture_output=True,
            text=True,
        )
        written = set(os.listdir(folder)) - {"script.py"}
        return done.returncode, done.stdout, {n: Path(folder, n).read_bytes() for n in written}


def check(case):
    before = run(case.script, "script.py")
    assert before[0] == 0, "the script itself doesn't work"

    organized, explanation = organize(case.script, case.keep)
    if organized is None:
        assert case.may_refuse and case.must_name in explanation, explanation
        return

    after = run(organized, "script.py")
    assert after == before, f"{before} became {after}"

    code, printed, files = run(organized, "-c", "import script")
    assert (code, files) == (0, {}), "importing it fails, or writes a file"
    for line in printed.splitlines():
        assert line.startswith(ON_IMPORT), f"importing it prints {line!r}"
        assert f"print({line!r})" in explanation, f"nothing explains why it prints {line!r}"


def failure_of(case):
    with tempfile.TemporaryDirectory() as folder, contextlib.chdir(folder):
        try:
            check(case)
        except AssertionError as error:
            return f"{case.script}\n-> {error}\n"
    return None


def main(*names):
    cases = [case for name in names or FAMILIES for case in FAMILIES[name]()]
    with ProcessPoolExecutor(3) as pool:
        failures = list(filter(None, pool.map(failure_of, cases)))
    print(*failures, f"{len(failures)} of {len(cases)} scripts failed", sep="\n")
    return bool(failures)


if __name__ == "__main__":
    sys.exit(main(*sys.argv[1:]))
