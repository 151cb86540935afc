#!/usr/bin/env python3
"""Organizes random scripts with the built program, and has Python run each before and after.

To try other scripts, pass the first seed and how many to try.
"""
import ast
import collections
import contextlib
import random
import re
import sys
import tempfile
from concurrent.futures import ProcessPoolExecutor

from support.generator import random_script, random_script_to_keep
from support.layout import check_layout, check_sharing, paragraph
from support.listing import check_listing
from support.organizing import organize
from support.refusals import check_refusal
from support.running import run_script


def check_runs(script, organized):
    """Returns words for what the runs have put to the test.

    It also gives a few of the questions a negative answer or none, which may end the script.
    """
    seen = set()
    odd_answers = [(number, answer) for number in (1, 2, 3, 5, 8) for answer in (-1, EOFError)]
    for odd_answer in [None, *odd_answers]:
        before = run_script(script, odd_answer=odd_answer)
        if before.has_crashed():  # README.md says that it may then crash at another point.
            continue

        after = run_script(organized, odd_answer=odd_answer)
        assert after == before, f"with {odd_answer}, {before} became {after}"
        if before.files:
            seen.add("wrote a file")
        if before.ending.startswith("SystemExit"):
            seen.add("exited")
    return seen


def check_import(script, organized, explanation, places):
    imported = run_script(organized, "imported")
    assert imported.ending == "finished", f"importing it ends with {imported.ending}"

    told = [int(line.split()[1]) for line in paragraph(explanation, "These had to stay")]
    excused = {line for new, old in places if set(old) & set(told) for line in new}
    assert set(imported.lines) <= excused, "importing it does work that wasn't explained"

    for node in ast.parse(script).body:
        if isinstance(node, (ast.FunctionDef, ast.ClassDef)):
            assert node.name in imported.names, f"{node.name} can't be imported"


def check_accepted(script, organized, explanation, keep=()):
    """Checks what has to hold for any accepted script. Returns words for what that has tried."""
    seen = check_runs(script, organized) | check_listing(script, organized, keep)
    places = check_layout(script, organized, explanation)
    check_sharing(script, organized, explanation)
    check_import(script, organized, explanation, places)
    assert organize(organized, keep)[0] == organized, "organizing it again changes it"
    return seen


def check_plain(script):
    """Returns words for what this script has put to the test."""
    organized, explanation = organize(script)
    if organized is None:
        return {"refused", *["had to refuse"] * check_refusal(script, explanation)}

    check_refusal(script, "")
    seen = check_accepted(script, organized, explanation)
    notes = ["parameters", "shared", "wait their turn", "had to stay"]
    return {"organized", *seen, *(words for words in notes if words in explanation)}


def check_keeping(script, keep):
    organized, explanation = organize(script, keep)
    if organized is None:
        return {"refused with --keep"}

    check_accepted(script, organized, explanation, keep)
    passed = ", ".join(paragraph(explanation, "These functions have new parameters").values())
    assert set(keep) <= run_script(organized, "imported").names.keys(), "a kept name has no value"
    assert set(keep).isdisjoint(passed.split(", ")), "a kept name is a parameter"

    needed = [name for name in keep if f"you asked to keep `{name}`" in explanation]
    assert organize(script, needed) == (organized, explanation), "a name with no line mattered"
    return {"kept"} if needed else set()


def check_timing(script):
    """Reading a clock beside the first work and at the end is refused just when sleeping is."""
    calculating = re.sub(r"(?m)^(\w+ = (3|\[1\]))", r"\1 * 1", script)
    work = re.sub(r"(?m)^(?=print|for|while|with)", "time.sleep(0)\n", calculating, count=1)
    sleeping = f"import time\n{work}\ntime.sleep(0)\n"
    timed = sleeping.replace("time.sleep(0)", "time.time()")

    (before, said), (organized, explanation) = organize(sleeping), organize(timed)
    if before is None or organized is None:
        assert explanation == said, "the clock changes what's refused"
        return set()

    check_accepted(timed, organized, explanation)
    return {"timed"} if explanation != said else set()


def check_seed(seed):
    with tempfile.TemporaryDirectory() as folder, contextlib.chdir(folder):
        script, keep = random_script(random.Random(seed)), []
        try:
            seen = check_plain(script)
            seen |= check_timing(script) if "organized" in seen else set()
            script, keep = random_script_to_keep(random.Random(seed))
            return seen | check_keeping(script, keep)
        except Exception as error:
            raise AssertionError(f"seed {seed}, keeping {keep}:\n{script}") from error


def main(first_seed=0, count=200):
    with ProcessPoolExecutor(3) as pool:
        results = pool.map(check_seed, range(first_seed, first_seed + count))
        outcomes = collections.Counter(word for words in results for word in words)

    # A program that refused or shared everything would pass the checks above. So would scripts
    # that had stopped doing what they're meant to try.
    print(dict(outcomes))
    assert outcomes["organized"] >= count / 2 and outcomes["parameters"] >= count / 10
    assert outcomes["had to refuse"] >= outcomes["refused"] / 2
    assert outcomes["kept"] >= count / 4
    assert outcomes["listed too much"] <= count / 40
    for words in ["wrote a file", "exited", "wait their turn", "had to stay", "set first", "timed"]:
        assert outcomes[words] >= count / 40, f"too few scripts have tried this: {words}"


if __name__ == "__main__":
    main(*map(int, sys.argv[1:]))
