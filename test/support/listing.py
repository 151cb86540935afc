"""Checks what --tests lists against the real objects that an import leaves, and their bytecode."""
import ast
import dis
import itertools
import re
import subprocess
import types
from pathlib import Path

from .organizing import PROGRAM, keep_options
from .running import run_script


def listed(script, organized, keep):
    """Returns each line of the list, as a name with its variables and whether it asks."""
    Path("script.py").write_text(script, encoding="utf-8")
    tests = Path("tests.py")
    command = [PROGRAM, "--force", *keep_options(keep), "--tests", tests, "script.py", "output.py"]
    said = subprocess.run(command, capture_output=True, text=True, check=True).stdout
    assert Path("output.py").read_text(encoding="utf-8") == organized, "--tests changed the output"
    compile(tests.read_bytes(), tests, "exec")
    tests.unlink()

    entries = {}
    for line in said.partition("for each of these:\n")[2].splitlines():
        name, variables = re.match(r"  (\w+): (?:set (.*) first)?", line).groups("")
        entries[name] = set(filter(None, variables.split(", "))), "asks for input" in line
    return entries


def globals_read(code):
    """Yields each name, with whether it's only appended to, which runs nothing that's in it."""
    for instruction, following in itertools.pairwise(dis.get_instructions(code)):
        if instruction.opname in ("LOAD_GLOBAL", "DELETE_GLOBAL"):
            yield instruction.argval, following.argval == "append"
        elif isinstance(instruction.argval, types.CodeType):
            yield from globals_read(instruction.argval)


def missing_from(names, start):
    """Returns the names that the object's code may look for in the module, and not find."""
    missing, seen, pending = set(), {}, [start]
    while pending:
        value = pending.pop()
        if id(value) in seen:
            continue
        seen[id(value)] = value
        if isinstance(value, types.FunctionType) and value.__globals__ is names:
            read = set(globals_read(value.__code__))
            missing |= {name for name, _ in read} - names.keys()
            pending += [names[name] for name, appends in read if name in names and not appends]
            pending += [cell.cell_contents for cell in value.__closure__ or ()]
            pending += value.__defaults__ or ()
        elif isinstance(value, type) and value is not object:
            pending += [*vars(value).values(), *value.__bases__]
        elif isinstance(value, list):
            pending += list.copy(value)  # That calls none of a subclass's methods.
    return missing


def definitions(nodes):
    for node in nodes:
        if isinstance(node, (ast.FunctionDef, ast.ClassDef)):
            yield node.name
        elif isinstance(node, ast.If) and "__name__" not in ast.dump(node.test):
            yield from definitions(node.body + node.orelse)


def check_listing(script, organized, keep=()):
    """Returns words for what the list has put to the test."""
    entries = listed(script, organized, keep)
    names = run_script(organized, "imported").names

    # The script isn't run, so a definition in a branch that isn't taken may be listed too.
    defined = dict.fromkeys(definitions(ast.parse(script).body))
    assert list(entries) == [name for name in defined if name in entries], "the list is wrong"
    for name in defined.keys() & names.keys():
        assert name in entries or names[name].__name__ == "<lambda>", f"{name} isn't listed"

    seen, variables = set(), run_script(script).names.keys()
    for name in entries.keys() & names.keys():
        set_first, asks = entries[name]
        missing = missing_from(names, names[name])
        assert missing & variables <= set_first, f"{name} also needs {missing - set_first}"
        assert set_first.isdisjoint(keep), f"{name} asks for a kept variable"
        assert asks or "input" not in missing, f"{name} asks for input"

        if not set_first <= missing or asks != ("input" in missing):
            seen.add("listed too much")
        if set_first:
            seen.add("set first")
    return seen
