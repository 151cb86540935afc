"""Runs a script in an empty folder of its own, and records all that it does."""
import ast
import builtins
import os
import re
import sys
import tempfile
import types
from contextlib import chdir, contextmanager
from dataclasses import dataclass, field
from pathlib import Path


@dataclass
class Run:
    """Two runs are equal if they did the same things in the same order, and ended in one way."""

    events: list = field(default_factory=list)
    files: dict = field(default_factory=dict)
    ending: str = "finished"

    # For each event, the line of the top level that led to it.
    lines: list = field(default_factory=list, compare=False)
    names: dict = field(default_factory=dict, compare=False)

    def note(self, *event):
        frame = sys._getframe()
        while (frame.f_code.co_filename, frame.f_code.co_name) != ("script", "<module>"):
            frame = frame.f_back
        self.lines.append(frame.f_lineno)
        self.events.append(re.sub(r"0x\w+", "", repr(event)))
        return len(self.events)

    def has_crashed(self):
        return not self.ending.startswith(("finished", "SystemExit", "EOFError", "RuntimeError"))


running = []


def audit(event, arguments):
    if running and event in ("open", "os.remove", "os.putenv"):
        if event == "os.putenv" or str(arguments[0]).endswith(".txt"):
            running[-1].note(event, *arguments[:2])


sys.addaudithook(audit)


def fake_builtins(run, odd_answer):
    """`odd_answer` is which question to answer oddly, and with what number or exception."""
    modules, questions = {}, []

    def ask():
        questions.append(run.note("input"))
        answer = odd_answer[1] if odd_answer and len(questions) == odd_answer[0] else questions[-1]
        if isinstance(answer, type):
            raise answer
        return answer

    def load(name, *rest):
        if name not in ("helper", "plugin", "random"):
            return __import__(name, *rest)
        if name not in modules:
            module = modules[name] = types.SimpleNamespace(LIMIT=7, count=0)

            def draw(limit=5):
                module.count += 1
                return run.note(name, limit)

            module.draw = module.randrange = draw
            if name != "random":  # These stand for the student's other files.
                run.note("import", name)
        return modules[name]

    def say(*values):
        run.note("print", *values)

    return {**vars(builtins), "input": ask, "print": say, "exit": sys.exit, "__import__": load}


@contextmanager
def recording(names, name="__main__", odd_answer=None):
    run = Run(names=names)
    names.update(__name__=name, __builtins__=fake_builtins(run, odd_answer))
    with tempfile.TemporaryDirectory() as folder, chdir(folder):
        running.append(run)
        try:
            yield run
        finally:
            running.pop()
            os.environ.pop("LEVEL", None)
        run.files = {path.name: path.read_text() for path in Path(folder).iterdir()}


def execute(run, source):
    try:
        exec(compile(source, "script", "exec"), run.names)
    except (Exception, SystemExit) as error:
        run.ending = repr(error)


def run_script(source, name="__main__", odd_answer=None):
    with recording({}, name, odd_answer) as run:
        execute(run, source)
    return run


class WatchedNames(dict):
    def __getitem__(self, name):
        self.read.add(name)
        return super().__getitem__(name)

    def contents(self):
        return {
            name: repr(value if isinstance(value, list) else getattr(value, "size", None))
            for name, value in self.items()
        }


def watch_statements(source):
    """Runs each statement, even past an ending, and lists the names that it really touched."""
    names, watched = WatchedNames(), []
    with recording(names) as run:
        for node in ast.parse(source).body:
            before, contents, event_count = names.copy(), names.contents(), len(run.events)
            names.read = set()
            execute(run, ast.Module([node], []))
            seen = types.SimpleNamespace(
                read=names.read,
                written={n for n in {*names, *before} if names.get(n) is not before.get(n)},
                changed={n for n, now in names.contents().items() if contents.get(n) != now},
                has_events=len(run.events) > event_count,
            )
            watched.append((node, seen))
    return watched
