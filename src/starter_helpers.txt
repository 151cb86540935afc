import os
import sys

HERE = os.path.dirname(os.path.realpath(__file__))
SCRIPT = os.path.realpath(os.path.join(HERE, PLACE))
FOLDER = os.path.dirname(SCRIPT)

# One of your files may have the same name as one of Python's, so Python's come first for now.
sys.path.sort(key=lambda folder: os.path.realpath(folder) in (HERE, FOLDER))

import asyncio
import itertools
import queue
import threading
import types
import unittest
from unittest import mock


def blank(name):
    raise AssertionError(f"The blank for {name} hasn't been filled in.")


def forget_my_modules():
    """Has the next import load the modules beside the script again. Returns the old ones."""

    def is_mine(name):
        place = os.path.join(FOLDER, name)
        is_package = os.path.isdir(place) and name not in sys.stdlib_module_names
        return is_package or (os.path.isfile(place + ".py") and place + ".py" != SCRIPT)

    mine = [name for name in list(sys.modules) if is_mine(name.partition(".")[0])]
    return {name: sys.modules.pop(name) for name in mine}


def asks_for_input(test):
    """Runs a test in a thread that stops for good if the answers run out.

    Raising an error wouldn't do, since a loop with `except:` would catch it and ask again.
    """

    def run_in_thread(self):
        endings = queue.Queue()

        def give_up(reason):
            endings.put(AssertionError(reason))
            threading.Event().wait()

        def run():
            try:
                endings.put(test(self))
            except BaseException as error:
                endings.put(error)

        self.give_up = give_up
        threading.Thread(target=run, daemon=True).start()
        error = endings.get()
        if error is not None:
            raise error

    return run_in_thread


class ScriptTest(unittest.TestCase):
    def setUp(self):
        self.answers = []
        self.addCleanup(sys.modules.update, forget_my_modules())
        self.addCleanup(forget_my_modules)
        self.addCleanup(mock.patch.stopall)
        mock.patch("builtins.input", self.next_answer).start()

    def next_answer(self, prompt=""):
        if not self.answers:
            self.give_up(f"The answers ran out at input({prompt!r}). Add one to self.answers.")
        return str(self.answers.pop(0))

    def give_up(self, reason):
        self.addCleanup(self.fail, reason)  # The script may catch the first failure.
        self.fail(reason)

    def fresh_import(self):
        name, path = os.path.basename(SCRIPT).removesuffix(".py"), [FOLDER, *sys.path]
        if name in sys.stdlib_module_names:  # The script mustn't hide Python's own module.
            name, path = "my_script", [*sys.path, FOLDER]
        elif name == "__main__" or "." in name:
            name = "my_script"

        mock.patch.object(sys, "path", path).start()
        script = sys.modules[name] = types.ModuleType(name)
        script.__file__ = SCRIPT
        with open(SCRIPT, "rb") as file:
            exec(compile(file.read(), SCRIPT, "exec"), vars(script))
        return script
