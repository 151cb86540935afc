"""Finds the statements that may read a clock or trace memory, even through the script's own code.

A place is a variable, a def or a class, with USE for what using it may run, or with RESULT for what
using the result of its call may run. So `start = now()` reads a clock, and `print(start)` doesn't.
"""
import ast
from collections import defaultdict

from . import library
from .links import reachable
from .nodes import DEFINITIONS, FUNCTIONS, defaults
from .origins import possible_origins
from .walker import runs_after_its_call

USE, RESULT = "use", "result"
CLOCK = (None, USE)


def results(places):
    return [(owner, RESULT) for owner, _ in places]


def is_special(name):
    return name.startswith("__") and name.endswith("__")


class Clocks:
    """It has to be given the statements in order."""

    def __init__(self, variables, effects):
        self.variables = variables
        self.effects = effects
        self.is_handed_over = False  # An unknown decorator has been given code that reads one.
        self.readers = set()
        if any(map(self.is_clock, variables.nodes)):
            followers = defaultdict(list)
            for place, sources in self.links():
                for source in sources:
                    followers[source].append(place)
            self.readers = reachable([CLOCK], followers.get)

    def are_read_by(self, nodes, is_work):
        if not self.readers:
            return False
        parts = (part for node in nodes for part in ast.walk(node))
        self.is_handed_over = self.is_handed_over or any(map(self.hands_over, parts))
        return self.is_read_in(nodes) or (is_work and self.is_handed_over)

    def is_read_in(self, nodes):
        return not self.readers.isdisjoint(self.run_by(nodes))

    def hands_over(self, node):
        if all(map(self.effects.is_quiet_decorator, getattr(node, "decorator_list", []))):
            return False
        return any(self.is_read_in(f.body) for f in ast.walk(node) if isinstance(f, FUNCTIONS))

    def is_clock(self, node):
        if isinstance(node, ast.Call):
            origins = possible_origins(self.variables, node.func)
            return any(library.TIME_POSITIONS.get(name) == len(node.args) for name in origins)
        return not possible_origins(self.variables, node).isdisjoint(library.CLOCKS)

    def is_property(self, node):
        members = self.variables.values.get(self.variables.of(node), [])
        decorators = (d for member in members for d in getattr(member, "decorator_list", []))
        return any("property" in possible_origins(self.variables, d) for d in decorators)

    def links(self):
        """Yields each place, with those that it leads to."""
        for target, value in self.variables.given:
            variable, held = self.variables.of(target), self.held_by([value])
            yield (variable, USE), held
            yield (variable, RESULT), results(held)
            if isinstance(value, DEFINITIONS):
                is_class = isinstance(value, ast.ClassDef)
                yield from self.in_class(value) if is_class else self.in_def(value)
                yield (value, USE), results(self.held_by(value.decorator_list))

    def in_def(self, node):
        returned = self.held_by(self.variables.results[node])
        yield (node, USE), [*self.run_by(node.body), *self.held_by(defaults(node.args))]
        yield (node, RESULT), returned + results(returned)
        yield (node, RESULT), [(node, USE)] if runs_after_its_call(node) else []

    def in_class(self, node):
        """Any other method is found by its name, wherever that's used."""
        bases = self.held_by(node.bases)
        yield (node, USE), bases
        yield (node, RESULT), results(bases)
        for member in node.body:
            if isinstance(member, ast.AnnAssign) and member.value:  # It may have a default_factory.
                yield (node, USE), self.held_by([member.value])
            elif isinstance(member, FUNCTIONS) and is_special(member.name):
                when = USE if member.name in library.CONSTRUCTORS else RESULT
                yield (node, when), [(member, USE)]

    def place_of(self, node):
        if self.is_clock(node):
            return [CLOCK]
        if isinstance(node, ast.Attribute):
            is_own = not is_special(node.attr) and not possible_origins(self.variables, node)
            return [(self.variables.of(node), USE)] if is_own else []
        return [(self.variables.of(node), USE)] if isinstance(node, ast.Name) else []

    def held_by(self, nodes):
        """The places that these values may lead to when they're used later."""
        found = []
        for node in nodes:
            match node:
                case ast.Attribute() if self.is_property(node):
                    found += results(self.place_of(node))
                case ast.Name() | ast.Attribute():
                    found += self.place_of(node)
                case ast.Call(function, arguments, keywords):
                    found += results(self.held_by([function])) + self.held_by(arguments + keywords)
                case ast.Lambda() | ast.GeneratorExp():
                    found += self.run_by([node])
                case _ if isinstance(node, DEFINITIONS):
                    found.append((node, USE))
                case _:
                    found += self.held_by(ast.iter_child_nodes(node))
        return found

    def run_by(self, nodes, is_stored=False):
        """The places that may be used as these run. A value that's only stored isn't used yet."""
        found = []
        for node in nodes:
            match node:
                case ast.Name(ctx=ast.Store()):
                    pass
                case ast.Name() | ast.Lambda() if is_stored:
                    pass
                case ast.Attribute() if is_stored and possible_origins(self.variables, node):
                    pass
                case ast.List() | ast.Tuple() | ast.Dict():
                    found += self.run_by(ast.iter_child_nodes(node), is_stored)
                case ast.Assign(value=value) | ast.AnnAssign(value=value) | ast.Return(value):
                    found += self.run_by(getattr(node, "targets", []))
                    found += self.run_by(filter(None, [value]), is_stored=True)
                case ast.ClassDef(body=body, decorator_list=decorators):
                    found += self.run_by(decorators, is_stored=True) + self.run_by(body)
                case _ if isinstance(node, FUNCTIONS):
                    found += self.run_by(node.decorator_list + defaults(node.args), is_stored=True)
                case _:
                    found += self.place_of(node) + self.run_by(ast.iter_child_nodes(node))
                    if isinstance(node, ast.Call) and not is_stored:
                        found += results(self.held_by([node.func]))
        return found
