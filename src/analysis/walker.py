"""Walks through code, keeping track of its scopes and of when each part of it runs."""
import ast
import re
from abc import ABC, abstractmethod
from contextlib import contextmanager

from stet import Access, Timing

from . import library
from .nodes import (
    DEFINITIONS,
    annotations,
    defaults,
    parameters,
    stored_names,
    walk_scope,
    without_attributes,
)
from .origins import origin_of
from .scopes import Scope, imported_names, is_global


def runs_after_its_call(function):
    return isinstance(function, ast.AsyncFunctionDef) or any(
        isinstance(node, (ast.Yield, ast.YieldFrom))
        for statement in function.body
        for node in walk_scope(statement)
    )


class Walker(ast.NodeVisitor, ABC):
    """Tells a subclass about each of the module's names that the code sets or uses."""

    def __init__(self, module):
        self.module = module

        # Where the walk is.
        self.scopes = []
        self.timing = Timing.now
        self.owner = []
        self.in_loop = False
        self.in_annotation = False
        self.f_strings = []

    @abstractmethod
    def record(self, name, node, access, call=None):
        """The name is used, or a function assigns it. `call` is the ast.Call that calls it."""

    @abstractmethod
    def set_now(self, name, node, is_nested):
        """The name is set as the statement runs. `is_nested` if that's by a class's `global`."""

    @abstractmethod
    def evaluate(self, node):
        """The node runs text as code, which may use any name."""

    @contextmanager
    def inside(self, **changes):
        before = {key: getattr(self, key) for key in changes}
        vars(self).update(changes)
        yield
        vars(self).update(before)

    def visit_all(self, nodes):
        for node in nodes:
            self.visit(node)

    def use(self, node, access, call=None):
        """Visits an expression, where `access` is what's done with it if it's just a name."""
        if origin_of(self.module, node) in library.EVALUATORS:
            self.evaluate(node)

        if isinstance(node, (ast.Attribute, ast.Subscript)):
            self.use(node.value, access if access == Access.changes else Access.reads)
            if isinstance(node, ast.Subscript):
                self.visit(node.slice)
        elif not isinstance(node, ast.Name):
            self.visit(node)
        elif node.id in self.module.names and is_global(self.scopes, node.id):
            self.record(node.id, node, Access.holds if self.in_annotation else access, call)

    def bind(self, name, node):
        scopes = [scope for scope in self.scopes if scope.kind != "comprehension"]
        if scopes and name not in scopes[-1].globals:
            return
        if self.timing == Timing.now:
            self.set_now(name, node, is_nested=bool(scopes))
        else:
            self.record(name, node, Access.assigns)

    # Expressions

    def visit_Name(self, node):
        if isinstance(node.ctx, ast.Load):
            self.use(node, Access.reads)
        elif not any(node.id in s.locals for s in self.scopes[-1:] if s.kind == "comprehension"):
            self.bind(node.id, node)

    def visit_Constant(self, node):
        # Text that imports the script is going to be run, as timeit's setup is.
        if isinstance(node.value, str) and re.search(r"\b(from|import)\s+__main__", node.value):
            self.evaluate(node)

    def visit_Attribute(self, node):
        self.use(node, Access.reads if isinstance(node.ctx, ast.Load) else Access.changes)

    visit_Subscript = visit_Attribute

    def visit_Call(self, node):
        origin = origin_of(self.module, node.func)
        method = node.func.attr if isinstance(node.func, ast.Attribute) else None
        access = Access.changes if method in library.CHANGING_METHODS else Access.calls
        self.use(node.func, access, call=node)

        is_known_method = method in library.CONSUMING_METHODS and method not in self.module.members
        is_consumer = origin in library.CONSUMERS or is_known_method
        is_reader = origin in library.READERS or is_known_method
        calls_key = is_consumer and origin != "dict"
        keywords = [(keyword.arg, keyword.value) for keyword in node.keywords]
        for label, argument in [(None, argument) for argument in node.args] + keywords:
            if is_consumer and label is None and isinstance(argument, ast.GeneratorExp):
                self.visit_comprehension_at(argument, self.timing)
            elif calls_key and label == "key" and isinstance(argument, ast.Lambda):
                self.visit_lambda_at(argument, self.timing)
            elif origin in library.SETTERS and argument in node.args[:1]:
                self.use(argument, Access.changes)
            else:
                self.use(argument, Access.reads if is_reader else Access.lends)

    def visit_JoinedStr(self, node):
        with self.inside(f_strings=[*self.f_strings, node]):
            self.generic_visit(node)

    def visit_Lambda(self, node):
        self.visit_lambda_at(node, Timing.later)

    def visit_lambda_at(self, node, timing):
        self.hold_all(defaults(node.args))
        local = {parameter.arg for parameter in parameters(node.args)} | {
            child.target.id for child in walk_scope(node.body) if isinstance(child, ast.NamedExpr)
        }
        with self.inside(scopes=[*self.scopes, Scope("function", local)], timing=timing):
            self.visit(node.body)

    def visit_GeneratorExp(self, node):
        self.visit_comprehension_at(node, Timing.later)

    def visit_ListComp(self, node):
        self.visit_comprehension_at(node, self.timing)

    visit_SetComp = visit_DictComp = visit_ListComp

    def visit_comprehension_at(self, node, timing):
        first = node.generators[0]
        self.visit(first.iter)  # Only this part runs in the enclosing scope.

        local = set().union(*(stored_names(generator.target) for generator in node.generators))
        scopes = [*self.scopes, Scope("comprehension", local)]
        with self.inside(scopes=scopes, timing=timing, in_loop=True):
            self.visit_all([first.target, *first.ifs])
            self.visit_all(child for child in ast.iter_child_nodes(node) if child is not first)

    def hold_all(self, nodes):
        for node in nodes:
            self.use(node, Access.holds)

    def visit_annotations(self, nodes):
        with self.inside(in_annotation=True):
            self.visit_all(nodes)

    # Statements

    def visit_FunctionDef(self, node):
        self.visit_all(node.decorator_list)
        self.hold_all(defaults(node.args))
        self.visit_annotations(annotations(node))

        is_prompt = not self.scopes and not runs_after_its_call(node)
        with self.inside(
            scopes=[*self.scopes, self.module.scope_of(node)],
            timing=Timing.in_call if is_prompt else Timing.later,
            owner=[*self.owner, node.name],
        ):
            self.visit_all(node.body)
        self.bind(node.name, node)

    visit_AsyncFunctionDef = visit_FunctionDef

    def visit_ClassDef(self, node):
        self.visit_all(node.decorator_list)
        may_replace = self.module.attributes.may_replace
        bases = [base if may_replace(base) else without_attributes(base) for base in node.bases]
        self.hold_all([*bases, *(keyword.value for keyword in node.keywords)])

        scope = self.module.scope_of(node)
        with self.inside(scopes=[*self.scopes, scope], owner=[*self.owner, node.name]):
            for statement in node.body:
                self.visit(statement)
                if isinstance(statement, DEFINITIONS):
                    scope.assigned.add(statement.name)
                elif isinstance(statement, (ast.Assign, ast.AnnAssign)) and statement.value:
                    scope.assigned |= stored_names(statement)
        self.bind(node.name, node)

    def visit_AugAssign(self, node):
        self.use(node.target, Access.changes)
        self.visit(node.value)
        if isinstance(node.target, ast.Name):
            self.bind(node.target.id, node)

    def visit_For(self, node):
        with self.inside(in_loop=True):
            self.generic_visit(node)

    visit_While = visit_For

    def visit_Import(self, node):
        for name, _ in imported_names(node):
            if name != "*":
                self.bind(name, node)

    visit_ImportFrom = visit_Import

    def visit_Global(self, node):
        for name in node.names:
            self.record(name, node, Access.declares)

    def visit_ExceptHandler(self, node):
        name = node.rest if isinstance(node, ast.MatchMapping) else node.name
        if name:
            self.bind(name, node)
        self.generic_visit(node)

    visit_MatchAs = visit_MatchStar = visit_MatchMapping = visit_ExceptHandler
