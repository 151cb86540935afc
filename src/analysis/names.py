"""Finds the module's names that a statement sets and uses."""
import ast
import re
from contextlib import contextmanager

from stet import Access, Binding, Call, Timing, Use

from . import library
from .nodes import (
    DEFINITIONS,
    annotations,
    defaults,
    parameters,
    stored_names,
    walk_scope,
    without_attributes,
)
from .origins import origin_of
from .scopes import Scope, imported_names, is_global
from .signatures import arguments_of


def runs_after_its_call(function):
    return isinstance(function, ast.AsyncFunctionDef) or any(
        isinstance(node, (ast.Yield, ast.YieldFrom))
        for statement in function.body
        for node in walk_scope(statement)
    )


class Names(ast.NodeVisitor):
    def __init__(self, source, module, flow, probes, nodes):
        self.source = source
        self.module = module
        self.flow = flow
        self.probes = probes
        self.bindings = {}
        self.uses = []

        # Where the walk is.
        self.scopes = []
        self.timing = Timing.now
        self.owner = []
        self.in_loop = False
        self.in_annotation = False
        self.lacks_value = False
        self.f_strings = []
        self.assigned = frozenset()

        self.visit_all(nodes)

    @contextmanager
    def inside(self, **changes):
        before = {key: getattr(self, key) for key in changes}
        vars(self).update(changes)
        yield
        vars(self).update(before)

    def visit(self, node):
        outer = self.assigned
        self.assigned = self.flow.before.get(node, outer)
        super().visit(node)
        self.assigned = outer

    def visit_all(self, nodes):
        for node in nodes:
            self.visit(node)

    def record(self, name, node, access, call=None):
        self.uses.append(
            Use(
                name,
                node.lineno,
                access,
                self.timing,
                owner=".".join(self.owner),
                in_class_body=bool(self.scopes) and self.scopes[-1].kind == "class",
                is_assigned=name in self.assigned,
                call=call,
            )
        )

    def describe_call(self, node):
        if getattr(node.func, "id", None) not in self.module.functions:
            return None

        hidden = set().union(*(scope.locals for scope in self.scopes)) & self.module.names
        arguments = arguments_of(self.source, node, self.f_strings)
        return Call(sorted(hidden), sorted(self.assigned), arguments)

    def use(self, node, access, call=None):
        """Visits an expression, where `access` is what's done with it if it's just a name."""
        if origin_of(self.module, node) in library.EVALUATORS:
            self.evaluate(node)

        if isinstance(node, (ast.Attribute, ast.Subscript)):
            self.use(node.value, access if access == Access.changes else Access.reads)
            if isinstance(node, ast.Subscript):
                self.visit(node.slice)
        elif not isinstance(node, ast.Name):
            self.visit(node)
        elif node.id in self.module.names and is_global(self.scopes, node.id):
            self.record(node.id, node, Access.holds if self.in_annotation else access, call)

    def evaluate(self, node):
        for name in sorted(self.module.names):
            self.record(name, node, Access.evaluates)

    def bind(self, name, node):
        scopes = [scope for scope in self.scopes if scope.kind != "comprehension"]
        if scopes and name not in scopes[-1].globals:
            return
        if scopes or self.timing != Timing.now:
            self.record(name, node, Access.assigns)
            return

        earlier = self.bindings.get(name)
        self.bindings[name] = Binding(
            name,
            line=earlier.line if earlier else node.lineno,
            is_repeated=self.in_loop or bool(earlier),
            is_certain=name in self.flow.after,
            is_definition=isinstance(node, DEFINITIONS) or bool(earlier and earlier.is_definition),
            is_predefined=self.module.is_predefined(name),
            is_probed=name in self.probes.missing,
            is_checked=name in self.probes.checked,
            is_only_annotated=self.lacks_value and (not earlier or earlier.is_only_annotated),
            annotated=earlier.annotated if earlier else [],
        )

    # Expressions

    def visit_Name(self, node):
        if isinstance(node.ctx, ast.Load):
            self.use(node, Access.reads)
        elif not any(node.id in s.locals for s in self.scopes[-1:] if s.kind == "comprehension"):
            self.bind(node.id, node)

    def visit_Constant(self, node):
        # Text that imports the script is going to be run, as timeit's setup is.
        if isinstance(node.value, str) and re.search(r"\b(from|import)\s+__main__", node.value):
            self.evaluate(node)

    def visit_Attribute(self, node):
        self.use(node, Access.reads if isinstance(node.ctx, ast.Load) else Access.changes)

    visit_Subscript = visit_Attribute

    def visit_Call(self, node):
        origin = origin_of(self.module, node.func)
        method = node.func.attr if isinstance(node.func, ast.Attribute) else None
        access = Access.changes if method in library.CHANGING_METHODS else Access.calls
        self.use(node.func, access, self.describe_call(node))

        is_known_method = method in library.CONSUMING_METHODS and method not in self.module.members
        is_consumer = origin in library.CONSUMERS or is_known_method
        is_reader = origin in library.READERS or is_known_method
        calls_key = is_consumer and origin != "dict"
        keywords = [(keyword.arg, keyword.value) for keyword in node.keywords]
        for label, argument in [(None, argument) for argument in node.args] + keywords:
            if is_consumer and label is None and isinstance(argument, ast.GeneratorExp):
                self.visit_comprehension_at(argument, self.timing)
            elif calls_key and label == "key" and isinstance(argument, ast.Lambda):
                self.visit_lambda_at(argument, self.timing)
            elif origin in library.SETTERS and argument in node.args[:1]:
                self.use(argument, Access.changes)
            else:
                self.use(argument, Access.reads if is_reader else Access.lends)

    def visit_JoinedStr(self, node):
        with self.inside(f_strings=[*self.f_strings, node]):
            self.generic_visit(node)

    def visit_Lambda(self, node):
        self.visit_lambda_at(node, Timing.later)

    def visit_lambda_at(self, node, timing):
        self.hold_all(defaults(node.args))
        local = {parameter.arg for parameter in parameters(node.args)} | {
            child.target.id for child in walk_scope(node.body) if isinstance(child, ast.NamedExpr)
        }
        with self.inside(scopes=[*self.scopes, Scope("function", local)], timing=timing):
            self.visit(node.body)

    def visit_GeneratorExp(self, node):
        self.visit_comprehension_at(node, Timing.later)

    def visit_ListComp(self, node):
        self.visit_comprehension_at(node, self.timing)

    visit_SetComp = visit_DictComp = visit_ListComp

    def visit_comprehension_at(self, node, timing):
        first = node.generators[0]
        self.visit(first.iter)  # Only this part runs in the enclosing scope.

        local = set().union(*(stored_names(generator.target) for generator in node.generators))
        scopes = [*self.scopes, Scope("comprehension", local)]
        with self.inside(scopes=scopes, timing=timing, in_loop=True):
            self.visit_all([first.target, *first.ifs])
            self.visit_all(child for child in ast.iter_child_nodes(node) if child is not first)

    def hold_all(self, nodes):
        for node in nodes:
            self.use(node, Access.holds)

    def visit_annotations(self, nodes):
        with self.inside(in_annotation=True):
            self.visit_all(nodes)

    # Statements

    def visit_FunctionDef(self, node):
        self.visit_all(node.decorator_list)
        self.hold_all(defaults(node.args))
        self.visit_annotations(annotations(node))

        is_prompt = not self.scopes and not runs_after_its_call(node)
        with self.inside(
            scopes=[*self.scopes, self.module.scope_of(node)],
            timing=Timing.in_call if is_prompt else Timing.later,
            owner=[*self.owner, node.name],
        ):
            self.visit_all(node.body)
        self.bind(node.name, node)

    visit_AsyncFunctionDef = visit_FunctionDef

    def visit_ClassDef(self, node):
        self.visit_all(node.decorator_list)
        may_replace = self.module.attributes.may_replace
        bases = [base if may_replace(base) else without_attributes(base) for base in node.bases]
        self.hold_all([*bases, *(keyword.value for keyword in node.keywords)])

        scope = self.module.scope_of(node)
        with self.inside(scopes=[*self.scopes, scope], owner=[*self.owner, node.name]):
            for statement in node.body:
                self.visit(statement)
                if isinstance(statement, DEFINITIONS):
                    scope.assigned.add(statement.name)
                elif isinstance(statement, (ast.Assign, ast.AnnAssign)) and statement.value:
                    scope.assigned |= stored_names(statement)
        self.bind(node.name, node)

    def visit_AugAssign(self, node):
        self.use(node.target, Access.changes)
        self.visit(node.value)
        if isinstance(node.target, ast.Name):
            self.bind(node.target.id, node)

    def visit_AnnAssign(self, node):
        self.visit_annotations([node.annotation])
        with self.inside(lacks_value=not node.value):
            self.visit_all(filter(None, [node.value, node.target]))
        if node.simple and not self.scopes:
            start, end = map(self.source.position, self.source.span(node.target))
            self.bindings[node.target.id].annotated.append((start, end))

    def visit_For(self, node):
        with self.inside(in_loop=True):
            self.generic_visit(node)

    visit_While = visit_For

    def visit_Import(self, node):
        for name, _ in imported_names(node):
            if name != "*":
                self.bind(name, node)

    visit_ImportFrom = visit_Import

    def visit_Global(self, node):
        for name in node.names:
            self.record(name, node, Access.declares)

    def visit_ExceptHandler(self, node):
        name = node.rest if isinstance(node, ast.MatchMapping) else node.name
        if name:
            self.bind(name, node)
        self.generic_visit(node)

    visit_MatchAs = visit_MatchStar = visit_MatchMapping = visit_ExceptHandler
