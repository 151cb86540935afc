"""Finds all the values that each variable is ever given, in any function and in any order.

A variable is a name, with the node that it's local to. All attributes of one name count as one.
"""
import ast
from collections import defaultdict

from .nodes import DEFINITIONS, IMPORTS, parameters, stored_names
from .origins import possible_origins
from .scopes import Scope, imported_names

MODULE, MEMBER = "module", "member"


class Variables:
    def __init__(self, module, tree):
        self.module = module
        self.nodes = []
        self.named = {}  # the variable that each name, def and class stands for
        self.given = []  # each name, attribute, def or class that's set, with its value
        self.results = defaultdict(list)  # what each def or lambda may return
        self.origins = defaultdict(set)  # the dotted names that a variable may stand for
        self.visit(tree, [])

        self.values = defaultdict(list)
        for target, value in self.given:
            self.values[self.of(target)].append(value)
        for variable, values in self.values.items():
            if len(values) == 1:  # It may be another name for something that's imported.
                self.origins[variable] |= possible_origins(self, values[0])

    def of(self, node):
        return (MEMBER, node.attr) if isinstance(node, ast.Attribute) else self.named[node]

    def is_own(self, name):
        """Whether the script itself sets or imports this name, in the scope that it's read from."""
        return self.of(name)[0] != MODULE or name.id in self.module.names

    def find(self, name, scopes, is_set):
        for owner, scope in reversed(scopes):
            if name in scope.globals:
                break
            if name in scope.locals and scope.kind != "class":
                return owner, name
            if name in scope.locals and is_set:
                return MEMBER, name
        return MODULE, name

    def visit(self, node, scopes):
        self.nodes.append(node)
        self.note(node, scopes)
        scope, inner = None, []
        if isinstance(node, DEFINITIONS):
            scope, inner = self.module.scope_of(node), set(node.body)
        elif isinstance(node, ast.Lambda):
            scope, inner = Scope("function", {p.arg for p in parameters(node.args)}), [node.body]
        elif generators := getattr(node, "generators", None):
            local = set().union(*(stored_names(generator.target) for generator in generators))
            scope, inner = Scope("comprehension", local), list(ast.iter_child_nodes(node))

        for child in ast.iter_child_nodes(node):
            self.visit(child, [*scopes, (node, scope)] if child in inner else scopes)

    def note(self, node, scopes):
        match node:
            case ast.Name(name, context):
                self.named[node] = self.find(name, scopes, isinstance(context, ast.Store))
            case ast.Assign(targets, value):
                for target in targets:
                    self.give(target, value)
            case ast.AnnAssign(target, _, value) | ast.NamedExpr(target, value) if value:
                self.give(target, value)
            case ast.For(target, items) | ast.comprehension(target, items):
                self.give(target, ast.Subscript(items, None))
            case ast.Call(ast.Attribute(owner, "append" | "add"), [item]):
                self.give(owner, ast.List([item]))
            case ast.Return(value) if value:
                self.results[scopes[-1][0]].append(value)
            case ast.Lambda(_, value):
                self.results[node].append(value)
            case _ if isinstance(node, DEFINITIONS):
                self.named[node] = self.find(node.name, scopes, is_set=True)
                self.given.append((node, node))
            case _ if isinstance(node, IMPORTS):
                for name, origin in imported_names(node):
                    self.origins[self.find(name, scopes, is_set=False)].add(origin)

    def give(self, target, value):
        """An item of a list is written as a subscript, and putting one in as a list of it."""
        match target, value:
            case ast.Name() | ast.Attribute(), _:
                self.given.append((target, value))
            case ast.Subscript(owner), _:
                self.give(owner, ast.List([value]))
            case ast.Starred(rest), _:
                self.give(rest, ast.List([value]))
            case ast.Tuple(parts) | ast.List(parts), ast.Tuple(items) if len(parts) == len(items):
                for part, item in zip(parts, items):
                    self.give(part, item)
            case ast.Tuple(parts) | ast.List(parts), _:
                for part in parts:
                    self.give(part, ast.Subscript(value, None))
