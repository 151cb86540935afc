"""Finds the names that a script may try to read before they're set, and carry on without."""
import ast

from .nodes import DEFINITIONS, stored_names
from .scopes import BUILTINS

CATCHERS = {"BaseException", "Exception", "NameError"}


def words(nodes):
    """The names and the attributes that are spelled out, so that a method is found by its name."""
    parts = [part for node in nodes for part in ast.walk(node)]
    return {p.id for p in parts if isinstance(p, ast.Name)} | {
        p.attr for p in parts if isinstance(p, ast.Attribute)
    }


def catches_missing_name(node):
    match node:
        case ast.Try(_, handlers) | ast.TryStar(_, handlers):
            return any(not h.type or words([h.type]) & CATCHERS for h in handlers)
        case ast.With(items):
            return bool(words(items) & CATCHERS)  # as contextlib.suppress does
    return False


def probed_names(module, tree):
    attempts, sources = [], {}
    for node in ast.walk(tree):
        if catches_missing_name(node):
            attempts += node.body
        elif isinstance(node, DEFINITIONS):
            sources.setdefault(node.name, []).append(node)
        elif isinstance(node, (ast.Assign, ast.AnnAssign)) and node.value:
            for name in stored_names(node) & module.names:
                sources.setdefault(name, []).append(node.value)

    found = set()
    while attempts:
        called = {
            part.func.id
            for node in attempts
            for part in ast.walk(node)
            if isinstance(part, ast.Call) and isinstance(part.func, ast.Name)
        }
        if called - module.names - BUILTINS:
            return module.names  # It was handed a function, which could be any.

        reached = words(attempts)
        found |= reached
        attempts = [node for name in reached for node in sources.pop(name, [])]
    return found
