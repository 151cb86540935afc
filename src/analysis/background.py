"""Finds the code that may run apart from main(), in a worker process or after it returns."""
import ast

from .library import IMPORTERS
from .nodes import FUNCTIONS, compares_name, is_bare_string
from .origins import origin_of


def imported_packages(module, node):
    match node:
        case ast.Import(aliases):
            return {alias.name.partition(".")[0] for alias in aliases}
        case ast.ImportFrom(name, level=0):
            return {name.partition(".")[0]}
        case ast.Call(function, [ast.Constant(str(name)), *_]):
            if origin_of(module, function) in IMPORTERS:
                return {name.partition(".")[0]}
    return set()


def starts_workers(module, node):
    match node:
        case ast.Name(name) | ast.Attribute(attr=name) | ast.alias(name):
            return name == "ProcessPoolExecutor"
    return "multiprocessing" in imported_packages(module, node)


def defines_del(node):
    match node:
        case ast.Name(name, ast.Store()) | ast.Attribute(_, name, ast.Store()):
            return name == "__del__"
    return isinstance(node, FUNCTIONS) and node.name == "__del__"


def outlasts_main(module, node):
    return defines_del(node) or bool(imported_packages(module, node) & {"atexit", "threading"})


def finalized_names(nodes):
    """The names that may lead to an object with one of the script's `__del__` methods."""
    if not any(map(defines_del, nodes)):
        return []

    stored, counted = set(), set()
    for node in nodes:
        match node:
            case ast.Assign([target], ast.Constant()) | ast.AugAssign(target):
                counted.add(target)
            case ast.Name(_, ast.Store()):
                stored.add(node)
    return sorted({node.id for node in stored - counted})


def tests_name(node):
    operands = [node.left, *node.comparators] if isinstance(node, ast.Compare) else []
    return any(getattr(operand, "id", None) == "__name__" for operand in operands)


def needs_main(test):
    if isinstance(test, ast.BoolOp) and isinstance(test.op, ast.And):
        return any(map(needs_main, test.values))
    return compares_name(test, ast.Eq)


def unguarded(nodes):
    """Yields the statements that no `__name__` test keeps from running on import."""
    for node in nodes:
        match node:
            case ast.If(test, _, orelse) if needs_main(test):
                yield from unguarded(orelse)
            case ast.If(test, body) if compares_name(test, ast.NotEq):
                yield from unguarded(body)
            case ast.Try(body, _, orelse, finalbody) if not any(unguarded(body)):
                yield from unguarded(orelse + finalbody)
            case _ if not isinstance(node, ast.Pass) and not is_bare_string(node):
                yield node
