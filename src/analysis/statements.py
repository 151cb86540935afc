"""Splits a script into the statements that can be moved one at a time."""
import ast

from stet import Statement

from .names import Names
from .scopes import Module


def is_bare_string(node):
    return (
        isinstance(node, ast.Expr)
        and isinstance(node.value, ast.Constant)
        and isinstance(node.value.value, str)
    )


def groups(source):
    """Groups the top level's nodes, so that each group begins and ends with a line."""
    found = []
    for node in source.tree.body:
        previous = found[-1][-1] if found else None
        shares_line = previous and node.lineno <= source.last_line(previous)
        follows_remark = (
            previous
            and previous is not source.tree.body[0]  # The docstring stands alone.
            and all(map(is_bare_string, found[-1]))
        )
        if shares_line or follows_remark:
            found[-1].append(node)
        else:
            found.append([node])
    return found


def describe(source, module, group):
    nodes = [node for node in group if not is_bare_string(node)] or group
    names = Names(module, nodes)
    return Statement(
        first_line=source.first_line(group[0]),
        line=nodes[0].lineno,
        last_line=source.last_line(group[-1]),
        bindings=list(names.bindings.values()),
        uses=names.uses,
    )


def statements(source):
    module = Module(source)
    return [describe(source, module, group) for group in groups(source)]
