"""Finds which names a statement has certainly set by the time that it reaches each of its parts."""
import ast

from .library import EXITS
from .nodes import DEFINITIONS, IMPORTS
from .origins import origin_of
from .scopes import imported_names


def common(states):
    reachable = [state for state in states if state is not None]
    return frozenset.intersection(*reachable) if reachable else None


def target_names(targets):
    """A walrus may be skipped, so this only looks at the targets themselves."""
    names = set()
    for target in targets:
        if isinstance(target, ast.Name):
            names.add(target.id)
        elif isinstance(target, ast.Starred):
            names |= target_names([target.value])
        elif isinstance(target, (ast.Tuple, ast.List)):
            names |= target_names(target.elts)
    return names


class Flow:
    """A state is a frozenset of names, or None for a place that can't be reached.

    A name that the script ever deletes is never certain. So states only grow, and what's true as a
    loop or a `try` begins is true all through it.
    """

    def __init__(self, module, nodes):
        self.module = module
        self.before = {}
        self.breaks = []
        self.after = self.block(nodes, frozenset()) or frozenset()

    def adding(self, state, names):
        return state | (names - self.module.deleted)

    def block(self, nodes, state):
        for node in nodes:
            if state is None:
                break
            self.before[node] = state
            state = self.statement(node, state)
        return state

    def statement(self, node, state):
        match node:
            case ast.Assign(targets):
                return self.adding(state, target_names(targets))
            case ast.AugAssign(target) | ast.AnnAssign(target) if node.value:
                return self.adding(state, target_names([target]))
            case ast.If(_, body, orelse):
                return common([self.block(body, state), self.block(orelse, state)])
            case ast.For() | ast.While():
                return self.loop(node, state)
            case ast.With():
                return self.with_block(node, state)
            case ast.Match(_, cases):
                for case in cases:
                    self.block(case.body, state)
            case ast.Try() | ast.TryStar():
                return self.try_block(node, state)
            case ast.Break():
                self.breaks.append(state)
                return None
            case ast.Continue() | ast.Raise():
                return None
            case ast.Expr(ast.Call(function)) if origin_of(self.module, function) in EXITS:
                return None
            case _ if isinstance(node, DEFINITIONS):
                return self.adding(state, {node.name})
            case _ if isinstance(node, IMPORTS):
                return self.adding(state, {name for name, _ in imported_names(node)})
        return state

    def loop(self, node, state):
        outer, self.breaks = self.breaks, []
        targets = [node.target] if isinstance(node, ast.For) else []
        self.block(node.body, self.adding(state, target_names(targets)))
        breaks, self.breaks = self.breaks, outer

        is_endless = not targets and isinstance(node.test, ast.Constant) and node.test.value
        return common([*breaks, None if is_endless else self.block(node.orelse, state)])

    def with_block(self, node, state):
        targets = target_names(item.optional_vars for item in node.items)
        finished = self.block(node.body, self.adding(state, targets))

        # Anything but a file might swallow an exception, and so skip the rest of the block.
        opened = [getattr(item.context_expr, "func", None) for item in node.items]
        return finished if all(origin_of(self.module, f) == "open" for f in opened) else state

    def try_block(self, node, state):
        ends = [self.block(node.body + node.orelse, state)]
        ends += [self.block(handler.body, state) for handler in node.handlers]
        finished, cleaned = common(ends), self.block(node.finalbody, state)
        return None if finished is None or cleaned is None else finished | cleaned
