"""Finds which of other modules' values a statement may change, and which it calculates with.

Those modules aren't read, so any of their values may be a list. Each goes by the name that it has
in its module, which is the same in `cards.CARDS` and `from cards import CARDS as deck`. The
standard library's are left out.
"""
import ast
from functools import cached_property

from . import library
from .effects import has_capital, is_plain_target, is_standard
from .links import reachable
from .nodes import FUNCTIONS, walk_scope, without_attributes
from .origins import origin_of, origins_with_stars
from .values import assignments


def operands(node):
    match node:
        case ast.BinOp(left, _, right):
            return [left, right]
        case ast.Compare(left, _, others):
            return [left, *others]
        case ast.BoolOp(_, values) | ast.comprehension(ifs=values):
            return values
        case ast.UnaryOp(_, value) | ast.If(value) | ast.IfExp(value):
            return [value]
    return []


def is_plain_assignment(node):
    if isinstance(node, ast.AnnAssign):
        return is_plain_target(node.target)
    return isinstance(node, ast.Assign) and all(map(is_plain_target, node.targets))


def is_read(node):
    return isinstance(node, ast.expr) and not isinstance(getattr(node, "ctx", None), ast.Store)


class Imported:
    def __init__(self, module, tree, effects):
        self.module = module
        self.tree = tree
        self.foreign = effects.foreign
        self.has_any = not all(is_standard(o) for found in module.imports.values() for o in found)

        # For each of the script's names, the imported values that it may be, or have inside it.
        self.held = {name: {name} for name in effects.starred}
        for name, origins in module.imports.items():
            values = {origin for origin in origins - module.modules if not is_standard(origin)}
            self.held[name] = {origin.rpartition(".")[2] for origin in values}
        if self.has_any:
            self.follow_assignments()

    @cached_property
    def followed(self):
        """The assignments that only give a value another name, which `held` keeps track of."""
        return set(filter(is_plain_assignment, walk_scope(self.tree)))

    @cached_property
    def everything(self):
        kinds = (ast.Attribute, ast.Name)
        return self.values(node for node in ast.walk(self.tree) if isinstance(node, kinds))

    def follow_assignments(self):
        made_from = {}
        starts = [(name, value) for name, values in self.held.items() for value in values]
        for names, source in assignments(self.module, self.tree):
            for part in self.parts([source]):
                if isinstance(part, ast.Name):
                    made_from.setdefault(part.id, set()).update(names)
                else:
                    starts += [(name, part.attr) for name in names]

        def passed_on(pair):
            name, value = pair
            return [(made, value) for made in made_from.get(name, [])]

        for name, value in reachable(starts, passed_on):
            self.held.setdefault(name, set()).add(value)

    def changed_by(self, nodes, is_evaluating):
        """This takes in the functions that it defines. Text that's evaluated may change any."""
        if not self.has_any:
            return []
        if is_evaluating:
            return self.everything
        return self.values(v for n in nodes for part in ast.walk(n) for v in self.exposed(part))

    def operands_in(self, parts):
        return self.values(o for part in parts for o in operands(part)) if self.has_any else []

    def values(self, nodes):
        found = set()
        for part in self.parts(nodes):
            found.update(self.held.get(part.id, []) if isinstance(part, ast.Name) else [part.attr])
        return sorted(found)

    def parts(self, nodes):
        """Returns the names, such as `a` or `a.B`, whose objects these may be or have inside."""
        found = reachable(nodes, self.ingredients)
        return [n for n in found if isinstance(n, ast.Name) or self.is_imported_attribute(n)]

    def ingredients(self, node):
        """The parts whose objects may end up in its value."""
        match node:
            case ast.Attribute(value) | ast.Subscript(value):
                return [value]
            case ast.Call():
                return [] if self.only_looks(node) else self.given_to(node)
            case ast.BinOp(op=op) if not isinstance(op, (ast.Add, ast.Mult, ast.BitOr)):
                return []  # Only those three make a list or a dict that shares its items.
            case _ if isinstance(node, (ast.Compare, ast.JoinedStr, ast.UnaryOp, *FUNCTIONS)):
                return []
        return ast.iter_child_nodes(node)

    def is_imported_attribute(self, node):
        if not isinstance(node, ast.Attribute) or not has_capital(node.attr):
            return False
        if origin := origin_of(self.module, node):
            return not is_standard(origin)
        is_local = getattr(without_attributes(node), "id", None) not in self.module.names
        return is_local or self.foreign.is_in(node.value)

    def exposed(self, node):
        """The values that this part changes, or puts where they can't be followed."""
        match node:
            case ast.Call():
                return [] if self.only_reads(node) else self.given_to(node)
            case ast.Attribute(value, ctx=context) | ast.Subscript(value, ctx=context):
                return [] if isinstance(context, ast.Load) else [value]
            case ast.AugAssign(target, _, value):
                return [target, value]
            case ast.Lambda(_, value) | ast.NamedExpr(_, value):
                return [value]
            case ast.Yield(value) | ast.YieldFrom(value) if value:
                return [value]
            case ast.expr() | ast.keyword() | ast.Expr() | ast.If() | ast.While() | ast.Assert():
                return []
        if node in self.followed:
            return []
        return list(filter(is_read, ast.iter_child_nodes(node)))

    def given_to(self, call):
        """A method is given its object too, and a variable may hold such a method."""
        is_known = origin_of(self.module, call.func)
        callee = getattr(call.func, "value", None) if is_known else call.func
        return [*filter(None, [callee]), *call.args, *call.keywords]

    def calls_one_of(self, call, origins):
        return not origins_with_stars(self.module, call.func).isdisjoint(origins)

    def only_looks(self, call):
        """Whether it changes nothing that it's given, and returns no part of that."""
        is_text_method = isinstance(getattr(call.func, "value", None), ast.Constant)
        return is_text_method or self.calls_one_of(call, library.ONLOOKERS)

    def only_reads(self, call):
        has_key = any(keyword.arg in ("key", None) for keyword in call.keywords)
        return self.only_looks(call) or (self.calls_one_of(call, library.READERS) and not has_key)
