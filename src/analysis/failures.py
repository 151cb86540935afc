"""Tells a statement that only keeps values from one that calculates or looks something up."""
import ast

from . import library
from .flow import Flow
from .nodes import FUNCTIONS, IMPORTS, annotations, defaults, without_attributes
from .origins import origin_of
from .scopes import BUILTINS


def is_key(node):
    """Whether it's a literal that can be a dict's key."""
    match node:
        case ast.UnaryOp(ast.USub() | ast.UAdd(), ast.Constant(int() | float() | complex())):
            return True
        case ast.Tuple(items):
            return all(map(is_key, items))
        case ast.JoinedStr(pieces):
            return all(isinstance(piece, ast.Constant) for piece in pieces)
    return isinstance(node, ast.Constant)


def is_none(node):
    return isinstance(node, ast.Constant) and node.value is None


def fits(target, value):
    match target, value:
        case (ast.Tuple(targets) | ast.List(targets), ast.Tuple(values) | ast.List(values)):
            return len(targets) == len(values) and all(map(fits, targets, values))
    return isinstance(target, ast.Name)


class Failures:
    """It has to be given the statements in order. `names` are those that this one has set."""

    def __init__(self, module):
        self.module = module
        self.known = BUILTINS | {"__file__"}
        self.skips_annotations = "__future__.annotations" in module.imports.get("annotations", [])

    def may_fail(self, nodes, flow):
        is_safe = self.are_plain(nodes, flow)
        self.known |= flow.after
        return not is_safe

    def are_plain(self, nodes, flow):
        return all(self.is_plain(node, flow, flow.before.get(node, ())) for node in nodes)

    def is_plain(self, node, flow, names):
        values, types, hints, inner = [], [], [], []
        match node:
            case ast.Assign(targets, value) if all(fits(target, value) for target in targets):
                values = [value]
            case ast.AnnAssign(ast.Name(), annotation, value):
                values, hints = filter(None, [value]), [annotation]
            case ast.Expr(value):
                values = [value]
            case ast.If(test, body, orelse):
                values, inner = [test], body + orelse
            case ast.Try(body, handlers, orelse, finalbody):
                types = [handler.type for handler in handlers if handler.type]
                inner = body + [s for h in handlers for s in h.body] + orelse + finalbody
            case ast.ClassDef(_, bases, keywords, body, decorators):
                if not self.are_plain(body, Flow(self.module, body)):
                    return False
                types = bases + [keyword.value for keyword in keywords] + decorators
            case _ if isinstance(node, FUNCTIONS):
                values, types, hints = defaults(node.args), node.decorator_list, annotations(node)
            case _:
                return isinstance(node, (*IMPORTS, ast.Global, ast.Pass))

        return (
            all(self.is_value(value, names) for value in values)
            and all(self.is_type(part, names) for part in types)
            and (self.skips_annotations or all(self.is_type(hint, names) for hint in hints))
            and self.are_plain(inner, flow)
        )

    def is_value(self, node, names):
        """Whether it's made of literals, and of names that are certain to have been set."""
        match node:
            case ast.Name(name):
                return name in names or name in self.known
            case ast.List(items) | ast.Tuple(items):
                return all(self.is_value(item, names) for item in items)
            case ast.Set(keys):
                return all(map(is_key, keys))
            case ast.Dict(keys, items):
                return all(map(is_key, keys)) and all(self.is_value(i, names) for i in items)
            case ast.Lambda(arguments):
                return all(self.is_value(value, names) for value in defaults(arguments))
        return is_key(node)

    def is_type(self, node, names):
        """Python's own ways to write a type, such as `list[int] | None`, aren't calculations."""
        match node:
            case ast.Attribute():
                is_known = origin_of(self.module, node) in library.TYPES_AND_DECORATORS
                return is_known and self.is_value(without_attributes(node), names)
            case ast.Subscript(outer, item) if origin_of(self.module, outer) in library.GENERICS:
                return self.is_type(outer, names) and self.is_type(item, names)
            case ast.BinOp(left, ast.BitOr(), right):
                sides = [side for side in (left, right) if not is_none(side)]
                return all(not is_key(side) and self.is_type(side, names) for side in sides)
            case ast.List(items) | ast.Tuple(items):
                return all(self.is_type(item, names) for item in items)
        return self.is_value(node, names)
