"""Follows values from one name to another, through the code that runs outside any function."""
import ast

from . import library
from .links import reachable
from .nodes import FUNCTIONS, annotations, defaults, stored_names
from .origins import origin_of

KEEPERS = (ast.Constant, ast.Dict, ast.Lambda, ast.List, ast.Name, ast.Set, ast.Tuple)


def at_once(module, node):
    """Yields the parts that run as `node` does. A name such as `math.pi` is a single part."""
    pending = [node]
    while pending:
        part = pending.pop()
        yield part
        if isinstance(part, FUNCTIONS):
            pending += part.decorator_list + defaults(part.args) + annotations(part)
        elif isinstance(part, ast.Lambda):
            pending += defaults(part.args)
        elif not origin_of(module, part):
            pending += ast.iter_child_nodes(part)


def assignments(module, tree):
    """Yields the names that are set, with the code that their values are made from."""
    for node in at_once(module, tree):
        match node:
            case ast.Assign() | ast.AnnAssign() | ast.NamedExpr() if node.value:
                yield stored_names(node), node.value
            case ast.comprehension(target, source):
                yield stored_names(target), source
            case ast.ClassDef(name):
                yield {name}, node


def evaluated(module, statement):
    """The parts that run with a statement, apart from those in types such as `List[int]`."""
    parts, types = list(at_once(module, statement)), []
    for part in parts:
        if isinstance(part, FUNCTIONS):
            types += annotations(part)
        elif isinstance(part, ast.AnnAssign):
            types.append(part.annotation)
        elif isinstance(part, ast.ClassDef):
            types += part.bases
    skipped = {part for node in types for part in ast.walk(node)}
    return [part for part in parts if part not in skipped]


def is_operation(module, node):
    """Whether it does more with its operands than keep them."""
    if isinstance(node, ast.Assign):
        return any(isinstance(target, (ast.Tuple, ast.List)) for target in node.targets)
    if not isinstance(node, ast.expr) or isinstance(node, KEEPERS):
        return False
    return not origin_of(module, node)


def containers(module, node):
    """The operands that it may use as lists or dicts. Those of `*` or `<` are taken as numbers."""
    match node:
        case ast.Subscript(value) | ast.Starred(value) | ast.FormattedValue(value):
            return [value]
        case ast.comprehension(_, value) | ast.Assign([*_, ast.Tuple() | ast.List()], value):
            return [value]
        case ast.Call(function, arguments, keywords):
            is_blind = origin_of(module, function) in library.BLIND_CALLS
            return [] if is_blind else arguments + keywords
        case ast.Dict(keys, values):
            return [value for key, value in zip(keys, values) if key is None]
        case ast.Compare(_, [ast.In() | ast.NotIn()], values):
            return values
        case ast.BinOp(left, ast.Add(), right):
            return [] if ast.Constant in (type(left), type(right)) else [left, right]
    return []


class Traced:
    """The parts for which `is_source` is true, and every name that may be made from one."""

    def __init__(self, module, tree, is_source):
        self.module = module
        self.is_source = is_source

        starts, made_from = [], {}
        for names, value in assignments(module, tree):
            for part in at_once(module, value):
                if is_source(part):
                    starts += names
                elif isinstance(part, ast.Name):
                    made_from.setdefault(part.id, []).extend(names)

        self.has_sources = any(map(is_source, at_once(module, tree)))
        self.names = reachable(starts, made_from.get)

    def is_in(self, node):
        return self.has_sources and any(
            self.is_source(part) or isinstance(part, ast.Name) and part.id in self.names
            for part in at_once(self.module, node)
        )
