"""Says what a kept call may have returned, which matters to the constants that are made from it.

A value's traits are the methods by which using it may run the script's own code, and OUTSIDE.
"""
import ast

from . import library
from .links import reachable
from .nodes import DEFINITIONS, FUNCTIONS, stored_names, walk_scope
from .origins import origin_of
from .values import assignments, at_once, evaluated, is_operation

OUTSIDE = "(outside)"  # It may belong to another module, or stand for a file.


def methods_of(node):
    """A member that isn't a literal may be a property."""
    found = set()
    for member in (part for statement in node.body for part in walk_scope(statement)):
        if isinstance(member, FUNCTIONS):
            found.add(member.name)
        elif isinstance(member, ast.Assign) and not isinstance(member.value, ast.Constant):
            found |= stored_names(member)
    return found - library.IDLE_METHODS


def used_up_by(module, node):
    match node:
        case ast.For(iter=value) | ast.comprehension(iter=value) | ast.withitem(value):
            return [value]
        case ast.Attribute(value) | ast.Starred(value) | ast.Assign([ast.Tuple()], value):
            return [value]
        case ast.Call(ast.Attribute(attr=name), arguments) if name in library.CONSUMING_METHODS:
            return arguments
        case ast.Call(function, arguments):
            is_known = origin_of(module, function) in library.CONSUMERS | library.CONTAINERS
            return arguments if is_known or makes_iterator(module, node) else []
    return []


def makes_iterator(module, node):
    if isinstance(node, ast.Call):
        origin = origin_of(module, node.func) or ""
        return origin in library.LAZY_CALLS or origin.startswith("itertools.")
    return isinstance(node, (ast.GeneratorExp, ast.Yield, ast.YieldFrom))


def names_changed_by(node):
    match node:
        case ast.Global(names):
            return names
        case ast.Attribute(value, name) if name in library.CHANGING_METHODS:
            return names_in(ast.walk(value))
        case ast.Attribute(value, ctx=ast.Store()) | ast.Subscript(value, ctx=ast.Store()):
            return names_in(ast.walk(value))
    return []


def names_in(parts):
    return {part.id for part in parts if isinstance(part, ast.Name)}


def may_call(module, node, method):
    """Whether this operation may call that method of one of its operands."""
    match node:
        case ast.Attribute(attr=name):
            return method == name or method in library.ATTRIBUTE_METHODS
        case ast.Subscript():
            return method in library.SUBSCRIPT_METHODS
        case ast.Call(function) if origin_of(module, function) == "len":
            return method == "__len__"
        case ast.BinOp(op=operator) if word := library.OPERATORS.get(type(operator).__name__):
            return method in (f"__{word}__", f"__r{word}__", "__index__")
        case ast.Set(keys) | ast.Dict(keys) if None not in keys:
            return method == "__hash__"
        case ast.If() | ast.Assign():
            return method in library.TEST_AND_LOOP_METHODS
        case ast.ClassDef():
            return method in ("__init_subclass__", "__set_name__")
    return method.startswith("__") and (method not in library.TEXT_METHODS or formats(node))


def formats(node):
    if isinstance(node, ast.Call):
        return getattr(node.func, "id", None) == "str" or getattr(node.func, "attr", "") == "format"
    return isinstance(node, (ast.BinOp, ast.FormattedValue))


class KeptValues:
    """It has to be given the top level's nodes in order."""

    def __init__(self, module, hooks):
        self.module = module
        self.hooks = hooks
        self.setters = {}  # For each name, the earlier nodes that set it or put something in it.
        self.unfollowed = []  # the definitions with effects since the last kept node
        self.traits = {}  # for each name that may be made from a kept value
        self.outside = set()  # the kept nodes that may reach another module or a file

    def follow(self, node, has_effects):
        defined = {part.name for part in walk_scope(node) if isinstance(part, DEFINITIONS)}
        self.add_setters(defined | stored_names(node), [node])
        if defined and has_effects:
            self.unfollowed.append(node)

        # Going by lines passes traits along from one assignment in a block to the next.
        for names, value in sorted(assignments(self.module, node), key=lambda it: it[1].lineno):
            self.give(names, self.traits_of(value))

    def keep(self, node):
        """The call may return anything that its code makes, or leave that in a variable."""
        # So may a decorator have left its class in a list that this call reads.
        self.add_setters(self.variables_changed_by(self.reach(self.unfollowed)), self.unfollowed)
        self.unfollowed = []

        parts = self.reach([node])
        changed = self.variables_changed_by(parts)
        self.add_setters(changed, [node])

        traits = set(self.made_by(parts))
        self.give(stored_names(node) | changed, traits)
        if OUTSIDE in traits:
            self.outside.add(node)

    def add_setters(self, names, nodes):
        for name in names:
            self.setters.setdefault(name, []).extend(nodes)

    def give(self, names, traits):
        for name in names if traits else ():
            self.traits.setdefault(name, set()).update(traits)

    def variables_changed_by(self, parts):
        return {name for part in parts for name in names_changed_by(part)} & self.module.names

    def reach(self, nodes):
        """Returns every part of these nodes, and of the earlier ones that they may lead to."""
        return [found for found in reachable(nodes, self.links) if isinstance(found, ast.AST)]

    def links(self, found):
        """A node leads to its parts, and by way of a name's text to that name's setters."""
        if isinstance(found, ast.Name):
            return [found.id]
        if isinstance(found, ast.AST):
            return ast.iter_child_nodes(found)
        if found == "eval":  # It may use any name.
            return (node for nodes in self.setters.values() for node in nodes)
        return self.setters.get(found)

    def made_by(self, parts):
        module = self.module
        used_up = {value for part in parts for value in used_up_by(module, part)}
        for part in parts:
            if isinstance(part, ast.ClassDef):
                yield from methods_of(part)
                yield from ["__init_subclass__"] if self.hooks.on_subclass else ()
            elif makes_iterator(module, part) and part not in used_up:
                yield "__next__"
            elif origin_of(module, part) == "collections.defaultdict":
                yield "__missing__"

        names = names_in(parts)
        origins = {origin for name in names | {"*"} for origin in module.imports.get(name, [])}
        packages = {origin.partition(".")[0] for origin in origins}
        if packages - library.SELF_CONTAINED or names & {"__import__", "open"}:
            yield OUTSIDE

    def traits_of(self, node):
        """A call such as `len(DECK)` gives a plain value, so it has none."""
        if not self.traits:
            return set()
        parts = list(at_once(self.module, node))
        calls = (part for part in parts if isinstance(part, ast.Call))
        plain = [call for call in calls if origin_of(self.module, call.func) in library.ONLOOKERS]
        names = names_in(set(parts).difference(*map(ast.walk, plain)))
        return {trait for name in names for trait in self.traits.get(name, [])}

    def operand_traits(self, node):
        if isinstance(node, ast.If):
            operands = [node.test]
        elif isinstance(node, (ast.ClassDef, ast.Dict, ast.Set)) or is_operation(self.module, node):
            operands = ast.iter_child_nodes(node)
        else:
            operands = []
        return set().union(*map(self.traits_of, operands))

    def may_run_in(self, node):
        """Whether this part itself may run a kept value's code, or use up an iterator."""
        return bool(self.traits) and any(
            may_call(self.module, node, trait) for trait in self.operand_traits(node)
        )

    def looks_outside(self, statement):
        if not self.outside:
            return False
        parts = evaluated(self.module, statement)
        looks = [p for p in parts if isinstance(p, ast.If) or is_operation(self.module, p)]
        return statement in self.outside or any(OUTSIDE in self.operand_traits(p) for p in looks)
