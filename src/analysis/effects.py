"""Finds the parts of a statement that may have an effect. Anything unknown is taken to have one."""
import ast
import sys

from . import library
from .hooks import Hooks
from .kept import KeptValues
from .nodes import (
    DEFINITIONS,
    IMPORTS,
    annotations,
    defaults,
    is_bare_string,
    stored_names,
    walk_scope,
    without_attributes,
)
from .origins import origin_of
from .scopes import BUILTINS, imported_names
from .values import Traced, at_once, containers, evaluated, is_operation


def is_quiet_import(module, node):
    if any(origin in module.attributes.patched for _, origin in imported_names(node)):
        return False
    if isinstance(node, ast.ImportFrom):
        modules = ["" if node.level else node.module]
    else:
        modules = [alias.name for alias in node.names]
    packages = {name.partition(".")[0] for name in modules}
    unsafe = library.NOISY_MODULES | library.LOCAL_MODULES
    return packages <= sys.stdlib_module_names and not packages & unsafe


def has_capital(origin):
    """Another module's name is taken to be constant if it has a capital, as pygame.K_LEFT does."""
    return origin.rpartition(".")[2][:1].isupper()


def is_standard(origin):
    package = origin.partition(".")[0]
    return package in sys.stdlib_module_names or package in BUILTINS


def may_vary(origin):
    if is_standard(origin):
        return any(f"{origin}.".startswith(f"{state}.") for state in library.RUN_STATE)
    return not has_capital(origin)


def is_optional_import(node):
    return isinstance(node, ast.Try) and all(isinstance(child, IMPORTS) for child in node.body)


def is_plain_target(node):
    return not any(isinstance(child, (ast.Attribute, ast.Subscript)) for child in ast.walk(node))


class Effects:
    """Each `in_` method yields the nodes that may have an effect."""

    def __init__(self, module, tree):
        self.module = module
        self.hooks = Hooks(module, tree)
        self.kept = KeptValues(module, self.hooks)
        self.definitions = {}
        for node in walk_scope(tree):
            if isinstance(node, DEFINITIONS):
                self.definitions.setdefault(node.name, []).append(node)

        # The names that can only have come from an `import *` of someone's own module.
        self.starred = set()
        if not all(map(is_standard, module.imports.get("*", []))):
            names = [part for part in at_once(module, tree) if isinstance(part, ast.Name)]
            own = {name.id for name in names if isinstance(name.ctx, ast.Store)}
            own |= module.members | module.names | BUILTINS | {"__file__"}
            self.starred = {name.id for name in names} - own
        self.foreign = Traced(module, tree, self.is_foreign)

    def in_statements(self, nodes, in_definitions=True):
        """Without `in_definitions`, it leaves out definitions, imports and their fallbacks."""
        for node in nodes:
            if (in_definitions or not isinstance(node, DEFINITIONS)) and self.kept.may_run_in(node):
                yield node

            if isinstance(node, DEFINITIONS):
                yield from self.in_definition(node) if in_definitions else ()
            elif isinstance(node, IMPORTS):
                if in_definitions and not is_quiet_import(self.module, node):
                    yield node
            elif is_optional_import(node) and not in_definitions:
                yield from self.in_statements(node.orelse + node.finalbody, in_definitions)
            elif isinstance(node, ast.If):
                yield from self.in_operand(node.test)
                yield from self.in_statements(node.body + node.orelse, in_definitions)
            elif isinstance(node, ast.Try):
                handlers = [child for handler in node.handlers for child in handler.body]
                parts = node.body + handlers + node.orelse + node.finalbody
                yield from self.in_statements(parts, in_definitions)
                yield from self.in_types(filter(None, (handler.type for handler in node.handlers)))
            elif isinstance(node, ast.Assign) and all(map(is_plain_target, node.targets)):
                unpacks = is_operation(self.module, node)
                yield from (self.in_operand if unpacks else self.in_expression)(node.value)
            elif isinstance(node, ast.AnnAssign) and is_plain_target(node.target):
                yield from self.in_types([node.annotation])
                yield from self.in_expressions(filter(None, [node.value]))
            elif isinstance(node, ast.Expr):
                yield from () if isinstance(node.value, ast.Constant) else [node]
            elif not isinstance(node, (ast.Pass, ast.Global)):
                yield node

    def in_definition(self, node):
        for decorator in node.decorator_list:
            if not self.is_quiet_decorator(decorator):
                yield decorator

        if not isinstance(node, ast.ClassDef):
            yield from self.in_expressions(defaults(node.args))
            yield from self.in_types(annotations(node))
            return

        is_enum = self.hooks.is_enum(node)  # Its members are made along with it.
        if is_enum or self.hooks.on_subclass:
            yield from self.hooks.own_bases(node)
        yield from self.in_types(node.bases)
        yield from (k for k in node.keywords if origin_of(self.module, k.value) != "abc.ABCMeta")
        yield from self.in_statements(node.body)
        yield from (p for s in node.body for p in walk_scope(s) if isinstance(p, ast.Global))
        yield from self.hooks.calls_of(self.module.scope_of(node).locals, node)
        if is_enum:
            yield from (s for s in node.body if getattr(s, "name", None) in ("__init__", "__new__"))

    def in_types(self, nodes):
        for found in self.in_expressions(nodes):
            if any(isinstance(part, ast.Call) for part in ast.walk(found)):
                yield found

    def in_operand(self, node):
        yield from [node] if self.hooks.hooked.is_in(node) else self.in_expression(node)

    def in_expressions(self, nodes, is_used_up=False):
        for node in nodes:
            yield from self.in_expression(node, is_used_up)

    def in_expression(self, node, is_used_up=False):
        if origin := origin_of(self.module, node):
            yield from [node] if may_vary(origin) else ()
        elif self.hooks.may_run_in(node) or self.kept.may_run_in(node):
            yield node
        elif isinstance(node, ast.Call):
            yield from self.in_call(node, is_used_up)
        elif isinstance(node, ast.Attribute) and self.is_foreign_state(node):
            yield node
        elif isinstance(node, ast.GeneratorExp) and not is_used_up:
            yield node
        elif isinstance(node, ast.Lambda):
            yield from self.in_expressions(defaults(node.args))
        elif isinstance(node, ast.comprehension):
            yield from () if is_plain_target(node.target) else [node.target]
            yield from self.in_expression(node.iter, is_used_up=True)
            yield from self.in_expressions(node.ifs)
        else:
            yield from self.in_expressions(ast.iter_child_nodes(node))

    def is_foreign(self, node):
        """Whether it may be a module, or an object that belongs to another module."""
        if origin := origin_of(self.module, node):
            is_shared = origin in self.module.modules or origin in library.SINGLETONS
            return is_shared or not is_standard(origin)
        name = node.id if isinstance(node, ast.Name) else None
        return name in self.module.imports or name in self.starred

    def looks_outside(self, statement):
        if self.kept.looks_outside(statement):
            return True
        parts = evaluated(self.module, statement)
        return any(self.foreign.is_in(c) for part in parts for c in containers(self.module, part))

    def is_foreign_state(self, node):
        is_steady = self.hooks.is_member(node) or has_capital(node.attr)
        return not is_steady and self.foreign.is_in(node.value)

    def in_call(self, node, is_used_up):
        origin = origin_of(self.module, node.func) or ""
        method = None
        if not origin and isinstance(node.func, ast.Attribute):
            receiver = without_attributes(node.func)
            method = None if getattr(receiver, "id", None) in self.definitions else node.func.attr

        is_quiet = (
            origin in library.QUIET_CALLS
            or origin.startswith("math.")
            or (origin in library.ITERATORS and is_used_up)
            or method in library.QUIET_METHODS
            or (method == "replace" and len(node.args) > 1)  # With one, it's a Path's.
        )
        labels = {keyword.arg for keyword in node.keywords}  # A `**` has none, and may hide a key.
        if not is_quiet or "key" in labels or (None in labels and origin in library.SORTERS):
            yield node
            return

        uses_up = origin in library.CONSUMERS | library.ITERATORS or method == "join"
        yield from self.in_expression(node.func)
        yield from self.in_expressions(node.args, uses_up)
        yield from self.in_expressions(node.keywords)

    def is_quiet_decorator(self, node):
        calls = 1
        if isinstance(node, ast.Call):
            if any(self.in_expressions(node.args + node.keywords)):
                return False
            node, calls = node.func, 2

        if origin := origin_of(self.module, node):
            return origin in library.QUIET_DECORATORS
        if isinstance(node, ast.Attribute):
            return node.attr in ("deleter", "getter", "setter")
        functions = self.definitions.get(getattr(node, "id", None))
        return bool(functions) and all(self.only_wraps(function, calls) for function in functions)

    def only_wraps(self, function, calls):
        """Whether this many calls in a row only define an inner function and return it."""
        if calls == 0:
            return True
        if not isinstance(function, ast.FunctionDef) or function.decorator_list:
            return False

        match [statement for statement in function.body if not is_bare_string(statement)]:
            case [ast.FunctionDef() as inner, ast.Return(ast.Name(returned))]:
                wrappers = [getattr(decorator, "func", None) for decorator in inner.decorator_list]
                return (
                    returned == inner.name
                    and not defaults(inner.args)
                    and all(origin_of(self.module, w) == "functools.wraps" for w in wrappers)
                    and self.only_wraps(inner, calls - 1)
                )
        return False

    def reads_outside_state(self, statement):
        """Whether it reads something that's neither the script's own nor known to be constant."""
        own = stored_names(statement) | {"__file__"}
        return not all(self.is_steady(node, own) for node in ast.iter_child_nodes(statement))

    def is_steady(self, node, own):
        if isinstance(node, ast.Lambda):
            return True
        if isinstance(node, ast.Name):
            return node.id in own or node.id in self.module.names or node.id in BUILTINS
        if isinstance(node, ast.Attribute) and (origin := origin_of(self.module, node)):
            return (
                has_capital(origin)
                or origin.partition(".")[0] in library.CONSTANT_MODULES
                or origin in library.CONSTANTS
                or origin in library.QUIET_CALLS
            )
        return all(self.is_steady(child, own) for child in ast.iter_child_nodes(node))
