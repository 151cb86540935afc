"""Finds the variables that may be set to a class which a call has made, as `namedtuple` does."""
import ast
from collections import defaultdict

from . import library
from .links import reachable
from .origins import possible_origins
from .variables import MODULE

# The steps from a value to a class are calling it and taking an item out of it. There have to be
# few, or a function that calls itself would be followed forever.
CALL, ITEM = "call", "item"
MAX_STEPS = 4


def makes_class(variables, hooks, node):
    if not isinstance(node, ast.Call):
        return False
    origins = possible_origins(variables, node.func)
    if origins & library.CLASS_MAKERS:
        return True

    # With just one argument, `type` and an enum only look something up.
    is_starred = any(isinstance(argument, ast.Starred) for argument in node.args)
    if len(node.args) + len(node.keywords) < 2 and not is_starred:
        return False
    own = variables.values.get(variables.named.get(node.func), [])
    bases = [base for value in own for base in getattr(value, "bases", [])]
    inherited = origins.union(*(possible_origins(variables, base) for base in bases))
    return bool(inherited & library.METACLASSES) or hooks.is_enum_base(node.func)


def is_quiet_decorator(variables, node):
    return not possible_origins(variables, node).isdisjoint(library.QUIET_DECORATORS)


def sources(variables, node, steps):
    """Where a class may have come from, if these steps lead to it from a node or a variable."""
    first, rest = next(iter(steps), None), steps[1:]
    match node:
        case (_, _):
            return [(value, steps) for value in variables.values.get(node, [])]
        case ast.Name() | ast.Attribute():
            return [(variables.of(node), steps)]
        case ast.Call(function, [given]) if is_quiet_decorator(variables, function):
            return [(given, steps)]
        case ast.Call(function):
            return [(function, (CALL, *steps))]
        case ast.Subscript(value):
            return [(value, (ITEM, *steps))]
        case ast.IfExp(_, body, orelse):
            return [(body, steps), (orelse, steps)]
        case ast.BoolOp(_, values):
            return [(value, steps) for value in values]
        case ast.NamedExpr(_, value):
            return [(value, steps)]
        case ast.List(items) | ast.Tuple(items) | ast.Dict(_, items) if first == ITEM:
            return [(item, rest) for item in items]
        case ast.ListComp(item) | ast.GeneratorExp(item) | ast.DictComp(_, item) if first == ITEM:
            return [(item, rest)]
    return [(result, rest) for result in variables.results.get(node, []) if first == CALL]


def given_name(call):
    """Returns None if it could be any."""
    return call.args[0].value if call.args and isinstance(call.args[0], ast.Constant) else None


def made_classes(variables, hooks):
    """Returns the first line that sets each of the module's variables to such a class."""
    calls = [node for node in variables.nodes if makes_class(variables, hooks, node)]
    if not calls:
        return {}

    given = [(t, value) for t, value in variables.given if variables.of(t)[0] == MODULE]
    followers, pending = defaultdict(list), [(value, ()) for _, value in given]
    while pending:
        place = pending.pop()
        for source in sources(variables, *place):
            if source not in followers and len(source[1]) <= MAX_STEPS:
                pending.append(source)
            followers[source].append(place)

    # A class that's in one variable only needs a second if that has the name that it was given.
    starts, own = [(call, ()) for call in calls], {variables.of(target) for target, _ in given}
    unstored = {p: after for p, after in followers.items() if p[0] not in own or CALL in p[1]}
    new, reached = reachable(starts, unstored.get), reachable(starts, followers.get)

    found, names = {}, set(map(given_name, calls))
    for target, value in given:
        if (value, ()) in new or ((value, ()) in reached and names & {target.id, None}):
            found.setdefault(target.id, target.lineno)
    return found
