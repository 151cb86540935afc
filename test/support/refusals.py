"""Says which of a generated script's definitions have to be refused, and which may be.

The command can't run a script, so it has to be cautious, and there's no single right answer. The
first bound comes from watching the script run, and the second from reading it with suspicion.
"""
import ast
import builtins
import re

from .generator import IMPORTS as IMPORT_LINES
from .layout import is_guard
from .running import watch_statements

DEFINITIONS = (ast.FunctionDef, ast.ClassDef)
IMPORTS = (ast.Import, ast.ImportFrom)
ACTIONS = (ast.Expr, ast.For, ast.While, ast.With, ast.AugAssign, ast.Delete, ast.Raise)


def at_once(node):
    """Yields the parts that run with the statement, so not those in a function's body."""
    yield node
    if isinstance(node, ast.FunctionDef):
        children = node.decorator_list + node.args.defaults
    else:
        children = [] if isinstance(node, ast.Lambda) else ast.iter_child_nodes(node)
    for child in children:
        yield from at_once(child)


def names_in(parts, context):
    return {p.id for p in parts if isinstance(p, ast.Name) and isinstance(p.ctx, context)}


def held(node):
    """A default or a base is kept as it is, so it doesn't matter what's inside it just then."""
    nodes = node.args.defaults if isinstance(node, ast.FunctionDef) else getattr(node, "bases", [])
    return names_in(nodes, ast.Load)


def defined_in(node):
    """The script's own `__name__` test takes its definitions along, so those don't count."""
    if isinstance(node, DEFINITIONS):
        return {(node.lineno, node.name)}
    inner = [part for part in at_once(node) if isinstance(part, DEFINITIONS)]
    return set() if is_guard(node) else {(node.lineno, part.name) for part in inner}


def is_setup(node):
    return any(isinstance(p, DEFINITIONS + IMPORTS) for p in at_once(node)) and not is_work(node)


def is_work(node):
    return is_guard(node) or any(isinstance(part, ACTIONS) for part in at_once(node))


def calculations_below_exit(body):
    """The lines of the statements that calculate or look something up, below a plain exit."""
    ends = [n.lineno for n in body if re.match(r"(sys\.)?exit\(", ast.unparse(n))]
    kinds = (ast.Attribute, ast.BinOp, ast.Call, ast.IfExp, ast.NamedExpr, ast.Subscript)
    below = [node for node in body if ends and node.lineno > ends[0]]
    return {n.lineno for n in below if any(isinstance(part, kinds) for part in at_once(n))}


def required(script):
    """Those inside work, or that really exchanged a value or an effect with what has to wait."""
    found, written, read, changed, has_work = set(), set(), set(), set(), False
    unreached = calculations_below_exit(ast.parse(script).body)
    for node, seen in watch_statements(script):
        if isinstance(node, ast.ClassDef):  # Python doesn't let us watch a class's own reads.
            values = [s.value for s in node.body if isinstance(s, ast.Assign)]
            seen.read |= names_in(values, ast.Load)
            seen.read |= names_in([v.value for v in values if hasattr(v, "attr")], ast.Load)

        works = is_work(node) or (seen.has_events and not is_setup(node))
        if (
            works
            or node.lineno in unreached
            or (has_work and seen.has_events)
            or written & (seen.read | seen.written)
            or read & seen.written
            or changed & (seen.read - held(node))
        ):
            found |= defined_in(node)
            written |= seen.written
            read |= seen.read
            changed |= seen.changed
            has_work |= works
    return found


def sets(node):
    if isinstance(node, DEFINITIONS):
        walruses = [part.target for part in at_once(node) if isinstance(part, ast.NamedExpr)]
        return {node.name} | names_in(walruses, ast.Store)
    parts = list(at_once(node))
    named = {part.name for part in parts if isinstance(part, (*DEFINITIONS, ast.alias))}
    return named | names_in(parts, (ast.Store, ast.Del))


def reads(node):
    return names_in(at_once(node), ast.Load)


def may_act(node):
    for part in at_once(node):
        match part:
            case ast.Call(ast.Name("len" | "sum")) | ast.Attribute(attr="size", ctx=ast.Load()):
                pass
            case ast.Call() | ast.Attribute() | ast.alias("helper" | "plugin" | "draw"):
                return True
    return is_work(node)


def changeable(body):
    """The names that may lead to a list or a class."""
    found = set()
    for _ in body:
        before = len(found)
        for node in body:
            makes_one = any(isinstance(p, (ast.List, ast.ClassDef)) for p in at_once(node))
            if makes_one or reads(node) & found:
                found |= sets(node)
        if len(found) == before:
            break
    return found


def tested_before_ending(node):
    """The names in each condition that has an ending under it."""
    branches = [part for part in ast.walk(node) if isinstance(part, ast.If)]
    endings = [part for part in branches if re.search(r"\b(exit|raise)\b", ast.unparse(part))]
    return {name for part in endings for name in reads(part.test)}


def allowed(script):
    """Those after work that may do something, or touch a name that it may have touched."""
    body = ast.parse(script).body
    found, has_work, may_change = set(), False, changeable(body)
    known, unsettled = set(dir(builtins)), set(re.findall(r"global (\w+)", script))
    unreached = calculations_below_exit(body)
    tested, imported = set(), {"LIMIT"}  # For all that the command knows, that one is a list.
    work_lines = {node.lineno for node in body if is_work(node)}  # A line moves as a whole.
    for node in body:
        is_plain = isinstance(node, DEFINITIONS + IMPORTS) or ast.unparse(node) in IMPORT_LINES
        may_work = not is_plain and (may_act(node) or bool(reads(node) - known))
        works = may_work or node.lineno in work_lines
        has_work |= works
        calculates = any(isinstance(part, ast.BinOp) for part in at_once(node))
        if has_work and (
            works
            or may_act(node)
            or node.lineno in unreached
            or reads(node) & unsettled
            or sets(node) & (known | unsettled)
            or (reads(node) - held(node)) & may_change
            or (calculates and reads(node) & (tested | imported))
        ):
            found |= defined_in(node)
            unsettled |= sets(node)
        known |= sets(node) | reads(node)
        imported |= sets(node) if reads(node) & imported else set()
        tested |= tested_before_ending(node)
    return found


def listed(script, message):
    """Returns the line and the name of each definition that a refusal mentions."""
    found = set()
    definitions = {pair for node in ast.parse(script).body for pair in defined_in(node)}
    for line, text in re.findall(r"^  line (\d+): (.*)", message, re.MULTILINE):
        named = {(at, name) for at, name in definitions if at == int(line) and f"`{name}`" in text}
        assert named, f"line {line} is refused, but none of its definitions is named"
        found |= named
    return found


def check_refusal(script, message):
    """`message` is empty for a script that was accepted. Returns whether it had to be refused."""
    reported, needed = listed(script, message), required(script)
    assert bool(reported) == bool(message), "it's refused for no reason"
    assert needed <= reported, f"these depend on work, but weren't reported: {needed - reported}"
    assert not (extra := reported - allowed(script)), f"these were refused for nothing: {extra}"
    return bool(needed)
