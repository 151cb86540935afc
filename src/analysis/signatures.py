"""Finds where a parameter can be added to a function, and an argument to a call."""
import ast

from stet import Arguments, Passing, Shape, Signature

from .library import SCOPE_READERS
from .nodes import annotations, defaults
from .origins import origin_of


def shape_of(source, module, nodes):
    match nodes:
        case [ast.ClassDef()]:
            return Shape.in_class
        case [ast.FunctionDef() | ast.AsyncFunctionDef() as function]:
            if function.decorator_list:
                return Shape.decorated
            if function.args.kwarg:
                return Shape.any_keywords
            if has_plain_header(function) and not lists_its_locals(module, function):
                return Shape.plain(signature_of(source, function))
    return Shape.other


def has_plain_header(function):
    """Whether it sets no other name, and leaves no code that runs later without the parameters."""
    header = defaults(function.args) + annotations(function)
    others = (ast.GeneratorExp, ast.Lambda, ast.NamedExpr)
    return not any(isinstance(part, others) for node in header for part in ast.walk(node))


def reads_own_scope(module, node):
    has_no_arguments = isinstance(node, ast.Call) and not node.args
    return has_no_arguments and origin_of(module, node.func) in SCOPE_READERS


def lists_its_locals(module, function):
    return any(reads_own_scope(module, node) for node in ast.walk(function))


def signature_of(source, function):
    if function.args.vararg or function.args.kwonlyargs:
        passing = Passing.by_keyword
    elif function.args.defaults:
        passing = Passing.after_star
    else:
        passing = Passing.by_position
    return Signature(source.list_end(source.parameters_close(function)), passing)


def arguments_of(source, call, f_strings):
    """Returns None for a call that can't be edited, inside one of these f-strings."""
    if f_strings and not can_edit_in_f_string(source, call, f_strings):
        return None

    # A generator that's the only argument may share the call's parentheses.
    _, end = source.span(call)
    generator_start = None
    if len(call.args) == 1 and source.span(call.args[0])[1] == end:
        generator_start = source.position(source.span(call.args[0])[0] + 1)

    is_positional = not call.keywords and not any(isinstance(a, ast.Starred) for a in call.args)
    return Arguments(source.list_end(end - 1), is_positional, generator_start)


def can_edit_in_f_string(source, call, f_strings):
    # Before Python 3.12, a position inside an f-string may be wrong.
    start, end = source.span(call)
    try:
        text = source.utf8[start:end].decode()
        found = ast.parse(f"({text})", mode="eval").body
    except (SyntaxError, ValueError):
        return False

    # f"{total()=}" prints the call's own text.
    literals = [p.value for f in f_strings for p in f.values if isinstance(p, ast.Constant)]
    is_printed = any(text in literal and literal.rstrip().endswith("=") for literal in literals)
    return ast.dump(found) == ast.dump(call) and text.endswith(")") and not is_printed
