"""Helpers for reading syntax trees."""
import ast

FUNCTIONS = (ast.FunctionDef, ast.AsyncFunctionDef)
DEFINITIONS = (*FUNCTIONS, ast.ClassDef)
IMPORTS = (ast.Import, ast.ImportFrom)


def walk_scope(node):
    """Like ast.walk, but doesn't go inside a def, a class or a lambda."""
    yield node
    if not isinstance(node, (*DEFINITIONS, ast.Lambda)):
        for child in ast.iter_child_nodes(node):
            yield from walk_scope(child)


def is_bare_string(node):
    return (
        isinstance(node, ast.Expr)
        and isinstance(node.value, ast.Constant)
        and isinstance(node.value.value, str)
    )


def compares_name(test, operator):
    """Whether it compares `__name__` with "__main__" by this operator, in either order."""
    match test:
        case ast.Compare(ast.Name("__name__"), [found], [ast.Constant("__main__")]):
            return isinstance(found, operator)
        case ast.Compare(ast.Constant("__main__"), [found], [ast.Name("__name__")]):
            return isinstance(found, operator)
    return False


def parameters(arguments):
    others = [arguments.vararg, *arguments.kwonlyargs, arguments.kwarg]
    return [*arguments.posonlyargs, *arguments.args, *filter(None, others)]


def defaults(arguments):
    return [*arguments.defaults, *filter(None, arguments.kw_defaults)]


def annotations(function):
    found = [parameter.annotation for parameter in parameters(function.args)] + [function.returns]
    return list(filter(None, found))


def without_attributes(node):
    return without_attributes(node.value) if isinstance(node, ast.Attribute) else node


def stored_names(node):
    return {
        child.id
        for child in walk_scope(node)
        if isinstance(child, ast.Name) and isinstance(child.ctx, ast.Store)
    }
