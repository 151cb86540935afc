"""Says which names an import sets, and which scope a name belongs to."""
import ast
import builtins
from dataclasses import dataclass, field

# The site module adds these, so an embedded Python may not have them.
BUILTINS = set(dir(builtins)) | {"copyright", "credits", "exit", "help", "license", "quit"}


def imported_names(node):
    """Yields each name that an import sets, with the dotted name of what it stands for."""
    for alias in node.names:
        if isinstance(node, ast.ImportFrom):
            yield alias.asname or alias.name, f"{'.' * node.level}{node.module or ''}.{alias.name}"
        elif alias.asname:
            yield alias.asname, alias.name
        else:
            package = alias.name.partition(".")[0]
            yield package, package


def imported_neighbors(node):
    """The modules that a relative import takes from the script's own folder."""
    match node:
        case ast.ImportFrom(None, aliases, level=1):
            return {alias.name for alias in aliases}
        case ast.ImportFrom(name, level=1):
            return {name.partition(".")[0]}
    return set()


@dataclass
class Scope:
    kind: str  # "function", "class" or "comprehension"
    locals: set
    globals: set = field(default_factory=set)

    # Until a class's body has set one of its own names, reading that name finds the module's.
    assigned: set = field(default_factory=set)


def is_global(scopes, name):
    """Whether reading the name in the last of these nested scopes may reach the module."""
    for scope in reversed(scopes):
        if scope.kind == "class" and scope is not scopes[-1]:
            continue  # What's nested in a class can't see its names.
        if name in scope.globals:
            return True
        if name in scope.locals:
            return scope.kind == "class" and name not in scope.assigned
    return True
