"""Says which scope a name belongs to, from symtable."""
import ast
import builtins
from dataclasses import dataclass, field

from .nodes import FUNCTIONS, walk_scope

# The site module adds these, so an embedded Python may not have them.
BUILTINS = set(dir(builtins)) | {"copyright", "credits", "exit", "help", "license", "quit"}


def imported_names(node):
    """Yields each name that an import sets, with the dotted name of what it stands for."""
    for alias in node.names:
        if isinstance(node, ast.ImportFrom):
            yield alias.asname or alias.name, f"{'.' * node.level}{node.module or ''}.{alias.name}"
        elif alias.asname:
            yield alias.asname, alias.name
        else:
            package = alias.name.partition(".")[0]
            yield package, package


def plain_names(nodes):
    return {node.id for node in nodes if isinstance(node, ast.Name)}


@dataclass
class Scope:
    kind: str  # "function", "class" or "comprehension"
    locals: set
    globals: set = field(default_factory=set)

    # Until a class's body has set one of its own names, reading that name finds the module's.
    assigned: set = field(default_factory=set)


class Module:
    def __init__(self, source):
        symbols = source.symbols.get_symbols()
        self.assigned = {s.get_name() for s in symbols if s.is_assigned()}  # not just imported
        self.tables = {}
        self.index_tables(source.symbols)
        self.names = self.assigned | {
            s.get_name() for s in symbols if s.is_imported() or s.is_declared_global()
        }

        self.functions = {node.name for node in source.tree.body if isinstance(node, FUNCTIONS)}

        self.deleted = set()
        for node in walk_scope(source.tree):
            match node:
                # An `except ... as` deletes its name as it ends.
                case ast.Name(name, ast.Del()) | ast.ExceptHandler(name=str(name)):
                    self.deleted.add(name)

        # Even a function or an empty class can be given attributes. That only matters for one whose
        # attributes may be read, by its own name, by another or through a subclass.
        self.opened = set()
        self.imports = {}
        attributes = []
        for node in ast.walk(source.tree):
            if isinstance(node, ast.Attribute):
                attributes.append(node)
            elif isinstance(node, ast.Assign):
                self.opened |= plain_names([node.value])
            elif isinstance(node, ast.ClassDef):
                self.opened |= plain_names(node.bases)
            elif isinstance(node, (ast.Import, ast.ImportFrom)):
                for name, origin in imported_names(node):
                    self.imports.setdefault(name, set()).add(origin)
        self.opened |= plain_names(node.value for node in attributes)

        # The names in other modules that the script sets, such as "sys.stdout".
        self.patched = {self.origin(a) for a in attributes if not isinstance(a.ctx, ast.Load)}

    def index_tables(self, table):
        for child in table.get_children():
            self.tables[child.get_name(), child.get_lineno()] = child
            declared = [s for s in child.get_symbols() if s.is_declared_global()]
            self.assigned |= {s.get_name() for s in declared if s.is_assigned()}
            self.index_tables(child)

    def scope_of(self, definition):
        symbols = self.tables[definition.name, definition.lineno].get_symbols()
        declared = {s.get_name() for s in symbols if s.is_declared_global()}
        local = {s.get_name() for s in symbols if s.is_local()} - declared
        kind = "class" if isinstance(definition, ast.ClassDef) else "function"
        return Scope(kind, local, declared)

    def is_predefined(self, name):
        is_special = name.startswith("__") and name.endswith("__")
        return is_special or name in BUILTINS or "*" in self.imports

    def origin(self, node):
        """Returns a name such as "len" or "math.pi" for what's built in or imported, or None."""
        if isinstance(node, ast.Attribute):
            parent = self.origin(node.value)
            return parent and f"{parent}.{node.attr}"
        if not isinstance(node, ast.Name) or node.id in self.assigned:
            return None
        if node.id in self.imports:
            origin, *others = self.imports[node.id]
            return None if others else origin
        return node.id if node.id in BUILTINS else None


def is_global(scopes, name):
    """Whether reading the name in the last of these nested scopes may reach the module."""
    for scope in reversed(scopes):
        if scope.kind == "class" and scope is not scopes[-1]:
            continue  # What's nested in a class can't see its names.
        if name in scope.globals:
            return True
        if name in scope.locals:
            return scope.kind == "class" and name not in scope.assigned
    return True
