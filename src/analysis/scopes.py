"""Says which scope a name belongs to, from symtable."""
import ast
import builtins
from dataclasses import dataclass, field

from .links import reachable
from .nodes import FUNCTIONS, walk_scope

# The site module adds these, so an embedded Python may not have them.
BUILTINS = set(dir(builtins)) | {"copyright", "credits", "exit", "help", "license", "quit"}


def imported_names(node):
    """Yields each name that an import sets, with the dotted name of what it stands for."""
    for alias in node.names:
        if isinstance(node, ast.ImportFrom):
            yield alias.asname or alias.name, f"{'.' * node.level}{node.module or ''}.{alias.name}"
        elif alias.asname:
            yield alias.asname, alias.name
        else:
            package = alias.name.partition(".")[0]
            yield package, package


def imported_neighbors(node):
    """The modules that a relative import takes from the script's own folder."""
    match node:
        case ast.ImportFrom(None, aliases, level=1):
            return {alias.name for alias in aliases}
        case ast.ImportFrom(name, level=1):
            return {name.partition(".")[0]}
    return set()


def held_names(node):
    """Yields the names whose values an expression may give, so not those that it only calls."""
    if isinstance(node, ast.Name):
        yield node.id
    elif not isinstance(node, ast.Attribute):  # Each of those is looked at in its own turn.
        for child in node.args if isinstance(node, ast.Call) else ast.iter_child_nodes(node):
            yield from held_names(child)


@dataclass
class Scope:
    kind: str  # "function", "class" or "comprehension"
    locals: set
    globals: set = field(default_factory=set)

    # Until a class's body has set one of its own names, reading that name finds the module's.
    assigned: set = field(default_factory=set)


class Module:
    def __init__(self, source):
        symbols = source.symbols.get_symbols()
        self.assigned = {s.get_name() for s in symbols if s.is_assigned()}  # not just imported
        self.tables = {}
        self.index_tables(source.symbols)
        self.names = self.assigned | {
            s.get_name() for s in symbols if s.is_imported() or s.is_declared_global()
        }

        self.functions = {node.name for node in source.tree.body if isinstance(node, FUNCTIONS)}

        self.classes = [node for node in ast.walk(source.tree) if isinstance(node, ast.ClassDef)]
        self.members = {name for node in self.classes for name in self.scope_of(node).locals}

        self.deleted = set()
        for node in walk_scope(source.tree):
            match node:
                # An `except ... as` deletes its name as it ends.
                case ast.Name(name, ast.Del()) | ast.ExceptHandler(name=str(name)):
                    self.deleted.add(name)

        self.imports = {}
        self.modules = set()  # the dotted names that are known to be whole modules
        attributes, sources = [], {}
        for node in ast.walk(source.tree):
            if isinstance(node, ast.Attribute):
                attributes.append(node)
            elif isinstance(node, (ast.Import, ast.ImportFrom)):
                for name, origin in imported_names(node):
                    self.imports.setdefault(name, set()).add(origin)
                    if isinstance(node, ast.Import):
                        self.modules.add(origin)
            elif isinstance(node, ast.ClassDef):
                sources.setdefault(node.name, []).extend(node.bases)
            elif isinstance(node, (ast.Assign, ast.AnnAssign, ast.comprehension)):
                value = node.iter if isinstance(node, ast.comprehension) else node.value
                for target in getattr(node, "targets", None) or [node.target]:
                    for name in held_names(target):
                        sources.setdefault(name, []).extend(filter(None, [value]))

        # Even a function or an empty class can be given attributes. That only matters for one whose
        # attributes may be read, by its own name or through something that was made from it.
        starts = (name for node in attributes for name in held_names(node.value))
        self.opened = reachable(
            starts, lambda name: (n for node in sources.get(name, []) for n in held_names(node))
        )

        # The names in other modules that the script sets, such as "sys.stdout".
        stored = [node for node in attributes if not isinstance(node.ctx, ast.Load)]
        self.patched = set(map(self.origin, stored))

        self.stored_attributes = {a.attr for a in stored if getattr(a.value, "id", None) != "self"}
        self.has_setattr = "setattr" in source.identifiers()

    def may_replace(self, node):
        """Whether the script may set any of the attributes in a name such as `Shapes.Base`."""
        attributes = [part.attr for part in ast.walk(node) if isinstance(part, ast.Attribute)]
        return any(self.has_setattr or name in self.stored_attributes for name in attributes)

    def index_tables(self, table):
        for child in table.get_children():
            if ".0" not in child.get_identifiers():  # A comprehension has a name like a def's.
                self.tables[child.get_name(), child.get_lineno()] = child
            declared = [s for s in child.get_symbols() if s.is_declared_global()]
            self.assigned |= {s.get_name() for s in declared if s.is_assigned()}
            self.index_tables(child)

    def scope_of(self, definition):
        symbols = self.tables[definition.name, definition.lineno].get_symbols()
        declared = {s.get_name() for s in symbols if s.is_declared_global()}
        local = {s.get_name() for s in symbols if s.is_local()} - declared
        kind = "class" if isinstance(definition, ast.ClassDef) else "function"
        return Scope(kind, local, declared)

    def is_predefined(self, name):
        is_special = name.startswith("__") and name.endswith("__")
        return is_special or name in BUILTINS or "*" in self.imports

    def origin(self, node):
        """Returns a name such as "len" or "math.pi" for what's built in or imported, or None."""
        if isinstance(node, ast.Attribute):
            parent = self.origin(node.value)
            return parent and f"{parent}.{node.attr}".removeprefix("builtins.")
        if not isinstance(node, ast.Name) or node.id in self.assigned:
            return None
        if node.id in self.imports:
            origin, *others = self.imports[node.id]
            return None if others else origin.removeprefix("builtins.")
        return node.id if node.id in BUILTINS else None


def is_global(scopes, name):
    """Whether reading the name in the last of these nested scopes may reach the module."""
    for scope in reversed(scopes):
        if scope.kind == "class" and scope is not scopes[-1]:
            continue  # What's nested in a class can't see its names.
        if name in scope.globals:
            return True
        if name in scope.locals:
            return scope.kind == "class" and name not in scope.assigned
    return True
