"""Says which names the script as a whole sets and imports, from its tree and from symtable."""
import ast

from .attributes import Attributes
from .nodes import FUNCTIONS, IMPORTS, walk_scope
from .scopes import BUILTINS, Scope, imported_names


def inner_tables(table):
    for child in table.get_children():
        yield child
        yield from inner_tables(child)


def assigned_names(top):
    """The module's names that are given a value, even by a function, and aren't just imported."""
    inner = (symbol for table in inner_tables(top) for symbol in table.get_symbols())
    symbols = [*top.get_symbols(), *(symbol for symbol in inner if symbol.is_declared_global())]
    return {symbol.get_name() for symbol in symbols if symbol.is_assigned()}


def imported_or_declared(top):
    return {s.get_name() for s in top.get_symbols() if s.is_imported() or s.is_declared_global()}


def definition_tables(top):
    """Returns the table of each def and class, by its name and its line."""
    return {
        (table.get_name(), table.get_lineno()): table
        for table in inner_tables(top)
        if ".0" not in table.get_identifiers()  # A comprehension has a name like a def's.
    }


def deleted_names(tree):
    for node in walk_scope(tree):
        match node:
            # An `except ... as` deletes its name as it ends.
            case ast.Name(name, ast.Del()) | ast.ExceptHandler(name=str(name)):
                yield name


def find_imports(nodes):
    """Returns the dotted names that each name is imported as, and those that are whole modules."""
    imports, modules = {}, set()
    for node in nodes:
        for name, origin in imported_names(node) if isinstance(node, IMPORTS) else ():
            imports.setdefault(name, set()).add(origin)
            if isinstance(node, ast.Import):
                modules.add(origin)
    return imports, modules


class Module:
    def __init__(self, source):
        nodes = list(ast.walk(source.tree))
        self.tables = definition_tables(source.symbols)
        self.assigned = assigned_names(source.symbols)
        self.names = self.assigned | imported_or_declared(source.symbols)
        self.deleted = set(deleted_names(source.tree))
        self.imports, self.modules = find_imports(nodes)
        self.functions = {node.name for node in source.tree.body if isinstance(node, FUNCTIONS)}
        self.classes = [node for node in nodes if isinstance(node, ast.ClassDef)]
        self.members = {name for node in self.classes for name in self.scope_of(node).locals}
        self.attributes = Attributes(source, self, nodes)  # This comes last, as it asks the rest.

    def scope_of(self, definition):
        symbols = self.tables[definition.name, definition.lineno].get_symbols()
        declared = {s.get_name() for s in symbols if s.is_declared_global()}
        local = {s.get_name() for s in symbols if s.is_local()} - declared
        kind = "class" if isinstance(definition, ast.ClassDef) else "function"
        return Scope(kind, local, declared)

    def is_predefined(self, name):
        is_special = name.startswith("__") and name.endswith("__")
        return is_special or name in BUILTINS or "*" in self.imports
