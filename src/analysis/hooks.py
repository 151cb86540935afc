"""Finds where the script's own code may run without being called, as a `__str__` does."""
import ast

from . import library
from .nodes import FUNCTIONS, stored_names
from .origins import origin_of
from .values import Traced, at_once, is_operation

COMPREHENSIONS = (ast.DictComp, ast.GeneratorExp, ast.ListComp, ast.SetComp)


class Hooks:
    def __init__(self, module, tree):
        self.module = module
        classes = module.classes
        self.class_names = {node.name for node in classes}
        self.has_special_members = any(map(self.has_special_member, classes))

        self.lists_subclasses = any(
            getattr(node, "attr", None) == "__subclasses__" for node in ast.walk(tree)
        )

        # With any of these, the script's own code can tell when it makes a subclass.
        self.on_subclass = (
            "__init_subclass__" in module.members
            or any(map(self.has_metaclass, classes))
            or self.lists_subclasses
        )

        self.enum_names = set()
        for node in sorted(classes, key=lambda node: node.lineno):
            if self.is_enum(node):
                self.enum_names.add(node.name)

        self.classes = Traced(module, tree, lambda node: isinstance(node, ast.ClassDef))
        self.hooked = Traced(module, tree, self.is_hooked)

    def is_enum_base(self, node):
        if origin := origin_of(self.module, node):
            return origin.startswith("enum.")
        name = getattr(node, "id", None)
        return name in (self.enum_names if name in self.module.names else library.ENUMS)

    def is_enum(self, node):
        return any(map(self.is_enum_base, node.bases))

    def own_bases(self, node):
        return list(filter(self.classes.is_in, node.bases))

    def has_metaclass(self, node):
        found = [keyword.value for keyword in node.keywords if keyword.arg == "metaclass"]
        return any(origin_of(self.module, value) != "abc.ABCMeta" for value in found)

    def has_special_member(self, node):
        names = self.module.scope_of(node).locals - {"__init__"}
        has_property = any(isinstance(s, FUNCTIONS) and s.decorator_list for s in node.body)
        return has_property or any(name.startswith("_") and name.endswith("_") for name in names)

    def is_hooked(self, node):
        """Whether it makes an object that can run such code, and that a constant could use."""
        if isinstance(node, ast.Call):
            return origin_of(self.module, node.func) == "collections.defaultdict"
        if not isinstance(node, ast.ClassDef):
            return False
        if self.has_metaclass(node) or "__class_getitem__" in self.module.scope_of(node).locals:
            return True
        if self.is_enum(node):
            return self.has_special_member(node) or bool(self.own_bases(node))
        return self.has_special_members and bool(self.calls_of(self.class_names, node))

    def calls_of(self, names, node):
        calls = (part for part in at_once(self.module, node) if isinstance(part, ast.Call))
        return [call for call in calls if getattr(call.func, "id", None) in names]

    def is_member(self, node):
        """Whether it's a name such as `Color.RED`, which one of the script's classes sets."""
        owner = getattr(node.value, "id", None)
        return owner in self.class_names and node.attr in self.module.members

    def may_run_in(self, node):
        """Whether this part itself may run the script's code, though it looks like Python's own."""
        match node:
            case ast.Attribute() if self.is_member(node):
                return False
            case ast.Attribute(attr="name" | "value") if node.attr not in self.module.members:
                return False
            case ast.Call(ast.Attribute(owner, method)) if method in self.module.members:
                if self.classes.is_in(owner):
                    return True
            case _ if isinstance(node, COMPREHENSIONS):  # Its variable may hide a builtin.
                own = {name for each in node.generators for name in stored_names(each.target)}
                if self.calls_of(own, node):
                    return True

        hashes = isinstance(node, (ast.Dict, ast.Set)) and "__hash__" in self.module.members
        uses_operands = hashes or is_operation(self.module, node)
        return uses_operands and any(map(self.hooked.is_in, ast.iter_child_nodes(node)))
