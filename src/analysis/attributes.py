"""Finds whose attributes a script may read, and which ones it sets."""
import ast
from collections import defaultdict

from .links import reachable
from .origins import origin_of


def held_names(nodes):
    """Yields the names whose values these may give, so not those that they only call."""
    for node in nodes:
        if isinstance(node, ast.Name):
            yield node.id
        elif isinstance(node, ast.Call):
            yield from held_names(node.args)
        elif not isinstance(node, ast.Attribute):  # Each of those is looked at in its own turn.
            yield from held_names(ast.iter_child_nodes(node))


def sources_of_names(nodes):
    """Returns the expressions that each name is made from."""
    sources = defaultdict(list)
    for node in nodes:
        if isinstance(node, ast.ClassDef):
            sources[node.name] += node.bases
        elif isinstance(node, (ast.Assign, ast.AnnAssign, ast.comprehension)):
            value = node.iter if isinstance(node, ast.comprehension) else node.value
            for name in held_names(getattr(node, "targets", None) or [node.target]):
                sources[name] += filter(None, [value])
    return sources


class Attributes:
    def __init__(self, source, module, nodes):
        attributes = [node for node in nodes if isinstance(node, ast.Attribute)]
        stored = [node for node in attributes if not isinstance(node.ctx, ast.Load)]

        # Even a function or an empty class can be given attributes. That only matters for one whose
        # attributes may be read, by its own name or through something that was made from it.
        sources = sources_of_names(nodes)
        owners = held_names(node.value for node in attributes)
        self.opened = reachable(owners, lambda name: held_names(sources[name]))

        # The names in other modules that the script sets, such as "sys.stdout".
        self.patched = {origin_of(module, node) for node in stored}

        self.stored = {node.attr for node in stored if getattr(node.value, "id", None) != "self"}
        self.has_setattr = "setattr" in source.identifiers()

    def may_replace(self, node):
        """Whether the script may set any of the attributes in a name such as `Shapes.Base`."""
        attributes = [part.attr for part in ast.walk(node) if isinstance(part, ast.Attribute)]
        return any(self.has_setattr or name in self.stored for name in attributes)
