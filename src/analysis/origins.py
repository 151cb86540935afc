"""Says what a name stands for, as a dotted name such as "len" or "math.pi". That's its origin.

There are three answers, since a wrong guess costs each caller something different:
- `origin_of` gives one origin or none, and doesn't guess. Most callers use it to clear code, as a
  call with no effect is cleared, and what they can't clear is taken for work.
- `origins_with_stars` also guesses that an `import *` has brought the name in. It finds calls that
  only read their arguments, or `setup(WIDTH)` after `from turtle import *` would hold back every
  calculation with `WIDTH`.
- `possible_origins` gives all that the name may be, even by way of a second name. It finds clocks,
  classes and the configuring of logging, where the harm is in missing one.

Only the last knows about scopes. The others take a parameter called `len` for the builtin, and give
nothing for a name that the module assigns anywhere. They aren't interchangeable: using one for
another changes which statements move.
"""
import ast

from .scopes import BUILTINS


def origin_of(module, node):
    """Returns None unless it's built in, or is imported as just one thing."""
    if isinstance(node, ast.Attribute):
        parent = origin_of(module, node.value)
        return parent and attribute_of(parent, node.attr)
    if not isinstance(node, ast.Name) or node.id in module.assigned:
        return None
    if node.id in module.imports:
        origin, *others = module.imports[node.id]
        return None if others else origin.removeprefix("builtins.")
    return node.id if node.id in BUILTINS else None


def origins_with_stars(module, node):
    """Only a plain name is looked for in an `import *`, so not the `a` of `a.b`."""
    is_unknown = isinstance(node, ast.Name) and node.id not in module.names
    origins = from_stars(module, node.id) if is_unknown else set()
    origin = origin_of(module, node)
    return origins | {origin} if origin else origins


def possible_origins(variables, node):
    if isinstance(node, ast.Attribute):
        parents = possible_origins(variables, node.value)
        return {attribute_of(parent, node.attr) for parent in parents}
    if not isinstance(node, ast.Name):
        return set()
    if variables.is_own(node):
        return variables.origins[variables.of(node)]
    return {node.id, *from_stars(variables.module, node.id)}


def attribute_of(parent, name):
    return f"{parent}.{name}".removeprefix("builtins.")


def from_stars(module, name):
    """The origin that the name would have from each `import *`."""
    return {star.removesuffix("*") + name for star in module.imports.get("*", [])}
