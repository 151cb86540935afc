"""Says what importing an organized file leaves behind, and which names its code needs later."""
import ast

from stet import Access, Effect, Need, Offer, Outline, Part, Reference, Timing, Variable

from . import library
from .background import needs_main
from .calls import Calls
from .effects import Effects
from .flow import Flow
from .module import Module
from .nodes import DEFINITIONS, compares_name, stored_names, walk_scope
from .origins import origin_of
from .scopes import imported_names, is_global
from .signatures import reads_own_scope
from .statements import makes_mutable, reflects
from .values import at_once
from .walker import Walker


class OnImport(ast.NodeTransformer):
    """Takes out the branches that an import skips, under a `__name__` test or an `if False:`."""

    def visit(self, node):
        return node if isinstance(node, (*DEFINITIONS, ast.expr)) else super().visit(node)

    def visit_If(self, node):
        self.generic_visit(node)
        if isinstance(node.test, ast.Constant):
            return node.body if node.test.value else node.orelse
        if needs_main(node.test):
            return node.orelse
        return node.body if compares_name(node.test, ast.NotEq) else node


def leaves(nodes):
    """Looks inside each `if` and `try`, so that the definitions in one are told apart."""
    for node in nodes:
        if isinstance(node, ast.If):
            yield from leaves([node.test, *node.body, *node.orelse])
        elif isinstance(node, ast.Try):
            handlers = [child for handler in node.handlers for child in handler.body]
            yield from leaves(node.body + handlers + node.orelse + node.finalbody)
        else:
            yield node


def container_added_to(module, node):
    """Returns the list or dict that this only adds to, if there is one."""
    match node:
        case ast.Subscript(value, _, ast.Store()):
            return value
        case ast.Call(ast.Attribute(value, method)) if method not in module.members:
            return value if method in library.FILLING_METHODS else None
    return None


def effects_given(definition, effects):
    """Returns the effects in a definition that may get hold of it, or of one of its methods."""
    found, members = set(), set()
    for node in ast.walk(definition):
        if isinstance(node, DEFINITIONS):
            found.update(node.decorator_list)
        if isinstance(node, ast.ClassDef):
            found.update(node.bases + node.keywords)
            members.update(child.name for child in node.body if isinstance(child, DEFINITIONS))
            members.update(*map(stored_names, node.body))
    return found | {
        effect
        for effect in effects
        if any(isinstance(node, ast.Name) and node.id in members for node in ast.walk(effect))
    }


class Needs(Walker):
    """Finds what one part sets as the import runs, and what it does with each name."""

    def __init__(self, importer, node):
        super().__init__(importer.module)
        self.importer = importer
        self.sets = set()
        self.needs = set()
        self.filled = {container_added_to(importer.module, part) for part in ast.walk(node)}
        self.names_input = False
        self.finds_names = False
        self.visit(node)

    def record(self, name, node, access, call=None):
        if access == Access.declares:
            return
        if access == Access.assigns and not isinstance(getattr(node, "ctx", None), ast.Del):
            self.needs.add((name, Need.assigns))
        elif self.timing == Timing.now:
            self.needs.add((name, Need.keeps))
        else:
            self.needs.add((name, Need.fills if node in self.filled else Need.reads))

    def set_now(self, name, node, is_nested):
        self.sets.add(name)

    def evaluate(self, node):
        self.finds_names |= not self.is_hidden(node)

    def is_hidden(self, node):
        """Whether it's a local name, such as a parameter, that's spelled like a builtin."""
        is_name = isinstance(node, ast.Name) and node.id not in self.module.imports
        return is_name and not is_global(self.scopes, node.id)

    def use(self, node, access, call=None):
        self.names_input |= self.is_input(node, access)
        self.look_for_reflection(node)
        super().use(node, access, call)

    def is_input(self, node, access):
        if not isinstance(node, ast.Name):
            return origin_of(self.module, node) == "input"
        if node.id != "input" or not is_global(self.scopes, node.id):
            return False
        if self.timing == Timing.now:
            return node.id not in self.importer.set_so_far

        # A variable of that name only hides the builtin once it's been set.
        is_unset = node.id not in self.importer.certain
        return node.id not in self.module.names or (is_unset and access == Access.calls)

    def visit(self, node):
        if isinstance(node, ast.ImportFrom):
            self.names_input |= any(o == "builtins.input" for _, o in imported_names(node))
        self.look_for_reflection(node)
        super().visit(node)

    def look_for_reflection(self, node):
        if reflects(self.module, node) or (not self.scopes and reads_own_scope(self.module, node)):
            self.evaluate(node)

    def visit_AnnAssign(self, node):
        if not self.scopes or self.scopes[-1].kind == "class":  # A function never runs one.
            self.visit(node.annotation)
        self.visit_all(filter(None, [node.value, node.target]))


class Importer:
    """Goes through the statements as an import would, without running any."""

    def __init__(self, source, main):
        self.module = Module(source)
        self.finder = Effects(self.module, source.tree)
        self.calls = Calls(self.module, self.finder.hooks)
        self.names = sorted(self.module.names - {main})
        self.positions = {name: position for position, name in enumerate(self.names)}

        body = OnImport().visit(source.tree).body
        body = [node for node in body if not (isinstance(node, DEFINITIONS) and node.name == main)]
        flows = [Flow(self.module, [node]) for node in body]
        self.certain = set().union(*(flow.after for flow in flows))

        self.parts = []
        self.effects = []
        self.exposed = 0  # how many parts came before the latest effect that used a name
        self.holders = set()
        self.setters = {name: [] for name in self.names}
        self.set_so_far = set()
        self.offers = {}  # A name that's been given to something else keeps its place, with None.
        for node, flow in zip(body, flows):
            self.add_statement(node, flow.after)

    def add_statement(self, statement, certain):
        first = len(self.parts)
        defined, kept = set(), set()
        for node in leaves([statement]):
            found = Needs(self, node)
            position = self.add_part(found)
            kept |= {name for name, need in found.needs if need == Need.keeps}
            for name in found.sets:
                self.setters[name].append(position)

            has_effects = self.add_effects(node, position)
            self.holders |= {name for name, need in found.needs if need == Need.assigns}

            # A decorator may return anything, and so may a call that was kept at the top level.
            is_kept = node is statement and isinstance(node, (ast.Assign, ast.AnnAssign))
            is_unknown = has_effects and (is_kept or isinstance(node, DEFINITIONS))
            if is_unknown or self.makes_holder(node):
                self.holders |= found.sets

            for part in walk_scope(node):
                self.calls.add(part)
                if isinstance(part, DEFINITIONS):
                    defined.add(part.name)
                    self.offers[part.name] = Offer(self.positions[part.name], *self.calls.of(part))

        # An earlier value is gone, unless an effect has had the chance to keep it.
        for name in certain - {"*"}:
            self.set_so_far.add(name)
            self.setters[name] = [p for p in self.setters[name] if p >= first or p < self.exposed]
            if name in self.offers and name not in defined | kept:  # `f = cache(f)` is still f.
                self.offers[name] = None

    def add_effects(self, node, position):
        finder = self.finder
        is_test = isinstance(node, ast.expr)
        effects = list(finder.in_operand(node) if is_test else finder.in_statements([node]))
        given_to = effects_given(node, effects)
        for effect in effects:
            found = Needs(self, effect)
            if found.needs or found.finds_names:
                self.exposed = position
            given = position if effect in given_to else None
            self.effects.append(Effect(self.add_part(found), given))
        return bool(effects)

    def makes_holder(self, node):
        hooks = self.finder.hooks
        if isinstance(node, ast.ClassDef) and hooks.lists_subclasses:
            return True
        return any(makes_mutable(self.module, hooks, part) for part in at_once(self.module, node))

    def add_part(self, found):
        needs = sorted(found.needs, key=repr)
        sources = [p for name, need in needs if need == Need.keeps for p in self.setters[name]]
        references = [Reference(self.positions[name], need) for name, need in needs]
        self.parts.append(Part(sources, references, found.names_input, found.finds_names))
        return len(self.parts) - 1

    def outline(self):
        variables = [
            Variable(name, name in self.certain, name in self.holders, self.setters[name])
            for name in self.names
        ]
        offers = list(filter(None, self.offers.values()))
        return Outline(self.parts, variables, self.effects, offers)
