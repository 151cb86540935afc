"""Splits a script into the statements that can be moved one at a time, and says what each is."""
import ast
import re

from stet import Access, Excerpt, Foreign, Kind, Statement

from . import library
from .background import unguarded
from .clocks import Clocks
from .failures import Failures
from .flow import Flow, target_names
from .imported import Imported
from .loggers import Loggers
from .names import Names
from .nodes import DEFINITIONS, FUNCTIONS, IMPORTS, compares_name, is_bare_string, walk_scope
from .origins import origin_of
from .probes import Probes
from .signatures import reads_own_scope, shape_of
from .values import evaluated, is_operation

CONTAINERS = (ast.List, ast.Set, ast.Dict, ast.ListComp, ast.SetComp, ast.DictComp)
RUNNING_KINDS = (Kind.work, Kind.main_call, Kind.guarded_call, Kind.kept_work)


def groups(source):
    """Groups the top level's nodes, so that each group begins and ends with a line."""
    found = []
    for node in source.tree.body:
        if found and node.lineno <= source.last_line(found[-1][-1]):
            found[-1].append(node)
        else:
            found.append([node])

    # Apart from the docstring, a bare string is left between the statements, as a comment is.
    return found[:1] + [group for group in found[1:] if not all(map(is_bare_string, group))]


def is_guard(node):
    """Whether it's `if __name__ == "__main__":`, with no other branch."""
    return isinstance(node, ast.If) and compares_name(node.test, ast.Eq) and not node.orelse


def guard_size(source, node):
    if not is_guard(node) or node.test.end_lineno != node.lineno:
        return None

    header = source.texts[node.lineno - 1].encode()
    colon = re.compile(rb"[\s)]*:\s*").match(header, node.test.end_col_offset)
    first = source.first_line(node.body[0])
    indent = re.match(r"\s*", source.texts[first - 1]).group()
    return colon.end() if colon and (first == node.lineno or indent == source.indent()) else None


def is_star_import(node):
    return isinstance(node, ast.ImportFrom) and node.names[0].name == "*"


def kind_of(effects, nodes):
    parts = [part for node in nodes for part in walk_scope(node)]
    has_star = any(map(is_star_import, parts))
    has_definition = any(isinstance(part, DEFINITIONS) for part in parts)

    match nodes:
        case [ast.If(body=[ast.Expr(ast.Call())]) as node] if is_guard(node):
            return Kind.guarded_call
        case [node] if is_guard(node):
            return Kind.definition_in_work if has_star else Kind.work
        case [ast.Expr(ast.Call(ast.Name("main"), [], []))]:
            return Kind.main_call

    if any(effects.in_statements(nodes, in_definitions=False)):
        return Kind.definition_in_work if has_star or has_definition else Kind.work
    if has_star:
        return Kind.star_import
    if has_definition:
        return Kind.definition
    if any(isinstance(part, IMPORTS) for part in parts):
        return Kind.setup
    return Kind.work if any(map(effects.reads_outside_state, nodes)) else Kind.assignment


def is_kept(node, kept):
    match node:
        case ast.Assign(targets):
            return not target_names(targets).isdisjoint(kept)
        case ast.AnnAssign(ast.Name(name), value=ast.expr()):
            return name in kept
    return False


def kind_if_kept(effects, kept, nodes):
    """Anything else on a kept assignment's line would stay too, so that mustn't do anything."""
    kind = kind_of(effects, nodes)
    others = [node for node in nodes if not is_kept(node, kept)]
    if kind == Kind.work and others != nodes and kind_of(effects, others) == Kind.assignment:
        return Kind.kept_work
    return kind


def makes_mutable(module, hooks, node):
    if isinstance(node, ast.ClassDef):
        has_attributes = any(isinstance(s, (ast.Assign, ast.AnnAssign)) for s in node.body)
        return (has_attributes or node.name in module.attributes.opened) and not hooks.is_enum(node)
    if isinstance(node, FUNCTIONS):
        return node.name in module.attributes.opened
    if isinstance(node, ast.Call):
        return (
            origin_of(module, node.func) in library.CONTAINERS
            or getattr(node.func, "attr", None) in library.CONTAINER_METHODS
        )
    return isinstance(node, (*CONTAINERS, ast.Starred))


def reflects(module, node):
    match node:
        case ast.ImportFrom("__main__") | ast.Name("__annotations__"):
            return True
        case ast.Attribute(attr=name) if name in library.REFLECTING_ATTRIBUTES:
            return True
        case ast.Call(function, [ast.Name("__name__") | ast.Constant("__main__"), *_]):
            return origin_of(module, function) in library.IMPORTERS
    return origin_of(module, node) in library.REFLECTORS


def reflections(module, node):
    yield from (part for part in ast.walk(node) if reflects(module, part))
    yield from (part for part in walk_scope(node) if reads_own_scope(module, part))


def is_plain_exit(module, node):
    match node:
        case ast.Expr(ast.Call(function)):
            return origin_of(module, function) in library.PLAIN_EXITS
    return False


def foreign(names, has_loggers):
    return [Foreign.named(name) for name in names] + ([Foreign.loggers] if has_loggers else [])


class Describer:
    """It has to be given the statements in order."""

    def __init__(self, source, module, effects, variables, kept):
        self.source = source
        self.module = module
        self.effects = effects
        self.kept = kept
        self.probes = Probes(module, source.tree)
        self.imported = Imported(module, source.tree, effects)
        self.loggers = Loggers(module, variables)
        self.failures = Failures(module)
        self.clocks = Clocks(variables, effects)

    def describe(self, group):
        source, module, effects = self.source, self.module, self.effects
        nodes = [node for node in group if not is_bare_string(node)] or group
        parts = [part for node in nodes for part in walk_scope(node)]
        running = [part for node in nodes for part in evaluated(module, node)]
        annotations = (part.annotation for part in parts if isinstance(part, ast.AnnAssign))
        flow = Flow(module, nodes[0].body if is_guard(nodes[0]) else nodes)
        names = Names(source, module, flow, self.probes, nodes)
        kind = kind_if_kept(effects, self.kept, nodes)
        return Statement(
            first_line=source.first_line(group[0]),
            line=nodes[0].lineno,
            last_line=source.last_line(group[-1]),
            kind=kind,
            shape=shape_of(source, module, nodes),
            effects=self.excerpts(effects.in_statements(nodes)),
            reflection=self.first_excerpt(p for node in nodes for p in reflections(module, node)),
            annotation=self.first_excerpt(effects.in_types(annotations)),
            has_star=any(map(is_star_import, parts)),
            is_mutable=any(makes_mutable(module, effects.hooks, part) for part in parts),
            looks_outside=any(map(effects.looks_outside, nodes)),
            calculates=any(is_operation(module, part) for part in running),
            may_fail=self.failures.may_fail(nodes, flow),
            exits=any(is_plain_exit(module, node) for node in nodes),
            measures=self.clocks.are_read_by(nodes, is_work=kind in RUNNING_KINDS),
            foreign_changes=self.foreign_changes(nodes, names.uses),
            foreign_inputs=self.foreign_inputs(running),
            unguarded_line=next((node.lineno for node in unguarded(nodes)), None),
            guard_size=guard_size(source, nodes[0]),
            bindings=list(names.bindings.values()),
            uses=names.uses,
        )

    def foreign_changes(self, nodes, uses):
        is_evaluating = any(use.access == Access.evaluates for use in uses)
        changed = self.imported.changed_by(nodes, is_evaluating)
        return foreign(changed, has_loggers=self.loggers.are_configured_by(nodes))

    def foreign_inputs(self, running):
        operands = self.imported.operands_in(running)
        return foreign(operands, has_loggers=self.loggers.are_fetched_by(running))

    def excerpts(self, nodes):
        return [Excerpt(node.lineno, self.source.excerpt(node)) for node in dict.fromkeys(nodes)]

    def first_excerpt(self, nodes):
        return next(iter(self.excerpts(nodes)), None)


def follow_kept_values(tree, effects, kept):
    """This has to come first, since using a kept value may be an effect."""
    for node in tree.body:
        effects.kept.follow(node, has_effects=any(effects.in_statements([node])))
        if kind_if_kept(effects, kept, [node]) == Kind.kept_work:
            effects.kept.keep(node)


def statements(source, module, effects, variables, kept):
    if kept:
        follow_kept_values(source.tree, effects, kept)
    describer = Describer(source, module, effects, variables, kept)
    return [describer.describe(group) for group in groups(source)]
