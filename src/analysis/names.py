"""Finds the module's names that a statement sets and uses."""
from stet import Access, Binding, Call, Use

from .nodes import DEFINITIONS
from .signatures import arguments_of
from .walker import Walker


class Names(Walker):
    def __init__(self, source, module, flow, probes, nodes):
        super().__init__(module)
        self.source = source
        self.flow = flow
        self.probes = probes
        self.bindings = {}
        self.uses = []
        self.assigned = frozenset()  # the names that are certain to be set where the walk is
        self.lacks_value = False
        self.visit_all(nodes)

    def visit(self, node):
        outer = self.assigned
        self.assigned = self.flow.before.get(node, outer)
        super().visit(node)
        self.assigned = outer

    def record(self, name, node, access, call=None):
        self.uses.append(
            Use(
                name,
                node.lineno,
                access,
                self.timing,
                owner=".".join(self.owner),
                in_class_body=bool(self.scopes) and self.scopes[-1].kind == "class",
                is_assigned=name in self.assigned,
                call=self.describe_call(call) if call else None,
            )
        )

    def describe_call(self, node):
        if getattr(node.func, "id", None) not in self.module.functions:
            return None

        hidden = set().union(*(scope.locals for scope in self.scopes)) & self.module.names
        arguments = arguments_of(self.source, node, self.f_strings)
        return Call(sorted(hidden), sorted(self.assigned), arguments)

    def evaluate(self, node):
        for name in sorted(self.module.names):
            self.record(name, node, Access.evaluates)

    def set_now(self, name, node, is_nested):
        if is_nested:
            self.record(name, node, Access.assigns)
            return

        earlier = self.bindings.get(name)
        self.bindings[name] = Binding(
            name,
            line=earlier.line if earlier else node.lineno,
            is_repeated=self.in_loop or bool(earlier),
            is_certain=name in self.flow.after,
            is_definition=isinstance(node, DEFINITIONS) or bool(earlier and earlier.is_definition),
            is_predefined=self.module.is_predefined(name),
            is_probed=name in self.probes.missing,
            is_checked=name in self.probes.checked,
            is_only_annotated=self.lacks_value and (not earlier or earlier.is_only_annotated),
            annotated=earlier.annotated if earlier else [],
        )

    def visit_AnnAssign(self, node):
        self.visit_annotations([node.annotation])
        with self.inside(lacks_value=not node.value):
            self.visit_all(filter(None, [node.value, node.target]))
        if node.simple and not self.scopes:
            start, end = map(self.source.position, self.source.span(node.target))
            self.bindings[node.target.id].annotated.append((start, end))
