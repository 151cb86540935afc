"""Finds the arguments that a call of a function or a class requires, and what it gives back."""
import ast

from stet import Parameter, Product

from .nodes import FUNCTIONS, walk_scope
from .origins import origin_of


def required_by(function, skipped=0):
    arguments = function.args
    positional = arguments.posonlyargs + arguments.args
    required = positional[skipped : len(positional) - len(arguments.defaults)]
    keywords = zip(arguments.kwonlyargs, arguments.kw_defaults)
    return [Parameter(parameter.arg, False) for parameter in required] + [
        Parameter(parameter.arg, True) for parameter, default in keywords if default is None
    ]


def methods(node):
    return {child.name: child for child in node.body if isinstance(child, FUNCTIONS)}


def annotated(node):
    return [child for child in node.body if isinstance(child, ast.AnnAssign) and child.simple]


def options(node):
    """Returns a call's keywords, each with its value if that's a literal."""
    return {k.arg: getattr(k.value, "value", None) for k in getattr(node, "keywords", [])}


def forwarding_call(method):
    """Finds a call such as `super().__init__(*args, **keywords)`."""
    for node in ast.walk(method):
        match node:
            case ast.Call(ast.Attribute(attr=method.name), arguments):
                if None in options(node) or any(isinstance(a, ast.Starred) for a in arguments):
                    return node
    return None


def left_to_supply(call, inherited):
    """Returns the inherited parameters that a forwarding call takes from its own caller."""
    plain = [argument for argument in call.args if not isinstance(argument, ast.Starred)]
    passes_self = not isinstance(call.func.value, ast.Call) or call.func.attr == "__new__"
    has_star = len(plain) < len(call.args)
    return [
        Parameter(parameter.name, parameter.is_keyword_only or not has_star)
        for position, parameter in enumerate(inherited, passes_self)
        if parameter.name not in options(call)
        and (parameter.is_keyword_only or position >= len(plain))
    ]


class Calls:
    """It has to be given the top level's nodes in order."""

    def __init__(self, module, hooks):
        self.module = module
        self.hooks = hooks

        # Each of the script's classes has an empty stand-in, so that Python orders its ancestors.
        self.stand_ins = {}

    def word(self, node):
        """Returns "field" for `dataclasses.field()`, however it was imported."""
        match node:
            case ast.Call(inner) | ast.Subscript(inner):
                return self.word(inner)
        spelled = getattr(node, "id", None) or getattr(node, "attr", "")
        return (origin_of(self.module, node) or spelled).rpartition(".")[2]

    def add(self, node):
        match node:
            case ast.ClassDef(name, bases):
                known = tuple(filter(None, map(self.stand_in, bases)))
                try:
                    self.stand_ins[name] = type(name, known, {"node": node})
                except TypeError:  # Python will reject these bases too.
                    self.stand_ins[name] = type(name, (), {"node": node})
            case ast.Assign([ast.Name(name)], value):
                self.stand_ins[name] = self.stand_in(value)

    def stand_in(self, node):
        match node:
            case ast.Name(name):
                return self.stand_ins.get(name)
            case ast.Subscript(generic):
                return self.stand_in(generic)
            case ast.Call(_, [_, fields]) if self.word(node) == "namedtuple":
                texts = [part.value for part in ast.walk(fields) if isinstance(part, ast.Constant)]
                words = " ".join(map(str, texts)).replace(",", " ").split()
                return type("tuple", (), {"fields": list(filter(str.isidentifier, words))})
        return None

    def of(self, definition):
        if isinstance(definition, FUNCTIONS):
            return required_by(definition), self.product_of(definition)

        stand_in = self.stand_ins[definition.name]
        lineage = [vars(c)["node"] for c in stand_in.__mro__ if "node" in vars(c)]
        product = Product.abstract_object if self.is_abstract(lineage) else Product.object
        if any(map(self.hooks.is_enum, lineage)):
            return [Parameter("value", False)], product

        # Python gives the arguments to both methods, so one of them may just accept any.
        fields = [Parameter(name, False) for name in getattr(stand_in, "fields", [])]
        both = self.inherited(lineage, "__init__", []), self.inherited(lineage, "__new__", fields)
        return max(both, key=len), product

    def product_of(self, function):
        parts = (part for statement in function.body for part in walk_scope(statement))
        yields = any(isinstance(part, (ast.Yield, ast.YieldFrom)) for part in parts)
        if any(self.word(node).endswith("contextmanager") for node in function.decorator_list):
            return Product.plain
        if isinstance(function, ast.AsyncFunctionDef):
            return Product.async_generator if yields else Product.coroutine
        return Product.generator if yields else Product.plain

    def is_abstract(self, lineage):
        found = {name: m for node in reversed(lineage) for name, m in methods(node).items()}
        decorators = (node for method in found.values() for node in method.decorator_list)
        return "abstractmethod" in map(self.word, decorators)

    def inherited(self, lineage, name, otherwise):
        for at, node in enumerate(lineage):
            if method := methods(node).get(name):
                required = required_by(method, skipped=1)
                if call := forwarding_call(method):
                    rest = left_to_supply(call, self.inherited(lineage[at + 1 :], name, otherwise))
                    required += [p for p in rest if p.name not in {own.name for own in required}]
                return sorted(required, key=lambda parameter: parameter.is_keyword_only)
            decorator = self.dataclass_of(node)
            if name == "__init__" and decorator and options(decorator).get("init", True):
                return self.dataclass_fields(lineage[at:])
            if name == "__new__" and "NamedTuple" in map(self.word, node.bases):
                return [Parameter(f.target.id, False) for f in annotated(node) if not f.value]
        return otherwise

    def dataclass_of(self, node):
        return next((d for d in node.decorator_list if self.word(d) == "dataclass"), None)

    def dataclass_fields(self, lineage):
        fields = {}  # One that isn't required keeps its place, with None.
        for node in filter(self.dataclass_of, reversed(lineage)):
            is_keyword_only = options(self.dataclass_of(node)).get("kw_only")
            for field in annotated(node):
                name, kind = field.target.id, self.word(field.annotation)
                is_keyword_only = is_keyword_only or kind == "KW_ONLY"
                given = options(field.value)
                if isinstance(field.value, ast.Call) and self.word(field.value) == "field":
                    has_default = "default" in given or "default_factory" in given
                else:
                    has_default = field.value is not None
                if has_default or given.get("init") is False or kind in ("ClassVar", "KW_ONLY"):
                    fields[name] = None
                else:
                    fields[name] = Parameter(name, bool(given.get("kw_only", is_keyword_only)))
        return sorted(filter(None, fields.values()), key=lambda field: field.is_keyword_only)
