"""Finds the names that a script looks at to see whether it can go on."""
import ast

from .library import EXITS
from .links import reachable
from .nodes import FUNCTIONS, stored_names
from .origins import origin_of
from .scopes import BUILTINS

CATCHERS = {"BaseException", "Exception", "NameError"}


def parts_of(nodes):
    return [part for node in nodes for part in ast.walk(node)]


def words(nodes):
    """The names and the attributes that are spelled out, so that a method is found by its name."""
    found = (getattr(part, "id", None) or getattr(part, "attr", None) for part in parts_of(nodes))
    return set(filter(None, found))


def catches_missing_name(node):
    match node:
        case ast.Try(_, handlers) | ast.TryStar(_, handlers):
            return any(not h.type or words([h.type]) & CATCHERS for h in handlers)
        case ast.With(items):
            return bool(words(items) & CATCHERS)  # as contextlib.suppress does
    return False


class Probes:
    def __init__(self, module, tree):
        self.module = module
        self.nodes = list(ast.walk(tree))
        self.sources = {}  # For each word, the code that runs when it's used, or that made it.
        for node in self.nodes:
            if isinstance(node, FUNCTIONS):
                self.sources.setdefault(node.name, []).append(node)
            elif isinstance(node, ast.ClassDef):
                special = [s for s in node.body if getattr(s, "name", "").startswith("__")]
                self.sources.setdefault(node.name, []).extend(node.bases + special)
            elif isinstance(node, (ast.Assign, ast.AnnAssign)) and node.value:
                for name in stored_names(node) & module.names:
                    self.sources.setdefault(name, []).append(node.value)

        self.missing = self.find_missing()
        self.checked = self.find_checked()

    def words_reached(self, nodes):
        """Returns the words in these nodes, and in all the code that they may lead to."""
        return reachable(words(nodes), lambda word: words(self.sources.get(word, [])))

    def find_missing(self):
        """The names that it may read before they're set, and carry on without."""
        attempts = [s for node in self.nodes if catches_missing_name(node) for s in node.body]
        reached = self.words_reached(attempts)
        attempts += [node for word in reached for node in self.sources.get(word, [])]
        called = [part.func for part in parts_of(attempts) if isinstance(part, ast.Call)]
        if {f.id for f in called if isinstance(f, ast.Name)} - self.module.names - BUILTINS:
            return self.module.names  # It was handed a function, which could be any.
        return reached

    def find_checked(self):
        """The names whose values may decide whether it ends early."""
        parents = {child: node for node in self.nodes for child in ast.iter_child_nodes(node)}
        mentions, endings = {}, []
        for node in self.nodes:
            if isinstance(node, (ast.Raise, ast.Assert)) or origin_of(self.module, node) in EXITS:
                endings.append(node)
            elif isinstance(node, (ast.Name, ast.Attribute)):
                mentions.setdefault(getattr(node, "id", None) or node.attr, []).append(node)

        # Start from each way to end, and go outward, and from a function to where it's mentioned.
        def outward(node):
            if isinstance(node, FUNCTIONS):
                return mentions.get(node.name)
            return [parents[node]] if node in parents else []

        conditions = []
        for node in reachable(endings, outward):
            match node:
                case ast.If(test) | ast.While(test) | ast.Assert(test) | ast.Match(test):
                    conditions.append(test)
                case ast.Call(_, arguments, keywords):
                    conditions += arguments + keywords
                case ast.ExceptHandler():
                    conditions += parents[node].body
        return self.words_reached(conditions)
