"""The Python side of python.stet."""
import sys
import threading
import unicodedata
from contextlib import contextmanager

from analysis import background
from analysis.classes import made_classes
from analysis.effects import Effects
from analysis.module import Module
from analysis.outline import Importer
from analysis.scopes import imported_neighbors
from analysis.source import Source, check_compiles, python_errors
from analysis.statements import statements
from analysis.variables import Variables
from stet import Format, Import, Outline, Script

# Each call changes settings that the whole interpreter shares, so calls take turns.
turn = threading.Lock()


def imports(module, nodes):
    for node in nodes:
        names = background.imported_packages(module, node) | imported_neighbors(node)
        yield from (Import(name, node.lineno) for name in sorted(names))


def describe(source, kept):
    module = Module(source)
    effects = Effects(module, source.tree)
    variables = Variables(module, source.tree)
    nodes = variables.nodes
    outlasting = [node.lineno for node in nodes if background.outlasts_main(module, node)]
    return Script(
        source.format,
        source.lines(),
        source.indent(),
        statements(source, module, effects, variables, kept),
        source.identifiers(),
        list(imports(module, nodes)),
        starts_workers=any(background.starts_workers(module, node) for node in nodes),
        has_name_test=any(map(background.tests_name, nodes)),
        outlasting_line=min(outlasting, default=None),
        finalized=background.finalized_names(nodes),
        classes=made_classes(variables, effects.hooks),
        kept=kept,
    )


@contextmanager
def parsed(file):
    with turn:
        source = Source(file)

        # Python has accepted the tree, and walking it takes several calls for each of its levels.
        limit = sys.getrecursionlimit()
        sys.setrecursionlimit(limit * 50)
        try:
            yield source
        finally:
            sys.setrecursionlimit(limit)


def read(file: bytes, keep: list[str]) -> Script:
    kept = dict.fromkeys(unicodedata.normalize("NFKC", name) for name in keep)
    with parsed(file) as source:
        return describe(source, list(kept))


def outline(file: bytes, main: str | None) -> Outline:
    with parsed(file) as source:
        return Importer(source, main).outline()


def encode(text: str, format: Format) -> bytes:
    with turn, python_errors():
        file = text.replace("\n", format.newline).encode(format.encoding)
        check_compiles(file)
        return file
