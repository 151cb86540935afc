"""The Python side of python.stet."""
import sys
import threading

from analysis.source import Source, check_compiles, python_errors
from analysis.statements import statements
from stet import Format, Script

# Each call changes settings that the whole interpreter shares, so calls take turns.
turn = threading.Lock()


def read(file: bytes) -> Script:
    with turn:
        source = Source(file)

        # Python has accepted the tree, and walking it takes several calls for each of its levels.
        limit = sys.getrecursionlimit()
        sys.setrecursionlimit(limit * 50)
        try:
            found = statements(source)
        finally:
            sys.setrecursionlimit(limit)
        return Script(source.format, source.lines(), source.indent(), found, source.identifiers())


def encode(text: str, format: Format) -> bytes:
    with turn, python_errors():
        file = text.replace("\n", format.newline).encode(format.encoding)
        check_compiles(file)
        return file
