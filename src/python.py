"""The Python side of python.stet."""
import threading

from analysis.source import Source, check_compiles, python_errors
from analysis.statements import statements
from stet import Format, Script

# Each call changes settings that the whole interpreter shares, so calls take turns.
turn = threading.Lock()


def read(file: bytes) -> Script:
    with turn:
        source = Source(file)
        return Script(source.format, source.lines(), source.indent(), statements(source))


def encode(text: str, format: Format) -> bytes:
    with turn, python_errors():
        file = text.replace("\n", format.newline).encode(format.encoding)
        check_compiles(file)
        return file
