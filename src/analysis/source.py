"""A script's text, with its tokens and its syntax tree."""
import ast
import bisect
import io
import re
import symtable
import tokenize
import warnings
from contextlib import contextmanager

from stet import Format, Line, NotPython


@contextmanager
def python_errors():
    """Turns each way in which Python rejects a file into NotPython, and hides its warnings."""
    try:
        with warnings.catch_warnings():
            warnings.simplefilter("ignore")
            yield
    except SyntaxError as error:
        raise NotPython(error.lineno if (error.lineno or 0) > 0 else None, error.msg)
    except (ValueError, LookupError, tokenize.TokenError) as error:
        raise NotPython(None, str(error))
    except (RecursionError, MemoryError):
        raise NotPython(None, "it's nested too deeply for Python")


def check_compiles(file):
    """Compiling finds mistakes that parsing doesn't, such as a `return` outside a function."""
    compile(file, "script", "exec", dont_inherit=True)


class Source:
    def __init__(self, file):
        with python_errors():
            check_compiles(file)
            encoding, _ = tokenize.detect_encoding(iter(file.splitlines(True)).__next__)
            stored = file.decode(encoding)
            newline = re.search(r"\r\n?|\n", stored)
            self.format = Format(encoding, newline.group() if newline else "\n")

            # Python reads every kind of line break as LF, even inside a string.
            self.text = re.sub(r"\r\n?", "\n", stored)
            self.tree = ast.parse(self.text)
            self.symbols = symtable.symtable(self.text, "script", "exec")
            self.tokens = list(tokenize.generate_tokens(io.StringIO(self.text).readline))

        self.texts = self.text.removesuffix("\n").split("\n") if self.text else []
        self.line_ends = [token.start[0] for token in self.tokens if token.type == tokenize.NEWLINE]

    def lines(self):
        # Only a string's token can cover more than one line.
        in_string = {
            line for token in self.tokens for line in range(token.start[0] + 1, token.end[0] + 1)
        }
        return [Line(text, number in in_string) for number, text in enumerate(self.texts, 1)]

    def indent(self):
        first = next((token.string for token in self.tokens if token.type == tokenize.INDENT), "")
        return first.rpartition("\f")[2] or "    "

    def identifiers(self):
        mentioned = {node.id for node in ast.walk(self.tree) if isinstance(node, ast.Name)}
        return sorted(mentioned.union(self.symbols.get_identifiers()))

    def first_line(self, statement):
        decorators = getattr(statement, "decorator_list", None)
        if not decorators:
            return statement.lineno

        line = decorators[0].lineno
        while not self.texts[line - 1].lstrip().startswith("@"):
            line -= 1
        return line

    def last_line(self, statement):
        """A backslash can carry a statement past the line where its syntax tree ends."""
        return self.line_ends[bisect.bisect_left(self.line_ends, statement.end_lineno)]

    def excerpt(self, node):
        """Returns as much of a node's text as is on its first line."""
        line = self.texts[node.lineno - 1].encode()
        end = node.end_col_offset if node.end_lineno == node.lineno else len(line)
        return line[node.col_offset : end].decode(errors="replace")
