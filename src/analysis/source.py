"""A script's text, with its tokens and its syntax tree."""
import ast
import bisect
import io
import itertools
import re
import symtable
import tokenize
import warnings
from contextlib import contextmanager

from stet import Format, Line, ListEnd, NotPython, Position

from .nodes import is_bare_string


@contextmanager
def python_errors():
    """Turns each way in which Python rejects a file into NotPython, and hides its warnings."""
    try:
        with warnings.catch_warnings():
            warnings.simplefilter("ignore")
            yield
    except SyntaxError as error:
        raise NotPython(error.lineno if (error.lineno or 0) > 0 else None, error.msg)
    except (ValueError, LookupError, tokenize.TokenError) as error:
        raise NotPython(None, str(error))
    except (RecursionError, MemoryError):
        raise NotPython(None, "it's nested too deeply for Python")


def check_compiles(file):
    """Compiling finds mistakes that parsing doesn't, such as a `return` outside a function."""
    compile(file, "script", "exec", dont_inherit=True)


class Source:
    def __init__(self, file):
        with python_errors():
            check_compiles(file)
            encoding, _ = tokenize.detect_encoding(iter(file.splitlines(True)).__next__)
            stored = file.decode(encoding)
            newline = re.search(r"\r\n?|\n", stored)
            self.format = Format(encoding, newline.group() if newline else "\n")

            # Python reads every kind of line break as LF, even inside a string.
            self.text = re.sub(r"\r\n?", "\n", stored)
            if self.text and not self.text.endswith("\n"):
                self.text += "\n"  # Without it, tokenize may not end the last statement.
            self.tree = ast.parse(self.text)
            self.symbols = symtable.symtable(self.text, "script", "exec")
            self.tokens = list(tokenize.generate_tokens(io.StringIO(self.text).readline))

        self.texts = self.text.removesuffix("\n").split("\n") if self.text else []
        self.line_ends = [token.start[0] for token in self.tokens if token.type == tokenize.NEWLINE]

        # ast counts columns in bytes of UTF-8, and tokenize counts them in characters.
        self.utf8 = self.text.encode()
        sizes = (len(text.encode()) + 1 for text in self.texts)
        self.line_starts = list(itertools.accumulate(sizes, initial=0))
        self.comment_starts = {
            self.offset(token.end): self.offset(token.start)
            for token in self.tokens
            if token.type == tokenize.COMMENT
        }

    def offset(self, token_position):
        line, column = token_position
        return self.line_starts[line - 1] + len(self.texts[line - 1][:column].encode())

    def span(self, node):
        start = self.line_starts[node.lineno - 1] + node.col_offset
        return start, self.line_starts[node.end_lineno - 1] + node.end_col_offset

    def position(self, offset):
        line = bisect.bisect_right(self.line_starts, offset)
        return Position(line, offset - self.line_starts[line - 1])

    def lines(self):
        # Only a string's token can cover more than one line.
        in_string = {
            line for token in self.tokens for line in range(token.start[0] + 1, token.end[0] + 1)
        }
        for node in filter(is_bare_string, self.tree.body):  # It may be several strings in a row.
            in_string.update(range(node.lineno + 1, self.last_line(node) + 1))
        return [Line(text, number in in_string) for number, text in enumerate(self.texts, 1)]

    def indent(self):
        first = next((token.string for token in self.tokens if token.type == tokenize.INDENT), "")
        return first.rpartition("\f")[2] or "    "

    def identifiers(self):
        mentioned = {node.id for node in ast.walk(self.tree) if isinstance(node, ast.Name)}
        return sorted(mentioned.union(self.symbols.get_identifiers()))

    def first_line(self, statement):
        decorators = getattr(statement, "decorator_list", None)
        if not decorators:
            return statement.lineno

        line = decorators[0].lineno
        while not self.texts[line - 1].lstrip().startswith("@"):
            line -= 1
        return line

    def last_line(self, statement):
        """A backslash can carry a statement past the line where its syntax tree ends."""
        return self.line_ends[bisect.bisect_left(self.line_ends, statement.end_lineno)]

    def excerpt(self, node):
        """Returns as much of a node's text as is on its first line."""
        line = self.texts[node.lineno - 1].encode()
        end = node.end_col_offset if node.end_lineno == node.lineno else len(line)
        return line[node.col_offset : end].decode(errors="replace")

    def parameters_close(self, function):
        """Returns the offset of the parenthesis that closes a function's parameters."""
        first = bisect.bisect_left(self.tokens, function.lineno, key=lambda token: token.start[0])
        depth = 0
        for index in range(first, len(self.tokens)):
            token = self.tokens[index]
            if token.type == tokenize.OP:
                depth += (token.string in "([{") - (token.string in ")]}")
                if token.string == ")" and depth == 0:
                    return self.offset(token.start)
        raise AssertionError("a function has parameters")

    def list_end(self, close):
        """Returns the end of the last piece of code before the parenthesis at this offset."""
        end = close
        while end in self.comment_starts or self.utf8[end - 1] in b" \t\f\n\\":
            end = self.comment_starts.get(end, end - 1)
        separator = {ord("("): "", ord(","): " "}.get(self.utf8[end - 1], ", ")
        return ListEnd(self.position(end), separator)
