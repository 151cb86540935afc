"""Checks that each statement and comment is written once, where the explanation says that it is."""
import ast
import io
import re
import symtable
import tokenize
from dataclasses import dataclass, field


@dataclass
class Piece:
    """A statement and its comments, each with "above", "below" or its line in the statement."""

    code: str
    lines: range = field(compare=False)
    comments: list = field(default_factory=list)


def paragraph(explanation, heading):
    """Returns the indented lines under a heading, each split at its first colon."""
    found = re.search(heading + r".*:\n((?:  .*\n)+)", explanation)
    return dict(line.strip().split(": ", 1) for line in found[1].splitlines()) if found else {}


def waiting_lines(explanation):
    ranges = re.search(r"does the work of lines? (.*)\.", explanation)[1].split(", ")
    ends = [text.split("-") for text in ranges]
    return {line for end in ends for line in range(int(end[0]), int(end[-1]) + 1)}


def is_guard(node):
    return isinstance(node, ast.If) and ast.unparse(node.test) == "__name__ == '__main__'"


def lines_of(node):
    first = min(part.lineno for part in [node, *getattr(node, "decorator_list", [])])
    return range(first, node.end_lineno + 1)


def with_comments(source, pieces):
    """A generated comment says by its first word whether it's about the statement before it."""
    for token in tokenize.generate_tokens(io.StringIO(source).readline):
        if token.type != tokenize.COMMENT:
            continue
        line = token.start[0]
        if around := [piece for piece in pieces if line in piece.lines]:
            around[0].comments.append((line - around[0].lines[0], token.string))
        elif token.string.startswith("# below"):
            [p for p in pieces if p.lines[0] < line][-1].comments.append(("below", token.string))
        else:
            [p for p in pieces if p.lines[0] > line][0].comments.append(("above", token.string))
    return pieces


def piece(node):
    return Piece(ast.unparse(node), lines_of(node))


def script_pieces(script):
    nodes = [n for top in ast.parse(script).body for n in (top.body if is_guard(top) else [top])]
    return with_comments(script, list(map(piece, nodes)))


def undo_edits(tree, explanation):
    """Takes out just the parameters that the explanation lists, and fails if one is missing."""
    added = paragraph(explanation, "These functions have new parameters")
    for node in ast.walk(tree):
        if isinstance(node, ast.AnnAssign):
            node.simple = int(isinstance(node.target, ast.Name))
        elif isinstance(node, ast.FunctionDef) and node.name in added:
            for name in reversed(added[node.name].split(", ")):
                del node.args.kw_defaults[-1:]
                assert (node.args.kwonlyargs or node.args.args).pop().arg == name
        elif isinstance(node, ast.Call) and getattr(node.func, "id", None) in added:
            for name in reversed(added[node.func.id].split(", ")):
                argument = ast.unparse((node.keywords or node.args).pop())
                assert argument in (name, f"{name}={name}")


def check_layout(script, organized, explanation):
    """Returns each statement's lines in the organized file, with its lines in the script."""
    originals = script_pieces(script)
    if "it's an exact copy" in explanation:
        assert organized == script, "it isn't an exact copy"
        return [(original.lines, original.lines) for original in originals]

    tree = ast.parse(organized)
    undo_edits(tree, explanation)
    *top, main, guard = tree.body
    assert is_guard(guard) and ast.unparse(guard.body) == f"{main.name}()"
    work = main.body[isinstance(main.body[0], ast.Global) :]

    # The new lines are pieces too, so that a comment can't reach its statement across one.
    opening, closing = Piece("main", [main.lineno]), Piece("guard", lines_of(guard))
    written = with_comments(organized, [*map(piece, top), opening, *map(piece, work), closing])

    waiting = waiting_lines(explanation)
    expected = [
        *(original for original in originals if original.lines[-1] not in waiting),
        Piece("main", []),
        *(original for original in originals if original.lines[-1] in waiting),
        Piece("guard", []),
    ]
    for found, wanted in zip(written, expected, strict=True):
        assert found == wanted, f"expected {wanted}, but found {found}"
    return [(found.lines, wanted.lines) for found, wanted in zip(written, expected)]


def check_sharing(script, organized, explanation):
    """A variable that a function reassigns is the module's in main(), and is never passed."""
    if "it's an exact copy" in explanation:
        return

    def symbols(table):
        if table.get_name() != "listcomp":  # A walrus in one sets the name for the code around it.
            yield from table.get_symbols()
        for child in table.get_children():
            yield from symbols(child)

    tables = symtable.symtable(script, "script", "exec").get_children()
    reassigned = {
        symbol.get_name()
        for table in tables
        for symbol in symbols(table)
        if symbol.is_declared_global() and symbol.is_assigned()
    }
    main = symtable.symtable(organized, "organized", "exec").get_children()[-1]
    passed = ", ".join(paragraph(explanation, "These functions have new parameters").values())
    assert not reassigned & {*main.get_locals(), *passed.split(", ")}, "a variable isn't shared"
    assert reassigned <= set(paragraph(explanation, "These variables remain shared"))
