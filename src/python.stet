// What Python's ast and symtable can tell about a script. python.py answers the port, and never
// runs the script. It only reports facts, and the other modules decide what to do with them.

// Lines count from 1, as they do in an editor.
pub type LineNumber = Int where 1 <= it <= 1 << 48

// The line is missing if the whole file is at fault, as when its encoding is unknown.
pub data NotPython { line: LineNumber?, message: Text }

// How the file was stored, so that the organized one can be stored in the same way.
pub data Format { encoding: Text, newline: Text }

pub data Line { text: Text, starts_in_string: Bool }

// A statement at the top level. Statements that share a line count as one. A bare string is a
// kind of comment, so `first_line` takes in any that come before the statement.
pub data Statement { first_line: LineNumber, line: LineNumber, last_line: LineNumber }

pub data Script {
  format: Format,
  lines: List<Line>,
  indent: Text,  // one level of the script's own indentation
  statements: List<Statement>,
}

pub port Python {
  read(file: [u8]) readonly -> Script fails NotPython

  // Returns a file's bytes, provided that Python can compile them.
  encode(text: Str, format: Format) readonly -> List<u8> fails NotPython
}
