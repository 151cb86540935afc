// What Python's ast and symtable can tell about a script. python.py answers the port, and never
// runs the script. It only reports facts, and the other modules decide what to do with them.

// Lines count from 1, as they do in an editor.
pub type LineNumber = Int where 1 <= it <= 1 << 48

// The line is missing if the whole file is at fault, as when its encoding is unknown.
pub data NotPython { line: LineNumber?, message: Text }

// How the file was stored, so that the organized one can be stored in the same way.
pub data Format { encoding: Text, newline: Text }

// A bare string counts as one string, even if it's written as several in a row.
pub data Line { text: Text, starts_in_string: Bool }

pub type Access =
  | holds  // It keeps the object without looking inside, as a base class or a default does.
  | reads
  | lends    // It passes the object to something that may change it.
  | changes  // It visibly changes the object, as `scores.append(1)` does.
  | calls
  | assigns    // It gives the name a new value from inside a function.
  | declares   // It names it in a `global` statement.
  | evaluates  // It looks names up as it runs, as `eval` does, so it may use any of them.

pub type Timing =
  | now      // as the statement itself runs
  | in_call  // during a call of the top-level function that it's in
  | later    // at any time, as in a method, a lambda or a generator

// The column counts bytes from 0.
pub data Position { line: LineNumber, column: Size }

// Where a list of parameters or arguments can be added to, and what has to be written there first.
pub data ListEnd { at: Position, separator: Text }

pub data Arguments {
  end: ListEnd,
  is_positional: Bool,         // There's no keyword and no star among them.
  generator_start: Position?,  // for a lone generator that has no parentheses of its own
}

// A call of one of the script's top-level functions.
pub data Call {
  hidden: List<Text>,     // the module's names that mean something local here
  assigned: List<Text>,   // the names that this statement has certainly set by now
  arguments: Arguments?,  // none in an f-string that can't be edited safely
}

// How a function can take another parameter. One that has defaults needs a `*` before it.
pub type Passing = by_position | after_star | by_keyword
pub data Signature { end: ListEnd, passing: Passing }

// Only a plain function can safely be given another parameter.
pub type Shape = plain(Signature) | decorated | any_keywords | in_class | other

// A mention of a name that the script sets at its top level.
pub data Use {
  name: Text,
  line: LineNumber,
  access: Access,
  timing: Timing,
  owner: Text,  // the function or class that it's in, such as Dog.bark, or empty
  in_class_body: Bool,
  is_assigned: Bool,  // This statement has certainly set the name by now.
  call: Call?,
}

// A name that a statement sets or deletes as it runs.
pub data Binding {
  name: Text,
  line: LineNumber,  // where it first does so
  is_repeated: Bool,  // The statement may set it more than once.
  is_certain: Bool,  // It has a value whenever the statement finishes.
  is_definition: Bool,  // A `def` or a `class` sets it.
  is_predefined: Bool,  // It may have a value already, from the builtins or an `import *`.
  is_probed: Bool,  // The script may catch the NameError from reading it too early.
  is_checked: Bool,  // Its value may decide whether the script ends early.
  is_only_annotated: Bool,  // It's just given a type, as in `name: str`.
  annotated: List<(Position, Position)>,  // where the name starts and ends, in each `name: type`
}

pub type Kind =
  | definition          // a def or a class, perhaps under a condition that has no effect
  | setup               // an import, perhaps with a fallback
  | star_import         // `from module import *`
  | assignment          // It does nothing but set names, if that. The docstring is one too.
  | kept_work           // an assignment that would be work, but sets a name given with --keep
  | work                // anything else
  | main_call           // just `main()`
  | guarded_call        // `if __name__ == "__main__":` and a single call
  | definition_in_work  // work with a def, a class or an `import *` inside it

// Something of another module's that the script may change.
pub type Foreign =
  | named(Text)  // a value, by the name that it has there
  | loggers      // Configuring logging turns off those that have been fetched already.

pub data Excerpt { line: LineNumber, text: Text }

// A statement at the top level. Statements that share a line count as one. A bare string is a
// kind of comment, so only the docstring is a statement. `first_line` takes in any decorators.
pub data Statement {
  first_line: LineNumber,
  line: LineNumber,
  last_line: LineNumber,
  kind: Kind,
  shape: Shape,
  effects: List<Excerpt>,  // its parts that may have an effect
  // its first part that reaches variables by their names, as `globals()` does
  reflection: Excerpt?,
  // its first effect in a variable's annotation, which Python would skip inside a function
  annotation: Excerpt?,
  has_star: Bool,       // There's an `import *` in it.
  is_mutable: Bool,     // It makes something that can be changed, such as a list.
  looks_outside: Bool,  // It may look inside a list or a dict that belongs to another module.
  calculates: Bool,     // It does more with values than keep them, so some values may make it fail.
  may_fail: Bool,       // It calculates or looks something up, whatever values it uses.
  exits: Bool,          // It's just a call of `exit`, `quit` or `sys.exit`.
  measures: Bool,       // It may read a clock or trace memory as it runs, even in a function.

  // the imported values that its code may change, even in a function's body, and the loggers if it
  // configures logging
  foreign_changes: List<Foreign>,
  // the imported values that it uses with an operator as it runs, and the loggers if it fetches one
  foreign_inputs: List<Foreign>,

  // where it first does something that no `__name__` test keeps from happening on import
  unguarded_line: LineNumber?,

  // For a block under `if __name__ == "__main__":` that has the script's own indentation, the
  // number of bytes in that header.
  guard_size: Size?,
  bindings: List<Binding>,
  uses: List<Use>,
} where first_line <= line <= last_line

// The module is the first part of a dotted name.
pub data Import { module: Text, line: LineNumber }

pub data Script {
  format: Format,
  lines: List<Line>,
  indent: Text,  // one level of the script's own indentation
  statements: List<Statement>,
  identifiers: List<Text>,  // every name that the top level sets, or that anything reads
  imports: List<Import>,    // all of them, even inside functions
  starts_workers: Bool,     // It imports multiprocessing, or names ProcessPoolExecutor.
  has_name_test: Bool,      // It compares `__name__` with something.

  // the first line that imports threading or atexit, or defines `__del__`
  outlasting_line: LineNumber?,
  // If it defines `__del__`, the names that may hold an object, unlike a counter or a flag.
  finalized: List<Text>,

  // the variables that are set to a class which a call has made, each with the first such line
  classes: Map<Text, LineNumber>,

  // the names that were given with --keep, each once, and spelled as Python would read them
  kept: List<Text>,
}

// What a part does with a variable. All but the first happen later, as when a function is called.
pub type Need =
  | keeps    // It uses the value as the import runs, as a default or a base class does.
  | reads    // That includes `+=` and `del`.
  | fills    // It only adds to the list or the dict, and takes nothing out.
  | assigns  // It only gives it a new value.

// The variable is a position in Outline.variables.
pub data Reference { variable: Size, need: Need }

// A simple statement, a def or a class that an import may run, or an effect that's in one.
pub data Part {
  sources: List<Size>,  // the earlier parts whose values it keeps
  references: List<Reference>,
  names_input: Bool,  // It names the built-in `input`.
  finds_names: Bool,  // It finds things by their names, as `eval` and `globals()` do.
}

// Any of the module's names, even a function's.
pub data Variable {
  name: Text,
  is_certain: Bool,     // An import always sets it.
  can_hold: Bool,       // Code could put a function in it, as in a list or a class's attribute.
  setters: List<Size>,  // the parts whose value it may have after an import
}

// A part that may call the script's own code on import. `given` is a definition that it's handed,
// as a decorator is.
pub data Effect { part: Size, given: Size? }

pub data Parameter { name: Text, is_keyword_only: Bool }

// What a call gives back.
pub type Product = plain | coroutine | generator | async_generator | object | abstract_object

// A function or a class that an import offers, with the arguments that a call can't leave out.
pub data Offer { variable: Size, required: List<Parameter>, product: Product }

// What importing an organized file leaves behind. The offers are in the order first defined.
pub data Outline {
  parts: List<Part>,
  variables: List<Variable>,
  effects: List<Effect>,
  offers: List<Offer>,
}

pub port Python {
  read(file: [u8], keep: [Text]) readonly -> Script fails NotPython

  // `main` names the function that was added to the file, which is left out.
  outline(file: [u8], main: Text?) readonly -> Outline fails NotPython

  // Returns a file's bytes, provided that Python can compile them.
  encode(text: Str, format: Format) readonly -> List<u8> fails NotPython
}
