// Decides whether a variable can belong to main() and be passed to the functions that need it, or
// has to remain shared. It's only passed if every function is sure to see the value it saw before.
import ./names { Mention, Name, Names }
import ./python { Access, Call, LineNumber, Statement }

pub type Why =
  | reassigned       // A function gives it a new value.
  | declared         // It's named in a `global` statement.
  | evaluated        // Code that looks names up as it runs may use it.
  | set_early        // A statement that stays sets it too.
  | is_definition    // It's a function or a class under the `__name__` test.
  | in_class         // A class needs it.
  | shadows          // It may be read while it still means a builtin.
  | decorated        // A decorated function needs it.
  | any_keywords     // A function that takes `**keywords` needs it.
  | not_a_function   // Something else that isn't a plain function needs it.
  | redefined        // A function that needs it may be replaced by another.
  | not_just_called  // A function that needs it is passed around.
  | hidden           // Its name means something else where such a function is called.
  | not_set_yet      // It may have no value when such a function is called.
  | read_later       // It may change between the call and the reading.
  | in_f_string      // Such a function's call is in an f-string that can't be edited.
  | outlasts_main    // It could be passed, but its object may be needed after main() returns.
  | makes_class      // It could be passed, but pickle may look its class up by name.

// `subject` is the function or the class that it's about, or is empty.
pub data Shared { why: Why, line: LineNumber, subject: Text }

// What's known about the script, and which of its statements stay.
pub data Placed { statements: [Statement], names: read Names, stays: [Bool] }

// Returns the functions that need the variable as a parameter, as positions in the statements.
pub fn Placed.receivers(self, variable: Str) -> List<Size> fails Shared {
  // A variable that a function reassigns remains shared.
  claim if succeeds {
    every mention in @names.get(variable).mentions { mention.use.access is not :assigns }
  }

  // So does one that the top level still sets, since main()'s own would hide it.
  claim if succeeds {
    every setter in @names.get(variable).setters { not @stays[setter.statement] }
  }

  // Otherwise each function that reads it is given it.
  claim if succeeds { covers_readers(result, @names.get(variable), @stays) }

  name = @names.get(variable)
  refuse_access(name, :assigns, :reassigned)
  refuse_access(name, :declares, :declared)
  refuse_access(name, :evaluates, :evaluated)
  for setter in name.setters {
    line = @statements[setter.statement].line
    if @stays[setter.statement] { fail Shared { why: :set_early, line, subject: "" } }

    // Python looks a definition up in its module, as when it's pickled.
    if setter.binding.is_definition { fail Shared { why: :is_definition, line, subject: "" } }
  }

  @follow_calls(variable, @readers(name))
}

pub spec fn covers_readers(functions: [Size], name: Name, stays: [Bool]) -> Bool {
  every mention in name.mentions {
    if stays.get(mention.statement) == true and mention.use.timing is not :now {
      functions.has(mention.statement)
    }
  }
}

fn refuse_access(name: Name, access: Access, why: Why) {
  claim fails == any mention in name.mentions { mention.use.access == access }

  for mention in name.mentions {
    if mention.use.access == access { fail at(mention, why, mention.use.owner) }
  }
}

fn at(mention: Mention, why: Why, subject: Str) -> Shared {
  Shared { why, line: mention.use.line, subject }
}

// Returns the functions that read the variable themselves.
fn Placed.readers(self, name: Name) -> Set<Size> {
  claim if succeeds { covers_readers(result.keys(), name, @stays) }

  var readers = Set<Size>()
  for mention in name.mentions {
    use = mention.use
    if @stays[mention.statement] {
      // If this came after the variable was set, it couldn't have stayed. So it reads a builtin.
      if use.timing is :now { continue }
      @check_receiver(name, mention)
      readers.add(mention.statement)
    } else if use.in_class_body {
      fail at(mention, :in_class, use.owner)
    } else if name.setters.any(setter => setter.binding.is_predefined) {
      if not use.is_assigned and not is_set_before(name, mention) { fail at(mention, :shadows, "") }
    }
  }

  readers
}

// Adds the functions that have to pass the variable on, and checks every call on the way.
fn Placed.follow_calls(self, variable: Str, take receivers: Set<Size>) -> List<Size> {
  claim if succeeds {
    every index in receivers { result.has(index) }
  }

  name = @names.get(variable)
  var pending = receivers.keys()
  while pending.pop() is some(index) {
    // The prover can find this by itself, but only after a long search.
    invariant every first in old receivers { receivers.has(first) }

    subject = function_name(@statements[index])
    function = @names.get(subject)
    if not function.has_one_setter() {
      fail Shared { why: :redefined, line: @statements[index].line, subject }
    }

    for mention in function.mentions {
      // As above.
      invariant every first in old receivers { receivers.has(first) }

      if mention.use.access is :declares { continue }
      call = editable_call(mention)
      if call.hidden.has(variable) { fail at(mention, :hidden, subject) }

      if @stays[mention.statement] {
        if mention.use.timing is :now { fail at(mention, :not_set_yet, subject) }
        @check_receiver(name, mention)
        if not receivers.has(mention.statement) { pending.push(mention.statement) }
        receivers.add(mention.statement)
      } else if not call.assigned.has(variable) and not is_set_before(name, mention) {
        fail at(mention, :not_set_yet, subject)
      } else {
        check_timing(name, mention, is_prompt: mention.use.timing is :now)
      }
    }
  }

  receivers.keys()
}

pub fn function_name(function: Statement) -> Text {
  binding = function.bindings.last() else panic("a def sets its name")
  binding.name
}

fn editable_call(mention: Mention) -> read Call {
  use = mention.use
  if use.access is not :calls { fail at(mention, :not_just_called, use.name) }
  call = use.call else fail at(mention, :not_just_called, use.name)
  if call.arguments is none { fail at(mention, :in_f_string, use.name) }
  call
}

// Checks that a statement that stays can take the variable as a parameter, and use it at `mention`.
fn Placed.check_receiver(self, name: Name, mention: Mention) {
  owner = mention.use.owner
  match @statements[mention.statement].shape {
    :plain(_) => if mention.use.in_class_body { fail at(mention, :in_class, owner) }
    :in_class => fail at(mention, :in_class, owner)
    :decorated => fail at(mention, :decorated, owner)
    :any_keywords => fail at(mention, :any_keywords, owner)
    :other => fail at(mention, :not_a_function, owner)
  }

  check_timing(name, mention, is_prompt: mention.use.timing is :in_call)
}

// A parameter keeps the value that it was given, so code that runs later would miss a change.
fn check_timing(name: Name, mention: Mention, is_prompt: Bool) {
  is_set_once = name.setters is [setter] and not setter.binding.is_repeated
  if not is_prompt and not is_set_once { fail at(mention, :read_later, mention.use.owner) }
}

fn is_set_before(name: Name, mention: Mention) -> Bool {
  name.setters.any(setter => setter.statement < mention.statement and setter.binding.is_certain)
}
