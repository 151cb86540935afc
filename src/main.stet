// organize [--force] SCRIPT OUTPUT
//
// Exits with 1 if the script can't be organized, and with 2 for trouble with an option or a file.
import cli
import io
import printf
import ./explain
import ./parameters
import ./plan
import ./python { Python, Script }
import ./rewrite

// Reorganizes a top-to-bottom Python script so that it can be imported safely.
data Options {
  script: cli.File,
  output: cli.File,
  force: Bool,  // replace OUTPUT if it exists
}

Options is cli.Cli {
  script as "SCRIPT", output as "OUTPUT", force as "-f --force"
}

data Organized { file: List<u8>, explanation: Text }
data Failure { exit_code: u8, message: Text }

// Every file is reached through `run`, with the options that the user gave, so its claims hold for
// the whole program.
claim never uses files except [run]

claim before run(options) {
  any cli.read<Options>(_, _, _, _, _) returned given { identical(given, options) }
}

fn organize(name: Str, file: [u8]) -> Organized {
  // The plan is for this script, and it's the plan that's carried out.
  claim before plan.make(script) {
    any Python.read(given) returned found { given == file and found == script }
  }

  claim before rewrite.organized(edited, stays, main) {
    any plan.make(script) returned some(chosen) {
      stays == chosen.stays
        and main == chosen.main
        and edited.statements == script.statements
        and edited.indent == script.indent
        and edited.lines == parameters.edited_lines(script, chosen)
    }
  }

  // The result is that text, once Python has compiled it, or else a script that needed no change.
  claim before Python.encode(text, _) {
    any rewrite.organized returned written { written == text }
  }

  claim if succeeds {
    (plan.make returned none and result.file == file)
      or any Python.encode returned encoded { encoded == result.file }
  }

  script = Python.read(file) catch e {
    fail Failure { exit_code: 1, message: "Python can't read {name}: {describe(e)}" }
  }

  planned = plan.make(script) catch refused {
    reasons = explain.refusal(script, refused.problems)
    fail Failure {
      exit_code: 1,
      message: "{name} needs changes first, so nothing was written.\n{reasons}",
    }
  }

  chosen = planned else return Organized { file, explanation: explain.unchanged(script) }
  edited = Script { ..script, lines: parameters.edited_lines(script, chosen) }
  text = rewrite.organized(edited, chosen.stays, chosen.main)

  // A function can't nest quite as deeply as a script can, so this may fail without a bug.
  organized = Python.encode(text, script.format) catch e {
    message = "{name} wouldn't compile once it was organized, so nothing was written: {e.message}"
    fail Failure { exit_code: 1, message }
  }

  Organized { file: organized, explanation: explain.changes(script, chosen) }
}

fn describe(error: python.NotPython) -> Text {
  if error.line is some(line) { "line {line}: {error.message}" } else { error.message }
}

fn save(options: Options, file: [u8]) {
  output = options.output.path()
  if io.is_same_file(options.script.path(), output) {
    fail Failure {
      exit_code: 2,
      message: "{options.output} is the script itself. Choose another name.",
    }
  }

  if options.force { return io.save(output, file) }
  io.save_new(output, file) catch io.Error { reason: :exists, .. } {
    fail Failure {
      exit_code: 2,
      message: "{options.output} already exists. To replace it, add --force.",
    }
  }
}

spec fn may_write(options: Options, path: Path) -> Bool {
  identical(path, options.output.path())
    and last io.is_same_file(options.script.path(), path) returned false
}

spec fn came_from_organize(file: [u8]) -> Bool {
  any organize returned organized { organized.file == file }
}

fn run(options: Options) {
  // It's the script that's organized.
  claim before organize(_, file) {
    any io.read(path, _) returned found { identical(path, options.script.path()) and found == file }
  }

  // Nothing is written for a script that was refused.
  claim before save(_, _) { organize returned _ }
  claim never uses files except [io.read, io.is_same_file, io.save, io.save_new]

  // Only the output is written, and only once it's been found not to be the script. `io.save`
  // replaces a file, so it takes --force. `io.save_new` never does.
  claim before io.save(path, _, _) { options.force and may_write(options, path) }
  claim before io.save_new(path, _, _) { may_write(options, path) }

  // What's written is the organized script, and success means that it was written.
  claim before io.save(_, file, _) { came_from_organize(file) }
  claim before io.save_new(_, file, _) { came_from_organize(file) }
  claim if succeeds { io.save returned _ or io.save_new returned _ }

  organized = organize("{options.script}", io.read(options.script.path()))
  save(options, organized.file)
  for line in "Wrote {options.output}.\n{organized.explanation}".lines() {
    Console.print(printf.replace_control_chars(line))
  }
}

fn main() -> u8 {
  options = cli.read<Options>("organize") catch e { return cli.report(e) }
  run(options) catch e {
    failure = match e {
      Failure(known) => known
      io.Error(trouble) => Failure { exit_code: 2, message: "{trouble.unquoted()}" }
    }

    io.print_error("organize: {failure.message}")
    return failure.exit_code
  }

  0
}
