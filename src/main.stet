// organize [--force] [--keep NAME]... [--tests FILE] SCRIPT OUTPUT
//
// Exits with 1 if the script can't be organized, and with 2 for trouble with an option or a file.
import cli
import io
import printf
import unix { FileInfo }
import ./explain
import ./keeping
import ./needs
import ./parameters
import ./plan
import ./python { Python, Script }
import ./rewrite
import ./starter

// Reorganizes a top-to-bottom Python script so that it can be imported safely.
data Options {
  script: cli.File,
  output: cli.File,
  force: Bool,       // replace OUTPUT if it exists
  keep: List<Text>,  // leave the constant NAME at the top level
  tests: cli.File?,  // also write starter tests to FILE, which must be new
}

Options is cli.Cli {
  script as "SCRIPT",
  output as "OUTPUT",
  force as "-f --force",
  keep as "--keep NAME",
  tests as "--tests FILE"
}

// `main` names the function that was added, if one was.
data Organized { file: List<u8>, explanation: Text, main: Text? = none }
data Failure { exit_code: u8, message: Text }

// Every file is reached through `run`, with the options that the user gave, so its claims hold for
// the whole program.
claim never uses files except [run]

claim before run(options) {
  any cli.read<Options>(_, _, _, _, _) returned given { identical(given, options) }
}

fn organize(name: Str, file: [u8], keep: [Text]) -> Organized {
  // The plan is for this script, and it's the plan that's carried out.
  claim before plan.make(script, import_name) {
    import_name == module_name(name)
      and any Python.read(given, asked) returned found {
        given == file and asked == keep and found == script
      }
  }

  claim before rewrite.organized(edited, stays, main) {
    any plan.make(script, _) returned some(chosen) {
      stays == chosen.stays
        and main == chosen.main
        and edited.statements == script.statements
        and edited.indent == script.indent
        and edited.lines == parameters.edited_lines(script, chosen)
    }
  }

  // The result is that text, once Python has compiled it, or else a script that needed no change.
  claim before Python.encode(text, _) {
    any rewrite.organized returned written { written == text }
  }

  claim if succeeds {
    (plan.make returned none and result.file == file)
      or any Python.encode returned encoded { encoded == result.file }
  }

  script = Python.read(file, keep) catch e {
    fail Failure { exit_code: 1, message: "Python can't read {name}: {describe(e)}" }
  }

  unknown = keeping.unknown(script).map(missing => "`{missing}`")
  if not unknown.is_empty() {
    fail Failure {
      exit_code: 2,
      message: "{name} has no top-level name {unknown.join(" or ")} to keep.",
    }
  }

  planned = plan.make(script, module_name(name)) catch refused {
    reasons = explain.refusal(script, refused.problems)
    fail Failure {
      exit_code: 1,
      message: "{name} needs changes first, so nothing was written.\n{reasons}",
    }
  }

  chosen = planned else return Organized { file, explanation: explain.unchanged(script) }
  edited = Script { ..script, lines: parameters.edited_lines(script, chosen) }
  text = rewrite.organized(edited, chosen.stays, chosen.main)

  // A function can't nest quite as deeply as a script can, so this may fail without a bug.
  organized = Python.encode(text, script.format) catch e {
    message = "{name} wouldn't compile once it was organized, so nothing was written: {e.message}"
    fail Failure { exit_code: 1, message }
  }

  Organized {
    file: organized,
    explanation: explain.changes(script, chosen),
    main: chosen.main?.name,
  }
}

// Returns "game" for "games/game.py".
fn module_name(path: Str) -> Text {
  file = path.split('/').last() else panic("a split has at least one part")
  file.strip_suffix(".py") else file.trim_suffix(".pyw")
}

fn describe(error: python.NotPython) -> Text {
  if error.line is some(line) { "line {line}: {error.message}" } else { error.message }
}

fn save(options: Options, file: [u8]) {
  output = options.output.path()
  if io.is_same_file(options.script.path(), output) {
    fail Failure {
      exit_code: 2,
      message: "{options.output} is the script itself. Choose another name.",
    }
  }

  if options.force { return io.save(output, file) }
  io.save_new(output, file) catch io.Error { reason: :exists, .. } {
    fail Failure {
      exit_code: 2,
      message: "{options.output} already exists. To replace it, add --force.",
    }
  }
}

// The tests come first, since a new file can be taken back and a replaced one can't. Returns what
// to say about them.
fn save_with_tests(options: Options, tests: cli.File, organized: Organized) -> Text {
  // The list is made from the file that's saved, and it's the list that's printed and tested.
  claim before needs.listing(outline) {
    any Python.outline(file, _) returned found { file == organized.file and found == outline }
  }

  claim before starter.file(listed, _) {
    any needs.listing returned found { found == listed }
  }

  claim before explain.tests(_, entries) {
    any needs.listing returned found { found.entries == entries }
  }

  outline = Python.outline(organized.file, organized.main) catch e {
    message = "Python can't read {options.script} once it's organized: {describe(e)}"
    fail Failure { exit_code: 1, message }
  }

  listing = needs.listing(outline)
  if listing.entries.is_empty() {
    create_tests(options, tests, "")  // It's refused for the same reasons as any other.
    io.remove(tests.path())
    save(options, organized.file)
  } else {
    place = place_from(tests.path(), options.output.path())
    create_tests(options, tests, starter.file(listing, place))
    save(options, organized.file) catch e {
      io.remove(tests.path())
      fail e
    }
  }

  explain.tests("{tests}", listing.entries)
}

// If it fails, it leaves no file behind.
fn create_tests(options: Options, tests: cli.File, text: Str) {
  created = io.create_new(tests.path(), replacing: none) catch io.Error { reason: :exists, .. } {
    fail Failure {
      exit_code: 2,
      message: "{tests} already exists, and a test file is never replaced. Choose another name.",
    }
  }

  // Only now that the file exists can the disk say whether two names both lead to it.
  {
    if io.is_same_file(tests.path(), options.output.path()) {
      fail Failure {
        exit_code: 2,
        message: "{tests} is the organized file too. Choose another name for the tests.",
      }
    }

    created.add(text)
    created.sync()
  } catch e {
    io.remove(tests.path())
    fail e
  }
}

// Returns the path to `output` from the folder of `tests`. Neither file has to exist.
fn place_from(tests: Path, output: Path) -> Text {
  spelled = output.display()
  name = spelled.split('/').last() else panic("a split has at least one part")
  starter.relative_path(real_folder(tests), real_folder(output), name)
}

// `io.real_path` would need leave to read the whole folder, and this only needs the file's own.
fn real_folder(file: Path) -> Text {
  folder = match FileInfo.open_parent(file, :read) {
    :ok(opened) => opened
    :failed(reason) => fail io.error(file, reason)
  }

  match FileInfo.real_path_of(folder) {
    :ok(path) => path
    :failed(reason) => fail io.error(file, reason)
  }
}

spec fn may_write(options: Options, path: Path) -> Bool {
  identical(path, options.output.path())
    and last io.is_same_file(options.script.path(), path) returned false
}

spec fn came_from_organize(file: [u8]) -> Bool {
  any organize returned organized { organized.file == file }
}

fn run(options: Options) {
  // It's the script that's organized, with the names that were given.
  claim before organize(_, file, keep) {
    keep == options.keep and any io.read(path, _) returned found {
      identical(path, options.script.path()) and found == file
    }
  }

  // Nothing is written for a script that was refused.
  claim before save(_, _) { organize returned _ }
  claim never uses files except [
    io.read,
    io.is_same_file,
    io.save,
    io.save_new,
    io.create_new,
    io.File.add,
    io.File.sync,
    io.remove,
    FileInfo.open_parent,
    FileInfo.real_path_of,
  ]

  // Only the output is saved, and only once it's been found not to be the script. `io.save`
  // replaces a file, so it takes --force. `io.save_new` never does.
  claim before io.save(path, _, _) { options.force and may_write(options, path) }
  claim before io.save_new(path, _, _) { may_write(options, path) }

  // The only other file is the tests'. `io.create_new` never replaces one, and it's the only way
  // that a file is opened. Nothing is removed but what that call made.
  claim before io.create_new(path, _) {
    organize returned _ and options.tests is some(tests) and identical(path, tests.path())
  }

  claim before io.remove(path, _) {
    any io.create_new(made, _) returned _ { identical(made, path) }
  }

  // The output is never saved over the tests.
  claim before save(_, _) {
    if options.tests is some(tests) {
      any io.is_same_file(first, second) returned false {
        identical(first, tests.path()) and identical(second, options.output.path())
      }
    }
  }

  // After a failure nothing is printed, the output hasn't been saved, and the tests are taken back.
  claim if fails { Console.print never called and not (save returned _) }
  claim if fails { not (io.create_new returned _) or io.remove called }

  // What's written is the organized script, and success means that it was written.
  claim before io.save(_, file, _) { came_from_organize(file) }
  claim before io.save_new(_, file, _) { came_from_organize(file) }
  claim if succeeds { io.save returned _ or io.save_new returned _ }

  organized = organize("{options.script}", io.read(options.script.path()), options.keep)
  var report = "Wrote {options.output}.\n{organized.explanation}"
  match options.tests {
    some(tests) => report.add(save_with_tests(options, tests, organized))
    none => save(options, organized.file)
  }

  for line in report.lines() { Console.print(printf.replace_control_chars(line)) }
}

fn main() -> u8 {
  options = cli.read<Options>("organize") catch e { return cli.report(e) }
  run(options) catch e {
    failure = match e {
      Failure(known) => known
      io.Error(trouble) => Failure { exit_code: 2, message: "{trouble.unquoted()}" }
    }

    io.print_error("organize: {failure.message}")
    return failure.exit_code
  }

  0
}
