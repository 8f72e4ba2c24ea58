// glaze [--places N] [--without NAME]... [--with NAME]... [FILE...]
//
// Prints the unity formula of the recipe in the files, or on standard input if there's none. With
// --without or --with, it prints the recipe reworked with other ingredients instead.
import cli
import io
import system
import ./doubts
import ./fraction { Places }
import ./glaze
import ./recipe_file { NamedText, RecipeFile }
import ./report
import ./rework { Swap }

// Prints the unity formula of a glaze recipe. With no FILE, it reads standard input.
data Options {
  files: List<cli.File>,
  places: Places = 3,     // show N digits after the point
  leave_out: List<Text>,  // rework the recipe without this ingredient of its base
  bring_in: List<Text>,   // rework the recipe, and let it use this ingredient too
}

Options is cli.Cli {
  files as "FILE", places as "-p --places", leave_out as "--without NAME", bring_in as "--with NAME"
}

// The ways that a run can fail. Each one holds the message for the user.
type Failure = refused(Text) | read_failed(Text) | write_failed(Text)

// Reads standard input if there's no file. `subject` is what to call it if it isn't text.
fn read_text(file: cli.File?, subject: Str) -> Text {
  bytes = io.reader_or_stdin(file?.path()).read_all() catch e { fail Failure.read_failed("{e}") }
  bytes.into_text() else fail Failure.read_failed("{subject} isn't UTF-8 text")
}

fn read_recipe(files: [cli.File]) -> RecipeFile {
  if files.size <= 1 {
    text = read_text(files.first(), "the recipe")
    return recipe_file.parse(text) catch mistake { fail Failure.refused("{mistake}") }
  }

  // All are read first, since a file that can't be read comes before a mistake in any other.
  texts = files.map(file => read_text(file, file.text()))
  named = List.filled_by(files.size, i => NamedText { name: files[i].text(), text: texts[i] })
  recipe_file.parse_all(named) catch mistake { fail Failure.refused("{mistake}") }
}

fn run(options: Options) {
  file = read_recipe(options.files)
  if options.leave_out.is_empty() and options.bring_in.is_empty() {
    print_tables(file, options.places)
  } else {
    swap = Swap { leave_out: options.leave_out, bring_in: options.bring_in }
    print_reworked(file, swap, options.places)
  }
}

fn print_tables(file: RecipeFile, places: Places) {
  conversion = glaze.convert(file.catalog, file.recipe) catch refusal {
    fail Failure.refused("{refusal}")
  }

  for doubt in doubts.find(file.catalog, file.recipe) { warn("{doubt}") }
  write_output(report.render(conversion, places))
}

fn print_reworked(file: RecipeFile, swap: Swap, places: Places) {
  reworked = rework.apply(file.catalog, file.recipe, swap, places) catch refusal {
    fail Failure.refused("{refusal}")
  }

  text = report.render_reworked(reworked, places) catch e { fail Failure.refused("{e}") }
  for doubt in reworked.doubts { warn("{doubt}") }
  for name in reworked.dropped { warn("\"{name}\" is no longer in the base") }
  for change in reworked.changes {
    if change.is_large() { warn("{change.oxide} changes by {change.to_fixed(places)}") }
  }

  write_output(text)
}

fn warn(message: Str) { Log.line("glaze: warning: {system.unquoted_line(message)}") }

fn write_output(text: Str) {
  io.with_stdout(print => print(text)) catch e {
    fail Failure.write_failed("the output is incomplete: {e.text()}")
  }
}

// Prints the message on standard error, with any control characters escaped, and returns the code.
fn report_error(exit_code: u8, message: Str) -> u8 {
  io.report(exit_code, "glaze: {system.unquoted_line(message)}")
}

fn main() -> u8 {
  options = cli.read<Options>("glaze") catch e { return cli.report(e) }
  run(options) catch failure {
    return match failure {
      :refused(message) => report_error(1, message)
      :read_failed(message) => report_error(2, message)
      :write_failed(message) => report_error(3, message)
    }
  }

  0
}
