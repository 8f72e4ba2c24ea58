// glaze [--places N] [FILE...]
//
// Prints the unity formula of the recipe in the files, or on standard input if there's none.
import cli
import io
import system
import ./doubts
import ./fraction { Places }
import ./glaze
import ./recipe_file { NamedText, RecipeFile }
import ./report

// Prints the unity formula of a glaze recipe. With no FILE, it reads standard input.
data Options {
  files: List<cli.File>,
  places: Places = 3,  // show N digits after the point
}

Options is cli.Cli { files as "FILE", places as "-p --places" }

// The ways that a run can fail. Each one holds the message for the user.
type Failure = refused(Text) | read_failed(Text) | write_failed(Text)

// Reads standard input if there's no file. `subject` is what to call it if it isn't text.
fn read_text(file: cli.File?, subject: Str) -> Text {
  bytes = io.reader_or_stdin(file?.path()).read_all() catch e { fail Failure.read_failed("{e}") }
  bytes.into_text() else fail Failure.read_failed("{subject} isn't UTF-8 text")
}

fn read_recipe(files: [cli.File]) -> RecipeFile {
  if files.size <= 1 {
    text = read_text(files.first(), "the recipe")
    return recipe_file.parse(text) catch mistake { fail Failure.refused("{mistake}") }
  }

  // All are read first, since a file that can't be read comes before a mistake in any other.
  texts = files.map(file => read_text(file, file.text()))
  named = List.filled_by(files.size, i => NamedText { name: files[i].text(), text: texts[i] })
  recipe_file.parse_all(named) catch mistake { fail Failure.refused("{mistake}") }
}

fn run(options: Options) {
  file = read_recipe(options.files)
  conversion = glaze.convert(file.catalog, file.recipe) catch refusal {
    fail Failure.refused("{refusal}")
  }

  for doubt in doubts.find(file.catalog, file.recipe) {
    Log.line("glaze: warning: {system.unquoted_line("{doubt}")}")
  }

  io.with_stdout(print => print(report.render(conversion, options.places))) catch e {
    fail Failure.write_failed("the output is incomplete: {e.text()}")
  }
}

// Prints the message on standard error, with any control characters escaped, and returns the code.
fn report_error(exit_code: u8, message: Str) -> u8 {
  io.report(exit_code, "glaze: {system.unquoted_line(message)}")
}

fn main() -> u8 {
  options = cli.read<Options>("glaze") catch e { return cli.report(e) }
  run(options) catch failure {
    return match failure {
      :refused(message) => report_error(1, message)
      :read_failed(message) => report_error(2, message)
      :write_failed(message) => report_error(3, message)
    }
  }

  0
}
