import cli
import io
import system
import ./census
import ./report
import ./talk { Question }

// Works out the exact chance that randomly chosen residents can all talk together.
// CENSUS is a CSV file, or - for standard input, with the columns district, languages and people,
// and rows such as: North,French+German,120
data Options {
  districts: List<Text>,  // a district to use, in place of all of them
  command: Command,
}

type Command =
  | chance(census: cli.FileOrDash, Question)  // the exact chances, with the districts pooled
  | compare(census: cli.FileOrDash, Question)  // the chances in each district, and then pooled
  | reach(census: cli.FileOrDash)  // the one, two and three languages that reach the most people

Options is cli.Cli { districts as "-d --district NAME", command as "COMMAND" }

fn read_census(file: cli.FileOrDash) -> census.Census {
  census.parse(io.reader_or_stdin(file.path()).read_all())
}

fn run(options: Options) -> Text {
  match options.command {
    :chance(file, question) => {
      districts = read_census(file).select(options.districts)
      report.chances(census.combined(districts), question)
    }
    :compare(file, question) =>
      report.comparison(read_census(file).select(options.districts), question)
    :reach(file) => {
      whole = read_census(file)
      report.best_languages(census.combined(whole.select(options.districts)), whole.languages)
    }
  }
}

fn report_error(exit_code: u8, message: Str) -> u8 {
  io.report(exit_code, "shared-language: {system.unquoted_line(message)}")
}

fn main() -> u8 {
  options = cli.read<Options>("shared-language") catch e { return cli.report(e) }
  output = run(options) catch e {
    return report_error(if e is io.Error(_) { 2 } else { 1 }, "{e}")
  }

  io.with_stdout(add => add(output)) catch e { return report_error(3, "output was lost: {e}") }
  0
}
