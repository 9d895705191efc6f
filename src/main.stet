import cli
import io
import system
import ./census { District }
import ./regions
import ./report
import ./talk { Question }

// Works out the exact chance that randomly chosen residents can all talk together.
// CENSUS is a CSV file, or - for standard input, with the columns district, languages and people,
// and rows such as: North,French+German,120
data Options {
  districts: List<Text>,          // a district to use, in place of all of them
  regions_file: cli.FileOrDash?,  // a CSV file, or -, with the columns district and region
  regions: List<Text>,            // use each district of this region
  command: Command,
}

type Command =
  | chance(census: cli.FileOrDash, Question)  // the exact chances, with the districts pooled
  | compare(census: cli.FileOrDash, Question)  // the chances in each district, and then pooled
  | reach(census: cli.FileOrDash)  // the one, two and three languages that reach the most people

Options is cli.Cli {
  districts as "-d --district NAME",
  regions_file as "--regions FILE",
  regions as "-r --region NAME",
  command as "COMMAND"
}

fn Command.census(self) -> cli.FileOrDash {
  match self {
    :chance(file, _) | :compare(file, _) | :reach(file) => file
  }
}

// Says why these options can't be used together, if they can't.
fn Options.conflict(self) -> LogLine? {
  file = @regions_file else {
    return if @regions.is_empty() { none } else { "-r (--region) needs --regions" }
  }

  if file.path() is none and @command.census().path() is none {
    return "the census and --regions can't both be -"
  }

  none
}

fn read_file(file: cli.FileOrDash) -> List<u8> { io.reader_or_stdin(file.path()).read_all() }

// Returns the districts that the options select.
fn select(whole: census.Census, options: Options) -> List<District> {
  file = options.regions_file else return whole.select(options.districts)
  known = regions.parse(read_file(file), whole.districts)
  whole.select(options.districts + known.district_names(options.regions, whole.districts))
}

fn run(options: Options) -> Text {
  whole = census.parse(read_file(options.command.census()))
  selected = select(whole, options)
  match options.command {
    :chance(_, question) => report.chances(census.combined(selected), question)
    :compare(_, question) => report.comparison(selected, question)
    :reach(_) => report.best_languages(census.combined(selected), whole.languages)
  }
}

fn report_error(exit_code: u8, message: Str) -> u8 {
  io.report(exit_code, "shared-language: {system.unquoted_line(message)}")
}

fn main() -> u8 {
  options = cli.read<Options>("shared-language") catch e { return cli.report(e) }
  if options.conflict() is some(reason) {
    return cli.report(cli.invalid("shared-language", reason))
  }

  output = run(options) catch e {
    return report_error(if e is io.Error(_) { 2 } else { 1 }, "{e}")
  }

  io.with_stdout(add => add(output)) catch e { return report_error(3, "output was lost: {e}") }
  0
}
