import cli
import io
import system
import ./census { Census }
import ./missing { missing_districts }
import ./place { people_in }
import ./population { Language }
import ./regions { Regions }
import ./report
import ./selection { Selection }
import ./talk { Question }

// Works out the exact chance that randomly chosen residents can all talk together.
// CENSUS is a CSV file, or - for standard input, with the columns district, languages and people,
// and rows such as: North,French+German,120
data Options {
  districts: List<Text>,          // a district to use, in place of all of them
  regions_file: cli.FileOrDash?,  // a CSV file with the columns district and region
  overlap: Bool,                  // let that file put a district in several regions
  regions: List<Text>,            // use each district of this region
  command: Command,
}

type Command =
  | chance(census: cli.FileOrDash, Question)  // the exact chances, with the districts pooled
  // the chances in each district, and then pooled
  | compare(census: cli.FileOrDash, Question, Listing)
  // the chances across the line between every two districts
  | between(census: cli.FileOrDash, Question, Listing)
  | reach(census: cli.FileOrDash)  // the one, two and three languages that reach the most people

Options is cli.Cli {
  districts as "-d --district NAME",
  regions_file as "--regions FILE",
  regions as "-r --region NAME",
  command as "COMMAND"
}

data Listing {
  by_region: Bool,  // list regions in place of their districts
}

fn Command.census(self) -> cli.FileOrDash {
  match self {
    :chance(file, _) | :compare(file, _, _) | :between(file, _, _) | :reach(file) => file
  }
}

fn Command.is_by_region(self) -> Bool {
  match self {
    :compare(_, _, listing) | :between(_, _, listing) => listing.by_region
    :chance(_, _) | :reach(_) => false
  }
}

// Says why these options can't be used together, if they can't.
fn Options.conflict(self) -> LogLine? {
  if @overlap and @regions_file is none { return "--overlap needs --regions" }

  is_by_region = @command.is_by_region()
  if is_by_region and not @districts.is_empty() {
    return "--by-region can't be used with -d (--district), which may pick just part of a region"
  }

  file = @regions_file else {
    if is_by_region { return "--by-region needs --regions" }
    return if @regions.is_empty() { none } else { "-r (--region) needs --regions" }
  }

  if file.path() is none and @command.census().path() is none {
    return "the census and --regions can't both be -"
  }

  none
}

fn read_file(file: cli.FileOrDash) -> List<u8> { io.reader_or_stdin(file.path()).read_all() }

fn read_regions(whole: Census, options: Options) -> Regions? {
  file = try options.regions_file
  regions.parse(read_file(file), whole.districts, options.overlap)
}

fn select(whole: Census, regions_given: Regions?, options: Options) -> Selection {
  proved require if regions_given is some(known) { known.covers_all(whole.districts) }

  // The places that `between` lists have each of the selected people just once.
  claim if succeeds and options.command is :between(_, _, _) {
    every languages: List<Language> {
      people_in(result.places(), languages) == people_in(result.districts, languages)
    }
  }

  known = regions_given else return selection.by_district(whole, options.districts)
  if options.command.is_by_region() {
    // Someone in two regions would be paired with themselves across the line between them.
    must_be_apart = options.command is :between(_, _, _)
    return selection.by_region(whole, known, options.regions, must_be_apart)
  }

  in_regions = selection.district_names(known, options.regions, whole.districts)
  selection.by_district(whole, options.districts + in_regions)
}

// Warns of each district that the census lacks, in a region that's listed or else that -r names.
fn warn_of_missing(whole: Census, known: Regions, selected: Selection, options: Options) {
  used = selected.regions?.map(region => region.name) else options.regions
  for district in missing_districts(known, used, whole.districts) {
    Log.line("shared-language: warning: {system.unquoted_line("{district}")}")
  }
}

fn run(options: Options) -> Text {
  whole = census.parse(read_file(options.command.census()))
  regions_given = read_regions(whole, options)
  selected = select(whole, regions_given, options)
  output = match options.command {
    :chance(_, question) => report.chances(selected, question)
    :compare(_, question, _) => report.comparison(selected, question)
    :between(_, question, _) => report.crossings(selected, question)
    :reach(_) => report.best_languages(selected, whole.languages)
  }

  // Nothing can refuse the run now, and a reader that stops early can't cut the warnings off.
  // Without --overlap, a mistyped district is refused, since the real one is then in no region.
  if options.overlap and regions_given is some(known) {
    warn_of_missing(whole, known, selected, options)
  }

  output
}

fn report_error(exit_code: u8, message: Str) -> u8 {
  io.report(exit_code, "shared-language: {system.unquoted_line(message)}")
}

// This is public for the tests in other modules that run whole commands.
pub fn main() -> u8 {
  options = cli.read<Options>("shared-language") catch e { return cli.report(e) }
  if options.conflict() is some(reason) {
    return cli.report(cli.invalid("shared-language", reason))
  }

  output = run(options) catch e {
    return report_error(if e is io.Error(_) { 2 } else { 1 }, "{e}")
  }

  io.with_stdout(add => add(output)) catch e { return report_error(3, "output was lost: {e}") }
  0
}
