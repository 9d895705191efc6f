import cli
import io
import system
import ./census
import ./missing { MissingDistrict, missing_districts }
import ./naming { mentions }
import ./place { Place, are_different, people_in }
import ./pooling
import ./population { Language }
import ./regions
import ./report { Level }
import ./talk { Question }

// Works out the exact chance that randomly chosen residents can all talk together.
// CENSUS is a CSV file, or - for standard input, with the columns district, languages and people,
// and rows such as: North,French+German,120
data Options {
  districts: List<Text>,          // a district to use, in place of all of them
  regions_file: cli.FileOrDash?,  // a CSV file with the columns district and region
  overlap: Bool,                  // let that file put a district in several regions
  regions: List<Text>,            // use each district of this region
  command: Command,
}

type Command =
  | chance(census: cli.FileOrDash, Question)  // the exact chances, with the districts pooled
  // the chances in each district, and then pooled
  | compare(census: cli.FileOrDash, Question, Listing)
  // the chances across the line between every two districts
  | between(census: cli.FileOrDash, Question, Listing)
  | reach(census: cli.FileOrDash)  // the one, two and three languages that reach the most people

Options is cli.Cli {
  districts as "-d --district NAME",
  regions_file as "--regions FILE",
  regions as "-r --region NAME",
  command as "COMMAND"
}

data Listing {
  by_region: Bool,  // list regions in place of their districts
}

fn Command.census(self) -> cli.FileOrDash {
  match self {
    :chance(file, _) | :compare(file, _, _) | :between(file, _, _) | :reach(file) => file
  }
}

fn Command.level(self) -> Level {
  match self {
    :compare(_, _, listing) | :between(_, _, listing) => if listing.by_region {
      :region
    } else {
      :district
    }
    :chance(_, _) | :reach(_) => :district
  }
}

// Says why these options can't be used together, if they can't.
fn Options.conflict(self) -> LogLine? {
  if @overlap and @regions_file is none { return "--overlap needs --regions" }

  is_by_region = @command.level() == :region
  if is_by_region and not @districts.is_empty() {
    return "--by-region can't be used with -d (--district), which may pick just part of a region"
  }

  file = @regions_file else {
    if is_by_region { return "--by-region needs --regions" }
    return if @regions.is_empty() { none } else { "-r (--region) needs --regions" }
  }

  if file.path() is none and @command.census().path() is none {
    return "the census and --regions can't both be -"
  }

  none
}

fn read_file(file: cli.FileOrDash) -> List<u8> { io.reader_or_stdin(file.path()).read_all() }

// The districts that the options select, and with --by-region, the regions to list in their place.
// `missing` has the districts to warn of.
data Selection {
  districts: List<Place>,
  regions: List<Place> = [],
  missing: List<MissingDistrict> = [],
}

fn select(whole: census.Census, options: Options) -> Selection {
  claim if succeeds {
    are_different(result.districts) and are_different(result.regions)
  }

  // The regions that `between` lists have each of the selected people just once.
  claim if succeeds
      and options.command is :between(_, _, listing)
      and listing.by_region
      and options.conflict() is none {
    every languages: List<Language> {
      people_in(result.regions, languages) == people_in(result.districts, languages)
    }
  }

  file = options.regions_file else return Selection { districts: whole.select(options.districts) }
  known = regions.parse(read_file(file), whole.districts, options.overlap)
  names = options.districts + known.district_names(options.regions, whole.districts)
  districts = whole.select(names)
  if options.command.level() == :district {
    return Selection { districts, missing: to_warn_of(known, options.regions, whole, options) }
  }

  wanted = if options.regions.is_empty() { known.names } else { options.regions }

  // Someone in two regions would be paired with themselves across the line between them.
  if options.command is :between(_, _, _) { pooling.check_apart(known, wanted, whole.districts) }

  // Without -d, the districts selected are just those of the regions listed.
  prove if options.districts.is_empty() { names.is_empty() == options.regions.is_empty() }
  prove if options.districts.is_empty() {
    districts == whole.districts.filter(district => known.covers(district.name, wanted))
  } by {
    filter_same(
      whole.districts,
      district => names.is_empty() or mentions(names, district.name),
      district => known.covers(district.name, wanted),
    )
  }

  listed = pooling.pool(known, wanted, whole.districts)
  missing = to_warn_of(known, listed.map(region => region.name), whole, options)
  Selection { districts, regions: listed, missing }
}

// A mistyped district is refused without --overlap, since the real one is then in no region.
fn to_warn_of(
  known: regions.Regions,
  used: [Text],
  whole: census.Census,
  options: Options,
) -> List<MissingDistrict> {
  if options.overlap { missing_districts(known, used, whole.districts) } else { [] }
}

fn run(options: Options) -> Text {
  whole = census.parse(read_file(options.command.census()))
  selected = select(whole, options)
  level = options.command.level()
  places = if level == :region { selected.regions } else { selected.districts }
  output = match options.command {
    :chance(_, question) => report.chances(selected.districts, question)
    :compare(_, question, _) => report.comparison(places, selected.districts, question, level)
    :between(_, question, _) => report.crossings(places, question, level)
    :reach(_) => report.best_languages(selected.districts, whole.languages)
  }

  // Nothing can refuse the run now, and a reader that stops early can't cut these off.
  for missing in selected.missing {
    Log.line("shared-language: warning: {system.unquoted_line("{missing}")}")
  }

  output
}

fn report_error(exit_code: u8, message: Str) -> u8 {
  io.report(exit_code, "shared-language: {system.unquoted_line(message)}")
}

// This is public for the tests in other modules that run whole commands.
pub fn main() -> u8 {
  options = cli.read<Options>("shared-language") catch e { return cli.report(e) }
  if options.conflict() is some(reason) {
    return cli.report(cli.invalid("shared-language", reason))
  }

  output = run(options) catch e {
    return report_error(if e is io.Error(_) { 2 } else { 1 }, "{e}")
  }

  io.with_stdout(add => add(output)) catch e { return report_error(3, "output was lost: {e}") }
  0
}
