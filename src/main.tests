// Tests of the command line, and of every command against the model. The tests of any one rule are
// with its module, even those that run a whole command.
import server/scenarios { run_command }
import ./commands { refused, warning, with_files }
import ./drawn
import ./samples { coast_and_hills, three_regions, two_districts }

// Options and exit codes

test "a question with no answer is refused" with scenarios {
  with_files([("census.csv", two_districts)], () => {
    expect run_command("chance census.csv -g 6") == refused(1, "can't choose 6 from 5 people")
    expect run_command("chance census.csv -d West")
      == refused(1, "there's no district called \"West\"")
    expect run_command("chance -", input: two_districts + "\nSouth,Italian,-4")
      == refused(1, "line 5: \"-4\" isn't a number of people, written in digits alone")
  })
}

test "a wrong option or a missing file exits with 2" with scenarios {
  with_files([("census.csv", two_districts)], () => {
    expect run_command("chance census.csv -g 1")
      == refused(2, "--group must be 2 to 100 (see --help)")
    expect run_command("chance absent.csv") == refused(2, "\"absent.csv\": no such file or folder")
  })
}

test "regions that are missing or can't be read exit with 2" with scenarios {
  with_files([("c.csv", coast_and_hills)], () => {
    expect run_command("chance c.csv -r Hills")
      == refused(2, "-r (--region) needs --regions (see --help)")
    expect run_command("chance - --regions -", input: coast_and_hills)
      == refused(2, "the census and --regions can't both be - (see --help)")
    expect run_command("chance c.csv --regions absent.csv")
      == refused(2, "\"absent.csv\": no such file or folder")
  })
}

test "--by-region needs a regions file, and whole regions" with scenarios {
  command = each("compare", "between")
  reason = "--by-region can't be used with -d (--district), which may pick just part of a region"
  with_files([("c.csv", coast_and_hills), ("r.csv", three_regions)], () => {
    expect run_command("{command} c.csv --by-region")
      == refused(2, "--by-region needs --regions (see --help)")
    expect run_command("{command} c.csv --regions r.csv --by-region -d Cape")
      == refused(2, "{reason} (see --help)")
  })
}

test "a command that lists no districts doesn't take --by-region" with scenarios {
  command = each("chance", "reach")
  with_files([("c.csv", coast_and_hills), ("r.csv", three_regions)], () => {
    expect run_command("{command} c.csv --regions r.csv --by-region")
      == refused(2, "unknown option --by-region (see --help)")
  })
}

// Drawn censuses

// What an answer with --overlap has to come with.
fn warnings(sample: drawn.Drawn) -> Text {
  sample.missing_districts()
    .map(((line, district, region)) => warning(line, district, region))
    .join("")
}

// Runs a command on a drawn census, and returns the cells that it prints, or none if it's refused.
fn run_drawn(command: Str, sample: drawn.Drawn) -> drawn.Table? {
  result = run_command("{command} - {sample.options()}", input: sample.csv)
  if result.exit_code == 0 {
    expect result.stderr == if sample.overlap { warnings(sample) } else { "" }
    return drawn.cells(result.stdout)
  }

  expect result.exit_code == 1 and result.stdout == ""
  reason = if not command.starts_with("between") {
    "can't choose"
  } else if sample.lists_anybody_twice() {
    "between needs regions with no people in common"
  } else {
    "between needs two"
  }

  expect result.stderr.starts_with("shared-language: {reason}") and result.stderr.count("\n") == 1
  none
}

fn expect_as_drawn(sample: drawn.Drawn, by_region: Bool) {
  with_files([("regions.csv", sample.regions_csv())], () => {
    for size in 2..=3 {
      expect run_drawn("compare -g {size}", sample) == sample.compare(size)
      expect run_drawn("between -g {size}", sample) == sample.between(size)
    }

    if not by_region {
      expect run_drawn("chance -g 3", sample) == sample.chance(3)
      expect run_drawn("reach", sample) == sample.reach()
    }
  })
}

test "each command prints what the model does for a drawn census" (seed: u32) with scenarios {
  set_time_limit(120s)
  sample = drawn.draw(seed)
  with_files([], () => {
    expect run_drawn("reach", sample) == sample.reach()
    for size in 2..=4 {
      expect run_drawn("chance -g {size}", sample) == sample.chance(size)
      expect run_drawn("compare -g {size}", sample) == sample.compare(size)
    }
  })
}

test "between prints what the model does for a drawn census" (seed: u32) with scenarios {
  set_time_limit(120s)
  sample = drawn.draw(seed)
  with_files([], () => {
    for size in 2..=4 {
      expect run_drawn("between -g {size}", sample) == sample.between(size)
    }
  })
}

test "each command prints what the model does for drawn regions" (seed: u32, by_region: Bool)
    with scenarios {
  set_time_limit(120s)
  expect_as_drawn(drawn.draw_with_regions(seed, by_region), by_region)
}

test "each command prints what the model does for regions that overlap" (seed: u32, by_region: Bool)
    with scenarios {
  set_time_limit(120s)
  expect_as_drawn(drawn.draw_with_overlap(seed, by_region), by_region)
}

test "--overlap changes no answer for a file that's accepted without it" (
  seed: u32,
  by_region: Bool,
) with scenarios {
  set_time_limit(120s)
  sample = drawn.draw_with_regions(seed, by_region)
  with_files([("regions.csv", sample.regions_csv())], () => {
    for command in ["chance -g 3", "compare -g 3", "between -g 3", "reach"] {
      line = "{command} - {sample.options()}"
      var expected = run_command(line, input: sample.csv)
      if expected.exit_code == 0 { expected.stderr += warnings(sample) }
      expect run_command("{line} --overlap", input: sample.csv) == expected
    }
  })
}
