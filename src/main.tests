// These tests run the real main on a simulated machine.
import server/scenarios { CommandResult, run_command }
import ./commands { expect_refused, printed, refused, warning, with_files }
import ./drawn
import ./samples { coast_and_hills, five_regions, three_regions, two_districts, valley, with_metro }

test "a district that's named twice isn't pooled with itself" with scenarios {
  with_files([], () => {
    expect run_command("chance - -d South -d south", input: two_districts) == printed("""
      South: 2 people, 1 possible group of 2

      Can all talk                    Chance  Groups  Exactly
      directly                     100.0000%       1  1/1
      only through an interpreter    0.0000%       0  0/1
      either way                   100.0000%       1  1/1
      """)
  })
}

test "a question with no answer is refused" with scenarios {
  with_files([("census.csv", two_districts)], () => {
    expect run_command("chance census.csv -g 6") == refused(1, "can't choose 6 from 5 people")
    expect run_command("chance census.csv -d West")
      == refused(1, "there's no district called \"West\"")
    expect run_command("chance -", input: two_districts + "\nSouth,Italian,-4")
      == refused(1, "line 5: \"-4\" isn't a number of people, written in digits alone")
  })
}

test "a wrong option or a missing file exits with 2" with scenarios {
  with_files([("census.csv", two_districts)], () => {
    expect run_command("chance census.csv -g 1")
      == refused(2, "--group must be 2 to 100 (see --help)")
    expect run_command("chance absent.csv") == refused(2, "\"absent.csv\": no such file or folder")
  })
}

// What an answer with --overlap has to come with.
fn warnings(sample: drawn.Drawn) -> Text {
  sample.missing_districts()
    .map(((line, district, region)) => warning(line, district, region))
    .join("")
}

// Runs a command on a drawn census, and returns the cells that it prints, or none if it's refused.
fn run_drawn(command: Str, sample: drawn.Drawn) -> drawn.Table? {
  result = run_command("{command} - {sample.options()}", input: sample.csv)
  if result.exit_code == 0 {
    expect result.stderr == if sample.overlap { warnings(sample) } else { "" }
    return drawn.cells(result.stdout)
  }

  expect result.exit_code == 1 and result.stdout == ""
  reason = if not command.starts_with("between") {
    "can't choose"
  } else if sample.lists_anybody_twice() {
    "between needs regions with no people in common"
  } else {
    "between needs two"
  }

  expect result.stderr.starts_with("shared-language: {reason}") and result.stderr.count("\n") == 1
  none
}

test "each command prints what the model does for a drawn census" (seed: u32) with scenarios {
  set_time_limit(120s)
  sample = drawn.draw(seed)
  with_files([], () => {
    expect run_drawn("reach", sample) == sample.reach()
    for size in 2..=4 {
      expect run_drawn("chance -g {size}", sample) == sample.chance(size)
      expect run_drawn("compare -g {size}", sample) == sample.compare(size)
    }
  })
}

test "between prints what the model does for a drawn census" (seed: u32) with scenarios {
  set_time_limit(120s)
  sample = drawn.draw(seed)
  with_files([], () => {
    for size in 2..=4 {
      expect run_drawn("between -g {size}", sample) == sample.between(size)
    }
  })
}

test "each command prints what the model does for drawn regions" (seed: u32, by_region: Bool)
    with scenarios {
  set_time_limit(120s)
  expect_as_drawn(drawn.draw_with_regions(seed, by_region), by_region)
}

test "each command prints what the model does for regions that overlap" (seed: u32, by_region: Bool)
    with scenarios {
  set_time_limit(120s)
  expect_as_drawn(drawn.draw_with_overlap(seed, by_region), by_region)
}

fn expect_as_drawn(sample: drawn.Drawn, by_region: Bool) {
  with_files([("regions.csv", sample.regions_csv())], () => {
    for size in 2..=3 {
      expect run_drawn("compare -g {size}", sample) == sample.compare(size)
      expect run_drawn("between -g {size}", sample) == sample.between(size)
    }

    if not by_region {
      expect run_drawn("chance -g 3", sample) == sample.chance(3)
      expect run_drawn("reach", sample) == sample.reach()
    }
  })
}

test "--overlap changes no answer for a file that's accepted without it" (
  seed: u32,
  by_region: Bool,
) with scenarios {
  set_time_limit(120s)
  sample = drawn.draw_with_regions(seed, by_region)
  with_files([("regions.csv", sample.regions_csv())], () => {
    for command in ["chance -g 3", "compare -g 3", "between -g 3", "reach"] {
      line = "{command} - {sample.options()}"
      var expected = run_command(line, input: sample.csv)
      if expected.exit_code == 0 { expected.stderr += warnings(sample) }
      expect run_command("{line} --overlap", input: sample.csv) == expected
    }
  })
}

test "a district that's selected by its region and by name is pooled once" with scenarios {
  (files, input) = each(
    ("c.csv --regions r.csv", ""),
    ("- --regions r.csv", coast_and_hills),
    ("c.csv --regions -", three_regions),
  )
  with_files([("c.csv", coast_and_hills), ("r.csv", three_regions)], () => {
    expect run_command("chance {files} -r Hills -d Ridge -d Port", input: input) == printed("""
      3 districts combined: 9 people, 36 possible groups of 2

      Can all talk                   Chance  Groups  Exactly
      directly                     44.4444%      16  4/9
      only through an interpreter   0.0000%       0  0/1
      either way                   44.4444%      16  4/9
      """)
  })
}

test "-r is just like naming each of the region's districts" with scenarios {
  command = each("chance", "compare", "between", "reach")
  (by_region, by_name) = each(
    ("", ""),
    ("-r port", "-d Port -d Cape"),
    ("--region Sea -r Hills -r SEA", "-d Ridge -d Moor -d Isle"),
    ("-r Sea -d Port", "-d Port -d Isle"),
  )
  with_files([("c.csv", coast_and_hills), ("r.csv", three_regions)], () => {
    result = run_command("{command} c.csv --regions r.csv {by_region}")
    expect result.exit_code == 0 and result == run_command("{command} c.csv {by_name}")
  })
}

test "a census with a region column is its own regions file" with scenarios {
  both = """
    district,languages,people,region
    North,French,2,Upper
    South,German,2,Lower
    North,French+German,1,Upper
    """
  with_files([("both.csv", both)], () => {
    result = run_command("reach both.csv --regions both.csv -r Upper")
    expect result.exit_code == 0 and result == run_command("reach both.csv -d North")
  })
}

test "a mistake in the regions is refused, whatever is selected" with scenarios {
  command = each("chance", "compare", "between", "reach")
  options = each("", "-r Hills", "-d Port")
  with_files([("c.csv", coast_and_hills)], () => {
    line = "{command} c.csv --regions - {options}"
    expect run_command(line, input: three_regions.replace("6,Sea,Isle\n", ""))
      == refused(1, "the regions file gives no region for the district \"Isle\"")
    expect run_command(line, input: three_regions + "\n8,Sea,cape") == refused(
      1,
      "regions file, line 9: \"cape\" can't be in both \"Port\" and \"Sea\" without --overlap",
    )
    expect run_command("{line} -r Far", input: three_regions)
      == refused(1, "there's no region called \"Far\" among the census's districts")
  })
}

test "regions that are missing or can't be read exit with 2" with scenarios {
  with_files([("c.csv", coast_and_hills)], () => {
    expect run_command("chance c.csv -r Hills")
      == refused(2, "-r (--region) needs --regions (see --help)")
    expect run_command("chance - --regions -", input: coast_and_hills)
      == refused(2, "the census and --regions can't both be - (see --help)")
    expect run_command("chance c.csv --regions absent.csv")
      == refused(2, "\"absent.csv\": no such file or folder")
  })
}

test "compare --by-region pools each region's people" with scenarios {
  with_files([("c.csv", coast_and_hills), ("r.csv", three_regions)], () => {
    expect run_command("compare c.csv --regions r.csv --by-region -g 3") == printed("""
      Chance that 3 residents can all talk directly or through an interpreter

      Region              People  Directly  Either way
      Hills                    6  50.0000%    50.0000%
      Port                     5  10.0000%    10.0000%
      Sea                      1       n/a         n/a
      3 regions combined      12  17.7273%    25.9091%
      """)
    expect run_command("compare c.csv --regions r.csv --by-region -r sea -r Sea") == printed("""
      Chance that 2 residents can all talk directly or through an interpreter

      Region  People  Directly  Either way
      Sea          1       n/a         n/a
      """)
  })
}

test "a region has the place and spelling of its first row, even one for an absent district"
    with scenarios {
  input = "district,region\nNowhere,LOWER\nNorth,Upper\nSouth,Lower\n"
  with_files([("census.csv", two_districts)], () => {
    expect run_command("compare census.csv --regions - --by-region --direct", input: input)
      == printed("""
        Chance that 2 residents can all talk directly

        Region              People   Directly
        LOWER                    2  100.0000%
        Upper                    3  100.0000%
        2 regions combined       5   60.0000%
        """)
  })
}

test "--by-region needs a regions file, and whole regions" with scenarios {
  command = each("compare", "between")
  reason = "--by-region can't be used with -d (--district), which may pick just part of a region"
  with_files([("c.csv", coast_and_hills), ("r.csv", three_regions)], () => {
    expect run_command("{command} c.csv --by-region")
      == refused(2, "--by-region needs --regions (see --help)")
    expect run_command("{command} c.csv --regions r.csv --by-region -d Cape")
      == refused(2, "{reason} (see --help)")
  })
}

test "a command that lists no districts doesn't take --by-region" with scenarios {
  command = each("chance", "reach")
  with_files([("c.csv", coast_and_hills), ("r.csv", three_regions)], () => {
    expect run_command("{command} c.csv --regions r.csv --by-region")
      == refused(2, "unknown option --by-region (see --help)")
  })
}

test "between --by-region names the regions in their file's order" with scenarios {
  with_files([("c.csv", coast_and_hills), ("r.csv", three_regions)], () => {
    expect run_command("between c.csv --regions r.csv --by-region -r hills -r Port --direct")
      == printed("""
        Chance that 2 residents can all talk directly

        Chosen from           Groups  Directly
        Port and Hills            30  43.3333%
        More than one region      30  43.3333%
        Just one region           25  56.0000%
        2 regions combined        55  49.0909%
        """)
  })
}

test "with --overlap, a region has every district that a row puts in it" with scenarios {
  files: [(Str, [u8])] = [
    ("c.csv", coast_and_hills),
    ("valley.csv", valley),
    ("metro.csv", with_metro),
  ]
  with_files(files, () => {
    expect run_command("chance valley.csv --regions metro.csv --overlap -r metro -g 3")
      == printed("""
        2 districts combined: 16,000 people, 682,538,672,000 possible groups of 3

        Can all talk                   Chance           Groups  Exactly
        directly                     34.9085%  238,264,232,000  29783029/85317334
        only through an interpreter  15.5359%  106,038,550,000  53019275/341269336
        either way                   50.4444%  344,302,782,000  172151391/341269336
        """)
    expect run_command("reach c.csv --regions - --overlap -r Health", input: five_regions)
      == CommandResult {
        ..printed("""
          3 districts combined: 9 people

          Languages  Reached      Share  Best set
                  1        6   66.6667%  German
                  2        9  100.0000%  French + German
          """),
        stderr: warning(12, "Nowhere", "Health"),
      }
  })
}

test "-r is just like naming each district, where regions overlap too" with scenarios {
  command = each("chance", "compare", "between", "reach")
  (by_region, by_name) = each(
    ("", ""),
    ("-r Metro", "-d Lakeside -d Hillside"),
    ("-r Lowlands", "-d Lakeside -d Southgate"),
    ("-r Metro -r Uplands -d Lakeside", "-d Lakeside -d Hillside"),
  )
  with_files([("valley.csv", valley), ("metro.csv", with_metro)], () => {
    result = run_command("{command} valley.csv --regions metro.csv --overlap {by_region}")
    expect result.exit_code == 0 and result == run_command("{command} valley.csv {by_name}")
  })
}

test "--by-region lists just the regions named, and not others that their districts are in"
    with scenarios {
  files: [(Str, [u8])] = [
    ("c.csv", coast_and_hills),
    ("five.csv", five_regions),
    ("valley.csv", valley),
    ("metro.csv", with_metro),
  ]
  with_files(files, () => {
    expect run_command("compare valley.csv --regions metro.csv --overlap --by-region -r Metro")
      == printed("""
        Chance that 2 residents can all talk directly or through an interpreter

        Region  People  Directly  Either way
        Metro   16,000  60.8686%    60.8686%
        """)
    expect run_command(
      "compare c.csv --regions five.csv --overlap --by-region -r hills -r FERRY -g 3"
    )
      == printed("""
        Chance that 3 residents can all talk directly or through an interpreter

        Region              People  Directly  Either way
        Hills                    6  50.0000%    50.0000%
        Ferry                    4  25.0000%    25.0000%
        2 regions combined      10  11.6667%    21.6667%
        """)
    expect run_command(
      "between valley.csv --regions metro.csv --overlap --by-region -r Uplands -r Lowlands"
    )
      == printed("""
        Chance that 2 residents can all talk directly or through an interpreter

        Chosen from                Groups  Directly  Either way
        Lowlands and Uplands   84,000,000  29.6405%    29.6405%
        More than one region   84,000,000  29.6405%    29.6405%
        Just one region       115,990,000  62.0899%    62.0899%
        2 regions combined    199,990,000  48.4604%    48.4604%
        """)
  })
}

test "compare lists regions that overlap in full, and has each person once in its last row"
    with scenarios {
  with_files([("valley.csv", valley), ("metro.csv", with_metro)], () => {
    expect run_command("compare valley.csv --regions metro.csv --overlap --by-region -g 3")
      == printed("""
        Chance that 3 residents can all talk directly or through an interpreter

        Region              People  Directly  Either way
        Uplands              6,000  94.2358%    95.5625%
        Metro               16,000  34.9085%    50.4444%
        Lowlands            14,000  32.6192%    42.1969%
        3 regions combined  20,000  22.4904%    35.2710%
        """)
  })
}

test "a region's row in compare is the same, whatever other regions its districts are in"
    with scenarios {
  others = each("", "Ridge,Sea\n", "Moor,Ferry\nRidge,Ferry\nMoor,Sea\nPort,Ferry\n")
  options = each("", "-r Hills", "-r Sea -r Hills")
  input = "district,region\n{others}Port,Sea\nCape,Sea\nIsle,Sea\nRidge,Hills\nMoor,Hills\n"
  with_files([("c.csv", coast_and_hills)], () => {
    result = run_command("compare c.csv --regions - --overlap --by-region {options}", input: input)
    expect drawn.cells(result.stdout).filter(row => row[0] == "Hills")
      == [["Hills", "6", "66.6667%", "66.6667%"]]
  })
}

test "one person in two regions isn't paired with themselves" with scenarios {
  with_files([("isle.csv", "district,languages,people\nIsle,Italian,1")], () => {
    line = "isle.csv --regions - --overlap --by-region --direct"
    input = "district,region\nIsle,Sea\nIsle,Ferry"
    expect run_command("compare {line}", input: input) == printed("""
      Chance that 2 residents can all talk directly

      Region              People  Directly
      Sea                      1       n/a
      Ferry                    1       n/a
      2 regions combined       1       n/a
      """)
    expect run_command("between {line}", input: input) == shared_district("Isle", "Sea", "Ferry")
  })
}

fn shared_district(district: Str, first: Str, second: Str) -> CommandResult {
  refused(
    1,
    "between needs regions with no people in common, but \"{district}\" is in both \"{first}\""
      + " and \"{second}\", so use -r to pick regions that don't overlap",
  )
}

test "between is refused for regions that have people in common" with scenarios {
  files: [(Str, [u8])] = [
    ("c.csv", coast_and_hills),
    ("five.csv", five_regions),
    ("valley.csv", valley),
    ("metro.csv", with_metro),
  ]
  with_files(files, () => {
    line = "between valley.csv --regions metro.csv --overlap --by-region"
    expect run_command(line) == shared_district("Lakeside", "Lowlands", "Metro")
    expect run_command("{line} -r Metro -r Uplands")
      == shared_district("Hillside", "Uplands", "Metro")

    // Port's rows have Coast first, but the file has Ferry first.
    expect run_command("between c.csv --regions five.csv --overlap --by-region")
      == shared_district("Port", "Ferry", "Coast")
  })
}

test "between accepts regions that share only districts with nobody in them" with scenarios {
  input = "district,region\nNorth,Upper\nSouth,Lower\nMoor,Upper\nMoor,Lower\nFar,Upper\nFar,Lower"
  with_files([("moor.csv", two_districts + "\nMoor,French,0")], () => {
    expect run_command("between moor.csv --regions - --overlap --by-region --direct", input: input)
      == CommandResult {
        ..printed("""
          Chance that 2 residents can all talk directly

          Chosen from           Groups   Directly
          Upper and Lower            6   33.3333%
          More than one region       6   33.3333%
          Just one region            4  100.0000%
          2 regions combined        10   60.0000%
          """),
        stderr: warning(6, "Far", "Upper") + warning(7, "Far", "Lower"),
      }
  })
}

test "the regions file's other rules hold with --overlap" with scenarios {
  command = each("chance", "compare", "between", "reach")
  input = "district,region\nLakeside,Lowlands\nHillside,Uplands\nLakeside,Metro\nHillside,Metro\n"
  with_files([("valley.csv", valley)], () => {
    line = "{command} valley.csv --regions - --overlap -r Metro"
    expect run_command(line, input: input)
      == refused(1, "the regions file gives no region for the district \"Southgate\"")
    expect run_command(line, input: input + "Southgate,Metro\nSouthgate,")
      == refused(1, "regions file, line 7: the region is blank")
    expect run_command(
      "{line} -r Far",
      input: input + "Southgate,Metro\nNowhere,Metro\nNowhere,Far",
    ) == refused(1, "there's no region called \"Far\" among the census's districts")
  })
}

test "regions that overlap need --overlap, and that needs a regions file" with scenarios {
  with_files([("valley.csv", valley), ("metro.csv", with_metro)], () => {
    expect run_command("chance valley.csv --regions metro.csv -r Metro") == refused(
      1,
      "regions file, line 5: \"Lakeside\" can't be in both \"Lowlands\" and \"Metro\" without --overlap",
    )
    for options in ["", "-r Metro", "--by-region"] {
      expect run_command("compare valley.csv --overlap {options}")
        == refused(2, "--overlap needs --regions (see --help)")
    }
  })
}

test "a typo doesn't shrink a region without a warning" with scenarios {
  with_typo = with_metro.replace("Hillside,Metro", "Hilside,Metro")
  a_and_b = "district,languages,people\nA,French,3\nB,German,2\n"
  with_files([("valley.csv", valley), ("typo.csv", with_typo), ("two.csv", a_and_b)], () => {
    expect run_command("compare valley.csv --regions typo.csv --overlap --by-region -r Metro")
      == CommandResult {
        ..printed("""
          Chance that 2 residents can all talk directly or through an interpreter

          Region  People  Directly  Either way
          Metro   10,000  82.8983%    82.8983%
          """),
        stderr: warning(6, "Hilside", "Metro"),
      }

    input = "district,region\nA,North\nB,South\nA,Metro\nBee,Metro\n"
    expect run_command("reach two.csv --regions - --overlap -r metro", input: input)
      == CommandResult {
        ..printed("""
          A: 3 people

          Languages  Reached      Share  Best set
                  1        3  100.0000%  French
          """),
        stderr: warning(5, "Bee", "Metro"),
      }
  })
}

test "each district that a region in use lacks has one warning, in the file's order"
    with scenarios {
  input = """
    district,region
    North,Upper
    South,Lower
    Moor,LOWER
    Fen,Far
    moor,Upper
    MOOR,lower
    "Fen
    End",Lower
    """
  lower = [warning(4, "Moor", "Lower"), warning(8, "Fen\\x0aEnd", "Lower")]
  upper = warning(6, "moor", "Upper")
  (options, expected) = each(
    ("--overlap --by-region", lower[0] + upper + lower[1]),
    ("--overlap -r upper -r Lower -r Upper", lower[0] + upper + lower[1]),
    ("--overlap --by-region -r Upper", upper),
    ("--overlap -r Upper -d South", upper),
    ("--overlap -d South", ""),
    ("--overlap", ""),
  )
  with_files([("census.csv", two_districts)], () => {
    result = run_command("compare census.csv --regions - {options}", input: input)
    expect result.exit_code == 0 and result.stderr == expected
  })
}

test "a run that's refused warns of nothing" with scenarios {
  with_files([("c.csv", coast_and_hills), ("five.csv", five_regions)], () => {
    line = "c.csv --regions five.csv --overlap -r Health"
    expect run_command("chance {line} -g 10") == refused(1, "can't choose 10 from 9 people")
    expect run_command("between {line} --by-region")
      == refused(1, "between needs two or more regions, and only one is selected")
  })
}
