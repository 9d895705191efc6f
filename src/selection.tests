import server/scenarios { CommandResult, run_command }
import ./commands { printed, warning, with_files }
import ./samples { coast_and_hills, five_regions, three_regions, two_districts, valley, with_metro }

// The districts that -d and -r pick

test "a district that's named twice isn't pooled with itself" with scenarios {
  with_files([], () => {
    expect run_command("chance - -d South -d south", input: two_districts) == printed("""
      South: 2 people, 1 possible group of 2

      Can all talk                    Chance  Groups  Exactly
      directly                     100.0000%       1  1/1
      only through an interpreter    0.0000%       0  0/1
      either way                   100.0000%       1  1/1
      """)
  })
}

test "a district that's named twice has each of its rows in an export once" with scenarios {
  input = "\u{feff}People,Age,Languages,District\r\n"
    + "2,0-14,French,North\r\n"
    + "1,0-14,French;German,North\r\n"
    + "1,15+,german + FRENCH,NORTH\r\n"
    + "1,15+,German,North\r\n"
    + "1,0-14,,North\r\n"
    + "9,15+,Italian,South\r\n"
  with_files([], () => {
    expect run_command("chance - -g 3 --direct -d north -d North", input: input) == printed("""
      North: 6 people, 20 possible groups of 3

      Can all talk    Chance  Groups  Exactly
      directly      25.0000%       5  1/4
      """)
  })
}

test "a district that's selected by its region and by name is pooled once" with scenarios {
  (files, input) = each(
    ("c.csv --regions r.csv", ""),
    ("- --regions r.csv", coast_and_hills),
    ("c.csv --regions -", three_regions),
  )
  with_files([("c.csv", coast_and_hills), ("r.csv", three_regions)], () => {
    expect run_command("chance {files} -r Hills -d Ridge -d Port", input: input) == printed("""
      3 districts combined: 9 people, 36 possible groups of 2

      Can all talk                   Chance  Groups  Exactly
      directly                     44.4444%      16  4/9
      only through an interpreter   0.0000%       0  0/1
      either way                   44.4444%      16  4/9
      """)
  })
}

test "-r is just like naming each of the region's districts" with scenarios {
  command = each("chance", "compare", "between", "reach")
  (by_region, by_name) = each(
    ("", ""),
    ("-r port", "-d Port -d Cape"),
    ("--region Sea -r Hills -r SEA", "-d Ridge -d Moor -d Isle"),
    ("-r Sea -d Port", "-d Port -d Isle"),
  )
  with_files([("c.csv", coast_and_hills), ("r.csv", three_regions)], () => {
    result = run_command("{command} c.csv --regions r.csv {by_region}")
    expect result.exit_code == 0 and result == run_command("{command} c.csv {by_name}")
  })
}

test "-r is just like naming each district, where regions overlap too" with scenarios {
  command = each("chance", "compare", "between", "reach")
  (by_region, by_name) = each(
    ("", ""),
    ("-r Metro", "-d Lakeside -d Hillside"),
    ("-r Lowlands", "-d Lakeside -d Southgate"),
    ("-r Metro -r Uplands -d Lakeside", "-d Lakeside -d Hillside"),
  )
  with_files([("valley.csv", valley), ("metro.csv", with_metro)], () => {
    result = run_command("{command} valley.csv --regions metro.csv --overlap {by_region}")
    expect result.exit_code == 0 and result == run_command("{command} valley.csv {by_name}")
  })
}

test "with --overlap, a region has every district that a row puts in it" with scenarios {
  files: [(Str, [u8])] = [
    ("c.csv", coast_and_hills),
    ("valley.csv", valley),
    ("metro.csv", with_metro),
  ]
  with_files(files, () => {
    expect run_command("chance valley.csv --regions metro.csv --overlap -r metro -g 3")
      == printed("""
        2 districts combined: 16,000 people, 682,538,672,000 possible groups of 3

        Can all talk                   Chance           Groups  Exactly
        directly                     34.9085%  238,264,232,000  29783029/85317334
        only through an interpreter  15.5359%  106,038,550,000  53019275/341269336
        either way                   50.4444%  344,302,782,000  172151391/341269336
        """)
    expect run_command("reach c.csv --regions - --overlap -r Health", input: five_regions)
      == CommandResult {
        ..printed("""
          3 districts combined: 9 people

          Languages  Reached      Share  Best set
                  1        6   66.6667%  German
                  2        9  100.0000%  French + German
          """),
        stderr: warning(12, "Nowhere", "Health"),
      }
  })
}

test "a region with none of the census's districts is unknown, and so is a district's name" {
  in_census = regions.districts(["Port"])
  known = regions.parse("district,region\nNowhere,Far\nPort,Coast\n", in_census, may_overlap: false)
  name = each("Far", "Port", "")
  expect district_names(known, ["Coast", name], in_census) fails UnknownRegion { .. }
}

// The regions that --by-region lists

test "--by-region lists just the regions named, and not others that their districts are in"
    with scenarios {
  files: [(Str, [u8])] = [
    ("c.csv", coast_and_hills),
    ("five.csv", five_regions),
    ("valley.csv", valley),
    ("metro.csv", with_metro),
  ]
  with_files(files, () => {
    expect run_command("compare valley.csv --regions metro.csv --overlap --by-region -r Metro")
      == printed("""
        Chance that 2 residents can all talk directly or through an interpreter

        Region  People  Directly  Either way
        Metro   16,000  60.8686%    60.8686%
        """)
    expect run_command(
      "compare c.csv --regions five.csv --overlap --by-region -r hills -r FERRY -g 3"
    )
      == printed("""
        Chance that 3 residents can all talk directly or through an interpreter

        Region              People  Directly  Either way
        Hills                    6  50.0000%    50.0000%
        Ferry                    4  25.0000%    25.0000%
        2 regions combined      10  11.6667%    21.6667%
        """)
    expect run_command(
      "between valley.csv --regions metro.csv --overlap --by-region -r Uplands -r Lowlands"
    )
      == printed("""
        Chance that 2 residents can all talk directly or through an interpreter

        Chosen from                Groups  Directly  Either way
        Lowlands and Uplands   84,000,000  29.6405%    29.6405%
        More than one region   84,000,000  29.6405%    29.6405%
        Just one region       115,990,000  62.0899%    62.0899%
        2 regions combined    199,990,000  48.4604%    48.4604%
        """)
  })
}

test "between --by-region names the regions in their file's order" with scenarios {
  with_files([("c.csv", coast_and_hills), ("r.csv", three_regions)], () => {
    expect run_command("between c.csv --regions r.csv --by-region -r hills -r Port --direct")
      == printed("""
        Chance that 2 residents can all talk directly

        Chosen from           Groups  Directly
        Port and Hills            30  43.3333%
        More than one region      30  43.3333%
        Just one region           25  56.0000%
        2 regions combined        55  49.0909%
        """)
  })
}

test "a region has the place and spelling of its first row, even one for an absent district"
    with scenarios {
  input = "district,region\nNowhere,LOWER\nNorth,Upper\nSouth,Lower\n"
  with_files([("census.csv", two_districts)], () => {
    expect run_command("compare census.csv --regions - --by-region --direct", input: input)
      == printed("""
        Chance that 2 residents can all talk directly

        Region              People   Directly
        LOWER                    2  100.0000%
        Upper                    3  100.0000%
        2 regions combined       5   60.0000%
        """)
  })
}
