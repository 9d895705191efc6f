import server/scenarios { CommandResult, run_command }
import ./commands { printed, refused, warning, with_files }
import ./drawn
import ./samples {
  coast_and_hills, five_regions, three_districts, three_regions, two_districts, valley, with_metro,
  with_nation,
}

fn shared_district(district: Str, first: Str, second: Str) -> CommandResult {
  refused(
    1,
    "between needs regions with no people in common, but \"{district}\" is in both \"{first}\""
      + " and \"{second}\", so use -r to pick regions that don't overlap",
  )
}

// A region's people

test "the regions that are wanted are pooled in the file's order, if they have a district" {
  in_census = regions.districts(["Port", "Cape"])
  text = "district,region\nNowhere,Far\nCape,South\nPort,North\n"
  known = regions.parse(text, in_census, may_overlap: false)
  expect pool(known, [], in_census).is_empty()
  expect pool(known, known.names, in_census) == regions.districts(["South", "North"])
  expect pool(known, ["north", "South", "NORTH"], in_census)
    == regions.districts(["South", "North"])
  expect pool(known, ["north"], in_census) == regions.districts(["North"])
}

test "compare --by-region pools each region's people" with scenarios {
  with_files([("c.csv", coast_and_hills), ("r.csv", three_regions)], () => {
    expect run_command("compare c.csv --regions r.csv --by-region -g 3") == printed("""
      Chance that 3 residents can all talk directly or through an interpreter

      Region              People  Directly  Either way
      Hills                    6  50.0000%    50.0000%
      Port                     5  10.0000%    10.0000%
      Sea                      1       n/a         n/a
      3 regions combined      12  17.7273%    25.9091%
      """)
    expect run_command("compare c.csv --regions r.csv --by-region -r sea -r Sea") == printed("""
      Chance that 2 residents can all talk directly or through an interpreter

      Region  People  Directly  Either way
      Sea          1       n/a         n/a
      """)
  })
}

test "compare lists regions that overlap in full, and has each person once in its last row"
    with scenarios {
  with_files([("valley.csv", valley), ("metro.csv", with_metro)], () => {
    expect run_command("compare valley.csv --regions metro.csv --overlap --by-region -g 3")
      == printed("""
        Chance that 3 residents can all talk directly or through an interpreter

        Region              People  Directly  Either way
        Uplands              6,000  94.2358%    95.5625%
        Metro               16,000  34.9085%    50.4444%
        Lowlands            14,000  32.6192%    42.1969%
        3 regions combined  20,000  22.4904%    35.2710%
        """)
  })
}

test "the last row of compare is that of a region that has everyone" with scenarios {
  with_files([("c.csv", three_districts), ("r.csv", with_nation)], () => {
    expect run_command("compare c.csv --regions r.csv --overlap --by-region -g 3") == printed("""
      Chance that 3 residents can all talk directly or through an interpreter

      Region              People  Directly  Either way
      Coast                    6  25.0000%    55.0000%
      Inland                   6  25.0000%    55.0000%
      Nation                   9  10.7143%    28.5714%
      3 regions combined       9  10.7143%    28.5714%
      """)
  })
}

test "a region's row in compare is the same, whatever other regions its districts are in"
    with scenarios {
  others = each("", "Ridge,Sea\n", "Moor,Ferry\nRidge,Ferry\nMoor,Sea\nPort,Ferry\n")
  options = each("", "-r Hills", "-r Sea -r Hills")
  input = "district,region\n{others}Port,Sea\nCape,Sea\nIsle,Sea\nRidge,Hills\nMoor,Hills\n"
  with_files([("c.csv", coast_and_hills)], () => {
    result = run_command("compare c.csv --regions - --overlap --by-region {options}", input: input)
    expect drawn.cells(result.stdout).filter(row => row[0] == "Hills")
      == [["Hills", "6", "66.6667%", "66.6667%"]]
  })
}

// Regions that have people in common

test "one person in two regions isn't paired with themselves" with scenarios {
  with_files([("isle.csv", "district,languages,people\nIsle,Italian,1")], () => {
    line = "isle.csv --regions - --overlap --by-region --direct"
    input = "district,region\nIsle,Sea\nIsle,Ferry"
    expect run_command("compare {line}", input: input) == printed("""
      Chance that 2 residents can all talk directly

      Region              People  Directly
      Sea                      1       n/a
      Ferry                    1       n/a
      2 regions combined       1       n/a
      """)
    expect run_command("between {line}", input: input) == shared_district("Isle", "Sea", "Ferry")
  })
}

test "between is refused for regions that have people in common" with scenarios {
  files: [(Str, [u8])] = [
    ("c.csv", coast_and_hills),
    ("five.csv", five_regions),
    ("valley.csv", valley),
    ("metro.csv", with_metro),
  ]
  with_files(files, () => {
    line = "between valley.csv --regions metro.csv --overlap --by-region"
    expect run_command(line) == shared_district("Lakeside", "Lowlands", "Metro")
    expect run_command("{line} -r Metro -r Uplands")
      == shared_district("Hillside", "Uplands", "Metro")

    // Port's rows have Coast first, but the file has Ferry first.
    expect run_command("between c.csv --regions five.csv --overlap --by-region")
      == shared_district("Port", "Ferry", "Coast")
  })
}

test "a refusal names the regions in the file's order, and not in that of -r" with scenarios {
  with_files([("c.csv", three_districts), ("r.csv", with_nation)], () => {
    expect run_command("between c.csv --regions r.csv --overlap --by-region -r Inland -r Coast")
      == shared_district("Cape", "Coast", "Inland")
  })
}

test "between accepts regions that share only districts with nobody in them" with scenarios {
  input = "district,region\nNorth,Upper\nSouth,Lower\nMoor,Upper\nMoor,Lower\nFar,Upper\nFar,Lower"
  with_files([("moor.csv", two_districts + "\nMoor,French,0")], () => {
    expect run_command("between moor.csv --regions - --overlap --by-region --direct", input: input)
      == CommandResult {
        ..printed("""
          Chance that 2 residents can all talk directly

          Chosen from           Groups   Directly
          Upper and Lower            6   33.3333%
          More than one region       6   33.3333%
          Just one region            4  100.0000%
          2 regions combined        10   60.0000%
          """),
        stderr: warning(6, "Far", "Upper") + warning(7, "Far", "Lower"),
      }
  })
}

test "an interpreter can bridge regions that share only an empty district" with scenarios {
  counts = """
    district,languages,people
    Port,French,3
    Moor,French,0
    Cape,German,2
    Cape,French+German,1
    """
  two_regions = "district,region\nPort,West\nMoor,West\nMoor,East\nCape,East\nFen,East\n"
  with_files([("c.csv", counts), ("r.csv", two_regions)], () => {
    expect run_command("between c.csv --regions r.csv --overlap --by-region -g 3")
      == CommandResult {
        ..printed("""
          Chance that 3 residents can all talk directly or through an interpreter

          Chosen from           Groups   Directly  Either way
          West and East             18   16.6667%    50.0000%
          More than one region      18   16.6667%    50.0000%
          Just one region            2  100.0000%   100.0000%
          2 regions combined        20   25.0000%    55.0000%
          """),
        stderr: warning(6, "Fen", "East"),
      }
  })
}
