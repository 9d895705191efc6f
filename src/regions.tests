import server/scenarios { run_command }
import ./commands { refused, with_files }
import ./samples { coast_and_hills, three_regions, valley, with_metro }
import ./selection { district_names }

const header = "district,region\n"

pub fn districts(names: [Text]) -> List<Place> { names.map(name => Place { name, population: [] }) }

// Returns the message for a regions file that's refused, given a census of Port and Cape.
fn refusal(text: [u8]) -> Text {
  _ = parse(text, districts(["Port", "Cape"]), may_overlap: false) catch e { return "{e}" }
  "accepted"
}

// Files that are accepted

test "a spreadsheet's export is read by its headings, and names match as in a census" {
  known = districts(["Genève", "Cape", "Ridge"])
  regions = parse(
    "\u{feff} REGION,code,District\r\n Léman ,1,GENE\u{300}VE\r\n\r\n"
      + "Hills,2,ridge\r\nLE\u{301}MAN,3,Ca\u{200b}pe\r\nHILLS,4,Ridge\r\n",
    known,
    may_overlap: false,
  )
  expect regions.names == ["Léman", "Hills"]
  expect district_names(regions, ["léman"], known) == ["Genève", "Cape"]
  expect district_names(regions, ["Hills"], known) == ["Ridge"]
}

test "characters that can't be seen don't make another district or region" {
  mark = each("\u{200b}", "\u{0}", "\u{1f}", "\u{7f}", "\u{9f}")
  known = districts(["Port", "Cape"])
  regions = parse(header + "Po{mark}rt,Coast{mark}\nCape,Coast\n", known, may_overlap: false)
  expect regions.names == ["Coast{mark}"]
  expect district_names(regions, ["{mark}Coast"], known) == ["Port", "Cape"]
  expect refusal(header + "Port,{mark}\n") == "regions file, line 2: the region is blank"
}

test "a total holds no people here, so it isn't refused" {
  expect refusal(header + "Port,Total\nCape,Total\nTotal,Total\n") == "accepted"
}

test "brackets aren't checked here" {
  expect refusal(header + "Port,A (north\nCape,B)\nFar (east,B)\n") == "accepted"
}

test "a census with a region column is its own regions file" with scenarios {
  both = """
    district,languages,people,region
    North,French,2,Upper
    South,German,2,Lower
    North,French+German,1,Upper
    """
  with_files([("both.csv", both)], () => {
    result = run_command("reach both.csv --regions both.csv -r Upper")
    expect result.exit_code == 0 and result == run_command("reach both.csv -d North")
  })
}

// Mistakes

test "each mistake is reported with the file and its line" {
  expect refusal("") == "regions file, line 1: the header has no column called \"district\""
  expect refusal("district\n") == "regions file, line 1: the header has no column called \"region\""
  expect refusal("district,region,Region\n")
    == "regions file, line 1: two columns have the same name"
  expect refusal(concat([header, "Gen", [0xe8], "ve,A\n"]))
    == "regions file, line 2: the text isn't UTF-8"
  expect refusal(header + "Port,A\nCape\n")
    == "regions file, line 3: a row has a different number of cells than the header"
  expect refusal(header + "Port,A\nCape,\"A\n") == "regions file, line 3: a quote isn't closed"
  expect refusal("district,region,note\nCape,A,\nPort,A,\"\nPort,B,\"\n")
    == "regions file, line 3: a quote runs on to another line, and may be hiding a row"
}

test "a blank name or a second region is refused, even for a district that the census lacks" {
  good = header + "Port,A\nCape,B\nFar,A\n"
  district = each("Port", "Far")
  blank = each("", " ", "\u{200b}")
  expect refusal(good + "{blank},A\n") == "regions file, line 5: the district is blank"
  expect refusal(good + "{district},{blank}\n") == "regions file, line 5: the region is blank"
  expect refusal(good + "{district},a\n") == "accepted"
  expect refusal(good + "{district},a\n{district},B\n{district},A\n")
    == "regions file, line 6: \"{district}\" can't be in both \"A\" and \"B\" without --overlap"
}

test "each of the census's districts needs a region" {
  expect refusal(header) == "the regions file gives no region for the district \"Port\""
  expect refusal(header + "Port,Cape\n")
    == "the regions file gives no region for the district \"Cape\""
}

test "a mistake in the regions is refused, whatever is selected" with scenarios {
  command = each("chance", "compare", "between", "reach")
  options = each("", "-r Hills", "-d Port")
  with_files([("c.csv", coast_and_hills)], () => {
    line = "{command} c.csv --regions - {options}"
    expect run_command(line, input: three_regions.replace("6,Sea,Isle\n", ""))
      == refused(1, "the regions file gives no region for the district \"Isle\"")
    expect run_command(line, input: three_regions + "\n8,Sea,cape") == refused(
      1,
      "regions file, line 9: \"cape\" can't be in both \"Port\" and \"Sea\" without --overlap",
    )
    expect run_command("{line} -r Far", input: three_regions)
      == refused(1, "there's no region called \"Far\" among the census's districts")
  })
}

test "regions that overlap need --overlap, and that needs a regions file" with scenarios {
  with_files([("valley.csv", valley), ("metro.csv", with_metro)], () => {
    expect run_command("chance valley.csv --regions metro.csv -r Metro") == refused(
      1,
      "regions file, line 5: \"Lakeside\" can't be in both \"Lowlands\" and \"Metro\" without --overlap",
    )
    for options in ["", "-r Metro", "--by-region"] {
      expect run_command("compare valley.csv --overlap {options}")
        == refused(2, "--overlap needs --regions (see --help)")
    }
  })
}

test "the regions file's other rules hold with --overlap" with scenarios {
  command = each("chance", "compare", "between", "reach")
  input = "district,region\nLakeside,Lowlands\nHillside,Uplands\nLakeside,Metro\nHillside,Metro\n"
  with_files([("valley.csv", valley)], () => {
    line = "{command} valley.csv --regions - --overlap -r Metro"
    expect run_command(line, input: input)
      == refused(1, "the regions file gives no region for the district \"Southgate\"")
    expect run_command(line, input: input + "Southgate,Metro\nSouthgate,")
      == refused(1, "regions file, line 7: the region is blank")
    expect run_command(
      "{line} -r Far",
      input: input + "Southgate,Metro\nNowhere,Metro\nNowhere,Far",
    ) == refused(1, "there's no region called \"Far\" among the census's districts")
  })
}
