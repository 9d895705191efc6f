const header = "district,region\n"

fn districts(names: [Text]) -> List<District> {
  names.map(name => District { name, population: [] })
}

// Returns the message for a regions file that's refused, given a census of Port and Cape.
fn refusal(text: [u8]) -> Text {
  _ = parse(text, districts(["Port", "Cape"])) catch e { return "{e}" }
  "accepted"
}

test "a spreadsheet's export is read by its headings, and names match as in a census" {
  known = districts(["Genève", "Cape", "Ridge"])
  regions = parse(
    "\u{feff} REGION,code,District\r\n Léman ,1,GENE\u{300}VE\r\n\r\n"
      + "Hills,2,ridge\r\nLE\u{301}MAN,3,Ca\u{200b}pe\r\nHILLS,4,Ridge\r\n",
    known,
  )
  expect regions.names == ["Léman", "Hills"]
  expect regions.district_names(["léman"], known) == ["Genève", "Cape"]
  expect regions.district_names(["Hills"], known) == ["Ridge"]
}

test "characters that can't be seen don't make another district or region" {
  mark = each("\u{200b}", "\u{0}", "\u{1f}", "\u{7f}", "\u{9f}")
  known = districts(["Port", "Cape"])
  regions = parse(header + "Po{mark}rt,Coast{mark}\nCape,Coast\n", known)
  expect regions.names == ["Coast{mark}"]
  expect regions.district_names(["{mark}Coast"], known) == ["Port", "Cape"]
  expect refusal(header + "Port,{mark}\n") == "regions file, line 2: the region is blank"
}

test "each mistake is reported with the file and its line" {
  expect refusal("") == "regions file, line 1: the header has no column called \"district\""
  expect refusal("district\n") == "regions file, line 1: the header has no column called \"region\""
  expect refusal("district,region,Region\n")
    == "regions file, line 1: two columns have the same name"
  expect refusal(concat([header, "Gen", [0xe8], "ve,A\n"]))
    == "regions file, line 2: the text isn't UTF-8"
  expect refusal(header + "Port,A\nCape\n")
    == "regions file, line 3: a row has a different number of cells than the header"
  expect refusal(header + "Port,A\nCape,\"A\n") == "regions file, line 3: a quote isn't closed"
  expect refusal("district,region,note\nCape,A,\nPort,A,\"\nPort,B,\"\n")
    == "regions file, line 3: a quote runs on to another line, and may be hiding a row"
}

test "a blank name or a second region is refused, even for a district that the census lacks" {
  good = header + "Port,A\nCape,B\nFar,A\n"
  district = each("Port", "Far")
  blank = each("", " ", "\u{200b}")
  expect refusal(good + "{blank},A\n") == "regions file, line 5: the district is blank"
  expect refusal(good + "{district},{blank}\n") == "regions file, line 5: the region is blank"
  expect refusal(good + "{district},a\n") == "accepted"
  expect refusal(good + "{district},a\n{district},B\n{district},A\n")
    == "regions file, line 6: \"{district}\" can't be in both \"A\" and \"B\" without --overlap"
}

test "each of the census's districts needs a region" {
  expect refusal(header) == "the regions file gives no region for the district \"Port\""
  expect refusal(header + "Port,Cape\n")
    == "the regions file gives no region for the district \"Cape\""
}

test "a total holds no people here, so it isn't refused" {
  expect refusal(header + "Port,Total\nCape,Total\nTotal,Total\n") == "accepted"
}

test "brackets aren't checked here" {
  expect refusal(header + "Port,A (north\nCape,B)\nFar (east,B)\n") == "accepted"
}

test "a region with none of the census's districts is unknown, and so is a district's name" {
  known = districts(["Port"])
  regions = parse(header + "Nowhere,Far\nPort,Coast\n", known)
  name = each("Far", "Port", "")
  expect regions.district_names(["Coast", name], known) fails UnknownRegion { .. }
}

test "the regions that are wanted are pooled in the file's order, or all that have a district" {
  known = districts(["Port", "Cape"])
  regions = parse(header + "Nowhere,Far\nCape,South\nPort,North\n", known)
  expect regions.pool([], known) == districts(["South", "North"])
  expect regions.pool(["north", "South", "NORTH"], known) == districts(["South", "North"])
  expect regions.pool(["north"], known) == districts(["North"])
}
