import random

pub const header = "district,languages,people\n"

// Returns the message for a census that's refused.
pub fn refusal(text: [u8]) -> Text {
  _ = parse(text) catch e { return "{e}" }
  "accepted"
}

test "rows are grouped by district, and languages are sorted" {
  census = parse(header + "North,German,5\nSouth,,2\nNorth,German+French,1\n")
  expect census.languages == ["French", "German"]
  expect census.districts == [
    District {
      name: "North",
      population: [Cohort { languages: [1], people: 5 }, Cohort { languages: [0, 1], people: 1 }],
    },
    District { name: "South", population: [Cohort { languages: [], people: 2 }] },
  ]
}

test "a row of 0 people gives its names their order and spelling, and nothing else" {
  census = parse(header + "SOUTH,GERMAN+French,0\nMoor,,0\nNorth,German,5\nSouth,German,2\n")
  expect census.languages == ["French", "GERMAN"]
  expect census.districts == [
    District { name: "SOUTH", population: [Cohort { languages: [1], people: 2 }] },
    District { name: "Moor", population: [] },
    District { name: "North", population: [Cohort { languages: [1], people: 5 }] },
  ]
}

test "a combination is the same in any order, case or spacing, and its rows add up" {
  census = parse(header + "Genève,Français+German,5\n GENE\u{300}VE , german ; FRANÇAIS , 7 \n")
  expect census.languages == ["Français", "German"]
  expect census.districts
    == [District { name: "Genève", population: [Cohort { languages: [0, 1], people: 12 }] }]
}

test "a spreadsheet's export is read by its headings" {
  census = parse("\u{feff}People,Age, Languages ,District\r\n3,0-14,\"Chinese, Min\",North\r\n\r\n")
  expect census.languages == ["Chinese, Min"]
  expect census.districts[0].population == [Cohort { languages: [0], people: 3 }]
}

test "a count has to be plain digits" {
  count = each("", "-1", "+1", "1.5", "1e3", "1 000", "x")
  expect parse(header + "North,French,1\nNorth,German,{count}\n") fails InvalidCensus {
    line: 3,
    problem: :bad_count(_),
  }
}

test "all the people have to fit in an Int" {
  full = header + "North,French,{Int.max_value()}\n"
  expect refusal(full) == "accepted"
  expect parse(full + "South,German,1\n") fails InvalidCensus { line: 3, problem: :too_many_people }
  expect refusal(full + "South,German,1\n")
    == "line 3: the census has more than 9,223,372,036,854,775,807 people"
  expect parse(header + "North,French,9223372036854775808\n") fails InvalidCensus {
    line: 2,
    problem: :too_many_people,
  }
}

test "each mistake is reported with its line" {
  expect refusal("") == "line 1: the header has no column called \"district\""
  expect refusal("district,languages\n") == "line 1: the header has no column called \"people\""
  expect refusal(concat([header, "Gen", [0xe8], "ve,,1\n"])) == "line 2: the text isn't UTF-8"
  expect refusal(header) == "line 1: there are no rows after the header"
  expect refusal(header + " ,French,1\n") == "line 2: the district is blank"
  expect refusal(header + "North,French+,1\n") == "line 2: a language's name is blank"
  expect refusal(header + "North,French+french,1\n") == "line 2: \"french\" is listed twice"
  expect parse(header + "North,French,1,000\n") fails sheet.InvalidSheet {
    line: 2,
    problem: :not_csv(:wrong_cell_count),
  }
}

test "a census is refused if it's unclear which column to read, or where a cell ends" {
  expect refusal("district,languages,people, People\nNorth,French,1,2\n")
    == "line 1: two columns have the same name"
  expect refusal(header + "North,French,1\n\"South,French,2\nEast,French,3\n")
    == "line 3: a quote isn't closed"
}

test "a damaged census is read or refused, and never panics" (position: u8, new_byte: u8?) {
  var bytes = concat([header, "North,French+German,12\n\"South, Upper\",,3\n"])
  at = Int(position) % bytes.size
  if new_byte is some(byte) { bytes[at] = byte } else { bytes.truncate(at) }
  _ = refusal(bytes)
}

test "districts are selected by name, and each only once" {
  census = parse(header + "North,French,1\nSouth,French,2\nEast,French,4\n")
  expect census.select([]) == census.districts
  expect combined(census.select(["east", "North", "NORTH "]))
    == District { name: "2 districts combined", population: [Cohort { languages: [0], people: 5 }] }
  expect census.select(["North", "West"]) fails UnknownDistrict { name: "West" }
}

test "an accented letter is sorted with its plain one, and not after Z" {
  expect parse(header + "North,Zulu+Éwé+Fon+Dendi,1\n").languages == ["Dendi", "Éwé", "Fon", "Zulu"]
}

test "stray quotes never make a census lose people" (seed: u32) {
  var rng = random.new(seed), columns = [0, 1, 2, 3]
  rng.shuffle(edit columns)
  var lines: List<List<Text>> = [["district", "languages", "people", "note"]]
  for row in 0..5 { lines.push(["North", "French", "{1 << row}", "survey"]) }

  for _ in 0..rng.below(7) {
    edit cell = lines[rng.below(lines.size)][rng.below(4)]
    cell = ["\"", "\"{cell}", "{cell}\""][rng.below(3)]
  }

  text = lines.map(cells => columns.map(column => cells[column]).join(",")).join("\n")
  census = parse(text) catch _ { return }
  expect population.headcount(combined(census.districts).population) == 31
}

test "a row isn't lost when stray quotes make the header and the rows equally wide" {
  text = """
    people,district,languages,"note
    1,North,French,survey
    2,",French,survey
    4,North,"French,survey
    8,North,French,survey
    ",North,French,survey
    """
  expect refusal(text) == "line 4: a quote runs on to another line, and may be hiding a row"
}

test "a census is refused if stray quotes make its only row part of the header" {
  expect refusal("district,languages,people,\"note\nNorth\",French,2,survey\n")
    == "line 1: there are no rows after the header"
}

test "a heading, or else a row's cells, may be wrapped over several lines" {
  (heading, row) = each(
    ("\"source,\nif known\"", "Upper North,French,2,survey"),
    ("source", "\"Upper\nNorth\",French,2,\"a,\nb\""),
  )
  census = parse("district,languages,people,{heading}\n{row}\n")
  expect census.select(["Upper North"])[0].population == [Cohort { languages: [0], people: 2 }]
}

test "other columns make no difference, unless one is named like one that's read" (seed: u32) {
  unused: List<Text> = ["", " ", "note", "Note", "age", "people 2020"]
  clashing: List<Text> = ["District", "languages", " PEOPLE"]
  headings = unused + clashing
  var rng = random.new(seed)
  added = List.filled_by(rng.below(5), _ => headings[rng.below(headings.size)])

  var cells: List<(Text, Text)> = [("district", "North"), ("languages", "French"), ("people", "2")]
  for heading in added { cells.push((heading, "7")) }
  rng.shuffle(edit cells)

  text = cells.map(pair => pair.0).join(",") + "\n" + cells.map(pair => pair.1).join(",")
  if added.any(heading => clashing.has(heading)) {
    expect refusal(text) == "line 1: two columns have the same name"
  } else {
    expect parse(text) == parse(header + "North,French,2")
  }
}

test "a row has to have a cell for each heading" {
  row = each("North,French,2", "North,French,2,a,b")
  expect refusal("district,languages,people,note\n{row}\n")
    == "line 2: a row has a different number of cells than the header"
}
