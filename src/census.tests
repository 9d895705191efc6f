pub const header = "district,languages,people\n"

// Returns the message for a census that's refused.
pub fn refusal(text: [u8]) -> Text {
  _ = parse(text) catch e { return "{e}" }
  "accepted"
}

test "rows are grouped by district, and languages are sorted" {
  census = parse(header + "North,German,5\nSouth,,2\nNorth,German+French,1\n")
  expect census.languages == ["French", "German"]
  expect census.districts == [
    District {
      name: "North",
      population: [Cohort { languages: [1], people: 5 }, Cohort { languages: [0, 1], people: 1 }],
    },
    District { name: "South", population: [Cohort { languages: [], people: 2 }] },
  ]
}

test "a row of 0 people gives its names their order and spelling, and nothing else" {
  census = parse(header + "SOUTH,GERMAN+French,0\nMoor,,0\nNorth,German,5\nSouth,German,2\n")
  expect census.languages == ["French", "GERMAN"]
  expect census.districts == [
    District { name: "SOUTH", population: [Cohort { languages: [1], people: 2 }] },
    District { name: "Moor", population: [] },
    District { name: "North", population: [Cohort { languages: [1], people: 5 }] },
  ]
}

test "a combination is the same in any order, case or spacing, and its rows add up" {
  census = parse(header + "Genève,Français+German,5\n GENE\u{300}VE , german ; FRANÇAIS , 7 \n")
  expect census.languages == ["Français", "German"]
  expect census.districts
    == [District { name: "Genève", population: [Cohort { languages: [0, 1], people: 12 }] }]
}

test "a count has to be plain digits" {
  count = each("", "-1", "+1", "1.5", "1e3", "1 000", "x")
  expect parse(header + "North,French,1\nNorth,German,{count}\n") fails InvalidCensus {
    line: 3,
    problem: :bad_count(_),
  }
}

test "all the people have to fit in an Int" {
  full = header + "North,French,{Int.max_value()}\n"
  expect refusal(full) == "accepted"
  expect parse(full + "South,German,1\n") fails InvalidCensus { line: 3, problem: :too_many_people }
  expect refusal(full + "South,German,1\n")
    == "line 3: the census has more than 9,223,372,036,854,775,807 people"
  expect parse(header + "North,French,9223372036854775808\n") fails InvalidCensus {
    line: 2,
    problem: :too_many_people,
  }
}

test "each mistake is reported with its line" {
  expect refusal("") == "line 1: the header has no column called \"district\""
  expect refusal("district,languages\n") == "line 1: the header has no column called \"people\""
  expect refusal(concat([header, "Gen", [0xe8], "ve,,1\n"])) == "line 2: the text isn't UTF-8"
  expect refusal(header) == "line 1: there are no rows after the header"
  expect refusal(header + " ,French,1\n") == "line 2: the district is blank"
  expect refusal(header + "North,French+,1\n") == "line 2: a language's name is blank"
  expect refusal(header + "North,French+french,1\n") == "line 2: \"french\" is listed twice"
  expect parse(header + "North,French,1,000\n") fails sheet.InvalidSheet {
    line: 2,
    problem: :not_csv(:wrong_cell_count),
  }
}

test "a damaged census is read or refused, and never panics" (position: u8, new_byte: u8?) {
  var bytes = concat([header, "North,French+German,12\n\"South, Upper\",,3\n"])
  at = Int(position) % bytes.size
  if new_byte is some(byte) { bytes[at] = byte } else { bytes.truncate(at) }
  _ = refusal(bytes)
}

test "districts are selected by name, and each only once" {
  census = parse(header + "North,French,1\nSouth,French,2\nEast,French,4\n")
  expect census.select([]) == census.districts
  expect combined(census.select(["east", "North", "NORTH "]))
    == District { name: "2 districts combined", population: [Cohort { languages: [0], people: 5 }] }
  expect census.select(["North", "West"]) fails UnknownDistrict { name: "West" }
}

test "an accented letter is sorted with its plain one, and not after Z" {
  expect parse(header + "North,Zulu+Éwé+Fon+Dendi,1\n").languages == ["Dendi", "Éwé", "Fon", "Zulu"]
}
