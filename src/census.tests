import random
import server/scenarios { run_command }
import ./commands { printed, refused, with_files }
import ./drawn

pub const header = "district,languages,people\n"

// Returns the message for a census that's refused.
pub fn refusal(text: [u8]) -> Text {
  _ = parse(text) catch e { return "{e}" }
  "accepted"
}

// Adding up the rows

test "rows are grouped by district, and languages are sorted" {
  census = parse(header + "North,German,5\nSouth,,2\nNorth,German+French,1\n")
  expect census.languages == ["French", "German"]
  expect census.districts == [
    Place {
      name: "North",
      population: [Cohort { languages: [1], people: 5 }, Cohort { languages: [0, 1], people: 1 }],
    },
    Place { name: "South", population: [Cohort { languages: [], people: 2 }] },
  ]
}

test "an accented letter is sorted with its plain one, and not after Z" {
  expect parse(header + "North,Zulu+Éwé+Fon+Dendi,1\n").languages == ["Dendi", "Éwé", "Fon", "Zulu"]
}

test "a combination is the same in any order, case or spacing, and its rows add up" {
  census = parse(header + "Genève,Français+German,5\n GENE\u{300}VE , german ; FRANÇAIS , 7 \n")
  expect census.languages == ["Français", "German"]
  expect census.districts
    == [Place { name: "Genève", population: [Cohort { languages: [0, 1], people: 12 }] }]
}

// Rows of 0 people

test "a row of 0 people gives its names their order and spelling, and nothing else" {
  census = parse(header + "SOUTH,GERMAN+French,0\nMoor,,0\nNorth,German,5\nSouth,German,2\n")
  expect census.languages == ["French", "GERMAN"]
  expect census.districts == [
    Place { name: "SOUTH", population: [Cohort { languages: [1], people: 2 }] },
    Place { name: "Moor", population: [] },
    Place { name: "North", population: [Cohort { languages: [1], people: 5 }] },
  ]
}

test "rows of 0 people change no count or chance" (seed: u32) with scenarios {
  set_time_limit(120s)
  var rng = random.new(seed), plain = "district,languages,people\n", padded = copy plain
  for _ in 0..rng.between(1, 10) {
    district = ["North", "South", "East"][rng.below(3)]
    for _ in 0..rng.below(3) {
      languages = rng.sample(["a", "b", "c", "d", "e", "f"], rng.below(7)).join("+")
      padded += "{district},{languages},0\n"
    }

    row =
      "{district},{rng.sample(["b", "c", "d", "f"], rng.below(3)).join("+")},{rng.between(1, 3)}\n"
    plain += row
    padded += row
  }

  with_files([], () => {
    for command in ["chance - -g 3", "compare - -g 3", "between - -g 3", "reach -"] {
      expect run_command(command, input: padded) == run_command(command, input: plain)
    }
  })
}

test "rows of 0 people don't make between slow" with scenarios {
  // Each row of 0 lacks another of the 26 languages.
  letters = "abcdefghijklmnopqrstuvwxyz".chars.map(letter => "{letter}")
  input = "district,languages,people\nEmpty,a,0\nA,a,3\nB,b,3\nA,a+b,2\n"
    + letters.map(lacked => "A,{letters.filter(letter => letter != lacked).join("+")},0\n").join("")
  with_files([], () => {
    expect run_command("between -", input: input) == printed("""
      Chance that 2 residents can all talk directly or through an interpreter

      Chosen from             Groups   Directly  Either way
      A and B                     15   40.0000%    40.0000%
      Empty and A                  0        n/a         n/a
      Empty and B                  0        n/a         n/a
      More than one district      15   40.0000%    40.0000%
      Just one district           13  100.0000%   100.0000%
      3 districts combined        28   67.8571%    67.8571%
      """)
  })
}

// Mistakes

test "each mistake is reported with its line" {
  expect refusal("") == "line 1: the header has no column called \"district\""
  expect refusal("district,languages\n") == "line 1: the header has no column called \"people\""
  expect refusal(concat([header, "Gen", [0xe8], "ve,,1\n"])) == "line 2: the text isn't UTF-8"
  expect refusal(header) == "line 1: there are no rows after the header"
  expect refusal(header + " ,French,1\n") == "line 2: the district is blank"
  expect refusal(header + "North,French+,1\n") == "line 2: a language's name is blank"
  expect refusal(header + "North,French+french,1\n") == "line 2: \"french\" is listed twice"
  expect parse(header + "North,French,1,000\n") fails sheet.InvalidSheet {
    line: 2,
    problem: :not_csv(:wrong_cell_count),
  }
}

test "a count has to be plain digits" {
  count = each("", "-1", "+1", "1.5", "1e3", "1 000", "x")
  expect parse(header + "North,French,1\nNorth,German,{count}\n") fails InvalidCensus {
    line: 3,
    problem: :bad_count(_),
  }
}

test "all the people have to fit in an Int" {
  full = header + "North,French,{Int.max_value()}\n"
  expect refusal(full) == "accepted"
  expect parse(full + "South,German,1\n") fails InvalidCensus { line: 3, problem: :too_many_people }
  expect refusal(full + "South,German,1\n")
    == "line 3: the census has more than 9,223,372,036,854,775,807 people"
  expect parse(header + "North,French,9223372036854775808\n") fails InvalidCensus {
    line: 2,
    problem: :too_many_people,
  }
}

test "a damaged census is read or refused, and never panics" (position: u8, new_byte: u8?) {
  var bytes = concat([header, "North,French+German,12\n\"South, Upper\",,3\n"])
  at = Int(position) % bytes.size
  if new_byte is some(byte) { bytes[at] = byte } else { bytes.truncate(at) }
  _ = refusal(bytes)
}

test "one bad row anywhere stops every command" (seed: u32) with scenarios {
  sample = drawn.draw(seed)
  var lines = sample.csv.lines()
  at = 1 + Int(seed) % lines.size
  lines.insert(at, "x,x,x,x")  // Its district is never named on the command line.
  with_files([], () => {
    for command in ["chance", "compare", "between", "reach"] {
      expect run_command("{command} - {sample.options()}", input: lines.join("\n"))
        == refused(1, "line {at + 1}: \"x\" isn't a number of people, written in digits alone")
    }
  })
}

// Selecting districts

test "districts are selected by name, and each only once" {
  census = parse(header + "North,French,1\nSouth,French,2\nEast,French,4\n")
  expect census.select([]) == census.districts
  expect place.combined(census.select(["east", "North", "NORTH "]))
    == [Cohort { languages: [0], people: 5 }]
  expect census.select(["North", "West"]) fails UnknownDistrict { name: "West" }
}
