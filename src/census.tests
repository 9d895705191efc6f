import random

const header = "district,languages,people\n"

// Returns the message for a census that's refused.
fn refusal(text: [u8]) -> Text {
  _ = parse(text) catch e { return "{e}" }
  "accepted"
}

test "rows are grouped by district, and languages are sorted" {
  census = parse(header + "North,German,5\nSouth,,2\nNorth,German+French,1\n")
  expect census.languages == ["French", "German"]
  expect census.districts == [
    District {
      name: "North",
      population: [Cohort { languages: [1], people: 5 }, Cohort { languages: [0, 1], people: 1 }],
    },
    District { name: "South", population: [Cohort { languages: [], people: 2 }] },
  ]
}

test "a row of 0 people gives its names their order and spelling, and nothing else" {
  census = parse(header + "SOUTH,GERMAN+French,0\nMoor,,0\nNorth,German,5\nSouth,German,2\n")
  expect census.languages == ["French", "GERMAN"]
  expect census.districts == [
    District { name: "SOUTH", population: [Cohort { languages: [1], people: 2 }] },
    District { name: "Moor", population: [] },
    District { name: "North", population: [Cohort { languages: [1], people: 5 }] },
  ]
}

test "a combination is the same in any order, case or spacing, and its rows add up" {
  census = parse(header + "Genève,Français+German,5\n GENE\u{300}VE , german ; FRANÇAIS , 7 \n")
  expect census.languages == ["Français", "German"]
  expect census.districts
    == [District { name: "Genève", population: [Cohort { languages: [0, 1], people: 12 }] }]
}

test "a spreadsheet's export is read by its headings" {
  census = parse("\u{feff}People,Age, Languages ,District\r\n3,0-14,\"Chinese, Min\",North\r\n\r\n")
  expect census.languages == ["Chinese, Min"]
  expect census.districts[0].population == [Cohort { languages: [0], people: 3 }]
}

test "a count has to be plain digits" {
  count = each("", "-1", "+1", "1.5", "1e3", "1 000", "x")
  expect parse(header + "North,French,1\nNorth,German,{count}\n") fails InvalidCensus {
    line: 3,
    problem: :bad_count(_),
  }
}

test "all the people have to fit in an Int" {
  full = header + "North,French,{Int.max_value()}\n"
  expect refusal(full) == "accepted"
  expect parse(full + "South,German,1\n") fails InvalidCensus { line: 3, problem: :too_many_people }
  expect refusal(full + "South,German,1\n")
    == "line 3: the census has more than 9,223,372,036,854,775,807 people"
  expect parse(header + "North,French,9223372036854775808\n") fails InvalidCensus {
    line: 2,
    problem: :too_many_people,
  }
}

test "each mistake is reported with its line" {
  expect refusal("") == "line 1: the header has no column called \"district\""
  expect refusal("district,languages\n") == "line 1: the header has no column called \"people\""
  expect refusal(concat([header, "Gen", [0xe8], "ve,,1\n"])) == "line 2: the text isn't UTF-8"
  expect refusal(header) == "line 1: there are no rows after the header"
  expect refusal(header + " ,French,1\n") == "line 2: the district is blank"
  expect refusal(header + "North,French+,1\n") == "line 2: a language's name is blank"
  expect refusal(header + "North,French+french,1\n") == "line 2: \"french\" is listed twice"
  expect parse(header + "North,French,1,000\n") fails sheet.InvalidSheet {
    line: 2,
    problem: :not_csv(:wrong_cell_count),
  }
}

test "a census is refused if it's unclear which column to read, or where a cell ends" {
  expect refusal("district,languages,people, People\nNorth,French,1,2\n")
    == "line 1: two columns have the same name"
  expect refusal(header + "North,French,1\n\"South,French,2\nEast,French,3\n")
    == "line 3: a quote isn't closed"
}

test "a damaged census is read or refused, and never panics" (position: u8, new_byte: u8?) {
  var bytes = concat([header, "North,French+German,12\n\"South, Upper\",,3\n"])
  at = Int(position) % bytes.size
  if new_byte is some(byte) { bytes[at] = byte } else { bytes.truncate(at) }
  _ = refusal(bytes)
}

test "districts are selected by name, and each only once" {
  census = parse(header + "North,French,1\nSouth,French,2\nEast,French,4\n")
  expect census.select([]) == census.districts
  expect combined(census.select(["east", "North", "NORTH "]))
    == District { name: "2 districts combined", population: [Cohort { languages: [0], people: 5 }] }
  expect census.select(["North", "West"]) fails UnknownDistrict { name: "West" }
}

// Says whether the two are taken for one name, and checks that every use of a name agrees.
fn are_one_name(a: Str, b: Str) -> Bool {
  census = parse(header + "{a},{a},1\n{b},{b},1\n")
  is_one = census.languages.size == 1
  expect (census.districts.size == 1) == is_one
  expect (census.select(["{b}"]) == census.districts) == is_one
  expect (refusal(header + "North,{a}+{b},1\n") != "accepted") == is_one
  is_one
}

// Each list has the ways to write one piece of a name. I is the capital of i in most languages, but
// in Turkish it's the capital of ı, and that of i is İ.
const pieces: List<List<Text>> = [
  ["i", "I", "ı", "İ", "I\u{307}", "i\u{307}"],
  ["í", "Í", "i\u{301}", "ı\u{301}"],
  ["e", "E"],
  ["é", "É", "e\u{301}", "E\u{301}"],
  ["z", "Z"],
  ["ż", "Ż", "z\u{307}"],
  ["ß", "ss", "SS"],
  ["σ", "ς", "Σ"],
  ["a b", "A  B", "a\u{a0}b", "a\tb", "a\u{3000}b", "a \u{200b} b"],
  ["ab", "AB"],
]

const unseen: List<Text> = [
  "",
  "",
  "\u{200b}",
  "\u{200c}",
  "\u{200e}",
  "\u{200f}",
  "\u{ad}",
  "\u{feff}",
  "\u{0}",
  "\u{1f}",
  "\u{7f}",
  "\u{9f}",
]

fn spell(edit rng: random.Rng, name: [Int]) -> Text {
  var text = " ".repeat(rng.below(2))
  for piece in name {
    text += unseen[rng.below(unseen.size)] + pieces[piece][rng.below(pieces[piece].size)]
  }

  text + " ".repeat(rng.below(2)) + unseen[rng.below(unseen.size)]
}

test "two names are one if they read the same, and two if they don't" (seed: u32) {
  var rng = random.new(seed)
  name = List.filled_by(rng.between(1, 4), _ => rng.below(pieces.size))
  first = spell(edit rng, name)
  expect are_one_name(first, spell(edit rng, name))

  var other = copy name
  other[rng.below(name.size)] = rng.below(pieces.size)
  expect are_one_name(first, spell(edit rng, other)) == (other == name)
}

test "a name is the same in either case, in every alphabet" {
  set_time_limit(120s)
  for code in u32(0)..0x20000 {
    letter = Char.of(code) else continue
    if not unicode.is_upper(letter) and not unicode.is_lower(letter) { continue }

    name = "a{letter}a"
    for spelling in [unicode.upper(name), unicode.lower(name), unicode.nfd(name)] {
      expect are_one_name(name, spelling)
    }
  }
}

test "each control character is white space or can't be seen, and the first spelling is kept" {
  code = each(0..0xa0)
  if 0x20 <= code < 0x7f { return }

  control = Char(u8(code))
  name = "Fre{control}nch"
  plain = if code is 9..=13 | 0x85 { "Fre nch" } else { "French" }
  census = parse(header + "\"{name}\",\"{name}\",1\n{plain},{plain},2\n")
  expect census.languages == [name]
  expect census.select([plain])
    == [District { name, population: [Cohort { languages: [0], people: 3 }] }]
}

test "a name with nothing to see is blank" {
  blank = each(unseen) + each("", " ", "\u{a0}") + each(unseen)
  expect parse(header + "North,{blank},1\n").languages.is_empty()
  expect refusal(header + "North,French+{blank},1\n") == "line 2: a language's name is blank"
  expect refusal(header + "{blank},French,1\n") == "line 2: the district is blank"
}

test "a heading is found whatever can't be seen in it" {
  mark = each(unseen)
  expect parse("dis{mark}trict,languages{mark},{mark}people\nNorth,French,2")
    == parse(header + "North,French,2")
}

test "an accented letter is sorted with its plain one, and not after Z" {
  expect parse(header + "North,Zulu+Éwé+Fon+Dendi,1\n").languages == ["Dendi", "Éwé", "Fon", "Zulu"]
}

test "stray quotes never make a census lose people" (seed: u32) {
  var rng = random.new(seed), columns = [0, 1, 2, 3]
  rng.shuffle(edit columns)
  var lines: List<List<Text>> = [["district", "languages", "people", "note"]]
  for row in 0..5 { lines.push(["North", "French", "{1 << row}", "survey"]) }

  for _ in 0..rng.below(7) {
    edit cell = lines[rng.below(lines.size)][rng.below(4)]
    cell = ["\"", "\"{cell}", "{cell}\""][rng.below(3)]
  }

  text = lines.map(cells => columns.map(column => cells[column]).join(",")).join("\n")
  census = parse(text) catch _ { return }
  expect population.headcount(combined(census.districts).population) == 31
}

test "a row isn't lost when stray quotes make the header and the rows equally wide" {
  text = """
    people,district,languages,"note
    1,North,French,survey
    2,",French,survey
    4,North,"French,survey
    8,North,French,survey
    ",North,French,survey
    """
  expect refusal(text) == "line 4: a quote runs on to another line, and may be hiding a row"
}

test "a census is refused if stray quotes make its only row part of the header" {
  expect refusal("district,languages,people,\"note\nNorth\",French,2,survey\n")
    == "line 1: there are no rows after the header"
}

test "a heading, or else a row's cells, may be wrapped over several lines" {
  (heading, row) = each(
    ("\"source,\nif known\"", "Upper North,French,2,survey"),
    ("source", "\"Upper\nNorth\",French,2,\"a,\nb\""),
  )
  census = parse("district,languages,people,{heading}\n{row}\n")
  expect census.select(["Upper North"])[0].population == [Cohort { languages: [0], people: 2 }]
}

test "other columns make no difference, unless one is named like one that's read" (seed: u32) {
  unused: List<Text> = ["", " ", "note", "Note", "age", "people 2020"]
  clashing: List<Text> = ["District", "languages", " PEOPLE"]
  headings = unused + clashing
  var rng = random.new(seed)
  added = List.filled_by(rng.below(5), _ => headings[rng.below(headings.size)])

  var cells: List<(Text, Text)> = [("district", "North"), ("languages", "French"), ("people", "2")]
  for heading in added { cells.push((heading, "7")) }
  rng.shuffle(edit cells)

  text = cells.map(pair => pair.0).join(",") + "\n" + cells.map(pair => pair.1).join(",")
  if added.any(heading => clashing.has(heading)) {
    expect refusal(text) == "line 1: two columns have the same name"
  } else {
    expect parse(text) == parse(header + "North,French,2")
  }
}

test "a row has to have a cell for each heading" {
  row = each("North,French,2", "North,French,2,a,b")
  expect refusal("district,languages,people,note\n{row}\n")
    == "line 2: a row has a different number of cells than the header"
}

// Writes the same name with any case, spacing, invisible characters and way of typing an accent.
fn retype(edit rng: random.Rng, name: Str) -> Text {
  spaces = [" ", "  ", "\u{a0}", "\t"]
  var text = " ".repeat(rng.below(2))
  for char in name.chars {
    ways: List<Text> = [unicode.lower("{char}"), unicode.upper("{char}"), unicode.nfd("{char}")]
    text += if char == ' ' { spaces[rng.below(spaces.size)] } else { ways[rng.below(ways.size)] }
    text += unseen[rng.below(unseen.size)]
  }

  text + " ".repeat(rng.below(2))
}

// The row may have no people, and may list the language beside others. Its note is never read.
fn draw_row(edit rng: random.Rng, district: Str, language: Str) -> Text {
  var languages = List.filled_by(rng.below(3), at => "Tongue {at}")
  languages.insert(rng.below(languages.size + 1), language)
  cell = languages.join(["+", ";"][rng.below(2)])
  note = ["", "Total", "None", "Tongue 0/Tongue 1"][rng.below(4)]
  "\"{district}\",\"{cell}\",{rng.below(2)},{note}"
}

const header_with_note = "district,languages,people,total\n"

// Returns a census that has such a row somewhere among ordinary ones, and the row's line.
fn draw_census(edit rng: random.Rng, district: Str, language: Str) -> (Text, Int) {
  var rows = List.filled_by(rng.below(4), _ => draw_row(edit rng, "North", "French"))
  at = rng.below(rows.size + 1)
  rows.insert(at, draw_row(edit rng, district, language))
  (header_with_note + rows.join("\n"), at + 2)
}

const words_for_totals: List<Text> = ["total", "totals", "subtotal"]

// An accent or a vowel sign is part of its letter.
const words_like_totals: List<Text> = [
  "Lakeside",
  "Totonac",
  "Totalán",
  "Sototal",
  "subtotals",
  "totaltotal",
  "tötal",
  "totaĺ",
  "totalś",
  "étotal",
  "ệtotal",
  "语total",
  "totalя",
  "काtotal",
]

// None of these is a letter, even with an accent on it.
const gaps: List<Text> = [" ", "-", ":", "_", "(", ", ", "/", "2", "’", "—", "≠", "-\u{301}"]

test "a name is refused just if one of its words is a word for a total" (seed: u32) {
  var rng = random.new(seed), words = rng.sample(words_like_totals, rng.between(1, 3))
  is_total = rng.chance(0.5)
  if is_total {
    words[rng.below(words.size)] = words_for_totals[rng.below(words_for_totals.size)]
  }

  var plain = ""
  for at, word in words {
    if at > 0 or rng.chance(0.3) { plain += gaps[rng.below(gaps.size)] }
    plain += word
  }

  if rng.chance(0.3) { plain += gaps[rng.below(gaps.size)] }

  name = retype(edit rng, plain)
  for is_language in [false, true] {
    (text, line) = if is_language {
      draw_census(edit rng, "South", name)
    } else {
      draw_census(edit rng, name, "Zulu")
    }

    expect refusal(text)
      == if is_total {
        "line {line}: \"{unicode.trim(name)}\" looks like a total, so leave the row out"
      } else if is_language and plain.has('(') {
        unequal_brackets(line, name)
      } else {
        "accepted"
      }
  }
}

test "each word for a total is refused by itself, and no word that's only like one" {
  row = each("North,NAME,1", "NAME,French,1")
  for word in words_for_totals + words_like_totals {
    expect (refusal(header + row.replace("NAME", word)) != "accepted") == words_for_totals.has(word)
  }
}

const non_languages: List<Text> = ["None", "Not stated", "Unknown", "Other", "N/A", "NA"]

test "a language is refused just if its whole name says that it isn't one" (seed: u32) {
  var rng = random.new(seed)
  for word in non_languages {
    name = retype(edit rng, word)
    (text, line) = draw_census(edit rng, "South", name)
    advice = "isn't a language, and an empty cell is for people who speak none"
    expect refusal(text) == "line {line}: \"{unicode.trim(name)}\" {advice}"

    // A district may have the name, and a language may have one that's like it.
    for other in ["{word} (Mosuo)", "Lower {word}", "{word}s", "{word}\u{301}", "Zulu/{word}"] {
      expect refusal(draw_census(edit rng, name, retype(edit rng, other)).0) == "accepted"
    }
  }
}

fn unequal_brackets(line: Int, name: Str) -> Text {
  "line {line}: \"{unicode.trim(name)}\" has different numbers of ( and ), so if a ; has cut the"
    + " name, write a comma in its place"
}

test "a language is refused just if it has more of one round bracket than the other" (seed: u32) {
  var rng = random.new(seed), names = List<Text>(), first_unequal: Text? = none
  for word in rng.sample(["Min", "Fon", "Zulu"], rng.between(1, 3)) {
    opening = rng.below(3)
    closing = if rng.chance(0.6) { opening } else { rng.below(3) }
    var parts: List<Text> = ["{word}", ", other", ["", "[", "]", "（"][rng.below(4)]]
    parts.grow_by(opening, "(")
    parts.grow_by(closing, ")")
    rng.shuffle(edit parts)
    name = retype(edit rng, parts.join(""))
    if opening != closing and first_unequal is none { first_unequal = name }
    names.push(name)
  }

  (text, line) = draw_census(edit rng, "South (", names.join(["+", ";"][rng.below(2)]))
  expect refusal(text) == (first_unequal.map(name => unequal_brackets(line, name)) else "accepted")
}

test "a name with , or / is refused just if each piece is a language in the file" (seed: u32) {
  var rng = random.new(seed)
  names: List<Text> = ["Français", "Swiss German", "Zazaki", "Zulu"]
  listed = rng.sample(names, rng.between(1, 4))

  // A piece may be repeated or blank, or be in the file only as a district or in a longer name.
  parts = List.filled_by(rng.between(2, 3), _ => rng.choice(names + [""]) else panic("has names"))
  var joined = copy parts[0]
  for part in parts[1..] { joined += [",", "/", ", ", " / "][rng.below(4)] + part }

  // Each row has its language, and whether that's the joined name.
  var rows = listed.map(name => (name, false)) + names.map(name => ("Old {name}", false))
  for _ in 0..rng.between(1, 3) { rows.push((joined, true)) }
  rng.shuffle(edit rows)

  var text: Text = header_with_note, message: Text? = none
  for at, (plain, is_joined) in rows {
    name = retype(edit rng, plain)
    text += draw_row(edit rng, names[rng.below(names.size)], name) + "\n"
    if is_joined and message is none {
      advice = "looks like several languages, so join them with +"
      message = "line {at + 2}: \"{unicode.trim(name)}\" {advice}"
    }
  }

  expect refusal(text) == if parts.all(part => listed.has(part)) { message } else { "accepted" }
}

test "a name is cut at every comma and slash, and its line is where its row begins" {
  expect refusal(header + "A,\"Min, Eastern/Zulu\",1\nA,\"Min, Eastern+Zulu\",1\n") == "accepted"
  expect refusal(header + "\"Upper\nNorth\",Fon+Zulu,1\n\n\"Upper\nNorth\",Fon/Zulu,1\n")
    == "line 5: \"Fon/Zulu\" looks like several languages, so join them with +"
}
