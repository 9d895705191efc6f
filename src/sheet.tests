import random
import server/scenarios { run_command }
import ./census { header, parse, refusal }
import ./commands { expect_refused, printed, refused, with_files }
import ./place { combined }
import ./population { Cohort }
import ./samples { two_districts }

// Columns

test "a spreadsheet's export is read by its headings" {
  census = parse("\u{feff}People,Age, Languages ,District\r\n3,0-14,\"Chinese, Min\",North\r\n\r\n")
  expect census.languages == ["Chinese, Min"]
  expect census.districts[0].population == [Cohort { languages: [0], people: 3 }]
}

test "a row has to have a cell for each heading" {
  row = each("North,French,2", "North,French,2,a,b")
  expect refusal("district,languages,people,note\n{row}\n")
    == "line 2: a row has a different number of cells than the header"
}

test "a census is refused if it's unclear which column to read, or where a cell ends" {
  expect refusal("district,languages,people, People\nNorth,French,1,2\n")
    == "line 1: two columns have the same name"
  expect refusal(header + "North,French,1\n\"South,French,2\nEast,French,3\n")
    == "line 3: a quote isn't closed"
}

test "other columns make no difference, unless one is named like one that's read" (seed: u32) {
  unused: List<Text> = ["", " ", "note", "Note", "age", "people 2020"]
  clashing: List<Text> = ["District", "languages", " PEOPLE"]
  headings = unused + clashing
  var rng = random.new(seed)
  added = List.filled_by(rng.below(5), _ => headings[rng.below(headings.size)])

  var cells: List<(Text, Text)> = [("district", "North"), ("languages", "French"), ("people", "2")]
  for heading in added { cells.push((heading, "7")) }
  rng.shuffle(edit cells)

  text = cells.map(pair => pair.0).join(",") + "\n" + cells.map(pair => pair.1).join(",")
  if added.any(heading => clashing.has(heading)) {
    expect refusal(text) == "line 1: two columns have the same name"
  } else {
    expect parse(text) == parse(header + "North,French,2")
  }
}

test "columns that aren't used may have the same heading" with scenarios {
  input = "district,Symbol,languages,people,Symbol\nNorth,r,French,2,E\n"
  with_files([], () => {
    expect run_command("reach -", input: input) == printed("""
      North: 2 people

      Languages  Reached      Share  Best set
              1        2  100.0000%  French
      """)
  })
}

// Quotes that may hide a row

// Returns the number of rows below the header, or none if the file is refused. A census and a
// regions file are both refused if they have no rows.
fn row_count(text: Str) -> Int? {
  var count = 0
  {
    var file = open(text)
    while file.next() { count += 1 }
  } catch _ {
    return none
  }

  if count == 0 { none } else { count }
}

const line_ends: List<Text> = ["\n", "\r\n", "\r"]

// Puts a quote before, after or in place of up to six of the cells.
fn add_stray_quotes(edit rng: random.Rng, edit lines: List<List<Text>>) {
  for _ in 0..rng.below(7) {
    edit cells = lines[rng.below(lines.size)]
    edit cell = cells[rng.below(cells.size)]
    cell = ["\"", "\"{cell}", "{cell}\""][rng.below(3)]
  }
}

test "a row between two ditto marks isn't left out of the answer" with scenarios {
  input = """
    district,languages,people,source
    North,French,2,survey
    North,French,3,"
    North,German,5,"
    """
  with_files([], () => {
    expect run_command("chance -", input: input)
      == refused(1, "line 3: a quote runs on to another line, and may be hiding a row")
  })
}

test "a row isn't left out if just a CR is between the ditto marks" with scenarios {
  reason = "line 3: a quote runs on to another line, and may be hiding a row"
  expect_refused("A,x,3\n\",y,4\r\",z,5\n", "A", reason)
  with_files([("census.csv", two_districts)], () => {
    input = "district,region,note\nNorth,Upper,\nSouth,Lower,\"\rSouth,Upper,\"\n"
    expect run_command("chance census.csv --regions - --overlap -r Upper", input: input)
      == refused(1, "regions file, {reason}")
  })
}

test "ditto marks never hide a row, however the lines end" {
  width = each(2..=4)
  column = each(0..width)
  first = each(0..3)
  second = each(first + 1..4)
  var text = ""
  for line in 0..4 {
    var cells = List.filled(width, Text("x"))
    if line == first or line == second { cells[column] = "\"" }
    text += cells.join(",") + each(line_ends)
  }

  expect row_count(text) is none
}

test "stray quotes never hide a row, however the lines end" (seed: u32) {
  var rng = random.new(seed)
  for _ in 0..100 {
    width = rng.between(2, 4)
    var lines = List.filled(rng.between(2, 4), List.filled(width, Text("x")))
    add_stray_quotes(edit rng, edit lines)

    text = lines.map(cells => cells.join(",") + line_ends[rng.below(line_ends.size)]).join("")
    if row_count(text) is some(count) { expect count == lines.size - 1 }
  }
}

test "stray quotes never make a census lose people" (seed: u32) {
  var rng = random.new(seed), columns = [0, 1, 2, 3]
  rng.shuffle(edit columns)
  var lines: List<List<Text>> = [["district", "languages", "people", "note"]]
  for row in 0..5 { lines.push(["North", "French", "{1 << row}", "survey"]) }

  add_stray_quotes(edit rng, edit lines)

  text = lines.map(cells => columns.map(column => cells[column]).join(",")).join("\n")
  census = parse(text) catch _ { return }
  expect population.headcount(combined(census.districts)) == 31
}

test "a row isn't lost when stray quotes make the header and the rows equally wide" {
  text = """
    people,district,languages,"note
    1,North,French,survey
    2,",French,survey
    4,North,"French,survey
    8,North,French,survey
    ",North,French,survey
    """
  expect refusal(text) == "line 4: a quote runs on to another line, and may be hiding a row"
}

test "a census is refused if stray quotes make its only row part of the header" {
  expect refusal("district,languages,people,\"note\nNorth\",French,2,survey\n")
    == "line 1: there are no rows after the header"
}

test "a cell may be wrapped by any line end, if that can't hide a row" {
  expect row_count("a,b,c\n\"x,{each(line_ends)}y\",x,x\n") == 1
}

test "a heading, or else a row's cells, may be wrapped over several lines" {
  (heading, row) = each(
    ("\"source,\nif known\"", "Upper North,French,2,survey"),
    ("source", "\"Upper\nNorth\",French,2,\"a,\nb\""),
  )
  census = parse("district,languages,people,{heading}\n{row}\n")
  expect census.select(["Upper North"])[0].population == [Cohort { languages: [0], people: 2 }]
}
