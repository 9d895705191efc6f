import random

// Returns the number of rows below the header, or none if the file is refused. A census and a
// regions file are both refused if they have no rows.
fn row_count(text: Str) -> Int? {
  var count = 0
  {
    var file = open(text)
    while file.next() { count += 1 }
  } catch _ {
    return none
  }

  if count == 0 { none } else { count }
}

const line_ends: List<Text> = ["\n", "\r\n", "\r"]

test "ditto marks never hide a row, however the lines end" {
  width = each(2..=4)
  column = each(0..width)
  first = each(0..3)
  second = each(first + 1..4)
  var text = ""
  for line in 0..4 {
    var cells = List.filled(width, Text("x"))
    if line == first or line == second { cells[column] = "\"" }
    text += cells.join(",") + each(line_ends)
  }

  expect row_count(text) is none
}

test "stray quotes never hide a row, however the lines end" (seed: u32) {
  var rng = random.new(seed)
  for _ in 0..100 {
    width = rng.between(2, 4)
    var lines = List.filled(rng.between(2, 4), List.filled(width, Text("x")))
    for _ in 0..rng.below(7) {
      edit cell = lines[rng.below(lines.size)][rng.below(width)]
      cell = ["\"", "\"{cell}", "{cell}\""][rng.below(3)]
    }

    text = lines.map(cells => cells.join(",") + line_ends[rng.below(line_ends.size)]).join("")
    if row_count(text) is some(count) { expect count == lines.size - 1 }
  }
}

test "a cell may be wrapped by any line end, if that can't hide a row" {
  expect row_count("a,b,c\n\"x,{each(line_ends)}y\",x,x\n") == 1
}
